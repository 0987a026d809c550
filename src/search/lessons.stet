// What one slot has learned from the forms that it has tried.
import bitset { BitSet }
import ../model { Entry, Form, Link, Slot }
import ./blame { Blame, Failure, Obstacle }
import ./stock { Stock }

pub data Lessons {
  // What's been collected from later failures, for when there are no more forms.
  blame: Blame = Blame {},
  furthest: Frozen<Obstacle>? = none,
  // A failure that's known from an earlier visit to the slot, so that there's nothing to try.
  known_failure: Frozen<Failure>? = none,
  // The forms that only failed because a rival had their word, each with its entry's position.
  contested: List<(Int, read Form)> = [],
  // For a word list: the forms that would lead to a failure that's already been met.
  failed_words: List<Likeness> = [],
  // For a rule: the slots that led to a failure which any template with such a slot would lead to.
  // Without this, a rule that uses itself in two templates would double the work at each level.
  failed_demands: Set<Demand> = Set(),
}

pub fn Lessons.collect(edit self, blame: Blame, furthest: Frozen<Obstacle>) {
  @blame.add(blame)
  if @furthest is not some(known) or furthest.at > known.at { @furthest = furthest }
}

pub fn Lessons.rule_out_word(self, list: Str, entry: Entry, form: Form, stock: Stock) -> Bool {
  @failed_words.any(failed => failed.has(list, entry, form, stock))
}

pub fn Lessons.rule_out_template(self, template: Form) -> Bool {
  // A demand takes time to make, and usually there's none to compare it with.
  not @failed_demands.is_empty()
    and template.slots.any(slot => @failed_demands.has(demand_of(slot)))
}

// What a slot asks of a rule or a list, whichever template it's in.
pub data Demand { source: Text, is_mention: Bool, tags: List<List<Text>>, links: List<Link> }

pub fn demand_of(slot: Slot) -> Demand {
  Demand {
    source: slot.source,
    is_mention: slot.character is not none,
    tags: slot.tags.values(),
    links: slot.links,
  }
}

// The forms that are like one that led to a failure, in each way that was at fault.
pub data Likeness {
  entry: read Entry,
  form: read Form,
  // The features for which they have the same tags.
  same_tags: List<Str> = [],
  // The features for which their words have no forms that this one lacks.
  same_forms: List<Str> = [],
  // The only words that they may be forms of, unless they may be of any.
  among: BitSet? = none,
}

pub fn Likeness.has(self, list: Str, entry: Entry, form: Form, stock: Stock) -> Bool {
  form.has_tags_of(@form, @same_tags)
    and entry.forms.all(each => @entry.forms.any(known => each.has_tags_of(known, @same_forms)))
    and (@among is not some(words) or stock.is_among((list, entry.headword()), words))
}

pub fn Likeness.keep_to(edit self, words: BitSet) {
  if edit @among is some(known) { known.retain_all(words) } else { @among = words }
}
