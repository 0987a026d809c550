// Says why an attempt failed. Any other attempt that the same could be said of will fail too, so
// the less that a blame says, the less the search has to try.
import ./cells { Culprit }
import ./stock { Shortage }

// Something that would have to change for a failed attempt to succeed.
pub type Cause =
  | choice(Culprit)               // A frame's template, one of its slots, or a tag of its form.
  | forms(at: Int, feature: Int)  // The values of a feature that a character's word has forms for.
  | member(Int)                   // That this frame uses up a word by mentioning a member.
  | absence(Text)                 // That this character hasn't been introduced.
  | newcomer(Text)                // That this character has no word yet for a shortage to count.
  | depth_limit
  | recursion_limit

pub fn Cause.frame(self) -> Int? {
  match self {
    :choice(culprit) => culprit.choice
    :forms(at, _) | :member(at) => at
    :absence(_) | :newcomer(_) | :depth_limit | :recursion_limit => none
  }
}

// Words that ran out are counted. If each frame that had one were a cause, the search would try
// every way to hand them out.
pub data Blame { causes: Set<Cause> = Set(), shortages: List<Shortage> = [] }

// Returns the characters that it's for want of.
pub fn Blame.absentees(self) -> List<Text> {
  @causes.filter_map(cause => if cause is :absence(name) { copy name } else { none })
}

// Returns whether it only depends on the frames that its causes name.
pub fn Blame.is_pinned(self) -> Bool {
  @shortages.is_empty() and not @causes.any(cause => cause is :absence(_))
}

pub fn Blame.add(edit self, other: Blame) {
  @causes.add_all(other.causes)
  for shortage in other.shortages { @add_shortage(shortage) }
}

pub fn Blame.add_shortage(edit self, take shortage: Shortage) {
  if shortage.count <= 0 or @shortages.any(known => known.implies(shortage)) { return }
  @shortages.retain(known => not shortage.implies(known))

  // That no word after "a" is left, and none after "an", is one shortage. As two, the search would
  // go back over each way to split a text between them.
  if shortage.is_total() and edit @shortages.first_where(known => known.is_total()) is some(total) {
    total.words.add_all(shortage.words)
    total.count = total.words.count()
  } else {
    @shortages.push(shortage)
  }
}

// A dead end, and the positions that its frame and its parent had. `template` is a rule's name and
// one of its entries, since a line could be long to copy.
pub data Obstacle { at: Int, parent: Int?, source: Text, template: (Text, Int)? }

// Why an attempt failed, and the furthest dead end that had a part in that. `latest` is the last
// frame that the causes name.
pub data Failure { blame: Blame, latest: Int, furthest: Frozen<Obstacle> }

pub fn Failure.new(take blame: Blame, take furthest: Frozen<Obstacle>) -> Failure {
  latest = blame.causes.filter_map(cause => cause.frame()).max() else panic("some slot is a cause")
  Failure { blame, latest, furthest }
}
