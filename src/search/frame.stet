// What a search keeps for each slot that it has reached.
import random { Rng }
import ../casting { Actor }
import ../model { Entry, Form, Model, Slot, Source, WordKey }
import ./cells { Culprit, Mark }
import ./deck { Deck }
import ./lessons { Lessons, demand_of }
import ./shuffle { Shuffle }
import ./stock { Shortage, Stock }

// Where a slot is. `parent` is the frame of its template, and `position` is its place there.
// `previous` is the frame of that template's slot before it. `recursion` counts the recursive slots
// on the way down to it, including itself.
pub data Place {
  slot: read Slot,
  parent: Int? = none,
  previous: Int? = none,
  position: Int = 0,
  depth: Int = 0,
  recursion: Int = 0,
}

// The frame whose choice put this slot here, with its tags and links. The first slot answers for
// itself.
pub fn Place.author(self) -> Int { @parent else 0 }

// Blames this slot, and nothing else in its template.
pub fn Place.culprit(self) -> Culprit {
  Culprit { choice: @author(), part: @parent.map(_ => @position) }
}

// A slot that has been reached, with what's in it and what's left to try.
pub data Frame {
  place: Place,
  source: read Source,
  // The slot has a cell for each of the source's features, starting with this one.
  first_cell: Int,
  // The cells as they were before the slot was reached, and before it was filled.
  before_slot: Mark,
  before_choice: Mark,
  // If the slot mentions a character again, this is the frame that introduced it.
  first_mention: Int?,
  // The member of the cast that the slot mentions, if it does. Its word is the only one to try.
  actor: read Actor?,
  untried_entries: Deck = Deck.empty(),
  untried_forms: Shuffle = Shuffle.new(0),
  entry: Int = 0,
  // This is none until a form has fitted.
  form: read Form? = none,
  filled_at_step: Int = 0,
  // The cells that were too narrow for a form.
  tight_cells: List<Int> = [],
  // Most frames never meet a failure, so they're spared the room for these.
  lessons: Box<Lessons>? = none,
}

pub fn Frame.cell(self, feature: Str) -> Int {
  @first_cell + (@source.features.find(feature) else panic("the reader checks each feature"))
}

pub fn entry_of(source: Source, actor: read Actor?, position: Int) -> read Entry {
  if actor is some(member) { member.entry } else { source.entries[position] }
}

pub fn Frame.current_entry(self) -> read Entry { entry_of(@source, @actor, @entry) }

pub fn Frame.line(self) -> Str { @current_entry().line }

pub fn Frame.word(self) -> WordKey { (@place.slot.source, @current_entry().headword()) }

// Returns whether this frame keeps its word from others: from every slot if its list is unique, and
// otherwise from the characters that are chosen later.
pub fn Frame.takes_word(self) -> Bool {
  @first_mention is none
    and (@source.is_unique or (@place.slot.character is not none and @actor is none))
}

// Returns the earlier frame that chose this one's word, if one did.
pub fn Frame.word_chosen_by(self) -> Int? {
  if @actor is none { @first_mention } else { none }
}

// Returns the character that this frame is the first to mention.
pub fn Frame.introduces(self) -> Str? {
  if @first_mention is none { try @place.slot.character } else { none }
}

pub fn Frame.adds_to(self, shortage: Shortage, stock: Stock) -> Bool {
  @takes_word() and @actor is none and stock.is_among(@word(), shortage.words)
}

pub fn Frame.open_entry(edit self, entry: Int) {
  @entry = entry
  @untried_forms = Shuffle.new(@source.entries[entry].forms.size)
}

// Picks an entry first and then one of its forms, so a word with many forms is no likelier.
pub fn Frame.next_form(edit self, edit rng: Rng) -> read Form? {
  source = @source
  actor = @actor
  loop {
    if @untried_forms.deal(edit rng) is some(at) {
      return entry_of(source, actor, @entry).forms[at]
    }

    @open_entry(try @untried_entries.deal(edit rng))
  }
}

// Returns its lessons, to be added to.
pub fn Frame.learned(edit self) -> edit Lessons {
  if @lessons is none { @lessons = Box.of(Lessons {}) }
  edit lessons = @lessons else panic("it was just given some")
  lessons.value
}

// Returns whether a form would lead to the same failure as one that this frame has tried.
pub fn Frame.has_ruled_out(self, entry: Entry, form: Form, stock: Stock) -> Bool {
  lessons = @lessons else return false
  if @source.is_word_list {
    lessons.rule_out_word(@place.slot.source, entry, form, stock)
  } else {
    lessons.rule_out_template(form)
  }
}

// Just one slot of this frame's template was at fault, so no other with such a slot need be tried.
pub fn Frame.rule_out_slot(edit self, model: Model, position: Int, is_dead_end: Bool) {
  slot = (@form else panic("a frame that's at fault has been filled")).slots[position]

  // A slot for a word is quick to try again, and may get further, as a dead end to report. But one
  // that used up a word would have all that follows it searched again.
  source = model.sources[slot.source]
  used_up_word = source.is_unique and slot.character is none and not is_dead_end
  if used_up_word or not source.is_word_list { @learned().failed_demands.add(demand_of(slot)) }
}
