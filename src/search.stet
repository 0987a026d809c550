// Finds choices that the grammar allows. It fills the slots in reading order, tries each slot's
// entries in a random order, and backs up when a slot has none that fits.
import random { Rng }
import ./cells { Cells, Mark }
import ./model { Form, Link, Model, Slot, Source }
import ./replay { Choice }
import ./shuffle { Shuffle }

// A rule may use itself, so without these an expansion might never end.
pub data Limits {
  // How many templates a slot may be inside. A slot that's any deeper doesn't fit.
  max_depth: Size = 32,
  // How many forms and templates may be tried, including those that don't fit.
  max_steps: Size = 1_000_000,
}

// A slot that nothing could fill, and the template that it's in.
pub data DeadEnd { source: Text, template: Text? }

pub type ExpandError =
  | unknown_name(Text)
  | unknown_tag(Text)
  | nothing_fits(DeadEnd)
  | too_deep
  | too_many_steps

pub ExpandError is Shown {
  fn text(self) -> Text {
    match self {
      :unknown_name(name) => "there's no rule or word list named '{name}'"
      :unknown_tag(tag) => "'{tag}' isn't a value of any feature of what was asked for"
      :nothing_fits(end) => match end.template {
        some(template) => "nothing in '{end.source}' fits its slot in: {template}"
        none => "nothing in '{end.source}' fits"
      }
      :too_deep => "nothing fits within max_depth"
      :too_many_steps => "no expansion was found within max_steps"
    }
  }
}

// Where a slot is. `parent` is the frame of its template, and `position` is its place there.
// `previous` is the frame of that template's slot before it.
data Place {
  slot: read Slot,
  parent: Int? = none,
  previous: Int? = none,
  position: Int = 0,
  depth: Int = 0,
}

// A slot that has been reached, with what's in it and what's left to try.
type Frame {
  place: Place,
  source: read Source,
  // The slot has a cell for each of the source's features, starting with this one.
  first_cell: Int,
  // The cells as they were before the slot was reached, and before it was filled.
  before_slot: Mark,
  before_choice: Mark,
  // If the slot mentions a character again, this is the frame that introduced it.
  first_mention: Int?,
  untried_entries: Shuffle = Shuffle.new(0),
  untried_forms: Shuffle = Shuffle.new(0),
  entry: Int = 0,
  // This is none until a form has fitted.
  form: read Form? = none,
}

type Search {
  model: read Model,
  limits: Limits,
  cells: Cells = Cells.new(),
  frames: List<Frame> = [],
  // The frame that introduced each character. A character is forgotten along with that frame.
  introductions: Map<Text, Int> = Map(),
  steps: Int = 0,
  was_too_deep: Bool = false,
  // The furthest slot that nothing fitted, and its frame's position, to help the writer find it.
  dead_end: DeadEnd,
  dead_end_at: Int = -1,
}

pub fn find_choices(model: Model, start: Slot, limits: Limits, edit rng: Rng) -> List<Choice> {
  var search = Search { model, limits, dead_end: DeadEnd { source: start.source, template: none } }
  search.enter(Place { slot: start })
  loop {
    while not search.choose(edit rng) { search.back_up() }
    if not search.enter_next_slot() { return search.finish(edit rng) }
  }
}

fn Frame.cell(self, feature: Str) -> Int {
  @first_cell + (@source.features.find(feature) else panic("the reader checks each feature"))
}

fn Frame.line(self) -> Str { @source.entries[@entry].line }

fn Frame.headword(self) -> Str { @source.entries[@entry].headword() }

// Returns the character that this frame is the first to mention.
fn Frame.introduces(self) -> Str? {
  if @first_mention is none { try @place.slot.character } else { none }
}

fn Frame.open_entry(edit self, entry: Int) {
  @entry = entry
  @untried_forms = Shuffle.new(@source.entries[entry].forms.size)
}

// Adds a frame for a slot. If the slot's own demands can't be met, the frame has nothing to try.
fn Search.enter(edit self, take place: Place) {
  model = @model
  source = model.sources[place.slot.source]
  mark = @cells.mark()
  var frame = Frame {
    place,
    source,
    first_cell: @cells.count(),
    before_slot: mark,
    before_choice: mark,
    first_mention: if place.slot.character is some(name) { @introductions.get(name) } else { none },
  }

  for feature in source.features { @cells.add(model.features[feature].map(value => value[..])) }
  if frame.place.depth > @limits.max_depth {
    @was_too_deep = true
  } else if @constrain(frame) {
    if frame.first_mention is some(first) {
      frame.open_entry(@frames[first].entry)
    } else {
      frame.untried_entries = Shuffle.new(source.entries.size)
    }
  }

  if frame.introduces() is some(name) { @introductions[name] = @frames.size }
  frame.before_choice = @cells.mark()
  @frames.push(frame)
}

// Applies a slot's tags and links, and returns false if they contradict what's been chosen.
fn Search.constrain(edit self, frame: Frame) -> Bool {
  slot = frame.place.slot
  if not slot.timing.allows(frame.first_mention is not none) { return false }
  for feature, allowed in slot.tags {
    if not @cells.narrow(frame.cell(feature), allowed) { return false }
  }

  if slot.character is some(name) and frame.first_mention is some(first) {
    model = @model
    if not model.characters[name].kept.all(feature => @join(frame, first, feature)) { return false }
  }

  for link in slot.links {
    partner = match link.partner {
      :rule => frame.place.parent else panic("the first slot has no links")
      :group(_) => @last_in_group(frame.place, link) else continue
      :character(name) => @introductions.get(name) else return false
    }

    if not @join(frame, partner, link.feature) { return false }
  }

  true
}

fn Search.join(edit self, frame: Frame, partner: Int, feature: Str) -> Bool {
  @cells.join(frame.cell(feature), @frames[partner].cell(feature))
}

// Returns the frame of the template's nearest earlier slot that has the same link.
fn Search.last_in_group(self, place: Place, link: Link) -> Int? {
  var at = try place.previous
  while not @frames[at].place.slot.links.has(link) { at = try @frames[at].place.previous }
  at
}

// Fills the last frame with the next form that fits, in place of any that it has. Returns false
// if there are no more.
fn Search.choose(edit self, edit rng: Rng) -> Bool {
  last = @frames.size - 1
  while @frames[last].next_form(edit rng) is some(form) {
    if @steps >= @limits.max_steps { fail ExpandError.too_many_steps }
    @steps += 1
    if @rival_of(@frames[last]) is not none { continue }
    edit frame = @frames[last]
    @cells.undo_to(frame.before_choice)
    if form.tags.all((feature, allowed) => @cells.narrow(frame.cell(feature), allowed)) {
      frame.form = form
      return true
    }
  }

  false
}

// If a frame would give its character the word of another from the same list, returns that one.
fn Search.rival_of(self, frame: Frame) -> Text? {
  name = try frame.introduces()
  for other_name, at in @introductions {
    other = @frames[at]
    is_rival = other_name != name and other.place.slot.source == frame.place.slot.source
    if is_rival and other.headword() == frame.headword() { return other_name }
  }

  none
}

// Picks an entry first and then one of its forms, so a word with many forms is no likelier.
fn Frame.next_form(edit self, edit rng: Rng) -> read Form? {
  source = @source
  loop {
    if @untried_forms.deal(edit rng) is some(at) { return source.entries[@entry].forms[at] }
    @open_entry(try @untried_entries.deal(edit rng))
  }
}

// Abandons the last frame, which has nothing left to try.
fn Search.back_up(edit self) {
  frame = @frames.pop() else panic("there's a frame to abandon")
  @cells.undo_to(frame.before_slot)
  if frame.introduces() is some(name) { _ = @introductions.swap_remove(name) }
  if frame.form is none and @frames.size > @dead_end_at {
    template = frame.place.parent.map(parent => copy @frames[parent].line())
    @dead_end = DeadEnd { source: frame.place.slot.source, template }
    @dead_end_at = @frames.size
  }

  if @frames.is_empty() {
    fail if @was_too_deep { ExpandError.too_deep } else { ExpandError.nothing_fits(@dead_end) }
  }
}

// Enters the first empty slot in reading order, or returns false if the expansion is complete.
fn Search.enter_next_slot(edit self) -> Bool {
  var parent = @frames.size - 1, previous: Int? = none, position = 0
  loop {
    frame = @frames[parent]
    form = frame.form else panic("each frame has been filled")
    if form.slots.get(position) is some(slot) {
      @enter(Place { slot, parent, previous, position, depth: frame.place.depth + 1 })
      return true
    }

    previous = parent
    position = frame.place.position + 1
    parent = frame.place.parent else return false
  }
}

// Lists the choices. A feature that no form has settled, such as the number of "sheep", gets any
// value that's still possible.
fn Search.finish(edit self, edit rng: Rng) -> List<Choice> {
  var choices = List<Choice>()
  for frame in @frames {
    var features = Map<Text, Text>()
    for position, feature in frame.source.features {
      features[feature] = @cells.settle(frame.first_cell + position, edit rng)
    }

    slot = frame.place.slot
    choices.push(Choice {
      source: slot.source,
      character: slot.character,
      line: frame.line(),
      features,
    })
  }

  choices
}
