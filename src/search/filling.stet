// One search, which fills the slots in reading order and backs up when one has nothing that fits.
// This file has the filling, and ../search.stet says how it all fits together.
part constraints, backing_up, setbacks

import bitset { BitSet }
import random { Rng }
import ../casting { Actors }
import ../limits { Limits }
import ../model { Form, Link, Model, Slot, Timing, WordKey }
import ../results { Choice, DeadEnd, ExpandError }
import ./blame { Blame, Cause, Failure, Obstacle }
import ./cells { Cells, Culprit }
import ./deck { Deck }
import ./frame { Frame, Place, entry_of }
import ./lessons { Likeness, demand_of }
import ./progress { Progress }
import ./shuffle { Shuffle }
import ./stock { Holder, Shortage, Stock }
import ./wishes { Snag }

// What a call asks for, which is the same for each of its searches.
pub data Request {
  model: read Model,
  actors: read Actors,
  // The members' words.
  taken_words: read Set<WordKey>,
  start: read Slot,
  limits: Limits,
}

// `steps` counts those of the whole call.
pub fn Request.count_step(self, edit steps: Int) {
  if steps >= @limits.max_steps { fail ExpandError.too_many_steps }
  steps += 1
}

pub type Search {
  pub readonly request: Request,
  // A place with any more recursion doesn't fit. If that leaves nothing, the search raises it.
  pub readonly max_recursion: Int,
  pub readonly frames: List<Frame> = [],
  cells: Cells = Cells.new(),
  // The frame that introduced each character. A character is forgotten along with that frame.
  introductions: Map<Text, Int> = Map(),
  stock: Stock = Stock.new(),
  // The slots that failed for want of a character or of words, by their parents and positions.
  // That's blamed on many frames, though most of their choices won't help. Without this, each such
  // choice would have all that follows it searched again.
  setbacks: Map<(Int?, Int), List<Setback>> = Map(),
  // Without these, a character would have to find out what its later mentions need each time that
  // an earlier choice changed, which doubles the work for each character.
  miscastings: Map<Text, List<Miscasting>> = Map(),
  // These say how it's getting on, and don't affect its choices.
  pub readonly progress: Progress = Progress {},
  pub readonly snag: Snag? = none,
}

// Returns one that allows all that the caller does, since no place has more recursion than depth.
pub fn Search.new(take request: Request) -> Search {
  Search { max_recursion: request.limits.max_depth, request }
}

pub fn Search.with_max_recursion(take request: Request, max_recursion: Int) -> Search {
  Search { request, max_recursion }
}

// Goes on for `length` more steps, or until the expansion is complete, and returns whether it is.
pub fn Search.take_turn(edit self, length: Size, edit steps: Int, edit rng: Rng) -> Bool {
  end = steps + length
  while steps < end {
    if @advance(edit steps, edit rng) { return true }
  }

  false
}

// Fills the last frame, or else backs up to one that can be filled another way, and then enters the
// next slot. Returns true if there is none, so that the expansion is complete.
pub fn Search.advance(edit self, edit steps: Int, edit rng: Rng) -> Bool {
  if @frames.is_empty() { @enter_first_slot() }
  while not @choose(edit steps, edit rng) { @back_up(steps) }
  not @enter_next_slot()
}

// Returns whether a snag is more than backing up is likely to mend. In turns of the usual length,
// that's after 100 failures.
pub fn Search.is_snagged(self, steps_per_turn: Size) -> Bool {
  @snag is some(snag) and snag.failures >= steps_per_turn / 100
}

pub fn Search.has_met(self, character: Str) -> Bool {
  @introductions.has(character) or casting.is_known(@request.actors, character)
}

// Sets the order in which the frame that was just entered will try its entries.
pub fn Search.reorder_entries(edit self, take deck: Deck) {
  @frames[@frames.size - 1].untried_entries = deck
}

fn Search.enter_first_slot(edit self) { @enter(Place { slot: @request.start }) }

// Adds a frame for a slot. If the slot's own demands can't be met, the frame has nothing to try.
fn Search.enter(edit self, take place: Place) {
  model = @request.model
  actors = @request.actors
  source = model.sources[place.slot.source]
  mark = @cells.mark()
  var frame = Frame {
    place,
    source,
    first_cell: @cells.count(),
    before_slot: mark,
    before_choice: mark,
    first_mention: if place.slot.character is some(name) { @introductions.get(name) } else { none },
    actor: if place.slot.character is some(name) { actors.get(name) } else { none },
  }

  for feature in source.features { @cells.add(model.features[feature].map(value => value[..])) }
  if frame.place.depth > @request.limits.max_depth {
    frame.learned().blame.causes.add(:depth_limit)
  } else if frame.place.recursion > @max_recursion {
    frame.learned().blame.causes.add(:recursion_limit)
  } else if @known_failure(frame.place) is some(failure) {
    frame.learned().known_failure = failure
  } else if @constrain(edit frame) {
    if frame.actor is some(actor) {
      frame.untried_forms = Shuffle.new(actor.entry.forms.size)
    } else if frame.first_mention is some(first) {
      frame.open_entry(@frames[first].entry)
    } else {
      frame.untried_entries = Deck.random(source.entries.size)
    }
  }

  if frame.introduces() is some(name) { @introductions[name] = @frames.size }
  frame.before_choice = @cells.mark()
  @progress.enter(frame.place)
  @frames.push(frame)
}

// Fills the last frame with the next form that fits, in place of any that it has. Returns false
// if there are no more.
fn Search.choose(edit self, edit steps: Int, edit rng: Rng) -> Bool {
  last = @frames.size - 1
  @release_word(last)
  while @frames[last].next_form(edit rng) is some(form) {
    @request.count_step(edit steps)
    if @frames[last].has_ruled_out(@frames[last].current_entry(), form, @stock) { continue }
    if not @apply_tags(last, form) or @takes_members_word(@frames[last]) { continue }
    if @recall_miscasting(last, form) { continue }

    // This comes last, since a rival is only at fault if its word would otherwise have fitted.
    if @rival_of(@frames[last], @frames[last].word()) is not none {
      @frames[last].learned().contested.push((@frames[last].entry, form))
      continue
    }

    @frames[last].form = form
    @frames[last].filled_at_step = steps
    @hold_word(last)
    return true
  }

  false
}

// Narrows a frame's cells to a form's tags, in place of any other's. Returns false if it can't.
fn Search.apply_tags(edit self, at: Int, form: Form) -> Bool {
  edit frame = @frames[at]
  @cells.undo_to(frame.before_choice)
  for feature, allowed in form.tags {
    cell = frame.cell(feature)
    part = if frame.source.is_word_list { some(cell - frame.first_cell) } else { none }
    if not @cells.narrow(cell, allowed, Culprit { choice: at, part }) {
      frame.tight_cells.push_unique(cell)
      return false
    }
  }

  true
}

fn Search.hold_word(edit self, at: Int) {
  frame = @frames[at]
  if frame.takes_word() {
    @stock.hold(frame.word(), Holder { at, is_member: frame.actor is not none })
  }
}

fn Search.release_word(edit self, at: Int) {
  if @frames[at].takes_word() { @stock.release(@frames[at].word(), at) }
}

// Returns whether a frame would choose a member's word for another character from the same list.
fn Search.takes_members_word(self, frame: Frame) -> Bool {
  frame.actor is none and frame.introduces() is not none and @request.taken_words.has(frame.word())
}

// Returns an earlier frame that has taken a word, if this one can't share it. Members of the cast
// may share a word.
fn Search.rival_of(self, frame: Frame, word: WordKey) -> Holder? {
  if not frame.takes_word() { return none }
  holder = try @stock.holder(word)
  if frame.actor is not none and holder.is_member { none } else { holder }
}

// Enters the first empty slot in reading order, or returns false if the expansion is complete.
fn Search.enter_next_slot(edit self) -> Bool {
  var parent = @frames.size - 1, previous: Int? = none, position = 0
  loop {
    frame = @frames[parent]
    form = frame.form else panic("each frame has been filled")
    if form.slots.get(position) is some(slot) {
      recursion = frame.place.recursion + if slot.is_recursive { 1 } else { 0 }
      depth = frame.place.depth + 1
      @enter(Place { slot, parent, previous, position, depth, recursion })
      return true
    }

    if @snag is some(snag)
        and frame.place.parent == snag.parent
        and frame.place.position == snag.position {
      @snag = none
    }

    previous = parent
    position = frame.place.position + 1
    parent = frame.place.parent else return false
  }
}

// Lists the choices. A feature that no form has settled, such as the number of "sheep", gets any
// value that's still possible.
pub fn Search.finish(edit self, edit rng: Rng) -> List<Choice> {
  var choices = List<Choice>()
  for at, frame in @frames {
    var features = Map<Text, Text>()
    for position, feature in frame.source.features {
      cell = frame.first_cell + position
      features[feature] = @cells.settle(cell, Culprit { choice: at }, edit rng)
    }

    slot = frame.place.slot
    choices.push(Choice {
      source: slot.source,
      character: slot.character,
      line: frame.line(),
      features,
    })
  }

  choices
}
