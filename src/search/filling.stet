// One search, which fills the slots in reading order and backs up when one has nothing that fits.
import bitset { BitSet }
import random { Rng }
import ../casting { Actors }
import ../limits { Limits }
import ../model { Form, Link, Model, Slot, Timing, WordKey }
import ../results { Choice, DeadEnd, ExpandError }
import ./blame { Blame, Cause, Failure, Obstacle }
import ./cells { Cells, Culprit }
import ./deck { Deck }
import ./frame { Frame, Place, entry_of }
import ./lessons { Likeness, demand_of }
import ./progress { Progress }
import ./shuffle { Shuffle }
import ./stock { Holder, Shortage, Stock }
import ./wishes { Snag }

// A failure that's remembered for as long as the frames up to `anchor` stay as they were after
// `step` steps.
data Setback { failure: Frozen<Failure>, anchor: Int, step: Int }

// Words that a character can't have. If the template that introduced it may have had a part in
// that, it only goes for the same `slot`.
data Miscasting { words: Likeness, slot: Culprit?, setback: Setback }

// What a call asks for, which is the same for each of its searches.
pub data Request {
  model: read Model,
  actors: read Actors,
  // The members' words.
  taken_words: read Set<WordKey>,
  start: read Slot,
  limits: Limits,
}

// `steps` counts those of the whole call.
pub fn Request.count_step(self, edit steps: Int) {
  if steps >= @limits.max_steps { fail ExpandError.too_many_steps }
  steps += 1
}

pub type Search {
  pub readonly request: Request,
  // A place with any more recursion doesn't fit. If that leaves nothing, the search raises it.
  pub readonly max_recursion: Int,
  pub readonly frames: List<Frame> = [],
  cells: Cells = Cells.new(),
  // The frame that introduced each character. A character is forgotten along with that frame.
  introductions: Map<Text, Int> = Map(),
  stock: Stock = Stock.new(),
  // The slots that failed for want of a character or of words, by their parents and positions.
  // That's blamed on many frames, though most of their choices won't help. Without this, each such
  // choice would have all that follows it searched again.
  setbacks: Map<(Int?, Int), List<Setback>> = Map(),
  // Without these, a character would have to find out what its later mentions need each time that
  // an earlier choice changed, which doubles the work for each character.
  miscastings: Map<Text, List<Miscasting>> = Map(),
  // These say how it's getting on, and don't affect its choices.
  pub readonly progress: Progress = Progress {},
  pub readonly snag: Snag? = none,
}

// Returns one that allows all that the caller does, since no place has more recursion than depth.
pub fn Search.new(take request: Request) -> Search {
  Search { max_recursion: request.limits.max_depth, request }
}

pub fn Search.with_max_recursion(take request: Request, max_recursion: Int) -> Search {
  Search { request, max_recursion }
}

// Goes on for `length` more steps, or until the expansion is complete, and returns whether it is.
pub fn Search.take_turn(edit self, length: Size, edit steps: Int, edit rng: Rng) -> Bool {
  end = steps + length
  while steps < end {
    if @advance(edit steps, edit rng) { return true }
  }

  false
}

// Fills the last frame, or else backs up to one that can be filled another way, and then enters the
// next slot. Returns true if there is none, so that the expansion is complete.
pub fn Search.advance(edit self, edit steps: Int, edit rng: Rng) -> Bool {
  if @frames.is_empty() { @enter_first_slot() }
  while not @choose(edit steps, edit rng) { @back_up(steps) }
  not @enter_next_slot()
}

// Returns whether a snag is more than backing up is likely to mend. In turns of the usual length,
// that's after 100 failures.
pub fn Search.is_snagged(self, steps_per_turn: Size) -> Bool {
  @snag is some(snag) and snag.failures >= steps_per_turn / 100
}

pub fn Search.has_met(self, character: Str) -> Bool {
  @introductions.has(character) or casting.is_known(@request.actors, character)
}

// Sets the order in which the frame that was just entered will try its entries.
pub fn Search.reorder_entries(edit self, take deck: Deck) {
  @frames[@frames.size - 1].untried_entries = deck
}

fn Search.enter_first_slot(edit self) { @enter(Place { slot: @request.start }) }

// Adds a frame for a slot. If the slot's own demands can't be met, the frame has nothing to try.
fn Search.enter(edit self, take place: Place) {
  model = @request.model
  actors = @request.actors
  source = model.sources[place.slot.source]
  mark = @cells.mark()
  var frame = Frame {
    place,
    source,
    first_cell: @cells.count(),
    before_slot: mark,
    before_choice: mark,
    first_mention: if place.slot.character is some(name) { @introductions.get(name) } else { none },
    actor: if place.slot.character is some(name) { actors.get(name) } else { none },
  }

  for feature in source.features { @cells.add(model.features[feature].map(value => value[..])) }
  if frame.place.depth > @request.limits.max_depth {
    frame.learned().blame.causes.add(:depth_limit)
  } else if frame.place.recursion > @max_recursion {
    frame.learned().blame.causes.add(:recursion_limit)
  } else if @known_failure(frame.place) is some(failure) {
    frame.learned().known_failure = failure
  } else if @constrain(edit frame) {
    if frame.actor is some(actor) {
      frame.untried_forms = Shuffle.new(actor.entry.forms.size)
    } else if frame.first_mention is some(first) {
      frame.open_entry(@frames[first].entry)
    } else {
      frame.untried_entries = Deck.random(source.entries.size)
    }
  }

  if frame.introduces() is some(name) { @introductions[name] = @frames.size }
  frame.before_choice = @cells.mark()
  @progress.enter(frame.place)
  @frames.push(frame)
}

// Returns how this slot failed before, if all of the blame is still true.
fn Search.known_failure(self, place: Place) -> Frozen<Failure>? {
  setbacks = try @setbacks.get((place.parent, place.position))
  found = try setbacks.last_where(setback => {
    blame = setback.failure.blame
    @stands(setback, @frames.size)
      and blame.shortages.all(shortage => @stock.has(shortage))
      and not blame.causes.any(cause => {
        cause is :absence(name) | :newcomer(name) and @introductions.has(name)
      })
  })

  found.failure
}

// Returns whether the frames that a setback rests on are all before `at`, and haven't changed.
fn Search.stands(self, setback: Setback, at: Int) -> Bool {
  // No frame is filled again without those after it being abandoned.
  setback.anchor < at and @frames[setback.anchor].filled_at_step <= setback.step
}

// Applies a slot's tags and links, and returns false if they contradict what's been chosen.
fn Search.constrain(edit self, edit frame: Frame) -> Bool {
  model = @request.model
  slot = frame.place.slot
  if not slot.tags.all((feature, allowed) => @narrow(edit frame, feature, allowed)) { return false }
  if slot.character is some(name) {
    if not @has_timing(edit frame, name, slot.timing) { return false }
    if frame.actor is not none or frame.first_mention is not none {
      kept = model.characters[name].kept
      if not kept.all(feature => @join_character(edit frame, name, feature)) { return false }
    }
  }

  for link in slot.links {
    agrees = match link.partner {
      :rule => @join(edit frame, frame.place.author(), link.feature)
      :group(_) => @join(edit frame, @last_in_group(frame.place, link) else continue, link.feature)
      :character(name) =>
        @has_timing(edit frame, name, :known) and @join_character(edit frame, name, link.feature)
    }

    if not agrees { return false }
  }

  true
}

// Returns whether a character is new or known, as a frame needs. If not, it records the cause.
fn Search.has_timing(self, edit frame: Frame, name: Str, timing: Timing) -> Bool {
  // No choice can make a known member new, so there's none to blame.
  if casting.is_known(@request.actors, name) { return timing.allows(true) }
  introduction = @introductions.get(name)
  if timing.allows(introduction is not none) { return true }
  frame.learned().blame.causes.add(match introduction {
    some(at) => :choice(@frames[at].place.culprit())
    none => :absence(name)
  })

  false
}

// Makes a frame agree with an earlier one. If it can't, this records the causes and returns false.
fn Search.join(edit self, edit frame: Frame, partner: Int, feature: Str) -> Bool {
  other_cell = @frames[partner].cell(feature)
  if @cells.join(frame.cell(feature), other_cell, frame.place.culprit()) { return true }
  @blame_cell(other_cell, edit frame.learned().blame)
  @blame_cell(frame.cell(feature), edit frame.learned().blame)
  false
}

// The same, for a character that's a member of the cast or has been introduced. No choice can
// change a member's values, so they count as the slot's own tags do.
fn Search.join_character(edit self, edit frame: Frame, name: Str, feature: Str) -> Bool {
  actors = @request.actors
  actor = actors.get(name) else return @join(edit frame, @introductions[name], feature)
  @narrow(edit frame, feature, [actor.features[feature]])
}

// The same, for values that the slot itself asks for.
fn Search.narrow(edit self, edit frame: Frame, feature: Str, allowed: [Text]) -> Bool {
  if @cells.narrow(frame.cell(feature), allowed, frame.place.culprit()) { return true }
  @blame_cell(frame.cell(feature), edit frame.learned().blame)
  false
}

fn Search.blame_cell(self, cell: Int, edit blame: Blame) {
  for culprit in @cells.culprits(cell) { blame.causes.add(:choice(culprit)) }
}

// Returns the frame of the template's nearest earlier slot that has the same link.
fn Search.last_in_group(self, place: Place, link: Link) -> Int? {
  var at = try place.previous
  while not @frames[at].place.slot.links.has(link) { at = try @frames[at].place.previous }
  at
}

// Fills the last frame with the next form that fits, in place of any that it has. Returns false
// if there are no more.
fn Search.choose(edit self, edit steps: Int, edit rng: Rng) -> Bool {
  last = @frames.size - 1
  @release_word(last)
  while @frames[last].next_form(edit rng) is some(form) {
    @request.count_step(edit steps)
    if @frames[last].has_ruled_out(@frames[last].current_entry(), form, @stock) { continue }
    if not @apply_tags(last, form) or @takes_members_word(@frames[last]) { continue }
    if @recall_miscasting(last, form) { continue }

    // This comes last, since a rival is only at fault if its word would otherwise have fitted.
    if @rival_of(@frames[last], @frames[last].word()) is not none {
      @frames[last].learned().contested.push((@frames[last].entry, form))
      continue
    }

    @frames[last].form = form
    @frames[last].filled_at_step = steps
    @hold_word(last)
    return true
  }

  false
}

// Narrows a frame's cells to a form's tags, in place of any other's. Returns false if it can't.
fn Search.apply_tags(edit self, at: Int, form: Form) -> Bool {
  edit frame = @frames[at]
  @cells.undo_to(frame.before_choice)
  for feature, allowed in form.tags {
    cell = frame.cell(feature)
    part = if frame.source.is_word_list { some(cell - frame.first_cell) } else { none }
    if not @cells.narrow(cell, allowed, Culprit { choice: at, part }) {
      frame.tight_cells.push_unique(cell)
      return false
    }
  }

  true
}

// Returns whether a frame's character is known to fail with a form. If so, the frame takes the
// blame as if it had tried it.
fn Search.recall_miscasting(edit self, at: Int, form: Form) -> Bool {
  frame = @frames[at]
  known = @miscastings.get(frame.introduces() else return false) else return false
  found = known.first_where(each => {
    (each.slot is none or each.slot == frame.place.culprit())
      and @stands(each.setback, at)
      and each.words.has(frame.place.slot.source, frame.current_entry(), form, @stock)
  }) else return false

  @frames[at].learned().failed_words.push(found.words)
  @frames[at].learned().collect(found.setback.failure.blame, found.setback.failure.furthest)
  true
}

fn Search.remember_miscasting(
  edit self,
  at: Int,
  take words: Likeness,
  failure: Failure,
  step: Int,
) {
  frame = @frames[at]
  character = frame.introduces() else return
  slot = if failure.latest >= frame.place.author() { some(frame.place.culprit()) } else { none }
  setback = Setback { failure: Frozen.of(copy failure), anchor: failure.latest, step }
  keep_recent(edit @miscastings.get_or_insert(character, []), Miscasting { words, slot, setback })
}

// What's remembered has to be looked through, so this bounds the time that a step takes. To forget
// something only costs steps.
const max_remembered = 64

fn keep_recent<T>(edit recent: List<T>, take item: T) {
  if recent.size == max_remembered { _ = recent.remove(0) }
  recent.push(item)
}

fn Search.hold_word(edit self, at: Int) {
  frame = @frames[at]
  if frame.takes_word() {
    @stock.hold(frame.word(), Holder { at, is_member: frame.actor is not none })
  }
}

fn Search.release_word(edit self, at: Int) {
  if @frames[at].takes_word() { @stock.release(@frames[at].word(), at) }
}

// Returns whether a frame would choose a member's word for another character from the same list.
fn Search.takes_members_word(self, frame: Frame) -> Bool {
  frame.actor is none and frame.introduces() is not none and @request.taken_words.has(frame.word())
}

// Returns an earlier frame that has taken a word, if this one can't share it. Members of the cast
// may share a word.
fn Search.rival_of(self, frame: Frame, word: WordKey) -> Holder? {
  if not frame.takes_word() { return none }
  holder = try @stock.holder(word)
  if frame.actor is not none and holder.is_member { none } else { holder }
}

// Abandons the last frame, which has nothing left to try, and those before it as far as the latest
// one that had a part in its failure.
fn Search.back_up(edit self, steps: Int) {
  failure = @take_failure()
  is_pinned = failure.blame.is_pinned()
  place = @frames[@frames.size - 1].place
  loop {
    if not is_pinned { @remember_setback(failure, steps) }
    @abandon_last()
    if @frames.is_empty() { break }
    if @take_blame(failure.value, steps) {
      @note_snag(place, failure.blame)
      return
    }
  }

  // The caller didn't set this limit, so it's no reason to fail.
  if failure.blame.causes.has(:recursion_limit) {
    self = Search.with_max_recursion(@request, @max_recursion + 1)
    @enter_first_slot()
    return
  }

  if failure.blame.causes.has(:depth_limit) { fail ExpandError.too_deep }
  end = failure.furthest
  template =
    end.template.map(((rule, entry)) => copy @request.model.sources[rule].entries[entry].line)
  fail ExpandError.nothing_fits(DeadEnd { source: end.source, template })
}

// Notes that the search has backed up from a place to the last frame. It keeps the first snag,
// since the failures that follow it come from trying to get past it.
fn Search.note_snag(edit self, place: Place, blame: Blame) {
  last = @frames.size - 1
  if edit @snag is some(snag) and snag.parent < last {
    snag.failures += 1
    return
  }

  @snag = none
  parent = place.author()
  if parent >= last { return }
  characters = blame.absentees()
  if characters.is_empty() { return }
  rule = @frames[parent].place.slot.source
  @snag = Snag { parent, position: place.position, rule, characters }
}

// Notes that the last frame's slot leads to a failure, whatever fills it.
fn Search.remember_setback(edit self, take failure: Frozen<Failure>, step: Int) {
  frame = @frames[@frames.size - 1]
  if frame.lessons?.known_failure is not none { return }
  setback = Setback { anchor: max(failure.latest, frame.place.author()), failure, step }
  keep_recent(edit @setbacks.get_or_insert((frame.place.parent, frame.place.position), []), setback)
}

// Returns why nothing fitted the last frame: the blame that it has collected, its own slot, its
// rivals, and whatever left no room for a form.
fn Search.take_failure(edit self) -> Frozen<Failure> {
  last = @frames.size - 1
  if @frames[last].lessons?.known_failure is some(failure) { return failure }
  var blame = replace(edit @frames[last].learned().blame, Blame {})
  @blame_rivals(last, edit blame)
  frame = @frames[last]
  blame.causes.add(:choice(frame.place.culprit()))
  @cells.undo_to(frame.before_choice)
  for cell in frame.tight_cells {
    @blame_cell(cell, edit blame)
    if frame.word_chosen_by() is some(first) {
      blame.causes.add(:forms(first, cell - frame.first_cell))
    }
  }

  @leave_words_for_repeats(frame.place, edit blame)

  // Several slots count as their whole template, so that a long one doesn't pile up causes.
  author = frame.place.author()
  if blame.causes.count(cause => cause.frame() == author) > 1 {
    blame.causes.retain(cause => cause.frame() != author)
    blame.causes.add(:choice(Culprit { choice: author }))
  }

  Frozen.of(Failure(blame, frame.lessons?.furthest else Frozen.of(@obstacle_at(last))))
}

// A rival isn't at fault for having a word of a kind that has since turned out to be no use.
fn Search.blame_rivals(edit self, at: Int, edit blame: Blame) {
  frame = @frames[at]
  var words = BitSet.new()
  for (position, form) in (frame.lessons else return).contested {
    entry = entry_of(frame.source, frame.actor, position)
    if frame.has_ruled_out(entry, form, @stock) { continue }
    word = (frame.place.slot.source[..], entry.headword())
    rival = @rival_of(frame, word) else panic("a rival keeps its word")
    if rival.is_member {
      blame.causes.add(:member(rival.at))
    } else {
      words.add(@stock.number(word))
      if frame.introduces() is some(name) { blame.causes.add(:newcomer(name)) }
    }
  }

  blame.add_shortage(Shortage { count: words.count(), words })
}

// If a slot failed for a shortage and nothing else, it needs more of those words than were left. So
// does each later slot like it in its template. Without this, the search would make room for them
// one at a time, and go over the whole text again for each.
fn Search.leave_words_for_repeats(self, place: Place, edit blame: Blame) {
  if blame.causes.size != 1 or blame.shortages.size != 1 { return }
  template = @frames[place.parent else return].form else panic("each frame has been filled")
  demand = demand_of(place.slot)
  repeats = template.slots[place.position + 1..].count(slot => {
    slot.source == demand.source and demand_of(slot) == demand
  })

  if repeats == 0 { return }
  var shortage = blame.shortages.remove(0)
  shortage.count -= repeats * (shortage.words.count() - shortage.count + 1)
  blame.add_shortage(shortage)
  blame.causes.add(:choice(Culprit { choice: place.author() }))
}

fn Search.obstacle_at(self, at: Int) -> Obstacle {
  place = @frames[at].place
  template = place.parent.map(rule => (copy @frames[rule].place.slot.source, @frames[rule].entry))
  Obstacle { at, parent: place.parent, source: place.slot.source, template }
}

// Returns whether another choice in the last frame could avoid a later failure. If so, the frame
// takes on the rest of the blame, for when it runs out of choices itself.
fn Search.take_blame(edit self, failure: Failure, step: Int) -> Bool {
  last = @frames.size - 1
  frame = @frames[last]
  causes = failure.blame.causes
  may_introduce = frame.source.may_introduce.any(name => causes.has(:absence(name)))
  is_counted = failure.blame.shortages.any(shortage => frame.adds_to(shortage, @stock))
  if last != failure.latest and not may_introduce and not is_counted { return false }

  var own = List<Cause>(), rest = Blame { shortages: failure.blame.shortages }
  for cause in causes {
    if cause.frame() == last { own.push(cause) } else { rest.causes.add(cause) }
  }

  if frame.source.is_word_list {
    @rule_out_words(last, own, edit rest, failure.furthest, step)
  } else if not may_introduce and own is [:choice(culprit)] and culprit.part is some(position) {
    @frames[last].rule_out_slot(
      @request.model,
      position,
      is_dead_end: failure.furthest.parent == last,
    )
  }

  @frames[last].learned().collect(rest, failure.furthest)
  true
}

// Rules out the forms that are like a frame's in the ways that were at fault: `own`, and any
// shortage that it adds to. It leaves `rest` true of the time before the frame was filled.
fn Search.rule_out_words(
  edit self,
  at: Int,
  own: [Cause],
  edit rest: Blame,
  furthest: Frozen<Obstacle>,
  step: Int,
) {
  source = @frames[at].source
  actor = @frames[at].actor
  frame = @frames[at]
  form = @frames[at].form else panic("a frame that's at fault has been filled")
  var words = Likeness { entry: entry_of(source, actor, frame.entry), form }
  for cause in own {
    match cause {
      :choice(Culprit { part: some(feature), .. }) => {
        words.same_tags.push(source.features[feature])
        if frame.word_chosen_by() is some(first) { rest.causes.add(:forms(first, feature)) }
      }
      :forms(_, feature) => words.same_forms.push(source.features[feature])
      :member(_) => {}  // It has no other word.
      else => panic("a word is only at fault for its tags, its forms or its member")
    }
  }

  for edit shortage in rest.shortages {
    if not frame.adds_to(shortage, @stock) { continue }
    words.keep_to(shortage.words)
    shortage.count -= 1
    if frame.introduces() is some(name) { rest.causes.add(:newcomer(name)) }
  }

  if frame.introduces() is not none and rest.is_pinned() {
    @remember_miscasting(at, words, Failure(rest, furthest), step)
  }

  // If that's the whole list, there's no need to spend a step on each word.
  if own.is_empty()
      and words.among is some(among)
      and @stock.count_from(frame.place.slot.source, among) == source.entries.size {
    @frames[at].untried_entries = Deck.empty()
  }

  @frames[at].learned().failed_words.push(words)
}

// Forgets all that came of the last frame.
fn Search.abandon_last(edit self) {
  @release_word(@frames.size - 1)
  frame = @frames.pop() else panic("there's a frame to abandon")
  @cells.undo_to(frame.before_slot)
  @progress.abandon(frame.place)
  if frame.introduces() is some(name) { _ = @introductions.swap_remove(name) }
}

// Enters the first empty slot in reading order, or returns false if the expansion is complete.
fn Search.enter_next_slot(edit self) -> Bool {
  var parent = @frames.size - 1, previous: Int? = none, position = 0
  loop {
    frame = @frames[parent]
    form = frame.form else panic("each frame has been filled")
    if form.slots.get(position) is some(slot) {
      recursion = frame.place.recursion + if slot.is_recursive { 1 } else { 0 }
      depth = frame.place.depth + 1
      @enter(Place { slot, parent, previous, position, depth, recursion })
      return true
    }

    if @snag is some(snag)
        and frame.place.parent == snag.parent
        and frame.place.position == snag.position {
      @snag = none
    }

    previous = parent
    position = frame.place.position + 1
    parent = frame.place.parent else return false
  }
}

// Lists the choices. A feature that no form has settled, such as the number of "sheep", gets any
// value that's still possible.
pub fn Search.finish(edit self, edit rng: Rng) -> List<Choice> {
  var choices = List<Choice>()
  for at, frame in @frames {
    var features = Map<Text, Text>()
    for position, feature in frame.source.features {
      cell = frame.first_cell + position
      features[feature] = @cells.settle(cell, Culprit { choice: at }, edit rng)
    }

    slot = frame.place.slot
    choices.push(Choice {
      source: slot.source,
      character: slot.character,
      line: frame.line(),
      features,
    })
  }

  choices
}
