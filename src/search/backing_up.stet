// Works out why nothing fitted a slot, and goes back to the latest frame that was at fault.
part of filling

// Abandons the last frame, which has nothing left to try, and those before it as far as the latest
// one that had a part in its failure.
fn Search.back_up(edit self, steps: Int) {
  failure = @take_failure()
  is_pinned = failure.blame.is_pinned()
  place = @frames[@frames.size - 1].place
  loop {
    if not is_pinned { @remember_setback(failure, steps) }
    @abandon_last()
    if @frames.is_empty() { break }
    if @take_blame(failure.value, steps) {
      @note_snag(place, failure.blame)
      return
    }
  }

  // The caller didn't set this limit, so it's no reason to fail.
  if failure.blame.causes.has(:recursion_limit) {
    self = Search.with_max_recursion(@request, @max_recursion + 1)
    @enter_first_slot()
    return
  }

  if failure.blame.causes.has(:depth_limit) { fail ExpandError.too_deep }
  end = failure.furthest
  template =
    end.template.map(((rule, entry)) => copy @request.model.sources[rule].entries[entry].line)
  fail ExpandError.nothing_fits(DeadEnd { source: end.source, template })
}

// Returns why nothing fitted the last frame: the blame that it has collected, its own slot, its
// rivals, and whatever left no room for a form.
fn Search.take_failure(edit self) -> Frozen<Failure> {
  last = @frames.size - 1
  if @frames[last].lessons?.known_failure is some(failure) { return failure }
  var blame = replace(edit @frames[last].learned().blame, Blame {})
  @blame_rivals(last, edit blame)
  frame = @frames[last]
  blame.causes.add(:choice(frame.place.culprit()))
  @cells.undo_to(frame.before_choice)
  for cell in frame.tight_cells {
    @blame_cell(cell, edit blame)
    if frame.word_chosen_by() is some(first) {
      blame.causes.add(:forms(first, cell - frame.first_cell))
    }
  }

  @leave_words_for_repeats(frame.place, edit blame)

  // Several slots count as their whole template, so that a long one doesn't pile up causes.
  author = frame.place.author()
  if blame.causes.count(cause => cause.frame() == author) > 1 {
    blame.causes.retain(cause => cause.frame() != author)
    blame.causes.add(:choice(Culprit { choice: author }))
  }

  Frozen.of(Failure(blame, frame.lessons?.furthest else Frozen.of(@obstacle_at(last))))
}

// A rival isn't at fault for having a word of a kind that has since turned out to be no use.
fn Search.blame_rivals(edit self, at: Int, edit blame: Blame) {
  frame = @frames[at]
  var words = BitSet.new()
  for (position, form) in (frame.lessons else return).contested {
    entry = entry_of(frame.source, frame.actor, position)
    if frame.has_ruled_out(entry, form, @stock) { continue }
    word = (frame.place.slot.source[..], entry.headword())
    rival = @rival_of(frame, word) else panic("a rival keeps its word")
    if rival.is_member {
      blame.causes.add(:member(rival.at))
    } else {
      words.add(@stock.number(word))
      if frame.introduces() is some(name) { blame.causes.add(:newcomer(name)) }
    }
  }

  blame.add_shortage(Shortage { count: words.count(), words })
}

// If a slot failed for a shortage and nothing else, it needs more of those words than were left. So
// does each later slot like it in its template. Without this, the search would make room for them
// one at a time, and go over the whole text again for each.
fn Search.leave_words_for_repeats(self, place: Place, edit blame: Blame) {
  if blame.causes.size != 1 or blame.shortages.size != 1 { return }
  template = @frames[place.parent else return].form else panic("each frame has been filled")
  demand = demand_of(place.slot)
  repeats = template.slots[place.position + 1..].count(slot => {
    slot.source == demand.source and demand_of(slot) == demand
  })

  if repeats == 0 { return }
  var shortage = blame.shortages.remove(0)

  // The slot failed with this many of the words left, so each like it takes at least one more than
  // that. The template fails as soon as there are too few for the repeats to have theirs as well.
  too_few = shortage.words.count() - shortage.count
  shortage.count -= repeats * (too_few + 1)
  blame.add_shortage(shortage)
  blame.causes.add(:choice(Culprit { choice: place.author() }))
}

fn Search.obstacle_at(self, at: Int) -> Obstacle {
  place = @frames[at].place
  template = place.parent.map(rule => (copy @frames[rule].place.slot.source, @frames[rule].entry))
  Obstacle { at, parent: place.parent, source: place.slot.source, template }
}

// Returns whether another choice in the last frame could avoid a later failure. If so, the frame
// takes on the rest of the blame, for when it runs out of choices itself.
fn Search.take_blame(edit self, failure: Failure, step: Int) -> Bool {
  last = @frames.size - 1
  frame = @frames[last]
  causes = failure.blame.causes
  may_introduce = frame.source.may_introduce.any(name => causes.has(:absence(name)))
  is_counted = failure.blame.shortages.any(shortage => frame.adds_to(shortage, @stock))
  if last != failure.latest and not may_introduce and not is_counted { return false }

  var own = List<Cause>(), rest = Blame { shortages: failure.blame.shortages }
  for cause in causes {
    if cause.frame() == last { own.push(cause) } else { rest.causes.add(cause) }
  }

  if frame.source.is_word_list {
    @rule_out_words(last, own, edit rest, failure.furthest, step)
  } else if not may_introduce and own is [:choice(culprit)] and culprit.part is some(position) {
    @frames[last].rule_out_slot(
      @request.model,
      position,
      is_dead_end: failure.furthest.parent == last,
    )
  }

  @frames[last].learned().collect(rest, failure.furthest)
  true
}

// Rules out the forms that are like a frame's in the ways that were at fault: `own`, and any
// shortage that it adds to. It leaves `rest` true of the time before the frame was filled.
fn Search.rule_out_words(
  edit self,
  at: Int,
  own: [Cause],
  edit rest: Blame,
  furthest: Frozen<Obstacle>,
  step: Int,
) {
  source = @frames[at].source
  actor = @frames[at].actor
  frame = @frames[at]
  form = @frames[at].form else panic("a frame that's at fault has been filled")
  var words = Likeness { entry: entry_of(source, actor, frame.entry), form }
  for cause in own {
    match cause {
      :choice(Culprit { part: some(feature), .. }) => {
        words.same_tags.push(source.features[feature])
        if frame.word_chosen_by() is some(first) { rest.causes.add(:forms(first, feature)) }
      }
      :forms(_, feature) => words.same_forms.push(source.features[feature])
      :member(_) => {}  // It has no other word.
      else => panic("a word is only at fault for its tags, its forms or its member")
    }
  }

  for edit shortage in rest.shortages {
    if not frame.adds_to(shortage, @stock) { continue }
    words.keep_to(shortage.words)
    shortage.count -= 1
    if frame.introduces() is some(name) { rest.causes.add(:newcomer(name)) }
  }

  if frame.introduces() is not none and rest.is_pinned() {
    @remember_miscasting(at, words, Failure(rest, furthest), step)
  }

  // If that's the whole list, there's no need to spend a step on each word.
  if own.is_empty()
      and words.among is some(among)
      and @stock.count_from(frame.place.slot.source, among) == source.entries.size {
    @frames[at].untried_entries = Deck.empty()
  }

  @frames[at].learned().failed_words.push(words)
}

// Forgets all that came of the last frame.
fn Search.abandon_last(edit self) {
  @release_word(@frames.size - 1)
  frame = @frames.pop() else panic("there's a frame to abandon")
  @cells.undo_to(frame.before_slot)
  @progress.abandon(frame.place)
  if frame.introduces() is some(name) { _ = @introductions.swap_remove(name) }
}

// Notes that the search has backed up from a place to the last frame. It keeps the first snag,
// since the failures that follow it come from trying to get past it.
fn Search.note_snag(edit self, place: Place, blame: Blame) {
  last = @frames.size - 1
  if edit @snag is some(snag) and snag.parent < last {
    snag.failures += 1
    return
  }

  @snag = none
  parent = place.author()
  if parent >= last { return }
  characters = blame.absentees()
  if characters.is_empty() { return }
  rule = @frames[parent].place.slot.source
  @snag = Snag { parent, position: place.position, rule, characters }
}
