// Remembers failures for longer than the frames that met them, so that they aren't met again.
part of filling

// A failure that's remembered for as long as the frames up to `anchor` stay as they were after
// `step` steps.
data Setback { failure: Frozen<Failure>, anchor: Int, step: Int }

// Words that a character can't have. If the template that introduced it may have had a part in
// that, it only goes for the same `slot`.
data Miscasting { words: Likeness, slot: Culprit?, setback: Setback }

// Returns whether the frames that a setback rests on are all before `at`, and haven't changed.
fn Search.stands(self, setback: Setback, at: Int) -> Bool {
  // No frame is filled again without those after it being abandoned.
  setback.anchor < at and @frames[setback.anchor].filled_at_step <= setback.step
}

// Notes that the last frame's slot leads to a failure, whatever fills it.
fn Search.remember_setback(edit self, take failure: Frozen<Failure>, step: Int) {
  frame = @frames[@frames.size - 1]
  if frame.lessons?.known_failure is not none { return }
  setback = Setback { anchor: max(failure.latest, frame.place.author()), failure, step }
  keep_recent(edit @setbacks.get_or_insert((frame.place.parent, frame.place.position), []), setback)
}

// Returns how this slot failed before, if all of the blame is still true.
fn Search.known_failure(self, place: Place) -> Frozen<Failure>? {
  setbacks = try @setbacks.get((place.parent, place.position))
  found = try setbacks.last_where(setback => {
    blame = setback.failure.blame
    @stands(setback, @frames.size)
      and blame.shortages.all(shortage => @stock.has(shortage))
      and not blame.causes.any(cause => {
        cause is :absence(name) | :newcomer(name) and @introductions.has(name)
      })
  })

  found.failure
}

fn Search.remember_miscasting(
  edit self,
  at: Int,
  take words: Likeness,
  failure: Failure,
  step: Int,
) {
  frame = @frames[at]
  character = frame.introduces() else return
  slot = if failure.latest >= frame.place.author() { some(frame.place.culprit()) } else { none }
  setback = Setback { failure: Frozen.of(copy failure), anchor: failure.latest, step }
  keep_recent(edit @miscastings.get_or_insert(character, []), Miscasting { words, slot, setback })
}

// Returns whether a frame's character is known to fail with a form. If so, the frame takes the
// blame as if it had tried it.
fn Search.recall_miscasting(edit self, at: Int, form: Form) -> Bool {
  frame = @frames[at]
  known = @miscastings.get(frame.introduces() else return false) else return false
  found = known.first_where(each => {
    (each.slot is none or each.slot == frame.place.culprit())
      and @stands(each.setback, at)
      and each.words.has(frame.place.slot.source, frame.current_entry(), form, @stock)
  }) else return false

  @frames[at].learned().failed_words.push(found.words)
  @frames[at].learned().collect(found.setback.failure.blame, found.setback.failure.furthest)
  true
}

// What's remembered has to be looked through, so this bounds the time that a step takes. To forget
// something only costs steps.
const max_remembered = 64

fn keep_recent<T>(edit recent: List<T>, take item: T) {
  if recent.size == max_remembered { _ = recent.remove(0) }
  recent.push(item)
}
