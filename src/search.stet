// Finds choices that the grammar allows. This file takes turns between three searches, and the rest
// is in search/. None of it is proved, since replay.stet checks whatever it finds.
//
// A `Search` (filling.stet) fills the slots in reading order, with a `Frame` for each. It tries a
// slot's entries in a random order. `Cells` has the feature values that are still possible, and
// `Stock` has the words that are taken.
//
// When nothing fits a slot, it backs up (backing_up.stet). To go back one slot at a time would try
// every combination of the innocent slots that lie between a bad choice and the slot that it
// spoils. So it jumps to the latest choice that's at fault ("conflict-directed backjumping"):
// - A `Failure` has a `Blame`, which names the choices at fault and the characters who are missing.
// - A `Shortage` is the part of a blame that counts the words that ran out, whoever took them.
// - `Lessons` are what a frame learns from the failures that it's blamed for, so that it can skip
//   entries that would fail the same way. They go when the frame is abandoned.
// - A `Setback` outlasts the frame. It says that a slot fails for want of characters or words,
//   whatever fills it, for as long as its blame is true.
// - A `Miscasting` outlasts the frame too. It says which words a character can't have.
// All of these only skip what can't work, so they lose no text and favor none.
//
// The other two searches do favor some texts, so they only begin once the full one is stuck:
// - `Shallow` limits recursion, for when the full search's `Progress` shows that it's lost in that.
// - `Guided` is for a `Snag`, which is a slot that keeps failing for want of characters. It turns
//   its own snags into `Wishes`, which rank the templates that could introduce them.
import random { Rng }
import ./casting { Actors }
import ./limits { Limits }
import ./model { Model, Slot }
import ./results { Choice }
import ./search/filling { Request, Search }
import ./search/guided { Guided }
import ./search/shallow { Shallow }

// The full search allows all that the caller does, and favors nothing. While a snag stalls it, it
// takes turns with a guided search. While recursion holds it up, a shallow search has a turn after
// each of theirs. The first to finish gives the answer. The full one is never dropped, since the
// only text may be a long or a deep one.
pub fn find_choices(
  model: Model,
  actors: Actors,
  start: Slot,
  limits: Limits,
  edit rng: Rng,
  steps_per_turn: Size = 10_000,
) -> List<Choice> {
  taken_words = casting.taken_words(actors)
  request = Request { model, actors, taken_words, start, limits }
  var full = Search.new(request), shallow = Shallow.new(request), guided = Guided.new(request)
  var steps = 0, is_guided_turn = false, is_held_up = false
  loop {
    if is_guided_turn {
      if guided.take_turn(steps_per_turn, edit steps, edit rng) {
        return guided.search.finish(edit rng)
      }

      is_guided_turn = false
    } else {
      before = full.progress
      if full.take_turn(steps_per_turn, edit steps, edit rng) { return full.finish(edit rng) }
      is_held_up = full.progress.is_held_up(before, steps_per_turn)
      is_guided_turn =
        full.is_snagged(steps_per_turn) and full.progress.is_stalled(before, steps_per_turn)
    }

    if is_held_up and shallow.take_turn(steps_per_turn, edit steps, edit rng) {
      return shallow.search.finish(edit rng)
    }
  }
}
