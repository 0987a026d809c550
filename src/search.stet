// Finds choices that the grammar allows. It fills the slots in reading order, tries each slot's
// entries in a random order, and backs up when a slot has none that fits.
//
// Backing up one slot at a time would try every combination of the innocent slots that lie between
// a bad choice and the slot that it spoils. So each slot collects the causes of its failures, and
// the search jumps to the latest choice among them ("conflict-directed backjumping").
import random { Rng }
import ./casting { Actors }
import ./limits { Limits }
import ./model { Model, Slot }
import ./results { Choice }
import ./search/filling { Request, Search }
import ./search/guided { Guided }
import ./search/shallow { Shallow }

// The full search allows all that the caller does, and favors nothing. While a snag stalls it, it
// takes turns with a guided search. While recursion holds it up, a shallow search has a turn after
// each of theirs. The first to finish gives the answer. The full one is never dropped, since the
// only text may be a long or a deep one.
pub fn find_choices(
  model: Model,
  actors: Actors,
  start: Slot,
  limits: Limits,
  edit rng: Rng,
  steps_per_turn: Size = 10_000,
) -> List<Choice> {
  taken_words = casting.taken_words(actors)
  request = Request { model, actors, taken_words, start, limits }
  var full = Search.new(request), shallow = Shallow.new(request), guided = Guided.new(request)
  var steps = 0, is_guided_turn = false, is_held_up = false
  loop {
    if is_guided_turn {
      if guided.take_turn(steps_per_turn, edit steps, edit rng) {
        return guided.search.finish(edit rng)
      }

      is_guided_turn = false
    } else {
      before = full.progress
      if full.take_turn(steps_per_turn, edit steps, edit rng) { return full.finish(edit rng) }
      is_held_up = full.progress.is_held_up(before, steps_per_turn)
      is_guided_turn =
        full.is_snagged(steps_per_turn) and full.progress.is_stalled(before, steps_per_turn)
    }

    if is_held_up and shallow.take_turn(steps_per_turn, edit steps, edit rng) {
      return shallow.search.finish(edit rng)
    }
  }
}
