// The search that favors the templates which introduce characters, for when the full one keeps
// failing for want of them. It starts again at each snag, knowing more of what to wish for.
import random { Rng }
import ./deck { Deck }
import ./filling { Request, Search }
import ./wishes { Wishes }

pub type Guided {
  pub search: Search,
  wishes: Wishes = Wishes.new(),
  // For each frame, whether it's inside a rule that the wishes are for.
  is_guided: List<Bool> = [],
}

pub fn Guided.new(take request: Request) -> Guided { Guided { search: Search.new(request) } }

// Returns whether the expansion is complete.
pub fn Guided.take_turn(edit self, length: Size, edit steps: Int, edit rng: Rng) -> Bool {
  end = steps + length
  while steps < end {
    if @search.is_snagged(length) { @learn_from_snag() }
    if @note_last_frame() { @rank_templates(edit steps, edit rng) }
    if @search.advance(edit steps, edit rng) { return true }
  }

  false
}

fn Guided.learn_from_snag(edit self) {
  @wishes.learn(@search.snag else panic("it's snagged"))
  @search = Search.new(@search.request)
}

// Records whether the frame that was just entered is guided, and returns that.
fn Guided.note_last_frame(edit self) -> Bool {
  frames = @search.frames
  parent = frames.last()?.place.parent else {
    @is_guided = [false]  // The first slot isn't inside any rule.
    return false
  }

  is_guided = @is_guided[parent] or @wishes.guides_slots_of(frames[parent].place.slot.source)
  @is_guided.truncate(frames.size - 1)
  @is_guided.push(is_guided)
  is_guided
}

// Puts that frame's templates in order of their worth, which takes a step for each.
fn Guided.rank_templates(edit self, edit steps: Int, edit rng: Rng) {
  frame = @search.frames[@search.frames.size - 1]
  if frame.untried_entries.is_empty() or frame.source.may_introduce.is_empty() { return }
  request = @search.request
  var scores = List<Int>()
  for entry in frame.source.entries {
    request.count_step(edit steps)
    scores.push(@wishes.worth(request.model, entry.forms[0], name => @search.has_met(name)))
  }

  @search.reorder_entries(Deck.by_score(scores, edit rng))
}
