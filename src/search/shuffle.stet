// Deals the numbers below a count in a random order. It's a Fisher-Yates shuffle that only records
// the numbers that have moved, so one word from a long list costs no more than from a short one.
import random { Rng }

pub type Shuffle { left: Size, moved: Map<Int, Int> = Map(), is_stacked: Bool = false }

pub fn Shuffle.new(count: Size) -> Shuffle { Shuffle { left: count } }

// Returns one that deals the positions of some scores, from the highest down. Only ties are left to
// chance.
pub fn Shuffle.by_score(scores: [Int], edit rng: Rng) -> Shuffle {
  var order = List.filled_by(scores.size, at => at)
  rng.shuffle(edit order)
  order.sort_by_int(at => scores[at])
  var moved = Map<Int, Int>()
  for at, position in order { moved[at] = position }
  Shuffle { left: scores.size, moved, is_stacked: true }
}

pub fn Shuffle.is_empty(self) -> Bool { @left == 0 }

pub fn Shuffle.deal(edit self, edit rng: Rng) -> Int? {
  if @left == 0 { return none }
  at = if @is_stacked { @left - 1 } else { rng.below(@left) }
  dealt = @moved.get(at) else at
  @left -= 1
  if at < @left { @moved[at] = @moved.get(@left) else @left }
  dealt
}
