// Deals the numbers below a count in a random order. It's a Fisher-Yates shuffle that only records
// the numbers that have moved, so one word from a long list costs no more than from a short one.
import random { Rng }

pub type Shuffle { left: Size, moved: Map<Int, Int> = Map() }

pub fn Shuffle.new(count: Size) -> Shuffle { Shuffle { left: count } }

pub fn Shuffle.is_empty(self) -> Bool { @left == 0 }

pub fn Shuffle.deal(edit self, edit rng: Rng) -> Int? {
  if @left == 0 { return none }
  at = rng.below(@left)
  dealt = @moved.get(at) else at
  @left -= 1
  if at < @left { @moved[at] = @moved.get(@left) else @left }
  dealt
}
