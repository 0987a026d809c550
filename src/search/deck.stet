// The entries that a slot has left to try, by their positions, and the order that they come in.
import random { Rng }
import ./shuffle { Shuffle }

// A shuffled deck favors nothing. Only the guided search has ranked ones, whose best is last.
pub type Deck = shuffled(Shuffle) | ranked(List<Int>)

pub fn Deck.random(count: Size) -> Deck { :shuffled(Shuffle.new(count)) }

pub fn Deck.empty() -> Deck { Deck.random(0) }

// Returns one that deals the positions of some scores, from the highest down. Only ties are left to
// chance.
pub fn Deck.by_score(scores: [Int], edit rng: Rng) -> Deck {
  var order = List.filled_by(scores.size, at => at)
  rng.shuffle(edit order)
  order.sort_by_int(at => scores[at])
  :ranked(order)
}

pub fn Deck.is_empty(self) -> Bool {
  match self {
    :shuffled(shuffle) => shuffle.is_empty()
    :ranked(order) => order.is_empty()
  }
}

pub fn Deck.deal(edit self, edit rng: Rng) -> Int? {
  match edit self {
    :shuffled(shuffle) => shuffle.deal(edit rng)
    :ranked(order) => order.pop()
  }
}
