import random

test "a deck by scores deals each position once, the highest first" (scores: List<Int>, seed: Int) {
  var rng = random.new(seed), dealt = List<Int>()
  var deck = Deck.by_score(scores, edit rng)
  while deck.deal(edit rng) is some(at) { dealt.push(at) }
  expect dealt.sorted() == List.filled_by(scores.size, at => at)
  expect dealt.map(at => scores[at]).reversed().is_sorted()
}
