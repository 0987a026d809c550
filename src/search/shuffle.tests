import random

fn deal_all(count: Size, seed: Int) -> List<Int> {
  var shuffle = Shuffle.new(count), rng = random.new(seed), dealt = List<Int>()
  while shuffle.deal(edit rng) is some(number) { dealt.push(number) }
  dealt
}

test "every number is dealt once" (count: u8, seed: Int) {
  expect deal_all(count, seed).sorted() == List.filled_by(count, number => number)
}

test "each order is about as likely as any other" {
  var counts = Map<List<Int>, Int>()
  for seed in 0..6000 { counts.increment(deal_all(3, seed)) }
  expect counts.size == 6 and counts.all((_, count) => 900 < count < 1100)
}
