const grim: WordKey = ("mood", "grim")
const cold: WordKey = ("mood", "cold")

test "a shortage counts the words that are chosen, whenever they got their numbers" {
  var stock = Stock.new()
  stock.hold(grim, Holder { at: 1, is_member: false })
  words = BitSet.of([stock.number(grim), stock.number(cold)])
  expect stock.has(Shortage { words, count: 1 }) and not stock.has(Shortage { words, count: 2 })
  stock.hold(cold, Holder { at: 2, is_member: false })
  expect stock.has(Shortage { words, count: 2 })
  stock.release(cold, 2)
  stock.hold(cold, Holder { at: 2, is_member: true })
  expect not stock.has(Shortage { words, count: 2 })
}

fn set_of(bits: Int) -> BitSet { BitSet.of_words([u64(bits)]) }

test "one shortage implies another just if it can't be true without it" {
  first = Shortage { words: set_of(each(0..8)), count: each(1..=3) }
  second = Shortage { words: set_of(each(0..8)), count: each(1..=3) }
  if first.count > first.words.count() { return }
  stocks = List.filled_by(8, bits => Stock { chosen: set_of(bits) })
  expect first.implies(second) == stocks.all(stock => stock.has(second) or not stock.has(first))
}
