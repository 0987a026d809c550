// Tracks which words have been taken while the search goes on, and counts those that run short.
import bitset { BitSet }
import ../model { WordKey }

// The frame that took a word.
pub data Holder { at: Int, is_member: Bool }

// A copy of a WordKey, since one that a frame lends would keep that frame from changing.
type OwnedKey = (Text, Text)

pub type Stock {
  holders: Map<OwnedKey, Holder> = Map(),
  // A word gets a number when it's first fought over, so sets of them stay small in a long list.
  numbers: Map<OwnedKey, Size> = Map(),
  numbers_by_list: Map<Text, BitSet> = Map(),
  // The numbers of those that are held, apart from those that members of the cast hold.
  chosen: BitSet = BitSet.new(),
}

pub fn Stock.new() -> Stock { Stock {} }

pub fn Stock.holder(self, word: WordKey) -> Holder? { @holders.get(word) }

// Gives a word to a frame, unless an earlier one has it.
pub fn Stock.hold(edit self, word: WordKey, holder: Holder) {
  first = @holders.get_or_insert((word.0, word.1), holder)
  if not first.is_member and @numbers.get(word) is some(number) { @chosen.add(number) }
}

pub fn Stock.release(edit self, word: WordKey, at: Int) {
  if @holders.get(word)?.at != at { return }
  _ = @holders.swap_remove(word)
  if @numbers.get(word) is some(number) { @chosen.remove(number) }
}

// Returns a word's number, and gives it one if it has none.
pub fn Stock.number(edit self, word: WordKey) -> Size {
  next = @numbers.size
  number = @numbers.get_or_insert((word.0, word.1), next)
  @numbers_by_list.get_or_insert(word.0, BitSet.new()).add(number)
  if @holders.get(word)?.is_member == false { @chosen.add(number) }
  number
}

pub fn Stock.is_among(self, word: WordKey, words: BitSet) -> Bool {
  @numbers.get(word) is some(number) and words.has(number)
}

// Returns how many of some words are from a list.
pub fn Stock.count_from(self, list: Str, words: BitSet) -> Size {
  (@numbers_by_list.get(list) else return 0).count_shared(words)
}

// Says that at least `count` of some words have been chosen, whichever they are and whoever chose
// them. A member's word wasn't chosen, so it doesn't count.
pub data Shortage { words: BitSet, count: Int }

pub fn Shortage.is_total(self) -> Bool { @count == @words.count() }

pub fn Shortage.implies(self, other: Shortage) -> Bool {
  elsewhere = @words.count() - @words.count_shared(other.words)
  @count - elsewhere >= other.count
}

pub fn Stock.has(self, shortage: Shortage) -> Bool {
  @chosen.count_shared(shortage.words) >= shortage.count
}
