// What's true part of the way to a result. These only serve the proofs, and promise a caller
// nothing. None of this is ever compiled.
import ../printing { Unfinished }
import ../promises { after_slots, slot_count, text_of, text_up_to }
import ../replay { Fill }

// `text` is what the unfinished fills have so far, each inside the one before it, and the fill at
// `next` is the first that hasn't been begun.
pub spec fn is_written(fills: [Fill], unfinished: [Unfinished], text: [u8], next: Int) -> Bool {
  inner = unfinished.last() else return text.size == 0 and next == 0
  outer = unfinished[..unfinished.size - 1]
  0 <= inner.at < fills.size
    and 0 <= inner.next_slot <= slot_count(fills, inner.at)
    and inner.start <= text.size
    and text[inner.start..] == text_up_to(fills, inner.at, inner.next_slot)
    and next == after_slots(fills, inner.at, inner.next_slot)
    and awaits_slot(fills, outer)
    and is_written(fills, outer, text[..inner.start], inner.at)
}

pub spec fn awaits_slot(fills: [Fill], unfinished: [Unfinished]) -> Bool {
  inner = unfinished.last() else return true
  inner.next_slot < slot_count(fills, inner.at)
}

pub spec fn is_finished(fills: [Fill], text: [u8], next: Int) -> Bool {
  next == fills.size and text == text_of(fills, 0)
}
