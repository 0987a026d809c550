// Proves that taking slots from a stack, as `match_slots` does, fills them in reading order. None
// of this is ever compiled.
import ../model { Slot }
import ../promises { after_slots, end_of, slot_count }
import ../replay { Fill }

// An empty slot, by the position of its template among the fills and its own position there.
pub spec data Vacancy { parent: Int, position: Int }

// The vacancies that are left after some fills. The last is the next to be filled.
pub spec fn empty_after(fills: [Fill]) -> [Vacancy] {
  if fills.size == 0 { return [Vacancy { parent: -1, position: 0 }] }
  at = fills.size - 1
  without_last(empty_after(fills[..at])) + vacancies_from(at, 0, slot_count(fills, at))
}

pub spec fn without_last(vacancies: [Vacancy]) -> [Vacancy] {
  vacancies[..max(vacancies.size - 1, 0)]
}

// The vacancies of a template that has `count` slots, from its last back to the one at `first`.
pub spec fn vacancies_from(parent: Int, first: Int, count: Int) -> [Vacancy] {
  decreases count - first
  claim result.size == max(count - first, 0)
  claim every at, vacancy in result {
    vacancy.parent == parent and vacancy.position == count - 1 - at
  }

  if first >= count { return [] }
  vacancies_from(parent, first + 1, count) + [Vacancy { parent, position: first }]
}

// The slot is the one at this vacancy among the fills, unless it's the first choice's.
pub spec fn is_at(fills: [Fill], vacancy: Vacancy, slot: Slot, parent: Int) -> Bool {
  parent == vacancy.parent
    and parent < fills.size
    and if parent >= 0 {
      0 <= vacancy.position < slot_count(fills, parent)
        and identical(fills[parent].form.slots[vacancy.position], slot)
    }
}

// Each fill took the last vacancy that was left before it.
pub spec fn each_took_last(fills: [Fill]) -> Bool {
  every at, fill in fills {
    empty_after(fills[..at]).last() is some(vacancy)
      and is_at(fills[..at], vacancy, fill.slot, fill.parent)
  }
}

pub proof fn is_reading_order(fills: [Fill]) {
  require each_took_last(fills), empty_after(fills).size == 0
  claim promises.slots_are_filled_in_order(fills)

  walk(fills, 0, slot_count(fills, 0))
  spec end = end_of(fills, 0)

  // Nothing was below the first fill, so no vacancy is left once its slots are full.
  prove empty_after(fills[..end]).size == 0

  // A fill at `end` would have had no vacancy to take. Naming it lets the prover see that.
  prove if end < fills.size { fills[end].parent < end }
  prove every at, fill in fills {
    every position, slot in fill.form.slots {
      fills.get(after_slots(fills, at, position)) is some(inner)
        and inner.parent == at
        and identical(inner.slot, slot)
    }
  } by {
    walk(fills, at, position)
  }
}

// Once a template's first `count` slots are full, the stack has the rest of them on top of what it
// had below the template.
proof fn walk(fills: [Fill], at: Int, count: Int) {
  require each_took_last(fills), empty_after(fills).size == 0
  require 0 <= at < fills.size, 0 <= count <= slot_count(fills, at)
  decreases (fills.size - at, count)
  claim after_slots(fills, at, count) <= fills.size
  claim empty_after(fills[..after_slots(fills, at, count)])
    == without_last(empty_after(fills[..at])) + vacancies_from(at, count, slot_count(fills, at))

  if count > 0 {
    walk(fills, at, count - 1)
    inner = after_slots(fills, at, count - 1)
    walk(fills, inner, slot_count(fills, inner))
  }
}
