// Proves that taking slots from a stack, as `match_slots` does, fills them in reading order. None
// of this is ever compiled.
import ../model { Slot }
import ../promises { after_slots, end_of, slot_count }
import ../replay { Fill }

// A slot, by the position of its template among the fills and its own position in that template.
pub spec data Place { parent: Int, position: Int }

// The places that are empty after some fills. The last is the next to be filled.
pub spec fn empty_after(fills: [Fill]) -> [Place] {
  if fills.size == 0 { return [Place { parent: -1, position: 0 }] }
  at = fills.size - 1
  without_last(empty_after(fills[..at])) + places_from(at, 0, slot_count(fills, at))
}

pub spec fn without_last(places: [Place]) -> [Place] { places[..max(places.size - 1, 0)] }

// The places of a template that has `count` slots, from its last back to the one at `first`.
pub spec fn places_from(parent: Int, first: Int, count: Int) -> [Place] {
  decreases count - first
  claim result.size == max(count - first, 0)
  claim every at, place in result { place.parent == parent and place.position == count - 1 - at }

  if first >= count { return [] }
  places_from(parent, first + 1, count) + [Place { parent, position: first }]
}

// The slot is the one at this place among the fills, unless it's the first choice's.
pub spec fn is_at(fills: [Fill], place: Place, slot: Slot, parent: Int) -> Bool {
  parent == place.parent
    and parent < fills.size
    and if parent >= 0 {
      0 <= place.position < slot_count(fills, parent)
        and identical(fills[parent].form.slots[place.position], slot)
    }
}

// Each fill took the last place that was empty before it.
pub spec fn each_took_last(fills: [Fill]) -> Bool {
  every at, fill in fills {
    empty_after(fills[..at]).last() is some(place)
      and is_at(fills[..at], place, fill.slot, fill.parent)
  }
}

pub proof fn is_reading_order(fills: [Fill]) {
  require each_took_last(fills), empty_after(fills).size == 0
  claim promises.slots_are_filled_in_order(fills)

  walk(fills, 0, slot_count(fills, 0))
  spec end = end_of(fills, 0)

  // Nothing was below the first fill, so no place is empty once its slots are full.
  prove empty_after(fills[..end]).size == 0

  // A fill at `end` would have had no place to take. Naming it lets the prover see that.
  prove if end < fills.size { fills[end].parent < end }
  prove every at, fill in fills {
    every position, slot in fill.form.slots {
      fills.get(after_slots(fills, at, position)) is some(inner)
        and inner.parent == at
        and identical(inner.slot, slot)
    }
  } by {
    walk(fills, at, position)
  }
}

// Once a template's first `count` slots are full, the stack has the rest of them on top of what it
// had below the template.
proof fn walk(fills: [Fill], at: Int, count: Int) {
  require each_took_last(fills), empty_after(fills).size == 0
  require 0 <= at < fills.size, 0 <= count <= slot_count(fills, at)
  decreases (fills.size - at, count)
  claim after_slots(fills, at, count) <= fills.size
  claim empty_after(fills[..after_slots(fills, at, count)])
    == without_last(empty_after(fills[..at])) + places_from(at, count, slot_count(fills, at))

  if count > 0 {
    walk(fills, at, count - 1)
    inner = after_slots(fills, at, count - 1)
    walk(fills, inner, slot_count(fills, inner))
  }
}
