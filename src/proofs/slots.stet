// What a listing relies on in the row of slots, and the lemmas about its totals.
part of groups

// Largest first, with the totals of those before, and an empty one at the end.
spec fn are_in_a_row(slots: [Slot]) -> Bool {
  slots.size > 0 and slots[slots.size - 1].size == 0 and have_totals(slots)
}

spec fn have_totals(slots: [Slot]) -> Bool {
  every j in 0..slots.size {
    slots[j].total_before
        == (if j == 0 { 0 } else { slots[j - 1].total_before + slots[j - 1].size })
      and every i in 0..j {
        slots[i].size >= slots[j].size and slots[i].total_before <= slots[j].total_before
      }
  }
}

// Each slot is between the first of its shelf and the first of the next.
spec fn are_on_shelves(slots: [Slot], first_slots: [u32]) -> Bool {
  last = slots.last() else return false
  first_slots.size == last.shelf + 1
    and last.shelf_end == slots.size - 1
    and first_slots[0] == 0
    and first_slots[last.shelf] == slots.size - 1
    and are_rising(first_slots)
    and every i in 0..slots.size - 1 { is_on_shelf(slots, first_slots, i) }
}

spec fn are_rising(first_slots: [u32]) -> Bool {
  every j in 0..first_slots.size {
    every i in 0..j { first_slots[i] <= first_slots[j] }
  }
}

spec fn is_on_shelf(slots: [Slot], first_slots: [u32], at: Int) -> Bool {
  slot = slots.get(at) else return false
  first = first_slots.get(slot.shelf) else return false
  first <= at < slot.shelf_end
    and first_slots.get(slot.shelf + 1) == slot.shelf_end
    and slots[first].size == slot.size
}

spec fn are_smallest_totals(slots: [Slot], totals: [Size]) -> Bool {
  totals.size == slots.size and every count in 0..totals.size {
    totals[count] == slots[slots.size - 1].total_before - slots[slots.size - 1 - count].total_before
  }
}

spec fn are_bands(slots: [Slot], bands: [u32], shift: Shift) -> Bool {
  bands.size >= 2
    and (every slot in slots { slot.size >> shift < bands.size - 2 })
    and every band in 0..bands.size {
      bands[band] < slots.size
        and every i in 0..slots.size - 1 { (i < bands[band]) == (slots[i].size >> shift >= band) }
    }
}

spec fn are_pair_totals(slots: [Slot], first_slots: [u32], totals: [Int]) -> Bool {
  totals.size >= first_slots.size and every shelf in 0..totals.size {
    totals[shelf]
      == if first_slots.get(shelf) is some(first) and first + 2 < slots.size {
        slots[first].size + slots[first + 1].size
      } else {
        0
      }
  }
}

spec fn are_keys(slots: [Slot], keys: [u32], filter: Filter) -> Bool {
  every i in 0..slots.size - 1 {
    keys.get(slots[i].shelf) == key_of(slots[i].size) and filter.has(mixed(key_of(slots[i].size)))
  }
}

// Whether the first `count` shelves have a slot of their size for each of their pieces.
spec fn are_slots_of(pool: Pool, slots: [Slot], first_slots: [u32], count: Int) -> Bool {
  count <= pool.shelves.size
    and count < first_slots.size
    and (every shelf in 0..count {
      first_slots[shelf + 1]
        == first_slots[shelf] + pool.shelves[shelf].stock.sum(item => item.copies)
    })
    and every i in 0..min(first_slots[max(count, 0)], slots.size) {
      slots[i].shelf < count and slots[i].size == pool.shelves[slots[i].shelf].size
    }
}
