// Lists the groups of piece sizes that add up to a file's size, with the fewest pieces first.
import ./pool { Pool }

// A group takes this many pieces from this shelf of the pool, but doesn't say which ones.
pub data Share { shelf: Size, count: Size }

// A search pays this much each time that a listing adds a piece to a group, or takes one back.
pub const steps_per_choice = 4

// The pool's pieces in a row, largest first, with a slot for each copy.
pub type Slots {
  sizes: List<Int> = [],
  shelves: List<u32> = [],
  // Item i is the total size of the first i slots.
  totals: List<Int> = [0],
  // These have an item for each shelf, and one for the end of the row.
  first_slots: List<Int> = [],
  pairings: List<Pairing> = [],
}

// A shelf's size, and the largest total of two slots that start on it. That's 0 if there's only
// one.
type Pairing { size: Int, largest_total: Int }

pub fn Slots.new(pool: Pool) -> Slots {
  var slots = Slots {}, total = 0
  for at, shelf in pool.shelves {
    slots.first_slots.push(slots.sizes.size)
    for _ in 0..shelf.piece_count() {
      total += shelf.size
      slots.sizes.push(shelf.size)
      slots.shelves.push(u32(at))
      slots.totals.push(total)
    }
  }

  slots.first_slots.push(slots.sizes.size)
  slots.pairings = slots.first_slots.map(slot => match slots.sizes[slot..] {
    [size, next, ..] => Pairing { size, largest_total: size + next }
    else => Pairing { size: 0, largest_total: 0 }
  })

  slots
}

// A listing under way. It keeps its own stack, so it can pause, and a group can have any length.
pub type Listing {
  size: Size,
  count: Int,
  chosen: List<Int> = [],
  remaining: Int,
  first_free: Int = 0,
}

pub type Listed = group | paused | ended

pub fn Listing.new(slots: Slots, size: Size) -> Listing {
  Listing { size, count: slots.totals.partition_point(total => total < size), remaining: size }
}

// Goes on to the next group, and appends its shares. Also returns how many choices that took. It
// pauses once they pass `max_choices`.
pub fn Listing.next(
  edit self,
  pool: Pool,
  slots: Slots,
  max_choices: Int,
  edit shares: List<Share>,
) -> (Listed, Size) {
  var choices = 0
  while @count <= slots.sizes.size and slots.smallest_total(@count) <= @size {
    if choices > max_choices { return (:paused, choices) }
    choices += 1
    wanted = @count - @chosen.size
    if wanted == 0 {
      slots.append_shares(@chosen, edit shares)
      @take_back(slots)
      return (:group, choices)
    }

    var next = slots.next_slot(pool, @first_free, wanted, @remaining)
    if wanted == 2 and next is some(first) {
      (paired, misses) = slots.first_with_partner(pool, first, @remaining)
      choices += 2 * misses  // Each counts as a slot that was added and taken back.
      next = paired
    }

    if next is some(slot) {
      @chosen.push(slot)
      @remaining -= slots.sizes[slot]
      @first_free = slot + 1
    } else {
      @take_back(slots)
    }
  }

  (:ended, choices)
}

inline fn Listing.take_back(edit self, slots: Slots) {
  if @chosen.pop() is some(last) {
    // Another slot of the same shelf would only give the same groups again.
    @remaining += slots.sizes[last]
    @first_free = slots.first_slots[Int(slots.shelves[last]) + 1]
  } else {
    @count += 1
    @first_free = 0
  }
}

// Returns the first free slot that could be the largest of `wanted` slots that total `remaining`.
inline fn Slots.next_slot(self, pool: Pool, first_free: Int, wanted: Int, remaining: Int) -> Int? {
  if first_free + wanted > @sizes.size { return none }
  if wanted == 1 {
    shelf = try pool.find_shelf(remaining)
    if first_free >= @first_slots[shelf + 1] { return none }
    return max(first_free, @first_slots[shelf])
  }

  largest = remaining - @smallest_total(wanted - 1)
  var slot = first_free
  if @sizes[slot] > largest {
    slot += @sizes[slot..].partition_point(size => size > largest)
  }

  end = try @totals.get(slot + wanted)
  if end - @totals[slot] >= remaining { slot } else { none }
}

// Most of a listing's time goes on the last two slots. This returns the first slot from `first` on
// that may have a partner to make up `total`, and how many shelves it passed over.
inline fn Slots.first_with_partner(self, pool: Pool, first: Int, total: Int) -> (Int?, Int) {
  if pool.may_have_shelf(total - @sizes[first]) { return (first, 0) }
  next_shelf = Int(@shelves[first]) + 1
  for passed, pairing in @pairings[next_shelf..] {
    if pairing.largest_total < total { return (none, passed + 1) }
    if pool.may_have_shelf(total - pairing.size) {
      return (@first_slots[next_shelf + passed], passed + 1)
    }
  }

  panic("the last pairing has no total")
}

inline fn Slots.smallest_total(self, count: Int) -> Int {
  @totals[@sizes.size] - @totals[@sizes.size - count]
}

fn Slots.append_shares(self, chosen: [Int], edit shares: List<Share>) {
  for at, slot in chosen {
    if at > 0 and @shelves[chosen[at - 1]] == @shelves[slot] {
      shares[shares.size - 1].count += 1
    } else {
      shares.push(Share { shelf: @shelves[slot], count: 1 })
    }
  }
}
