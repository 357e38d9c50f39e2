// Lists the groups of piece sizes that add up to a file's size, with the fewest pieces first.
import masks
import ./pool { Pool }
import ./rows { Filter, lanes }

// A group takes this many pieces from this shelf of the pool, but doesn't say which ones.
pub data Share { shelf: Size, count: Size }

// A search pays this much each time that a listing adds a piece to a group, or takes one back.
pub const steps_per_choice = 4

// The pool's pieces in a row, largest first, with a slot for each copy.
pub type Slots {
  sizes: List<Int> = [],
  shelves: List<u32> = [],
  // Item i is the total size of the first i slots.
  totals: List<Int> = [0],
  // These have an item for each shelf, and then some for the end of the row. A pair total is the
  // largest total of two slots that start on the shelf, or 0 if there's only one.
  first_slots: List<Int> = [],
  pair_totals: List<Int> = [],
  keys: List<u32> = [],
  key_filter: Filter = Filter.new(),
}

// The key of a difference of sizes is the difference of their keys.
inline fn key_of(size: Int) -> u32 { u32.wrap(size) *% 0x9e37_79b1 }

// A key's top bits are the well mixed ones, and a filter chooses its word by the bottom bits.
inline fn mixed(key: u32) -> u32 { key.rotate_left(16) }

pub fn Slots.new(pool: Pool) -> Slots {
  var slots = Slots {}, total = 0
  for at, shelf in pool.shelves {
    slots.first_slots.push(slots.sizes.size)
    for _ in 0..shelf.piece_count() {
      total += shelf.size
      slots.sizes.push(shelf.size)
      slots.shelves.push(u32(at))
      slots.totals.push(total)
    }
  }

  slots.first_slots.push(slots.sizes.size)
  slots.pair_totals = slots.first_slots.map(slot => match slots.sizes[slot..] {
    [size, next, ..] => size + next
    else => 0
  })

  slots.keys = pool.shelves.map(shelf => key_of(shelf.size))
  slots.key_filter.reset(4 * slots.keys.size)
  for key in slots.keys { slots.key_filter.add(mixed(key)) }
  slots.keys.grow_by(lanes, 0)
  slots.pair_totals.grow_by(lanes, 0)
  slots
}

// A listing under way. It keeps its own stack, so it can pause, and a group can have any length.
pub type Listing {
  size: Size,
  count: Int,
  chosen: List<Int> = [],
  remaining: Int,
  first_free: Int = 0,
}

pub type Listed = group | paused | ended

pub fn Listing.new(slots: Slots, size: Size) -> Listing {
  Listing { size, count: slots.totals.partition_point(total => total < size), remaining: size }
}

// Goes on to the next group, and appends its shares. Also returns how many choices that took. It
// pauses once they pass `max_choices`.
pub simd fn Listing.next(
  edit self,
  pool: Pool,
  slots: Slots,
  max_choices: Int,
  edit shares: List<Share>,
) -> (Listed, Size) {
  var choices = 0
  while @count <= slots.sizes.size and slots.smallest_total(@count) <= @size {
    if choices > max_choices { return (:paused, choices) }
    choices += 1
    wanted = @count - @chosen.size
    if wanted == 0 {
      slots.append_shares(@chosen, edit shares)
      @take_back(slots)
      return (:group, choices)
    }

    var next = slots.next_slot(pool, @first_free, wanted, @remaining)
    if wanted == 2 and next is some(first) {
      (paired, misses) = slots.first_with_partner(first, @remaining)
      choices += 2 * misses  // Each counts as a slot that was added and taken back.
      next = paired
    }

    if next is some(slot) {
      @chosen.push(slot)
      @remaining -= slots.sizes[slot]
      @first_free = slot + 1
    } else {
      @take_back(slots)
    }
  }

  (:ended, choices)
}

inline fn Listing.take_back(edit self, slots: Slots) {
  if @chosen.pop() is some(last) {
    // Another slot of the same shelf would only give the same groups again.
    @remaining += slots.sizes[last]
    @first_free = slots.first_slots[Int(slots.shelves[last]) + 1]
  } else {
    @count += 1
    @first_free = 0
  }
}

// Returns the first free slot that could be the largest of `wanted` slots that total `remaining`.
inline fn Slots.next_slot(self, pool: Pool, first_free: Int, wanted: Int, remaining: Int) -> Int? {
  if first_free + wanted > @sizes.size { return none }
  if wanted == 1 {
    shelf = try pool.find_shelf(remaining)
    if first_free >= @first_slots[shelf + 1] { return none }
    return max(first_free, @first_slots[shelf])
  }

  largest = remaining - @smallest_total(wanted - 1)
  var slot = first_free
  if @sizes[slot] > largest {
    slot += @sizes[slot..].partition_point(size => size > largest)
  }

  end = try @totals.get(slot + wanted)
  if end - @totals[slot] >= remaining { slot } else { none }
}

// Most of a listing's time goes on the last two slots. This returns the first slot from `first` on
// that may have a partner to make up `total`, and how many shelves it passed over.
inline fn Slots.first_with_partner(self, first: Int, total: Int) -> (Int?, Int) {
  first_shelf = Int(@shelves[first])
  var at = first_shelf
  loop {
    pair_totals = @pair_totals[at..][..lanes]
    var partners = rows.load(@keys, at)
    for k in 0..lanes { partners[k] = mixed(key_of(total) -% partners[k]) }
    too_small = u64(masks.bitmask_x16(k => pair_totals[k] < total))
    stops = too_small | @key_filter.passing(partners)
    if stops != 0 {
      lane = stops.trailing_zeros()
      slot: Int? = if (too_small >> lane) & 1 == 1 {
        none
      } else {
        max(first, @first_slots[at + lane])
      }

      return (slot, at + lane - first_shelf)
    }

    at += lanes
  }
}

inline fn Slots.smallest_total(self, count: Int) -> Int {
  @totals[@sizes.size] - @totals[@sizes.size - count]
}

fn Slots.append_shares(self, chosen: [Int], edit shares: List<Share>) {
  for at, slot in chosen {
    if at > 0 and @shelves[chosen[at - 1]] == @shelves[slot] {
      shares[shares.size - 1].count += 1
    } else {
      shares.push(Share { shelf: @shelves[slot], count: 1 })
    }
  }
}
