// Lists the groups of piece sizes that add up to a file's size, with the fewest pieces first.
part proofs/slots, proofs/listing, proofs/shares

import masks
import ./hashing { fibonacci_32 }
import ./pieces { BlockId }
import ./pool { Pool }
import ./rows { Filter, lanes }

// A group takes this many pieces from this shelf of the pool, but doesn't say which ones.
pub data Share { shelf: Size, count: Size }

// The position of the share that a block counts toward.
pub spec fn share_of(pool: Pool, group: [Share], id: BlockId) -> Int {
  group.find_where(share => share.shelf == pool.shelf_of(id)) else -1
}

pub spec fn count_on(pool: Pool, shelf: Int, order: [BlockId]) -> Int {
  order.count(id => pool.shelf_of(id) == shelf)
}

// Whether the group has the pieces for an order, or for a part of one.
pub spec fn can_draw(pool: Pool, group: [Share], order: [BlockId]) -> Bool {
  pool.can_draw(order)
    and (every id in order { share_of(pool, group, id) >= 0 })
    and every share in group { count_on(pool, share.shelf, order) <= share.count }
}

pub spec fn is_order_of(pool: Pool, group: [Share], order: [BlockId]) -> Bool {
  can_draw(pool, group, order) and order.size == group.sum(share => share.count)
}

// Whether it's one of the group's orders, and has this checksum.
pub spec fn fits(pool: Pool, group: [Share], checksum: u32, order: [BlockId]) -> Bool {
  is_order_of(pool, group, order) and pool.after(:forward, 0, order) == checksum
}

// Either half of an order can be drawn, and an ending is drawn from its last block.
pub proof fn halves_can_be_drawn(pool: Pool, group: [Share], order: [BlockId], cut: Int) {
  require can_draw(pool, group, order), 0 <= cut <= order.size
  claim can_draw(pool, group, order[..cut]) and can_draw(pool, group, order[cut..].reversed())
}

pub proof fn block_is_within_share(pool: Pool, group: [Share], order: [BlockId], id: BlockId) {
  require can_draw(pool, group, order), order.has(id)
  claim order.count_of(id) <= group[share_of(pool, group, id)].count
}

// A search pays this much each time that a listing adds a piece to a group, or takes one back.
pub const steps_per_choice = 4

// The pool's pieces in a row, largest first, with a slot for each copy, and an empty one at the
// end.
pub type Slots {
  slots: List<Slot>,
  // Item i is the total size of the smallest i pieces.
  smallest_totals: List<Size>,
  // Item b is the first slot whose size, shifted down, is less than b.
  bands: List<u32>,
  band_shift: Shift,
  // These have an item for each shelf, and then some for the end of the row. A pair total is the
  // largest total of two slots that start on the shelf, or 0 if there's only one.
  first_slots: List<u32>,
  pair_totals: List<Int>,
  keys: List<u32>,
  key_filter: Filter,
}
  claim are_in_a_row(@slots) and are_on_shelves(@slots, @first_slots)
  claim are_smallest_totals(@slots, @smallest_totals) and are_bands(@slots, @bands, @band_shift)
  claim are_pair_totals(@slots, @first_slots, @pair_totals) and are_keys(@slots, @keys, @key_filter)

pub spec fn Slots.are_of(self, pool: Pool) -> Bool {
  opaque

  @first_slots.size == pool.shelves.size + 1
    and are_slots_of(pool, @slots, @first_slots, pool.shelves.size)
}

type Slot { size: Size, total_before: Size, shelf: u32, shelf_end: u32 }
type Shift = Int where 0 <= it < 64

// The key of a difference of sizes is the difference of their keys.
inline fn key_of(size: Int) -> u32 { u32.wrap(size) *% fibonacci_32 }

// A key's top bits are the well mixed ones, and a filter chooses its word by the bottom bits.
inline fn mixed(key: u32) -> u32 { key.rotate_left(16) }

pub fn Slots.new(pool: Pool) -> Slots {
  claim result.are_of(pool)

  (slots, first_slots) = slots_of(pool)
  band_shift: Shift = max(pool.largest_size().bit_width() - (32 * pool.shelves.size).bit_width(), 0)
  (keys, key_filter) = keys_of(pool)
  Slots {
    smallest_totals: smallest_totals_of(slots),
    bands: bands_of(slots, pool.largest_size(), band_shift),
    band_shift,
    pair_totals: pair_totals_of(slots, first_slots),
    slots,
    first_slots,
    keys,
    key_filter,
  }
}

// Also returns the first slot of each shelf.
fn slots_of(pool: Pool) -> (List<Slot>, List<u32>) {
  claim are_in_a_row(result.0) and are_on_shelves(result.0, result.1)
  claim result.1.size == pool.shelves.size + 1
    and are_slots_of(pool, result.0, result.1, pool.shelves.size)

  var slots = List<Slot>(), first_slots: List<u32> = [0], total = 0
  for at, shelf in pool.shelves {
    invariant first_slots.size == at + 1
      and first_slots[0] == 0
      and first_slots[at] == slots.size
      and are_rising(first_slots)
    invariant have_totals(slots) and are_slots_of(pool, slots, first_slots, at)
    invariant total == if slots.last() is some(last) { last.total_before + last.size } else { 0 }

    shelf_end = u32(slots.size + shelf.piece_count())
    first_slots.push(shelf_end)
    while slots.size < shelf_end {
      invariant have_totals(slots) and are_slots_of(pool, slots, first_slots, at + 1)
      invariant total == if slots.last() is some(last) { last.total_before + last.size } else { 0 }
      invariant every i in 0..slots.size { is_on_shelf(slots, first_slots, i) }

      slots.push(Slot { size: shelf.size, total_before: total, shelf: u32(at), shelf_end })
      total += shelf.size
    }
  }

  shelf_end = u32(slots.size)
  slots.push(Slot { size: 0, total_before: total, shelf: u32(pool.shelves.size), shelf_end })
  (slots, first_slots)
}

fn smallest_totals_of(slots: [Slot]) -> List<Size> {
  claim are_smallest_totals(slots, result)

  last = slots.size - 1
  List.filled_by(slots.size, count => slots[last].total_before - slots[last - count].total_before)
}

fn bands_of(slots: [Slot], largest_size: Size, shift: Shift) -> List<u32> {
  proved require are_in_a_row(slots), slots[0].size <= largest_size
  claim are_bands(slots, result, shift)

  pieces = slots[..slots.size - 1]
  prove every j in 0..slots.size {
    slots[j].size >> shift <= largest_size >> shift
      and every i in 0..j { slots[j].size >> shift <= slots[i].size >> shift }
  }

  List.filled_by((largest_size >> shift) + 3, band => {
    u32(pieces.partition_point(piece => piece.size >> shift >= band))
  })
}

fn pair_totals_of(slots: [Slot], first_slots: [u32]) -> List<Int> {
  claim are_pair_totals(slots, first_slots, result)

  var totals = first_slots.map(slot => match slots[slot..] {
    [first, second, _, ..] => Int(first.size + second.size)
    else => 0
  })

  totals.grow_by(lanes, 0)
  totals
}

fn keys_of(pool: Pool) -> (List<u32>, Filter) {
  claim every at, shelf in pool.shelves {
    result.0.get(at) == key_of(shelf.size) and result.1.has(mixed(key_of(shelf.size)))
  }

  var keys = pool.shelves.map(shelf => key_of(shelf.size)), filter = Filter.new()
  filter.reset(4 * keys.size)
  for key in keys { filter.add(mixed(key)) }

  keys.grow_by(lanes, 0)
  (keys, filter)
}

// A listing under way. It keeps its own stack, so it can pause, and a group can have any length.
//
// `chosen` has an item for each piece of the groups that it's listing. Those are filled from the
// last, and `wanted` of them are left. `candidate` is the next slot to try.
pub type Listing {
  size: Size,
  chosen: List<u32> = [],
  wanted: Int = 0,
  remaining: Int = 0,
  candidate: Int = 0,
  has_ended: Bool = false,
}

pub type Listed = group | paused | ended

// Whether it has listed the first `count` groups of this size, and has all the others to come.
pub spec fn Listing.has_listed(self, row: Slots, size: Int, count: Int) -> Bool {
  opaque

  @size == size and count >= 0 and @is_under_way(row) and every group: List<u32> {
    if row.is_group(size, group) {
      @has_to_come(group) == not row.is_among_first(size, count, group)
    }
  }
}

// Whether the order belongs to one of the first `count` groups of this size.
pub spec fn Slots.lists(self, pool: Pool, size: Int, count: Int, order: [BlockId]) -> Bool {
  opaque

  any group: List<u32> {
    @is_among_first(size, count, group) and @stand_for(pool, group, order)
  }
}

// Whether these are the shares of the group that has this many before it.
pub spec fn Slots.has_as_number(self, size: Int, number: Int, shares: [Share]) -> Bool {
  opaque

  every group: List<u32> {
    if @is_among_first(size, number + 1, group) and not @is_among_first(size, number, group) {
      @are_shares_of(shares, group)
    }
  }
}

pub spec fn Slots.has_at_most(self, size: Int, count: Int) -> Bool {
  opaque

  every group: List<u32> {
    if @is_group(size, group) { @is_among_first(size, count, group) }
  }
}

pub proof fn nothing_is_listed_at_first(row: Slots, pool: Pool, size: Int, order: [BlockId]) {
  claim not row.lists(pool, size, 0, order)
}

// A group's shares allow all the orders that it adds to those before it.
pub proof fn group_has_its_orders(
  row: Slots,
  pool: Pool,
  size: Int,
  number: Int,
  shares: [Share],
  order: [BlockId],
) {
  require row.has_as_number(size, number, shares), pool.can_draw(order)
  require row.lists(pool, size, number + 1, order), not row.lists(pool, size, number, order)
  claim is_order_of(pool, shares, order)

  prove every group: List<u32> {
    if row.is_among_first(size, number + 1, group) and row.stand_for(pool, group, order) {
      is_order_of(pool, shares, order)
    }
  } by {
    shares_have_order(row, pool, shares, group, order)
  }
}

// Once a listing has ended, it has listed a group for every order of the right size.
pub proof fn every_order_is_listed(row: Slots, pool: Pool, count: Int, order: List<BlockId>) {
  require row.are_of(pool),
    pool.can_draw(order),
    order.size <= 1 << 48,
    row.has_at_most(pool.total_size(order), count)
  claim row.lists(pool, pool.total_size(order), count, order)

  order_has_a_group(row, pool, order)
}

pub fn Listing.new(row: Slots, size: Size) -> Listing {
  claim result.has_listed(row, size, 0)

  fewest = row.slots.partition_point(slot => slot.total_before < size)
  prove every group: List<u32> {
    if row.is_group(size, group) { group.size >= fewest }
  } by {
    total_is_between(row, group, group.size, 0)
  }

  var listing = Listing { size }
  listing.start(row, fewest)
  listing
}

// Starts on the groups of this many pieces.
fn Listing.start(edit self, row: Slots, count: Size) {
  proved require @chosen.size <= count and (count > 0 or @size == 0)
  claim @size == old @size and @is_under_way(row)
  claim every group: List<u32> {
    if row.is_group(@size, group) { @has_to_come(group) == (group.size >= count) }
  } by {
    total_is_between(row, group, group.size, 0)
    if count > 0 and group.size == count { bounds_of_the_rest(row, @size, group, [], count, 0) }
  }

  @has_ended = count >= row.smallest_totals.size or row.smallest_totals[count] > @size
  if @has_ended { return }
  @chosen.grow_to(count, 0)
  (@wanted, @remaining) = (count, @size)
  @candidate = if count > 0 { row.first_that_leaves_room(count, @size) } else { 0 }
}

// Goes on to the next group, and appends its shares. Also returns how many choices that took. It
// pauses once they pass `max_choices`.
pub fn Listing.next(
  edit self,
  row: Slots,
  max_choices: Int,
  edit shares: List<Share>,
  _count: ProofOnly<Int>,
) -> (Listed, Size) {
  proved require @has_listed(row, @size, _count)
  claim @has_listed(row, old @size, if result.0 == :group { _count + 1 } else { _count })
  claim (old shares).is_prefix_of(shares)
  claim if result.0 == :group {
    row.has_as_number(old @size, _count, shares[old shares.size..])
  }

  claim if result.0 == :ended { row.has_at_most(old @size, _count) }

  var choices = 0
  while not @has_ended {
    invariant @has_listed(row, old @size, _count)

    choices += @descend(row, max_choices - choices)
    if @wanted > @chosen.size {
      @start(row, @chosen.size + 1)
    } else if @wanted > 0 {
      return (:paused, choices)
    } else {
      spec group = @chosen
      prove every other: List<u32> {
        if row.is_group(@size, other) { @has_to_come(other) == not comes_before(other, group) }
      } by {
        if other.size == group.size { comparing_is_an_order(other, group, group) }
      }

      proof one_more_group(row, @size, _count, group)
      row.append_shares(@chosen, edit shares)
      prove every other: List<u32> {
        if row.is_among_first(@size, _count + 1, other)
            and not row.is_among_first(@size, _count, other) {
          other == group
        }
      } by {
        if other.size == group.size { comparing_is_an_order(other, group, group) }
      }

      @take_back_last(row)
      return (:group, choices + 1)
    }
  }

  (:ended, choices)
}

// Goes on until no more pieces are wanted, or it has taken back more than it had, or its choices
// pass the limit. Returns how many it made.
simd fn Listing.descend(edit self, row: Slots, max_choices: Int) -> Int {
  proved require not @has_ended and @is_under_way(row)
  claim @size == old @size and not @has_ended and @is_under_way(row)
  claim every group: List<u32> {
    if row.is_group(@size, group) { @has_to_come(group) == (old self).has_to_come(group) }
  }

  spec size = @size
  slots = row.slots[..]
  edit chosen = @chosen[..]
  var wanted = @wanted, remaining = @remaining, candidate = @candidate, choices = 0
  while 0 < wanted <= chosen.size and choices <= max_choices {
    invariant row.is_under_way(size, chosen, wanted, remaining, candidate)

    spec (before, first) = (chosen, candidate)
    spec taken = chosen[wanted..]
    choices += 1
    end = candidate + wanted
    var is_enough =
      end < slots.size and slots[end].total_before - slots[candidate].total_before >= remaining
    if is_enough and wanted == 2 {
      (paired, misses) = row.first_with_partner(candidate, remaining)
      choices += 2 * misses  // Each counts as a slot that was added and taken back.
      is_enough = paired is not none
      candidate = paired else candidate
    }

    prove every group: List<u32> {
      if row.is_group(size, group) and goes_on_from(group, taken, wanted, first) {
        is_enough and group[wanted - 1] >= candidate
      }
    } by {
      bounds_of_the_rest(row, size, group, taken, wanted, first)
    }

    if is_enough {
      spec (slot, had) = (u32.wrap(candidate), remaining)
      wanted -= 1
      chosen[wanted] = u32(candidate)
      remaining -= slots[candidate].size
      if wanted > 0 {
        candidate = max(candidate + 1, row.first_that_leaves_room(wanted, remaining))
      }

      proof taking_passes_nothing(row, size, taken, wanted + 1, had, first, slot, candidate)
    } else {
      // Another slot of the same shelf would only give the same groups again.
      spec had = remaining
      if wanted < chosen.size {
        proof can_take_back(row, size, taken, wanted, remaining, first)
        last = slots[chosen[wanted]]
        (remaining, candidate) = (remaining + last.size, last.shelf_end)
      }

      proof giving_up_passes_nothing(row, size, chosen, wanted, had, first, candidate)
      wanted += 1
    }
  }

  (@wanted, @remaining, @candidate) = (wanted, remaining, candidate)
  choices
}

fn Listing.take_back_last(edit self, row: Slots) {
  proved require not @has_ended and @wanted == 0 and @is_under_way(row)
  claim @size == old @size and @is_under_way(row)
  claim every group: List<u32> {
    if row.is_group(@size, group) { @has_to_come(group) == comes_before(old @chosen, group) }
  } by {
    if group.size == @chosen.size and group.size > 0 {
      next_shelf_is_next(row, @size, @chosen, 0, group)
      comparing_is_an_order(group, @chosen, @chosen)
    }
  }

  if @chosen.first() is some(slot) {
    proof can_take_back(row, @size, @chosen, 0, @remaining, @candidate)
    (@remaining, @candidate) = (row.slots[slot].size, row.slots[slot].shelf_end)
  }

  @wanted = 1
}

// Returns the first slot that's small enough to be one of `wanted` that total `remaining`.
inline fn Slots.first_that_leaves_room(self, wanted: Int, remaining: Int) -> Int {
  claim @is_first_to_leave_room(result, wanted, remaining) by {
    larger_slots_end_a_shelf(self, result)
  }

  largest = remaining - @smallest_totals[wanted - 1]
  band = min(largest >> @band_shift, @bands.size - 2)
  (first, end) = (Int(@bands[band + 1]), Int(@bands[band]))
  proof band_is_between(self, largest, band)
  if @slots[first].size <= largest { return first }
  first + @slots[first..end].partition_point(slot => slot.size > largest)
}

// Returns the first slot from `first` on that may have a partner to make up `total`, and how many
// shelves it passed over.
inline fn Slots.first_with_partner(self, first: Int, total: Int) -> (Int?, Int) {
  proved require 0 <= first < @slots.size - 1
  claim if result.0 is some(slot) { slot == first or (slot > first and @starts_shelf(slot)) }
  claim every slot in first..@slots.size {
    every partner in 0..@slots.size {
      if @are_partners(slot, partner, total) { result.0 is some(found) and found <= slot }
    }
  }

  first_shelf = Int(@slots[first].shelf)
  var at = first_shelf
  loop {
    invariant every slot in first..@slots.size {
      every partner in 0..@slots.size {
        if @are_partners(slot, partner, total) { @shelf_at(slot) >= at }
      }
    }

    pair_totals = @pair_totals[at..][..lanes]
    var partners = rows.load(@keys, at)
    for k in 0..lanes { partners[k] = mixed(key_of(total) -% partners[k]) }
    too_small = u64(masks.bitmask_x16(k => pair_totals[k] < total))
    paired = @key_filter.passing(partners) & ~too_small
    prove every slot in first..@slots.size {
      every partner in 0..@slots.size {
        if @are_partners(slot, partner, total) {
          if @shelf_at(slot) < at + lanes {
            has_bit(paired, @shelf_at(slot) - at)
          } else {
            too_small == 0
          }
        }
      }
    } by {
      partners_are_seen(self, slot, partner, total)
    }

    if paired != 0 {
      shelf = at + paired.trailing_zeros()
      proof first_slot_starts_shelf(self, shelf)
      return (max(first, @first_slots[shelf]), shelf - first_shelf)
    }

    if too_small != 0 { return (none, at + too_small.trailing_zeros() - first_shelf) }
    at += lanes
  }
}

fn Slots.append_shares(self, chosen: [u32], edit shares: List<Share>) {
  proved require @can_take(chosen) and first_free(chosen) < @slots.size
  claim (old shares).is_prefix_of(shares) and @are_shares_of(shares[old shares.size..], chosen)

  first = shares.size
  for at, slot in reverse chosen {
    invariant (old shares).is_prefix_of(shares) and @are_shares_of(shares[first..], chosen[at..])
    invariant (shares.size == first) == (at == chosen.size)
    invariant at == chosen.size or shares[shares.size - 1].shelf == @shelf_at(chosen[at])
    invariant every i in first..shares.size - 1 { shares[i].shelf < shares[shares.size - 1].shelf }

    proof shelves_rise(self, chosen, at)
    prove chosen[at..] == [slot] + chosen[at + 1..]
    proof if at + 1 < chosen.size { shelves_rise(self, chosen, at + 1) }
    shelf = @slots[slot].shelf
    if shares.size > first and shares[shares.size - 1].shelf == shelf {
      shares[shares.size - 1].count += 1
    } else {
      shares.push(Share { shelf, count: 1 })
    }
  }
}
