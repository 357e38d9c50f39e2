// Why a listing comes to every group, and always in the same order, wherever it pauses.
//
// Here a group is a list of slots, as in `Listing.chosen`. Its first choice is its last item.
part of groups

spec fn Slots.size_at(self, slot: Int) -> Int { @slots.get(slot)?.size else 0 }
spec fn Slots.shelf_at(self, slot: Int) -> Int { @slots.get(slot)?.shelf else 0 }
spec fn Slots.total_before(self, slot: Int) -> Int { @slots.get(slot)?.total_before else 0 }
spec fn Slots.total_of(self, taken: [u32]) -> Int { taken.sum(slot => @size_at(slot)) }
spec fn Slots.starts_shelf(self, slot: Int) -> Bool { @first_slots.get(@shelf_at(slot)) == slot }

spec fn first_free(taken: [u32]) -> Int {
  if taken.size == 0 { 0 } else { taken[0] + 1 }
}

// A group takes a shelf's slots from its first, and leaves no gap.
spec fn Slots.may_follow(self, taken: [u32], slot: Int) -> Bool {
  slot == first_free(taken) or (slot > first_free(taken) and @starts_shelf(slot))
}

spec fn Slots.can_take(self, taken: [u32]) -> Bool {
  taken.size == 0
    or (taken[0] < @slots.size and @may_follow(taken[1..], taken[0]) and @can_take(taken[1..]))
}

spec fn Slots.is_group(self, size: Int, group: [u32]) -> Bool {
  @can_take(group) and first_free(group) < @slots.size and @total_of(group) == size
}

// For two lists of the same length, this is negative if `a` comes first.
spec fn compare(a: [u32], b: [u32]) -> Int {
  if a.size == 0 or b.size == 0 { return 0 }
  earlier = compare(a[1..], b[1..])
  if earlier != 0 { earlier } else { a[0] - b[0] }
}

spec fn comes_before(a: [u32], b: [u32]) -> Bool {
  a.size < b.size or (a.size == b.size and compare(a, b) < 0)
}

proof fn comparing_is_an_order(a: [u32], b: [u32], c: [u32]) {
  require a.size == b.size, b.size == c.size
  claim (compare(a, b) == 0) == (a == b) and compare(a, b) == -compare(b, a)
  claim if compare(a, b) < 0 and compare(b, c) < 0 { compare(a, c) < 0 }

  if a.size > 0 {
    comparing_is_an_order(a[1..], b[1..], c[1..])
    comparing_is_an_order(b[1..], c[1..], a[1..])
  }
}

// Whether a listing that has taken these slots, and wants some more, has yet to pass this group.
spec fn is_ahead(group: [u32], taken: [u32], wanted: Int, candidate: Int) -> Bool {
  opaque

  length = taken.size + wanted
  if group.size != length or wanted < 0 { return group.size > length }
  order = compare(group[wanted..], taken)
  order > 0 or (order == 0 and (wanted == 0 or group[wanted - 1] >= candidate))
}

// Whether the group starts with the slots that have been taken, and then one from `candidate` on.
spec fn goes_on_from(group: [u32], taken: [u32], wanted: Int, candidate: Int) -> Bool {
  wanted > 0
    and group.size == taken.size + wanted
    and group[wanted..] == taken
    and group[wanted - 1] >= candidate
}

proof fn each_slot_follows(row: Slots, group: [u32], at: Int) {
  require row.can_take(group), first_free(group) < row.slots.size, 0 <= at < group.size
  claim row.may_follow(group[at + 1..], group[at]) and group[at] + at + 1 < row.slots.size

  if at > 0 {
    each_slot_follows(row, group[1..], at - 1)
    slots_are_apart(row, group, at)
  }
}

proof fn slots_are_apart(row: Slots, group: [u32], at: Int) {
  require row.can_take(group), 0 <= at < group.size
  claim group[at] + at <= group[0]

  if at > 0 { slots_are_apart(row, group[1..], at - 1) }
}

// A group's last `count` slots total no more than as many from `from`, and no less than the
// smallest.
proof fn total_is_between(row: Slots, group: [u32], count: Int, from: Int) {
  require row.can_take(group), first_free(group) < row.slots.size, 0 <= count <= group.size
  require 0 <= from < row.slots.size, count == 0 or from <= group[count - 1]
  claim from + count < row.slots.size
  claim row.total_of(group[..count]) <= row.total_before(from + count) - row.total_before(from)
  claim row.total_of(group[..count]) >= row.smallest_totals[count]
  decreases count

  if count > 0 {
    if count > 1 { each_slot_follows(row, group, count - 2) }
    total_is_between(row, group, count - 1, from + 1)
  }
}

// What's known of a group that goes on from the slots that have been taken.
proof fn bounds_of_the_rest(
  row: Slots,
  size: Int,
  group: [u32],
  taken: [u32],
  wanted: Int,
  candidate: Int,
) {
  spec remaining = size - row.total_of(taken)

  require row.is_group(size, group), goes_on_from(group, taken, wanted, candidate), candidate >= 0

  claim candidate + wanted < row.slots.size and row.may_follow(taken, group[wanted - 1])
  claim row.total_before(candidate + wanted) - row.total_before(candidate) >= remaining
  claim row.size_at(group[wanted - 1]) <= remaining - row.smallest_totals[wanted - 1]
  claim if wanted == 2 { row.are_partners(group[1], group[0], remaining) }

  each_slot_follows(row, group, wanted - 1)
  total_is_between(row, group, wanted, candidate)
  total_is_between(row, group, wanted - 1, 0)
}

spec fn Slots.are_partners(self, first: Int, second: Int, total: Int) -> Bool {
  0 <= first < second < @slots.size - 1 and @size_at(first) + @size_at(second) == total
}

// The state of a listing that's partway through the groups of one length.
spec fn Slots.is_partway(
  self,
  size: Int,
  taken: [u32],
  wanted: Int,
  remaining: Int,
  candidate: Int,
) -> Bool {
  opaque

  @can_take(taken)
    and remaining == size - @total_of(taken)
    and if wanted == 0 {
      @is_group(size, taken)
    } else {
      @may_follow(taken, candidate) and (wanted > 1 or @size_at(candidate) <= remaining)
    }
}

// The first slot that's small enough for a listing to take next, or else the end of the row.
spec fn Slots.is_first_to_leave_room(self, slot: Int, wanted: Int, remaining: Int) -> Bool {
  largest = remaining - (@smallest_totals.get(wanted - 1) else 0)
  0 <= slot < @slots.size
    and @starts_shelf(slot)
    and @size_at(slot) <= largest
    and every i in 0..slot { @size_at(i) > largest }
}

// No group goes on with a slot that's before `slot`.
spec fn Slots.may_skip_to(
  self,
  size: Int,
  taken: [u32],
  wanted: Int,
  candidate: Int,
  slot: Int,
) -> Bool {
  every group: List<u32> {
    if @is_group(size, group) and goes_on_from(group, taken, wanted, candidate) {
      group[wanted - 1] >= slot
    }
  }
}

proof fn taking_passes_nothing(
  row: Slots,
  size: Int,
  taken: [u32],
  wanted: Int,
  remaining: Int,
  candidate: Int,
  slot: u32,
  next: Int,
) {
  spec longer = [slot] + taken
  spec left = remaining - row.size_at(slot)

  require wanted > 0, row.is_partway(size, taken, wanted, remaining, candidate)
  require candidate <= slot < row.slots.size,
    row.may_follow(taken, slot),
    row.may_skip_to(size, taken, wanted, candidate, slot)
  require if wanted == 1 {
    slot + 1 < row.slots.size and row.size_at(slot) >= remaining
  } else {
    any room: Int {
      row.is_first_to_leave_room(room, wanted - 1, left) and next == max(slot + 1, room)
    }
  }

  claim row.is_partway(size, longer, wanted - 1, left, next)
  claim every group: List<u32> {
    if row.is_group(size, group) {
      is_ahead(group, taken, wanted, candidate) == is_ahead(group, longer, wanted - 1, next)
    }
  } by {
    if group.size == taken.size + wanted {
      comparing_is_an_order(group[wanted..], taken, taken)
      if group[wanted..] == taken and group[wanted - 1] == slot and wanted > 1 {
        bounds_of_the_rest(row, size, group, longer, wanted - 1, 0)
        prove group[wanted - 2] >= next
      }
    }
  }
}

// After the last slot taken, a listing goes on from the next shelf.
proof fn next_shelf_is_next(row: Slots, size: Int, taken: [u32], wanted: Int, group: [u32]) {
  require wanted >= 0,
    taken.size > 0,
    row.can_take(taken),
    row.is_group(size, group),
    group.size == taken.size + wanted
  claim is_ahead(group, taken[1..], wanted + 1, row.slots[taken[0]].shelf_end)
    == (compare(group[wanted..], taken) > 0)

  each_slot_follows(row, group, wanted)
}

proof fn can_take_back(
  row: Slots,
  size: Int,
  taken: [u32],
  wanted: Int,
  remaining: Int,
  candidate: Int,
) {
  require wanted >= 0, taken.size > 0, row.is_partway(size, taken, wanted, remaining, candidate)
  claim row.can_take(taken) and taken[0] < row.slots.size
  claim row.is_partway(
    size,
    taken[1..],
    wanted + 1,
    remaining + row.size_at(taken[0]),
    row.slots[taken[0]].shelf_end,
  )

  end_starts_shelf(row, taken[0])
}

proof fn end_starts_shelf(row: Slots, slot: Int) {
  require 0 <= slot < row.slots.size
  claim row.starts_shelf(row.slots[slot].shelf_end)
}

// Whether a listing that's at this state has yet to pass the group.
spec fn is_to_come(group: [u32], chosen: [u32], wanted: Int, candidate: Int) -> Bool {
  if 0 <= wanted <= chosen.size {
    is_ahead(group, chosen[wanted..], wanted, candidate)
  } else {
    group.size > chosen.size
  }
}

spec fn Slots.is_under_way(
  self,
  size: Int,
  chosen: [u32],
  wanted: Int,
  remaining: Int,
  candidate: Int,
) -> Bool {
  wanted > chosen.size
    or (wanted >= 0 and @is_partway(size, chosen[wanted..], wanted, remaining, candidate))
}

proof fn giving_up_passes_nothing(
  row: Slots,
  size: Int,
  chosen: [u32],
  wanted: Int,
  remaining: Int,
  candidate: Int,
  next: Int,
) {
  require 0 < wanted <= chosen.size,
    row.is_partway(size, chosen[wanted..], wanted, remaining, candidate)
  require row.may_skip_to(size, chosen[wanted..], wanted, candidate, row.slots.size)
  require wanted == chosen.size or row.slots.get(chosen[wanted])?.shelf_end == next
  claim every group: List<u32> {
    if row.is_group(size, group) {
      is_to_come(group, chosen, wanted, candidate) == is_to_come(group, chosen, wanted + 1, next)
    }
  } by {
    taken = chosen[wanted..]
    if group.size == chosen.size {
      comparing_is_an_order(group[wanted..], taken, taken)
      each_slot_follows(row, group, wanted - 1)
      if wanted < chosen.size { next_shelf_is_next(row, size, taken, wanted, group) }
    }
  }
}

spec fn Listing.is_under_way(self, row: Slots) -> Bool {
  @has_ended or row.is_under_way(@size, @chosen, @wanted, @remaining, @candidate)
}

spec fn Listing.has_to_come(self, group: [u32]) -> Bool {
  not @has_ended and is_to_come(group, @chosen, @wanted, @candidate)
}

// Whether it's one of the first `count` groups of this size.
spec fn Slots.is_among_first(self, size: Int, count: Int, group: [u32]) -> Bool {
  decreases count

  count > 0 and @is_group(size, group) and every earlier: List<u32> {
    if @is_group(size, earlier) and comes_before(earlier, group) {
      @is_among_first(size, count - 1, earlier)
    }
  }
}

proof fn one_more_group(row: Slots, size: Int, count: Int, chosen: List<u32>) {
  require count >= 0, row.is_group(size, chosen)
  require every group: List<u32> {
    if row.is_group(size, group) {
      row.is_among_first(size, count, group) == comes_before(group, chosen)
    }
  }

  claim every group: List<u32> {
    if row.is_group(size, group) {
      row.is_among_first(size, count + 1, group) == not comes_before(chosen, group)
    }
  } by {
    if not comes_before(chosen, group) {
      prove every earlier: List<u32> {
        if comes_before(earlier, group) { comes_before(earlier, chosen) }
      } by {
        if earlier.size == group.size and group.size == chosen.size {
          comparing_is_an_order(earlier, group, chosen)
          comparing_is_an_order(group, chosen, chosen)
        }
      }
    }
  }
}

proof fn larger_slots_end_a_shelf(row: Slots, slot: Int) {
  claim if 0 <= slot < row.slots.size
      and (every i in 0..slot { row.size_at(i) > row.size_at(slot) }) {
    row.starts_shelf(slot)
  }
}

proof fn first_slot_starts_shelf(row: Slots, shelf: Int) {
  claim if row.first_slots.get(shelf) is some(slot) { row.starts_shelf(slot) }
}

proof fn band_is_between(row: Slots, largest: Int, band: Int) {
  require band >= 0, band == min(largest >> row.band_shift, row.bands.size - 2)
  claim largest >= 0 and row.size_at(row.bands[band]) <= largest
  claim every i in 0..row.bands[band + 1] { row.size_at(i) > largest }
}

proof fn partners_are_seen(row: Slots, slot: Int, partner: Int, total: Int) {
  require row.are_partners(slot, partner, total), total <= 1 << 62
  claim row.key_filter.has(mixed(key_of(total) -% row.keys[row.shelf_at(slot)]))
  claim every shelf in 0..=row.shelf_at(slot) { row.pair_totals[shelf] >= total }

  (size, other) = (row.slots[slot].size, row.slots[partner].size)
  keys_subtract(size, other)
}

proof fn keys_subtract(a: Size, b: Size) { claim key_of(a + b) -% key_of(a) == key_of(b) }
