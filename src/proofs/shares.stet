// Why each order of a pool's pieces belongs to one of the groups that a listing comes to.
part of groups

spec fn Slots.count_on(self, shelf: Int, group: [u32]) -> Int {
  group.count(slot => @shelf_at(slot) == shelf)
}

// Whether these slots have the sizes of the order's blocks.
spec fn Slots.stand_for(self, pool: Pool, group: [u32], order: [BlockId]) -> Bool {
  opaque

  group.size == order.size
    and every shelf: Size { @count_on(shelf, group) == count_on(pool, shelf, order) }
}

spec fn Slots.are_shares_of(self, shares: [Share], group: [u32]) -> Bool {
  shares.sum(share => share.count) == group.size
    and (every slot in group {
      any share in shares { share.shelf == @shelf_at(slot) }
    })
    and every share in shares { share.count == @count_on(share.shelf, group) }
}

proof fn shelves_rise(row: Slots, group: [u32], at: Int) {
  require row.can_take(group), first_free(group) < row.slots.size, 0 <= at < group.size
  claim every i in at..group.size { row.shelf_at(group[i]) <= row.shelf_at(group[at]) } by {
    slots_are_apart(row, group[at..], i - at)
  }

  tail_can_be_taken(row, group, at)
}

proof fn tail_can_be_taken(row: Slots, group: [u32], at: Int) {
  require row.can_take(group), 0 <= at <= group.size
  claim row.can_take(group[at..])

  if at > 0 { tail_can_be_taken(row, group, at - 1) }
}

proof fn shares_have_order(
  row: Slots,
  pool: Pool,
  shares: [Share],
  group: [u32],
  order: [BlockId],
) {
  require row.are_shares_of(shares, group), row.stand_for(pool, group, order), pool.can_draw(order)
  claim is_order_of(pool, shares, order)

  prove every id in order { share_of(pool, shares, id) >= 0 } by {
    prove count_on(pool, pool.shelf_of(id), order) > 0
    prove any slot in group { row.shelf_at(slot) == pool.shelf_of(id) }
  }
}

// The slots for the order's blocks on the shelves before `shelf`, and for `count` on that one.
spec fn Slots.slots_for(self, pool: Pool, order: [BlockId], shelf: Int, count: Int) -> [u32] {
  decreases (shelf, count)

  if shelf < 0 or (shelf == 0 and count <= 0) { return [] }
  if count <= 0 {
    return @slots_for(pool, order, shelf - 1, count_on(pool, shelf - 1, order))
  }

  [u32.wrap((@first_slots.get(shelf) else 0) + count - 1)]
    + @slots_for(pool, order, shelf, count - 1)
}

spec fn count_before(pool: Pool, shelf: Int, order: [BlockId]) -> Int {
  order.count(id => 0 <= pool.shelf_of(id) < shelf)
}

spec fn size_before(pool: Pool, shelf: Int, order: [BlockId]) -> Int {
  order.sum(id => if 0 <= pool.shelf_of(id) < shelf { pool.size_of(id) } else { 0 })
}

proof fn one_more_shelf(pool: Pool, shelf: Int, order: [BlockId]) {
  require 0 <= shelf < pool.shelves.size
  claim count_before(pool, shelf + 1, order)
    == count_before(pool, shelf, order) + count_on(pool, shelf, order)
  claim size_before(pool, shelf + 1, order)
    == size_before(pool, shelf, order) + count_on(pool, shelf, order) * pool.shelves[shelf].size

  if order.size > 0 { one_more_shelf(pool, shelf, order[..order.size - 1]) }
}

spec fn count_before_item(pool: Pool, shelf: Int, item: Int, order: [BlockId]) -> Int {
  order.count(id => pool.shelf_of(id) == shelf and pool.item_of(id) < item)
}

proof fn shelf_has_the_pieces(pool: Pool, shelf: Int, items: Int, order: [BlockId]) {
  require pool.can_draw(order),
    0 <= shelf < pool.shelves.size,
    0 <= items <= pool.shelves[shelf].stock.size
  claim count_before_item(pool, shelf, items, order)
    <= pool.shelves[shelf].stock[..items].sum(item => item.copies)
  decreases items

  if items > 0 {
    shelf_has_the_pieces(pool, shelf, items - 1, order)
    item = pool.shelves[shelf].stock[items - 1]
    here = order.count(id => pool.shelf_of(id) == shelf and pool.item_of(id) == items - 1)
    if order.first_where(id => pool.shelf_of(id) == shelf and pool.item_of(id) == items - 1)
        is some(id) {
      prove here <= order.count_of(id) <= item.copies
    }
  }
}

proof fn slots_for_order(row: Slots, pool: Pool, order: [BlockId], shelf: Int, count: Int) {
  spec group = row.slots_for(pool, order, shelf, count)

  require row.are_of(pool), pool.can_draw(order), 0 <= shelf <= pool.shelves.size
  require 0 <= count <= count_on(pool, shelf, order), shelf < pool.shelves.size or count == 0

  claim row.can_take(group) and first_free(group) <= row.first_slots[shelf] + count < row.slots.size
  claim count == 0 or first_free(group) == row.first_slots[shelf] + count
  claim group.size == count_before(pool, shelf, order) + count
  claim row.total_of(group)
    == size_before(pool, shelf, order) + count * (pool.shelves.get(shelf)?.size else 0)
  claim every other: Size {
    row.count_on(other, group)
      == if other < shelf {
        count_on(pool, other, order)
      } else if other == shelf {
        count
      } else {
        0
      }
  }

  decreases (shelf, count)

  if count > 0 {
    slots_for_order(row, pool, order, shelf, count - 1)
    slot_is_on_shelf(row, pool, order, shelf, count)
  } else if shelf > 0 {
    slots_for_order(row, pool, order, shelf - 1, count_on(pool, shelf - 1, order))
    one_more_shelf(pool, shelf - 1, order)
    if count_on(pool, shelf - 1, order) > 0 {
      slot_is_on_shelf(row, pool, order, shelf - 1, count_on(pool, shelf - 1, order))
    }
  }
}

proof fn slot_is_on_shelf(row: Slots, pool: Pool, order: [BlockId], shelf: Int, count: Int) {
  require row.are_of(pool),
    pool.can_draw(order),
    0 <= shelf < pool.shelves.size,
    0 < count <= count_on(pool, shelf, order)
  claim row.first_slots[shelf] + count <= row.first_slots[shelf + 1] < row.slots.size
  claim row.shelf_at(row.first_slots[shelf] + count - 1) == shelf
  claim row.size_at(row.first_slots[shelf] + count - 1) == pool.shelves[shelf].size

  stock = pool.shelves[shelf].stock
  shelf_has_the_pieces(pool, shelf, stock.size, order)
  prove count_on(pool, shelf, order) == count_before_item(pool, shelf, stock.size, order)
  prove is_on_shelf(row.slots, row.first_slots, row.first_slots[shelf] + count - 1)
}

proof fn order_has_a_group(row: Slots, pool: Pool, order: [BlockId]) {
  spec group = row.slots_for(pool, order, pool.shelves.size, 0)

  require row.are_of(pool), pool.can_draw(order)

  claim row.is_group(pool.total_size(order), group) and row.stand_for(pool, group, order)

  slots_for_order(row, pool, order, pool.shelves.size, 0)
  prove count_before(pool, pool.shelves.size, order) == order.size
  prove size_before(pool, pool.shelves.size, order) == pool.total_size(order)
  prove every shelf: Size {
    shelf < pool.shelves.size or count_on(pool, shelf, order) == 0
  }
}
