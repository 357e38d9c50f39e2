// Why a plan's tallies let every half through.
part of sweep

// Whether adding this much to the first tally overdraws none of the fields.
spec fn Fields.can_hold(self, load: Int) -> Bool {
  opaque

  @bits > 32
    or (@bits >= 0
      and load >= 0
      and @start + load < 1 << @bits
      and @overdrawn < 1 << @bits
      and u32.wrap(@start + load) & @overdrawn == 0)
}

proof fn one_more_field(
  start: Tally,
  overdrawn: Tally,
  tally: Tally,
  bits: Int,
  width: Int,
  first: Int,
  value: Int,
) {
  spec unit = Tally(1) <<% bits

  require 0 <= bits, 0 <= width, bits + width < 32, 0 <= first <= value < 1 << width
  require start <= tally < 1 << bits, overdrawn < 1 << bits, tally & overdrawn == 0

  claim start | (unit *% u32.wrap(first)) == start + first * (1 << bits) by { cases bits }
  claim overdrawn | (unit <<% width) < 1 << (bits + width + 1)
  claim tally + value * (1 << bits) < 1 << (bits + width)
  claim u32.wrap(tally + value * (1 << bits)) & (overdrawn | (unit <<% width)) == 0
}

spec fn Plan.lot_of(self, pool: Pool, id: BlockId) -> Lot? { @lots.get(share_of(pool, @group, id)) }
spec fn Plan.lot_load(self, pool: Pool, id: BlockId) -> Int { @lot_of(pool, id)?.unit else 0 }

spec fn Plan.block_load(self, pool: Pool, id: BlockId) -> Int {
  lot = @lot_of(pool, id) else return 0
  @block_unit(lot, pool.item_of(id))
}

// What some blocks add to a tally for their shares, and some add for themselves.
spec fn Plan.load(self, pool: Pool, for_lots: [BlockId], for_blocks: [BlockId]) -> Int {
  opaque

  for_lots.sum(id => @lot_load(pool, id)) + for_blocks.sum(id => @block_load(pool, id))
}

spec fn Plan.fits_in(self, pool: Pool, fields: Fields) -> Bool {
  every for_lots: List<BlockId> {
    every for_blocks: List<BlockId> {
      if can_draw(pool, @group, for_lots) and can_draw(pool, @group, for_blocks) {
        fields.can_hold(@load(pool, for_lots, for_blocks))
      }
    }
  }
}

spec fn Fields.extends(self, earlier: Fields, unit: Tally, limit: Int) -> Bool {
  opaque

  every load: Size {
    every count in 0..=limit {
      if earlier.can_hold(load) { @can_hold(load + count * unit) }
    }
  }
}

proof fn sum_with_more(
  order: [BlockId],
  before: fn(BlockId) -> Int,
  now: fn(BlockId) -> Int,
  gains: fn(BlockId) -> Bool,
  unit: Int,
) {
  require every id in order {
    now(id) == before(id) + if gains(id) { unit } else { 0 }
  }

  claim order.sum(now) == order.sum(before) + order.count(gains) * unit

  if order.size > 0 {
    sum_with_more(order[..order.size - 1], before, now, gains, unit)
  }
}

proof fn fields_hold_more(
  earlier: Fields,
  fields: Fields,
  unit: Tally,
  limit: Int,
  load: Int,
  count: Int,
) {
  require earlier.can_hold(load), 0 <= count <= limit, fields.bits >= earlier.bits
  require (unit == 0 and fields == earlier) or fields.extends(earlier, unit, limit)
  claim fields.can_hold(load + count * unit)
}

proof fn one_more_lot(
  pool: Pool,
  earlier: Plan,
  earlier_fields: Fields,
  plan: Plan,
  fields: Fields,
) {
  spec at = earlier.lots.size

  require plan.group == earlier.group, plan.block_units == earlier.block_units, at < plan.group.size
  require plan.lots.size == at + 1,
    earlier.lots.is_prefix_of(plan.lots),
    plan.lots[at].first_block_unit == plan.block_units.size
  require earlier.fits_in(pool, earlier_fields), fields.bits >= earlier_fields.bits
  require (plan.lots[at].unit == 0 and fields == earlier_fields)
    or fields.extends(earlier_fields, plan.lots[at].unit, plan.group[at].count)

  claim every for_lots: List<BlockId> {
    every for_blocks: List<BlockId> {
      if can_draw(pool, plan.group, for_lots) and can_draw(pool, plan.group, for_blocks) {
        fields.can_hold(plan.load(pool, for_lots, for_blocks))
      }
    }
  } by {
    unit = plan.lots[at].unit
    count = for_lots.count(id => share_of(pool, plan.group, id) == at)
    sum_with_more(
      for_lots,
      id => earlier.lot_load(pool, id),
      id => plan.lot_load(pool, id),
      id => share_of(pool, plan.group, id) == at,
      unit,
    )
    sum_same(for_blocks, id => earlier.block_load(pool, id), id => plan.block_load(pool, id))
    prove count <= groups.count_on(pool, plan.group[at].shelf, for_lots)
    fields_hold_more(
      earlier_fields,
      fields,
      unit,
      plan.group[at].count,
      earlier.load(pool, for_lots, for_blocks),
      count,
    )
  }
}

spec fn Plan.is_block_at(self, pool: Pool, id: BlockId, lot: Int, item: Int) -> Bool {
  share_of(pool, @group, id) == lot and pool.item_of(id) == item
}

proof fn one_more_block(
  pool: Pool,
  earlier: Plan,
  earlier_fields: Fields,
  plan: Plan,
  fields: Fields,
  item: Int,
) {
  spec at = plan.lots.size - 1

  require plan.group == earlier.group,
    plan.lots == earlier.lots,
    at >= 0,
    plan.has_lots(pool),
    not plan.lots[at].is_long
  require 0 <= item < items_on(pool, plan.lots[at]),
    earlier.block_units.size == plan.lots[at].first_block_unit + item
  require plan.block_units.size == earlier.block_units.size + 1,
    earlier.block_units.is_prefix_of(plan.block_units)
  require earlier.fits_in(pool, earlier_fields), fields.bits >= earlier_fields.bits
  require (plan.block_units[earlier.block_units.size] == 0 and fields == earlier_fields)
    or fields.extends(
      earlier_fields,
      plan.block_units[earlier.block_units.size],
      pool.shelves[plan.lots[at].shelf].stock[item].copies,
    )

  claim every for_lots: List<BlockId> {
    every for_blocks: List<BlockId> {
      if can_draw(pool, plan.group, for_lots) and can_draw(pool, plan.group, for_blocks) {
        fields.can_hold(plan.load(pool, for_lots, for_blocks))
      }
    }
  } by {
    unit = plan.block_units[earlier.block_units.size]
    stock = pool.shelves[plan.lots[at].shelf].stock[item]
    count = for_blocks.count(id => plan.is_block_at(pool, id, at, item))
    sum_with_more(
      for_blocks,
      id => earlier.block_load(pool, id),
      id => plan.block_load(pool, id),
      id => plan.is_block_at(pool, id, at, item),
      unit,
    )
    if for_blocks.first_where(id => plan.is_block_at(pool, id, at, item)) is some(id) {
      prove count <= for_blocks.count_of(id) <= stock.copies
    }

    fields_hold_more(
      earlier_fields,
      fields,
      unit,
      stock.copies,
      earlier.load(pool, for_lots, for_blocks),
      count,
    )
  }
}

spec fn items_on(pool: Pool, lot: Lot) -> Int { pool.shelves.get(lot.shelf)?.stock.size else 0 }
spec fn end_choice(pool: Pool, lot: Lot) -> Int { lot.first_choice + items_on(pool, lot) }

spec fn end_block_unit(pool: Pool, lot: Lot) -> Int {
  lot.first_block_unit + if lot.is_long { 0 } else { items_on(pool, lot) }
}

// Whether the lots are those of the group's first shares, and none overlaps another.
spec fn Plan.has_lots(self, pool: Pool) -> Bool {
  @lots.size <= @group.size and every j, lot in @lots {
    lot.shelf == @group[j].shelf
      and lot.shelf < pool.shelves.size
      and lot.first_block_unit >= 0
      and every i in 0..j {
        end_choice(pool, @lots[i]) <= lot.first_choice
          and end_block_unit(pool, @lots[i]) <= lot.first_block_unit
      }
  }
}

spec fn Plan.is_for(self, pool: Pool, group: [Share], length: Int) -> Bool {
  @group == group
    and @lots.size == group.size
    and @has_lots(pool)
    and @digit_bits * length <= 63
    and (every lot in @lots { end_choice(pool, lot) < 1 << @digit_bits })
    and @has_room_for_halves(pool)
}

spec fn Plan.has_room_for_halves(self, pool: Pool) -> Bool {
  opaque

  every for_lots: List<BlockId> {
    every for_blocks: List<BlockId> {
      if can_draw(pool, @group, for_lots) and can_draw(pool, @group, for_blocks) {
        u32.wrap(@start + @load(pool, for_lots, for_blocks)) & @overdrawn == 0
      }
    }
  }
}
