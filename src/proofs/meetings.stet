// Why both halves of an order that fits come out of a sweep, and are put back together.
part of sweep

spec fn Plan.path_of(self, pool: Pool, half: [BlockId]) -> Path {
  last = half.last() else return 0
  lot = @lot_of(pool, last) else return 0
  @path_after(@path_of(pool, half[..half.size - 1]), lot, pool.item_of(last))
}

spec fn Course.stem_of(self, start: u32, half: [BlockId]) -> Stem {
  Stem {
    checksum: @pool.after(@direction, start, half),
    tally: u32.wrap(@plan.start + @plan.load(@pool, half, half)),
    path: @plan.path_of(@pool, half),
  }
}

proof fn last_block_is_a_move(
  course: Course,
  group: [Share],
  length: Int,
  start: u32,
  half: List<BlockId>,
) {
  spec front = half[..half.size - 1]
  spec move = Move {
    lot: share_of(course.pool, group, half[half.size - 1]),
    item: course.pool.item_of(half[half.size - 1]),
  }

  require half.size > 0,
    half.size <= 64,
    course.plan.is_for(course.pool, group, length),
    can_draw(course.pool, group, half)

  claim 0 <= move.lot < course.plan.lots.size and 0 <= move.item < course.items_in(move.lot)
  claim course.may_move(course.stem_of(start, front), move)
  claim course.moved(course.stem_of(start, front), move) == course.stem_of(start, half)

  (plan, pool, id) = (course.plan, course.pool, half[half.size - 1])
  lot = plan.lots[move.lot]
  groups.halves_can_be_drawn(pool, group, half, half.size - 1)
  prove half == front + [id]
  prove plan.load(pool, half, front) == plan.load(pool, front, front) + lot.unit
  prove plan.load(pool, half, half)
    == plan.load(pool, half, front) + plan.block_unit(lot, move.item)
  tallies_add(plan.start + plan.load(pool, front, front), lot.unit)
  tallies_add(plan.start + plan.load(pool, half, front), plan.block_unit(lot, move.item))
  prove u32.wrap(plan.start + plan.load(pool, half, front)) & plan.overdrawn == 0
  prove u32.wrap(plan.start + plan.load(pool, half, half)) & plan.overdrawn == 0
  prove course.moved(course.stem_of(start, front), move).checksum
    == pool.stepped(course.direction, pool.after(course.direction, start, front), id)
}

proof fn tallies_add(total: Int, unit: Tally) {
  claim u32.wrap(total) +% unit == u32.wrap(total + unit)
}

proof fn half_is_reached(
  course: Course,
  group: [Share],
  length: Int,
  start: u32,
  half: [BlockId],
  done: Int,
) {
  require 0 <= done <= half.size <= 64,
    course.plan.is_for(course.pool, group, length),
    can_draw(course.pool, group, half)
  claim course.leads_to(
    course.stem_of(start, half[..done]),
    half.size - done,
    course.stem_of(start, half).half(),
  )
  decreases half.size - done

  if done < half.size {
    half_is_reached(course, group, length, start, half, done + 1)
    last_block_is_a_move(course, group, length, start, half[..done + 1])
  }
}

spec fn Plan.half_of(self, pool: Pool, direction: Direction, start: u32, half: [BlockId]) -> Half {
  Half { checksum: pool.after(direction, start, half), path: @path_of(pool, half) }
}

proof fn start_leads_to_half(
  plan: Plan,
  pool: Pool,
  direction: Direction,
  length: Int,
  start: u32,
  half: [BlockId],
) {
  spec course = Course { plan, pool, direction }

  require half.size <= 64, plan.is_for(pool, plan.group, length), can_draw(pool, plan.group, half)

  claim course.leads_to(
    Stem { checksum: start, tally: plan.start, path: 0 },
    half.size,
    plan.half_of(pool, direction, start, half),
  )

  half_is_reached(course, plan.group, length, start, half, 0)
}

proof fn one_more_digit(path: Path, bits: DigitBits, used: Int, digit: u64) {
  spec longer = (path <<% bits) +% digit

  require used >= 0, used + bits <= 63, path < 1 << used, digit < 1 << bits

  claim longer < 1 << (used + bits) and longer % (1 << bits) == digit and longer >> bits == path
}

spec fn Plan.choice_of(self, pool: Pool, id: BlockId) -> Int {
  (@lot_of(pool, id)?.first_choice else 0) + pool.item_of(id)
}

proof fn last_digit_is_last_block(plan: Plan, pool: Pool, length: Int, half: [BlockId]) {
  spec path = plan.path_of(pool, half)

  require plan.is_for(pool, plan.group, length), half.size <= length
  require every id in half { pool.has(id) and share_of(pool, plan.group, id) >= 0 }

  claim path < 1 << (plan.digit_bits * half.size)
  claim if half.last() is some(id) {
    path % (1 << plan.digit_bits) == plan.choice_of(pool, id)
      and path >> plan.digit_bits == plan.path_of(pool, half[..half.size - 1])
  }

  if half.last() is some(id) {
    front = half[..half.size - 1]
    last_digit_is_last_block(plan, pool, length, front)
    digit = u64.wrap(plan.choice_of(pool, id))
    one_more_digit(plan.path_of(pool, front), plan.digit_bits, plan.digit_bits * front.size, digit)
  }
}

spec fn pick_of(pool: Pool, group: [Share], id: BlockId) -> Pick {
  Pick { share: min(share_of(pool, group, id), 1 << 62), stock: pool.stock_of(id) }
}

spec fn picks_for(pool: Pool, group: [Share], order: [BlockId]) -> [Pick] {
  order.map(id => pick_of(pool, group, id))
}

spec fn Plan.is_path_of(self, pool: Pool, path: Path, length: Int, half: [BlockId]) -> Bool {
  half.size == length and can_draw(pool, @group, half) and @path_of(pool, half) == path
}

spec fn Plan.pair_of(self, pool: Pool, cut: Cut, order: [BlockId]) -> Pair? {
  opaque

  if not (0 <= cut.beginning_length <= order.size) { return none }
  Pair {
    beginning: @path_of(pool, order[..cut.beginning_length]),
    ending: @path_of(pool, order[cut.beginning_length..].reversed()),
  }
}

spec fn are_enough(group: [Share], picks: [Pick]) -> Bool {
  every pick in picks {
    picks.count(other => other.share == pick.share) <= (group.get(pick.share)?.count else 0)
      and picks.count(other => other.stock.block == pick.stock.block) <= pick.stock.copies
  }
}

proof fn order_has_its_pieces(pool: Pool, group: [Share], order: [BlockId]) {
  spec picks = picks_for(pool, group, order)

  require can_draw(pool, group, order), group.size <= 1 << 48

  claim are_enough(group, picks) and picks.map(pick => pick.stock.block) == order

  prove every id in order {
    picks.count(other => other.share == share_of(pool, group, id))
        <= groups.count_on(pool, pool.shelf_of(id), order)
      and picks.count(other => other.stock.block == id) <= order.count_of(id)
  }
}

spec fn Plan.is_among(self, pool: Pool, cut: Cut, pairs: [Pair], order: [BlockId]) -> Bool {
  groups.is_order_of(pool, @group, order)
    and @pair_of(pool, cut, order) is some(pair)
    and pairs.has(pair)
}

spec fn is_paired(beginning: Half, endings: [Half], pairs: [Pair]) -> Bool {
  every ending in endings {
    if ending.checksum == beginning.checksum {
      pairs.has(Pair { beginning: beginning.path, ending: ending.path })
    }
  }
}

spec fn Plan.beginning_of(self, pool: Pool, cut: Cut, order: [BlockId]) -> Half {
  opaque

  @half_of(pool, :forward, 0, order[..cut.beginning_length.clamp(0, min(order.size, 64))])
}

spec fn Plan.ending_of(self, pool: Pool, cut: Cut, checksum: u32, order: [BlockId]) -> Half {
  opaque

  @half_of(
    pool,
    :backward,
    checksum,
    order[cut.beginning_length.clamp(0, min(order.size, 64))..].reversed(),
  )
}

// Whether the sweeps come to both halves of the order, and those make a pair.
spec fn Plan.reaches_halves(self, pool: Pool, cut: Cut, checksum: u32, order: [BlockId]) -> Bool {
  (beginning, ending) = (@beginning_of(pool, cut, order), @ending_of(pool, cut, checksum, order))
  forward = Course { plan: self, pool, direction: :forward }
  backward = Course { plan: self, pool, direction: :backward }
  forward.leads_to(Stem { checksum: 0, tally: @start, path: 0 }, cut.beginning_length, beginning)
    and backward.leads_to(Stem { checksum, tally: @start, path: 0 }, cut.ending_length, ending)
    and beginning.checksum == ending.checksum
    and @pair_of(pool, cut, order) == Pair { beginning: beginning.path, ending: ending.path }
}

proof fn both_halves_are_reached(
  plan: Plan,
  pool: Pool,
  cut: Cut,
  checksum: u32,
  order: [BlockId],
) {
  spec length = cut.beginning_length

  require cut.is_of(plan.group), plan.is_for(pool, plan.group, length), length <= max_half_length
  require groups.fits(pool, plan.group, checksum, order)

  claim plan.reaches_halves(pool, cut, checksum, order)

  halves_meet(pool, order, length)
  start_leads_to_half(plan, pool, :forward, length, 0, order[..length])
  start_leads_to_half(plan, pool, :backward, length, checksum, order[length..].reversed())
}
