// Why no path is lost on its way through a sweep's levels, however often they fill up.
part of sweep

// One of a level's paths, and one of the ways to extend it.
spec data Stem { checksum: u32, tally: Tally, path: Path }
spec data Move { lot: Int, item: Int }

// All that stays the same during a sweep.
spec data Course { plan: Plan, pool: Pool, direction: Direction }

spec fn Plan.block_unit(self, lot: Lot, item: Int) -> Tally {
  if lot.is_long { 0 } else { @block_units.get(lot.first_block_unit + item) else 0 }
}

spec fn Plan.path_after(self, path: Path, lot: Lot, item: Int) -> Path {
  (path <<% @digit_bits) +% lot.first_choice +% u64.wrap(item)
}

spec fn step_of(shelf: Shelf, direction: Direction) -> Step {
  if direction == :forward { shelf.forward } else { shelf.backward }
}

spec fn Course.may_move(self, stem: Stem, move: Move) -> Bool {
  opaque

  lot = @plan.lots.get(move.lot) else return false
  shelf = @pool.shelves.get(lot.shelf) else return false
  0 <= move.item < shelf.stock.size
    and lot.first_choice + move.item < 1 << @plan.digit_bits
    and (stem.tally +% lot.unit) & @plan.overdrawn == 0
    and (stem.tally +% lot.unit +% @plan.block_unit(lot, move.item)) & @plan.overdrawn == 0
}

spec fn Course.moved(self, stem: Stem, move: Move) -> Stem {
  opaque

  lot = @plan.lots.get(move.lot) else return stem
  shelf = @pool.shelves.get(lot.shelf) else return stem
  step = step_of(shelf, @direction)
  Stem {
    checksum: product_of(stem.checksum, step.multiplier.factor)
      ^ (step.terms.get(move.item) else 0),
    tally: stem.tally +% lot.unit +% @plan.block_unit(lot, move.item),
    path: @plan.path_after(stem.path, lot, move.item),
  }
}

spec fn Stem.half(self) -> Half { Half { checksum: @checksum, path: @path } }

// Whether this many more pieces can make the stem into the goal.
spec fn Course.leads_to(self, stem: Stem, left: Int, goal: Half) -> Bool {
  decreases left

  if left <= 0 { return stem.half() == goal }
  any lot in 0..@plan.lots.size {
    any item in 0..@items_in(lot) {
      @may_move(stem, Move { lot, item })
        and @leads_to(@moved(stem, Move { lot, item }), left - 1, goal)
    }
  }
}

spec fn Level.stem(self, at: Int) -> Stem {
  Stem {
    checksum: @checksums.get(at) else 0,
    tally: @tallies.get(at) else 0,
    path: @paths.get(at) else 0,
  }
}

spec fn Level.has(self, stem: Stem) -> Bool {
  opaque

  any at in 0..@count { @stem(at) == stem }
}

spec fn Level.follows(self, earlier: Level) -> Bool {
  every stem: Stem {
    if earlier.has(stem) { @has(stem) }
  }
}

// Whether the sink has done what it should with this half, or else has overflowed.
spec fn Sink.has_taken(self, half: Half) -> Bool {
  opaque

  if @is_filling { return @filter.has(half.checksum) }
  not @filter.has(half.checksum) or @passed.has(half) or @passed.size > max_passed
}

spec fn Sink.follows(self, earlier: Sink) -> Bool {
  @is_filling == earlier.is_filling
    and (@is_filling or @filter == earlier.filter)
    and every half: Half {
      if earlier.has_taken(half) { @has_taken(half) }
    }
}

spec fn Course.level_leads_to(self, level: Level, left: Int, goal: Half) -> Bool {
  any stem: Stem { level.has(stem) and @leads_to(stem, left, goal) }
}

// Whether the sink has taken the goal, or will have once the levels are drained.
spec fn Course.is_due(self, goal: Half, levels: [Level], sink: Sink) -> Bool {
  opaque

  sink.has_taken(goal)
    or any at in 0..levels.size { @level_leads_to(levels[at], levels.size - at, goal) }
}

spec fn Course.loses_nothing(
  self,
  earlier_levels: [Level],
  earlier_sink: Sink,
  levels: [Level],
  sink: Sink,
) -> Bool {
  levels.size == earlier_levels.size and sink.follows(earlier_sink) and every goal: Half {
    if @is_due(goal, earlier_levels, earlier_sink) { @is_due(goal, levels, sink) }
  }
}

// Whether all that can follow this move is due.
spec fn Course.has_made(self, stem: Stem, move: Move, levels: [Level], sink: Sink) -> Bool {
  every goal: Half {
    if @may_move(stem, move) and @leads_to(@moved(stem, move), levels.size, goal) {
      @is_due(goal, levels, sink)
    }
  }
}

// The same for the moves of a lot's first `items`, from each of the level's stems in a range.
spec fn Course.has_extended(
  self,
  level: Level,
  from: Int,
  to: Int,
  lot: Int,
  items: Int,
  levels: [Level],
  sink: Sink,
) -> Bool {
  every at in from..min(to, level.count) {
    every item in 0..items { @has_made(level.stem(at), Move { lot, item }, levels, sink) }
  }
}

spec fn Course.has_finished(
  self,
  level: Level,
  from: Int,
  to: Int,
  lot: Int,
  items: Int,
  sink: Sink,
) -> Bool {
  every at in from..min(to, level.count) {
    every item in 0..items {
      if @may_move(level.stem(at), Move { lot, item }) {
        sink.has_taken(@moved(level.stem(at), Move { lot, item }).half())
      }
    }
  }
}

spec fn Course.items_in(self, lot: Int) -> Int {
  @pool.shelves.get(@plan.lots.get(lot)?.shelf else -1)?.stock.size else 0
}

// Whether this is the lot at that position, with its step.
spec fn Course.has_lot(self, at: Int, lot: Lot, step: Step) -> Bool {
  @plan.lots.get(at) == lot
    and @pool.shelves.get(lot.shelf) is some(shelf)
    and identical(step_of(shelf, @direction), step)
}

spec fn Plan.has_room(self, tally: Tally, unit: Tally) -> Bool { (tally +% unit) & @overdrawn == 0 }

spec fn Plan.are_stems(self, stems: Stems, level: Level, lot: Lot, step: Step) -> Bool {
  stems.at >= 0 and every k in 0..lanes {
    stem = level.stem(stems.at + k)
    stems.tallies[k] == stem.tally +% lot.unit
      and stems.shifted[k] == product_of(stem.checksum, step.multiplier.factor)
      and has_bit(stems.present, k)
        == (stems.at + k < level.count and @has_room(stem.tally, lot.unit))
  }
}

proof fn adding_loses_nothing(course: Course, earlier: [Level], levels: [Level], sink: Sink) {
  require levels.size == earlier.size, levels.size > 0, levels[0].follows(earlier[0])
  require every at in 1..levels.size { levels[at] == earlier[at] }
  claim course.loses_nothing(earlier, sink, levels, sink)
  claim every stem: Stem {
    every goal: Half {
      if levels[0].has(stem) and course.leads_to(stem, levels.size, goal) {
        course.is_due(goal, levels, sink)
      }
    }
  }
}

proof fn digit_is_added(path: Path, bits: DigitBits, digit: u64) {
  claim if digit < 1 << bits { (path <<% bits) | digit == (path <<% bits) +% digit }
}

proof fn lanes_are_within_width(mask: Lanes) {
  claim every k in 0..64 {
    if has_bit(mask, k) { k < mask.bit_width() }
  }
}

spec fn Plan.has_lane(self, stems: Stems, lot: Lot, item: Int, lane: Int) -> Bool {
  has_bit(stems.present, lane) and @has_room(stems.tallies.get(lane) else 0, @block_unit(lot, item))
}

// What `add_stems` makes of a lane.
spec fn Plan.lane_with(
  self,
  level: Level,
  stems: Stems,
  lot: Lot,
  item: Int,
  term: u32,
  lane: Int,
) -> Stem {
  Stem {
    checksum: (stems.shifted.get(lane) else 0) ^ term,
    tally: (stems.tallies.get(lane) else 0) +% @block_unit(lot, item),
    path: (level.stem(stems.at + lane).path <<% @digit_bits) | (lot.first_choice +% u64.wrap(item)),
  }
}

proof fn lane_is_moved(
  course: Course,
  level: Level,
  stems: Stems,
  number: Int,
  lot: Lot,
  step: Step,
  item: Int,
  lane: Int,
) {
  spec stem = level.stem(stems.at + lane)

  require course.has_lot(number, lot, step), course.plan.are_stems(stems, level, lot, step)
  require 0 <= lane < lanes,
    stems.at + lane < level.count,
    course.may_move(stem, Move { lot: number, item })

  claim 0 <= item < step.terms.size and course.plan.has_lane(stems, lot, item, lane)
  claim course.moved(stem, Move { lot: number, item })
    == course.plan.lane_with(level, stems, lot, item, step.terms[item], lane)
  claim course.moved(stem, Move { lot: number, item }).path
    == course.plan.path_after(stem.path, lot, item)

  digit_is_added(stem.path, course.plan.digit_bits, lot.first_choice +% u64.wrap(item))
}

proof fn row_is_finished(
  course: Course,
  level: Level,
  stems: Stems,
  number: Int,
  lot: Lot,
  step: Step,
  item: Int,
  sink: Sink,
) {
  require course.has_lot(number, lot, step),
    course.plan.are_stems(stems, level, lot, step),
    0 <= item < step.terms.size
  require every k in 0..lanes {
    if course.plan.has_lane(stems, lot, item, k) {
      sink.has_taken(Half {
        checksum: stems.shifted[k] ^ step.terms[item],
        path: course.plan.path_after(level.stem(stems.at + k).path, lot, item),
      })
    }
  }

  claim every at in stems.at..min(stems.at + lanes, level.count) {
    if course.may_move(level.stem(at), Move { lot: number, item }) {
      sink.has_taken(course.moved(level.stem(at), Move { lot: number, item }).half())
    }
  }
}

spec fn half_with(terms: [u32], item: Int, shifted: u32, first_path: Path) -> Half {
  Half { checksum: shifted ^ (terms.get(item) else 0), path: first_path +% u64.wrap(item) }
}
