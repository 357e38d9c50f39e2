// Finds the beginnings and endings of a group whose checksums agree, a row of them at a time.
//
// It keeps no table of them. One sweep over the endings fills a filter, and one over the beginnings
// collects the few that pass it. If there are any, the endings are swept again against those.
part proofs/levels, proofs/plan, proofs/meetings

import masks
import ./algebra { product_of }
import ./groups { Share, can_draw, share_of }
import ./pieces { BlockId }
import ./pool { Direction, Pool, Shelf, Step, Stock, halves_meet }
import ./rows { Filter, Lanes, Row, each_lane, lanes }

// A beginning and an ending whose checksums agree clash if they need the same pieces. This is a run
// of clashes, and then perhaps an order that fits.
pub data Meeting { clashes: Size, order: List<BlockId>? }

pub spec fn have_order(meetings: [Meeting], order: [BlockId]) -> Bool {
  any meeting in meetings { meeting.order is some(it) and it == order }
}

// A sweep gives up on a group that passes any of these, which is then left to endings.stet.
const max_half_length = 16
const max_passed = 1 << 20
const max_orders = 256

const level_size = 256
type LevelCount = Int where 0 <= it <= level_size

// A group's choices are its shelves' stock, in a row. A path is a sequence of choices, as the
// digits of one number, so paths of the same length sort as their sequences do.
type Path = u64
type DigitBits = Int where 0 <= it < 64

// A tally counts the pieces that a path has taken, in bit fields. Taking too many of a share, or of
// a block on a short shelf, carries into one of the `overdrawn` bits. On a long shelf few paths
// repeat a block, and it's quicker to drop those at the end.
type Tally = u32

type Lot { shelf: Int, first_choice: u64, is_long: Bool, unit: Tally, first_block_unit: Int }

type Plan {
  lots: List<Lot> = [],
  block_units: List<Tally> = [],
  digit_bits: DigitBits = 0,
  start: Tally = 0,
  overdrawn: Tally = 0,
  group: ProofOnly<List<Share>> = proof_only([]),
}

// Paths of one length that are waiting to be extended. Some may be gaps, which are overdrawn.
type Level {
  count: LevelCount = 0,
  checksums: [u32; level_size + lanes] = [0; level_size + lanes],
  tallies: [Tally; level_size + lanes] = [0; level_size + lanes],
  paths: [Path; level_size + lanes] = [0; level_size + lanes],
}

type Half { checksum: u32, path: Path }

// Where a sweep's checksums go: into the filter, or into `passed` if they're in it already.
type Sink { is_filling: Bool = true, filter: Filter = Filter.new(), passed: List<Half> = [] }

// Has the buffers that one group after another can use.
pub type Sweeper { plan: Plan = Plan {}, levels: List<Level> = [], sink: Sink = Sink {} }

pub fn Sweeper.new() -> Sweeper { Sweeper {} }

// How a group's orders are cut in two, and how many different endings and beginnings that makes.
pub data Cut { ending_length: Int, beginning_length: Int, endings: Int, beginnings: Int }

pub spec fn Cut.is_of(self, group: [Share]) -> Bool {
  0 < @ending_length <= @beginning_length
    and @beginning_length + @ending_length == group.sum(share => share.count)
}

// Returns the group's meetings, in the order that endings.stet finds them, or none if it gave up.
pub fn Sweeper.meetings(
  edit self,
  pool: Pool,
  group: [Share],
  cut: Cut,
  checksum: u32,
) -> List<Meeting>? {
  proved require cut.is_of(group)
  claim every order: List<BlockId> {
    if result is some(meetings) and groups.fits(pool, group, checksum, order) {
      have_order(meetings, order)
    }
  }

  if not @plan.lay_out(pool, group, cut.beginning_length) { return none }
  while @levels.size < cut.beginning_length { @levels.push(Level {}) }

  spec plan = @plan
  prove every order: List<BlockId> {
    if groups.fits(pool, group, checksum, order) { plan.reaches_halves(pool, cut, checksum, order) }
  } by {
    both_halves_are_reached(plan, pool, cut, checksum, order)
  }

  @sink.filter.reset(filter_words(cut.endings, cut.beginnings))
  @sweep(pool, :backward, checksum, cut.ending_length, is_filling: true)
  prove every order: List<BlockId> {
    if groups.fits(pool, group, checksum, order) {
      @sink.filter.has(plan.ending_of(pool, cut, checksum, order).checksum)
    }
  }

  @sweep(pool, :forward, 0, cut.beginning_length, is_filling: false)
  prove every order: List<BlockId> {
    if groups.fits(pool, group, checksum, order) {
      @sink.passed.size > max_passed or @sink.passed.has(plan.beginning_of(pool, cut, order))
    }
  }

  if @sink.passed.is_empty() { return List<Meeting>() }
  if @sink.passed.size > max_passed { return none }

  beginnings = replace(edit @sink.passed, [])
  @sink.filter.reset(filter_words(beginnings.size, cut.endings))
  add_all(beginnings, edit @sink.filter)
  @sweep(pool, :backward, checksum, cut.ending_length, is_filling: false)
  prove every order: List<BlockId> {
    if groups.fits(pool, group, checksum, order) {
      @sink.passed.size > max_passed or @sink.passed.has(plan.ending_of(pool, cut, checksum, order))
    }
  }

  if @sink.passed.is_empty() { return List<Meeting>() }
  if @sink.passed.size > max_passed { return none }

  // Far more pairs than chance would give could take much longer than the group was paid for.
  pairs = try agreeing(beginnings, @sink.passed, max_pairs: 16 + cut.beginnings / 64)

  @plan.meetings_of(pool, group, cut, pairs)
}

inline fn add_all(halves: [Half], edit filter: Filter) {
  claim every half in halves { filter.has(half.checksum) }

  for half in halves { filter.add(half.checksum) }
}

// A sparse filter passes few by chance, but one that doesn't fit in the cache is slow.
fn filter_words(added: Int, tested: Int) -> Size {
  min(max(3 * added, 64), max(max(added / 2, tested / 64), 1 << 15))
}

// Returns whether a tally and a path have room for the group's sequences of this length.
fn Plan.lay_out(edit self, pool: Pool, group: [Share], length: Int) -> Bool {
  claim if result { @is_for(pool, group, length) and length <= max_half_length }

  @lots.clear()
  @block_units.clear()
  @group = proof_only(group)
  var fields = Fields {}, choice_count: u64 = 0

  for at, share in group {
    invariant @group == group and @lots.size == at and @has_lots(pool) and @fits_in(pool, fields)
    invariant every lot in @lots {
      end_choice(pool, lot) <= choice_count and end_block_unit(pool, lot) <= @block_units.size
    }

    spec (earlier, earlier_fields) = (self, fields)
    stock = pool.shelves[share.shelf].stock[..]
    @lots.push(Lot {
      shelf: share.shelf,
      first_choice: choice_count,
      is_long: stock.size >= lanes,
      unit: if share.count < length { fields.add(share.count) } else { 0 },
      first_block_unit: @block_units.size,
    })

    proof one_more_lot(pool, earlier, earlier_fields, self, fields)
    choice_count += u64(stock.size)
    if stock.size >= lanes { continue }
    for position, item in stock {
      spec (before, fields_before) = (self, fields)
      @block_units.push(
        if item.copies < min(share.count, length) { fields.add(item.copies) } else { 0 }
      )

      proof one_more_block(pool, before, fields_before, self, fields, position)
    }
  }

  spec laid = self
  (@digit_bits, @start, @overdrawn) = (choice_count.bit_width(), fields.start, fields.overdrawn)
  prove every a: List<BlockId> {
    every b: List<BlockId> { @load(pool, a, b) == laid.load(pool, a, b) }
  }

  fields.bits <= 32 and length <= max_half_length and @digit_bits * length <= 63
}

type Fields { bits: Int = 0, start: Tally = 0, overdrawn: Tally = 0 }

// Adds a field that can count to `limit`, and returns its lowest bit, or 0 if there's no room.
inline fn Fields.add(edit self, limit: Size) -> Tally {
  claim @bits >= old @bits and @extends(old self, result, limit)

  width = limit.bit_width()
  @bits += width + 1
  if @bits > 32 { return 0 }
  unit = Tally(1) << (@bits - width - 1)
  @start |= unit * Tally((1 << width) - 1 - limit)
  @overdrawn |= unit << width
  prove every load: Size {
    every count in 0..=limit {
      if (old self).can_hold(load) { @can_hold(load + count * unit) }
    }
  } by {
    first = (1 << width) - 1 - limit
    one_more_field(
      old @start,
      old @overdrawn,
      u32.wrap(old @start + load),
      old @bits,
      width,
      first,
      first + count,
    )
    prove @start + load + count * unit == old @start + load + (first + count) * (1 << old @bits)
  }

  unit
}

// Passes the sink the checksum that each sequence of this length turns `start` into.
inline fn Sweeper.sweep(
  edit self,
  pool: Pool,
  direction: Direction,
  start: u32,
  length: Int,
  is_filling: Bool,
) {
  spec course = Course { plan: old @plan, pool, direction }
  claim @plan == old @plan
    and @sink.is_filling == is_filling
    and (is_filling or @sink.filter == old @sink.filter)
  claim every goal: Half {
    if course.leads_to(Stem { checksum: start, tally: @plan.start, path: 0 }, length, goal) {
      @sink.has_taken(goal)
    }
  }

  @sink.is_filling = is_filling
  @sink.passed.clear()
  edit first = @levels[0]
  (first.count, first.checksums[0], first.tallies[0], first.paths[0]) = (1, start, @plan.start, 0)
  drain(@plan, pool, direction, edit @levels[..length], edit @sink)
}

// Extends the first level's paths through all the others.
fn drain(plan: Plan, pool: Pool, direction: Direction, edit levels: [Level], edit sink: Sink) {
  spec course = Course { plan, pool, direction }
  claim levels.size > 0 and sink.follows(old sink)
  claim every goal: Half {
    if course.is_due(goal, old levels, old sink) { sink.has_taken(goal) }
  }

  for at in 0..levels.size - 1 {
    invariant every goal: Half {
      if course.is_due(goal, old levels, old sink) { course.is_due(goal, levels[at..], sink) }
    }

    extend(plan, pool, direction, levels[at], edit levels[at + 1..], edit sink)

    levels[at].count = 0
  }

  edit last = levels[levels.size - 1]
  finish(plan, pool, direction, last, edit sink)
  last.count = 0
}

// A row of a level's paths, with their checksums multiplied for a piece of some size.
type Stems { at: LevelCount, shifted: Row, tallies: Row, present: Lanes }

inline fn Level.row_count(self) -> Int { (@count + lanes - 1) / lanes }

// Returns a row of the level, unless none of its paths has room for a piece of this lot.
inline fn Plan.stems_in(self, level: Level, row: Int, lot: Lot, step: Step) -> Stems? {
  claim match result {
    some(stems) => stems.at == row * lanes and @are_stems(stems, level, lot, step)
    none => every i in row * lanes..min(row * lanes + lanes, level.count) {
      not @has_room(level.stem(i).tally, lot.unit)
    }
  }

  at = row * lanes
  var tallies = rows.load(level.tallies, at)
  for k in 0..lanes { tallies[k] +%= lot.unit }
  present = @with_room(tallies, 0) & rows.first_lanes(level.count - at)

  if present == 0 { return none }
  Stems { at, shifted: step.multiplier.times(rows.load(level.checksums, at)), tallies, present }
}

inline fn Plan.with_room(self, tallies: Row, unit: Tally) -> Lanes {
  claim every k in 0..lanes { has_bit(result, k) == @has_room(tallies[k], unit) }

  overdrawn = @overdrawn
  masks.bitmask_x16(k => (tallies[k] +% unit) & overdrawn == 0)
}

// Adds each way to extend a level's paths to the next, which is drained whenever it fills up. A row
// runs along the shelf if that's long, and otherwise along the paths.
simd fn extend(
  plan: Plan,
  pool: Pool,
  direction: Direction,
  level: Level,
  edit deeper: [Level],
  edit sink: Sink,
) {
  spec course = Course { plan, pool, direction }
  claim course.loses_nothing(old deeper, old sink, deeper, sink)
  claim every goal: Half {
    if course.level_leads_to(level, deeper.size + 1, goal) { course.is_due(goal, deeper, sink) }
  }

  for number, lot in plan.lots {
    invariant every i in 0..number {
      course.has_extended(level, 0, level.count, i, course.items_in(i), deeper, sink)
    }

    shelf = pool.shelves[lot.shelf]
    step = shelf.step(direction)
    for row in 0..level.row_count() {
      invariant course.has_extended(level, 0, row * lanes, number, shelf.stock.size, deeper, sink)

      stems = plan.stems_in(level, row, lot, step) else continue
      spec (row_deeper, row_sink) = (deeper, sink)
      if lot.is_long {
        for k in each_lane(stems.present) {
          invariant course.loses_nothing(row_deeper, row_sink, deeper, sink)
          invariant every i in stems.at..stems.at + lanes {
            has_bit(_rest.mask, i - stems.at)
              or course.has_extended(level, i, i + 1, number, shelf.stock.size, deeper, sink)
          }

          first_path = (level.paths[stems.at + k] << plan.digit_bits) + lot.first_choice
          spec (lane_deeper, lane_sink) = (deeper, sink)
          for part in 0..shelf.stock.size.ceil_div(lanes) {
            invariant course.loses_nothing(lane_deeper, lane_sink, deeper, sink)
            invariant every item in 0..part * lanes {
              course.has_made(level.stem(stems.at + k), Move { lot: number, item }, deeper, sink)
            }

            at = part * lanes
            make_room(plan, pool, direction, edit deeper, edit sink)
            checksums = rows.plus(rows.load(step.terms, at), stems.shifted[k])
            count = min(lanes, shelf.stock.size - at)
            spec earlier = deeper
            deeper[0].add_row(
              count,
              checksums,
              [stems.tallies[k]; lanes],
              i => first_path +% u64(at + i),
            )
            proof adding_loses_nothing(course, earlier, deeper, sink)
            prove every item in at..at + count {
              course.moved(level.stem(stems.at + k), Move { lot: number, item }) == Stem {
                checksum: checksums[item - at],
                tally: stems.tallies[k],
                path: first_path +% u64(item),
              }
            }
          }
        }
      } else {
        for item, term in step.terms {
          invariant course.loses_nothing(row_deeper, row_sink, deeper, sink)
          invariant course.has_extended(
            level,
            stems.at,
            stems.at + lanes,
            number,
            item,
            deeper,
            sink,
          )

          make_room(plan, pool, direction, edit deeper, edit sink)
          spec earlier = deeper
          deeper[0].add_stems(plan, level, stems, lot, item, term)
          proof adding_loses_nothing(course, earlier, deeper, sink)
          prove every i in stems.at..min(stems.at + lanes, level.count) {
            if course.may_move(level.stem(i), Move { lot: number, item }) {
              deeper[0].has(course.moved(level.stem(i), Move { lot: number, item }))
            }
          } by {
            lane_is_moved(course, level, stems, number, lot, step, item, i - stems.at)
          }
        }
      }
    }
  }
}

inline fn make_room(
  plan: Plan,
  pool: Pool,
  direction: Direction,
  edit levels: [Level],
  edit sink: Sink,
) {
  claim (Course { plan, pool, direction }).loses_nothing(old levels, old sink, levels, sink)

  if levels[0].count > level_size - lanes { drain(plan, pool, direction, edit levels, edit sink) }
}

// Keeps the first `count` lanes.
inline fn Level.add_row(
  edit self,
  count: Int,
  checksums: Row,
  tallies: Row,
  path_of: fn(Int) -> Path,
) {
  proved require count >= 0
  claim @follows(old self)
  claim every k in 0..min(count, lanes) {
    @has(Stem { checksum: checksums[k], tally: tallies[k], path: path_of(k) })
  }

  at = @count
  @checksums[at..][..lanes].copy_from(checksums)
  @tallies[at..][..lanes].copy_from(tallies)
  edit paths = @paths[at..][..lanes]
  for k in 0..lanes { paths[k] = path_of(k) }
  @count = at + count
}

// Adds one item of a lot to each stem that has room for it. A few gaps cost less than closing them.
inline fn Level.add_stems(
  edit self,
  plan: Plan,
  before: Level,
  stems: Stems,
  lot: Lot,
  item: Int,
  term: u32,
) {
  proved require not lot.is_long
  claim @follows(old self)
  claim every k in 0..lanes {
    if plan.has_lane(stems, lot, item, k) {
      @has(plan.lane_with(before, stems, lot, item, term, k))
    }
  }

  unit = plan.block_units[lot.first_block_unit + item]
  allowed = stems.present & plan.with_room(stems.tallies, unit)
  prove every k in 0..lanes { has_bit(allowed, k) == plan.has_lane(stems, lot, item, k) }
  (paths, choice, digit_bits) =
    (before.paths[stems.at..][..lanes], lot.first_choice + u64(item), plan.digit_bits)
  if 4 * allowed.count_ones() >= 3 * allowed.bit_width() {
    var tallies = stems.tallies
    for k in 0..lanes {
      tally = tallies[k] +% unit
      tallies[k] = if tally & plan.overdrawn == 0 { tally } else { plan.overdrawn }
    }

    proof lanes_are_within_width(allowed)
    return @add_row(
      allowed.bit_width(),
      rows.plus(stems.shifted, term),
      tallies,
      k => (paths[k] <<% digit_bits) | choice,
    )
  }

  var count = @count
  for k in each_lane(allowed) {
    invariant every lane in 0..lanes {
      has_bit(_rest.mask, lane) or not has_bit(allowed, lane) or any i in 0..count {
        @stem(i) == plan.lane_with(before, stems, lot, item, term, lane)
      }
    }

    @checksums[count] = stems.shifted[k] ^ term
    @tallies[count] = stems.tallies[k] + unit
    @paths[count] = (paths[k] << digit_bits) | choice
    prove @stem(count) == plan.lane_with(before, stems, lot, item, term, k)
    count += 1
  }

  @count = count
}

// Passes the sink each way to add a last piece to a level's paths.
simd fn finish(plan: Plan, pool: Pool, direction: Direction, level: Level, edit sink: Sink) {
  spec course = Course { plan, pool, direction }
  claim sink.follows(old sink)
  claim every goal: Half {
    if course.level_leads_to(level, 1, goal) { sink.has_taken(goal) }
  }

  for number, lot in plan.lots {
    invariant every i in 0..number {
      course.has_finished(level, 0, level.count, i, course.items_in(i), sink)
    }

    shelf = pool.shelves[lot.shelf]
    step = shelf.step(direction)
    spec lot_sink = sink
    if shelf.stock.size == 1 and plan.block_units[lot.first_block_unit] == 0 {
      term = step.terms[0]
      for row in 0..level.row_count() {
        invariant sink.follows(lot_sink)
          and course.has_finished(level, 0, row * lanes, number, 1, sink)

        stems = plan.stems_in(level, row, lot, step) else continue
        sink.take_row(
          rows.plus(stems.shifted, term),
          stems.present,
          k => plan.path_to(level, stems.at + k, lot, 0),
        )
        proof row_is_finished(course, level, stems, number, lot, step, 0, sink)
      }
    } else if lot.is_long {
      for row in 0..level.row_count() {
        invariant sink.follows(lot_sink)
          and course.has_finished(level, 0, row * lanes, number, shelf.stock.size, sink)

        stems = plan.stems_in(level, row, lot, step) else continue
        spec row_sink = sink
        for k in each_lane(stems.present) {
          invariant sink.follows(row_sink)
          invariant every i in stems.at..stems.at + lanes {
            has_bit(_rest.mask, i - stems.at)
              or course.has_finished(level, i, i + 1, number, shelf.stock.size, sink)
          }

          sink.take_shelf(
            step.terms,
            shelf.stock.size,
            stems.shifted[k],
            plan.path_to(level, stems.at + k, lot, 0),
          )
          prove course.has_finished(
            level,
            stems.at + k,
            stems.at + k + 1,
            number,
            shelf.stock.size,
            sink,
          )
        }
      }
    } else {
      units = plan.block_units[lot.first_block_unit..][..step.terms.size]
      for row in 0..level.row_count() {
        invariant sink.follows(lot_sink)
          and course.has_finished(level, 0, row * lanes, number, shelf.stock.size, sink)

        stems = plan.stems_in(level, row, lot, step) else continue
        spec row_sink = sink
        for item, term in step.terms {
          invariant sink.follows(row_sink)
            and course.has_finished(level, stems.at, stems.at + lanes, number, item, sink)

          allowed = stems.present & plan.with_room(stems.tallies, units[item])
          if allowed != 0 {
            sink.take_row(
              rows.plus(stems.shifted, term),
              allowed,
              k => plan.path_to(level, stems.at + k, lot, item),
            )
          }

          proof row_is_finished(course, level, stems, number, lot, step, item, sink)
        }
      }
    }
  }
}

// This can't wrap, since a plan has room for its paths.
inline fn Plan.path_to(self, level: Level, at: Int, lot: Lot, item: Int) -> Path {
  (level.paths[at] <<% @digit_bits) +% lot.first_choice +% u64.wrap(item)
}

simd fn Sink.take_shelf(edit self, terms: [u32], count: Size, shifted: u32, first_path: Path) {
  claim @follows(old self)
  claim every item in 0..count { @has_taken(half_with(terms, item, shifted, first_path)) }

  whole = count.round_down(lanes)
  for part in 0..count / lanes {
    invariant every item in 0..part * lanes {
      @has_taken(half_with(terms, item, shifted, first_path))
    }

    at = part * lanes
    row = rows.plus(rows.load(terms, at), shifted)
    @take_row(row, 0xffff, k => first_path +% u64.wrap(at +% k))
  }

  if whole == count { return }
  last = rows.plus(rows.load(terms, whole), shifted)
  @take_row(last, rows.first_lanes(count - whole), k => first_path +% u64.wrap(whole +% k))
}

inline fn Sink.take_row(edit self, row: Row, chosen: Lanes, path_of: fn(Int) -> Path) {
  claim @follows(old self)
  claim every k in 0..lanes {
    if has_bit(chosen, k) { @has_taken(Half { checksum: row[k], path: path_of(k) }) }
  }

  if @is_filling { return @filter.add_row(row, chosen) }
  passing = @filter.passing(row) & chosen

  if passing == 0 or @passed.size > max_passed { return }
  for k in each_lane(passing) {
    invariant every i in 0..lanes {
      has_bit(_rest.mask, i)
        or not has_bit(passing, i)
        or @passed.has(Half { checksum: row[i], path: path_of(i) })
    }

    @passed.push(Half { checksum: row[k], path: path_of(k) })
  }
}

type Pair { beginning: Path, ending: Path }

// Returns the pairs with the same checksum, by beginning and then by ending in reverse, or none if
// there are too many.
fn agreeing(beginnings: [Half], endings: [Half], max_pairs: Int) -> List<Pair>? {
  claim if result is some(pairs) {
    every beginning in beginnings { is_paired(beginning, endings, pairs) }
  }

  by_checksum = endings.sorted_by(half => (half.checksum, ~half.path))
  prove every j in 0..by_checksum.size {
    every i in 0..j { by_checksum[i].checksum <= by_checksum[j].checksum }
  }

  var filter = Filter.new(), pairs = List<Pair>()
  filter.reset(endings.size)
  add_all(endings, edit filter)
  for done, beginning in beginnings {
    invariant every i in 0..done { is_paired(beginnings[i], by_checksum, pairs) }

    if not filter.may_have(beginning.checksum) { continue }
    first = by_checksum.partition_point(half => half.checksum < beginning.checksum)
    spec earlier = pairs
    for at in first..by_checksum.size {
      invariant earlier.is_prefix_of(pairs) and is_paired(beginning, by_checksum[..at], pairs)

      ending = by_checksum[at]
      if ending.checksum != beginning.checksum { break }
      if pairs.size == max_pairs { return none }
      pairs.push(Pair { beginning: beginning.path, ending: ending.path })
    }
  }

  pairs.sort_by_int(pair => Int(pair.beginning))
  pairs
}

// A piece of a path, with the position of its share in the group.
type Pick { share: Int, stock: Stock }

fn Plan.meetings_of(self, pool: Pool, group: [Share], cut: Cut, pairs: [Pair]) -> List<Meeting>? {
  proved require cut.is_of(group), @is_for(pool, group, cut.beginning_length)
  claim every order: List<BlockId> {
    if result is some(meetings) and @is_among(pool, cut, pairs, order) {
      have_order(meetings, order)
    }
  }

  var meetings = List<Meeting>(), clashes = 0, picks = List<Pick>()
  for done, pair in pairs {
    invariant every order: List<BlockId> {
      if @is_among(pool, cut, pairs[..done], order) { have_order(meetings, order) }
    }

    // Each half comes out with its last choice first, which is how an ending reads in the file.
    picks.clear()
    @append_picks(pool, pair.beginning, cut.beginning_length, edit picks)
    picks.reverse()
    @append_picks(pool, pair.ending, cut.ending_length, edit picks)
    prove every order: List<BlockId> {
      if groups.is_order_of(pool, group, order) and @pair_of(pool, cut, order) == pair {
        are_enough(group, picks) and picks.map(pick => pick.stock.block) == order
      }
    } by {
      groups.halves_can_be_drawn(pool, group, order, cut.beginning_length)
      prove @is_path_of(pool, pair.beginning, cut.beginning_length, order[..cut.beginning_length])
      prove @is_path_of(
        pool,
        pair.ending,
        cut.ending_length,
        order[cut.beginning_length..].reversed(),
      )
      prove picks == picks_for(pool, group, order)
      order_has_its_pieces(pool, group, order)
    }

    if has_pieces_for(group, picks) {
      if meetings.size == max_orders { return none }
      meetings.push(Meeting { clashes, order: picks.map(pick => pick.stock.block) })
      clashes = 0
    } else if has_pieces_for(group, picks[..cut.beginning_length])
        and has_pieces_for(group, picks[cut.beginning_length..]) {
      clashes += 1
    }
  }

  if clashes > 0 { meetings.push(Meeting { clashes, order: none }) }
  meetings
}

fn Plan.append_picks(self, pool: Pool, path: Path, length: Int, edit picks: List<Pick>) {
  proved require length >= 0, @is_for(pool, @group, length)
  claim every half: List<BlockId> {
    if @is_path_of(pool, path, length, half) {
      picks == old picks + picks_for(pool, @group, half).reversed()
    }
  }

  var rest = path
  for done in 0..length {
    invariant every half: List<BlockId> {
      if @is_path_of(pool, path, length, half) {
        rest == @path_of(pool, half[..length - done]) and every i in 0..done {
          picks[old picks.size + i] == pick_of(pool, @group, half[length - 1 - i])
        }
      }
    }

    choice = rest % (u64(1) << @digit_bits)
    rest >>= @digit_bits
    share = @lots.partition_point(lot => lot.first_choice <= choice) - 1
    lot = @lots[share]
    picks.push(Pick { share, stock: pool.shelves[lot.shelf].stock[Int(choice - lot.first_choice)] })
    prove every half: List<BlockId> {
      if @is_path_of(pool, path, length, half) {
        rest == @path_of(pool, half[..length - done - 1])
          and picks[picks.size - 1] == pick_of(pool, @group, half[length - 1 - done])
      }
    } by {
      id = half[length - 1 - done]
      last_digit_is_last_block(self, pool, length, half[..length - done])
      prove choice == @choice_of(pool, id)
      prove share == share_of(pool, @group, id)
    }
  }
}

fn has_pieces_for(group: [Share], picks: [Pick]) -> Bool {
  claim if are_enough(group, picks) { result }

  picks.all(pick => {
    picks.count(other => other.share == pick.share) <= group[pick.share].count
      and picks.count(other => other.stock.block == pick.stock.block) <= pick.stock.copies
  })
}
