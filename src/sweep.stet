// Finds the beginnings and endings of a group whose checksums agree, a row of them at a time.
//
// It keeps no table of them. One sweep over the endings fills a filter, and one over the beginnings
// collects the few that pass it. If there are any, the endings are swept again against those.
import hint
import masks
import ./groups { Share }
import ./pieces { BlockId }
import ./pool { Direction, Pool, Stock }
import ./rows { Filter, Lanes, Row, each_lane, lanes }

// A beginning and an ending whose checksums agree clash if they need the same pieces. This is a run
// of clashes, and then perhaps an order that fits.
pub data Meeting { clashes: Size, order: List<BlockId>? }

// A sweep gives up on a group that passes any of these, which is then left to `meet`'s table.
const max_half_length = 16
const max_passed = 1 << 20
const max_pairs = 1 << 20
const max_orders = 256

const level_size = 256

// A group's choices are its shelves' stock, in a row. A path is a sequence of choices, as the
// digits of one number, so paths of the same length sort as their sequences do.
type Path = u64

// A tally counts the pieces that a path has taken, in bit fields. Taking too many of a share, or of
// a block on a short shelf, carries into one of the `overdrawn` bits. On a long shelf few paths
// repeat a block, and it's quicker to drop those at the end.
type Tally = u32

type Lot { shelf: Int, first_choice: u64, is_long: Bool, unit: Tally, first_block_unit: Int }

type Plan {
  lots: List<Lot> = [],
  block_units: List<Tally> = [],
  choice_count: u64 = 0,
  start: Tally = 0,
  overdrawn: Tally = 0,
}

// Paths of one length that are waiting to be extended.
type Level {
  count: Int = 0,
  checksums: [u32; level_size] = [0; level_size],
  tallies: [Tally; level_size] = [0; level_size],
  paths: [Path; level_size] = [0; level_size],
}

type Half { checksum: u32, path: Path }

// Where a sweep's checksums go: into the filter, or into `passed` if they're in it already.
type Sink { is_filling: Bool = true, filter: Filter = Filter.new(), passed: List<Half> = [] }

// Has the buffers that one group after another can use.
pub type Sweeper { plan: Plan = Plan {}, levels: List<Level> = [], sink: Sink = Sink {} }

pub fn Sweeper.new() -> Sweeper { Sweeper {} }

// How a group's orders are cut in two, and how many different endings and beginnings that makes.
pub data Cut { ending_length: Int, beginning_length: Int, endings: Int, beginnings: Int }

// Returns the group's meetings, in the order that `meet`'s table has them, or none if it gave up.
pub fn Sweeper.meetings(
  edit self,
  pool: Pool,
  group: [Share],
  cut: Cut,
  checksum: u32,
) -> List<Meeting>? {
  if not @plan.lay_out(pool, group, cut.beginning_length) { return none }
  while @levels.size < cut.beginning_length { @levels.push(Level {}) }

  @sink.filter.reset(filter_words(cut.endings, cut.beginnings))
  @sweep(pool, :backward, checksum, cut.ending_length, is_filling: true)
  @sweep(pool, :forward, 0, cut.beginning_length, is_filling: false)
  if @sink.passed.is_empty() { return List<Meeting>() }
  if @sink.passed.size > max_passed { return none }

  beginnings = replace(edit @sink.passed, [])
  @sink.filter.reset(filter_words(beginnings.size, cut.endings))
  for half in beginnings { @sink.filter.add(half.checksum) }
  @sweep(pool, :backward, checksum, cut.ending_length, is_filling: false)
  if @sink.passed.is_empty() { return List<Meeting>() }
  if @sink.passed.size > max_passed { return none }

  pairs = try agreeing(beginnings, @sink.passed)
  @plan.meetings_of(pool, group, cut, pairs)
}

// A sparse filter passes few by chance, but one that doesn't fit in the cache is slow.
fn filter_words(added: Int, tested: Int) -> Size {
  min(max(3 * added, 64), max(max(added / 2, tested / 64), 1 << 15))
}

// Returns whether a tally and a path have room for the group's sequences of this length.
fn Plan.lay_out(edit self, pool: Pool, group: [Share], length: Int) -> Bool {
  @lots.clear()
  @block_units.clear()
  var fields = Fields {}, choice_count: u64 = 0
  for share in group {
    stock = pool.shelves[share.shelf].stock[..]
    @lots.push(Lot {
      shelf: share.shelf,
      first_choice: choice_count,
      is_long: stock.size >= lanes,
      unit: if share.count < length { fields.add(share.count) } else { 0 },
      first_block_unit: @block_units.size,
    })

    choice_count += u64(stock.size)
    if stock.size >= lanes { continue }
    for item in stock {
      @block_units.push(
        if item.copies < min(share.count, length) { fields.add(item.copies) } else { 0 }
      )
    }
  }

  (@choice_count, @start, @overdrawn) = (choice_count, fields.start, fields.overdrawn)
  fields.bits <= 32 and length <= max_half_length and choice_count.bit_width() * length <= 63
}

type Fields { bits: Int = 0, start: Tally = 0, overdrawn: Tally = 0 }

// Adds a field that can count to `limit`, and returns its lowest bit, or 0 if there's no room.
inline fn Fields.add(edit self, limit: Size) -> Tally {
  width = limit.bit_width()
  @bits += width + 1
  if @bits > 32 { return 0 }
  unit = Tally(1) << (@bits - width - 1)
  @start |= unit * Tally((1 << width) - 1 - limit)
  @overdrawn |= unit << width
  unit
}

// Passes the sink the checksum that each sequence of this length turns `start` into.
inline fn Sweeper.sweep(
  edit self,
  pool: Pool,
  direction: Direction,
  start: u32,
  length: Int,
  is_filling: Bool,
) {
  @sink.is_filling = is_filling
  @sink.passed.clear()
  edit first = @levels[0]
  (first.count, first.checksums[0], first.tallies[0], first.paths[0]) = (1, start, @plan.start, 0)
  drain(@plan, pool, direction, edit @levels[..length], edit @sink)
}

// Extends the first level's paths through all the others.
fn drain(plan: Plan, pool: Pool, direction: Direction, edit levels: [Level], edit sink: Sink) {
  for at in 0..levels.size - 1 {
    extend(plan, pool, direction, levels[at], edit levels[at + 1..], edit sink)
    levels[at].count = 0
  }

  edit last = levels[levels.size - 1]
  finish(plan, pool, direction, last, edit sink)
  last.count = 0
}

// Returns the lanes of a level's row that have room for one more piece.
inline fn Plan.lanes_with_room(self, level: Level, at: Int, unit: Tally) -> Lanes {
  tallies = rows.load(level.tallies, at)
  overdrawn = @overdrawn
  with_room = masks.bitmask_x16(k => (tallies[k] +% unit) & overdrawn == 0)
  u64(with_room) & rows.first_lanes(level.count - at)
}

// Adds each way to extend a level's paths to the next, which is drained whenever it fills up.
simd fn extend(
  plan: Plan,
  pool: Pool,
  direction: Direction,
  level: Level,
  edit deeper: [Level],
  edit sink: Sink,
) {
  for lot in plan.lots {
    shelf = pool.shelves[lot.shelf]
    step = shelf.step(direction)
    for at in 0..level.count by lanes {
      chosen = plan.lanes_with_room(level, at, lot.unit)
      if chosen == 0 { continue }
      shifted = step.multiplier.times(rows.load(level.checksums, at))
      for item in 0..shelf.stock.size {
        var unit = lot.unit, allowed = chosen
        if not lot.is_long and shelf.stock.size > 1 {
          unit += plan.block_units[lot.first_block_unit + item]
          allowed = plan.lanes_with_room(level, at, unit)
        }

        if deeper[0].count > level_size - lanes {
          drain(plan, pool, direction, edit deeper, edit sink)
        }

        edit next = deeper[0]
        (term, choice, base) = (step.terms[item], lot.first_choice + u64(item), plan.choice_count)
        var count = next.count
        each_lane(allowed, k => {
          next.checksums[count] = shifted[k] ^ term
          next.tallies[count] = level.tallies[at + k] + unit
          next.paths[count] = level.paths[at + k] * base + choice
          count += 1
        })

        next.count = count
      }
    }
  }
}

// Passes the sink each way to add a last piece to a level's paths. That takes one product for all
// the pieces of a size. A row runs along the shelf if that's long, and otherwise along the paths.
simd fn finish(plan: Plan, pool: Pool, direction: Direction, level: Level, edit sink: Sink) {
  base = plan.choice_count
  for lot in plan.lots {
    shelf = pool.shelves[lot.shelf]
    step = shelf.step(direction)
    for at in 0..level.count by lanes {
      chosen = plan.lanes_with_room(level, at, lot.unit)
      if chosen == 0 { continue }
      shifted = step.multiplier.times(rows.load(level.checksums, at))
      if lot.is_long {
        each_lane(chosen, k => {
          first_path = level.paths[at + k] * base + lot.first_choice
          sink.take_shelf(step.terms, shelf.stock.size, shifted[k], first_path)
        })

        continue
      }

      for item in 0..shelf.stock.size {
        unit = lot.unit + plan.block_units[lot.first_block_unit + item]
        sink.take_row(
          rows.plus(shifted, step.terms[item]),
          plan.lanes_with_room(level, at, unit),
          k => level.paths[at + k] * base + lot.first_choice + u64(item),
        )
      }
    }
  }
}

simd fn Sink.take_shelf(edit self, terms: [u32], count: Size, shifted: u32, first_path: Path) {
  hint.no_inline()
  for at in 0..count by lanes {
    row = rows.plus(rows.load(terms, at), shifted)
    @take_row(row, rows.first_lanes(count - at), k => first_path + u64(at + k))
  }
}

inline fn Sink.take_row(edit self, row: Row, chosen: Lanes, path_of: fn(Int) -> Path) {
  if @is_filling { return @filter.add_row(row, chosen) }
  passing = @filter.passing(row) & chosen
  if passing == 0 or @passed.size > max_passed { return }
  each_lane(passing, k => @passed.push(Half { checksum: row[k], path: path_of(k) }))
}

type Pair { beginning: Path, ending: Path }

// Returns the pairs with the same checksum, by beginning and then by ending in reverse.
fn agreeing(beginnings: [Half], endings: [Half]) -> List<Pair>? {
  by_checksum = endings.sorted_by(half => (half.checksum, ~half.path))
  var filter = Filter.new(), pairs = List<Pair>()
  filter.reset(endings.size)
  for half in endings { filter.add(half.checksum) }
  for beginning in beginnings {
    if not filter.may_have(beginning.checksum) { continue }
    first = by_checksum.partition_point(half => half.checksum < beginning.checksum)
    for ending in by_checksum[first..] {
      if ending.checksum != beginning.checksum { break }
      if pairs.size == max_pairs { return none }
      pairs.push(Pair { beginning: beginning.path, ending: ending.path })
    }
  }

  pairs.sort_by_int(pair => Int(pair.beginning))
  pairs
}

// A piece of a path, with the position of its share in the group.
type Pick { share: Int, stock: Stock }

fn Plan.meetings_of(self, pool: Pool, group: [Share], cut: Cut, pairs: [Pair]) -> List<Meeting>? {
  var meetings = List<Meeting>(), clashes = 0, picks = List<Pick>()
  for pair in pairs {
    // Each half comes out with its last choice first, which is how an ending reads in the file.
    picks.clear()
    @append_picks(pool, pair.beginning, cut.beginning_length, edit picks)
    picks.reverse()
    @append_picks(pool, pair.ending, cut.ending_length, edit picks)

    if has_pieces_for(group, picks) {
      if meetings.size == max_orders { return none }
      meetings.push(Meeting { clashes, order: picks.map(pick => pick.stock.block) })
      clashes = 0
    } else if has_pieces_for(group, picks[..cut.beginning_length])
        and has_pieces_for(group, picks[cut.beginning_length..]) {
      clashes += 1
    }
  }

  if clashes > 0 { meetings.push(Meeting { clashes, order: none }) }
  meetings
}

fn Plan.append_picks(self, pool: Pool, path: Path, length: Int, edit picks: List<Pick>) {
  var rest = path
  for _ in 0..length {
    choice = rest % @choice_count
    rest /= @choice_count
    share = @lots.partition_point(lot => lot.first_choice <= choice) - 1
    lot = @lots[share]
    picks.push(Pick { share, stock: pool.shelves[lot.shelf].stock[Int(choice - lot.first_choice)] })
  }
}

fn has_pieces_for(group: [Share], picks: [Pick]) -> Bool {
  picks.all(pick => {
    picks.count(other => other.share == pick.share) <= group[pick.share].count
      and picks.count(other => other.stock.block == pick.stock.block) <= pick.stock.copies
  })
}
