// Finds the pieces that make up a confirmed file.
//
// It lays pieces along the file from its start, always trying the longest that has the bytes there,
// and goes back when none has. So the first way that it finds is the one with the longest first
// piece, then the longest second, and so on.
import crc
import ./orders { size_of }
import ./original { Original }
import ./pieces { Block, BlockId, Summary, prefix_size }
import ./rows { Filter }

const steps_per_place = 64
const steps_per_prefix = 2
const steps_per_summary = 128
const steps_per_scarce_block = 4

// Sizes that are this close together are checked in one read.
const batch_span = 4096

pub type Tracing = made_of(List<BlockId>) | no_order | out_of_work

// A backup may have thousands of sizes, and a place in a file is only tried with those of the
// blocks that start as it does. `sizes` is by a prefix's size and checksum. Each list is longest
// first.
pub type Catalog {
  prefix_sizes: List<Size> = [],
  sizes: Map<(Size, u32), List<Size>> = Map(),
  checksums: Filter = Filter.new(),
  ids: Map<Summary, BlockId> = Map(),
}

type Budget { steps_left: Size }
type OutOfWork {}

// The blocks that have been laid so far, how many bytes they cover, and how often each is used.
type Trail { order: List<BlockId> = [], end: Size = 0, uses: Map<BlockId, Int> = Map() }

// Many trails may lead to one place, as in a run of zeros. If nothing led on from there, nothing
// will for another trail, unless that has used the blocks that ran short differently. So a dead end
// is a place, together with the uses of each of those blocks.
type DeadEnds { scarce: Set<BlockId> = Set(), known: Set<(Size, List<Int>)> = Set() }

pub fn trace(original: Original, blocks: [Block], catalog: Catalog, work_limit: Size) -> Tracing {
  proved require catalog.is_of(blocks)

  // The pieces cover the whole file, and none is used twice.
  claim if succeeds and result is :made_of(order) {
    size_of(blocks, order) == original.size and has_enough(blocks, order)
  }

  // Each has the length, CRC-32 and CRC-64 of the stretch of the file where it's laid.
  claim if succeeds and result is :made_of(order) {
    every position, id in order {
      any Original.summary_of(_, at, _) returned stretch {
        at == size_of(blocks, order[..position]) and stretch == blocks[id].summary
      }
    }
  }

  claim if work_limit == 0 and original.size > 0 { succeeds and result == :out_of_work }

  var budget = Budget { steps_left: work_limit }
  lay_pieces(original, blocks, catalog, edit budget) catch OutOfWork(_) { :out_of_work }
}

spec fn has_enough(blocks: [Block], order: [BlockId]) -> Bool {
  every id in order {
    id < blocks.size and order.count_of(id) <= blocks[id].names.size
  }
}

fn lay_pieces(
  original: Original,
  blocks: [Block],
  catalog: Catalog,
  edit budget: Budget,
) -> Tracing {
  proved require catalog.is_of(blocks)

  var trail = Trail {}, dead_ends = DeadEnds {}, max_size = original.size
  while trail.end < original.size {
    invariant trail.end == size_of(blocks, trail.order) and trail.end <= original.size
    invariant has_enough(blocks, trail.order)
    invariant every used: BlockId { (trail.uses.get(used) else 0) == trail.order.count_of(used) }
    invariant every position, laid in trail.order {
      any Original.summary_of(_, at, _) returned stretch {
        at == size_of(blocks, trail.order[..position]) and stretch == blocks[laid].summary
      }
    }

    id = catalog.longest_at(original, trail.end, max_size, edit budget) else {
      dead_ends.add(trail, edit budget)
      last = trail.pop(blocks) else return :no_order
      max_size = blocks[last].summary.size - 1
      continue
    }

    max_size = blocks[id].summary.size - 1  // If it's no use, a shorter one may be.
    if not trail.try_push(blocks, id) {
      dead_ends.note_shortage(id)
    } else if dead_ends.has(trail, edit budget) {
      _ = trail.pop(blocks)
    } else {
      max_size = original.size - trail.end
    }
  }

  :made_of(trail.order)
}

// Only a file that's made of pieces uses any.
pub fn Tracing.order(self) -> [BlockId] {
  if self is :made_of(order) { order } else { [] }
}

fn Trail.try_push(edit self, blocks: [Block], id: BlockId) -> Bool {
  edit uses = @uses.get_or_insert(id, 0)
  if uses >= blocks[id].names.size { return false }
  uses += 1
  @order.push(id)
  @end += blocks[id].summary.size
  true
}

fn Trail.pop(edit self, blocks: [Block]) -> BlockId? {
  id = try @order.pop()
  @uses.get_or_insert(id, 0) -= 1
  @end -= blocks[id].summary.size
  id
}

// The dead ends that are known say nothing of a new block, so no trail would match them again.
fn DeadEnds.note_shortage(edit self, id: BlockId) {
  if @scarce.add(id) { @known.clear() }
}

fn DeadEnds.add(edit self, trail: Trail, edit budget: Budget) {
  @known.add(@key_of(trail, edit budget))
}

fn DeadEnds.has(self, trail: Trail, edit budget: Budget) -> Bool {
  @known.has(@key_of(trail, edit budget))
}

fn DeadEnds.key_of(self, trail: Trail, edit budget: Budget) -> (Size, List<Int>) {
  budget.spend(steps_per_scarce_block * @scarce.size)
  (trail.end, @scarce.map(id => trail.uses.get(id) else 0))
}

fn Budget.spend(edit self, steps: Size) {
  if steps > @steps_left { fail OutOfWork {} }
  @steps_left -= steps
}

pub spec fn Catalog.is_of(self, blocks: [Block]) -> Bool {
  every summary, id in @ids { id < blocks.size and blocks[id].summary == summary }
}

pub fn Catalog.new(blocks: [Block]) -> Catalog {
  proved require pieces.are_sorted(blocks)
  claim result.is_of(blocks)

  var catalog = Catalog {}
  catalog.checksums.reset(4 * blocks.size)
  for id, block in blocks {
    size = block.summary.size
    catalog.prefix_sizes.push_unique(min(size, prefix_size))
    edit sizes = catalog.sizes.get_or_insert((min(size, prefix_size), block.prefix_checksum), [])
    if sizes.last() != size { sizes.push(size) }
    catalog.checksums.add(block.summary.checksum)
    catalog.ids[block.summary] = BlockId(id)
  }

  catalog
}

// Returns the longest block, of at most `max_size` bytes, whose contents are the file's at `at`.
fn Catalog.longest_at(
  self,
  original: Original,
  at: Size,
  max_size: Size,
  edit budget: Budget,
) -> BlockId? {
  claim if succeeds and result is some(id) {
    any Original.summary_of(_, from, _) returned stretch { from == at and @ids.get(stretch) == id }
  }

  budget.spend(steps_per_place)
  start = original.bytes(at, min(max_size, prefix_size))
  for length in @prefix_sizes {
    prefix = start.slice(0, length) else continue
    budget.spend(steps_per_prefix)
    sizes = @sizes.get((length, crc.crc32(0, prefix))) else continue
    allowed = sizes[sizes.partition_point(it => it > max_size)..]
    var tried = 0
    while tried < allowed.size {
      budget.spend(steps_per_summary)
      if @ids.get(original.summary_of(at, allowed[tried])) is some(id) { return id }

      // Where files start alike, there may be thousands more. The batches start small, in case a
      // match is near.
      misses = @count_misses(original, at, allowed[tried + 1..].first_items(8 * tried))
      budget.spend(steps_per_summary * misses)
      tried += 1 + misses
    }
  }

  none
}

// Returns how many of these sizes, which are longest first, can be passed over after one read,
// because no block has the checksum of that much of the file at `at`.
fn Catalog.count_misses(self, original: Original, at: Size, sizes: [Size]) -> Size {
  batch = sizes[..sizes.partition_point(size => size > sizes[0] - batch_span)]
  original.checksums_of(at, batch).find_where(it => @checksums.may_have(it)) else batch.size
}
