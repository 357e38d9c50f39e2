// Finds the pieces that make up a confirmed file.
//
// It lays pieces along the file from its start, always trying the longest that has the bytes there,
// and goes back when none has. So the first way that it finds is the one with the longest first
// piece, then the longest second, and so on.
import crc
import ./original { Original }
import ./pieces { Block, BlockId, Summary, head_size }

const steps_per_place = 64
const steps_per_head = 2
const steps_per_summary = 128

pub type Tracing = made_of(List<BlockId>) | no_order | out_of_work

// A backup may have thousands of sizes, and a place in a file is only tried with those of the
// blocks that start as it does. `sizes` is by a head's size and checksum. Each list is longest
// first.
pub type Catalog {
  head_sizes: List<Size> = [],
  sizes: Map<(Size, u32), List<Size>> = Map(),
  ids: Map<Summary, BlockId> = Map(),
}

type Budget { steps_left: Size }
type OutOfWork {}

// The blocks that have been laid so far, how many bytes they cover, and how often each is used.
type Trail { order: List<BlockId> = [], end: Size = 0, uses: Map<BlockId, Int> = Map() }

pub fn trace(original: Original, blocks: [Block], catalog: Catalog, work_limit: Size) -> Tracing {
  var trail = Trail {}, budget = Budget { steps_left: work_limit }, max_size = original.size
  while trail.end < original.size {
    found = catalog.longest_at(original, trail.end, max_size, edit budget) catch OutOfWork(_) {
      return :out_of_work
    }

    if found is some(id) and trail.try_push(blocks, id) {
      max_size = original.size - trail.end
    } else {
      rejected = found else trail.pop(blocks) else return :no_order
      max_size = blocks[rejected].summary.size - 1
    }
  }

  :made_of(trail.order)
}

// Only a file that's made of pieces uses any.
pub fn Tracing.order(self) -> [BlockId] {
  if self is :made_of(order) { order } else { [] }
}

fn Trail.try_push(edit self, blocks: [Block], id: BlockId) -> Bool {
  edit uses = @uses.get_or_insert(id, 0)
  if uses >= blocks[id].names.size { return false }
  uses += 1
  @order.push(id)
  @end += blocks[id].summary.size
  true
}

fn Trail.pop(edit self, blocks: [Block]) -> BlockId? {
  id = try @order.pop()
  @uses.get_or_insert(id, 0) -= 1
  @end -= blocks[id].summary.size
  id
}

fn Budget.spend(edit self, steps: Size) {
  if steps > @steps_left { fail OutOfWork {} }
  @steps_left -= steps
}

pub fn Catalog.new(blocks: [Block]) -> Catalog {
  proved require pieces.are_sorted(blocks)

  var catalog = Catalog {}
  for id, block in blocks {
    size = block.summary.size
    catalog.head_sizes.push_unique(min(size, head_size))
    edit sizes = catalog.sizes.get_or_insert((min(size, head_size), block.head_checksum), [])
    if sizes.last() != size { sizes.push(size) }
    catalog.ids[block.summary] = BlockId(id)
  }

  catalog
}

// Returns the longest block, of at most `max_size` bytes, whose contents are the file's at `at`.
fn Catalog.longest_at(
  self,
  original: Original,
  at: Size,
  max_size: Size,
  edit budget: Budget,
) -> BlockId? {
  budget.spend(steps_per_place)
  start = original.bytes(at, min(max_size, head_size))
  for length in @head_sizes {
    head = start.slice(0, length) else continue
    budget.spend(steps_per_head)
    sizes = @sizes.get((length, crc.crc32(0, head))) else continue
    for size in sizes[sizes.partition_point(it => it > max_size)..] {
      budget.spend(steps_per_summary)
      if @ids.get(original.summary_of(at, size)) is some(id) { return id }
    }
  }

  none
}
