// Searches the orders that read best, for a text file with too many orders to try them all.
//
// It's a beam search: it extends a fixed number of the cheapest beginnings by one piece at a time.
// The text only chooses which orders are tested, and the checksum still decides.
import /src/algebra
import /src/pieces { Block, BlockId }
import /src/pool { Pool }
import /src/search { Search }
import /src/seams { Link, Node, Seams, total_size }

const first_width = 16
const steps_per_beginning = 16
const steps_per_link = 4

// This keeps a beam to about 64 MB.
const max_beam_words = 1 << 23

// Widens the beam until it finds a convincing match, or a wider one wouldn't help or fit.
pub fn try_likely_orders(blocks: [Block], pool: Pool, seams: Seams, edit search: Search) {
  search.spend(seams.nodes.size)
  if not has_text_for(blocks, pool, seams.nodes, search.entry.size) { return }

  layout = Layout.new(seams.nodes)
  max_width = max_beam_words / (layout.words + steps_per_beginning)
  var width = first_width
  loop {
    spent_before = search.steps_spent
    was_full = run_beam(blocks, pool, seams, layout, width, edit search)
    if search.is_convinced() or not was_full { return }

    // A beam finds most of its matches at its end, so only start one that can get there.
    growth = min(8, search.steps_left() / (search.steps_spent - spent_before + 1) - 1)
    if growth < 2 or width >= max_width { return }
    width = min(width * growth, max_width)
  }
}

// A file's last piece needn't be text.
pub fn has_text_for(blocks: [Block], pool: Pool, nodes: [Node], size: Size) -> Bool {
  size <= total_size(nodes) or pool.shelves.any(shelf => {
    0 < size - shelf.size <= total_size(nodes)
      and shelf.stock.any(item => blocks[item.block].ends is :not_text)
  })
}

// Each beginning counts the copies that it has used of each node, in bit fields packed into words.
type Field { word: Int, unit: u64, mask: u64, full: u64 }
type Layout { fields: List<Field>, words: Size }

fn Layout.new(nodes: [Node]) -> Layout {
  var fields = List<Field>(), bit = 0
  for node in nodes {
    width = node.stock.copies.bit_width()
    if bit % 64 + width > 64 { bit = bit.round_up(64) }
    unit = u64(1) << (bit % 64)
    mask = ((u64(1) << width) - 1) * unit
    fields.push(Field { word: bit / 64, unit, mask, full: u64(node.stock.copies) * unit })
    bit += width
  }

  Layout { fields, words: bit.ceil_div(64) }
}

type Beginning { cost: Int, remaining: Int, checksum: u32 }

// A beginning of the previous length, and the node that's added to it.
type Step { parent: u32, node: u32 }
type Proposal { cost: Int, step: Step }

// The beginnings are sorted by cost, and `uses` has a layout's words for each. `history` has the
// steps that made the beginnings of each length.
type Beam { beginnings: List<Beginning>, uses: List<u64>, history: List<List<Step>> = [] }

// Returns whether the beam was ever full, so that a wider one might test more.
fn run_beam(
  blocks: [Block],
  pool: Pool,
  seams: Seams,
  layout: Layout,
  width: Size,
  edit search: Search,
) -> Bool {
  start = Beginning { cost: 0, remaining: search.entry.size, checksum: 0 }
  var beam = Beam { beginnings: [start], uses: List.filled(layout.words, u64(0)) }
  var was_full = false
  while not beam.beginnings.is_empty() {
    beam.try_to_finish(blocks, pool, seams.nodes, edit search)
    proposals = beam.cheapest_proposals(seams, layout, width, edit search)
    if proposals.size == width { was_full = true }
    search.spend(proposals.size * (steps_per_beginning + layout.words))
    beam.advance(seams.nodes, layout, proposals)
  }

  was_full
}

// The last piece needs no guess, since the size and checksum that it must have are known.
fn Beam.try_to_finish(self, blocks: [Block], pool: Pool, nodes: [Node], edit search: Search) {
  for at, beginning in @beginnings {
    shelf = pool.shelves.first_where(it => it.size == beginning.remaining) else continue
    search.count_orders(F64(shelf.stock.size))
    needed = algebra.join(beginning.checksum, search.entry.checksum, shelf.append_factor)
    for last in shelf.with_checksum(needed) {
      var order = @order_of(at, nodes)
      order.push(last.block)
      if order.count(id => id == last.block) <= last.copies {
        search.offer(blocks, order)
      } else {
        search.spend(@history.size)
      }
    }
  }
}

fn Beam.order_of(self, beginning: Int, nodes: [Node]) -> List<BlockId> {
  var order = List<BlockId>(), at = beginning
  for steps in reverse @history {
    order.push(nodes[steps[at].node].stock.block)
    at = steps[at].parent
  }

  order.reverse()
  order
}

fn Beam.cheapest_proposals(
  self,
  seams: Seams,
  layout: Layout,
  width: Size,
  edit search: Search,
) -> List<Proposal> {
  var proposals = List<Proposal>(), too_costly = Int.max_value()
  for at, beginning in @beginnings {
    links: [Link] = if @history.last() is some(steps) {
      seams.nodes[steps[at].node].links
    } else {
      seams.starts
    }

    uses = @uses[at * layout.words..][..layout.words]
    for link in links {
      cost = beginning.cost + link.cost
      if cost >= too_costly { break }
      search.spend(steps_per_link)
      field = layout.fields[link.to]
      if uses[field.word] & field.mask == field.full { continue }
      if seams.nodes[link.to].size >= beginning.remaining { continue }

      proposals.push(Proposal { cost, step: Step { parent: u32(at), node: link.to } })
      if proposals.size == 2 * width {
        keep_cheapest(edit proposals, width)
        too_costly = proposals[width - 1].cost
      }
    }
  }

  keep_cheapest(edit proposals, width)
  proposals
}

fn keep_cheapest(edit proposals: List<Proposal>, width: Size) {
  proposals.sort_by_int(proposal => proposal.cost)
  proposals.truncate(width)
}

fn Beam.advance(edit self, nodes: [Node], layout: Layout, proposals: [Proposal]) {
  var beginnings = List<Beginning>(), uses = List<u64>()
  uses.reserve(proposals.size * layout.words)
  for proposal in proposals {
    parent = @beginnings[proposal.step.parent]
    node = nodes[proposal.step.node]
    beginnings.push(Beginning {
      cost: proposal.cost,
      remaining: parent.remaining - node.size,
      checksum: algebra.join(parent.checksum, node.stock.checksum, node.append_factor),
    })

    field = layout.fields[proposal.step.node]
    own_start = uses.size
    uses.extend(@uses[Int(proposal.step.parent) * layout.words..][..layout.words])
    uses[own_start + field.word] += field.unit
  }

  @beginnings = beginnings
  @uses = uses
  @history.push(proposals.map(proposal => proposal.step))
}
