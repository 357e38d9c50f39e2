// Weighs every pair of a pool's text pieces, and keeps the likeliest successors of each.
//
// The clues are spelling, line lengths and echoes. They're all learned from the pieces themselves,
// so they suit any language, and tables and code as well as prose.
import parallel
import ./algebra { Polynomial }
import ./echoes { Echoes }
import ./excerpt { Excerpt, size_of_parts }
import ./line_lengths { LineCounts, LineLengths }
import ./pieces { Block }
import ./pool { Pool, Stock }
import ./rereader { Rereader }
import ./spelling { Openings, Spelling }

pub const max_links = 64
const max_learned_bytes = 2_000_000
const balancing_rounds = 30

// Echoes right at the seam count twice. These weights did best on prose, code and ledgers.
const near_size = 256
const near_weight = 0.4
const far_weight = 0.6

// The clues are sometimes confidently wrong, so no link counts as less likely than this.
const least_probability = 1e-4

// A cost is the negative logarithm of a probability, so the costs along an order add up.
pub data Link { to: u32, cost: Int }

// A block of text. Its links lead to what may follow it, cheapest first.
pub data Node { stock: Stock, size: Size, append_factor: Polynomial, links: List<Link> = [] }

// `starts` links to every node, by how likely it is to begin a file.
pub data Seams { nodes: List<Node>, starts: List<Link> }

// Makes the seams for each pool of one list of blocks. It learns their style when it's first asked,
// since that may read all the text again, and many runs never need it.
pub type Linker { pub readonly rereader: Rereader, style: Style? = none }

pub fn Linker.new(pieces_folder: Path) -> Linker {
  Linker { rereader: Rereader.new(pieces_folder) }
}

// Links the nodes, which are thought to make up about `file_count` files. It leaves out any whose
// ends can't be read again.
pub fn Linker.link(edit self, blocks: [Block], unlinked: [Node], file_count: Size) -> Seams {
  style = @style.take() else Style.of(blocks, edit @rereader)
  var nodes = List<Node>(), excerpts = List<Excerpt>()
  for node in unlinked {
    excerpt = @rereader.excerpt_of(blocks[node.stock.block]) else continue
    excerpts.push(excerpt)
    nodes.push(node)
  }

  linked = Seams.new(nodes, excerpts, style, file_count)
  @style = style
  linked
}

// What the text of the whole backup is like.
type Style { spelling: Spelling, line_lengths: LineLengths }

// Learns spelling from an even sample, if there's more text than it needs. It holds no other text.
fn Style.of(blocks: [Block], edit rereader: Rereader) -> Style {
  text_size =
    blocks.sum(block => if block.is_text() { size_of_parts(block.summary.size) } else { 0 })

  // An odd stride takes heads and tails alike.
  stride = (text_size / max_learned_bytes + 1) | 1
  var sample = List<List<u8>>(), lines = LineCounts.new(), count = 0
  for block in blocks {
    excerpt = rereader.excerpt_of(block) else continue
    for text in excerpt.parts(block.summary.size) {
      if count % stride == 0 { sample.push(copy text) }
      lines.add(text)
      count += 1
    }
  }

  Style { spelling: Spelling.of(sample.map(text => text[..])), line_lengths: LineLengths.of(lines) }
}

// Returns the pool's blocks of text, with no links yet.
pub fn text_nodes(blocks: [Block], pool: Pool) -> List<Node> {
  pool.shelves.flat_map(shelf => {
    shelf.stock
      .filter(stock => blocks[stock.block].is_text())
      .map(stock => Node { stock, size: shelf.size, append_factor: shelf.append_factor })
  })
}

pub fn total_size(nodes: [Node]) -> Int { nodes.sum(node => node.size * node.stock.copies) }

// Returns whether the pool's text is enough for a file, whose last piece needn't be text.
pub fn has_text_for(blocks: [Block], pool: Pool, text_size: Int, file_size: Size) -> Bool {
  if file_size <= text_size { return true }
  first = pool.shelves.partition_point(shelf => shelf.size >= file_size)
  end = pool.shelves.partition_point(shelf => shelf.size >= file_size - text_size)
  pool.shelves[first..end].any(shelf => shelf.stock.any(it => not blocks[it.block].is_text()))
}

// Only files of several pieces need seams.
pub fn plausible_files(file_count: Size, node_count: Size) -> Size {
  file_count.clamp(1, node_count / 4 + 1)
}

// There is an excerpt for each node.
fn Seams.new(take nodes: List<Node>, excerpts: [Excerpt], style: Style, file_count: Size) -> Seams {
  weigher = Weigher.new(style, excerpts)
  gap = u32(nodes.size)

  // The gap between files is one more row and column, as if it were a piece with many copies.
  var rows = parallel.filled_by(nodes.size, from => {
    tail = excerpts[from].tail
    var row = weigher.weights_after(style, from, tail)
    if nodes[from].stock.copies == 1 { row.swap_remove(from) }
    var best = heaviest(row)
    best.push(Weight { to: gap, value: if tail.ends_with("\n") { 1.0 } else { 0.1 } })
    best
  })

  rows.push(weigher.weights_at_start(style))
  var copies = nodes.map(node => F64(node.stock.copies))
  copies.push(F64(plausible_files(file_count, nodes.size)))
  balance(edit rows, copies)

  for at, edit node in nodes { node.links = links_of(rows[at], gap) }
  Seams { starts: links_of(rows[gap], gap), nodes }
}

type Weight { to: u32, value: F64 }

// Returns the `max_links` heaviest, from the heaviest down. Of equal ones, the earlier come first.
fn heaviest(row: [Weight]) -> List<Weight> {
  // Only a few more than are wanted have to be sorted. A float's top bits say roughly how large it
  // is.
  var counts = [u32(0); 1 << 12]
  for weight in row { counts[magnitude(weight)] += 1 }
  var least = counts.size, count = 0
  while least > 0 and count < min(max_links, row.size) {
    least -= 1
    count += counts[least]
  }

  var best = row.filter(weight => magnitude(weight) >= least)
  best.sort_by(weight => -weight.value)
  best.truncate(max_links)
  best
}

inline fn magnitude(weight: Weight) -> Int { Int(weight.value.bits() >> 51) }

// All that's known of the pieces' heads.
type Weigher { openings: Openings, first_lines: List<Int>, near: Echoes, far: Echoes }

fn Weigher.new(style: Style, excerpts: [Excerpt]) -> Weigher {
  (heads, tails) = (excerpts.map(it => it.head[..]), excerpts.map(it => it.tail[..]))
  Weigher {
    openings: style.spelling.openings(heads),
    first_lines: heads.map(head => head.find_or_end('\n')),
    near: Echoes.of(
      heads.map(it => it.first_items(near_size)),
      tails.map(it => it.last_items(near_size)),
    ),
    far: Echoes.of(heads, tails),
  }
}

fn Weigher.weights_after(self, style: Style, from: Int, tail: [u8]) -> List<Weight> {
  last_line = tail.size - 1 - (tail.find_last('\n') else -1)
  spelled = style.spelling.likelihoods(tail, @openings)
  (near, far) = (@near.strengths(from), @far.strengths(from))
  List.filled_by(spelled.size, to => {
    value = spelled[to] * style.line_lengths.likelihood(last_line, @first_lines[to])
      * (near_weight * near[to] + far_weight * far[to]).exp()
    Weight { to: u32(to), value }
  })
}

// A file tends to begin as a line does, but it may begin with anything.
fn Weigher.weights_at_start(self, style: Style) -> List<Weight> {
  spelled = style.spelling.likelihoods("\n", @openings)
  List.filled_by(spelled.size, to => Weight { to: u32(to), value: 0.1 + spelled[to] })
}

// Each piece has just one successor and one predecessor, so a piece that suits another far better
// is a poor guess. Scaling the columns and rows in turn (Sinkhorn's method) spreads that knowledge,
// and leaves each row as probabilities.
fn balance(edit rows: [List<Weight>], copies: [F64]) {
  normalize(edit rows)
  for _ in 0..balancing_rounds {
    var demand = List.filled(rows.size, F64.smallest_normal())
    for from, row in rows {
      for weight in row { demand[weight.to] += weight.value * copies[from] }
    }

    for edit row in rows {
      for edit weight in row {
        weight.value = weight.value / demand[weight.to] * copies[weight.to]
      }
    }

    normalize(edit rows)
  }
}

fn normalize(edit rows: [List<Weight>]) {
  for edit row in rows {
    total = row.sum(weight => weight.value) + F64.smallest_normal()
    for edit weight in row { weight.value /= total }
  }
}

fn links_of(row: [Weight], gap: u32) -> List<Link> {
  row
    .filter(weight => weight.to != gap)
    .map(weight => Link { to: weight.to, cost: cost_of(weight.value) })
    .sorted_by(link => link.cost)
}

fn cost_of(probability: F64) -> Int {
  (-64.0 * (probability + least_probability).ln()).to_int() else panic("a probability is finite")
}
