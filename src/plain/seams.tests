// Weighs every pair of a pool's text pieces, and keeps the likeliest successors of each.
import parallel
import ./clues { Echoes, LineLengths, Opening, Spelling }
import /src/excerpt { Excerpt }
import /src/pieces { Block }
import /src/seams { Link, Node, Seams, text_nodes, total_size }

const max_links = 64
const max_learned_bytes = 2_000_000
const balancing_rounds = 30

// Echoes right at the seam count twice. These weights did best on prose, code and ledgers.
const near_size = 256
const near_weight = 0.4
const far_weight = 0.6

// The clues are sometimes confidently wrong, so no link counts as less likely than this.
const least_probability = 1e-4

// What the text of the whole backup is like.
pub type Style { spelling: Spelling, line_lengths: LineLengths }

// Learns from an even sample, if there's more text than it needs.
pub fn Style.of(blocks: [Block]) -> Style {
  var texts = List<[u8]>()
  for block in blocks {
    if block.ends is :kept(excerpt) { texts.extend(excerpt.parts(block.summary.size)) }
  }

  // An odd stride takes heads and tails alike.
  stride = (texts.sum(text => text.size) / max_learned_bytes + 1) | 1
  var spelling = Spelling.new()
  for at in 0..texts.size by stride { spelling.learn(texts[at]) }
  Style { spelling, line_lengths: LineLengths.of(texts) }
}

// Links the nodes, which are thought to make up about `file_count` files.
pub fn link(blocks: [Block], take nodes: List<Node>, style: Style, file_count: Size) -> Seams {
  excerpts = nodes.map(node => {
    :kept(excerpt) = blocks[node.stock.block].ends else panic("it's given every excerpt")
    excerpt
  })

  weigher = Weigher.new(style, excerpts)
  gap = u32(nodes.size)

  // The gap between files is one more row and column, as if it were a piece with many copies.
  var rows = parallel.filled_by(nodes.size, from => {
    tail = excerpts[from].tail
    var row = weigher.weights_after(style, tail)
    if nodes[from].stock.copies == 1 { row.swap_remove(from) }
    row.sort_by(weight => -weight.value)

    var best = copy row.first_items(max_links)
    best.push(Weight { to: gap, value: if tail.ends_with("\n") { 1.0 } else { 0.1 } })
    best
  })

  rows.push(weigher.weights_at_start(style))
  var copies = nodes.map(node => F64(node.stock.copies))
  copies.push(F64(file_count.clamp(1, nodes.size / 4 + 1)))
  balance(edit rows, copies)

  for at, edit node in nodes { node.links = links_of(rows[at], gap) }
  Seams { starts: links_of(rows[gap], gap), nodes }
}

type Weight { to: u32, value: F64 }

// All that's known of the pieces' heads.
type Weigher { openings: List<Opening>, first_lines: List<Int>, near: Echoes, far: Echoes }

fn Weigher.new(style: Style, excerpts: [Excerpt]) -> Weigher {
  Weigher {
    openings: excerpts.map(it => style.spelling.opening(it.head)),
    first_lines: excerpts.map(it => it.head.find_or_end('\n')),
    near: Echoes.of(
      excerpts.map(it => it.head.first_items(near_size)),
      excerpts.map(it => it.tail.last_items(near_size)),
    ),
    far: Echoes.of(excerpts.map(it => it.head[..]), excerpts.map(it => it.tail[..])),
  }
}

fn Weigher.weights_after(self, style: Style, tail: [u8]) -> List<Weight> {
  last_line = tail.size - 1 - (tail.find_last('\n') else -1)
  near = @near.strengths(tail.last_items(near_size))
  far = @far.strengths(tail)
  List.filled_by(@openings.size, to => {
    value = style.spelling.likelihood(tail, @openings[to])
      * style.line_lengths.likelihood(last_line, @first_lines[to])
      * (near_weight * near[to] + far_weight * far[to]).exp()
    Weight { to: u32(to), value }
  })
}

// A file tends to begin as a line does, but it may begin with anything.
fn Weigher.weights_at_start(self, style: Style) -> List<Weight> {
  List.filled_by(@openings.size, to => {
    Weight { to: u32(to), value: 0.1 + style.spelling.likelihood("\n", @openings[to]) }
  })
}

// Each piece has just one successor and one predecessor, so a piece that suits another far better
// is a poor guess. Scaling the columns and rows in turn (Sinkhorn's method) spreads that knowledge,
// and leaves each row as probabilities.
fn balance(edit rows: [List<Weight>], copies: [F64]) {
  normalize(edit rows)
  for _ in 0..balancing_rounds {
    var demand = List.filled(rows.size, F64.smallest_normal())
    for from, row in rows {
      for weight in row { demand[weight.to] += weight.value * copies[from] }
    }

    for edit row in rows {
      for edit weight in row {
        weight.value = weight.value / demand[weight.to] * copies[weight.to]
      }
    }

    normalize(edit rows)
  }
}

fn normalize(edit rows: [List<Weight>]) {
  for edit row in rows {
    total = row.sum(weight => weight.value) + F64.smallest_normal()
    for edit weight in row { weight.value /= total }
  }
}

fn links_of(row: [Weight], gap: u32) -> List<Link> {
  row
    .filter(weight => weight.to != gap)
    .map(weight => Link { to: weight.to, cost: cost_of(weight.value) })
    .sorted_by(link => link.cost)
}

fn cost_of(probability: F64) -> Int {
  (-64.0 * (probability + least_probability).ln()).to_int() else panic("a probability is finite")
}
