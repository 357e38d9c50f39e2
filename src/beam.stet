// One level of a beam: the cheapest beginnings that have a given number of pieces.
import hint
import masks
import ./algebra { Polynomial }
import ./pieces { BlockId }
import ./pool { Pool, Shelf }
import ./seams { Link, Node, Seams, max_links }

// No link costs this much.
const cost_ceiling = 600

// The seams, laid out for a beam. `places` and `fans` have an item for each node, and then for some
// empty pieces, which stand for the start of a file and share its links among them.
pub type Network {
  blocks: List<BlockId>,
  places: List<Place>,
  fans: List<Fan>,
  grade_shift: Int,
  pub readonly words: Size,
  pub readonly largest_size: Size,
  pub readonly total_size: Int,
}

type Place { size: Int, checksum: u32, append_factor: Polynomial, field: Field }

// Each stem counts the copies that it has used of each node, in bit fields packed into words.
type Field { word: Int = 0, unit: u64 = 0, mask: u64 = 0, full: u64 = 0 }

// A node's links, cheapest first. A grade is the top byte of a size, which is enough to rule out
// most pieces that are too large. `to_itself` has the bit of the link back to the node, if any.
type Fan {
  costs: [u16; max_links] = [cost_ceiling; max_links],
  grades: [u8; max_links] = [0; max_links],
  to: [u32; max_links] = [0; max_links],
  to_itself: u64 = 0,
}

pub fn Network.new(linked: Seams) -> Network {
  nodes = linked.nodes[..]
  largest_size = nodes.map(node => node.size).max() else 0
  grade_shift = max(largest_size.bit_width() - 8, 0)

  var places = List<Place>(), fans = List<Fan>(), bit = 0
  for at, node in nodes {
    width = node.stock.copies.bit_width()
    if bit % 64 + width > 64 { bit = bit.round_up(64) }
    unit = u64(1) << (bit % 64)
    mask = ((u64(1) << width) - 1) * unit
    field = Field { word: bit / 64, unit, mask, full: u64(node.stock.copies) * unit }
    bit += width

    checksum = node.stock.checksum
    places.push(Place { size: node.size, checksum, append_factor: node.append_factor, field })
    fans.push(Fan.new(nodes, at, node.links, grade_shift))
  }

  for links in linked.starts.chunks(max_links) {
    places.push(Place { size: 0, checksum: 0, append_factor: algebra.one, field: Field {} })
    fans.push(Fan.new(nodes, fans.size, links, grade_shift))
  }

  Network {
    blocks: nodes.map(node => node.stock.block),
    places,
    fans,
    grade_shift,
    words: bit.ceil_div(64),
    largest_size,
    total_size: seams.total_size(nodes),
  }
}

fn Fan.new(nodes: [Node], from: Int, links: [Link], grade_shift: Int) -> Fan {
  require links.all(link => link.cost < cost_ceiling)

  var fan = Fan {}
  for k, link in links {
    fan.costs[k] = u16(link.cost)
    fan.grades[k] = u8(nodes[link.to].size >> grade_shift)
    fan.to[k] = link.to
    if link.to == from { fan.to_itself = u64(1) << k }
  }

  fan
}

// Returns the links that cost less than this.
inline fn Fan.cheaper_than(self, cost: Int) -> u64 {
  limit = u16(cost.clamp(0, cost_ceiling))
  masks.bitmask_x64(k => @costs[k] < limit)
}

pub fn Network.node_count(self) -> Size { @blocks.size }

// A beginning is a stem and one more node. Only the beginnings that go on to the next level become
// stems, so the rest never need a checksum or counts of their own. A level's first cost is 0.
type Beginning { size: Int = 0, cost: u32 = 0, stem: u32 = 0, node: u32 = 0 }

// The stem and the node that a stem was made from.
pub type Origin { stem: u32, node: u32 }

// The beginnings are sorted by cost. `origins`, `checksums` and `uses` are about their stems.
pub type Level {
  beginnings: List<Beginning> = [],
  pub readonly origins: List<Origin> = [],
  checksums: List<u32> = [],
  uses: List<u64> = [],
  pub readonly longest: Int = 0,
  is_first: Bool = false,
}

pub fn Level.new() -> Level { Level {} }

pub fn Level.first(network: Network) -> Level {
  nodes = network.blocks.size
  Level {
    beginnings: List.filled_by(network.fans.size - nodes, i => Beginning { node: u32(nodes + i) }),
    checksums: [0],
    uses: List.filled(network.words, u64(0)),
    is_first: true,
  }
}

pub fn Level.width(self) -> Size { @beginnings.size }

// Visits each beginning that one piece of the pool would bring to this size, with that piece's
// shelf and the checksum that it must have.
pub inline fn Level.each_finish<E>(
  self,
  network: Network,
  pool: Pool,
  size: Size,
  checksum: u32,
  visit: fn(Int, Shelf, u32) fails E,
) {
  if size - @longest > pool.largest_size() { return }
  for at, beginning in if @is_first { @beginnings.first_items(1) } else { @beginnings[..] } {
    shelf = pool.shelves[pool.find_shelf(size - beginning.size) else continue]
    place = network.places[beginning.node]
    own = algebra.join(@checksums[beginning.stem], place.checksum, place.append_factor)
    visit(at, shelf, algebra.join(own, checksum, shelf.append_factor))
  }
}

// `history` has the origins of each level after the first, up to this one.
pub fn Level.order_of(self, network: Network, at: Int, history: [List<Origin>]) -> List<BlockId> {
  var order = List<BlockId>()
  var origin = Origin { stem: @beginnings[at].stem, node: @beginnings[at].node }
  for origins in reverse history {
    order.push(network.blocks[origin.node])
    origin = origins[origin.stem]
  }

  order.reverse()
  order
}

// A beginning, and a node to add to it.
type Proposal { parent: u32 = 0, node: u32 = 0, cost: u32 = 0 }

// Makes each level from the one before, in buffers that it keeps. `places` has an item for each
// cost, which says where the next proposal with that cost belongs among the others.
pub type Grower { proposals: List<Proposal> = [], places: List<u32> = [] }

pub fn Grower.new() -> Grower { Grower {} }

// Makes `next` the cheapest `width` ways to extend the level that are shorter than `size`. Of equal
// costs, the earlier parent and then the earlier link comes first. Returns how many links it tried.
pub fn Grower.grow(
  edit self,
  network: Network,
  level: Level,
  size: Size,
  width: Size,
  edit next: Level,
) -> Size {
  @proposals.grow_to(min(2 * width, level.width() * max_links + 1), Proposal {})
  @places.clear()
  @places.grow_to(Int(level.beginnings.last()?.cost else 0) + cost_ceiling, 0)

  (count, links) = propose(network, level, size, width, edit @proposals, edit @places)
  if count > width {
    _ = keep_cheapest(edit @proposals[..count], edit @places, width)
  }

  next.arrange(network, level, @proposals[..min(count, width)], edit @places)
  next.fill_in_stems(network, level)
  links
}

// Whenever it has twice the width, it keeps the cheaper half, and tries no more links that cost as
// much as those. Returns how many proposals it's left with, and how many links it tried.
simd fn propose(
  network: Network,
  level: Level,
  size: Size,
  width: Size,
  edit proposals: [Proposal],
  edit places: [u32],
) -> (Size, Size) {
  var count = 0, links = 0, too_costly = places.size
  for parent, beginning in level.beginnings {
    if beginning.cost >= too_costly { break }
    fan = network.fans[beginning.node]
    remaining = size - beginning.size
    grade = u8(min(remaining >> network.grade_shift, 255))
    var tried = fan.cheaper_than(too_costly - beginning.cost)
    var left = tried & masks.bitmask_x64(k => fan.grades[k] <= grade)

    uses = level.uses[Int(beginning.stem) * network.words..]
    if fan.to_itself != 0 {
      own = network.places[beginning.node].field
      if (uses[own.word] + own.unit) & own.mask == own.full { left &= ~fan.to_itself }
    }

    while left != 0 {
      k = left.trailing_zeros()
      left &= left - 1
      place = network.places[fan.to[k]]
      cost = beginning.cost + u32(fan.costs[k])
      proposals[count] = Proposal { parent: u32(parent), node: fan.to[k], cost }
      is_spare = uses[place.field.word] & place.field.mask != place.field.full
      count += Int(is_spare & (place.size < remaining))
      if count == 2 * width {
        too_costly = keep_cheapest(edit proposals[..count], edit places, width)
        count = width
        tried = fan.cheaper_than(too_costly - beginning.cost) | (u64.max_value() >> (63 - k))
        left &= tried
      }
    }

    links += tried.count_ones()
  }

  (count, links)
}

// Moves the cheapest `width` to the front, in the order that they had. Returns the dearest's cost.
fn keep_cheapest(edit proposals: [Proposal], edit counts: [u32], width: Size) -> Int {
  hint.no_inline()
  count_costs(proposals, edit counts)
  var dearest = 0, ties: Int = width
  while ties > counts[dearest] {
    ties -= counts[dearest]
    dearest += 1
  }

  var kept = 0
  for at in 0..proposals.size {
    proposal = proposals[at]
    proposals[kept] = proposal
    ties -= Int(proposal.cost == dearest)
    kept += Int(proposal.cost < dearest + Int(ties >= 0))
  }

  dearest
}

inline fn count_costs(proposals: [Proposal], edit counts: [u32]) {
  counts.fill(0)
  for proposal in proposals { counts[proposal.cost] += 1 }
}

// Sorts the proposals into beginnings by counting. They come in order of their parents, each of
// which becomes a stem. For now an origin's `stem` is that parent's position.
fn Level.arrange(
  edit self,
  network: Network,
  before: Level,
  proposals: [Proposal],
  edit places: [u32],
) {
  count_costs(proposals, edit places)
  cheapest = u32(places.find_where(count => count > 0) else 0)
  var total: u32 = 0
  for edit place in places[cheapest..] {
    if total == proposals.size { break }
    total += replace(edit place, total)
  }

  @beginnings.truncate(proposals.size)
  @beginnings.grow_to(proposals.size, Beginning {})
  @origins.grow_to(proposals.size, Origin { stem: 0, node: 0 })
  edit beginnings = @beginnings[..]
  edit origins = @origins[..]
  var stem = -1, last_parent = -1, longest = 0
  for proposal in proposals {
    parent = before.beginnings[proposal.parent]
    stem += Int(proposal.parent != last_parent)
    last_parent = proposal.parent
    origins[stem] = Origin { stem: parent.stem, node: parent.node }

    size = parent.size + network.places[proposal.node].size
    longest = max(longest, size)
    at = places[proposal.cost]
    places[proposal.cost] = at + 1
    beginnings[at] = Beginning {
      size,
      cost: proposal.cost - cheapest,
      stem: u32(stem),
      node: proposal.node,
    }
  }

  @origins.truncate(stem + 1)
  (@longest, @is_first) = (longest, false)
}

simd fn Level.fill_in_stems(edit self, network: Network, before: Level) {
  words = network.words
  @uses.grow_to(@origins.size * words, 0)
  @checksums.grow_to(@origins.size, 0)
  for stem, origin in @origins {
    place = network.places[origin.node]
    edit uses = @uses[stem * words..][..words]
    inherited = before.uses[Int(origin.stem) * words..][..words]
    for word in 0..words { uses[word] = inherited[word] }
    uses[place.field.word] += place.field.unit
    @checksums[stem] =
      algebra.join(before.checksums[origin.stem], place.checksum, place.append_factor)
  }
}
