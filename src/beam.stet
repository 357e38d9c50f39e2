// One level of a beam: the cheapest beginnings that have a given number of pieces.
import masks
import ./network { Network, cost_ceiling, page_size }
import ./pieces { BlockId }
import ./pool { Pool, Shelf }
import ./rows { Row, each_lane, lanes }
import ./seams { max_links }

// A beginning is a stem and one more node. Only the beginnings that go on to the next level become
// stems, so the rest never need a checksum or uses of their own.
type Beginning { size: Size = 0, stem: u32 = 0, node: u32 = 0 }

// The stem and the node that a stem was made from.
pub type Origin { stem: u32, node: u32 }

// The beginnings are sorted by cost, which counts from the cheapest's. Item c of `ends` is how many
// cost c or less. `checksums` and `uses` are about their stems. The lists are kept from one level
// to the next, so they may be longer than what's in them.
pub type Level {
  pub readonly width: Size = 0,
  beginnings: List<Beginning> = [],
  ends: List<u32> = [],
  checksums: List<u32> = [],
  uses: List<u8> = [],
  pub readonly longest: Size = 0,
  is_first: Bool = false,
}

pub fn Level.new() -> Level { Level {} }

pub fn Level.first(network: Network) -> Level {
  nodes = network.blocks.size
  width = network.fans.size - nodes
  Level {
    width,
    beginnings: List.filled_by(width, i => Beginning { node: u32(nodes + i) }),
    ends: [u32(width)],
    checksums: [0],
    uses: network.first_uses,
    is_first: true,
  }
}

fn Level.cost_of(self, beginning: Int) -> Int { @ends.partition_point(end => end <= beginning) }

// `history` has the origins of each level after the first, up to this one.
pub fn Level.order_of(self, network: Network, at: Int, history: [List<Origin>]) -> List<BlockId> {
  var order = List<BlockId>()
  var origin = Origin { stem: @beginnings[at].stem, node: @beginnings[at].node }
  for origins in reverse history {
    order.push(network.blocks[origin.node])
    origin = origins[origin.stem]
  }

  order.reverse()
  order
}

// A beginning that a piece of this shelf would finish, if it had this checksum. `orders` counts the
// orders that the level had tested by then, with this shelf's.
pub data Finish { beginning: Int, shelf: Int, checksum: u32, orders: Size }

const stretch_size = 128
type Stretch = [u64; stretch_size]

// The last piece needs no guess, since the size and checksum that it must have are known. Returns
// the finishes that the pool has a piece for, and how many orders were tested in all.
pub simd fn Level.finishes(
  self,
  network: Network,
  pool: Pool,
  size: Size,
  checksum: u32,
) -> (List<Finish>, Size) {
  var finishes = List<Finish>(), orders = 0
  if size - @longest > pool.largest_size() { return (finishes, 0) }

  beginnings = @beginnings[..if @is_first { min(@width, 1) } else { @width }]
  var likely = [u32(0); stretch_size], row = FinishRow {}
  for start in 0..beginnings.size by stretch_size {
    var count = 0
    for at in start..min(start + stretch_size, beginnings.size) {
      likely[count] = u32(at)
      count += Int(pool.may_have_shelf(size - beginnings[at].size))
    }

    for at in likely[..count] {
      beginning = beginnings[at]
      shelf = pool.find_shelf(size - beginning.size) else continue
      place = network.places[beginning.node]
      orders += pool.shelves[shelf].stock.size
      k = row.count
      (row.beginnings[k], row.shelves[k], row.orders[k]) = (at, u32(shelf), orders)
      (row.stems[k], row.nodes[k]) = (@checksums[beginning.stem], place.checksum)
      (row.node_factors[k], row.last_factors[k]) =
        (place.append_factor, pool.shelves[shelf].append_factor)
      row.count += 1
      if row.count == lanes { row.flush(pool, checksum, edit finishes) }
    }
  }

  if row.count > 0 { row.flush(pool, checksum, edit finishes) }
  (finishes, orders)
}

// Beginnings that are waiting to have their checksums worked out together.
type FinishRow {
  count: Int = 0,
  beginnings: Row = [0; lanes],
  shelves: Row = [0; lanes],
  orders: [Int; lanes] = [0; lanes],
  stems: Row = [0; lanes],
  nodes: Row = [0; lanes],
  node_factors: Row = [0; lanes],
  last_factors: Row = [0; lanes],
}

simd fn FinishRow.flush(edit self, pool: Pool, checksum: u32, edit finishes: List<Finish>) {
  own = rows.join(@stems, @nodes, @node_factors)
  needed = rows.join(own, [checksum; lanes], @last_factors)
  for k in each_lane(pool.checksums.passing(needed) & rows.first_lanes(@count)) {
    if pool.shelves[@shelves[k]].with_checksum(needed[k]).is_empty() { continue }
    finishes.push(Finish {
      beginning: @beginnings[k],
      shelf: @shelves[k],
      checksum: needed[k],
      orders: @orders[k],
    })
  }

  @count = 0
}

// A beginning and a link to add to it. Its top half is their cost, and its bottom half is the
// position of the link among all those of the level's beginnings.
type Proposal = u64

inline fn cost_of(proposal: Proposal) -> u32 { u32(proposal >> 32) }
inline fn parent_of(proposal: Proposal) -> Int { Int(u32.wrap(proposal)) / max_links }
inline fn link_of(proposal: Proposal) -> Int { Int(proposal % max_links) }

// Makes each level from the one before, in buffers that it keeps. `open` has a stretch's open
// links. `places` has an item for each cost, which first counts the proposals that have it, and
// then says where the next one belongs.
pub type Grower {
  open: Stretch = [0; stretch_size],
  proposals: List<Proposal> = [],
  places: List<u32> = [],
  origins: List<Origin> = [],
  stem_count: Size = 0,
}

// How far a level's proposals have got.
type Cursor {
  parent: Size = 0,
  stretch_end: Size = 0,
  proposals: Size = 0,
  links_tried: Size = 0,
  too_costly: Int,
}

fn Cursor.is_at_end(self, level: Level) -> Bool {
  @parent == level.width or level.cost_of(@parent) >= @too_costly
}

pub fn Grower.new() -> Grower { Grower {} }

// Returns the origins of the stems of the last level that it made.
pub fn Grower.last_origins(self) -> List<Origin> { copy @origins[..@stem_count] }

// Makes `next` the cheapest `width` ways to extend the level that are shorter than `size`. Of equal
// costs, the earlier parent and then the earlier link comes first. Returns how many links it tried.
//
// Once it has twice the width of proposals, and again after each further width, it stops trying
// links that can't beat the cheapest so far.
pub fn Grower.grow(
  edit self,
  network: Network,
  level: Level,
  size: Size,
  width: Size,
  edit next: Level,
) -> Size {
  @places.clear()
  @places.grow_to(level.ends.size + cost_ceiling, 0)
  var cursor = Cursor { too_costly: @places.size }, counted = 0, review_at = 2 * width
  loop {
    @proposals.grow_to(min(review_at, level.width * max_links) + 2 * max_links, 0)
    while cursor.proposals < review_at and not cursor.is_at_end(level) {
      if cursor.parent == cursor.stretch_end {
        cursor.stretch_end = min(cursor.parent + stretch_size, level.width)
        level.find_open_links(network, size, cursor.parent, cursor.stretch_end, edit @open)
      }

      cursor = propose(network, level, @open, cursor, review_at, edit @proposals)
    }

    end = min(cursor.proposals, review_at)
    count_costs(@proposals[counted..end], edit @places)
    if end < review_at { break }
    @lower_ceiling(network, level, edit cursor, review_at, @dearest_of(width))
    (counted, review_at) = (review_at, review_at + width)
  }

  (next.width, next.is_first) = (min(cursor.proposals, width), false)
  next.beginnings.grow_to(next.width, Beginning {})
  @origins.grow_to(min(next.width, level.width), Origin { stem: 0, node: 0 })
  dearest = @place_cheapest(next.width)
  @stem_count =
    next.arrange(network, level, @proposals, cursor.proposals, dearest, edit @places, edit @origins)
  next.fill_in_stems(network, level, @origins[..@stem_count])
  cursor.links_tried
}

// A short loop of its own lets the cache misses overlap.
simd fn Level.find_open_links(
  self,
  network: Network,
  size: Size,
  from: Size,
  to: Size,
  edit open: Stretch,
) {
  (uses, uses_size) = (@uses[..], Int(network.uses_size))
  for at, beginning in @beginnings[from..to] {
    own_uses = uses[Int(beginning.stem) * uses_size..]
    open[at] = network.open_links(beginning.node, size - beginning.size, own_uses)
  }
}

// Goes on from the cursor, a whole parent at a time, until it has `enough` proposals or its stretch
// ends.
fn propose(
  network: Network,
  level: Level,
  all_open: Stretch,
  from: Cursor,
  enough: Size,
  edit proposals: [Proposal],
) -> Cursor {
  (fans, too_costly) = (network.fans[..], from.too_costly)
  beginnings = level.beginnings[..from.stretch_end]
  var parent: Int = from.parent, count: Int = from.proposals, links_tried: Int = from.links_tried
  var cost = level.cost_of(parent)
  while parent < beginnings.size and count < enough {
    while level.ends[cost] <= parent { cost += 1 }
    if cost >= too_costly { break }
    fan = fans[beginnings[parent].node]
    tried = fan.count_cheaper_than(too_costly - cost)
    links_tried += tried
    var open = all_open[parent % stretch_size] & low_bits[tried]

    // Most have a few open links. Writing some whether or not they're there saves a branch.
    first = (u64(u32(cost)) << 32) | u64(parent * max_links)
    edit room = proposals[count..][..max_links]
    count += open.count_ones()
    for at in 0..max_links by 4 {
      for i in 0..4 {
        room[at + i] = first + fan.links[open.trailing_zeros()]
        open &= open -% 1
      }

      if open == 0 { break }
    }

    parent += 1
  }

  Cursor { ..from, parent, proposals: count, links_tried }
}

// Item n has the lowest n bits.
const low_bits: [u64; max_links + 1] = low_bit_masks()

fn low_bit_masks() -> [u64; max_links + 1] {
  var all = [u64(0); max_links + 1]
  for count in 1..=max_links { all[count] = u64.max_value() >> (max_links - count) }
  all
}

fn count_costs(proposals: [Proposal], edit counts: [u32]) {
  for proposal in proposals { counts[cost_of(proposal)] += 1 }
}

// Returns the cost of the dearest of the cheapest `count` proposals.
fn Grower.dearest_of(self, count: Size) -> Int {
  var cost = 0, total = Int(@places[0])
  while total < count {
    cost += 1
    total += @places[cost]
  }

  cost
}

// Takes back what the last parent tried after the first `kept` proposals, if that's now too costly.
fn Grower.lower_ceiling(
  self,
  network: Network,
  level: Level,
  edit cursor: Cursor,
  kept: Size,
  too_costly: Int,
) {
  cost = level.cost_of(cursor.parent - 1)
  fan = network.fans[level.beginnings[cursor.parent - 1].node]
  done = link_of(@proposals[kept - 1]) + 1
  tried_before = max(done, fan.count_cheaper_than(max(cursor.too_costly - cost, 0)))
  tried_now = max(done, fan.count_cheaper_than(max(too_costly - cost, 0)))
  cursor.links_tried -= tried_before - tried_now
  cursor.proposals = kept + @proposals[kept..cursor.proposals].count(it => cost_of(it) < too_costly)
  cursor.too_costly = too_costly
}

// Turns the counts into places, as far as this many proposals need. Returns the dearest one's cost.
fn Grower.place_cheapest(edit self, count: Size) -> u32 {
  var total: u32 = 0
  for cost, edit place in @places {
    total += replace(edit place, total)
    if total >= count { return u32(cost) }
  }

  panic("there are that many")
}

// Sorts the cheapest proposals into beginnings. They come in order of their parents, each of which
// becomes a stem. Returns how many stems there are.
simd fn Level.arrange(
  edit self,
  network: Network,
  before: Level,
  proposals: [Proposal],
  count: Size,
  dearest: u32,
  edit places: [u32],
  edit origins: [Origin],
) -> Size {
  cheapest = places[..=dearest].partition_point(place => place == 0) - 1
  (parents, fans, pieces) = (before.beginnings[..], network.fans[..], network.places[..])
  edit beginnings = @beginnings[..@width]
  var stem = -1, last_parent = -1, longest: Size = 0
  for start in 0..count by 64 {
    stretch = proposals[start..][..64]
    var cheap =
      masks.bitmask_x64(k => cost_of(stretch[k]) <= dearest) & low_bits[min(count - start, 64)]
    while cheap != 0 {
      proposal = stretch[cheap.trailing_zeros()]
      cheap &= cheap - 1
      at = places[cost_of(proposal)]
      if at >= beginnings.size { continue }
      places[cost_of(proposal)] = at + 1

      parent = parents[parent_of(proposal)]
      stem += Int(parent_of(proposal) != last_parent)
      last_parent = parent_of(proposal)
      origins[stem] = Origin { stem: parent.stem, node: parent.node }

      node = fans[parent.node].to[link_of(proposal)]
      size = parent.size + pieces[node].size
      longest = max(longest, size)
      beginnings[at] = Beginning { size, stem: u32(stem), node }
    }
  }

  (@ends, @longest) = (copy places[cheapest..=dearest], longest)
  stem + 1
}

simd fn Level.fill_in_stems(edit self, network: Network, before: Level, origins: [Origin]) {
  uses_size = Int(network.uses_size)
  @uses.grow_to(origins.size * uses_size + page_size, 0)
  @checksums.grow_to(origins.size + lanes, 0)
  edit uses = @uses[..]
  var stems = [u32(0); lanes], nodes = [u32(0); lanes], factors = [u32(0); lanes]
  for start in 0..origins.size by lanes {
    for k, origin in origins[start..min(start + lanes, origins.size)] {
      place = network.places[origin.node]
      network.add_use(
        place,
        before.uses[Int(origin.stem) * uses_size..],
        edit uses[(start + k) * uses_size..],
      )
      (stems[k], nodes[k], factors[k]) =
        (before.checksums[origin.stem], place.checksum, place.append_factor)
    }

    @checksums[start..][..lanes].copy_from(rows.join(stems, nodes, factors))
  }
}
