// A pool's seams, laid out so that a beam can test all of a node's links at once.
import masks
import ./algebra { Polynomial }
import ./pieces { BlockId }
import ./rows
import ./seams { Link, Node, Seams, max_links }

// No link costs this much.
pub const cost_ceiling = 600

// What a beginning costs besides its counts of copies.
const base_steps_per_beginning = 16

// The uses of a beginning count the copies that it has taken of each node, in bit fields. Each
// starts so that the node's last copy sets its top bit. They're read a page at a time, and so are
// followed by a page of padding.
pub const page_size = 64

// `places` and `fans` have an item for each node, and then for some empty pieces, which stand for
// the start of a file and share its links among them.
pub type Network {
  pub readonly blocks: List<BlockId>,
  pub readonly places: List<Place>,
  pub readonly fans: List<Fan>,
  pub readonly first_uses: List<u8>,
  pub readonly uses_size: u32,
  pub readonly largest_size: Size,
  pub readonly total_size: Int,
  // What a search pays for each beginning that a beam keeps.
  pub readonly steps_per_beginning: Size,
  grade_shift: Shift,
}

type Shift = Int where 0 <= it < 64

// A node's field is in the eight bytes of the uses from `field_at`.
pub data Place {
  size: Size,
  checksum: u32,
  append_factor: Polynomial,
  field_at: u32,
  unit: u8,
  top_bit: u8,
}

// A node's links, cheapest first.
pub type Fan {
  // A grade is the top byte of a size, which is nearly always enough to say whether a piece fits.
  grades: [u8; max_links] = [0; max_links],
  // Where in its page the top bit of each link's field is, and which links are on each page.
  flag_bytes: [u8; max_links] = [0; max_links],
  flag_bits: [u8; max_links] = [0; max_links],
  first_page: u64 = 0,
  to_itself: u64 = 0,
  later_pages: List<u64>,
  // Each link's cost is in its top half, and its position in the bottom. There's one to spare.
  pub readonly links: [u64; max_links + 1] = [0; max_links + 1],
  pub readonly to: [u32; max_links] = [0; max_links],
  // Item c is the number of links that cost less than c.
  counts: [LinkCount; cost_ceiling + 1] = [0; cost_ceiling + 1],
}

type LinkCount = u8 where it <= max_links

pub fn Network.new(linked: Seams) -> Network {
  nodes = linked.nodes[..]
  uses_size = nodes.sum(node => field_width(node.stock.copies)).ceil_div(8)
  var places = List<Place>(), first_uses = List.filled(uses_size + page_size, u8(0)), bit = 0
  for node in nodes {
    width = field_width(node.stock.copies)
    start = u64((1 << (width - 1)) - node.stock.copies) << (bit % 8)
    first_uses.store_le64(bit / 8, first_uses.load_le64(bit / 8) | start)
    places.push(Place {
      size: node.size,
      checksum: node.stock.checksum,
      append_factor: node.append_factor,
      field_at: u32(bit / 8),
      unit: u8(1) << (bit % 8),
      top_bit: u8(bit % 8 + width - 1),
    })

    bit += width
  }

  largest_size = nodes.map(node => node.size).max() else 0
  var network = Network {
    blocks: nodes.map(node => node.stock.block),
    places,
    fans: [],
    first_uses,
    uses_size: u32(uses_size),
    largest_size,
    total_size: seams.total_size(nodes),
    steps_per_beginning: price_of_beginning(nodes),
    grade_shift: max(largest_size.bit_width() - 8, 0),
  }

  for node in nodes { network.add_fan(node.links) }
  for links in linked.starts.chunks(max_links) {
    network.places.push(Place {
      size: 0,
      checksum: 0,
      append_factor: algebra.one,
      field_at: 0,
      unit: 0,
      top_bit: 0,
    })

    network.add_fan(links)
  }

  network
}

fn field_width(copies: Size) -> Int { (copies - 1).bit_width() + 1 }

// A beginning also costs a step for each word that its counts take in src/plain/guided.tests. This
// file lays them out differently, but charging for its own layout would move the point where a
// search runs out of work, and a speedup mustn't change a verdict.
fn price_of_beginning(nodes: [Node]) -> Size {
  base_steps_per_beginning + words_to_count(nodes.map(node => node.stock.copies))
}

// Returns how many words these numbers take, if none may straddle two.
fn words_to_count(numbers: [Size]) -> Size {
  var bit = 0
  for number in numbers {
    if bit % 64 + number.bit_width() > 64 { bit = bit.round_up(64) }
    bit += number.bit_width()
  }

  bit.ceil_div(64)
}

fn Network.add_fan(edit self, links: [Link]) {
  var fan = Fan { later_pages: List.filled(Int(@uses_size).ceil_div(page_size) - 1, u64(0)) }
  for k, link in links {
    place = @places[link.to]
    flag_at = Int(place.field_at) + Int(place.top_bit) / 8
    fan.grades[k] = u8(place.size >> @grade_shift)
    fan.flag_bytes[k] = u8(flag_at % page_size)
    fan.flag_bits[k] = u8(1) << (Int(place.top_bit) % 8)
    edit page = if flag_at < page_size {
      fan.first_page
    } else {
      fan.later_pages[flag_at / page_size - 1]
    }

    page |= u64(1) << k
    fan.links[k] = (u64(link.cost) << 32) | u64(k)
    fan.to[k] = link.to
    if link.to == @fans.size { fan.to_itself = u64(1) << k }
    fan.counts[link.cost + 1] += 1
  }

  for cost in 1..=cost_ceiling { fan.counts[cost] += fan.counts[cost - 1] }
  @fans.push(fan)
}

pub inline fn Fan.count_cheaper_than(self, cost: Int) -> Int {
  require cost >= 0

  @counts[min(cost, cost_ceiling)]
}

inline fn Fan.unflagged(self, page: [u8]) -> u64 {
  var bytes = [u8(0); page_size], flags = [u8(0); max_links]
  for k in 0..page_size { bytes[k] = page[k] }
  for k in 0..max_links { flags[k] = bytes[Int(@flag_bytes[k] & 63)] & @flag_bits[k] }
  masks.bitmask_x64(k => flags[k] == 0)
}

// Returns the node's links that lead to a piece that's shorter than `room`, and that has a copy
// left. `uses` doesn't count the node itself yet.
pub inline fn Network.open_links(self, node: u32, room: Size, uses: [u8]) -> u64 {
  fan = @fans[node]
  var open = fan.first_page & fan.unflagged(uses[..page_size])
  for before, links in fan.later_pages {
    open |= links & fan.unflagged(uses[(before + 1) * page_size..][..page_size])
  }

  grade = u8(min(room >> @grade_shift, 255))
  doubtful = open & masks.bitmask_x64(k => fan.grades[k] == grade)
  open &= masks.bitmask_x64(k => fan.grades[k] <= grade)
  if doubtful | fan.to_itself == 0 { open } else { open & ~@shut_links(node, doubtful, room, uses) }
}

// Returns the doubtful links whose pieces are too long, and the link back to the node if that has
// no copy left.
fn Network.shut_links(self, node: u32, doubtful: u64, room: Int, uses: [u8]) -> u64 {
  fan = @fans[node]
  own = @places[node]
  is_last_copy = ((uses.load_le64(own.field_at) +% u64(own.unit)) >> own.top_bit) & 1 == 1
  var shut = if is_last_copy { fan.to_itself } else { 0 }
  for k in rows.each_lane(doubtful) { shut |= u64(@places[fan.to[k]].size >= room) << k }
  shut
}

// Makes `uses` count what `before` does, and this node too. It may overwrite what follows them.
pub inline fn Network.add_use(self, place: Place, before: [u8], edit uses: [u8]) {
  field = before.load_le64(place.field_at)
  for at in 0..Int(@uses_size) by page_size {
    from = before[at..][..page_size]
    edit to = uses[at..][..page_size]
    for k in 0..page_size { to[k] = from[k] }
  }

  uses.store_le64(place.field_at, field + u64(place.unit))
}
