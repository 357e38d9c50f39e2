// Why a table of endings misses none of a group's orders.
part of endings

proof fn start_is_allowed(menu: Menu, path: [u32], size: Int) {
  require menu.allows(path), 0 <= size <= path.size
  claim menu.allows(path[..size])
}

// A block's position among a walk's choices, which is the same in both directions.
spec fn choice_of(pool: Pool, group: [Share], id: BlockId) -> u32 {
  u32.wrap(offset_of(pool, group, share_of(pool, group, id)) + pool.item_of(id))
}

proof fn block_has_a_choice(
  menu: Menu,
  pool: Pool,
  group: [Share],
  direction: Direction,
  id: BlockId,
) {
  spec at = choice_of(pool, group, id)

  require menu.is_for(pool, group, direction), pool.has(id), share_of(pool, group, id) >= 0

  claim at < menu.choices.size
    and menu.choices[at].block == id
    and menu.choices[at].copies_left == pool.stock_of(id).copies
  claim menu.quota_of(at) == share_of(pool, group, id)
  claim menu.quotas.get(menu.quota_of(at))?.left == group[share_of(pool, group, id)].count
  claim every checksum: u32 {
    menu.stepped(checksum, at) == pool.stepped(direction, checksum, id)
  }

  share = share_of(pool, group, id)
  prove menu.has_share(pool, group, direction, share)
}

spec fn path_for(pool: Pool, group: [Share], order: [BlockId]) -> [u32] {
  order.map(id => choice_of(pool, group, id))
}

spec fn Menu.blocks_on(self, path: [u32]) -> [BlockId] {
  path.map(at => @choices.get(at)?.block else 0)
}

proof fn path_follows_order(
  menu: Menu,
  pool: Pool,
  group: [Share],
  direction: Direction,
  start: u32,
  order: [BlockId],
) {
  require menu.is_for(pool, group, direction),
    every id in order { pool.has(id) and share_of(pool, group, id) >= 0 }
  claim menu.after(start, path_for(pool, group, order)) == pool.after(direction, start, order)

  if order.last() is some(id) {
    path_follows_order(menu, pool, group, direction, start, order[..order.size - 1])
    block_has_a_choice(menu, pool, group, direction, id)
  }
}

proof fn order_is_allowed(
  menu: Menu,
  pool: Pool,
  group: [Share],
  direction: Direction,
  order: [BlockId],
) {
  spec path = path_for(pool, group, order)

  require menu.is_for(pool, group, direction), groups.can_draw(pool, group, order)

  claim menu.allows(path) and menu.blocks_on(path) == order

  prove every id in order {
    at = choice_of(pool, group, id)
    at < menu.choices.size
      and menu.choices[at].block == id
      and menu.choices[at].copies_left == pool.stock_of(id).copies
      and menu.quota_of(at) == share_of(pool, group, id)
      and menu.quotas.get(menu.quota_of(at))?.left == group[share_of(pool, group, id)].count
  } by {
    block_has_a_choice(menu, pool, group, direction, id)
  }

  prove every id in order {
    path.count_of(choice_of(pool, group, id)) <= order.count_of(id)
      and menu.count_toward(share_of(pool, group, id), path)
        <= groups.count_on(pool, pool.shelf_of(id), order)
  }
}

spec fn is_path_of(stems: [u32], length: Int, half: Half, path: [u32]) -> Bool {
  path.size == length
    and length > 0
    and half.stem + length - 1 <= stems.size
    and path[length - 1] == half.last
    and every i in 0..length - 1 { stems[half.stem + i] == path[i] }
}

spec fn Halves.has(self, checksum: u32, path: [u32]) -> Bool {
  opaque

  any half in @halves {
    half.checksum == checksum and is_path_of(@stems, @length, half, path)
  }
}

spec fn Halves.path_of(self, half: Half) -> [u32] {
  opaque

  if @length <= 0 or half.stem + @length - 1 > @stems.size { return [] }
  @stems[half.stem..half.stem + @length - 1] + [half.last]
}

proof fn half_has_path(halves: Halves, checksum: u32, path: [u32]) {
  require halves.has(checksum, path)
  claim any half in halves.halves { half.checksum == checksum and halves.path_of(half) == path }
}

spec fn has_next(halves: [Half], walk: Walk, checksum: u32, stem: u32, at: Int) -> Bool {
  any half in halves {
    half.checksum == walk.menu.stepped(checksum, at) and half.stem == stem and half.last == at
  }
}

spec fn Stems.are_for(self, menu: Menu, length: Int, start: u32) -> Bool {
  @walk.menu == menu and @checksums.size == length and @checksums.first() == start
}

spec fn Endings.may_have(self, checksum: u32) -> Bool {
  any ending in @table.halves { ending.checksum == checksum }
}

spec fn Menu.has_half(self, length: Int, path: [u32]) -> Bool {
  path.size == length and @allows(path)
}

spec fn bucket_of(checksum: u32, count: Size) -> Int {
  opaque

  Int(hash_of(checksum).mul_high(u64(count)))
}

spec fn has_bits(filter: u16, checksum: u32) -> Bool {
  opaque

  filter & bits_of(checksum) == bits_of(checksum)
}

proof fn setting_bits(filter: u16, checksum: u32) {
  claim has_bits(filter | bits_of(checksum), checksum)
  claim every other: u32 {
    if has_bits(filter, other) { has_bits(filter | bits_of(checksum), other) }
  }
}

// Whether a chain that goes on from `at` has yet to come to this ending.
spec fn leads_to(halves: [Half], at: u32, ending: Int) -> Bool {
  0 <= ending <= at < halves.size
    and halves.size <= u32.max_value()
    and bucket_of(halves[at].checksum, halves.size)
      == bucket_of(halves[ending].checksum, halves.size)
}

// Whether the first `count` endings are each in the chain and the filter of their bucket.
spec fn are_chained(halves: [Half], heads: [u32], next: [u32], filters: [u16], count: Int) -> Bool {
  count <= halves.size
    and halves.size <= u32.max_value()
    and heads.size == halves.size
    and next.size == halves.size
    and filters.size == halves.size
    and every j in 0..count {
      bucket = bucket_of(halves[j].checksum, halves.size)
      0 <= bucket < halves.size
        and leads_to(halves, heads[bucket], j)
        and has_bits(filters[bucket], halves[j].checksum)
        and every i in 0..j {
          bucket_of(halves[i].checksum, halves.size) != bucket or leads_to(halves, next[j], i)
        }
    }
}

// Whether the search has been offered these two halves as one order, if there are pieces for it.
spec fn is_offered(
  search: Search,
  blocks: [Block],
  menu: Menu,
  beginning: [u32],
  ending: [u32],
) -> Bool {
  not menu.allows(beginning + ending.reversed())
    or search.has_found(blocks, menu.blocks_on(beginning + ending.reversed()))
}

spec fn is_pair_offered(
  search: Search,
  blocks: [Block],
  menu: Menu,
  beginnings: Halves,
  beginning: Half,
  table: Halves,
  ending: Half,
) -> Bool {
  is_offered(search, blocks, menu, beginnings.path_of(beginning), table.path_of(ending))
}

// Whether it has been offered this beginning with each ending that needs its checksum.
spec fn is_met(
  search: Search,
  blocks: [Block],
  menu: Menu,
  table: Halves,
  checksum: u32,
  beginning: [u32],
) -> Bool {
  every ending: List<u32> {
    if table.has(checksum, ending) { is_offered(search, blocks, menu, beginning, ending) }
  }
}

proof fn halves_of_a_fit(
  forward: Menu,
  backward: Menu,
  pool: Pool,
  group: [Share],
  checksum: u32,
  order: [BlockId],
  cut: Int,
) {
  spec beginning = path_for(pool, group, order[..cut])
  spec ending = path_for(pool, group, order[cut..].reversed())

  require 0 <= cut <= order.size, groups.fits(pool, group, checksum, order)
  require forward.is_for(pool, group, :forward), backward.is_for(pool, group, :backward)

  claim forward.has_half(cut, beginning) and backward.has_half(order.size - cut, ending)
  claim forward.after(0, beginning) == backward.after(checksum, ending)
  claim forward.allows(beginning + ending.reversed())
    and forward.blocks_on(beginning + ending.reversed()) == order

  groups.halves_can_be_drawn(pool, group, order, cut)
  halves_meet(pool, order, cut)
  order_is_allowed(forward, pool, group, :forward, order)
  path_follows_order(forward, pool, group, :forward, 0, order[..cut])
  path_follows_order(backward, pool, group, :backward, checksum, order[cut..].reversed())
}
