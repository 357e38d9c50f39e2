// Tests every order of a group with a table of its endings. This is slower than a sweep, but it
// takes any group, and offers each order as it's found.
part proofs/walk, proofs/endings

import ./algebra { Polynomial, product_of }
import ./groups { Share, share_of }
import ./hashing { fibonacci_64 }
import ./pieces { Block, BlockId }
import ./pool { Direction, Pool, Shelf, Stock, halves_meet }
import ./search { Search }
import ./sweep { Cut }

const batch_size = 512

pub fn try_group(blocks: [Block], pool: Pool, group: [Share], cut: Cut, edit search: Search) {
  spec checksum = old search.entry.checksum
  claim search.follows(old search)
  claim every order: List<BlockId> {
    if succeeds and cut.is_of(group) and groups.fits(pool, group, checksum, order) {
      search.has_found(blocks, order)
    }
  }

  (forward, backward) = (Walk.new(pool, group, :forward), Walk.new(pool, group, :backward))
  spec (forward_menu, backward_menu) = (forward.menu, backward.menu)
  endings = Endings.new(backward, search.entry.checksum, cut.ending_length)
  meet(blocks, forward, cut.beginning_length, endings, edit search)
  prove every order: List<BlockId> {
    if cut.is_of(group) and groups.fits(pool, group, checksum, order) {
      search.has_found(blocks, order)
    }
  } by {
    halves_of_a_fit(forward_menu, backward_menu, pool, group, checksum, order, cut.beginning_length)
    beginning = path_for(pool, group, order[..cut.beginning_length])
    ending = path_for(pool, group, order[cut.beginning_length..].reversed())
    prove is_offered(search, blocks, forward_menu, beginning, ending)
  }
}

// Looking up a batch at a time lets the cache misses overlap.
fn meet(blocks: [Block], take forward: Walk, length: Int, endings: Endings, edit search: Search) {
  spec menu = old forward.menu
  proved require forward.path.is_empty()
  claim search.follows(old search)
  claim every path: List<u32> {
    if succeeds and menu.has_half(length, path) {
      is_met(search, blocks, menu, endings.table, menu.after(0, path), path)
    }
  }

  var beginnings = Halves { length }, checker = copy forward
  var stems = Stems.new(forward, length - 1, 0)
  loop {
    invariant stems.are_for(menu, length, 0) and beginnings.length == length
    invariant every path: List<u32> {
      if menu.has_half(length, path) {
        stems.has_to_come(path[..length - 1])
          or beginnings.has(menu.after(0, path), path)
          or is_met(search, blocks, menu, endings.table, menu.after(0, path), path)
      }
    }

    if not beginnings.add_next_stem(edit stems) { break }
    if beginnings.halves.size < batch_size { continue }
    offer_pairs(blocks, beginnings, endings, edit checker, edit search)
    beginnings.clear()
  }

  offer_pairs(blocks, beginnings, endings, edit checker, edit search)
}

// Offers the pairs whose checksums agree, unless the two halves need the same pieces.
fn offer_pairs(
  blocks: [Block],
  beginnings: Halves,
  endings: Endings,
  edit checker: Walk,
  edit search: Search,
) {
  spec menu = old checker.menu
  proved require checker.path.is_empty()
  claim checker.path.is_empty() and checker.menu == menu and search.follows(old search)
  claim every checksum: u32 {
    every path: List<u32> {
      if succeeds and beginnings.has(checksum, path) {
        is_met(search, blocks, menu, endings.table, checksum, path)
      }
    }
  }

  var path = List<u32>()
  passed = endings.filter(beginnings.halves)
  for done, beginning in passed {
    invariant every i in 0..done {
      every ending in endings.table.halves {
        ending.checksum != passed[i].checksum
          or is_pair_offered(search, blocks, menu, beginnings, passed[i], endings.table, ending)
      }
    }

    var at = endings.heads[bucket_for(beginning.checksum, endings.heads.size)]
    while at != end_of_bucket {
      invariant every j, ending in endings.table.halves {
        ending.checksum != beginning.checksum
          or leads_to(endings.table.halves, at, j)
          or is_pair_offered(search, blocks, menu, beginnings, beginning, endings.table, ending)
      }

      ending = endings.table.halves[at]
      at = endings.next[at]
      if ending.checksum != beginning.checksum { continue }
      path.clear()
      beginnings.append_path(beginning, edit path)
      endings.table.append_path(ending, edit path)
      path[beginnings.length..].reverse()

      // An ending's path is kept from the file's end backward.
      prove path == beginnings.path_of(beginning) + endings.table.path_of(ending).reversed()
      if checker.can_follow(path) {
        order = path.map(it => checker.choices[it].block)
        prove order == menu.blocks_on(path)
        search.offer(blocks, order)
      } else {
        search.spend(beginnings.length + endings.table.length)
      }
    }
  }

  prove every checksum: u32 {
    every first: List<u32> {
      every last: List<u32> {
        if beginnings.has(checksum, first) and endings.table.has(checksum, last) {
          is_offered(search, blocks, menu, first, last)
        }
      }
    }
  } by {
    half_has_path(beginnings, checksum, first)
    half_has_path(endings.table, checksum, last)
  }
}

// In either direction, a piece multiplies the checksum by a factor for its size and adds a term.
type Choice { block: BlockId, term: u32, quota: u32, copies_left: Int }
type Quota { factor: Polynomial, first_choice: Int, end_choice: Int, left: Int }

// A depth-first walk over the sequences that can start or end a group. `path` has the positions in
// `choices` that it has taken, which are the same in both directions.
type Walk {
  choices: List<Choice>,
  quotas: List<Quota>,
  path: List<u32> = [],
  menu: ProofOnly<Menu>,
}
  claim @menu.is_valid() and @menu.leaves(@path, @choices, @quotas)

fn Walk.new(pool: Pool, group: [Share], direction: Direction) -> Walk {
  claim result.menu.is_for(pool, group, direction) and result.path.is_empty()

  var choices = List<Choice>(), quotas = List<Quota>()
  for quota, share in group {
    invariant quotas.size == quota
      and choices.size == offset_of(pool, group, quota)
      and choices.size <= u32.max_value()

    shelf = pool.shelves[share.shelf]
    factor = if direction == :forward { shelf.append_factor } else { shelf.remove_factor }
    first_choice = choices.size
    spec before = choices
    for at, item in shelf.stock {
      invariant choices.size == first_choice + at and before.is_prefix_of(choices)
      invariant every i in first_choice..choices.size {
        is_choice_for(choices[i], shelf.stock[i - first_choice], shelf, direction, quota)
      }

      term = if direction == :forward {
        item.checksum
      } else {
        algebra.multiply(item.checksum, factor)
      }

      choices.push(Choice { block: item.block, term, quota: u32(quota), copies_left: item.copies })
    }

    quotas.push(Quota { factor, first_choice, end_choice: u32(choices.size), left: share.count })
  }

  Walk { menu: proof_only(Menu { choices, quotas }), choices, quotas }
}

// Takes a walk through each sequence of one length. Item i of `checksums` is what the first i
// choices of its path turn the first checksum into.
type Stems { walk: Walk, checksums: List<u32>, is_started: Bool = false }
  claim @walk.path.size < @checksums.size and (@is_started or @walk.path.is_empty())
  claim every i in 0..=@walk.path.size {
    @checksums[i] == @walk.menu.after(@checksums[0], @walk.path[..i])
  }

fn Stems.new(take walk: Walk, length: Int, start: u32) -> Stems {
  require length >= 0
  proved require walk.path.is_empty()

  Stems { walk, checksums: List.filled(length + 1, start) }
}

// Goes on to the next sequence, and returns its checksum.
inline fn Stems.next(edit self) -> u32? {
  claim @walk.menu == old @walk.menu
    and @checksums.size == old @checksums.size
    and @checksums[0] == (old @checksums)[0]
  claim if result is some(checksum) {
    @walk.path.size == @checksums.size - 1
      and checksum == @walk.menu.after(@checksums[0], @walk.path)
  }

  claim every path: List<u32> {
    if @is_stem(path) and (old self).has_to_come(path) {
      result is not none and (@has_to_come(path) or path == @walk.path)
    }
  }

  var next = 0
  if replace(edit @is_started, true) {
    if @walk.path.is_empty() { return none }
    next = Int(@walk.retreat()) + 1
  }

  loop {
    invariant @walk.path.size < @checksums.size
      and @checksums.size == old @checksums.size
      and @checksums[0] == (old @checksums)[0]

    invariant every path: List<u32> {
      if @walk.menu.allows(path)
          and path.size == @checksums.size - 1
          and (old self).has_to_come(path) {
        is_ahead(path, @walk.path, next)
      }
    }

    depth = @walk.path.size
    if depth == @checksums.size - 1 { return @checksums[depth] }
    prove every path: List<u32> {
      if @walk.menu.allows(path) and depth < path.size and @walk.path.is_prefix_of(path) {
        @walk.is_free(path[depth])
      }
    } by {
      next_choice_is_free(@walk, path)
    }

    if @walk.first_free(next) is some(at) {
      choice = @walk.choices[at]
      @checksums[depth + 1] =
        algebra.join(@checksums[depth], choice.term, @walk.quotas[choice.quota].factor)
      @walk.advance(at)
      next = 0
    } else if depth == 0 {
      return none
    } else {
      next = Int(@walk.retreat()) + 1
    }
  }
}

inline fn Walk.first_free(self, from: Int) -> u32? {
  claim every at in from..@choices.size {
    if @is_free(at) { result is some(first) and first <= at }
  }

  var at = from
  while at < @choices.size {
    quota = @quotas[@choices[at].quota]
    if quota.left > 0 and @choices[at].copies_left > 0 { return u32(at) }
    at = if quota.left == 0 { quota.end_choice } else { at + 1 }
  }

  none
}

inline fn Walk.advance(edit self, at: u32) {
  claim @path == old @path + [at] and @menu == old @menu

  @path.push(at)
  @choices[at].copies_left -= 1
  @quotas[@choices[at].quota].left -= 1
}

inline fn Walk.retreat(edit self) -> u32 {
  claim old @path == @path + [result] and @menu == old @menu

  at = @path.pop() else panic("the walk is at its start")
  @choices[at].copies_left += 1
  @quotas[@choices[at].quota].left += 1
  at
}

// Returns whether the group has the pieces for this path. The walk starts and ends with no path.
fn Walk.can_follow(edit self, path: [u32]) -> Bool {
  proved require @path.is_empty()
  claim @path.is_empty() and @menu == old @menu
  claim if @menu.allows(path) { result }

  for done, at in path {
    invariant @path == path[..done] and @menu == old @menu

    proof if @menu.allows(path) { next_choice_is_free(self, path) }
    if @choices[at].copies_left == 0 or @quotas[@choices[at].quota].left == 0 { break }
    @advance(at)
  }

  is_complete = @path.size == path.size
  while not @path.is_empty() { _ = @retreat() }
  is_complete
}

// A beginning or an ending. It's a stem, which it shares with others, and one last choice. For an
// ending, the checksum is the one that its beginning must have.
type Half { checksum: u32, stem: u32, last: u32 }
type Halves { length: Int, halves: List<Half> = [], stems: List<u32> = [] }

// Adds each half that starts with the next stem. Returns false if there are no more.
inline fn Halves.add_next_stem(edit self, edit stems: Stems) -> Bool {
  spec menu = old stems.walk.menu
  spec length = old @length
  spec start = (old stems.checksums)[0]
  proved require stems.checksums.size == @length
  claim stems.are_for(menu, length, start) and @length == length
  claim every checksum: u32 {
    every path: List<u32> {
      if (old self).has(checksum, path) { @has(checksum, path) }
    }
  }

  claim every path: List<u32> {
    if menu.has_half(length, path) and (old stems).has_to_come(path[..length - 1]) {
      result and (stems.has_to_come(path[..length - 1]) or @has(menu.after(start, path), path))
    }
  } by {
    start_is_allowed(menu, path, length - 1)
  }

  checksum = stems.next() else return false
  @add_each_next(stems.walk, checksum)
  true
}

// Adds each way to extend the walk by a piece. That takes one product for all the pieces of a size.
inline fn Halves.add_each_next(edit self, walk: Walk, checksum: u32) {
  proved require walk.path.size == @length - 1
  claim @length == old @length
    and (old @halves).is_prefix_of(@halves)
    and (old @stems).is_prefix_of(@stems)
  claim every path: List<u32> {
    if walk.menu.has_half(@length, path) and path[..@length - 1] == walk.path {
      @has(walk.menu.stepped(checksum, path[@length - 1]), path)
    }
  } by {
    next_choice_is_free(walk, path)
  }

  stem = u32(@stems.size)
  @stems.extend(walk.path)
  for position, quota in walk.quotas {
    invariant every at in 0..walk.choices.size {
      if walk.is_free(at) and walk.choices[at].quota < position {
        has_next(@halves, walk, checksum, stem, at)
      }
    }

    if quota.left == 0 { continue }
    shifted = algebra.multiply(checksum, quota.factor)
    for at in quota.first_choice..quota.end_choice {
      invariant every i in 0..walk.choices.size {
        if walk.is_free(i)
            and (walk.choices[i].quota < position
              or (walk.choices[i].quota == position and i < at)) {
          has_next(@halves, walk, checksum, stem, i)
        }
      }

      choice = walk.choices[at]
      if choice.copies_left == 0 { continue }
      @halves.push(Half { checksum: shifted ^ choice.term, stem, last: u32(at) })
    }
  }
}

fn Halves.append_path(self, half: Half, edit path: List<u32>) {
  claim path == old path + @path_of(half) and @path_of(half).size == @length

  path.extend(@stems[half.stem..][..@length - 1])
  path.push(half.last)
}

fn Halves.clear(edit self) {
  @halves.clear()
  @stems.clear()
}

// A hash table with chains, so that even pieces whose checksums are all the same go in quickly.
// Each bucket has a Bloom filter, which turns away most misses without a look at an ending.
type Endings { table: Halves, heads: List<u32>, next: List<u32>, filters: List<u16> }
  claim are_chained(@table.halves, @heads, @next, @filters, @table.halves.size)

const end_of_bucket = u32.max_value()

fn Endings.new(take backward: Walk, checksum: u32, length: Int) -> Endings {
  spec menu = old backward.menu
  proved require backward.path.is_empty()
  claim every path: List<u32> {
    if menu.has_half(length, path) { result.table.has(menu.after(checksum, path), path) }
  }

  var table = Halves { length }, stems = Stems.new(backward, length - 1, checksum)
  loop {
    invariant stems.are_for(menu, length, checksum) and table.length == length
    invariant every path: List<u32> {
      if menu.has_half(length, path) {
        stems.has_to_come(path[..length - 1]) or table.has(menu.after(checksum, path), path)
      }
    }

    if not table.add_next_stem(edit stems) { break }
  }

  Endings.of(table)
}

fn Endings.of(take table: Halves) -> Endings {
  claim result.table == old table

  count = u32(table.halves.size)
  var heads = List.filled(count, end_of_bucket), next = List.filled(count, end_of_bucket)
  var filters = List.filled(count, u16(0))
  for at, ending in table.halves {
    invariant are_chained(table.halves, heads, next, filters, at)

    bucket = bucket_for(ending.checksum, count)
    next[at] = replace(edit heads[bucket], u32(at))
    proof setting_bits(filters[bucket], ending.checksum)
    filters[bucket] |= bits_of(ending.checksum)
  }

  Endings { table, heads, next, filters }
}

inline fn hash_of(checksum: u32) -> u64 { u64(checksum) *% fibonacci_64 }

inline fn bucket_for(checksum: u32, bucket_count: Size) -> Int {
  claim result == bucket_of(checksum, bucket_count)

  Int(hash_of(checksum).mul_high(u64(bucket_count)))
}

// Returns a checksum's bits in its bucket's filter.
inline fn bits_of(checksum: u32) -> u16 {
  hash = hash_of(checksum)
  (u16(1) << Int((hash >> 28) & 15))
    | (u16(1) << Int((hash >> 32) & 15))
    | (u16(1) << Int((hash >> 36) & 15))
}

// Returns the beginnings that may have an ending.
fn Endings.filter(self, beginnings: [Half]) -> List<Half> {
  claim every beginning in beginnings {
    if @may_have(beginning.checksum) { result.has(beginning) }
  }

  for beginning in beginnings {
    @filters.prefetch(bucket_for(beginning.checksum, @filters.size))
  }

  var passed = List<Half>()
  for at, beginning in beginnings {
    invariant every i in 0..at {
      if @may_have(beginnings[i].checksum) { passed.has(beginnings[i]) }
    }

    (bucket, bits) = (bucket_for(beginning.checksum, @filters.size), bits_of(beginning.checksum))
    if @filters[bucket] & bits != bits { continue }
    @heads.prefetch(bucket)
    passed.push(beginning)
  }

  passed
}
