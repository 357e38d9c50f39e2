// Tests every order of a group with a table of its endings. This is slower than a sweep, but it
// takes any group, and offers each order as it's found.
part proofs/walk

import ./algebra { Polynomial, product_of }
import ./groups { Share }
import ./pieces { Block, BlockId }
import ./pool { Direction, Pool, Shelf, Stock }
import ./search { Search }
import ./sweep { Cut }

const batch_size = 512

pub fn try_group(blocks: [Block], pool: Pool, group: [Share], cut: Cut, edit search: Search) {
  endings = Endings.new(Walk.new(pool, group, :backward), search.entry.checksum, cut.ending_length)
  meet(blocks, Walk.new(pool, group, :forward), cut.beginning_length, endings, edit search)
}

// Looking up a batch at a time lets the cache misses overlap.
fn meet(blocks: [Block], take forward: Walk, length: Int, endings: Endings, edit search: Search) {
  proved require forward.path.is_empty()

  var beginnings = Halves { length }, checker = copy forward
  var stems = Stems.new(forward, length - 1, 0)
  while stems.next() is some(checksum) {
    invariant checker.path.is_empty()

    beginnings.add_each_next(stems.walk, checksum)
    if beginnings.halves.size < batch_size { continue }
    offer_pairs(blocks, beginnings, endings, edit checker, edit search)
    beginnings.clear()
  }

  offer_pairs(blocks, beginnings, endings, edit checker, edit search)
}

// Offers the pairs whose checksums agree, unless the two halves need the same pieces.
fn offer_pairs(
  blocks: [Block],
  beginnings: Halves,
  endings: Endings,
  edit checker: Walk,
  edit search: Search,
) {
  proved require checker.path.is_empty()
  claim checker.path.is_empty()

  var path = List<u32>()
  for beginning in endings.filter(beginnings.halves) {
    endings.each_with(beginning.checksum, ending => {
      invariant checker.path.is_empty()

      search.spend(beginnings.length + endings.table.length)
      path.clear()
      beginnings.append_path(beginning, edit path)
      endings.table.append_path(ending, edit path)
      path[beginnings.length..].reverse()
      if checker.can_follow(path) {
        search.offer(blocks, path.map(at => checker.choices[at].block))
      }
    })
  }
}

// In either direction, a piece multiplies the checksum by a factor for its size and adds a term.
type Choice { block: BlockId, term: u32, quota: u32, copies_left: Int }
type Quota { factor: Polynomial, first_choice: Int, end_choice: Int, left: Int }

// A depth-first walk over the sequences that can start or end a group. `path` has the positions in
// `choices` that it has taken, which are the same in both directions.
type Walk {
  choices: List<Choice>,
  quotas: List<Quota>,
  path: List<u32> = [],
  menu: ProofOnly<Menu>,
}
  claim @menu.is_valid() and @menu.leaves(@path, @choices, @quotas)

fn Walk.new(pool: Pool, group: [Share], direction: Direction) -> Walk {
  claim result.menu.is_for(pool, group, direction) and result.path.is_empty()

  var choices = List<Choice>(), quotas = List<Quota>()
  for quota, share in group {
    invariant quotas.size == quota
      and choices.size == offset_of(pool, group, quota)
      and choices.size <= u32.max_value()
    invariant (Menu { choices, quotas }).is_valid()
    invariant every at in 0..quota {
      (Menu { choices, quotas }).has_share(pool, group, direction, at)
    }

    shelf = pool.shelves[share.shelf]
    factor = if direction == :forward { shelf.append_factor } else { shelf.remove_factor }
    first_choice = choices.size
    spec before = choices
    for at, item in shelf.stock {
      invariant choices.size == first_choice + at and before.is_prefix_of(choices)
      invariant every i in first_choice..choices.size {
        is_choice_for(choices[i], shelf.stock[i - first_choice], shelf, direction, quota)
      }

      term = if direction == :forward {
        item.checksum
      } else {
        algebra.multiply(item.checksum, factor)
      }

      choices.push(Choice { block: item.block, term, quota: u32(quota), copies_left: item.copies })
    }

    quotas.push(Quota { factor, first_choice, end_choice: u32(choices.size), left: share.count })
  }

  Walk { menu: proof_only(Menu { choices, quotas }), choices, quotas }
}

// Takes a walk through each sequence of one length. Item i of `checksums` is what the first i
// choices of its path turn the first checksum into.
type Stems { walk: Walk, checksums: List<u32>, is_started: Bool = false }
  claim @walk.path.size < @checksums.size and (@is_started or @walk.path.is_empty())
  claim every i in 0..=@walk.path.size {
    @checksums[i] == @walk.menu.after(@checksums[0], @walk.path[..i])
  }

fn Stems.new(take walk: Walk, length: Int, start: u32) -> Stems {
  require length >= 0
  proved require walk.path.is_empty()

  Stems { walk, checksums: List.filled(length + 1, start) }
}

// Goes on to the next sequence, and returns its checksum.
inline fn Stems.next(edit self) -> u32? {
  claim @walk.menu == old @walk.menu
    and @checksums.size == old @checksums.size
    and @checksums[0] == (old @checksums)[0]
  claim if result is some(checksum) {
    @walk.path.size == @checksums.size - 1
      and checksum == @walk.menu.after(@checksums[0], @walk.path)
  }

  claim every path: List<u32> {
    if @is_stem(path) and (old self).has_to_come(path) {
      result is not none and (@has_to_come(path) or path == @walk.path)
    }
  }

  var next = 0
  if replace(edit @is_started, true) {
    if @walk.path.is_empty() { return none }
    next = Int(@walk.retreat()) + 1
  }

  loop {
    invariant @is_started and @walk.menu == old @walk.menu and next >= 0
    invariant @walk.path.size < @checksums.size
      and @checksums.size == old @checksums.size
      and @checksums[0] == (old @checksums)[0]
    invariant every i in 0..=@walk.path.size {
      @checksums[i] == @walk.menu.after(@checksums[0], @walk.path[..i])
    }

    invariant every path: List<u32> {
      if @walk.menu.allows(path)
          and path.size == @checksums.size - 1
          and (old self).has_to_come(path) {
        is_ahead(path, @walk.path, next)
      }
    }

    depth = @walk.path.size
    if depth == @checksums.size - 1 { return @checksums[depth] }
    prove every path: List<u32> {
      if @walk.menu.allows(path) and depth < path.size and @walk.path.is_prefix_of(path) {
        @walk.is_free(path[depth])
      }
    } by {
      next_choice_is_free(@walk, path)
    }

    spec taken = @walk.path
    if @walk.first_free(next) is some(at) {
      choice = @walk.choices[at]
      @checksums[depth + 1] =
        algebra.join(@checksums[depth], choice.term, @walk.quotas[choice.quota].factor)
      @walk.advance(at)
      prove @walk.path[..depth] == taken and every i in 0..=depth { @walk.path[..i] == taken[..i] }
      next = 0
    } else if depth == 0 {
      return none
    } else {
      next = Int(@walk.retreat()) + 1
    }
  }
}

inline fn Walk.first_free(self, from: Int) -> u32? {
  claim every at in from..@choices.size {
    if @is_free(at) { result is some(first) and first <= at }
  }

  var at = from
  while at < @choices.size {
    invariant every earlier in from..at { not @is_free(earlier) }

    quota = @quotas[@choices[at].quota]
    if quota.left > 0 and @choices[at].copies_left > 0 { return u32(at) }
    at = if quota.left == 0 { quota.end_choice } else { at + 1 }
  }

  none
}

inline fn Walk.advance(edit self, at: u32) {
  claim @path == old @path + [at] and @menu == old @menu

  @path.push(at)
  @choices[at].copies_left -= 1
  @quotas[@choices[at].quota].left -= 1
}

inline fn Walk.retreat(edit self) -> u32 {
  claim old @path == @path + [result] and @menu == old @menu

  at = @path.pop() else panic("the walk is at its start")
  @choices[at].copies_left += 1
  @quotas[@choices[at].quota].left += 1
  at
}

// Returns whether the group has the pieces for this path. The walk starts and ends with no path.
fn Walk.can_follow(edit self, path: [u32]) -> Bool {
  proved require @path.is_empty()
  claim @path.is_empty() and @menu == old @menu
  claim if @menu.allows(path) { result }

  for done, at in path {
    invariant @path == path[..done] and @menu == old @menu

    proof if @menu.allows(path) { next_choice_is_free(self, path) }
    if @choices[at].copies_left == 0 or @quotas[@choices[at].quota].left == 0 { break }
    @advance(at)
  }

  is_complete = @path.size == path.size
  while not @path.is_empty() { _ = @retreat() }
  is_complete
}

// A beginning or an ending. It's a stem, which it shares with others, and one last choice. For an
// ending, the checksum is the one that its beginning must have.
type Half { checksum: u32, stem: u32, last: u32 }
type Halves { length: Int, halves: List<Half> = [], stems: List<u32> = [] }

// Adds each way to extend the walk by a piece. That takes one product for all the pieces of a size.
inline fn Halves.add_each_next(edit self, walk: Walk, checksum: u32) {
  stem = u32(@stems.size)
  for at in walk.path { @stems.push(at) }
  for quota in walk.quotas {
    if quota.left == 0 { continue }
    shifted = algebra.multiply(checksum, quota.factor)
    for at in quota.first_choice..quota.end_choice {
      choice = walk.choices[at]
      if choice.copies_left == 0 { continue }
      @halves.push(Half { checksum: shifted ^ choice.term, stem, last: u32(at) })
    }
  }
}

fn Halves.append_path(self, half: Half, edit path: List<u32>) {
  path.extend(@stems[half.stem..][..@length - 1])
  path.push(half.last)
}

fn Halves.clear(edit self) {
  @halves.clear()
  @stems.clear()
}

// A hash table with chains, so that even pieces whose checksums are all the same go in quickly.
// Each bucket has a Bloom filter, which turns away most misses without a look at an ending.
type Endings { table: Halves, heads: List<u32>, next: List<u32>, filters: List<u16> }

const end_of_bucket = u32.max_value()

fn Endings.new(take backward: Walk, checksum: u32, length: Int) -> Endings {
  proved require backward.path.is_empty()

  var table = Halves { length }, stems = Stems.new(backward, length - 1, checksum)
  while stems.next() is some(needs) { table.add_each_next(stems.walk, needs) }

  count = table.halves.size
  var heads = List.filled(count, end_of_bucket), next = List.filled(count, end_of_bucket)
  var filters = List.filled(count, u16(0))
  for at, ending in table.halves {
    (bucket, bits) = place_of(ending.checksum, count)
    next[at] = replace(edit heads[bucket], u32(at))
    filters[bucket] |= bits
  }

  Endings { table, heads, next, filters }
}

// Returns a checksum's bucket, and its bits in that bucket's filter.
inline fn place_of(checksum: u32, bucket_count: Size) -> (Int, u16) {
  hash = u64(checksum) *% 0x9e37_79b9_7f4a_7c15
  var bits: u16 = 0
  for shift in [28, 32, 36] { bits |= u16(1) << Int((hash >> shift) & 15) }
  (Int(hash.mul_high(u64(bucket_count))), bits)
}

// Returns the beginnings that may have an ending.
fn Endings.filter(self, beginnings: [Half]) -> List<Half> {
  for beginning in beginnings {
    @filters.prefetch(place_of(beginning.checksum, @filters.size).0)
  }

  var passed = List<Half>()
  for beginning in beginnings {
    (bucket, bits) = place_of(beginning.checksum, @filters.size)
    if @filters[bucket] & bits != bits { continue }
    @heads.prefetch(bucket)
    passed.push(beginning)
  }

  passed
}

fn Endings.each_with<E>(self, checksum: u32, visit: fn(Half) fails E) {
  var at = @heads[place_of(checksum, @heads.size).0]
  while at != end_of_bucket {
    if @table.halves[at].checksum == checksum { visit(@table.halves[at]) }
    at = @next[at]
  }
}
