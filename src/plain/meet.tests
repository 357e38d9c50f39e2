// Tests every order of a group by meeting in the middle.
//
// Taking an ending off the listed checksum gives the checksum that the beginning must have. So one
// table of endings, and one pass over the beginnings, test every pair of them.
import /src/algebra { Polynomial }
import /src/counting
import ./groups { Share, Slots }
import /src/pieces { Block, BlockId }
import /src/pool { Pool }
import /src/search { Search, Stop }

// This keeps a table to about 100 MB. The beginnings are made longer to make up for it.
const max_endings = 4_194_304.0
const batch_size = 512
const steps_to_set_up = 200

// Offers the search every order of the pool's pieces that fits its entry, or else fails.
pub fn try_all_orders(blocks: [Block], pool: Pool, slots: Slots, edit search: Search) {
  slots.each_group(edit search, (edit active, group) => try_group(blocks, pool, group, edit active))
}

fn try_group(blocks: [Block], pool: Pool, group: [Share], edit search: Search) {
  search.spend(steps_to_set_up)
  length = group.sum(share => share.count)
  if length == 0 {
    search.count_orders(1.0)
    if search.entry.checksum == 0 { search.offer(blocks, []) }
  } else if length == 1 {
    shelf = pool.shelves[group[0].shelf]
    search.count_orders(F64(shelf.stock.size))
    for item in shelf.with_checksum(search.entry.checksum) { search.offer(blocks, [item.block]) }
  } else {
    counts = sequence_counts(pool, group)
    search.count_orders(counts.get(length) else F64.infinity())
    ending_length = best_ending_length(counts, length)
    steps = counts[..=ending_length].sum() + counts[..=length - ending_length].sum()
    search.spend(steps.to_int(0, search.work_limit) else fail Stop.out_of_work)

    endings = Endings.new(Walk.new(pool, group, :backward), search.entry.checksum, ending_length)
    meet(blocks, Walk.new(pool, group, :forward), length - ending_length, endings, edit search)
  }
}

fn sequence_counts(pool: Pool, group: [Share]) -> counting.Counts {
  var counts = counting.of_nothing()
  for share in group {
    sequences = pool.shelves[share.shelf].sequences
    counts = counting.interleave(counts, sequences.first_items(share.count + 1))
  }

  counts
}

// Returns half of the length, or as much of that as the table has room for.
fn best_ending_length(counts: [F64], length: Int) -> Int {
  var ending_length = 1, total = counts[1]
  while ending_length < length / 2 {
    total += counts[ending_length + 1]
    if total > max_endings { break }
    ending_length += 1
  }

  ending_length
}

// Looking up a batch at a time lets the cache misses overlap.
fn meet(blocks: [Block], take forward: Walk, length: Int, endings: Endings, edit search: Search) {
  var beginnings = Halves { length }, checker = copy forward
  forward.each_stem(length - 1, 0, (walk, checksum) => {
    beginnings.add_each_next(walk, checksum)
    if beginnings.halves.size < batch_size { return }
    offer_pairs(blocks, beginnings, endings, edit checker, edit search)
    beginnings.clear()
  })

  offer_pairs(blocks, beginnings, endings, edit checker, edit search)
}

// Offers the pairs whose checksums agree, unless the two halves need the same pieces.
fn offer_pairs(
  blocks: [Block],
  beginnings: Halves,
  endings: Endings,
  edit checker: Walk,
  edit search: Search,
) {
  var path = List<u32>()
  for beginning in endings.filter(beginnings.halves) {
    endings.each_with(beginning.checksum, ending => {
      path.clear()
      beginnings.append_path(beginning, edit path)
      endings.table.append_path(ending, edit path)
      path[beginnings.length..].reverse()
      if checker.can_follow(path) {
        search.offer(blocks, path.map(at => checker.choices[at].block))
      } else {
        search.spend(beginnings.length + endings.table.length)
      }
    })
  }
}

type Direction = forward | backward

// In either direction, a piece multiplies the checksum by a factor for its size and adds a term.
type Choice { block: BlockId, term: u32, quota: u32, copies_left: Int }
type Quota { factor: Polynomial, first_choice: Int, end_choice: Int, left: Int }

// A depth-first walk over the sequences that can start or end a group. `path` has the positions in
// `choices` that it has taken, which are the same in both directions.
type Walk { choices: List<Choice> = [], quotas: List<Quota> = [], path: List<u32> = [] }

fn Walk.new(pool: Pool, group: [Share], direction: Direction) -> Walk {
  var walk = Walk {}
  for quota, share in group {
    shelf = pool.shelves[share.shelf]
    factor = if direction == :forward { shelf.append_factor } else { shelf.remove_factor }
    first_choice = walk.choices.size
    for item in shelf.stock {
      term = if direction == :forward {
        item.checksum
      } else {
        algebra.multiply(item.checksum, factor)
      }

      walk.choices.push(Choice {
        block: item.block,
        term,
        quota: u32(quota),
        copies_left: item.copies,
      })
    }

    walk.quotas.push(Quota {
      factor,
      first_choice,
      end_choice: walk.choices.size,
      left: share.count,
    })
  }

  walk
}

// Visits each sequence of this length, with the checksum that it turns `start` into.
inline fn Walk.each_stem<E>(edit self, length: Int, start: u32, visit: fn(Walk, u32) fails E) {
  var checksums = List.filled(length + 1, start), next = 0
  loop {
    depth = @path.size
    if depth == length {
      visit(self, checksums[depth])
    } else if @first_free(next) is some(at) {
      choice = @choices[at]
      checksums[depth + 1] =
        algebra.join(checksums[depth], choice.term, @quotas[choice.quota].factor)
      @advance(at)
      next = 0
      continue
    }

    if depth == 0 { return }
    next = Int(@retreat()) + 1
  }
}

inline fn Walk.first_free(self, from: Int) -> u32? {
  var at = from
  while at < @choices.size {
    quota = @quotas[@choices[at].quota]
    if quota.left > 0 and @choices[at].copies_left > 0 { return u32(at) }
    at = if quota.left == 0 { quota.end_choice } else { at + 1 }
  }

  none
}

inline fn Walk.advance(edit self, at: u32) {
  @path.push(at)
  @choices[at].copies_left -= 1
  @quotas[@choices[at].quota].left -= 1
}

inline fn Walk.retreat(edit self) -> u32 {
  at = @path.pop() else panic("the walk is at its start")
  @choices[at].copies_left += 1
  @quotas[@choices[at].quota].left += 1
  at
}

// Returns whether the group has the pieces for this path. The walk starts and ends with no path.
fn Walk.can_follow(edit self, path: [u32]) -> Bool {
  for at in path {
    if @choices[at].copies_left == 0 or @quotas[@choices[at].quota].left == 0 { break }
    @advance(at)
  }

  is_complete = @path.size == path.size
  while not @path.is_empty() { _ = @retreat() }
  is_complete
}

// A beginning or an ending. It's a stem, which it shares with others, and one last choice. For an
// ending, the checksum is the one that its beginning must have.
type Half { checksum: u32, stem: u32, last: u32 }
type Halves { length: Int, halves: List<Half> = [], stems: List<u32> = [] }

// Adds each way to extend the walk by a piece. That takes one product for all the pieces of a size.
inline fn Halves.add_each_next(edit self, walk: Walk, checksum: u32) {
  stem = u32(@stems.size)
  for at in walk.path { @stems.push(at) }
  for quota in walk.quotas {
    if quota.left == 0 { continue }
    shifted = algebra.multiply(checksum, quota.factor)
    for at in quota.first_choice..quota.end_choice {
      choice = walk.choices[at]
      if choice.copies_left == 0 { continue }
      @halves.push(Half { checksum: shifted ^ choice.term, stem, last: u32(at) })
    }
  }
}

fn Halves.append_path(self, half: Half, edit path: List<u32>) {
  path.extend(@stems[half.stem..][..@length - 1])
  path.push(half.last)
}

fn Halves.clear(edit self) {
  @halves.clear()
  @stems.clear()
}

// A hash table with chains, so that even pieces whose checksums are all the same go in quickly.
// Each bucket has a Bloom filter, which turns away most misses without a look at an ending.
type Endings { table: Halves, heads: List<u32>, next: List<u32>, filters: List<u16> }

const end_of_bucket = u32.max_value()

fn Endings.new(take backward: Walk, checksum: u32, length: Int) -> Endings {
  var table = Halves { length }
  backward.each_stem(length - 1, checksum, (walk, needs) => table.add_each_next(walk, needs))

  count = table.halves.size
  var heads = List.filled(count, end_of_bucket), next = List.filled(count, end_of_bucket)
  var filters = List.filled(count, u16(0))
  for at, ending in table.halves {
    (bucket, bits) = place_of(ending.checksum, count)
    next[at] = replace(edit heads[bucket], u32(at))
    filters[bucket] |= bits
  }

  Endings { table, heads, next, filters }
}

// This is 2^64 divided by the golden ratio, which spreads keys evenly over a product's top bits.
const hash_multiplier: u64 = 0x9e37_79b9_7f4a_7c15

// Returns a checksum's bucket, and its bits in that bucket's filter.
inline fn place_of(checksum: u32, bucket_count: Size) -> (Int, u16) {
  hash = u64(checksum) *% hash_multiplier
  var bits: u16 = 0
  for shift in [28, 32, 36] { bits |= u16(1) << Int((hash >> shift) & 15) }
  (Int(hash.mul_high(u64(bucket_count))), bits)
}

// Returns the beginnings that may have an ending.
fn Endings.filter(self, beginnings: [Half]) -> List<Half> {
  for beginning in beginnings {
    @filters.prefetch(place_of(beginning.checksum, @filters.size).0)
  }

  var passed = List<Half>()
  for beginning in beginnings {
    (bucket, bits) = place_of(beginning.checksum, @filters.size)
    if @filters[bucket] & bits != bits { continue }
    @heads.prefetch(bucket)
    passed.push(beginning)
  }

  passed
}

fn Endings.each_with<E>(self, checksum: u32, visit: fn(Half) fails E) {
  var at = @heads[place_of(checksum, @heads.size).0]
  while at != end_of_bucket {
    if @table.halves[at].checksum == checksum { visit(@table.halves[at]) }
    at = @next[at]
  }
}
