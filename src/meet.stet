// Tests every order of a group by meeting in the middle.
//
// Taking an ending off the listed checksum gives the checksum that the beginning must have. So one
// table of endings, and one pass over the beginnings, test every pair of them.
import ./algebra { Polynomial }
import ./counting
import ./groups { Share, Slots }
import ./pieces { Block, BlockId }
import ./pool { Pool }
import ./search { Search, Stop }

// This keeps a table to about 100 MB. The beginnings are made longer to make up for it.
const max_endings = 4_194_304.0
const steps_to_set_up = 200

// Offers the search every order of the pool's pieces that fits its entry, or else fails.
pub fn try_all_orders(blocks: [Block], pool: Pool, slots: Slots, edit search: Search) {
  slots.each_group(edit search, (edit active, group) => try_group(blocks, pool, group, edit active))
}

fn try_group(blocks: [Block], pool: Pool, group: [Share], edit search: Search) {
  search.spend(steps_to_set_up)
  length = group.sum(share => share.count)
  if length == 0 {
    search.count_orders(1.0)
    if search.entry.checksum == 0 { search.offer(blocks, []) }
  } else if length == 1 {
    shelf = pool.shelves[group[0].shelf]
    search.count_orders(F64(shelf.stock.size))
    for item in shelf.with_checksum(search.entry.checksum) { search.offer(blocks, [item.block]) }
  } else {
    counts = sequence_counts(pool, group)
    search.count_orders(counts.get(length) else F64.infinity())
    ending_length = best_ending_length(counts, length)
    steps = counts[..=ending_length].sum() + counts[..=length - ending_length].sum()
    search.spend(steps.to_int(0, search.work_limit) else fail Stop.out_of_work)

    endings = Endings.new(Walk.new(pool, group, :backward), search.entry.checksum, ending_length)
    meet(blocks, Walk.new(pool, group, :forward), length - ending_length, endings, edit search)
  }
}

fn sequence_counts(pool: Pool, group: [Share]) -> counting.Counts {
  var counts = counting.of_nothing()
  for share in group {
    sequences = pool.shelves[share.shelf].sequences
    counts = counting.interleave(counts, sequences.first_items(share.count + 1))
  }

  counts
}

// Returns half of the length, or as much of that as the table has room for.
fn best_ending_length(counts: [F64], length: Int) -> Int {
  var ending_length = 1, total = counts[1]
  while ending_length < length / 2 {
    total += counts[ending_length + 1]
    if total > max_endings { break }
    ending_length += 1
  }

  ending_length
}

fn meet(
  blocks: [Block],
  take beginnings: Walk,
  length: Int,
  endings: Endings,
  edit search: Search,
) {
  var hits = List<(u32, u32)>()
  beginnings.each_stem(length - 1, 0, (edit walk, stem_checksum) => {
    hits.clear()
    walk.each_next(stem_checksum, (choice, checksum) => {
      if endings.may_have(checksum) { hits.push((choice, checksum)) }
    })

    for (choice, checksum) in hits {
      endings.each_with(checksum, ending => {
        search.spend(1 + ending.size)
        if walk.completed_by(choice, ending) is some(order) { search.offer(blocks, order) }
      })
    }
  })
}

type Direction = forward | backward

// In either direction, a piece multiplies the checksum by a factor for its size and adds a term.
type Choice { block: BlockId, term: u32, quota: u32, copies_left: Int }
type Quota { factor: Polynomial, first_choice: Int, end_choice: Int, left: Int }

// A depth-first walk over the sequences that can start or end a group. `path` has the positions in
// `choices` that it has taken, which are the same in both directions.
type Walk { choices: List<Choice> = [], quotas: List<Quota> = [], path: List<u32> = [] }

fn Walk.new(pool: Pool, group: [Share], direction: Direction) -> Walk {
  var walk = Walk {}
  for quota, share in group {
    shelf = pool.shelves[share.shelf]
    factor = if direction == :forward { shelf.append_factor } else { shelf.remove_factor }
    first_choice = walk.choices.size
    for item in shelf.stock {
      term = if direction == :forward {
        item.checksum
      } else {
        algebra.multiply(item.checksum, factor)
      }

      walk.choices.push(Choice {
        block: item.block,
        term,
        quota: u32(quota),
        copies_left: item.copies,
      })
    }

    walk.quotas.push(Quota {
      factor,
      first_choice,
      end_choice: walk.choices.size,
      left: share.count,
    })
  }

  walk
}

// Visits each sequence of this length, with the checksum that it turns `start` into.
inline fn Walk.each_stem<E>(edit self, length: Int, start: u32, visit: fn(edit Walk, u32) fails E) {
  var checksums = List.filled(length + 1, start), next = 0
  loop {
    depth = @path.size
    if depth == length {
      visit(edit self, checksums[depth])
    } else if @first_free(next) is some(at) {
      choice = @choices[at]
      checksums[depth + 1] =
        algebra.join(checksums[depth], choice.term, @quotas[choice.quota].factor)
      @advance(at)
      next = 0
      continue
    }

    if depth == 0 { return }
    next = Int(@retreat()) + 1
  }
}

// Visits each way to add one more piece. It takes just one product for all the pieces of a size.
inline fn Walk.each_next(self, checksum: u32, visit: fn(u32, u32)) {
  for quota in @quotas {
    if quota.left == 0 { continue }
    shifted = algebra.multiply(checksum, quota.factor)
    for at in quota.first_choice..quota.end_choice {
      if @choices[at].copies_left > 0 { visit(u32(at), shifted ^ @choices[at].term) }
    }
  }
}

inline fn Walk.first_free(self, from: Int) -> u32? {
  var at = from
  while at < @choices.size {
    quota = @quotas[@choices[at].quota]
    if quota.left > 0 and @choices[at].copies_left > 0 { return u32(at) }
    at = if quota.left == 0 { quota.end_choice } else { at + 1 }
  }

  none
}

inline fn Walk.advance(edit self, at: u32) {
  @path.push(at)
  @choices[at].copies_left -= 1
  @quotas[@choices[at].quota].left -= 1
}

inline fn Walk.retreat(edit self) -> u32 {
  at = @path.pop() else panic("the walk is at its start")
  @choices[at].copies_left += 1
  @quotas[@choices[at].quota].left += 1
  at
}

// Returns the whole order, unless the ending needs pieces that the beginning has used up. Either
// way, the walk is left as it was.
fn Walk.completed_by(edit self, choice: u32, ending: [u32]) -> List<BlockId>? {
  depth = @path.size
  @advance(choice)
  for at in ending {
    if @choices[at].copies_left == 0 or @quotas[@choices[at].quota].left == 0 { break }
    @advance(at)
  }

  is_complete = @path.size == depth + 1 + ending.size
  order: List<BlockId>? = if is_complete { @path.map(at => @choices[at].block) } else { none }
  while @path.size > depth { _ = @retreat() }
  order
}

// An ending is one piece followed by a stem, which it shares with other endings. `needs` is the
// checksum that its beginning must have, and `next` links it to the rest of its bucket.
type Ending { needs: u32, first: u32, stem: u32, next: u32 = end_of_bucket }

const end_of_bucket = u32.max_value()

// A hash table with chains, so that even pieces whose checksums are all the same go in quickly.
// Each bucket has a filter of 16 bits, which turns away most misses without a look at an ending.
type Endings {
  endings: List<Ending>,
  stem_length: Int,
  stems: List<u32>,
  heads: List<u32>,
  filters: List<u16>,
}

fn Endings.new(take backward: Walk, checksum: u32, length: Int) -> Endings {
  var endings = List<Ending>(), stems = List<u32>()
  backward.each_stem(length - 1, checksum, (edit walk, stem_needs) => {
    stem = u32(stems.size)
    for at in reverse walk.path { stems.push(at) }
    walk.each_next(stem_needs, (first, needs) => endings.push(Ending { needs, first, stem }))
  })

  var heads = List.filled(endings.size, end_of_bucket), filters = List.filled(endings.size, u16(0))
  for at, edit ending in endings {
    (bucket, bit) = place_of(ending.needs, heads.size)
    ending.next = replace(edit heads[bucket], u32(at))
    filters[bucket] |= bit
  }

  Endings { endings, stem_length: length - 1, stems, heads, filters }
}

// Returns a checksum's bucket, and its bit in that bucket's filter.
inline fn place_of(checksum: u32, bucket_count: Size) -> (Int, u16) {
  hash = u64(checksum) *% 0x9e37_79b9_7f4a_7c15
  (Int(hash.mul_high(u64(bucket_count))), u16(1) << Int((hash >> 32) & 15))
}

inline fn Endings.may_have(self, needs: u32) -> Bool {
  (bucket, bit) = place_of(needs, @filters.size)
  @filters[bucket] & bit != 0
}

// Visits the choices of each ending that needs this checksum.
fn Endings.each_with<E>(self, needs: u32, visit: fn([u32]) fails E) {
  var choices = List<u32>(), at = @heads[place_of(needs, @heads.size).0]
  while at != end_of_bucket {
    ending = @endings[at]
    at = ending.next
    if ending.needs != needs { continue }

    choices.clear()
    choices.push(ending.first)
    choices.extend(@stems[ending.stem..][..@stem_length])
    visit(choices)
  }
}
