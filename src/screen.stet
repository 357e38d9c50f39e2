// Rules out small groups sixteen at a time, one in each lane. Most groups have only a few pieces,
// so they would leave a sweep's rows nearly empty, and almost none of them has a meeting.
part proofs/screen

import masks
import ./algebra { has_term, product_of, shifted, terms }
import ./groups { Share }
import ./pieces { BlockId }
import ./pool { Direction, Pool, Stock, halves_meet }
import ./rows { Lanes, Row, lanes }

// Every beginning is compared with every ending, which is too slow for larger groups.
const max_choices = 7
const max_length = 6

// Groups that are screened together have the same number of blocks to choose from, and of pieces.
pub data Shape { choices: Size, length: Size }

pub spec fn has_shape(pool: Pool, group: [Share], shape: Shape) -> Bool {
  shape.length == group.sum(share => share.count)
    and shape.length <= max_length
    and shape.choices == group.sum(share => stock_for(pool, share).size)
    and shape.choices <= max_choices
    and every share in group {
      share.count <= 1 or every item in stock_for(pool, share) { item.copies <= 1 }
    }
}

spec fn stock_for(pool: Pool, share: Share) -> [Stock] {
  if share.shelf < pool.shelves.size { pool.shelves[share.shelf].stock } else { [] }
}

// Returns none if the group is too large, or could use a block twice.
pub inline fn shape_of(pool: Pool, group: [Share]) -> Shape? {
  claim if result is some(shape) { has_shape(pool, group, shape) }

  var choices = 0, length = 0
  for at, share in group {
    invariant length == group[..at].sum(it => it.count) and choices <= max_choices
    invariant choices == group[..at].sum(it => stock_for(pool, it).size)

    stock = pool.shelves[share.shelf].stock[..]
    choices += stock.size
    length += share.count
    if choices > max_choices or (share.count > 1 and stock.any(item => item.copies > 1)) {
      return none
    }
  }

  if 2 <= length <= max_length { Shape { choices, length } } else { none }
}

// One choice of each lane's group.
type Choice {
  checksums: Row = [0; lanes],
  append_factors: Row = [0; lanes],
  remove_factors: Row = [0; lanes],
}

// Holds up to a row of groups, each with a number that's the caller's.
pub type Screen {
  pub readonly shape: Shape,
  numbers: List<Int> = [],
  choices: [Choice; max_choices] = [Choice {}; max_choices],
}

// Whether it holds a group with this number that has two halves whose checksums agree.
pub spec fn Screen.may_fit(self, number: Int, checksum: u32) -> Bool {
  opaque

  any lane in 0..min(@numbers.size, lanes) {
    @numbers[lane] == number and has_meeting(@options(lane), @shape.length, checksum)
  }
}

spec fn Screen.options(self, lane: Int) -> [Option] {
  options_in(@choices[..min(@shape.choices, max_choices)], lane)
}

pub fn Screen.new(shape: Shape) -> Screen { Screen { shape } }

pub fn Screen.is_full(self) -> Bool { @numbers.size == lanes }

pub inline fn Screen.add(edit self, pool: Pool, group: [Share], number: Int) {
  require @numbers.size < lanes
  proved require has_shape(pool, group, @shape)
  claim @shape == old @shape
  claim every checksum: u32 {
    every order: List<BlockId> {
      if groups.fits(pool, group, checksum, order) { @may_fit(number, checksum) }
    }
  }

  claim every checksum: u32 {
    every other: Int {
      if (old self).may_fit(other, checksum) { @may_fit(other, checksum) }
    }
  }

  lane = @numbers.size
  @numbers.push(number)
  ids = fill_lane(pool, group, lane, edit @choices)
  prove every checksum: u32 {
    every order: List<BlockId> {
      if groups.fits(pool, group, checksum, order) {
        has_meeting(@options(lane), @shape.length, checksum)
      }
    }
  } by {
    fit_is_a_meeting(pool, group, @shape, @options(lane), ids, checksum, order)
  }
}

// Also returns the block of each choice, for the proof.
inline fn fill_lane(
  pool: Pool,
  group: [Share],
  lane: Int,
  edit choices: [Choice; max_choices],
) -> ProofOnly<List<BlockId>> {
  proved require 0 <= lane < lanes
  claim result.size == group.sum(share => stock_for(pool, share).size)
    and result.size <= max_choices
  claim every id: BlockId {
    if pool.has(id) and groups.share_of(pool, group, id) >= 0 {
      has_option(pool, id, options_in(choices[..result.size], lane), result)
    }
  }

  claim keeps_other_lanes(old choices, choices, lane)

  var at = 0
  spec var ids = List<BlockId>()
  for done, share in group {
    invariant at == ids.size
      and at == group[..done].sum(it => stock_for(pool, it).size)
      and at <= max_choices
    invariant keeps_other_lanes(old choices, choices, lane)
    invariant every id: BlockId {
      if pool.has(id) and 0 <= groups.share_of(pool, group, id) < done {
        any i in 0..at { is_option_of(pool, id, options_in(choices, lane), ids, i) }
      }
    }

    shelf = pool.shelves[share.shelf]
    spec first = at
    for position, item in shelf.stock {
      invariant at == ids.size and at == first + position and at <= max_choices
      invariant keeps_other_lanes(old choices, choices, lane)
      invariant every id: BlockId {
        if pool.has(id) and 0 <= groups.share_of(pool, group, id) < done {
          any i in 0..first { is_option_of(pool, id, options_in(choices, lane), ids, i) }
        }
      }

      invariant every id: BlockId {
        if pool.has(id) and pool.shelf_of(id) == share.shelf and pool.item_of(id) < position {
          is_option_of(pool, id, options_in(choices, lane), ids, first + pool.item_of(id))
        }
      }

      edit choice = choices[at]
      choice.checksums[lane] = item.checksum
      choice.append_factors[lane] = shelf.append_factor
      choice.remove_factors[lane] = shelf.remove_factor
      at += 1
      spec ids = ids + [item.block]
    }
  }

  proof_only(ids)
}

// Empties it, and appends the numbers of the groups that may have a meeting, if they're cut in
// half.
pub fn Screen.flush(edit self, checksum: u32, edit passed: List<Int>) {
  claim every number: Int {
    if (old passed).has(number) or (old self).may_fit(number, checksum) { passed.has(number) }
  }

  claim @shape == old @shape

  if @numbers.is_empty() { return }
  choices = @choices[..@shape.choices]
  endings = halves(choices, :backward, checksum, @shape.length / 2)
  beginnings = halves(choices, :forward, 0, @shape.length - @shape.length / 2)
  agreeing = lanes_that_agree(beginnings, endings)
  prove every k in 0..lanes {
    if has_meeting(@options(k), @shape.length, checksum) { has_bit(agreeing, k) }
  }

  chosen = agreeing & rows.first_lanes(@numbers.size)
  for lane in rows.each_lane(chosen) {
    invariant every k in 0..min(@numbers.size, lanes) {
      has_bit(_rest.mask, k) or not has_bit(chosen, k) or passed.has(@numbers[k])
    }

    passed.push(@numbers[lane])
  }

  @numbers.clear()
}

// Returns what each sequence of this many different choices turns `start` into.
simd fn halves(choices: [Choice], direction: Direction, start: u32, length: Size) -> List<Row> {
  proved require choices.size <= max_choices
  claim every picks: List<Size> {
    if are_picks(picks, choices.size, length) {
      any row in result { is_row_after(row, choices, direction, start, picks) }
    }
  }

  var multiples = [[[u32(0); lanes]; 32]; max_choices]
  for at, choice in choices {
    invariant every i in 0..at { are_multiples(multiples[i], choices[i], direction) }

    factors = if direction == :forward { choice.append_factors } else { choice.remove_factors }
    fill_multiples(factors, edit multiples[at])
  }

  var checksums: List<Row> = [[start; lanes]], taken: List<u8> = [0]
  for done in 0..length {
    invariant taken.size == checksums.size
    invariant every picks: List<Size> {
      if are_picks(picks, choices.size, done) {
        has_stem(checksums, taken, choices, direction, start, picks)
      }
    }

    var longer = List<Row>(), longer_taken = List<u8>()
    longer.reserve(checksums.size * choices.size)
    longer_taken.reserve(checksums.size * choices.size)
    for stem, before in checksums {
      invariant every i in 0..stem {
        every c in 0..choices.size {
          is_extended(checksums[i], taken[i], choices[c], c, direction, longer, longer_taken)
        }
      }

      for at, choice in choices {
        invariant every i in 0..stem {
          every c in 0..choices.size {
            is_extended(checksums[i], taken[i], choices[c], c, direction, longer, longer_taken)
          }
        }

        invariant every c in 0..at {
          is_extended(before, taken[stem], choices[c], c, direction, longer, longer_taken)
        }

        if taken[stem] & (u8(1) << at) != 0 { continue }
        longer.push(step(before, choice, multiples[at], direction))
        longer_taken.push(taken[stem] | (u8(1) << at))
      }
    }

    prove every picks: List<Size> {
      if are_picks(picks, choices.size, done + 1) {
        has_stem(longer, longer_taken, choices, direction, start, picks)
      }
    } by {
      stem_is_extended(checksums, taken, longer, longer_taken, choices, direction, start, picks)
    }

    (checksums, taken) = (longer, longer_taken)
  }

  checksums
}

// Item i of a factor's multiples is that factor times the polynomial that has just bit i.
inline fn fill_multiples(factors: Row, edit multiples: [Row; 32]) {
  claim are_multiples_of(multiples, factors)

  var term = factors
  for bit in reverse 0..32 {
    invariant every k in 0..lanes { term[k] == shifted(factors[k], 32 - bit) }

    multiples[bit] = term
    for k in 0..lanes { term[k] = algebra.times_x(term[k]) }
  }
}

inline fn step(before: Row, choice: Choice, multiples: [Row; 32], direction: Direction) -> Row {
  proved require are_multiples(multiples, choice, direction)
  claim is_step(before, choice, direction, result)

  if direction == :forward {
    sum(product(before, multiples, proof_only(choice.append_factors)), choice.checksums)
  } else {
    product(sum(before, choice.checksums), multiples, proof_only(choice.remove_factors))
  }
}

inline fn sum(first: Row, second: Row) -> Row {
  claim every k in 0..lanes { result[k] == first[k] ^ second[k] }

  var sums = first
  for k in 0..lanes { sums[k] ^= second[k] }
  sums
}

inline fn product(row: Row, multiples: [Row; 32], factors: ProofOnly<Row>) -> Row {
  proved require are_multiples_of(multiples, factors)
  claim every k in 0..lanes { result[k] == product_of(row[k], factors[k]) }

  var sums = [u32(0); lanes]
  for bit in 0..32 {
    invariant every k in 0..lanes { is_summed(sums[k], row[k], factors[k], bit) }

    for k in 0..lanes {
      proof one_more_multiple(sums[k], row[k], factors[k], bit)
      sums[k] = if row[k] & (u32(1) << bit) != 0 { sums[k] ^ multiples[bit][k] } else { sums[k] }
    }
  }

  sums
}

simd fn lanes_that_agree(beginnings: [Row], endings: [Row]) -> Lanes {
  claim every k in 0..lanes {
    every beginning in beginnings {
      if agrees(beginning, endings, k) { has_bit(result, k) }
    }
  }

  var least = [[u32.max_value(); lanes]; 4]
  spec var done = 0
  for start in 0..beginnings.size by 4 {
    invariant done == start
    invariant every k in 0..lanes {
      every b in 0..min(done, beginnings.size) {
        if agrees(beginnings[b], endings, k) { least[b % 4][k] == 0 }
      }
    }

    // The last beginning is repeated to make up four.
    var four = [[u32(0); lanes]; 4]
    for i in 0..4 { four[i] = beginnings[min(start + i, beginnings.size - 1)] }
    lower_by(four, endings, edit least)
    spec done += 4
  }

  masks.bitmask_x16(k => min(min(least[0][k], least[1][k]), min(least[2][k], least[3][k])) == 0)
}

inline fn lower_by(four: [Row; 4], endings: [Row], edit least: [Row; 4]) {
  claim every i in 0..4 {
    every k in 0..lanes {
      if (old least)[i][k] == 0 or agrees(four[i], endings, k) { least[i][k] == 0 }
    }
  }

  for ending in endings {
    for i in 0..4 {
      for k in 0..lanes { least[i][k] = min(least[i][k], four[i][k] ^ ending[k]) }
    }
  }
}
