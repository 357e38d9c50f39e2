// Rules out small groups sixteen at a time, one in each lane. Most groups have only a few pieces,
// so they would leave a sweep's rows nearly empty, and almost none of them has a meeting.
import masks
import ./algebra
import ./groups { Share }
import ./pool { Direction, Pool }
import ./rows { Lanes, Row, lanes }

// Every beginning is compared with every ending, which is too slow for larger groups.
const max_choices = 7
const max_length = 6

// Groups that are screened together have the same number of blocks to choose from, and of pieces.
pub data Shape { choices: Size, length: Size }

// Returns none if the group is too large, or could use a block twice.
pub inline fn shape_of(pool: Pool, group: [Share]) -> Shape? {
  var choices = 0, length = 0
  for share in group {
    stock = pool.shelves[share.shelf].stock[..]
    choices += stock.size
    length += share.count
    if choices > max_choices or (share.count > 1 and stock.any(item => item.copies > 1)) {
      return none
    }
  }

  if 2 <= length <= max_length { Shape { choices, length } } else { none }
}

// One choice of each lane's group.
type Choice {
  checksums: Row = [0; lanes],
  append_factors: Row = [0; lanes],
  remove_factors: Row = [0; lanes],
}

// Holds up to a row of groups, each with a number that's the caller's.
pub type Screen {
  pub readonly shape: Shape,
  numbers: List<Int> = [],
  choices: [Choice; max_choices] = [Choice {}; max_choices],
}

pub fn Screen.new(shape: Shape) -> Screen { Screen { shape } }

pub fn Screen.is_full(self) -> Bool { @numbers.size == lanes }

pub inline fn Screen.add(edit self, pool: Pool, group: [Share], number: Int) {
  lane = @numbers.size
  @numbers.push(number)
  var at = 0
  for share in group {
    shelf = pool.shelves[share.shelf]
    for item in shelf.stock {
      edit choice = @choices[at]
      choice.checksums[lane] = item.checksum
      choice.append_factors[lane] = shelf.append_factor
      choice.remove_factors[lane] = shelf.remove_factor
      at += 1
    }
  }
}

// Empties it, and appends the numbers of the groups that may have a meeting, if they're cut in
// half.
pub fn Screen.flush(edit self, checksum: u32, edit passed: List<Int>) {
  if @numbers.is_empty() { return }
  choices = @choices[..@shape.choices]
  endings = halves(choices, :backward, checksum, @shape.length / 2)
  beginnings = halves(choices, :forward, 0, @shape.length - @shape.length / 2)
  agreeing = lanes_that_agree(beginnings, endings) & rows.first_lanes(@numbers.size)
  for lane in rows.each_lane(agreeing) { passed.push(@numbers[lane]) }
  @numbers.clear()
}

// Returns what each sequence of this many different choices turns `start` into.
simd fn halves(choices: [Choice], direction: Direction, start: u32, length: Size) -> List<Row> {
  // Item i of a choice's multiples is its factor times the polynomial that has just bit i.
  var multiples = [[[u32(0); lanes]; 32]; max_choices]
  for at, choice in choices {
    var term = if direction == :forward { choice.append_factors } else { choice.remove_factors }
    for bit in reverse 0..32 {
      multiples[at][bit] = term
      for k in 0..lanes { term[k] = algebra.times_x(term[k]) }
    }
  }

  var checksums: List<Row> = [[start; lanes]], taken: List<u8> = [0]
  for _ in 0..length {
    var longer = List<Row>(), longer_taken = List<u8>()
    longer.reserve(checksums.size * choices.size)
    longer_taken.reserve(checksums.size * choices.size)
    for stem, before in checksums {
      for at, choice in choices {
        if taken[stem] & (u8(1) << at) != 0 { continue }
        longer.push(
          if direction == :forward {
            sum(product(before, multiples[at]), choice.checksums)
          } else {
            product(sum(before, choice.checksums), multiples[at])
          }
        )

        longer_taken.push(taken[stem] | (u8(1) << at))
      }
    }

    (checksums, taken) = (longer, longer_taken)
  }

  checksums
}

inline fn sum(first: Row, second: Row) -> Row {
  var sums = first
  for k in 0..lanes { sums[k] ^= second[k] }
  sums
}

inline fn product(row: Row, multiples: [Row; 32]) -> Row {
  var sums = [u32(0); lanes]
  for bit in 0..32 {
    for k in 0..lanes {
      sums[k] = if row[k] & (u32(1) << bit) != 0 { sums[k] ^ multiples[bit][k] } else { sums[k] }
    }
  }

  sums
}

simd fn lanes_that_agree(beginnings: [Row], endings: [Row]) -> Lanes {
  var least = [[u32.max_value(); lanes]; 4]
  for start in 0..beginnings.size by 4 {
    // The last beginning is repeated to make up four.
    var four = [[u32(0); lanes]; 4]
    for i in 0..4 { four[i] = beginnings[min(start + i, beginnings.size - 1)] }
    for ending in endings {
      for i in 0..4 {
        for k in 0..lanes { least[i][k] = min(least[i][k], four[i][k] ^ ending[k]) }
      }
    }
  }

  masks.bitmask_x16(k => min(min(least[0][k], least[1][k]), min(least[2][k], least[3][k])) == 0)
}
