// Two clues to whether one piece of text follows another, besides its spelling. They're all learned
// from the pieces themselves, so they suit any language, and tables and code as well as prose.

// Knows how long lines tend to be, so it can tell whether the halves of a cut line go together.
pub type LineLengths { weights: List<F64>, at_least: List<F64>, total: F64 }

// Longer lines than this are counted together, and say nothing about a seam.
const long_line = 255

pub fn LineLengths.of(texts: [[u8]]) -> LineLengths {
  var weights = List.filled(long_line + 1, 0.3)  // No length is impossible.
  for text in texts {
    first = text.find('\n') else continue
    (whole_lines, some(_)) = text[first + 1..].cut_last('\n') else continue
    for line in whole_lines.split('\n') {
      length = min(line.size, long_line)
      for near in max(length - 1, 0)..=min(length + 1, long_line) {
        weights[near] += if near == length { 1.0 } else { 0.25 }
      }
    }
  }

  at_least = List.filled_by(weights.size, length => weights[length..].sum())
  LineLengths { weights, at_least, total: at_least.sum() }
}

// Returns how many times likelier these two lengths are as parts of one line than of two.
pub fn LineLengths.likelihood(self, before: Size, after: Size) -> F64 {
  if before + after >= long_line { return 1.0 }
  @weights[before + after] * @total / (@at_least[before] * @at_least[after])
}

// Finds the pieces whose heads repeat uncommon runs of a tail's bytes, such as a name or a date. It
// has the telling runs of each tail, in order, and the pieces that have each run in their heads.
pub type Echoes { in_tails: List<List<u32>>, echoes: List<Echo>, heads: List<u32> }

type Echo { rarity: F64, first_head: u32, end_head: u32 }

const run_size = 6

pub fn Echoes.of(heads: [[u8]], tails: [[u8]]) -> Echoes {
  require heads.size == tails.size

  var census = Census {}, in_heads = List<List<u32>>(), in_tails = List<List<u32>>()
  for piece in 0..heads.size {
    in_heads.push(census.count_in(heads[piece], u32(2 * piece + 2)))
    in_tails.push(census.count_in(tails[piece], u32(2 * piece + 3)))
  }

  // A run that's in one piece links nothing, and one that's in most of them says little.
  most = max(heads.size / 2, 2)
  rarities = List.filled_by(most + 1, pieces => (F64(heads.size) / F64(pieces)).ln())
  var echoes = List<Echo>(), total: u32 = 0
  numbers = (take census.runs).map(run => {
    if not (1 < run.pieces <= most and 0 < run.heads) { return no_run }
    echoes.push(Echo { rarity: rarities[run.pieces], first_head: total, end_head: total })
    total += run.heads
    u32(echoes.size - 1)
  })

  var pieces = List.filled(total, u32(0))
  for piece, runs in take in_heads {
    for run in runs {
      if numbers[run] == no_run { continue }
      edit echo = echoes[numbers[run]]
      pieces[echo.end_head] = u32(piece)
      echo.end_head += 1
    }
  }

  for edit runs in in_tails {
    for edit run in runs { run = numbers[run] }
    runs.retain(number => number != no_run)
  }

  Echoes { in_tails, echoes, heads: pieces }
}

// Returns how strongly each piece's head echoes this piece's tail. Shared runs tend to overlap, so
// they count for less than their sum.
pub simd fn Echoes.strengths(self, piece: Int) -> List<F64> {
  var sums = List.filled(@in_tails.size, 0.0)
  for number in @in_tails[piece] {
    echo = @echoes[number]
    for head in @heads[echo.first_head..echo.end_head] { sums[head] += echo.rarity }
  }

  for edit sum in sums { sum = sum.sqrt() }
  sums
}

// Numbers the different runs, with a hash table of those numbers that's at most half full.
type Census { runs: List<Run> = [], slots: List<u32> = [] }

// How many pieces and heads a run is in. Piece p's head is text 2p + 2, and its tail is the next.
type Run { bytes: u64, last_text: u32 = 0, pieces: u32 = 0, heads: u32 = 0 }

const no_run = u32.max_value()

// Returns the numbers of a text's runs, once each, in the order that they first appear.
fn Census.count_in(edit self, text: [u8], text_number: u32) -> List<u32> {
  if 2 * (@runs.size + text.size) > @slots.size { @resize(2 * (@runs.size + text.size)) }

  var all_bytes = List<u64>(), window: u64 = 0
  all_bytes.reserve(text.size)
  for at, byte in text {
    window = ((window << 8) | u64(byte)) % (1 << (8 * run_size))
    if at >= run_size - 1 { all_bytes.push(window) }
    @slots.prefetch(@home_of(window))
  }

  for bytes in all_bytes { @runs.prefetch(@slots[@home_of(bytes)]) }

  var numbers = List.filled(all_bytes.size, no_run), count = 0
  for bytes in all_bytes {
    number = @number_of(bytes)
    edit run = @runs[number]
    is_new = run.last_text != text_number
    run.pieces += u32(run.last_text / 2 != text_number / 2)
    run.heads += u32(is_new & (text_number % 2 == 0))
    run.last_text = text_number
    numbers[count] = number
    count += Int(is_new)
  }

  copy numbers[..count]
}

inline fn Census.home_of(self, bytes: u64) -> Int {
  Int((bytes *% 0x9e37_79b9_7f4a_7c15) >> 32) & (@slots.size - 1)
}

inline fn Census.number_of(edit self, bytes: u64) -> u32 {
  var at = @home_of(bytes)
  while @slots[at] != no_run {
    if @runs[@slots[at]].bytes == bytes { return @slots[at] }
    at = (at + 1) & (@slots.size - 1)
  }

  @slots[at] = u32(@runs.size)
  @runs.push(Run { bytes })
  @slots[at]
}

fn Census.resize(edit self, least: Size) {
  @slots = List.filled(1 << least.bit_width(), no_run)
  for number, run in @runs {
    var at = @home_of(run.bytes)
    while @slots[at] != no_run { at = (at + 1) & (@slots.size - 1) }
    @slots[at] = u32(number)
  }
}
