// Finds the pieces whose heads repeat uncommon runs of a tail's bytes, such as a name or a date.
//
// The runs are dealt into classes by their bytes. Each class is counted by itself, so the work can
// be shared among cores, and its table fits in a core's cache.
import masks
import parallel
import ./excerpt { end_size }
import ./hashing { fibonacci_64 }
import ./rows { each_lane }

const run_size = 6
const class_count = 32

pub type Echoes { classes: List<Class>, piece_count: Size, rarities: List<F64> }

// The runs of one class that are in some heads, and in more than one piece but not in most.
// `mentions` has where each is first in each tail, and `first_mentions` where each tail's begin.
type Class {
  echoes: List<Echo>,
  heads: List<u32>,
  mentions: List<Mention>,
  first_mentions: List<u32>,
}

// A run's heads go from its `first_head` to the next run's.
type Echo { pieces: u32, first_head: u32 }
type Mention { run: u32, at: u32 }

pub fn Echoes.of(heads: [[u8]], tails: [[u8]]) -> Echoes {
  require heads.size == tails.size, tails.all(tail => tail.size <= end_size)

  classes = parallel.filled_by(class_count, class => Class.of(heads, tails, u8(class)))
  rarities =
    List.filled_by(most_pieces(heads.size) + 1, pieces => (F64(heads.size) / F64(pieces)).ln())
  Echoes { classes, piece_count: heads.size, rarities }
}

// Returns how strongly each piece's head echoes this piece's tail. Shared runs tend to overlap, so
// they count for less than their sum.
pub fn Echoes.strengths(self, piece: Int) -> List<F64> {
  // The last bits of a sum depend on its order, which is that of the tail.
  var class_at = [u8(0); end_size], run_at = [no_run; end_size]
  for number, class in @classes {
    for mention in class.mentions[class.first_mentions[piece]..class.first_mentions[piece + 1]] {
      (class_at[mention.at], run_at[mention.at]) = (u8(number), mention.run)
    }
  }

  var sums = List.filled(@piece_count, 0.0)
  for at, run in run_at {
    if run == no_run { continue }
    class = @classes[class_at[at]]
    rarity = @rarities[class.echoes[run].pieces]
    for head in class.heads[class.echoes[run].first_head..class.echoes[run + 1].first_head] {
      sums[head] += rarity
    }
  }

  for edit sum in sums { sum = sum.sqrt() }
  sums
}

fn Class.of(heads: [[u8]], tails: [[u8]], class: u8) -> Class {
  var census = Census {}, in_heads = List<Mention>(), in_tails = List<Mention>()
  var head_ends = List<Int>(), tail_ends = List<Int>()
  for piece in 0..heads.size {
    census.count_in(heads[piece], class, u32(2 * piece + 2), edit in_heads)
    census.count_in(tails[piece], class, u32(2 * piece + 3), edit in_tails)
    head_ends.push(in_heads.size)
    tail_ends.push(in_tails.size)
  }

  // Each `first_head` starts at the end of its run's heads, and moves back as they're filled in.
  var echoes = List<Echo>(), total: u32 = 0
  numbers = census.runs.map(run => {
    if not (1 < run.pieces <= most_pieces(heads.size) and 0 < run.heads) { return no_run }
    total += run.heads
    echoes.push(Echo { pieces: run.pieces, first_head: total })
    u32(echoes.size - 1)
  })

  echoes.push(Echo { pieces: 0, first_head: total })
  var pieces = List.filled(total, u32(0))
  var mentions = List<Mention>()
  var first_mentions: List<u32> = [0]
  var head_start = 0, tail_start = 0
  for piece in 0..heads.size {
    for mention in in_heads[replace(edit head_start, head_ends[piece])..head_ends[piece]] {
      if numbers[mention.run] == no_run { continue }
      edit echo = echoes[numbers[mention.run]]
      echo.first_head -= 1
      pieces[echo.first_head] = u32(piece)
    }

    for mention in in_tails[replace(edit tail_start, tail_ends[piece])..tail_ends[piece]] {
      if numbers[mention.run] != no_run {
        mentions.push(Mention { ..mention, run: numbers[mention.run] })
      }
    }

    first_mentions.push(u32(mentions.size))
  }

  echoes.shrink_to_fit()
  mentions.shrink_to_fit()
  Class { echoes, heads: pieces, mentions, first_mentions }
}

// A run that's in one piece links nothing, and one that's in most of them says little.
fn most_pieces(piece_count: Size) -> Size { max(piece_count / 2, 2) }

// Numbers the different runs, with a hash table of those numbers that's at most half full.
type Census { runs: List<Run> = [], slots: List<u32> = [no_run] }

// How many pieces and heads a run is in. Piece p's head is text 2p + 2, and its tail is the next.
type Run { bytes: u64, last_text: u32 = 0, pieces: u32 = 0, heads: u32 = 0 }

const no_run = u32.max_value()

inline fn class_of(first: u8, third: u8, last: u8) -> u8 {
  (first +% (third ^ (last +% last)) +% last) % class_count
}

// Appends the first mention of each of the class's runs in a text.
simd fn Census.count_in(
  edit self,
  text: [u8],
  class: u8,
  text_number: u32,
  edit mentions: List<Mention>,
) {
  count = text.size - run_size + 1
  for start in 0..count by 64 {
    // The last stretch overlaps the one before, if there is one.
    from = min(start, count - 64)
    var in_class: u64 = 0
    if from >= 0 {
      part = text[from..][..64 + run_size - 1]
      in_class = masks.bitmask_x64(k => class_of(part[k], part[k + 2], part[k + 5]) == class)
        >> (start - from)
    } else {
      for k in 0..count {
        in_class |= u64(class_of(text[k], text[k + 2], text[k + 5]) == class) << k
      }
    }

    for k in each_lane(in_class) {
      at = start + k
      number = @number_of((u64(text.load_le32(at)) << 16) | u64(text.load_le16(at + 4)))
      edit run = @runs[number]
      if run.last_text == text_number { continue }
      run.pieces += u32(run.last_text / 2 != text_number / 2)
      run.heads += 1 - text_number % 2
      run.last_text = text_number
      mentions.push(Mention { run: number, at: u32(at) })
    }
  }
}

inline fn Census.home_of(self, bytes: u64) -> Int {
  Int((bytes *% fibonacci_64).mul_high(u64(@slots.size)))
}

inline fn Census.number_of(edit self, bytes: u64) -> u32 {
  var at = @home_of(bytes)
  while @slots[at] != no_run {
    if @runs[@slots[at]].bytes == bytes { return @slots[at] }
    at = (at + 1) & (@slots.size - 1)
  }

  @slots[at] = u32(@runs.size)
  @runs.push(Run { bytes })
  if 2 * @runs.size > @slots.size { @enlarge() }
  u32(@runs.size - 1)
}

fn Census.enlarge(edit self) {
  @slots = List.filled(4 * @slots.size, no_run)
  for number, run in @runs {
    var at = @home_of(run.bytes)
    while @slots[at] != no_run { at = (at + 1) & (@slots.size - 1) }
    @slots[at] = u32(number)
  }
}
