// Three clues to whether one piece of text follows another. They're all learned from the pieces
// themselves, so they suit any language, and tables and code as well as prose.

// Predicts a byte from the few before it, so it can tell whether a cut word carries on.
pub type Spelling { grams: Map<u64, Gram> = Map() }

// How often a run of bytes came after its own prefix, how often it was followed by another byte,
// and by how many different ones.
type Gram { count: u32 = 0, followed: u32 = 0, followers: u32 = 0 }

const context_size = 5

// A run of up to seven bytes, packed below a marker bit.
const empty_run: u64 = 1

fn pack(bytes: [u8]) -> u64 {
  var run = empty_run
  for byte in bytes { run = appended(run, byte) }
  run
}

inline fn appended(run: u64, byte: u8) -> u64 { (run << 8) | u64(byte) }

pub fn Spelling.new() -> Spelling { Spelling {} }

pub fn Spelling.learn(edit self, text: [u8]) {
  for start in 0..text.size {
    var run = empty_run
    for byte in text[start..].first_items(context_size + 1) {
      longer = appended(run, byte)
      edit gram = @grams.get_or_insert(longer, Gram {})
      gram.count += 1
      is_new = gram.count == 1

      edit context = @grams.get_or_insert(run, Gram {})
      context.followed += 1
      context.followers += u32(is_new)
      run = longer
    }
  }
}

// The first bytes of a piece, and the probability of each given only the ones before it.
pub type Opening { bytes: List<u8>, probabilities: List<F64> }

pub fn Spelling.opening(self, head: [u8]) -> Opening {
  bytes = head.first_items(context_size)
  probabilities = List.filled_by(bytes.size, i => {
    var probability = 1.0 / 256.0
    for start in reverse 0..=i {
      probability = @refine(probability, pack(bytes[start..i]), bytes[i]) else break
    }

    probability
  })

  Opening { bytes: copy bytes, probabilities }
}

// Returns how many times likelier the opening is after this text than it is in general.
pub fn Spelling.likelihood(self, tail: [u8], opening: Opening) -> F64 {
  var ratio = 1.0
  for i, byte in opening.bytes {
    var probability = opening.probabilities[i], reach = 0
    while reach < min(context_size - i, tail.size) {
      var context = pack(tail.last_items(reach + 1))
      for earlier in opening.bytes[..i] { context = appended(context, earlier) }
      probability = @refine(probability, context, byte) else break
      reach += 1
    }

    if reach == 0 { break }  // Later bytes only have longer contexts, which are unknown too.
    ratio *= probability / opening.probabilities[i]
  }

  ratio
}

// Blends what followed this context with the probability from a shorter one (Witten-Bell
// smoothing). Returns none if the context was never followed by anything.
inline fn Spelling.refine(self, shorter: F64, context: u64, byte: u8) -> F64? {
  seen = try @grams.get(context)
  if seen.followed == 0 { return none }
  count = @grams.get(appended(context, byte))?.count else 0
  doubt = 2.0 * F64(seen.followers)
  (F64(count) + doubt * shorter) / (F64(seen.followed) + doubt)
}

// Knows how long lines tend to be, so it can tell whether the halves of a cut line go together.
pub type LineLengths { weights: List<F64>, at_least: List<F64>, total: F64 }

// Longer lines than this are counted together, and say nothing about a seam.
const long_line = 255

pub fn LineLengths.of(texts: [[u8]]) -> LineLengths {
  var weights = List.filled(long_line + 1, 0.3)  // No length is impossible.
  for text in texts {
    first = text.find('\n') else continue
    (whole_lines, some(_)) = text[first + 1..].cut_last('\n') else continue
    for line in whole_lines.split('\n') {
      length = min(line.size, long_line)
      for near in max(length - 1, 0)..=min(length + 1, long_line) {
        weights[near] += if near == length { 1.0 } else { 0.25 }
      }
    }
  }

  at_least = List.filled_by(weights.size, length => weights[length..].sum())
  LineLengths { weights, at_least, total: at_least.sum() }
}

// Returns how many times likelier these two lengths are as parts of one line than of two.
pub fn LineLengths.likelihood(self, before: Size, after: Size) -> F64 {
  if before + after >= long_line { return 1.0 }
  @weights[before + after] * @total / (@at_least[before] * @at_least[after])
}

// Finds the pieces whose heads repeat uncommon runs of a tail's bytes, such as a name or a date.
pub type Echoes { runs: Map<u64, Echo>, piece_count: Size }

type Echo { pieces: Int = 0, last_piece: Int = -1, heads: List<u32> = [] }

const run_size = 6

pub fn Echoes.of(heads: [[u8]], tails: [[u8]]) -> Echoes {
  require heads.size == tails.size

  var runs = Map<u64, Echo>()
  for piece in 0..heads.size {
    for (is_head, text) in [(true, heads[piece]), (false, tails[piece])] {
      for start in 0..=text.size - run_size {
        edit echo = runs.get_or_insert(pack(text[start..][..run_size]), Echo {})
        if echo.last_piece == piece { continue }
        echo.last_piece = piece
        echo.pieces += 1
        if is_head { echo.heads.push(u32(piece)) }
      }
    }
  }

  // A run that's in one piece links nothing, and one that's in most of them says little.
  runs.retain((_, echo) => 1 < echo.pieces <= max(heads.size / 2, 2))
  Echoes { runs, piece_count: heads.size }
}

// Returns how strongly each piece's head echoes this tail. Shared runs tend to overlap, so they
// count for less than their sum.
pub fn Echoes.strengths(self, tail: [u8]) -> List<F64> {
  var sums = List.filled(@piece_count, 0.0), seen = Set<u64>()
  for start in 0..=tail.size - run_size {
    run = pack(tail[start..][..run_size])
    echo = @runs.get(run) else continue
    if not seen.add(run) { continue }
    rarity = (F64(@piece_count) / F64(echo.pieces)).ln()
    for piece in echo.heads { sums[piece] += rarity }
  }

  sums.map(sum => sum.sqrt())
}
