// Knows how long lines tend to be, so it can tell whether the halves of a cut line go together.

pub type LineLengths { weights: List<F64>, at_least: List<F64>, total: F64 }

// Longer lines than this are counted together, and say nothing about a seam.
const long_line = 255

// The lines that have been seen so far.
pub type LineCounts { weights: List<F64> }

// No length is impossible.
pub fn LineCounts.new() -> LineCounts { LineCounts { weights: List.filled(long_line + 1, 0.3) } }

pub fn LineCounts.add(edit self, text: [u8]) {
  first = text.find('\n') else return
  (whole_lines, some(_)) = text[first + 1..].cut_last('\n') else return
  for line in whole_lines.split('\n') {
    length = min(line.size, long_line)
    for near in max(length - 1, 0)..=min(length + 1, long_line) {
      @weights[near] += if near == length { 1.0 } else { 0.25 }
    }
  }
}

pub fn LineLengths.of(counts: LineCounts) -> LineLengths {
  weights = counts.weights
  at_least = List.filled_by(weights.size, length => weights[length..].sum())
  LineLengths { weights, at_least, total: at_least.sum() }
}

// Returns how many times likelier these two lengths are as parts of one line than of two.
pub fn LineLengths.likelihood(self, before: Size, after: Size) -> F64 {
  if before + after >= long_line { return 1.0 }
  @weights[before + after] * @total / (@at_least[before] * @at_least[after])
}
