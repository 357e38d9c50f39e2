// Counts the sequences that can be drawn from some pieces. These counts say how much work a search
// would be, and how many chances it would have to match by accident.

// Counting stops here, which is far beyond what could be searched.
const countless = 1e30

// Item n is the number of different sequences of n pieces. The list ends when the pieces run out,
// or else at the first number above `countless`.
pub type Counts = List<F64>

pub fn of_nothing() -> Counts { [1.0] }

// Identical pieces make just one sequence of each length.
pub fn of_copies(copies: Size) -> Counts { List.filled(copies + 1, 1.0) }

// Returns the counts for each number of pieces up to `most`, where no two are the same.
pub fn of_distinct(most: Size) -> List<Counts> {
  var all: List<Counts> = [of_nothing()]
  for count in 0..most { all.push(interleave(all[count], of_copies(1))) }
  all
}

// Returns the counts for two sets of pieces together, given that they have no contents in common.
pub fn interleave(first: [F64], second: [F64]) -> Counts {
  (long, short) = if first.size >= second.size { (first, second) } else { (second, first) }
  var counts = Counts()
  for length in 0..long.size + short.size - 1 {
    var count = 0.0, placements = 1.0
    for from_short in 0..min(length + 1, short.size) {
      from_long = length - from_short
      if from_long < long.size { count += placements * short[from_short] * long[from_long] }
      placements = placements * F64(from_long) / F64(from_short + 1)
    }

    counts.push(count)
    if count > countless { break }
  }

  counts
}
