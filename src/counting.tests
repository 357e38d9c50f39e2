type Copies = List<Few> where it.size <= 3
type Few = Int where 0 <= it <= 3

fn counts_of(copies: [Int]) -> Counts {
  var counts = of_nothing()
  for each_block in copies { counts = interleave(counts, of_copies(each_block)) }
  counts
}

fn count_by_listing(edit copies: List<Int>, length: Int) -> Int {
  if length == 0 { return 1 }
  var count = 0
  for block in 0..copies.size {
    if copies[block] == 0 { continue }
    copies[block] -= 1
    count += count_by_listing(edit copies, length - 1)
    copies[block] += 1
  }

  count
}

test "the counts are those that listing every sequence gives" (copies: Copies) {
  var left = copies.map(n => Int(n))
  listed = List.filled_by(left.sum() + 1, length => F64(count_by_listing(edit left, length)))
  expect counts_of(left) == listed
}

test "twelve different pieces have 12! orders" {
  expect counts_of(List.filled(12, 1))[12] == 479_001_600.0
}

test "many copies of one piece have few orders" {
  expect counts_of([1, 10_000, 1])[10_002] == 10_002.0 * 10_001.0
}

test "counting stops before it overflows" {
  counts = counts_of(each([10_000, 10_000], List.filled(500, 1)))
  expect counts.size < 110 and counts.all(count => count.is_finite())
  expect counts[counts.size - 1] > countless
}
