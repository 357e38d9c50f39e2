import crc
import ./samples { as_bytes, blocks_of, noise, whole_pool }

test "only the group that has the file passes, in any lane" {
  (length, wanted) = (each(2..=max_length), each(0, 7, 15))
  contents = noise(1, List.filled_by(lanes * length, i => 200 - i))
  pool = whole_pool(blocks_of(contents))
  var screen = Screen.new(Shape { choices: length, length }), passed = List<Int>()
  for number in 0..lanes {
    group = List.filled_by(length, i => Share { shelf: number * length + i, count: 1 })
    expect shape_of(pool, group) == screen.shape
    screen.add(pool, group, 100 + number)
  }

  screen.flush(crc.crc32(0, contents.chunk(wanted, length).reversed().flatten()), edit passed)
  expect passed == [100 + wanted] and not screen.is_full()
}

test "a group that could use a block twice has no shape" {
  pool = whole_pool(blocks_of(as_bytes(["ab", "ab", "cd", "e"])))
  last = Share { shelf: 1, count: 1 }
  expect shape_of(pool, [Share { shelf: 0, count: 1 }, last]) == Shape { choices: 3, length: 2 }
  expect shape_of(pool, [Share { shelf: 0, count: 2 }, last]) is none
}
