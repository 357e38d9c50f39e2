import io
import random
import system { FakeDisk }
import ./plain/tracing as plain_tracing
import ./samples { Parts, as_bytes, blocks_of, cut, entry_for, joined, noise }

with Fs, Disk, FileInfo, FileControl = FakeDisk.new()

const default_limit = 250_000_000

fn traced(file: [u8], blocks: [Block], limit: Size = default_limit) -> Tracing {
  proved require pieces.are_sorted(blocks)

  Fs.files["checked/file"] = copy file
  original.with_original(io.Folder.open_to_read("checked"), entry_for(file), it => {
    trace(it, blocks, Catalog.new(blocks), limit)
  })
}

fn expect_plain_answer(file: [u8], contents: [List<u8>], limit: Size = default_limit) {
  blocks = blocks_of(contents)
  expected = plain_tracing.best_way(file, contents)
  match traced(file, blocks, limit) {
    :made_of(order) => expect order.map(id => joined(contents, blocks, [id])) == expected
    :no_order => expect expected is none
    :out_of_work => expect limit < default_limit
  }
}

test "a small file gets the plain version's pieces, or runs out of work" (
  file: Parts,
  parts: Parts,
  has_its_own: Bool,
  limit: u16?,
) {
  own = as_bytes(file.map(part => part.text))
  others = as_bytes(parts.map(part => part.text))
  work_limit = if limit is some(steps) { Int(steps) % 2000 } else { default_limit }
  expect_plain_answer(own.flatten(), if has_its_own { own + others } else { others }, work_limit)
}

test "a file that repeats itself gets the plain version's pieces, however long they are" {
  // With the longer units, pieces fall on either side of a prefix's size, and then of a stride.
  (unit, rounds) = each((1, 1500), (prefix_size / 2, 300), (1500, 30))
  letters = noise(1, [unit, unit])
  var rng = random.new(unit)
  for _ in 0..rounds {
    file = List.filled_by(rng.between(1, 14), _ => letters[if rng.chance(0.8) { 0 } else { 1 }])
    contents = List.filled_by(rng.between(1, 10), _ => {
      file[rng.below(file.size)..].first_items(rng.between(1, 4)).flatten()
    })

    expect_plain_answer(file.flatten(), contents)
  }
}

test "a piece with the right prefix, length and CRC-32 isn't enough" {
  start = "x".repeat(prefix_size)
  expect traced(start + "plumless", blocks_of(as_bytes([start + "buckeroo"]))) == :no_order
}

test "no work is too little for any file that has bytes" {
  blocks = blocks_of(as_bytes(each([], ["a"], ["b"], ["too long"])))
  expect traced("a", blocks, limit: 0) == :out_of_work
  expect traced("", blocks, limit: 0) == :made_of([])
}

test "pieces of 4 KiB cost no more than a gigabyte can afford, among those of other sizes" {
  file = noise(1, [100 * 4096])[0]
  strays = noise(2, List.filled_by(200, at => at + 1) + List.filled_by(50, at => 4000 + 100 * at))
  limit = default_limit / (1 << 18) * 100
  expect traced(file, blocks_of(cut(file, 4096) + strays), limit) is :made_of(_)
  expect traced(file, blocks_of(cut(file, 4096)[..99] + strays), limit) == :no_order
}

// Returns the file's beginnings of these sizes, with one byte changed.
fn near_copies(file: [u8], changed_at: Size, sizes: [Int]) -> List<List<u8>> {
  var other = copy file
  other[changed_at] ^= 1
  sizes.map(size => copy other[..size])
}

test "pieces that start as the file does aren't each worth a read, wherever they differ" (
  seed: u8,
) {
  var rng = random.new(Int(seed))
  changed_at = rng.between(prefix_size, 5000)
  sizes = List.filled_by(600, _ => changed_at + rng.between(1, 3000))
  file = rng.bytes(changed_at + 3001)
  own_size = sizes[0] - rng.below(2)
  contents = [copy file[..own_size], copy file[own_size..]] + near_copies(file, changed_at, sizes)

  blocks = blocks_of(contents)
  expect pieces.names_in(blocks, traced(file, blocks).order()) == ["0", "1"]
  expect Disk.read_at.calls.size < 60
}

test "each size that's passed over has the same price, so a work limit always means the same" {
  file = noise(1, [1000])[0]
  longer = each(0, 1, 2, 3, 7, 8, 300)
  strays = near_copies(file, prefix_size, List.filled_by(50 + longer, at => 551 + at))
  blocks = blocks_of(cut(file, 600) + strays)
  steps = 2 * (64 + 2 + 128) + 128 * longer
  expect traced(file, blocks, steps) is :made_of(_)
  expect traced(file, blocks, steps - 1) == :out_of_work
}

test "a file that was cut in several ways is traced, though most of them have lost its end" {
  file = noise(1, [1 << 16])[0]
  incomplete = cut(file, 512)[..127] + cut(file, 256)[..255]
  expect traced(file, blocks_of(incomplete), limit: 1_000_000) == :no_order

  with_a_whole_one = blocks_of(incomplete + cut(file, 257))
  expect traced(file, with_a_whole_one, limit: 1_000_000).order().size == 256
}

test "stray pieces of zeros don't hide the way through a run of them" {
  file = concat([List.filled(500 * 128, u8(0)), "end"])
  strays = [201, 333].map(size => List.filled(size, u8(0)))
  expect traced(file, blocks_of(cut(file, 128) + strays), limit: 5_000_000).order().size == 501
}

test "a dead end isn't one for a trail that has kept the piece that ran short" {
  expect_plain_answer("abcab", as_bytes(["ab", "c", "a", "bc"]))
}
