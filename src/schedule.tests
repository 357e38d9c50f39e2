import sim
import system { FakeDisk }
import ./plain/schedule as plain_schedule
import ./samples { Parts, all_that_fit, as_bytes, blocks_of, cut, diary, entry_for, joined, noise }
import ./search { Verdict }

with Fs, Disk, FileInfo, FileControl = FakeDisk.new()

const default_limit = 250_000_000

// Also checks that no search changes once it has been shown as over, and that no piece whose ends
// were kept is looked for on the disk.
fn searched(entries: [Entry], blocks: [Block], limit: Size) -> List<Search> {
  proved require pieces.are_sorted(blocks)

  var shown = List<(Int, Search)>()
  Findings { searches, reread_problems } = search_all(entries, blocks, limit, "nowhere", so_far => {
    for at, search in so_far {
      if not search.is_open() { shown.push((at, search)) }
    }
  })

  expect reread_problems.is_empty()
  for (at, search) in shown { expect search == searches[at] }
  searches
}

// Also checks that each recovered file has the right bytes.
fn verdicts(files: [List<u8>], contents: [List<u8>], limit: Size = default_limit) -> List<Verdict> {
  blocks = blocks_of(contents)
  searches = searched(files.map(file => entry_for(file)), blocks, limit)
  for at, search in searches {
    if search.verdict() is :assembled | :probable {
      expect joined(contents, blocks, search.matches[0].order) == files[at]
    }
  }

  searches.map(search => search.verdict())
}

type Run { from: u8, count: u8 }
type Runs = List<Run> where it.size <= 3

test "small backups get the plain version's verdicts, or none" (
  parts: Parts,
  runs: Runs,
  lost: Bool,
  limit: u16?,
) {
  all_parts = as_bytes(parts.map(part => part.text))
  contents = if lost { all_parts.last_items(max(parts.size - 1, 0)) } else { all_parts[..] }
  entries = runs.map(run => {
    entry_for(all_parts.last_items(Int(run.from) % 7).first_items(Int(run.count) % 7).flatten())
  })

  work_limit = if limit is some(steps) { Int(steps) } else { default_limit }
  for search in searched(entries, blocks_of(contents), work_limit) {
    fitting = all_that_fit(contents, search.entry).size
    expected: Verdict = if fitting == 0 {
      :missing
    } else if fitting == 1 {
      :assembled
    } else {
      :ambiguous
    }

    is_cut_short = limit is not none and search.verdict() is :unfinished | :probable
    expect search.verdict() == expected or is_cut_short
  }
}

test "a text with too many orders is still found" {
  file = diary(1, 6000)
  expect verdicts([file], cut(file, 200)) == [:probable]
}

test "a text is found if its last piece is little more than an end-of-file mark" {
  file = concat([diary(1, 6000), "\r\n\u{1a}"])
  expect verdicts([file], cut(file, 200)) == [:probable]
}

test "a later round tries a group that was too large for the first" {
  contents = noise(1, List.filled(11, 8))
  expect verdicts([contents.flatten()], contents) == [:assembled]
  expect verdicts([contents.flatten()], contents, limit: 100_000) == [:unfinished]
}

test "noise with far too many orders is unfinished, and nothing is guessed" {
  contents = noise(1, List.filled(40, 300))
  searches = searched([entry_for(contents.flatten())], blocks_of(contents), default_limit)
  expect searches[0].verdict() == :unfinished and searches[0].matches.is_empty()
}

test "recovering the small files leaves few enough pieces for a large one" {
  contents = noise(1, List.filled(60, 300))
  large = contents[..9].flatten()
  expect verdicts([large], contents) == [:unfinished]

  small = contents[9..].chunks(3).map(part => part.flatten())
  expect verdicts([large] + small, contents) == [:probable] + List.filled(17, Verdict.assembled)
}

test "a doubtful file's pieces aren't searched again as spare ones" {
  contents = noise(1, List.filled(16, 20))
  (risky, large) = (contents[..7].flatten(), contents[7..].flatten())
  expect verdicts([large], contents)[0] is :doubtful | :ambiguous
  expect verdicts([risky, large], contents) == [:doubtful, :probable]
}

test "a file that shares pieces with a recovered one is still found" {
  contents = noise(1, List.filled(11, 8))
  expect verdicts([contents[..4].flatten(), contents.flatten()], contents)
    == [:assembled, :assembled]
}

test "a file of very many pieces is ambiguous if either of two could end it" {
  lines = List.filled(20_000, copy "tick tock\n".bytes)
  file = concat([lines.flatten(), samples.twins[0]])
  expect verdicts([file], lines + as_bytes(samples.twins)) == [:ambiguous]
}

// Expects the same matches, risks and progress as the plain search, after the same number of steps.
fn expect_plain_answers(files: [List<u8>], contents: [List<u8>], limit: Size) {
  blocks = blocks_of(contents)
  entries = files.map(file => entry_for(file))
  expected = plain_schedule.search_all(entries, blocks, limit)
  for at, search in searched(entries, blocks, limit) {
    expect samples.outcome(search) == samples.outcome(expected[at])
  }
}

test "generated backups get the plain search's answers" (scale: u8) {
  piece_size = sim.one_of([8, 30, 100])
  files = List.filled_by(Sim.below(6) + 1, _ => samples.any_file(Sim.below(12 * piece_size)))
  contents = files.flat_map(file => cut(file, piece_size)).filter(_ => Sim.below(20) > 0)
  expect_plain_answers(files, contents, Sim.below(1 + Int(scale) * 500))
}

test "a family backup gets the plain search's answers, over several rounds" {
  set_time_limit(120s)
  letters = List.filled_by(8, seed => diary(seed, 150 + 170 * seed))
  files = letters + noise(1, [130, 250, 333, 470, 1250])
  contents = files.flat_map(file => cut(file, 100))
  expect_plain_answers(files, contents[1..20] + contents[21..], 6_000_000)
}

test max_text_pieces {
  0             => 362
  default_limit => 5792
}

// Returns the blocks with some or all of their excerpts left on the disk.
fn with_fewer_excerpts(blocks: [Block]) -> List<Block> {
  one_in = Sim.below(3) + 1
  var fewer = copy blocks
  for edit block in fewer {
    if block.is_text() and Sim.below(one_in) == 0 { block.ends = :on_disk }
  }

  fewer
}

test "a search is the same whichever ends are read again" (seed: u8) {
  files = [diary(seed, 1500), samples.any_file(Sim.below(300)), samples.any_file(Sim.below(1500))]
  entries = files.map(file => entry_for(file))
  contents = files.flat_map(file => cut(file, 100))
  for at, piece in contents { Fs.files["pieces/{at}"] = piece }

  blocks = blocks_of(contents)
  expect search_all(entries, with_fewer_excerpts(blocks), 1_000_000, "pieces", _ => {})
    == Findings { searches: searched(entries, blocks, 1_000_000) }
}

test "no file is ruled out because ends can't be read again" (seed: u8) {
  file = diary(seed, 1500)
  blocks = with_fewer_excerpts(blocks_of(cut(file, 100)))
  findings = search_all([entry_for(file)], blocks, 1_000_000, "nowhere", _ => {})
  expect findings.searches[0].verdict() is :probable | :unfinished
}
