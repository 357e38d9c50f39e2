// reassemble INDEX PIECES OUT
//
// Works out which pieces make up each file that the index lists, and writes those files.
import cli
import io
import system
import ./confirmed { Confirmed, Source }
import ./index
import ./lookalikes { Lookalikes, count_among }
import ./open_files
import ./pieces { Block, BlockId }
import ./report
import ./schedule
import ./search { Search }
import ./storage { Output }
import ./target { Target }
import ./writers { Searched, WriteFailures }

// Reassembles the files in INDEX from the nameless pieces in the folder PIECES, and writes them to
// the new or empty folder OUT. Each line of INDEX has a CRC-32 in hex, a size in bytes and a name.
data Options {
  index: cli.File,
  pieces: cli.File,
  out: cli.File,
  work_limit: Size = 250_000_000,  // the most steps to spend on one file
  verbose: Bool,                   // list the pieces of each file, in order
  confirmed: List<cli.File>,       // go on from the files in FOLDER, which you vouch for
  leftovers: Bool,                 // list the pieces that are unaccounted for
}

Options is cli.Cli {
  index as "INDEX",
  pieces as "PIECES",
  out as "OUT",
  work_limit as "--work-limit STEPS",
  verbose as "-v --verbose",
  confirmed as "--confirmed FOLDER"
}

table Exit        | code: u8 {
  all_recovered   | 0
  some_unresolved | 1
  not_started     | 2
  file_trouble    | 3
  report_lost     | 101
}

// A file is only written as a draft, and only gets a name by `name_draft`.
claim never uses files except [files.read, Output.open, Output.draft, Output.name_draft, io.sync]

fn main() -> u8 {
  options = cli.read<Options>("reassemble") catch e { return cli.report(e) }
  exit = run(options) catch e {
    warn(match e {
      index.Error(bad) => "line {bad.line_number} of the index: {bad.problem.message}"
      storage.Refusal(refusal) => refusal.message
      confirmed.BadFolder(bad) => "can't use {bad.folder}: {bad.refusal.message}"
      confirmed.BadFile(bad) => "can't confirm {bad.name} in {bad.folder}: {bad.reason}"
      confirmed.Ambiguous(it) => {
        folders = "{it.first_folder} and {it.second_folder}"
        "can't confirm {it.name}: it's ambiguous, since {folders} have different contents that fit"
      }
      io.Error(error) => "{error}"
    })

    Exit.not_started
  }

  exit.code
}

fn run(options: Options) -> Exit {
  // No output is made until each folder of confirmed files has passed, and is known not to hold it.
  claim before Output.open(out, _) {
    Confirmed.open(options.confirmed.map(source_of), _, _, out) returned _
  }

  // An entry's lookalikes are counted in the whole index, with itself and the confirmed ones.
  claim before print_matches(search, _, count, _, _) {
    any index.parse(_) returned listed {
      count == count_among(listed, search.entry.size, search.entry.checksum)
    }
  }

  // A run only exits with 0, 1 or 3 if all that it printed was then found to have been written.
  claim if succeeds and result.code != 101 {
    after Console.print(_) returned _ { Stdout.flush returned :done }
  }

  max_writers = open_files.limit_threads()
  entries = index.parse(io.read(options.index.path()))
  pieces_folder = options.pieces.path()
  _ = io.Folder.open_to_read(pieces_folder)  // A mistyped folder shouldn't leave an output behind.
  sources = options.confirmed.map(source_of)
  checked = Confirmed.open(sources, entries, pieces_folder, options.out.path())
  output = Output.open(options.out.path(), pieces_folder)

  storage.Scan { pieces: loose, problems } =
    storage.scan(pieces_folder, schedule.max_text_pieces(options.work_limit))
  for problem in problems { warn("left out {problem}") }
  all_blocks = pieces.into_blocks(loose)
  confirmations = checked.trace_all(all_blocks, options.work_limit)

  // The search sees neither the confirmed entries nor their pieces.
  others = entries.filter(entry => not confirmations.has(entry.name))
  (blocks, set_aside) = confirmed.set_aside(all_blocks, confirmations)
  writers.Results { searched, reread_problems: unread } =
    writers.search_and_write(others, blocks, options.work_limit, pieces_folder, output, max_writers)
  for problem in unread { warn("couldn't reread {problem}") }

  alike = Lookalikes.among(entries)
  has_every_piece = problems.is_empty()
  var recovered = 0, used = List<BlockId>(), at = 0
  var had_trouble = not has_every_piece or not unread.is_empty()
  for entry in entries {
    if confirmations.get(entry.name) is some(confirmation) {
      Console.print(report.confirmed_line(entry.name, confirmation.tracing, has_every_piece))
      if options.verbose { print_pieces(confirmation.piece_names) }
      recovered += 1
      continue
    }

    Searched { search, write_failures } = searched[at]
    Console.print(report.verdict_line(search, has_every_piece, set_aside))
    alike_count = alike.count(search.entry.size, search.entry.checksum)
    print_matches(search, write_failures, alike_count, blocks, options.verbose)
    is_written = write_failures.is_empty()
    if not is_written { had_trouble = true }
    if is_written and search.is_recovered() {
      recovered += 1
      used.extend(search.matches[0].order)
    }

    at += 1
  }

  if options.leftovers {
    names = pieces.without(blocks, used).flat_map(block => block.names)
    for line in report.leftover_lines(names) { Console.print(line) }
  }

  Console.print("recovered {recovered.with_commas()} of {entries.size.with_noun("file", "files")}")
  if Stdout.flush() is :failed(_) { return :report_lost }  // The runtime would only override a 0.
  if had_trouble { return :file_trouble }
  if recovered == entries.size { :all_recovered } else { :some_unresolved }
}

fn source_of(folder: cli.File) -> Source { Source { path: folder.path(), name: folder.text() } }

// `alike_count` entries have this one's size and checksum.
fn print_matches(
  search: Search,
  write_failures: WriteFailures,
  alike_count: Size,
  blocks: [Block],
  is_verbose: Bool,
) {
  // Each folder is given with the risk of the match that's in it, and then with that one's pieces.
  claim before report.match_line(folder, shown) {
    any position in 0..search.matches.size {
      folder == target.folder_for(search, position) and identical(shown, search.matches[position])
    }
  }

  claim before pieces.names_in(_, order) {
    last report.match_line(_, shown) returned _ and order == shown.order
  }

  // No file that has bytes and a lookalike is said to be in recovered/ without a warning.
  claim after report.match_line(folder, _) returned _ {
    folder != "recovered"
      or search.entry.size == 0
      or alike_count < 2
      or Console.print(report.lookalike_line(alike_count)) called
  }

  for position, found in search.matches {
    if write_failures.get(position) is some(reason) {
      Console.print(report.detail_line("not written"))
      warn("couldn't write {Target.of(search, position).name}: {reason}")
      continue
    }

    Console.print(report.match_line(target.folder_for(search, position), found))
    if search.is_recovered() and search.entry.size > 0 and alike_count > 1 {
      Console.print(report.lookalike_line(alike_count))
    }

    if is_verbose { print_pieces(pieces.names_in(blocks, found.order)) }
  }
}

fn print_pieces(names: [Text]) {
  for name in names { Console.print(report.piece_line(name)) }
}

fn warn(message: Str) { Log.line("reassemble: {system.unquoted_line(message)}") }
