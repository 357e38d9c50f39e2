// reassemble INDEX PIECES OUT
//
// Works out which pieces make up each file that the index lists, and writes those files.
import cli
import io
import system
import ./confirmed { Confirmed, Source }
import ./index { Entry }
import ./lookalikes { Lookalikes, count_among }
import ./open_files
import ./pieces { Block }
import ./recovery { Recovery }
import ./report
import ./search { Search }
import ./storage { Output }
import ./target { Target }
import ./writers { Searched, WriteFailures }

// Reassembles the files in INDEX from the nameless pieces in the folder PIECES, and writes them to
// the new or empty folder OUT. Each line of INDEX has a CRC-32 in hex, a size in bytes and a name.
data Options {
  index: cli.File,
  pieces: cli.File,
  out: cli.File,
  work_limit: Size = 250_000_000,  // the most steps to spend on one file
  verbose: Bool,                   // list the pieces of each file, in order
  confirmed: List<cli.File>,       // go on from the files in FOLDER, which you vouch for
  leftovers: Bool,                 // list the pieces that are unaccounted for
}

Options is cli.Cli {
  index as "INDEX",
  pieces as "PIECES",
  out as "OUT",
  work_limit as "--work-limit STEPS",
  verbose as "-v --verbose",
  confirmed as "--confirmed FOLDER"
}

table Exit        | code: u8 {
  all_recovered   | 0
  some_unresolved | 1
  not_started     | 2
  file_trouble    | 3
  report_lost     | 101
}

// A file is only written as a draft, and only gets a name by `name_draft`.
claim never uses files except [files.read, Output.open, Output.draft, Output.name_draft, io.sync]

fn main() -> u8 {
  options = cli.read<Options>("reassemble") catch e { return cli.report(e) }
  exit = run(options) catch e {
    warn(match e {
      index.Error(bad) => "line {bad.line_number} of the index: {bad.problem.message}"
      storage.Refusal(refusal) => refusal.message
      confirmed.BadFolder(bad) => "can't use {bad.folder}: {bad.refusal.message}"
      confirmed.BadFile(bad) => "can't confirm {bad.name} in {bad.folder}: {bad.reason}"
      confirmed.Ambiguous(it) => {
        folders = "{it.first_folder} and {it.second_folder}"
        "can't confirm {it.name}: it's ambiguous, since {folders} have different contents that fit"
      }
      io.Error(error) => "{error}"
    })

    Exit.not_started
  }

  exit.code
}

fn run(options: Options) -> Exit {
  // No output is made until each folder of confirmed files has passed, and is known not to hold it.
  claim before Output.open(out, _) {
    Confirmed.open(options.confirmed.map(source_of), _, _, out) returned _
  }

  // An entry's lookalikes are counted in the whole index, with itself and the confirmed ones.
  claim before print_matches(search, _, count, _, _) {
    any index.parse(_) returned listed {
      count == count_among(listed, search.entry.size, search.entry.checksum)
    }
  }

  // A run only exits with 0, 1 or 3 if all that it printed was then found to have been written.
  claim if succeeds and result.code != 101 {
    after Console.print(_) returned _ { Stdout.flush returned :done }
  }

  writer_count = open_files.limit_threads()
  entries = index.parse(io.read(options.index.path()))
  pieces_folder = options.pieces.path()
  _ = io.Folder.open_to_read(pieces_folder)  // A mistyped folder shouldn't leave an output behind.
  sources = options.confirmed.map(source_of)
  checked = Confirmed.open(sources, entries, pieces_folder, options.out.path())
  output = Output.open(options.out.path(), pieces_folder)

  done = recovery.recover(
    entries, checked, options.work_limit, pieces_folder, output, writer_count, warn,
  )
  exit = exit_for(done)
  print_report(entries, done, options.verbose, options.leftovers)
  if Stdout.flush() is :failed(_) { return :report_lost }  // The runtime would only override a 0.
  exit
}

fn exit_for(done: Recovery) -> Exit {
  if done.had_file_trouble() { return :file_trouble }
  if done.recovered_count() == done.outcomes.size { :all_recovered } else { :some_unresolved }
}

fn source_of(folder: cli.File) -> Source { Source { path: folder.path(), name: folder.text() } }

fn print_report(entries: [Entry], take done: Recovery, is_verbose: Bool, lists_leftovers: Bool) {
  alike = Lookalikes.among(entries)
  for entry in entries {
    match done.outcome_of(entry) {
      :confirmed(confirmation) => {
        Console.print(report.confirmed_line(entry.name, confirmation.tracing, done.has_every_piece))
        if is_verbose { print_pieces(confirmation.piece_names) }
      }
      :searched(Searched { search, write_failures }) => {
        Console.print(report.verdict_line(search, done.has_every_piece, done.set_aside))
        alike_count = alike.count(search.entry.size, search.entry.checksum)
        print_matches(search, write_failures, alike_count, done.blocks, is_verbose)
      }
    }
  }

  recovered = done.recovered_count()
  if lists_leftovers {
    for line in report.leftover_lines(done.leftovers()) { Console.print(line) }
  }

  Console.print(report.total_line(recovered, entries.size))
}

// `alike_count` entries have this one's size and checksum.
fn print_matches(
  search: Search,
  write_failures: WriteFailures,
  alike_count: Size,
  blocks: [Block],
  is_verbose: Bool,
) {
  // Each folder is given with the risk of the match that's in it, and then with that one's pieces.
  claim before report.match_line(folder, shown) {
    any position in 0..search.matches.size {
      folder == target.folder_for(search, position) and identical(shown, search.matches[position])
    }
  }

  claim before pieces.names_in(_, order) {
    last report.match_line(_, shown) returned _ and order == shown.order
  }

  // No file that has bytes and a lookalike is said to be in recovered/ without a warning.
  claim after report.match_line(folder, _) returned _ {
    folder != "recovered"
      or search.entry.size == 0
      or alike_count < 2
      or Console.print(report.lookalike_line(alike_count)) called
  }

  for position, found in search.matches {
    if write_failures.get(position) is some(reason) {
      Console.print(report.detail_line("not written"))
      warn("couldn't write {Target.of(search, position).name}: {reason}")
      continue
    }

    Console.print(report.match_line(target.folder_for(search, position), found))
    if search.is_recovered() and search.entry.size > 0 and alike_count > 1 {
      Console.print(report.lookalike_line(alike_count))
    }

    if is_verbose { print_pieces(pieces.names_in(blocks, found.order)) }
  }
}

fn print_pieces(names: [Text]) {
  for name in names { Console.print(report.piece_line(name)) }
}

fn warn(message: Str) { Log.line("reassemble: {system.unquoted_line(message)}") }
