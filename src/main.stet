// reassemble INDEX PIECES OUT
//
// Works out which pieces make up each file that the index lists, and writes those files.
import cli
import io
import ./confirmed { Confirmed, Source }
import ./index
import ./lookalikes { count_among }
import ./open_files
import ./printing { warn }
import ./recovery { Recovery, recover }
import ./storage { Output }

// Reassembles the files in INDEX from the nameless pieces in the folder PIECES, and writes them to
// the new or empty folder OUT. Each line of INDEX has a CRC-32 in hex, a size in bytes and a name.
data Options {
  index: cli.File,
  pieces: cli.File,
  out: cli.File,
  work_limit: Size = 250_000_000,  // the most steps to spend on one file
  verbose: Bool,                   // list the pieces of each file, in order
  confirmed: List<cli.File>,       // go on from the files in FOLDER, which you vouch for
  leftovers: Bool,                 // list the pieces that are unaccounted for
}

Options is cli.Cli {
  index as "INDEX",
  pieces as "PIECES",
  out as "OUT",
  work_limit as "--work-limit STEPS",
  verbose as "-v --verbose",
  confirmed as "--confirmed FOLDER"
}

table Exit        | code: u8 {
  all_recovered   | 0
  some_unresolved | 1
  not_started     | 2
  file_trouble    | 3
  report_lost     | 101
}

// A file is only written as a draft, and only gets a name by `name_draft`.
claim never uses files except [files.read, Output.open, Output.draft, Output.name_draft, io.sync]

fn main() -> u8 {
  options = cli.read<Options>("reassemble") catch e { return cli.report(e) }
  exit = run(options) catch e {
    warn(match e {
      index.Error(bad) => "line {bad.line_number} of the index: {bad.problem.message}"
      storage.Refusal(refusal) => refusal.message
      confirmed.BadFolder(bad) => "can't use {bad.folder}: {bad.refusal.message}"
      confirmed.BadFile(bad) => "can't confirm {bad.name} in {bad.folder}: {bad.reason}"
      confirmed.Ambiguous(it) => {
        folders = "{it.first_folder} and {it.second_folder}"
        "can't confirm {it.name}: it's ambiguous, since {folders} have different contents that fit"
      }
      io.Error(error) => "{error}"
    })

    Exit.not_started
  }

  exit.code
}

fn run(options: Options) -> Exit {
  // No output is made until each folder of confirmed files has passed, and is known not to hold it.
  claim before Output.open(out, _) {
    Confirmed.open(options.confirmed.map(source_of), _, _, out) returned _
  }

  // An entry's lookalikes are counted in the whole index, with itself and the confirmed ones.
  claim before printing.print_matches(search, _, count, _, _) {
    any index.parse(_) returned listed {
      count == count_among(listed, search.entry.size, search.entry.checksum)
    }
  }

  // A run only exits with 0, 1 or 3 if all that it printed was then found to have been written.
  claim if succeeds and result.code != 101 {
    after Console.print(_) returned _ { Stdout.flush returned :done }
  }

  writer_count = open_files.limit_threads()
  entries = index.parse(io.read(options.index.path()))
  pieces_folder = options.pieces.path()
  _ = io.Folder.open_to_read(pieces_folder)  // A mistyped folder shouldn't leave an output behind.
  sources = options.confirmed.map(source_of)
  checked = Confirmed.open(sources, entries, pieces_folder, options.out.path())
  output = Output.open(options.out.path(), pieces_folder)

  done = recover(entries, checked, options.work_limit, pieces_folder, output, writer_count, warn)
  exit = exit_for(done)
  printing.print_report(entries, done, options.verbose, options.leftovers)
  if Stdout.flush() is :failed(_) { return :report_lost }  // The runtime would only override a 0.
  exit
}

fn exit_for(done: Recovery) -> Exit {
  if done.had_file_trouble() { return :file_trouble }
  if done.recovered_count() == done.outcomes.size { :all_recovered } else { :some_unresolved }
}

fn source_of(folder: cli.File) -> Source { Source { path: folder.path(), name: folder.text() } }
