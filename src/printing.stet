// Prints the report, whose lines report.stet words, and the warnings.
import system
import ./index { Entry }
import ./lookalikes { Lookalikes }
import ./pieces { Block }
import ./recovery { Recovery }
import ./report
import ./search { Search }
import ./target { Target }
import ./writers { Searched, WriteFailures }

pub fn print_report(
  entries: [Entry],
  take done: Recovery,
  is_verbose: Bool,
  lists_leftovers: Bool,
) {
  alike = Lookalikes.among(entries)
  for at, entry in entries {
    match done.outcomes[at] {
      :confirmed(confirmation) => {
        Console.print(report.confirmed_line(entry.name, confirmation.tracing, done.has_every_piece))
        if is_verbose { print_pieces(confirmation.piece_names) }
      }
      :searched(Searched { search, write_failures }) => {
        Console.print(report.verdict_line(search, done.has_every_piece, done.set_aside))
        alike_count = alike.count(search.entry.size, search.entry.checksum)
        print_matches(search, write_failures, alike_count, done.blocks, is_verbose)
      }
    }
  }

  recovered = done.recovered_count()
  if lists_leftovers {
    for line in report.leftover_lines(done.leftovers()) { Console.print(line) }
  }

  Console.print(report.total_line(recovered, entries.size))
}

// `alike_count` entries have this one's size and checksum.
fn print_matches(
  search: Search,
  write_failures: WriteFailures,
  alike_count: Size,
  blocks: [Block],
  is_verbose: Bool,
) {
  // Each folder is given with the risk of the match that's in it, and then with that one's pieces.
  claim before report.match_line(folder, shown) {
    any position in 0..search.matches.size {
      folder == target.folder_for(search, position) and identical(shown, search.matches[position])
    }
  }

  claim before pieces.names_in(_, order) {
    last report.match_line(_, shown) returned _ and order == shown.order
  }

  // No file that has bytes and a lookalike is said to be in recovered/ without a warning.
  claim after report.match_line(folder, _) returned _ {
    folder != "recovered"
      or search.entry.size == 0
      or alike_count < 2
      or Console.print(report.lookalike_line(alike_count)) called
  }

  for position, found in search.matches {
    if write_failures.get(position) is some(reason) {
      Console.print(report.detail_line("not written"))
      warn("couldn't write {Target.of(search, position).name}: {reason}")
      continue
    }

    Console.print(report.match_line(target.folder_for(search, position), found))
    if search.is_recovered() and search.entry.size > 0 and alike_count > 1 {
      Console.print(report.lookalike_line(alike_count))
    }

    if is_verbose { print_pieces(pieces.names_in(blocks, found.order)) }
  }
}

fn print_pieces(names: [Text]) {
  for name in names { Console.print(report.piece_line(name)) }
}

pub fn warn(message: Str) { Log.line("reassemble: {system.unquoted_line(message)}") }
