// Takes a run from the loose pieces to the written files, and adds up what became of the entries.
import ./confirmed { Confirmation, Confirmations, Confirmed }
import ./index { Entry }
import ./pieces { Block, BlockId }
import ./schedule
import ./storage { Output }
import ./writers { Searched }

// What became of an entry.
pub type Outcome = confirmed(Confirmation) | searched(Searched)

pub data Recovery {
  // Each entry's, in the order of the index.
  outcomes: List<Outcome>,
  // The searches' orders refer to these, which don't have the pieces that were set aside.
  blocks: List<Block>,
  set_aside: Size,
  has_every_piece: Bool,
  could_reread: Bool,
}

// It passes each piece that can't be read to `warn` without waiting, since the run may yet fail.
pub fn recover(
  entries: [Entry],
  checked: Confirmed,
  work_limit: Size,
  pieces_folder: Path,
  output: Output,
  writer_count: Size,
  warn: fn(Str),
) -> Recovery {
  storage.Scan { pieces: loose, problems } =
    storage.scan(pieces_folder, schedule.max_text_pieces(work_limit))
  for problem in problems { warn("left out {problem}") }
  all_blocks = pieces.into_blocks(loose)
  confirmations = checked.trace_all(all_blocks, work_limit)

  // The search sees neither the confirmed entries nor their pieces.
  others = entries.filter(entry => not confirmations.has(entry.name))
  (blocks, set_aside) = confirmed.set_aside(all_blocks, confirmations)
  writers.Results { searched, reread_problems } =
    writers.search_and_write(others, blocks, work_limit, pieces_folder, output, writer_count)
  for problem in reread_problems { warn("couldn't reread {problem}") }

  Recovery {
    outcomes: outcomes_of(entries, confirmations, searched),
    blocks,
    set_aside,
    has_every_piece: problems.is_empty(),
    could_reread: reread_problems.is_empty(),
  }
}

// `searched` has the entries that aren't confirmed, in order.
fn outcomes_of(
  entries: [Entry],
  take confirmations: Confirmations,
  take searched: List<Searched>,
) -> List<Outcome> {
  searched.reverse()
  entries.map(entry => match confirmations.swap_remove(entry.name) {
    some(confirmation) => Outcome.confirmed(confirmation)
    none => Outcome.searched(searched.pop() else panic("every other entry was searched for"))
  })
}

pub fn Outcome.is_recovered(self) -> Bool {
  match self {
    :confirmed(_) => true
    :searched(it) => it.search.is_recovered() and it.write_failures.is_empty()
  }
}

pub fn Recovery.recovered_count(self) -> Size { @outcomes.count(outcome => outcome.is_recovered()) }

// Returns whether a piece couldn't be read, or a file couldn't be written.
pub fn Recovery.had_file_trouble(self) -> Bool {
  not @has_every_piece
    or not @could_reread
    or @outcomes.any(outcome => outcome is :searched(it) and not it.write_failures.is_empty())
}

// Returns the names of the pieces that weren't set aside, or used by a recovered file. It takes
// the recovery so that the blocks needn't be copied.
pub fn Recovery.leftovers(take self) -> List<Text> {
  var used = List<BlockId>()
  for outcome in @outcomes {
    if outcome is :searched(it) and outcome.is_recovered() {
      used.extend(it.search.matches[0].order)
    }
  }

  pieces.without(@blocks, used).flat_map(block => block.names)
}
