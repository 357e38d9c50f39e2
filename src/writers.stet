// Writes the files that searches have found, on threads of their own, while other searches go on.
//
// Each is written as a draft, as soon as its search is over. The drafts get their names at the end,
// in the order of the index, so it's always the later of two entries that finds its name taken.
import cores
import io
import ./index { Entry }
import ./pieces { Block }
import ./schedule { Findings }
import ./search { Search }
import ./storage { Draft, DraftNumber, DraftNumbers, Output }
import ./target { Target }

// Why each match of a search that couldn't be written wasn't, by the match's position.
pub type WriteFailures = Map<Int, Text>

pub data Searched { search: Search, write_failures: WriteFailures }

// An item for each entry, and a message for each piece that the search couldn't read again.
pub data Results { searched: List<Searched>, reread_problems: Set<Text> }

// The position of an entry among those searched for, and of a match among that entry's.
data MatchId { entry: Int, position: Int }

type Job { id: MatchId, piece_names: List<Text>, target: Target }
type Outcome = drafted(Draft) | failed(reason: Text)

type Backlog {
  jobs: List<Job> = [],
  numbers: DraftNumbers = DraftNumbers.new(),
  outcomes: Map<MatchId, Outcome> = Map(),
}

fn Backlog.add(edit self, take jobs: List<Job>) { @jobs.append(jobs) }
fn Backlog.next(edit self) -> (Job, DraftNumber)? { (try @jobs.pop(), @numbers.next()) }
fn Backlog.note(edit self, id: MatchId, take outcome: Outcome) { @outcomes[id] = outcome }
fn Backlog.noted(self) -> Map<MatchId, Outcome> { @outcomes }

locked port Jobs = Backlog { add, next, note, noted }
locked port Writers = cores.Crew<Int>

// Searches for each entry, and writes all its matches. It starts up to `writer_count` threads.
pub fn search_and_write(
  entries: [Entry],
  blocks: [Block],
  work_limit: Size,
  pieces_folder: Path,
  output: Output,
  writer_count: Size,
) -> Results {
  proved require pieces.are_sorted(blocks)
  claim before post(_, _, is_final, _, _) { not is_final or schedule.search_all returned _ }

  with Jobs = Backlog {}, Writers = cores.Crew<Int>.new(max(writer_count, 1)) {
    Findings { searches, reread_problems } = cores.with_threads(
      Writers,
      () => {
        var posted = Set<Int>()
        found = schedule.search_all(entries, blocks, work_limit, pieces_folder, so_far => {
          post(blocks, so_far, is_final: false, writer_count, edit posted)
        })

        post(blocks, found.searches, is_final: true, writer_count, edit posted)
        write_drafts(pieces_folder, output)
        found
      },
      _ => write_drafts(pieces_folder, output),
    )

    Results { searched: name_drafts(searches, Jobs.noted(), output), reread_problems }
  }
}

// Hands the writers the matches of each search that's over, and that they haven't had yet.
fn post(
  blocks: [Block],
  searches: [Search],
  is_final: Bool,
  writer_count: Size,
  edit posted: Set<Int>,
) {
  claim before Target.of(search, _) { is_final or search.progress != :open }

  var jobs = List<Job>()
  for at, search in searches {
    if (search.is_open() and not is_final) or not posted.add(at) { continue }
    for position, found in search.matches {
      jobs.push(Job {
        id: MatchId { entry: at, position },
        piece_names: pieces.names_in(blocks, found.order),
        target: Target.of(search, position),
      })
    }
  }

  // The largest are taken first. If no thread starts, the search's own does the work at the end.
  count = jobs.size
  jobs.sort_by_int(job => job.target.entry.size)
  Jobs.add(jobs)
  for writer in 0..min(count, writer_count) { _ = Writers.start(writer) }
}

fn write_drafts(pieces_folder: Path, output: Output) {
  loop {
    (job, number) = Jobs.next() else return
    outcome = Outcome.drafted(
      output.draft(take number, pieces_folder, job.piece_names, job.target)
    ) catch e {
      :failed(match e {
        storage.WriteError(error) => error.message
        io.Error(error) => "{error}"
      })
    }

    Jobs.note(job.id, outcome)
  }
}

// Names the drafts, and then syncs each folder that has some of them below it, once.
fn name_drafts(
  take searches: List<Search>,
  outcomes: Map<MatchId, Outcome>,
  output: Output,
) -> List<Searched> {
  var searched = List<Searched>(), by_folder = Map<Text, List<MatchId>>()
  searched.reserve(searches.size)
  for at, search in take searches {
    var write_failures = WriteFailures()
    for position in 0..search.matches.size {
      id = MatchId { entry: at, position }
      draft = match outcomes.get(id) else panic("every match was posted") {
        :drafted(draft) => draft
        :failed(reason) => {
          write_failures[position] = reason
          continue
        }
      }

      output.name_draft(draft) catch e {
        write_failures[position] = match e {
          storage.WriteError(error) => error.message
          io.Error(error) => "{error}"
        }

        continue
      }

      var name = draft.target.name[..]
      while name.cut_last('/') is (folder, some(_)) {
        by_folder.get_or_insert(folder, []).push(id)
        name = folder
      }
    }

    searched.push(Searched { search, write_failures })
  }

  sync_folders(by_folder, output, edit searched)
  searched
}

// A match counts as not written if any folder above it can't be synced.
fn sync_folders(by_folder: Map<Text, List<MatchId>>, output: Output, edit searched: [Searched]) {
  folders = by_folder.keys()
  errors = cores.map(folders, folder => {
    output.sync_below(folder) catch e { return some("{e}") }
    none
  })

  last_error: Text? = {
    output.sync()
    none
  } catch e {
    "{e}"
  }

  for at, folder in folders {
    reason = errors[at] else last_error else continue
    for id in by_folder.get(folder) else panic("it's a key") {
      searched[id.entry].write_failures[id.position] = reason
    }
  }
}
