// Writes the files that searches have found, on threads of their own, while other searches go on.
//
// Each is written as a draft, as soon as its search is over. The drafts get their names at the end,
// in the order of the index, so it's always the later of two entries that finds its name taken.
import cores
import io
import ./index { Entry }
import ./pieces { Block, Summary }
import ./report
import ./schedule
import ./search { Search, max_matches }
import ./storage { Output }

// They mostly wait for the disk, so there are more of them than cores.
const max_writers = 8

type Job { number: Int, piece_names: List<Text>, expected: Summary }

// Why each match that couldn't be written wasn't, by its number.
pub type Failures = Map<Int, Text>

pub fn number_of(entry: Int, position: Int) -> Int { entry * max_matches + position }

type Backlog { jobs: List<Job> = [], failures: Failures = Map() }

fn Backlog.add(edit self, take jobs: List<Job>) { @jobs.append(jobs) }
fn Backlog.next(edit self) -> Job? { @jobs.pop() }
fn Backlog.note(edit self, number: Int, take reason: Text) { @failures[number] = reason }
fn Backlog.noted(self) -> Failures { @failures }

locked port Jobs = Backlog { add, next, note, noted }
locked port Writers = cores.Crew<Int>

// Searches for each entry, and writes all its matches.
pub fn search_and_write(
  entries: [Entry],
  blocks: [Block],
  work_limit: Size,
  pieces_folder: Path,
  output: Output,
) -> (List<Search>, Failures) {
  with Jobs = Backlog {}, Writers = cores.Crew<Int>.new(max_writers) {
    searches = cores.with_threads(
      Writers,
      () => {
        var posted = Set<Int>()
        found = schedule.search_all(entries, blocks, work_limit, so_far => {
          post(blocks, so_far, is_final: false, edit posted)
        })

        post(blocks, found, is_final: true, edit posted)
        write_drafts(pieces_folder, output)
        found
      },
      _ => write_drafts(pieces_folder, output),
    )

    var failures = Jobs.noted()
    name_drafts(searches, output, edit failures)
    (searches, failures)
  }
}

// Hands the writers the matches of each search that's over, and that they haven't had yet.
fn post(blocks: [Block], searches: [Search], is_final: Bool, edit posted: Set<Int>) {
  var jobs = List<Job>()
  for at, search in searches {
    if (search.is_open() and not is_final) or not posted.add(at) { continue }
    for position, found in search.matches {
      jobs.push(Job {
        number: number_of(at, position),
        piece_names: pieces.names_in(blocks, found.order),
        expected: Summary {
          size: search.entry.size,
          checksum: search.entry.checksum,
          fingerprint: found.fingerprint,
        },
      })
    }
  }

  // The largest are taken first. If no thread starts, the search's own does the work at the end.
  count = jobs.size
  jobs.sort_by_int(job => job.expected.size)
  Jobs.add(jobs)
  for writer in 0..min(count, max_writers) { _ = Writers.start(writer) }
}

fn write_drafts(pieces_folder: Path, output: Output) {
  while Jobs.next() is some(job) {
    output.draft(job.number, pieces_folder, job.piece_names, job.expected) catch e {
      Jobs.note(job.number, match e {
        storage.WriteError(error) => error.message
        io.Error(error) => "{error}"
      })
    }
  }
}

// Names the drafts, and then syncs each folder that has some of them, once.
fn name_drafts(searches: [Search], output: Output, edit failures: Failures) {
  var by_folder = Map<Text, List<Int>>()
  for at, search in searches {
    for position in 0..search.matches.size {
      number = number_of(at, position)
      if failures.has(number) { continue }
      name = report.name_for(search, position)
      output.name_draft(number, name) catch e {
        failures[number] = match e {
          storage.WriteError(error) => error.message
          io.Error(error) => "{error}"
        }

        continue
      }

      by_folder.get_or_insert(name.cut_last('/').0, []).push(number)
    }
  }

  folders = by_folder.keys()
  errors = cores.map(folders, folder => {
    output.sync_below(folder) catch e { return some("{e}") }
    none
  })

  last_error: Text? = {
    output.sync()
    none
  } catch e {
    "{e}"
  }

  for at, folder in folders {
    reason = errors[at] else last_error else continue
    for number in by_folder.get(folder) else panic("it's a key") { failures[number] = reason }
  }
}
