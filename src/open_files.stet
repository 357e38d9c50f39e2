// Shares out the files that the process may have open, so that no thread finds them used up.
import cores
import runtime

// The most that any job has open at once, as in copying a piece to a draft, with their folders.
const files_per_job = 4

// A thread has two more of its own, and keeps them after its work is done.
const files_per_thread = files_per_job + 2

// Writers mostly wait for the disk, so there may be more of them than cores.
pub const max_writers = 8

// The main thread is one of the cores, and writes the files itself if there are no writers.
data Threads { cores: Size, writers: Size }

// Limits the cores from now on, and returns how many writers there's room for beside them.
pub fn limit_threads() -> Size {
  (some(limit), some(open)) =
    (runtime.read(:handles), runtime.read(:handles_open)) else return max_writers
  threads = threads_for(max(limit - open, 0))
  cores.at_most(threads.cores)
  threads.writers
}

fn threads_for(spare_files: Size) -> Threads {
  spec extra_threads = result.cores - 1 + result.writers

  // No thread is added unless all of them can do a job at once.
  claim result.cores >= 1 and result.writers <= max_writers
  claim extra_threads == 0 or files_per_job + extra_threads * files_per_thread <= spare_files

  room = max(spare_files - files_per_job, 0) / files_per_thread
  writers = min(room.ceil_div(2), max_writers)
  Threads { cores: 1 + room - writers, writers }
}
