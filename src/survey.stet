// Runs the beams of many entries together, to find what each would cost and whether it has a match.
//
// A file's size only changes its beam once a piece could overrun it. Until then, all the beams of
// one width are the same, so they share their levels. Few beams have a match, so a survey keeps
// nothing that would say which order it was.
import cores
import parallel
import ./beam { Grower, Level }
import ./network { Network }
import ./pool { Pool }

pub const steps_per_link = 4

// A beam to run, until it ends or has taken more than these steps or orders.
pub data Request { width: Size, size: Size, checksum: u32, steps: Int, orders: F64 }

// A level tests some orders, tries some links, and keeps some beginnings for the next.
pub data Cost { orders: Size, links: Size, beginnings: Size }

// A beam that `may_match` ends at the level where it does.
pub type End = ran_out | may_match | over_budget

pub type Survey {
  pub readonly costs: List<Cost> = [],
  pub readonly end: End = :over_budget,
  steps: Int = 0,
  orders: Int = 0,
}

// Returns whether it goes as far as this request, for the same beam, would.
pub fn Survey.answers(self, request: Request) -> Bool {
  @end != :over_budget or @steps > request.steps or F64(@orders) > request.orders
}

// A request, with its position among the others and its survey so far.
type Rider { position: Int, request: Request, survey: Survey = Survey {} }

// Beams that have the same width, and are the same up to this level.
type Job { level: Frozen<Level>, riders: List<Rider> }

type Workspace {
  grower: Grower = Grower.new(),
  level: Level = Level.new(),
  next: Level = Level.new(),
}

type Outcome { jobs: List<Job> = [], done: List<Rider> = [], workspace: Workspace }

// The jobs are a stack, so that few levels are kept waiting.
type Agenda { jobs: List<Job>, done: List<Rider> = [], workspaces: List<Workspace> = [] }

pub fn run_all(network: Network, pool: Pool, requests: [Request]) -> List<Survey> {
  riders =
    List.filled_by(requests.size, position => Rider { position, request: requests[position] })
  first = Frozen.of(Level.first(network))
  jobs = riders
    .sorted_by(rider => rider.request.width)
    .chunks_by(rider => rider.request.width)
    .map(same => Job { level: first, riders: copy same })

  Agenda { done, .. } = parallel.work_through(
    Agenda { jobs },
    at_once: cores.count(),
    next: (edit agenda) => (try agenda.jobs.pop(), agenda.workspaces.pop() else Workspace {}),
    run: (take job) => run(network, pool, take job.0, take job.1),
    finish: (edit agenda, take outcome) => {
      agenda.jobs.append(take outcome.jobs)
      agenda.done.append(take outcome.done)
      agenda.workspaces.push(take outcome.workspace)
    },
  )

  done.sorted_by(rider => rider.position).map(rider => rider.survey)
}

// Goes on until the job's beams have all ended, or are about to differ.
fn run(network: Network, pool: Pool, take job: Job, take workspace: Workspace) -> Outcome {
  var riders = take job.riders, done = List<Rider>()
  var grower = take workspace.grower, level = take workspace.level, next = take workspace.next
  if must_part(network, job.level.value, riders) {
    return Outcome {
      jobs: parted(network, job.level, riders),
      workspace: Workspace { grower, level, next },
    }
  }

  advance(network, pool, job.level.value, edit grower, edit level, edit riders, edit done)
  while not riders.is_empty() {
    if must_part(network, level, riders) {
      jobs = parted(network, Frozen.of(level), riders)
      return Outcome { jobs, done, workspace: Workspace { grower, next } }
    }

    advance(network, pool, level, edit grower, edit next, edit riders, edit done)
    swap(edit level, edit next)
  }

  Outcome { done, workspace: Workspace { grower, level, next } }
}

fn could_overrun(network: Network, level: Level, rider: Rider) -> Bool {
  level.longest + network.largest_size >= rider.request.size
}

fn must_part(network: Network, level: Level, riders: [Rider]) -> Bool {
  riders.size > 1 and riders.any(rider => could_overrun(network, level, rider))
}

fn parted(network: Network, level: Frozen<Level>, riders: [Rider]) -> List<Job> {
  var jobs = [Job { level, riders: [] }].list()
  for rider in riders {
    if could_overrun(network, level.value, rider) {
      jobs.push(Job { level, riders: [rider] })
    } else {
      jobs[0].riders.push(rider)
    }
  }

  jobs.retain(job => not job.riders.is_empty())
  jobs
}

// Takes the riders through one level, and moves those whose surveys end there to `done`.
fn advance(
  network: Network,
  pool: Pool,
  level: Level,
  edit grower: Grower,
  edit next: Level,
  edit riders: List<Rider>,
  edit done: List<Rider>,
) {
  tests = riders.map(it => level.finishes(network, pool, it.request.size, it.request.checksum))
  links = grower.grow(network, level, riders[0].request.size, riders[0].request.width, edit next)
  for at, (finishes, orders) in reverse tests {
    edit rider = riders[at]
    edit survey = rider.survey
    survey.costs.push(Cost { orders, links, beginnings: next.width })
    survey.orders += orders
    survey.steps += links * steps_per_link + next.width * network.steps_per_beginning
    if next.width == 0 { survey.end = :ran_out }
    if not finishes.is_empty() { survey.end = :may_match }
    if survey.answers(rider.request) { done.push(riders.swap_remove(at)) }
  }
}
