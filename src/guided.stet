// Searches the orders that read best, for text files with too many orders to try them all.
//
// It's a beam search: it extends a fixed number of the cheapest beginnings by one piece at a time.
// The text only chooses which orders are tested, and the checksum still decides.
import parallel
import ./beam { Grower, Level, Origin }
import ./index { Entry }
import ./pieces { Block }
import ./network { Network }
import ./pool { Pool }
import ./search { Effort, Search, Stop, only_open_ones_changed }
import ./seams { Seams }
import ./survey { Cost, Request, Survey, steps_per_link }

const first_width = 16

// This keeps a beam to about 64 MB.
const max_beam_words = 1 << 23

// A pool's seams, and the beams that have been run on them, by width, size and checksum. A later
// attempt starts with the same beams as an earlier one. It pays for them again, but needn't run
// them.
pub type Guide { network: Network, surveys: Map<(Size, Size, u32), Survey> = Map() }

pub fn Guide.new(linked: Seams) -> Guide { Guide { network: Network.new(linked) } }

spec fn has_no_new_verdict(before: [Search], after: [Search]) -> Bool {
  every at in 0..min(before.size, after.size) {
    if before[at].progress == :open { after[at].progress != :all_orders_tried }
  }
}

// Makes an attempt for each open search. It widens the beam until it finds a convincing match, or a
// wider one wouldn't help or fit.
pub fn Guide.try_likely_orders(
  edit self,
  blocks: [Block],
  pool: Pool,
  effort: Effort,
  edit searches: [Search],
) {
  claim only_open_ones_changed(old searches, searches)

  // A beam never rules an order out.
  claim has_no_new_verdict(old searches, searches)

  var widths = List<Size?>()
  for at, edit search in searches {
    invariant widths.size == at and only_open_ones_changed(old searches, searches)

    widths.push(if search.is_open() { @begin(blocks, pool, effort, edit search) } else { none })
  }

  while widths.any(width => width is not none) {
    invariant every i in 0..widths.size { widths[i] is none or (old searches)[i].progress == :open }

    @survey_all(pool, searches, widths)
    parallel.each_index(searches.size, at => {
      width = widths[at] else return
      edit search = searches[at]
      widths[at] = @try_width(blocks, pool, width, edit search)
    })
  }
}

// This and `try_width` return the next width to try, or else end the attempt.
fn Guide.begin(self, blocks: [Block], pool: Pool, effort: Effort, edit search: Search) -> Size? {
  search.begin_attempt(effort)
  search.spend(@network.blocks.size) catch stop { return ended(edit search, stop) }
  if not seams.has_text_for(blocks, pool, @network.total_size, search.entry.size) {
    return ended(edit search, none)
  }

  first_width
}

fn Guide.try_width(self, blocks: [Block], pool: Pool, width: Size, edit search: Search) -> Size? {
  claim search.follows(old search)
  claim if old search.progress != :all_orders_tried { search.progress != :all_orders_tried }

  spent_before = search.steps_spent
  survey = @surveys.get((width, search.entry.size, search.entry.checksum)) else panic("it was run")
  was_full = (if survey.end == :may_match {
    run_beam(blocks, pool, @network, width, edit search)
  } else {
    pay_for(survey, @network, width, edit search)
  }) catch stop {
    return ended(edit search, stop)
  }

  if search.is_convinced() or not was_full { return ended(edit search, none) }

  // A beam finds most of its matches at its end, so only start one that can get there.
  max_width = max_beam_words / @network.steps_per_beginning
  growth = min(8, search.steps_left() / (search.steps_spent - spent_before + 1) - 1)
  if growth < 2 or width >= max_width { return ended(edit search, none) }
  min(width * growth, max_width)
}

fn ended(edit search: Search, stop: Stop?) -> Size? {
  search.end_attempt(stop, is_exhaustive: false)
  none
}

fn Guide.survey_all(edit self, pool: Pool, searches: [Search], widths: [Size?]) {
  var requests = Map<(Size, Size, u32), Request>()
  for at, search in searches {
    width = widths[at] else continue
    Entry { size, checksum, .. } = search.entry
    request = Request {
      width,
      size,
      checksum,
      steps: search.steps_left(),
      orders: search.orders_left(),
    }

    key = (width, size, checksum)
    if @surveys.get(key) is some(known) and known.answers(request) { continue }

    // Two entries may be listed with the same contents, and yet have different work left.
    edit joint = requests.get_or_insert(key, request)
    (joint.steps, joint.orders) =
      (max(joint.steps, request.steps), max(joint.orders, request.orders))
  }

  keys = requests.keys()
  for at, result in take survey.run_all(@network, pool, requests.values()) {
    @surveys[keys[at]] = result
  }
}

// This and `run_beam` return whether the beam was ever full, so that a wider one might test more.
fn pay_for(survey: Survey, network: Network, width: Size, edit search: Search) -> Bool {
  for cost in survey.costs {
    search.count_orders(F64(cost.orders))
    pay_to_grow(network, cost.links, cost.beginnings, edit search)
  }

  if survey.end != :ran_out { panic("a survey goes as far as its search can pay") }
  survey.costs.any(cost => cost.beginnings == width)
}

fn pay_to_grow(network: Network, links: Size, beginnings: Size, edit search: Search) {
  search.spend_each(links, steps_per_link)
  search.spend(beginnings * network.steps_per_beginning)
}

// Runs a beam for one search, and keeps the history that its orders can be read from.
fn run_beam(
  blocks: [Block],
  pool: Pool,
  network: Network,
  width: Size,
  edit search: Search,
) -> Bool {
  claim search.follows(old search) and search.progress == old search.progress

  var level = Level.first(network), next = Level.new(), grower = Grower.new()
  var history = List<List<Origin>>(), was_full = false
  Entry { size, checksum, .. } = search.entry
  while level.width > 0 {
    (finishes, orders) = level.finishes(network, pool, size, checksum)
    var counted = 0
    for finish in finishes {
      search.count_orders(F64(finish.orders - replace(edit counted, finish.orders)))
      for last in pool.shelves[finish.shelf].with_checksum(finish.checksum) {
        var order = level.order_of(network, finish.beginning, history)
        order.push(last.block)
        if order.count(id => id == last.block) <= last.copies {
          search.offer(blocks, order)
        } else {
          search.spend(history.size)
        }
      }
    }

    if orders > counted { search.count_orders(F64(orders - counted)) }
    links = grower.grow(network, level, size, width, edit next)
    pay_to_grow(network, links, next.width, edit search)
    if next.width == width { was_full = true }
    history.push(grower.last_origins())
    swap(edit level, edit next)
  }

  was_full
}
