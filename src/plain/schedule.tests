// This folder has the plain version of the search, which the tests compare the fast one with.
//
// Decides which attempts to make for each entry of the index.
//
// The entries go through rounds of growing effort together. Cheap attempts come first because they
// test few orders, so what they find is unlikely to be chance.
import ./groups { Slots }
import ./guided
import /src/index { Entry }
import ./meet
import /src/pieces { Block }
import /src/pool { Pool }
import /src/samples { whole_pool }
import /src/search { Effort, Search, safe_orders }
import /src/seams { Seams, text_nodes }
import ./seams as plain_seams { Style }

const first_effort = Effort { steps: 1 << 20, orders: safe_orders }

// Weighing the pairs of text pieces is done once for all entries, in the first round that could
// pay this much for each pair.
const steps_per_pair = 8

// A pool, with what each method needs to search it.
type Supply { pool: Pool, slots: Slots, has_every_piece: Bool, seams: Seams? = none }

// Returns the finished search for each entry.
pub fn search_all(entries: [Entry], blocks: [Block], work_limit: Size) -> List<Search> {
  var searches = entries.map(entry => Search.new(entry, work_limit))
  var whole = Supply.new(whole_pool(blocks), has_every_piece: true)
  searches.parallel_each(
    (_, edit search) => whole.try_all_orders(blocks, first_effort, edit search)
  )
  if not searches.any(is_open) { return searches }

  style = Style.of(blocks)
  for effort in efforts(work_limit) {
    spare_count = try_spare_pieces(blocks, style, effort, edit searches)
    whole.try_on_open(blocks, style, effort, edit searches)
    if is_much_less(spare_copies(blocks, searches).sum(), spare_count) {
      _ = try_spare_pieces(blocks, style, effort, edit searches)
    }
  }

  searches
}

// Searches the pieces that no recovered or doubtful file uses, again and again while that makes
// them fewer. Files may share pieces, so this rules nothing out. Returns how many it searched last.
fn try_spare_pieces(
  blocks: [Block],
  style: Style,
  effort: Effort,
  edit searches: List<Search>,
) -> Int {
  var copies = spare_copies(blocks, searches)
  if copies.sum() == blocks.sum(block => block.names.size) { return copies.sum() }
  while searches.any(is_open) {
    var spare = Supply.new(Pool.new(blocks, copies), has_every_piece: false)
    spare.try_on_open(blocks, style, effort, edit searches)

    left = spare_copies(blocks, searches)
    if not is_much_less(left.sum(), copies.sum()) { break }
    copies = left
  }

  copies.sum()
}

// Searching nearly the same pieces again would only use up the entries' work.
fn is_much_less(count: Int, earlier_count: Int) -> Bool { count * 8 < earlier_count * 7 }

fn spare_copies(blocks: [Block], searches: [Search]) -> List<Int> {
  var copies = blocks.map(block => Int(block.names.size))
  for search in searches {
    if search.verdict() is not (:assembled | :probable | :doubtful) { continue }
    for id in search.matches[0].order {
      if copies[id] > 0 { copies[id] -= 1 }
    }
  }

  copies
}

// Meeting in the middle tests sixteen times the orders in four times the steps.
fn efforts(work_limit: Size) -> List<Effort> {
  var rounds: List<Effort> = [first_effort], effort = first_effort
  while effort.steps < work_limit {
    effort = Effort { steps: effort.steps * 4, orders: effort.orders * 16.0 }
    rounds.push(effort)
  }

  rounds
}

fn is_open(search: Search) -> Bool { search.progress == :open }

fn Supply.new(take pool: Pool, has_every_piece: Bool) -> Supply {
  Supply { slots: Slots.new(pool), pool, has_every_piece }
}

// Tries both methods on each search that's still open.
fn Supply.try_on_open(
  edit self,
  blocks: [Block],
  style: Style,
  effort: Effort,
  edit searches: List<Search>,
) {
  if @seams is none {
    @seams = affordable_seams(blocks, @pool, style, effort, searches)
  }

  searches.parallel_each((_, edit search) => {
    if is_open(search) and @seams is some(linked) {
      search.attempt(
        effort,
        false,
        (edit it) => guided.try_likely_orders(blocks, @pool, linked, edit it),
      )
    }

    if is_open(search) { @try_all_orders(blocks, effort, edit search) }
  })
}

fn Supply.try_all_orders(self, blocks: [Block], effort: Effort, edit search: Search) {
  search.attempt(
    effort,
    @has_every_piece,
    (edit it) => meet.try_all_orders(blocks, @pool, @slots, edit it),
  )
}

// Returns none if no open entry could be made of the pool's text, or if there's too much of it yet.
fn affordable_seams(
  blocks: [Block],
  pool: Pool,
  style: Style,
  effort: Effort,
  searches: [Search],
) -> Seams? {
  nodes = text_nodes(blocks, pool)
  file_count = searches.count(search => {
    is_open(search) and guided.has_text_for(blocks, pool, nodes, search.entry.size)
  })

  if file_count == 0 or nodes.size * nodes.size * steps_per_pair > effort.steps { return none }
  plain_seams.link(blocks, nodes, style, file_count)
}
