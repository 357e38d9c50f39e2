// Decides which attempts to make for each entry of the index.
//
// The entries go through rounds of growing effort together. Cheap attempts come first because they
// test few orders, so what they find is unlikely to be chance.
import parallel
import ./groups { Slots }
import ./guided { Guide }
import ./index { Entry }
import ./meet { Notes }
import ./pieces { Block }
import ./pool { Pool }
import ./search { Effort, Search, only_open_ones_changed, safe_orders }
import ./seams { Seams, Style }

const first_effort = Effort { steps: 1 << 20, orders: safe_orders }

// Weighing the pairs of text pieces is done once for all entries, in the first round that could
// pay this much for each pair.
const steps_per_pair = 8

// A pool, with what each method needs to search it, and has found in it for each entry. The guide
// comes with the number of files that its seams were weighed for.
type Supply {
  copies: List<Int>,
  pool: Pool,
  slots: Slots,
  has_every_piece: Bool,
  notes: List<Notes>,
  guide: (Size, Guide)? = none,
}

// Returns the finished search for each entry. It shows them as it goes.
pub fn search_all(
  entries: [Entry],
  blocks: [Block],
  work_limit: Size,
  show: fn([Search]),
) -> List<Search> {
  proved require pieces.are_sorted(blocks)
  claim result.size == entries.size
    and every at in 0..entries.size { result[at].entry == entries[at] }

  // A search that's shown as over never changes again, so its files can be written at once.
  claim every show_so_far(shown) returned _ { only_open_ones_changed(shown, result) }

  var searches = entries.map(entry => Search.new(entry, work_limit))
  var whole =
    Supply.new(blocks, spare_copies(blocks, searches), entries.size, has_every_piece: true)
  whole.try_all_orders(blocks, first_effort, edit searches)
  if not searches.any(is_open) { return searches }

  show_so_far(searches, show)
  style = Style.of(blocks)
  var spare: Supply? = none
  for effort in efforts(work_limit) {
    invariant searches.size == entries.size
      and every at in 0..entries.size { searches[at].entry == entries[at] }
    invariant every show_so_far(shown) returned _ { only_open_ones_changed(shown, searches) }

    spare_count = try_spare_pieces(blocks, style, effort, edit spare, edit searches)
    show_so_far(searches, show)
    whole.try_on_open(blocks, style, effort, edit searches)
    show_so_far(searches, show)
    if is_much_less(spare_copies(blocks, searches).sum(), spare_count) {
      _ = try_spare_pieces(blocks, style, effort, edit spare, edit searches)
    }
  }

  searches
}

// No claim can see a call of `show`, so this has to stay the only one.
fn show_so_far(searches: [Search], show: fn([Search])) { show(searches) }

// Searches the pieces that no recovered file uses, again and again while that makes them fewer.
// Files may share pieces, so this rules nothing out. Returns how many it searched last. `latest` is
// their supply, which is used again if the same pieces are still spare in the next round.
fn try_spare_pieces(
  blocks: [Block],
  style: Style,
  effort: Effort,
  edit latest: Supply?,
  edit searches: List<Search>,
) -> Int {
  proved require pieces.are_sorted(blocks)
  claim only_open_ones_changed(old searches, searches)

  var copies = spare_copies(blocks, searches)
  if copies.sum() == blocks.sum(block => block.names.size) { return copies.sum() }
  while searches.any(is_open) {
    invariant only_open_ones_changed(old searches, searches)

    var spare = match latest.take() {
      some(same) if same.copies == copies => same
      else => Supply.new(blocks, copies, searches.size, has_every_piece: false)
    }

    spare.try_on_open(blocks, style, effort, edit searches)
    latest = spare

    left = spare_copies(blocks, searches)
    if not is_much_less(left.sum(), copies.sum()) { break }
    copies = left
  }

  copies.sum()
}

// Searching nearly the same pieces again would only use up the entries' work.
fn is_much_less(count: Int, earlier_count: Int) -> Bool { count * 8 < earlier_count * 7 }

fn spare_copies(blocks: [Block], searches: [Search]) -> List<Int> {
  var copies = blocks.map(block => Int(block.names.size))
  for search in searches {
    if not search.is_recovered() { continue }
    for id in search.matches[0].order {
      if copies[id] > 0 { copies[id] -= 1 }
    }
  }

  copies
}

// Meeting in the middle tests sixteen times the orders in four times the steps.
fn efforts(work_limit: Size) -> List<Effort> {
  var rounds: List<Effort> = [first_effort], effort = first_effort
  while effort.steps < work_limit {
    effort = Effort { steps: effort.steps * 4, orders: effort.orders * 16.0 }
    rounds.push(effort)
  }

  rounds
}

fn is_open(search: Search) -> Bool { search.is_open() }

fn Supply.new(
  blocks: [Block],
  take copies: List<Int>,
  entry_count: Size,
  has_every_piece: Bool,
) -> Supply {
  proved require pieces.are_sorted(blocks)

  pool = Pool.new(blocks, copies)
  notes = List.filled(entry_count, Notes.new())
  Supply { copies, slots: Slots.new(pool), pool, has_every_piece, notes }
}

// Tries both methods on each search that's still open.
fn Supply.try_on_open(
  edit self,
  blocks: [Block],
  style: Style,
  effort: Effort,
  edit searches: List<Search>,
) {
  claim only_open_ones_changed(old searches, searches)

  // The whole pool keeps its first seams. Spare pieces are weighed for the files that are open now.
  if @guide is none or not @has_every_piece { @weigh_seams(blocks, style, effort, searches) }
  if edit @guide is some((_, guide)) {
    guide.try_likely_orders(blocks, @pool, effort, edit searches)
  }

  @try_all_orders(blocks, effort, edit searches)
}

fn Supply.try_all_orders(edit self, blocks: [Block], effort: Effort, edit searches: [Search]) {
  claim only_open_ones_changed(old searches, searches)

  edit all_notes = @notes[..]
  parallel.each_index(searches.size, at => {
    invariant only_open_ones_changed(old searches, searches)

    edit search = searches[at]
    edit notes = all_notes[at]
    if not search.is_open() { return }
    search.attempt(
      effort,
      @has_every_piece,
      (edit it) => meet.try_all_orders(blocks, @pool, @slots, edit notes, edit it),
    )
  })
}

// Leaves no guide if no open entry could be made of the pool's text, or if there's too much of it
// yet.
fn Supply.weigh_seams(
  edit self,
  blocks: [Block],
  style: Style,
  effort: Effort,
  searches: [Search],
) {
  nodes = seams.text_nodes(blocks, @pool)
  text_size = seams.total_size(nodes)
  open_count = searches.count(search => is_open(search) and search.entry.size <= text_size)
  if open_count == 0 or nodes.size * nodes.size * steps_per_pair > effort.steps {
    @guide = none
    return
  }

  file_count = seams.plausible_files(open_count, nodes.size)
  if @guide is some((weighed_for, _)) and weighed_for == file_count { return }
  @guide = (file_count, Guide.new(Seams.new(blocks, nodes, style, file_count)))
}
