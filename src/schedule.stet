// Decides which attempts to make for each entry of the index.
//
// The entries go through rounds of growing effort together. Cheap attempts come first because they
// test few orders, so what they find is unlikely to be chance.
import parallel
import ./groups { Slots }
import ./guided { Guide }
import ./index { Entry }
import ./meet { Notes }
import ./orders
import ./pieces { Block, BlockId }
import ./pool { Pool }
import ./search {
  Effort, Search, are_truthful, only_open_ones_changed, safe_orders, verdict_is_true,
}
import ./seams { Linker }

const first_effort = Effort { steps: 1 << 20, orders: safe_orders }

// Weighing the pairs of text pieces is done once for all entries, in the first round that could
// pay this much for each pair.
const steps_per_pair = 8

// A pool, with what each method needs to search it, and has found in it for each entry. The guide
// comes with the number of files that its seams were weighed for.
type Supply {
  copies: List<Int>,
  pool: Pool,
  slots: Slots,
  has_every_piece: Bool,
  notes: List<Notes>,
  guide: (Size, Guide)? = none,
}

// Whether its notes hold for these searches, and it only says that it has every piece if it does.
spec fn Supply.serves(self, blocks: [Block], searches: [Search]) -> Bool {
  @slots.are_of(@pool)
    and (not @has_every_piece or orders.are_all_in(@pool, blocks))
    and @notes.size == searches.size
    and every at in 0..searches.size { @notes[at].hold_for(blocks, @pool, @slots, searches[at]) }
}

spec fn may_serve(supply: Supply?, blocks: [Block], searches: [Search]) -> Bool {
  if supply is some(it) { it.serves(blocks, searches) } else { true }
}

proof fn still_serves(supply: Supply?, blocks: [Block], earlier: [Search], searches: [Search]) {
  require may_serve(supply, blocks, earlier), only_open_ones_changed(earlier, searches)
  claim may_serve(supply, blocks, searches)

  if supply is some(it) {
    prove every at in 0..searches.size {
      it.notes[at].hold_for(blocks, it.pool, it.slots, searches[at])
    } by {
      meet.notes_still_hold(it.notes[at], blocks, it.pool, it.slots, earlier[at], searches[at])
    }
  }
}

// The finished search for each entry, and a message for each piece that couldn't be read again.
pub data Findings { searches: List<Search>, reread_problems: Set<Text> = Set() }

// Shows the searches as it goes. It only reads the pieces of text whose ends weren't kept.
pub fn search_all(
  entries: [Entry],
  blocks: [Block],
  work_limit: Size,
  pieces_folder: Path,
  show: fn([Search]),
) -> Findings {
  proved require pieces.are_sorted(blocks)
  claim result.searches.size == entries.size
    and every at in 0..entries.size { result.searches[at].entry == entries[at] }

  // An entry is only missing if no order of all the pieces fits it, and is only assembled or
  // doubtful if every order that fits has the CRC-64 of its one match.
  claim every search in result.searches {
    every order: List<BlockId> {
      if orders.fits(blocks, search.entry, order) {
        search.verdict() != :missing
          and (search.verdict() is not (:assembled | :doubtful)
            or pieces.fingerprint_of(blocks, order) == search.matches[0].fingerprint)
      }
    }
  } by {
    // This follows from the next claim, and citing why keeps the proof quick.
    verdict_is_true(blocks, search, order)
  }

  // Nor does a line that says how many different contents fit leave any out.
  claim are_truthful(blocks, result.searches)

  // A search that's shown as over never changes again, so its files can be written at once.
  claim every show_so_far(shown) returned _ { only_open_ones_changed(shown, result.searches) }

  var searches = entries.map(entry => Search.new(entry, work_limit))
  var whole = Supply.new(blocks, spare_copies(blocks, searches), searches)
  whole.try_all_orders(blocks, first_effort, edit searches)
  if not searches.any(is_open) { return Findings { searches } }

  show_so_far(searches, show)

  var linker = Linker.new(pieces_folder)
  var spare: Supply? = none
  for effort in efforts(work_limit) {
    // Both supplies' notes still hold, whichever of them has moved a search on.
    invariant whole.serves(blocks, searches)
      and may_serve(spare, blocks, searches)
      and are_truthful(blocks, searches)

    spec at_first = searches
    spare_count = try_spare_pieces(blocks, edit linker, effort, edit spare, edit searches)
    show_so_far(searches, show)
    proof still_serves(whole, blocks, at_first, searches)
    whole.try_on_open(blocks, edit linker, effort, edit searches)
    show_so_far(searches, show)
    if is_much_less(spare_copies(blocks, searches).sum(), spare_count) {
      spec after_whole = searches
      _ = try_spare_pieces(blocks, edit linker, effort, edit spare, edit searches)
      proof still_serves(whole, blocks, after_whole, searches)
    }
  }

  Findings { searches, reread_problems: linker.rereader.problems }
}

// No claim can see a call of `show`, so this has to stay the only one.
fn show_so_far(searches: [Search], show: fn([Search])) { show(searches) }

// Searches the pieces that no settled search uses, again and again while that makes them fewer.
// Files may share pieces, so this rules nothing out. Returns how many it searched last. `latest` is
// their supply, which is used again if the same pieces are still spare in the next round.
fn try_spare_pieces(
  blocks: [Block],
  edit linker: Linker,
  effort: Effort,
  edit latest: Supply?,
  edit searches: List<Search>,
) -> Int {
  proved require pieces.are_sorted(blocks)
  proved require may_serve(latest, blocks, searches), are_truthful(blocks, searches)
  claim may_serve(latest, blocks, searches) and are_truthful(blocks, searches)
  claim only_open_ones_changed(old searches, searches)

  var copies = spare_copies(blocks, searches)
  if copies.sum() == blocks.sum(block => block.names.size) { return copies.sum() }
  while searches.any(is_open) {
    invariant may_serve(latest, blocks, searches) and are_truthful(blocks, searches)

    var spare = match latest.take() {
      some(same) if same.copies == copies => same
      else => Supply.new(blocks, copies, searches)
    }

    spare.try_on_open(blocks, edit linker, effort, edit searches)
    latest = spare

    left = spare_copies(blocks, searches)
    if not is_much_less(left.sum(), copies.sum()) { break }
    copies = left
  }

  copies.sum()
}

// Searching nearly the same pieces again would only use up the entries' work.
fn is_much_less(count: Int, earlier_count: Int) -> Bool { count * 8 < earlier_count * 7 }

fn spare_copies(blocks: [Block], searches: [Search]) -> List<Int> {
  var copies = blocks.map(block => Int(block.names.size))
  for search in searches {
    if not search.is_settled() { continue }
    for id in search.matches[0].order {
      if copies[id] > 0 { copies[id] -= 1 }
    }
  }

  copies
}

// Meeting in the middle tests sixteen times the orders in four times the steps.
fn efforts(work_limit: Size) -> List<Effort> {
  var rounds: List<Effort> = [first_effort], effort = first_effort
  while effort.steps < work_limit {
    effort = Effort { steps: effort.steps * 4, orders: effort.orders * 16.0 }
    rounds.push(effort)
  }

  rounds
}

// Returns the most different pieces of text that can guide a search.
pub fn max_text_pieces(work_limit: Size) -> Size {
  max_nodes(efforts(work_limit).last() else panic("there's always a first round"))
}

fn max_nodes(effort: Effort) -> Size { (effort.steps / steps_per_pair).isqrt() }

fn is_open(search: Search) -> Bool { search.is_open() }

fn Supply.new(blocks: [Block], take copies: List<Int>, searches: [Search]) -> Supply {
  proved require pieces.are_sorted(blocks)
  claim result.serves(blocks, searches)

  pool = Pool.new(blocks, copies)
  has_every_piece = copies == blocks.map(block => Int(block.names.size))
  notes = List.filled(searches.size, Notes.new())
  Supply { copies, slots: Slots.new(pool), pool, has_every_piece, notes }
}

// Tries both methods on each search that's still open.
fn Supply.try_on_open(
  edit self,
  blocks: [Block],
  edit linker: Linker,
  effort: Effort,
  edit searches: List<Search>,
) {
  proved require @serves(blocks, searches), are_truthful(blocks, searches)
  claim @serves(blocks, searches) and are_truthful(blocks, searches)
  claim only_open_ones_changed(old searches, searches)

  // The whole pool keeps its first seams. Spare pieces are weighed for the files that are open now.
  if @guide is none or not @has_every_piece { @weigh_seams(blocks, edit linker, effort, searches) }

  if edit @guide is some((_, guide)) {
    guide.try_likely_orders(blocks, @pool, effort, edit searches)
  }

  proof still_serves(self, blocks, old searches, searches)
  @try_all_orders(blocks, effort, edit searches)
}

fn Supply.try_all_orders(edit self, blocks: [Block], effort: Effort, edit searches: [Search]) {
  proved require @serves(blocks, searches), are_truthful(blocks, searches)
  claim @serves(blocks, searches) and are_truthful(blocks, searches)
  claim only_open_ones_changed(old searches, searches)

  edit all_notes = @notes[..]
  parallel.each_index(searches.size, at => {
    edit search = searches[at]
    edit notes = all_notes[at]
    if not search.is_open() { return }
    attempt_all_orders(blocks, @pool, @slots, @has_every_piece, effort, edit notes, edit search)
  })
}

fn attempt_all_orders(
  blocks: [Block],
  pool: Pool,
  slots: Slots,
  has_every_piece: Bool,
  effort: Effort,
  edit notes: Notes,
  edit search: Search,
) {
  proved require slots.are_of(pool), notes.hold_for(blocks, pool, slots, search)
  proved require not has_every_piece or orders.are_all_in(pool, blocks)
  claim search.follows(old search) and notes.hold_for(blocks, pool, slots, search)
  claim search.is_truthful(blocks)

  search.attempt(effort, has_every_piece, (edit it) => {
    meet.try_all_orders(blocks, pool, slots, edit notes, edit it)
  })

  prove every order: List<BlockId> {
    if has_every_piece and orders.fits(blocks, search.entry, order) {
      pool.fits(search.entry.size, search.entry.checksum, order)
    }
  } by {
    orders.pool_has_each_fit(pool, blocks, search.entry, order)
  }
}

// Leaves no guide if no open entry could be made of the pool's text, or if there's too much of it
// yet.
fn Supply.weigh_seams(
  edit self,
  blocks: [Block],
  edit linker: Linker,
  effort: Effort,
  searches: [Search],
) {
  nodes = seams.text_nodes(blocks, @pool)
  text_size = seams.total_size(nodes)
  open_count = searches.count(search => {
    is_open(search) and seams.has_text_for(blocks, @pool, text_size, search.entry.size)
  })

  if open_count == 0 or nodes.size > max_nodes(effort) {
    @guide = none
    return
  }

  file_count = seams.plausible_files(open_count, nodes.size)
  if @guide is some((weighed_for, _)) and weighed_for == file_count { return }
  @guide = (file_count, Guide.new(linker.link(blocks, nodes, file_count)))
}
