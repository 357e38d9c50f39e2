// The state of one entry's search: the work that it has done, what it has found, and its verdict.
// A search is a series of attempts, each with its own method and its own allowance.
import ./index { Entry }
import ./orders
import ./pieces { Block, BlockId }

// An attempt that has tested no more orders than this has under 0.1% risk of a chance match.
pub const safe_orders = 4_194_304.0

// A match with this much risk isn't taken for the file, even if nothing else fits.
const doubtful_risk = 0.01

// After a convincing match, an attempt looks for rivals for at most this many more steps.
const rival_steps = 1 << 20

// Where more contents than this fit, the checksum tells the user next to nothing.
pub const max_matches = 4

const checksum_values = 4_294_967_296.0
const fingerprint_steps_per_piece = 64

// What one attempt may do. A step is a few nanoseconds of a plain search's work.
pub data Effort { steps: Size, orders: F64 }

// Why an attempt ended early. It's `paused` if it needs more than its own effort allows.
pub type Stop = paused | out_of_work | enough_matches

// An order of blocks that has the entry's size and checksum. `orders_tested` is how many orders of
// that size its attempt had tested by then.
pub data Match { order: List<BlockId>, fingerprint: u64, orders_tested: OrderCount }

pub type OrderCount = F64 where it >= 0.0

pub type Progress = open | all_orders_tried | convinced | too_ambiguous | out_of_work

pub type Verdict = assembled | probable | doubtful | ambiguous | missing | unfinished

pub type Search {
  pub readonly entry: Entry,
  pub readonly work_limit: Size,
  pub readonly steps_spent: Size = 0,
  pub readonly matches: List<Match> = [],
  pub readonly progress: Progress = :open,
  attempt_steps_left: Size = 0,
  attempt_orders_allowed: F64 = 0.0,
  attempt_orders_tested: F64 = 0.0,
}
  claim @steps_spent <= @work_limit
  // The same contents are never counted twice.
  claim every i in 0..@matches.size {
    every j in 0..i { @matches[i].fingerprint != @matches[j].fingerprint }
  }
  claim if @progress == :convinced {
    any found in @matches { found.orders_tested <= safe_orders }
  }

// Whether each search follows what it was, and those that were over are just as they were.
pub spec fn only_open_ones_changed(before: [Search], after: [Search]) -> Bool {
  before.size == after.size and every at in 0..before.size {
    after[at].follows(before[at])
      and (before[at].progress == :open or identical(after[at], before[at]))
  }
}

// Whether it has a match with the contents of this order, as far as a CRC-64 can tell.
pub spec fn Search.has_found(self, blocks: [Block], order: [BlockId]) -> Bool {
  pieces.fingerprint_of(blocks, order) is some(fingerprint) and has_contents(@matches, fingerprint)
}

// Whether it's for the same entry as `earlier`, and still has all the contents that that had found.
pub spec fn Search.follows(self, earlier: Search) -> Bool {
  @entry == earlier.entry and every fingerprint: u64 {
    if has_contents(earlier.matches, fingerprint) { has_contents(@matches, fingerprint) }
  }
}

// If it says that it has tried every order, it has found all that fit.
pub spec fn Search.is_truthful(self, blocks: [Block]) -> Bool {
  opaque

  @progress != :all_orders_tried or every order: List<BlockId> {
    if orders.fits(blocks, @entry, order) { @has_found(blocks, order) }
  }
}

pub spec fn are_truthful(blocks: [Block], searches: [Search]) -> Bool {
  every search in searches { search.is_truthful(blocks) }
}

pub proof fn verdict_is_true(blocks: [Block], search: Search, order: List<BlockId>) {
  require search.is_truthful(blocks), orders.fits(blocks, search.entry, order)
  claim search.verdict() != :missing
  claim if search.verdict() is :assembled | :doubtful {
    pieces.fingerprint_of(blocks, order) == search.matches[0].fingerprint
  }
}

spec fn has_contents(matches: [Match], fingerprint: u64) -> Bool {
  opaque

  any found in matches { found.fingerprint == fingerprint }
}

pub fn Search.new(entry: Entry, work_limit: Size) -> Search { Search { entry, work_limit } }

// Runs one attempt. `is_exhaustive` says that if `method` returns, it has offered every order of
// the backup's pieces that fits.
pub fn Search.attempt(
  edit self,
  effort: Effort,
  is_exhaustive: Bool,
  method: fn(edit Search) fails Stop,
) {
  @begin_attempt(effort)
  var stop: Stop? = none
  method(edit self) catch reason { stop = reason }
  @end_attempt(stop, is_exhaustive)
}

// These two are for a method that takes many searches through an attempt together.
pub fn Search.begin_attempt(edit self, effort: Effort) {
  @attempt_steps_left = effort.steps
  @attempt_orders_allowed = effort.orders
  @attempt_orders_tested = 0.0
}

pub fn Search.end_attempt(edit self, stop: Stop?, is_exhaustive: Bool) {
  @progress = progress_after(stop, is_exhaustive, @is_convinced())
}

pub fn Search.is_open(self) -> Bool { @progress == :open }

fn progress_after(stop: Stop?, is_exhaustive: Bool, is_convinced: Bool) -> Progress {
  claim (result == :all_orders_tried) == (stop is none and is_exhaustive)
  claim if stop == :out_of_work { result is :open | :out_of_work }

  match stop {
    none if is_exhaustive => :all_orders_tried
    none | some(:paused) => if is_convinced { :convinced } else { :open }
    // A cheaper method may still succeed with the work that's left.
    some(:out_of_work) => if is_convinced { :out_of_work } else { :open }
    some(:enough_matches) => :too_ambiguous
  }
}

// Returns how many more steps the current attempt may take.
pub fn Search.steps_left(self) -> Int { min(@attempt_steps_left, @work_limit - @steps_spent) }

pub fn Search.orders_left(self) -> F64 { @attempt_orders_allowed - @attempt_orders_tested }

pub fn Search.can_afford(self, steps: Int, orders: F64) -> Bool {
  steps <= @steps_left() and @attempt_orders_tested + orders <= @attempt_orders_allowed
}

// Pays for work that's about to be done.
pub inline fn Search.spend(edit self, steps: Size) {
  claim if steps > @work_limit - old @steps_spent { fails Stop.out_of_work }
  claim @steps_spent == old @steps_spent + if succeeds { steps } else { 0 }

  if steps > @work_limit - @steps_spent { fail Stop.out_of_work }
  if steps > @attempt_steps_left { fail Stop.paused }
  @steps_spent += steps
  @attempt_steps_left -= steps
}

// Pays for `count` pieces of work in turn, so it pays for as many as it can before it fails.
pub inline fn Search.spend_each(edit self, count: Size, steps: Size) {
  require steps > 0

  if count * steps <= @steps_left() { return @spend(count * steps) }
  @spend(@steps_left() / steps * steps)
  @spend(steps)
}

// Counts orders of the right size whose checksums are about to be tested.
pub fn Search.count_orders(edit self, orders: F64) {
  claim if succeeds {
    identical(@attempt_orders_tested, old @attempt_orders_tested + orders)
  }

  if @attempt_orders_tested + orders > @attempt_orders_allowed { fail Stop.paused }
  @attempt_orders_tested += orders
}

// Takes an order that has the entry's size and checksum. Only contents that it already has cost
// any steps. New ones are few, and the next may be a rival that was found along with this one.
pub fn Search.offer(edit self, blocks: [Block], take order: List<BlockId>) {
  claim @follows(old self)

  // An order that fits is kept, even if the attempt ends with it.
  claim @has_found(blocks, old order)

  // A new match's risk counts all that its attempt has tested.
  claim every found in @matches {
    (old @matches).any(kept => identical(kept, found))
      or identical(found.orders_tested, old @attempt_orders_tested)
  }

  (count_before, steps) = (@matches.size, order.size * fingerprint_steps_per_piece)
  fingerprint = pieces.joined_fingerprint(blocks, order)
  @record(Match { order, fingerprint, orders_tested: @attempt_orders_tested })
  if @matches.size >= max_matches { fail Stop.enough_matches }
  if @matches.size == count_before { @spend(steps) }

  // To go on for long would only bury this match among chance ones.
  if @is_convinced() {
    @attempt_steps_left = min(@attempt_steps_left, rival_steps)
    @attempt_orders_allowed = min(@attempt_orders_allowed, safe_orders)
  }
}

fn Search.record(edit self, take found: Match) {
  // No contents that were found are forgotten.
  claim @matches.any(kept => kept.fingerprint == old found.fingerprint)
  claim @matches.size >= old @matches.size
  claim every i in 0..old @matches.size { @matches[i].fingerprint == (old @matches)[i].fingerprint }
  claim every kept in @matches {
    identical(kept, old found) or (old @matches).any(earlier => identical(earlier, kept))
  }

  if @matches.find_where(kept => kept.fingerprint == found.fingerprint) is some(at) {
    if found.orders_tested < @matches[at].orders_tested { @matches[at] = found }
  } else {
    @matches.push(found)
  }
}

pub fn Search.is_convinced(self) -> Bool {
  @matches.any(found => found.orders_tested <= safe_orders)
}

pub fn Search.verdict(self) -> Verdict {
  claim (result == :ambiguous) == (@matches.size > 1)
  claim (result is :assembled | :doubtful)
    == (@progress == :all_orders_tried and @matches.size == 1)
  claim if result is :assembled | :doubtful {
    (result == :assembled) == (@matches[0].risk() < 0.01)
  }

  claim (result == :missing) == (@progress == :all_orders_tried and @matches.is_empty())
  claim if @progress is :open | :out_of_work { result is :unfinished | :ambiguous }
  claim (result == :probable) == (@progress == :convinced and @matches.size == 1)

  // Each order has one chance in 2^32 of matching, so all those tested have under 0.1% together.
  claim if result == :probable { @matches[0].orders_tested / 4_294_967_296.0 < 0.001 }

  match (@matches.size, @progress) {
    (0, :all_orders_tried) => :missing
    (1, :all_orders_tried) if @matches[0].risk() < doubtful_risk => :assembled
    (1, :all_orders_tried) => :doubtful
    (1, :convinced) => :probable
    (0 | 1, _) => :unfinished
    else => :ambiguous
  }
}

pub fn Search.is_recovered(self) -> Bool {
  // Nothing is passed off as the file while it has a rival, when its search was cut short, or with
  // a risk of 1% or more.
  claim result
    == (@matches.size == 1
      and @progress is :all_orders_tried | :convinced
      and @matches[0].risk() < 0.01)

  @verdict() is :assembled | :probable
}

// Whether it has ended with one match, however risky. That match's pieces are no longer spare.
pub fn Search.is_settled(self) -> Bool {
  claim result == (@matches.size == 1 and @progress is :all_orders_tried | :convinced)

  @verdict() is :assembled | :probable | :doubtful
}

// Returns the probability that, among that many wrong orders, at least one has the right checksum.
pub fn Match.risk(self) -> F64 {
  claim if @orders_tested <= safe_orders { result < 0.001 }

  -(-@orders_tested / checksum_values).expm1()
}
