// Tests every order of each group by meeting in the middle.
//
// Taking an ending off the listed checksum gives the checksum that the beginning must have. So one
// pass over the endings, and one over the beginnings, test every pair of them.
//
// Groups are listed and swept a batch at a time, on all cores. The search then pays for them and
// takes their orders in turn, so it ends just where it would have without a batch.
part proofs/meet

import parallel
import ./algebra
import ./counting { Counts }
import ./endings
import ./groups { Listing, Share, Slots, steps_per_choice }
import ./index { Entry }
import ./pieces { Block, BlockId }
import ./pool { Pool }
import ./screen { Screen }
import ./search { Search, Stop }
import ./sweep { Cut, Meeting, Sweeper }

// This keeps a table to about 100 MB. The beginnings are made longer to make up for it.
const max_endings = 4_194_304.0
const steps_to_set_up = 200

// So many orders have a dozen chance matches. A table stops at the first few, and a sweep wouldn't.
const hopeless_orders = 5e10

// Batches start small, since a match may end the attempt. A part of one is a job for one core.
const first_batch_steps = 1 << 16
const max_batch_steps = 1 << 25
const max_batch_groups = 8192
const max_batch_choices = 1 << 19
const part_steps = 1 << 17

// Item n has the counts for n pieces that all differ.
const distinct_counts: List<Counts> = counting.of_distinct(24)

// What's known of a pool's first groups, for one entry. A later attempt starts with the same
// groups. It pays for them again, but needn't sweep them. Most have no meetings, and aren't in
// `meetings`. Nor need it list a batch that offered nothing. Those are in `skips`, by the choices
// before them.
pub type Notes {
  swept: Int = 0,
  meetings: Map<Int, List<Meeting>?> = Map(),
  skips: Map<Int, Skip> = Map(),
}

// How far an attempt has got, and the steps that its next batch should have.
type Position {
  listing: Listing,
  choices: Int = 0,
  groups: Int = 0,
  batch_steps: Int = first_batch_steps,
  is_at_end: Bool = false,
}

type Skip { steps: Size, orders: F64, to: Position }

// Whether they leave out no order that fits, unless the search has found it already.
pub spec fn Notes.hold_for(
  self,
  blocks: [Block],
  pool: Pool,
  slots: Slots,
  search: Search,
) -> Bool {
  opaque

  quest = quest_for(pool, slots, search.entry)
  quest.has_meetings(@swept, @meetings) and quest.has_skips(@skips, blocks, search)
}

pub spec fn Notes.are_blank(self) -> Bool {
  @swept == 0 and @meetings.is_empty() and @skips.is_empty()
}

// Other attempts may come between two that use the same notes.
pub proof fn notes_still_hold(
  notes: Notes,
  blocks: [Block],
  pool: Pool,
  slots: Slots,
  earlier: Search,
  search: Search,
) {
  require notes.hold_for(blocks, pool, slots, earlier), search.follows(earlier)
  claim notes.hold_for(blocks, pool, slots, search)
}

pub fn Notes.new() -> Notes {
  claim result.are_blank()

  Notes {}
}

// A group, with its position in the listing and the choices that it took to get there. `steps` is
// what its halves cost, and it has no cut if it has under two pieces, or costs more than any limit.
type Group {
  number: Int,
  choices: Size,
  first_share: Int,
  end_share: Int,
  orders: F64,
  steps: Size = 0,
  cut: Cut? = none,
}

// The first `affordable` groups are within what the attempt had left.
type Batch {
  groups: List<Group> = [],
  shares: List<Share> = [],
  affordable: Int = 0,
  last_choices: Size = 0,
  orders: F64 = 0.0,
}

// Offers the search every order of the pool's pieces that fits its entry, or else fails.
pub fn try_all_orders(
  blocks: [Block],
  pool: Pool,
  slots: Slots,
  edit notes: Notes,
  edit search: Search,
) {
  spec quest = quest_for(pool, slots, old search.entry)
  proved require slots.are_of(pool), notes.hold_for(blocks, pool, slots, search)
  claim every order: List<BlockId> {
    if succeeds and pool.fits(search.entry.size, search.entry.checksum, order) {
      search.has_found(blocks, order)
    }
  }

  claim search.follows(old search) and notes.hold_for(blocks, pool, slots, search)

  prove every order: List<BlockId> { not quest.has_among(0, order) } by {
    groups.nothing_is_listed_at_first(slots, pool, quest.size, order)
  }

  var position = Position { listing: Listing.new(slots, search.entry.size) }
  var batch = Batch {}, sweeper = Sweeper.new()
  while not position.is_at_end {
    // Each order that fits, in the groups so far, has been found by this attempt or an earlier one.
    invariant search.follows(old search)
      and quest.has_position(position)
      and quest.is_done_to(position.groups, blocks, search)
    invariant quest.has_meetings(notes.swept, notes.meetings)
      and quest.has_skips(notes.skips, blocks, search)

    if notes.skips.get(position.choices) is some(skip)
        and search.can_afford(skip.steps, skip.orders) {
      search.spend(skip.steps)
      search.count_orders(skip.orders)
      position = skip.to
      continue
    }

    (choices_before, steps_before) = (position.choices, search.steps_spent)
    spec first = position.groups
    batch.refill(pool, slots, edit position, search)
    batch.sweep(pool, search.entry.checksum, edit sweeper, edit notes, proof_only(quest))
    var may_have_offered = false
    for at, group in batch.groups {
      invariant search.follows(old search) and quest.is_done_to(first + at, blocks, search)
      invariant quest.has_skips(notes.skips, blocks, search)

      if try_group(
        blocks,
        pool,
        group,
        batch.shares_of(group),
        notes,
        edit search,
        proof_only(quest),
      ) {
        may_have_offered = true
      }
    }

    search.spend_each(batch.last_choices, steps_per_choice)
    if not may_have_offered {
      steps = search.steps_spent - steps_before
      notes.skips[choices_before] = Skip { steps, orders: batch.orders, to: position }
    }
  }

  prove every order: List<BlockId> {
    if pool.fits(quest.size, quest.checksum, order) { quest.has_among(position.groups, order) }
  } by {
    groups.every_order_is_listed(slots, pool, position.groups, order)
  }
}

// Returns whether it may have offered an order.
fn try_group(
  blocks: [Block],
  pool: Pool,
  group: Group,
  shares: [Share],
  notes: Notes,
  edit search: Search,
  quest: ProofOnly<Quest>,
) -> Bool {
  proved require identical(quest.pool, pool),
    quest.checksum == search.entry.checksum,
    quest.has_meetings(notes.swept, notes.meetings)
  proved require group.number >= 0, quest.slots.has_as_number(quest.size, group.number, shares)
  proved require if group.cut is some(it) { it.is_of(shares) }
  claim search.follows(old search)
  claim every order: List<BlockId> {
    if succeeds and quest.has_in(group.number, order) { search.has_found(blocks, order) }
  }

  proof group_has_its_fits(quest, group.number, shares)
  search.spend_each(group.choices, steps_per_choice)
  search.spend(steps_to_set_up)
  search.count_orders(group.orders)
  cut = group.cut else {
    try_uncut(blocks, pool, shares, edit search)
    return true
  }

  search.spend(group.steps)
  if group.number < notes.swept {
    if (notes.meetings.get(group.number) else return false) is some(meetings) {
      take_meetings(blocks, meetings, cut.beginning_length + cut.ending_length, edit search)
      return meetings.any(meeting => meeting.order is not none)
    }
  }

  endings.try_group(blocks, pool, shares, cut, edit search)
  true
}

fn try_uncut(blocks: [Block], pool: Pool, shares: [Share], edit search: Search) {
  claim search.follows(old search)
  claim every order: List<BlockId> {
    if succeeds and groups.fits(pool, shares, search.entry.checksum, order) {
      search.has_found(blocks, order)
    }
  } by {
    if order.size == 1 { one_block_is_its_checksum(pool, order) }
  }

  checksum = search.entry.checksum
  match shares {
    [] => if checksum == 0 { search.offer(blocks, []) }
    [Share { shelf, count: 1 }] => {
      items = pool.shelves[shelf].with_checksum(checksum)
      for at, item in items {
        invariant search.follows(old search)
          and every i in 0..at { search.has_found(blocks, [items[i].block]) }

        search.offer(blocks, [item.block])
      }
    }
    else => fail Stop.out_of_work
  }
}

fn take_meetings(blocks: [Block], meetings: [Meeting], length: Size, edit search: Search) {
  claim search.follows(old search)
  claim every order: List<BlockId> {
    if succeeds and sweep.have_order(meetings, order) { search.has_found(blocks, order) }
  }

  for meeting in meetings {
    search.spend_each(meeting.clashes, length)
    if meeting.order is some(order) { search.offer(blocks, order) }
  }
}

inline fn Batch.shares_of(self, group: Group) -> [Share] {
  @shares[group.first_share..group.end_share]
}

// Lists the next groups, which include at most one that the attempt can't afford.
fn Batch.refill(edit self, pool: Pool, slots: Slots, edit position: Position, search: Search) {
  spec quest = quest_for(pool, slots, search.entry)
  proved require quest.has_position(position), not position.is_at_end
  claim quest.has_position(position)
    and position.groups == old position.groups + @groups.size
    and old position.groups >= 0
  claim quest.has_groups(@shares, @groups) and are_numbered_from(old position.groups, @groups)

  @groups.clear()
  @shares.clear()
  (@affordable, @last_choices, @orders) = (0, 0, 0.0)
  (wanted_steps, last_choice) = (position.batch_steps, position.choices + max_batch_choices)
  position.batch_steps = min(2 * wanted_steps, max_batch_steps)

  var steps = 0
  while steps < wanted_steps and @groups.size < max_batch_groups {
    invariant quest.has_position(position)
      and not position.is_at_end
      and position.groups == old position.groups + @groups.size
    invariant quest.has_groups(@shares, @groups) and are_numbered_from(old position.groups, @groups)

    spec earlier_shares = @shares
    first_share = @shares.size
    max_choices =
      min((search.steps_left() - steps) / steps_per_choice, last_choice - position.choices)
    (listed, choices) =
      position.listing.next(slots, max_choices, edit @shares, proof_only(position.groups))
    prove every it in @groups {
      @shares[it.first_share..it.end_share] == earlier_shares[it.first_share..it.end_share]
    }

    position.choices += choices
    if listed != :group {
      (@last_choices, position.is_at_end) = (choices, listed == :ended)
      return
    }

    var group = Group {
      number: position.groups,
      choices,
      first_share,
      end_share: @shares.size,
      orders: 1.0,
    }

    group.measure(pool, @shares[first_share..], search.work_limit)
    @groups.push(group)
    position.groups += 1
    steps += choices * steps_per_choice + steps_to_set_up + group.steps
    @orders += group.orders
    if not search.can_afford(steps, @orders) { return }
    @affordable += 1
  }
}

// A group's meetings, or none if it wasn't swept and has to be tried with a table.
type Finding { number: Int, meetings: List<Meeting>? }

// Sweeps the affordable groups that no earlier attempt has.
fn Batch.sweep(
  self,
  pool: Pool,
  checksum: u32,
  edit sweeper: Sweeper,
  edit notes: Notes,
  quest: ProofOnly<Quest>,
) {
  proved require identical(quest.pool, pool),
    quest.checksum == checksum,
    quest.has_meetings(notes.swept, notes.meetings)
  proved require quest.has_groups(@shares, @groups),
    are_numbered_from(@groups.first()?.number else 0, @groups)
  claim quest.has_meetings(notes.swept, notes.meetings) and identical(notes.skips, old notes.skips)

  first = notes.swept - (@groups.first()?.number else return)
  if not (0 <= first < @affordable) { return }
  fresh = @groups[first..@affordable]
  parts = parts_of(fresh)
  found = if parts.size == 1 {
    @sweep_part(pool, checksum, fresh, edit sweeper, quest)
  } else {
    @sweep_in_parallel(pool, checksum, parts, quest)
  }

  spec findings = found
  for at, finding in take found {
    invariant quest.has_meetings(notes.swept, notes.meetings) and notes.swept == old notes.swept
    invariant every i in 0..at { notes.meetings.has(findings[i].number) }

    notes.meetings[finding.number] = take finding.meetings
  }

  prove every number in notes.swept..notes.swept + fresh.size {
    quest.is_barren(number) or notes.meetings.has(number)
  } by {
    prove fresh[number - notes.swept].number == number
  }

  notes.swept = fresh[fresh.size - 1].number + 1
}

fn parts_of(listed: [Group]) -> List<[Group]> {
  claim every group in listed {
    any part in result { is_among(group, part) }
  }

  claim every part in result {
    every group in part { is_among(group, listed) }
  }

  var parts = List<[Group]>(), start = 0, steps = 0
  for at, group in listed {
    invariant 0 <= start <= at and (at < listed.size or start == at)

    steps += steps_to_set_up + group.steps
    if steps < part_steps and at < listed.size - 1 { continue }
    parts.push(listed[start..=at])
    (start, steps) = (at + 1, 0)
  }

  parts
}

fn Batch.sweep_in_parallel(
  self,
  pool: Pool,
  checksum: u32,
  parts: [[Group]],
  quest: ProofOnly<Quest>,
) -> List<Finding> {
  proved require identical(quest.pool, pool),
    quest.checksum == checksum,
    every part in parts { quest.has_groups(@shares, part) }
  claim every finding in result { quest.is_told_by(finding.number, finding.meetings) }
  claim every part in parts { quest.is_swept(part, result) }

  var found = List.filled(parts.size, List<Finding>())
  parallel.each_index(parts.size, at => {
    var own = Sweeper.new()
    found[at] = @sweep_part(pool, checksum, parts[at], edit own, quest)
  })

  found.flatten()
}

fn Batch.sweep_part(
  self,
  pool: Pool,
  checksum: u32,
  part: [Group],
  edit sweeper: Sweeper,
  quest: ProofOnly<Quest>,
) -> List<Finding> {
  proved require identical(quest.pool, pool),
    quest.checksum == checksum,
    quest.has_groups(@shares, part)
  claim quest.is_swept(part, result)

  passed = @screen_part(pool, checksum, part, quest)
  var found = List<Finding>()
  for done, at in passed {
    invariant every i in 0..done {
      part.get(passed[i]) is some(it)
        and (quest.is_barren(it.number) or any finding in found { finding.number == it.number })
    }

    group = part[at]
    proof group_has_its_fits(quest, group.number, @shares_of(group))
    meetings = match group.cut {
      some(cut) if group.orders <= hopeless_orders =>
        sweeper.meetings(pool, @shares_of(group), cut, checksum)
      else => none
    }

    if meetings is not some([]) { found.push(Finding { number: group.number, meetings }) }
  }

  found
}

// Returns the positions of the groups that no screen rules out.
fn Batch.screen_part(
  self,
  pool: Pool,
  checksum: u32,
  part: [Group],
  quest: ProofOnly<Quest>,
) -> List<Int> {
  proved require identical(quest.pool, pool),
    quest.checksum == checksum,
    quest.has_groups(@shares, part)
  claim every at, group in part { quest.is_barren(group.number) or result.has(at) }

  var screens = List<Screen>(), passed = List<Int>()
  for at, group in part {
    invariant every i in 0..at {
      quest.is_barren(part[i].number) or is_kept(i, checksum, screens, passed)
    }

    shape = screen.shape_of(pool, @shares_of(group)) else {
      passed.push(at)
      continue
    }

    proof group_has_its_fits(quest, group.number, @shares_of(group))
    if not screens.any(it => it.shape == shape) { screens.push(Screen.new(shape)) }
    edit same = screens.first_where(it => it.shape == shape) else panic("it was just added")
    same.add(pool, @shares_of(group), at)
    if same.is_full() { same.flush(checksum, edit passed) }
  }

  for done, edit last in screens {
    invariant every i in 0..part.size {
      quest.is_barren(part[i].number) or is_kept(i, checksum, screens[done..], passed)
    }

    last.flush(checksum, edit passed)
  }

  passed
}

// Counts the group's orders, and chooses where to cut them.
inline fn Group.measure(edit self, pool: Pool, shares: [Share], work_limit: Size) {
  proved require @cut is none
  claim if @cut is some(cut) { cut.is_of(shares) }

  length = shares.sum(share => share.count)
  if length == 1 { @orders = F64(pool.shelves[shares[0].shelf].stock.size) }
  if length < 2 { return }

  // Most shelves have just one piece.
  lone = min(shares.count(share => pool.shelves[share.shelf].is_lone()), distinct_counts.size - 1)
  if lone == length { return @cut_by(distinct_counts[lone], length, work_limit) }

  var counts = copy distinct_counts[lone], counted = 0
  for share in shares {
    shelf = pool.shelves[share.shelf]
    if shelf.is_lone() and counted < lone {
      counted += 1
    } else {
      counts = counting.interleave(counts, shelf.sequences.first_items(share.count + 1))
    }
  }

  @cut_by(counts, length, work_limit)
}

inline fn Group.cut_by(edit self, counts: [F64], length: Int, work_limit: Size) {
  (@orders, @steps) = (counts.get(length) else F64.infinity(), work_limit)
  if counts.size <= length { return }
  ending_length = best_ending_length(counts, length)
  beginning_length = length - ending_length
  steps = counts[..=ending_length].sum() + counts[..=beginning_length].sum()
  @steps = steps.to_int(0, work_limit) else return
  @cut = Cut {
    ending_length,
    beginning_length,
    endings: counts[ending_length].to_int() else panic("they're fewer than the steps"),
    beginnings: counts[beginning_length].to_int() else panic("they're fewer than the steps"),
  }
}

// Returns half of the length, or as much of that as the table has room for.
fn best_ending_length(counts: [F64], length: Int) -> Int {
  var ending_length = 1, total = counts[1]
  while ending_length < length / 2 {
    total += counts[ending_length + 1]
    if total > max_endings { break }
    ending_length += 1
  }

  ending_length
}
