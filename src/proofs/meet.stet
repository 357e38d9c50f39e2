// Why no group is dropped between batches, or by the notes of an earlier attempt.
part of meet

// All that stays the same from one attempt to the next.
spec data Quest { pool: Pool, slots: Slots, size: Size, checksum: u32 }

spec fn quest_for(pool: Pool, slots: Slots, entry: Entry) -> Quest {
  Quest { pool, slots, size: entry.size, checksum: entry.checksum }
}

// Whether the order fits, and belongs to one of the first `count` groups.
spec fn Quest.has_among(self, count: Int, order: [BlockId]) -> Bool {
  opaque

  @pool.fits(@size, @checksum, order) and @slots.lists(@pool, @size, count, order)
}

spec fn Quest.has_in(self, number: Int, order: [BlockId]) -> Bool {
  @has_among(number + 1, order) and not @has_among(number, order)
}

spec fn Quest.is_done_to(self, count: Int, blocks: [Block], search: Search) -> Bool {
  every order: List<BlockId> {
    if @has_among(count, order) { search.has_found(blocks, order) }
  }
}

spec fn Quest.has_position(self, position: Position) -> Bool {
  position.listing.has_listed(@slots, @size, position.groups)
    and (not position.is_at_end or @slots.has_at_most(@size, position.groups))
}

// Whether the group's shares, among those of its batch, are the ones that go with its number.
spec fn Quest.has_group(self, shares: [Share], group: Group) -> Bool {
  if not (0 <= group.first_share <= group.end_share <= shares.size) { return false }
  own = shares[group.first_share..group.end_share]
  @slots.has_as_number(@size, group.number, own)
    and (if group.cut is some(cut) { cut.is_of(own) } else { true })
}

spec fn Quest.has_groups(self, shares: [Share], listed: [Group]) -> Bool {
  every group in listed { @has_group(shares, group) }
}

spec fn is_among(group: Group, listed: [Group]) -> Bool {
  any it in listed { identical(it, group) }
}

spec fn are_numbered_from(first: Int, listed: [Group]) -> Bool {
  every at, group in listed { group.number == first + at }
}

proof fn group_has_its_fits(quest: Quest, number: Int, shares: [Share]) {
  require quest.slots.has_as_number(quest.size, number, shares)
  claim every order: List<BlockId> {
    if quest.has_in(number, order) { groups.fits(quest.pool, shares, quest.checksum, order) }
  } by {
    groups.group_has_its_orders(quest.slots, quest.pool, quest.size, number, shares, order)
  }
}

// Whether these are all of a group's orders that fit, or else leave it to be tried again.
spec fn Quest.is_told_by(self, number: Int, noted: List<Meeting>?) -> Bool {
  meetings = noted else return true
  every order: List<BlockId> {
    if @has_in(number, order) { sweep.have_order(meetings, order) }
  }
}

spec fn Quest.is_barren(self, number: Int) -> Bool {
  opaque

  every order: List<BlockId> { not @has_in(number, order) }
}

// Whether each finding is right, and each of these groups that has none has no order that fits.
spec fn Quest.is_swept(self, part: [Group], findings: [Finding]) -> Bool {
  (every finding in findings { @is_told_by(finding.number, finding.meetings) })
    and every group in part {
      @is_barren(group.number) or any finding in findings { finding.number == group.number }
    }
}

spec fn Quest.has_meetings(self, swept: Int, meetings: Map<Int, List<Meeting>?>) -> Bool {
  every number: Int {
    match meetings.get(number) {
      some(noted) => @is_told_by(number, noted)
      none => not (0 <= number < swept) or @is_barren(number)
    }
  }
}

spec fn Quest.has_skips(self, skips: Map<Int, Skip>, blocks: [Block], search: Search) -> Bool {
  every _, skip in skips {
    @has_position(skip.to) and @is_done_to(skip.to.groups, blocks, search)
  }
}

// Whether a group's position has been passed, or still waits in a screen that will pass it.
spec fn is_kept(at: Int, checksum: u32, screens: [Screen], passed: [Int]) -> Bool {
  passed.has(at) or any it in screens { it.may_fit(at, checksum) }
}

proof fn one_block_is_its_checksum(pool: Pool, order: [BlockId]) {
  require order.size == 1, pool.has(order[0])
  claim pool.after(:forward, 0, order) == pool.stock_of(order[0]).checksum and order == [order[0]]
}
