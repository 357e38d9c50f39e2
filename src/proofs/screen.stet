// The terms and lemmas behind the claims in screen.stet. A sequence of choices is a list of their
// positions, which are called picks.
part of screen

// One lane of a `Choice`.
spec data Option { checksum: u32, append_factor: u32, remove_factor: u32 }

spec fn option_in(choice: Choice, lane: Int) -> Option {
  Option {
    checksum: choice.checksums.get(lane) else 0,
    append_factor: choice.append_factors.get(lane) else 0,
    remove_factor: choice.remove_factors.get(lane) else 0,
  }
}

spec fn options_in(choices: [Choice], lane: Int) -> [Option] {
  choices.map(choice => option_in(choice, lane))
}

spec fn stepped(option: Option, direction: Direction, checksum: u32) -> u32 {
  opaque

  match direction {
    :forward => product_of(checksum, option.append_factor) ^ option.checksum
    :backward => product_of(checksum ^ option.checksum, option.remove_factor)
  }
}

spec fn after(options: [Option], direction: Direction, start: u32, picks: [Size]) -> u32 {
  last = picks.last() else return start
  option = options.get(last) else return 0
  stepped(option, direction, after(options, direction, start, picks[..picks.size - 1]))
}

spec fn are_picks(picks: [Size], count: Int, length: Int) -> Bool {
  picks.size == length and every j in 0..picks.size {
    picks[j] < count and every i in 0..j { picks[i] != picks[j] }
  }
}

spec fn has_meeting(options: [Option], length: Int, checksum: u32) -> Bool {
  opaque

  any beginning: List<Size> {
    any ending: List<Size> { is_meeting(options, length, checksum, beginning, ending) }
  }
}

spec fn is_meeting(
  options: [Option],
  length: Int,
  checksum: u32,
  beginning: [Size],
  ending: [Size],
) -> Bool {
  are_picks(beginning, options.size, length - length / 2)
    and are_picks(ending, options.size, length / 2)
    and after(options, :forward, 0, beginning) == after(options, :backward, checksum, ending)
}

spec fn taken_by(picks: [Size]) -> u8 {
  last = picks.last() else return 0
  taken_by(picks[..picks.size - 1]) | (u8(1) <<% (last & 7))
}

proof fn only_picks_are_taken(picks: [Size], at: Int) {
  require 0 <= at < 8, every pick in picks { pick < 8 and pick != at }
  claim taken_by(picks) & (u8(1) << at) == 0

  if picks.size > 0 { only_picks_are_taken(picks[..picks.size - 1], at) }
}

spec fn is_row_after(
  row: Row,
  choices: [Choice],
  direction: Direction,
  start: u32,
  picks: [Size],
) -> Bool {
  opaque

  every k in 0..lanes {
    row[k] == after(options_in(choices, k), direction, start, picks)
  }
}

// Whether the lists that `halves` keeps have an item for these picks.
spec fn has_stem(
  rows: [Row],
  taken: [u8],
  choices: [Choice],
  direction: Direction,
  start: u32,
  picks: [Size],
) -> Bool {
  any at in 0..rows.size {
    taken.get(at) == taken_by(picks) and is_row_after(rows[at], choices, direction, start, picks)
  }
}

spec fn are_multiples(multiples: [Row; 32], choice: Choice, direction: Direction) -> Bool {
  are_multiples_of(
    multiples,
    if direction == :forward { choice.append_factors } else { choice.remove_factors },
  )
}

spec fn are_multiples_of(multiples: [Row; 32], factors: Row) -> Bool {
  every bit in 0..32 {
    every k in 0..lanes { multiples[bit][k] == shifted(factors[k], 31 - bit) }
  }
}

// Whether option i is that of block `ids[i]`.
spec fn is_option_of(pool: Pool, id: BlockId, options: [Option], ids: [BlockId], at: Int) -> Bool {
  ids.get(at) == id
    and pool.shelves.get(pool.shelf_of(id)) is some(shelf)
    and options.get(at) == Option {
      checksum: pool.stock_of(id).checksum,
      append_factor: shelf.append_factor,
      remove_factor: shelf.remove_factor,
    }
}

spec fn has_option(pool: Pool, id: BlockId, options: [Option], ids: [BlockId]) -> Bool {
  any at in 0..options.size { is_option_of(pool, id, options, ids, at) }
}

spec fn pick_of(pool: Pool, id: BlockId, options: [Option], ids: [BlockId]) -> Size {
  claim if options.size <= max_choices and has_option(pool, id, options, ids) {
    is_option_of(pool, id, options, ids, result)
  }

  for at in 0..max_choices {
    if is_option_of(pool, id, options, ids, at) { return at }
  }

  0
}

proof fn picks_follow(
  pool: Pool,
  options: [Option],
  ids: [BlockId],
  direction: Direction,
  start: u32,
  half: [BlockId],
) {
  spec picks = half.map(id => pick_of(pool, id, options, ids))

  require options.size <= max_choices, every id in half { has_option(pool, id, options, ids) }

  claim after(options, direction, start, picks) == pool.after(direction, start, half)

  if half.last() is some(id) {
    front = half[..half.size - 1]
    picks_follow(pool, options, ids, direction, start, front)
    option = options[pick_of(pool, id, options, ids)]
    before = pool.after(direction, start, front)
    algebra.products_add(before, option.checksum, option.remove_factor)
  }
}

proof fn no_block_twice(pool: Pool, group: [Share], shape: Shape, order: [BlockId]) {
  require has_shape(pool, group, shape), groups.can_draw(pool, group, order)
  claim every j in 0..order.size {
    every i in 0..j { order[i] != order[j] }
  } by {
    groups.block_is_within_share(pool, group, order, order[j])
  }
}

proof fn fit_is_a_meeting(
  pool: Pool,
  group: [Share],
  shape: Shape,
  options: [Option],
  ids: [BlockId],
  checksum: u32,
  order: [BlockId],
) {
  require has_shape(pool, group, shape), options.size == shape.choices
  require groups.fits(pool, group, checksum, order),
    every id in order { has_option(pool, id, options, ids) }
  claim has_meeting(options, shape.length, checksum)

  cut = shape.length - shape.length / 2
  (beginning, ending) = (order[..cut], order[cut..].reversed())
  no_block_twice(pool, group, shape, order)
  halves_meet(pool, order, cut)
  picks_follow(pool, options, ids, :forward, 0, beginning)
  picks_follow(pool, options, ids, :backward, checksum, ending)
  first_picks = beginning.map(id => pick_of(pool, id, options, ids))
  last_picks = ending.map(id => pick_of(pool, id, options, ids))
  prove are_picks(first_picks, options.size, cut)
  prove are_picks(last_picks, options.size, shape.length / 2)
}

spec fn keeps_other_lanes(
  before: [Choice; max_choices],
  now: [Choice; max_choices],
  lane: Int,
) -> Bool {
  every at in 0..max_choices {
    every k in 0..lanes {
      k == lane or option_in(now[at], k) == option_in(before[at], k)
    }
  }
}

spec fn is_step(before: Row, choice: Choice, direction: Direction, row: Row) -> Bool {
  opaque

  every k in 0..lanes {
    row[k] == stepped(option_in(choice, k), direction, before[k])
  }
}

// Whether a stem has taken choice `at` already, or else the longer lists have it with that choice.
spec fn is_extended(
  before: Row,
  taken: u8,
  choice: Choice,
  at: Int,
  direction: Direction,
  longer: [Row],
  longer_taken: [u8],
) -> Bool {
  bit = u8(1) <<% (at & 7)
  taken & bit != 0 or any i in 0..longer.size {
    longer_taken.get(i) == taken | bit and is_step(before, choice, direction, longer[i])
  }
}

proof fn stem_is_extended(
  rows: [Row],
  taken: [u8],
  longer: [Row],
  longer_taken: [u8],
  choices: [Choice],
  direction: Direction,
  start: u32,
  picks: [Size],
) {
  require picks.size > 0,
    choices.size <= max_choices,
    are_picks(picks, choices.size, picks.size),
    taken.size == rows.size
  require has_stem(rows, taken, choices, direction, start, picks[..picks.size - 1])
  require every i in 0..rows.size {
    every c in 0..choices.size {
      is_extended(rows[i], taken[i], choices[c], c, direction, longer, longer_taken)
    }
  }

  claim has_stem(longer, longer_taken, choices, direction, start, picks)

  (front, last) = (picks[..picks.size - 1], picks[picks.size - 1])
  only_picks_are_taken(front, last)
  prove every before in rows {
    every row in longer {
      if is_row_after(before, choices, direction, start, front)
          and is_step(before, choices[last], direction, row) {
        is_row_after(row, choices, direction, start, picks)
      }
    }
  }
}

// Whether `sum` has the multiples for the lowest `count` bits of `a`.
spec fn is_summed(sum: u32, a: u32, factor: u32, count: Int) -> Bool {
  sum ^ terms(a, factor, 32 - count) == product_of(a, factor)
}

proof fn one_more_multiple(sum: u32, a: u32, factor: u32, bit: Int) {
  require 0 <= bit < 32, is_summed(sum, a, factor, bit)
  claim is_summed(
    if a & (u32(1) << bit) != 0 { sum ^ shifted(factor, 31 - bit) } else { sum },
    a,
    factor,
    bit + 1,
  )

  if has_term(a, 31 - bit) {
    moving_a_term(sum, terms(a, factor, 31 - bit), shifted(factor, 31 - bit))
  } else {
    prove terms(a, factor, 32 - bit) == terms(a, factor, 31 - bit)
  }
}

proof fn moving_a_term(sum: u32, rest: u32, term: u32) {
  claim (sum ^ term) ^ rest == sum ^ (rest ^ term)
}

spec fn agrees(beginning: Row, endings: [Row], lane: Int) -> Bool {
  any ending in endings { ending.get(lane) == beginning.get(lane) }
}
