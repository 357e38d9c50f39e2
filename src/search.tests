import ./samples { ample, as_bytes, blocks_of, entry_for }

// Blocks 0 and 1 are twins. Blocks 2 and 3 join to make one of them.
fn blocks() -> List<Block> {
  blocks_of(as_bytes(["plumless", "buckeroo", "pluml", "ess"]))
}

fn new_search(work_limit: Size = 1 << 30) -> Search {
  Search.new(entry_for("plumless"), work_limit)
}

fn verdict_on(orders: [List<BlockId>], is_exhaustive: Bool, orders_tested: F64 = 1.0) -> Verdict {
  var search = new_search()
  search.attempt(ample, is_exhaustive, (edit active) => {
    active.count_orders(orders_tested)
    for order in orders { active.offer(blocks(), order) }
  })

  search.verdict()
}

test "only an exhaustive attempt rules out other orders" {
  expect verdict_on([], true) == :missing
  expect verdict_on([], false) == :unfinished
  expect verdict_on([[0]], true) == :assembled
  expect verdict_on([[0]], false) == :probable
}

test "a match that could easily be chance doesn't end a search" {
  expect verdict_on([[0]], false, safe_orders) == :probable
  expect verdict_on([[0]], false, safe_orders + 1.0) == :unfinished
}

test "the only match is doubtful from a risk of 1%, which is 43,165,864 orders" {
  expect verdict_on([[0]], true, 43_165_863.0) == :assembled
  expect verdict_on([[0]], true, each(43_165_864.0, checksum_values, 1e20)) == :doubtful
  expect verdict_on([[0], [1]], true, 43_165_864.0) == :ambiguous
}

test "different contents are ambiguous, and different cuts of the same contents aren't" {
  expect verdict_on([[0], [1]], each(true, false)) == :ambiguous
  plumless = BlockId(blocks().find_where(block => block.names[0] == "0") else panic("it's there"))
  expect verdict_on([[plumless], [2, 3]], true) == :assembled
}

test "a search that reaches its work limit is unfinished, even after a match" {
  var search = new_search(work_limit: 1000)
  search.attempt(ample, true, (edit active) => {
    active.offer(blocks(), [0])
    loop { active.spend(1) }
  })

  expect search.steps_spent == 1000 and search.matches.size == 1
  expect search.verdict() == :unfinished
}

test "an attempt that outgrows its effort leaves the search open" {
  var search = new_search()
  effort = Effort { steps: 10, orders: 10.0 }
  search.attempt(effort, true, (edit active) => active.spend(11))
  expect search.progress == :open
  search.attempt(effort, true, (edit active) => active.count_orders(11.0))
  expect search.progress == :open
}

test "the risk grows with the orders that were tested" {
  (orders_tested, expected) =
    each((0.0, 0.0), (4295.0, 1e-6), (checksum_values, 0.632), (1e20, 1.0))
  expect (Match { order: [], fingerprint: 0, orders_tested }.risk() - expected).abs()
    <= expected / 1000.0
}

test "the risk that's shown for a probable file is under 0.1%" (fewer: u32) {
  orders_tested = safe_orders - F64(fewer % u32(1 << 22))
  risk = Match { order: [], fingerprint: 0, orders_tested }.risk()
  expect 0.0 < risk <= orders_tested / checksum_values and risk < 0.001
}

test "paying for many pieces of work is like paying for each" (count: u8, limit: u8, allowed: u8) {
  effort = Effort { steps: allowed, orders: 1.0 }
  var at_once = new_search(limit), in_turn = new_search(limit), stops = List<Stop>()
  at_once.attempt(effort, true, (edit it) => it.spend_each(count, 3) catch e { stops.push(e) })
  in_turn.attempt(effort, true, (edit it) => {
    {
      for _ in 0..count { it.spend(3) }
    } catch e {
      stops.push(e)
    }
  })

  expect at_once == in_turn and (stops.is_empty() or stops == [stops[0], stops[0]])
}
