import ./samples { ample, as_bytes, blocks_of, entry_for, twins }
import ./search { Stop }

test odds {
  2.3283e-10 => "1 in 4,200,000,000"
  0.000_845  => "1 in 1,100"
  0.03       => "1 in 33"
  0.1055     => "11%"
  1.0        => "100%"
}

test "a name can't send control codes to the terminal" {
  expect detail_line("a\u{1b}[2J\n").trim() == "a\u{fffd}[2J\u{fffd}"
}

test "a doubtful file's line warns of pieces that were left out" {
  var search = Search.new(entry_for("plumless"), 1000)
  search.attempt(ample, true, (edit active) => {
    active.count_orders(1e9)
    active.offer(blocks_of(as_bytes(twins)), [0])
  })

  expect verdict_line(search, has_every_piece: false)
    == "doubtful    file: the only contents that fit may be a chance match, but some pieces were left out"
}

test "an ambiguous entry's line says how far its search got" {
  (stop, orders, words) = each<(Stop?, F64, Str)>(
    (none, 1.0, "2 different contents fit"),
    (:paused, 1.0, "at least 2 different contents fit"),
    (:enough_matches, 1e9, "at least 2 different contents fit"),
    (:paused, 1e9, "at least 2 different contents fit, and the search is unfinished"),
    (:out_of_work, 1e9, "at least 2 different contents fit, and the search is unfinished"),
  )
  var search = Search.new(entry_for("plumless"), 1000)
  search.attempt(ample, true, (edit active) => {
    active.count_orders(orders)
    for id in 0..2 { active.offer(blocks_of(as_bytes(twins)), [u32(id)]) }
    if stop is some(reason) { fail reason }
  })

  expect verdict_line(search, has_every_piece: true) == "ambiguous   file: {words}"
}

test "a search that's both ambiguous and out of work says both" {
  var search = Search.new(entry_for("plumless"), 1000)
  search.attempt(ample, true, (edit active) => {
    for id in 0..2 { active.offer(blocks_of(as_bytes(twins)), [u32(id)]) }
    active.spend(1001)
  })

  expect verdict_line(search, has_every_piece: each(true, false))
    == "ambiguous   file: at least 2 different contents fit, and the search is unfinished"
}

test "leftovers are counted like all else, and listed in the order of their bytes" {
  expect leftover_lines(List.filled(1200, "a"))[0] == "left over   1,200 pieces"

  names = ["Z", "a.b", "a/b", "a0", system.decode_file_name([0x80]), "é"]
  expect leftover_lines(names.reversed())[1..]
    == ["Z", "a.b", "a/b", "a0", "\u{fffd}", "é"].map(shown => "              {shown}")
}

test "only a line that rules contents out counts the pieces set aside, and its warning comes last" {
  var search = Search.new(entry_for("plumless"), 1000)
  expect verdict_line(search, has_every_piece: false, set_aside: 1200)
    == "unfinished  file: the search needs more than its work limit"

  search.attempt(ample, true, (edit _) => {})
  expect verdict_line(search, has_every_piece: false, set_aside: 1200)
    == "missing     file: no order of the pieces fits, with 1,200 pieces set aside, but some pieces were left out"
}

test "a confirmed file's line only warns of pieces left out if no order makes it" {
  (tracing, words) = each<(Tracing, Str)>(
    (:made_of([0]), "it's made of 1 piece"),
    (:no_order, "no order of the pieces makes it, but some pieces were left out"),
    (:out_of_work, "finding its pieces needs more than the work limit"),
  )
  expect confirmed_line("a\u{7}", tracing, has_every_piece: false)
    == "confirmed   a\u{fffd}: {words}"
}
