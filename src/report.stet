// Words what the user is told.
import printf
import system
import ./search { Match, Search }
import ./tracing { Tracing }

const verdict_width = 12
const left_out_warning = ", but some pieces were left out"

// `set_aside` is how many pieces the confirmed files took, which the search didn't have.
pub fn verdict_line(search: Search, has_every_piece: Bool, set_aside: Size = 0) -> Text {
  claim if search.progress == :all_orders_tried and not has_every_piece {
    result.ends_with(
      ": {explanation(search)}{set_aside_note(set_aside)}, but some pieces were left out"
    )
  } else if search.progress == :all_orders_tried {
    result.ends_with(": {explanation(search)}{set_aside_note(set_aside)}")
  } else {
    result.ends_with(": {explanation(search)}")
  }

  rules_out = search.progress == :all_orders_tried
  note = if rules_out { set_aside_note(set_aside) } else { "" }
  caveat = if rules_out and not has_every_piece { left_out_warning } else { "" }
  entry_line(search.verdict().name, search.entry.name, "{explanation(search)}{note}{caveat}")
}

fn set_aside_note(count: Size) -> Text {
  if count == 0 { "" } else { ", with {count.with_noun("piece", "pieces")} set aside" }
}

pub fn confirmed_line(name: Str, tracing: Tracing, has_every_piece: Bool) -> Text {
  entry_line("confirmed", name, match tracing {
    :made_of(order) => "it's made of {order.size.with_noun("piece", "pieces")}"
    :no_order =>
      "no order of the pieces makes it{if has_every_piece { "" } else { left_out_warning }}"
    :out_of_work => "finding its pieces needs more than the work limit"
  })
}

fn entry_line(verdict: Str, name: Str, words: Str) -> Text {
  "{verdict.pad_end(verdict_width)}{printf.replace_control_chars(name)}: {words}"
}

fn explanation(search: Search) -> Text {
  // A search that reached its work limit says so, whatever it found.
  claim if search.progress is :open | :out_of_work {
    result == "the search needs more than its work limit"
      or result.ends_with(", and the search is unfinished")
  }

  // Unless every order was tried, it leaves room for other contents.
  claim if search.progress != :all_orders_tried {
    result == "the search needs more than its work limit"
      or result == "it fits, but not every other order was tried"
      or result.starts_with("at least ")
  }

  count = search.matches.size
  match search.verdict() {
    :assembled => "no other contents fit"
    :probable => "it fits, but not every other order was tried"
    :doubtful => "the only contents that fit may be a chance match"
    :missing => "no order of the pieces fits"
    :unfinished => "the search needs more than its work limit"
    :ambiguous => match search.progress {
      :all_orders_tried => "{count} different contents fit"
      :convinced | :too_ambiguous => "at least {count} different contents fit"
      :open | :out_of_work =>
        "at least {count} different contents fit, and the search is unfinished"
    }
  }
}

pub fn match_line(folder: Str, found: Match) -> Text {
  pieces = found.order.size.with_noun("piece", "pieces")
  detail_line("in {folder}/, from {pieces}, with a chance-match risk of {odds(found.risk())}")
}

pub fn lookalike_line(count: Size) -> Text {
  detail_line("it may be another file: {count.with_commas()} entries have this size and checksum")
}

// A name that isn't UTF-8 is held with escapes, which don't sort as its bytes do.
pub fn leftover_lines(names: [Text]) -> List<Text> {
  heading = "left over".pad_end(verdict_width) + names.size.with_noun("piece", "pieces")
  in_order = names.map(name => (system.raw_name_bytes(name), name)).sorted()
  [heading] + in_order.map(((_, name)) => piece_line(name))
}

pub fn total_line(recovered: Size, listed: Size) -> Text {
  "recovered {recovered.with_commas()} of {listed.with_noun("file", "files")}"
}

pub fn piece_line(name: Str) -> Text { detail_line("  {name}") }

pub fn detail_line(text: Str) -> Text {
  " ".repeat(verdict_width) + printf.replace_control_chars(text)
}

// Shows two digits at most, rounded toward the greater risk.
fn odds(risk: F64) -> Text {
  if risk >= 0.1 { return "{(risk * 100.0).ceil()}%" }
  var one_in = (1.0 / risk).to_int() else panic("a match's own order was tested"), scale = 1
  while one_in >= 100 {
    one_in /= 10
    scale *= 10
  }

  "1 in {(one_in * scale).with_commas()}"
}
