test odds {
  2.3283e-10 => "1 in 4,200,000,000"
  0.000_845  => "1 in 1,100"
  0.03       => "1 in 33"
  0.1055     => "11%"
  1.0        => "100%"
}

test "a name can't send control codes to the terminal" {
  expect detail_line("a\u{1b}[2J\n").trim() == "a\u{fffd}[2J\u{fffd}"
}
