test "an index may have comments, blank lines, tabs, CR LF and a byte-order mark" {
  expect parse("\u{feff}# 1998\r\n\r\nCBF43926 9 letters/to ann.txt\r\n 00000000\t0  ./empty") == [
    Entry { name: "letters/to ann.txt", size: 9, checksum: 0xcbf4_3926 },
    Entry { name: "empty", size: 0, checksum: 0 },
  ]
  expect parse("").is_empty()
}

test "a bad line is refused, with its number" {
  (line, problem) = each(
    ("cbf4392 9 b", Problem.bad_checksum),
    ("3421780262 9 b", :bad_checksum),
    ("cbf4392g 9 b", :bad_checksum),
    ("cbf43926", :bad_size),
    ("cbf43926 -9 b", :bad_size),
    ("cbf43926 99999999999999999999 b", :bad_size),
    ("cbf43926 9 ", :no_name),
    ("cbf43926 9 ./a", :repeated_name),
  )
  expect parse("00000000 0 a\n\n{line}\n") fails Error { line_number: 3, problem }
}

test "a name can't lead out of its folder" {
  name = each("/etc/passwd", "../a", "a/../../b", "a//b", "a/", ".", "./", "a\u{0}b")
  expect parse("00000000 0 {name}") fails Error { line_number: 1, problem: :unsafe_name }
}

test "a name keeps bytes that aren't UTF-8" {
  entries = parse(concat(["00000000 0 caf", [0xe9]]))
  expect system.raw_name_bytes(entries[0].name) == concat(["caf", [0xe9]])
}

test "each line of an index gives back its entry" (listed: List<(u32, Size, List<u8>)>, cr: Bool) {
  var contents = List<u8>(), expected = List<(u32, Size, List<u8>)>()
  for at, (checksum, size, bytes) in listed {
    name = concat(["box {at}/-", bytes.filter(byte => byte is not (0 | '/' | '\r' | '\n'))])
    contents.extend(concat(["{checksum.hex(8)} {size} ", name, if cr { "\r\n" } else { "\n" }]))
    expected.push((checksum, size, name))
  }

  entries = parse(contents)
  expect entries.map(it => (it.checksum, it.size, system.raw_name_bytes(it.name))) == expected
}

type Line = entry | comment | empty | spaces | bad

table LineEnd | text: Str {
  lf          | "\n"
  cr_lf       | "\r\n"
  cr          | "\r"
}

test "whatever ends its lines, an index gives every entry, or else its first bad line" (
  lines: List<(Line, LineEnd)>,
  has_last_end: Bool,
) {
  var contents = "", names = List<Text>(), bad_lines = List<Int>(), count = 0
  for at, (line, end) in lines {
    // An LF straight after a CR is part of the same line end.
    if not (contents.ends_with("\r") and line == :empty and end == :lf) { count += 1 }
    if line == :entry { names.push("file {at}") }
    if line == :bad { bad_lines.push(count) }
    contents.add(match line {
      :entry => "00000000 0 file {at}"
      :comment => "# 1998"
      :empty => ""
      :spaces => " \t"
      :bad => "oops"
    })

    if has_last_end or at < lines.size - 1 { contents.add(end.text) }
  }

  if bad_lines.first() is some(line_number) {
    expect parse(contents) fails Error { line_number, problem: :bad_checksum }
  } else {
    expect parse(contents).map(entry => entry.name) == names
  }
}
