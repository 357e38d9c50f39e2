// The backup's index, which has a line such as `cbf43926 9 letters/to ann.txt` for each file.
must not panic

import system

// The name is a relative path that stays inside whatever folder it's put in.
pub data Entry { name: Text, size: Size, checksum: u32 }

pub table Problem | message: Str {
  bad_checksum    | "expected a CRC-32 of 8 hex digits"
  bad_size        | "expected a size in bytes after the checksum"
  no_name         | "expected a name after the size"
  unsafe_name     | "a name has to be a relative path, with no empty, . or .. part"
  repeated_name   | "this name is already listed"
}

pub data Error { line_number: Int, problem: Problem }

const blank = ascii_set(" \t")
const line_end = ascii_set("\r\n")
const byte_order_mark = "\u{feff}"

pub fn parse(contents: [u8]) -> List<Entry> {
  var entries = List<Entry>(), names = Set<Text>()
  listing = (contents.strip_prefix(byte_order_mark) else contents).replace("\r\n", "\n")
  for at, raw_line in listing.split_in(line_end) {
    line = raw_line.trim_start()
    if line.is_empty() or line.starts_with("#") { continue }

    entry = parse_entry(line) catch problem { fail Error { line_number: at + 1, problem } }
    if names.has(entry.name) { fail Error { line_number: at + 1, problem: :repeated_name } }
    names.add(entry.name)
    entries.push(entry)
  }

  entries
}

fn parse_entry(line: [u8]) -> Entry {
  (checksum_digits, rest) = cut_word(line)
  (size_digits, name) = cut_word(rest)
  Entry {
    checksum: parse_checksum(checksum_digits) else fail Problem.bad_checksum,
    size: parse_size(size_digits) else fail Problem.bad_size,
    name: parse_name(name),
  }
}

// Returns the first word, and all that follows the blanks after it.
fn cut_word(line: [u8]) -> ([u8], [u8]) {
  end = line.find_in(blank) else line.size
  (line[..end], line[line.skip(end, blank)..])
}

// Asking for all eight digits catches most indexes whose checksums are in decimal.
fn parse_checksum(digits: [u8]) -> u32? {
  if digits.size != 8 { return none }
  u32.of(try digits.parse_digits(16))
}

fn parse_size(digits: [u8]) -> Size? { Size.of(try digits.parse_digits(10)) }

fn parse_name(listed: [u8]) -> Text {
  if listed.is_empty() { fail Problem.no_name }
  name = listed.strip_prefix("./") else listed
  if name.has(0) or name.split('/').any(part => part == "" or part == "." or part == "..") {
    fail Problem.unsafe_name
  }

  system.decode_file_name(name)
}
