// The plain version of finding a confirmed file's pieces, which compares their bytes.

// Returns the contents of the pieces in the way that has the longest first piece, then the longest
// second, and so on.
pub fn best_way(file: [u8], contents: [List<u8>]) -> List<List<u8>>? {
  all_ways(file, contents).max_by(way => way.map(piece => piece.size))
}

fn all_ways(file: [u8], unused: [List<u8>]) -> List<List<List<u8>>> {
  if file.is_empty() { return [[]] }
  var ways = List<List<List<u8>>>()
  for at, piece in unused {
    if piece.is_empty() or unused[..at].has(piece) { continue }
    rest = file.strip_prefix(piece) else continue
    for way in all_ways(rest, unused[..at] + unused[at + 1..]) { ways.push([piece] + way) }
  }

  ways
}
