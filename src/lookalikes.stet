// Counts the entries that have the same size and checksum. They're usually copies of one file, but
// they may differ, and then the contents of one can be taken for another's.
import ./index { Entry }

pub type Lookalikes { counts: Map<(Size, u32), Size> }

pub spec fn count_among(entries: [Entry], size: Size, checksum: u32) -> Int {
  entries.count(entry => entry.size == size and entry.checksum == checksum)
}

pub fn Lookalikes.among(entries: [Entry]) -> Lookalikes {
  claim every size: Size {
    every checksum: u32 {
      result.count(size, checksum) == count_among(entries, size, checksum)
    }
  }

  var counts = Map<(Size, u32), Size>()
  for entry in entries { counts.get_or_insert((entry.size, entry.checksum), 0) += 1 }
  Lookalikes { counts }
}

pub fn Lookalikes.count(self, size: Size, checksum: u32) -> Size {
  @counts.get((size, checksum)) else 0
}
