import system { FakeDisk }
import ./samples { entry_for, noise }

with Fs, Disk, FileInfo, FileControl = FakeDisk.new()

fn folder_with(contents: [u8]) -> io.Folder {
  Fs.files["checked/file"] = copy contents
  io.Folder.open_to_read("checked")
}

test "any stretch has the summary of its own bytes, on either side of a mark" {
  contents = noise(1, [each(0, 1, 3 * stride, 3 * stride + 5)])[0]
  ends = [0, 1, 77, stride - 1, stride, stride + 1, 3 * stride, contents.size]
  with_original(folder_with(contents), entry_for(contents), original => {
    for from in ends {
      for to in ends {
        bytes = contents.slice(from, to) else continue
        expect original.summary_of(from, bytes.size) == Summary {
          size: bytes.size,
          checksum: crc.crc32(0, bytes),
          fingerprint: crc.crc64(0, bytes),
        }
      }
    }
  })
}

test "stretches that start together each get the checksum of their own bytes" (
  at: u8,
  drawn: List<u16>,
) {
  sizes: List<Size> = drawn.sorted().reversed().map(size => Size(size))
  contents = noise(1, [Int(at) + (sizes.first() else 0)])[0]
  with_original(folder_with(contents), entry_for(contents), original => {
    expect original.checksums_of(at, sizes)
      == sizes.map(size => crc.crc32(0, contents[at..][..size]))
  })
}

test "a file needs both its entry's size and its checksum" {
  right = entry_for("Dear Ann")
  listed = each(Entry { ..right, size: 7 }, Entry { ..right, checksum: right.checksum ^ 1 })
  expect with_original(folder_with("Dear Ann"), listed, _ => true) fails Mismatch {}
}

test "nothing is concluded from a file that changes while it's used" {
  expect with_original(folder_with("Dear Ann"), entry_for("Dear Ann"), _ => {
    io.open_to_write("checked/file").add(" and Bob")
  }) fails io.Error { reason: :changed, .. }
}
