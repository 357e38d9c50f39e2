#!/usr/bin/env python3
"""Has the built program, $PROGRAM, find the pieces of a confirmed gigabyte at the default work limit."""
import os
import random
import subprocess
import zlib
from pathlib import Path

PIECE_SIZE = 4096
PIECE_COUNT = 1 << 18

rng = random.Random(1)
os.mkdir("pieces")
os.mkdir("checked")

checksum = 0
with open("checked/video", "wb") as video:
    for number in range(PIECE_COUNT):
        piece = bytes(PIECE_SIZE) if number % 1000 < 100 else rng.randbytes(PIECE_SIZE)
        checksum = zlib.crc32(piece, checksum)
        video.write(piece)
        Path(f"pieces/{number}").write_bytes(piece)
Path("index").write_text(f"{checksum:08x} {PIECE_COUNT * PIECE_SIZE} video\n")

# The last pieces of other files come in every size.
for size in range(1, PIECE_SIZE):
    Path(f"pieces/end-{size}").write_bytes(rng.randbytes(size))

run = subprocess.run([os.environ["PROGRAM"], "--confirmed", "checked", "--leftovers", "index", "pieces", "out"],
                     capture_output=True, text=True)
assert (run.returncode, run.stderr) == (0, ""), run.stderr
assert run.stdout.splitlines() == [
    "confirmed   video: it's made of 262,144 pieces",
    "left over   4,095 pieces",
    *sorted(f"              end-{size}" for size in range(1, PIECE_SIZE)),
    "recovered 1 of 1 file",
], run.stdout[:200]

# A second copy is checked too, and changes nothing.
os.mkdir("again")
os.link("checked/video", "again/video")
twice = subprocess.run([os.environ["PROGRAM"], "--confirmed", "checked", "--confirmed", "again", "--leftovers",
                        "index", "pieces", "second"], capture_output=True, text=True)
assert (twice.returncode, twice.stderr, twice.stdout) == (0, "", run.stdout), twice.stderr
