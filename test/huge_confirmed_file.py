#!/usr/bin/env python3
"""Has the built program, $PROGRAM, find the pieces of a confirmed gigabyte at the default work limit."""
import os
import random
import zlib

from harness import run_tests

PIECE_SIZE = 4096
PIECE_COUNT = 1 << 18

rng = random.Random(1)


def add_confirmed_video(backup):
    """It holds just one piece at a time."""
    checksum = 0
    with open(backup.folder / "checked/video", "wb") as video:
        for number in range(PIECE_COUNT):
            piece = bytes(PIECE_SIZE) if number % 1000 < 100 else rng.randbytes(PIECE_SIZE)
            checksum = zlib.crc32(piece, checksum)
            video.write(piece)
            backup.add_piece(number, piece)
    backup.list_entry("video", PIECE_COUNT * PIECE_SIZE, checksum)


def test_the_pieces_of_a_gigabyte_are_found(backup):
    add_confirmed_video(backup)

    # The last pieces of other files come in every size.
    for size in range(1, PIECE_SIZE):
        backup.add_piece(f"end-{size}", rng.randbytes(size))

    run = backup.reassemble("--confirmed", "checked", "--leftovers")
    assert (run.code, run.stderr) == (0, ""), run.stderr
    assert run.stdout.splitlines() == [
        "confirmed   video: it's made of 262,144 pieces",
        "left over   4,095 pieces",
        *sorted(f"              end-{size}" for size in range(1, PIECE_SIZE)),
        "recovered 1 of 1 file",
    ], run.stdout[:200]

    # A second copy is checked too, and changes nothing.
    os.mkdir(backup.folder / "again")
    os.link(backup.folder / "checked/video", backup.folder / "again/video")
    twice = backup.reassemble("--confirmed", "checked", "--confirmed", "again", "--leftovers", out="second")
    assert (twice.code, twice.stderr, twice.stdout) == (0, "", run.stdout), twice.stderr


run_tests(globals())
