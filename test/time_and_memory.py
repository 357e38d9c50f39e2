#!/usr/bin/env python3
"""Bounds the time and memory that the built program, $PROGRAM, takes on backups of a gigabyte or two."""
import itertools
import random

from harness import cut, run_tests

rng = random.Random(1)


def add_files(backup, files, next_size, is_confirmed=False):
    """Returns how many pieces each file has. It holds just one file at a time."""
    piece_counts = []
    for number, file in enumerate(files):
        backup.list_file(number, file)
        if is_confirmed:
            backup.confirm(number, file)
        pieces = cut(file, next_size)
        for at, piece in enumerate(pieces):
            backup.add_piece(f"{number}-{at}", piece)
        piece_counts.append(len(pieces))
    return piece_counts


def measured_run(backup):
    run = backup.reassemble("-v", "--confirmed", "checked", cores=4)
    assert run.stderr == "", run.stderr[:200]
    return run


def expect_quickly_confirmed(backup, count, shared_size):
    header = rng.randbytes(shared_size)
    files = (header + rng.randbytes(rng.randint(60_000, 120_000) - shared_size) for _ in range(count))
    piece_counts = add_files(backup, files, lambda: rng.randint(16_000, 64_000), is_confirmed=True)
    run = measured_run(backup)

    assert run.code == 0, run.stdout[:400]
    assert [line for line in run.stdout.splitlines() if line.startswith("confirmed")] == [
        f"confirmed   {number}: it's made of {piece_count} piece{'s' * (piece_count > 1)}"
        for number, piece_count in enumerate(piece_counts)]
    assert run.seconds < count / 400, run.seconds


def test_many_confirmed_files_with_a_short_header(backup):
    expect_quickly_confirmed(backup, 20_000, 64)


def test_many_confirmed_files_with_a_long_header(backup):
    expect_quickly_confirmed(backup, 8_000, 4_096)


def expect_small_in_memory(backup, files, piece_size):
    count = len(add_files(backup, files, lambda: piece_size))
    run = measured_run(backup)
    assert (run.code, run.stdout.splitlines()[-1]) == (1, f"recovered 0 of {count} files"), run.stdout[-400:]
    assert run.peak_bytes < 300_000_000, run.peak_bytes


def test_a_gigabyte_of_text(backup):
    expect_small_in_memory(backup, (rng.randbytes(1_000_000).hex().encode() for _ in range(500)), 4096)


def test_text_that_is_mostly_copies(backup):
    pages = [rng.randbytes(512).hex().encode() for _ in range(1_000)]
    expect_small_in_memory(backup, (b"".join(rng.choices(pages, k=2_000)) for _ in range(80)), 1024)


def test_text_guides_a_search_once_most_of_it_is_confirmed(backup):
    words = [rng.randbytes(3).hex() for _ in range(500)]
    diary = "".join(" ".join(rng.choices(words[day:day + 30], k=9)) + "\n" for day in range(470)).encode()
    notes = (rng.randbytes(512).hex().encode() for _ in range(100_000))
    add_files(backup, itertools.chain([diary], notes), lambda: 1024, is_confirmed=True)
    (backup.folder / "checked/0").unlink()

    run = measured_run(backup)
    assert run.code == 0 and backup.recovered(0) == diary, run.stdout[:400]
    assert run.peak_bytes < 300_000_000, run.peak_bytes


run_tests(globals())
