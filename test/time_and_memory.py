#!/usr/bin/env python3
"""Bounds the time and memory that the built program, $PROGRAM, takes on backups of a gigabyte or two."""
import itertools
import os
import random
import subprocess
import tempfile
import zlib
from pathlib import Path

rng = random.Random(1)


def save_backup(folder, files, next_size, is_confirmed=False):
    """Returns the names of each file's pieces. It holds just one file at a time."""
    (folder / "pieces").mkdir()
    (folder / "checked").mkdir()
    all_names = []
    with open(folder / "index", "w") as index:
        for number, file in enumerate(files):
            index.write(f"{zlib.crc32(file):08x} {len(file)} {number}\n")
            if is_confirmed:
                (folder / f"checked/{number}").write_bytes(file)
            names, at = [], 0
            while at < len(file):
                names.append(f"{number}-{len(names)}")
                at += (folder / "pieces" / names[-1]).write_bytes(file[at:at + next_size()])
            all_names.append(names)
    return all_names


def reassemble(folder):
    """Returns the exit code, the lines of both streams, and the resources that the run used."""
    with subprocess.Popen([os.environ["PROGRAM"], "-v", "--confirmed", "checked", "index", "pieces", "out"],
                          cwd=folder, env=os.environ | {"STET_CORES": "4"},
                          stdout=subprocess.PIPE, stderr=subprocess.STDOUT, text=True) as run:
        lines = run.stdout.read().splitlines()
        _, status, usage = os.wait4(run.pid, 0)
    return os.waitstatus_to_exitcode(status), lines, usage


def expect_quickly_confirmed(folder, count, shared_size):
    header = rng.randbytes(shared_size)
    files = (header + rng.randbytes(rng.randint(60_000, 120_000) - shared_size) for _ in range(count))
    all_names = save_backup(folder, files, lambda: rng.randint(16_000, 64_000), is_confirmed=True)
    code, lines, usage = reassemble(folder)

    assert code == 0, lines[:5]
    assert [line for line in lines if line.startswith("confirmed")] == [
        f"confirmed   {number}: it's made of {len(names)} piece{'s' * (len(names) > 1)}"
        for number, names in enumerate(all_names)]

    # This is the time on all cores together, which other scripts running alongside hardly change.
    seconds = usage.ru_utime + usage.ru_stime
    assert seconds < count / 400, seconds


def test_many_confirmed_files_with_a_short_header(folder):
    expect_quickly_confirmed(folder, 20_000, 64)


def test_many_confirmed_files_with_a_long_header(folder):
    expect_quickly_confirmed(folder, 8_000, 4_096)


def expect_small_in_memory(folder, files, piece_size):
    count = len(save_backup(folder, files, lambda: piece_size))
    code, lines, usage = reassemble(folder)
    assert (code, lines[-1]) == (1, f"recovered 0 of {count} files"), lines[-5:]
    assert usage.ru_maxrss * 1024 < 300_000_000, usage.ru_maxrss


def test_a_gigabyte_of_text(folder):
    expect_small_in_memory(folder, (rng.randbytes(1_000_000).hex().encode() for _ in range(500)), 4096)


def test_text_that_is_mostly_copies(folder):
    pages = [rng.randbytes(512).hex().encode() for _ in range(1_000)]
    expect_small_in_memory(folder, (b"".join(rng.choices(pages, k=2_000)) for _ in range(80)), 1024)


def test_text_guides_a_search_once_most_of_it_is_confirmed(folder):
    words = [rng.randbytes(3).hex() for _ in range(500)]
    diary = "".join(" ".join(rng.choices(words[day:day + 30], k=9)) + "\n" for day in range(470)).encode()
    notes = (rng.randbytes(512).hex().encode() for _ in range(100_000))
    save_backup(folder, itertools.chain([diary], notes), lambda: 1024, is_confirmed=True)
    (folder / "checked/0").unlink()

    code, lines, usage = reassemble(folder)
    assert code == 0 and (folder / "out/recovered/0").read_bytes() == diary, lines[:5]
    assert usage.ru_maxrss * 1024 < 300_000_000, usage.ru_maxrss


for name, test in list(globals().items()):
    if name.startswith("test_"):
        with tempfile.TemporaryDirectory(dir=".") as scratch:
            test(Path(scratch))
