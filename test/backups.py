#!/usr/bin/env python3
"""Runs the built program, $PROGRAM, on large backups whose checksums come from zlib."""
import datetime
import os
import random
import re
import zlib

from harness import cut, open_file_limit, run_tests

rng = random.Random(1)


def shuffle_and_check(backup, files, pieces, *options):
    """Runs on the shuffled pieces, checks all that was written, and returns the verdicts and the report."""
    folder = backup.folder
    pieces = rng.sample(pieces, len(pieces))
    for number, piece in enumerate(pieces):
        backup.add_piece(number, piece)
    for number, file in enumerate(files):
        backup.list_file(number, file)

    run = backup.reassemble(*options)
    verdicts = re.findall(r"^(\w+) +\d+:", run.stdout, re.MULTILINE)
    is_recovered = [verdict in ("assembled", "probable") for verdict in verdicts]
    assert len(verdicts) == len(files) and run.stderr == "", run
    assert run.code == (0 if all(is_recovered) else 1), run

    for number, file in enumerate(files):
        assert (folder / f"out/recovered/{number}").exists() == is_recovered[number]
        for path in (folder / "out").glob(f"**/{number}"):
            if path.is_file():
                written = path.read_bytes()
                assert (len(written), zlib.crc32(written)) == (len(file), zlib.crc32(file)), path
    for number, details in enumerate(re.split(r"^\w+ +\d+:", run.stdout, flags=re.MULTILINE)[1:]):
        for place, odds in re.findall(r"in (\S+), from .* risk of (.*)", details):
            assert (folder / f"out/{place}{number}").is_file(), details
            is_risky = odds.endswith("%") or len(odds.removeprefix("1 in ")) < 3
            assert not (is_risky and place == "recovered/"), details
    assert set(os.listdir(folder / "out")) <= {"recovered", "candidates"}
    for number, piece in enumerate(pieces):
        assert (folder / f"pieces/{number}").read_bytes() == piece
    return verdicts, run.stdout


def expect_all_recovered(backup, files, next_size):
    shuffle_and_check(backup, files, [piece for file in files for piece in cut(file, next_size)])
    for number, file in enumerate(files):
        assert backup.recovered(number) == file


def ledger(year):
    day, lines = datetime.date(year, 1, 1), []
    for _ in range(700):
        day += datetime.timedelta(rng.randrange(3))
        payee = rng.choice(["rent", "grocer", "fuel", "school fees", "gift"])
        lines.append(f"{day},{payee},{rng.randrange(20000) / 100:.2f}\n")
    return "".join(lines).encode()


def test_photos_in_uneven_pieces(backup):
    files = [rng.randbytes(rng.randint(10_000, 800_000)) for _ in range(100)]
    expect_all_recovered(backup, files, lambda: rng.randint(50_000, 300_000))


def test_a_video_in_large_pieces(backup):
    expect_all_recovered(backup, [rng.randbytes(20_000_000)], lambda: 6_000_000)


def test_text_in_equal_pieces(backup):
    expect_all_recovered(backup, [ledger(1960 + 5 * i) for i in range(6)], lambda: 1024)


def test_a_file_of_many_identical_pieces(backup):
    verdicts, _ = shuffle_and_check(backup, [bytes(8 * 30_000)], [bytes(8)] * 30_000)
    assert verdicts == ["assembled"], verdicts


def test_the_last_line_writes_both_numbers_alike(backup):
    _, report = shuffle_and_check(backup, [b"a"] * 1000, [b"a"])
    assert report.endswith("\nrecovered 1,000 of 1,000 files\n"), report.splitlines()[-1]
    assert report.count("it may be another file: 1,000 entries have this size and checksum\n") == 1000


def test_fourteen_equal_pieces_are_too_many_for_the_checksum(backup):
    file = rng.randbytes(14 * 512)
    verdicts, _ = shuffle_and_check(backup, [file], cut(file, lambda: 512))
    assert verdicts == ["ambiguous"], verdicts


def test_the_risk_is_how_often_unrelated_pieces_match(backup):
    # 12! orders match by chance 10.6% of the time. That's 32 in 300, give or take 5.
    files = [rng.randbytes(12 * 512) for _ in range(300)]
    verdicts, report = shuffle_and_check(backup, files, cut(rng.randbytes(12 * 512), lambda: 512))
    assert set(re.findall(r"risk of (.*)", report)) == {"11%"}, report
    assert set(verdicts) <= {"missing", "doubtful", "ambiguous"}, verdicts
    assert 17 <= 300 - verdicts.count("missing") <= 47, verdicts


def test_the_report_is_the_same_on_one_core(backup):
    files = [ledger(1950 + 3 * i)[:rng.randint(500, 15_000)] for i in range(20)]
    files += [rng.randbytes(rng.randint(1_000, 9_000)) for _ in range(15)]
    pieces = [piece for file in files for piece in cut(file, lambda: 1024) if rng.random() > 0.02]
    verdicts, report = shuffle_and_check(backup, files, pieces, "-v")
    assert {"probable", "unfinished"} <= set(verdicts), verdicts
    assert backup.reassemble("-v", out="alone", cores=1).stdout == report


def test_going_on_from_the_photos_that_were_checked(backup):
    files = [rng.randbytes(rng.randint(1_000, 24_000)) for _ in range(40)]
    verdicts, _ = shuffle_and_check(backup, files, [piece for file in files for piece in cut(file, lambda: 4096)])
    assert {"ambiguous", "unfinished"} <= set(verdicts), verdicts

    checked = backup.folder / "checked"
    for last, out in [("out", "second"), ("second", "third")]:
        for path in (backup.folder / last).glob("**/*"):
            if path.is_file() and path.read_bytes() == files[int(path.name)]:
                path.rename(checked / path.name)
        run = backup.reassemble("--confirmed", "checked", "--leftovers", out=out)

    assert run.code == 0 and run.stdout.endswith("left over   0 pieces\nrecovered 40 of 40 files\n"), run
    assert [(checked / str(number)).read_bytes() for number in range(40)] == files
    assert os.listdir(backup.folder / "third") == []


def test_more_confirmed_folders_than_can_be_open_at_once(backup):
    files = [b"photo %03d" % number for number in range(300)]
    shuffle_and_check(backup, files, files * 3)

    options = []
    for number in range(300):
        options += ["--confirmed", f"folder-{number}"]
        for held in [number, (number + 1) % 300]:
            backup.confirm(held, files[held], f"folder-{number}")

    run = backup.reassemble(*options, "--leftovers", out="second", cores=4, limit=open_file_limit(256))
    assert (run.code, run.stderr) == (0, ""), run
    assert [line for line in run.stdout.splitlines() if not line.startswith(" ")] == [
        *(f"confirmed   {number}: it's made of 1 piece" for number in range(300)),
        "left over   600 pieces",
        "recovered 300 of 300 files",
    ], run.stdout


run_tests(globals())
