#!/usr/bin/env python3
"""Runs the built program, $PROGRAM, where the system denies it something."""
import os
import random
import resource
import signal
import tempfile
from pathlib import Path

from harness import Backup, open_file_limit, run_tests

rng = random.Random(1)


def add_whole_files(backup, files):
    for number, (name, file) in enumerate(files.items()):
        backup.list_file(name, file)
        backup.add_piece(number, file)


def limit_file_size():
    signal.signal(signal.SIGXFSZ, signal.SIG_IGN)
    resource.setrlimit(resource.RLIMIT_FSIZE, (100, 100))


def closed_pipe():
    reader, writer = os.pipe()
    os.close(reader)
    return open(writer, "w")


def test_a_lost_report_decides_the_exit_code_however_the_run_went(scratch):
    for count in [1, 300]:
        for usual_code in [0, 1, 3]:
            backup = Backup(scratch.folder / f"{count}-{usual_code}")
            files = {f"{number}": b"note %03d" % number for number in range(count)}
            add_whole_files(backup, files)
            if usual_code == 1:
                backup.list_file("lost", b"gone")
            if usual_code == 3:
                os.mkfifo(backup.folder / "pieces/pipe")

            for out, stream, limit, code in [
                ("saved", open(backup.folder / "report", "w"), None, usual_code),
                ("full", open("/dev/full", "w"), None, 101),
                ("cut-short", open(backup.folder / "start", "w"), limit_file_size, 101),
                ("read-only", open(backup.folder / "index"), None, 101),
                ("closed", closed_pipe(), None, -signal.SIGPIPE),  # A shell shows this as 141.
            ]:
                with stream:
                    run = backup.reassemble(out=out, stdout=stream, limit=limit)
                assert run.code == code, (usual_code, out, run)
                for name, file in files.items():
                    assert backup.recovered(name, out) == file


def expect_all_written(backup, files, max_open, cores, *options, inherited=()):
    out = Path(tempfile.mkdtemp(dir=backup.folder)).name
    run = backup.reassemble(*options, out=out, cores=cores, limit=open_file_limit(max_open), inherited=inherited)
    assert (run.code, run.stderr) == (0, ""), (max_open, cores, run.stdout[-30:], run.stderr[:200])
    for name, file in files.items():
        assert backup.recovered(name, out) == file


def test_many_files_are_written_when_few_can_be_open(backup):
    files = {f"{number}": rng.randbytes(1_000) for number in range(2_000)}
    add_whole_files(backup, files)
    expect_all_written(backup, files, max_open=32, cores=4)


def test_no_stage_runs_out_of_open_files_on_any_number_of_cores(backup):
    files = {f"box/{number}/photo": rng.randbytes(100_000 + number) for number in range(60)}
    files["video"] = rng.randbytes(17 << 20)  # A large file is saved in another way.
    confirmed = {f"shelf/{number}/photo": rng.randbytes(150_000 + number) for number in range(60)}
    add_whole_files(backup, files | confirmed)
    for name, file in confirmed.items():
        backup.confirm(name, file)

    for cores in [1, 4, 16]:
        for max_open in [10, 13, 16, 22, 28, 32, 40, 64]:
            expect_all_written(backup, files, max_open, cores, "--confirmed", "checked")

    inherited = [os.open(os.devnull, os.O_RDONLY) for _ in range(45)]
    expect_all_written(backup, files, 64, 4, "--confirmed", "checked", inherited=inherited)


run_tests(globals())
