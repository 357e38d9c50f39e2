#!/usr/bin/env python3
"""Runs the built program, $PROGRAM, where the system denies it something."""
import os
import random
import resource
import signal
import subprocess
import tempfile
import zlib
from pathlib import Path

rng = random.Random(1)


def save_backup(folder, files):
    """Each file is one piece, and is lost if its name says so."""
    (folder / "pieces").mkdir()
    (folder / "index").write_text(
        "".join(f"{zlib.crc32(file):08x} {len(file)} {name}\n" for name, file in files.items()))
    for number, (name, file) in enumerate(files.items()):
        if name != "lost":
            (folder / f"pieces/{number}").write_bytes(file)


def limit_file_size():
    signal.signal(signal.SIGXFSZ, signal.SIG_IGN)
    resource.setrlimit(resource.RLIMIT_FSIZE, (100, 100))


def closed_pipe():
    reader, writer = os.pipe()
    os.close(reader)
    return open(writer, "w")


def test_a_lost_report_decides_the_exit_code_however_the_run_went():
    for count in [1, 300]:
        for usual_code in [0, 1, 3]:
            folder = Path(tempfile.mkdtemp(dir="."))
            files = {f"{number}": b"note %03d" % number for number in range(count)}
            save_backup(folder, files | ({"lost": b"gone"} if usual_code == 1 else {}))
            if usual_code == 3:
                os.mkfifo(folder / "pieces/pipe")

            for out, stream, limit, code in [
                ("saved", open(folder / "report", "w"), None, usual_code),
                ("full", open("/dev/full", "w"), None, 101),
                ("cut-short", open(folder / "start", "w"), limit_file_size, 101),
                ("read-only", open(folder / "index"), None, 101),
                ("closed", closed_pipe(), None, -signal.SIGPIPE),  # A shell shows this as 141.
            ]:
                with stream:
                    run = subprocess.run([os.environ["PROGRAM"], "index", "pieces", out], cwd=folder,
                                         stdout=stream, stderr=subprocess.PIPE, preexec_fn=limit)
                assert run.returncode == code, (usual_code, run)
                for name, file in files.items():
                    assert (folder / out / "recovered" / name).read_bytes() == file


def expect_all_written(folder, files, max_open, cores, *options, inherited=()):
    out = Path(tempfile.mkdtemp(dir=folder))
    run = subprocess.run([os.environ["PROGRAM"], *options, "index", "pieces", out.name],
                         cwd=folder, capture_output=True, text=True, pass_fds=inherited,
                         env=os.environ | {"STET_CORES": str(cores)},
                         preexec_fn=lambda: resource.setrlimit(resource.RLIMIT_NOFILE, (max_open, max_open)))
    assert (run.returncode, run.stderr) == (0, ""), (max_open, cores, run.stdout[-30:], run.stderr[:200])
    for name, file in files.items():
        assert (out / "recovered" / name).read_bytes() == file


def test_many_files_are_written_when_few_can_be_open():
    folder = Path(tempfile.mkdtemp(dir="."))
    files = {f"{number}": rng.randbytes(1_000) for number in range(2_000)}
    save_backup(folder, files)
    expect_all_written(folder, files, max_open=32, cores=4)


def test_no_stage_runs_out_of_open_files_on_any_number_of_cores():
    folder = Path(tempfile.mkdtemp(dir="."))
    files = {f"box/{number}/photo": rng.randbytes(100_000 + number) for number in range(60)}
    files["video"] = rng.randbytes(17 << 20)  # A large file is saved in another way.
    confirmed = {f"shelf/{number}/photo": rng.randbytes(150_000 + number) for number in range(60)}
    save_backup(folder, files | confirmed)
    for name, file in confirmed.items():
        (folder / "checked" / name).parent.mkdir(parents=True)
        (folder / "checked" / name).write_bytes(file)

    for cores in [1, 4, 16]:
        for max_open in [10, 13, 16, 22, 28, 32, 40, 64]:
            expect_all_written(folder, files, max_open, cores, "--confirmed", "checked")

    inherited = [os.open(os.devnull, os.O_RDONLY) for _ in range(45)]
    expect_all_written(folder, files, 64, 4, "--confirmed", "checked", inherited=inherited)


for name, test in list(globals().items()):
    if name.startswith("test_"):
        test()
