"""Makes backups for the scripts here, and runs the built program, $PROGRAM, on them.

This file has no #! line, so `stet test --scripts` doesn't run it.
"""
import os
import resource
import subprocess
import tempfile
import zlib
from collections import namedtuple
from concurrent.futures import ThreadPoolExecutor
from pathlib import Path

# `seconds` is the time on all cores together, which other scripts running alongside hardly change.
# `peak_bytes` may count the script's own memory, so a script that checks it has to stay small.
Run = namedtuple("Run", "code stdout stderr seconds peak_bytes")


class Backup:
    """A new folder that has an index, pieces/ and checked/, all empty at first."""

    def __init__(self, folder):
        self.folder = folder
        (folder / "pieces").mkdir(parents=True)
        (folder / "checked").mkdir()
        (folder / "index").touch()

    def list_entry(self, name, size, checksum):
        with open(self.folder / "index", "a") as index:
            index.write(f"{checksum:08x} {size} {name}\n")

    def list_file(self, name, contents):
        self.list_entry(name, len(contents), zlib.crc32(contents))

    def add_piece(self, name, contents):
        (self.folder / f"pieces/{name}").write_bytes(contents)

    def confirm(self, name, contents, folder="checked"):
        path = self.folder / f"{folder}/{name}"
        path.parent.mkdir(parents=True, exist_ok=True)
        path.write_bytes(contents)

    def recovered(self, name, out="out"):
        return (self.folder / f"{out}/recovered/{name}").read_bytes()

    def reassemble(self, *options, out="out", cores=None, limit=None, stdout=subprocess.PIPE, inherited=()):
        """The new process calls `limit` before the program starts, and keeps the `inherited` files open."""
        env = os.environ | ({"STET_CORES": str(cores)} if cores else {})
        with subprocess.Popen([os.environ["PROGRAM"], *options, "index", "pieces", out], cwd=self.folder,
                              env=env, preexec_fn=limit, pass_fds=inherited,
                              stdout=stdout, stderr=subprocess.PIPE, text=True) as process:
            # Only wait4 says what one process used, so the pipes are read without `communicate`.
            with ThreadPoolExecutor() as threads:
                warnings = threads.submit(process.stderr.read)
                report = process.stdout.read() if process.stdout else None
            _, status, usage = os.wait4(process.pid, 0)
        return Run(os.waitstatus_to_exitcode(status), report, warnings.result(),
                   seconds=usage.ru_utime + usage.ru_stime, peak_bytes=usage.ru_maxrss * 1024)


def open_file_limit(count):
    return lambda: resource.setrlimit(resource.RLIMIT_NOFILE, (count, count))


def cut(contents, next_size):
    pieces, at = [], 0
    while at < len(contents):
        pieces.append(contents[at:at + next_size()])
        at += len(pieces[-1])
    return pieces


def run_tests(script_globals):
    """Calls each test_ function with a new Backup, which is removed before the next."""
    for name, test in script_globals.items():
        if name.startswith("test_"):
            with tempfile.TemporaryDirectory(dir=".") as scratch:
                test(Backup(Path(scratch)))
