"""Times two builds, and checks that they agree: python3 bench/compare.py OLD NEW LOAD...

Each LOAD is a folder that make_loads.py made. The times are the median of a few runs.
"""
import hashlib
import os
import shutil
import subprocess
import sys
import time
from pathlib import Path


def run(program, load):
    """Returns the seconds, the peak megabytes, and all that the program printed and wrote."""
    out = load / "out"
    shutil.rmtree(out, ignore_errors=True)
    os.sync()
    start = time.perf_counter()
    done = subprocess.run(["time", "-qf", "%M", program, "-v", "index", "pieces", "out"],
                          cwd=load, capture_output=True)
    seconds = time.perf_counter() - start
    *warnings, kilobytes = done.stderr.splitlines()
    written = {path.relative_to(out): path.is_file() and hashlib.sha1(path.read_bytes()).digest()
               for path in out.rglob("*")}
    return seconds, int(kilobytes) / 1024, (done.returncode, done.stdout, warnings, written)


def measure(program, load):
    runs = []
    while len(runs) < 7 and sum(seconds for seconds, _, _ in runs) < 4:
        runs.append(run(Path(program).resolve(), load))
    seconds, megabytes, results = zip(*runs)
    assert all(result == results[0] for result in results), f"{program} varies on {load}"
    middle = len(runs) // 2
    return f"{sorted(seconds)[middle]:7.3f} s {sorted(megabytes)[middle]:4.0f} MB", results[0]


for load in map(Path, sys.argv[3:]):
    (before, expected), (after, result) = (measure(program, load) for program in sys.argv[1:3])
    print(f"{load.name:8}{before}  ->{after}", flush=True)
    assert result == expected, f"the builds disagree on {load}"
