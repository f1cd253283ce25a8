"""Times builds on the files that make_morning.py wrote, and checks that they all print and remember
the same: `python3 time_morning.py FOLDER ROUNDS PROGRAM... [-- OPTION...]`.

Each round starts with no state. Options after `--` take the place of `--state`."""
import glob
import os
import sys
import tempfile
import time
from statistics import median


def run_bulletin(program, readings, scratch):
    """Returns the milliseconds, the peak megabytes and all that the run wrote."""
    clock = os.path.basename(readings)
    command = [program, f"{folder}/roads.csv", readings, "--usual", "morning", "--now",
               f"2027-01-08T{clock[:2]}:{clock[2:4]}:00Z", *(options or ["--state", scratch])]
    with tempfile.TemporaryFile() as output:
        redirections = [(os.POSIX_SPAWN_DUP2, output.fileno(), stream) for stream in (1, 2)]
        start = time.perf_counter()
        child = os.posix_spawn(program, command, os.environ, file_actions=redirections)
        _, status, usage = os.wait4(child, 0)
        elapsed = time.perf_counter() - start
        output.seek(0)
        written = output.read()
    assert status == 0, written
    for memory in glob.glob(f"{scratch}/told.json"):
        with open(memory, "rb") as file:
            written += file.read()
    return 1000 * elapsed, usage.ru_maxrss / 1024, hash(written)


def run_morning(program):
    with tempfile.TemporaryDirectory() as scratch:
        return [run_bulletin(program, it, scratch) for it in sorted(glob.glob(f"{folder}/0*.csv"))]


def summary(mornings, part):
    runs = [run for morning in mornings for run in morning[part]]
    return f"{median(run[0] for run in runs):.1f} ms, {max(run[1] for run in runs):.0f} MB"


dashes = (sys.argv + ["--"]).index("--")
(folder, rounds, *programs), options = sys.argv[1:dashes], sys.argv[dashes + 1:]
results = {program: [] for program in programs}
for _ in range(int(rounds)):
    for program in programs:
        results[program].append(run_morning(program))

for program, mornings in results.items():
    print(f"{program}: {median(sum(run[0] for run in it) for it in mornings):.0f} ms in all;",
          f"first {summary(mornings, slice(1))};",
          f"in order {summary(mornings, slice(2, None, 2))};",
          f"shuffled {summary(mornings, slice(1, None, 2))}")
outputs = {tuple(run[2] for run in it) for mornings in results.values() for it in mornings}
assert len(outputs) == 1, "the outputs differ"
