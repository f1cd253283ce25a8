#!/usr/bin/env python3
"""Runs the built program on a country's worth of segments, and checks every jam's seconds against
exact fractions. Unlike the other tests, this runs the real vector instructions.

To time another size, run it in an empty folder as `PROGRAM=... country.py SEGMENTS`."""
import concurrent.futures
import os
import random
import subprocess
import sys
import time
from fractions import Fraction

SEGMENTS = int(sys.argv[1]) if len(sys.argv) > 1 else 1_000_003
PER_STRETCH = 10
PER_ROAD = 200
TIMES = [f"2027-01-08T07:{(3600 - age) // 60}:{-age % 60:02}Z" for age in range(1, 1001)]


def make_segments():
    """Returns (id, metres, usual, kmh, vehicles, age) for each segment."""
    rng = random.Random(1)
    segments, jam_left = [], 0
    for id in rng.sample(range(2_000_000_000), SEGMENTS):
        usual = rng.randint(20, 120)
        jam_left = rng.randint(1, 30) if rng.random() < 0.003 else jam_left - 1
        kmh = rng.randint(0, usual // 2) if jam_left > 0 else usual + rng.randint(-4, 10)
        age = rng.randint(1, 1000 if rng.random() < 0.2 else 300)
        segments.append((id, rng.randint(50, 600), usual, kmh, rng.randint(0, 30), age))
    return segments


def names(first, last):
    return f"Route {first // PER_ROAD},Exit {first // PER_STRETCH},Exit {last // PER_STRETCH + 1}"


def write_files(segments):
    with open("roads.csv", "w") as file:
        file.write("segment,road,from,to,metres,usual\n")
        file.writelines(f"{s[0]},{names(at, at)},{s[1]},{s[2]}\n" for at, s in enumerate(segments))
    rows = [f"{s[0]},{s[3]},{s[4]},{TIMES[s[5] - 1]}\n" for s in segments if s[4] > 0]
    for name in ["ordered.csv", "shuffled.csv"]:
        with open(name, "w") as file:
            file.writelines(["segment,kmh,vehicles,time\n"] + rows)
        random.Random(2).shuffle(rows)


def believed_speed(segment):
    _, _, usual, kmh, vehicles, age = segment
    trust = Fraction(min(vehicles, 5), 5) * Fraction(min(max(900 - age, 0), 600), 600)
    if trust >= Fraction(1, 2):
        trust = Fraction(1)
    return trust * min(max(kmh, 3), usual) + (1 - trust) * usual


def extra_seconds(segment):
    hours_per_km = 1 / believed_speed(segment) - Fraction(1, segment[2])
    return int(Fraction(segment[1], 1000) * hours_per_km * 3600 + Fraction(1, 2))


def expected_jams(segments):
    def joins(last, at):
        return last // PER_STRETCH == at // PER_STRETCH or (
            last // PER_ROAD == at // PER_ROAD and sum(s[1] for s in segments[last + 1:at]) <= 500)

    queues = []
    for at, s in enumerate(segments):
        if 3 * s[3] <= 2 * s[2] and 3 * believed_speed(s) <= 2 * s[2]:
            if queues and joins(queues[-1][1], at):
                queues[-1][1] = at
            else:
                queues.append([at, at])

    lines = ["road,from,to,first_segment,last_segment,seconds"]
    for first, last in queues:
        seconds = sum(map(extra_seconds, segments[first:last + 1]))
        if seconds >= 120:
            lines.append(f"{names(first, last)},{segments[first][0]},{segments[last][0]},{seconds}")
    return lines


def run(arguments, stdin=None):
    command = [os.environ["PROGRAM"], "roads.csv", "--now", "2027-01-08T08:00:00Z"]
    start = time.monotonic()
    result = subprocess.run(command + arguments.split(), stdin=stdin, capture_output=True, text=True)
    print(f"{time.monotonic() - start:.2f} s: {arguments}")
    assert result.returncode == 0, result.stderr
    return result.stdout


segments = make_segments()
write_files(segments)
settled = time.monotonic() + 3.1  # A roads file is only cached once it has stopped changing.
jams = expected_jams(segments)
assert len(jams) > SEGMENTS // 1000
assert run("ordered.csv --queues").splitlines() == jams
assert run("shuffled.csv --queues").splitlines() == jams
with open("shuffled.csv") as file:
    assert run("- --queues", file).splitlines() == jams
assert 80 <= len(run("ordered.csv").split()) <= 90

# With room for everything, each jam is new exactly once, even if several runs start together.
time.sleep(max(settled - time.monotonic(), 0))
unlimited = "ordered.csv --state state --words 1000000000"
with concurrent.futures.ThreadPoolExecutor() as pool:
    scripts = list(pool.map(run, [unlimited] * 3))
assert sorted(it.count("New delays") for it in scripts) == [0, 0, len(jams) - 1]
assert sorted(it.count("Delays continue") for it in scripts) == [0, len(jams) - 1, len(jams) - 1]
assert sorted(os.listdir("state")) == ["roads.cache", "told.json"]

# The cache gives the same jams, and isn't made again.
made = os.stat("state/roads.cache").st_ctime_ns
assert run("ordered.csv --state state --queues").splitlines() == jams
assert run("shuffled.csv --state state --queues").splitlines() == jams
continuing = run(unlimited)
assert os.stat("state/roads.cache").st_ctime_ns == made

# Damage to it changes nothing.
for tenths in [1, 5, 9]:
    with open("state/roads.cache", "r+b") as file:
        file.seek(os.path.getsize(file.name) * tenths // 10)
        file.write(b"damage")
    assert run("shuffled.csv --state state --queues").splitlines() == jams
    assert run(unlimited) == continuing
    assert run(unlimited) == continuing

# An edit is seen, even if it keeps the file's size and puts its time back.
before = os.stat("roads.csv")
with open("roads.csv", "r+b") as file:
    edited = file.read().replace(b"Route", b"Drive")
    file.seek(0)
    file.write(edited)
os.utime("roads.csv", ns=(before.st_atime_ns, before.st_mtime_ns))
assert run(unlimited) == continuing.replace("Route", "Drive")

# A stretch that comes back is refused, however far off its other rows are.
with open("roads.csv", "a") as file:
    file.write(f"2000000000,{names(0, 0).replace('Route', 'Drive')},400,90\n")
refused = subprocess.run([os.environ["PROGRAM"], "roads.csv", "ordered.csv", "--state", "state"],
                         capture_output=True, text=True)
assert (refused.returncode, refused.stdout) == (1, "")
assert f"line {SEGMENTS + 2}: the rows for Drive 0 " in refused.stderr
