#!/usr/bin/env python3
"""Runs the built program through a morning on a large, irregular road network, and compares every
script with the plain version's. It does that on several numbers of cores, with and without the
cache, and with the readings in order, shuffled and on standard input."""
import os
import random
import shlex
import shutil
import subprocess
import sys
import time
from collections import Counter
from datetime import datetime, timedelta
from itertools import zip_longest

sys.dont_write_bytecode = True
from plain import KINDS, Reporter, Row, Segment, is_closed, is_closure, trust

SEGMENTS = 100_000
CORE_COUNTS = [1, 2, 3, 4, 7]

# Each one's minute and word limit. Some leave out closures, some jams, and some nothing. At 44,
# some readings are older than the last bulletin. By the last two, the earliest trouble has expired.
BULLETINS = [(0, 9000), (10, 10**9), (20, 90), (30, 20_000), (40, 10**9), (44, 10**9), (135, 10**9),
             (160, 9000)]

# The bulletins that have --major, by their minute.
MAJOR = {30: 8, 44: 15, 160: 5}

# Those that have --sign-off. At 20, the closures leave no room for it.
SIGN_OFFS = {20: "Drive safely.", 30: " iTravel,   on 96.4\u00a0FM " * 10, 40: "à bientôt"}

rng = random.Random(1)


def make_segments():
    """One road is a ring that's longer than two of the program's sections. Many of the others are
    small rings, and some have pieces missing."""
    ids = rng.sample(range(10**12), SEGMENTS)
    segments, number = [], 0
    while len(segments) < SEGMENTS:
        number += 1
        road = rng.choice(["the A{}", "école\u00a0 {}", " B{}", "Route {}, north"]).format(number)
        is_small_ring = number != 100 and rng.random() < 0.8
        count = 6000 if number == 100 else rng.randint(1, 6 if is_small_ring else 40)
        place = 0
        for left in reversed(range(count)):
            place += 2 if number != 100 and rng.random() < 0.05 else 1
            end = 1 if left == 0 and (is_small_ring or number == 100) else place + 1
            names = (road, f"Exit {place}", f"Exit {end}")
            size = rng.randint(1, 3 if is_small_ring else 12)
            for _ in range(min(size, SEGMENTS - len(segments))):
                metres = rng.choice([250, 251, 500, 501, rng.randint(1, 900)])
                segments.append(Segment(ids[len(segments)], names, metres, rng.randint(20, 130)))
    return segments


def make_trouble():
    """Returns the first segment, the length, the bulletins and the kind of each."""
    kinds = ["slow"] * 6 + ["closed", "outage"]
    places = [[(rng.randrange(SEGMENTS), rng.randint(1, 12))] for _ in range(SEGMENTS // 25)]

    # Some is on each side of a ring's first row.
    rings = sorted({(it[0], it[-1]) for it in reporter.ring_of.values()})
    for first, last in rng.sample(rings, len(rings) // 4):
        places.append([(reporter.stretches[first][0], 1), (reporter.stretches[last][-1], 1)])

    timed = [(parts, rng.randint(-2, len(BULLETINS)), rng.choice(kinds)) for parts in places]
    return [(*part, range(at, at + 3), kind) for parts, at, kind in timed for part in parts]


def make_row(segment, kind):
    if kind == "outage" or rng.random() < 0.02:
        return None
    kmh = {"closed": "closed", "slow": rng.randint(0, segment.usual // 2)}.get(kind, segment.usual)
    if rng.random() < 0.9:
        return Row(kmh, 12, rng.randrange(300))
    return Row(rng.choice([kmh, kmh, segment.usual * 4 // 5, None]),
               rng.choice([None, 0, 1, 2, 3, 4, 5, 1000]),
               rng.choice([-61, -60, 400, 600, 601, 899, 900, 90_000]))


def make_rows(number):
    kinds = {at: kind for first, length, bulletins, kind in troubles if number in bulletins
             for at in range(first, first + length)}
    return [make_row(segment, kinds.get(at)) for at, segment in enumerate(segments)]


def cells(*values):
    texts = ["" if it is None else str(it) for it in values]
    return ",".join(f'"{it}"' if "," in it else it for it in texts) + "\n"


def clock(minute, age=0):
    return f"{datetime(2027, 1, 8, 8) + timedelta(minutes=minute, seconds=-age):%Y-%m-%dT%H:%M:%SZ}"


def write_readings(rows, minute):
    times = {age: clock(minute, age) for age in {row.age for row in rows if row}}
    lines = [cells(segment.id, row.kmh, row.vehicles, times[row.age])
             for segment, row in zip(segments, rows) if row]
    for name in ["ordered.csv", "shuffled.csv"]:
        with open(name, "w") as file:
            file.writelines(["segment,kmh,vehicles,time\n"] + lines)
        rng.shuffle(lines)


def expected_notes(rows, left_out, dropped, is_sign_off_left):
    def count(number, one, many):
        return f"{number:,} {one if number == 1 else many}"

    unknown = sum(not is_closed(row) and trust(row) < 1500 for row in rows)
    notes = f"jamnews: little or no data for {unknown} of {SEGMENTS} segments\n"
    closures = sum(map(is_closure, left_out))
    including = f", including {count(closures, 'closure', 'closures')}" if closures else ""
    if left_out:
        notes += f"jamnews: no room for {count(len(left_out), 'story', 'stories')}{including}\n"
    if is_sign_off_left:
        notes += "jamnews: no room for the sign-off\n"
    for it in dropped:
        (road, start, _), (_, _, end) = reporter.names(it.first), reporter.names(it.last)
        notes += f"jamnews: dropped an unconfirmed closure: {road} between {start} and {end}\n"
    return notes


def check(expected, cores, readings, options):
    with open("shuffled.csv") as file:
        command = [os.environ["PROGRAM"], "roads.csv", readings, *shlex.split(options)]
        result = subprocess.run(command, stdin=file, capture_output=True, encoding="utf-8",
                                env={**os.environ, "STET_CORES": str(cores)})
    assert result.returncode == 0, result.stderr
    for found, wanted in zip([result.stdout, result.stderr], expected):
        for pair in zip_longest(found.splitlines(True), wanted.splitlines(True)):
            assert pair[0] == pair[1], f"on {cores} cores, {readings} {options}: {pair}"


segments = make_segments()
with open("roads.csv", "w", encoding="utf-8") as file:
    file.write("segment,road,from,to,metres,usual\n")
    file.writelines(cells(it.id, *it.names, it.metres, it.usual) for it in segments)
time.sleep(3.1)  # A roads file is only cached once it has stopped changing.

reporter = Reporter(segments)
troubles, seen, across = make_trouble(), Counter(), set()
os.mkdir("uncached")
for number, (minute, word_limit) in enumerate(BULLETINS):
    rows = make_rows(number)
    write_readings(rows, minute)
    major, sign_off = MAJOR.get(minute), SIGN_OFFS.get(minute)
    aired, left_out, dropped, ending = reporter.bulletin(rows, minute, word_limit, major, sign_off)
    assert bool(ending) == (minute in (30, 40))
    seen.update([(it.kind, "aired") for it in aired] + [(it.kind, "left out") for it in left_out])
    across.update(it.kind for it in aired + left_out if it.about.last < it.about.first)
    script = "".join(" ".join(reporter.words(it)) + "\n" for it in aired)
    expected = (script + ending, expected_notes(rows, left_out, dropped, sign_off and not ending))

    options, memories = f"--now {clock(minute)} --words {word_limit}", set()
    if major:
        options += f" --major {major}"
    if sign_off:
        options += f" --sign-off {shlex.quote(sign_off)}"
    for cores in CORE_COUNTS:
        for readings in ["ordered.csv", "shuffled.csv", "-"]:
            for state in ["uncached", f"state{cores}"]:
                check(expected, cores, readings, f"{options} --state {state} --dry-run")

        check(expected, cores, "ordered.csv", f"{options} --state state{cores}")
        assert os.path.exists(f"state{cores}/roads.cache")
        with open(f"state{cores}/told.json") as file:
            memories.add(file.read())

    assert len(memories) == 1
    shutil.copy("state1/told.json", "uncached")

assert os.listdir("uncached") == ["told.json"]
assert dropped, "no closure expired in the last bulletin"
assert len(seen) == 2 * len(KINDS), f"some kind wasn't both aired and left out: {seen}"
assert len(across) == len(KINDS), f"some kind never ran past a ring's first row: {across}"
