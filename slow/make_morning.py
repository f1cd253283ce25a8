"""Writes the morning that README.md times: `python3 make_morning.py FOLDER [SEGMENTS [BULLETINS]]`.

The folder gets roads.csv, and a readings file for each bulletin that's named for its time, such as
0610.csv. Those on the hour and at 20 and 40 past are in order, and the others are shuffled."""
import multiprocessing
import os
import random
import sys

FIRST_BULLETIN = 6 * 3600
NAMES = "Ashby Birch Cedar Dunmore Elm Fairford Glen Holt Irving Juniper Kew Lindon Moor".split()
KINDS = ["", "", " Park", " Cross", " Road", " Bridge"]


def make_roads(size):
    """Returns (id, names, metres, four usual speeds) for each segment."""
    rng = random.Random(1)
    ids = rng.sample(range(100_000_000, 10_000_000_000), size)
    roads, number = [], 0

    def place():
        return f"{rng.choice(NAMES)}{rng.choice(KINDS)} {rng.randrange(1000)}"

    while len(roads) < size:
        number += 1
        road, to = f"the A{number} {rng.choice(['north', 'south', 'east', 'west'])}bound", place()
        limit = rng.choice([50, 70, 90, 110, 130])
        for _ in range(rng.randint(3, 40)):
            start, to = to, place()
            for _ in range(min(rng.randint(3, 17), size - len(roads))):
                usual = [limit - rng.randrange(limit // 3) for _ in range(4)]
                roads.append((ids[len(roads)], f"{road},{start},{to}", rng.randint(50, 600), usual))
    return roads


def make_trouble(size, count, longest, rng):
    """Returns (first segment, segments, first bulletin, bulletins), with `count` at any time."""
    return [(rng.randrange(size), rng.randint(longest // 3, longest), rng.randint(-8, 23), 8)
            for _ in range(4 * count)]


def clock(seconds):
    return f"{seconds // 3600:02}:{seconds // 60 % 60:02}:{seconds % 60:02}"


def write_readings(number):
    rng = random.Random(number)
    now = FIRST_BULLETIN + 600 * number
    speeds = {}
    for troubles, is_closure in [(jams, False), (closures, True)]:
        for first, length, start, lasts in troubles:
            if start <= number < start + lasts:
                for at in range(first, first + length + (0 if is_closure else number - start)):
                    speeds[at] = "closed" if is_closure else rng.randint(3, 22)

    times = [f"2027-01-08T{clock(now - age)}Z" for age in range(1200)]
    rows = []
    for at, (id, _, _, usual) in enumerate(roads):
        draw = rng.random()
        if draw < 0.08:
            continue
        kmh = speeds.get(at) or usual[0] + int(rng.random() * 17) - 6
        vehicles = int(rng.random() * 5) if draw < 0.17 else 5 + int(rng.random() * 40)
        age = 300 + int(rng.random() * 900) if draw > 0.91 else int(rng.random() * 300)
        rows.append(f"{id},{kmh},{'' if kmh == 'closed' else vehicles},{times[age]}\n")
    if number % 2:
        rng.shuffle(rows)
    with open(f"{folder}/{clock(now)[:5].replace(':', '')}.csv", "w") as file:
        file.writelines(["segment,kmh,vehicles,time\n"] + rows)


folder = sys.argv[1]
size = int(sys.argv[2]) if len(sys.argv) > 2 else 2_000_000
bulletins = int(sys.argv[3]) if len(sys.argv) > 3 else 24
os.makedirs(folder, exist_ok=True)
roads = make_roads(size)
jams = make_trouble(size, size // 500, 15, random.Random(2))
closures = make_trouble(size, size // 10_000, 3, random.Random(3))
with open(f"{folder}/roads.csv", "w") as file:
    file.write("segment,road,from,to,metres,morning,midday,evening,night\n")
    file.writelines(f"{id},{names},{metres},{','.join(map(str, usual))}\n"
                    for id, names, metres, usual in roads)
with multiprocessing.get_context("fork").Pool() as pool:
    pool.map(write_readings, range(bulletins))
