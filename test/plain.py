"""A plain version of the whole command, for scripts to compare the built program with. It follows
the words of README.md and NOTES.md, in exact fractions, and is given values in place of files."""
from collections import namedtuple
from fractions import Fraction
from itertools import groupby, takewhile
from math import inf

# `names` has the road and its two places. `kmh` may be "closed", and a blank cell is None.
Segment = namedtuple("Segment", "id names metres usual")
Row = namedtuple("Row", "kmh vehicles age")

# `first` and `last` are stretches, in driving order, and `seen` is in minutes.
Trouble = namedtuple("Trouble", "first last seconds seen")
Story = namedtuple("Story", "kind about if_aired if_left_out is_major", defaults=[False])

# Each kind's rank and words.
KINDS = {
    "closed": (0, "{road} is closed {place}."),
    "was_closed": (1, "{road} was closed {place} at last report."),
    "new": (2, "New delays of {minutes} minutes on {road} {place}."),
    "worse": (2, "Delays have grown to {minutes} minutes on {road} {place}."),
    "reopened": (3, "{road} has reopened {place}."),
    "cleared": (4, "{road} is back to normal {place}."),
    "eased": (4, "Delays have eased to {minutes} minutes on {road} {place}."),
    "eased_away": (4, "Delays have eased on {road} {place}."),
    "continuing": (5, "Delays continue on {road} {place}."),
    "continuing_at": (5, "Delays of {minutes} minutes continue on {road} {place}."),
    "unconfirmed": (6, "Earlier delays may remain on {road} {place}."),
}


def is_current(row):
    return row is not None and -60 <= row.age < 900


def is_closed(row):
    return is_current(row) and row.kmh == "closed"


def trust(row):
    """In 3,000ths."""
    if not is_current(row) or row.kmh in (None, "closed") or row.vehicles is None:
        return 0
    return min(row.vehicles, 5) * min(900 - row.age, 600)


def since(seen, row, now):
    """In ending trouble, a row from before the last bulletin that saw it is a gap."""
    return row if row is not None and 60 * now - row.age >= 60 * seen else None


def believed_speed(segment, row):
    if trust(row) == 0 or row.kmh >= segment.usual:
        return segment.usual
    seen = min(max(row.kmh, 3), segment.usual)
    if trust(row) >= 1500:
        return seen
    return Fraction(trust(row) * seen + (3000 - trust(row)) * segment.usual, 3000)


def extra_seconds(segment, row):
    hours_per_km = 1 / Fraction(believed_speed(segment, row)) - Fraction(1, segment.usual)
    return int(Fraction(segment.metres, 1000) * hours_per_km * 3600 + Fraction(1, 2))


def is_closure(story):
    return story.kind in ("closed", "was_closed")


def added_up(troubles, first, last):
    return Trouble(first, last, sum(it.seconds for it in troubles), max(it.seen for it in troubles))


def last_figure(story):
    return sum(it.seconds for it in story.if_left_out)


def nearest_minute(seconds):
    return int(Fraction(seconds, 60) + Fraction(1, 2))


def most_to_ease(figure):
    return min(figure - 300, figure * Fraction(3, 4))


def with_major(story, major):
    figure, delay = last_figure(story), story.about.seconds
    if major is None or story.kind == "unconfirmed" or nearest_minute(max(figure, delay)) < major:
        return story
    has_figure = story.kind == "continuing" and delay > most_to_ease(figure)
    return story._replace(kind="continuing_at" if has_figure else story.kind, is_major=True)


class Reporter:
    def __init__(self, segments):
        self.segments = segments
        by_names = groupby(range(len(segments)), lambda at: segments[at].names)
        self.stretches = [list(members) for _, members in by_names]
        self.stretch_of = [number for number, members in enumerate(self.stretches) for _ in members]
        self.told_closures, self.told_jams, self.unread_closures = [], [], []
        self.last_read = {}  # the minute, for each stretch that listeners know to be closed

        # The stretch that each one leads into, and the stretches of its ring if it's on one.
        self.next, self.ring_of, road = {}, {}, []
        for stretch in range(len(self.stretches)):
            road.append(stretch)
            if stretch + 1 < len(self.stretches) and self.meets(stretch, stretch + 1):
                self.next[stretch] = stretch + 1
                continue
            if len(road) > 1 and self.meets(stretch, road[0]):
                self.next[stretch] = road[0]
                self.ring_of.update(dict.fromkeys(road, road))
            road = []
        self.previous = {after: stretch for stretch, after in self.next.items()}

    def names(self, stretch):
        return self.segments[self.stretches[stretch][0]].names

    def meets(self, stretch, after):
        (road, _, end), (next_road, start, _) = self.names(stretch), self.names(after)
        return (road, end) == (next_road, start)

    def stretches_of(self, trouble):
        found = [trouble.first]
        while found[-1] != trouble.last:
            found.append(self.next[found[-1]])
        return found

    def runs(self, stretches, is_tied):
        """Groups the stretches that are each tied to the next, in the order that they start."""
        def starts(at):
            if at in self.ring_of and all(map(is_tied, self.ring_of[at])):
                return at == self.ring_of[at][0]
            return at not in self.previous or not is_tied(self.previous[at])

        for first in filter(starts, sorted(stretches)):
            run = [first]
            while is_tied(run[-1]) and self.next[run[-1]] != first:
                run.append(self.next[run[-1]])
            yield run

    def walk(self, at, step):
        """Yields the segments ahead of this one, or behind it, once round any ring."""
        here = at
        while True:
            stretch = self.stretch_of[here]
            if here + step in self.stretches[stretch]:
                here += step
            else:
                entered = (self.next if step == 1 else self.previous).get(stretch)
                if entered is None:
                    return
                here = self.stretches[entered][0 if step == 1 else -1]
            if here == at:
                return
            yield here

    def between(self, a, b):
        return list(takewhile(lambda at: at != b, self.walk(a, 1)))

    def is_near(self, a, b):
        """Whether it's at most 500 m by road from one segment to the other."""
        metres = 0
        for at in self.walk(a, 1):
            if at == b or metres > 500:
                return metres <= 500
            metres += self.segments[at].metres
        return False

    def jams(self, rows, now):
        queues = []
        for at, segment in enumerate(self.segments):
            if 3 * believed_speed(segment, rows[at]) <= 2 * segment.usual:
                last = queues[-1][-1] if queues else None
                if queues and (self.stretch_of[last] == self.stretch_of[at]
                               or self.is_near(last, at)):
                    queues[-1].append(at)
                else:
                    queues.append([at])

        def delay(members):
            return sum(extra_seconds(self.segments[at], rows[at]) for at in members)

        def ring_of(queue):
            return self.ring_of.get(self.stretch_of[queue[0]])

        for ring, group in groupby(queues, ring_of):
            group = list(group)
            is_joined = ring and self.is_near(group[-1][-1], group[0][0])
            goes_round = is_joined and len(group) == 1
            if is_joined and not goes_round:
                group = group[1:-1] + [group[-1] + group[0]]
            for a, b in ((slow[0], slow[-1]) for slow in group):
                first, last = self.stretch_of[a], self.stretch_of[b]
                seconds = delay([a] if a == b else [a, *self.between(a, b), b])
                if goes_round and seconds < 120 and first != last:
                    seconds = delay([a, *self.walk(a, 1)])
                if seconds >= 120:
                    yield Trouble(first, last, seconds, now)

    def is_moving(self, stretch, rows, seen, now):
        return all(trust(since(seen, rows[at], now)) >= 1500 and rows[at].kmh > 3
                   for at in self.stretches[stretch])

    def is_flowing(self, stretch, rows, seen, now):
        return all(trust(since(seen, rows[at], now)) >= 1500
                   and 5 * rows[at].kmh >= 4 * self.segments[at].usual
                   for at in self.stretches[stretch])

    def could_hide_queue(self, places, rows, seen, now):
        def may_be_slow(at):
            row = since(seen, rows[at], now)
            return not is_closed(row) and (trust(row) == 0
                                           or 3 * row.kmh <= 2 * self.segments[at].usual)

        def in_doubt(segments):
            outside = takewhile(lambda at: self.stretch_of[at] not in places, segments)
            return next(filter(may_be_slow, outside), None)

        before = in_doubt(self.walk(self.stretches[places[0]][0], -1))
        after = in_doubt(self.walk(self.stretches[places[-1]][-1], 1))
        return before is not None and after is not None and self.is_near(before, after)

    def has_eased(self, places, before, closed, rows, now):
        worst_case = 0
        for at in (at for stretch in places for at in self.stretches[stretch]):
            kmh = rows[at].kmh if trust(since(before.seen, rows[at], now)) >= 1500 else 0
            worst_case += extra_seconds(self.segments[at], Row(kmh, vehicles=5, age=0))
        return worst_case <= most_to_ease(before.seconds) and closed.isdisjoint(places)

    def closure_stories(self, rows, now):
        told = {stretch: it.seen for it in self.told_closures for stretch in self.stretches_of(it)}
        states = {stretch: ("was_closed", it.seen) for it in self.unread_closures
                  for stretch in self.stretches_of(it)
                  if not self.is_moving(stretch, rows, it.seen, now)}
        for stretch, seen in told.items():
            is_over = self.is_moving(stretch, rows, seen, now)
            states[stretch] = ("reopened" if is_over else "was_closed", seen)
        states.update({self.stretch_of[at]: ("closed", now)
                       for at, row in enumerate(rows) if is_closed(row)})

        def is_tied(at):
            return at in states and states.get(self.next.get(at)) == states[at]

        for run in self.runs(states, is_tied):
            kind, seen = states[run[0]]
            it = Trouble(run[0], run[-1], 0, seen)
            heard = tuple(Trouble(at, at, 0, seen) for at in run if at in told)
            yield Story(kind, it, () if kind == "reopened" else (it,), heard)

    def jam_stories(self, closures, rows, now):
        closed = {at for it in closures if is_closure(it) for at in self.stretches_of(it.about)}
        jams = list(self.jams(rows, now))
        covered = {at for it in jams + self.told_jams for at in self.stretches_of(it)}
        tied_to_next = {at for it in jams + self.told_jams for at in self.stretches_of(it)[:-1]}
        for places in self.runs(covered, tied_to_next.__contains__):
            order = {stretch: at for at, stretch in enumerate(places)}
            old, new = (sorted((it for it in side if it.first in order),
                               key=lambda it: order[it.first])
                        for side in (self.told_jams, jams))
            unclear = {at for it in old for at in self.stretches_of(it)
                       if not self.is_flowing(at, rows, it.seen, now)}
            before = old and added_up(old, places[0], places[-1])
            jam = new and added_up(new, new[0].first, new[-1].last)
            if not old:
                yield Story("new", jam, (jam,), ())
            elif not new:
                if (not unclear and closed.isdisjoint(places)
                        and not self.could_hide_queue(places, rows, before.seen, now)):
                    yield Story("cleared", before, (), tuple(old))
                elif self.has_eased(places, before, closed, rows, now):
                    yield Story("eased_away", before, (before._replace(seconds=0),), tuple(old))
                else:
                    yield Story("unconfirmed", before, (before,), tuple(old))
            else:
                unclear.update(self.stretches_of(jam))
                cut = 0
                if places[-1] in tied_to_next:
                    cut = next((order[at] for at in places if at not in unclear), 0)
                kept = [at for at in places[cut:] + places[:cut] if at in unclear]
                unchanged = Trouble(kept[0], kept[-1], before.seconds, now)
                heard = tuple(it._replace(seen=now) for it in old)
                if jam.seconds >= max(before.seconds + 120, before.seconds * Fraction(5, 4)):
                    yield Story("worse", jam, (unchanged._replace(seconds=jam.seconds),), heard)
                elif self.has_eased(places, before, closed, rows, now):
                    yield Story("eased", jam, (unchanged._replace(seconds=jam.seconds),), heard)
                else:
                    yield Story("continuing", jam, (unchanged,), heard)

    def words(self, story):
        (road, start, _), (_, _, end) = self.names(story.about.first), self.names(story.about.last)
        minutes = nearest_minute(story.about.seconds)
        place = f"between {start} and {end.strip()}"
        words = KINDS[story.kind][1].format(road=road, place=place, minutes=minutes).split()
        return [words[0][0].upper() + words[0][1:]] + words[1:]

    def order(self, story):
        rank = KINDS[story.kind][0]
        if story.kind in ("cleared", "eased", "eased_away"):
            return (1, not story.is_major, rank, -last_figure(story))
        if not is_closure(story):
            return (1, not story.is_major, rank, -story.about.seconds)
        turn = min(self.last_read.get(at, -inf) for at in self.stretches_of(story.about))
        return (0, turn, rank)

    def bulletin(self, rows, now, word_limit, major, sign_off):
        """Takes a row or None for each segment. Returns the stories that are aired, the rest, the
        closures that have expired unconfirmed, and the sign-off's line if it's read."""
        dropped = [it.about for it in self.closure_stories(rows, now)
                   if it.kind == "was_closed" and now - it.about.seen > 120]
        self.told_closures = [it for it in self.told_closures if now - it.seen <= 120]
        self.told_jams = [it for it in self.told_jams if now - it.seen <= 120]
        self.unread_closures = [it for it in self.unread_closures if now - it.seen <= 120]
        self.last_read = {at: self.last_read[at] for it in self.told_closures
                          for at in self.stretches_of(it)}
        closures = list(self.closure_stories(rows, now))
        jams = [with_major(it, major) for it in self.jam_stories(closures, rows, now)]
        jams.sort(key=lambda it: it.about.first)

        ending, closure_words = "", sum(len(self.words(it)) for it in closures if is_closure(it))
        if sign_off and closure_words + len(sign_off.split()) <= word_limit:
            word_limit -= len(sign_off.split())
            ending = " ".join(sign_off.split()) + "\n"

        aired, left_out, is_closure_left = [], [], False
        for story in sorted(closures + jams, key=self.order):
            if len(self.words(story)) <= word_limit and (is_closure(story) or not is_closure_left):
                word_limit -= len(self.words(story))
                aired.append(story)
            else:
                left_out.append(story)
                is_closure_left |= is_closure(story)

        self.last_read.update({at: now for it in aired if is_closure(it)
                               for at in self.stretches_of(it.about)})
        heard = set(aired)
        self.told_closures, self.told_jams = (
            [kept for it in stories for kept in (it.if_aired if it in heard else it.if_left_out)]
            for stories in (closures, jams))
        self.unread_closures = [it.about for it in left_out if is_closure(it)]
        return aired, left_out, dropped, ending
