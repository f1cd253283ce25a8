// Finds the stories about closed roads. Unlike a jam, a closure is offered in every bulletin.
import ./feed { Feed }
import ./roads { Roads }
import ./spans { Span }
import ./speeds { Readings }
import ./stories { Kind, Memory, Sighting, Story, Told, has_expired, has_stretch }

// `last_read` is none if listeners haven't heard that the stretch is closed.
data Status { stretch: Size, kind: Kind, last_seen: Moment, last_read: Moment? = none }

fn Status.was_told(self) -> Bool { @last_read is not none }

// Whether each closed segment is in a story that says so.
pub spec fn has_every_closure(stories: [Story], roads: Roads, readings: Readings) -> Bool {
  every segment, entry in readings.entries {
    if speeds.is_closed(entry) {
      any story in stories {
        story.kind is :closed and story.span.has(roads.stretch_at(segment))
      }
    }
  }
}

// A closure that listeners know of is only forgotten once they've heard that it has reopened.
pub spec fn forgets_nothing(stories: [Story], told: [Told]) -> Bool {
  every before in told {
    every stretch: Size {
      not before.span.has(stretch) or any story in stories {
        story.kind.is_about_closure() and story.span.has(stretch) and is_kept(story, stretch)
      }
    }
  }
}

// The stretch is closed, or it was and doesn't show traffic yet.
spec fn may_be_closed(last: Memory, roads: Roads, readings: Readings, stretch: Int) -> Bool {
  opaque

  is_seen_closed(roads, readings, stretch)
    or (last.has_closure(stretch) and not has_ended(last, roads, readings, stretch))
}

// No road is called back to normal or reopened where it's closed, or was at last report.
pub spec fn is_true_to_closures(
  story: Story,
  last: Memory,
  roads: Roads,
  readings: Readings,
) -> Bool {
  story.kind is not :cleared | :reopened or every stretch in 0..roads.stretches() {
    not (story.span.has(stretch) and may_be_closed(last, roads, readings, stretch))
  }
}

pub proof fn reopened_roads_are_open(story: Story, memory: Memory, roads: Roads, feed: Feed) {
  require is_backed(story, roads, feed, memory)
  claim is_true_to_closures(story, memory, roads, feed.readings)

  prove every stretch in 0..roads.stretches() {
    if story.kind is :reopened and story.span.has(stretch) {
      not may_be_closed(memory, roads, feed.readings, stretch)
    }
  } by {
    prove is_shown(story.kind, stretch, roads, feed, memory)
  }
}

// The stretch has shown traffic since each time that it's remembered as closed.
spec fn has_ended(last: Memory, roads: Roads, readings: Readings, stretch: Int) -> Bool {
  every before in last.sightings() {
    not before.span.has(stretch) or is_seen_moving(roads, readings, before.last_seen, stretch)
  }
}

// Each stretch that may be closed is remembered, or else is in one of the `dropped` stories.
pub spec fn are_remembered(
  next: Memory,
  dropped: [Story],
  last: Memory,
  roads: Roads,
  readings: Readings,
) -> Bool {
  every stretch in 0..roads.stretches() {
    if may_be_closed(last, roads, readings, stretch) {
      next.has_closure(stretch) or any story in dropped { story.span.has(stretch) }
    }
  }
}

pub spec fn are_offered(stories: [Story], last: Memory, roads: Roads, readings: Readings) -> Bool {
  every stretch in 0..roads.stretches() {
    if may_be_closed(last, roads, readings, stretch) {
      any story in stories {
        story.kind.says_closed and story.if_aired is some(it) and it.span.has(stretch)
      }
    }
  }
}

// A stretch is closed if any of its segments is. Neighbors in the same state make one story.
pub fn find_stories(roads: Roads, feed: Feed, memory: Memory, now: Moment) -> List<Story> {
  claim has_every_closure(result, roads, feed.readings)
  claim every story in result { is_backed(story, roads, feed, memory) }
  claim every story in result { story.adds_nothing_unheard(memory.closures) }
  claim every story in result { not story.is_major }
  claim forgets_nothing(result, memory.closures)
  claim are_offered(result, memory, roads, feed.readings)
  claim every story in result {
    if story.kind.says_closed and story.if_aired is some(it) {
      it.span == story.span
        and (story.kind is :closed or every stretch: Size {
          not story.span.has(stretch)
            or is_unconfirmed(memory, roads, feed.readings, it.last_seen, stretch)
        })
    }
  }

  statuses = in_driving_order(roads, find_statuses(roads, feed, memory, now))
  var found = List<Story>(), start = 0
  for end in 1..=statuses.size {
    invariant start < end and (end <= statuses.size or start == statuses.size)
    invariant every at in 0..start {
      any story in found { statuses[at].is_in(story) }
    }

    invariant every at in start..min(end, statuses.size) {
      statuses[at].kind == statuses[start].kind
        and statuses[at].last_seen == statuses[start].last_seen
    }

    if end < statuses.size and is_one_story(roads, statuses[end - 1], statuses[end]) { continue }
    story = story_of(statuses[start..end], now)
    found.push(story)
    start = end
  }

  // Each closed segment has a status, and each status is in a story.
  prove every segment in feed.closed {
    any story in found {
      story.kind is :closed and story.span.has(roads.stretch_at(segment))
    }
  }

  found
}

// Returns the stories that would have said "was closed", had they not expired.
pub fn find_dropped(roads: Roads, feed: Feed, recalled: Memory, now: Moment) -> List<Story> {
  claim every stretch in 0..roads.stretches() {
    if may_be_closed(recalled, roads, feed.readings, stretch) {
      may_be_closed(recalled.unexpired(now), roads, feed.readings, stretch)
        or any story in result { story.span.has(stretch) }
    }
  } by {
    live = recalled.unexpired(now)
    unfold may_be_closed(live, roads, feed.readings, stretch)
    prove every seen: Moment {
      if is_unconfirmed(recalled, roads, feed.readings, seen, stretch)
          and not has_expired(seen, now) {
        may_be_closed(live, roads, feed.readings, stretch)
      }
    }
  }

  if not all_closures(recalled).any(it => has_expired(it.last_seen, now)) { return [] }

  find_stories(roads, feed, recalled, now).filter(
    story => story.kind is :was_closed
      and story.if_aired is some(it)
      and has_expired(it.last_seen, now)
  )
}

pub spec fn is_said_closed(stories: [Story], stretch: Int) -> Bool {
  any story in stories { story.kind.says_closed and story.span.has(stretch) }
}

// Returns each stretch that an "is closed" or "was closed" story covers.
pub fn closed_stretches(about_closures: [Story]) -> Set<Size> {
  claim every stretch: Size {
    result.has(stretch) == is_said_closed(about_closures, stretch)
  }

  var closed = Set<Size>()
  for story in about_closures {
    if not story.kind.says_closed { continue }
    closed.extend(story.span.stretches())
  }

  closed
}

// Returns each stretch that's closed or may still be, or that listeners were told is, in order.
fn find_statuses(roads: Roads, feed: Feed, memory: Memory, now: Moment) -> List<Status> {
  claim every status in result { is_shown(status.kind, status.stretch, roads, feed, memory) }
  claim every status in result {
    not status.was_told() or has_stretch(memory.closures, status.stretch)
  }

  claim every status in result {
    status.kind is not :was_closed
      or is_unconfirmed(memory, roads, feed.readings, status.last_seen, status.stretch)
  }

  claim every segment in feed.closed {
    any status in result {
      status.kind is :closed and status.stretch == roads.stretch_at(segment)
    }
  }

  claim every stretch: Size {
    if has_stretch(memory.closures, stretch) {
      any status in result { status.was_told() and status.stretch == stretch }
    }
  }

  claim every stretch in 0..roads.stretches() {
    if may_be_closed(memory, roads, feed.readings, stretch) {
      any status in result { status.stretch == stretch and status.kind.says_closed }
    }
  }

  var statuses = recall(memory)
  spec recalled = statuses
  prove every stretch: Size { not memory.has_closure(stretch) or recalled.has(stretch) }

  for _, edit status in statuses {
    if is_moving(roads, feed.readings, status.last_seen, status.stretch) { status.kind = :reopened }
  }

  // A stretch that has moved since it was last seen closed has moved since each earlier time too.
  prove every stretch, status in statuses {
    status.kind is not :reopened or has_ended(memory, roads, feed.readings, stretch)
  }

  for at, segment in feed.closed {
    invariant are_shown(statuses, roads, feed, memory)
    invariant every stretch, _ in recalled { statuses.has(stretch) }
    invariant every done in feed.closed[..at] {
      statuses.get(roads.stretch_at(done)) is some(status) and status.kind is :closed
    }

    stretch = roads.stretch_of(segment)
    last_read = statuses.get(stretch)?.last_read
    statuses[stretch] = Status { stretch, kind: :closed, last_seen: now, last_read }
  }

  prove every stretch in 0..roads.stretches() {
    if may_be_closed(memory, roads, feed.readings, stretch) {
      statuses.get(stretch) is some(status) and status.kind.says_closed
    }
  }

  // A closure that ends before anyone has heard of it is dropped without a word.
  statuses.values()
    .filter(status => status.was_told() or status.kind.says_closed)
    .sorted_by(status => status.stretch)
}

// Returns each stretch that's remembered as closed. It can be both heard and unread, and an edit to
// the roads file can join two, so it goes by the one that was seen last, and the one read first.
fn recall(memory: Memory) -> Map<Size, Status> {
  claim are_recalled(result, memory)
  claim every before in memory.sightings() { has_each(result, before) }

  var statuses = Map<Size, Status>()
  all = all_closures(memory)
  for at, before in all {
    stretches = before.span.stretches()
    for count, stretch in stretches {
      invariant are_recalled(statuses, memory)
      invariant every it in stretches[..count] { has_status(statuses, before, it) }
      invariant every done in all[..at] { has_each(statuses, done) }

      first = Status { stretch, kind: :was_closed, last_seen: before.last_seen }
      edit status = statuses.get_or_insert(stretch, first)
      status.last_seen = max(status.last_seen, before.last_seen)
      if memory.closures.get(at) is some(heard) {
        last_read = heard.last_read else panic("a closure that was heard has been read out")
        status.last_read = min(last_read, status.last_read else last_read)
      }
    }
  }

  statuses
}

// Those that listeners have heard come first.
fn all_closures(memory: Memory) -> List<Sighting> {
  claim result == memory.sightings()

  memory.closures.map(it => it.sighting()) + memory.unread_closures
}

// Takes statuses in the file's order. Where a story leads into a ring's first row, this moves the
// rest of it to the end of the ring, unless it goes all the way round.
fn in_driving_order(roads: Roads, take statuses: List<Status>) -> List<Status> {
  claim every it in result { (old statuses).has(it) }
  claim every it in old statuses { result.has(it) }

  for last in 0..statuses.size {
    invariant is_permutation(statuses, old statuses)

    ring = roads.ring_of(statuses[last].stretch) else continue
    if statuses[last].stretch < ring.last { continue }
    first = statuses[..last].partition_point(it => it.stretch < ring.first)
    if not is_one_story(roads, statuses[last], statuses[first]) { continue }

    var end = first + 1
    while end <= last and is_one_story(roads, statuses[end - 1], statuses[end]) { end += 1 }
    statuses[first..=last].rotate_left(end - first)
  }

  statuses
}

fn is_one_story(roads: Roads, before: Status, after: Status) -> Bool {
  roads.leads_into(before.stretch, after.stretch)
    and after.kind == before.kind
    and after.last_seen == before.last_seen
}

fn story_of(run: [Status], now: Moment) -> Story {
  claim every status in run { status.kind != run[0].kind or status.is_in(result) }
  claim every stretch: Size {
    not result.span.has(stretch) or any it in run { it.stretch == stretch }
  }

  claim every kept in result.if_left_out {
    any it in run { it.was_told() and kept.span == Span.of(it.stretch) }
  }

  span = span_of(run)
  last_seen = run[0].last_seen
  Story {
    kind: run[0].kind,
    span,
    last_read: if run[0].kind.says_closed { longest_wait(run) } else { none },
    if_aired: if run[0].kind is :reopened {
      none
    } else {
      Told { span, last_seen, last_read: now }
    },
    if_left_out: run
      .filter(it => it.was_told())
      .map(it => Told { span: Span.of(it.stretch), last_seen, last_read: it.last_read }),
  }
}

fn span_of(run: [Status]) -> Span {
  claim every stretch: Size {
    result.has(stretch) == any it in run { it.stretch == stretch }
  }

  var span = Span.of(run[0].stretch)
  for at in 1..run.size { span = span.followed_by(run[at].stretch) }
  span
}

// A story goes by the stretch that would come first.
fn longest_wait(run: [Status]) -> Moment? {
  if run.all(it => it.was_told()) { run.filter_map(it => it.last_read).min() } else { none }
}

pub spec fn is_backed(story: Story, roads: Roads, feed: Feed, memory: Memory) -> Bool {
  every stretch: Size {
    not story.span.has(stretch) or is_shown(story.kind, stretch, roads, feed, memory)
  }
}

// What it takes to say this of a stretch.
spec fn is_shown(kind: Kind, stretch: Int, roads: Roads, feed: Feed, memory: Memory) -> Bool {
  opaque

  match kind {
    :closed => is_seen_closed(roads, feed.readings, stretch)
    :was_closed => memory.has_closure(stretch)
    :reopened =>
      has_stretch(memory.closures, stretch) and has_ended(memory, roads, feed.readings, stretch)
    else => false
  }
}

// The stretch will be remembered as closed, unless the story says that it has reopened and is
// aired.
spec fn is_kept(story: Story, stretch: Int) -> Bool {
  has_stretch(story.if_left_out, stretch)
    and (story.kind is :reopened or story.if_aired?.span == story.span)
}

spec fn Status.is_in(self, story: Story) -> Bool {
  story.kind == @kind
    and story.span.has(@stretch)
    and (@kind is :reopened or story.if_aired?.span == story.span)
    and (not @was_told() or is_kept(story, @stretch))
}

spec fn are_recalled(statuses: Map<Size, Status>, memory: Memory) -> Bool {
  every stretch, status in statuses {
    status.stretch == stretch
      and status.kind is :was_closed
      and was_seen_at(memory, status.last_seen, stretch)
      and status.was_told() == has_stretch(memory.closures, stretch)
  }
}

// The stretch has a status, which is no older than the closure.
spec fn has_status(statuses: Map<Size, Status>, before: Sighting, stretch: Size) -> Bool {
  statuses.get(stretch) is some(status) and before.last_seen <= status.last_seen
}

spec fn has_each(statuses: Map<Size, Status>, before: Sighting) -> Bool {
  every stretch: Size {
    not before.span.has(stretch) or has_status(statuses, before, stretch)
  }
}

spec fn are_shown(statuses: Map<Size, Status>, roads: Roads, feed: Feed, memory: Memory) -> Bool {
  every stretch, status in statuses {
    status.stretch == stretch
      and status.was_told() == has_stretch(memory.closures, stretch)
      and (status.kind is not :was_closed
        or is_unconfirmed(memory, roads, feed.readings, status.last_seen, stretch))
      and if status.kind is :reopened {
        has_ended(memory, roads, feed.readings, stretch)
      } else {
        is_shown(status.kind, stretch, roads, feed, memory)
      }
  }
}

// The stretch is remembered as closed at `seen`, and hasn't shown traffic since.
spec fn is_unconfirmed(
  memory: Memory,
  roads: Roads,
  readings: Readings,
  seen: Moment,
  stretch: Int,
) -> Bool {
  opaque

  was_seen_at(memory, seen, stretch) and not is_seen_moving(roads, readings, seen, stretch)
}

spec fn was_seen_at(memory: Memory, seen: Moment, stretch: Int) -> Bool {
  any before in memory.sightings() { before.span.has(stretch) and before.last_seen == seen }
}

spec fn is_seen_closed(roads: Roads, readings: Readings, stretch: Int) -> Bool {
  any segment, entry in readings.entries {
    speeds.is_closed(entry) and roads.stretch_at(segment) == stretch
  }
}

// The stretch has segments, and each has a reading of moving traffic, from `seen` or later.
spec fn is_seen_moving(roads: Roads, readings: Readings, seen: Moment, stretch: Int) -> Bool {
  (any segment in 0..roads.segments() { roads.stretch_at(segment) == stretch })
    and every segment in 0..roads.segments() {
      if roads.stretch_at(segment) == stretch { readings.at_since(segment, seen).is_moving() }
    }
}

fn is_moving(roads: Roads, readings: Readings, seen: Moment, stretch: Size) -> Bool {
  claim result == is_seen_moving(roads, readings, seen, stretch)

  (start, end) = roads.bounds_of(Span.of(stretch))
  for segment in start..end {
    if not readings.get_since(segment, seen).is_moving() { return false }
  }

  true
}
