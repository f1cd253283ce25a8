// Chooses each jam's story, by comparing it with those that listeners have been told about.
import parallel
import ./all_clear { is_seen_clear, is_seen_flowing }
import ./easing
import ./incidents { Baseline, Found, Incident, is_span_of }
import ./queues { Queue }
import ./roads { Roads }
import ./spans { Span }
import ./speeds { Readings }
import ./stories { Kind, Story, Told, has_fallen, in_minutes }

// A jam is worse once it has grown by this many seconds, and by a quarter.
const worse_seconds = 120

pub type MajorMinutes = Int where 1 <= it <= 999

// `closed` has the stretches that are said to be closed, or to have been at last report.
pub fn find_stories(
  roads: Roads,
  readings: Readings,
  jams: [Queue],
  told: [Told],
  closed: Set<Size>,
  major: MajorMinutes?,
  now: Moment,
) -> List<Story> {
  claim every story in result {
    is_backed(story, roads, readings, jams)
      and stays_news(story)
      and story.adds_nothing_unheard(told)
  }

  claim every jam in jams {
    any story in result { tells_of(story, jam) }
  }

  claim every story in result { story.is_major == is_big_news(story, major) }
  claim every story in result { may_say_eased(story, roads, readings, told, closed) }
  claim every story in result { clears_nothing_closed(story, closed) }
  claim adds_up(result, jams)
  claim forgets_nothing(result, told, roads, readings)

  found = parallel.map(incidents.find(jams, told), incident => {
    story = story_of(roads, readings, closed, incident, now)
    marked = Story { ..story, is_major: is_major(story, major) }

    // The incident's earlier jams are among those that were told.
    prove may_say_eased(marked, roads, readings, incident.told, closed)
    prove every it in incident.told { told.has(it) }
    prove may_say_eased(marked, roads, readings, told, closed)
    marked
  })

  found
}

fn is_major(story: Story, major: MajorMinutes?) -> Bool {
  least = major else return false
  story.kind is not :unconfirmed and in_minutes(max(story.seconds, story.last_figure)) >= least
}

pub spec fn is_big_news(story: Story, major: MajorMinutes?) -> Bool {
  story.kind is :new | :worse | :continuing | :eased | :eased_away | :cleared
    and major is some(minutes)
    and (story.seconds >= 60 * minutes - 30 or story.last_figure >= 60 * minutes - 30)
}

pub spec fn is_about_jam(story: Story) -> Bool {
  story.kind is :new | :worse | :eased | :continuing
}

pub spec fn tells_of(story: Story, jam: Queue) -> Bool {
  is_about_jam(story) and story.span.covers(jam.span)
}

// No second of a jam's delay is lost or counted twice, on its way into the stories.
pub spec fn adds_up(stories: [Story], jams: [Queue]) -> Bool {
  stories.sum(story => if is_about_jam(story) { story.seconds } else { 0 })
    == jams.sum(jam => jam.seconds)
}

// Delays are only reported from one jam to another, and an all-clear needs readings that show it.
pub spec fn is_backed(story: Story, roads: Roads, readings: Readings, jams: [Queue]) -> Bool {
  match story.kind {
    :new | :worse | :eased | :continuing => is_span_of(story.span, jams)
    :cleared => any before in story.if_left_out {
      is_seen_clear(roads, readings, before.last_seen, story.span)
    }
    :eased_away | :unconfirmed => story.if_aired?.span == story.span
    else => false
  }
}

pub spec fn clears_nothing_closed(story: Story, closed: Set<Size>) -> Bool {
  story.kind is not :cleared or every it in closed { not story.span.has(it) }
}

// A story only says "eased" if the whole of its jam is seen to ease, and none of that is closed.
pub spec fn may_say_eased(
  story: Story,
  roads: Roads,
  readings: Readings,
  told: [Told],
  closed: Set<Size>,
) -> Bool {
  story.kind is not :eased | :eased_away or any whole: Baseline {
    is_whole_of(whole, story, told)
      and easing.is_seen_to_ease(roads, readings, whole)
      and every it in closed { not whole.span.has(it) }
  }
}

// It has the story's places and last figure, and takes in each earlier jam that the story follows.
spec fn is_whole_of(whole: Baseline, story: Story, told: [Told]) -> Bool {
  whole.span.covers(story.span)
    and whole.last_figure == story.last_figure
    and every left in story.if_left_out {
      whole.span.covers(left.span) and any before in told {
        before.span == left.span and before.last_seen <= whole.last_seen
      }
    }
}

// What's remembered of a story that's left out. A new jam leaves no trace, and any other keeps its
// last figure, which a worse one is still worse than.
pub spec fn stays_news(story: Story) -> Bool {
  kept = story.if_left_out.sum(it => it.seconds)
  if kept != story.last_figure { return false }
  if story.if_left_out.is_empty() { return story.kind is :new }
  growth = story.seconds - kept
  story.kind is not :new
    and (story.kind is :worse) == (is_about_jam(story) and growth >= 120 and 4 * growth >= kept)
}

// No part of a jam that listeners know of is forgotten until it has shown normal traffic since the
// jam was last seen, and its story is aired.
pub spec fn forgets_nothing(
  stories: [Story],
  told: [Told],
  roads: Roads,
  readings: Readings,
) -> Bool {
  every before in told {
    any story in stories { keeps(story, before, roads, readings) }
  }
}

spec fn keeps(story: Story, before: Told, roads: Roads, readings: Readings) -> Bool {
  not story.kind.is_about_closure()
    and (any left in story.if_left_out { left.span == before.span })
    and (story.kind is not :cleared or is_seen_clear(roads, readings, before.last_seen, story.span))
    and every stretch: Size {
      not before.span.has(stretch)
        or (story.if_aired is some(aired) and aired.span.has(stretch))
        or is_seen_flowing(roads, readings, before.last_seen, Span.of(stretch))
    }
}

fn story_of(
  roads: Roads,
  readings: Readings,
  closed: Set<Size>,
  incident: Incident,
  now: Moment,
) -> Story {
  proved require incident.is_covered()
  claim stays_news(result)
  claim may_say_eased(result, roads, readings, incident.told, closed)
  claim clears_nothing_closed(result, closed)
  claim every before in incident.told { keeps(result, before, roads, readings) }
  claim every left in result.if_left_out {
    any before in incident.told { left.span == before.span }
  }

  claim match incident.current {
    some(current) =>
      is_about_jam(result) and (result.span, result.seconds) == (current.span, current.seconds)
    none => is_backed(result, roads, readings, []) and not is_about_jam(result)
  }

  match (incident.baseline(), incident.current) {
    (none, some(current)) => new_story(current, now)
    (some(before), some(current)) => {
      affected = all_clear.still_affected(roads, readings, incident, current.span)
      unchanged = incident.told.map(it => Told { ..it, last_seen: now })
      kind = trend_of(roads, readings, closed, before, current)
      Story { ..follow_up(kind, before, current, affected, now), if_left_out: unchanged }
    }
    (some(before), none) => {
      prove every it in incident.told {
        not is_seen_clear(roads, readings, before.last_seen, before.span)
          or is_seen_clear(roads, readings, it.last_seen, before.span)
      } by {
        queues.later_is_no_surer(roads, readings, it.last_seen, before.last_seen, before.span)
      }

      Story { ..last_story(roads, readings, closed, before), if_left_out: incident.told }
    }
    (none, none) => panic("an incident has a jam")
  }
}

fn new_story(current: Found, now: Moment) -> Story {
  Found { span, seconds } = current
  Story { kind: :new, span, seconds, if_aired: Told { span, seconds, last_seen: now } }
}

// The kind of story for a jam that's still found.
fn trend_of(
  roads: Roads,
  readings: Readings,
  closed: Set<Size>,
  before: Baseline,
  current: Found,
) -> Kind {
  growth = current.seconds - before.last_figure
  if growth >= worse_seconds and 4 * growth >= before.last_figure { return :worse }

  // The worst case is never below the delay that's found, so few jams need theirs worked out.
  if not has_fallen(before.last_figure, current.seconds) { return :continuing }
  if easing.has_eased(roads, readings, closed, before) { :eased } else { :continuing }
}

// The remembered delay changes only when it's said to have grown or eased. So slow growth adds up,
// and a delay that dips while readings are missing isn't "worse" when they return.
fn follow_up(kind: Kind, before: Baseline, current: Found, affected: Span, now: Moment) -> Story {
  Story {
    kind,
    span: current.span,
    seconds: current.seconds,
    last_figure: before.last_figure,
    if_aired: Told {
      span: affected,
      seconds: if kind is :continuing { before.last_figure } else { current.seconds },
      last_seen: now,
    },
  }
}

// The story of a jam that's no longer found.
fn last_story(roads: Roads, readings: Readings, closed: Set<Size>, before: Baseline) -> Story {
  claim result.kind is :cleared | :eased_away | :unconfirmed and result.span == before.span
  claim if result.kind is :cleared {
    is_seen_clear(roads, readings, before.last_seen, before.span)
  }

  Baseline { span, last_figure, last_seen } = before
  if all_clear.has_cleared(roads, readings, closed, before) {
    Story { kind: :cleared, span, last_figure }
  } else if easing.has_eased(roads, readings, closed, before) {
    Story { kind: :eased_away, span, last_figure, if_aired: Told { span, seconds: 0, last_seen } }
  } else {
    unchanged = Told { span, seconds: last_figure, last_seen }
    Story { kind: :unconfirmed, span, last_figure, if_aired: unchanged }
  }
}
