// What there is to say in a bulletin, and what listeners will know once it's been read.
import ./spans { Span }

// Trouble that hasn't been seen for this long is dropped. Otherwise one dead sensor would keep it
// in the script for ever.
const memory_span = 2h

// To ease, a jam has to fall by this many seconds, and by a quarter.
const eased_seconds = 300

pub fn has_fallen(last_figure: Int, seconds: Int) -> Bool {
  fall = last_figure - seconds
  fall >= eased_seconds and 4 * fall >= last_figure
}

// To the nearest minute.
pub fn in_minutes(seconds: Int) -> Int { (seconds + 30) / 60 }

// A script goes by closures' turns, then by which stories are major, and only then by `rank`, from
// the lowest. The stories that say a road is or was closed are the ones that have to come first.
pub table Kind | rank: Int | says_closed: Bool {
  closed       | 0         | true
  was_closed   | 1         | true  // It's no longer reported, but the readings don't show traffic there.
  new          | 2         | false
  worse        | 2         | false
  reopened     | 3         | false
  cleared      | 4         | false
  eased        | 4         | false
  eased_away   | 4         | false  // It's no longer found and has eased, but isn't back to normal.
  continuing   | 5         | false
  unconfirmed  | 6         | false  // It's no longer found, but the readings don't show that it's gone.
}

// The other kinds are about jams.
pub spec fn Kind.is_about_closure(self) -> Bool { self is :closed | :was_closed | :reopened }

// Trouble that listeners have heard about.
pub data Told {
  span: Span,
  seconds: Int = 0,  // a jam's last figure
  last_seen: Moment,
  last_read: Moment? = none,  // when it was last read out as a closure, which a jam never is
}

// Where a closure was last seen, and when. Listeners may not have heard of it.
pub data Sighting { span: Span, last_seen: Moment }

pub fn Told.sighting(self) -> Sighting { Sighting { span: @span, last_seen: @last_seen } }

// Trouble from the future expires too, or a single run with a wrong clock would leave it there for
// years.
pub fn has_expired(last_seen: Moment, now: Moment) -> Bool {
  not (now - memory_span <= last_seen <= now + memory_span)
}

pub data Story {
  kind: Kind,
  span: Span,
  seconds: Int = 0,      // the delay that's found now
  last_figure: Int = 0,  // the delay that listeners were last given as news
  is_major: Bool = false,
  last_read: Moment? = none,     // a closure's turn, unless some of it has never been read out
  if_aired: Told? = none,        // what to remember for the next bulletin
  if_left_out: List<Told> = [],  // what listeners had already heard of this trouble
}

pub data Memory {
  jams: List<Told> = [],
  closures: List<Told> = [],
  unread_closures: List<Sighting> = [],  // those that the last bulletin had no room for
}

pub fn Memory.unexpired(self, now: Moment) -> Memory {
  Memory {
    jams: @jams.filter(it => not has_expired(it.last_seen, now)),
    closures: @closures.filter(it => not has_expired(it.last_seen, now)),
    unread_closures: @unread_closures.filter(it => not has_expired(it.last_seen, now)),
  }
}

// Keeps expired closures that the reporter couldn't be told of, for the next run to drop.
pub fn Memory.with_unnoted(self, dropped: [Story]) -> Memory {
  unnoted = dropped.filter_map(story => story.if_aired.map(it => it.sighting()))
  Memory { ..self, unread_closures: @unread_closures + unnoted }
}

pub spec fn Memory.has_closure(self, stretch: Int) -> Bool {
  has_stretch(@closures, stretch) or any it in @unread_closures { it.span.has(stretch) }
}

// Every closure, heard or not.
pub spec fn Memory.sightings(self) -> List<Sighting> {
  @closures.map(it => Sighting { span: it.span, last_seen: it.last_seen }) + @unread_closures
}

pub spec fn has_stretch(trouble: [Told], stretch: Int) -> Bool {
  any it in trouble { it.span.has(stretch) }
}

// If the story is left out, listeners aren't taken to know of any more places than they did.
pub spec fn Story.adds_nothing_unheard(self, told: [Told]) -> Bool {
  every kept in @if_left_out {
    every stretch: Size { not kept.span.has(stretch) or has_stretch(told, stretch) }
  }
}

// A story only counts as told if it's aired.
pub spec fn is_kept_of(memory: Memory, stories: [Story], aired: [Story]) -> Bool {
  memory.jams == kept_of(stories, aired, false)
    and memory.closures == kept_of(stories, aired, true)
    and memory.unread_closures
      == stories
        .filter(story => story.kind is :closed | :was_closed and not aired.has(story))
        .filter_map(story => story.if_aired.map(it => it.sighting()))
}

spec fn kept_of(stories: [Story], aired: [Story], of_closures: Bool) -> List<Told> {
  stories
    .filter(story => story.kind.is_about_closure() == of_closures)
    .flat_map(story => if aired.has(story) { story.kept_if_aired() } else { story.if_left_out })
}

spec fn Story.kept_if_aired(self) -> List<Told> {
  if @if_aired is some(it) { [it] } else { [] }
}

pub fn remember(stories: [Story], aired: [Story]) -> Memory {
  claim is_kept_of(result, stories, aired)
  claim every story in stories {
    if story.kind.says_closed and story.if_aired is some(it) {
      result.closures.has(it) or result.unread_closures.has(it.sighting())
    }
  }

  was_aired = Set.of(aired)
  var memory = Memory {}
  for at, story in stories {
    invariant is_kept_of(memory, stories[..at], aired)

    is_jam = not (story.kind.says_closed or story.kind is :reopened)
    edit kept = if is_jam { memory.jams } else { memory.closures }
    if was_aired.has(story) {
      if story.if_aired is some(told) { kept.push(told) }
    } else {
      kept.extend(story.if_left_out)
      if story.kind.says_closed and story.if_aired is some(it) {
        memory.unread_closures.push(it.sighting())
      }
    }
  }

  memory
}
