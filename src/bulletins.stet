// Makes a bulletin from the state of the roads and what listeners know. The claims on `compose` are
// the program's main promises.
import ./closures
import ./feed { Feed }
import ./news { MajorMinutes }
import ./queues { Queue }
import ./roads { Roads }
import ./script { Script }
import ./sign_off { SignOff }
import ./stories { Memory, Story }

// The state of the roads at the bulletin's time.
pub type Survey {
  pub readonly now: Moment,
  pub readonly roads: Roads,
  pub readonly feed: Feed,
  pub readonly jams: List<Queue>,
}
  // The jams are exactly the plain version's.
  claim every jam in @jams { jam.is_right(@roads, @feed.readings) }
  claim queues.has_all(@jams, @roads, @feed.readings)

pub fn Survey.of(take roads: Roads, take feed: Feed, now: Moment) -> Survey {
  jams = queues.find_jams(roads, feed.readings)
  Survey { now, roads, feed, jams }
}

// `found` has every story, whether or not the script has room for it.
pub data Bulletin { found: List<Story>, script: Script }

pub fn compose(
  survey: Survey,
  memory: Memory,
  word_limit: Size,
  major: MajorMinutes?,
  given_sign_off: SignOff? = none,
) -> Bulletin {
  // Which stories there are.

  // Every closed segment is in a story that says so, and a closure is offered until it's seen to
  // end.
  claim closures.has_every_closure(result.found, survey.roads, survey.feed.readings)
  claim closures.are_offered(result.found, memory, survey.roads, survey.feed.readings)

  // Every jam has a story, and no second of its delay is lost or counted twice.
  claim every jam in survey.jams {
    any story in result.found { news.tells_of(story, jam) }
  }

  claim news.adds_up(result.found, survey.jams)

  // A story is major exactly when its figures and --major make it so.
  claim every story in result.found { story.is_major == news.is_big_news(story, major) }

  // What they may say.

  // Every story is backed by the readings, so missing data alone neither makes trouble nor ends it.
  // A jam's story is still news next time if it's left out.
  claim every story in result.found {
    closures.is_backed(story, survey.roads, survey.feed, memory)
      or (news.is_backed(story, survey.roads, survey.feed.readings, survey.jams)
        and news.stays_news(story))
  }

  // Missing data alone eases no jam. And a bulletin doesn't contradict itself: no jam eases or
  // clears where another of its stories says "is closed" or "was closed".
  claim last closures.closed_stretches returned closed
    and (every stretch: Size {
      closed.has(stretch) == closures.is_said_closed(result.found, stretch)
    })
    and every story in result.found {
      news.may_say_eased(story, survey.roads, survey.feed.readings, memory.jams, closed)
        and news.clears_nothing_closed(story, closed)
    }

  // No driver is sent into a closure by "back to normal" or "has reopened". This overlaps the claim
  // above on purpose. That one goes by the other stories, and this by the readings and the memory,
  // so it doesn't rely on those stories being right.
  claim every story in result.found {
    closures.is_true_to_closures(story, memory, survey.roads, survey.feed.readings)
  }

  // What's kept for the next bulletin.

  // A story that's left out adds no place to those that listeners know of.
  claim every story in result.found {
    story.adds_nothing_unheard(
      if story.kind.is_about_closure() { memory.closures } else { memory.jams }
    )
  }

  // No place that they know of is forgotten until it's seen to be clear, and its story is aired.
  claim closures.forgets_nothing(result.found, memory.closures)
  claim news.forgets_nothing(result.found, memory.jams, survey.roads, survey.feed.readings)

  // What's read out.

  // The script keeps to the word limit.
  claim script.word_count(result.script.text) <= word_limit

  // It's the chosen stories' lines, and wastes no room. Closures come first and take turns, and
  // major stories come next.
  claim if not result.found.is_empty() {
    result.script.reads_out(survey.roads)
      and script.puts_closures_first(result.script.aired, result.found)
      and result.script.fills_the_slot(survey.roads, result.found, word_limit)
      and result.script.takes_turns(survey.roads, result.found)
      and result.script.puts_major_first(survey.roads, result.found)
  }

  // Nothing else is read out while a closed segment goes unmentioned.
  claim if result.script.aired.any(story => not story.kind.says_closed) {
    closures.has_every_closure(result.script.aired, survey.roads, survey.feed.readings)
  }

  // The whole sign-off comes last, unless it has to give way to closures.
  claim result.script.signs_off(result.found, word_limit, given_sign_off)

  // The roads are only called quiet if over half of the segments are known.
  claim if result.found.is_empty()
      and result.script.text.bytes == script.all_quiet.bytes + result.script.ending.bytes {
    2 * survey.feed.known > survey.roads.segments()
  }

  about_closures = closures.find_stories(survey.roads, survey.feed, memory, survey.now)
  prove every story in about_closures { story.kind.is_about_closure() }
  prove every story in about_closures {
    closures.is_true_to_closures(story, memory, survey.roads, survey.feed.readings)
  } by {
    closures.reopened_roads_are_open(story, memory, survey.roads, survey.feed)
  }

  closed = closures.closed_stretches(about_closures)
  found = about_closures + news.find_stories(
    survey.roads, survey.feed.readings, survey.jams, memory.jams, closed, major, survey.now,
  )
  written = if found.is_empty() {
    script.write_quiet(survey.feed.known, survey.roads.size(), word_limit, given_sign_off)
  } else {
    script.write(survey.roads, found, word_limit, given_sign_off)
  }

  Bulletin { found, script: written }
}
