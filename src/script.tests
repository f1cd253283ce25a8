import ./fixtures { parse_roads }
import ./spans { Span }
import ./stories { Kind }

fn three_roads() -> Roads {
  parse_roads("""
    segment,road,from,to,metres,usual
    1,A1,Ash,Birch,400,90
    2,the long and winding road,here,your door,400,90
    3, école\u{a0}Road,Elm\u{2003} Row , Fir ,400,90
    """)
}

fn story(kind: Kind, stretch: Size, seconds: Int = 0) -> Story {
  Story { kind, span: Span.of(stretch), seconds }
}

test "closures come first, and then the longest delays" {
  told = [story(:new, 0, 149), story(:new, 1, 150), story(:closed, 2)]
  expect write(three_roads(), told, 90).text == """
    École Road is closed between Elm Row and Fir.
    New delays of 3 minutes on the long and winding road between here and your door.
    New delays of 2 minutes on A1 between Ash and Birch.

    """
}

test "a story that's too long makes way for a shorter one, unless it's a closure" {
  short = story(:new, 0, 120)
  expect write(three_roads(), [story(:new, 1, 900), short], 11).aired == [short]
  expect write(three_roads(), [short], 10).text == ""
  expect write(three_roads(), [story(:closed, 1), short], 11).text == ""
}

test "the shortest story fits in exactly its words" {
  expect write(three_roads(), [story(:closed, 0)], 7).aired.size == 1
}

test "a quiet script only reassures if most segments have a reading" {
  expect write_quiet(6, 10, 90).text == "No unusual delays have been reported.\n"
  expect write_quiet(5, 10, 90).text == "Traffic information is limited just now.\n"
  expect write_quiet(10, 10, 5).text == ""
}

type Stretch = Int where 0 <= it < 3

test "the script fits, with closures first, and wastes no room" (
  parts: List<(Kind, Stretch, u16)>,
  limit: u8,
) {
  roads = three_roads()
  told = parts.map(((kind, stretch, seconds)) => story(kind, stretch, seconds))
  script = write(roads, told, limit)
  words = script.text.words().count()
  expect words <= limit
  expect script.text == script.aired.map(it => as_line(sentence(roads, it))).join("")
  expect script.aired.map(it => it.kind.rank).is_sorted()

  closures_left =
    told.count(it => it.kind.says_closed) - script.aired.count(it => it.kind.says_closed)
  if closures_left > 0 { expect script.aired.all(it => it.kind.says_closed) }
  for left in told.filter(it => not script.aired.has(it)) {
    if left.kind.says_closed or closures_left == 0 {
      expect words + as_line(sentence(roads, left)).words().count() > limit
    }
  }
}

test "a major story that's too long makes way for a shorter one of any kind" {
  (long, short) = (Story { ..story(:cleared, 1), is_major: true }, story(:new, 0, 120))
  expect write(three_roads(), [short, long], 14).aired == [long]
  expect write(three_roads(), [short, long], 13).aired == [short]
}

test "lesser stories only get the room that no major one can use" (
  parts: List<(Kind, Stretch, u16, Bool)>,
  limit: u8,
) {
  roads = three_roads()
  told = parts.map(((kind, stretch, seconds, is_big)) => {
    Story { ..story(kind, stretch, seconds), is_major: is_big and not kind.says_closed }
  })

  aired = write(roads, told, limit).aired
  expect aired.map(it => (not it.kind.says_closed, not it.is_major, it.kind.rank)).is_sorted()

  greater = aired.filter(it => it.kind.says_closed or it.is_major)
  room = Int(limit) - greater.sum(it => line_of(roads, it).words().count())
  for left in told.filter(it => it.is_major and not aired.has(it)) {
    expect aired == greater or line_of(roads, left).words().count() > room
  }
}

test "the sign-off gives way to closures, and other stories give way to it" {
  told = [Story { ..story(:new, 0, 120), is_major: true }, story(:closed, 0)]
  closed = "A1 is closed between Ash and Birch.\n"
  jam = "New delays of 2 minutes on A1 between Ash and Birch.\n"
  expect write(three_roads(), told, 20, "Drive safely").text == "{closed}{jam}Drive safely\n"
  expect write(three_roads(), told, each(9..20), "Drive safely").text == "{closed}Drive safely\n"
  expect write(three_roads(), told, each(7, 8), "Drive safely").text == closed
  expect write(three_roads(), told, each(0..7), "Drive safely").text == ""
}

test "a sign-off that doesn't fit takes no room" {
  told = [story(:new, 0, 120)]
  expect write(three_roads(), told, 11, "a b c d e f g h i j k l").aired == told
  expect write_quiet(1, 1, 6, "a b c d e f g").text == all_quiet
}

test "a quiet script keeps to the word limit with its sign-off" {
  expect write_quiet(1, 1, 8, "Drive safely").text == "{all_quiet}Drive safely\n"
  expect write_quiet(1, 1, each(2..8), "Drive safely").text == "Drive safely\n"
  expect write_quiet(1, 1, 1, "Drive safely").text == ""
}
