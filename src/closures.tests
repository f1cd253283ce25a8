import ./fixtures { eight_o_clock, sketch }

// Takes a picture for each bulletin, and returns each one's kinds of story and their stretches.
// Nothing is aired after a picture that starts with a minus.
fn bulletins(pictures: Str) -> Text {
  var told = Memory {}, said = List<Text>()
  for picture in pictures.split('|') {
    segments = sketch(picture.trim_prefix("-"))
    (roads, feed) = fixtures.parse_both(segments)
    found = find_stories(roads, feed, told, eight_o_clock())
    told = stories.remember(found, if picture.starts_with("-") { [] } else { found })
    said.push(found.map(it => "{it.kind} {it.span.first}-{it.span.last}").join(", "))
  }

  said.join("|")
}

test "a closure is repeated until traffic moves, however slowly" {
  expect bulletins("XX|X.|S.|..") == "closed 0-0|closed 0-0|reopened 0-0|"
}

test "missing readings don't reopen a road" {
  expect bulletins("X.|??|?.|.?|..")
    == "closed 0-0|was_closed 0-0|was_closed 0-0|was_closed 0-0|reopened 0-0"
}

test "each part of a closure has its own story" {
  expect bulletins("X X X X|X . . ?") == "closed 0-3|closed 0-0, reopened 1-2, was_closed 3-3"
  expect bulletins("X/X . X") == "closed 0-0, closed 1-1, closed 3-3"
}

test "a closure runs on past a ring's first row, and comes where it starts" {
  expect bulletins("X X . X . X@/X") == "closed 3-3, closed 5-1, closed 6-6"
  expect bulletins("X . X@|? . ?@|. . .@") == "closed 2-0|was_closed 2-0|reopened 2-0"
  expect bulletins("X . X@|X . .@") == "closed 2-0|closed 0-0, reopened 2-2"
  expect bulletins("-X . X@|? . ?@") == "closed 2-0|was_closed 2-0"
  expect bulletins("X . X@/X . X@") == "closed 2-0, closed 5-3"
}

test "only one that goes all the way round is cut there" {
  expect bulletins("X X X@|X . X@") == "closed 0-2|reopened 1-1, closed 2-0"
  expect bulletins("X@") == "closed 0-0"
}

test "a closure that had no room is kept through an outage, but doesn't reopen unheard" {
  expect bulletins("-X|-?|?|.") == "closed 0-0|was_closed 0-0|was_closed 0-0|reopened 0-0"
  expect bulletins("-X|-?|.") == "closed 0-0|was_closed 0-0|"
  expect bulletins("-X X|. ?|. .") == "closed 0-1|was_closed 1-1|reopened 1-1"
}

test "only a closure that listeners heard of reopens" {
  expect bulletins("-X|.") == "closed 0-0|"
  expect bulletins("X|-X|-.|.") == "closed 0-0|closed 0-0|reopened 0-0|reopened 0-0"
}
