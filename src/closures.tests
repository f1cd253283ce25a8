import ./mornings { closure_news }

test "a closure is repeated until traffic moves, however slowly" {
  expect closure_news("XX|X.|S.|..") == "closed 0-0|closed 0-0|reopened 0-0|"
}

test "missing readings don't reopen a road" {
  expect closure_news("X.|??|?.|.?|..")
    == "closed 0-0|was_closed 0-0|was_closed 0-0|was_closed 0-0|reopened 0-0"
}

test "each part of a closure has its own story" {
  expect closure_news("X X X X|X . . ?") == "closed 0-3|closed 0-0, reopened 1-2, was_closed 3-3"
  expect closure_news("X/X . X") == "closed 0-0, closed 1-1, closed 3-3"
}

test "a closure runs on past a ring's first row, and comes where it starts" {
  expect closure_news("X X . X . X@/X") == "closed 3-3, closed 5-1, closed 6-6"
  expect closure_news("X . X@|? . ?@|. . .@") == "closed 2-0|was_closed 2-0|reopened 2-0"
  expect closure_news("X . X@|X . .@") == "closed 2-0|closed 0-0, reopened 2-2"
  expect closure_news("-X . X@|? . ?@") == "closed 2-0|was_closed 2-0"
  expect closure_news("X . X@/X . X@") == "closed 2-0, closed 5-3"
}

test "only one that goes all the way round is cut there" {
  expect closure_news("X X X@|X . X@") == "closed 0-2|reopened 1-1, closed 2-0"
  expect closure_news("X@") == "closed 0-0"
}

test "a closure that had no room is kept through an outage, but doesn't reopen unheard" {
  expect closure_news("-X|-?|?|.") == "closed 0-0|was_closed 0-0|was_closed 0-0|reopened 0-0"
  expect closure_news("-X|-?|.") == "closed 0-0|was_closed 0-0|"
  expect closure_news("-X X|. ?|. .") == "closed 0-1|was_closed 1-1|reopened 1-1"
}

test "only a closure that listeners heard of reopens" {
  expect closure_news("-X|.") == "closed 0-0|"
  expect closure_news("X|-X|-.|.") == "closed 0-0|closed 0-0|reopened 0-0|reopened 0-0"
}
