import ./mornings { closure_news }

test "a closure is repeated until traffic moves, however slowly" {
  expect closure_news("XX|X.|S.|..") == "closed 0-0|closed 0-0|reopened 0-0|"
}

test "missing readings don't reopen a road" {
  expect closure_news("X.|??|?.|.?|..")
    == "closed 0-0|was_closed 0-0|was_closed 0-0|was_closed 0-0|reopened 0-0"
}

test "each part of a closure has its own story" {
  expect closure_news("X X X X|X . . ?") == "closed 0-3|closed 0-0, reopened 1-2, was_closed 3-3"
  expect closure_news("X/X . X") == "closed 0-0, closed 1-1, closed 3-3"
}
