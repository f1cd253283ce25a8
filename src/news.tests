import ./mornings { jam_news }

test "a jam is new, gets worse and clears, once each" {
  expect jam_news("ss..|ssss|ssss|....|....") == "new 0-0|worse 0-0|continuing 0-0|cleared 0-0|"
}

test "it has to grow by two minutes and a quarter, but may take its time" {
  expect jam_news("ss..|sss.|ssss") == "new 0-0|continuing 0-0|worse 0-0"
  expect jam_news("SS...|SSss.|SSsss") == "new 0-0|continuing 0-0|worse 0-0"
}

test "an outage neither clears a jam nor makes it news again" {
  expect jam_news("SS|??|SS") == "new 0-0|unconfirmed 0-0|continuing 0-0"
  expect jam_news("SS|S?|SS") == "new 0-0|continuing 0-0|continuing 0-0"
  expect jam_news("SS|.?|..") == "new 0-0|unconfirmed 0-0|cleared 0-0"
  expect jam_news("S SS S|S ?? S|S SS S") == "new 0-2|continuing 0-2|continuing 0-2"
  expect jam_news("S S|S ?|. ?") == "new 0-1|continuing 0-0|unconfirmed 0-1"
}

test "jams that creep or merge are the same jams" {
  expect jam_news("S S .|. S S|. . .") == "new 0-1|continuing 1-2|cleared 1-2"
  expect jam_news("S .. S|S s. S") == "new 0-0, new 2-2|continuing 0-2"
}
