import ./fixtures { parse_feed }

fn two_segments() -> IdIndex {
  IdIndex.of([7, 3]) catch _ { panic("they differ") }
}

fn feed_of(lines: Str) -> Feed {
  parse_feed("segment,kmh,vehicles,time\n{lines}", two_segments())
}

fn reading_of(cells: Str) -> Reading { feed_of("3,{cells}").readings.get(1) }

test reading_of {
  "40,4,2027-01-08T07:58:00Z"      => Reading { kmh: 40, vehicles: 4, age: 120, extra_ms: 0 }
  "40,9,2027-01-08T07:58:00Z"      => Reading { kmh: 40, vehicles: 5, age: 120, extra_ms: 0 }
  "40,9,2027-01-08T08:58:00+01:00" => Reading { kmh: 40, vehicles: 5, age: 120, extra_ms: 0 }
  "40,9,2027-01-08T07:45:01Z"      => Reading { kmh: 40, vehicles: 5, age: 899, extra_ms: 0 }
  "40,9,2027-01-08T08:01:00Z"      => Reading { kmh: 40, vehicles: 5, age: -60, extra_ms: 0 }
  "40,9,2027-01-08T07:59:58.25Z"   => Reading { kmh: 40, vehicles: 5, age: 1, extra_ms: 750 }
  "40,9,2027-01-08T07:59:59.0001Z" => Reading { kmh: 40, vehicles: 5, age: 0, extra_ms: 1000 }
  "40,9,2027-01-08T08:00:00.25Z"   => Reading { kmh: 40, vehicles: 5, age: -1, extra_ms: 750 }
}

test "a blank, unsupported, stale or future row is a gap" {
  found = feed_of(
    each(
      "",
      "3,,,2027-01-08T08:00:00Z",
      "3,,9,2027-01-08T08:00:00Z",
      "3,0,,2027-01-08T08:00:00Z",
      "3,0,0,2027-01-08T08:00:00Z",
      "3,0,9,2027-01-08T07:45:00Z",
      "3,0,9,0001-01-01T00:00:00Z",
      "3,0,9,2027-01-08T08:01:01Z",
      "3,0,9,9999-12-31T23:59:59Z",
      "3,closed,,2027-01-08T07:45:00Z",
    )
  )
  expect found.readings.get(1) == Reading {} and found.closed.is_empty() and found.known == 0
}

test "a closure needs no vehicles, and rows for other roads are counted" {
  found = feed_of("3,closed,,2027-01-08T07:50:00Z\n99,50,5,2027-01-08T08:00:00Z")
  expect found.closed == [1] and found.known == 1 and found.ignored == 1
}

test "an empty file has no readings" { expect parse_feed("", two_segments()).known == 0 }

test "a row that's cut off is refused, and not read as a lower speed" {
  row = "3,95,12,2027-01-08T08:00:00+01:00"
  expect feed_of(row.first_bytes(each(1..row.size))) fails rows.BadLine { line: 2, .. }
}

fn refusal(lines: Str) -> Text {
  _ = feed_of(lines) catch e { return "{e.line}: {e.problem}" }
  "accepted"
}

test "a bad row is refused with its line" {
  now = "2027-01-08T08:00:00Z"
  expect refusal("3,,,{now}\n3,50,5,{now}") == "3: segment 3 is listed twice"
  expect refusal("3,256,5,{now}") == "2: kmh has to be a whole number from 0 to 255"
  expect refusal("3,50,65536,{now}") == "2: vehicles has to be a whole number from 0 to 65535"
  expect refusal("3,50,5,08:00") == "2: time has to be like 2027-01-08T08:00:00Z"
  expect parse_feed("3,50,5,{now}", two_segments()) fails rows.BadLine { line: 1, .. }
}
