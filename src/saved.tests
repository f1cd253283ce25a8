import ./fixtures { eight_o_clock, parse_roads, roads_text, sketch }

fn road(picture: Str) -> Roads { parse_roads(roads_text(sketch(picture))) }

fn memory_of(first: Size, last: Size) -> Memory {
  told = Told { span: Span { first, last }, seconds: 300, last_seen: eight_o_clock() }
  Memory {
    jams: [told],
    closures: [Told { ..told, seconds: 0, last_read: eight_o_clock() - 1h }],
    unread_closures: [Told { ..told, seconds: 1 }],
  }
}

fn recalled(picture: Str, later: Duration) -> Memory {
  // In a sketch, a segment's id is its position.
  text = encode(road(". .. .."), memory_of(1, 2), segments => segments.map(it => Int(it)))
  roads = road(picture)
  memory = decode(roads, text, ids => {
    ids.map(id => if id < roads.size() { Size.of(id) } else { none })
  })

  memory.unexpired(eight_o_clock() + later)
}

test "memory lasts for two hours" {
  expect recalled(". .. ..", each(0s, 2h)) == memory_of(1, 2)
  expect recalled(". .. ..", each(2h + 1s, -3h)) == Memory {}
}

test "it follows its segments when the roads file changes, or else is dropped" {
  expect recalled("... . . .", 0s) == memory_of(0, 2)
  expect recalled(each(". .. .", ". ../.."), 0s) == Memory {}
}

test "trouble past a ring's first row reads back, for as long as that's a ring" {
  span = Span { first: 3, last: 1, ring: spans.Ring { first: 1, last: 3 } }
  memory = Memory { jams: [Told { span, last_seen: eight_o_clock() }] }
  text = encode(road("./. .. .@"), memory, segments => segments.map(it => Int(it)))
  expect decode(road("./. .. .@"), text, ids => ids.map(id => Size.of(id))) == memory
  expect decode(road(each("./. .. .", "././.. .@")), text, ids => ids.map(id => Size.of(id)))
    == Memory {}
}

test "a file with no unread closures is just as earlier builds wrote it" {
  entry = `"first_segment":1,"last_segment":4,"seconds":300,"last_seen":"2027-01-08T08:00:00.000Z"`
  text = "\{\"jams\":[\{{entry}}],\"closures\":[]}\n"
  (roads, memory) = (road(". .. .."), Memory { jams: memory_of(1, 2).jams })
  expect decode(roads, text, ids => ids.map(id => Size.of(id))) == memory
  expect encode(roads, memory, segments => segments.map(it => Int(it))) == text
}
