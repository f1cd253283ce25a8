import sim
import system { FakeDisk }
import ./fixtures
import ./roads { Roads }

with Fs, Disk, FileInfo, FileControl = FakeDisk.new()

// All that can be asked about each segment.
fn describe(listed: Catalog) -> List<Text> {
  found: Roads = listed.roads()
  ids = listed.all_ids()
  List.filled_by(found.size(), at => {
    stretch = found.stretch_of(at)
    place = found.place(stretch)
    numbers = [ids[at], found.metres_of(at), found.usual_of(at), stretch, found.end_of(stretch)]
    "{numbers} {found.follows_on(stretch)} {place.road}/{place.from}/{place.to}"
  })
}

fn plain_roads(text: [u8], usual: Str) -> List<Text>? {
  describe(fixtures.parse_listing(text, "{usual}").into_catalog()) catch _ { none }
}

fn fast_roads(text: [u8], usual: Str, section_bytes: Size) -> List<Text>? {
  describe(read(fixtures.source_of(text), "{usual}", Store.in_memory(), section_bytes)) catch _ {
    none
  }
}

const header = "segment,road,from,to,metres,a,b,c"
const places: List<Text> = ["Ash", "Ash ", "Pont-à-Mousson", `"Kew, ""North"""`, `"Ash"`, "1"]

type Count = Int where 1 <= it <= 50

test "any roads are read as the plain reader does" (size: Count) {
  ending = sim.one_of(["\n", "\r\n"])
  var text = sim.one_of(["", "\u{feff}"]) + header, road = "A1", from = "Ash", to = "Elm"
  var stretches = List<Text>(), has_come_back = false
  for id in fixtures.any_ids(size) {
    before = (copy road, copy from, copy to)
    match Sim.below(8) {
      1 => road = sim.one_of(["A1", "A11", "the road ".repeat(7), "the road ".repeat(12)])
      2 => from = places[Sim.below(places.size)]
      3 | 4 => (from, to) = (copy to, copy places[Sim.below(places.size)])
      5 => text.add(ending)
      else => {}
    }

    // A stretch that comes back gets the file refused, so few are let through.
    stretch = "{road},{from},{to}".replace(`"Ash"`, "Ash")
    if stretches.last() == stretch or not stretches.has(stretch) {
      stretches.push(stretch)
    } else if Sim.below(20) == 19 {
      has_come_back = true
    } else {
      (road, from, to) = before
    }

    metres = sim.one_of(["400", "1", "65535", "0012", "000000012", `"7"`])
    unused = sim.one_of(["50", "", "n/a", "x".repeat(60)])
    text.add("{ending}{id},{road},{from},{to},{metres},{1 + Sim.below(255)},{unused},255")
  }

  usual = sim.one_of(["a", "c"])
  expected = plain_roads(text, usual)
  expect (expected is none) == has_come_back
  expect fast_roads(text, usual, sim.one_of([default_section_bytes, 300, 20])) == expected
}

test "so is a row with any byte changed, added or taken out" {
  set_time_limit(120s)
  row = "12,A,B,C,6553,25,1,2\n".bytes
  for at in 0..row.size {
    var changed = [concat([row[..at], row[at + 1..]])].list()
    for byte in concat(["016,\"\r\n +", [0x7f, 0xff]]) {
      changed.push(concat([row[..at], [byte], row[at + 1..]]))
      changed.push(concat([row[..at], [byte], row[at..]]))
    }

    for it in changed {
      text = concat(["{header}\n1,A,B,C,9,9,9,9\n", it, "2,A,B,C,9,9,9,9"])
      expect fast_roads(text, "a", default_section_bytes) == plain_roads(text, "a")
    }
  }
}

test "and one at any limit" {
  metres = each("0", "1", "65535", "65536", "", "100000001")
  usual = each("0", "1", "255", "256", "", "100000001")
  text = "{header}\n1,A,B,C,{metres},{usual},9,9"
  expect fast_roads(text, "a", default_section_bytes) == plain_roads(text, "a")
}

// Some of these differ only in where one name ends and the next begins, or in their quotes.
const few_names: List<Text> = ["A,B,C", `A,"B",C`, "A,C,B", "A,C,D", "AB,C,D", "A,BC,D", "D,B,C"]

test "no two stretches have the same names, or else the first row to come back is refused" (
  size: Count,
) {
  var text = "{header}\n", names = copy few_names[0], seen = List<Text>(), line = 1
  var first_back: Int? = none
  for id in 0..size {
    if Sim.below(size) < 4 { names = few_names[Sim.below(few_names.size)] }
    blank_lines = Sim.below(8) / 7
    text.add("\n".repeat(blank_lines) + "{id},{names},400,90,90,90\n")
    line += blank_lines + 1

    unquoted = names.replace(`"`, "")
    if seen.last() == unquoted { continue }
    if seen.has(unquoted) { first_back = first_back else line }
    seen.push(unquoted)
  }

  fast = fast_roads(text, "a", sim.one_of([default_section_bytes, 100, 20]))
  if first_back is some(wanted) {
    _ = fixtures.parse_listing(text, "a") catch bad {
      expect bad.line == wanted and fast is none
      return
    }
  }

  found = Roads.of(fixtures.parse_listing(text, "a").sections)
  named = List.filled_by(found.stretch_count(), at => {
    place = found.place(at)
    "{place.road},{place.from},{place.to}"
  })

  expect Set.of(named).size == named.size
  expect named == seen and fast == plain_roads(text, "a")
}

test "a file with no segments is given up on" {
  expect fast_roads(header + each("", "\n", "\n\n"), "a", default_section_bytes) is none
}

test "a bad section of the shortest rows is given up on, whichever cells are blank at its end" {
  set_time_limit(120s)
  cells = ["1", "a", "b", "c", "1", "1"]
  blanks = each(0..1 << cells.size)
  short = List.filled_by(cells.size, at => if (blanks >> at) & 1 == 1 { "" } else { cells[at] })
  two_stretches = short.join(",") + "\n" + short.join(",").replace("c", "d") + "\n"
  window_size = default_section_bytes / windows_per_section
  text = "segment,road,from,to,metres,a\n"
    + "1,a,b,c,1,1\n".repeat((default_section_bytes - window_size) / 12 + 1)
    + two_stretches.repeat(window_size / two_stretches.size + 1)
  expect fast_roads(text, "a", default_section_bytes) is none
}
