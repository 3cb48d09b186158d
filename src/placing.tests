import ./model { Near }

fn point(text: Str) -> Point { Point.read(text) else panic("the test's point is valid") }

const roomy = Header { from: point("-100,-100,-100"), to: point("100,100,100") }

// Plans the survey `pot`, in a cave that has the station top:1 at 0,0,0 if the notes name it.
fn plan_of(lines: Str, allowed: Int = 200, header: Header = roomy) -> Plan {
  var trip = Notes { survey: "pot" }, known = Map<Text, Point>()
  for index, line in lines.lines() { trip.add_line(index + 1, line, 0) }
  if lines.contains("top:1") { known["top:1"] = point("0,0,0") }
  plan(trip, known, header, allowed)
}

fn misses_of(lines: Str, allowed: Int = 200) -> List<(Int, Int)> {
  plan_of(lines, allowed).misses.map(miss => (miss.line, miss.centimetres))
}

test "lines may come in any order, and a leg may be read from either end" {
  planned = plan_of("3 2 10 0 90 2\n1 2 20 90 0 1.5\n1 = 0,0,0")
  expect planned.stations.map(station => "{station.name} {station.place}")
    == ["pot:1 0,0,0", "pot:2 20,0,0", "pot:3 20,0,-10"]
  expect planned.legs == [model.leg("20,0,-10 20,0,0 2"), model.leg("0,0,0 20,0,0 1.5")]
}

test "the earliest leg that has a placed station goes first, even if it had none before" {
  expect misses_of("2 3 5 0 0 1\ntop:1 2 5 0 0 1\ntop:1 3 10.3 0 0 1") == [(3, 30)]
  expect misses_of("2 3 5 0 0 1\ntop:1 3 10.3 0 0 1\ntop:1 2 5 0 0 1") == [(3, 30)]
  expect misses_of("top:1 3 10.3 0 0 1\ntop:1 2 5 0 0 1\n2 3 5 0 0 1") == [(3, 30)]

  // A fix goes before them all.
  expect misses_of("top:1 3 10.3 0 0 1\ntop:1 2 5 0 0 1\n2 3 5 0 0 1\n3 = 0,10,0") == [(1, 30)]
}

test "a miss is refused once it's over the limit, to the nearest centimetre" {
  expect misses_of("1 = 2,0.14,0\ntop:1 1 0 0 0 1") == [(2, 200)]
  expect misses_of("1 = 2,0.15,0\ntop:1 1 0 0 0 1") fails Fault {
    line: 2,
    problem: :too_far(Miss { centimetres: 201, .. }, 200),
  }

  expect misses_of("1 = 0,1,0\ntop:1 1 1 0 0 1", 0).is_empty()
}

test "notes that break a rule are refused at the line that shows it" {
  expect plan_of("top:1 = 0,0,0\n1 = 1,1,1\n1 = 1,1,1").stations.size == 2
  expect plan_of("1 = 1,1,1\n1 = 1,1,1.01") fails Fault { line: 2, problem: :placed_elsewhere(_) }
  expect plan_of("\ntop:1 = 0,0,0.01") fails Fault { line: 2, problem: :placed_elsewhere(_) }
  expect plan_of("1 = 0,0,0\n2 3 1 0 0 1") fails Fault { line: 2, problem: :adrift(_, _) }
  expect plan_of("1 = 0,0,0\n1 2 100 0 0 1") fails Fault { line: 2, problem: :leg_outside(_, _) }
  for line in ["top:2 = 0,0,0", "1 top:2 1 0 0 1", "top:2 1 1 0 0 1", "top:2 2 1 0 0 1"] {
    expect plan_of("1 = 0,0,0\n{line}") fails Fault { line: 2, problem: :unknown("top:2") }
  }

  expect plan_of("1 = 100.24,0,-100.25").stations.size == 1
  for line in ["2 = 100.25,0,0", "2 = 0,0,-100.26", "1 2 101 0 0 1", "2 1 1000 0 90 1"] {
    expect plan_of("1 = 0,0,0\n{line}") fails Fault {
      line: 2,
      problem: :station_outside("pot:2", _),
    }
  }
}

test "a leg that goes beyond 100 km is refused, and so is a miss across the whole of space" {
  edge = Header { from: point("-100000,-100000,-100000"), to: point("100000,100000,100000") }
  expect plan_of("1 = 100000,0,0\n1 2 0.01 90 0 1", header: edge) fails Fault {
    line: 2,
    problem: :station_outside(_, _),
  }

  expect plan_of("1 = {edge.from}\n2 = {edge.to}\n1 2 1000 225 -35 1", header: edge) fails Fault {
    line: 3,
    problem: :too_far(_, _),
  }
}

// So few stations that most notes have loops. The last is another survey's.
const names: List<Text> = ["pot:0", "pot:1", "pot:2", "pot:3", "pot:4", "top:1"]
type Pick = Int where 0 <= it <= 5
type Apart = Int where 1 <= it <= 5
data Line { from: Pick, apart: Apart, step: (Near, Near, Near), is_fix: [Bool; 3] }

fn notes_of(lines: [Line]) -> Notes {
  var trip = Notes { survey: "pot" }
  for line, drawn in lines {
    (from, to, (east, north, up)) =
      (names[drawn.from], names[(drawn.from + drawn.apart) % 6], drawn.step)
    if drawn.is_fix.all(coin => coin) {
      trip.fixes.push(Fix {
        line,
        station: Station { name: from, place: Point { x: east, y: north, z: up } },
      })
    } else {
      trip.shots.push(Shot { line, from, to, offset: Offset { east, north, up }, width: 100 })
    }
  }

  trip
}

test "stations are placed as the model places them, and a repeat changes nothing" (
  lines: [Line; 8],
  has_top: Bool,
  has_own: Bool,
  is_strict: Bool,
) {
  (trip, allowed) = (notes_of(lines), if is_strict { 800 } else { 100_000 })
  var known = Map<Text, Point>()
  if has_top { known["top:1"] = point("1,2,3") }
  if has_own { known["pot:2"] = point("0,0,0") }
  known.retain((name, _) => trip.names().has(name))
  if model.placed(trip, known) is some((places, misses)) and misses.all(miss => miss <= allowed) {
    planned = plan(trip, known, roomy, allowed)
    expect Map.of(planned.stations, station => (station.name, station.place)) == places
    expect planned.legs.map(leg => (some(leg.from), some(leg.to)))
      == trip.shots.map(shot => (places.get(shot.from), places.get(shot.to)))
    expect planned.misses.map(miss => (miss.line, miss.centimetres))
      == List
        .filled_by(misses.size, n => (trip.shots[n].line, misses[n]))
        .filter(miss => miss.1 != 0)
    again = plan(trip, places, roomy, allowed)
    expect (again.legs, again.misses) == (planned.legs, planned.misses)
  } else {
    expect plan(trip, known, roomy, allowed) fails Fault { .. }
  }
}
