fn read(line: [u8], declination: Declination = 0) -> Notes {
  var notes = Notes { survey: "pot" }
  notes.add_line(7, line, declination)
  notes
}

fn offset_of(readings: Str, declination: Declination = 0) -> (Int, Int, Int) {
  offset = read("1 2 {readings} 1", declination).shots[0].offset
  (offset.east, offset.north, offset.up)
}

test "a line fixes a station, measures a leg or is a comment" {
  expect read("1 = 0,-1.5,2 # the entrance").fixes
    == [Fix { line: 7, station: Station { name: "pot:1", place: Point { x: 0, y: -150, z: 200 } } }]
  expect read(" top:4\t1  20 090 +0 1.5").shots == [
    Shot {
      line: 7,
      from: "top:4",
      to: "pot:1",
      offset: Offset { east: 2000, north: 0, up: 0 },
      width: 150,
    },
  ]
  expect read(each("", " ", "# 1 2 3 4 5 6")) == Notes { survey: "pot" }
}

test "a wrong line is refused for what's wrong with it" {
  for line in ["1", "1=0,0,0", "1 : 0,0,0", "1 2 3 4 5", "1 2 3 4 5 6 7", "1#2 3 4 5 6 7"] {
    expect read(line) fails Mistake.bad_shape
  }

  for name in ["a,b", "a=b", "=", ":1", "a:", "a:b:c", "a\u{7}", "a\u{a0}b"] {
    for line in ["{name} = 0,0,0", "{name} 2 1 0 0 1", "1 {name} 1 0 0 1"] {
      expect read(line) fails Mistake.bad_name
    }
  }

  for ends in ["1 1", "1 pot:1"] { expect read("{ends} 1 0 0 1") fails Mistake.same_station }
  for tape in ["-0.01", "1000.01", "1.001", "far"] {
    expect offset_of("{tape} 0 0") fails Mistake.bad_tape
  }

  for compass in ["-0.01", "360.01", "1.001", "N"] {
    expect offset_of("1 {compass} 0") fails Mistake.bad_compass
  }

  for clino in ["-90.01", "90.01", "1.001", "up"] {
    expect offset_of("1 0 {clino}") fails Mistake.bad_clino
  }

  for width in ["0", "100.01"] {
    expect read("1 2 1 0 0 {width}") fails legs.Mistake.bad_width
  }

  expect read("1 = 0,0") fails legs.Mistake.bad_point
  expect read("1 = 0,0,0 # top\r1 2 1 0 0 1") fails lines.Mistake.lone_cr
  expect read([0xff]) fails lines.Mistake.not_utf8
}

test "a compass turns clockwise from north, and a clino points upward" {
  expect offset_of("1000 0 0") == (0, 100_000, 0) and offset_of("1000 360 0") == (0, 100_000, 0)
  expect offset_of("10 180 0") == (0, -1000, 0) and offset_of("10 270 0") == (-1000, 0, 0)
  expect offset_of("10 045 +90") == (0, 0, 1000) and offset_of("10 045 -90") == (0, 0, -1000)
  expect offset_of("10 030 -10") == (492, 853, -174) and offset_of("0 123 45") == (0, 0, 0)
  expect offset_of("24.92 267.5 0", 250) == (-2492, 0, 0)
  expect offset_of("10 0 0", -9000) == (-1000, 0, 0)
    and offset_of("10 270 0", 18_000) == (1000, 0, 0)
}

test "each part of an offset is to the nearest centimetre" (
  tape: Tape,
  compass: Compass,
  clino: Clino,
  declination: Declination,
) {
  (east, north, up) =
    offset_of([tape, compass, clino].map(n => space.metres(n)).join(" "), declination)
  (bearing, slope) = (
    F64(compass + declination) * 3.141592653589793 / 18_000.0,
    F64(clino) * 3.141592653589793 / 18_000.0,
  )
  expect (F64(east) - F64(tape) * slope.cos() * bearing.sin()).abs() < 0.500_001
  expect (F64(north) - F64(tape) * slope.cos() * bearing.cos()).abs() < 0.500_001
  expect (F64(up) - F64(tape) * slope.sin()).abs() < 0.500_001
}
