// The caves that the scenes start from, and helpers that run commands on them. Each is the file
// `c`. The simulated disk keeps holes in memory, so it's usually a small one: 27 tiles, with a
// corner of eight at the origin.
import server/scenarios { CommandResult, run_command, write_file }
import /src/main { with_machine }
import ./files { bytes_of }

pub const create_small = "create c --from -15,-15,-15 --to 29,29,29"

// Eleven tiles on a side, so a leg of 150 m would fit.
pub const create_roomy = "create c --from -75,-75,-75 --to 89,89,89"

pub fn with_cave(scene: fn()) {
  with_machine(() => {
    expect run_command(create_small) == CommandResult {}
    scene()
  })
}

pub fn paint(survey: Str, lines: Str) {
  expect run_command("paint c {survey}", input: lines) == CommandResult {}
}

pub fn paint_notes(words: Str, lines: Str) {
  expect run_command("traverse c {words}", input: lines) == CommandResult {}
}

pub fn rename(from: Str, to: Str) {
  expect run_command("rename c {from} {to}") == CommandResult {}
}

// So few surveys that generated steps often name the same one.
pub type Mapper = ann | bob | cy

pub fn refusal(message: Str) -> CommandResult {
  CommandResult { exit_code: 2, stderr: "cave: {message}\n" }
}

pub const wrong_width = "a width must be from 0.01 to 100 metres, with at most two decimals"

// Returns the voxels along the x axis from -3 to 3 metres.
pub fn along_x() -> Text {
  lines = run_command("slice c z=0 --from -3,0 --to 3,0").stdout
  lines.lines()[1]
}

// Returns the place of each station, and expects it to have only one.
pub fn station_places() -> Map<Text, Text> {
  var places = Map<Text, Text>()
  listing = run_command("stations c").stdout
  for line in listing.lines() {
    [name, place, ..] = line.words().list() else panic("a station has a place")
    expect not places.has(name)
    places[name] = place
  }

  places
}

pub type SmallCaveTile = Int where 0 <= it < 27

// Returns a leg in the middle of the small cave's nth tile, in the order of the file.
pub fn leg_in_tile(n: Int) -> Text {
  point = [n % 3, n / 3 % 3, n / 9].map(at => "{at * 15 - 8}").join(",")
  "{point} {point} 1\n"
}

pub fn legs_in_tiles(all: [Int]) -> Text { all.map(n => leg_in_tile(n)).join("") }

// Returns how many of the small cave's tiles have anything in their blocks.
pub fn used_tiles() -> Int {
  bytes_of("c")[4096..28 * 4096].chunks(4096).filter(block => block.any(byte => byte != 0)).size
}

// Leaves one of the small cave's tiles stale, as a crash might.
pub fn damage_tile(n: Int) {
  var file = bytes_of("c")
  file[(1 + n) * 4096] ^= 0xff
  write_file("c", file)
}

// Ann's survey is painted, and crosses a tile's edge. The files hold legs that are yet to come.
pub fn with_busy_cave(scene: fn()) {
  with_cave(() => {
    paint("ann", "-2,1,1 2,1,1 0.5")
    write_file("east", "2,1,1 16,1,1 0.5\n16,1,1 16,3,1 0.5")
    write_file("cross", "-1,3,1 1,1,1 0.5\n1,1,1 1,-2,1 0.5")
    write_file("far", "20,20,20 22,20,20 0.5")
    write_file("notes", "1 = 2,1,1\n1 2 14 90 0 0.5")
    scene()
  })
}

pub const reads: List<Text> = ["list c", "slice c z=1", "connected c -2,1,1 16,3,1"]

pub table Concurrent | arguments: Str {
  paint_bob          | "paint c bob east"
  paint_cy           | "paint c cy cross"
  paint_far          | "paint c dee far"
  extend_ann         | "paint c ann east"
  erase_ann          | "erase c ann"
  rename_ann         | "rename c ann bob"
  tidy               | "tidy c"
  traverse_ann       | "traverse c ann notes"
  slice              | "slice c z=1"
  connected          | "connected c -2,1,1 16,3,1"
  check              | "check c"
}

pub const entrance_notes = "1 = 0,0,0\n3 2 10 000 +90 2  # the pitch, read from its foot\n1 2 20 090 0 1.5\n3 4 10 030 -10 1\n"
pub const loop_notes = "entrance:4 1 24.92 267.5 0 1\n1 entrance:1 14.8 177.5 54 1\n"
pub const loop_report = "line 2: loop:1 to entrance:1 misses by 0.29 m\n"

// The cave has an entrance series, and a later trip that closes a loop in it.
pub fn with_loop(scene: fn()) {
  with_cave(() => {
    paint_notes("entrance", entrance_notes)
    write_file("loop", loop_notes)
    expect run_command("traverse c loop loop --declination 2.5")
      == CommandResult { stdout: loop_report }
    scene()
  })
}

// Ann's survey has a leg from ann:1 to ann:2, and the fixed station ann:hall. Bob has named ann:1.
// The files hold notes that are yet to come.
pub fn with_stations(scene: fn()) {
  with_cave(() => {
    paint_notes("ann", "1 = -2,1,1\n1 2 4 90 0 0.5\nhall = 20,20,1")
    paint_notes("bob", "ann:1 = -2,1,1")
    write_file("onward", "ann:2 1 14 90 0 0.5\nann:hall 2 2 0 0 0.5")
    write_file("north", "3 = 5,20,1\n3 4 2 0 0 0.5")
    write_file("south", "3 = 5,-9,1\n3 5 2 0 0 0.5")
    write_file("between", "1 3 7 90 0 0.5")
    write_file("fix", "3 = 5,2,1")
    scene()
  })
}

pub const station_reads: List<Text> = ["list c", "stations c", "slice c z=1"]
