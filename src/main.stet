// Reads the arguments, calls the module for the command, and prints its answer.
import cli
import io
import system
import ./cave { Cave }
import ./changes
import ./drafts
import ./editor { Editor, SyncFailed }
import ./health
import ./layout { Damage, Header }
import ./legs { Leg }
import ./lines
import ./locks
import ./notes { Declination, Notes }
import ./options { Command, Corners, End, Layer, Options, Trip, Window }
import ./placing { Fault, Miss, Problem }
import ./refusals { Refusal }
import ./replacement { Replaced }
import ./slices { Plane }
import ./space { Block, Point, voxel_index }
import ./stations { NewWord }
import ./tidy
import ./tiles

// Nothing reads the header without its lock.
claim never uses Header.decode except [cave.read_header]

// A cave that's in use is only written by the functions whose claims say where.
claim never uses Disk.write_at except [
  create,
  tidy.write_copy,
  Editor.write_tile,
  Editor.append_entry,
  Editor.write_header,
]

claim never uses Disk.resize except [create, tidy.write_copy, Editor.append_entry]

// Only a command that has the ledger locked adds to it, or rewrites the header.
claim before Editor.append_entry(_, _, _) { locks.acquire(_, :ledger, :exclusive) returned _ }
claim before Editor.write_header(_, _, _) { locks.acquire(_, :ledger, :exclusive) returned _ }

// No command seals a tile that isn't what its legs draw, unless it read one like that.
claim before layout.encode_tile(tile, touching) {
  if cave.seals_have_held() { tiles.is_drawn(tile, tile.position, touching) }
}

// No paint adds a leg that's wider than 100 m.
claim before Editor.record(_, change) {
  if change is :paint(_, added) | :traverse(_, added, _) {
    every leg in added { leg.width <= 10_000 }
  }
}

// A plain print can't fail, so an answer that's lost wouldn't be reported as trouble with a file.
claim never uses Console except [io.with_stdout, cli.read, cli.report]

// The exit codes. A wrong command line is also refused.
const answer_is_no = 1
const refused = 2
const file_trouble = 3

type BadLine { number: Int, message: Literal }

fn create(path: Path, corners: Corners) {
  header = Header { from: corners.from.point, to: corners.to.point }
  drafts.save(
    path,
    :nothing,
    file => {
      file.resize(header.ledger_at())
      file.write_at(0, header.encode())
    },
    () => {},
  )
}

// Reads standard input if there's no file. This finishes before anything is locked, so a slow pipe
// holds up nobody.
fn read_lines(file: Path?, add: fn(Int, [u8]) fails lines.Mistake | legs.Mistake | notes.Mistake) {
  var number = 0
  io.reader_or_stdin(file).each_line(line => {
    number += 1
    add(number, line) catch e {
      message = match e {
        lines.Mistake(mistake) => mistake.message
        legs.Mistake(mistake) => mistake.message
        notes.Mistake(mistake) => mistake.message
      }

      fail BadLine { number, message }
    }
  })
}

fn read_legs(file: Path?) -> List<Leg> {
  claim if succeeds {
    every leg in result { leg.width <= legs.max_new_width }
  }

  var all = List<Leg>()
  read_lines(file, (_, line) => if legs.read_line(line) is some(leg) { all.push(leg) })
  all
}

fn read_notes(file: Path?, survey: NewWord, declination: Declination) -> Notes {
  var trip = Notes { survey }
  read_lines(file, (number, line) => trip.add_line(number, line, declination))
  trip
}

// After a failed sync, tiles that still read back may be missing from the disk, and writing them
// again doesn't help. Their seals keep the answers right, but only a fresh copy makes them last.
fn change<T, E>(path: Path, work: fn() -> T fails E | SyncFailed) -> T {
  work() catch SyncFailed { cause } {
    _ = tidy.tidy(path) catch _ { Log.line("cave: run a tidy once the disk is working") }
    fail cause
  }
}

fn print_line(line: Str) { io.with_stdout(add => add("{line}\n")) }

fn print_lines(all: [Text]) {
  io.with_stdout(add => for line in all { add("{line}\n") })
}

fn traverse(path: Path, survey: NewWord, input: Path?, given: Trip) {
  trip = read_notes(input, survey, given.declination.hundredths)
  misses = change(path, () => changes.traverse(path, trip, given.allow.centimetres))
  print_lines(misses.map(miss => "line {miss.line}: {describe(miss)}"))
}

fn describe(miss: Miss) -> Text {
  "{miss.from} to {miss.to} misses by {space.metres(miss.centimetres)} m"
}

fn slice(path: Path, layer: Layer, window: Window) {
  plane = Plane { axis: layer.axis, index: voxel_index(layer.at) }
  corners = [window.from, window.to]
    .filter_map(corner => corner)
    .map(corner => plane.voxel(voxel_index(corner.right), voxel_index(corner.up)))
  current = Cave.open(path)
  io.with_stdout(add => slices.print(current, plane, Block.around(corners), add))
}

fn locate(current: Cave, end: End) -> Point {
  match end {
    :point(point) => point
    :station(name) =>
      current.surveys.places_of(Set.of([name])).get(name) else fail Refusal.no_station(name)
  }
}

fn connected(path: Path, from: End, to: End) -> u8 {
  current = Cave.open(path)
  start = locate(current, from)
  connection = current.connection(start, locate(current, to))
  print_line(match connection {
    :joined => "connected"
    :apart => "not connected"
    :in_rock(point) => "not connected: {if point == start { from } else { to }} is in solid rock"
  })

  if connection is :joined { 0 } else { answer_is_no }
}

fn tidy_up(path: Path) {
  saving = tidy.tidy(path)
  print_line("the cave took {saving.before / 1024} KiB, and now takes {saving.after / 1024} KiB")
}

fn check(path: Path) -> u8 {
  found = health.check(path)
  print_line("{found.tiles.with_noun("tile", "tiles")}, {found.stale} stale")
  if found.stale == 0 { 0 } else { answer_is_no }
}

fn list(path: Path) {
  surveys = Cave.open(path).surveys.by_name.map((name, survey) => "{name} {survey.leg_count()}")
  for line in surveys.sorted() { print_line(line) }
}

fn list_stations(path: Path) {
  listing = Cave.open(path).surveys
    .named_by()
    .map((station, names) => "{station.name} {station.place} {names.keys().sorted().join(" ")}")
  print_lines(listing.sorted())
}

fn run(command: Command) -> u8 {
  match command {
    :create(file, corners) => create(file.path(), corners)
    :paint(file, survey, input) => {
      all = read_legs(input?.path())
      change(file.path(), () => changes.paint(file.path(), survey, all))
    }
    :traverse(file, survey, input, trip) => traverse(file.path(), survey, input?.path(), trip)
    :erase(file, survey) => change(file.path(), () => changes.erase(file.path(), survey))
    :rename(file, from, to) => change(file.path(), () => changes.rename(file.path(), from, to))
    :slice(file, layer, window) => slice(file.path(), layer, window)
    :connected(file, from, to) => return connected(file.path(), from, to)
    :tidy(file) => tidy_up(file.path())
    :check(file) => return check(file.path())
    :list(file) => list(file.path())
    :stations(file) => list_stations(file.path())
  }

  0
}

fn explain_problem(problem: Problem) -> Text {
  match problem {
    :unknown(name) => refusals.explain(:no_station(name))
    :placed_elsewhere(station) => "{station.name} is already placed at {station.place}"
    :adrift(from, to) => "nothing leads to {from} or {to} from a placed station"
    :station_outside(name, header) =>
      "{name} is outside the cave, which is from {header.from} to {header.to}"
    :leg_outside(leg, header) => refusals.explain(:outside(leg, header))
    :too_far(miss, allowed) => "{describe(miss)}, and the limit is {space.metres(allowed)} m"
  }
}

fn main() -> u8 {
  given = cli.read<Options>("cave") catch e { return cli.report(e) }
  replacement.excusing_damage(given.command.path(), () => run(given.command)) catch e {
    match e {
      BadLine(bad) => io.report(refused, "cave: line {bad.number}: {bad.message}")
      Fault(fault) => io.report(
        refused,
        "cave: line {fault.line}: {system.unquoted_line(explain_problem(fault.problem))}",
      )
      Refusal(refusal) =>
        io.report(refused, "cave: {system.unquoted_line(refusals.explain(refusal))}")
      io.Error(failure) => io.report(file_trouble, "cave: {failure}")
      Damage(damage) => io.report(file_trouble, "cave: {damage.message}")
      Replaced(_) =>
        io.report(file_trouble, "cave: the cave's file was replaced, moved or removed meanwhile")
    }
  }
}
