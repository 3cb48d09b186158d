// The command line: reads the arguments, calls the module for the command, and prints its answer.
import cli
import io
import system
import ./cave { Cave }
import ./changes { Refusal }
import ./drafts
import ./layout { Damage, Header }
import ./legs { Leg, Mistake }
import ./space { Point }
import ./surveys { Name }

// Keeps a voxel cave survey in one sparse file. All lengths are in metres.
data Options { command: Command }

type Command =
  | create(cave: cli.File, Corners)  // make a cave of solid rock
  // add legs, each a line of X,Y,Z X,Y,Z WIDTH
  | paint(cave: cli.File, survey: Name, legs: cli.File?)
  | list(cave: cli.File)  // print each survey's name and its number of legs

// Unless they're given, the cave is ten miles square and two and a half deep.
data Corners {
  from: Place = Place { point: Point { x: -800_000, y: -800_000, z: -200_000 } },  // one corner
  to: Place = Place { point: Point { x: 800_000, y: 800_000, z: 200_000 } },  // the opposite corner
}

// A point on the command line.
data Place { point: Point }

Place is FromText {
  misfit = "must be X,Y,Z in metres, with at most two decimals and within 100 km of 0"
  fn read(text: Str) -> Place? { Place { point: try Point.read(text) } }
}

Place is Shown {
  fn text(self) -> Text { "{@point}" }
}

Options is cli.Cli { command as "COMMAND" }
Corners is cli.Cli { from as "--from X,Y,Z", to as "--to X,Y,Z" }

// The exit codes. A wrong command line is also refused.
const refused = 2
const file_trouble = 3

type BadLine { number: Int, mistake: Mistake }

fn create(path: Path, corners: Corners) {
  header = Header { from: corners.from.point, to: corners.to.point }
  drafts.save(path, :nothing, file => {
    file.resize(header.ledger_at())
    file.write_at(0, header.encode())
  })
}

// Reads standard input if there's no file. This finishes before anything is locked, so a slow pipe
// holds up nobody.
fn read_legs(file: Path?) -> List<Leg> {
  var all = List<Leg>(), number = 0
  io.reader_or_stdin(file).each_line(line => {
    number += 1
    leg = legs.read_line(line) catch mistake { fail BadLine { number, mistake } }
    if leg is some(found) { all.push(found) }
  })

  all
}

fn list(path: Path) {
  surveys = Cave.open(path).surveys.by_name.map((name, all) => "{name} {all.size}")
  for line in surveys.sorted() { Console.print(line) }
}

fn run(command: Command) -> u8 {
  match command {
    :create(file, corners) => create(file.path(), corners)
    :paint(file, survey, input) => changes.paint(file.path(), survey, read_legs(input?.path()))
    :list(file) => list(file.path())
  }

  0
}

fn explain(refusal: Refusal) -> Text {
  match refusal {
    :no_legs => "there are no legs to paint"
    :outside(leg, header) => "the leg from {leg.from} to {leg.to} doesn't fit in the cave, which is from {header.from} to {header.to}"
    :no_room(count) => "the disk has no room for {count} new tiles"
  }
}

fn main() -> u8 {
  options = cli.read<Options>("cave") catch e { return cli.report(e) }
  run(options.command) catch e {
    match e {
      BadLine(bad) => io.report(refused, "cave: line {bad.number}: {bad.mistake.message}")
      Refusal(refusal) => io.report(refused, "cave: {system.unquoted_line(explain(refusal))}")
      io.Error(failure) => io.report(file_trouble, "cave: {failure}")
      Damage(damage) => io.report(file_trouble, "cave: {damage.message}")
    }
  }
}
