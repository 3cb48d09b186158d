// The command line: reads the arguments, calls the module for the command, and prints its answer.
import cli
import io
import ./cave { Cave }
import ./drafts
import ./layout { Damage, Header }
import ./space { Point }

// Keeps a voxel cave survey in one sparse file. All lengths are in metres.
data Options { command: Command }

type Command =
  | create(cave: cli.File, Corners)  // make a cave of solid rock
  | list(cave: cli.File)             // print each survey's name and its number of legs

// Unless they're given, the cave is ten miles square and two and a half deep.
data Corners {
  from: Place = Place { point: Point { x: -800_000, y: -800_000, z: -200_000 } },  // one corner
  to: Place = Place { point: Point { x: 800_000, y: 800_000, z: 200_000 } },  // the opposite corner
}

// A point on the command line.
data Place { point: Point }

Place is FromText {
  misfit = "must be X,Y,Z in metres, with at most two decimals and within 100 km of 0"
  fn read(text: Str) -> Place? { Place { point: try Point.read(text) } }
}

Place is Shown {
  fn text(self) -> Text { "{@point}" }
}

Options is cli.Cli { command as "COMMAND" }
Corners is cli.Cli { from as "--from X,Y,Z", to as "--to X,Y,Z" }

const file_trouble = 3

fn create(path: Path, corners: Corners) {
  header = Header { from: corners.from.point, to: corners.to.point }
  drafts.save(path, :nothing, file => {
    file.resize(header.ledger_at())
    file.write_at(0, header.encode())
  })
}

fn list(path: Path) {
  surveys = Cave.open(path).surveys.by_name.map((name, all) => "{name} {all.size}")
  for line in surveys.sorted() { Console.print(line) }
}

fn run(command: Command) -> u8 {
  match command {
    :create(file, corners) => create(file.path(), corners)
    :list(file) => list(file.path())
  }

  0
}

fn main() -> u8 {
  options = cli.read<Options>("cave") catch e { return cli.report(e) }
  run(options.command) catch e {
    match e {
      io.Error(failure) => io.report(file_trouble, "cave: {failure}")
      Damage(damage) => io.report(file_trouble, "cave: {damage.message}")
    }
  }
}
