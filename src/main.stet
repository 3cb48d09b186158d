// Reads the arguments, calls the module for the command, and prints its answer.
import cli
import io
import system
import ./cave { Cave }
import ./changes { Refusal }
import ./drafts
import ./layout { Damage, Header }
import ./legs { Leg, Mistake }
import ./options { Command, Corners, Layer, Options, Window }
import ./slices { Plane }
import ./space { Block, voxel_index }

// The exit codes. A wrong command line is also refused.
const refused = 2
const file_trouble = 3

type BadLine { number: Int, mistake: Mistake }

fn create(path: Path, corners: Corners) {
  header = Header { from: corners.from.point, to: corners.to.point }
  drafts.save(path, :nothing, file => {
    file.resize(header.ledger_at())
    file.write_at(0, header.encode())
  })
}

// Reads standard input if there's no file. This finishes before anything is locked, so a slow pipe
// holds up nobody.
fn read_legs(file: Path?) -> List<Leg> {
  var all = List<Leg>(), number = 0
  io.reader_or_stdin(file).each_line(line => {
    number += 1
    leg = legs.read_line(line) catch mistake { fail BadLine { number, mistake } }
    if leg is some(found) { all.push(found) }
  })

  all
}

fn slice(path: Path, layer: Layer, window: Window) {
  plane = Plane { axis: layer.axis, index: voxel_index(layer.at) }
  corners = [window.from, window.to]
    .filter_map(corner => corner)
    .map(corner => plane.voxel(voxel_index(corner.right), voxel_index(corner.up)))
  current = Cave.open(path)
  io.with_stdout(add => slices.print(current, plane, Block.around(corners), add))
}

fn list(path: Path) {
  surveys = Cave.open(path).surveys.by_name.map((name, all) => "{name} {all.size}")
  for line in surveys.sorted() { Console.print(line) }
}

fn run(command: Command) -> u8 {
  match command {
    :create(file, corners) => create(file.path(), corners)
    :paint(file, survey, input) => changes.paint(file.path(), survey, read_legs(input?.path()))
    :erase(file, survey) => changes.erase(file.path(), survey)
    :slice(file, layer, window) => slice(file.path(), layer, window)
    :list(file) => list(file.path())
  }

  0
}

fn explain(refusal: Refusal) -> Text {
  match refusal {
    :no_legs => "there are no legs to paint"
    :outside(leg, header) => "the leg from {leg.from} to {leg.to} doesn't fit in the cave, which is from {header.from} to {header.to}"
    :no_survey(name) => "there's no survey named {name}"
    :no_room(count) => "the disk has no room for {count} new tiles"
  }
}

fn main() -> u8 {
  given = cli.read<Options>("cave") catch e { return cli.report(e) }
  run(given.command) catch e {
    match e {
      BadLine(bad) => io.report(refused, "cave: line {bad.number}: {bad.mistake.message}")
      Refusal(refusal) => io.report(refused, "cave: {system.unquoted_line(explain(refusal))}")
      io.Error(failure) => io.report(file_trouble, "cave: {failure}")
      Damage(damage) => io.report(file_trouble, "cave: {damage.message}")
    }
  }
}
