// What erases and tidies leave, alone and among other changes.
import server/scenarios { CommandResult, run_command }
import /src/legs { Leg }
import /src/model { SmallLeg }
import /src/space { Cell, Point }
import ./caves { Mapper, along_x, paint, refusal, rename, used_tiles, with_cave }
import ./files { bytes_of }

with scenarios

test "erasing a survey leaves what another one measured" {
  with_cave(() => {
    paint("ann", "-2,0,0 1,0,0 0.5")
    paint("bob", "-0.5,0,0 2,0,0 0.5")
    paint("twin", "-0.5,0,0 2,0,0 0.5")
    expect along_x() == "##.........##"
    expect run_command("erase c ann") == CommandResult {}
    expect along_x() == "#####......##"
    expect run_command("erase c bob") == CommandResult {}
    expect along_x() == "#####......##"
    expect run_command("erase c bob") == refusal("there's no survey named bob")
    expect run_command("erase c twin") == CommandResult {}
    expect along_x() == "#############"

    // The name can be used again, and doesn't bring back its old legs.
    paint("ann", "0,0,0 0,0,0 0.5")
    expect along_x() == "######.######"
    expect run_command("list c").stdout == "ann 1\n"
  })
}

test "a tidy keeps the voxels and the surveys, and drops the erased tiles" {
  with_cave(() => {
    paint("bad", "-10,-10,-10 20,20,20 4")
    paint("good", "-2,0,0 1,0,0 0.5")
    expect run_command("erase c bad").exit_code == 0
    expect used_tiles() > 8
    expect run_command("tidy c").exit_code == 0
    expect used_tiles() == 2
    expect along_x() == "##.......####"
    expect run_command("list c").stdout == "good 1\n"

    // The survey still knows its legs.
    expect run_command("erase c good").exit_code == 0
    expect run_command("tidy c").exit_code == 0
    expect used_tiles() == 0 and bytes_of("c").size == 28 * 4096
  })
}

type Step = paint(Mapper, SmallLeg) | erase(Mapper) | rename(Mapper, Mapper) | tidy

// The model's picture of a layer, from -5 to 5 metres on the other two axes.
fn picture(open: Set<Cell>, voxel: fn(Int, Int) -> Cell) -> List<Text> {
  List.filled_by(
    21,
    line => List
      .filled_by(21, column => {
        if open.has(voxel(column - 10, 10 - line)) { "." } else { "#" }
      })
      .join(""),
  )
}

fn printed(layer: Str) -> List<Text> {
  output = run_command("slice c {layer} --from -5,-5 --to 5,5").stdout
  output.lines()[1..].map(line => "{line}")
}

test "any paints, erases, renames and tidies leave the model's cave" (steps: [Step; 8]) {
  with_cave(() => {
    var live = List<(Mapper, Leg)>(), ends = List<Point>()
    for step in steps {
      match step {
        :paint(mapper, small) => {
          leg = small.leg()
          paint(mapper.name, "{leg.from} {leg.to} {space.metres(leg.width)}")
          live.push((mapper, leg))
          ends.push(leg.to)
        }
        :erase(mapper) => {
          expect run_command("erase c {mapper}").exit_code
            == if live.any(entry => entry.0 == mapper) { 0 } else { 2 }
          live.retain(entry => entry.0 != mapper)
        }
        :rename(from, to) => {
          is_allowed = live.any(entry => entry.0 == from) and live.all(entry => entry.0 != to)
          expect run_command("rename c {from} {to}").exit_code == if is_allowed { 0 } else { 2 }
          for edit entry in live {
            if is_allowed and entry.0 == from { entry.0 = to }
          }
        }
        :tidy => expect run_command("tidy c").exit_code == 0
      }
    }

    open = model.open_voxels(live.map(entry => entry.1))
    expect printed("z=-0.5") == picture(open, (x, y) => Cell { x, y, z: -1 })
    expect printed("y=0") == picture(open, (x, z) => Cell { x, y: 0, z })
    expect printed("x=1") == picture(open, (y, z) => Cell { x: 2, y, z })
    expect run_command("check c").exit_code == 0
    if ends.last() is some(from) {
      joined = model.reachable(open, from.voxel())
      for to in ends {
        expect run_command("connected c {from} {to}").exit_code
          == if joined.has(to.voxel()) { 0 } else { 1 }
      }
    }
  })
}
