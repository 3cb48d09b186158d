// What `slice`, `connected` and `stations` print.
import server/scenarios { CommandResult, run_command }
import /src/main { with_machine }
import /src/model
import /src/space { Axis, Cell }
import ./caves { paint, paint_notes, refusal, with_cave, with_loop }

with scenarios

test "a slice frames what's open, with north or the surface at the top" {
  with_cave(() => {
    paint("ann", "-1,0,0 1,0,0 0.5\n1,0,0 1,1,0 0.5\n-1,0,0 -1,0,-0.5 0.5")
    expect run_command("slice c z=0").stdout == """
      z = 0: x from -1.5 to 1.5 across, y from 1.5 to -0.5 down
      #######
      #####.#
      #####.#
      #.....#
      #######

      """
    expect run_command("slice c y=0.1 --from -1,-0.5 --to 0,0").stdout
      == "y = 0: x from -1 to 0 across, z from 0 to -0.5 down\n...\n.##\n"
    expect run_command("slice c x=1").stdout
      == "x = 1: y from -0.5 to 1.5 across, z from 0.5 to -0.5 down\n#####\n#...#\n#####\n"
    expect run_command("slice c z=2").stdout.ends_with(": solid rock\n")
    expect run_command("slice c z=0 --from 500,0 --to 501,0").stdout.ends_with("down\n###\n")
    expect run_command("slice c w=0").exit_code == 2
    expect run_command("slice c z=0 --from 0,0").exit_code == 2
  })
}

// Returns the lines that a slice with no window should print for a layer of this passage.
fn framed(open: Set<Cell>, axis: Axis, index: Int) -> List<Text> {
  [right, up] = Axis.all.filter(other => other != axis) else panic("there are three axes")
  layer = Set.of(
    open.keys()
      .filter(voxel => voxel.on(axis) == index)
      .map(voxel => (voxel.on(right), voxel.on(up)))
  )
  (across, down) = (layer.map(at => at.0).sorted(), layer.map(at => at.1).sorted())
  (left, last) = (across[0] - 1, across[across.size - 1] + 1)
  (top, bottom) = (down[down.size - 1] + 1, down[0] - 1)
  title = "{axis} = {space.metres(index * 50)}: "
    + "{right} from {space.metres(left * 50)} to {space.metres(last * 50)} across, "
    + "{up} from {space.metres(top * 50)} to {space.metres(bottom * 50)} down"
  var lines: List<Text> = [title]
  for v in reverse bottom..top + 1 {
    lines.push(
      List
        .filled_by(last - left + 1, u => if layer.has((left + u, v)) { "." } else { "#" })
        .join("")
    )
  }

  lines
}

// Anywhere in a cave that's six tiles on a side.
type Spot = Int where -4200 <= it <= 4200
data FlatLeg { from: (Spot, Spot), to: (Spot, Spot), width: model.Narrow }

// Paints legs that lie in one layer, and compares that layer's slice with the model's.
fn expect_framed(axis: Axis, level: Int, flat: [FlatLeg]) {
  lines = flat.map(leg => {
    ends = [leg.from, leg.to].map(end => {
      var point: List<Int> = [end.0, end.1]
      point.insert(Int(axis), level * 50)
      point.map(at => space.metres(at)).join(",")
    })

    "{ends.join(" ")} {space.metres(leg.width)}"
  })

  var open = Set<Cell>()
  for line in lines { open.add_all(model.passage_along(model.leg(line))) }
  expect run_command("create c --from -45,-45,-45 --to 44,44,44") == CommandResult {}
  paint("ann", lines.join("\n"))
  expect run_command("slice c {axis}={space.metres(level * 50)}").stdout
    == framed(open, axis, level).join("\n") + "\n"
}

test "a slice with no window has every band of tiles, even past empty ones" {
  run_as_written()
  (axis, level) = (each(Axis.all), each(-31, 0))
  chamber = FlatLeg { from: (3000, -4200), to: (3000, -4200), width: 300 }
  ramp = FlatLeg { from: (-4200, 4200), to: (2000, -1000), width: 100 }
  with_machine(() => expect_framed(axis, level, [chamber, ramp]))
}

test "a slice with no window shows the model's layer" (
  axis: Axis,
  flat: [FlatLeg; 2],
  level: Spot,
) {
  with_machine(() => expect_framed(axis, level / 50, flat))
}

test "chambers connect while a passage joins them" {
  with_cave(() => {
    question = "connected c -10,-10,-10 20,20,20"
    paint("chambers", "-10,-10,-10 -10,-10,-10 6\n20,20,20 20,20,20 6")
    expect run_command(question) == CommandResult { exit_code: 1, stdout: "not connected\n" }
    paint("crawl", "-9,-9,-9 19,19,19 0.01")
    expect run_command(question) == CommandResult { stdout: "connected\n" }
    expect run_command("erase c crawl").exit_code == 0
    expect run_command(question) == CommandResult { exit_code: 1, stdout: "not connected\n" }
    for rock in ["0,0,0", "100000,0,-100000"] {
      expect run_command("connected c 20,20,20 {rock}")
        == CommandResult { exit_code: 1, stdout: "not connected: {rock} is in solid rock\n" }
    }
  })
}

test "either end of a question may be a station, which is named if it's in rock" {
  with_loop(() => {
    paint_notes("chambers", "hall = 9,20,9")
    for ends in ["entrance:3 0,0,0", "0,0,0 loop:1"] {
      expect run_command("connected c {ends}") == CommandResult { stdout: "connected\n" }
    }

    for (ends, rock) in [
      ("chambers:hall loop:1", "chambers:hall"),
      ("loop:1 chambers:hall", "chambers:hall"),
      ("9,20,9 chambers:hall", "9,20,9"),
    ] {
      expect run_command("connected c {ends}")
        == CommandResult { exit_code: 1, stdout: "not connected: {rock} is in solid rock\n" }
    }

    for ends in ["loop:2 loop:1", "chambers:hall loop:2"] {
      expect run_command("connected c {ends}") == refusal("there's no station named loop:2")
    }

    expect run_command("connected c hall loop:1").exit_code == 2
    paint("hall", "9,20,9 9,20,9 3")
    expect run_command("connected c chambers:hall loop:1")
      == CommandResult { exit_code: 1, stdout: "not connected\n" }
  })
}

test "stations and their surveys are sorted as in a list" {
  with_cave(() => {
    paint_notes("b", "2 = 0,0,2\n10 = 0,0,10\n1 = 0,0,1")
    paint_notes("b1", "1 = 1,1,1\nb:2 = 0,0,2")
    paint_notes("Z", "b:2 = 0,0,2")
    expect run_command("list c").stdout == "Z 0\nb 0\nb1 0\n"
    expect run_command("stations c").stdout
      == "b1:1 1,1,1 b1\nb:1 0,0,1 b\nb:10 0,0,10 b\nb:2 0,0,2 Z b b1\n"
  })
}
