// What a paint adds to a survey, how its legs are counted, and when it's refused.
import server/scenarios { CommandResult, main_host, run_command, write_file }
import /src/main { with_machine }
import /src/space { Axis }
import ./caves { create_roomy, paint, paint_notes, refusal, with_cave, wrong_width }
import ./files { bytes_of }

with scenarios

test "paint adds legs to a survey, from a file or a pipe, and each only once" {
  with_cave(() => {
    write_file("trip", "# The entrance\n0,0,0 5,0,0 1\n\n5,0,0 5,5,0 1\r\n")
    expect run_command("paint c bob trip") == CommandResult {}
    paint("bob", "5,0,0 5,5,0 1\n5,5,0 5,5,5 1")
    paint("ann", "0,0,0 5,0,0 1")
    expect run_command("list c") == CommandResult { stdout: "ann 1\nbob 3\n" }
  })
}

test "a paint with one bad leg paints none" {
  with_cave(() => {
    before = bytes_of("c")
    expect run_command("paint c ann", input: "0,0,0 1,0,0 1\n0,0,0 1,0,0")
      == refusal("line 2: expected two points and a width, as in 0,0,0 12.5,3,-1 2")
    expect run_command("paint c ann", input: "0,0,0 1,0,0 1\n0,0,0 29,0,0 1") == refusal(
      "the leg from 0,0,0 to 29,0,0 doesn't fit in the cave, which is from -15,-15,-15 to 29,29,29"
    )
    expect run_command("paint c ann", input: "# nothing") == refusal("there are no legs to paint")
    expect run_command("paint c 'two words'", input: "0,0,0 1,0,0 1").exit_code == 2
    main_host().edit_disk(disk => { disk.free_bytes = 5 * 4096 })
    expect run_command("paint c ann", input: "0,0,0 0,0,0 2")
      == refusal("the disk has no room for 8 new tiles")
    expect bytes_of("c") == before
  })
}

test "a width in the wrong unit is refused, and doesn't join two passages" {
  run_as_written()
  with_machine(() => {
    expect run_command(create_roomy) == CommandResult {}
    paint("pair", "0,0,0 6,0,0 1\n0,40,0 6,40,0 1")
    expect run_command("paint c pair", input: "6,0,0 6,40,0 1\n6,0,0 9,0,0 150")
      == refusal("line 2: {wrong_width}")
    expect run_command("connected c 0,0,0 0,40,0")
      == CommandResult { exit_code: 1, stdout: "not connected\n" }
  })
}

test "a paint only needs room for its new tiles, and erased ones are new" {
  with_cave(() => {
    paint("ann", "5,5,5 20,5,5 1")
    paint("gone", "5,20,5 5,20,5 1")
    expect run_command("erase c gone").exit_code == 0
    lines = "5,6,5 20,6,5 1\n5,6,5 5,20,5 1\n5,6,5 5,6,20 1"
    main_host().edit_disk(disk => { disk.free_bytes = 2 * 4096 - 1 })
    expect run_command("paint c bob", input: lines)
      == refusal("the disk has no room for 2 new tiles")
    main_host().edit_disk(disk => { disk.free_bytes = 2 * 4096 })
    paint("bob", lines)
    main_host().edit_disk(disk => { disk.free_bytes = 0 })
    expect run_command("paint c bob", input: "20,20,20 20,20,20 1")
      == refusal("the disk has no room for 1 new tile")
  })
}

// Returns the point that's `at` centimetres along one axis, and at 5 metres on the other two.
fn on_axis(axis: Axis, at: Int) -> Text {
  Axis.all.map(other => if other == axis { space.metres(at) } else { "5" }).join(",")
}

test "a leg may fill the cave's outermost layer, but not reach the next" {
  axis = each(Axis.all)
  (wall, outward) = each((-1500, -1), (2900, 1))
  with_cave(() => {
    before = bytes_of("c")
    (inside, outside) = (on_axis(axis, wall - 50 * outward), on_axis(axis, wall + 50 * outward))
    for ends in ["5,5,5 {inside}", "{inside} 5,5,5"] {
      refused = run_command("paint c ann", input: "{ends} 2")
      expect refused.exit_code == 2 and refused.stderr.contains("doesn't fit in the cave")
    }

    expect bytes_of("c") == before
    paint("ann", "5,5,5 {inside} 1.99")
    expect run_command("connected c 5,5,5 {on_axis(axis, wall)}").stdout == "connected\n"
    expect run_command("connected c 5,5,5 {outside}").stdout.ends_with("is in solid rock\n")
  })
}

test "a leg that's read from both ends counts once, and its backsight's miss is printed" {
  with_cave(() => {
    notes = "1 = 0,0,0\n1 2 20 090 0 1\n2 3 20 000 0 1\n3 1 28.5 225 0 1\n2 1 20.1 270 0 1\n3 2 20 180 0 2\n"
    expect run_command("traverse c a", input: notes).stdout
      == "line 4: a:3 to a:1 misses by 0.21 m\nline 5: a:2 to a:1 misses by 0.1 m\n"
    paint("b", "0,0,5 10,0,5 1\n\u{feff}10,0,5 0,0,5 1\n\u{feff}10,0,5 10,4,5 1\n")
    expect run_command("list c").stdout == "a 4\nb 2\n"
  })
}

// A leg between two of four points, so that the same pair often comes again.
type Corner = Int where 0 <= it <= 3
data Reading { from: Corner, to: Corner, is_wide: Bool, is_traversed: Bool, is_sent: Bool }

test "a survey's count is of its different pairs of places and widths" (readings: [Reading; 10]) {
  places = ["0,0,0", "1,0,0", "0,1,0", "0,0,1"]
  with_cave(() => {
    paint_notes("ann", List.filled_by(4, n => "{n} = {places[n]}").join("\n"))
    var different = Set<(Int, Int, Bool)>(), lines = List<Text>()
    for at, reading in readings {
      (from, to, width) = (reading.from, reading.to, if reading.is_wide { "2" } else { "1" })
      different.add((min(from, to), max(from, to), reading.is_wide))
      if reading.is_traversed and from != to {
        expect run_command("traverse c ann", input: "{from} {to} 0 0 0 {width}").exit_code == 0
      } else {
        lines.push("{places[from]} {places[to]} {width}")
      }

      if not lines.is_empty() and (reading.is_sent or at == readings.size - 1) {
        paint("ann", lines.join("\n"))
        lines.clear()
      }
    }

    if each(false, true) { expect run_command("tidy c").exit_code == 0 }
    expect run_command("list c").stdout == "ann {different.size}\n"
    expect run_command("check c").exit_code == 0
  })
}
