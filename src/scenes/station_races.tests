// Commands that overlap and have the same station, which makes a traverse start again.
import tasks
import server/scenarios {
  CommandResult, check_concurrent, run_command, set_disk_fault, start_command, write_file,
}
import ./caves {
  legs_in_tiles, paint_notes, refusal, station_places, station_reads, with_cave, with_stations,
}
import ./pausing { at_each_operation, pause_midway, while_suspended }

with scenarios

// Four of these place ann:3, each somewhere else, and most of them share no tile.
table Rival  | arguments: Str {
  onward     | "traverse c cy onward"
  north      | "traverse c ann north"
  south      | "traverse c ann south"
  between    | "traverse c ann between"
  fix        | "traverse c ann fix"
  erase_ann  | "erase c ann"
  erase_bob  | "erase c bob"
  rename_ann | "rename c ann dee"
  rename_bob | "rename c bob dee"
  tidy       | "tidy c"
  stations   | "stations c"
  check      | "check c"
}

test "two commands that have the same station act as if one ran after the other" {
  set_time_limit(300s)
  (first, second) = (each(Rival.all), each(Rival.all))
  with_stations(
    () => check_concurrent(first.arguments, second.arguments, reads: station_reads + ["check c"])
  )
}

test "renames that share a name with each other or with a traverse take turns" {
  set_time_limit(300s)
  other = each("rename c cy ann", "rename c cy dee", "rename c bob ann", "traverse c cy onward")
  (first, second) = each(("rename c ann cy", other), (other, "rename c ann cy"))
  with_stations(() => check_concurrent(first, second, reads: station_reads + ["check c"]))
}

test "a traverse starts again if its station is placed meanwhile, and leaves no trace of before" {
  with_stations(() => {
    write_file("up", "1 3 2 0 90 0.5\n3 4 3 0 0 0.5")
    while_suspended("traverse c ann up", () => paint_notes("ann", "3 = -2,1,3\n4 = -2,4,4"))
    expect station_places().get("ann:4") == "-2,4,4"
    expect run_command("connected c ann:1 ann:4").exit_code == 0
    expect run_command("connected c -2,4,3 -2,4,3").stdout.ends_with("solid rock\n")
    expect run_command("check c").exit_code == 0
  })
}

// The second try needs tile 4 as well as 13. The painter has 4 and waits for 13, so if the traverse
// kept its first try's tile, each would wait for the other.
test "a traverse that starts again lets go of its tiles first" {
  run_as_written()
  with_cave(() => {
    write_file("down", "1 = 5,5,1\n1 2 0.2 0 -90 0.5")
    write_file("both", legs_in_tiles([4, 13]))
    while_suspended("traverse c ann down", () => {
      paint_notes("ann", "2 = 5,5,-1")
      painter = start_command("paint c bob both")
      expect painter.wait_for_exit(1s) is none
      expect painter.wait_for_exit(2m) == 0
    })

    expect run_command("list c").stdout == "ann 1\nbob 2\n"
    expect run_command("connected c ann:1 ann:2").stdout == "connected\n"
    expect run_command("check c").stdout == "2 tiles, 0 stale\n"
  })
}

test "a traverse is refused if another survey's station moves meanwhile, and doesn't follow it" {
  run_as_written()
  with_cave(() => {
    paint_notes("top", "1 = 5,5,5")
    write_file("hanging", "top:1 1 2 0 0 0.5")
    hung = pause_midway("traverse c cy hanging", () => {
      expect run_command("erase c top") == CommandResult {}
      paint_notes("top", "1 = 20,5,5")
    })

    expect hung == refusal("line 1: there's no station named top:1")
    expect run_command("stations c").stdout == "top:1 20,5,5 top\n"
    expect run_command("slice c z=5").stdout == "z = 5: solid rock\n"
  })
}

test "a trip never hangs from where a station was before it was corrected" {
  run_as_written()
  with_stations(() => {
    paint_notes("top", "1 = 5,5,5")
    write_file("hanging", "top:1 1 2 0 0 0.5")
    var ends = Set<Text?>()
    at_each_operation(
      () => run_command("traverse c cy hanging"),
      _ => {
        expect run_command("erase c top") == CommandResult {}
        _ = run_command("traverse c top", input: "1 = 20,5,5")
      },
      (hung, _) => {
        places = station_places()
        if hung.exit_code == 0 {
          expect run_command("connected c top:1 cy:1").exit_code == 0
          expect [("5,5,5", "5,7,5"), ("20,5,5", "20,7,5")].has((places["top:1"], places["cy:1"]))
        } else {
          expect hung == refusal("line 1: there's no station named top:1")
          expect run_command("connected c 5,6,5 5,6,5").exit_code == 1
        }

        expect run_command("check c").exit_code == 0
        ends.add(places.get("cy:1"))
      },
    )

    expect ends.size == 3
  })
}

// The trip has a large chamber, so the station is corrected several times while it's painted.
test "a station that keeps being corrected doesn't keep a traverse starting again" {
  run_as_written()
  with_cave(() => {
    paint_notes("top", "1 = 1,0,5")
    write_file("hanging", "top:1 1 2 0 0 0.5\n2 = 7,7,7\n2 3 0 0 0 40")
    set_disk_fault(:slow(100ms))
    closing_time = Clock.monotonic() + 30s
    _ = tasks.all(
      () => {
        hung = run_command("traverse c cy hanging")
        expect hung == refusal("line 1: there's no station named top:1")
          and Clock.monotonic() < closing_time
      },
      () => for n in 2..=20 {
        expect run_command("erase c top") == CommandResult {}
        paint_notes("top", "1 = {n},0,5")
      },
    )
  })
}

test "a rename doesn't wait for a trip that hangs from it, which finds its station gone" {
  run_as_written()
  with_stations(() => {
    hung = pause_midway("traverse c cy onward", () => {
      expect start_command("rename c ann dee").wait_for_exit(1s) == 0
    })

    expect hung == refusal("line 1: there's no station named ann:2")
    expect run_command("list c").stdout == "bob 0\ndee 1\n"
    expect run_command("check c").stdout == "2 tiles, 0 stale\n"
  })
}
