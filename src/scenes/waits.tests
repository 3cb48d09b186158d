// Commands that overlap: they take turns, and only wait for those that they have to.
import tasks
import server/scenarios {
  CommandResult, check_concurrent, run_command, set_disk_fault, start_command, wait, write_file,
}
import ./caves {
  Concurrent, SmallCaveTile, leg_in_tile, legs_in_tiles, paint, paint_notes, reads, station_places,
  with_busy_cave, with_cave, with_stations,
}
import ./pausing { paint_waits, while_bob_is_suspended, while_suspended }

with scenarios

// The check shows that no painter wrote over another's tile, which the seals would otherwise hide.
test "two commands at once act as if one ran after the other" {
  set_time_limit(300s)
  (first, second) = (each(Concurrent.all), each(Concurrent.all))
  with_busy_cave(
    () => check_concurrent(first.arguments, second.arguments, reads: reads + ["check c"])
  )
}

test "a painter who stops while painting only holds up those who need his tiles" {
  (cy_legs, overlaps) = each(("far", false), ("cross", true))
  with_busy_cave(() => while_bob_is_suspended(() => {
    started = Clock.monotonic()
    expect run_command("paint c cy {cy_legs}").exit_code == 0
    expect (Clock.monotonic() - started > 30s) == overlaps
  }))
}

test "a painter who stops holds up no other tile, even for his own survey" {
  run_as_written()
  (survey, bobs) = (each("bob", "cy"), [1, 2, 4, 13, 25])
  with_cave(() => {
    write_file("scattered", legs_in_tiles(bobs))
    needed = each(0..bobs.size)
    while_suspended("paint c bob scattered", () => {
      for n in 0..27 {
        if not bobs.has(n) { expect not paint_waits(survey, leg_in_tile(n)) }
      }

      expect paint_waits(survey, leg_in_tile(bobs[needed]))
    })

    expect run_command("check c").stdout == "27 tiles, 0 stale\n"
  })
}

test "an erase that stops only holds up its own survey and its own tiles" {
  (survey, tile, waits) = each(("bob", 26, false), ("bob", 13, true), ("ann", 26, true))
  with_busy_cave(() => {
    while_suspended("erase c ann", () => { expect paint_waits(survey, leg_in_tile(tile)) == waits })
    expect run_command("list c").stdout == "{survey} 1\n"
  })
}

test "a traverse that stops only holds up those who need its tiles" {
  (survey, lines, waits) = each(
    ("cy", "9 = 20,20,20\n9 8 1 0 0 1", false),
    ("dee", "ann:1 1 1 0 0 1", false),
    ("dee", "ann:hall = 20,20,1", false),
    ("dee", "ann:2 1 1 0 0 1", true),
  )
  with_stations(() => while_suspended("traverse c cy onward", () => {
    started = Clock.monotonic()
    expect run_command("erase c bob") == CommandResult {}
    paint_notes(survey, lines)
    expect (Clock.monotonic() - started > 30s) == waits
  }))
}

test "nobody sees a paint that's under way, or waits for it to read" {
  with_busy_cave(() => {
    before = reads.map(read => run_command(read))
    while_bob_is_suspended(() => { expect reads.map(read => run_command(read)) == before })
  })
}

test "new painters queue behind a tidy that's waiting" {
  with_busy_cave(() => {
    while_bob_is_suspended(() => {
      tidying = start_command("tidy c")
      expect tidying.wait_for_exit(1s) is none
      expect start_command("paint c cy far").wait_for_exit(1s) is none
    })

    wait(5s)
    expect run_command("list c").stdout == "ann 1\nbob 2\ncy 1\n"
  })
}

// The painter waits in the survey's door, so the rename mustn't go through that a second time.
test "a rename to its own name and a painter don't wait for each other" {
  with_busy_cave(() => check_concurrent("rename c ann ann", "paint c ann east", reads: reads))
}

test "a rename that waits for a painter only holds up its own two names" {
  (names, exit_code) = each(("ann cy", 0), ("ann dee", 0), ("cy ann", 2))
  with_stations(() => {
    write_file("far", leg_in_tile(26))
    while_suspended("paint c ann far", () => {
      renaming = start_command("rename c {names}")
      expect renaming.wait_for_exit(1s) is none
      expect start_command("traverse c ann fix").wait_for_exit(1s) is none

      // These are in Ann's tiles, and have her stations.
      started = Clock.monotonic()
      paint("eve", "-2,1,1 2,1,1 1")
      paint_notes("eve", "ann:2 1 1 0 0 1")
      expect run_command("erase c bob") == CommandResult {}
      expect Clock.monotonic() - started < 1s

      expect renaming.wait_for_exit(2m) == exit_code
      expect station_places().has("ann:2") == (exit_code != 0)
    })
  })
}

// Runs the command while Ann's painters keep coming back to these tiles, one painter to each.
// Returns whether it succeeded before they had stopped.
fn gets_a_turn(command: Str, busy_tiles: [Int]) -> Bool {
  set_disk_fault(:slow(100ms))
  closing_time = Clock.monotonic() + 20s
  (is_in_time, _) = tasks.all(
    () => {
      _ = tasks.sleep(1s)
      run_command(command).exit_code == 0 and Clock.monotonic() < closing_time
    },
    () => tasks.map(busy_tiles, tile => {
      while Clock.monotonic() < closing_time {
        paint("ann", leg_in_tile(tile))
        _ = tasks.sleep(50ms)
      }
    }),
  )

  is_in_time
}

test "painters who never all pause at once don't keep another command out" {
  run_as_written()
  command = each("paint c bob across", "erase c ann", "check c")
  with_cave(() => {
    write_file("across", "-8,7,7 22,7,7 1")
    expect gets_a_turn(command, [12, 13, 14])
  })
}

test "every command gets a turn among steady painters, wherever they paint" (
  busy_tiles: [SmallCaveTile; 4],
) {
  run_as_written()
  set_time_limit(300s)
  command = each(Concurrent.all)
  with_busy_cave(() => {
    paint("eve", "2,1,1 16,3,1 0.5")
    expect gets_a_turn(command.arguments, busy_tiles)
  })
}
