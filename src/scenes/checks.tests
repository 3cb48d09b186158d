// What a `check` counts, and who it waits for.
import sim
import tasks
import server/scenarios {
  CommandResult, check_concurrent, run_command, set_disk_fault, start_command, write_file,
}
import ./caves {
  SmallCaveTile, along_x, damage_tile, leg_in_tile, legs_in_tiles, paint, with_busy_cave, with_cave,
}
import ./files { bytes_of }
import ./pausing { at_each_operation, paint_waits, while_bob_is_suspended, while_suspended }

with scenarios

test "a damaged tile changes no answer, and a paint or a tidy mends it" {
  with_cave(() => {
    paint("ann", "-2,0,0 1,0,0 0.5")
    expect run_command("check c") == CommandResult { stdout: "2 tiles, 0 stale\n" }
    var file = bytes_of("c")
    file[14 * 4096] ^= 0xff  // The first voxels of the middle tile, from 0,0,0 eastward.
    write_file("c", file)
    expect run_command("check c") == CommandResult { exit_code: 1, stdout: "2 tiles, 1 stale\n" }
    expect along_x() == "##.......####"

    expect run_command(each("tidy c", "paint c bob"), input: "5,5,5 6,6,6 1").exit_code == 0
    expect run_command("check c") == CommandResult { stdout: "2 tiles, 0 stale\n" }
    expect along_x() == "##.......####"
  })
}

test "a check that waits for a painter doesn't hold up one who's far below him" {
  with_busy_cave(() => while_bob_is_suspended(() => {
    expect start_command("check c").wait_for_exit(1s) is none
    expect not paint_waits("trip", "0,0,-10 6,0,-10 1")
  }))
}

test "wherever a check waits, all the other tiles can be painted and erased" (
  busy_tiles: [SmallCaveTile; 3],
) {
  run_as_written()
  set_time_limit(300s)
  command = each("paint c bob scattered", "erase c ann")
  with_cave(() => {
    write_file("scattered", legs_in_tiles(busy_tiles))
    expect run_command("paint c ann scattered") == CommandResult {}
    others = List.filled_by(27, n => n).filter(n => not busy_tiles.has(n))
    while_suspended(command, () => {
      expect start_command("check c").wait_for_exit(1s) is none
      started = Clock.monotonic()
      paint("cy", legs_in_tiles(others))
      expect run_command("erase c cy") == CommandResult {}
      expect Clock.monotonic() - started < 1s
    })
  })
}

test "a check counts stale tiles as they were before or after a change" {
  set_time_limit(300s)
  change =
    each("paint c bob east", "paint c ann cross", "erase c ann", "rename c ann dee", "tidy c")
  (first, second) = each(("check c", change), (change, "check c"))
  with_busy_cave(() => {
    paint("eve", leg_in_tile(0))
    for n in [0, 12, 13] { damage_tile(n) }
    check_concurrent(first, second, reads: ["check c", "list c"])
  })
}

// The painter goes through the file backward, so he may write tiles that the check has passed.
test "a check finds all the stale tiles of a painter who's killed while it waits" {
  run_as_written()
  set_time_limit(300s)
  (command, goes_on) = (each("paint c bob backward", "erase c ann"), each(false, true))
  with_cave(() => {
    paint("eve", legs_in_tiles([0, 1, 2, 3]))
    write_file("backward", legs_in_tiles([3, 2, 1, 0]))
    expect run_command("paint c ann backward") == CommandResult {}
    var found = Set<Text>()
    at_each_operation(
      () => {
        painter = start_command(command)
        if painter.wait_for_exit(5s) is none { painter.signal(:kill) }
      },
      painter => {
        started = start_command("check c")
        is_waiting = started.wait_for_exit(1s) is none
        if not is_waiting { expect started.stdout() == "4 tiles, 0 stale\n" }

        // If he goes on, it's only as far as his next sync.
        if goes_on { set_disk_fault(:slow(10s), optional: true) } else { sim.kill(painter) }
        (started, is_waiting)
      },
      (_, (started, had_to_wait)) => {
        exit_code = started.wait_for_exit(1m)
        set_disk_fault(:ok, optional: true)
        if had_to_wait {
          later = run_command("check c")
          expect (exit_code, started.stdout()) == (some(later.exit_code), later.stdout)
          found.add(later.stdout)
        }
      },
    )

    expect found.has("4 tiles, 4 stale\n") and found.has("4 tiles, 1 stale\n") != goes_on
  })
}

// Unlike Ann's painters, these change their tiles' seals each time, and then change them back.
test "a check among steady paints and erases counts just the tile that's damaged" (
  busy_tiles: [(SmallCaveTile, SmallCaveTile); 4],
  choice: u8,
) {
  run_as_written()
  set_time_limit(300s)
  all = List.filled_by(27, n => n)
  quiet = all.filter(n => busy_tiles.all(((a, b)) => a != n and b != n))
  with_cave(() => {
    paint("ann", legs_in_tiles(all))
    damage_tile(quiet[choice % quiet.size])
    set_disk_fault(:slow(100ms))
    closing_time = Clock.monotonic() + 10s
    _ = tasks.all(
      () => for _ in 0..3 {
        _ = tasks.sleep(470ms)
        expect run_command("check c")
          == CommandResult { exit_code: 1, stdout: "27 tiles, 1 stale\n" }
        expect Clock.monotonic() < closing_time
      },
      () => tasks.map([0, 1, 2, 3], n => {
        while Clock.monotonic() < closing_time {
          paint("s{n}", legs_in_tiles([busy_tiles[n].0, busy_tiles[n].1]))
          expect run_command("erase c s{n}") == CommandResult {}
        }
      }),
    )
  })
}
