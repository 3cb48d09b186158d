// Commands that are killed, lose power or meet a failing disk.
import tasks
import server/scenarios {
  CommandResult, check_all_or_nothing, power_loss, run_command, set_disk_fault,
}
import /src/space
import ./caves {
  paint, reads, refusal, station_places, station_reads, with_busy_cave, with_stations,
}

with scenarios

test "whatever fails, a change happens completely or not at all" {
  set_time_limit(300s)
  command = each("paint c bob east", "paint c ann cross", "erase c ann", "tidy c")
  with_busy_cave(() => check_all_or_nothing(command, reads: reads))
}

test "whatever fails, stations come and go together with their legs" {
  set_time_limit(300s)
  command =
    each("traverse c cy onward", "traverse c ann fix", "erase c ann", "rename c ann dee", "tidy c")
  with_stations(() => check_all_or_nothing(command, reads: station_reads))
}

// Expects all of a survey's two legs if its paint succeeded, and otherwise all or none.
fn expect_whole(survey: Str, from: Str, to: Str, painted: CommandResult) {
  is_listed = run_command("list c").stdout.contains("{survey} 2\n")
  expect is_listed or painted.exit_code != 0
  if is_listed {
    expect run_command("connected c {from} {to}").stdout == "connected\n"
  } else {
    for end in [from, to] {
      expect run_command("connected c {end} {end}").stdout.contains("solid rock")
    }
  }
}

test "painters who overlap each other and a tidy lose nothing, whatever fails" {
  set_time_limit(300s)
  with_busy_cave(() => {
    commands = ["paint c bob east", "paint c cy cross", "tidy c"]
    results = simulate(() => tasks.map(commands, command => run_command(command)))
    expect run_command("paint c dee far").exit_code == 0
    power_loss()
    expect_whole("bob", "3,1,1", "16,3,1", results[0])
    expect_whole("cy", "-1,3,1", "1,-2,1", results[1])
    expect run_command("connected c -2,1,1 2,1,1").exit_code == 0
    expect run_command("connected c 20,20,20 22,20,20").exit_code == 0
  })
}

test "a paint after a failed command outlasts a power cut" {
  with_busy_cave(() => {
    command = each("tidy c", "paint c cy cross", "erase c ann", "rename c ann dee")
    _ = simulate(() => run_command(command))
    painted = run_command("paint c bob east")
    expect painted.exit_code == 0
    before = reads.map(read => run_command(read))
    power_loss()
    expect_whole("bob", "3,1,1", "16,3,1", painted)
    expect reads.map(read => run_command(read)) == before
  })
}

// The fresh copy fails too, so the next painter meets what the failed sync left. Those tiles are
// lost for good, which the scene would object to, but that changes no answer.
test "a paint outlasts a power cut, even after the disk has been failing" {
  with_busy_cave(() => {
    set_disk_fault(:error_after(1), checks_next_run: false)
    long = List.filled_by(300, n => "1,1,1 2,2,{space.metres(n)} 1").join("\n")
    failed = run_command("paint c cy", input: long)
    expect failed.exit_code == 3 and failed.stderr.contains("run a tidy")
    set_disk_fault(:ok, optional: true, checks_next_run: false)

    paint("dee", long)
    power_loss()
    expect run_command("list c").stdout == "ann 1\ndee 300\n"
    expect run_command("connected c -2,1,1 2,2,2.5").stdout == "connected\n"
  })
}

test "rivals for a station leave it one place, where its legs end, whatever fails" {
  set_time_limit(300s)
  with_stations(() => {
    commands = ["traverse c ann north", "traverse c ann south", "traverse c ann between", "tidy c"]
    results = simulate(() => tasks.map(commands, command => run_command(command)))
    power_loss()
    places = station_places()
    expect places.has("ann:4") or results[0].exit_code != 0
    expect places.has("ann:5") or results[1].exit_code != 0
    expect places.has("ann:3") or results[2].exit_code != 0
    for (end, place) in [("ann:4", "5,22,1"), ("ann:5", "5,-7,1")] {
      expect run_command("connected c {place} {place}").exit_code == Int(not places.has(end))
      if places.has(end) { expect run_command("connected c ann:3 {end}").exit_code == 0 }
    }

    expect run_command("list c").stdout == "ann {1 + Int(places.has("ann:3"))}\nbob 0\n"
  })
}

test "a rename among painters and a tidy is whole, and loses no leg, whatever fails" {
  set_time_limit(300s)
  with_stations(() => {
    commands = ["rename c ann dee", "traverse c ann north", "traverse c cy onward", "tidy c"]
    results = simulate(() => tasks.map(commands, command => run_command(command)))
    power_loss()
    places = station_places()
    (now, gone) = if places.has("dee:1") { ("dee", "ann") } else { ("ann", "dee") }
    expect now == "dee" or results[0].exit_code != 0
    for own in ["1", "2", "hall"] {
      expect places.has("{now}:{own}") and not places.has("{gone}:{own}")
    }

    expect run_command("connected c {now}:1 {now}:2").exit_code == 0
    expect run_command("connected c 5,20,1 5,22,1").exit_code == 0 or results[1].exit_code != 0
    expect run_command("connected c {now}:1 cy:1").exit_code == 0 or results[2].exit_code != 0
  })
}

test "a name that a second try reports as gone stays gone after a power cut" {
  with_stations(() => {
    _ = simulate(() => run_command("rename c ann cy"))

    // Until this try, a power cut may still undo a first one that was killed.
    again = run_command("rename c ann cy")
    expect again == CommandResult {} or again == refusal("there's no survey named ann")
    power_loss()
    expect run_command("list c").stdout == "bob 0\ncy 1\n"
  })
}

test "a name that's reported as gone stays gone, though a rename's last sync and its tidy failed" {
  with_stations(() => {
    set_disk_fault(:error_after(2), checks_next_run: false)
    failed = run_command("rename c ann cy")
    expect failed.exit_code == 3 and failed.stderr.contains("run a tidy")
    set_disk_fault(:ok, optional: true, checks_next_run: false)

    expect run_command("rename c ann cy") == refusal("there's no survey named ann")
    power_loss()
    expect run_command("list c").stdout == "bob 0\ncy 1\n"
  })
}
