// A backup is restored, or the cave's file is otherwise meddled with, while a command is at work.
import file_details
import server/scenarios { CommandResult, main_host, remove_file, run_command, write_file }
import /src/space
import ./caves {
  Concurrent, damage_tile, paint, paint_notes, refusal, station_reads, with_busy_cave, with_cave,
  with_stations,
}
import ./files { all_files, bytes_of, cp, file_names, mv, put_back }
import ./pausing { at_each_operation, pause_midway, pause_when }

with scenarios

const replaced = CommandResult {
  exit_code: 3,
  stderr: "cave: the cave's file was replaced, moved or removed meanwhile\n",
}

// What another program may do to the cave's file, with no regard for its locks.
type Meddling =
  | copy_over
  | move_over
  | move_aside_and_over
  | begin_copy
  | move_away
  | remove
  | hard_link
  | leave_link

// Those that leave the backup under the cave's name.
const restores: List<Meddling> = [:copy_over, :move_over, :move_aside_and_over]

fn Meddling.run(self, backup: [u8]) {
  match self {
    :copy_over => cp(backup, "c")
    :move_over | :move_aside_and_over => {
      cp(backup, "backup")
      if self is :move_aside_and_over { mv("c", "other") }
      mv("backup", "c")
    }
    :begin_copy => cp(bytes_of("c")[..4096], "c")
    :move_away => mv("c", "other")
    :remove => remove_file("c")
    :hard_link => main_host().edit_disk(disk => {
      with Fs, Disk, FileInfo, FileControl = edit disk { file_details.make_hard_link("c", "other") }
    })
    :leave_link => {
      mv("c", "other")
      main_host().edit_disk(disk => {
        with Fs, Disk, FileInfo, FileControl = edit disk { file_details.make_symlink("other", "c") }
      })
    }
  }
}

test "a tidy doesn't undo a restore, or a paint that follows it" {
  run_as_written()
  with_cave(() => {
    paint("entrance", "0,0,0 6,0,0 1")
    paint("main", "-10,9,0 20,9,0 1")
    write_file("backup", bytes_of("c"))
    expect run_command("erase c entrance") == CommandResult {}
    tidied = pause_when(
      "tidy c",
      () => file_names().size == 3,  // It has begun its copy.
      () => {
        mv("backup", "c")
        paint("new", "0,20,0 6,20,0 1")
      },
    )

    expect run_command("list c").stdout == "entrance 1\nmain 1\nnew 1\n"
    expect tidied == replaced and file_names() == ["c"]
  })
}

// How many calls a tidy makes after its last look has begun, with the swap. They can't be one step.
const last_look = 4

test "whatever is done to the file while it's copied, a tidy leaves it so" {
  run_as_written()
  meddling = each(Meddling.all)
  expected = if meddling is :hard_link {
    refusal("the cave has another hard link, which a tidy would split off as a second cave")
  } else {
    replaced
  }

  with_cave(() => {
    paint("ann", "0,0,0 6,0,0 1")
    backup = bytes_of("c")
    expect run_command("erase c ann") == CommandResult {}
    paint("bob", "-10,9,0 20,9,0 1")
    var outcomes = List<(CommandResult, Bool)>()
    at_each_operation(
      () => run_command("tidy c"),
      _ => {
        is_copying = file_names() != ["c"]
        meddling.run(backup)
        var left = all_files()
        left.retain((name, _) => ["c", "other"].has(name))
        (is_copying, left)
      },
      (tidied, (is_copying, left)) => {
        if is_copying { outcomes.push((tidied, all_files() == left)) }

        // Before the copying, it may take the backup for the cave.
        if restores.has(meddling) and outcomes.is_empty() {
          expect run_command("list c").stdout == "ann 1\n"
        }
      },
    )

    expect outcomes.size > 2 * last_look
    for outcome in outcomes[..outcomes.size - last_look] { expect outcome == (expected, true) }
  })
}

test "a paint doesn't leave half of its legs in a backup that's copied over the cave" {
  run_as_written()
  (command, legs) = each(
    ("paint", "0,9,0 6,9,0 1\n-10,0,0 20,0,0 1"),
    ("traverse", "1 = 0,9,0\n1 2 6 90 0 1\n3 = -10,0,0\n3 4 30 90 0 1"),
  )
  with_cave(() => {
    backup = bytes_of("c")
    paint("main", "0,9,0 6,9,0 1")
    write_file("legs", legs)
    painted = pause_midway("{command} c main legs", () => write_file("c", backup))
    expect (painted, run_command("list c").stdout) == (replaced, "")
  })
}

// How a backup compares with the cave. A newer one is left when an earlier restore is regretted.
type Backup = empty | same | diverged | newer_erased | newer_overlapping | other_corners

// Makes it from the cave, and leaves the cave as it was.
fn Backup.make(self) -> List<u8> {
  untouched = bytes_of("c")
  if self is :empty | :diverged | :other_corners {
    remove_file("c")
    corners = if self is :other_corners {
      "--from -15,-15,0 --to 29,29,14"
    } else {
      "--from -15,-15,-15 --to 29,29,29"
    }

    expect run_command("create c {corners}") == CommandResult {}
  }

  match self {
    :empty | :same => {}
    :newer_erased => expect run_command("erase c ann") == CommandResult {}
    :newer_overlapping => paint("eve", "-2,2,1 16,2,1 1")
    :diverged | :other_corners => {
      paint_notes("ann", "1 = -3,1,1\n1 2 5 90 0 0.5")
      paint("eve", List.filled_by(300, n => "1,5,1 2,5,{space.metres(100 + n)} 1").join("\n"))
    }
  }

  backup = bytes_of("c")
  write_file("c", untouched)
  backup
}

// Returns how many writes the command has made before each of its file operations.
fn writes_before_each_operation(command: Str) -> List<Int> {
  // The disk counts syncs among its changes. Having it count them down too lets us leave them out.
  main_host().edit_disk(disk => { disk.syncs_before_failure = 1_000_000 })
  var counts = List<Int>()
  at_each_operation(
    () => (write_counter(), run_command(command)),
    _ => write_counter(),
    ((at_start, _), at_pause) => counts.push(at_pause - at_start),
  )

  main_host().edit_disk(disk => { disk.syncs_before_failure = none })
  counts
}

fn write_counter() -> Int {
  main_host().edit_disk(disk => disk.changes_tried + (disk.syncs_before_failure else 0))
}

fn answers() -> List<CommandResult> { (station_reads + ["check c"]).map(read => run_command(read)) }

test "whenever a backup is restored, it gets all of a change or none" {
  run_as_written()
  set_time_limit(300s)
  command = each(
    "paint c ann more",
    "traverse c ann more_notes",
    "traverse c ann fix",
    "erase c ann",
    "rename c ann dee",
    "rename c ann bob",
  )
  (kind, restore) = (each(Backup.all), each(restores))
  with_stations(() => {
    // Ann has the first leg of each, and the second leaves one of its tiles as it is.
    write_file("more", "-2,1,1 2,1,1 0.5\n2,1,1 16,1,1 0.5")
    write_file("more_notes", "1 2 4 90 0 0.5\n2 3 14 90 0 0.5")
    (untouched, backup) = (all_files(), kind.make())
    writes = writes_before_each_operation(command)
    write_file("c", backup)
    wholly = (run_command(command), answers())
    put_back(untouched)
    usual = run_command(command)
    is_in_backup = bytes_of("c") == backup
    put_back(untouched)
    var done = 0
    at_each_operation(
      () => run_command(command),
      _ => restore.run(backup),
      (ran, _) => {
        (written, is_as_restored) = (writes[done], bytes_of("c") == backup)
        done += 1
        if ran == replaced {
          // No look can stop the one write that it was about to make.
          is_writing = (writes.get(done) else written) > written
          expect is_as_restored or (restore is :copy_over and is_writing)
        } else if written == writes.last() or (is_in_backup and ran == usual) {
          // It had recorded its change already, or the backup is just what it was about to leave.
          expect ran == usual and is_as_restored
        } else {
          expect (ran, answers()) == wholly
        }
      },
    )

    expect done == writes.size
  })
}

test "no command calls a cave damaged for a restore that it met" {
  run_as_written()
  (command, kind) = (each(Concurrent.all), each(Backup.empty, Backup.diverged))
  with_busy_cave(() => {
    damage_tile(13)  // So a check reads the ledger twice.
    backup = kind.make()

    // `cp` may still be at work when the command ends.
    copied = backup[..each(0, 4096, backup.size)]
    at_each_operation(
      () => run_command(command.arguments),
      _ => cp(copied, "c"),
      (ran, _) => { expect ran.exit_code < 3 or ran == replaced },
      from: 2,  // A file that's half copied before the command's first look is just damaged.
    )
  })
}
