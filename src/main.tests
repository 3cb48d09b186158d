// The tests here and in scenes/ run the real main on a simulated machine. scenes/ has a file for
// each subject, and their helpers are in caves.tests, files.tests and pausing.tests.
import file_details
import server/scenarios {
  CommandResult, check_all_or_nothing, main_host, remove_file, run_command, write_file,
}
import ./scenes/caves {
  Concurrent, Mapper, create_small, damage_tile, entrance_notes, loop_notes, loop_report, paint,
  paint_notes, refusal, rename, station_reads, used_tiles, with_busy_cave, with_cave, with_loop,
  with_stations, wrong_width,
}
import ./scenes/files { all_files, bytes_of, cp, file_names, mv, put_back }
import ./scenes/pausing { at_each_operation, pause_midway, pause_when }

with scenarios

pub fn with_machine(scene: fn()) { scenarios.run(main, autostart: false, scene) }

test "create makes a file with a block for each tile, and never replaces one" {
  with_machine(() => {
    expect run_command(create_small) == CommandResult {}
    expect bytes_of("c").size == 28 * 4096
    expect run_command("create c --from 0,0,0 --to 1,1,1")
      == CommandResult { exit_code: 3, stderr: "cave: \"c\": it already exists\n" }
    expect bytes_of("c").size == 28 * 4096
    expect run_command("create d --from 1,2").exit_code == 2
  })
}

test "whatever fails, create makes a whole cave or none" {
  with_machine(() => check_all_or_nothing(create_small, reads: ["list c"]))
}

test "a file that isn't a whole cave is refused" {
  with_machine(() => {
    expect run_command(create_small).exit_code == 0
    expect run_command("list c") == CommandResult {}
    write_file("cut", bytes_of("c")[..8192])
    expect run_command("list cut")
      == CommandResult { exit_code: 3, stderr: "cave: the cave's ledger is damaged\n" }
    write_file("notes", "0,0,0 1,1,1 1\n")
    expect run_command("list notes")
      == CommandResult { exit_code: 3, stderr: "cave: it isn't a cave file\n" }
    expect run_command("list missing").exit_code == 3
  })
}

const blunder_notes = "entrance:1 1 5 0 0 1\n1 entrance:2 5 90 0 1\n"

test "a traverse paints each leg between its stations, and a repeat prints the same" {
  with_loop(() => {
    paint_notes("entrance", entrance_notes)
    expect run_command("traverse c loop loop --declination 2.5")
      == CommandResult { stdout: loop_report }

    // Each survey has these very legs already.
    paint("entrance", "20,0,-10 20,0,0 2\n0,0,0 20,0,0 1.5\n20,0,-10 24.92,8.53,-11.74 1")
    paint("loop", "24.92,8.53,-11.74 0,8.53,-11.74 1\n0,8.53,-11.74 0,0,0 1")
    expect run_command("list c").stdout == "entrance 3\nloop 2\n"

    paint("loop", "0,0,0 0,0,5 1")
    paint_notes("loop --declination -90", "1 2 3 90 0 1")
    expect run_command("list c").stdout == "entrance 3\nloop 4\n"
    expect run_command("check c").exit_code == 0
    expect run_command("connected c 0,0,5 0,11.53,-11.74").stdout == "connected\n"
  })
}

test "a miss that's over the limit is refused, and --allow sets another" {
  with_loop(() => {
    miss = "line 2: blunder:1 to entrance:2 misses by 15.81 m"
    before = bytes_of("c")
    expect run_command("traverse c blunder", input: blunder_notes)
      == refusal("{miss}, and the limit is 2 m")
    expect run_command("traverse c blunder --allow 15.8", input: blunder_notes)
      == refusal("{miss}, and the limit is 15.8 m")
    expect bytes_of("c") == before
    expect run_command("traverse c blunder --allow 15.81", input: blunder_notes)
      == CommandResult { stdout: "{miss}\n" }
  })
}

test "a traverse with one fault changes nothing" {
  with_loop(() => {
    before = bytes_of("c")
    corners = "which is from -15,-15,-15 to 29,29,29"
    for (line, message) in [
      ("1 2 3", "expected STATION = X,Y,Z or FROM TO TAPE COMPASS CLINO WIDTH"),
      ("1 2 3 0 0 150", wrong_width),
      ("1 loop:2 3 0 0 1", "there's no station named loop:2"),
      ("entrance:2 = 20,0,0.01", "entrance:2 is already placed at 20,0,0"),
      ("2 3 3 0 0 1", "nothing leads to side:2 or side:3 from a placed station"),
      ("1 2 30 0 0 1", "side:2 is outside the cave, {corners}"),
      ("1 2 26 0 0 2", "the leg from 0,3,0 to 0,29,0 doesn't fit in the cave, {corners}"),
    ] {
      expect run_command("traverse c side", input: "entrance:1 1 3 0 0 1\r\n# next\n{line}")
        == refusal("line 3: {message}")
    }

    for words in [
      "a:b",
      "a,b",
      "a=b",
      "'a#b'",
      "'a b'",
      "a --declination 180.01",
      "a --declination -180.01",
      "a --allow -1",
    ] {
      expect run_command("traverse c {words}", input: "1 = 0,0,0").exit_code == 2
    }

    expect run_command("traverse c side", input: "# nothing")
      == refusal("there are no legs to paint")
    main_host().edit_disk(disk => { disk.free_bytes = 0 })
    expect run_command("traverse c side", input: "1 = 20,20,20\n1 2 1 0 0 1")
      == refusal("the disk has no room for 1 new tile")
    expect bytes_of("c") == before
  })
}

test "notes that only fix stations make a survey of no legs, until it's erased" {
  with_cave(() => {
    paint_notes("chambers", "hall = 5,5,5")
    expect run_command("tidy c").exit_code == 0
    expect run_command("list c").stdout == "chambers 0\n" and used_tiles() == 0
    expect run_command("traverse c chambers", input: "hall = 5,5,6").exit_code == 2
    expect run_command("erase c chambers") == CommandResult {}
    expect run_command("erase c chambers") == refusal("there's no survey named chambers")
    paint_notes("chambers", "hall = 5,5,6")
  })
}

test "a station stays until every survey that named it is erased" {
  with_loop(() => {
    expect run_command("traverse c blunder", input: blunder_notes).exit_code == 2
    paint_notes("entrance", entrance_notes)
    if each(false, true) { expect run_command("tidy c").exit_code == 0 }
    expect run_command("stations c").stdout == """
      entrance:1 0,0,0 entrance loop
      entrance:2 20,0,0 entrance
      entrance:3 20,0,-10 entrance
      entrance:4 24.92,8.53,-11.74 entrance loop
      loop:1 0,8.53,-11.74 loop

      """
    expect run_command("erase c entrance") == CommandResult {}
    expect run_command("stations c").stdout
      == "entrance:1 0,0,0 loop\nentrance:4 24.92,8.53,-11.74 loop\nloop:1 0,8.53,-11.74 loop\n"
    expect run_command("connected c entrance:1 entrance:4")
      == CommandResult { stdout: "connected\n" }
    expect run_command("traverse c entrance", input: "1 = 1,0,0")
      == refusal("line 1: entrance:1 is already placed at 0,0,0")

    expect run_command("erase c loop") == CommandResult {}
    expect run_command("stations c") == CommandResult {}
    paint_notes("entrance", "1 = 1,0,0")
  })
}

test "a renamed survey keeps its legs and stations, and later notes carry on from them" {
  with_machine(() => {
    expect run_command("create c --from -15,-30,-15 --to 29,14,14") == CommandResult {}
    paint_notes("ent", "1 = 0,0,0\n1 2 20 090 0 1.5\n")
    paint_notes("ent2", "ent:2 1 5 000 0 1\n")
    rename("ent", "upper")
    if each(false, true) { expect run_command("tidy c").exit_code == 0 }
    expect run_command("rename c upper ent2") == refusal("there's already a survey named ent2")
    expect run_command("traverse c upper", input: "2 3 15 180 0 1\n3 1 25.3 306.87 0 1\n")
      == CommandResult { stdout: "line 2: upper:3 to upper:1 misses by 0.3 m\n" }
    expect run_command("stations c").stdout == """
      ent2:1 20,5,0 ent2
      upper:1 0,0,0 upper
      upper:2 20,0,0 ent2 upper
      upper:3 20,-15,0 upper

      """
    expect run_command("list c").stdout == "ent2 1\nupper 3\n"
  })
}

test "after a rename, the old names are unknown, and free for another survey" {
  with_loop(() => {
    paint("entrance", "0,0,0 0,0,5 1")
    rename("entrance", "upper")
    expect run_command("connected c upper:3 0,0,5").stdout == "connected\n"
    expect run_command("connected c entrance:3 0,0,5")
      == refusal("there's no station named entrance:3")
    expect run_command("traverse c loop loop")
      == refusal("line 1: there's no station named entrance:4")

    // Repeats with the new names add nothing.
    paint("upper", "0,0,0 0,0,5 1")
    paint_notes("upper", entrance_notes)
    write_file("loop", loop_notes.replace("entrance", "upper"))
    expect run_command("traverse c loop loop --declination 2.5").stdout
      == loop_report.replace("entrance", "upper")
    paint_notes("entrance", "1 = 9,9,9")
    expect run_command("list c").stdout == "entrance 0\nloop 2\nupper 4\n"

    expect run_command("erase c upper") == CommandResult {}
    expect run_command("connected c 0,0,5 0,0,5").stdout.ends_with("solid rock\n")
    expect run_command("stations c").stdout == """
      entrance:1 9,9,9 entrance
      loop:1 0,8.53,-11.74 loop
      upper:1 0,0,0 loop
      upper:4 24.92,8.53,-11.74 loop

      """
  })
}

test "any survey can be renamed, with no legs, or with a name that a traverse refuses" {
  with_stations(() => {
    paint("ann:1", "0,0,0 1,0,0 1")
    rename("ann:1", "höhle")
    rename("bob", "al")
    expect run_command("list c").stdout == "al 0\nann 1\nhöhle 1\n"
    expect run_command("stations c").stdout
      == "ann:1 -2,1,1 al ann\nann:2 2,1,1 ann\nann:hall 20,20,1 ann\n"
  })
}

test "a rename that's refused changes nothing" {
  with_stations(() => {
    before = bytes_of("c")
    for (names, message) in [
      ("cy dee", "there's no survey named cy"),
      ("cy ann", "there's no survey named cy"),
      ("cy cy", "there's no survey named cy"),
      ("ann bob", "there's already a survey named bob"),
      ("ann ann", "there's already a survey named ann"),
    ] {
      expect run_command("rename c {names}") == refusal(message)
    }

    for name in ["a:b", "a,b", "a=b", "'a#b'", "'a b'", "''", ""] {
      expect run_command("rename c ann {name}").exit_code == 2
    }

    expect bytes_of("c") == before
  })
}

test "a rename gives no second place to a station that an erased survey left" {
  with_stations(() => {
    paint_notes("wrong", "1 = -2,1,1.01")
    paint_notes("again", "1 = -2,1,1\n2 = 3,3,3")
    paint_notes("bob", "again:1 = -2,1,1\nann:hall = 20,20,1")
    expect run_command("erase c ann") == CommandResult {}
    before = bytes_of("c")
    expect run_command("rename c ann cy") == refusal("there's no survey named ann")
    expect run_command("rename c wrong ann")
      == refusal("there's already a station named ann:1, in another place")
    expect bytes_of("c") == before

    rename("again", "ann")
    expect run_command("stations c").stdout == """
      ann:1 -2,1,1 ann bob
      ann:2 3,3,3 ann
      ann:hall 20,20,1 bob
      wrong:1 -2,1,1.01 wrong

      """
  })
}

// That a survey's notes named the station `owner:number`. There are so few numbers and places that
// stations often meet.
data Mention { survey: Mapper, owner: Mapper, number: Bit, x: Bit }
type Bit = Int where 0 <= it <= 1

fn Mention.station(self) -> Text { "{@owner}:{@number}" }

fn has_two_places(all: [Mention]) -> Bool {
  all.any(a => all.any(b => a.station() == b.station() and a.x != b.x))
}

type Naming = fix(Mention) | erase(Mapper) | rename(Mapper, Mapper) | tidy

fn Naming.run(self) -> CommandResult {
  match self {
    :fix(new) => run_command("traverse c {new.survey}", input: "{new.station()} = {new.x},0,0")
    :erase(survey) => run_command("erase c {survey}")
    :rename(from, to) => run_command("rename c {from} {to}")
    :tidy => run_command("tidy c")
  }
}

// Returns the mentions that README.md says this step leaves, or none if it's refused.
fn Naming.leaves(self, all: [Mention]) -> List<Mention>? {
  var after = copy all
  match self {
    :fix(new) => {
      if new.owner != new.survey and all.all(one => one.station() != new.station()) { return none }
      after.push_unique(new)
    }
    :erase(survey) => {
      if all.all(one => one.survey != survey) { return none }
      after.retain(one => one.survey != survey)
    }
    :rename(from, to) => {
      if all.all(one => one.survey != from) or all.any(one => one.survey == to) { return none }
      for edit one in after {
        if one.survey == from { one.survey = to }
        if one.owner == from { one.owner = to }
      }
    }
    :tidy => {}
  }

  if has_two_places(after) { none } else { Set.of(after).keys() }
}

// Takes the steps, and compares each one's exit code and stations with the model's.
fn expect_stations(steps: [Naming]) {
  var mentions = List<Mention>()
  for step in steps {
    after = step.leaves(mentions)
    expect step.run().exit_code == if after is none { 2 } else { 0 }
    if after is some(left) { mentions = left }
    lines = mentions
      .group_by(one => "{one.station()} {one.x},0,0")
      .map((station, all) => "{station} {all.map(one => "{one.survey}").sorted().join(" ")}\n")
    expect run_command("stations c").stdout == lines.sorted().join("")
  }
}

// It starts with the rare case: Ann's survey is erased, and Bob's still names one of her stations.
test "any fixes, erases, renames and tidies leave the model's stations" (
  x: Bit,
  steps: [Naming; 16],
) {
  first = Mention { survey: :ann, owner: :ann, number: 0, x: 0 }
  start: List<Naming> = [
    :fix(first),
    :fix(Mention { ..first, survey: :bob }),
    :fix(Mention { survey: :bob, owner: :bob, number: 0, x }),
    :erase(:ann),
  ]
  with_cave(() => expect_stations(start + steps))
}

const replaced = CommandResult {
  exit_code: 3,
  stderr: "cave: the cave's file was replaced, moved or removed meanwhile\n",
}

test "a tidy doesn't undo a restore, or a paint that follows it" {
  run_as_written()
  with_cave(() => {
    paint("entrance", "0,0,0 6,0,0 1")
    paint("main", "-10,9,0 20,9,0 1")
    write_file("backup", bytes_of("c"))
    expect run_command("erase c entrance") == CommandResult {}
    tidied = pause_when(
      "tidy c",
      () => file_names().size == 3,  // It has begun its copy.
      () => {
        mv("backup", "c")
        paint("new", "0,20,0 6,20,0 1")
      },
    )

    expect run_command("list c").stdout == "entrance 1\nmain 1\nnew 1\n"
    expect tidied == replaced and file_names() == ["c"]
  })
}

// What another program may do to the cave's file, with no regard for its locks.
type Meddling =
  | copy_over
  | move_over
  | move_aside_and_over
  | begin_copy
  | move_away
  | remove
  | hard_link
  | leave_link

// Those that leave the backup under the cave's name.
const restores: List<Meddling> = [:copy_over, :move_over, :move_aside_and_over]

fn Meddling.run(self, backup: [u8]) {
  match self {
    :copy_over => cp(backup, "c")
    :move_over | :move_aside_and_over => {
      cp(backup, "backup")
      if self is :move_aside_and_over { mv("c", "other") }
      mv("backup", "c")
    }
    :begin_copy => cp(bytes_of("c")[..4096], "c")
    :move_away => mv("c", "other")
    :remove => remove_file("c")
    :hard_link => main_host().edit_disk(disk => {
      with Fs, Disk, FileInfo, FileControl = edit disk { file_details.make_hard_link("c", "other") }
    })
    :leave_link => {
      mv("c", "other")
      main_host().edit_disk(disk => {
        with Fs, Disk, FileInfo, FileControl = edit disk { file_details.make_symlink("other", "c") }
      })
    }
  }
}

// How many calls a tidy makes after its last look has begun, with the swap. They can't be one step.
const last_look = 4

test "whatever is done to the file while it's copied, a tidy leaves it so" {
  run_as_written()
  meddling = each(Meddling.all)
  expected = if meddling is :hard_link {
    refusal("the cave has another hard link, which a tidy would split off as a second cave")
  } else {
    replaced
  }

  with_cave(() => {
    paint("ann", "0,0,0 6,0,0 1")
    backup = bytes_of("c")
    expect run_command("erase c ann") == CommandResult {}
    paint("bob", "-10,9,0 20,9,0 1")
    var outcomes = List<(CommandResult, Bool)>()
    at_each_operation(
      () => run_command("tidy c"),
      _ => {
        is_copying = file_names() != ["c"]
        meddling.run(backup)
        var left = all_files()
        left.retain((name, _) => ["c", "other"].has(name))
        (is_copying, left)
      },
      (tidied, (is_copying, left)) => {
        if is_copying { outcomes.push((tidied, all_files() == left)) }

        // Before the copying, it may take the backup for the cave.
        if restores.has(meddling) and outcomes.is_empty() {
          expect run_command("list c").stdout == "ann 1\n"
        }
      },
    )

    expect outcomes.size > 2 * last_look
    for outcome in outcomes[..outcomes.size - last_look] { expect outcome == (expected, true) }
  })
}

test "a paint doesn't leave half of its legs in a backup that's copied over the cave" {
  run_as_written()
  (command, legs) = each(
    ("paint", "0,9,0 6,9,0 1\n-10,0,0 20,0,0 1"),
    ("traverse", "1 = 0,9,0\n1 2 6 90 0 1\n3 = -10,0,0\n3 4 30 90 0 1"),
  )
  with_cave(() => {
    backup = bytes_of("c")
    paint("main", "0,9,0 6,9,0 1")
    write_file("legs", legs)
    painted = pause_midway("{command} c main legs", () => write_file("c", backup))
    expect (painted, run_command("list c").stdout) == (replaced, "")
  })
}

// How a backup compares with the cave. A newer one is left when an earlier restore is regretted.
type Backup = empty | same | diverged | newer_erased | newer_overlapping | other_corners

// Makes it from the cave, and leaves the cave as it was.
fn Backup.make(self) -> List<u8> {
  untouched = bytes_of("c")
  if self is :empty | :diverged | :other_corners {
    remove_file("c")
    corners = if self is :other_corners {
      "--from -15,-15,0 --to 29,29,14"
    } else {
      "--from -15,-15,-15 --to 29,29,29"
    }

    expect run_command("create c {corners}") == CommandResult {}
  }

  match self {
    :empty | :same => {}
    :newer_erased => expect run_command("erase c ann") == CommandResult {}
    :newer_overlapping => paint("eve", "-2,2,1 16,2,1 1")
    :diverged | :other_corners => {
      paint_notes("ann", "1 = -3,1,1\n1 2 5 90 0 0.5")
      paint("eve", List.filled_by(300, n => "1,5,1 2,5,{space.metres(100 + n)} 1").join("\n"))
    }
  }

  backup = bytes_of("c")
  write_file("c", untouched)
  backup
}

// Returns how many writes the command has made before each of its file operations.
fn writes_before_each_operation(command: Str) -> List<Int> {
  // The disk counts syncs among its changes. Having it count them down too lets us leave them out.
  main_host().edit_disk(disk => { disk.syncs_before_failure = 1_000_000 })
  var counts = List<Int>()
  at_each_operation(
    () => (write_counter(), run_command(command)),
    _ => write_counter(),
    ((at_start, _), at_pause) => counts.push(at_pause - at_start),
  )

  main_host().edit_disk(disk => { disk.syncs_before_failure = none })
  counts
}

fn write_counter() -> Int {
  main_host().edit_disk(disk => disk.changes_tried + (disk.syncs_before_failure else 0))
}

fn answers() -> List<CommandResult> { (station_reads + ["check c"]).map(read => run_command(read)) }

test "whenever a backup is restored, it gets all of a change or none" {
  run_as_written()
  set_time_limit(300s)
  command = each(
    "paint c ann more",
    "traverse c ann more_notes",
    "traverse c ann fix",
    "erase c ann",
    "rename c ann dee",
    "rename c ann bob",
  )
  (kind, restore) = (each(Backup.all), each(restores))
  with_stations(() => {
    // Ann has the first leg of each, and the second leaves one of its tiles as it is.
    write_file("more", "-2,1,1 2,1,1 0.5\n2,1,1 16,1,1 0.5")
    write_file("more_notes", "1 2 4 90 0 0.5\n2 3 14 90 0 0.5")
    (untouched, backup) = (all_files(), kind.make())
    writes = writes_before_each_operation(command)
    write_file("c", backup)
    wholly = (run_command(command), answers())
    put_back(untouched)
    usual = run_command(command)
    is_in_backup = bytes_of("c") == backup
    put_back(untouched)
    var done = 0
    at_each_operation(
      () => run_command(command),
      _ => restore.run(backup),
      (ran, _) => {
        (written, is_as_restored) = (writes[done], bytes_of("c") == backup)
        done += 1
        if ran == replaced {
          // No look can stop the one write that it was about to make.
          is_writing = (writes.get(done) else written) > written
          expect is_as_restored or (restore is :copy_over and is_writing)
        } else if written == writes.last() or (is_in_backup and ran == usual) {
          // It had recorded its change already, or the backup is just what it was about to leave.
          expect ran == usual and is_as_restored
        } else {
          expect (ran, answers()) == wholly
        }
      },
    )

    expect done == writes.size
  })
}

test "no command calls a cave damaged for a restore that it met" {
  run_as_written()
  (command, kind) = (each(Concurrent.all), each(Backup.empty, Backup.diverged))
  with_busy_cave(() => {
    damage_tile(13)  // So a check reads the ledger twice.
    backup = kind.make()

    // `cp` may still be at work when the command ends.
    copied = backup[..each(0, 4096, backup.size)]
    at_each_operation(
      () => run_command(command.arguments),
      _ => cp(copied, "c"),
      (ran, _) => { expect ran.exit_code < 3 or ran == replaced },
      from: 2,  // A file that's half copied before the command's first look is just damaged.
    )
  })
}
