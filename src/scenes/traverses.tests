// What a traverse paints and prints, when it's refused, and how long its stations stay.
import server/scenarios { CommandResult, main_host, run_command, write_file }
import /src/main { with_machine }
import ./caves {
  entrance_notes, loop_report, paint, paint_notes, refusal, used_tiles, with_cave, with_loop,
  wrong_width,
}
import ./files { bytes_of }

with scenarios

const blunder_notes = "entrance:1 1 5 0 0 1\n1 entrance:2 5 90 0 1\n"

test "a traverse paints each leg between its stations, and a repeat prints the same" {
  with_loop(() => {
    paint_notes("entrance", entrance_notes)
    expect run_command("traverse c loop loop --declination 2.5")
      == CommandResult { stdout: loop_report }

    // Each survey has these very legs already.
    paint("entrance", "20,0,-10 20,0,0 2\n0,0,0 20,0,0 1.5\n20,0,-10 24.92,8.53,-11.74 1")
    paint("loop", "24.92,8.53,-11.74 0,8.53,-11.74 1\n0,8.53,-11.74 0,0,0 1")
    expect run_command("list c").stdout == "entrance 3\nloop 2\n"

    paint("loop", "0,0,0 0,0,5 1")
    paint_notes("loop --declination -90", "1 2 3 90 0 1")
    expect run_command("list c").stdout == "entrance 3\nloop 4\n"
    expect run_command("check c").exit_code == 0
    expect run_command("connected c 0,0,5 0,11.53,-11.74").stdout == "connected\n"
  })
}

test "a miss that's over the limit is refused, and --allow sets another" {
  with_loop(() => {
    miss = "line 2: blunder:1 to entrance:2 misses by 15.81 m"
    before = bytes_of("c")
    expect run_command("traverse c blunder", input: blunder_notes)
      == refusal("{miss}, and the limit is 2 m")
    expect run_command("traverse c blunder --allow 15.8", input: blunder_notes)
      == refusal("{miss}, and the limit is 15.8 m")
    expect bytes_of("c") == before
    expect run_command("traverse c blunder --allow 15.81", input: blunder_notes)
      == CommandResult { stdout: "{miss}\n" }
  })
}

test "a traverse with one fault changes nothing" {
  with_loop(() => {
    before = bytes_of("c")
    corners = "which is from -15,-15,-15 to 29,29,29"
    for (line, message) in [
      ("1 2 3", "expected STATION = X,Y,Z or FROM TO TAPE COMPASS CLINO WIDTH"),
      ("1 2 3 0 0 150", wrong_width),
      ("1 loop:2 3 0 0 1", "there's no station named loop:2"),
      ("entrance:2 = 20,0,0.01", "entrance:2 is already placed at 20,0,0"),
      ("2 3 3 0 0 1", "nothing leads to side:2 or side:3 from a placed station"),
      ("1 2 30 0 0 1", "side:2 is outside the cave, {corners}"),
      ("1 2 26 0 0 2", "the leg from 0,3,0 to 0,29,0 doesn't fit in the cave, {corners}"),
    ] {
      expect run_command("traverse c side", input: "entrance:1 1 3 0 0 1\r\n# next\n{line}")
        == refusal("line 3: {message}")
    }

    for words in [
      "a:b",
      "a,b",
      "a=b",
      "'a#b'",
      "'a b'",
      "a --declination 180.01",
      "a --declination -180.01",
      "a --allow -1",
    ] {
      expect run_command("traverse c {words}", input: "1 = 0,0,0").exit_code == 2
    }

    expect run_command("traverse c side", input: "# nothing")
      == refusal("there are no legs to paint")
    main_host().edit_disk(disk => { disk.free_bytes = 0 })
    expect run_command("traverse c side", input: "1 = 20,20,20\n1 2 1 0 0 1")
      == refusal("the disk has no room for 1 new tile")
    expect bytes_of("c") == before
  })
}

test "notes that only fix stations make a survey of no legs, until it's erased" {
  with_cave(() => {
    paint_notes("chambers", "hall = 5,5,5")
    expect run_command("tidy c").exit_code == 0
    expect run_command("list c").stdout == "chambers 0\n" and used_tiles() == 0
    expect run_command("traverse c chambers", input: "hall = 5,5,6").exit_code == 2
    expect run_command("erase c chambers") == CommandResult {}
    expect run_command("erase c chambers") == refusal("there's no survey named chambers")
    paint_notes("chambers", "hall = 5,5,6")
  })
}

test "a station stays until every survey that named it is erased" {
  with_loop(() => {
    expect run_command("traverse c blunder", input: blunder_notes).exit_code == 2
    paint_notes("entrance", entrance_notes)
    if each(false, true) { expect run_command("tidy c").exit_code == 0 }
    expect run_command("stations c").stdout == """
      entrance:1 0,0,0 entrance loop
      entrance:2 20,0,0 entrance
      entrance:3 20,0,-10 entrance
      entrance:4 24.92,8.53,-11.74 entrance loop
      loop:1 0,8.53,-11.74 loop

      """
    expect run_command("erase c entrance") == CommandResult {}
    expect run_command("stations c").stdout
      == "entrance:1 0,0,0 loop\nentrance:4 24.92,8.53,-11.74 loop\nloop:1 0,8.53,-11.74 loop\n"
    expect run_command("connected c entrance:1 entrance:4")
      == CommandResult { stdout: "connected\n" }
    expect run_command("traverse c entrance", input: "1 = 1,0,0")
      == refusal("line 1: entrance:1 is already placed at 0,0,0")

    expect run_command("erase c loop") == CommandResult {}
    expect run_command("stations c") == CommandResult {}
    paint_notes("entrance", "1 = 1,0,0")
  })
}

test "a trip that hangs from an erased one keeps its passage, and the station that it named" {
  with_machine(() => {
    expect run_command("create c --from -10,-10,-10 --to 10,10,10") == CommandResult {}
    write_file("trip.txt", "1 = 0,0,0\r\n1 2 2 090 0 0.5 # a crawl\r\nhall = 5,5,5\r\n")
    expect run_command("traverse c a trip.txt") == CommandResult {}
    paint_notes("b", "a:2 1 1 270 0 0.5\n1 2 1 0 +90 0.5\n")
    expect run_command("connected c b:2 a:hall")
      == CommandResult { exit_code: 1, stdout: "not connected: a:hall is in solid rock\n" }

    expect run_command("erase c a") == CommandResult {}
    title = "y = 0: x from 0.5 to 2.5 across, z from 1.5 to -0.5 down"
    expect run_command("slice c y=0")
      == CommandResult { stdout: "{title}\n#####\n#.###\n#.###\n#...#\n#####\n" }
    paint_notes("again", "2 = 2.5,0,0\n")
    expect run_command("rename c again a")
      == refusal("there's already a station named a:2, in another place")
  })
}
