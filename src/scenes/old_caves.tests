// Caves that earlier builds saved.
import server/scenarios { CommandResult, run_command, write_file }
import /src/main { with_machine }
import ./caves { paint, rename }
import ./files { bytes_of }

with scenarios

// The built program made this, with three paints and an erase. Never make it again: mappers have
// files like it, so a change that stops it from reading would lose their legs.
const saved_cave: [u8] = embed "../samples/small.cave"

test "a cave that an earlier build saved still reads, and can be changed" {
  with_machine(() => {
    write_file("c", saved_cave)
    expect run_command("list c") == CommandResult { stdout: "höhle 2\npot 1\n" }
    expect run_command("check c") == CommandResult { stdout: "1 tile, 0 stale\n" }
    expect run_command("slice c z=1 --from 0.5,1 --to 7,1").stdout.ends_with("\n#.....####...#\n")
    paint("link", "3,1,1 6,1,1 1")
    expect run_command("erase c pot") == CommandResult {}
    expect run_command("tidy c").exit_code == 0
    expect run_command("connected c 3,2,1 6,1,1") == CommandResult { stdout: "connected\n" }
  })
}

test "a rename in a cave that an earlier build saved leaves its tile as it was" {
  with_machine(() => {
    write_file("c", saved_cave)
    rename("höhle", "upper")
    expect run_command("list c").stdout == "pot 1\nupper 2\n"
    expect run_command("check c").stdout == "1 tile, 0 stale\n"
    expect bytes_of("c")[4096..8192] == saved_cave[4096..8192]
  })
}

// A build that let format characters into names made this. Never make it again.
const hidden_names_cave: [u8] = embed "../samples/hidden_names.cave"

test "old names with format characters are kept, until they're renamed or erased" {
  survey = "up\u{ad}per"
  with_machine(() => {
    write_file("c", hidden_names_cave)
    if each(false, true) { expect run_command("tidy c").exit_code == 0 }
    expect run_command("stations c").stdout
      == "{survey}:1 1,1,1 {survey}\n{survey}:\u{feff}1 6,1,1 {survey}\n"
    expect run_command("connected c {survey}:1 {survey}:\u{feff}1").stdout == "connected\n"
    paint(survey, "6,1,1 6,6,1 1")
    if each(false, true) {
      rename(survey, "upper")
      expect run_command("stations c").stdout
        == "upper:1 1,1,1 upper\nupper:\u{feff}1 6,1,1 upper\n"
    } else {
      expect run_command("erase c {survey}") == CommandResult {}
      expect run_command("stations c") == CommandResult {}
    }
  })
}

// A build that counted this cave's one leg twice made it. Never make it again.
const backsight_cave: [u8] = embed "../samples/backsight.cave"

test "a backsight that an earlier build saved counts once, and its tile stays good" {
  with_machine(() => {
    write_file("c", backsight_cave)
    expect run_command(each("list c", "tidy c", "paint c a"), input: "11,1,1 1,1,1 1").exit_code
      == 0
    expect run_command("list c").stdout == "a 1\n"
    expect run_command("check c").stdout == "1 tile, 0 stale\n"
    expect bytes_of("c")[4096..8192] == backsight_cave[4096..8192]
  })
}
