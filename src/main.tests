// The tests here and in scenes/ run the real main on a simulated machine. scenes/ has a file for
// each subject, and their helpers are in caves.tests, files.tests and pausing.tests.
import server/scenarios { CommandResult, check_all_or_nothing, run_command, write_file }
import ./scenes/caves { create_small }
import ./scenes/files { bytes_of }

with scenarios

pub fn with_machine(scene: fn()) { scenarios.run(main, autostart: false, scene) }

test "create makes a file with a block for each tile, and never replaces one" {
  with_machine(() => {
    expect run_command(create_small) == CommandResult {}
    expect bytes_of("c").size == 28 * 4096
    expect run_command("create c --from 0,0,0 --to 1,1,1")
      == CommandResult { exit_code: 3, stderr: "cave: \"c\": it already exists\n" }
    expect bytes_of("c").size == 28 * 4096
    expect run_command("create d --from 1,2").exit_code == 2
  })
}

test "whatever fails, create makes a whole cave or none" {
  with_machine(() => check_all_or_nothing(create_small, reads: ["list c"]))
}

test "a file that isn't a whole cave is refused" {
  with_machine(() => {
    expect run_command(create_small).exit_code == 0
    expect run_command("list c") == CommandResult {}
    write_file("cut", bytes_of("c")[..8192])
    expect run_command("list cut")
      == CommandResult { exit_code: 3, stderr: "cave: the cave's ledger is damaged\n" }
    write_file("notes", "0,0,0 1,1,1 1\n")
    expect run_command("list notes")
      == CommandResult { exit_code: 3, stderr: "cave: it isn't a cave file\n" }
    expect run_command("list missing").exit_code == 3
  })
}
