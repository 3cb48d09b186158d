// Helpers that pause a command between two of its file operations.
import sim
import server/scenarios { CommandResult, run_command }
import ./caves { paint }
import ./files { all_files, bytes_of, put_back }

// A pause ends after this long, so that whoever waits for the paused command can finish too.
const longest_pause = 1m

// Calls `run` once for each of its file operations, from the same files each time. It's paused just
// before that operation while `meanwhile` runs, which is given the paused process. Then `afterward`
// gets both results.
pub fn at_each_operation<A, B>(
  run: concurrent fn() -> A,
  meanwhile: concurrent fn(Int) -> B,
  afterward: fn(A, B),
  from: Int = 1,
) {
  untouched = all_files()
  var operation = from, has_more = true
  while has_more {
    (ran, paused) = sim.pause_at_file_operation(operation, longest_pause, run, meanwhile)
    has_more = paused is not none
    if paused is some(seen) { afterward(ran, seen) }
    put_back(untouched)
    operation += 1
  }
}

// Runs the command, and pauses it for `meanwhile` as soon as `is_time` is true.
pub fn pause_when(
  command: Str,
  is_time: concurrent fn() -> Bool,
  meanwhile: concurrent fn(),
) -> CommandResult {
  untouched = all_files()
  var operation = 1
  loop {
    (ran, paused) = sim.pause_at_file_operation(
      operation,
      longest_pause,
      () => run_command(command),
      _ => {
        is_now = is_time()
        if is_now { meanwhile() }
        is_now
      },
    )

    was_time = paused else panic("the command ended before it was time to pause it")
    if was_time { return ran }
    expect ran.exit_code == 0
    put_back(untouched)
    operation += 1
  }
}

// Runs the command, and pauses it for `meanwhile` once it has written its first tile.
pub fn pause_midway(command: Str, meanwhile: concurrent fn()) -> CommandResult {
  untouched = bytes_of("c")
  pause_when(command, () => bytes_of("c") != untouched, meanwhile)
}

// The same, for a command that should then succeed.
pub fn while_suspended(command: Str, meanwhile: concurrent fn()) {
  expect pause_midway(command, meanwhile).exit_code == 0
}

pub fn while_bob_is_suspended(meanwhile: concurrent fn()) {
  while_suspended("paint c bob east", meanwhile)
}

// Paints these legs, and returns whether that had to wait for a command that's suspended.
pub fn paint_waits(survey: Str, lines: Str) -> Bool {
  started = Clock.monotonic()
  paint(survey, lines)
  Clock.monotonic() - started > 30s
}
