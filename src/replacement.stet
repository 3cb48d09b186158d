// Is this still the cave's file? Locks don't stop another program from restoring a backup, or from
// moving or removing the file. The question is asked in four ways, which differ on purpose:
//
//                         asked by                       another file   no file has    it was
//                                                        has the name   the name       overwritten
//   is_still_at           one that has just locked it    open that one  can't open it  no matter
//   check_not_displaced   a change, as it writes         Replaced       carry on       see editor
//   check_untouched       a tidy, before its swap        Replaced       Replaced       Replaced
//   excusing_damage       any that has found damage      Replaced       Replaced       Replaced
import file_details
import io
import unix { Metadata }
import ./cave { Cave }
import ./layout { Damage }
import ./refusals { Refusal }

pub data Replaced {}

// A command that has only just locked the file has read nothing, so it can simply open it again.
pub fn is_still_at(path: Path, file: io.File) -> Bool {
  claim if succeeds and result {
    last io.stat(path) returned some(named)
      and last io.File.stat(file) returned held
      and named.is_same_file(held)
  }

  io.stat(path) is some(named) and named.is_same_file(file.stat())
}

// A change writes to the open file and not to its name, so a cave that has only been moved is still
// the cave. An overwrite only shows in the file's contents, which editor.stet looks at.
pub fn check_not_displaced(path: Path, file: io.File) {
  if io.stat(path) is some(named) and not named.is_same_file(file.stat()) { fail Replaced {} }
}

// Fails unless swapping the copy in at `real` would replace just the cave that was copied. After
// a move, the swap would leave two caves.
pub fn check_untouched(copied: Cave, path: Path, real: Path, before: Metadata) {
  if not is_still_at(path, copied.file) { fail Replaced {} }
  if not cave.has_header(copied.file, copied.header) { fail Replaced {} }
  named = file_details.metadata(real, false) else fail Replaced {}
  if (named.device, named.inode) != (before.device, before.inode) { fail Replaced {} }

  // `cp` empties the file first, so one that's still at work has left it short.
  if named.size < copied.header.ledger_end() { fail Replaced {} }
  if named.links > 1 { fail Refusal.hard_linked }
}

// A file that's overwritten while it's read seems damaged, though the cave may be sound. The work
// has failed anyway, so any change to the file is enough, and this only chooses the message.
pub fn excusing_damage<T, E>(
  path: Path,
  work: fn() -> T fails E | Damage | Replaced | io.Error,
) -> T {
  before = io.stat(path)
  work() catch Damage(damage) {
    if io.stat(path) != before { fail Replaced {} }
    fail damage
  }
}
