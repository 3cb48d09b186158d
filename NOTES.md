# Notes

## Open questions
None.

## What must always hold
1. Once my paint has succeeded, my legs stay until their survey is erased, whoever else paints,
   erases, renames or tidies, and whatever is killed.
2. Nobody ever sees part of a paint, an erase or a rename, even if it was killed or the power failed.
3. Two chambers are reported as connected exactly when open voxels join them, wherever the tile
   edges fall.
4. Erasing a survey leaves every passage that another survey measured, and closes the rest.
5. Tidying changes no voxel, and afterwards erased passages take no disk space.
6. I can get from one end of a leg to the other, however narrow it is.
7. My paint or erase only waits for a turn at the ledger or the header, a tidy, an erase of my own
   survey, a rename from or to its name, a paint or an erase that needs one of my tiles, or a `check`
   that's reading. An erase's tiles include those that are being painted into its survey. A `check`
   that's waiting for someone else never makes me wait. Queueing behind a tidy that waits for a
   rename is a wait for the tidy.
8. Painters who keep coming can't keep my paint, erase, rename, check or tidy waiting for ever.
9. No paint adds a leg wider than 100 m, and no leg that's already in a cave is lost to that limit.
10. A station has one place, which never changes while any survey names it. Its legs end there,
    whoever else traverses, erases, renames or tidies meanwhile.
11. A traverse keeps every rule of a paint, so "paint" on this page includes it. Its stations arrive
    and go together with its legs. Its only new wait may be for a command that has one of its
    stations.
12. A station stays until every survey that named it is erased.
13. Repeating a traverse adds nothing, and prints the same. After a rename, that's with the new names.
14. A rename changes no voxel and loses no leg. Commands that overlap it act as if they took turns.
15. A backup that I restore while a command is still at work isn't undone, and never gets part of a
    change. README.md says what no command can notice.
16. Joining pages of notes gives the same cave whether or not they begin with byte order marks.
17. A cave that an earlier build saved keeps every voxel and station.

## Other rules
- A survey's name is one word. Painting under a name that exists adds to that survey, and a leg that
  it already has is ignored.
- A paint is refused whole if a line is wrong, if it has no legs, if any leg reaches outside the
  cave, or if the disk has no room for its new tiles. Erased tiles count as new ones. A traverse
  needs no legs if it fixes a station.
- A line that's wider than 100 m is wrong even if its survey already has that leg.
- Lines end with LF or CR LF. One with a lone CR in the middle is wrong, even in a comment.
- A byte order mark is ignored anywhere before a line's first word or after its last, which is where
  it lands if the page before has no final line ending.
- `paint`'s survey, and a station in `connected`, may still have a format character. A rename leaves
  any that's in a station's own name.
- A leg may fill the cave's outermost voxels. It's outside once its painted width reaches as far as
  the centres of the next layer.
- Coordinates are within 100 km of 0. A cave's corners can't be changed, and `create` refuses a cave
  that's larger than the file system's largest file, or a name that's taken. If it's given one
  corner, the other is the default.
- A declination and `--allow` have at most two decimals.
- A station is only outside the cave if its voxel is.
- In notes, the `=` that fixes a station has a space on each side. Fixing another survey's station
  counts as naming it.
- Notes with several faults are refused for one of them. A miss of exactly the limit is allowed.
- Two legs of a survey that have the same places and width count as one, whatever their stations,
  and whichever end each was read from.
- A traverse that finds one of its stations placed, erased or renamed by another command, while it's
  running, starts again from the cave as it is then. If that's another survey's station, it's
  refused, even if the station has since come back somewhere else.
- Erasing a survey that isn't there is refused. An erase removes all that was painted or traversed
  under that name.
- A rename takes along each station `OLD:X`, even one that an earlier, erased survey OLD left. If
  there's no survey OLD, that's what its refusal says, whether or not there's a survey NEW.
- Voxels join through faces only, and not at an edge or a corner.
- A point in rock, or outside the cave, is connected to nothing, not even itself.
- A point halfway between two voxels is in the higher one.
- A slice without `--from` and `--to` shows all that's open in its layer, with a border of rock.
- Commands wait for locks for as long as it takes. New painters queue behind a tidy that's waiting,
  and behind an erase or a rename of their own survey. A paint or an erase keeps the tiles that it
  has while it waits for the next.
- Painters take turns at the ledger, and wait for a command that's reading the header. So one that's
  suspended just then holds up the others.
- A paint or an erase locks only its own tiles, however many there are, and however long that takes.
- Painters wait for each tidy, so tidies aren't to be run without a pause.
- A `check` only waits for a tile that doesn't match the ledger, and counts no tile as stale merely
  because a paint or an erase is under way. It finds each tile that's stale from its start to its
  end. One that's mended or left stale meanwhile may be counted either way.
- A damaged header or ledger isn't repaired. If the file changed while the command ran, any command
  says that it was replaced, and not that it's damaged.
- A tidy follows a symbolic link, keeps the file's permissions, and is refused if the file has a
  second hard link, even one that's made while it copies. It removes the hidden copy that a killed
  tidy left.
- After a failed sync, a paint, an erase or a rename tries a tidy before it reports the failure.
- A command whose reader closes the pipe ends quietly with 141. If `--help` can't be written, the
  exit code is 101.
