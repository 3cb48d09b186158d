# Notes

A *change* is a paint, a traverse, an erase or a rename. Any rule for a paint is also one for a
traverse.

## Open questions
None.

## What must always hold
1. Nobody ever sees part of a change, even if it was killed or the power failed, and commands that
   overlap act as if they took turns. Once my paint has succeeded, its legs and stations stay until
   their survey is erased, whatever else is run or killed.
2. Two chambers are reported as connected exactly when open voxels join them, wherever the tile
   edges fall. I can get from one end of a leg to the other, however narrow it is.
3. Erasing a survey leaves every passage that another survey measured and every station that another
   named, and removes the rest.
4. A tidy or a rename changes no voxel. After a tidy, erased passages take no disk space.
5. A station has one place, which never changes while any survey names it, and its legs end there.
6. Repeating a traverse adds nothing, and prints the same. After a rename, that's with the new names.
7. My paint or erase only waits for a turn at the ledger or the header, a tidy (even one that's itself
   waiting), an erase or a rename of my survey's name, a paint or an erase that needs one of my tiles,
   or a `check` that's reading. An erase's tiles include those that are being painted into its survey.
   A traverse may also wait for a command that has one of its stations. A `check` that's waiting for
   someone else never makes me wait.
8. Painters who keep coming can't keep my change, check or tidy waiting for ever.
9. No paint adds a leg wider than 100 m, but a cave that an earlier build saved keeps every leg, voxel
   and station.
10. A backup that I restore while a command is still at work isn't undone, and never gets part of a
    change. README.md says what no command can notice.
11. Joining pages of notes gives the same cave whether or not they begin with byte order marks.

## Other rules

### Lines and names
- Lines end with LF or CR LF. One with a lone CR in the middle is wrong, even in a comment.
- A byte order mark is ignored anywhere before a line's first word or after its last, which is where
  it lands if the page before has no final line ending.
- In notes, the `=` that fixes a station has a space on each side.
- Coordinates are within 100 km of 0. Angles have at most two decimals, as lengths do.
- A format character is any of Unicode's category Cf. Names that merely look alike still differ, as
  do a Latin and a Cyrillic `a`, or an `é` that's one character and one that's two.
- `paint` takes any one word as a survey's name. That name, the survey that's erased or renamed, and
  a station in `connected` may have a format character. A rename leaves any that's in a station's own
  name.

### Changes
- If `create` is given one corner, the other is the default. The corners can't be changed later.
- A paint is refused whole if a line is wrong, if it has no legs, if any leg reaches outside the
  cave, or if the disk has no room for its new tiles. Erased tiles count as new ones.
- A leg that its survey already has is ignored, but its line is still wrong if it's wider than 100 m.
  Two legs of a survey that have the same places and width count as one, whatever their stations.
- A leg may fill the cave's outermost voxels. It's outside once its painted width reaches as far as
  the centres of the next layer. A station is only outside if its voxel is.
- `paint` and `traverse` may add to the same survey.
- Fixing another survey's station counts as naming it.
- Notes that fix a station outside the cave are refused. Notes with several faults are refused for
  one of them.
- A traverse that finds one of its stations placed, erased or renamed by another command, while it's
  running, starts again from the cave as it is then. If that's another survey's station, it's
  refused, even if the station has since come back somewhere else.
- Erasing a survey that isn't there is refused.
- A rename takes along each station `OLD:X`, even one that an earlier, erased survey OLD left. OLD is
  then free for another survey.
- An erased survey NEW may have left a station `NEW:X`, which another survey still names. If `OLD:X`
  is in the same place, a rename makes them one station. If it's elsewhere, the rename is refused.
- If there's no survey OLD, that's what a rename's refusal says, whether or not there's a survey NEW.

### Questions
- A point in rock, or outside the cave, is connected to nothing, not even itself.
- A point halfway between two voxels is in the higher one.
- A slice without `--from` and `--to` shows all that's open in its layer, with a border of rock.
- A `check` only waits for a tile that doesn't match the ledger, and counts no tile as stale merely
  because a paint or an erase is under way. It finds each tile that's stale from its start to its
  end. One that's mended or left stale meanwhile may be counted either way.

### Waiting
- Commands wait for locks for as long as it takes. New painters queue behind a tidy that's waiting,
  so tidies aren't to be run without a pause. They also queue behind an erase or a rename of their
  own survey.
- A rename waits for those who are changing OLD or NEW. It doesn't wait for another survey's traverse
  that names `OLD:X`, which is refused if the rename finishes first.
- `slice` and `connected` don't wait for a paint or a tidy to finish.
- A paint or an erase locks only its own tiles, however many there are, and keeps those that it has
  while it waits for the next.
- A command that's suspended in its turn at the ledger, or while it reads the header, holds up every
  change.

### Trouble with files
- If the file changed while a command ran, the command says that it was replaced, and not that it's
  damaged. One that was half copied before the command began is reported as damaged.
- A change carries on in a cave that has only been moved. If a restore finishes before it's recorded,
  and it exits with 3, it has recorded nothing.
- If the file is replaced, overwritten with a different cave, moved or removed while a tidy copies
  it, the tidy exits with 3, and leaves that name alone and no copy behind.
- A tidy follows a symbolic link, keeps the file's permissions, and is refused if the file has a
  second hard link, even one that's made while it copies. It removes the hidden copy that a killed
  tidy left.
- Once a cave is tidied, a build from before `rename` can read it again, whatever was renamed.
- After a failed sync, a change tries a tidy before it reports the failure.
- A command whose reader closes the pipe ends quietly with 141. If `--help` can't be written, the
  exit code is 101.
