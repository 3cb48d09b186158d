# Reviews

## 2027-01-07, at 3329edd (after `rename`)

### Bugs, worst first

**1. A tidy overwrites a cave that's restored while it runs, and a paint that succeeded is lost.**

    cave create hill.cave
    echo '0,0,0 6,0,0 1' | cave paint hill.cave entrance
    echo '-7000,0,0 7000,0,0 100' | cave paint hill.cave main   # so that a tidy takes 0.5 s
    cp --sparse=always hill.cave backup.cave; sync backup.cave
    cave erase hill.cave entrance                               # a mistake
    cave tidy hill.cave & sleep 0.3
    mv backup.cave hill.cave
    echo '0,900,0 6,900,0 1' | cave paint hill.cave new         # exits with 0
    cave list hill.cave                                         # entrance 1, main 1, new 1
    wait; cave list hill.cave

- Right: the last `list` shows all three surveys. SPEC.md says that nobody's legs are lost when a
  tidy replaces the file, and rule 1 of NOTES.md says that a paint's legs stay once it has
  succeeded. A paint whose file is replaced in the same way exits with 3, and leaves the new file
  alone.
- Seen, in two runs of two: the tidy exits with 0 and its usual report, and `list` shows only `main
  1`. Both `new` and the restored `entrance` are gone, and so is the backup, with no warning.

**2. Each rename slows every later command, so renaming all of a large cave's trips takes 19 minutes.**

Traverse 2,000 trips, `trip0` to `trip1999`, each with one fixed station and a chain of 50 legs.
That's README.md's size of 100,000 legs, and took 47 s. Then run `cave rename c tripK 2026-tripK`
for each.

- Right: a minute or so in all, as the first rename took 0.04 s. The ticket expects renaming 100,000
  legs to be far quicker than painting them, though it speaks of one survey. README.md only warns of
  a cost to later commands for renaming 100,000 stations at once.
- Seen: the 500th rename took 0.21 s, the 1,000th 0.47 s and the last 0.87 s, or 1,120 s in all
  (some of it beside other trials). A paint of one leg went from 0.02 s to 0.8 s, and an erase from
  0.05 s to 1.4 s. A tidy brings the speed back.

**3. A leg that's read from both ends counts as two (minor).**

    printf '1 = 0,0,0\n1 2 10 90 0 1\n2 1 10 270 0 1\n' | cave traverse c a; cave list c

- Right: `a 1`. NOTES.md says "Two legs of a survey that have the same places and width count as
  one, whatever their stations." If the direction is meant to matter, that line is what's wrong.
- Seen: `a 2`. Painting `0,0,0 10,0,0 1` and `10,0,0 0,0,0 1` gives the same. No voxel is wrong.

### For the owner to decide

Each of these was tried, and looks deliberate.

- **A resurvey can't take the name of the trip that it replaces, if another hangs from it.** With
  `s` hanging from `a:2`, traverse `resurvey` with its station 2 half a metre away, and erase `a`.
  Then `rename resurvey a` is refused until `s` is erased too. This is NOTES.md's first open
  question.
- **A rename silently adopts an erased survey's other stations.** If only `loop` still names
  `ent:2`, and `re` has no station 2, `rename re ent` succeeds. That survey's next station 2 is then
  held at the erased trip's place, which showed only as a miss of 1.5 m. Renaming back makes it
  `re:2`.
- **A slow rename holds up every survey once a tidy is waiting.** An unrelated paint waited until
  the rename ended, 2 s later. Without the tidy, nothing waited. This is the second open question.
- **A reader that's suspended while it reads the header stops all changes.** A `list` that was held
  there for 3 s kept a distant paint waiting as long.
- **One wrong bit in the ledger loses the whole cave.** Even `list` and `tidy` exit with 3.
- **`create` exits with 3 for a name that's taken or a cave that's too large.** NOTES.md calls both
  refusals, for which README.md gives 2.

### Tried, with nothing found

- 39,000 random commands, with paints, traverses, erases, renames and tidies, against a separate
  model, comparing exit codes, misses, `list`, `stations` and a slice. Names included prefixes of
  each other, and clashes.
- 164 caves on which five random commands at a time raced, with delays at their locks. Every outcome
  matched some order of turns, and left no stale tile.
- 735 kills, I/O errors and full disks, injected at each lock, read, write, sync and swap of every
  command that changes a cave. Each was all or nothing, and safe to run again. Power cuts weren't
  tried.
- Odd survey names (`a:1`, `#`, `--help`, `-1`), numbers and file names, a byte order mark, closed
  standard streams, `stations` piped into `traverse`, a cave given as its own legs, and cut files.
- Chained links, and a tidy's keeping of the owner, group and access list. A cave from the build
  before `rename`, and that build's reading of a renamed one before and after a tidy.
- One survey of 100,000 legs and stations traversed, renamed, asked about, tidied and erased, a leg
  across the whole cave, and a cave in the corner at 100 km.
