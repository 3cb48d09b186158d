# Reviews

Bugs 1 to 5 have since been fixed, and a hard link that is made during a tidy now refuses it. The
other matters for the owner stay as they are.

## 2027-01-07, at 3329edd (after `rename`)

### Bugs, worst first

**1. A tidy overwrites a cave that's restored while it runs, and a paint that succeeded is lost.**

    cave create hill.cave
    echo '0,0,0 6,0,0 1' | cave paint hill.cave entrance
    echo '-7000,0,0 7000,0,0 100' | cave paint hill.cave main   # so that a tidy takes 0.5 s
    cp --sparse=always hill.cave backup.cave; sync backup.cave
    cave erase hill.cave entrance                               # a mistake
    cave tidy hill.cave & sleep 0.3
    mv backup.cave hill.cave
    echo '0,900,0 6,900,0 1' | cave paint hill.cave new         # exits with 0
    cave list hill.cave                                         # entrance 1, main 1, new 1
    wait; cave list hill.cave

- Right: the last `list` shows all three surveys. SPEC.md says that nobody's legs are lost when a
  tidy replaces the file, and rule 1 of NOTES.md says that a paint's legs stay once it has
  succeeded. A paint whose file is replaced in the same way exits with 3, and leaves the new file
  alone.
- Seen, in two runs of two: the tidy exits with 0 and its usual report, and `list` shows only `main
  1`. Both `new` and the restored `entrance` are gone, and so is the backup, with no warning.

**2. Each rename slows every later command, so renaming all of a large cave's trips takes 19 minutes.**

Traverse 2,000 trips, `trip0` to `trip1999`, each with one fixed station and a chain of 50 legs.
That's README.md's size of 100,000 legs, and took 47 s. Then run `cave rename c tripK 2026-tripK`
for each.

- Right: a minute or so in all, as the first rename took 0.04 s. The ticket expects renaming 100,000
  legs to be far quicker than painting them, though it speaks of one survey. README.md only warns of
  a cost to later commands for renaming 100,000 stations at once.
- Seen: the 500th rename took 0.21 s, the 1,000th 0.47 s and the last 0.87 s, or 1,120 s in all
  (some of it beside other trials). A paint of one leg went from 0.02 s to 0.8 s, and an erase from
  0.05 s to 1.4 s. A tidy brings the speed back.

**3. A leg that's read from both ends counts as two (minor).**

    printf '1 = 0,0,0\n1 2 10 90 0 1\n2 1 10 270 0 1\n' | cave traverse c a; cave list c

- Right: `a 1`. NOTES.md says "Two legs of a survey that have the same places and width count as
  one, whatever their stations." If the direction is meant to matter, that line is what's wrong.
- Seen: `a 2`. Painting `0,0,0 10,0,0 1` and `10,0,0 0,0,0 1` gives the same. No voxel is wrong.

### For the owner to decide

Each of these was tried, and looks deliberate.

- **A resurvey can't take the name of the trip that it replaces, if another hangs from it.** With
  `s` hanging from `a:2`, traverse `resurvey` with its station 2 half a metre away, and erase `a`.
  Then `rename resurvey a` is refused until `s` is erased too. This is NOTES.md's first open
  question.
- **A rename silently adopts an erased survey's other stations.** If only `loop` still names
  `ent:2`, and `re` has no station 2, `rename re ent` succeeds. That survey's next station 2 is then
  held at the erased trip's place, which showed only as a miss of 1.5 m. Renaming back makes it
  `re:2`.
- **A slow rename holds up every survey once a tidy is waiting.** An unrelated paint waited until
  the rename ended, 2 s later. Without the tidy, nothing waited. This is the second open question.
- **A reader that's suspended while it reads the header stops all changes.** A `list` that was held
  there for 3 s kept a distant paint waiting as long.
- **One wrong bit in the ledger loses the whole cave.** Even `list` and `tidy` exit with 3.
- **`create` exits with 3 for a name that's taken or a cave that's too large.** NOTES.md calls both
  refusals, for which README.md gives 2.

### Tried, with nothing found

- 39,000 random commands, with paints, traverses, erases, renames and tidies, against a separate
  model, comparing exit codes, misses, `list`, `stations` and a slice. Names included prefixes of
  each other, and clashes.
- 164 caves on which five random commands at a time raced, with delays at their locks. Every outcome
  matched some order of turns, and left no stale tile.
- 735 kills, I/O errors and full disks, injected at each lock, read, write, sync and swap of every
  command that changes a cave. Each was all or nothing, and safe to run again. Power cuts weren't
  tried.
- Odd survey names (`a:1`, `#`, `--help`, `-1`), numbers and file names, a byte order mark, closed
  standard streams, `stations` piped into `traverse`, a cave given as its own legs, and cut files.
- Chained links, and a tidy's keeping of the owner, group and access list. A cave from the build
  before `rename`, and that build's reading of a renamed one before and after a tidy.
- One survey of 100,000 legs and stations traversed, renamed, asked about, tidied and erased, a leg
  across the whole cave, and a cave in the corner at 100 km.

## 2027-01-07, at 5891187 (a second look, at the same code)

### Bugs, worst first

**4. A byte order mark in joined notes makes a second station, and a miss of 56 m goes unreported.**

Some editors begin each file with that mark. Here the second page closes a loop, with its compass
read backwards: 045 for 225.

    printf '1 = 0,0,0\n1 2 20 090 0 1\n2 3 20 000 0 1\n' > page1.txt
    printf '\357\273\2773 1 28.28 045 0 1\n' > page2.txt
    cave create c; cat page1.txt page2.txt | cave traverse c a

- Right: it's refused with 2, either for the mark or for the miss. Traversing the pages one at a
  time gives `a:3 to a:1 misses by 56.57 m`, and `paint` refuses a line that has the mark there.
- Seen: it prints nothing and exits with 0. `stations` shows what looks like one station in two
  places, `a:3 20,20,0` and `a:3 -20,-20,0`, since the second name has the invisible mark in it.
  The leg is painted where there's no passage, and `connected c a:1 -20,-20,0` says `connected`.
  A zero-width space is taken into a station's name in the same way.

**5. A paint succeeds with only some of its legs, if a backup is copied over the cave meanwhile.**

Bug 1 restored with `mv`, during a tidy. This uses README.md's `cp` the other way round, and no tidy.

    cave create hill.cave; cp --sparse=always hill.cave backup.cave
    echo '0,900,0 6,900,0 1' > legs.txt; cave paint hill.cave main legs.txt
    echo '-7000,0,0 7000,0,0 100' >> legs.txt       # so that the paint takes a few seconds
    cave paint hill.cave main legs.txt & sleep 1
    cp --sparse=always backup.cave hill.cave; wait $!
    cave list hill.cave; cave connected hill.cave 0,900,0 6,900,0

- Right: `main 2`, or no `main` at all, as when the file is replaced by `mv` and the paint exits
  with 3. SPEC.md says that nobody's legs are left half painted, and rule 2 of NOTES.md that nobody
  sees part of a paint. README.md says that locks don't stop other programs, but only warns of a tidy.
- Seen, in two runs of two: the paint exits with 0, `list` shows `main 1`, and 0,900,0 is in solid
  rock. A traverse in the paint's place exits with 3 and adds nothing, though it says that the
  ledger is damaged, which it isn't.

### For the owner to decide

Each of these was tried, and either looks deliberate or has no rule.

- **100 legs take 18 minutes if they run north, and 11 s if they run east.** They were
  `X,-4000,0 X,4000,0 10` for X from 0 to 5940 in steps of 60, and the same with x and y swapped.
  Both have about 214,000 tiles. Meanwhile an unrelated trip of 100 legs took over 1 s, where it
  takes 0.01 s. NOTES.md accepts locking "however long that takes", but README.md's figure for more
  passage than these 800 km is under a minute.
- **`check` doesn't count what a killed paint left in fresh rock.** After one was killed, an empty
  cave took 85 MiB, and `check` printed `0 tiles, 0 stale` and exited with 0. So nothing says that a
  tidy is due. Those tiles also count as new when the paint is run again: with the free space faked
  as 90,000 blocks, it was refused for 107,200 tiles, of which over 21,000 were already on the disk.
- **A hard link that's made during a tidy splits the cave in two.** The tidy exits with 0, and a
  paint through the link is then missing from the cave. One that's made before the tidy refuses it.
- **An interrupted tidy's hidden copy stays for good if the cave's file is then renamed.** It took
  240 MiB, and a tidy under the new name left it there.
- **A comment hides a leg that follows a form feed, U+0085 or U+2028.** The paint succeeds without
  that leg. A lone CR in the same place is refused.

### Tried, with nothing found

- 1,126 power cuts, made by replaying the traced writes of paints, traverses, erases and renames
  with a random choice of the unsynced sectors. Each was all or nothing, the same after a tidy, and
  safe to run again. A tidy's own writes and swap weren't cut.
- 3,600 slices on all three axes, with and without windows, and 1,176 connections, against a separate
  model. They were in a cave of 200 km each way, on tmpfs, which also took a leg from corner to corner.
- 100 steady painters on one tile, who lost none of 9,934 legs. A paint, a check, a rename, a tidy,
  an erase and a traverse each got a turn within about 2 s. Four creates of one name at once.
- 1,000,000 legs in one paint, and 100,000 from one station, then checked and tidied.
- Links through linked folders and `..`, a dangling link, a pipe or `/dev/fd/3` as the cave, and
  file names that are 255 bytes or not UTF-8. Interrupts and hangups during a paint.
- Exponents, `-.5`, the largest `--allow`, and a survey's name of 3,000 characters in a refusal.
