# Sparse Cave Canvas

Keeps a voxel cave survey in one sparse file, which several mappers can paint at once. It runs on
Linux, on a local disk that has sparse files. To build it:

    stet build -o out/cave

## Using it

With `cave` on your PATH:

    $ cave create hill.cave
    $ printf '0,0,0 6,0,0 1\n6,0,0 9,2,0 0.4\n' | cave paint hill.cave entrance
    $ echo '11,2,0 12,2,0 4' | cave paint hill.cave hall
    $ cave slice hill.cave z=0
    z = 0: x from -1 to 14.5 across, y from 4.5 to -1 down
    ################################
    ########################...#####
    ######################.......###
    #####################.........##
    #####################.........##
    ###################............#
    #################.............##
    ################...##.........##
    ##................####.......###
    #...............########...#####
    ##.............#################
    ################################
    $ cave connected hill.cave 0,0,0 12,2,0
    connected
    $ cave erase hill.cave entrance
    $ cave connected hill.cave 0,0,0 12,2,0
    not connected: 0,0,0 is in solid rock
    $ cave tidy hill.cave
    the cave took 28 KiB, and now takes 16 KiB

| Command | What it does |
|-|-|
| `create CAVE [--from X,Y,Z --to X,Y,Z]` | Makes a cave of solid rock between two corners, by default 16 × 16 × 4 km around 0,0,0. That file's size is 1.2 TB, nearly all holes, so copy it with a tool that keeps them |
| `paint CAVE SURVEY [LEGS]` | Adds legs to a survey, from a file or standard input. Each line is `X,Y,Z X,Y,Z WIDTH`, and `#` begins a comment |
| `traverse CAVE SURVEY [NOTES]` | Adds a trip from its notes, as described below. It takes `--declination D` and `--allow METRES` |
| `erase CAVE SURVEY` | Removes a survey, and leaves what the others measured |
| `rename CAVE OLD NEW` | Gives a survey a new name, in its stations too, as described below |
| `slice CAVE z=0 [--from A,B --to A,B]` | Prints a layer on x, y or z, with `#` for rock and `.` for passage |
| `connected CAVE X,Y,Z X,Y,Z` | Says whether open voxels join two points, face to face. Either may be a station's full name |
| `tidy CAVE` | Swaps in a fresh sparse copy while painters wait. It needs room for the copy |
| `list CAVE` | Prints each survey's name and its number of legs. One that's read from both ends counts once |
| `stations CAVE` | Prints each station's full name and place, and the surveys that named it |
| `check CAVE` | Counts the stale tiles that a crash left, which change no answer. A tidy repaints them |

Lengths are in metres, with at most two decimals: x is east, y is north and z is up. A voxel is
half a metre, centred on a multiple of that. A leg opens each voxel whose centre is within half its
width of its centre line. One narrower than 0.87 m is painted that wide, so that it never breaks up.

A width is from 0.01 to 100 metres, and a paint with any other is refused whole. Paint a larger
chamber as several legs. A cave that already holds a wider leg keeps it.

A byte order mark at the start of any line of legs or notes is ignored, so pages can be joined.

The exit code is 0 for success, 1 for "not connected" or stale tiles, 2 if the request is refused,
and 3 for trouble with a file, which includes an answer that couldn't be written. A paint, a
traverse, an erase or a rename that's killed, or exits with 3, has happened completely or not at
all, and it's safe to run it again.

## Painting a trip from its notes

Each line of notes either fixes a station, `STATION = X,Y,Z`, or is a leg between two stations,
`FROM TO TAPE COMPASS CLINO WIDTH`. They may come in any order, and `#` begins a comment.

    $ cat entrance.txt
    1 = 0,0,0
    3 2 10 000 +90 2  # the pitch, read from its foot
    1 2 20 090 0 1.5
    3 4 10 030 -10 1
    $ cat loop.txt
    entrance:4 1 24.92 267.5 0 1
    1 entrance:1 14.8 177.5 54 1
    $ cave create pot.cave
    $ cave traverse pot.cave entrance entrance.txt
    $ cave traverse pot.cave loop loop.txt --declination 2.5
    line 2: loop:1 to entrance:1 misses by 0.29 m
    $ cave stations pot.cave
    entrance:1 0,0,0 entrance loop
    entrance:2 20,0,0 entrance
    entrance:3 20,0,-10 entrance
    entrance:4 24.92,8.53,-11.74 entrance loop
    loop:1 0,8.53,-11.74 loop
    $ cave connected pot.cave entrance:1 loop:1
    connected

- TAPE is 0 to 1000 metres, COMPASS is 0 to 360 degrees clockwise from north, and CLINO is -90 to 90
  degrees upward, each with at most two decimals. `--declination`, from -180 to 180, is added to
  every compass reading.
- The names of a station and its survey are each one word, with no `,`, `:`, `=` or `#`. Station `4`
  of `entrance` has the full name `entrance:4`. Another survey's must already be in the cave.
- Nor may they have a Unicode format character (category Cf), such as a zero-width space or a soft
  hyphen. A cave that already has such names keeps them, and those surveys can be erased or renamed.
  Names that merely look alike still differ, as do a Latin and a Cyrillic `a`, or an `é` that's one
  character and one that's two.
- The cave's stations and the fixed ones are placed first, and a placed station can only be fixed at
  exactly its place. Then, again and again, the earliest unused leg that has a placed station places
  its other one, to the nearest centimetre on each axis.
- If both are placed, neither moves, and the leg is painted between them. Its miss, which is how far
  its readings end from TO, is printed unless it's 0. Repeating a traverse prints the same.
- Notes are refused whole for breaking any of these rules, a leg that never gets a placed station, a
  station outside the cave, a miss over 2 m (or `--allow`), or whatever refuses a paint. But they
  may have only fixed stations, to name chambers.

`paint` and `traverse` may add to the same survey. A build from before `traverse` reports a cave
that has had one as damaged, so everyone who shares it needs this build.

### Correcting a trip that later ones hang from

A station never moves while any survey names it. So it isn't enough to erase `entrance`, since
`loop` would keep `entrance:4` where it is. `stations` shows which surveys name the trip's stations.
Erase those too, and any that hang from them, and then traverse them all again in their first order:

    $ sed -i 's/^1 2 20 /1 2 20.5 /' entrance.txt
    $ cave erase pot.cave loop
    $ cave erase pot.cave entrance
    $ cave traverse pot.cave entrance entrance.txt
    $ cave traverse pot.cave loop loop.txt --declination 2.5
    line 2: loop:1 to entrance:1 misses by 0.58 m

The cave doesn't keep your notes, so keep them yourself. An erase also removes any legs that `paint`
added to that survey, so paint those again.

## Renaming a survey

    $ cave rename pot.cave entrance upper
    $ cave list pot.cave
    loop 2
    upper 3
    $ cave connected pot.cave upper:1 loop:1
    connected

The survey keeps its legs, and each station `OLD:X` becomes `NEW:X` in every survey that named it.
OLD is then free for another survey. Change it in your notes too, before you traverse them again.

- NEW must be a name that `traverse` accepts. A rename is refused if there's no survey OLD, or if
  there's already a survey NEW.
- An erased survey NEW may have left a station `NEW:X`, which another survey still names. If `OLD:X`
  is in the same place, they become one station. If it's elsewhere, the rename is refused.
- A rename waits for those who are changing OLD or NEW, and they wait for it. Other surveys only
  wait for its turn at the ledger and the header, or behind a tidy that's waiting for it. If one of
  their traverses names `OLD:X` and the rename finishes first, that traverse is refused.

A build from before `rename` reports a cave that has had one as damaged, until this build tidies it.

## Backups

There's no repair for a damaged header or ledger. One wrong bit in either stops every command on
that cave, so keep a backup. While nobody is changing the cave, this makes one with its holes kept:

    $ cp --sparse=always hill.cave backup.cave

To restore it safely, wait until no command is running on the cave. Then copy the backup beside it,
and swap that in, so that you still have the backup and nobody meets half a file:

    $ cp --sparse=always backup.cave restored.cave
    $ sync restored.cave && mv restored.cave hill.cave && sync .

Locks don't stop `cp` or `mv`, so commands look out for them:

- If the file is replaced, overwritten with a different cave, moved or removed while a tidy copies
  it, the tidy exits with 3, and leaves that name alone and no copy behind. A hard link that's made
  meanwhile refuses it with 2.
- If a restore finishes before a paint, a traverse, an erase or a rename records its change, that
  command either acts wholly on the restored cave, or records nothing, says that the file was
  replaced and exits with 3. It carries on in a cave that's only been moved.

There are things that no command can notice:

- A restore that comes after it has ended, which undoes its change like any other since the backup.
- A restore in the instant between a look at the file and the write or swap that follows, since
  Linux can't make those one step. A tidy's swap then undoes the restore. Another command's one write
  does no harm after `mv`. After `cp` it can spoil a tile or the ledger, though the command then
  exits with 3. So if you've used `cp` while a command was at work, restore again once it has ended.
- That a file is only half copied. It's reported as damaged, unless it changes while the command runs.

## How it works

The file has a header, then a 4 KiB block for each tile of 30 × 30 × 30 voxels, and then a ledger
of changes (src/layout.stet). A painter locks the byte ranges of its tiles, writes them, adds its
legs to the ledger, and commits by rewriting the header's one sector (src/changes.stet).

A traverse is a paint whose ledger entry also has its stations. It takes no locks on them. In its
turn at the ledger it makes sure that they're still as it found them, and if they aren't, it puts
its tiles back and starts again.

Just before each write, a command makes sure that the ledger continues the one that it read, with no
change that its locks rule out, and that what it wrote first is still there (src/editor.stet).

A rename is one small ledger entry, and touches no tile. It locks its two names as an erase does one.

Each tile is sealed with a 64-bit hash of its voxels and the legs that it was painted from. A tile
that doesn't match the ledger is drawn again from its legs by whoever reads it. So a crash needs no
recovery step, and a slice or a question doesn't wait for a paint or a tidy to finish.

A `check` reads tiles without locking them. If one doesn't match, it waits for that tile's lock,
with no other lock held, and looks again (src/health.stet). So painters work while it waits.

With 100,000 legs (900 km of passage, 350 MB of disk), painting a trip of 100 legs took 0.02 s, and
`connected` and `tidy` about 2 s each. Painting all 100,000 in one command took 17 s on one machine
and 49 s on another, since Linux's time to take locks grows with the square of their number.
As shuffled notes, 100,000 legs took 58 s where painting them took 53 to 59 s.

Renaming a survey of 100,000 legs and stations took 0.05 s. Reading the ledger gives each station its
last name at once, however many renames it has (src/layout_fates.stet). With 2,000 trips of 50 legs
and no tidy, the first rename took 0.044 s and the last 0.053 s. A paint of one leg went from 0.029 s
to 0.037 s (slow/many_renames.sh).

With 80 GB free, a paint of 100 m legs that was far too large for the disk was refused in 1 s. If it
only just doesn't fit, or its legs are narrow, each tile is counted, which took up to a minute.

## What's proved

Each proof is about one command's own steps, and none says that a command finishes. These are only
tested, for all of the rules below:

- Reading the arguments, legs and notes, handing them to the proved code, printing the answer and
  choosing the exit code.
- That the locks keep real commands apart, so that what a command has read is still true when it
  records its change.
- That the file holds what was written, and what survives a crash.

The rules:

- **A leg's shape.** It opens exactly the voxels that are described above, and open voxels join its
  two ends, however narrow it is.
- **Tiles.** Each voxel is in one tile, and no tile shares a byte with another, the header or the
  ledger. The search for a leg's tiles finds every one where it opens a voxel, and no other. A tile
  that's drawn from its legs has exactly their voxels.
- **Connections.** Two points are found to be connected exactly when open voxels join them face to
  face, wherever the tile edges fall. This supposes two things. One is that no leg in the ledger
  reaches outside the cave, and it's proved that no paint or traverse records such a leg. The other
  is that a stored tile is right if its seal matches. It's proved that no command seals a wrong tile
  unless it has read one. That a seal catches a stale or torn tile is only tested.
- **Paints and erases.** A paint records all of its legs that its survey lacks, closes no passage,
  and records no leg wider than 100 m. It's refused for leaving the cave only if a leg does. An
  erase removes only its own survey's legs and stations, and leaves exactly the passage that the
  others measured. Refusing a paint that the disk has no room for is only tested.
- **Stations.** No paint, erase or traverse gives a station a second place. A traverse makes sure of
  that while it has the ledger locked, and keeps the lock until it's recorded. It puts each fixed
  station where the notes say. Each of its legs ends at its two stations, fits in the cave, is at
  most 100 m wide and misses by no more than is allowed. One ledger entry has all of its legs and
  stations that the survey lacks. Only tested are: where the readings put a new station, which
  misses are printed, that good notes are accepted, and that a traverse sees the changes that others
  record while it runs.
- **Renames.** A rename is one ledger entry, writes no tile and changes no voxel. All of OLD's legs
  and stations go to NEW, each `OLD:X` becomes `NEW:X` at the same place in every survey, and no
  other leg or station changes. It locks both names and then reads the cave. It goes ahead only if
  it finds that OLD is there, NEW isn't and no station would have two places, and then it's never
  refused. Only tested are: which reason a refusal gives, and that `list` drops OLD and shows NEW
  with the same count.
- **The ledger.** Its bytes read back as the same legs and stations in the same surveys, after any
  changes. A tidy's copy has all of the legs and stations that it read, and only tiles that have a
  passage. A change only writes a tile to its own block, and never writes over or cuts the ledger's
  saved entries. That the header and the tiles read back, and that a survey with no legs stays
  listed, are only tested.
- **Locks on tiles and surveys.** A paint, a traverse or an erase locks a tile before it writes it.
  A paint or a traverse only locks the tiles that its legs touch, and a paint shares its other locks
  until its tiles are written. A rename locks no tile, and no survey but its two, which all renames
  take in one order. Nothing waits for more than one tile at a time, and a `check` never asks for a
  lock while it has one. Only tested are: that an erase or a traverse keeps its tiles locked until
  it's recorded, and that every command gets a turn among steady painters.
- **Locks on the file.** The header is only decoded from a read under its lock, and a change holds
  that lock to rewrite it. A paint, a traverse, an erase or a rename only writes to a file that it
  has locked against a tidy, and then found to be still the cave. A tidy locks them out before it
  reads the surveys, and doesn't let them in before the swap. These locks don't stop other programs,
  so a tidy looks at the file again between its last sync and the swap. The others look before each
  write, and for the header that's after their last wait. What those looks notice is only tested.
- **Syncs.** A paint, a traverse, an erase or a rename syncs its ledger entry before it rewrites the
  header, and only succeeds once that's synced too. A tidy only swaps in its copy after a sync that
  follows its last write, and then syncs the folder.

## What's only tested

- Slices match a plain model of the cave, over random paints, erases, renames and tidies, and with
  no window in a cave that's six tiles high. Connections and the tiles of long legs are compared
  with it too.
- On a simulated machine, each change is all or nothing under kills, power cuts and disk faults.
  Commands that overlap act as if they took turns. A painter who's suspended while writing tiles
  doesn't hold up one on any other tile, even of the same survey. This assumes that a disk writes a
  sector whole or not at all.
- Stations and misses match a plain model, over random notes, and a repeat changes neither.
  Traverses that race for a station, or with an erase or a tidy, leave it one place and no stale
  tile, in simulation and with real processes. 100,000 legs of shuffled notes take less than twice
  as long as a paint (test/notes.py).
- Stations and refusals match a plain model, over random fixes, erases, renames and tidies. A rename
  that's waiting holds up no other survey. Real renames race with each other, traverses and tidies,
  and are killed (test/renames.py). One of 100,000 legs takes under a tenth of a paint's CPU time.
  Renaming every trip less than doubles the time of later commands (test/many_renames.py).
- A survey's count matches a plain model, over legs that are painted and traversed from either end.
- Joined pages give the same cave with and without byte order marks, and each format character is
  refused in a new name.
- A backup is restored before each file operation of each change, by `cp` and by `mv`. It's older,
  newer, the same or another cave, and gets all of the change or none, but for the instant above. A
  tidy's file is also moved, removed and linked. Real restores are in test/restores.py.
- What a `check` counts: no tile of a paint or an erase that's under way, and all those of one
  that's killed while it waits. Meanwhile every other tile can be painted and erased.
- A seal stops matching if a byte of its tile's rows, its position or one of its legs changes. It's
  a 64-bit hash, so a wrong tile could still match by chance.
- On a real disk, painters and tidies run at once and are killed, a tidy gives space back and
  reports how much, and 100,000 legs go through every command. A paint of over 1 TB is refused in
  little memory, unless the disk has room for it, when that test is skipped (test/).
- Caves that earlier builds saved still read (src/samples/), and one with a leg of 150 m goes
  through every command (test/wide.py).

## What's checked as it runs

The checksums of the header and the ledger, and each tile's seal, are checked on every read.
