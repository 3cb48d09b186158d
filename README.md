# Sparse Cave Canvas

This program keeps the survey of a cave in one file, which several mappers can add to at once. You
give it the legs that you measured, and it paints them as passage in a mountain of half-metre cubes,
called voxels. You can then print a slice of the mountain, ask whether two chambers connect, or
erase a bad survey. Rock that nobody has surveyed takes no disk space.

It runs on Linux, on a local disk that has sparse files. Build it with `stet build -o out/cave`, and
put `cave` on your PATH. The examples below run in order, from an empty folder.

## Painting legs

Each leg is a line with its two ends and its width, `X,Y,Z X,Y,Z WIDTH`.

```console
$ cave create hill.cave
$ printf '0,0,0 6,0,0 1\n6,0,0 9,2,0 0.4\n' | cave paint hill.cave entrance
$ echo '11,2,0 12,2,0 4' | cave paint hill.cave hall
$ cave slice hill.cave z=0
z = 0: x from -1 to 14.5 across, y from 4.5 to -1 down
################################
########################...#####
######################.......###
#####################.........##
#####################.........##
###################............#
#################.............##
################...##.........##
##................####.......###
#...............########...#####
##.............#################
################################
$ cave connected hill.cave 0,0,0 12,2,0
connected
$ cave erase hill.cave entrance
$ cave connected hill.cave 0,0,0 12,2,0
not connected: 0,0,0 is in solid rock
$ cave tidy hill.cave
the cave took 28 KiB, and now takes 16 KiB
```

Lengths are in metres, with at most two decimals: x is east, y is north and z is up. Each voxel is
centred on a multiple of half a metre, and a leg opens those whose centres are within half its width
of its centre line. A width is from 0.01 to 100 m, so paint a larger chamber as several legs. A leg
that's narrower than 0.87 m is painted that wide, so that it never breaks up.

| Command | What it does |
|-|-|
| `create CAVE [--from X,Y,Z --to X,Y,Z]` | Makes a cave of solid rock between two corners, by default 16 × 16 × 4 km around 0,0,0 |
| `paint CAVE SURVEY [LEGS]` | Adds legs to a survey, from a file or standard input |
| `traverse CAVE SURVEY [NOTES]` | Adds a trip to a survey from its notes. It takes `--declination D` and `--allow METRES` |
| `erase CAVE SURVEY` | Removes a survey, and leaves what the others measured |
| `rename CAVE OLD NEW` | Gives a survey a new name, in its stations too |
| `slice CAVE z=0 [--from A,B --to A,B]` | Prints a layer on x, y or z, with `#` for rock and `.` for passage |
| `connected CAVE X,Y,Z X,Y,Z` | Says whether open voxels join two points, face to face. Either may be a station's full name |
| `list CAVE` | Prints each survey's name and its number of legs. One that's read from both ends counts once |
| `stations CAVE` | Prints each station's full name and place, and the surveys that named it |
| `tidy CAVE` | Gives erased space back by swapping in a fresh copy, while painters wait. It needs room for the copy |
| `check CAVE` | Counts the stale tiles (15 m cubes) that a crash left. They change no answer, and a tidy repaints them |

The exit code is 0 for success, 1 for "not connected" or stale tiles, 2 if the request is refused,
and 3 for trouble with a file, which includes an answer that couldn't be written. A paint, a
traverse, an erase or a rename that's killed, or exits with 3, has happened completely or not at
all, and it's safe to run it again.

## Painting a trip from its notes

Each line of notes either fixes a station, `STATION = X,Y,Z`, or is a leg between two stations,
`FROM TO TAPE COMPASS CLINO WIDTH`. The lines may come in any order. In notes and in legs, `#`
begins a comment.

```console
$ cat > entrance.txt <<'END'
1 = 0,0,0
3 2 10 000 +90 2  # the pitch, read from its foot
1 2 20 090 0 1.5
3 4 10 030 -10 1
END
$ cat > loop.txt <<'END'
entrance:4 1 24.92 267.5 0 1
1 entrance:1 14.8 177.5 54 1
END
$ cave create pot.cave
$ cave traverse pot.cave entrance entrance.txt
$ cave traverse pot.cave loop loop.txt --declination 2.5
line 2: loop:1 to entrance:1 misses by 0.29 m
$ cave stations pot.cave
entrance:1 0,0,0 entrance loop
entrance:2 20,0,0 entrance
entrance:3 20,0,-10 entrance
entrance:4 24.92,8.53,-11.74 entrance loop
loop:1 0,8.53,-11.74 loop
$ cave connected pot.cave entrance:1 loop:1
connected
```

- TAPE is 0 to 1000 metres, COMPASS is 0 to 360 degrees clockwise from north, and CLINO is -90 to 90
  degrees upward. `--declination`, from -180 to 180, is added to every compass reading.
- The names of a station and its survey are each one word, with no `,`, `:`, `=` or `#`, and no
  invisible format character, such as a zero-width space. Station `4` of `entrance` has the full name
  `entrance:4`. Another survey's station must already be in the cave.
- The cave's stations and the fixed ones are placed first, and a placed station can only be fixed at
  exactly its place. Then, again and again, the earliest unused leg that has a placed station places
  its other one, to the nearest centimetre on each axis.
- If both are placed, neither moves, and the leg is painted between them. Its miss, which is how far
  its readings end from TO, is printed unless it's 0.
- Notes are refused whole if they break one of these rules, or if a leg never gets a placed station,
  goes outside the cave or misses by over 2 m (or `--allow`). They may have only fixed stations, to
  name chambers.

### Correcting a trip

A station never moves while any survey names it. So erase the trip and every survey that hangs from
it, which `stations` shows, and then traverse them all again in their first order. The cave doesn't
keep your notes, so keep them yourself. An erase also removes any legs that `paint` added.

```console
$ sed -i 's/^1 2 20 /1 2 20.5 /' entrance.txt
$ cave erase pot.cave loop
$ cave erase pot.cave entrance
$ cave traverse pot.cave entrance entrance.txt
$ cave traverse pot.cave loop loop.txt --declination 2.5
line 2: loop:1 to entrance:1 misses by 0.58 m
```

### Renaming a survey

The survey keeps its legs, and each station `OLD:X` becomes `NEW:X` in every survey that named it.
Change the name in your notes too. NEW must be a name that `traverse` accepts, and no survey may
have it already.

```console
$ cave rename pot.cave entrance upper
$ cave list pot.cave
loop 2
upper 3
```

## Backups

The file keeps a list of every change, called the ledger, and a header that says how much of it
counts. One wrong bit in either stops every command on that cave, and there's no repair, so keep a
backup. The default cave's file is 1.2 TB long and nearly all holes, so the copy must keep them.
Make it while nobody is changing the cave:

```console
$ cp --sparse=always hill.cave backup.cave
```

To restore it, wait until no command is running. Then copy it beside the cave, and swap that in:

```console
$ cp --sparse=always backup.cave restored.cave
$ sync restored.cave && mv restored.cave hill.cave && sync .
```

If you restore while a command is at work, it either acts wholly on the restored cave, or exits with
3 and says that the file was replaced. But no command can notice a restore in the instant before one
of its own writes. A tidy then undoes the restore, and after `cp` another command can spoil the cave
before it exits with 3. So restore again once the command has ended.

## Speed and limits

In a cave of 100,000 legs (900 km of passage, 350 MB of disk), painting a trip of 100 legs took
0.02 s, and `connected` and `tidy` took about 2 s each. Painting or traversing all 100,000 in one
command took up to a minute. So can refusing a paint that the disk has no room for.

- Long legs that run north are far slower to paint. Fifty of 8 km, 10 m wide, took 80 s, and 5 s
  running east.
- `check` doesn't count the tiles that a killed paint left in fresh rock. A tidy gives them back.
- A killed tidy's hidden copy stays if the cave's file is then renamed.
- `create` exits with 3, not 2, for a name that's taken or a cave that's too large.
- A form feed, U+0085 or U+2028 doesn't end a line, so a comment runs on past it.
- A build from before `traverse` or `rename` calls a cave damaged once it has had one, so everyone
  who shares a cave needs this build.

NOTES.md has the finer rules, such as who waits for whom.

## What is proved

The compiler proves these for every input. Each is about what one command does with the cave that it
has read, and none says that a command finishes.

- A leg opens exactly the voxels that are described above, and they join its two ends, however
  narrow it is.
- Two points are found to be connected exactly when open voxels join them, wherever the edges of
  tiles fall. This supposes that no leg reaches outside the cave, and that a stored tile is right if
  its checksum matches.
- A paint records every leg that its survey lacks, and closes no passage. No paint or traverse
  records a leg that's wider than 100 m or reaches outside the cave.
- An erase removes only its own survey's legs and stations, and leaves exactly the passage that the
  others measured.
- A traverse puts each fixed station where the notes say, ends each leg at its two stations, and
  accepts no miss that's over the limit. It records its legs and its stations together.
- A rename gives all of OLD's legs and stations to NEW, and changes no voxel and no station's place.
  If NEW is a valid name, it's refused only because OLD is missing, NEW is taken or a station would
  have two places.
- No paint, traverse, erase or rename gives a station a second place.
- The ledger's bytes read back as the same legs and stations in the same surveys. A tidy's copy has
  all of them, and only the tiles that have a passage.
- No change writes over the ledger's earlier entries, and no two tiles share a byte of the file.
- A paint, a traverse or an erase locks each tile before it writes it. A paint or a traverse locks
  only the tiles that its legs touch, and a rename locks none. A tidy locks them all out from before
  it reads the cave until its copy is in place.
- A change has the disk save its ledger entry and then the header, before it reports success. A tidy
  has the disk save its copy before it swaps that in.

## What is only tested

The tests in src/scenes/ run the whole program on a simulated machine, and the scripts in test/ run
it on a real disk. To run the proofs and the tests, use `stet prove` and `stet test --scripts`.

- The program reads its arguments, legs and notes correctly, and gives the right messages and exit
  codes. The examples on this page print what they show.
- Good legs and notes are accepted, the readings put each new station in the right place, and the
  right misses are printed. Slices, `list` and `stations` agree with slow, plain models.
- The locks keep commands apart, so that those that overlap act as if they took turns. A painter
  who's suspended while painting holds up no other tile, and every command gets its turn.
- The file holds what was written, and each change is all or nothing through kills, power cuts and
  disk faults. This assumes that a disk writes a sector whole or not at all.
- A tile that's out of date or half written fails its checksum, and is then drawn again from its
  legs. The checksum has 64 bits, so a wrong tile could still match by chance.
- `check` counts the right tiles, even while others paint.
- A restore is noticed at every step of every change, but for the instant above.
- A tidy gives space back, and a paint that's too large for the disk is refused.
- Caves that earlier builds saved still work, and so does one of 100,000 legs.

The checksums of the header, the ledger and the tiles are also checked whenever they're read.
