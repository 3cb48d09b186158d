# Sparse Cave Canvas

Keeps a voxel cave survey in one sparse file, which several mappers can paint at once. It runs on
Linux, on a local disk that has sparse files. To build it:

    stet build -o out/cave

## Using it

With `cave` on your PATH:

    $ cave create hill.cave
    $ printf '0,0,0 6,0,0 1\n6,0,0 9,2,0 0.4\n' | cave paint hill.cave entrance
    $ echo '11,2,0 12,2,0 4' | cave paint hill.cave hall
    $ cave slice hill.cave z=0
    z = 0: x from -1 to 14.5 across, y from 4.5 to -1 down
    ################################
    ########################...#####
    ######################.......###
    #####################.........##
    #####################.........##
    ###################............#
    #################.............##
    ################...##.........##
    ##................####.......###
    #...............########...#####
    ##.............#################
    ################################
    $ cave connected hill.cave 0,0,0 12,2,0
    connected
    $ cave erase hill.cave entrance
    $ cave connected hill.cave 0,0,0 12,2,0
    not connected: 0,0,0 is in solid rock
    $ cave tidy hill.cave
    the cave took 28 KiB, and now takes 16 KiB

| Command | What it does |
|-|-|
| `create CAVE [--from X,Y,Z --to X,Y,Z]` | Makes a cave of solid rock between two corners, by default 16 × 16 × 4 km around 0,0,0. That file's size is 1.2 TB, nearly all holes, so copy it with a tool that keeps them |
| `paint CAVE SURVEY [LEGS]` | Adds legs to a survey, from a file or standard input. Each line is `X,Y,Z X,Y,Z WIDTH`, and `#` begins a comment |
| `erase CAVE SURVEY` | Removes a survey, and leaves what the others measured |
| `slice CAVE z=0 [--from A,B --to A,B]` | Prints a layer on x, y or z, with `#` for rock and `.` for passage |
| `connected CAVE X,Y,Z X,Y,Z` | Says whether open voxels join two points, face to face |
| `tidy CAVE` | Swaps in a fresh sparse copy while painters wait. It needs room for the copy |
| `list CAVE` | Prints each survey's name and its number of legs |
| `check CAVE` | Counts the stale tiles that a crash left, which change no answer. A tidy repaints them |

Lengths are in metres, with at most two decimals: x is east, y is north and z is up. A voxel is
half a metre, centred on a multiple of that. A leg opens each voxel whose centre is within half its
width of its centre line. One narrower than 0.87 m is painted that wide, so that it never breaks up.

A width is from 0.01 to 100 metres, and a paint with any other is refused whole. Paint a larger
chamber as several legs. A cave that already holds a wider leg keeps it.

The exit code is 0 for success, 1 for "not connected" or stale tiles, 2 if the request is refused,
and 3 for trouble with a file, which includes an answer that couldn't be written. A paint or an
erase that's killed, or exits with 3, has happened completely or not at all, and it's safe to run it
again.

## Backups

There's no repair for a damaged header or ledger. One wrong bit in either stops every command on
that cave, so keep a backup. While nobody is painting or erasing, this makes one with its holes
kept:

    $ cp --sparse=always hill.cave backup.cave

## How it works

The file has a header, then a 4 KiB block for each tile of 30 × 30 × 30 voxels, and then a ledger
of paints and erases (src/layout.stet). A painter locks the byte ranges of its tiles, writes them,
adds its legs to the ledger, and commits by rewriting the header's one sector (src/changes.stet).

Each tile is sealed with a 64-bit hash of its voxels and the legs that it was painted from. A tile
that doesn't match the ledger is drawn again from its legs by whoever reads it. So a crash needs no
recovery step, and a slice or a question doesn't wait for a paint or a tidy to finish.

A `check` reads tiles without locking them. If one doesn't match, it waits for that tile's lock,
with no other lock held, and looks again (src/health.stet). So painters work while it waits.

With 100,000 legs (900 km of passage, 350 MB of disk), painting a trip of 100 legs took 0.02 s, and
`connected` and `tidy` about 2 s each. Painting all 100,000 in one command took 17 s on one machine
and 49 s on another, since Linux's time to take locks grows with the square of their number.

With 80 GB free, a paint of 100 m legs that was far too large for the disk was refused in 1 s. If it
only just doesn't fit, or its legs are narrow, each tile is counted, which took up to a minute.

## What's proved

Each proof is about one command's own steps, and none says that a command finishes.

- **A leg's shape.** It opens exactly the voxels that are described above, and open voxels join its
  two ends, however narrow it is.
- **Tiles.** Each voxel is in one tile, and no tile shares a byte with another, the header or the
  ledger. The search for a leg's tiles finds every one where it opens a voxel, and no other. A tile
  that's drawn from its legs has exactly their voxels.
- **Connections.** Two points are found to be connected exactly when open voxels join them face to
  face, wherever the tile edges fall. This supposes that each stored tile whose seal matches is what
  its legs draw, and that no leg in the ledger reaches outside the cave. No command seals a wrong
  tile unless it has read one, and a paint records no such leg. That a seal catches a stale or torn
  tile is only tested, and so are reading the points and printing the answer.
- **Paints and erases.** A paint records all of its legs that its survey lacks, and closes no
  passage. An erase removes only its own survey's legs, and leaves exactly the passage that the
  others measured. No paint records a leg wider than 100 m. A paint is refused for leaving the cave
  only if a leg does. The rest of reading the legs from their text is only tested, and so is
  refusing a paint that the disk has no room for.
- **The ledger.** Its bytes read back as the same legs in the same surveys, after any paints and
  erases. The ledger that a tidy writes has every survey's legs, and it only copies tiles that have
  a passage. A paint or an erase only writes a tile to its own block, and never writes over or cuts
  the ledger's saved entries. That the header and the tiles read back, and that the file holds what
  was written, are only tested.
- **Locks.** A paint or an erase locks a tile before it writes it. The only tiles that a paint locks
  are those that its legs touch, and it shares its other locks until its tiles are written. The
  header is only read under its lock, and a commit holds that lock to rewrite it. A tidy locks out
  the painters before it reads the surveys, and doesn't let them in before the swap. A paint or an
  erase only writes to a file that it has locked against a tidy, and then found to be still the
  cave. Nothing waits for more than one tile at a time, and a `check` never asks for a lock while it
  has one. That these locks keep real commands apart, and that every command gets a turn among
  steady painters, are only tested.
- **Syncs.** A paint or an erase syncs its ledger entry before it rewrites the header, and only
  succeeds once that's synced too. A tidy only swaps in its copy after a sync that follows its
  last write, and then syncs the folder. These are about the order of the steps. What survives a
  crash is only tested.

## What's only tested

- Slices match a plain model of the cave, over random paints, erases and tidies, and with no window
  in a cave that's six tiles high. Connections and the tiles of long legs are compared with it too.
- On a simulated machine, each change is all or nothing under kills, power cuts and disk faults.
  Commands that overlap act as if they took turns. A painter who's suspended while writing tiles
  doesn't hold up one on any other tile, even of the same survey. This assumes that a disk writes a
  sector whole or not at all.
- What a `check` counts: no tile of a paint or an erase that's under way, and all those of one
  that's killed while it waits. Meanwhile every other tile can be painted and erased.
- A seal stops matching if a byte of its tile's rows, its position or one of its legs changes. It's
  a 64-bit hash, so a wrong tile could still match by chance.
- On a real disk, painters and tidies run at once and are killed, a tidy gives space back and
  reports how much, and 100,000 legs go through every command. A paint of over 1 TB is refused in
  little memory, unless the disk has room for it, when that test is skipped (test/).
- A cave that an earlier build saved still reads (src/samples/), and one with a leg of 150 m goes
  through every command (test/wide.py).

## What's checked as it runs

The checksums of the header and the ledger, and each tile's seal, are checked on every read.
