# Sparse Cave Canvas

Keeps a voxel cave survey in one sparse file, which several mappers can paint at once. It runs on
Linux, on a local disk that has sparse files. To build it:

    stet build -o out/cave

## Using it

With `cave` on your PATH:

    $ cave create hill.cave
    $ printf '0,0,0 6,0,0 1\n6,0,0 9,2,0 0.4\n' | cave paint hill.cave entrance
    $ echo '11,2,0 12,2,0 4' | cave paint hill.cave hall
    $ cave slice hill.cave z=0
    z = 0: x from -1 to 14.5 across, y from 4.5 to -1 down
    ################################
    ########################...#####
    ######################.......###
    #####################.........##
    #####################.........##
    ###################............#
    #################.............##
    ################...##.........##
    ##................####.......###
    #...............########...#####
    ##.............#################
    ################################
    $ cave connected hill.cave 0,0,0 12,2,0
    connected
    $ cave erase hill.cave entrance
    $ cave connected hill.cave 0,0,0 12,2,0
    not connected: 0,0,0 is in solid rock
    $ cave tidy hill.cave
    the cave took 28 KiB, and now takes 16 KiB

| Command | What it does |
|-|-|
| `create CAVE [--from X,Y,Z --to X,Y,Z]` | Makes a cave of solid rock between two corners, by default 16 × 16 × 4 km around 0,0,0. That file's size is 1.2 TB, nearly all holes, so copy it with a tool that keeps them |
| `paint CAVE SURVEY [LEGS]` | Adds legs to a survey, from a file or standard input. Each line is `X,Y,Z X,Y,Z WIDTH`, and `#` begins a comment |
| `erase CAVE SURVEY` | Removes a survey, and leaves what the others measured |
| `slice CAVE z=0 [--from A,B --to A,B]` | Prints a layer on x, y or z, with `#` for rock and `.` for passage |
| `connected CAVE X,Y,Z X,Y,Z` | Says whether open voxels join two points, face to face |
| `tidy CAVE` | Swaps in a fresh sparse copy while painters wait. It needs room for the copy |
| `list CAVE` | Prints each survey's name and its number of legs |
| `check CAVE` | Counts the stale tiles that a crash left, which change no answer. A tidy repaints them |

Lengths are in metres, with at most two decimals: x is east, y is north and z is up. A voxel is
half a metre, centred on a multiple of that. A leg opens each voxel whose centre is within half its
width of its centre line. One narrower than 0.87 m is painted that wide, so that it never breaks up.

The exit code is 0 for success, 1 for "not connected" or stale tiles, 2 if the request is refused,
and 3 for trouble with a file. A paint or an erase that's killed, or exits with 3, has happened
completely or not at all, and it's safe to run it again.

## How it works

The file has a header, then a 4 KiB block for each tile of 30 × 30 × 30 voxels, and then a ledger
of paints and erases (src/layout.stet). A painter locks the byte ranges of its tiles, writes them,
adds its legs to the ledger, and commits by rewriting the header's one sector (src/changes.stet).

Each tile is sealed with a 64-bit hash of its voxels and the legs that it was painted from. A tile
that doesn't match the ledger is drawn again from its legs by whoever reads it. So a crash needs no
recovery step, and a slice or a question doesn't wait for a paint or a tidy to finish.

With 100,000 legs (900 km of passage, 350 MB of disk), painting a trip of 100 legs took 0.02 s, and
`connected` and `tidy` about 2 s each. Painting all 100,000 in one command took 17 s, mostly because
Linux is slow to take tens of thousands of locks.

## What's proved

- In the list of surveys, a paint adds exactly its legs, and an erase removes only its own
  survey's, even where another has the same leg. Saving that list and reading it back is only tested.
- Painting a leg into a tile opens exactly that leg's voxels there, and closes none. A leg opens the
  voxels at both of its ends. The rest of its shape, and finding its tiles, are only tested.
- Each voxel is in one tile, and no tile shares a byte with another, the header or the ledger.
- A paint or an erase takes its tile locks before it writes a tile, syncs its ledger entry before it
  rewrites the header, and only succeeds once that's synced too. A tidy only swaps in its copy after
  it has locked out the painters, written the copy and made a sync. These are about the order of
  the steps. That the locks and syncs cover the right bytes is only tested.

## What's only tested

- Slices and connections match a plain model of the cave, over random paints, erases and tidies,
  and in random mazes that cross tile edges. A leg's two ends are connected.
- On a simulated machine, each change is all or nothing under kills, power cuts and disk faults.
  Commands that overlap act as if they took turns, and a painter who's suspended while writing tiles
  doesn't hold up one on other tiles. This assumes that a disk writes a sector whole or not at all.
- On a real disk, painters and tidies run at once and are killed, a tidy gives space back, and
  100,000 legs go through every command (test/).

The checksums of the header and the ledger, and each tile's seal, are checked on every read.
