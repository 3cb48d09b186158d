// Counts the stale tiles that a crash left, while painters go on working.
//
// A tile that doesn't match the ledger may just be in the middle of a paint or an erase. So it's
// only stale if it still doesn't match under its lock, and no change to it has been recorded since.
import ./cave { Cave }
import ./locks
import ./space { Cell }
import ./tile_index { LegsByTile }
import ./tiles { Tile }

// How many tiles have a passage, and how many of those aren't stored as the ledger says.
pub data Health { tiles: Int, stale: Int }

type Inspection {
  current: Cave,
  index: LegsByTile,             // each tile's legs when the check began
  rewritten: Set<Cell> = Set(),  // the tiles of the paints and erases that were recorded since
  stale: Set<Cell> = Set(),
}

// Draws every tile from its legs, and compares it with the stored one.
pub fn check(path: Path) -> Health {
  // It never asks for a lock while it has one, so nobody can be kept waiting by its waits.
  claim before Disk.lock(_, _, _, mode) { mode is :unlock or locks.holds_none() }

  current = Cave.open(path)
  index = tile_index.of_surveys(current.surveys, current.header.tiles())
  positions = index.positions()
  var inspection = Inspection { current, index }
  for position in positions { inspection.examine(position) }
  if inspection.stale.is_empty() and inspection.rewritten.is_empty() { return inspection.health() }

  // A painter who was killed meanwhile may have written tiles that had already been passed. Those
  // have the wrong seal, so finding them needs no drawing.
  loop {
    known = inspection.stale.size
    for position in positions {
      if inspection.stored(position) is none { inspection.examine(position) }
    }

    if inspection.stale.size == known { return inspection.health() }
  }
}

fn Inspection.examine(edit self, position: Cell) {
  claim before Disk.lock(_, _, _, mode) { mode is :unlock or locks.holds_none() }
  claim if succeeds { locks.holds_none() }

  if @stale.has(position) or @rewritten.has(position) { return }
  drawn = tiles.draw(position, @index.legs_in(position))
  if @stored(position) == drawn or @stored_at_rest(position) == drawn { return }

  // One paint clears all of its tiles here, so steady painters aren't waited for tile by tile.
  @rewritten.extend(tile_index.tiles_touched(@current.catch_up().legs, @current.header.tiles()))
  if not @rewritten.has(position) { @stale.add(position) }
}

fn Inspection.stored(self, position: Cell) -> Tile? {
  @current.stored_tile(position, @index.legs_in(position))
}

// Waits until nobody is painting or erasing the tile, and reads it then.
fn Inspection.stored_at_rest(self, position: Cell) -> Tile? {
  claim before Disk.lock(_, _, _, mode) { mode is :unlock or locks.holds_none() }
  claim if succeeds { locks.holds_none() }
  claim before Inspection.stored(_, _) {
    locks.share_tile(_, _, position) returned _ and locks.release_tile never called
  }

  locks.share_tile(@current.file, @current.header, position)
  tile = @stored(position)
  locks.release_tile(@current.file, @current.header, position)
  tile
}

// Both numbers are for the latest ledger that was read. A rewritten tile is no longer stale.
fn Inspection.health(self) -> Health {
  positions = if @rewritten.is_empty() {
    @index.positions()
  } else {
    tile_index.of_surveys(@current.surveys, @current.header.tiles()).positions()
  }

  Health { tiles: positions.size, stale: @stale.difference(@rewritten).size }
}
