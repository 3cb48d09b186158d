// Finds whether open voxels join two places, by flooding the cave from one of them.
//
// The flood moves a row of a tile at a time, and closes the voxels that it reaches in its own copy
// of the tile. It goes breadth first and drops a tile once that's all closed, so only the tiles at
// its front are in memory.
import ./space { Cell }
import ./tiles { Tile, side }

// Some voxels of the row that begins at the voxel `start`, which are beside ones that were reached.
data Front { start: Cell, bits: u32 }

// `unreached` counts the open voxels that are left in the tile.
type Visit { tile: Tile, unreached: Int }

// `load` is called at most once for each tile's position.
pub fn connects<E>(from: Cell, to: Cell, load: fn(Cell) -> Tile fails E) -> Bool {
  goal = front_at(to)
  var visits = Map<Cell, Box<Visit>?>(), waiting = Deque<Front>()
  waiting.push_back(front_at(from))
  while waiting.pop_front() is some(front) {
    position = tiles.position_of(front.start)
    if not visits.has(position) { visits[position] = visit_to(load(position)) }
    edit entry = visits.get(position) else panic("it was just added")
    edit visit = entry else continue
    edit row = visit.tile.rows[tiles.row_of(front.start)]
    reached = spread(front.bits, row)
    if reached == 0 { continue }
    if front.start == goal.start and (reached & goal.bits) != 0 { return true }

    row &= ~reached
    visit.unreached -= reached.count_ones()
    if visit.unreached == 0 { entry = none }
    add_neighbours(edit waiting, front.start, reached)
  }

  false
}

fn front_at(voxel: Cell) -> Front {
  bit = tiles.bit_of(voxel)
  Front { start: Cell { ..voxel, x: voxel.x - bit }, bits: u32(1) << bit }
}

fn visit_to(take tile: Tile) -> Box<Visit>? {
  unreached = tile.rows.sum(row => row.count_ones())
  if unreached == 0 { none } else { Box.of(Visit { tile, unreached }) }
}

// Returns each unbroken run of `open` bits that has one of the `seeds`.
fn spread(seeds: u32, open: u32) -> u32 {
  claim (result & ~open) == 0 and (seeds & open & ~result) == 0
  claim (((result <<% 1) | (result >> 1)) & open & ~result) == 0

  var reached = seeds & open
  loop {
    wider = (reached | (reached <<% 1) | (reached >> 1)) & open
    if wider == reached { return reached }
    reached = wider
  }
}

// Rows are named by their voxels, so a step over a tile's edge in y or z is like any other.
fn add_neighbours(edit waiting: Deque<Front>, start: Cell, reached: u32) {
  for step in [-1, 1] {
    waiting.push_back(Front { start: Cell { ..start, y: start.y + step }, bits: reached })
    waiting.push_back(Front { start: Cell { ..start, z: start.z + step }, bits: reached })
  }

  if (reached & 1) != 0 {
    waiting.push_back(front_at(Cell { ..start, x: start.x - 1 }))
  }

  if (reached >> (side - 1)) != 0 {
    waiting.push_back(front_at(Cell { ..start, x: start.x + side }))
  }
}
