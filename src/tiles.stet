// Tiles: cubes of voxels that each fit in one block of the disk.
import ./legs { Leg }
import ./space { Block, Cell }

pub const side = 30
pub const row_count = side * side

// A tile's position in the grid of tiles. The tile at 0,0,0 begins at voxel 0,0,0.
pub fn position_of(voxel: Cell) -> Cell {
  Cell { x: voxel.x.floor_div(side), y: voxel.y.floor_div(side), z: voxel.z.floor_div(side) }
}

// Returns the positions of the tiles that have any of these voxels.
pub fn covering(voxels: Block) -> Block {
  Block { low: position_of(voxels.low), high: position_of(voxels.high) }
}

// Returns all of the voxels of the tiles at these positions.
pub fn voxels_of(positions: Block) -> Block {
  // So each voxel is in exactly one tile, on both sides of zero.
  claim every voxel: Cell { result.has(voxel) == positions.has(position_of(voxel)) }

  (low, high, last) = (positions.low, positions.high, side - 1)
  Block {
    low: Cell { x: low.x * side, y: low.y * side, z: low.z * side },
    high: Cell { x: high.x * side + last, y: high.y * side + last, z: high.z * side + last },
  }
}

// Whether the leg opens at least one voxel of the tile at this position.
pub spec fn touches(leg: Leg, position: Cell) -> Bool {
  any voxel: Cell { position_of(voxel) == position and leg.opens(voxel) }
}

// Returns the positions of the tiles in `within` that the leg touches, each once.
pub fn touched_by(leg: Leg, within: Block) -> List<Cell> {
  claim every position: Cell {
    result.count_of(position) == Int(within.has(position) and touches(leg, position))
  }

  var found = List<Cell>()
  if covering(leg.extent()).overlap(within) is some(near) { find_touched(leg, near, edit found) }
  found
}

// Halving keeps a long diagonal leg from trying every tile in its extent.
fn find_touched(leg: Leg, positions: Block, edit found: List<Cell>) {
  claim every position: Cell {
    found.count_of(position)
      == (old found).count_of(position) + Int(positions.has(position) and touches(leg, position))
  }

  if positions.halves() is some((first, second)) {
    if not leg.may_open_any(voxels_of(positions)) { return }
    find_touched(leg, first, edit found)
    find_touched(leg, second, edit found)
  } else if leg.opens_any(voxels_of(positions)) {
    found.push(positions.low)
  }
}

// Counts the tiles at these positions that any of the legs touch, and stops at `limit`. It lists
// none, and only visits those near a passage's walls, so it can size up a paint that's vast.
pub fn count_touched(all: [Leg], positions: Block, limit: Size) -> Size {
  claim result <= limit

  voxels = voxels_of(positions)
  near = all.filter(leg => leg.may_open_any(voxels))
  if limit == 0 or near.is_empty() { return 0 }
  if near.any(leg => leg.surely_opens_all(voxels)) { return min(positions.cell_count(), limit) }
  (first, second) = positions.halves() else return Int(near.any(leg => leg.opens_any(voxels)))
  counted = count_touched(near, first, limit)
  counted + count_touched(near, second, limit - counted)
}

// Like `count_touched`, but it may miss any tile near a passage's walls, and is many times quicker.
// It takes the tiles in cubes of eight, and counts a cube if a leg opens the voxels at its middle.
pub fn count_roughly(all: [Leg], positions: Block, limit: Size) -> Size {
  claim result <= limit

  low = Cell {
    x: positions.low.x.ceil_div(2),
    y: positions.low.y.ceil_div(2),
    z: positions.low.z.ceil_div(2),
  }

  high = Cell {
    x: (positions.high.x - 1).floor_div(2),
    y: (positions.high.y - 1).floor_div(2),
    z: (positions.high.z - 1).floor_div(2),
  }

  if low.x > high.x or low.y > high.y or low.z > high.z { return 0 }
  count_cubes(all, Block { low, high }, limit)
}

fn count_cubes(all: [Leg], cubes: Block, limit: Size) -> Size {
  claim result <= limit

  middles = Block { low: in_cube(cubes.low, side - 1), high: in_cube(cubes.high, side) }
  (first, second) = cubes.halves()
    else return if all.any(leg => leg.surely_opens_all(middles)) { min(8, limit) } else { 0 }
  near = all.filter(leg => leg.may_open_any(middles))
  if limit == 0 or near.is_empty() { return 0 }
  counted = count_cubes(near, first, limit)
  counted + count_cubes(near, second, limit - counted)
}

// Returns the voxel that's this far into a cube on each axis. Cube 0,0,0 begins at voxel 0,0,0.
fn in_cube(cube: Cell, offset: Int) -> Cell {
  Cell {
    x: cube.x * 2 * side + offset,
    y: cube.y * 2 * side + offset,
    z: cube.z * 2 * side + offset,
  }
}

// A row runs along x, and has a bit for each voxel, which is set if it's open.
pub data Tile { position: Cell, rows: [u32; row_count] = [0; row_count] }

pub fn Tile.voxels(self) -> Block { voxels_of(Block { low: @position, high: @position }) }

// Returns the index of the row that has this voxel, in the voxel's own tile.
pub fn row_of(voxel: Cell) -> Int { voxel.z.floor_mod(side) * side + voxel.y.floor_mod(side) }

pub fn bit_of(voxel: Cell) -> Int { voxel.x.floor_mod(side) }

pub fn has_bit(row: u32, bit: Int) -> Bool { (row & (u32(1) << bit)) != 0 }

pub fn Tile.is_open(self, voxel: Cell) -> Bool {
  require position_of(voxel) == @position

  has_bit(@rows[row_of(voxel)], bit_of(voxel))
}

// Opens the voxels of this tile that the leg opens.
pub fn Tile.carve(edit self, leg: Leg) {
  claim @position == old @position
  claim every voxel: Cell {
    if position_of(voxel) == @position {
      @is_open(voxel) == ((old self).is_open(voxel) or leg.opens(voxel))
    }
  }

  voxels = @voxels()
  near = leg.extent().overlap(voxels) else return
  prove every voxel: Cell {
    if position_of(voxel) == @position and leg.opens(voxel) {
      near.has(voxel) and row_of(near.low) <= row_of(voxel) <= row_of(near.high)
    }
  }

  for index in row_of(near.low)..row_of(near.high) + 1 {
    invariant every voxel: Cell {
      if position_of(voxel) == @position {
        @is_open(voxel)
          == ((old self).is_open(voxel) or (row_of(voxel) < index and leg.opens(voxel)))
      }
    }

    start = Cell { x: voxels.low.x, y: voxels.low.y + index % side, z: voxels.low.z + index / side }
    prove every voxel: Cell {
      if position_of(voxel) == @position and row_of(voxel) == index {
        voxel == Cell { ..start, x: start.x + bit_of(voxel) }
      }
    }

    if near.low.y <= start.y <= near.high.y {
      @rows[index] =
        carve_row(@rows[index], leg, start, near.low.x - start.x, near.high.x - start.x + 1)
    }
  }
}

pub fn Tile.carve_all(edit self, all: [Leg]) {
  claim @position == old @position
  claim every voxel: Cell {
    if position_of(voxel) == @position {
      @is_open(voxel) == ((old self).is_open(voxel) or any leg in all { leg.opens(voxel) })
    }
  }

  for next in all { @carve(next) }
}

// `start` is the row's first voxel, and only the bits from `first` up to `end` are tried.
fn carve_row(row: u32, leg: Leg, start: Cell, first: Int, end: Int) -> u32 {
  require 0 <= first <= end <= side, start.x + side <= 1_000_000
  claim every bit in 0..side {
    has_bit(result, bit)
      == (has_bit(row, bit)
        or (first <= bit < end and leg.opens(Cell { ..start, x: start.x + bit })))
  }

  var carved = row
  for next in first..end {
    invariant every bit in 0..side {
      has_bit(carved, bit)
        == (has_bit(row, bit)
          or (first <= bit < next and leg.opens(Cell { ..start, x: start.x + bit })))
    }

    if leg.opens(Cell { ..start, x: start.x + next }) { carved |= u32(1) << next }
  }

  carved
}

// Whether this is the tile at `position`, and its open voxels are those that these legs open.
pub spec fn is_drawn(tile: Tile, position: Cell, all: [Leg]) -> Bool {
  tile.position == position and every voxel: Cell {
    if position_of(voxel) == position {
      tile.is_open(voxel) == any leg in all { leg.opens(voxel) }
    }
  }
}

// Returns the tile as it is with just these legs in the cave.
pub fn draw(position: Cell, all: [Leg]) -> Tile {
  claim is_drawn(result, position, all)

  var tile = Tile { position }
  tile.carve_all(all)
  tile
}
