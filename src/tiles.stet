// Tiles: cubes of voxels that each fit in one block of the disk.
import ./legs { Leg }
import ./space { Block, Cell }

pub const side = 30
pub const row_count = side * side

// A tile's position in the grid of tiles. The tile at 0,0,0 begins at voxel 0,0,0.
pub fn position_of(voxel: Cell) -> Cell {
  Cell { x: voxel.x.floor_div(side), y: voxel.y.floor_div(side), z: voxel.z.floor_div(side) }
}

// Returns the positions of the tiles that have any of these voxels.
pub fn covering(voxels: Block) -> Block {
  Block { low: position_of(voxels.low), high: position_of(voxels.high) }
}

// Returns all of the voxels of the tiles at these positions.
pub fn voxels_of(positions: Block) -> Block {
  // So each voxel is in exactly one tile, on both sides of zero.
  claim every voxel: Cell { result.has(voxel) == positions.has(position_of(voxel)) }

  (low, high, last) = (positions.low, positions.high, side - 1)
  Block {
    low: Cell { x: low.x * side, y: low.y * side, z: low.z * side },
    high: Cell { x: high.x * side + last, y: high.y * side + last, z: high.z * side + last },
  }
}

// Returns the positions of the tiles in `within` where the leg opens at least one voxel.
pub fn touched_by(leg: Leg, within: Block) -> List<Cell> {
  var found = List<Cell>()
  if covering(leg.extent()).overlap(within) is some(near) { find_touched(leg, near, edit found) }
  found
}

// Halving keeps a long diagonal leg from trying every tile in its extent.
fn find_touched(leg: Leg, positions: Block, edit found: List<Cell>) {
  if positions.halves() is some((first, second)) {
    if not leg.may_open_any(voxels_of(positions)) { return }
    find_touched(leg, first, edit found)
    find_touched(leg, second, edit found)
  } else if leg.opens_any(voxels_of(positions)) {
    found.push(positions.low)
  }
}

// A row runs along x, and has a bit for each voxel, which is set if it's open.
pub data Tile { position: Cell, rows: [u32; row_count] = [0; row_count] }

pub fn Tile.voxels(self) -> Block { voxels_of(Block { low: @position, high: @position }) }

// Returns the index of the row that has this voxel, in the voxel's own tile.
pub fn row_of(voxel: Cell) -> Int { voxel.z.floor_mod(side) * side + voxel.y.floor_mod(side) }

pub fn bit_of(voxel: Cell) -> u32 { u32(1) << voxel.x.floor_mod(side) }

pub fn Tile.is_open(self, voxel: Cell) -> Bool {
  require position_of(voxel) == @position

  (@rows[row_of(voxel)] & bit_of(voxel)) != 0
}

// Opens the voxels of this tile that the leg opens.
pub fn Tile.carve(edit self, leg: Leg) {
  near = leg.extent().overlap(@voxels()) else return
  for z in near.low.z..=near.high.z {
    for y in near.low.y..=near.high.y {
      edit row = @rows[row_of(Cell { x: 0, y, z })]
      for x in near.low.x..=near.high.x {
        voxel = Cell { x, y, z }
        if (row & bit_of(voxel)) == 0 and leg.opens(voxel) { row |= bit_of(voxel) }
      }
    }
  }
}

// Returns the tile as it is with just these legs in the cave.
pub fn draw(position: Cell, all: [Leg]) -> Tile {
  var tile = Tile { position }
  for leg in all { tile.carve(leg) }
  tile
}
