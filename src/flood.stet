// Finds whether open voxels join two places, by flooding the cave from one of them.
//
// The flood moves a row of a tile at a time, and closes the voxels that it reaches in its own copy
// of the tile. It goes breadth first and drops a tile once that's all closed, so only the tiles at
// its front are in memory.
part flood_proofs

import ./legs { Leg }
import ./space { Cell }
import ./surveys { Surveys, is_passage }
import ./tiles { Tile, has_bit, side }

// Whether two voxels share a face.
spec fn is_beside(a: Cell, b: Cell) -> Bool { space.steps_between(a, b) == 1 }

spec data Route { voxels: List<Cell> }

spec fn is_route(cave: Surveys, route: Route, from: Cell, to: Cell) -> Bool {
  voxels = route.voxels
  voxels.first() == from
    and voxels.last() == to
    and (every voxel in voxels { is_passage(cave, voxel) })
    and (every at in 1..voxels.size { is_beside(voxels[at - 1], voxels[at]) })
}

// Whether open voxels lead from one to the other, face to face. This knows nothing of tiles.
pub spec fn is_joined(cave: Surveys, from: Cell, to: Cell) -> Bool {
  opaque
  any route: Route { is_route(cave, route, from, to) }
}

// I can get from one end of a leg to the other, however narrow it is.
pub proof fn a_leg_joins_its_ends(cave: Surveys, leg: Leg) {
  require surveys.is_measured(cave, leg)
  claim is_joined(cave, leg.from.voxel(), leg.to.voxel())

  legs.meets_its_start(leg)
  joins_itself(cave, leg.from.voxel())
  walks_on(cave, leg, leg.from.voxel())
}

// Some voxels of the row that begins at the voxel `start`.
type Front { start: Cell, bits: u32 } where start.x + side <= 1_000_000
  claim tiles.bit_of(@start) == 0 and (@bits >> side) == 0

fn Front.has(self, voxel: Cell) -> Bool {
  voxel.y == @start.y
    and voxel.z == @start.z
    and 0 <= voxel.x - @start.x < side
    and has_bit(@bits, voxel.x - @start.x)
}

type Visit { rows: [u32; tiles.row_count], open_rows: Int }
  claim @open_rows == @rows.count(row => row != 0)

// The tiles that have been loaded. One that has no open voxels left is none.
type Visits { by_position: Map<Cell, Box<Visit>?> = Map() }

spec fn is_loaded(visits: Visits, voxel: Cell) -> Bool {
  visits.by_position.has(tiles.position_of(voxel))
}

// Whether the voxel is open, and hasn't been reached yet.
spec fn is_left(visits: Visits, voxel: Cell) -> Bool {
  visits.by_position.get(tiles.position_of(voxel)) is some(some(visit))
    and has_bit(visit.rows[tiles.row_of(voxel)], tiles.bit_of(voxel))
}

// A search that's under way. Its caller reads the tiles that it asks for.
pub type Flood {
  pub readonly from: Cell,
  pub readonly to: Cell,
  visits: Visits,
  waiting: Deque<Front>,
}

// It needs each tile's position at most once.
pub type Progress = needs(position: Cell) | done(is_joined: Bool)

// Whether the flood is on its way to the right answer for this cave.
pub spec fn is_in(flood: Flood, cave: Surveys) -> Bool {
  is_flood(cave, flood.from, flood.to, flood.visits, flood.waiting.items())
}

pub spec fn lacks(flood: Flood, position: Cell) -> Bool {
  not flood.visits.by_position.has(position)
}

pub fn Flood.new(from: Cell, to: Cell) -> Flood {
  claim result.from == from and result.to == to
  claim every cave: Surveys { is_in(result, cave) }

  flood = Flood { from, to, visits: Visits {}, waiting: Deque.of([front_at(from)]) }
  proof begins(from, to, flood.visits, flood.waiting.items())
  flood
}

// Floods as far as it can with the tiles that it has.
pub fn Flood.advance(edit self) -> Progress {
  claim @from == old @from and @to == old @to
  claim every cave: Surveys {
    if is_in(old self, cave) {
      match result {
        :needs(position) => is_in(self, cave) and lacks(self, position)
        :done(answer) => answer == is_joined(cave, @from, @to)
      }
    }
  }

  while @waiting.first() is some(next) {
    invariant every cave: Surveys {
      if is_in(old self, cave) { is_in(self, cave) }
    }

    position = tiles.position_of(next.start)
    if not @visits.by_position.has(position) { return :needs(position) }
    reached = @visits.reach(@waiting.pop_front() else panic("it has a first"))
    if reached.has(@to) { return :done(true) }
    add_neighbours(edit @waiting, reached)
  }

  :done(false)
}

pub fn Flood.add(edit self, tile: Tile) {
  claim @from == old @from and @to == old @to
  claim every cave: Surveys {
    if is_in(old self, cave) and lacks(old self, tile.position) and surveys.shows(cave, tile) {
      is_in(self, cave)
    }
  }

  @visits.add(tile)
}

fn front_at(voxel: Cell) -> Front {
  claim every other: Cell { result.has(other) == (other == voxel) }

  bit = tiles.bit_of(voxel)
  Front { start: Cell { ..voxel, x: voxel.x - bit }, bits: u32(1) << bit }
}

fn Visits.add(edit self, tile: Tile) {
  claim is_added(old self, self, tile)

  open_rows = tile.rows.count(row => row != 0)
  @by_position[tile.position] = if open_rows == 0 {
    none
  } else {
    Box.of(Visit { rows: tile.rows, open_rows })
  }
}

// Closes the front's open voxels, and all that join them in their row. Returns those that it
// closed.
fn Visits.reach(edit self, front: Front) -> Front {
  claim is_spread(old self, front, result)
  claim is_closed(old self, self, result)

  (start, index) = (front.start, tiles.row_of(front.start))
  proof row_in_tile(start)
  edit entry = @by_position.get(tiles.position_of(start)) else return Front { start, bits: 0 }
  edit visit = entry else return Front { start, bits: 0 }
  bits = visit.close(index, front.bits)
  if visit.open_rows == 0 { entry = none }
  Front { start, bits }
}

fn Visit.close(edit self, index: Int, seeds: u32) -> u32 {
  require 0 <= index < tiles.row_count
  claim is_spread_in_row(seeds, (old @rows[index]) & voxel_bits, result)
  claim @rows[index] == (old @rows[index]) & ~result
  claim every other in 0..tiles.row_count { other == index or @rows[other] == (old @rows)[other] }

  bits = spread(seeds, @rows[index] & voxel_bits)
  if bits == 0 { return 0 }
  @rows[index] &= ~bits
  if @rows[index] == 0 { @open_rows -= 1 }
  bits
}

// The bits of a row that stand for voxels.
const voxel_bits: u32 = (1 << side) - 1

// Returns each unbroken run of `open` bits that has one of the `seeds`.
fn spread(seeds: u32, open: u32) -> u32 {
  claim is_spread_in_row(seeds, open, result)

  var reached = seeds & open
  loop {
    // It grows by one bit at a time, so it can't jump over rock.
    invariant is_seeded(seeds, reached)

    wider = (reached | (reached <<% 1) | (reached >> 1)) & open
    if wider == reached { return reached }
    proof widens(seeds, reached, wider)
    reached = wider
  }
}

spec fn is_spread_in_row(seeds: u32, open: u32, bits: u32) -> Bool {
  (bits & ~open) == 0
    and (seeds & open & ~bits) == 0
    and (((bits <<% 1) | (bits >> 1)) & open & ~bits) == 0
    and is_seeded(seeds, bits)
}

// Whether each run of `bits` has one of the `seeds`, so that none was reached across rock.
spec fn is_seeded(seeds: u32, bits: u32) -> Bool {
  every bit in 0..32 {
    if has_bit(bits, bit) {
      any seed in 0..32 { has_bit(seeds, seed) and is_run(bits, seed, bit) }
    }
  }
}

spec fn is_run(bits: u32, a: Int, b: Int) -> Bool {
  every bit in 0..32 {
    if min(a, b) <= bit <= max(a, b) { has_bit(bits, bit) }
  }
}

// Rows are named by their voxels, so a step over a tile's edge in y or z is like any other.
fn add_neighbours(edit waiting: Deque<Front>, reached: Front) {
  claim is_queued(old waiting.items(), waiting.items(), reached)

  Front { start, bits } = reached
  if bits == 0 { return }
  waiting.push_back(Front { start: Cell { ..start, y: start.y - 1 }, bits })
  waiting.push_back(Front { start: Cell { ..start, z: start.z - 1 }, bits })
  waiting.push_back(Front { start: Cell { ..start, y: start.y + 1 }, bits })
  waiting.push_back(Front { start: Cell { ..start, z: start.z + 1 }, bits })
  if has_bit(bits, 0) {
    waiting.push_back(front_at(Cell { ..start, x: start.x - 1 }))
  }

  if has_bit(bits, side - 1) {
    waiting.push_back(front_at(Cell { ..start, x: start.x + side }))
  }
}
