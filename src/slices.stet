// Draws one layer of voxels as text.
import io
import ./cave { Cave }
import ./space { Axis, Block, Cell, metres, voxel_size }
import ./tile_index { LegsByTile }
import ./tiles

// The layer of voxels whose index on `axis` is `index`.
pub data Plane { axis: Axis, index: space.Index }

// The axes that go to the right and up the page. A plan has north at the top.
table page_axes(axis: Axis) -> (Axis, Axis) {
  :x => (:y, :z)
  :y => (:x, :z)
  :z => (:x, :y)
}

pub fn Plane.voxel(self, right: space.Index, up: space.Index) -> Cell {
  match @axis {
    :x => Cell { x: @index, y: right, z: up }
    :y => Cell { x: right, y: @index, z: up }
    :z => Cell { x: right, y: up, z: @index }
  }
}

// Prints the `window` of the plane. With none, it prints all of the plane's open voxels, and a
// border of rock.
pub fn print(current: Cave, plane: Plane, window: Block?, add: fn([u8]) fails io.Error) {
  far = space.voxel_index(space.max_distance)
  wanted = tiles.covering(window else Block.between(plane.voxel(-far, -far), plane.voxel(far, far)))
  index = tile_index.of_surveys(current.surveys, wanted)
  title = "{plane.axis} = {place(plane.index)}"
  shown = (window else frame(current, index, plane)) else {
    add("{title}: solid rock\n")
    return
  }

  (right, up) = page_axes(plane.axis)
  add(
    "{title}: {right} from {place(shown.low.on(right))} to {place(shown.high.on(right))} across, "
  )
  add("{up} from {place(shown.high.on(up))} to {place(shown.low.on(up))} down\n")

  // One band of tiles is in memory at a time.
  all = tiles.covering(shown)
  for level in reverse all.low.on(up)..all.high.on(up) + 1 {
    positions = Block { low: all.low.moved_to(up, level), high: all.high.moved_to(up, level) }
    band = tiles.voxels_of(positions).overlap(shown) else panic("these tiles cover the window")
    add(draw_band(current, index, plane, band))
  }
}

fn place(index: Int) -> Text { metres(index * voxel_size) }

fn draw_band(current: Cave, index: LegsByTile, plane: Plane, band: Block) -> List<u8> {
  (right, up) = page_axes(plane.axis)
  var text = "{"#".repeat(band.length(right))}\n".repeat(band.length(up)).into_bytes()
  positions = tiles.covering(band)
  for column in positions.low.on(right)..=positions.high.on(right) {
    position = positions.low.moved_to(right, column)
    for voxel in open_voxels(current, index, plane, position) {
      if not band.has(voxel) { continue }
      line = band.high.on(up) - voxel.on(up)
      text[line * (band.length(right) + 1) + voxel.on(right) - band.low.on(right)] = '.'
    }
  }

  text
}

// Returns the open voxels where the plane passes through one tile.
fn open_voxels(current: Cave, index: LegsByTile, plane: Plane, position: Cell) -> List<Cell> {
  var open = List<Cell>()
  if index.legs_in(position).is_empty() { return open }
  tile = current.tile(position, index.legs_in(position))
  (voxels, (right, up)) = (tile.voxels(), page_axes(plane.axis))
  for v in voxels.low.on(up)..=voxels.high.on(up) {
    for u in voxels.low.on(right)..=voxels.high.on(right) {
      if tile.is_open(plane.voxel(u, v)) { open.push(plane.voxel(u, v)) }
    }
  }

  open
}

// Returns a window around the plane's open voxels, or none if it has none.
fn frame(current: Cave, index: LegsByTile, plane: Plane) -> Block? {
  var corners = List<Cell>()
  for position in index.positions() {
    if Block.around(open_voxels(current, index, plane, position)) is some(block) {
      corners.extend([block.low, block.high])
    }
  }

  Block { low, high } = try Block.around(corners)
  (right, up) = page_axes(plane.axis)
  Block {
    low: plane.voxel(low.on(right) - 1, low.on(up) - 1),
    high: plane.voxel(high.on(right) + 1, high.on(up) + 1),
  }
}
