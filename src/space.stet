// Points, voxels and boxes. People give lengths in metres, and the program keeps them in whole
// centimetres, so that all of its geometry is exact.
import bytes { Bytes }

// The side of a voxel, in centimetres. The centre of voxel n is at n times this.
pub const voxel_size = 50

// 100 km. This is far beyond any cave, and keeps every product in `legs` inside an i128.
pub const max_distance = 10_000_000

pub type Coordinate = Int where -max_distance <= it <= max_distance
pub type Axis = x | y | z

// A place in the mountain: x is east, y is north and z is up.
pub data Point { x: Coordinate, y: Coordinate, z: Coordinate }
pub Point is Bytes

// A cell of a grid, which is either the grid of voxels or the coarser grid of tiles.
pub data Cell { x: Index, y: Index, z: Index }
pub type Index = Int where -1_000_000 <= it <= 1_000_000

// The cells from `low` to `high`, including both.
pub data Block { low: Cell, high: Cell }
  where low.x <= high.x and low.y <= high.y and low.z <= high.z

type Metres = Decimal(2)

// Reads a number with at most two decimals.
pub fn read_hundredths(text: Str) -> Int? { (try Metres.read(text)).units }

pub fn read_coordinate(text: Str) -> Coordinate? { Coordinate.of(try read_hundredths(text)) }

pub fn metres(centimetres: Int) -> Text {
  Metres.units(centimetres).text().without_trailing_zeros()
}

// Reads X,Y,Z. A Point isn't FromText, because it would then be saved as text, which is slow.
pub fn Point.read(text: Str) -> Point? {
  [x, y, z] = text.split(',').list() else return none
  Point { x: try read_coordinate(x), y: try read_coordinate(y), z: try read_coordinate(z) }
}

pub Point is Shown {
  fn text(self) -> Text { "{metres(@x)},{metres(@y)},{metres(@z)}" }
}

// Returns the index of the voxels that hold this coordinate. A tie goes to the higher one.
pub fn voxel_index(centimetres: Int) -> Int {
  require -2 * max_distance <= centimetres <= 2 * max_distance
  claim -voxel_size <= 2 * (centimetres - result * voxel_size) < voxel_size

  (centimetres + voxel_size / 2).floor_div(voxel_size)
}

pub fn Point.voxel(self) -> Cell {
  Cell { x: voxel_index(@x), y: voxel_index(@y), z: voxel_index(@z) }
}

pub fn Cell.on(self, axis: Axis) -> Index {
  match axis {
    :x => @x
    :y => @y
    :z => @z
  }
}

pub fn Cell.moved_to(self, axis: Axis, index: Index) -> Cell {
  match axis {
    :x => Cell { ..self, x: index }
    :y => Cell { ..self, y: index }
    :z => Cell { ..self, z: index }
  }
}

// How many faces there are to go through, on the shortest way from one cell to the other.
pub spec fn steps_between(a: Cell, b: Cell) -> Int {
  (a.x - b.x).abs() + (a.y - b.y).abs() + (a.z - b.z).abs()
}

// Returns the smallest block that has both cells.
pub fn Block.between(a: Cell, b: Cell) -> Block {
  Block {
    low: Cell { x: min(a.x, b.x), y: min(a.y, b.y), z: min(a.z, b.z) },
    high: Cell { x: max(a.x, b.x), y: max(a.y, b.y), z: max(a.z, b.z) },
  }
}

// Returns the smallest block that has all of the cells, or none if there aren't any.
pub fn Block.around(cells: [Cell]) -> Block? {
  claim (result is none) == cells.is_empty()
  claim if result is some(block) {
    every cell in cells { block.has(cell) }
  }

  first = try cells.first()
  var block = Block { low: first, high: first }
  for cell in cells { block = block.including(cell) }
  block
}

pub fn Block.including(self, cell: Cell) -> Block {
  Block { low: Block.between(@low, cell).low, high: Block.between(@high, cell).high }
}

pub fn Block.has(self, cell: Cell) -> Bool {
  @low.x <= cell.x <= @high.x and @low.y <= cell.y <= @high.y and @low.z <= cell.z <= @high.z
}

pub fn Block.contains(self, other: Block) -> Bool { @has(other.low) and @has(other.high) }

pub fn Block.length(self, axis: Axis) -> Int { @high.on(axis) - @low.on(axis) + 1 }

pub fn Block.cell_count(self) -> Int { @length(:z) * @length(:y) * @length(:x) }

// Returns the cells that are in both blocks, or none if there aren't any.
pub fn Block.overlap(self, other: Block) -> Block? {
  claim every cell: Cell {
    (result is some(both) and both.has(cell)) == (@has(cell) and other.has(cell))
  }

  low = Cell {
    x: max(@low.x, other.low.x),
    y: max(@low.y, other.low.y),
    z: max(@low.z, other.low.z),
  }

  high = Cell {
    x: min(@high.x, other.high.x),
    y: min(@high.y, other.high.y),
    z: min(@high.z, other.high.z),
  }

  if low.x <= high.x and low.y <= high.y and low.z <= high.z { Block { low, high } } else { none }
}

// Cuts the block across its longest side, or returns none if it's a single cell.
pub fn Block.halves(self) -> (Block, Block)? {
  claim (result is none) == (@low == @high)
  claim if result is some((first, second)) {
    every cell: Cell {
      Int(first.has(cell)) + Int(second.has(cell)) == Int(@has(cell))
    }
  }

  if @low == @high { return none }
  (x, y, z) = (@length(:x), @length(:y), @length(:z))
  axis: Axis = if x >= y and x >= z { :x } else if y >= z { :y } else { :z }
  middle = @low.on(axis) + @length(axis) / 2
  (
    Block { low: @low, high: @high.moved_to(axis, middle - 1) },
    Block { low: @low.moved_to(axis, middle), high: @high },
  )
}

expect Point.read("-1.5,0,12.25") == Point { x: -150, y: 0, z: 1225 }
expect "{Point { x: -50, y: 1000, z: 1 }}" == "-0.5,10,0.01"

expect ["1,2", "1,2,3,4", "1,2,", "1,2,0.001", "100000.01,0,0"].all(
  text => Point.read(text) is none
)

expect [-26, -25, 24, 25].map(at => voxel_index(at)) == [-1, 0, 0, 1]

test "a point reads back from its text" (point: Point) { expect Point.read("{point}") == point }
