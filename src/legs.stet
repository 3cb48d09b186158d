// Survey legs, and the voxels that each one opens.
part legs_proofs, legs_walk

import ./lines
import ./space { Block, Cell, Point, max_distance, voxel_size }

// A saved leg may be this wide, because caves from before `max_new_width` have to go on opening.
pub type Width = Int where 1 <= it <= max_distance

// 100 m. A line that's any wider most likely has its width in the wrong unit.
pub const max_new_width = 10_000

pub type NewWidth = Int where 1 <= it <= max_new_width

// A straight, round passage with rounded ends. The width is in centimetres.
pub data Leg { from: Point, to: Point, width: Width }

// A voxel's longest diagonal, rounded up. A leg this wide opens every voxel that its centre line
// touches, so narrower ones are painted at this width and never break up.
const min_painted_width = 87

pub table Mistake | message: Literal {
  bad_shape       | "expected two points and a width, as in 0,0,0 12.5,3,-1 2"
  bad_point       | "a point must be X,Y,Z in metres, with at most two decimals and within 100 km of 0"
  bad_width       | "a width must be from 0.01 to 100 metres, with at most two decimals"
}

// Reads one line of a survey. Returns none if it's blank or only has a comment.
pub fn read_line(line: [u8]) -> Leg? {
  claim if succeeds and result is some(leg) { leg.width <= max_new_width }

  words = lines.words_of(line)
  if words.is_empty() { return none }
  [from, to, width] = words else fail Mistake.bad_shape
  centimetres = read_width(width)
  Leg {
    from: Point.read(from) else fail Mistake.bad_point,
    to: Point.read(to) else fail Mistake.bad_point,
    width: centimetres,
  }
}

pub fn read_width(text: Str) -> NewWidth {
  centimetres = space.read_coordinate(text) else fail Mistake.bad_width
  NewWidth.of(centimetres) else fail Mistake.bad_width
}

// Returns the same leg whichever end it was read from.
pub fn Leg.undirected(self) -> Leg {
  is_in_order = (@from.x, @from.y, @from.z) <= (@to.x, @to.y, @to.z)
  if is_in_order { self } else { Leg { from: @to, to: @from, width: @width } }
}

pub proof fn only_backsights_merge(a: Leg, b: Leg) {
  claim (a.undirected() == b.undirected())
    == (a.width == b.width
      and ((a.from, a.to) == (b.from, b.to) or (a.from, a.to) == (b.to, b.from)))
}

fn Leg.painted_width(self) -> Width { max(@width, min_painted_width) }

type Component = Int where -100_000_000 <= it <= 100_000_000
data Vector { x: Component, y: Component, z: Component }

fn Vector.dot(self, other: Vector) -> Int { @x * other.x + @y * other.y + @z * other.z }

fn Vector.minus(self, point: Point) -> Vector {
  Vector { x: @x - point.x, y: @y - point.y, z: @z - point.z }
}

spec fn centre_of(voxel: Cell) -> Vector {
  Vector { x: voxel.x * 50, y: voxel.y * 50, z: voxel.z * 50 }
}

// The point of a leg's centre line that's `top / bottom` of the way along it.
spec data Fraction { top: Int, bottom: Int }

// Whether that point is in the ball of this diameter around `centre`. Each length is multiplied by
// `bottom`, so that it's whole.
spec fn is_in_ball(leg: Leg, at: Fraction, centre: Vector, diameter: Int) -> Bool {
  opaque
  x = (centre.x - leg.from.x) * at.bottom - at.top * (leg.to.x - leg.from.x)
  y = (centre.y - leg.from.y) * at.bottom - at.top * (leg.to.y - leg.from.y)
  z = (centre.z - leg.from.z) * at.bottom - at.top * (leg.to.z - leg.from.z)
  0 <= at.top <= at.bottom and at.bottom > 0 and is_within_ball(x, y, z, diameter * at.bottom)
}

// Whether an offset from a ball's centre stays inside it.
spec fn is_within_ball(x: Int, y: Int, z: Int, diameter: Int) -> Bool {
  4 * (x * x + y * y + z * z) <= diameter * diameter
}

// Whether a ball of this diameter around `centre` reaches the leg's centre line. Both sides of each
// comparison are squared, so nothing is rounded.
fn Leg.is_near(self, centre: Vector, diameter: Int) -> Bool {
  claim result == any at: Fraction { is_in_ball(self, at, centre, diameter) }
  claim if 4 * squared_distance(centre, @from) <= diameter * diameter { result }
  claim if 4 * squared_distance(centre, @to) <= diameter * diameter { result }
  claim if result and diameter >= 0 {
    is_between(centre.x - @from.x, @to.x - @from.x, diameter)
      and is_between(centre.y - @from.y, @to.y - @from.y, diameter)
      and is_between(centre.z - @from.z, @to.z - @from.z, diameter)
  }

  line = Vector { x: @to.x, y: @to.y, z: @to.z }.minus(@from)
  offset = centre.minus(@from)
  (along, length) = (offset.dot(line), line.dot(line))
  proof in_ball(offset.x, offset.y, offset.z, diameter)
  proof in_ball(centre.x - @to.x, centre.y - @to.y, centre.z - @to.z, diameter)
  proof in_tube(offset, line, offset.dot(offset), along, length, diameter)
  proof nearest_decides(self, centre, diameter, offset.dot(offset), along, length)
  if along <= 0 { return 4 * offset.dot(offset) <= diameter * diameter }
  if along >= length {
    beyond = centre.minus(@to)
    return 4 * beyond.dot(beyond) <= diameter * diameter
  }

  is_near_line(offset.dot(offset), along, length, diameter * diameter)
}

// By Pythagoras, the squared distance to the line is `offset - along * along / length`.
fn is_near_line(offset: Int, along: Int, length: Int, limit: Int) -> Bool {
  // The nearest point of a line is no further away than either end.
  claim if length > 0 and 4 * offset <= limit { result }
  claim if length > 0 and 4 * (offset - 2 * along + length) <= limit { result }

  i128(4 * offset - limit) * length <= 4 * i128(along) * along
}

// A leg opens each voxel whose centre is within half its width of its centre line.
pub fn Leg.opens(self, voxel: Cell) -> Bool {
  claim result == any at: Fraction { is_in_ball(self, at, centre_of(voxel), max(@width, 87)) }
  claim if voxel == @from.voxel() or voxel == @to.voxel() { result }
  claim if result { @extent().has(voxel) }

  centre = Vector { x: voxel.x * voxel_size, y: voxel.y * voxel_size, z: voxel.z * voxel_size }

  // Each end is within half a diagonal of its voxel's centre.
  proof near_its_voxel(centre, @from)
  proof near_its_voxel(centre, @to)
  @is_near(centre, @painted_width())
}

// Returns a block that has every voxel that the leg opens.
pub fn Leg.extent(self) -> Block {
  (x, y, z) = (@span(@from.x, @to.x), @span(@from.y, @to.y), @span(@from.z, @to.z))
  Block { low: Cell { x: x.0, y: y.0, z: z.0 }, high: Cell { x: x.1, y: y.1, z: z.1 } }
}

// Returns the first and last voxel on one axis, for ends that are at `a` and `b` on it.
fn Leg.span(self, a: space.Coordinate, b: space.Coordinate) -> (Int, Int) {
  radius = @painted_width() / 2
  (-(radius - min(a, b)).floor_div(voxel_size), (max(a, b) + radius).floor_div(voxel_size))
}

// A quick test, which is only false if the leg opens no voxel of the block. It asks whether the leg
// reaches a ball around the block.
pub fn Leg.may_open_any(self, block: Block) -> Bool {
  claim every voxel: Cell {
    if block.has(voxel) and @opens(voxel) { result }
  }

  (centre, across) = ball_around(block)
  prove every voxel: Cell, at: Fraction {
    if block.has(voxel) and is_in_ball(self, at, centre_of(voxel), @painted_width()) {
      is_in_ball(self, at, centre, @painted_width() + across)
    }
  } by {
    ball_in_ball(self, at, centre_of(voxel), @painted_width(), centre, across)
  }

  @is_near(centre, @painted_width() + across)
}

// Another quick test, which is only true if the leg opens every voxel of the block. It asks whether
// that ball is inside the leg.
pub fn Leg.surely_opens_all(self, block: Block) -> Bool {
  claim every voxel: Cell {
    if result and block.has(voxel) { @opens(voxel) }
  }

  (centre, across) = ball_around(block)
  spare = @painted_width() - across
  if spare < 0 { return false }
  prove every voxel: Cell, at: Fraction {
    if block.has(voxel) and is_in_ball(self, at, centre, spare) {
      is_in_ball(self, at, centre_of(voxel), @painted_width())
    }
  } by {
    ball_in_ball(self, at, centre, spare, centre_of(voxel), across)
  }

  @is_near(centre, spare)
}

// Returns the centre and diameter of a ball that has the centre of each of the block's voxels.
inline fn ball_around(block: Block) -> (Vector, Int) {
  (low, high, half) = (block.low, block.high, voxel_size / 2)
  centre = Vector {
    x: (low.x + high.x) * half,
    y: (low.y + high.y) * half,
    z: (low.z + high.z) * half,
  }

  diagonal = Vector {
    x: (high.x - low.x) * voxel_size,
    y: (high.y - low.y) * voxel_size,
    z: (high.z - low.z) * voxel_size,
  }

  (centre, diagonal.dot(diagonal).isqrt() + 1)
}

// Whether the leg opens any voxel of the block.
pub fn Leg.opens_any(self, block: Block) -> Bool {
  claim result == any voxel: Cell { block.has(voxel) and @opens(voxel) }

  if block.has(@from.voxel()) or block.has(@to.voxel()) { return true }
  @extent().overlap(block) is some(near) and @search(near)
}

fn Leg.search(self, block: Block) -> Bool {
  claim result == any voxel: Cell { block.has(voxel) and @opens(voxel) }

  (first, second) = block.halves() else return @opens(block.low)
  @may_open_any(block) and (@search(first) or @search(second))
}
