// The geometry behind the claims about which voxels a leg opens.
part of legs

spec fn squared_distance(a: Vector, b: Point) -> Int {
  (a.x - b.x) * (a.x - b.x) + (a.y - b.y) * (a.y - b.y) + (a.z - b.z) * (a.z - b.z)
}

// On one axis, an offset is between the ends of a line, give or take half of the diameter.
spec fn is_between(offset: Int, line: Int, diameter: Int) -> Bool {
  2 * min(line, 0) - diameter <= 2 * offset <= 2 * max(line, 0) + diameter
}

proof fn in_ball(x: Int, y: Int, z: Int, diameter: Int) {
  claim if diameter >= 0 and 4 * (x * x + y * y + z * z) <= diameter * diameter {
    2 * x.abs() <= diameter and 2 * y.abs() <= diameter and 2 * z.abs() <= diameter
  }
}

proof fn in_tube(
  offset: Vector,
  line: Vector,
  squared: Int,
  along: Int,
  length: Int,
  diameter: Int,
) {
  require squared == offset.dot(offset), along == offset.dot(line), length == line.dot(line)
  claim if diameter >= 0
      and 0 < along < length
      and (4 * squared - diameter * diameter) * length <= 4 * along * along {
    is_between(offset.x, line.x, diameter)
      and is_between(offset.y, line.y, diameter)
      and is_between(offset.z, line.z, diameter)
  }

  if diameter >= 0
      and 0 < along < length
      and (4 * squared - diameter * diameter) * length <= 4 * along * along {
    // This is the way from the nearest point of the line, multiplied by `length`.
    x = offset.x * length - along * line.x
    y = offset.y * length - along * line.y
    z = offset.z * length - along * line.z
    prove x * x + y * y + z * z == length * (squared * length - along * along)
    in_ball(x, y, z, diameter * length)
    scale_down(offset.x, line.x, along, length, diameter)
    scale_down(offset.y, line.y, along, length, diameter)
    scale_down(offset.z, line.z, along, length, diameter)
  }
}

proof fn scale_down(offset: Int, line: Int, along: Int, length: Int, diameter: Int) {
  require 0 < along < length, 2 * (offset * length - along * line).abs() <= diameter * length
  claim is_between(offset, line, diameter)
}

proof fn near_its_voxel(centre: Vector, point: Point) {
  claim if (centre.x - point.x).abs() <= 25
      and (centre.y - point.y).abs() <= 25
      and (centre.z - point.z).abs() <= 25 {
    squared_distance(centre, point) <= 3 * 625
  }
}

// If any point of the centre line is in the ball, then the nearest one is. That's an end, or else
// the point that's `along / length` of the way.
proof fn nearest_decides(
  leg: Leg,
  centre: Vector,
  diameter: Int,
  squared: Int,
  along: Int,
  length: Int,
) {
  require squared == squared_distance(centre, leg.from)
  require along == along_line(leg, centre), length == squared_length(leg)
  claim (any at: Fraction { is_in_ball(leg, at, centre, diameter) })
    == is_nearest_in(squared, along, length, diameter * diameter)

  nearest = if along <= 0 {
    Fraction { top: 0, bottom: 1 }
  } else if along >= length {
    Fraction { top: 1, bottom: 1 }
  } else {
    Fraction { top: along, bottom: length }
  }

  prove if is_nearest_in(squared, along, length, diameter * diameter) {
    is_in_ball(leg, nearest, centre, diameter)
  } by {
    as_quadratic(leg, nearest, centre, diameter, squared, along, length)
    nearest_is_in(nearest.top, nearest.bottom, squared, along, length, diameter * diameter)
  }

  prove every at: Fraction {
    if is_in_ball(leg, at, centre, diameter) {
      is_nearest_in(squared, along, length, diameter * diameter)
    }
  } by {
    none_is_nearer(at.top, at.bottom, squared, along, length, diameter * diameter)
  }
}

spec fn along_line(leg: Leg, centre: Vector) -> Int {
  (from, to) = (leg.from, leg.to)
  (centre.x - from.x) * (to.x - from.x)
    + (centre.y - from.y) * (to.y - from.y)
    + (centre.z - from.z) * (to.z - from.z)
}

spec fn squared_length(leg: Leg) -> Int {
  squared_distance(Vector { x: leg.to.x, y: leg.to.y, z: leg.to.z }, leg.from)
}

spec fn is_nearest_in(squared: Int, along: Int, length: Int, limit: Int) -> Bool {
  if along <= 0 { return 4 * squared <= limit }
  if along >= length { return 4 * (squared - 2 * along + length) <= limit }
  (4 * squared - limit) * length <= 4 * along * along
}

// The squared distance to the point at `top / bottom`, multiplied by the square of `bottom`.
spec fn quadratic(top: Int, bottom: Int, squared: Int, along: Int, length: Int) -> Int {
  squared * bottom * bottom - 2 * along * top * bottom + length * top * top
}

proof fn as_quadratic(
  leg: Leg,
  at: Fraction,
  centre: Vector,
  diameter: Int,
  squared: Int,
  along: Int,
  length: Int,
) {
  require squared == squared_distance(centre, leg.from)
  require along == along_line(leg, centre), length == squared_length(leg)
  claim is_in_ball(leg, at, centre, diameter)
    == (0 <= at.top <= at.bottom
      and at.bottom > 0
      and 4 * quadratic(at.top, at.bottom, squared, along, length)
        <= diameter * diameter * at.bottom * at.bottom)
}

proof fn nearest_is_in(top: Int, bottom: Int, squared: Int, along: Int, length: Int, limit: Int) {
  require is_nearest_in(squared, along, length, limit)
  require if along <= 0 {
    top == 0 and bottom == 1
  } else if along >= length {
    top == 1 and bottom == 1
  } else {
    top == along and bottom == length
  }

  claim 4 * quadratic(top, bottom, squared, along, length) <= limit * bottom * bottom
}

proof fn none_is_nearer(top: Int, bottom: Int, squared: Int, along: Int, length: Int, limit: Int) {
  require 0 <= top <= bottom, bottom > 0, length >= 0
  require 4 * quadratic(top, bottom, squared, along, length) <= limit * bottom * bottom
  claim is_nearest_in(squared, along, length, limit)

  distance = quadratic(top, bottom, squared, along, length)
  if along <= 0 {
    // The line only leads away from its first end.
    prove distance >= squared * bottom * bottom
  } else if along >= length {
    // It's still getting nearer when it reaches its other end.
    prove distance - (squared - 2 * along + length) * bottom * bottom
      == (bottom - top) * (2 * along * bottom - length * (bottom + top))
    prove 2 * along * bottom - length * (bottom + top) >= 0
  } else {
    gap = along * bottom - length * top
    prove distance * length == (squared * length - along * along) * bottom * bottom + gap * gap
    prove 4 * distance * length <= limit * bottom * bottom * length
    prove ((4 * squared - limit) * length - 4 * along * along) * (bottom * bottom) <= 0
  }
}

// A ball that's moved still has its points, if it grows by as much as it moved.
proof fn ball_in_ball(
  leg: Leg,
  at: Fraction,
  small: Vector,
  diameter: Int,
  large: Vector,
  growth: Int,
) {
  require diameter >= 0, growth >= 0, is_in_ball(leg, at, small, diameter)
  require is_within_ball(large.x - small.x, large.y - small.y, large.z - small.z, growth)
  claim is_in_ball(leg, at, large, diameter + growth)

  x = (small.x - leg.from.x) * at.bottom - at.top * (leg.to.x - leg.from.x)
  y = (small.y - leg.from.y) * at.bottom - at.top * (leg.to.y - leg.from.y)
  z = (small.z - leg.from.z) * at.bottom - at.top * (leg.to.z - leg.from.z)
  (u, v, w) = (large.x - small.x, large.y - small.y, large.z - small.z)
  triangle(
    x,
    y,
    z,
    diameter * at.bottom,
    u * at.bottom,
    v * at.bottom,
    w * at.bottom,
    growth * at.bottom,
  )
}

// The triangle inequality.
proof fn triangle(x: Int, y: Int, z: Int, first: Int, u: Int, v: Int, w: Int, second: Int) {
  require first >= 0, second >= 0, is_within_ball(x, y, z, first), is_within_ball(u, v, w, second)
  claim is_within_ball(x + u, y + v, z + w, first + second)

  (a, b, dot) = (x * x + y * y + z * z, u * u + v * v + w * w, x * u + y * v + z * w)
  (i, j, k) = (y * w - z * v, z * u - x * w, x * v - y * u)

  // Lagrange's identity, which gives the Cauchy-Schwarz inequality.
  prove a * b == dot * dot + i * i + j * j + k * k
  prove dot * dot <= a * b
  roots_multiply(a, b, dot, first, second)
}

proof fn roots_multiply(a: Int, b: Int, dot: Int, first: Int, second: Int) {
  require 0 <= 4 * a <= first * first, 0 <= 4 * b <= second * second, first >= 0, second >= 0
  require dot * dot <= a * b
  claim 4 * dot <= first * second

  prove 16 * a * b <= (first * second) * (first * second)
}
