// The geometry behind the claims that a leg opens both of its ends, and nothing outside its extent.
part of legs

spec fn squared_distance(a: Vector, b: Point) -> Int {
  (a.x - b.x) * (a.x - b.x) + (a.y - b.y) * (a.y - b.y) + (a.z - b.z) * (a.z - b.z)
}

// On one axis, an offset is between the ends of a line, give or take half of the diameter.
spec fn is_between(offset: Int, line: Int, diameter: Int) -> Bool {
  2 * min(line, 0) - diameter <= 2 * offset <= 2 * max(line, 0) + diameter
}

proof fn in_ball(x: Int, y: Int, z: Int, diameter: Int) {
  claim if diameter >= 0 and 4 * (x * x + y * y + z * z) <= diameter * diameter {
    2 * x.abs() <= diameter and 2 * y.abs() <= diameter and 2 * z.abs() <= diameter
  }
}

proof fn in_tube(
  offset: Vector,
  line: Vector,
  squared: Int,
  along: Int,
  length: Int,
  diameter: Int,
) {
  require squared == offset.dot(offset), along == offset.dot(line), length == line.dot(line)
  claim if diameter >= 0
      and 0 < along < length
      and (4 * squared - diameter * diameter) * length <= 4 * along * along {
    is_between(offset.x, line.x, diameter)
      and is_between(offset.y, line.y, diameter)
      and is_between(offset.z, line.z, diameter)
  }

  if diameter >= 0
      and 0 < along < length
      and (4 * squared - diameter * diameter) * length <= 4 * along * along {
    // This is the way from the nearest point of the line, multiplied by `length`.
    x = offset.x * length - along * line.x
    y = offset.y * length - along * line.y
    z = offset.z * length - along * line.z
    prove x * x + y * y + z * z == length * (squared * length - along * along)
    in_ball(x, y, z, diameter * length)
    scale_down(offset.x, line.x, along, length, diameter)
    scale_down(offset.y, line.y, along, length, diameter)
    scale_down(offset.z, line.z, along, length, diameter)
  }
}

proof fn scale_down(offset: Int, line: Int, along: Int, length: Int, diameter: Int) {
  require 0 < along < length, 2 * (offset * length - along * line).abs() <= diameter * length
  claim is_between(offset, line, diameter)
}

proof fn near_its_voxel(centre: Vector, point: Point) {
  claim if (centre.x - point.x).abs() <= 25
      and (centre.y - point.y).abs() <= 25
      and (centre.z - point.z).abs() <= 25 {
    squared_distance(centre, point) <= 3 * 625
  }
}
