import random
import ./model

fn connects(from: Cell, to: Cell, load: fn(Cell) -> Tile) -> Bool {
  var flood = Flood(from, to)
  loop {
    match flood.advance() {
      :needs(position) => flood.add(load(position))
      :done(answer) => return answer
    }
  }
}

fn connects_in(open: Set<Cell>, from: Cell, to: Cell) -> Bool {
  var loaded = Set<Cell>()
  connects(from, to, position => {
    expect not loaded.has(position)
    loaded.add(position)
    var tile = Tile { position }
    for voxel in open {
      if tiles.position_of(voxel) == position {
        tile.rows[tiles.row_of(voxel)] |= u32(1) << tiles.bit_of(voxel)
      }
    }

    tile
  })
}

// About a third of the voxels are open, which is where a random maze begins to join up. It lies
// over a corner of eight tiles, and its tunnels leave and reenter each of them.
test "a maze connects as the model says, wherever the tile edges fall" (seed: u64) {
  var rng = random.new(seed), open = Set<Cell>()
  corner = [0, 1, 2].map(_ => (rng.below(5) - 2) * side - 1 - rng.below(6))
  for at in 0..7 * 7 * 7 {
    voxel = Cell { x: corner[0] + at % 7, y: corner[1] + at / 7 % 7, z: corner[2] + at / 49 }
    if rng.below(100) < 38 { open.add(voxel) }
  }

  voxels = open.keys()
  from = voxels[rng.below(voxels.size)]
  expected = model.reachable(open, from)
  for _ in 0..10 {
    to = voxels[rng.below(voxels.size)]
    expect connects_in(open, from, to) == expected.has(to)
  }
}

test "voxels join through a face, but not an edge or a corner" {
  at = each(-31, -30, -1, 0, 7, 29, 30)
  a = Cell { x: at, y: at, z: at }
  for n in 0..27 {
    (x, y, z) = (n % 3 - 1, n / 3 % 3 - 1, n / 9 - 1)
    b = Cell { x: at + x, y: at + y, z: at + z }
    expect connects_in(Set.of([a, b]), a, b) == (x.abs() + y.abs() + z.abs() <= 1)
  }
}

test "a row's last voxel doesn't join its first, and rock joins nothing" {
  (first, last) = (Cell { x: 0, y: 0, z: 0 }, Cell { x: side - 1, y: 0, z: 0 })
  expect not connects_in(Set.of([first, last]), first, last)
  expect not connects_in(Set.of([first, last]), last, first)
  expect not connects_in(Set.of([last]), first, first)
}

test "the spare bits at the end of a row aren't a way round" {
  (from, to) = (Cell { x: side - 1, y: 0, z: 0 }, Cell { x: side - 1, y: 2, z: 0 })
  expect not connects(from, to, position => {
    var tile = Tile { position }
    if position == tiles.position_of(from) {
      for y in 0..3 {
        tile.rows[y] = if y == 1 { 0xc000_0000 } else { 0xe000_0000 }
      }
    }

    tile
  })
}
