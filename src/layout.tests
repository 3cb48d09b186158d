import ./model { leg }

test "a header reads back" (header: Header) { expect Header.decode(header.encode()) == header }

test "a damaged header is noticed" (header: Header, at: u16, flip: u8) {
  var sector = header.encode()
  sector[at % header_size] ^= max(flip, 1)
  expect Header.decode(sector) fails :not_a_cave | :bad_header
}

test "a ledger replays its changes, unless a byte is damaged" {
  (origin, first) = (Point { x: 0, y: 0, z: 0 }, leg("0,0,0 12.5,-3,1 2"))
  changes: List<Change> = [:paint("ann", [first]), :paint("bob", [first]), :erase("ann")]
  var header = Header { from: origin, to: origin }, ledger = List<u8>()
  for change in changes {
    header = header.extended(bytes.encode(change))
    ledger.append(bytes.encode(change))
  }

  expect header.ledger_size == ledger.size
  expect header.replay(ledger).by_name.keys() == ["bob"]
  expect header.replay(ledger).legs_of("bob") == [first]
  ledger[each(0..ledger.size)] ^= 1
  expect header.replay(ledger) fails :bad_ledger
}

test "a tidy's ledger has every survey's legs and stations" (
  changes: List<Change>,
  header: Header,
) {
  var all = Surveys.new()
  for change in changes { all.apply(change) }
  (restarted, ledger) = header.restarted(all)
  expect restarted.replay(ledger).by_name == all.by_name
}

test "a tile's block is only believed if it's whole, in its place, and from the same legs" {
  (a, b) = (leg("1,1,1 9,2,3 2"), leg("5,5,5 5,5,14 1"))
  position = Cell { x: 0, y: 0, z: 0 }
  tile = tiles.draw(position, [a, b])
  var block = encode_tile(tile, [a, b])
  expect decode_tile(block, position, [b, a]) == tile
  expect decode_tile(block, position, [a]) is none
  expect decode_tile(block, position, [a, b, leg("1,1,1 2,2,2 1")]) is none
  expect decode_tile(block, position, [a, Leg { ..b, width: 101 }]) is none
  expect decode_tile(block, Cell { ..position, y: 1 }, [a, b]) is none
  expect decode_tile(List.filled(block_size, 0), position, [a, b]) is none

  block[each(0, 1800, seal_at - 1, seal_at + 7)] ^= 4
  expect decode_tile(block, position, [a, b]) is none
}

// The proofs suppose that a seal is never wrong, so all that it covers is tried here.
test "a seal covers every number of its position and of each leg" (first: Leg, second: Leg) {
  position = Cell { x: 1, y: 2, z: 3 }
  block = encode_tile(Tile { position }, [first, second])
  expect decode_tile(block, position, [second, first]) is not none
  for axis in space.Axis.all {
    expect decode_tile(block, position.moved_to(axis, 0), [first, second]) is none
    for moved in [
      Leg { ..second, from: nudged(second.from, axis) },
      Leg { ..second, to: nudged(second.to, axis) },
    ] {
      expect decode_tile(block, position, [first, moved]) is none
      expect decode_tile(block, position, [moved, first]) is none
    }
  }
}

fn nudged(point: Point, axis: space.Axis) -> Point {
  match axis {
    :x => Point { ..point, x: point.x + if point.x > 0 { -1 } else { 1 } }
    :y => Point { ..point, y: point.y + if point.y > 0 { -1 } else { 1 } }
    :z => Point { ..point, z: point.z + if point.z > 0 { -1 } else { 1 } }
  }
}

test "a leg that two surveys measured doesn't cancel out of a seal" {
  (twin, other) = (leg("1,1,1 9,2,3 2"), leg("5,5,5 5,5,14 1"))
  position = Cell { x: 0, y: 0, z: 0 }
  block = encode_tile(tiles.draw(position, [other]), [other])
  expect decode_tile(block, position, [twin, twin, other]) is none
}

test "a seal covers every byte of the rows" {
  (position, touching) = (Cell { x: 0, y: 0, z: 0 }, [leg("1,1,1 9,2,3 2")])
  var block = encode_tile(tiles.draw(position, touching), touching)
  for at in 0..seal_at + 8 {
    block[at] ^= 1
    expect decode_tile(block, position, touching) is none
    block[at] ^= 1
  }
}
