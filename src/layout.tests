import sim
import tasks
import ./model { leg }

test "a header reads back" (header: Header) { expect Header.decode(header.encode()) == header }

test "a damaged header is noticed" (header: Header, at: u16, flip: u8) {
  var sector = header.encode()
  sector[at % header_size] ^= max(flip, 1)
  expect Header.decode(sector) fails :not_a_cave | :bad_header
}

test "a ledger replays its changes, unless a byte is damaged" {
  (origin, first) = (Point { x: 0, y: 0, z: 0 }, leg("0,0,0 12.5,-3,1 2"))
  changes: List<Change> = [:paint("ann", [first]), :paint("bob", [first]), :erase("ann")]
  var header = Header { from: origin, to: origin }, ledger = List<u8>()
  for change in changes {
    header = header.extended(bytes.encode(change))
    ledger.append(bytes.encode(change))
  }

  expect header.ledger_size == ledger.size
  expect header.replay(ledger).by_name.keys() == ["bob"]
  expect header.replay(ledger).legs_of("bob") == [first]
  ledger[each(0..ledger.size)] ^= 1
  expect header.replay(ledger) fails :bad_ledger
}

test "a tidy's ledger has every survey's legs and stations" (
  changes: List<Change>,
  header: Header,
) {
  var all = Surveys.new()
  for change in changes { all.apply(change) }
  (restarted, ledger) = header.restarted(all)
  expect restarted.replay(ledger).by_name == all.by_name
}

test "a tile's block is only believed if it's whole, in its place, and from the same legs" {
  (a, b) = (leg("1,1,1 9,2,3 2"), leg("5,5,5 5,5,14 1"))
  position = Cell { x: 0, y: 0, z: 0 }
  tile = tiles.draw(position, [a, b])
  var block = encode_tile(tile, [a, b])
  expect decode_tile(block, position, [b, a]) == tile
  expect decode_tile(block, position, [a]) is none
  expect decode_tile(block, position, [a, b, leg("1,1,1 2,2,2 1")]) is none
  expect decode_tile(block, position, [a, Leg { ..b, width: 101 }]) is none
  expect decode_tile(block, Cell { ..position, y: 1 }, [a, b]) is none
  expect decode_tile(List.filled(block_size, 0), position, [a, b]) is none

  block[each(0, 1800, seal_at - 1, seal_at + 7)] ^= 4
  expect decode_tile(block, position, [a, b]) is none
}

// The proofs suppose that a seal is never wrong, so all that it covers is tried here.
test "a seal covers every number of its position and of each leg" (first: Leg, second: Leg) {
  position = Cell { x: 1, y: 2, z: 3 }
  block = encode_tile(Tile { position }, [first, second])
  expect decode_tile(block, position, [second, first]) is not none
  for axis in space.Axis.all {
    expect decode_tile(block, position.moved_to(axis, 0), [first, second]) is none
    for moved in [
      Leg { ..second, from: nudged(second.from, axis) },
      Leg { ..second, to: nudged(second.to, axis) },
    ] {
      expect decode_tile(block, position, [first, moved]) is none
      expect decode_tile(block, position, [moved, first]) is none
    }
  }
}

fn nudged(point: Point, axis: space.Axis) -> Point {
  match axis {
    :x => Point { ..point, x: point.x + if point.x > 0 { -1 } else { 1 } }
    :y => Point { ..point, y: point.y + if point.y > 0 { -1 } else { 1 } }
    :z => Point { ..point, z: point.z + if point.z > 0 { -1 } else { 1 } }
  }
}

test "a leg that two surveys measured doesn't cancel out of a seal" {
  (twin, other) = (leg("1,1,1 9,2,3 2"), leg("5,5,5 5,5,14 1"))
  position = Cell { x: 0, y: 0, z: 0 }
  block = encode_tile(tiles.draw(position, [other]), [other])
  expect decode_tile(block, position, [twin, twin, other]) is none
}

test "a seal covers every byte of the rows" {
  (position, touching) = (Cell { x: 0, y: 0, z: 0 }, [leg("1,1,1 9,2,3 2")])
  var block = encode_tile(tiles.draw(position, touching), touching)
  for at in 0..seal_at + 8 {
    block[at] ^= 1
    expect decode_tile(block, position, touching) is none
    block[at] ^= 1
  }
}

fn saved(changes: [Change]) -> (Header, List<u8>) {
  origin = Point { x: 0, y: 0, z: 0 }
  ledger = changes.flat_map(change => bytes.encode(change))
  (Header { from: origin, to: origin }.extended(ledger), ledger)
}

// In a test, CPU time is a count of calls and loop passes, so this is the same on any machine.
fn replays_within(changes: [Change], time: Duration) -> Bool {
  (header, ledger) = saved(changes)
  limits = tasks.Limits { cpu: :total(time) }
  tasks.isolated(
    limits: limits,
    () => header.replay(ledger).by_name.size > 0,
  ) catch tasks.StopReport(_) {
    false
  }
}

// Whose stations a trip names, beside its own.
type Ties = no_ties | previous | first | last_names_all

test "however trips are tied and renamed, the renames add little to a ledger's replay" {
  run_as_written()
  sim.allow_panics(100)
  (ties, is_one_trip, count) = (each(Ties.all), each(false, true), 400)
  trips: List<Change> = List.filled_by(count, n => {
    owners: List<Int> = match ties {
      :previous => [max(n - 1, 0)]
      :first => [0]
      :last_names_all if n == count - 1 => List.filled_by(n, other => other)
      else => []
    }

    names = List.filled_by(50, own => "t{n}:{own}") + owners.map(owner => "t{owner}:0")
    :traverse(
      "t{n}",
      List.filled(50, leg("0,0,0 1,0,0 1")),
      names.map(name => Station { name, place: Point { x: 0, y: 0, z: 0 } }),
    )
  })

  renames: List<Change> = List.filled_by(count, n => {
    if is_one_trip and n > 0 { :rename("new{n - 1}", "new{n}") } else { :rename("t{n}", "new{n}") }
  })

  var enough = 1ms
  while not replays_within(trips, enough) { enough = enough * 5 / 4 }
  expect enough > 1ms and replays_within(trips + renames, enough * 2)
}

// So few names that they often meet. No rename is to one with a colon, but a ledger could hold
// that.
table Few | text: Str {
  a       | "a"
  b       | "b"
  ab      | "ab"
  a_b     | "a:b"
}

type Entry = paint(Few, Leg) | traverse(Few, Leg, [(Few, Few); 2]) | erase(Few) | rename(Few, Few)

fn Entry.change(self) -> Change {
  match self {
    :paint(survey, added) => :paint(survey.text, [added])
    :traverse(survey, added, named) => :traverse(
      survey.text,
      [added],
      named[..].map(((owner, own)) => Station {
        name: "{owner.text}:{own.text}",
        place: added.from,
      }),
    )
    :erase(survey) => :erase(survey.text)
    :rename(from, to) => :rename(from.text, to.text)
  }
}

test "a replay leaves what each change would in its turn" (drawn: List<Entry>) {
  changes = drawn.map(entry => entry.change())
  var expected = Surveys.new()
  for change in changes { expected.apply(change) }
  (header, ledger) = saved(changes)
  replayed = header.replay(ledger).by_name
  expect Set.of(replayed.keys()) == Set.of(expected.by_name.keys())
  for name, survey in expected.by_name {
    expect replayed[name].legs.size == survey.legs.size
    expect Set.of(replayed[name].legs) == Set.of(survey.legs)
    expect Set.of(replayed[name].stations) == Set.of(survey.stations)
  }
}
