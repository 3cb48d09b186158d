import system { FakeDisk }
import ./space { Point }

with Fs, Disk, FileInfo, FileControl = FakeDisk.new()

// Nothing is written, so the cave can be a large one. Its tiles are from 0,0,0 to 999,999,99.
const large = Header {
  from: Point { x: 0, y: 0, z: 0 },
  to: Point { x: 1_499_950, y: 1_499_950, z: 149_950 },
}

fn is_locked(other: io.File, at: Int, count: Int) -> Bool {
  is_busy = Disk.lock(other.handle, at, count, :shared) is :failed(:busy)
  expect Disk.lock(other.handle, at, count, :unlock) is :done
  is_busy
}

// The first, middle and last tiles on an axis, so that some are neighbours and some are far apart.
type Place = Int where 0 <= it <= 5

fn position_at(x: Place, y: Place, z: Place) -> Cell {
  spots = [0, 1, 2, 500, 998, 999]
  Cell { x: spots[x], y: spots[y], z: [0, 1, 2, 50, 98, 99][z] }
}

test "a painter locks all of its own tiles, and none around or between them" (
  places: List<(Place, Place, Place)>,
) {
  mine = Set.of(places.map(((x, y, z)) => position_at(x, y, z)))
  (painter, other) = (io.open_to_write("c"), io.open_to_write("c"))
  acquire_tiles(painter, large, mine.keys())
  for n in 0..6 * 6 * 6 {
    position = position_at(n % 6, n / 6 % 6, n / 36)
    expect is_locked(other, large.tile_at(position) + [0, block_size - 1][n % 2], 1)
      == mine.has(position)
  }

  expect not is_locked(other, 0, block_size) and not is_locked(other, large.ledger_at(), 1 << 61)
  expect painter.size() == 0  // The file, and so its locks, lasted until here.
}

test "a painter who lets go of its tiles keeps its other locks" {
  (painter, other) = (io.open_to_write("c"), io.open_to_write("c"))
  acquire(painter, :room, :exclusive)
  acquire_survey(painter, "ann", :exclusive)
  acquire_tiles(painter, large, [position_at(0, 0, 0), position_at(5, 5, 5)])
  release_tiles(painter, large)
  expect not is_locked(other, block_size, large.ledger_at())
  expect is_locked(other, Named.room.at, 1) and is_locked(other, survey_at("ann"), 1)
  expect painter.size() == 0
}
