// Locks on bytes of the cave's file. The system drops a process's locks when it ends, so a killed
// painter never leaves one behind.
//
// They're always taken in this order: door, room, a survey's door, that survey, tiles, ledger,
// header. A rename takes two surveys, in the order of their bytes.
import io
import system
import tasks
import xxh
import ./layout { Header, block_size }
import ./replacement
import ./space { Cell }

// Each of these is a byte of the header's block. Locking it doesn't stop reads or writes.
pub table Named | at: Size {
  header        | 0  // held to read or write the header, so that nobody reads half of a new one
  ledger        | 1  // held to add to the ledger
  room          | 2  // shared by all who change the file in place, and held alone by a tidy
  door          | 3  // held while waiting for the room, so that a stream of painters can't starve a tidy
}

// So letting go of one never lets go of another, or of a tile.
claim every a: Named, b: Named { a.at < block_size and (a.at == b.at) == (a == b) }

// Whether it has let go of every lock that it took.
pub spec fn holds_none() -> Bool {
  after Disk.lock(_, at, count, mode) returned :done {
    mode is :unlock or Disk.lock(_, at, count, :unlock) returned :done
  }
}

pub fn acquire(file: io.File, lock: Named, mode: system.Lock) {
  claim before Disk.lock(_, at, count, asked) { at == lock.at and count == 1 and asked == mode }
  claim if succeeds { wait_for returned _ }

  wait_for(file, lock.at, 1, mode)
}

pub fn release(file: io.File, lock: Named) {
  claim before Disk.lock(_, at, count, _) { at == lock.at and count == 1 }

  wait_for(file, lock.at, 1, :unlock)
}

// Opens the cave to change it, and holds its room until the file is dropped. No tidy can replace
// the file meanwhile.
pub fn enter(path: Path, mode: system.Lock) -> io.File {
  claim if succeeds { acquire(_, :room, mode) returned _ }
  claim before release(_, lock) { lock is :door }

  // Once it has the room, it makes sure that the file is still the cave.
  claim if succeeds {
    last replacement.is_still_at(path, file) returned true and identical(file, result)
  }

  claim before replacement.is_still_at(_, file) {
    any acquire(locked, lock, _) returned _ { lock is :room and identical(locked, file) }
  }

  loop {
    file = io.open_to_write(path, create: false)
    acquire(file, :door, mode)
    acquire(file, :room, mode)
    release(file, :door)

    // If a tidy came first, the file that was opened is no longer the cave.
    if replacement.is_still_at(path, file) { return file }
  }
}

// A survey's painters share its lock, and an erase takes it alone, so that the survey can't grow
// into tiles that the erase hasn't locked. The byte is far past the end of any file. If two names
// get the same one, an erase only waits longer.
pub fn acquire_survey(file: io.File, name: Str, mode: system.Lock) {
  claim before Disk.lock(_, at, count, asked) {
    at >= 1 << 61 and count == 1 and (asked == mode or (asked is :unlock and at != survey_at(name)))
  }

  claim if succeeds { wait_for(_, survey_at(name), _, mode) returned _ }

  // Like the room, it has a door, so that a stream of painters can't starve an erase.
  door = survey_at(name) + (1 << 60)
  wait_for(file, door, 1, mode)
  wait_for(file, survey_at(name), 1, mode)
  wait_for(file, door, 1, :unlock)
}

// Takes both of a rename's names alone. The order keeps two renames from waiting for each other. If
// they have one byte, it's only taken once, since a painter may be waiting for it in its door.
pub fn acquire_both_surveys(file: io.File, one: Str, other: Str) {
  claim if succeeds {
    wait_for(_, survey_at(one), _, :exclusive) returned _
      and wait_for(_, survey_at(other), _, :exclusive) returned _
  }

  claim before acquire_survey(_, name, _) {
    every acquire_survey(_, earlier, _) returned _ { survey_at(earlier) < survey_at(name) }
  }

  (first, second) = if survey_at(one) <= survey_at(other) { (one, other) } else { (other, one) }
  acquire_survey(file, first, :exclusive)
  if survey_at(second) != survey_at(first) { acquire_survey(file, second, :exclusive) }
}

fn survey_at(name: Str) -> Int { (1 << 61) + Int(xxh.xxh64(name) >> 4) }

// Locks these tiles and no others. Everyone goes from the start of the file to its end, so no two
// can wait for each other.
pub fn acquire_tiles(file: io.File, header: Header, positions: [Cell]) {
  claim before Disk.lock(_, at, size, mode) {
    mode is :exclusive and every byte in at..at + size {
      any position in positions { is_in_block(byte, header.tile_at(position)) }
    }
  }

  claim before acquire_run(_, at, _) {
    every acquire_run(_, earlier, _) returned _ { earlier <= at }
  }

  claim if succeeds {
    every position in positions {
      any acquire_run(_, at, size) returned _ { has_block((at, size), header.tile_at(position)) }
    }
  }

  joined = runs(positions.map(position => header.tile_at(position)))
  for done, (at, size) in joined {
    invariant every run in joined[..done] {
      any acquire_run(_, start, count) returned _ { (start, count) == run }
    }

    acquire_run(file, at, size)
  }
}

// Lets go of all of its tiles, and keeps its other locks.
pub fn release_tiles(file: io.File, header: Header) {
  if not try_lock(file, block_size, header.ledger_at() - block_size, :unlock) {
    fail file.error(:busy)
  }
}

spec fn is_in_block(byte: Int, block: Int) -> Bool { block <= byte < block + block_size }

spec fn has_block(run: (Int, Int), block: Int) -> Bool {
  run.0 <= block and block + block_size <= run.0 + run.1
}

// Waits for any paint or erase that has this tile, and keeps them out until it's released.
pub fn share_tile(file: io.File, header: Header, position: Cell) {
  wait_for(file, header.tile_at(position), block_size, :shared)
}

pub fn release_tile(file: io.File, header: Header, position: Cell) {
  wait_for(file, header.tile_at(position), block_size, :unlock)
}

// Locks a run of blocks. If some are busy it goes through them in order, and keeps those that it
// has, since painters who take turns may never leave them all free at the same moment.
fn acquire_run(file: io.File, at: Int, size: Int) {
  require size > 0
  claim before Disk.lock(_, start, count, asked) {
    at <= start and start + count <= at + size and asked is :exclusive
  }

  claim before Disk.lock(_, start, _, _) {
    every Disk.lock(_, earlier, count, _) returned answer {
      answer is not :done or earlier + count <= start
    }
  }

  claim if succeeds {
    every byte in at..at + size {
      any Disk.lock(_, start, count, _) returned :done { start <= byte < start + count }
    }
  }

  var next = at, wanted = size
  while wanted > 0 {
    invariant every byte in at..next {
      any Disk.lock(_, start, count, _) returned :done { start <= byte < start + count }
    }

    if wanted <= block_size {
      wait_for(file, next, wanted, :exclusive)
    } else if not try_lock(file, next, wanted, :exclusive) {
      wanted = (wanted / 2).round_up(block_size)
      continue
    }

    next += wanted
    wanted = at + size - next
  }
}

// Sorts the blocks at these offsets, and joins neighbours. Returns each run's offset and size.
fn runs(offsets: [Int]) -> List<(Int, Int)> {
  claim is_cover(result, offsets)
  claim every i in 0..result.size, j in i..result.size { result[i].0 <= result[j].0 }

  var joined = List<(Int, Int)>()
  sorted = offsets.sorted()
  for done, at in sorted {
    invariant is_cover(joined, sorted[..done])
    invariant every run in joined, later in sorted[done..] { run.0 <= later }

    if edit joined.last() is some(run) and run.0 + run.1 == at {
      run.1 += block_size
    } else {
      joined.push((at, block_size))
    }
  }

  joined
}

// Whether the runs have all of these blocks, and no other byte.
spec fn is_cover(joined: [(Int, Int)], blocks: [Int]) -> Bool {
  (every block in blocks {
    any run in joined { has_block(run, block) }
  })
    and every run in joined {
      run.1 > 0 and every byte in run.0..run.0 + run.1 {
        any block in blocks { is_in_block(byte, block) }
      }
    }
}

expect runs([20_480, 4096, 8192]) == [(4096, 8192), (20_480, 4096)]

// `Disk.lock` never waits, so this keeps trying.
fn wait_for(file: io.File, at: Int, count: Int, mode: system.Lock) {
  proved require count <= block_size  // A wait for more than one tile might never end.
  claim if succeeds { last Disk.lock(_, at, count, mode) returned :done }

  var pause = 1ms
  while not try_lock(file, at, count, mode) {
    if tasks.sleep(pause) is not :woke { fail file.error(:canceled) }
    pause = min(pause * 2, 16ms)
  }
}

// Returns false if someone else's lock is in the way.
fn try_lock(file: io.File, at: Int, count: Int, mode: system.Lock) -> Bool {
  match Disk.lock(file.handle, at, count, mode) {
    :done => true
    :failed(:busy) => false
    :failed(reason) => fail file.error(reason)
  }
}
