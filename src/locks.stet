// Locks on bytes of the cave's file. The system drops a process's locks when it ends, so a killed
// painter never leaves one behind.
//
// They're always taken in this order: door, room, a survey, tiles, ledger, header.
import io
import system
import tasks
import xxh
import ./layout { Header, block_size }
import ./space { Cell }

// Each of these is a byte of the header's block. Locking it doesn't stop reads or writes.
pub table Named | at: Size {
  header        | 0  // held to read or write the header, so that nobody reads half of a new one
  ledger        | 1  // held to add to the ledger
  room          | 2  // shared by all who change the file in place, and held alone by a tidy
  door          | 3  // held while waiting for the room, so that a stream of painters can't starve a tidy
}

pub fn acquire(file: io.File, lock: Named, mode: system.Lock) { wait_for(file, lock.at, 1, mode) }

pub fn release(file: io.File, lock: Named) { wait_for(file, lock.at, 1, :unlock) }

// Opens the cave to change it, and holds its room until the file is dropped. No tidy can replace
// the file meanwhile.
pub fn enter(path: Path, mode: system.Lock) -> io.File {
  loop {
    file = io.open_to_write(path, create: false)
    acquire(file, :door, mode)
    acquire(file, :room, mode)
    release(file, :door)

    // If a tidy came first, the file that was opened is no longer the cave.
    if io.stat(path) is some(named) and named.is_same_file(file.stat()) { return file }
  }
}

// A survey's painters share its lock, and an erase takes it alone, so that the survey can't grow
// into tiles that the erase hasn't locked. The byte is far past the end of any file. If two names
// get the same one, an erase only waits longer.
pub fn acquire_survey(file: io.File, name: Str, mode: system.Lock) {
  wait_for(file, (1 << 61) + Int(xxh.xxh64(name) >> 4), 1, mode)
}

// Locks these tiles and no others. Everyone goes from the start of the file to its end, so no two
// can wait for each other.
pub fn acquire_tiles(file: io.File, header: Header, positions: [Cell]) {
  for (at, size) in runs(positions.map(position => header.tile_at(position))) {
    wait_for(file, at, size, :exclusive)
  }
}

// Waits for a moment when nobody is painting or erasing, and keeps it that way.
pub fn share_all_tiles(file: io.File, header: Header) {
  wait_for(file, block_size, header.ledger_at() - block_size, :shared)
}

// Sorts the blocks at these offsets, and joins neighbours. Returns each run's offset and size.
fn runs(offsets: [Int]) -> List<(Int, Int)> {
  var joined = List<(Int, Int)>()
  for at in offsets.sorted() {
    if edit joined.last() is some(run) and run.0 + run.1 == at {
      run.1 += block_size
    } else {
      joined.push((at, block_size))
    }
  }

  joined
}

expect runs([20_480, 4096, 8192]) == [(4096, 8192), (20_480, 4096)]

// `Disk.lock` never waits, so this keeps trying.
fn wait_for(file: io.File, at: Int, count: Int, mode: system.Lock) {
  claim if succeeds { last Disk.lock(_, at, count, mode) returned :done }

  var pause = 1ms
  loop {
    match Disk.lock(file.handle, at, count, mode) {
      :done => return
      :failed(:busy) => {}
      :failed(reason) => fail file.error(reason)
    }

    if tasks.sleep(pause) is not :woke { fail file.error(:canceled) }
    pause = min(pause * 2, 16ms)
  }
}
