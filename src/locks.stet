// Locks on bytes of the cave's file. The system drops a process's locks when it ends, so a killed
// painter never leaves one behind.
import io
import system
import tasks

// Each of these is a byte of the header's block. Locking it doesn't stop reads or writes.
pub table Named | at: Size {
  header        | 0  // held to read or write the header, so that nobody reads half of a new one
}

pub fn acquire(file: io.File, lock: Named, mode: system.Lock) { wait_for(file, lock.at, 1, mode) }

pub fn release(file: io.File, lock: Named) { wait_for(file, lock.at, 1, :unlock) }

// `Disk.lock` never waits, so this keeps trying.
fn wait_for(file: io.File, at: Int, count: Int, mode: system.Lock) {
  claim if succeeds { last Disk.lock(_, at, count, mode) returned :done }

  var pause = 1ms
  loop {
    match Disk.lock(file.handle, at, count, mode) {
      :done => return
      :failed(:busy) => {}
      :failed(reason) => fail file.error(reason)
    }

    if tasks.sleep(pause) is not :woke { fail file.error(:canceled) }
    pause = min(pause * 2, 16ms)
  }
}
