import system { FakeDisk }
import tasks

with Fs, Disk, FileInfo, FileControl = FakeDisk.new()

// A real write can be seen half done, but a simulated one can't, so this makes two.
test "a reader waits for a header that's half rewritten" {
  origin = Point { x: 0, y: 0, z: 0 }
  before = Header { from: origin, to: origin }
  after = before.extended("an entry")
  writer = io.open_to_write("c")
  writer.write_at(0, before.encode())
  locks.acquire(writer, :header, :exclusive)
  writer.write_at(0, after.encode()[..12])

  (seen, _) = tasks.all(
    () => read_header(io.open("c")),
    () => {
      _ = tasks.sleep(1s)
      writer.write_at(12, after.encode()[12..])
      locks.release(writer, :header)
    },
  )

  expect seen == after
}
