import system { FakeDisk }
import tasks
import ./changes
import ./model

with Fs, Disk, FileInfo, FileControl = FakeDisk.new()

// A real write can be seen half done, but a simulated one can't, so this makes two.
test "a reader waits for a header that's half rewritten" {
  origin = Point { x: 0, y: 0, z: 0 }
  before = Header { from: origin, to: origin }
  after = before.extended("an entry")
  writer = io.open_to_write("c")
  writer.write_at(0, before.encode())
  locks.acquire(writer, :header, :exclusive)
  writer.write_at(0, after.encode()[..12])

  (seen, _) = tasks.all(
    () => read_header(io.open("c")),
    () => {
      _ = tasks.sleep(1s)
      writer.write_at(12, after.encode()[12..])
      locks.release(writer, :header)
    },
  )

  expect seen == after
}

test "a reader catches up with paints and erases, and learns which legs they changed" {
  header = Header { from: Point { x: 0, y: 0, z: 0 }, to: Point { x: 1400, y: 1400, z: 1400 } }
  file = io.open_to_write("c")
  file.resize(header.ledger_at())
  file.write_at(0, header.encode())
  [a, b, c] = ["1,1,1 2,2,2 1", "3,3,3 4,4,4 1", "5,5,5 6,6,6 1"].map(line => model.leg(line))
    else panic("there are three")
  changes.paint("c", "ann", [a])

  var reader = Cave.open("c")
  expect reader.catch_up().legs.is_empty()
  changes.paint("c", "bob", [b])
  changes.paint("c", "cy", [c])
  changes.erase("c", "cy")
  expect reader.catch_up().legs == [b, c, c]
  changes.erase("c", "ann")
  expect reader.catch_up().legs == [a]
  changes.rename("c", "bob", "dee")
  expect reader.catch_up().legs.is_empty()
  expect reader.surveys.by_name == Cave.open("c").surveys.by_name

  changes.paint("c", "ann", [a])
  file.write_at(file.size() - 1, [99])
  expect reader.catch_up() fails Damage.bad_ledger
}
