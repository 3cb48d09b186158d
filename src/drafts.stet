// Writes a whole file under a hidden name, and then gives it its real name in one step. `io.save`
// does that too, but it writes every byte in order, and so can't leave holes.
import io
import system

// `confirm` comes just before that step. If it fails, the name is left alone.
pub fn save<E>(
  path: Path,
  overwrite: system.Overwrite,
  fill: fn(io.File) fails E | io.Error,
  confirm: fn() fails E | io.Error,
) {
  claim before Disk.publish(_, _, _) { io.File.sync returned _ }

  name = path.name() else fail io.error(path, :invalid)
  folder = match Disk.open_to_change(:path(path)) {
    :ok(opened) => opened
    :failed(reason) => fail io.error(path, reason)
  }

  // The system's next draft of this name removes one that a crash left.
  draft = match Disk.draft(folder, system.raw_name_bytes("{name}"), overwrite, none) {
    :ok(opened) => io.File.of(opened, path.display())
    :failed(reason) => fail io.error(path, reason)
  }

  {
    fill(draft)
    draft.sync()
    confirm()
    match Disk.publish(draft.handle, false, true) {
      :done => {}
      :failed(reason) => fail draft.error(reason)
      else => fail draft.error(:other)
    }
  } catch e {
    _ = Disk.unlink(draft.handle)
    fail e
  }

  io.sync_parent(path)
}
