// Gives erased space back to the disk, by replacing the cave's file with a fresh sparse copy.
import file_details
import io
import ./cave { Cave }
import ./drafts
import ./layout { Header }
import ./legs { Leg }
import ./locks
import ./refusals { Refusal }
import ./replacement
import ./surveys
import ./tile_index
import ./tiles

// The space that the file took on the disk, in bytes.
pub data Saving { before: Int, after: Int }

pub fn tidy(path: Path) -> Saving {
  claim before Disk.publish(_, _, _) {
    locks.enter(_, :exclusive) returned _ and write_copy returned _
  }

  claim before Disk.publish(_, _, _) {
    after io.File.write_at(_, _, _) returned _ { io.File.sync returned _ }
  }

  // Its last look at the file comes after all of its slow work.
  claim before Disk.publish(_, _, _) {
    after io.File.sync(_) returned _ { replacement.check_untouched returned _ }
  }

  claim if succeeds {
    after Disk.publish(_, _, _) returned _ { io.sync_parent returned _ }
  }

  // It holds the room alone, from before it reads the cave until the copy has its name.
  claim before Cave.read(file) {
    any locks.enter(_, mode) returned entered { mode is :exclusive and identical(entered, file) }
  }

  claim before locks.release(_, lock) { lock is not :room or Disk.publish returned :done }
  claim before locks.acquire(_, lock, mode) { lock is not :room or mode is :exclusive }
  claim never uses Disk.lock except [locks.acquire, locks.release]

  // So the file can't have been closed sooner, which would have let go of the room too.
  claim if succeeds {
    locks.enter.calls.size == 1 and any locks.enter returned entered {
      any locks.release(file, lock) returned _ { lock is :room and identical(file, entered) }
    }
  }

  claim before write_copy(copied, _) {
    any Cave.read returned current { identical(current, copied) }
  }

  // Renaming over a symbolic link would leave the real file behind, with its painters.
  real = file_details.resolve_link(path)
  current = Cave.read(locks.enter(real, :exclusive))
  before = file_details.metadata_of(current.file)
  if before.links > 1 { fail Refusal.hard_linked }

  var after = 0
  drafts.save(
    real,
    :writable,
    draft => {
      write_copy(current, draft)

      // Until it's synced, the copy's size leaves out the blocks that the file system maps it with.
      draft.sync()
      after = file_details.metadata_of(draft).blocks
    },
    () => replacement.check_untouched(current, path, real, before),
  )

  // The painters have to wait until now, or they'd paint the old file.
  locks.release(current.file, :room)
  Saving { before: before.blocks * 512, after: after * 512 }
}

// Copies the tiles that have a passage in them, and the legs of the surveys that are left.
fn write_copy(current: Cave, draft: io.File) {
  // The copy has the same corners, and every survey's legs.
  claim if succeeds {
    any Header.encode(header) returned sector {
      (header.from, header.to) == (current.header.from, current.header.to)
        and io.File.write_at(_, 0, sector) returned _
        and last io.File.write_at(_, at, ledger) returned _
        and at == header.ledger_at()
        and layout.is_saved(header, ledger, current.surveys)
    }
  }

  claim before io.File.write_at(_, at, _) {
    at >= layout.block_size or io.File.write_at never called
  }

  claim before io.File.resize(_, _) { io.File.write_at never called }

  // It only has tiles with a passage in them, each with all of its legs.
  claim before layout.encode_tile(tile, touching) {
    not touching.is_empty() and every leg: Leg {
      touching.has(leg)
        == (surveys.is_measured(current.surveys, leg) and tiles.touches(leg, tile.position))
    }
  }

  (header, ledger) = current.header.restarted(current.surveys)
  draft.resize(header.ledger_at())
  draft.write_at(0, header.encode())

  index = tile_index.of_surveys(current.surveys, header.tiles())
  for position in index.positions().sorted_by(position => header.tile_at(position)) {
    touching = index.legs_in(position)
    draft.write_at(
      header.tile_at(position),
      layout.encode_tile(current.tile(position, touching), touching),
    )
  }

  draft.write_at(header.ledger_at(), ledger)
}
