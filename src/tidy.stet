// Gives erased space back to the disk, by replacing the cave's file with a fresh sparse copy.
import file_details
import io
import ./cave { Cave }
import ./changes { Refusal }
import ./drafts
import ./layout { Header }
import ./locks

// The space that the file took on the disk, in bytes.
pub data Saving { before: Int, after: Int }

pub fn tidy(path: Path) -> Saving {
  claim before Disk.publish(_, _, _) {
    locks.enter(_, :exclusive) returned _ and write_copy returned _
  }

  // Renaming over a symbolic link would leave the real file behind, with its painters.
  real = file_details.resolve_link(path)
  current = Cave.read(locks.enter(real, :exclusive))
  before = file_details.metadata_of(current.file)
  if before.links > 1 { fail Refusal.hard_linked }

  var after = 0
  drafts.save(real, :writable, draft => {
    write_copy(current, draft)
    after = file_details.metadata_of(draft).blocks
  })

  // The painters have to wait until now, or they'd paint the old file.
  locks.release(current.file, :room)
  Saving { before: before.blocks * 512, after: after * 512 }
}

// Copies the tiles that have a passage in them, and the legs of the surveys that are left.
fn write_copy(current: Cave, draft: io.File) {
  (header, ledger) = current.header.restarted(current.surveys)
  draft.resize(header.ledger_at())
  draft.write_at(0, header.encode())

  index = current.surveys.legs_by_tile(header.tiles())
  for position in index.positions().sorted_by(position => header.tile_at(position)) {
    touching = index.legs_in(position)
    draft.write_at(
      header.tile_at(position),
      layout.encode_tile(current.tile(position, touching), touching),
    )
  }

  draft.write_at(header.ledger_at(), ledger)
}
