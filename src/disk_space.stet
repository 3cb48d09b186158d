// Refuses a paint or a traverse that the disk has no room for.
import file_details
import io
import ./layout { Header }
import ./legs { Leg }
import ./refusals { Refusal }
import ./tiles

// A paint can ask for more than the disk has. Filling the disk on the way to failing would leave no
// room for the tidy that gets the space back.
pub fn check_room(file: io.File, new_tiles: Int) {
  if free_blocks(file) is some(free) and free < new_tiles { fail Refusal.no_room(new_tiles) }
}

// It can also ask for more tiles than memory can list. So this comes first, and refuses legs that
// wouldn't fit even if every block that the file has were one of their tiles.
pub fn check_not_vast(file: io.File, header: Header, given: [Leg]) {
  claim if succeeds { Disk.free_space called }

  free = free_blocks(file) else return
  most = free + file_details.metadata_of(file).blocks * 512 / layout.block_size
  if tiles.count_roughly(given, header.tiles(), most + 1) > most { fail Refusal.vast }
  if tiles.count_touched(given, header.tiles(), most + 1) > most { fail Refusal.vast }
}

// Returns none if the disk doesn't say.
fn free_blocks(file: io.File) -> Int? {
  match Disk.free_space(file.handle) {
    :ok(free) => free / layout.block_size
    :failed(:unsupported) => none
    :failed(reason) => fail file.error(reason)
  }
}
