// Reads a cave as it was at one moment. Others may go on changing the file, since they only ever
// add to the ledger, and a tile is only believed if it matches the ledger that was read.
import file_details
import io
import ./layout { Damage, Header }
import ./legs { Leg }
import ./locks
import ./space { Cell }
import ./surveys { Surveys }
import ./tiles { Tile }

pub type Cave {
  pub readonly file: io.File,
  pub readonly header: Header,
  pub readonly surveys: Surveys,
}

pub fn Cave.open(path: Path) -> Cave { Cave.read(file_details.open_regular_file(path)) }

pub fn Cave.read(take file: io.File) -> Cave {
  header = read_header(file)
  all = read_surveys(file, header)
  Cave { file, header, surveys: all }
}

pub fn read_surveys(file: io.File, header: Header) -> Surveys {
  if header.ledger_end() > file.size() { fail Damage.bad_ledger }
  ledger = file.read_exact(header.ledger_at(), header.ledger_size) else fail Damage.bad_ledger
  header.replay(ledger)
}

pub fn read_header(file: io.File) -> Header {
  locks.acquire(file, :header, :shared)
  sector = file.read_exact(0, layout.header_size)
  locks.release(file, :header)
  Header.decode(sector else fail Damage.not_a_cave)
}

// Returns the tile in the file, unless it wasn't painted from exactly these legs.
pub fn Cave.stored_tile(self, position: Cell, touching: [Leg]) -> Tile? {
  block = try @file.read_exact(@header.tile_at(position), layout.block_size)
  layout.decode_tile(block, position, touching)
}

// Returns the tile that these legs make. The stored one may be torn or out of date, after a crash
// or while someone is painting, and then this draws it again.
pub fn Cave.tile(self, position: Cell, touching: [Leg]) -> Tile {
  if touching.is_empty() { return Tile { position } }
  @stored_tile(position, touching) else tiles.draw(position, touching)
}

// How many tiles have a passage, and how many of those aren't stored as the ledger says.
pub data Health { tiles: Int, stale: Int }

// Draws every tile from its legs, and compares it with the stored one.
pub fn check(path: Path) -> Health {
  file = file_details.open_regular_file(path)
  locks.share_all_tiles(file, read_header(file))
  current = Cave.read(file)
  index = current.surveys.legs_by_tile(current.header.tiles())
  positions = index.positions()
  var stale = 0
  for position in positions {
    touching = index.legs_in(position)
    if current.stored_tile(position, touching) != tiles.draw(position, touching) { stale += 1 }
  }

  Health { tiles: positions.size, stale }
}
