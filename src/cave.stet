// Reads a cave as it was at one moment. Others may go on changing the file, since they only ever
// add to the ledger, and a tile is only believed if it matches the ledger that was read.
import file_details
import io
import ./flood { Flood }
import ./layout { Damage, Header }
import ./legs { Leg }
import ./locks
import ./space { Cell, Point }
import ./surveys { Change, Surveys, is_passage, is_within }
import ./tile_index { LegsByTile, is_index_of }
import ./tiles { Tile }

pub type Cave {
  pub readonly file: io.File,
  pub readonly header: Header,
  pub readonly surveys: Surveys,
}

pub fn Cave.open(path: Path) -> Cave { Cave.read(file_details.open_regular_file(path)) }

pub fn Cave.read(take file: io.File) -> Cave {
  header = read_header(file)
  if header.ledger_end() > file.size() { fail Damage.bad_ledger }
  ledger = file.read_exact(header.ledger_at(), header.ledger_size) else fail Damage.bad_ledger
  Cave { file, header, surveys: header.replay(ledger) }
}

// Reads the ledger's bytes again, with any that a failed command left after them.
pub fn Cave.read_ledger_to_end(self) -> List<u8> {
  size = Size.of(@file.size() - @header.ledger_at()) else fail Damage.bad_ledger
  all = @file.read_exact(@header.ledger_at(), size) else fail Damage.bad_ledger
  @header.verify(all.first_items(@header.ledger_size))
  all
}

// Some changes, and the legs that they added or removed.
pub data News { changes: List<Change>, legs: List<Leg> }

// Reads just the changes that have been recorded since.
pub fn Cave.catch_up(edit self) -> News {
  claim before Disk.lock(_, _, _, mode) { mode is :unlock or locks.holds_none() }
  claim if succeeds { locks.holds_none() }
  claim locks.release(_, :ledger) never called

  header = read_header(@file)
  size = Size.of(header.ledger_size - @header.ledger_size) else fail Damage.bad_ledger
  if header.ledger_end() > @file.size() { fail Damage.bad_ledger }
  entries = @file.read_exact(@header.ledger_end(), size) else fail Damage.bad_ledger
  changes = header.changes_since(@header, entries)
  var changed = List<Leg>()
  for change in changes {
    match change {
      :paint(_, added) | :traverse(_, added, _) => changed.extend(added)
      :erase(survey) => changed.extend(@surveys.legs_of(survey))
      :rename(_, _) => {}
    }

    @surveys.apply(change)
  }

  @header = header
  News { changes, legs: changed }
}

pub fn read_header(file: io.File) -> Header {
  claim before io.File.read_exact(_, _, _) {
    locks.acquire(_, :header, :shared) returned _ and locks.release never called
  }

  claim locks.acquire(_, :ledger, _) never called
  claim locks.release(_, :ledger) never called
  claim if succeeds { locks.release(_, :header) returned _ }
  claim never uses files except [locks.acquire, locks.release, io.File.read_exact]

  locks.acquire(file, :header, :shared)
  sector = file.read_exact(0, layout.header_size)
  locks.release(file, :header)
  Header.decode(sector else fail Damage.not_a_cave)
}

// Whether the file still has this header. That needs no lock, since half of a new one differs too.
pub fn has_header(file: io.File, header: Header) -> Bool {
  file.read_exact(0, layout.header_size) == header.encode()
}

// Returns the tile in the file, unless it wasn't painted from exactly these legs.
pub fn Cave.stored_tile(self, position: Cell, touching: [Leg]) -> Tile? {
  block = try @file.read_exact(@header.tile_at(position), layout.block_size)
  layout.decode_tile(block, position, touching)
}

// Whether each stored tile that was believed is what its legs draw. That's the job of its seal,
// which is a hash, so the proofs have to suppose it.
pub spec fn seals_have_held() -> Bool {
  every Cave.stored_tile(_, position, touching) returned stored {
    if stored is some(tile) { tiles.is_drawn(tile, position, touching) }
  }
}

// Returns the tile that these legs make. The stored one may be torn or out of date, after a crash
// or while someone is painting, and then this draws it again.
pub fn Cave.tile(self, position: Cell, touching: [Leg]) -> Tile {
  claim if succeeds { result.position == position }
  claim if succeeds and seals_have_held() { tiles.is_drawn(result, position, touching) }

  if touching.is_empty() { return Tile { position } }
  @stored_tile(position, touching) else tiles.draw(position, touching)
}

// A point that's in rock is named, since it's likely to be a mistake.
pub type Connection = joined | apart | in_rock(Point)

pub fn Cave.connection(self, from: Point, to: Point) -> Connection {
  claim if succeeds and seals_have_held() and is_within(@surveys, @header.tiles()) {
    (result is :joined) == flood.is_joined(@surveys, from.voxel(), to.voxel())
      and (result is :in_rock(_))
        == not (is_passage(@surveys, from.voxel()) and is_passage(@surveys, to.voxel()))
  }

  index = tile_index.of_surveys(@surveys, @header.tiles())
  if not @is_open(index, from.voxel()) { return :in_rock(from) }
  if not @is_open(index, to.voxel()) { return :in_rock(to) }
  var search = Flood(from.voxel(), to.voxel())
  loop {
    invariant search.from == from.voxel() and search.to == to.voxel()
    invariant if seals_have_held() and is_index_of(index, @surveys) {
      flood.is_in(search, @surveys)
    }

    match search.advance() {
      :needs(position) => search.add(@tile(position, index.legs_in(position)))
      :done(is_joined) => return if is_joined { :joined } else { :apart }
    }
  }
}

fn Cave.is_open(self, index: LegsByTile, voxel: Cell) -> Bool {
  claim if succeeds and seals_have_held() and is_index_of(index, @surveys) {
    result == is_passage(@surveys, voxel)
  }

  position = tiles.position_of(voxel)
  @tile(position, index.legs_in(position)).is_open(voxel)
}
