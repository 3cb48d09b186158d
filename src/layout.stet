// Where everything is in a cave's file:
//
//   one block      the header
//   many blocks    a block for each tile, which is a hole until something is painted there
//   the rest       the ledger, which lists every paint, traverse, erase and rename
//
// The ledger is the truth, and the header says how much of it counts. So a change happens at the
// moment when the header is rewritten.
part layout_fates, layout_proofs

import bytes { Bytes }
import crc
import xxh
import ./legs { Leg }
import ./space { Block, Cell, Point }
import ./stations { Station }
import ./surveys { Change, Survey, Surveys, has_leg, has_station }
import ./tiles { Tile }

pub const block_size = 4096

// One sector, which a disk writes whole or not at all.
pub const header_size = 512

const magic = "CAVE 1\r\n"
const checked_from = magic.size + 4

pub table Damage | message: Literal {
  not_a_cave     | "it isn't a cave file"
  bad_header     | "the cave's header is damaged"
  bad_ledger     | "the cave's ledger is damaged"
}

// `from` and `to` are opposite corners of the cave, and never change.
pub data Header { from: Point, to: Point, ledger_size: Size = 0, ledger_checksum: u32 = 0 }
Header is Bytes { is_saved = true }

pub fn Header.encode(self) -> List<u8> {
  claim result.size == header_size

  var body = bytes.encode(self)
  if body.size > header_size - checked_from { panic("eight numbers fit in a sector") }
  body.grow_to(header_size - checked_from, 0)
  concat([magic, crc.crc32c(0, body).le_bytes(), body])
}

pub fn Header.decode(sector: [u8]) -> Header {
  if sector.size != header_size or not sector.starts_with(magic) { fail Damage.not_a_cave }
  if sector.le32(magic.size) != crc.crc32c(0, sector[checked_from..]) { fail Damage.bad_header }
  var at = checked_from
  bytes.try_decode_at<Header>(sector, edit at) else fail Damage.bad_header
}

pub fn Header.voxels(self) -> Block { Block.between(@from.voxel(), @to.voxel()) }

pub fn Header.tiles(self) -> Block { tiles.covering(@voxels()) }

// Whether a leg may be painted in this cave.
pub fn Header.has_room_for(self, leg: Leg) -> Bool {
  claim result
    == (fits_between(@from.x, @to.x, leg.from.x, leg.to.x, leg.width)
      and fits_between(@from.y, @to.y, leg.from.y, leg.to.y, leg.width)
      and fits_between(@from.z, @to.z, leg.from.z, leg.to.z, leg.width))

  // No part of a leg that's accepted is left without a tile.
  claim every voxel: Cell {
    if result and leg.opens(voxel) { @tiles().has(tiles.position_of(voxel)) }
  }

  @voxels().contains(leg.extent())
}

// On one axis, a leg stops short of the centres of the first voxels beyond the cave's corners.
spec fn fits_between(corner: Int, opposite: Int, from: Int, to: Int, width: Int) -> Bool {
  below = (min(corner, opposite) + 25).floor_div(50) * 50 - 50
  above = (max(corner, opposite) + 25).floor_div(50) * 50 + 50
  2 * below < 2 * min(from, to) - max(width, 87) and 2 * max(from, to) + max(width, 87) < 2 * above
}

// Returns the offset of a tile's block. Tiles are in order of z, then y, then x.
pub fn Header.tile_at(self, position: Cell) -> Int {
  require @tiles().has(position)
  claim block_size <= result and result + block_size <= @ledger_at()

  (1 + slot(@tiles(), position)) * block_size
}

fn slot(all: Block, position: Cell) -> Int {
  require all.has(position)
  claim 0 <= result < all.cell_count()

  row = (position.z - all.low.z) * all.length(:y) + position.y - all.low.y
  row * all.length(:x) + position.x - all.low.x
}

pub proof fn tiles_never_share_bytes(header: Header, a: Cell, b: Cell) {
  require header.tiles().has(a), header.tiles().has(b), a != b
  claim (header.tile_at(a) - header.tile_at(b)).abs() >= block_size

  slots_differ(header.tiles(), a, b)
}

proof fn slots_differ(all: Block, a: Cell, b: Cell) {
  require all.has(a), all.has(b), a != b
  claim slot(all, a) != slot(all, b)

  (low, deep, wide) = (all.low, all.length(:y), all.length(:x))

  // A slot is a number whose three digits are z, y and x.
  digits_differ(a.z - low.z, a.y - low.y, b.z - low.z, b.y - low.y, deep)
  row_a = (a.z - low.z) * deep + a.y - low.y
  row_b = (b.z - low.z) * deep + b.y - low.y

  // The first two digits make a row, and then x is the last.
  digits_differ(row_a, a.x - low.x, row_b, b.x - low.x, wide)
}

// Two numbers of two digits each are only equal if their digits are.
proof fn digits_differ(high_a: Int, low_a: Int, high_b: Int, low_b: Int, base: Int) {
  require 0 <= low_a < base, 0 <= low_b < base
  claim if high_a * base + low_a == high_b * base + low_b { high_a == high_b and low_a == low_b }
}

pub fn Header.ledger_at(self) -> Int { (1 + @tiles().cell_count()) * block_size }

pub fn Header.ledger_end(self) -> Int { @ledger_at() + @ledger_size }

// Whether these are the bytes that the header counts, and their changes leave just these surveys.
pub spec fn is_saved(header: Header, ledger: [u8], saved: Surveys) -> Bool {
  opaque
  header.ledger_size == ledger.size
    and header.ledger_checksum == crc.crc32c_of(0, ledger)
    and any history: History {
      is_ledger_of(ledger, history.changes) and leaves(history.changes, saved)
    }
}

pub spec fn is_extended(before: Header, entries: [u8], after: Header) -> Bool {
  (after.from, after.to) == (before.from, before.to)
    and after.ledger_size == before.ledger_size + entries.size
    and after.ledger_checksum == crc.crc32c_of(before.ledger_checksum, entries)
}

// Returns the header that makes these bytes count, once they're at the end of the ledger.
pub fn Header.extended(self, entries: [u8]) -> Header {
  claim is_extended(self, entries, result)

  Header {
    ..self,
    ledger_size: @ledger_size + entries.size,
    ledger_checksum: crc.crc32c(@ledger_checksum, entries),
  }
}

// A change that's added to the ledger does what it would do to the surveys, and nothing else.
pub proof fn extending_saves(
  header: Header,
  ledger: [u8],
  before: Surveys,
  change: Change,
  entry: [u8],
  extended: Header,
  after: Surveys,
) {
  require is_saved(header, ledger, before),
    bytes.spells(entry, change),
    surveys.is_change(before, change, after)
  require is_extended(header, entry, extended)
  claim is_saved(extended, ledger + entry, after)

  prove every history: History {
    if is_ledger_of(ledger, history.changes) and leaves(history.changes, before) {
      is_saved(extended, ledger + entry, after)
    }
  } by {
    longer = History { changes: history.changes + [change] }
    prove is_ledger_of(ledger + entry, longer.changes) and leaves(longer.changes, after)
  }
}

// Returns a header for the same cave, and a ledger that has just one change for each survey.
pub fn Header.restarted(self, all: Surveys) -> (Header, List<u8>) {
  claim result.0.from == @from and result.0.to == @to and is_saved(result.0, result.1, all)

  var ledger = List<u8>()
  spec var history = History { changes: [] }
  for survey, measured in all.by_name {
    invariant is_ledger_of(ledger, history.changes) and has_room_for_names(history.changes)
    invariant every name: Text, leg: Leg {
      is_recorded(history.changes, name, leg) == (not _rest.has(name) and has_leg(all, name, leg))
    }

    invariant every name: Text, station: Station {
      is_named(history.changes, name, station)
        == (not _rest.has(name) and has_station(all, name, station))
    }

    // A cave with no stations is saved as it always was, so earlier builds can still read it.
    change: Change = if measured.stations.is_empty() {
      :paint(survey, measured.legs)
    } else {
      :traverse(survey, measured.legs, measured.stations)
    }

    bytes.encode_to(change, edit ledger)
    spec history = History { changes: history.changes + [change] }
  }

  (Header { from: @from, to: @to }.extended(ledger), ledger)
}

pub fn Header.verify(self, ledger: [u8]) {
  if crc.crc32c(0, ledger) != @ledger_checksum { fail Damage.bad_ledger }
}

pub fn Header.replay(self, ledger: [u8]) -> Surveys {
  claim every saved: Surveys {
    if is_saved(self, ledger, saved) {
      succeeds
        and (every name: Text, leg: Leg { has_leg(result, name, leg) == has_leg(saved, name, leg) })
        and every name: Text, station: Station {
          has_station(result, name, station) == has_station(saved, name, station)
        }
    }
  }

  @verify(ledger)
  var changes = List<Change>(), at = 0
  while at < ledger.size {
    invariant every history: History {
      if is_ledger_of(ledger, history.changes) {
        changes.size <= history.changes.size
          and changes == history.changes[..changes.size]
          and at == entries(history.changes[..changes.size]).size
      }
    }

    proof next_entry(ledger, changes.size)
    changes.push(bytes.try_decode_at<Change>(ledger, edit at) else fail Damage.bad_ledger)
  }

  proof next_entry(ledger, changes.size)
  surveys_after(changes)
}

// Returns the changes that this header counts and an earlier one didn't, given their bytes.
pub fn Header.changes_since(self, earlier: Header, added: [u8]) -> List<Change> {
  if self != earlier.extended(added) { fail Damage.bad_ledger }
  var changes = List<Change>(), at = 0
  while at < added.size {
    changes.push(bytes.try_decode_at<Change>(added, edit at) else fail Damage.bad_ledger)
  }

  changes
}

// A tile's block has its rows, and then a seal, which is a hash of the rows, the tile's position
// and the legs that it was painted from.
const seal_at = tiles.row_count * 4

pub fn encode_tile(tile: Tile, touching: [Leg]) -> List<u8> {
  claim result.size == block_size

  var block = List.filled(block_size, u8(0))
  for index, row in tile.rows { block.store_le32(index * 4, row) }
  block.store_le64(seal_at, seal(block[..seal_at], tile.position, touching))
  block
}

// Returns none unless the block is whole, and was painted from these legs, in any order.
pub fn decode_tile(block: [u8], position: Cell, touching: [Leg]) -> Tile? {
  require block.size == block_size

  if block.load_le64(seal_at) != seal(block[..seal_at], position, touching) { return none }
  var tile = Tile { position }
  for index in 0..tiles.row_count { tile.rows[index] = block.load_le32(index * 4) }
  tile
}

fn seal(rows: [u8], position: Cell, touching: [Leg]) -> u64 {
  var seed = hash([position.x, position.y, position.z])
  for leg in touching {
    (from, to) = (leg.from, leg.to)
    seed = seed +% hash([from.x, from.y, from.z, to.x, to.y, to.z, leg.width])
  }

  xxh.xxh64(rows, seed)
}

fn hash(numbers: [Int]) -> u64 {
  var hashed: u64 = 0
  for number in numbers { hashed = xxh.xxh64(u64.wrap(number).le_bytes(), hashed) }
  hashed
}
