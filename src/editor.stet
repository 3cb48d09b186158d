// Every write to a cave that's changed in place, and the looks for a restore that guard them.
//
// `mv` gives the name to another file. `cp` keeps the file and its locks, but wipes what the
// command has written, and may leave any ledger. So each write comes just after a look at the file.
import bytes
import io
import ./cave { Cave, News }
import ./disk_space
import ./layout { Header }
import ./legs { Leg }
import ./locks
import ./replacement { Replaced }
import ./space { Block, Cell }
import ./surveys { Change, Surveys }
import ./tile_index
import ./tiles { Tile }

// The change may or may not have happened, and some of the file's blocks may never be saved again.
pub data SyncFailed { cause: io.Error }

// The surveys that the command has locked.
pub data Held {
  names: List<Text>,
  is_alone: Bool = false,  // whether their painters are locked out too
}

// Some bytes that the file must still have, unless it has been overwritten.
data Mark { at: Int, expected: List<u8> }

pub type Editor {
  path: Path,
  pub readonly current: Cave,
  held: Held,
  rewriting: Set<Cell> = Set(),  // the tiles that it has begun to carve or redraw
  first_tile: Mark? = none,  // the first that it changed, which even a copy of the same cave wipes
}

// The cave must have been read after the locks were taken.
pub fn Editor.new(path: Path, take current: Cave, take held: Held) -> Editor {
  editor = Editor { path, current, held }
  editor.check_name()
  editor
}

pub fn Editor.header(self) -> Header { @current.header }

// The surveys as they were last read, without this command's change.
pub fn Editor.surveys(self) -> read Surveys { @current.surveys }

// Waits for these tiles, and reads what others did to them meanwhile.
pub fn Editor.acquire_tiles(edit self, positions: [Cell]) {
  locks.acquire_tiles(@current.file, @current.header, positions)
  @catch_up()
}

// Others may change the tiles from now on, so that's no longer a sign of a restore.
pub fn Editor.release_tiles(edit self) {
  locks.release_tiles(@current.file, @current.header)
  @rewriting.clear()
  @first_tile = none
}

// Writes these tiles with the fresh legs added to the ones that they have.
pub fn Editor.carve_tiles(edit self, positions: [Cell], fresh: [Leg]) {
  region = Block.around(positions) else return
  @rewriting.extend(positions)
  before = tile_index.of_surveys(@current.surveys, region)
  added = tile_index.of_legs(fresh, region)
  new_tiles = positions.count(position => before.legs_in(position).is_empty())
  disk_space.check_room(@current.file, new_tiles)
  for position in positions {
    (old_legs, new_legs) = (before.legs_in(position), added.legs_in(position))
    var tile = @current.tile(position, old_legs)
    tile.carve_all(new_legs)
    @write_tile(tile, old_legs + new_legs)
  }
}

// Writes these tiles as they are with just the remaining surveys in the cave.
pub fn Editor.redraw_tiles(edit self, positions: [Cell], remaining: Surveys) {
  region = Block.around(positions) else return
  @rewriting.extend(positions)
  after = tile_index.of_surveys(remaining, region)
  for position in positions {
    @write_tile(tiles.draw(position, after.legs_in(position)), after.legs_in(position))
  }
}

fn Editor.write_tile(edit self, tile: Tile, touching: [Leg]) {
  claim before io.File.write_at(_, at, block) {
    at == (old self).current.header.tile_at(tile.position) and block.size == layout.block_size
  }

  claim before io.File.write_at(_, _, _) { Editor.check_before_tile returned _ }

  (at, block) = (@current.header.tile_at(tile.position), layout.encode_tile(tile, touching))
  @check_before_tile(at, block)
  @current.file.write_at(at, block)
}

// Waits for the ledger, and reads what others have added to it.
pub fn Editor.take_turn(edit self) {
  claim before Cave.catch_up(_) { locks.acquire(_, :ledger, :exclusive) returned _ }
  claim if succeeds { Cave.catch_up returned _ }

  locks.acquire(@current.file, :ledger, :exclusive)
  @catch_up()
}

pub fn Editor.give_up_turn(self) { locks.release(@current.file, :ledger) }

// Adds the change to the ledger, in the command's turn. It has happened once the header is
// rewritten, which has to wait until the entry is on the disk.
pub fn Editor.record(self, change: Change) {
  claim before Editor.write_header(_, extended, _) {
    last cave.has_header(_, header) returned true
      and any Editor.append_entry(_, end, entry) returned _ {
        end == header.ledger_end()
          and bytes.spells(entry, change)
          and layout.is_extended(header, entry, extended)
      }
  }

  claim after Editor.write_header(_, _, _) returned _ { io.File.sync called }
  claim if succeeds { Editor.write_header returned _ and io.File.sync never failed }

  header = @current.header
  entry = bytes.encode(change)
  @append_entry(header.ledger_end(), entry)
  extended = header.extended(entry)
  added = Mark { at: header.ledger_end(), expected: entry }
  @write_header(extended, added)
  @finish(extended, added)
}

// Makes the recorded changes last. A sync alone wouldn't save a header whose sync has once failed.
pub fn Editor.save_header_again(edit self) {
  // It can't undo anyone's change.
  claim before cave.read_header(_) { locks.acquire(_, :ledger, :exclusive) returned _ }
  claim before Editor.write_header(_, header, _) {
    last cave.read_header returned header and locks.release(_, :ledger) never called
  }

  @take_turn()

  // It has no entry of its own for its last look to find, so that looks for the whole ledger.
  ledger = Mark { at: @current.header.ledger_at(), expected: @current.read_ledger_to_end() }
  @write_header(@current.header, none)
  @finish(@current.header, ledger)
}

// Syncs the header that was just written, and takes a last look. A restore may have come in the
// instant before that write, and then the command mustn't succeed.
fn Editor.finish(self, header: Header, ending: Mark) {
  @sync()
  @check_header(header)
  @check_ending(ending)
}

fn Editor.append_entry(self, end: Int, entry: [u8]) {
  // It leaves the entries that count alone.
  claim before io.File.write_at(_, at, _) { at >= end }
  claim before io.File.resize(_, size) { size >= end }

  // It looks for a restore before each of its changes.
  claim before io.File.resize(_, _) { Editor.check_header returned _ }
  claim before io.File.write_at(_, _, _) {
    Editor.check_header returned _
      and after io.File.resize(_, _) returned _ { Editor.check_header returned _ }
  }

  claim after io.File.write_at(_, _, _) returned _ { io.File.sync called }
  claim if succeeds {
    io.File.write_at(_, end, entry) returned _ and io.File.sync never failed
  }

  // What a failed run left is cut off, and not just written over, because a block whose sync has
  // failed may never be saved again.
  file = @current.file
  if file.size() > end {
    @check_header(@current.header)
    file.resize(end)
  }

  @check_header(@current.header)
  file.write_at(end, entry)
  @sync()
}

// `entry` is what the new header adds to the ledger, if anything.
fn Editor.write_header(self, header: Header, entry: Mark?) {
  claim before io.File.write_at(_, _, _) {
    locks.acquire(_, :header, :exclusive) returned _ and locks.release never called
  }

  // It looks for a restore after its last wait.
  claim before io.File.write_at(_, _, _) {
    after locks.acquire(_, _, _) returned _ {
      Editor.check_header returned _ and (entry is none or Editor.check_ending returned _)
    }
  }

  claim before io.File.write_at(_, at, sector) { at == 0 and Header.encode(header) returned sector }
  claim if succeeds {
    io.File.write_at(_, 0, _) returned _ and locks.release(_, :header) returned _
  }

  file = @current.file
  locks.acquire(file, :header, :exclusive)
  @check_header(@current.header)
  if entry is some(added) { @check_ending(added) }
  file.write_at(0, header.encode())
  locks.release(file, :header)
}

fn Editor.sync(self) {
  @current.file.sync() catch cause {
    // It fails like this if the file has been replaced, which is no fault of the disk.
    if cause.reason is :missing { @check_name() }
    fail SyncFailed { cause }
  }
}

// If the ledger has gained a change that needed one of the command's locks, the file has been
// overwritten with a later copy of the cave.
fn Editor.catch_up(edit self) {
  @check_name()
  news = @current.catch_up()
  if @held.has_survey_of(news) or @has_tile_of(news) { fail Replaced {} }
}

fn Held.has_survey_of(self, news: News) -> Bool {
  news.changes.any(change => match change {
    :paint(survey, _) | :traverse(survey, _, _) => @is_alone and @names.has(survey)
    :erase(survey) => @names.has(survey)
    :rename(from, to) => @names.has(from) or @names.has(to)
  })
}

fn Editor.has_tile_of(self, news: News) -> Bool {
  if news.legs.is_empty() { return false }
  region = Block.around(@rewriting.keys()) else return false
  tile_index.tiles_touched(news.legs, region).any(position => @rewriting.has(position))
}

// Call this just before writing the block. It only takes a lock if the header has changed.
fn Editor.check_before_tile(edit self, at: Int, block: [u8]) {
  is_first = if @first_tile is some(mark) { mark.at == at } else { not @has_bytes(at, block) }
  if not cave.has_header(@current.file, @current.header) { @catch_up() }
  @check_first_tile()
  if is_first { @first_tile = Mark { at, expected: copy block } }
}

// With the ledger locked, no other command can change the header. So this fails unless the file has
// this one, and still has the command's tiles.
fn Editor.check_header(self, header: Header) {
  @check_name()
  if not cave.has_header(@current.file, header) { fail Replaced {} }
  @check_first_tile()
}

// Nor can another command change how the file ends.
fn Editor.check_ending(self, ending: Mark) {
  if @current.file.size() != ending.at + ending.expected.size { fail Replaced {} }
  if not @has_bytes(ending.at, ending.expected) { fail Replaced {} }
}

fn Editor.check_name(self) { replacement.check_not_displaced(@path, @current.file) }

fn Editor.check_first_tile(self) {
  if @first_tile is some(mark) and not @has_bytes(mark.at, mark.expected) { fail Replaced {} }
}

fn Editor.has_bytes(self, at: Int, expected: [u8]) -> Bool {
  @current.file.read_exact(at, expected.size) == expected
}
