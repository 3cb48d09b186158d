// A cave that a command is changing in place, and how it notices that a backup has been restored.
//
// `mv` gives the name to another file. `cp` keeps the file and its locks, but wipes what the
// command has written, and may leave any ledger. So the command looks at the file just before each
// write.
import io
import ./cave { Cave, News, Replaced }
import ./layout { Header }
import ./space { Block, Cell }
import ./surveys

// What the command has locked. If the ledger gains a change that needed any of it, the file has
// been overwritten with a later copy of the cave.
pub data Held {
  names: List<Text>,
  is_alone: Bool = false,  // whether the painters of those surveys are locked out too
  tiles: Set<Cell> = Set(),
}

// The first tile that the command changed. Even a copy with the same ledger wipes it.
data Mark { at: Int, block: List<u8> }

pub type Editor { path: Path, pub readonly current: Cave, held: Held, mark: Mark? = none }

// The cave must have been read after the locks were taken.
pub fn Editor.new(path: Path, take current: Cave, take held: Held) -> Editor {
  editor = Editor { path, current, held }
  editor.check_name()
  editor
}

// Call this once these tiles are locked, in place of any that it had. Others may have changed them
// while it waited, so it catches up first.
pub fn Editor.hold_tiles(edit self, positions: [Cell]) {
  @held.tiles.clear()
  @mark = none
  @catch_up()
  @held.tiles.extend(positions)
}

pub fn Editor.catch_up(edit self) {
  @check_name()
  news = @current.catch_up()
  if @held.has_survey_of(news) or @held.has_tile_of(news) { fail Replaced {} }
}

fn Held.has_survey_of(self, news: News) -> Bool {
  news.changes.any(change => match change {
    :paint(survey, _) | :traverse(survey, _, _) => @is_alone and @names.has(survey)
    :erase(survey) => @names.has(survey)
    :rename(from, to) => @names.has(from) or @names.has(to)
  })
}

fn Held.has_tile_of(self, news: News) -> Bool {
  if news.legs.is_empty() { return false }
  region = Block.around(@tiles.keys()) else return false
  surveys.tiles_touched(news.legs, region).any(position => @tiles.has(position))
}

// Call this just before writing the block. It only takes a lock if the header has changed.
pub fn Editor.check_before_tile(edit self, at: Int, block: [u8]) {
  is_mark = if @mark is some(mark) { mark.at == at } else { not @has_bytes(at, block) }
  if not cave.has_header(@current.file, @current.header) { @catch_up() }
  @check_mark()
  if is_mark { @mark = Mark { at, block: copy block } }
}

// With the ledger locked, no other command can change the header, or the entry that this one has
// added. So this fails unless the file has both.
pub fn Editor.check_ledger(self, header: Header, entry: [u8]) {
  @check_name()
  if not cave.has_header(@current.file, header) { fail Replaced {} }
  @check_mark()
  if entry.is_empty() { return }
  at = @current.header.ledger_end()
  if @current.file.size() != at + entry.size or not @has_bytes(at, entry) { fail Replaced {} }
}

// A cave that has only been moved is still the cave.
pub fn Editor.check_name(self) {
  if io.stat(@path) is some(named) and not named.is_same_file(@current.file.stat()) {
    fail Replaced {}
  }
}

fn Editor.check_mark(self) {
  if @mark is some(mark) and not @has_bytes(mark.at, mark.block) { fail Replaced {} }
}

fn Editor.has_bytes(self, at: Int, expected: [u8]) -> Bool {
  @current.file.read_exact(at, expected.size) == expected
}
