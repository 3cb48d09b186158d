// Helpers that read and change the simulated machine's files, as another program would.
import tasks
import server/scenarios { main_host, read_file_bytes, remove_file, write_file }

pub fn bytes_of(name: Str) -> List<u8> { read_file_bytes(name) else panic("the file exists") }

// This includes hidden files. The fake disk also keeps those that have no name, under a NUL.
pub fn all_files() -> Map<Text, List<u8>> {
  var files = main_host().edit_disk(disk => copy disk.files)
  files.retain((name, _) => not name.starts_with("\u{0}"))
  files
}

pub fn file_names() -> List<Text> { all_files().keys().sorted() }

// Unlike `write_file`, this gives the file a later time, as a real `cp` does.
pub fn cp(contents: [u8], to: Str) {
  _ = tasks.sleep(10ms)
  main_host().edit_disk(disk => disk.write_file(to, contents))
}

pub fn mv(from: Path, to: Path) {
  main_host().edit_disk(disk => {
    with Fs = edit disk { expect Fs.rename(:path(from), :path(to)) is :done }
  })
}

pub fn put_back(files: Map<Text, List<u8>>) {
  // `remove_file` doesn't see a link, so each name is first given to a plain file.
  for name in ["other", "c"] {
    write_file("plain", [])
    mv("plain", "./{name}")
    remove_file(name)
  }

  for name, contents in files { write_file(name, contents) }
}
