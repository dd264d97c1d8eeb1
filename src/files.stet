// Reads and writes a set of files in a folder.
import io
import ./render { FileSet }

// Returns those of the named files that exist.
pub fn read(folder: Path, names: [Text]) -> FileSet {
  var files = FileSet()
  for name in names {
    if read_one(folder, name) is some(contents) { files[name] = contents }
  }

  files
}

// Makes each named file as it is in `wanted`, and removes one that isn't there. A file that's
// already right isn't written, so this can be repeated, and can undo a write that was refused.
pub fn put(folder: Path, names: [Text], wanted: FileSet) {
  for name in names {
    path = path_in(folder, name)
    if read_one(folder, name) == wanted.get(name) {
      // An earlier attempt may have been cut off between its rename and its sync.
      if io.exists(parent_in(folder, name)) { io.sync(parent_in(folder, name)) }
    } else if wanted.get(name) is some(contents) {
      io.make_folders(parent_in(folder, name))
      io.save(path, contents)
    } else {
      io.remove(path)
    }
  }
}

// Makes `folder` hold these files and nothing else, and returns its absolute path.
pub fn stage(folder: Path, files: FileSet) -> Text {
  io.remove_tree(folder, durable: false)
  for name, contents in files {
    io.make_folders(parent_in(folder, name), durable: false)
    io.save(path_in(folder, name), contents, durable: false)
  }

  io.real_path(folder)
}

fn read_one(folder: Path, name: Str) -> List<u8>? {
  io.read(path_in(folder, name)) catch io.Error { reason: :missing, .. } { none }
}

fn path_in(folder: Path, name: Str) -> Path {
  folder.inside(name) else fail io.error(folder, :invalid)
}

fn parent_in(folder: Path, name: Str) -> Path {
  if name.cut_last('/') is (parent, some(_)) { path_in(folder, parent) } else { folder }
}
