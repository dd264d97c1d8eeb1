// Reads and writes a set of files in a folder.
import io
import ./render { FileSet }

// Returns those of the named files that exist.
pub fn read(folder: Path, names: [Text]) -> FileSet {
  claim if succeeds {
    every name in names { was_found(folder, name, result.get(name)) }
  }

  claim if succeeds {
    every name, _ in result { names.has(name) }
  }

  var files = FileSet()
  for at, name in names {
    // The result has what was found for each name so far, and nothing else.
    invariant every done in names[..at] { was_found(folder, done, files.get(done)) }
    invariant every known, _ in files { names[..at].has(known) }

    if read_one(folder, name) is some(contents) { files[name] = contents }
  }

  files
}

// Makes each named file as it is in `wanted`, and removes one that isn't there. A file that's
// already right isn't written, so this can be repeated, and can undo a write that was refused.
pub fn put(folder: Path, names: [Text], wanted: FileSet) {
  // It touches only the named files, and gives each only its wanted contents.
  claim before io.save(path, contents, durable) {
    durable and any name in names { is_at(path, folder, name) and wanted.get(name) == contents }
  }

  claim before io.remove(path, durable) {
    durable and any name in names { is_at(path, folder, name) and not wanted.has(name) }
  }

  // None is left out.
  claim if succeeds {
    every name in names {
      was_found(folder, name, wanted.get(name)) or was_changed(folder, name)
    }
  }

  for name in names {
    path = path_in(folder, name)
    if read_one(folder, name) == wanted.get(name) {
      // An earlier attempt may have been cut off between its rename and its sync.
      if io.exists(parent_in(folder, name)) { io.sync(parent_in(folder, name)) }
    } else if wanted.get(name) is some(contents) {
      io.make_folders(parent_in(folder, name))
      io.save(path, contents)
    } else {
      io.remove(path)
    }
  }
}

// Makes `folder` hold these files and nothing else, and returns its absolute path.
pub fn stage(folder: Path, files: FileSet) -> Text {
  claim before io.save(path, contents, _) {
    (any io.remove_tree(cleared, _) returned _ { identical(cleared, folder) })
      and any name, wanted in files { is_at(path, folder, name) and contents == wanted }
  }

  claim if succeeds {
    every name, _ in files { was_changed(folder, name) }
  }

  claim if succeeds {
    any io.real_path(path) returned real { identical(path, folder) and result == real }
  }

  io.remove_tree(folder, durable: false)
  for name, contents in files {
    io.make_folders(parent_in(folder, name), durable: false)
    io.save(path_in(folder, name), contents, durable: false)
  }

  io.real_path(folder)
}

fn read_one(folder: Path, name: Str) -> List<u8>? {
  // A file that can't be read isn't taken for a missing one.
  claim before io.read(path, _) { is_at(path, folder, name) }
  claim if succeeds {
    if result is some(contents) {
      any io.read(_, _) returned whole { whole == contents }
    } else {
      io.read failed io.Error { reason: :missing, .. }
    }
  }

  io.read(path_in(folder, name)) catch io.Error { reason: :missing, .. } { none }
}

fn path_in(folder: Path, name: Str) -> Path {
  folder.inside(name) else fail io.error(folder, :invalid)
}

fn parent_in(folder: Path, name: Str) -> Path {
  if name.cut_last('/') is (parent, some(_)) { path_in(folder, parent) } else { folder }
}

spec fn is_at(path: Path, folder: Path, name: Str) -> Bool {
  folder.inside(name) is some(inside) and identical(inside, path)
}

// `contents` is none for a missing file.
spec fn was_found(folder: Path, name: Str, contents: List<u8>?) -> Bool {
  any read_one(place, file) returned found {
    identical(place, folder) and file == name and found == contents
  }
}

spec fn was_changed(folder: Path, name: Str) -> Bool {
  (any io.save(path, _, _) returned _ { is_at(path, folder, name) })
    or any io.remove(path, _) returned _ { is_at(path, folder, name) }
}
