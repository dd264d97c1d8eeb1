// Reads and writes a set of files in a folder, and their modes. The rule for which mode a file gets
// is in modes.stet.
part permissions

import file_changes { PendingFile, SaveOptions }
import file_details
import io
import system { FsError, OpenFile }
import unix { Metadata }
import ./modes { Fingerprint, Mode, Modes, fingerprint, is_wider }
import ./render { FileSet }

// Returns those of the named files that exist.
pub fn read(folder: Path, names: [Text]) -> FileSet {
  claim if succeeds {
    every name in names { was_found(folder, name, result.get(name)) }
  }

  claim if succeeds {
    every name, _ in result { names.has(name) }
  }

  var files = FileSet()
  for at, name in names {
    // The result has what was found for each name so far, and nothing else.
    invariant every done in names[..at] { was_found(folder, done, files.get(done)) }
    invariant every known, _ in files { names[..at].has(known) }

    if read_one(folder, name) is some(contents) { files[name] = contents }
  }

  files
}

// Makes each named file as it is in `wanted`, and removes one that isn't there. A file that's
// already right isn't written, so this can be repeated, and can undo a write that was refused.
pub fn put(folder: Path, names: [Text], wanted: FileSet, modes: Modes) {
  // It touches only the named files, and gives each only its wanted contents.
  claim never uses files except [
    files.read,
    save,
    force_open,
    set_mode,
    io.remove,
    io.make_folders,
    io.sync,
  ]
  claim before save(place, name, contents, mode, durable) {
    identical(place, folder)
      and names.has(name)
      and durable
      and wanted.get(name) == contents
      and modes.get(name) == mode
  }

  // Only a file that was seen to hold those contents can gain access by a change of mode.
  claim before set_mode(place, name, handle, mode) {
    identical(place, folder)
      and names.has(name)
      and was_opened(folder, name, handle)
      and modes.get(name) is some(given)
      and (mode == (handle.mode & given)
        or mode == given and was_read_from(handle, wanted.get(name)))
  }

  claim before io.remove(path, durable) {
    durable and any name in names { is_at(path, folder, name) and not wanted.has(name) }
  }

  // None is left out.
  claim if succeeds {
    every name in names {
      was_changed(folder, name)
        or was_found(folder, name, wanted.get(name))
          and if modes.get(name) is some(mode) { has_mode(folder, name, mode) }
    }
  }

  for name in names {
    path = path_in(folder, name)
    if read_one(folder, name) == wanted.get(name) {
      if modes.get(name) is some(mode) and mode_of(folder, name) is some(found) and found != mode {
        handle = force_open(folder, name)
        if handle.file.read_all() != wanted.get(name) { fail io.error(path, :changed) }
        set_mode(folder, name, handle, mode)
      }

      // An earlier attempt may have been cut off between its rename and its sync.
      if io.exists(parent_in(folder, name)) { io.sync(parent_in(folder, name)) }
    } else if wanted.get(name) is some(contents) {
      io.make_folders(parent_in(folder, name))
      save(folder, name, contents, modes.get(name), durable: true)
    } else {
      io.remove(path)
    }
  }
}

// Makes `folder` hold these files and nothing else, and returns its absolute path.
pub fn stage(folder: Path, files: FileSet, modes: Modes) -> Text {
  claim never uses files except [files.read, save, io.remove_tree, io.make_folders]
  claim before save(place, name, contents, mode, _) {
    (any io.remove_tree(cleared, _) returned _ { identical(cleared, folder) })
      and identical(place, folder)
      and files.get(name) == contents
      and modes.get(name) == mode
  }

  claim if succeeds {
    every name, _ in files { was_changed(folder, name) }
  }

  claim if succeeds {
    any io.real_path(path) returned real { identical(path, folder) and result == real }
  }

  io.remove_tree(folder, durable: false)
  for name, contents in files {
    io.make_folders(parent_in(folder, name), durable: false)
    save(folder, name, contents, modes.get(name), durable: false)
  }

  io.real_path(folder)
}

fn save(folder: Path, name: Str, contents: [u8], mode: Mode?, durable: Bool) {
  // A file that has a mode is only written in the way that keeps to it.
  claim never uses files except [io.save, save_with_mode]
  claim before io.save(path, given, is_durable) {
    mode is none and is_at(path, folder, name) and given == contents and is_durable == durable
  }

  claim before save_with_mode(place, file, given, exact, is_durable) {
    mode == exact
      and identical(place, folder)
      and file == name
      and given == contents
      and is_durable == durable
  }

  claim if succeeds { io.save returned _ or save_with_mode returned _ }

  if mode is some(exact) {
    save_with_mode(folder, name, contents, exact, durable)
  } else {
    io.save(path_in(folder, name), contents, durable)
  }
}

// The contents go into a draft, which inherits the old file's owner, group and permissions. Whoever
// opens it while it's empty can read it later, so the old file has to lose any wider access first.
fn save_with_mode(folder: Path, name: Str, contents: [u8], mode: Mode, durable: Bool) {
  // The old file only ever loses access.
  claim before set_mode(place, file, handle, narrowed) {
    identical(place, folder)
      and file == name
      and was_opened(folder, name, handle)
      and narrowed == (handle.mode & mode)
  }

  // The draft is for this name, and is only put in place once it has these contents and this mode.
  claim before io.Folder.open_to_edit(path) { is_parent(path, folder, name) }
  claim before file_changes.with_uncommitted_file_in(parent, file, _, _) {
    file == (name.cut_last('/').1 else name)
      and any io.Folder.open_to_edit(_) returned opened { identical(opened, parent) }
  }

  claim before fill(_, given, exact) { given == contents and exact == mode }
  claim before PendingFile.commit(_) { fill returned _ }
  claim before PendingFile.commit_unsynced(_) { fill returned _ and not durable }
  claim if succeeds {
    PendingFile.commit returned _ or PendingFile.commit_unsynced returned _
  }

  path = path_in(folder, name)
  if mode_of(folder, name) is some(found) and is_wider(found, mode) {
    handle = force_open(folder, name)
    set_mode(folder, name, handle, handle.mode & mode)
  }

  parent = io.Folder.open_to_edit(parent_in(folder, name))
  options = SaveOptions { mode: 0o600, overwrite: :read_only }
  file_changes.with_uncommitted_file_in(parent, last_name(name), options, draft => {
    fill(draft.file, contents, mode) catch FsError(reason) { fail io.error(path, reason) }
    if durable { draft.commit() } else { draft.commit_unsynced() }
  })
}

fn fill(draft: OpenFile, contents: [u8], mode: Mode) {
  // Nothing is written unless the draft has exactly this mode, and wasn't more open before.
  claim before OpenFile.write_at(file, at, written) {
    identical(file, draft)
      and at == 0
      and written == contents
      and (every draft_mode(_) returned found { (found & 0o077 & ~mode) == 0 })
      and last draft_mode returned found
      and found == mode
  }

  claim before file_details.set_metadata(_, _, _, _, _, _, _) { draft_mode returned _ }
  claim if succeeds { OpenFile.write_at returned _ }

  // Someone may have just widened the old file, and some disks ignore modes.
  if is_wider(draft_mode(draft), mode) { fail FsError.unsupported }
  file_details.set_metadata(draft, mode: mode)
  if draft_mode(draft) != mode { fail FsError.unsupported }
  draft.write_at(0, contents)
}

fn draft_mode(draft: OpenFile) -> Int { file_details.metadata_of(draft).mode }

fn read_one(folder: Path, name: Str) -> List<u8>? {
  // A file that can't be read isn't taken for a missing one.
  claim before io.read(path, _) { is_at(path, folder, name) }
  claim if succeeds {
    if result is some(contents) {
      any io.read(_, _) returned whole { whole == contents }
    } else {
      io.read failed io.Error { reason: :missing, .. }
    }
  }

  io.read(path_in(folder, name)) catch io.Error { reason: :missing, .. } { none }
}

fn path_in(folder: Path, name: Str) -> Path {
  folder.inside(name) else fail io.error(folder, :invalid)
}

fn last_name(name: Str) -> Str { name.cut_last('/').1 else name }

fn parent_in(folder: Path, name: Str) -> Path {
  if name.cut_last('/') is (parent, some(_)) { path_in(folder, parent) } else { folder }
}

spec fn is_at(path: Path, folder: Path, name: Str) -> Bool {
  folder.inside(name) is some(inside) and identical(inside, path)
}

spec fn is_parent(path: Path, folder: Path, name: Str) -> Bool {
  if name.cut_last('/') is (parent, some(_)) {
    is_at(path, folder, parent)
  } else {
    identical(path, folder)
  }
}

spec fn was_read_from(handle: Handle, contents: List<u8>?) -> Bool {
  any io.File.read_all(file, _) returned whole {
    identical(file, handle.file) and contents == whole
  }
}

// `contents` is none for a missing file.
spec fn was_found(folder: Path, name: Str, contents: List<u8>?) -> Bool {
  any read_one(place, file) returned found {
    identical(place, folder) and file == name and found == contents
  }
}

spec fn was_changed(folder: Path, name: Str) -> Bool {
  (any save(place, file, _, _, _) returned _ { identical(place, folder) and file == name })
    or any io.remove(path, _) returned _ { is_at(path, folder, name) }
}
