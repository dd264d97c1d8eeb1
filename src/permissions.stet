// Reads and changes the modes of files that are already in a folder.
part of files

// Returns the modes of those of the named files that exist, and aren't links.
pub fn read_modes(folder: Path, names: [Text]) -> Modes {
  var found = Modes()
  for name in names {
    mode = mode_of(folder, name) catch io.Error { reason: :link | :not_file, .. } { none }
    if mode is some(bits) { found[name] = bits & 0o777 }
  }

  found
}

// Returns the modes that these files would get from a write that gives them none.
pub fn usual_modes(folder: Path, names: [Text]) -> Modes {
  claim PendingFile.commit never called and PendingFile.commit_unsynced never called
  claim if succeeds {
    every name in names { result.has(name) }
  }

  var usual = read_modes(folder, names)
  for name in names {
    if usual.has(name) { continue }

    // The umask or the folder's ACL decides, which an empty draft shows.
    io.make_folders(parent_in(folder, name))
    parent = io.Folder.open_to_edit(parent_in(folder, name))
    usual[name] = file_changes.with_uncommitted_file_in(
      parent,
      last_name(name),
      SaveOptions { mode: 0o666 },
      draft => draft_mode(draft.file) & 0o777,
    )
  }

  usual
}

// Returns none for a missing file. It has any set-ID or sticky bit too, and follows no link.
pub fn mode_of(folder: Path, name: Str) -> Int? {
  claim if succeeds {
    any file_details.metadata(path, _) returned found {
      is_at(path, folder, name) and result == found?.mode
    }
  }

  path = path_in(folder, name)
  found = try file_details.metadata(path, follow: false)
  match found.kind {
    :file => found.mode
    :link => fail io.error(path, :link)
    :folder => fail io.error(path, :is_folder)
    else => fail io.error(path, :not_file)
  }
}

// An open file. Its mode is changed through this, since another file may take its name at any time.
pub type Handle { file: io.File, pub readonly mode: Int }

// Opens a file even if its owner may not read it, which takes a chmod.
pub fn force_open(folder: Path, name: Str) -> Handle {
  // It opens the file of this name.
  claim before io.Folder.open_to_edit(path) { is_parent(path, folder, name) }
  claim before io.Folder.open(_, file) { file == last_name(name) }
  claim if succeeds {
    any io.Folder.open(_, _) returned opened { identical(opened, result.file) }
  }

  parent = io.Folder.open_to_edit(parent_in(folder, name))
  file = parent.open(last_name(name)) catch e {
    closed = file_details.metadata_in(parent, last_name(name)) else fail e
    if e.reason is not :denied or (closed.mode & owner_read_bit) != 0 { fail e }
    open_by_chmod(parent, last_name(name), closed)
  }

  mode = file_details.metadata_of(file).mode
  Handle { file, mode }
}

const owner_read_bit = 0o400

// Lets just the owner read a file, for long enough to open it, and then gives it its mode back.
fn open_by_chmod(parent: io.Folder, name: Str, closed: Metadata) -> io.File {
  file_details.set_metadata(parent, name, mode: owner_read_bit)
  opened = parent.open(name)
  if opened.stat().inode != closed.inode { fail opened.error(:changed) }
  file_details.set_metadata(opened, mode: closed.mode)
  opened
}

pub fn Handle.has(self, contents: Fingerprint) -> Bool {
  claim if succeeds and result {
    any io.File.read_all(file, _) returned whole {
      identical(file, @file) and fingerprint(whole) == contents
    }
  }

  @file.size() == contents.size and fingerprint(@file.read_all(contents.size)) == contents
}

// `handle` is the file of this name.
pub fn set_mode(folder: Path, name: Str, handle: Handle, mode: Int) {
  claim never uses files except [files.read, file_details.set_metadata, io.File.sync]
  claim before file_details.set_metadata<io.File>(file, below, given, _, _, _, _) {
    identical(file, handle.file) and below == "" and given == mode
  }

  claim if succeeds { has_mode(folder, name, mode) }

  file_details.set_metadata(handle.file, mode: mode)
  if mode_of(folder, name) != mode {
    fail io.error(path_in(folder, name), :unsupported)  // Some disks ignore it.
  }

  handle.file.sync()
}

pub spec fn was_opened(folder: Path, name: Str, handle: Handle) -> Bool {
  any force_open(place, file) returned found {
    identical(place, folder) and file == name and identical(found, handle)
  }
}

// The file was found to have exactly this mode, or to be missing.
pub spec fn has_mode(folder: Path, name: Str, mode: Int) -> Bool {
  any mode_of(place, file) returned found {
    identical(place, folder) and file == name and (found is none or found == mode)
  }
}

pub spec fn was_seen_to_have(handle: Handle, contents: Fingerprint) -> Bool {
  any Handle.has(file, asked) returned true { identical(file, handle) and asked == contents }
}
