// Reads and writes a set of files in a folder.
import file_changes { PendingFile, SaveOptions }
import file_details
import io
import system { FsError, OpenFile }
import ./modes { Fingerprint, Mode, Modes, fingerprint, is_wider }
import ./render { FileSet }

// Returns those of the named files that exist.
pub fn read(folder: Path, names: [Text]) -> FileSet {
  claim if succeeds {
    every name in names { was_found(folder, name, result.get(name)) }
  }

  claim if succeeds {
    every name, _ in result { names.has(name) }
  }

  var files = FileSet()
  for at, name in names {
    // The result has what was found for each name so far, and nothing else.
    invariant every done in names[..at] { was_found(folder, done, files.get(done)) }
    invariant every known, _ in files { names[..at].has(known) }

    if read_one(folder, name) is some(contents) { files[name] = contents }
  }

  files
}

// Makes each named file as it is in `wanted`, and removes one that isn't there. A file that's
// already right isn't written, so this can be repeated, and can undo a write that was refused.
pub fn put(folder: Path, names: [Text], wanted: FileSet, modes: Modes) {
  // It touches only the named files, and gives each only its wanted contents.
  claim never uses files except [
    files.read,
    save,
    hold,
    set_mode,
    io.remove,
    io.make_folders,
    io.sync,
  ]
  claim before save(place, name, contents, mode, durable) {
    identical(place, folder)
      and names.has(name)
      and durable
      and wanted.get(name) == contents
      and modes.get(name) == mode
  }

  // Only a file that was seen to hold those contents can gain access by a change of mode.
  claim before set_mode(place, name, held, mode) {
    identical(place, folder)
      and names.has(name)
      and was_held(folder, name, held)
      and modes.get(name) is some(given)
      and (mode == (held.mode & given) or mode == given and was_read_from(held, wanted.get(name)))
  }

  claim before io.remove(path, durable) {
    durable and any name in names { is_at(path, folder, name) and not wanted.has(name) }
  }

  // None is left out.
  claim if succeeds {
    every name in names {
      was_changed(folder, name)
        or was_found(folder, name, wanted.get(name))
          and if modes.get(name) is some(mode) { has_mode(folder, name, mode) }
    }
  }

  for name in names {
    path = path_in(folder, name)
    if read_one(folder, name) == wanted.get(name) {
      if modes.get(name) is some(mode) and mode_of(folder, name) is some(found) and found != mode {
        held = hold(folder, name)
        if held.file.read_all() != wanted.get(name) { fail io.error(path, :changed) }
        set_mode(folder, name, held, mode)
      }

      // An earlier attempt may have been cut off between its rename and its sync.
      if io.exists(parent_in(folder, name)) { io.sync(parent_in(folder, name)) }
    } else if wanted.get(name) is some(contents) {
      io.make_folders(parent_in(folder, name))
      save(folder, name, contents, modes.get(name), durable: true)
    } else {
      io.remove(path)
    }
  }
}

// Makes `folder` hold these files and nothing else, and returns its absolute path.
pub fn stage(folder: Path, files: FileSet, modes: Modes) -> Text {
  claim never uses files except [files.read, save, io.remove_tree, io.make_folders]
  claim before save(place, name, contents, mode, _) {
    (any io.remove_tree(cleared, _) returned _ { identical(cleared, folder) })
      and identical(place, folder)
      and files.get(name) == contents
      and modes.get(name) == mode
  }

  claim if succeeds {
    every name, _ in files { was_changed(folder, name) }
  }

  claim if succeeds {
    any io.real_path(path) returned real { identical(path, folder) and result == real }
  }

  io.remove_tree(folder, durable: false)
  for name, contents in files {
    io.make_folders(parent_in(folder, name), durable: false)
    save(folder, name, contents, modes.get(name), durable: false)
  }

  io.real_path(folder)
}

// Returns the modes of those of the named files that exist, and aren't links.
pub fn read_modes(folder: Path, names: [Text]) -> Modes {
  var found = Modes()
  for name in names {
    mode = mode_of(folder, name) catch io.Error { reason: :link | :not_file, .. } { none }
    if mode is some(bits) { found[name] = bits & 0o777 }
  }

  found
}

// Returns the modes that these files would get from a write that gives them none.
pub fn usual_modes(folder: Path, names: [Text]) -> Modes {
  claim PendingFile.commit never called and PendingFile.commit_unsynced never called
  claim if succeeds {
    every name in names { result.has(name) }
  }

  var usual = read_modes(folder, names)
  for name in names {
    if usual.has(name) { continue }

    // The umask or the folder's ACL decides, which an empty draft shows.
    io.make_folders(parent_in(folder, name))
    parent = io.Folder.open_to_edit(parent_in(folder, name))
    usual[name] = file_changes.with_uncommitted_file_in(
      parent,
      last_name(name),
      SaveOptions { mode: 0o666 },
      draft => draft_mode(draft.file) & 0o777,
    )
  }

  usual
}

// Returns none for a missing file. It has any set-ID or sticky bit too, and follows no link.
pub fn mode_of(folder: Path, name: Str) -> Int? {
  claim if succeeds {
    any file_details.metadata(path, _) returned found {
      is_at(path, folder, name) and result == found?.mode
    }
  }

  path = path_in(folder, name)
  found = try file_details.metadata(path, follow: false)
  match found.kind {
    :file => found.mode
    :link => fail io.error(path, :link)
    :folder => fail io.error(path, :is_folder)
    else => fail io.error(path, :not_file)
  }
}

// An open file. Its mode is changed through this, since another file may take its name at any time.
pub type Held { file: io.File, pub readonly mode: Int }

pub fn hold(folder: Path, name: Str) -> Held {
  // It holds the file of this name.
  claim before io.Folder.open_to_edit(path) { is_parent(path, folder, name) }
  claim before io.Folder.open(_, file) { file == last_name(name) }
  claim if succeeds {
    any io.Folder.open(_, _) returned opened { identical(opened, result.file) }
  }

  parent = io.Folder.open_to_edit(parent_in(folder, name))
  file = parent.open(last_name(name)) catch e {
    closed = file_details.metadata_in(parent, last_name(name)) else fail e
    if e.reason is not :denied or (closed.mode & 0o400) != 0 { fail e }

    // Not even its owner may read it, but the owner can change that for long enough to open it.
    file_details.set_metadata(parent, last_name(name), mode: 0o400)
    opened = parent.open(last_name(name))
    if opened.stat().inode != closed.inode { fail opened.error(:changed) }
    file_details.set_metadata(opened, mode: closed.mode)
    opened
  }

  mode = file_details.metadata_of(file).mode
  Held { file, mode }
}

pub fn Held.has(self, contents: Fingerprint) -> Bool {
  claim if succeeds and result {
    any io.File.read_all(file, _) returned whole {
      identical(file, @file) and fingerprint(whole) == contents
    }
  }

  @file.size() == contents.size and fingerprint(@file.read_all(contents.size)) == contents
}

// `held` is the file of this name.
pub fn set_mode(folder: Path, name: Str, held: Held, mode: Int) {
  claim never uses files except [files.read, file_details.set_metadata, io.File.sync]
  claim before file_details.set_metadata<io.File>(file, below, given, _, _, _, _) {
    identical(file, held.file) and below == "" and given == mode
  }

  claim if succeeds { has_mode(folder, name, mode) }

  file_details.set_metadata(held.file, mode: mode)
  if mode_of(folder, name) != mode {
    fail io.error(path_in(folder, name), :unsupported)  // Some disks ignore it.
  }

  held.file.sync()
}

fn save(folder: Path, name: Str, contents: [u8], mode: Mode?, durable: Bool) {
  // A file that has a mode is only written in the way that keeps to it.
  claim never uses files except [io.save, save_with_mode]
  claim before io.save(path, given, is_durable) {
    mode is none and is_at(path, folder, name) and given == contents and is_durable == durable
  }

  claim before save_with_mode(place, file, given, exact, is_durable) {
    mode == exact
      and identical(place, folder)
      and file == name
      and given == contents
      and is_durable == durable
  }

  claim if succeeds { io.save returned _ or save_with_mode returned _ }

  if mode is some(exact) {
    save_with_mode(folder, name, contents, exact, durable)
  } else {
    io.save(path_in(folder, name), contents, durable)
  }
}

// The contents go into a draft, which inherits the old file's owner, group and permissions. Whoever
// opens it while it's empty can read it later, so the old file has to lose any wider access first.
fn save_with_mode(folder: Path, name: Str, contents: [u8], mode: Mode, durable: Bool) {
  // The old file only ever loses access.
  claim before set_mode(place, file, held, narrowed) {
    identical(place, folder)
      and file == name
      and was_held(folder, name, held)
      and narrowed == (held.mode & mode)
  }

  // The draft is for this name, and is only put in place once it has these contents and this mode.
  claim before io.Folder.open_to_edit(path) { is_parent(path, folder, name) }
  claim before file_changes.with_uncommitted_file_in(parent, file, _, _) {
    file == (name.cut_last('/').1 else name)
      and any io.Folder.open_to_edit(_) returned opened { identical(opened, parent) }
  }

  claim before fill(_, given, exact) { given == contents and exact == mode }
  claim before PendingFile.commit(_) { fill returned _ }
  claim before PendingFile.commit_unsynced(_) { fill returned _ and not durable }
  claim if succeeds {
    PendingFile.commit returned _ or PendingFile.commit_unsynced returned _
  }

  path = path_in(folder, name)
  if mode_of(folder, name) is some(found) and is_wider(found, mode) {
    held = hold(folder, name)
    set_mode(folder, name, held, held.mode & mode)
  }

  parent = io.Folder.open_to_edit(parent_in(folder, name))
  options = SaveOptions { mode: 0o600, overwrite: :read_only }
  file_changes.with_uncommitted_file_in(parent, last_name(name), options, draft => {
    fill(draft.file, contents, mode) catch FsError(reason) { fail io.error(path, reason) }
    if durable { draft.commit() } else { draft.commit_unsynced() }
  })
}

fn fill(draft: OpenFile, contents: [u8], mode: Mode) {
  // Nothing is written unless the draft has exactly this mode, and wasn't more open before.
  claim before OpenFile.write_at(file, at, written) {
    identical(file, draft)
      and at == 0
      and written == contents
      and (every draft_mode(_) returned found { (found & 0o077 & ~mode) == 0 })
      and last draft_mode returned found
      and found == mode
  }

  claim before file_details.set_metadata(_, _, _, _, _, _, _) { draft_mode returned _ }
  claim if succeeds { OpenFile.write_at returned _ }

  // Someone may have just widened the old file, and some disks ignore modes.
  if is_wider(draft_mode(draft), mode) { fail FsError.unsupported }
  file_details.set_metadata(draft, mode: mode)
  if draft_mode(draft) != mode { fail FsError.unsupported }
  draft.write_at(0, contents)
}

fn draft_mode(draft: OpenFile) -> Int { file_details.metadata_of(draft).mode }

fn read_one(folder: Path, name: Str) -> List<u8>? {
  // A file that can't be read isn't taken for a missing one.
  claim before io.read(path, _) { is_at(path, folder, name) }
  claim if succeeds {
    if result is some(contents) {
      any io.read(_, _) returned whole { whole == contents }
    } else {
      io.read failed io.Error { reason: :missing, .. }
    }
  }

  io.read(path_in(folder, name)) catch io.Error { reason: :missing, .. } { none }
}

fn path_in(folder: Path, name: Str) -> Path {
  folder.inside(name) else fail io.error(folder, :invalid)
}

fn last_name(name: Str) -> Str { name.cut_last('/').1 else name }

fn parent_in(folder: Path, name: Str) -> Path {
  if name.cut_last('/') is (parent, some(_)) { path_in(folder, parent) } else { folder }
}

spec fn is_at(path: Path, folder: Path, name: Str) -> Bool {
  folder.inside(name) is some(inside) and identical(inside, path)
}

spec fn is_parent(path: Path, folder: Path, name: Str) -> Bool {
  if name.cut_last('/') is (parent, some(_)) {
    is_at(path, folder, parent)
  } else {
    identical(path, folder)
  }
}

pub spec fn was_held(folder: Path, name: Str, held: Held) -> Bool {
  any hold(place, file) returned found {
    identical(place, folder) and file == name and identical(found, held)
  }
}

spec fn was_read_from(held: Held, contents: List<u8>?) -> Bool {
  any io.File.read_all(file, _) returned whole { identical(file, held.file) and contents == whole }
}

// `contents` is none for a missing file.
spec fn was_found(folder: Path, name: Str, contents: List<u8>?) -> Bool {
  any read_one(place, file) returned found {
    identical(place, folder) and file == name and found == contents
  }
}

spec fn was_changed(folder: Path, name: Str) -> Bool {
  (any save(place, file, _, _, _) returned _ { identical(place, folder) and file == name })
    or any io.remove(path, _) returned _ { is_at(path, folder, name) }
}

// The file was found to have exactly this mode, or to be missing.
pub spec fn has_mode(folder: Path, name: Str, mode: Int) -> Bool {
  any mode_of(place, file) returned found {
    identical(place, folder) and file == name and (found is none or found == mode)
  }
}

pub spec fn was_seen_to_have(held: Held, contents: Fingerprint) -> Bool {
  any Held.has(file, asked) returned true { identical(file, held) and asked == contents }
}
