// Saves and loads a service's record, in its workspace: its own part of the state folder.
import bytes { Bytes }
import error
import io
import ./rollout { Record }

// `folder` is where the service's files were when this was saved.
pub data Saved { folder: Text, record: Record }

pub Saved is Bytes { is_saved = true }

pub fn record_path(workspace: Path) -> Path { "{workspace}/record" }

pub fn load(workspace: Path) -> Saved? {
  // Only a missing record counts as none. Any other is read back as it was saved.
  claim before io.read(path, _) { identical(path, record_path(workspace)) }
  claim if succeeds {
    if result is some(saved) {
      any io.read(_, _) returned contents { identical(bytes.try_decode<Saved>(contents), saved) }
    } else {
      io.read failed io.Error { reason: :missing, .. }
    }
  }

  path = record_path(workspace)
  contents = io.read(path) catch io.Error { reason: :missing, .. } { return none }
  saved = bytes.try_decode<Saved>(contents) else fail error.other("{path} is damaged")
  saved
}

pub fn save(workspace: Path, folder: Path, record: Record) {
  // What it writes is durable, and reads back as the whole record. That's private, since a file's
  // contents may be.
  claim if succeeds {
    any io.save_private(path, contents) returned _ {
      identical(path, record_path(workspace))
        and bytes.spells(contents, Saved { folder: folder.display(), record })
    }
  }

  // It writes nothing else.
  claim before io.save_private(path, _) { identical(path, record_path(workspace)) }
  claim never uses files except [io.save_private]

  io.save_private(record_path(workspace), bytes.encode(Saved { folder: folder.display(), record }))
}
