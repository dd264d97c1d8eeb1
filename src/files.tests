// Tests of how a file with a mode is written, on a fake disk.
import system { FakeDisk }

with Fs, Disk, FileInfo, FileControl = FakeDisk.new()

fn put_secret(mode: Mode) {
  put("etc", ["db"], Map.of_pairs([("db", copy "secret".bytes)]), Map.of_pairs([("db", mode)]))
}

fn write_old(mode: Mode) {
  io.make_folders("etc")
  io.save("etc/db", "old")
  file_details.chmod("etc/db", mode)
}

test "wherever a kill comes, nothing but the old file is more open than the new mode" {
  mode = each<Mode>(0o600, 0o640, 0o705)
  Fs.default_umask = each(0, 0o077)
  if each<Mode?>(none, 0o400, 0o640, 0o777) is some(earlier) { write_old(earlier) }
  start = Fs.changes_tried
  Fs.snapshot_at = each(0..=16)
  put_secret(mode)
  expect Fs.changes_tried - start <= 16 and mode_of("etc", "db") == mode
  with Fs, Disk, FileInfo, FileControl = Fs.at_snapshot() {
    io.make_folders("etc")
    for name in io.list_names("etc") {
      found = mode_of("etc", name) else panic("it was listed")
      is_old = io.read_text("etc/{name}") == "old"
      expect is_old or (found & 0o077 & ~mode) == 0
    }
  }
}

test "a mode outlasts a power cut, whether or not the contents changed" {
  write_old(0o644)
  if each(true, false) { put_secret(0o666) }
  put_secret(0o750)
  Disk.restart(each(0..10))
  expect mode_of("etc", "db") == 0o750 and io.read_text("etc/db") == "secret"
}

test "a replaced file keeps its owner and its group" {
  write_old(0o644)
  file_details.chown("etc/db", 7, 8)
  put_secret(0o640)
  found = file_details.metadata("etc/db", follow: false) else panic("it was written")
  expect (found.user, found.group, found.mode) == (7, 8, 0o640)
}

test "nothing is written to a disk that ignores modes" {
  Fs.fixed_mode = each(0o777, 0o600)
  expect put_secret(0o640) fails io.Error { .. }
  expect io.list_names("etc").is_empty()
}

test "a link isn't replaced, and what it leads to keeps its mode" {
  io.make_folders("etc")
  io.save("etc/other", each("secret", "other"))
  file_details.make_symlink("other", "etc/db")
  expect put_secret(0o600) fails io.Error { .. }
  expect mode_of("etc", "other") == 0o644
}
