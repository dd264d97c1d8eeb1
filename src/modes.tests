// Tests of the setting modes, through the whole program. It's given for web's main.conf.
import codec
import file_details
import io
import system
import server/scenarios {
  CommandResult, becomes_true, consistently, kill, main_host, power_loss, read_file,
  read_file_bytes, remove_file, run_command, set_disk_fault, start_command, wait, write_file,
}
import ./world {
  Services, World, chmod, conf, edit_config, installed, mode_bits, set_mode, set_modes, set_words,
  settle, with_services, with_settled,
}

with scenarios, Services = World {}

const unset = "etc/web/parts/more.conf"

fn mode(path: Str) -> Text { spelled(mode_bits(path)) }

fn once() -> Int { run_command("once").exit_code }

// Runs a scene in which web is already running on the word "a", with this mode.
fn with_mode(given: Str?, scene: fn()) {
  with_services(["web"], () => {
    if given is some(text) { set_mode(text) }
    settle()
    scene()
  })
}

test "a mode is three octal digits that begin with 6 or 7, with or without a 0" {
  for number in 0..10_000 {
    for text in ["{number}", number.zero_pad(3), number.zero_pad(4), number.zero_pad(5)] {
      is_valid = 600 <= number <= 777 and text.size <= 4 and not text.has('8') and not text.has('9')
      expect parse(text)?.to_radix(8, 3) == if is_valid { "{number}" } else { none }
    }
  }
}

test "a bad mode, or a path that isn't in files, is a mistake in the config" {
  with_services(["web"], () => {
    if each(true, false) {
      set_mode(each("0400", "4755", "", "60", "00600", "+600", " 600", "0o600", "680", "6é"))
    } else {
      set_modes(
        each(
          `{"main.cnf": "600"}`,
          `{"./main.conf": "600"}`,
          `{"parts": "700"}`,
          `{"main.conf": 600}`,
          `{"main.conf": null}`,
          `["600"]`,
        )
      )
    }

    result = run_command(each("once", "run", "preview web"))
    expect result.exit_code == 2 and result.stdout == "" and result.stderr.contains("modes")
  })
}

test "a file and the checker's copy have exactly their mode, whatever the umask or the old mode" {
  with_services(["web"], () => {
    main_host().edit_disk(disk => disk.default_umask = 0o027)
    if each<Int?>(none, 0o400, 0o644, 0o4777) is some(earlier) {
      write_file(conf, "old")
      chmod(conf, earlier)
    }

    given = each("600", "666", "755")
    set_modes(`{"main.conf": "0MODE", "parts/more.conf": "MODE"}`.replace("MODE", given))
    expect once() == 0 and installed("web") == "a"
    for path in [conf, unset, "state/web/staged/main.conf", "state/web/staged/parts/more.conf"] {
      expect mode(path) == given
    }

    expect mode("etc/web/parts") == "750"
  })
}

test "a deleted file comes back with its mode, and one with no entry keeps its own" {
  with_mode("600", () => {
    expect mode(unset) == "644"
    chmod(unset, 0o604)
    remove_file(conf)
    set_words("b")
    expect once() == 0 and mode(conf) == "600" and mode(unset) == "604"
  })
}

test "the record is private, even in a folder that isn't" {
  with_mode("600", () => {
    for folder in ["state", "state/web"] { chmod(folder, 0o755) }
    chmod("state/web/record", 0o644)
    set_words("b")
    expect once() == 0 and mode("state/web/record") == "600"
  })
}

test "preview prints the same, and changes no mode" {
  with_settled(["web"], () => {
    before = run_command("preview web")
    set_mode("0700")
    expect run_command("preview web") == before and mode(conf) == "644"
  })
}

test "a new mode gives rejected files another try, and a new spelling doesn't" {
  with_settled(["web"], () => {
    set_words("invalid")
    for (modes, checks) in [
      (`{}`, 1),
      (`{"main.conf": "600", "parts/more.conf": "640"}`, 2),
      (`{"parts/more.conf": "640", "main.conf": "0600"}`, 2),
      (`{"parts/more.conf": "640", "main.conf": "0700"}`, 3),
    ] {
      set_modes(modes)
      expect once() == 1 and Services.events.size == checks
    }
  })
}

test "a rollback brings back the previous mode, even after a kill" {
  (earlier, later) = each<(Int, Str)>((0o600, "644"), (0o644, "600"), (0o440, "755"))
  with_settled(["web"], () => {
    chmod(conf, earlier)
    set_mode(later)
    set_words("sick")
    process = start_command("once")
    wait(500ms)
    expect Services.running["web"] == "sick" and mode(conf) == later
    chmod(unset, 0o604)
    if each(true, false) {
      power_loss()
      chmod(unset, 0o604)
      expect once() == 1
    } else {
      expect process.wait_for_exit(1m) == 1
    }

    expect installed("web") == "a" and mode(conf) == earlier.to_radix(8, 3) and mode(unset) == "604"
  })
}

test "a file whose contents stay the same changes its mode with the rest, and goes back with them" {
  with_mode("755", () => {
    write_file("same.tmpl", "same")
    edit_config(`"files": {`, `"files": {"start": "same.tmpl", `)
    set_modes(`{"start": "755"}`)
    expect once() == 0
    word = each("b", "sick")
    set_words(word)
    set_modes(`{"start": "640"}`)
    _ = once()
    expect mode("etc/web/start") == if word == "b" { "640" } else { "755" }
  })
}

// Kills a run that has recorded its trial of this word, and hasn't yet installed anything.
fn kill_before_install(word: Str) {
  earlier = read_file_bytes("state/web/record")
  set_words(word)
  set_disk_fault(:slow(100ms))
  _ = start_command("once")
  while read_file_bytes("state/web/record") == earlier { wait(10ms) }
  kill()
  set_disk_fault(:ok)
  expect read_file(conf) != word
}

test "an install that's resumed has a narrower mode from the config, or its own if that has gone" {
  (before, after, expected) =
    each<(Str?, Str?, Str)>((none, "600", "600"), ("640", "600", "600"), ("640", none, "640"))
  with_mode(before, () => {
    chmod(conf, 0o604)
    word = each("b", "sick")
    kill_before_install(word)
    if after is some(text) { set_mode(text) } else { set_modes(`{}`) }
    remove_file("app.json")
    process = start_command("once")
    wait(500ms)
    expect Services.running["web"] == word and mode(conf) == expected
    expect process.wait_for_exit(1m) == 1
    expect mode(conf) == if word == "b" { expected } else { "604" }
  })
}

test "wherever a kill comes, a wider mode waits for its own contents" {
  set_time_limit(120s)
  (before, after, expected) =
    each<(Str?, Str, Str)>(("600", "644", "600"), ("640", "604", "600"), (none, "644", "600"))
  with_mode(before, () => {
    chmod(conf, 0o600)
    if each(true, false) {
      kill_before_install("password")
    } else {
      set_words("password")
      _ = start_command("once")
      wait(500ms)
      kill()
    }

    set_mode(after)
    if each(true, false) { set_words("invalid") } else { remove_file("app.json") }
    process = start_command("once")
    expect consistently(5s, () => mode(conf) == expected or mode(conf) == before)
    expect process.exit_code() == 1 and installed("web") == "password" and mode(conf) == expected
    expect once() == 1 and mode(conf) == expected

    set_words("b")
    expect once() == 0 and mode(conf) == after
  })
}

test "a new file that had no entry is resumed with what both the umask and its new entry give" {
  (umask, given, expected) =
    each<(Int, Str, Str)>((0o022, "660", "640"), (0o077, "644", "600"), (0o022, "600", "600"))
  with_settled(["web"], () => {
    main_host().edit_disk(disk => disk.default_umask = umask)
    remove_file(conf)
    kill_before_install("b")
    set_mode(given)
    remove_file("app.json")
    expect once() == 1 and installed("web") == "b" and mode(conf) == expected
  })
}

test "another mode is put right and named, and no command is run for it" {
  (before, found, after) = each<(Str?, Int, Str)>(
    (none, 0o644, "600"),
    ("600", 0o600, "755"),
    ("600", 0o644, "600"),
    ("755", 0o4755, "755"),
  )
  with_mode(before, () => {
    chmod(conf, found)
    set_mode(after)
    expect run_command("once") == CommandResult {
      stderr: "web: the files are unchanged\n"
        + "web: the mode of main.conf was {spelled(found)}, and is now {after}\n",
    }

    expect mode(conf) == after and Services.events.is_empty()
    expect run_command("once").stderr == "web: the files are unchanged\n"
  })
}

test "a mode that changes with the contents is named too" {
  with_mode("600", () => {
    chmod(conf, 0o644)
    set_words("b")
    expect run_command("once").stderr
      == "web: changed: app.web\nweb: changed: the mode of main.conf\nweb: reloaded, and healthy\n"
  })
}

test "a mode that changes during a trial is right when the change is accepted" {
  with_mode("640", () => {
    set_words("b")
    process = start_command("once")
    wait(500ms)
    if each<Int?>(none, 0o666, 0o600) is some(found) { chmod(conf, found) }
    (entry, expected) = each<(Str?, Str)>((none, "640"), ("600", "600"), ("666", "640"))
    if entry is some(text) {
      kill()
      set_mode(text)
      remove_file("app.json")
      expect once() == 1
    }

    _ = process.wait_for_exit(1m)
    expect mode(conf) == expected and Services.events == ["check web b", "reload web b"]
  })
}

test "a chmod is undone even if the new files are rejected, or the source is unreachable" {
  with_mode("750", () => {
    if each<Str?>(none, "invalid", "sick") is some(word) {
      set_words(word)
    } else {
      remove_file("app.json")
    }

    for found in [0o666, 0o600, 0o000] {
      chmod(conf, found)
      expect once() == 1 and mode(conf) == "750" and installed("web") == "a"
    }
  })
}

test "while its contents are held up, a new mode lets no more users read the older ones" {
  (before, after, meanwhile) = each<(Str, Str, Str)>(
    ("644", "600", "600"),
    ("644", "755", "755"),
    ("600", "644", "600"),
    ("640", "604", "600"),
  )
  with_mode(before, () => {
    set_mode(after)
    if each(true, false) { set_words("invalid") } else { remove_file("app.json") }
    for _ in 0..2 {
      result = run_command("once")
      expect result.exit_code == 1 and mode(conf) == meanwhile
      expect result.stderr.contains("the mode of main.conf stays") == (meanwhile != after)
    }

    set_words("b")
    expect once() == 0 and mode(conf) == after
  })
}

test "an accepted mode doesn't open a file that's found after a move, or is linked in" {
  with_mode("644", () => {
    write_file("other/main.conf", each("private", "b"))
    chmod("other/main.conf", 0o600)
    if each(true, false) {
      edit_config(`"folder": "etc/web"`, `"folder": "other"`)
    } else {
      remove_file(conf)
      file_details.make_hard_link("other/main.conf", "etc/web/main.conf")
    }

    if each(true, false) { set_words("invalid") } else { remove_file("app.json") }
    result = run_command("once")
    expect result.exit_code == 1 and mode("other/main.conf") == "600"
    expect result.stderr.contains("the mode of main.conf stays 600")
  })
}

test "a mode that was rolled back waits with its files, until a change is accepted" {
  with_mode("755", () => {
    set_mode("600")
    set_words("sick")
    _ = start_command("run")
    wait(1m)
    kill()
    expect once() == 1 and mode(conf) == "755"
    expect Services.events == ["check web sick", "reload web sick", "reload web a"]
    set_words(each("a", "b"))
    expect once() == 0 and mode(conf) == "600"
  })
}

test "after a new mode is rolled back, a chmod goes back to the mode that was brought back" {
  (before, after, expected) =
    each<(Str?, Str, Str)>(("600", "640", "600"), ("640", "600", "640"), (none, "600", "644"))
  with_mode(before, () => {
    set_mode(after)
    set_words("sick")
    expect once() == 1
    if each(true, false) { remove_file("app.json") }
    chmod(conf, 0o666)
    process = start_command(each("once", "run"))
    wait(5s)
    expect mode(conf) == expected
    expect process.stderr().contains("the mode of main.conf was 666, and is now {expected}")
  })
}

test "a chmod between two rollbacks of a new mode is undone too" {
  with_mode("600", () => {
    set_mode("640")
    for word in ["sick", "unloadable"] {
      set_words(word)
      expect once() == 1 and mode(conf) == "600"
      chmod(conf, 0o666)
    }
  })
}

test "a mode is put right while a value keeps changing, and the contents still wait" {
  is_added = each(true, false)
  with_mode(if is_added { none } else { "600" }, () => {
    set_mode("600")
    _ = start_command("run")
    for second in 0..20 {
      if second == 6 and not is_added { chmod(conf, 0o644) }
      set_words("x{second}")
      wait(1s)
      if second >= (if is_added { 3 } else { 9 }) { expect mode(conf) == "600" }
    }

    expect installed("web") == "a" and Services.events.is_empty()
  })
}

test "run undoes a chmod at its next poll, and logs one that it can't undo just once" {
  with_mode("600", () => {
    process = start_command("run")
    wait(5s)
    if each(true, false) { remove_file("app.json") }
    chmod(conf, 0o644)
    expect becomes_true(1100ms, () => mode(conf) == "600")

    remove_file(conf)
    file_details.make_symlink("parts/more.conf", "etc/web/main.conf")
    expect consistently(20s, () => mode(unset) == "644" and Services.events.is_empty())
    expect process.stderr().count("the mode of main.conf can't be set") == 1
  })
}

test "the log says that a file which has a mode is a link, or a folder" {
  with_mode("600", () => {
    remove_file(conf)
    kind = each<Str>("link", "folder")
    if kind == "link" {
      file_details.make_symlink("parts/more.conf", "etc/web/main.conf")
    } else {
      io.make_folders("etc/web/main.conf")
    }

    set_words(each("a", "b"))
    result = run_command("once")
    expect result.exit_code == 1 and mode(unset) == "644"
    expect result.stderr.contains(kind) and not result.stderr.contains("a pipe")
  })
}

test "a mode that can't be set is trouble" {
  with_services(["web"], () => {
    main_host().edit_disk(disk => disk.fixed_mode = 0o700)
    settle()
    set_mode("600")
    result = run_command("once")
    expect result.exit_code == 1 and result.stderr.contains("the mode of main.conf can't be set")
    expect Services.events.is_empty()
  })
}

test "whatever fails, new contents are private, and each set of files ends with its own mode" {
  set_time_limit(120s)
  with_settled(["web"], () => {
    word = each("b", "sick")
    set_mode("600")
    set_words(word)
    io.remove_tree("state/web/staged")  // A power cut could bring back the last run's drafts.
    faulty = simulate(() => run_command("once"))
    for folder in ["etc/web", "state/web/staged"] {
      if not io.exists(system.any_path(folder)) { continue }
      for name in io.list_names(system.any_path(folder)) {
        path = "{folder}/{name}"
        if name.contains("main.conf") and read_file(path) == word { expect mode(path) == "600" }
      }
    }

    // A run that ends in trouble puts the mode right, and a later trial then goes back to that.
    left = mode(conf)
    later = run_command("once")
    had_trial =
      faulty.stderr.contains("restored the previous files\n") or later.stderr.contains("resuming")
    is_in_place = later.exit_code == 0
    expect installed("web") == if is_in_place { "b" } else { "a" }
    expect Services.running["web"] == installed("web")
    power_loss()
    expect mode(conf) == if is_in_place { "600" } else if had_trial { "644" } else { left }
  })
}

// Written before there were modes, when web had accepted "a" and rolled back "sick".
const old_record = """
  gvwBs2yEgCiAKqREOJ4AgQm2ZlF0ZW1wbGF0ZSB3ZWIudG1wbE8ie3sgYXBwLndlYiB9fSJHYXBwLndlYkMiYSJUdGhl
  IHNlcnZpY2UncyBjb25maWdY8XsiZm9sZGVyIjoiZXRjL3dlYiIsImZpbGVzIjp7Im1haW4uY29uZiI6IndlYi50bXBs
  IiwicGFydHMvbW9yZS5jb25mIjoid2ViLnRtcGwifSwiY2hlY2siOlsiY2hlY2siLCJ3ZWIiLCJ7c3RhZ2VkfSJdLCJy
  ZWxvYWQiOlsicmVsb2FkIiwid2ViIiwiZXRjL3dlYiJdLCJoZWFsdGhfY29tbWFuZCI6WyJoZWFsdGgiLCJ3ZWIiLCJl
  dGMvd2ViIl0sImhlYWx0aF91cmwiOm51bGwsInRpbWVzIjpbIjYwcyIsIjFzIiwiM3MiXX3ggQm2ZlF0ZW1wbGF0ZSB3
  ZWIudG1wbE8ie3sgYXBwLndlYiB9fSJHYXBwLndlYkYic2ljayJUdGhlIHNlcnZpY2UncyBjb25maWdY8XsiZm9sZGVy
  IjoiZXRjL3dlYiIsImZpbGVzIjp7Im1haW4uY29uZiI6IndlYi50bXBsIiwicGFydHMvbW9yZS5jb25mIjoid2ViLnRt
  cGwifSwiY2hlY2siOlsiY2hlY2siLCJ3ZWIiLCJ7c3RhZ2VkfSJdLCJyZWxvYWQiOlsicmVsb2FkIiwid2ViIiwiZXRj
  L3dlYiJdLCJoZWFsdGhfY29tbWFuZCI6WyJoZWFsdGgiLCJ3ZWIiLCJldGMvd2ViIl0sImhlYWx0aF91cmwiOm51bGws
  InRpbWVzIjpbIjYwcyIsIjFzIiwiM3MiXX1HZXRjL3dlYg==
  """

fn write_record(base64: Str) {
  write_file("state/web/record", codec.from_base64(base64.replace("\n", "")) else panic("base64"))
}

test "files that an older release rejected are still rejected" {
  with_settled(["web"], () => {
    write_record(old_record)
    set_words("sick")
    expect run_command("once").stderr
      == "web: these files were rejected, and no input has changed since\n"
  })
}

// Written before there were fingerprints, when web had accepted "640" and rolled back "600".
const record_of_modes = """
  gvwBs2yFgCiAKqREOJ44qwCBCbZkSnRlbXBsYXRlIHRDImEiVHRoZSBzZXJ2aWNlJ3MgY29uZmlnWLN7ImZvbGRlciI6
  ImV0Yy93ZWIiLCJmaWxlcyI6eyJtYWluLmNvbmYiOiJ0In0sImNoZWNrIjpbInRydWUiXSwicmVsb2FkIjpbInRydWUi
  XSwiaGVhbHRoX2NvbW1hbmQiOlsidHJ1ZSJdLCJoZWFsdGhfdXJsIjpudWxsLCJ0aW1lcyI6WyI2MHMiLCIxbXMiLCIx
  bXMiXSwibW9kZXMiOnsibWFpbi5jb25mIjo0MTZ9feCBCbZkSnRlbXBsYXRlIHRGInNpY2siVHRoZSBzZXJ2aWNlJ3Mg
  Y29uZmlnWLR7ImZvbGRlciI6ImV0Yy93ZWIiLCJmaWxlcyI6eyJtYWluLmNvbmYiOiJ0In0sImNoZWNrIjpbInRydWUi
  XSwicmVsb2FkIjpbInRydWUiXSwiaGVhbHRoX2NvbW1hbmQiOlsiZmFsc2UiXSwiaGVhbHRoX3VybCI6bnVsbCwidGlt
  ZXMiOlsiNjBzIiwiMW1zIiwiMW1zIl0sIm1vZGVzIjp7Im1haW4uY29uZiI6Mzg0fX2CgCp/6mJJbWFpbi5jb25mGaAB
  YkltYWluLmNvbmYZgAFHZXRjL3dlYg==
  """

test "with an older record, a file gains no access until it has been found unchanged" {
  with_mode("640", () => {
    write_record(record_of_modes)
    for (is_down, expected) in [(true, "600"), (false, "640"), (true, "640")] {
      if is_down { remove_file("app.json") } else { set_words("a") }
      chmod(conf, 0o604)
      _ = once()
      expect mode(conf) == expected and Services.events.is_empty()
    }
  })
}

test "with an older record of a rollback, a chmod goes back to the accepted mode" {
  with_mode("600", () => {
    write_record(record_of_modes)
    remove_file("app.json")
    chmod(conf, 0o666)
    expect once() == 1 and mode(conf) == "640"
  })
}
