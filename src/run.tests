// Tests of the run command. Sources are polled every second, and the quiet spell is two.
import file_details
import io
import server/scenarios {
  HostProcess, PeerResponse, Peers, becomes_true, checkpoint, consistently, set_peer, start_command,
  wait, write_file,
}
import ./world {
  Registry, Services, World, add_registry, edit_config, installed, set_words, with_services,
}

with scenarios, Services = World {}, Peers = Registry {}

// Starts the program, and returns when web is running on this word.
fn start_on(word: Str) -> HostProcess {
  process = start_command("run")
  wait(5s)
  expect Services.running.get("web") == word
  Services.events.clear()
  process
}

fn stays_idle(time: Duration) -> Bool { consistently(time, () => Services.events.is_empty()) }

fn comes_to_run_on(word: Str) -> Bool { becomes_true(5s, () => Services.running["web"] == word) }

test "a change reaches only the service that reads it, after a quiet spell" {
  with_services(["web", "mail"], () => {
    _ = start_on("a")
    set_words("b")
    expect stays_idle(2s) and comes_to_run_on("b")
    wait(10s)
    expect Services.events == ["check web b", "reload web b"]
  })
}

test "a burst of changes causes one reload, or none if it ends where it began" {
  with_services(["web"], () => {
    _ = start_on("a")
    for index in 0..10 {
      set_words("x{index}")
      expect stays_idle(1100ms)
    }

    last = each("a", "b")
    set_words(last)
    wait(10s)
    expect Services.events.join(", ") == if last == "a" { "" } else { "check web b, reload web b" }
  })
}

test "a value that isn't read neither causes a reload nor puts one off" {
  with_services(["web"], () => {
    _ = start_on("a")
    for count in 0..20 {
      set_words("b", unread: count)
      wait(500ms)
      if count == 7 { expect Services.running["web"] == "b" }
    }

    expect Services.events == ["check web b", "reload web b"]
  })
}

test "a template that's caught half written isn't used, even if polls are rare" {
  with_services(["web"], () => {
    edit_config(`"sources"`, `"poll": "1m", "sources"`)
    _ = start_on("a")
    write_file("web.tmpl", "")
    wait(58s)  // It has just been polled.
    write_file("web.tmpl", `{{ app.web }}2`)
    wait(10s)
    expect Services.events == ["check web a2", "reload web a2"]
  })
}

test "a source is watched only while a template reads it" {
  with_services(["web"], () => {
    add_registry()
    var since = checkpoint()
    _ = start_on("a")
    expect since.outgoing_calls("GET").is_empty()

    set_words("remote")
    expect comes_to_run_on("r")
    Peers.set_word("s")
    expect comes_to_run_on("s")

    set_words("a")
    expect comes_to_run_on("a")
    since = checkpoint()
    Peers.set_word("t")
    wait(10s)
    expect since.outgoing_calls("GET").is_empty()

    // What it held when it was last watched isn't used.
    Services.events.clear()
    set_words("remote")
    expect comes_to_run_on("t") and Services.events == ["check web t", "reload web t"]
  })
}

test "an outage holds only the service that reads the source, and is logged once" {
  with_services(["web", "mail"], () => {
    add_registry()
    set_words("remote")
    process = start_on("r")
    set_peer("registry", each<PeerResponse>(:down, :stall, :status(500), :status(404)))
    expect stays_idle(30s)
    set_words("remote", mail: "n")
    wait(5s)
    expect Services.events == ["check mail n", "reload mail n"] and installed("web") == "r"
    expect process.stderr().count("web: source registry is unreachable") == 1

    set_peer("registry", :ok)
    Services.events.clear()
    expect stays_idle(30s)
    Peers.set_word("s")
    expect comes_to_run_on("s")
  })
}

test "neither time, an outage nor an unread value gives rejected files another try" {
  with_services(["web"], () => {
    _ = start_on("a")
    word = each("invalid", "sick")
    set_words(word)
    wait(10s)
    expect Services.events[0] == "check web {word}" and Services.running["web"] == "a"
    Services.events.clear()
    write_file("app.json", "")
    expect stays_idle(10s)
    set_words(word, unread: 1)
    expect stays_idle(2m)
    set_words("b")
    expect comes_to_run_on("b")
  })
}

test "a service that reads too much keeps its files, and recovers when its source is mended" {
  with_services(["web", "mail"], () => {
    write_file("web.tmpl", `{% if app.big | default(0) | json %}{{ app.web }}{% endif %}`)
    process = start_on("a")
    big = "\{\"{"k".repeat(40_000)}\": [{List.filled(20_000, "1").join(",")}]\}"
    write_file("app.json", "\{\"web\": \"b\", \"mail\": \"n\", \"big\": {big}\}")
    wait(10s)
    expect Services.events == ["check mail n", "reload mail n"] and installed("web") == "a"
    expect process.stderr().count("256 MiB") == 1

    set_words("b")
    expect comes_to_run_on("b")
  })
}

test "a change that comes during a trial waits for it" {
  with_services(["web"], () => {
    _ = start_on("a")
    set_words("sick")
    expect comes_to_run_on("sick")
    set_words("b")
    wait(15s)
    expect Services.events
      == ["check web sick", "reload web sick", "reload web a", "check web b", "reload web b"]
  })
}

test "trouble that's no fault of the files is tried again" {
  with_services(["web"], () => {
    _ = start_on("a")
    Exec.only_scripts = true
    set_words("b")
    wait(10s)
    Exec.only_scripts = false
    expect stays_idle(15s) and becomes_true(10s, () => Services.running["web"] == "b")
  })
}

test "a state folder that's removed is made again as a private one, since it holds the values" {
  with_services(["web"], () => {
    _ = start_on("a")
    io.remove_tree("state")
    set_words("b")
    expect comes_to_run_on("b")
    folder = file_details.metadata("state/web", follow: true) else panic("it's made again")
    expect (folder.mode & 0o077) == 0
  })
}

test "a signal ends it, once a trial that's under way has been settled" {
  with_services(["web"], () => {
    process = start_on("a")
    if each(true, false) {
      set_words("sick")
      expect comes_to_run_on("sick")
    }

    process.signal(:term)
    expect process.wait_for_exit(5s) == 143
    expect installed("web") == "a" and Services.running["web"] == "a"
  })
}

test "whatever fails while two services change at once, both end up on the latest words" {
  set_time_limit(120s)
  with_services(["web", "mail"], () => {
    add_registry()
    edit_config(`"sources"`, `"retry": "5s", "sources"`)
    process = start_on("a")
    simulate(() => {
      set_words("remote", mail: "sick")
      wait(8s)
    })

    var is_first_run = process.exit_code() is none
    if not is_first_run { _ = start_command("run") }
    Peers.set_word("s")
    set_words("remote", mail: "n")
    expect becomes_true(5m, () => {
      // After a SIGTERM it settles its trials, so it may end well after the faults have.
      if is_first_run and process.exit_code() == 143 {
        is_first_run = false
        _ = start_command("run")
      }

      Services.running["web"] == "s" and Services.running["mail"] == "n"
    })

    wait(5s)
    expect installed("web") == "s" and installed("mail") == "n"
    expect not Services.approved.has("web empty")
  })
}
