// Tests of the once command.
import tasks
import server/scenarios {
  PeerResponse, main_host, peer_address, set_peer, wait, remove_file, run_command, write_file,
}
import ./world { Services, World, edit_config, installed, set_words, with_services }

with scenarios, Services = World {}

// Runs a scene in which web is already running on the word "a".
fn with_web(scene: fn()) {
  with_services(["web"], () => {
    expect run_command("once").exit_code == 0
    Services.events.clear()
    scene()
  })
}

test "new files are checked, installed and loaded" {
  with_web(() => {
    set_words("b")
    expect run_command("once").exit_code == 0
    expect Services.events == ["check web b", "reload web b"] and installed("web") == "b"
  })
}

test "the same files cause no reload, even from changed inputs" {
  with_web(() => {
    write_file("web.tmpl", `{% if app.mail %}a{% endif %}`)
    expect run_command("once").exit_code == 0
    expect Services.events.is_empty()
  })
}

test "a file that was edited or removed by hand is put back" {
  with_web(() => {
    if each(true, false) {
      write_file("etc/web/main.conf", "x")
    } else {
      remove_file("etc/web/main.conf")
    }

    expect run_command("once").exit_code == 0
    expect Services.events == ["check web a", "reload web a"] and installed("web") == "a"
  })
}

test "files that the checker refuses aren't installed" {
  with_web(() => {
    set_words("invalid")
    result = run_command("once")
    expect result.exit_code == 1 and result.stderr.contains("check exited with 1: bad word")
    expect Services.events == ["check web invalid"] and installed("web") == "a"
  })
}

test "a checker that hangs refuses the files" {
  with_web(() => {
    set_words("b")
    Services.delays["check web"] = 1h
    expect run_command("once").stderr.contains("check took more than")
    expect installed("web") == "a"
  })
}

test "an unreachable source leaves the files alone" {
  with_web(() => {
    write_file("web.tmpl", `{{ app.web | default("empty") }}`)
    remove_file("app.json")
    expect run_command("once").exit_code == 1
    expect Services.events.is_empty() and installed("web") == "a"
  })
}

test "a service that's slow or refused doesn't hold up another" {
  with_services(["web", "mail"], () => {
    set_words("invalid")
    Services.delays["check web"] = 10s
    expect run_command("once").exit_code == 1
    expect Services.events == ["check mail m", "reload mail m", "check web invalid"]
  })
}

test "a failed reload or health check brings the previous files back" {
  with_web(() => {
    word = each("sick", "unloadable")
    set_words(word)
    expect run_command("once").exit_code == 1
    expect Services.events == ["check web {word}", "reload web {word}", "reload web a"]
    expect installed("web") == "a" and Services.running["web"] == "a"
  })
}

test "a health check that hangs has failed" {
  with_web(() => {
    set_words("b")
    Services.delays["health web"] = 1h
    expect run_command("once").exit_code == 1 and installed("web") == "a"
  })
}

test "a rollback removes files that weren't there before" {
  with_services(["web"], () => {
    set_words("sick")
    expect run_command("once").exit_code == 1 and installed("web") == "(none)"
  })
}

test "if one file can't be written, the others go back and there's no reload" {
  with_web(() => {
    set_words("b")
    Services.delays["check web"] = 2s
    _ = tasks.all(
      () => run_command("once"),
      () => {
        wait(1s)
        main_host().edit_disk(disk => disk.denied = ["etc/web/parts/more.conf"])
      },
    )

    main_host().edit_disk(disk => disk.denied = [])
    expect Services.events == ["check web b"] and installed("web") == "a"
  })
}

fn use_health_url() {
  edit_config(`"command": ["health", "web", "etc/web"]`, "\"url\": \"{peer_address("web")}/up\"")
}

test "a health URL has to answer with success" {
  with_web(() => {
    use_health_url()
    set_peer("web", each<PeerResponse>(:down, :stall, :status(302), :status(503)))
    set_words("b")
    expect run_command("once").exit_code == 1 and installed("web") == "a"
  })
}

test "a service may take a while to become healthy" {
  with_web(() => {
    use_health_url()
    set_peer("web", :down)
    set_words("b")
    (result, _) = tasks.all(
      () => run_command("once"),
      () => {
        wait(2500ms)
        set_peer("web", :ok)
      },
    )

    expect result.exit_code == 0 and installed("web") == "b"
  })
}
