// Tests of the once command.
import io
import tasks
import server/scenarios {
  PeerResponse, kill, checkpoint, main_host, power_loss, read_file, set_disk_fault, start_command,
  peer_address, set_peer, wait, remove_file, run_command, write_file,
}
import ./world {
  Services, World, edit_by_hand, edit_config, installed, set_words, use_health_url, with_services,
  with_settled,
}

with scenarios, Services = World {}

test "new files are checked, installed and loaded" {
  with_settled(["web"], () => {
    set_words("b")
    expect run_command("once").exit_code == 0
    expect Services.events == ["check web b", "reload web b"] and installed("web") == "b"
  })
}

test "the same files cause no reload, even from changed inputs" {
  with_settled(["web"], () => {
    write_file("web.tmpl", `{% if app.mail %}a{% endif %}`)
    expect run_command("once").exit_code == 0
    expect Services.events.is_empty()
  })
}

test "a file that was edited or removed by hand is put back" {
  with_settled(["web"], () => {
    if each(true, false) {
      write_file("etc/web/main.conf", "x")
    } else {
      remove_file("etc/web/main.conf")
    }

    expect run_command("once").exit_code == 0
    expect Services.events == ["check web a", "reload web a"] and installed("web") == "a"
  })
}

test "files that the checker refuses aren't installed" {
  with_settled(["web"], () => {
    set_words("invalid")
    result = run_command("once")
    expect result.exit_code == 1 and result.stderr.contains("check exited with 1: bad word")
    expect Services.events == ["check web invalid"] and installed("web") == "a"
  })
}

test "a checker that hangs is stopped, and has neither passed nor rejected the files" {
  with_settled(["web"], () => {
    set_words("b")
    Services.delays["check web"] = 1h
    expect run_command("once").stderr.contains("check didn't answer in 60s")
    expect installed("web") == "a"
    Services.delays.clear()
    expect run_command("once").exit_code == 0 and installed("web") == "b"
  })
}

test "an unreachable source leaves the files alone" {
  with_settled(["web"], () => {
    write_file("web.tmpl", `{{ app.web | default("empty") }}`)
    remove_file("app.json")
    expect run_command("once").exit_code == 1
    expect Services.events.is_empty() and installed("web") == "a"
  })
}

test "a service that's slow or refused doesn't hold up another" {
  with_services(["web", "mail"], () => {
    set_words("invalid")
    Services.delays["check web"] = 10s
    expect run_command("once").exit_code == 1
    expect Services.events == ["check mail m", "reload mail m", "check web invalid"]
  })
}

test "a failed reload or health check brings the previous files back" {
  with_settled(["web"], () => {
    word = each("sick", "unloadable")
    set_words(word)
    expect run_command("once").exit_code == 1
    expect Services.events == ["check web {word}", "reload web {word}", "reload web a"]
    expect installed("web") == "a" and Services.running["web"] == "a"
  })
}

test "the log names the values that changed, and only those" {
  with_settled(["web"], () => {
    set_words("sick", mail: "other", unread: 1)
    expect run_command("once").stderr == """
      web: changed: app.web
      web: the health check failed: health exited with 1: bad word
      web: restored the previous files
      web: rolled back: app.web
      web: reloaded the previous files

      """

    // Changes count from the files that the service has, and not from the rejected ones.
    write_file("web.tmpl", `{{ app.web }}{# new #}`)
    set_words("b")
    expect run_command("once").stderr
      == "web: changed: template web.tmpl, app.web\nweb: reloaded, and healthy\n"
  })
}

test "the log shows a key that came from another value, and not the value under it" {
  with_settled(["web"], () => {
    write_file("web.tmpl", `{{ app.users[app.token] }}`)
    for word in ["b", "c"] {
      write_file("app.json", `{"token": "t0k3n", "users": {"t0k3n": "WORD"}}`.replace("WORD", word))
      log = run_command("once").stderr
      if word == "c" {
        expect log == "web: changed: app.users.t0k3n\nweb: reloaded, and healthy\n"
      }
    }
  })
}

test "every changed value is named, however many there are" {
  with_settled(["web"], () => {
    write_file("web.tmpl", `{{ app | join("") }}`)
    write_file("app.json", "[{List.filled(45, "0").join(",")}]")
    expect run_command("once").exit_code == 0
    write_file("app.json", "[{List.filled(45, "1").join(",")}]")
    log = run_command("once").stderr
    for index in 0..45 { expect log.count("app[{index}]") == 1 }
  })
}

test "a health check that hangs has failed" {
  with_settled(["web"], () => {
    set_words("b")
    Services.delays["health web"] = 1h
    expect run_command("once").exit_code == 1 and installed("web") == "a"
  })
}

test "a rollback removes files that weren't there before" {
  with_services(["web"], () => {
    set_words("sick")
    expect run_command("once").exit_code == 1 and installed("web") == "(none)"
  })
}

test "if one file can't be written, the others go back and there's no reload" {
  with_settled(["web"], () => {
    set_words("b")
    Services.delays["check web"] = 2s
    _ = tasks.all(
      () => run_command("once"),
      () => {
        wait(1s)
        main_host().edit_disk(disk => disk.denied = ["etc/web/parts/more.conf"])
      },
    )

    main_host().edit_disk(disk => disk.denied = [])
    expect Services.events == ["check web b"] and installed("web") == "a"
  })
}

// Runs once on `word`, and puts `edited` in web's files while the checker is running.
fn edit_during_check(word: Str, edited: Str) -> Int {
  set_words(word)
  Services.delays["check web"] = 10s
  process = start_command("once")
  wait(5s)
  edit_by_hand("web", edited)
  process.wait_for_exit(1m) else panic("it ends")
}

test "a rollback brings back the files that were replaced, even if edited during the check" {
  with_settled(["web"], () => {
    expect edit_during_check("sick", "mended") == 1
    expect installed("web") == "mended" and Services.running["web"] == "mended"
  })
}

test "files that are put in place by hand during their check cause no reload" {
  with_settled(["web"], () => {
    expect edit_during_check("b", "b") == 0
    expect Services.events == ["check web b"] and installed("web") == "b"
  })
}

test "services that read the same endpoint share one call" {
  with_services(["web", "mail"], () => {
    edit_config(`"file": "app.json"`, "\"url\": \"{peer_address("registry")}\"")
    for name in ["web", "mail"] { write_file("{name}.tmpl", `{{ app | length }}`) }

    // The call outlasts the poll. Both are long, since a simulation may hold a task for seconds,
    // and one that finds the answer older than the poll is right to ask again.
    edit_config(`"url"`, `"poll": "1m", "timeout": "5m", "url"`)
    set_peer("registry", :slow(2m))
    since = checkpoint()
    expect simulate(only: [], () => run_command("once")).exit_code == 0
    expect since.outgoing_calls("GET").size == 1
    expect installed("web") == "0" and installed("mail") == "0"
  })
}

test "a health URL has to answer with success" {
  with_settled(["web"], () => {
    use_health_url()
    set_peer("web", each<PeerResponse>(:down, :stall, :status(302), :status(503)))
    set_words("b")
    expect run_command("once").exit_code == 1 and installed("web") == "a"
  })
}

test "a service may take a while to become healthy" {
  with_settled(["web"], () => {
    use_health_url()
    set_peer("web", :down)
    set_words("b")
    (result, _) = tasks.all(
      () => run_command("once"),
      () => {
        wait(2500ms)
        set_peer("web", :ok)
      },
    )

    expect result.exit_code == 0 and installed("web") == "b"
  })
}

test "rejected files aren't tried again until a value that they read changes" {
  with_settled(["web"], () => {
    word = each("invalid", "unloadable", "sick")
    set_words(word)
    expect run_command("once").exit_code == 1
    Services.events.clear()
    set_words(word, unread: 1)
    expect run_command("once").exit_code == 1 and Services.events.is_empty()

    set_words("b")
    expect run_command("once").exit_code == 0 and installed("web") == "b"
  })
}

test "rejected files are still rejected after they've been put in place by hand" {
  with_settled(["web"], () => {
    word = each("invalid", "sick")
    set_words(word)
    expect run_command("once").exit_code == 1
    Services.events.clear()
    edit_by_hand("web", word)
    expect run_command("once").stderr == "web: the files are unchanged\n"

    edit_by_hand("web", "a")
    expect run_command("once").exit_code == 1 and Services.events.is_empty()
  })
}

test "a template and the service's config are inputs too" {
  with_settled(["web"], () => {
    set_words("invalid")
    expect run_command("once").exit_code == 1
    if each(true, false) {
      write_file("web.tmpl", `{# again #}{{ app.web }}`)
    } else {
      edit_config(`"3s"`, `"4s"`)
    }

    expect run_command("once").exit_code == 1
    expect Services.events == ["check web invalid", "check web invalid"]
  })
}

test "a checker that can't be started rejects nothing" {
  with_settled(["web"], () => {
    set_words("b")
    Exec.only_scripts = true
    expect run_command("once").exit_code == 1 and installed("web") == "a"
    Exec.only_scripts = false
    expect run_command("once").exit_code == 0 and installed("web") == "b"
  })
}

// Starts a run, and returns while it's waiting to check the health of this word.
fn start_trial(word: Str) -> scenarios.HostProcess {
  set_words(word)
  process = start_command("once")
  wait(500ms)
  expect Services.running["web"] == word
  process
}

test "a trial that's cut off is finished by the next run, with no source and no second reload" {
  with_settled(["web"], () => {
    word = each("b", "sick")
    _ = start_trial(word)
    power_loss()
    remove_file("app.json")
    _ = run_command("once")
    expect installed("web") == if word == "b" { "b" } else { "a" }
    expect Services.running["web"] == installed("web")
    expect Services.events.count(event => event == "reload web {word}") == 1
  })
}

test "a trial whose files were changed meanwhile is rolled back" {
  with_settled(["web"], () => {
    _ = start_trial("b")
    kill()
    write_file("etc/web/main.conf", "a")
    expect run_command("once").exit_code == 1
    expect installed("web") == "a" and Services.running["web"] == "a"
  })
}

test "a rollback's reload is owed until it works" {
  with_settled(["web"], () => {
    process = start_trial("sick")
    Services.delays["reload web"] = 1h
    expect process.wait_for_exit(5m) == 1
    expect installed("web") == "a" and Services.running["web"] == "sick"

    set_words("a")
    expect run_command("once").exit_code == 1
    Services.delays.clear()
    expect run_command("once").exit_code == 0 and Services.running["web"] == "a"
  })
}

test "a record that can't be saved doesn't stop a rollback" {
  with_settled(["web"], () => {
    process = start_trial("sick")
    main_host().edit_disk(disk => disk.denied = ["state/web/record"])
    expect process.wait_for_exit(1m) == 1
    expect installed("web") == "a" and Services.running["web"] == "a"
  })
}

test "a state folder that can't be written to stops neither a health check nor a reload" {
  with_settled(["web"], () => {
    word = each("b", "sick")
    process = start_trial(word)
    main_host().edit_disk(disk => {
      disk.denied = ["state/web/record", "state/web/health.log", "state/web/reload.log"]
    })

    expect process.wait_for_exit(1m) == 1
    expect installed("web") == if word == "b" { "b" } else { "a" }
    expect Services.running["web"] == installed("web")
  })
}

type Damage = refused | made_a_folder | removed_with_its_folder

test "whatever befalls the state folder after a reload, the service's health alone decides" {
  with_settled(["web"], () => {
    word = each("b", "sick")
    Services.warm_up = 2s
    process = start_trial(word)
    wait(each(0s, 800ms))  // That's before the first probe, or after it.
    path: Path = "state/web/{each(io.list_names("state/web"))}"
    match each(Damage.all) {
      :refused => main_host().edit_disk(disk => disk.denied = [path.display()])
      :made_a_folder => {
        io.remove_tree(path)
        io.make_folders(path)
      }
      :removed_with_its_folder => io.remove_tree("state/web")
    }

    expect process.wait_for_exit(1m) is not none
    main_host().edit_disk(disk => disk.denied = [])
    expect installed("web") == if word == "b" { "b" } else { "a" }
    expect Services.running["web"] == installed("web")
  })
}

// Lets the record be saved once, before the install, and then refuses it while the program runs.
fn lose_record_during_install(word: Str) {
  set_words(word)
  set_disk_fault(:slow(100ms))
  process = start_command("once")
  while read_file("etc/web/main.conf") != word { wait(10ms) }
  main_host().edit_disk(disk => disk.denied = ["state/web/record"])
  expect process.wait_for_exit(1m) == 1
  main_host().edit_disk(disk => disk.denied = [])
}

test "files are loaded just once, even if the record stops being saved as they're installed" {
  with_settled(["web"], () => {
    word = each("b", "sick")
    lose_record_during_install(word)
    expect Services.events == ["check web {word}"] and installed("web") == "a"
    _ = run_command("once")
    expect Services.events.count(event => event == "reload web {word}") == 1
    expect installed("web") == if word == "b" { "b" } else { "a" }
    expect Services.running["web"] == installed("web")
  })
}

test "it won't start beside another run, on a damaged record, or with a trial in another folder" {
  with_settled(["web"], () => {
    _ = start_trial("b")
    expect run_command("once").stderr.contains("another confrender")
    kill()
    if each(true, false) {
      write_file("state/web/record", "")
    } else {
      edit_config(`"folder": "etc/web"`, `"folder": "etc/other"`)
    }

    expect run_command("once").exit_code == 2
  })
}

test "it won't start if a file would overwrite an input, the state or another service's file" {
  with_services(["web", "mail"], () => {
    for input in ["app.json", "mail.tmpl"] {
      write_file("in/{input}", "[]")
      edit_config(input, "in/{input}")
    }

    (folder, file) = each(
      ("in", "app.json"),
      ("in", "mail.tmpl"),
      ("state", "web/record"),
      ("./etc", "mail/main.conf"),
    )
    edit_config(`"folder": "etc/web"`, "\"folder\": \"{folder}\"")
    edit_config(`"main.conf": "web.tmpl"`, "\"{file}\": \"web.tmpl\"")
    result = run_command("once")
    expect result.exit_code == 2 and result.stderr.contains(file) and Services.events.is_empty()
  })
}

test "it won't start if a service's folder holds the config" {
  with_settled(["web"], () => {
    edit_config(`"folder": "etc/web"`, `"folder": "."`)
    expect run_command("once").exit_code == 2
  })
}

test "whatever fails, the next run leaves the service on a whole set of healthy files" {
  set_time_limit(120s)
  with_settled(["web"], () => {
    word = each("b", "invalid", "unloadable", "sick")
    set_words(word)
    faulty = simulate(() => run_command("once"))
    _ = run_command("once")

    // Even good files are rolled back if a fault hit their reload, or every probe of their health,
    // unless it was a lack of resources that kept those from starting.
    excuses: [Str] = [
      "the reload failed: reload ",
      "the health check failed: health was killed",
      "the health check failed: health couldn't be started",
      "the health check failed: health didn't answer",
    ]
    shortages: [Str] = ["too many files are open", "it's busy", "the system reported an error"]
    is_excused = faulty.stderr.lines().any(line => {
      excuses.any(excuse => line.contains(excuse))
        and not shortages.any(cause => line.contains("couldn't be started: {cause}"))
    })

    is_kept = word == "b" and not is_excused
    expect installed("web") == if is_kept { "b" } else { "a" }
    expect Services.running["web"] == installed("web")

    // It's settled now, for good.
    Services.events.clear()
    power_loss()
    expect run_command("once").exit_code == if is_kept { 0 } else { 1 }
    expect Services.events.is_empty()
  })
}
