// Tests that no edit to the config abandons a change that's unfinished.
import io
import server/scenarios {
  kill, read_file, remove_file, run_command, start_command, wait, write_file,
}
import ./world {
  Services, World, edit_config, expect_refusal, installed, link, set_words, with_settled,
}

with scenarios, Services = World {}

fn kill_after(time: Duration, word: Str) {
  set_words(word)
  _ = start_command("once")
  wait(time)
  kill()
}

fn rename(from: Str, to: Str) { edit_config("\"{from}\": \{", "\"{to}\": \{") }

// Mail has a change waiting, which mustn't begin either.
fn expect_web_is_missed() {
  set_words("a", mail: "n")
  expect_refusal(["service web", "back in the config", "delete state/web"])
  expect installed("mail") == "m"
}

test "a service can't be renamed until the health check that a kill cut off is settled" {
  with_settled(["web", "mail"], () => {
    kill_after(2s, "sick")
    rename("web", "site")
    expect_web_is_missed()
    expect installed("web") == "sick"

    rename("site", "web")
    expect run_command("once").exit_code == 0 and Services.running["web"] == "a"
    rename("web", "site")
    result = run_command("once")
    expect result.exit_code == 0 and result.stderr.contains("site: the files are unchanged")
  })
}

test "a service can't be renamed while a rollback's reload is owed" {
  with_settled(["web", "mail"], () => {
    set_words("sick")
    process = start_command("once")
    wait(500ms)
    Services.delays["reload web"] = 1h
    expect process.wait_for_exit(5m) == 1
    Services.delays.clear()
    rename("web", "site")
    expect_web_is_missed()

    rename("site", "web")
    expect run_command("once").exit_code == 0 and Services.running["web"] == "a"
    rename("web", "site")
    expect run_command("once").exit_code == 0
  })
}

// What web is doing at this time, if its word is "sick", and its check and reloads take a second.
table Stage | time: Duration | is_unfinished: Bool {
  checking  | 500ms          | false
  reloading | 1500ms         | true
  probing   | 4s             | true
  owing     | 6500ms         | true
  settled   | 10s            | false
}

type Edit = rename | drop | swap_names | move | change_timeout | rename_other

fn Edit.make(self) {
  match self {
    :rename => rename("web", "site")
    :drop => {
      config = read_file("confrender.json") else panic("there's a config")
      (start, some(services)) = config.cut_text(`"web": {`) else panic("web comes first")
      rest = services.cut_text(`"mail": {`).1 else panic("mail comes next")
      write_file("confrender.json", start + `"mail": {` + rest)
    }
    :swap_names => for (from, to) in [("web", "x"), ("mail", "web"), ("x", "mail")] {
      rename(from, to)
    }
    :move => edit_config(`"folder": "etc/web"`, `"folder": "etc/new"`)
    :change_timeout => edit_config(`"3s"`, `"4s"`)
    :rename_other => rename("mail", "post")
  }
}

test "wherever a kill comes, an edited config is either refused or sees the change through" {
  (stage, change) = (each(Stage.all), each(Edit.all))
  with_settled(["web", "mail"], () => {
    for command in ["check web", "reload web"] { Services.delays[command] = 1s }
    kill_after(stage.time, "sick")
    config = read_file("confrender.json") else panic("there's a config")
    change.make()
    remove_file("app.json")  // So no new change can put web right by chance.
    Services.events.clear()
    is_refused = run_command("once").exit_code == 2
    expect is_refused == match change {
      :rename | :drop | :swap_names => stage.is_unfinished
      :move => stage is :reloading | :probing
      :change_timeout | :rename_other => false
    }

    if is_refused {
      expect Services.events.is_empty()
      write_file("confrender.json", config)
      expect run_command("once").exit_code == 1
    }

    expect installed("web") == "a" and Services.running["web"] == "a"
  })
}

test "a former service's record that can't be read is refused, until its folder is deleted" {
  with_settled(["web", "mail"], () => {
    Edit.drop.make()
    remove_file("state/web/record")
    write_file(each("state/web/record", "state/web/record/x"), each("", "junk"))
    expect_web_is_missed()
    expect run_command("preview mail").stdout == "==> main.conf <==\nn==> parts/more.conf <==\nn"
    io.remove_tree("state/web")
    expect run_command("once").exit_code == 0 and installed("mail") == "n"
  })
}

test "anything else in the state folder is ignored" {
  with_settled(["web", "mail"], () => {
    kill_after(2s, "sick")
    io.make_folders("state/empty")
    io.make_folders("state/web.bak")
    io.copy_file("state/web/record", "state/web.bak/record")
    for path in ["state/file", "state/record", "state/notes/x", "out/record"] {
      write_file(path, "junk")
    }

    for name, target in ["web", "../out", "nowhere", "link3", "file"] {
      link("state/link{name}", target)
    }

    write_file("state/data/record", `{"web": "a", "mail": "m"}`)
    edit_config("app.json", "state/data/record")
    expect run_command("once").exit_code == 0 and Services.running["web"] == "a"
  })
}

test "a service's part of the state folder counts even if it's a link" {
  with_settled(["web", "mail"], () => {
    io.make_folders("state/all")
    io.rename("state/web", "state/all/web")
    link("state/web", "all/web")
    kill_after(2s, "sick")
    rename("web", "site")
    expect_web_is_missed()
  })
}

test "a failing disk hides no former service" {
  with_settled(["web", "mail"], () => {
    kill_after(2s, "sick")
    rename("web", "site")
    set_words("b")
    Services.events.clear()
    result = simulate(() => run_command("once"))
    expect result.exit_code != 0 and Services.events.is_empty()
  })
}
