// Tests that no edit to the config abandons a change that's unfinished.
import server/scenarios { kill, run_command, start_command, wait }
import ./world { Services, World, edit_config, installed, set_words, with_services }

with scenarios, Services = World {}

// Runs a scene in which web and mail are already running on the words "a" and "m".
fn with_both(scene: fn()) {
  with_services(["web", "mail"], () => {
    expect run_command("once").exit_code == 0
    scene()
  })
}

fn kill_after(time: Duration, word: Str) {
  set_words(word)
  _ = start_command("once")
  wait(time)
  kill()
}

fn rename(from: Str, to: Str) { edit_config("\"{from}\": \{", "\"{to}\": \{") }

// Mail has a change waiting, which mustn't begin either.
fn expect_refusal(command: Str) {
  set_words("a", mail: "n")
  Services.events.clear()
  result = run_command(command)
  expect result.exit_code == 2 and Services.events.is_empty() and installed("mail") == "m"
  for part in ["service web", "back in the config", "delete state/web"] {
    expect result.stderr.contains(part)
  }
}

test "a service can't be renamed until the health check that a kill cut off is settled" {
  with_both(() => {
    kill_after(2s, "sick")
    rename("web", "site")
    expect_refusal(each("once", "run"))
    expect installed("web") == "sick"

    rename("site", "web")
    expect run_command("once").exit_code == 0 and Services.running["web"] == "a"
    rename("web", "site")
    result = run_command("once")
    expect result.exit_code == 0 and result.stderr.contains("site: the files are unchanged")
  })
}

test "a service can't be renamed while a rollback's reload is owed" {
  with_both(() => {
    set_words("sick")
    process = start_command("once")
    wait(500ms)
    Services.delays["reload web"] = 1h
    expect process.wait_for_exit(5m) == 1
    Services.delays.clear()
    rename("web", "site")
    expect_refusal(each("once", "run"))

    rename("site", "web")
    expect run_command("once").exit_code == 0 and Services.running["web"] == "a"
    rename("web", "site")
    expect run_command("once").exit_code == 0
  })
}
