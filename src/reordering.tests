// Tests that reordering a list that's read through `by` does nothing, in the whole program.
import server/scenarios { becomes_true, power_loss, run_command, start_command, wait, write_file }
import ./world { Services, World, installed, settle, with_services }

with scenarios, Services = World {}

// web's word is that of each host that's up, in order of their names.
const template = `{{ app.hosts | by(it.name) | where(it.up) | pick(it.word) | join("") }}`

data Host { name: Text, word: Text, up: Bool = true }

// The registry's answer begins with the host at `turn`.
fn set_hosts(hosts: [Host], turn: Int = 0) {
  items = List.filled_by(hosts.size, at => {
    host = hosts[(at + turn) % hosts.size]
    "\{\"name\": \"{host.name}\", \"word\": \"{host.word}\", \"up\": {host.up}\}"
  })

  write_file("app.json", "\{\"hosts\": [{items.join(",")}]\}")
}

// gamma is down.
fn pool(alpha: Str, beta: Str, gamma: Str = "") -> List<Host> {
  [
    Host { name: "beta", word: beta },
    Host { name: "gamma", word: gamma, up: false },
    Host { name: "alpha", word: alpha },
  ]
}

fn with_pool(scene: fn()) {
  with_services(["web"], () => {
    write_file("web.tmpl", template)
    set_hosts(pool("a", "b"))
    settle()
    expect installed("web") == "ab"
    scene()
  })
}

test "a list that keeps turning causes no reload, and a new host still arrives" {
  with_pool(() => {
    process = start_command("run")
    for turn in 0..20 {
      set_hosts(pool("a", "b", gamma: "{turn}"), turn)
      wait(1s)
    }

    expect Services.events.is_empty()
    for turn in 0..20 {
      set_hosts(pool("a", "b") + [Host { name: "delta", word: "d" }], turn)
      wait(1s)
      if turn == 3 { expect Services.running["web"] == "abd" }
    }

    expect Services.events == ["check web abd", "reload web abd"]
    expect process.stderr().contains("web: changed: app.hosts\n")
  })
}

test "a reordering gives rejected files no new try, even after a restart" {
  with_pool(() => {
    beta = each("invalid", "sick")
    set_hosts(pool("", beta), turn: 1)
    result = run_command("once")
    expect result.exit_code == 1
    expect result.stderr.contains(
      `changed: app.hosts[name="alpha"].word, app.hosts[name="beta"].word` + "\n"
    )

    Services.events.clear()
    power_loss()
    set_hosts(pool("", beta, gamma: "x"), turn: 2)
    expect run_command("once").stderr.contains("no input has changed since")
    _ = start_command("run")
    for turn in 0..6 {
      set_hosts(pool("", beta), turn)
      wait(5s)
    }

    expect Services.events.is_empty() and installed("web") == "ab"
    set_hosts(pool("a", "c"))
    expect becomes_true(5s, () => Services.running["web"] == "ac")
  })
}

test "two hosts with one identity hold the service, which is logged once however they turn" {
  with_pool(() => {
    process = start_command("run")
    for turn in 0..8 {
      set_hosts(pool("a", "b") + [Host { name: "beta", word: "c" }], turn)
      wait(2s)
    }

    expect Services.events.is_empty() and process.stderr().count("two items of app.hosts") == 1
  })
}
