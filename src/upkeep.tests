// Tests of how soon run puts a mode right, on drawn settings, changes and outages.
import sim
import server/scenarios { PeerResponse, Peers, set_peer, start_command, wait, write_file }
import ./world {
  Registry, Services, World, add_registry, chmod, conf, edit_config, installed, mode_bits, set_mode,
  set_words, settle, with_services,
}

with scenarios, Services = World {}, Peers = Registry {}

table Endpoint | response: PeerResponse {
  prompt       | :ok
  slow         | :slow(4s)
  hung         | :stall
  down         | :down
}

// In tenths of a second.
type Tenths = Int where 1 <= it <= 30

// `changes` says whether the source changes in each tenth of a second, over and over.
data Weather { endpoint: Endpoint, changes: List<Bool> where 1 <= it.size <= 40 }

test "whatever its sources do, run puts a mode right within the quiet spell and two polls" (
  poll: Tenths,
  quiet: Tenths,
  weather: Weather,
  chmod_time: Tenths,
) {
  set_time_limit(120s)
  sim.set_max_delay(0ms)
  with_services(["web"], () => {
    add_registry()
    set_words("remote")
    settle()
    set_mode("600")
    write_file("web.tmpl", `{% if registry.word %}r{% endif %}`)  // So there's never a trial.
    edit_config(
      `"sources"`,
      "\"poll\": \"{100ms * poll}\", \"quiet\": \"{100ms * quiet}\", \"sources\"",
    )
    set_peer("registry", weather.endpoint.response)
    _ = start_command("run")
    limit = quiet + 2 * poll
    for tenth in 1..=2 * limit + chmod_time {
      if weather.changes[tenth % weather.changes.size] { Peers.set_word("w{tenth}") }
      wait(100ms)
      if tenth == limit or tenth == 2 * limit + chmod_time { expect mode_bits(conf) == 0o600 }
      if tenth == limit + chmod_time { chmod(conf, 0o644) }
    }

    expect installed("web") == "r"
  })
}
