// Tests of how long a health check gives a service, and of how long it may take.
import sim
import server/scenarios { run_command }
import ./world { Services, World, edit_config, installed, set_words, with_services }

with scenarios, Services = World {}

// Runs a scene in which web is running on the word "a", and the next run will try "b".
fn with_change(delay: Duration, timeout: Duration, scene: fn()) {
  sim.set_max_delay(0ms)
  with_services(["web"], () => {
    expect run_command("once").exit_code == 0
    edit_config(`"timeout": "3s"`, "\"delay\": \"{delay}\", \"timeout\": \"{timeout}\"")
    set_words("b")
    scene()
  })
}

test "a service that's healthy late in its timeout keeps its new files" {
  (delay, timeout, warm_up) = each(
    (1s, 2s, 2300ms),
    (1s, 1s, 1200ms),
    (1s, 1s, 1700ms),
    (100ms, 400ms, 200ms),
    (1s, 10s, 10400ms),
  )
  with_change(delay, timeout, () => {
    Services.warm_up = warm_up
    Services.delays["health web"] = 1ms  // No real probe is instant.
    result = run_command("once")
    expect result.stderr
      == "web: changed: app.web, the service's config\nweb: reloaded, and healthy\n"
    expect result.exit_code == 0 and installed("web") == "b"
    expect run_command("once").stderr == "web: the files are unchanged\n"
  })
}

test "a slow probe that passes within the timeout counts" {
  with_change(100ms, 3s, () => {
    Services.delays["health web"] = 2s
    expect run_command("once").exit_code == 0 and installed("web") == "b"
  })
}
