// Tests of how long a health check gives a service, and of how long it may take.
import sim
import server/scenarios {
  FakeResponse, PeerRequest, Peers, becomes_true, read_file, run_command, set_disk_fault,
  start_command, wait,
}
import ./world { Services, World, edit_config, installed, set_words, use_health_url, with_settled }

shared type HealthEndpoint {}

HealthEndpoint is Peers {
  fn respond(self, request: PeerRequest) -> FakeResponse {
    answer = Services.probe(request.peer)
    FakeResponse { status: if answer.is_healthy { 200 } else { 503 }, delay_ms: answer.delay.ms() }
  }
}

with scenarios, Services = World {}, Peers = HealthEndpoint {}

// Each kind of probe, and what the log says of its answer. A stubborn command ignores SIGTERM.
table Probe        | unhealthy: Str {
  command          | "health exited with 1: bad word"
  stubborn_command | "stubborn-health exited with 1: bad word"
  url              | "it answered with status 503"
}

// Runs a scene for each kind of probe. In it web is running on "a", and the next run will try "b".
fn with_each_probe(delay: Duration, timeout: Duration, scene: fn(Probe)) {
  sim.set_max_delay(0ms)
  probe = each(Probe.all)
  with_settled(["web"], () => {
    edit_config(`"timeout": "3s"`, "\"delay\": \"{delay}\", \"timeout\": \"{timeout}\"")
    match probe {
      :command => {}
      :stubborn_command => edit_config(`["health",`, `["stubborn-health",`)
      :url => use_health_url()
    }

    set_words("b")
    scene(probe)
  })
}

// `limit` counts from the reload.
fn expect_kept(limit: Duration) {
  result = run_command("once")
  expect result.stderr
    == "web: changed: app.web, the service's config\nweb: reloaded, and healthy\n"
  expect result.exit_code == 0 and installed("web") == "b"
  expect Clock.monotonic() - Services.reloaded["web"] <= limit
}

// Returns the reason that the log gives. `limit` is for the whole run, which is a little stricter
// than counting from the reload to the start of the rollback.
fn expect_rollback(limit: Duration) -> Text {
  began = Clock.monotonic()
  result = run_command("once")
  expect result.exit_code == 1 and installed("web") == "a" and Services.running["web"] == "a"
  expect Clock.monotonic() - began <= limit
  [reason] = result.stderr.lines()
      .filter_map(line => line.strip_prefix("web: the health check failed: "))
    else panic("the log has one reason")
  reason
}

const overrun = 2s

test "a service that's healthy late in its timeout keeps its new files" {
  (delay, timeout, warm_up) = each(
    (1s, 2s, 2300ms),
    (1s, 1s, 1200ms),
    (1s, 1s, 1700ms),
    (100ms, 400ms, 200ms),
    (1s, 10s, 10400ms),
  )
  with_each_probe(delay, timeout, _ => {
    Services.warm_up = warm_up
    Services.delays["health web"] = 1ms  // No real probe is instant.
    expect_kept(delay + timeout + overrun)
    expect run_command("once").stderr == "web: the files are unchanged\n"
  })
}

test "a slow probe that passes within the timeout counts" {
  with_each_probe(100ms, 3s, _ => {
    Services.delays["health web"] = each(2s, 2990ms)
    expect_kept(3100ms)
  })
}

test "the first probe that passes ends the check" {
  with_each_probe(1s, 1m, _ => {
    Services.warm_up = 1200ms
    expect_kept(2s)
  })
}

test "no probe counts until the delay is over, since the old settings may be answering" {
  with_each_probe(5s, 1s, _ => {
    expect_kept(5100ms)
    expect Clock.monotonic() - Services.reloaded["web"] >= 5s
  })
}

// These are in milliseconds.
type Span = Int where 1 <= it <= 4000
type Prompt = Int where 0 <= it <= 500

test "a service that's healthy by the end of the timeout, and answers promptly, keeps its files" (
  delay: Span,
  timeout: Span,
  to_spare: Prompt,
  first: List<Prompt>,
  later: Prompt,
) {
  with_each_probe(Duration.from_ms(delay), Duration.from_ms(timeout), _ => {
    Services.warm_up = Duration.from_ms(delay + timeout - to_spare)
    Services.probe_delays = first.map(ms => Duration.from_ms(ms))
    Services.delays["health web"] = Duration.from_ms(later)
    expect_kept(Duration.from_ms(delay + timeout) + overrun)
  })
}

test "whenever the probes begin to hang, the previous files are back in time" (
  delay: Span,
  timeout: Span,
  first: List<Span>,
) {
  with_each_probe(Duration.from_ms(delay), Duration.from_ms(timeout), _ => {
    set_words("sick")
    Services.probe_delays = first.map(ms => Duration.from_ms(ms))
    Services.delays["health web"] = 1h
    _ = expect_rollback(Duration.from_ms(delay + timeout) + overrun)
  })
}

test "a service that keeps answering promptly that it's unhealthy has just that logged" (
  timeout: Span,
  answer_time: Prompt,
) {
  with_each_probe(100ms, Duration.from_ms(timeout), probe => {
    set_words("sick")
    Services.delays["health web"] = Duration.from_ms(answer_time)
    expect expect_rollback(Duration.from_ms(100 + timeout) + overrun) == probe.unhealthy
  })
}

test "an unhealthy answer is the reason, however slow the service is to give it" (
  answer_time: Span,
  to_spare: Span,
) {
  timeout = 10ms + Duration.from_ms(answer_time + to_spare)  // It takes a moment to connect.
  with_each_probe(100ms, timeout, probe => {
    set_words("sick")
    Services.delays["health web"] = Duration.from_ms(answer_time)
    expect expect_rollback(100ms + timeout + overrun).starts_with(probe.unhealthy)
  })
}

// In these two, the second probe begins about 10 ms before the timeout ends.
test "a late answer from just before the end of the timeout isn't the last word" {
  with_each_probe(1s, 1010ms, _ => {
    Services.warm_up = 2010ms
    Services.delays["health web"] = 500ms
    expect_kept(2010ms + overrun)
  })
}

test "probes that hang from just before the end of the timeout don't overrun it by much" {
  with_each_probe(1s, 1010ms, _ => {
    set_words("sick")
    Services.probe_delays = [500ms]
    Services.delays["health web"] = 1h
    _ = expect_rollback(2010ms + overrun)
  })
}

test "a probe that hung before the service was healthy doesn't use up its last chance" {
  with_each_probe(1s, 2s, _ => {
    Services.warm_up = 3s
    Services.probe_delays = [1h]
    Services.delays["health web"] = 500ms
    expect_kept(3s + overrun)
  })
}

test "the log says that a service stopped answering, or never did" {
  with_each_probe(1s, 3s, probe => {
    set_words("sick")
    Services.delays["health web"] = 1h
    if each(true, false) {
      Services.probe_delays = [0s]
      expect expect_rollback(4s + overrun) == "{probe.unhealthy}; then {silence(probe, 1s)}"
    } else {
      expect expect_rollback(4s + overrun) == silence(probe, 3s)
    }
  })
}

table silence(probe: Probe, waited: Duration) -> Text {
  :command          | _ => "health didn't answer in {waited}"
  :stubborn_command | _ => "stubborn-health didn't answer in {waited}"
  :url              | _ => "no response in time"
}

// A slow disk stands in for a large record. At this speed there's time to write one file, but not
// to wait for the record as well.
test "saving the record doesn't make a rollback late" {
  with_each_probe(1s, 1s, _ => {
    set_words("sick")
    Services.delays["health web"] = 1h
    set_disk_fault(:slow(300ms))
    process = start_command("once")
    expect becomes_true(1m, () => Services.running["web"] == "sick")
    limit = Services.reloaded["web"] + 2s + overrun
    wait(limit - Clock.monotonic())
    expect read_file("etc/web/main.conf") == "a"
    expect process.wait_for_exit(1m) == 1
  })
}
