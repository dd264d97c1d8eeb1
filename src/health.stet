// Asks whether a service is healthy after a reload.
import exec
import tasks
import web
import ./commands { Verdict }
import ./config { Health }

const pause = 500ms

// A check may overrun its timeout by 2s. That has to cover the last probe, and stopping both it and
// the one before it, with some left for starting the rollback.
const last_probe_time = 1s
const quick_stop = exec.StopOptions { grace: 100ms, after_kill: 100ms }

// Passes at the first healthy answer, since a service may take a while to come back.
pub fn await(health: Health, reloaded: MonotonicTime, output: Path) -> Verdict {
  claim if result is :passed { last probe returned :passed }

  // No healthy answer is ignored, or followed by another probe.
  claim if probe returned :passed { result is :passed }
  claim before probe(_, _, _) { not (probe returned :passed) }

  // Straight after the reload command, the old settings may still be the ones that answer.
  _ = tasks.sleep(max(reloaded + health.delay.length - Clock.monotonic(), 0s))
  earlier = probe_for_timeout(health, output)
  if earlier is :passed { return earlier }

  // The service may have become healthy at the last moment, which only a new probe can show.
  match (earlier, probe(health, last_probe_time, output)) {
    (:failed(answer), :undecided(silence)) => :failed("{answer}; then {silence}")
    (_, :undecided(_)) => earlier
    (_, answer) => answer
  }
}

// Probes until one passes or the timeout ends. Returns the latest answer, or else why the first
// probe got none, since a later one may have had next to no time.
fn probe_for_timeout(health: Health, output: Path) -> Verdict {
  deadline = Clock.monotonic() + health.timeout.length
  var verdict = probe(health, health.timeout.length, output)
  while verdict is not :passed {
    _ = tasks.sleep((deadline - Clock.monotonic()).clamp(0s, pause))
    time_left = deadline - Clock.monotonic()
    if time_left <= 0s { break }
    latest = probe(health, time_left, output)
    if latest is not :undecided(_) { verdict = latest }
  }

  verdict
}

// It's `:undecided` if there's no answer in time.
fn probe(health: Health, timeout: Duration, output: Path) -> Verdict {
  if health.command is some(words) { return commands.ask(words, timeout, output, quick_stop) }
  url = config.url_of(health.url else panic("a health check has a command or a url"))
  result = web.send(url, web.Request { timeout, status_only: true })
  match result {
    :response(response) if response.ok() => :passed
    :response(response) => :failed("it answered with status {response.status}")
    :timed_out | :not_sent(:timed_out) => :undecided(result.describe())
    else => :failed(result.describe())
  }
}
