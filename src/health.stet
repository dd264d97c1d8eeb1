// Asks whether a service is healthy after a reload.
import exec
import tasks
import web
import ./commands { Verdict }
import ./config { Health }

const pause = 500ms

// A check may overrun its timeout by 2s. That has to cover the last probe, and stopping both it and
// the one before it, with some left for starting the rollback.
const last_probe_time = 1s
const quick_stop = exec.StopOptions { grace: 100ms, after_kill: 100ms }

// Passes at the first healthy answer, since a service may take a while to come back.
pub fn await(health: Health, reloaded: MonotonicTime, output: Path) -> Verdict {
  claim if result is :passed { last probe returned :passed }
  claim before probe(asked, _, _) { identical(asked, health) }

  // A check only fails after one more probe, once the timeout is over. A service may take half a
  // second to answer that.
  claim if result is not :passed {
    after probe_for_timeout(_, _) returned _ {
      any probe(_, time, _) returned _ { time > 500ms }
    }
  }

  claim probe_for_timeout.calls.size == 1

  // No healthy answer is ignored, or followed by another probe.
  claim if probe returned :passed { result is :passed }
  claim before probe(_, _, _) { not (probe returned :passed) }

  // A service doesn't fail a check whose last probe couldn't start.
  claim if last probe returned :starved(_) { result is :starved(_) }

  // Straight after the reload command, the old settings may still be the ones that answer.
  _ = tasks.sleep(max(reloaded + health.delay.length - now(), 0s))
  earlier = probe_for_timeout(health, output)
  if earlier is :passed { return earlier }

  // The service may have become healthy at the last moment, which only a new probe can show.
  match (earlier, probe(health, last_probe_time, output)) {
    (:failed(answer), :undecided(silence)) => :failed("{answer}; then {silence}")
    (_, :undecided(_)) => earlier
    (_, answer) => answer
  }
}

// Probes until one passes or the timeout ends. Returns the latest answer or shortage, or else why
// the first probe got none, since a later one may have had next to no time.
fn probe_for_timeout(health: Health, output: Path) -> Verdict {
  // It doesn't give up until the clock has moved on by the whole timeout.
  claim if result is not :passed {
    last now returned ended and any now returned began { began + health.timeout.length <= ended }
  }

  deadline = now() + health.timeout.length
  var verdict = probe(health, health.timeout.length, output)
  while verdict is not :passed {
    _ = tasks.sleep((deadline - now()).clamp(0s, pause))
    time_left = deadline - now()
    if time_left <= 0s { break }
    latest = probe(health, time_left, output)
    if latest is not :undecided(_) { verdict = latest }
  }

  verdict
}

// The HTTP client reads the clock too, so the claims name this to mean the check's own readings.
fn now() -> MonotonicTime { Clock.monotonic() }

// It's `:undecided` if there's no answer in time.
fn probe(health: Health, timeout: Duration, output: Path) -> Verdict {
  // A probe passes if its command exits with 0 or its URL answers 2xx, and only then.
  claim (result is :passed) == (commands.has_succeeded() or was_answered_well())

  claim (result is :starved(_))
    == (commands.was_starved() or web.send returned :not_sent(:too_many | :tls_unavailable))

  // It asks what the config names, and waits as long as it was told to.
  claim before commands.ask(words, time, _, _) { health.command == words and time == timeout }
  claim before web.send(url, request) {
    health.url is some(address)
      and identical(url, config.url_of(address))
      and request.timeout == timeout
      and request.max_redirects == 0
  }

  if health.command is some(words) { return commands.ask(words, timeout, output, quick_stop) }
  url = config.url_of(health.url else panic("a health check has a command or a url"))
  result = web.send(url, web.Request { timeout, status_only: true })
  match result {
    :response(response) if response.ok() => :passed
    :response(response) => :failed("it answered with status {response.status}")
    :timed_out | :not_sent(:timed_out) => :undecided(result.describe())
    // TLS is unavailable if its helper couldn't be started, as when there are too few open files.
    :not_sent(:too_many | :tls_unavailable) => :starved(result.describe())
    else => :failed(result.describe())
  }
}

spec fn was_answered_well() -> Bool {
  any web.send(_, _) returned :response(response) { 200 <= response.status <= 299 }
}
