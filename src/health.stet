// Asks whether a service is healthy after a reload.
import tasks
import web
import ./commands { Verdict }
import ./config { Health }

const pause = 500ms

// Passes at the first healthy answer, since a service may take a while to come back.
pub fn await(health: Health, output: Path) -> Verdict {
  claim if result is :passed { last probe returned :passed }

  // Straight after the reload command, the old settings may still be the ones that answer.
  _ = tasks.sleep(health.delay.length)
  deadline = Clock.monotonic() + health.timeout.length
  var time_left = health.timeout.length
  loop {
    verdict = probe(health, time_left, output)
    if verdict is :passed { return verdict }
    _ = tasks.sleep(pause)
    time_left = deadline - Clock.monotonic()

    // A probe with next to no time would only hide the reason for this one's failure.
    if time_left < pause { return verdict }
  }
}

fn probe(health: Health, timeout: Duration, output: Path) -> Verdict {
  if health.command is some(words) { return commands.ask(words, timeout, output) }
  url = config.url_of(health.url else panic("a health check has a command or a url"))
  match web.send(url, web.Request { timeout, status_only: true }) {
    :response(response) if response.ok() => :passed
    :response(response) => :failed("it answered with status {response.status}")
    failure => :failed(failure.describe())
  }
}
