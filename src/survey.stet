// Keeps a service's rendering up to date with the sources that it reads.
import tasks
import ./config { Config, Service }
import ./reader { Lacking, Origin, Reader }
import ./render { BadTemplate, Rendering }
import ./samples { Sample }
import ./sources { Feed }

// A service that's held keeps the files that it has.
pub type Outlook = rendered(Rendering) | held(reason: Text)

// `watched` has the origins that the outlook came from, and no others.
pub type Survey { subject: Subject, pub readonly outlook: Outlook, watched: Map<Origin, Sample> }

type Subject { service: Service, source_names: Set<Text>, feeds: Map<Origin, Feed> }

// Fails with NoAnswer if the task is canceled.
pub fn Survey.new(config: Config, service: Service) -> Survey {
  subject = Subject {
    service,
    source_names: Set.of(config.sources.keys()),
    feeds: sources.feeds(config, service),
  }

  var watched = Map<Origin, Sample>()
  outlook = subject.render(edit watched, MonotonicTime.distant_past())
  Survey { subject, outlook, watched }
}

// Polls the origins whose samples have expired or were begun before `since`, and renders again if
// any is different. Returns whether it did.
pub fn Survey.refresh(edit self, since: MonotonicTime) -> Bool {
  claim if succeeds and not result { identical(@outlook, old @outlook) }

  origins = @watched.keys()
  latest = tasks.map(origins, origin => @subject.sample(origin, since))
  var is_different = false
  for index, sample in take latest {
    edit known = @watched[origins[index]]
    if known.fetched != sample.fetched { is_different = true }
    known = sample
  }

  if is_different { @outlook = @subject.render(edit @watched, since) }
  is_different
}

pub fn Survey.next_poll(self) -> MonotonicTime {
  @watched.map((_, sample) => sample.expires).min() else panic("a template is always watched")
}

pub fn Survey.oldest_reading(self) -> MonotonicTime {
  @watched.map((_, sample) => sample.began).min() else panic("a template is always watched")
}

// Only rendering can tell which sources are needed, so this starts again each time it meets one.
fn Subject.render(self, edit watched: Map<Origin, Sample>, since: MonotonicTime) -> Outlook {
  layout = @service.layout()
  for _, template in layout {
    origin = Origin.template(template)
    if not watched.has(origin) { watched[origin] = @sample(origin, since) }
  }

  loop {
    var reader = Reader.new(Map.of_pairs(watched.map((origin, sample) => (origin, sample.reading))))
    outlook = @rendered(render.render(layout, @source_names, edit reader)) catch e {
      match e {
        BadTemplate(bad) => :held("{bad.template}:{bad.mistake.line}: {bad.mistake.message}")
        Lacking(Lacking { origin }) => match watched.get(origin)?.reading {
          some(:unreachable(reason)) => :held("{origin} is unreachable: {reason}")
          some(:value(_)) => panic("an origin that has a value isn't lacking")
          none => {
            watched[origin] = @sample(origin, since)
            continue
          }
        }
      }
    }

    watched.retain((origin, _) => reader.origins.has(origin))
    return outlook
  }
}

fn Subject.rendered(self, take rendering: Rendering) -> Outlook {
  // Mending a wrong checker or health check has to give rejected files another try.
  rendering.inputs.outlines["the service's config"] = @service.outline()
  :rendered(rendering)
}

fn Subject.sample(self, origin: Origin, since: MonotonicTime) -> Sample {
  sample = samples.get(origin, @feeds[origin], since)

  // A read that was canceled says nothing about its source.
  if tasks.is_canceled() { fail NoAnswer {} }
  sample
}
