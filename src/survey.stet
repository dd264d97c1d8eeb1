// Keeps a service's rendering up to date with the sources that it reads.
import tasks
import ./background
import ./config { Config, Service }
import ./inputs { config_name }
import ./reader { Lacking, Origin, Reader }
import ./render { BadTemplate, Rendering }
import ./samples { Sample }
import ./sources { Feed }

// A service that's held keeps the files that it has.
pub type Outlook = rendered(Rendering) | held(reason: Text)

// `watched` has the origins that the outlook came from, and no others.
pub type Survey { subject: Subject, pub readonly outlook: Outlook, watched: Map<Origin, Sample> }
  claim are_in_place(@watched)
  // There are no files while anything that they'd be made from can't be fetched.
  claim if @outlook is :rendered(_) { are_reachable(@watched) }

type Subject { service: Service, source_names: Set<Text>, feeds: Map<Origin, Feed> }

// Fails with NoAnswer if the task is canceled.
pub fn Survey.new(config: Config, service: Service) -> Survey {
  claim if succeeds {
    are_fresh(result.watched, MonotonicTime.distant_past())
      and is_made_from(result.outlook, result.watched, service)
  }

  claim if succeeds {
    identical(result.subject.service, service)
      and identical(result.subject.feeds, sources.feeds(config, service))
  }

  subject = Subject {
    service,
    source_names: Set.of(config.sources.keys()),
    feeds: sources.feeds(config, service),
  }

  var watched = Map<Origin, Sample>()
  outlook = subject.render(edit watched, MonotonicTime.distant_past())
  Survey { subject, outlook, watched }
}

// Polls the origins whose samples have expired or were begun before `since`, and renders again if
// any is different. Returns whether it did.
pub fn Survey.refresh(edit self, since: MonotonicTime) -> Bool {
  claim identical(@subject, old @subject)

  // No sample is kept from before, so a source's last answer can't stand in for a new one.
  claim if succeeds { are_fresh(@watched, since) }

  // The outlook is made again from those, unless each has the same reading as before.
  claim if succeeds and result { is_made_from(@outlook, @watched, @subject.service) }
  claim if succeeds and not result {
    identical(@outlook, old @outlook) and every origin, earlier in old @watched {
      @watched.get(origin) is some(sample) and identical(sample.reading, earlier.reading)
    }
  }

  var latest = @subject.sample_all(@watched.keys(), since)
  is_different = not are_alike(@watched, latest)
  if is_different { @outlook = @subject.render(edit latest, since) }
  @watched = latest
  is_different
}

fn are_alike(earlier: Map<Origin, Sample>, later: Map<Origin, Sample>) -> Bool {
  earlier.all((origin, sample) => later.get(origin)?.fetched == sample.fetched)
}

pub fn Survey.next_poll(self) -> MonotonicTime {
  @watched.map((_, sample) => sample.expires).min() else panic("a template is always watched")
}

pub fn Survey.oldest_reading(self) -> MonotonicTime {
  claim every _, sample in @watched { result <= sample.began }

  @watched.map((_, sample) => sample.began).min() else panic("a template is always watched")
}

// Only rendering can tell which sources are needed, so this starts again each time it meets one.
fn Subject.render(self, edit watched: Map<Origin, Sample>, since: MonotonicTime) -> Outlook {
  proved require are_in_place(watched)
  claim are_in_place(watched)
  claim if succeeds { is_made_from(result, watched, @service) }
  claim if succeeds and result is :rendered(_) { are_reachable(watched) }
  claim if succeeds { are_kept_or_fresh(watched, old watched, since) }

  for _, template in @service.layout() {
    invariant are_in_place(watched) and are_kept_or_fresh(watched, old watched, since)

    origin = Origin.template(template)
    if not watched.has(origin) { watched[origin] = @sample(origin, since) }
  }

  loop {
    invariant are_in_place(watched) and are_kept_or_fresh(watched, old watched, since)

    match take background.compute(() => @draft(watched)) {
      :needs(origin) => watched[origin] = @sample(origin, since)
      :finished(outlook, used) => {
        watched = used
        return outlook
      }
    }
  }
}

// A draft stops at the first origin that has no sample yet.
type Draft = needs(Origin) | finished(Outlook, used: Map<Origin, Sample>)

fn Subject.draft(self, watched: Map<Origin, Sample>) -> Draft {
  claim if result is :finished(outlook, used) {
    is_made_from(outlook, used, @service)
      and (every origin, sample in used { identical(watched.get(origin), sample) })
      and if outlook is :rendered(_) { are_reachable(used) }
  }

  var reader = Reader.new(Map.of_pairs(watched.map((origin, sample) => (origin, sample.reading))))
  outlook = @rendered(render.render(@service.layout(), @source_names, edit reader)) catch e {
    match e {
      BadTemplate(bad) => :held("{bad.template}:{bad.mistake.line}: {bad.mistake.message}")
      Lacking(Lacking { origin }) => match watched.get(origin)?.reading {
        some(:unreachable(reason)) => :held("{origin} is unreachable: {reason}")
        some(:value(_)) => panic("an origin that has a value isn't lacking")
        none => return :needs(origin)
      }
    }
  }

  var used = watched
  used.retain((origin, _) => reader.origins.has(origin))
  :finished(outlook, used)
}

fn Subject.rendered(self, take rendering: Rendering) -> Outlook {
  // Mending a wrong checker or health check has to give rejected files another try.
  rendering.inputs.outlines[config_name] = @service.outline()
  :rendered(rendering)
}

fn Subject.sample_all(self, origins: [Origin], since: MonotonicTime) -> Map<Origin, Sample> {
  claim if succeeds { are_in_place(result) and are_fresh(result, since) }
  claim if succeeds {
    every origin, _ in result { origins.has(origin) }
  }

  latest = tasks.map(origins, origin => @sample(origin, since))
  Map.of(latest, sample => (sample.origin, sample))
}

fn Subject.sample(self, origin: Origin, since: MonotonicTime) -> Sample {
  claim if succeeds { result.origin == origin }
  claim before samples.get(asked, feed, from) {
    asked == origin and identical(@feeds.get(origin), feed) and from == since
  }

  sample = samples.get(origin, @feeds[origin], since)

  // A read that was canceled says nothing about its source.
  if tasks.is_canceled() { fail NoAnswer {} }
  sample
}

spec fn are_in_place(watched: Map<Origin, Sample>) -> Bool {
  every origin, sample in watched { sample.origin == origin }
}

spec fn are_reachable(watched: Map<Origin, Sample>) -> Bool {
  every _, sample in watched { sample.fetched.value is :contents(_) }
}

spec fn was_sampled(sample: Sample, since: MonotonicTime) -> Bool {
  any samples.get(_, _, from) returned given { from == since and identical(given, sample) }
}

spec fn are_fresh(watched: Map<Origin, Sample>, since: MonotonicTime) -> Bool {
  every _, sample in watched { was_sampled(sample, since) }
}

spec fn are_kept_or_fresh(
  watched: Map<Origin, Sample>,
  earlier: Map<Origin, Sample>,
  since: MonotonicTime,
) -> Bool {
  every origin, sample in watched {
    identical(earlier.get(origin), sample) or was_sampled(sample, since)
  }
}

// Any files were rendered from these samples' readings. Every origin that was opened is among them,
// and the inputs have all that was read, as well as the service's config.
spec fn is_made_from(outlook: Outlook, watched: Map<Origin, Sample>, service: Service) -> Bool {
  if outlook is :rendered(rendering) {
    any render.render(layout, _, reader) returned made {
      layout == service.layout()
        and identical(rendering.files, made.files)
        and rendering.inputs.outlines.get(config_name) == service.outline()
        and (every name, outline in made.inputs.outlines {
          name == config_name or rendering.inputs.outlines.get(name) == outline
        })
        and every origin in reader.origins {
          watched.get(origin) is some(sample)
            and identical(reader.readings.get(origin), sample.reading)
        }
    }
  } else {
    true
  }
}
