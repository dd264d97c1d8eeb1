// The latest reading of each origin, which the services share.
//
// Nothing polls in the background. A service asks for the origins that it read, and whoever finds a
// sample too old takes a new one for all. So an origin that nobody reads isn't watched.
import tasks
import ./background
import ./reader { Origin, Reading }
import ./sources { Feed, Fetched }

pub type Sample {
  pub readonly origin: Origin,
  // Samples share this for as long as it stays the same, which makes them quick to compare.
  pub readonly fetched: Frozen<Fetched>,
  pub readonly reading: Reading,
  pub readonly began: MonotonicTime,
  pub readonly expires: MonotonicTime,
}
  // A reading comes from its own sample's fetch, and is never left over from an earlier one.
  claim identical(@reading, sources.interpret(@origin, @fetched.value))
  claim if @reading is :value(_) { @fetched.value is :contents(_) }

pub shared type Shelf { samples: Map<Origin, Sample> = Map(), being_read: Set<Origin> = Set() }
  claim every origin, sample in @samples { sample.origin == origin }

pub type Turn = ready(Sample) | read_it(earlier: Sample?)

pub port Samples {
  // Returns none if the caller has to wait for another task's reading.
  take_turn(origin: Origin, since: MonotonicTime, now: MonotonicTime) -> Turn?
    claim if result is some(:ready(sample)) { since <= sample.began and now < sample.expires }
    claim if result is some(:ready(sample) | :read_it(some(sample))) { sample.origin == origin }

  publish(sample: Sample)
}

const published = tasks.Notify.new()

pub fn Shelf.new() -> Shelf { Shelf {} }

pub Shelf is Samples {
  fn take_turn(edit self, origin: Origin, since: MonotonicTime, now: MonotonicTime) -> Turn? {
    // Only the latest sample of this origin is given out.
    claim if result is some(:ready(sample) | :read_it(some(sample))) {
      identical(@samples.get(origin), sample)
    }

    claim identical(@samples, old @samples)

    // One task at a time reads an origin, so an older sample can't replace a newer one.
    claim if result is some(:read_it(_)) {
      not (old @being_read).has(origin) and @being_read.has(origin)
    }

    earlier = @samples.get(origin)
    if earlier is some(sample) and since <= sample.began and now < sample.expires {
      return :ready(sample)
    }

    if @being_read.add(origin) { :read_it(earlier) } else { none }
  }

  fn publish(edit self, sample: Sample) {
    // It replaces the last answer, even if it's a failure.
    claim identical(@samples.get(sample.origin), sample) and not @being_read.has(sample.origin)

    @samples[sample.origin] = sample
    @being_read.swap_remove(sample.origin)
  }
}

// Returns a sample that hasn't expired, and was begun no earlier than `since`.
pub fn get(origin: Origin, feed: Feed, since: MonotonicTime) -> Sample {
  claim if succeeds { result.origin == origin }

  // It's either from the shelf, or else what this call fetched, which then goes on the shelf.
  claim if succeeds {
    (any Samples.take_turn(_, asked, _) returned some(:ready(sample)) {
      asked == since and identical(sample, result)
    }) or any Samples.publish(sample) returned _ { identical(sample, result) }
  }

  claim before Samples.publish(sample) {
    any sources.fetch(place, fenced) returned fetched {
      identical(place, feed.place)
        and identical(fenced, feed.fenced.value[..])
        and sample.fetched.value == fetched
    }
  }

  :ok(turn) = published.wait_for_item(() => Samples.take_turn(origin, since, Clock.monotonic()))
    else fail NoAnswer {}
  earlier = match turn {
    :ready(sample) => return sample
    :read_it(earlier) => earlier
  }

  began = Clock.monotonic()
  fetched = Frozen.of(sources.fetch(feed.place, feed.fenced))
  expires = Clock.monotonic() + feed.poll
  sample = match earlier {
    some(same) if same.fetched == fetched => Sample { ..same, began, expires }
    else => {
      reading = background.compute(() => sources.interpret(origin, fetched))
      Sample { origin, fetched, reading, began, expires }
    }
  }

  Samples.publish(sample)
  published.wake_all()
  sample
}
