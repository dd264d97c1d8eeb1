// The latest reading of each origin, which the services share.
//
// Nothing polls in the background. A service asks for the origins that it read, and whoever finds a
// sample too old takes a new one for all. So an origin that nobody reads isn't watched.
import tasks
import ./reader { Origin, Reading }
import ./sources { Feed, Fetched }

pub data Sample {
  fetched: Frozen<Fetched>,
  reading: Reading,
  // This only goes up when what was fetched is different.
  version: Int,
  began: MonotonicTime,
  expires: MonotonicTime,
}

pub type Shelf { samples: Map<Origin, Sample> = Map(), being_read: Set<Origin> = Set() }

pub type Turn = ready(Sample) | read_it(earlier: Sample?)

pub shared port Samples = Shelf { take_turn, publish }

const published = tasks.Notify.new()

pub fn Shelf.new() -> Shelf { Shelf {} }

// Returns none if the caller has to wait for another task's reading.
pub fn Shelf.take_turn(
  edit self,
  origin: Origin,
  since: MonotonicTime,
  now: MonotonicTime,
) -> Turn? {
  claim if result is some(:ready(sample)) { since <= sample.began and now < sample.expires }

  earlier = @samples.get(origin)
  if earlier is some(sample) and since <= sample.began and now < sample.expires {
    return :ready(sample)
  }

  if @being_read.add(origin) { :read_it(earlier) } else { none }
}

pub fn Shelf.publish(edit self, origin: Origin, sample: Sample) {
  @samples[origin] = sample
  @being_read.swap_remove(origin)
}

// Returns a sample that hasn't expired, and was begun no earlier than `since`.
pub fn get(origin: Origin, feed: Feed, since: MonotonicTime) -> Sample {
  :ok(turn) = published.wait_for_item(() => Samples.take_turn(origin, since, Clock.monotonic()))
    else fail NoAnswer {}
  earlier = match turn {
    :ready(sample) => return sample
    :read_it(earlier) => earlier
  }

  began = Clock.monotonic()
  fetched = Frozen.of(sources.fetch(feed.place))
  expires = Clock.monotonic() + feed.poll
  sample = match earlier {
    some(same) if same.fetched == fetched => Sample { ..same, began, expires }
    else => {
      version = (earlier?.version else 0) + 1
      Sample { fetched, reading: sources.interpret(feed.place, fetched), version, began, expires }
    }
  }

  Samples.publish(origin, sample)
  published.wake_all()
  sample
}
