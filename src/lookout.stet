// Looks at the fenced folders, and at the links on the way to the inputs, for many reads at once.
//
// Any link may have just been changed, so no read goes by what was seen before it asked. But to
// look at every folder for each read would take a whole core, so reads gather, and one looks for
// all.
import io
import tasks
import ./routes { Entry }

// Where the fenced folders really are, and what was at each place that was looked at. Each was
// looked at once, so the folders agree with any route that goes by `entries`.
pub data Snapshot { folders: Set<Text> = Set(), entries: Map<Text, Entry> = Map() }

// What came of one look at the disk.
pub type Look = taken(Frozen<Snapshot>) | failed(io.Error)

pub type Turn = ready(Look) | look_now

pub type Lookout {
  waiting: List<Path> = [],
  is_looking: Bool = false,
  latest: Look? = none,
  latest_began: MonotonicTime = MonotonicTime.distant_past(),
}

pub shared port Looks = Lookout { ask, take_turn, take_waiting, publish }

pub fn Lookout.new() -> Lookout { Lookout {} }

fn Lookout.ask(edit self, path: Path) { @waiting.push(path) }

// Returns none if the caller has to wait for another task's look.
fn Lookout.take_turn(edit self, asked: MonotonicTime) -> Turn? {
  claim if result is some(:ready(look)) { identical(@latest, look) and asked < @latest_began }

  if @latest is some(look) and asked < @latest_began { return :ready(look) }
  if replace(edit @is_looking, true) { none } else { :look_now }
}

fn Lookout.take_waiting(edit self) -> List<Path> { replace(edit @waiting, []) }

fn Lookout.publish(edit self, look: Look, began: MonotonicTime) {
  @latest = look
  @latest_began = began
  @is_looking = false
}

const published = tasks.Notify.new()

// That's several times as long as it takes to find a folder, so most of the core stays idle.
const wait_per_folder = 50us

// Returns a snapshot for reading this path. Every caller has to give the same folders.
pub fn snapshot_for(path: Path, fenced: [Path]) -> Frozen<Snapshot> {
  // It's from this call's own look, or from one that began after this call had.
  claim if succeeds {
    was_taken(result.value, fenced)
      or any Looks.take_turn(time) returned some(:ready(look)) {
        identical(look, :taken(result)) and Clock.monotonic returned time
      }
  }

  // Only such a look is shared.
  claim before Looks.publish(look, _) {
    if look is :taken(shared) { was_taken(shared.value, fenced) }
  }

  asked = Clock.monotonic()
  Looks.ask(path)
  :ok(turn) = published.wait_for_item(() => Looks.take_turn(asked)) else fail io.error(path, :busy)
  look = match turn {
    :ready(shared) => shared
    :look_now => tasks.uncanceled(forever, () => look_for_all(fenced))  // The others are waiting.
  }

  match look {
    :taken(snapshot) => snapshot
    :failed(error) => fail error
  }
}

spec fn was_taken(snapshot: Snapshot, fenced: [Path]) -> Bool {
  any take_snapshot(_, folders) returned own {
    identical(folders, fenced) and identical(own, snapshot)
  }
}

fn look_for_all(fenced: [Path]) -> Look {
  _ = tasks.sleep(wait_per_folder * fenced.size)
  began = Clock.monotonic()
  look = Look.taken(Frozen.of(take_snapshot(Looks.take_waiting(), fenced))) catch e { :failed(e) }
  Looks.publish(look, began)
  published.wake_all()
  look
}

fn take_snapshot(paths: [Path], fenced: [Path]) -> Snapshot {
  // No folder is left out.
  claim if succeeds {
    every folder in fenced {
      any routes.follow(followed, _) returned route {
        identical(followed, folder) and result.folders.has(route.end)
      }
    }
  }

  var seen = Snapshot {}
  for folder in fenced { _ = seen.folders.add(seen.follow(folder)) }

  // A path that fails here is followed again by its own reader, who reports that.
  for path in paths {
    _ = seen.follow(path) catch _ { continue }
  }

  seen
}

// Returns where the path ends.
fn Snapshot.follow(edit self, path: Path) -> Text {
  route = routes.follow(path, @entries)
  for place, entry in route.entries { @entries[place] = entry }
  route.end
}
