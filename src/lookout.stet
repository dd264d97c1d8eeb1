// Looks at the fenced folders, and at the links on the way to the inputs, for many reads at once.
//
// Any link may have just been changed, so no read goes by what was seen before it asked. But to
// look at every folder for each read would take a whole core, so reads gather, and one looks for
// all.
import io
import tasks
import ./routes { Sights }

// Each place was looked at once, so the folders agree with any route that goes by `sights`.
pub data View { folders: Set<Text> = Set(), sights: Sights = Map() }

pub type Sighted = view(Frozen<View>) | failure(io.Error)

pub data Sighting { began: MonotonicTime, sighted: Sighted }

pub type Turn = ready(Sighting) | look

pub type Lookout { waiting: List<Path> = [], is_looking: Bool = false, latest: Sighting? = none }

pub shared port Sightings = Lookout { ask, take_turn, take_waiting, publish }

pub fn Lookout.new() -> Lookout { Lookout {} }

fn Lookout.ask(edit self, path: Path) { @waiting.push(path) }

// Returns none if the caller has to wait for another task's sighting.
fn Lookout.take_turn(edit self, asked: MonotonicTime) -> Turn? {
  claim if result is some(:ready(sighting)) {
    identical(@latest, sighting) and asked < sighting.began
  }

  if @latest is some(sighting) and asked < sighting.began { return :ready(sighting) }
  if replace(edit @is_looking, true) { none } else { :look }
}

fn Lookout.take_waiting(edit self) -> List<Path> { replace(edit @waiting, []) }

fn Lookout.publish(edit self, sighting: Sighting) {
  @latest = sighting
  @is_looking = false
}

const published = tasks.Notify.new()

// That's several times as long as it takes to find a folder, so most of the core stays idle.
const wait_per_folder = 50us

// Returns a view for reading this path. Every caller has to give the same folders.
pub fn view(path: Path, fenced: [Path]) -> Frozen<View> {
  // It's from this call's own look, or from one that began after this call had.
  claim if succeeds {
    (any look(_, folders) returned own {
      identical(folders, fenced) and identical(own, result.value)
    })
      or any Sightings.take_turn(time) returned some(:ready(sighting)) {
        identical(sighting.sighted, :view(result)) and Clock.monotonic returned time
      }
  }

  // Only such a look is shared.
  claim before Sightings.publish(sighting) {
    if sighting.sighted is :view(shared) {
      any look(_, folders) returned own {
        identical(folders, fenced) and identical(own, shared.value)
      }
    }
  }

  asked = Clock.monotonic()
  Sightings.ask(path)
  :ok(turn) =
    published.wait_for_item(() => Sightings.take_turn(asked)) else fail io.error(path, :busy)
  sighting = match turn {
    :ready(shared) => shared
    :look => tasks.uncanceled(forever, () => look_for_all(fenced))  // The others are waiting.
  }

  match sighting.sighted {
    :view(found) => found
    :failure(error) => fail error
  }
}

fn look_for_all(fenced: [Path]) -> Sighting {
  _ = tasks.sleep(wait_per_folder * fenced.size)
  began = Clock.monotonic()
  sighted = Sighted.view(Frozen.of(look(Sightings.take_waiting(), fenced))) catch e { :failure(e) }
  sighting = Sighting { began, sighted }
  Sightings.publish(sighting)
  published.wake_all()
  sighting
}

fn look(paths: [Path], fenced: [Path]) -> View {
  // No folder is left out.
  claim if succeeds {
    every folder in fenced {
      any routes.follow(followed, _) returned route {
        identical(followed, folder) and result.folders.has(route.end)
      }
    }
  }

  var seen = View {}
  for folder in fenced { _ = seen.folders.add(seen.follow(folder)) }

  // A path that fails here is followed again by its own reader, who reports that.
  for path in paths {
    _ = seen.follow(path) catch _ { continue }
  }

  seen
}

// Returns where the path ends.
fn View.follow(edit self, path: Path) -> Text {
  route = routes.follow(path, @sights)
  for place, sight in route.sights { @sights[place] = sight }
  route.end
}
