// Finds where the fenced folders really are.
//
// Any of them may be a link that has just been changed, so no read goes by an answer from before it
// asked. But finding them all for each read would take a whole core, so reads gather to share one.
import io
import tasks
import ./routes

pub type Sighting { pub readonly began: MonotonicTime, pub readonly folders: Frozen<Set<Text>> }

pub type Lookout { sighting: Sighting? = none }

pub shared port Sightings = Lookout { latest, publish }

pub fn Lookout.new() -> Lookout { Lookout {} }
fn Lookout.latest(self) -> Sighting? { @sighting }
fn Lookout.publish(edit self, sighting: Sighting) { @sighting = sighting }

// That's several times as long as it takes to find a folder, so most of the core stays idle.
const wait_per_folder = 50us

// Every caller has to give the same folders.
pub fn find(fenced: [Path]) -> Sighting {
  // It's either from this call, or from one that began to look after this one had asked.
  claim if succeeds {
    was_sighted(result, fenced)
      or (any Sightings.latest() returned some(shared) { identical(shared, result) })
        and any Clock.monotonic() returned asked { asked < result.began }
  }

  claim before Sightings.publish(sighting) { was_sighted(sighting, fenced) }

  asked = Clock.monotonic()
  _ = tasks.sleep(wait_per_folder * fenced.size)
  if Sightings.latest() is some(shared) and asked < shared.began { return shared }

  began = Clock.monotonic()
  var folders = Set<Text>()
  for folder in fenced { _ = folders.add(real_place(folder)) }
  sighting = Sighting { began, folders: Frozen.of(folders) }
  Sightings.publish(sighting)
  sighting
}

// Where a folder is, or would be. The first way is the quicker.
fn real_place(folder: Path) -> Text {
  real = io.real_path(folder) catch e {
    if routes.is_dead_end(e) { routes.follow(folder).end } else { fail e }
  }

  real.trim_suffix("/")
}

// It has the place of each of these folders.
spec fn was_sighted(sighting: Sighting, fenced: [Path]) -> Bool {
  every folder in fenced {
    any real_place(asked) returned place {
      identical(asked, folder) and sighting.folders.has(place)
    }
  }
}
