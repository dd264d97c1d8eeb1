// Works out where a path leads, by the links that there are now, even if nothing is there yet.
import file_details
import io
import system

// The links that a path goes through, and where it ends. Each is an absolute path with no link
// above it and no slash at its end, so the root is "".
pub data Route {
  links: List<Text> = [],
  end: Text,
  // What's at each place on the way, link or not.
  entries: Map<Text, Entry> = Map(),
  // Where each link ends, by way of any others.
  landings: List<Landing> = [],
  // This user may not look at one of the places, so there could be more links.
  is_partial: Bool = false,
}

// What's at a place. `real` has the disk's own spelling, since some disks ignore case.
pub type Entry = link(target: Text) | real(Text) | nothing | hidden

pub data Landing { link: Text, end: Text }

// Linux follows no more, so a longer route leads nowhere.
const max_links = 40

// It doesn't look again at a place that's `known`.
pub fn follow(path: Path, known: Map<Text, Entry> = Map()) -> Route {
  // It may look at any name on the machine, so it reads no file's contents.
  claim never uses files except [io.real_path, file_details.link_target]

  spelling = path.display()
  start = if spelling.starts_with("/") { "" } else { io.real_path(".").trim_suffix("/") }
  var route = Route { end: start }, ahead = names_backward(spelling)

  // The links that are being followed, each with the number of names that come after it.
  var unfinished = List<(Text, Size)>()
  while route.links.size <= max_links {
    while unfinished.last() is some((link, left)) and left == ahead.size {
      route.landings.push(Landing { link, end: route.end })
      _ = unfinished.pop()
    }

    name = ahead.pop() else break
    if name == ".." {
      route.end = route.end.cut_last('/').0
      continue
    }

    // The folders above the working one may be closed to this user.
    place = "{route.end}/{name}"
    shortest = if start.is_empty() { place } else { place.trim_prefix("{start}/") }
    entry = known.get(place) else entry_at(shortest, route.end)
    route.entries[place] = entry
    match entry {
      :link(target) => {
        route.links.push(place)
        unfinished.push((place, ahead.size))
        ahead.append(names_backward(target))
        if target.starts_with("/") { route.end = "" }
      }
      :real(real) => route.end = real
      :nothing => route.end = place
      :hidden => {
        route.end = place
        route.is_partial = true
      }
    }
  }

  route
}

// Whether one place on a route is the other, or is below it.
pub fn is_within(place: Str, folder: Str) -> Bool { "{place}/".starts_with("{folder}/") }

fn names_backward(path: Str) -> List<Text> {
  var names = List<Text>()
  for name in path.split('/') {
    if name is not "" | "." { names.push(name) }
  }

  names.reversed()
}

fn entry_at(place: Str, parent: Str) -> Entry {
  path = system.any_path(place)
  {
    target = file_details.link_target(path) catch e {
      if e.reason is :denied and not is_within(parent, "/proc") { return :hidden }
      if e.reason is not :invalid | :denied { fail e }

      // It may be a link after all: one that was made just now, or one of those in /proc.
      real = io.real_path(path)
      return if real.cut_last('/').0 == parent { :real(real) } else { :link(real) }
    }

    Entry.link(system.decode_file_name(target))
  } catch e {
    if is_dead_end(e) { :nothing } else { fail e }
  }
}

// Nothing can be read or written by this path. A disk's failure leaves that unknown.
pub fn is_dead_end(error: io.Error) -> Bool {
  error.reason is :missing | :not_folder | :denied | :invalid
}
