// Reads a source or a template, unless a link on its way leads out of a fenced folder that it's in.
//
// Whoever can write to such a folder can swap a link in at any moment. So a path that enters one is
// never checked and then read: what's read is the place that was checked, by no link at all.
import io
import system
import ./lookout
import ./routes { Route, is_within }

pub data Escape { link: Text, folder: Text }

const root: Path = "/"
const here: Path = "."

pub fn read(path: Path, fenced: [Path], max_bytes: Int = system.no_limit) -> List<u8> {
  claim if succeeds { is_from(path, result) }

  // Any read that may follow a link is left to `read_by_route`, which is given every folder.
  claim never uses files except [io.Folder.open_to_read, io.Folder.read, read_by_route]
  claim before read_by_route(given, folders, _) {
    identical(given, path) and identical(folders, fenced)
  }

  // Most paths have no link, which spares finding every service's folder at each poll.
  {
    (top, below) = from_top(path.display())
    top.read(below, max_bytes)
  } catch e {
    if e.reason is not :link | :invalid | :not_file | :denied { fail io.error(path, e.reason) }
    read_by_route(path, fenced, max_bytes)
  }
}

fn read_by_route(path: Path, fenced: [Path], max_bytes: Int) -> List<u8> {
  claim if succeeds { is_from(path, result) }

  // There are only contents if this path's route was found to have no way out of any folder.
  claim if succeeds {
    any routes.follow(followed, _) returned route {
      identical(followed, path) and any lookout.snapshot_for(_, asked) returned snapshot {
        identical(asked, fenced) and stays_in(route, snapshot.folders)
      }
    }
  }

  // The system only follows the links if none of the route is in those folders.
  claim before io.read(given, _) { identical(given, path) and enters returned false }

  snapshot = lookout.snapshot_for(path, fenced)
  route = routes.follow(path, snapshot.entries)
  check_route(path, route, snapshot.folders)

  // Outside the folders it's left to the system, which can follow links that have no target to
  // spell, such as /dev/stdin to a pipe.
  if enters(route, snapshot.folders) {
    read_at_end(path, route, max_bytes)
  } else {
    io.read(path, max_bytes)
  }
}

// Fails if the route leads out of one of these folders, or may do so unseen.
fn check_route(path: Path, route: Route, folders: Set<Text>) {
  if escape_from(route, folders) is some(escape) { fail escape }
  if route.is_partial { fail io.error(path, :denied) }
}

// Reads the place where the route ends, by no link at all.
fn read_at_end(path: Path, route: Route, max_bytes: Int) -> List<u8> {
  // A route goes on past a name that's missing, where this fails. A link may be swapped at any
  // time, but without one, the system has to agree on where the path leads.
  real = io.real_path(path)
  if route.links.is_empty() and real != route.end { fail io.error(path, :changed) }

  (top, below) = from_top(route.end.trim_prefix("{io.real_path(here)}/"))
  top.read(below, max_bytes) catch e {
    if e.reason is not :not_file { fail io.error(path, e.reason) }
    read_pipe(path, top, below, max_bytes)
  }
}

// A pipe can only be opened by its path, so it has to turn out to be the one that's below `top`.
fn read_pipe(path: Path, top: io.Folder, below: Str, max_bytes: Int) -> List<u8> {
  pipe = io.open(path)
  checked = top.stat(below) else fail io.error(path, :changed)
  if not pipe.stat().is_same_file(checked) { fail io.error(path, :changed) }
  pipe.read_all(max_bytes)
}

fn escape_from(route: Route, folders: Set<Text>) -> Escape? {
  claim (result is none) == stays_in(route, folders)

  for landing in route.landings {
    for folder in around(landing.link, folders) {
      if not is_within(landing.end, folder) { return Escape { link: landing.link, folder } }
    }
  }

  // A link that stays inside still chooses where a `..` after it leads.
  for link in route.links {
    for folder in around(link, folders) {
      if not is_within(route.end, folder) { return Escape { link, folder } }
    }
  }

  none
}

// If one of the route's links is in a folder, then neither it nor the route ends outside.
spec fn stays_in(route: Route, folders: Set<Text>) -> Bool {
  every folder in folders {
    (every landing in route.landings {
      if is_within(landing.link, folder) { is_within(landing.end, folder) }
    })
      and every link in route.links {
        if is_within(link, folder) { is_within(route.end, folder) }
      }
  }
}

fn enters(route: Route, folders: Set<Text>) -> Bool {
  route.entries.any((place, _) => not around(place, folders).is_empty())
}

// The folders that a place is in. This takes no longer for there being many.
fn around(place: Str, folders: Set<Text>) -> List<Text> {
  claim every folder in result { folders.has(folder) and is_within(place, folder) }
  claim every folder in folders {
    if is_within(place, folder) { result.has(folder) }
  }

  var found = List<Text>()
  for end in 0..=place.size {
    if (end == place.size or place[end] == '/') and folders.has(place[..end]) {
      found.push(place[..end])
    }
  }

  found
}

// Returns the folder that a path starts from, which follows no link, and the rest of the path.
fn from_top(spelling: Str) -> (io.Folder, Text) {
  top = if spelling.starts_with("/") { root } else { here }
  (io.Folder.open_to_read(top), spelling.strip_prefix("/") else spelling.trim_prefix("./"))
}

// These contents were read by this path, or at the place where it leads. That's where the system
// says, unless the path was found to have a link. Then it's the end of the route that was checked.
pub spec fn is_from(path: Path, contents: [u8]) -> Bool {
  was_read_by(path, contents)
    or was_read_at(path.display(), contents)
    or (any io.real_path(asked) returned real {
      identical(asked, path) and was_read_at_real(real, contents)
    })
    or any routes.follow(followed, _) returned route {
      identical(followed, path)
        and not route.links.is_empty()
        and was_read_at_real(route.end, contents)
    }
}

spec fn was_read_by(path: Path, contents: [u8]) -> Bool {
  (any io.read(given, _) returned whole { identical(given, path) and whole == contents })
    or any io.open(given) returned opened {
      identical(given, path) and any io.File.read_all(file, _) returned whole {
        identical(file, opened) and whole == contents
      }
    }
}

// They were read below the root or the working folder, by the names that are in this spelling.
spec fn was_read_at(spelling: Str, contents: [u8]) -> Bool {
  any io.Folder.read(folder, below, _) returned whole {
    whole == contents and any io.Folder.open_to_read(top) returned opened {
      identical(opened, folder)
        and if spelling.starts_with("/") {
          identical(top, root) and spelling == "/" + below
        } else {
          identical(top, here) and (spelling == below or spelling == "./" + below)
        }
    }
  }
}

// An absolute place may also be reached from the working folder, if it's below that.
spec fn was_read_at_real(place: Str, contents: [u8]) -> Bool {
  was_read_at(place, contents) or any io.real_path(asked) returned working {
    identical(asked, here)
      and place.strip_prefix("{working}/") is some(below)
      and was_read_at(below, contents)
  }
}
