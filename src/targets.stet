// Makes sure that a file that's rendered has no other use.
import error
import io
import ./config { Config }

// What each file is used for, by its real path. An input that isn't there yet has no such path.
type Uses { owners: Map<Text, Text> = Map(), awaited: List<Awaited> = [] }
data Awaited { path: Path, file_name: Text, owner: Text }

// Makes the services' folders, and fails if a file in one would overwrite an input, part of the
// state, or another service's file. The state folder has to exist.
pub fn prepare(config: Config) {
  var uses = Uses {}
  for name, source in config.sources {
    if source.file is some(path) { uses.add_input(path, "the source {name}") }
  }

  for _, service in config.services {
    for _, path in service.files { uses.add_input(path, "a template") }
  }

  state = real_folder(config.state_folder)
  for name, service in config.services {
    io.make_folders(service.folder)
    for file, _ in service.files {
      target = real_place(service.folder, file)
      if target.starts_with(state) { fail error.other("{target} is in the state folder") }
      if (uses.owners.get(target) else uses.awaited_at(service.folder, file)) is some(owner) {
        fail error.other("the service {name} would overwrite {target}, which is {owner}")
      }

      uses.owners[target] = "a file of the service {name}"
    }
  }
}

fn Uses.add_input(edit self, path: Path, owner: Str) {
  real = io.real_path(path) catch _ {
    return @awaited.push(Awaited { path, file_name: last_name(path.display()), owner })
  }

  @owners[real] = owner
}

// A path that can't be looked at can't be read or written either, which is reported then.
fn Uses.awaited_at(self, folder: Path, file: Str) -> Text? {
  (target, file_name) = (try folder.inside(file), last_name(file))
  input = try @awaited.first_where(input => {
    input.file_name == file_name and (io.is_within(input.path, target) catch _ { false })
  })

  input.owner
}

// Where a file would be written. The folders on the way to it may be links, or not be there yet.
fn real_place(folder: Path, file: Str) -> Text {
  (parent, some(name)) = file.cut_last('/') else return real_folder(folder) + file
  path = folder.inside(parent) else fail io.error(folder, :invalid)
  (real_folder(path) catch _ { real_place(folder, parent) + "/" }) + name
}

fn real_folder(folder: Path) -> Text { io.real_path(folder).trim_suffix("/") + "/" }

fn last_name(path: Str) -> Text { path.cut_last('/').1 else path }
