// Makes sure that a file that's rendered has no other use.
import error
import io
import ./config { Config }

// Makes the services' folders, and fails if a file in one would overwrite an input, part of the
// state, or another service's file. The state folder has to exist.
pub fn prepare(config: Config) {
  var owners = Map<Text, Text>()
  for name, source in config.sources {
    if source.file is some(path) { reserve(edit owners, path, "the source {name}") }
  }

  for _, service in config.services {
    for _, path in service.files { reserve(edit owners, path, "a template") }
  }

  state = real_folder(config.state_folder)
  for name, service in config.services {
    io.make_folders(service.folder)
    folder = real_folder(service.folder)
    for file, _ in service.files {
      target = folder + file
      if target.starts_with(state) { fail error.other("{target} is in the state folder") }
      if owners.get(target) is some(owner) {
        fail error.other("the service {name} would overwrite {target}, which is {owner}")
      }

      owners[target] = "a file of the service {name}"
    }
  }
}

// An input that can't be found now is reported when it's read.
fn reserve(edit owners: Map<Text, Text>, path: Path, owner: Str) {
  owners[io.real_path(path) catch _ { return }] = owner
}

fn real_folder(folder: Path) -> Text { io.real_path(folder).trim_suffix("/") + "/" }
