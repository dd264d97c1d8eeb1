// Makes sure that a file that the renderer writes or removes has no other use.
import error
import io
import system
import ./config { Config }
import ./routes

pub type Uses {
  state_folder: Text,
  // What each place is used for. The links on the way to an input count as part of it.
  owners: Map<Text, Text> = Map(),
  // The inputs that exist, by their device and inode, which a hard link has too.
  identities: Map<(Int, Int), Text> = Map(),
}

// Makes the services' folders. Fails if an input is in a service's part of the state folder, or if
// a rendered file would overwrite an input, part of the state, or another service's file.
pub fn prepare(config: Config, config_file: Path) -> Uses {
  var uses = Uses { state_folder: routes.follow(config.state_folder).end }
  uses.add_input(config_file, "the config")
  for name, source in config.sources {
    if source.file is some(path) { uses.add_input(path, "the source {name}") }
  }

  for _, service in config.services {
    for _, path in service.files { uses.add_input(path, "a template") }
  }

  for name, _ in config.services {
    if uses.input_in(config.workspace(name)) is some(input) {
      fail refusal("the part of the state folder that's kept for the service {name} has {input}")
    }
  }

  for name, service in config.services {
    uses.add_files("the service {name}", service.folder, service.files.keys())
    io.make_folders(service.folder)
  }

  uses
}

fn Uses.add_input(edit self, path: Path, role: Str) {
  owner = "{role} ({path.display()})"
  route = routes.follow(path)
  for place in route.links + [route.end] { @owners[place] = owner }
  found = io.stat(path) catch e {
    if routes.is_dead_end(e) { none } else { fail e }
  }

  if found is some(stat) { @identities[(stat.device, stat.inode)] = owner }
}

fn Uses.input_in(self, workspace: Path) -> Text? {
  folder = routes.follow(workspace).end
  for place, owner in @owners {
    if routes.is_within(place, folder) { return owner }
  }

  // A command's output is written in place, so it would also empty a file that has another name.
  entries = io.list(workspace) catch e {
    if routes.is_dead_end(e) { return none } else { fail e }
  }

  entries.filter_map(entry => @identities.get((entry.stat.device, entry.stat.inode))).first()
}

pub fn Uses.has(self, path: Path) -> Bool { @owners.has(routes.follow(path).end) }

// Notes that `writer` may replace or remove these files, and fails if one has another use.
pub fn Uses.add_files(edit self, writer: Str, folder: Path, files: [Text]) {
  for file in files {
    target = real_place(folder, file)
    if routes.is_within(target, @state_folder) { fail refusal("{target} is in the state folder") }
    if @owners.get(target) is some(owner) {
      fail refusal("{writer} would overwrite {target}, which is {owner}")
    }

    @owners[target] = "a file of {writer}"
  }
}

// Where a file would be written. Links are followed on the way to it, but not at its own name.
fn real_place(folder: Path, file: Str) -> Text {
  (parent, some(name)) = file.cut_last('/') else return "{routes.follow(folder).end}/{file}"
  path = folder.inside(parent) else fail io.error(folder, :invalid)
  "{routes.follow(path).end}/{name}"
}

fn refusal(message: Str) -> error.Error { error.other(system.unquoted_line(message)) }
