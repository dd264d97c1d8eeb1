// Makes sure that a service doesn't leave the config while it has something to finish.
import error
import io
import system
import ./config { Config, ServiceName }
import ./deploy
import ./routes
import ./targets { Uses }
import ./records

// Fails if the state folder has an unfinished change, an owed reload or a damaged record of a
// service that isn't in the config. The caller has to hold the folder's lock.
pub fn check(config: Config, uses: Uses) {
  claim if succeeds {
    any services(_, _) returned names {
      every name in names { was_settled(config.workspace(name)) }
    }
  }

  names = services(config, uses)
  for at, name in names {
    invariant every done in names[..at] { was_settled(config.workspace(done)) }

    work = unfinished_work(config.workspace(name)) else continue
    message = "the service {name} isn't in the config, but {work}. Put it back in the config until "
      + "it's settled, or delete {config.workspace(name).display()}"
    fail error.other(system.unquoted_line(message))
  }
}

// Its record was read, and was either missing or had nothing left to do.
spec fn was_settled(workspace: Path) -> Bool {
  any records.load(place) returned found {
    identical(place, workspace)
      and if found is some(saved) { saved.record.trial is none and not saved.record.owes_reload }
  }
}

fn unfinished_work(workspace: Path) -> Text? {
  saved = records.load(workspace) catch e { return "its record can't be used ({e})" }
  record = try saved?.record
  if record.trial is not none { return "it has an unfinished change" }
  if record.owes_reload { "it's owed a reload" } else { none }
}

// The names in the state folder that may be those of former services.
fn services(config: Config, uses: Uses) -> List<Text> {
  state = routes.follow(config.state_folder).end
  current = Set.of(config.services.map((name, _) => routes.follow(config.workspace(name)).end))
  var names = List<Text>()
  for name in io.list_names(config.state_folder) {
    if ServiceName.of(name) is none { continue }

    // A service's part may be a link to another folder, but not to one outside the state folder.
    workspace = config.workspace(name)
    place = routes.follow(workspace).end
    if current.has(place) or not routes.is_within(place, state) { continue }
    if uses.has(records.record_path(workspace)) { continue }
    found = io.stat(workspace) catch io.Error { reason: :invalid, .. } { none }
    if found?.kind == :folder { names.push(name) }
  }

  names
}
