// Puts the modes of a service's installed files right, between trials, by the rule in modes.stet.
// upkeep.stet says when `run` does that.
import ./config { Service }
import ./files { Handle }
import ./log
import ./modes { Mode, ModeHistory }

// `problems` has what's still wrong, so that it's logged once and not at every poll.
pub type Mender { service_name: Text, problems: Set<Text> = Set() }

pub fn Mender.new(service_name: Str) -> Mender { Mender { service_name } }

// Returns false if any mode is left wrong. The files' bytes stay the same, so there's no reload.
pub fn Mender.mend(edit self, service: Service, history: ModeHistory) -> Bool {
  claim if result { are_modes_right(service) }

  // It changes nothing but the modes of files that have an entry.
  claim never uses files except [files.mode_of, files.force_open, Handle.has, files.set_mode]
  claim before files.set_mode(folder, name, handle, mode) {
    identical(folder, service.folder)
      and files.was_opened(folder, name, handle)
      and service.file_modes().get(name) is some(given)
      and (mode == history.due_to_other(name, given, handle.mode)
        or mode == history.due_to_accepted(name, given, handle.mode)
          and was_seen_to_be_accepted(handle, name, history))
  }

  // A file only gains a reader or a writer if it was seen to hold the contents that were accepted,
  // and they were accepted with that access.
  claim before files.set_mode(_, name, handle, mode) {
    gained = mode & ~handle.mode & modes.read_write_bits
    gained == 0
      or was_seen_to_be_accepted(handle, name, history)
        and history.accepted.get(name) is some(accepted)
        and (gained & ~accepted) == 0
  }

  var problems = Set<Text>()
  for name, given in service.file_modes() {
    problem = @mend_file(service.folder, name, given, history) catch e {
      "can't be set: {e.unquoted()}"
    }

    if problem is some(words) { _ = problems.add("the mode of {name} {words}") }
  }

  for problem in problems.difference(@problems) { log.note(@service_name, problem) }
  @problems = problems
  @problems.is_empty()
}

// Returns what's left wrong with the file's mode.
fn Mender.mend_file(self, folder: Path, name: Str, given: Mode, history: ModeHistory) -> Text? {
  var mode = try files.mode_of(folder, name)

  // A mode that's right for the accepted contents is right for any, so the file needn't be read.
  if history.due_to_accepted(name, given, mode) != mode {
    handle = files.force_open(folder, name)
    due = if history.contents.get(name) is some(accepted) and handle.has(accepted) {
      history.due_to_accepted(name, given, handle.mode)
    } else {
      history.due_to_other(name, given, handle.mode)
    }

    if due != handle.mode {
      files.set_mode(folder, name, handle, due)
      change = "was {modes.spelled(handle.mode)}, and is now {modes.spelled(due)}"
      log.note(@service_name, "the mode of {name} {change}")
      mode = due
    }
  }

  if mode == given { return none }
  "stays {modes.spelled(mode)} until a change is accepted"
}

spec fn was_seen_to_be_accepted(handle: Handle, name: Str, history: ModeHistory) -> Bool {
  history.contents.get(name) is some(contents) and files.was_seen_to_have(handle, contents)
}

pub spec fn are_modes_right(service: Service) -> Bool {
  every name, mode in service.file_modes() { files.has_mode(service.folder, name, mode) }
}
