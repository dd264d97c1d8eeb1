// Takes one service from a rendering to running on its files. This decides what to do, and
// trial.stet carries out a change once its files have passed the checker.
part trial

import error
import exec
import io
import tasks
import ./checker
import ./commands { Verdict }
import ./config { Config, Service }
import ./files
import ./health
import ./inputs { Inputs }
import ./log
import ./mending { Mender, are_modes_right }
import ./modes { Modes }
import ./records
import ./render { FileSet, Rendering }
import ./rollout { Ending, Phase, Record, Trial }

// After `:trouble`, which is no fault of the files, the same rendering is worth trying again.
pub type Outcome = in_place | rejected | trouble

// `workspace` is the service's own part of the state folder.
pub type Deployer {
  pub readonly name: Text,
  pub readonly service: Service,
  workspace: Path,
  record: Record,
  mender: Mender,
}

// The caller has to hold the state folder's lock.
pub fn Deployer.open(config: Config, name: Str, service: Service) -> Deployer {
  // It starts from the record that's in the place where it saves.
  claim if succeeds {
    any records.load(workspace) returned found {
      identical(workspace, result.workspace)
        and identical(found?.record else Record.new(), result.record)
    }
  }

  claim if succeeds { identical(result.service, service) }

  workspace = config.workspace(name)
  io.make_private_folders(workspace)
  found = records.load(workspace)
  if found is some(saved) and saved.folder != service.folder.display() {
    // A reload can be made after a move, unless it's another service that now has this name.
    is_renamed = config.services.any((_, other) => other.folder.display() == saved.folder)
    if saved.record.trial is not none or (saved.record.owes_reload and is_renamed) {
      fail error.other("a change in {saved.folder} has to be finished before its service is moved")
    }
  }

  Deployer {
    name,
    service,
    workspace,
    record: found?.record else Record.new(),
    mender: Mender(name),
  }
}

fn Deployer.save(self) {
  // It saves this service's record, and does nothing else.
  claim if succeeds { records.save returned _ }
  claim before records.save(workspace, folder, record) {
    identical((workspace, folder, record), (@workspace, @service.folder, @record))
  }

  claim never uses files except [records.save]

  records.save(@workspace, @service.folder, @record)
}

// Saves the record if it can. A full disk mustn't stop a rollback, so the caller goes on anyway.
fn Deployer.try_save(self) -> Bool {
  @save() catch e {
    log.note(@name, "can't save its record: {e.unquoted()}")
    return false
  }

  true
}

// It's trouble if the outcome can't be saved or a reload is owed, so that those are tried again.
fn Deployer.conclude(self, outcome: Outcome) -> Outcome {
  if @try_save() and not @record.owes_reload { outcome } else { :trouble }
}

pub fn Deployer.has_trial(self) -> Bool { @record.trial is not none }

// The files that an unfinished trial may still write or remove, though the config has dropped them.
pub fn Deployer.dropped_files(self) -> List<Text> {
  trial = @record.trial else return []
  trial.rendering.files.keys().filter(name => not @service.files.has(name))
}

// Goes on with whatever a kill or a fault interrupted. Returns false if some of it is still left.
pub fn Deployer.catch_up(edit self) -> Bool {
  // An unfinished trial is resumed as the record has it, and a reload that's owed is made.
  claim if old @has_trial() { Deployer.resume_trial called }
  claim before Deployer.run_trial(deployer) {
    old @record.trial is some(start) and is_trying(deployer.record, start)
  }

  claim if old (not @has_trial() and @record.owes_reload) { commands.reload called }
  claim if result { not @has_trial() and not @record.owes_reload }

  // With no trial, it installs nothing and forgets no rejection. With nothing owed, it runs
  // nothing.
  claim if old (not @has_trial()) {
    files.put never called and @record.rejected == old @record.rejected and not @has_trial()
  }

  claim if old (not @has_trial() and not @record.owes_reload) { result and exec.run never called }

  if @has_trial() { return @resume_trial() is not :trouble }
  if not @record.owes_reload { return true }
  @reload_previous()
  @conclude(:rejected) is not :trouble
}

fn Deployer.installed(self, rendering: Rendering) -> FileSet? {
  files.read(@service.folder, rendering.files.keys()) catch e {
    log.note(@name, "can't read the installed files: {e.unquoted()}")
    none
  }
}

fn Deployer.installed_modes(self, rendering: Rendering) -> Modes? {
  files.read_modes(@service.folder, rendering.files.keys()) catch e {
    log.note(@name, "can't read the installed files' modes: {e.unquoted()}")
    none
  }
}

pub fn Deployer.deploy(edit self, rendering: Rendering) -> Outcome {
  require not @has_trial()

  // Nothing is run unless the files differ from those that were read from the service's folder,
  claim before exec.run(_, _, _, _, _, _) {
    any files.read(_, _) returned found { found != rendering.files }
  }

  // or if they were rejected and their inputs are the same. They're then still rejected.
  claim if old @record.rejected == rendering.inputs {
    exec.run never called and files.put never called and @record.rejected == rendering.inputs
  }

  // A trial is only ever of the files that the checker passed.
  claim before Record.begin(_, tried) {
    any checker.check(_, _, checked) returned :passed { checked == tried.rendering.files }
  }

  claim before files.put(_, _, _, _) { checker.check returned :passed }
  claim before checker.check(service, workspace, _) {
    identical(service, (old self).service) and identical(workspace, (old self).workspace)
  }

  // Files that need no trial are accepted with the modes that they were just rendered for.
  claim before Record.accept(_, accepted, given) {
    identical(accepted, rendering) and given == (old self).service.file_modes()
  }

  // The checker's refusal is remembered.
  claim if checker.check returned :failed(_) { @record.rejected == rendering.inputs }

  // Any other change is tried: it's checked, and if it passes, a trial begins that can go back to
  // the files that were found.
  claim before files.read(folder, names) { is_about(folder, names, old self, rendering) }
  claim checker.check called
    or old @record.rejected == rendering.inputs
    or is_installed(rendering)
    or (files.read failed _ and result is :trouble)
  claim after checker.check(_, _, _) returned :passed {
    Deployer.run_trial called
      or is_installed(rendering)
      or ((files.read failed _ or files.read_modes failed _) and result is :trouble)
  }

  claim before Deployer.run_trial(deployer) {
    any files.read(_, _) returned previous {
      any files.read_modes(folder, names) returned previous_modes {
        is_about(folder, names, old self, rendering) and identical(deployer.record.trial, Trial {
          rendering,
          previous,
          modes: (old self).service.file_modes(),
          previous_modes,
        })
      }
    }
  }

  // A checker may be slow, so those were found after it had ended, and differ from the new ones.
  claim before Deployer.run_trial(deployer) {
    after checker.check(_, _, _) returned _ {
      any files.read(_, _) returned found {
        found != rendering.files and identical(deployer.record.trial?.previous, found)
      }
    }
  }

  // Only trouble is tried again, so any other outcome has to be true, and to outlast a restart.
  claim if result is :in_place {
    is_installed(rendering) or Deployer.run_trial returned :in_place
  }

  claim if result is :rejected {
    @record.rejected == rendering.inputs
      and (old @record.rejected == rendering.inputs
        or checker.check returned :failed(_)
        or Deployer.run_trial returned :rejected)
  }

  claim result is :trouble or is_settled(@record)
  claim if result is :in_place { are_modes_right((old self).service) }

  // A reload that's owed from an earlier rollback isn't forgotten.
  claim if old @record.owes_reload { @record.owes_reload or commands.reload returned :passed }

  installed = @installed(rendering) else return :trouble
  match @record.decide(rendering, installed) {
    :unchanged => return @keep_installed(rendering)
    :already_rejected => {
      log.note(@name, "these files were rejected, and no input has changed since")
      return @conclude(:rejected)
    }
    :attempt => @note_changes("changed", rendering.inputs)
  }

  match checker.check(@service, @workspace, rendering.files) {
    :passed => {}
    :failed(reason) => {
      log.note(@name, "the checker rejected the files: {reason}")
      @record.reject(rendering.inputs)
      return @conclude(:rejected)
    }
    :undecided(reason) | :starved(reason) => {
      log.note(@name, "can't check the files: {reason}")
      return :trouble
    }
  }

  // Someone may have edited the files while the checker ran.
  previous = @installed(rendering) else return :trouble
  if previous == rendering.files { return @keep_installed(rendering) }
  previous_modes = @installed_modes(rendering) else return :trouble
  trial = Trial { rendering, previous, modes: @service.file_modes(), previous_modes }
  changed_modes = modes.changed(previous_modes, trial.modes).map((name, _) => "the mode of {name}")
  log.note_names(@name, "changed", changed_modes)
  @record.begin(trial)
  @run_trial()
}

fn Deployer.keep_installed(edit self, rendering: Rendering) -> Outcome {
  log.note(@name, "the files are unchanged")
  @record.accept(rendering, @service.file_modes())
  @conclude_accepted()
}

// The modes are looked at last, since a command may have changed one, or the config may have. One
// that the config has widened has to wait for the next change, so it's trouble too.
fn Deployer.conclude_accepted(edit self) -> Outcome {
  is_mended = @mend_modes()
  @conclude(if is_mended { :in_place } else { :trouble })
}

// Returns false if any mode is left wrong.
pub fn Deployer.mend_modes(edit self) -> Bool {
  claim if result { are_modes_right(@service) }
  claim identical(@record, old @record) and identical(@service, old @service)

  // It goes by this service's config and record, and leaves a trial's files alone.
  claim never uses files except [Mender.mend]
  claim before Mender.mend(_, service, history) {
    not (old self).has_trial()
      and identical(service, (old self).service)
      and identical(history, (old self).record.modes)
  }

  not @has_trial() and @mender.mend(@service, @record.modes)
}

// Logs only the names of the values, since some may be secrets.
fn Deployer.note_changes(self, heading: Str, inputs: Inputs) {
  claim if @record.accepted is some(accepted) {
    any log.note_names(_, _, logged) returned _ { logged == inputs.changed_since(accepted) }
  }

  earlier = @record.accepted else return log.note(@name, "{heading}: the first rendering")
  names = inputs.changed_since(earlier)
  if names.is_empty() {
    log.note(@name, "{heading}: no input, but the installed files were edited")
  }

  log.note_names(@name, heading, names)
}

// The rest are terms for the claims.

// These are the rendering's files, in the service's folder.
spec fn is_about(folder: Path, names: [Text], deployer: Deployer, rendering: Rendering) -> Bool {
  identical(folder, deployer.service.folder) and names == rendering.files.keys()
}

spec fn is_installed(rendering: Rendering) -> Bool {
  any files.read(_, _) returned found { found == rendering.files }
}

// Nothing is left to do, and the record has been saved.
spec fn is_settled(record: Record) -> Bool {
  record.trial is none
    and not record.owes_reload
    and last Deployer.save(saved) returned _
    and identical(saved.record, record)
}
