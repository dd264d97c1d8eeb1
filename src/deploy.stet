// Takes one service from a rendering to running on its files.
import bytes { Bytes }
import error
import exec
import io
import ./commands { Verdict }
import ./config { Config, Service }
import ./files
import ./health
import ./inputs { Inputs }
import ./log
import ./render { FileSet, Rendering }
import ./rollout { Phase, Progress, Record, Trial }

// After `:trouble`, which is no fault of the files, the same rendering is worth trying again.
pub type Outcome = in_place | rejected | trouble

// `workspace` is the service's own part of the state folder.
pub type Deployer {
  pub readonly name: Text,
  pub readonly service: Service,
  workspace: Path,
  record: Record,
}

data Saved { folder: Text, record: Record }

Saved is Bytes { is_saved = true }

// The caller has to hold the state folder's lock.
pub fn Deployer.open(config: Config, name: Str, service: Service) -> Deployer {
  workspace: Path = "{config.state_folder}/{name}"
  io.make_private_folders(workspace)
  Deployer { name, service, workspace, record: load("{workspace}/record", service) }
}

fn load(path: Path, service: Service) -> Record {
  contents = io.read(path) catch io.Error { reason: :missing, .. } { return Record.new() }
  saved = bytes.try_decode<Saved>(contents) else fail error.other("{path} is damaged")
  if saved.record.trial is not none and saved.folder != service.folder.display() {
    fail error.other("a change in {saved.folder} has to be finished before its service is moved")
  }

  saved.record
}

fn Deployer.save(self) {
  io.save("{@workspace}/record", bytes.encode(Saved {
    folder: @service.folder.display(),
    record: @record,
  }))
}

// Saves the record if it can. A full disk mustn't stop a rollback, so the caller goes on anyway.
fn Deployer.try_save(self) -> Bool {
  @save() catch e {
    log.note(@name, "can't save its record: {e.unquoted()}")
    return false
  }

  true
}

// It's trouble if the outcome can't be saved or a reload is owed, so that those are tried again.
fn Deployer.conclude(self, outcome: Outcome) -> Outcome {
  if @try_save() and not @record.owes_reload { outcome } else { :trouble }
}

pub fn Deployer.has_trial(self) -> Bool { @record.trial is not none }

// Goes on with whatever a kill or a fault interrupted. Returns false if some of it is still left.
pub fn Deployer.catch_up(edit self) -> Bool {
  if @has_trial() { return @resume_trial() is not :trouble }
  if not @record.owes_reload { return true }
  @reload_previous()
  @conclude(:rejected) is not :trouble
}

fn Deployer.resume_trial(edit self) -> Outcome {
  trial = @record.trial else panic("there's a trial to resume")
  log.note(@name, "resuming an unfinished change")
  if trial.phase is :reloading | :probing {
    // A rollback may have begun that wasn't recorded, and left some files of each set.
    installed = @installed(trial.rendering) else return :trouble
    if installed != trial.rendering.files {
      log.note(@name, "the files on trial are no longer in place")
      _ = @record.advance(:failed("they were replaced"))
    }
  }

  @run_trial()
}

fn Deployer.installed(self, rendering: Rendering) -> FileSet? {
  files.read(@service.folder, rendering.files.keys()) catch e {
    log.note(@name, "can't read the installed files: {e.unquoted()}")
    none
  }
}

pub fn Deployer.deploy(edit self, rendering: Rendering) -> Outcome {
  require not @has_trial()

  // Nothing is run unless the files differ from those that were read from the service's folder,
  claim before exec.run(_, _, _, _, _, _) {
    any files.read(_, _) returned found { found != rendering.files }
  }

  // or if they were rejected and their inputs are the same. They're then still rejected.
  claim if old @record.rejected == rendering.inputs {
    exec.run never called and files.put never called and @record.rejected == rendering.inputs
  }

  // A trial is only ever of the files that the checker passed.
  claim before Record.begin(_, tried, _) {
    any Deployer.check(_, checked) returned :passed { checked == tried.files }
  }

  claim before files.put(_, _, _) { Deployer.check returned :passed }

  // The checker's refusal is remembered.
  claim if Deployer.check returned :failed(_) { @record.rejected == rendering.inputs }

  installed = @installed(rendering) else return :trouble
  match @record.decide(rendering, installed) {
    :unchanged => {
      log.note(@name, "the files are unchanged")
      @record.accept(rendering.inputs)
      return @conclude(:in_place)
    }
    :already_rejected => {
      log.note(@name, "these files were rejected, and no input has changed since")
      return @conclude(:rejected)
    }
    :attempt => @note_changes("changed", rendering.inputs)
  }

  match @check(rendering.files) {
    :passed => {}
    :failed(reason) => {
      log.note(@name, "the checker rejected the files: {reason}")
      @record.reject(rendering.inputs)
      return @conclude(:rejected)
    }
    :undecided(reason) => {
      log.note(@name, "can't check the files: {reason}")
      return :trouble
    }
  }

  @record.begin(rendering, installed)
  @run_trial()
}

// Logs only the names of the values, since some may be secrets.
fn Deployer.note_changes(self, heading: Str, inputs: Inputs) {
  earlier = @record.accepted else return log.note(@name, "{heading}: the first rendering")
  names = inputs.changed_since(earlier)
  if names.is_empty() {
    log.note(@name, "{heading}: no input, but the installed files were edited")
  }

  log.note_names(@name, heading, names)
}

fn Deployer.run_trial(edit self) -> Outcome {
  var last_step_ended = Clock.monotonic()
  loop {
    trial = @record.trial else panic("a trial lasts until it has an outcome")
    verdict = @take_step(trial, last_step_ended)
    last_step_ended = Clock.monotonic()
    if verdict is :failed(reason) | :undecided(reason) {
      log.note(@name, "{failure_words(trial.phase)}: {reason}")
    }

    match @record.advance(verdict) {
      // A large record is slow to save, so a rollback doesn't wait for it. See `resume_trial`.
      :go_to(:restoring) => {}
      // If the saved record still said to install them, a restart would bring back rejected files.
      :go_to(:reloading) => if not @try_save() {
        log.note(@name, "taking the files out again, without a reload")
        @record.withdraw()
        _ = @try_save()
      }
      :go_to(_) => _ = @try_save()
      :accepted => {
        log.note(@name, "reloaded, and healthy")
        return @conclude(:in_place)
      }
      :restored => {
        log.note(@name, "restored the previous files")
        @note_changes("rolled back", @record.rejected else panic("restored files were rejected"))
        _ = @try_save()
        @reload_previous()
        return @conclude(:rejected)
      }
      :withdrawn | :stuck => return @conclude(:trouble)
    }
  }
}

fn Deployer.reload_previous(edit self) {
  match @reload() {
    :passed => {
      log.note(@name, "reloaded the previous files")
      @record.note_reload()
    }
    :failed(reason) | :undecided(reason) =>
      log.note(@name, "can't reload the previous files: {reason}")
  }
}

table failure_words(phase: Phase) -> Str {
  :installing                => "can't install the files"
  :reloading                 => "the reload failed"
  :probing                   => "the health check failed"
  :withdrawing or :restoring => "can't restore the previous files"
}

fn Deployer.take_step(self, trial: Trial, last_step_ended: MonotonicTime) -> Verdict {
  // New files are only written once the record is saved, and otherwise it's the previous ones.
  claim before files.put(_, _, wanted) {
    if trial.phase is :installing {
      wanted == trial.rendering.files and Deployer.save returned _
    } else {
      wanted == trial.previous
    }
  }

  // A step passes only if its work was done.
  claim if result is :passed {
    match trial.phase {
      :installing | :withdrawing | :restoring => files.put returned _
      :reloading => commands.reload returned :passed
      :probing => health.await returned :passed
    }
  }

  names = trial.rendering.files.keys()
  {
    match trial.phase {
      :installing => {
        @save()  // No file is replaced until its previous contents are safe.
        files.put(@service.folder, names, trial.rendering.files)
      }
      :withdrawing | :restoring => files.put(@service.folder, names, trial.previous)
      :reloading => return @reload()
      :probing => return health.await(@service.health, last_step_ended, "{@workspace}/health.log")
    }
  } catch e {
    return :undecided(e.unquoted())
  }

  :passed
}

fn Deployer.check(self, candidate: FileSet) -> Verdict {
  staged = files.stage("{@workspace}/staged", candidate) catch e { return :undecided(e.unquoted()) }
  words = @service.check.map(word => word.replace(`{staged}`, staged))
  commands.ask(words, @service.timeout.length, "{@workspace}/check.log")
}

fn Deployer.reload(self) -> Verdict {
  commands.reload(@service.reload, @service.timeout.length, "{@workspace}/reload.log")
}
