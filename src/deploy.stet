// Takes one service from a rendering to running on its files.
import error
import exec
import io
import tasks
import ./checker
import ./commands { Verdict }
import ./config { Config, Service }
import ./files
import ./health
import ./inputs { Inputs }
import ./log
import ./mending { Mender, are_modes_right }
import ./modes { Modes }
import ./render { FileSet, Rendering }
import ./rollout { Phase, Progress, Record, Trial }
import ./records

// After `:trouble`, which is no fault of the files, the same rendering is worth trying again.
pub type Outcome = in_place | rejected | trouble

// `workspace` is the service's own part of the state folder.
pub type Deployer {
  pub readonly name: Text,
  pub readonly service: Service,
  workspace: Path,
  record: Record,
  mender: Mender,
}

// The caller has to hold the state folder's lock.
pub fn Deployer.open(config: Config, name: Str, service: Service) -> Deployer {
  // It starts from the record that's in the place where it saves.
  claim if succeeds {
    any records.load(workspace) returned found {
      identical(workspace, result.workspace)
        and identical(found?.record else Record.new(), result.record)
    }
  }

  claim if succeeds { identical(result.service, service) }

  workspace = config.workspace(name)
  io.make_private_folders(workspace)
  found = records.load(workspace)
  if found is some(saved) and saved.folder != service.folder.display() {
    // A reload can be made after a move, unless it's another service that now has this name.
    is_renamed = config.services.any((_, other) => other.folder.display() == saved.folder)
    if saved.record.trial is not none or (saved.record.owes_reload and is_renamed) {
      fail error.other("a change in {saved.folder} has to be finished before its service is moved")
    }
  }

  Deployer {
    name,
    service,
    workspace,
    record: found?.record else Record.new(),
    mender: Mender(name),
  }
}

fn Deployer.save(self) {
  // It saves this service's record, and does nothing else.
  claim if succeeds { records.save returned _ }
  claim before records.save(workspace, folder, record) {
    identical((workspace, folder, record), (@workspace, @service.folder, @record))
  }

  claim never uses files except [records.save]

  records.save(@workspace, @service.folder, @record)
}

// Saves the record if it can. A full disk mustn't stop a rollback, so the caller goes on anyway.
fn Deployer.try_save(self) -> Bool {
  @save() catch e {
    log.note(@name, "can't save its record: {e.unquoted()}")
    return false
  }

  true
}

// It's trouble if the outcome can't be saved or a reload is owed, so that those are tried again.
fn Deployer.conclude(self, outcome: Outcome) -> Outcome {
  if @try_save() and not @record.owes_reload { outcome } else { :trouble }
}

pub fn Deployer.has_trial(self) -> Bool { @record.trial is not none }

// The files that an unfinished trial may still write or remove, though the config has dropped them.
pub fn Deployer.dropped_files(self) -> List<Text> {
  trial = @record.trial else return []
  trial.rendering.files.keys().filter(name => not @service.files.has(name))
}

// Goes on with whatever a kill or a fault interrupted. Returns false if some of it is still left.
pub fn Deployer.catch_up(edit self) -> Bool {
  // An unfinished trial is resumed as the record has it, and a reload that's owed is made.
  claim if old @has_trial() { Deployer.resume_trial called }
  claim before Deployer.run_trial(deployer) {
    old @record.trial is some(start) and is_trying(deployer.record, start)
  }

  claim if old (not @has_trial() and @record.owes_reload) { commands.reload called }
  claim if result { not @has_trial() and not @record.owes_reload }

  // With no trial, it installs nothing and forgets no rejection. With nothing owed, it runs
  // nothing.
  claim if old (not @has_trial()) {
    files.put never called and @record.rejected == old @record.rejected and not @has_trial()
  }

  claim if old (not @has_trial() and not @record.owes_reload) { result and exec.run never called }

  if @has_trial() { return @resume_trial() is not :trouble }
  if not @record.owes_reload { return true }
  @reload_previous()
  @conclude(:rejected) is not :trouble
}

fn Deployer.resume_trial(edit self) -> Outcome {
  proved require @has_trial()
  spec start = (old @record).trial else never

  // It goes on from the recorded step, but files that may have been half rolled back aren't loaded
  // or probed. Their rollback is finished instead.
  claim before Deployer.run_trial(deployer) {
    is_trying(deployer.record, start)
      and if start.phase is :reloading | :probing {
        any files.read(folder, names) returned found {
          is_about(folder, names, old self, start.rendering)
            and deployer.record.trial?.phase
              == if found == start.rendering.files { start.phase } else { :undoing_rejected }
        }
      } else {
        deployer.record.trial?.phase == start.phase
      }
  }

  // Only files that can't be read put it off, and then the trial is kept.
  claim Deployer.run_trial called
    or (files.read failed _ and result is :trouble and identical(@record, old @record))

  trial = @record.trial else panic("there's a trial to resume")
  log.note(@name, "resuming an unfinished change")
  if trial.phase is :reloading | :probing {
    // A rollback may have begun that wasn't recorded, and left some files of each set.
    installed = @installed(trial.rendering) else return :trouble
    if installed != trial.rendering.files {
      log.note(@name, "the files on trial are no longer in place")
      _ = @record.advance(:failed("they were replaced"))
    }
  }

  @run_trial()
}

fn Deployer.installed(self, rendering: Rendering) -> FileSet? {
  files.read(@service.folder, rendering.files.keys()) catch e {
    log.note(@name, "can't read the installed files: {e.unquoted()}")
    none
  }
}

fn Deployer.installed_modes(self, rendering: Rendering) -> Modes? {
  files.read_modes(@service.folder, rendering.files.keys()) catch e {
    log.note(@name, "can't read the installed files' modes: {e.unquoted()}")
    none
  }
}

pub fn Deployer.deploy(edit self, rendering: Rendering) -> Outcome {
  require not @has_trial()

  // Nothing is run unless the files differ from those that were read from the service's folder,
  claim before exec.run(_, _, _, _, _, _) {
    any files.read(_, _) returned found { found != rendering.files }
  }

  // or if they were rejected and their inputs are the same. They're then still rejected.
  claim if old @record.rejected == rendering.inputs {
    exec.run never called and files.put never called and @record.rejected == rendering.inputs
  }

  // A trial is only ever of the files that the checker passed.
  claim before Record.begin(_, tried) {
    any checker.check(_, _, checked) returned :passed { checked == tried.rendering.files }
  }

  claim before files.put(_, _, _, _) { checker.check returned :passed }
  claim before checker.check(service, workspace, _) {
    identical(service, (old self).service) and identical(workspace, (old self).workspace)
  }

  // Files that need no trial are accepted with the modes that they were just rendered for.
  claim before Record.accept(_, accepted, given) {
    identical(accepted, rendering) and given == (old self).service.file_modes()
  }

  // The checker's refusal is remembered.
  claim if checker.check returned :failed(_) { @record.rejected == rendering.inputs }

  // Any other change is tried: it's checked, and if it passes, a trial begins that can go back to
  // the files that were found.
  claim before files.read(folder, names) { is_about(folder, names, old self, rendering) }
  claim checker.check called
    or old @record.rejected == rendering.inputs
    or is_installed(rendering)
    or (files.read failed _ and result is :trouble)
  claim after checker.check(_, _, _) returned :passed {
    Deployer.run_trial called
      or is_installed(rendering)
      or ((files.read failed _ or files.read_modes failed _) and result is :trouble)
  }

  claim before Deployer.run_trial(deployer) {
    any files.read(_, _) returned previous {
      any files.read_modes(folder, names) returned previous_modes {
        is_about(folder, names, old self, rendering) and identical(deployer.record.trial, Trial {
          rendering,
          previous,
          modes: (old self).service.file_modes(),
          previous_modes,
        })
      }
    }
  }

  // A checker may be slow, so those were found after it had ended, and differ from the new ones.
  claim before Deployer.run_trial(deployer) {
    after checker.check(_, _, _) returned _ {
      any files.read(_, _) returned found {
        found != rendering.files and identical(deployer.record.trial?.previous, found)
      }
    }
  }

  // Only trouble is tried again, so any other outcome has to be true, and to outlast a restart.
  claim if result is :in_place {
    is_installed(rendering) or Deployer.run_trial returned :in_place
  }

  claim if result is :rejected {
    @record.rejected == rendering.inputs
      and (old @record.rejected == rendering.inputs
        or checker.check returned :failed(_)
        or Deployer.run_trial returned :rejected)
  }

  claim result is :trouble or is_settled(@record)
  claim if result is :in_place { are_modes_right((old self).service) }

  // A reload that's owed from an earlier rollback isn't forgotten.
  claim if old @record.owes_reload { @record.owes_reload or commands.reload returned :passed }

  installed = @installed(rendering) else return :trouble
  match @record.decide(rendering, installed) {
    :unchanged => return @keep_installed(rendering)
    :already_rejected => {
      log.note(@name, "these files were rejected, and no input has changed since")
      return @conclude(:rejected)
    }
    :attempt => @note_changes("changed", rendering.inputs)
  }

  match checker.check(@service, @workspace, rendering.files) {
    :passed => {}
    :failed(reason) => {
      log.note(@name, "the checker rejected the files: {reason}")
      @record.reject(rendering.inputs)
      return @conclude(:rejected)
    }
    :undecided(reason) | :starved(reason) => {
      log.note(@name, "can't check the files: {reason}")
      return :trouble
    }
  }

  // Someone may have edited the files while the checker ran.
  previous = @installed(rendering) else return :trouble
  if previous == rendering.files { return @keep_installed(rendering) }
  previous_modes = @installed_modes(rendering) else return :trouble
  trial = Trial { rendering, previous, modes: @service.file_modes(), previous_modes }
  changed_modes = modes.changed(previous_modes, trial.modes).map((name, _) => "the mode of {name}")
  log.note_names(@name, "changed", changed_modes)
  @record.begin(trial)
  @run_trial()
}

fn Deployer.keep_installed(edit self, rendering: Rendering) -> Outcome {
  log.note(@name, "the files are unchanged")
  @record.accept(rendering, @service.file_modes())
  @conclude_accepted()
}

// The modes are looked at last, since a command may have changed one, or the config may have. One
// that the config has widened has to wait for the next change, so it's trouble too.
fn Deployer.conclude_accepted(edit self) -> Outcome {
  is_mended = @mend_modes()
  @conclude(if is_mended { :in_place } else { :trouble })
}

// Returns false if any mode is left wrong.
pub fn Deployer.mend_modes(edit self) -> Bool {
  claim if result { are_modes_right(@service) }
  claim identical(@record, old @record) and identical(@service, old @service)

  // It goes by this service's config and record, and leaves a trial's files alone.
  claim never uses files except [Mender.mend]
  claim before Mender.mend(_, service, history) {
    not (old self).has_trial()
      and identical(service, (old self).service)
      and identical(history, (old self).record.modes)
  }

  not @has_trial() and @mender.mend(@service, @record.modes)
}

// Logs only the names of the values, since some may be secrets.
fn Deployer.note_changes(self, heading: Str, inputs: Inputs) {
  claim if @record.accepted is some(accepted) {
    any log.note_names(_, _, logged) returned _ { logged == inputs.changed_since(accepted) }
  }

  earlier = @record.accepted else return log.note(@name, "{heading}: the first rendering")
  names = inputs.changed_since(earlier)
  if names.is_empty() {
    log.note(@name, "{heading}: no input, but the installed files were edited")
  }

  log.note_names(@name, heading, names)
}

fn Deployer.run_trial(edit self) -> Outcome {
  proved require @has_trial()
  spec start = (old @record).trial else never

  // The new files are written only as the first step, and after that only the previous ones are.
  claim before files.put(folder, names, wanted, _) {
    is_about(folder, names, old self, start.rendering)
      and (identical(wanted, start.previous)
        or identical(wanted, start.rendering.files)
          and start.phase is :installing
          and Deployer.take_step never returned _)
  }

  claim before files.put(_, _, wanted, with_modes) {
    given = (old self).service.file_modes()
    identical(wanted, start.previous)
        and with_modes == modes.to_restore(start.previous_modes, start.modes, given)
      or identical(wanted, start.rendering.files) and are_modes_of(start, given, with_modes)
  }

  // The service isn't asked to load them until a restart would know that they had been installed,
  claim before commands.reload(_, _, _) {
    if start.phase is :installing {
      was_written(start.rendering.files) and was_saved_at(:reloading)
    }
  }

  // and its health only counts after it has loaded them.
  claim before health.await(_, _, _) { start.phase is :probing or commands.reload returned :passed }

  // A healthy service keeps the new files, and no other does.
  claim if result is :in_place { health.await returned :passed }
  claim before files.put(_, _, _, _) { health.await never returned :passed }
  claim if health.await returned :passed {
    @record.trial is none and @record.accepted == start.rendering.inputs
  }

  // They have their modes after the last command has run.
  claim after health.await(_, _, _) returned :passed {
    result is :trouble or are_modes_right((old self).service)
  }

  // A failure is followed by a rollback.
  claim not has_failed(start) or (result is not :in_place and is_rolled_back(@record, start))

  // So is a health check that couldn't be made, unless a write fails, which leaves it to resume.
  claim not is_unprobed(start)
    or result is :trouble
      and if @record.trial is some(left) {
        left.phase is :undoing_unprobed and (Deployer.save failed _ or files.put failed _)
      } else {
        Deployer.reload_previous called
      }

  claim before Deployer.reload_previous(_) { was_written(start.previous) }
  claim before Deployer.note_changes(deployer, _, inputs) {
    inputs == start.rendering.inputs and deployer.record.accepted == (old @record).accepted
  }

  // Wherever a kill comes, the saved record has the previous files for as long as they're needed.
  claim before Deployer.save(saved) {
    is_trying(saved.record, start) or health.await returned :passed or was_written(start.previous)
  }

  // A rollback doesn't wait for a save. Each one after it has the rejection, and any reload that's
  // owed.
  claim before Deployer.save(saved) {
    if has_failed(start) {
      (any Deployer.take_step(_, trial, _) returned _ { trial.phase is :undoing_rejected })
        and saved.record.rejected == start.rendering.inputs
        and (saved.record.trial is not none
          or saved.record.owes_reload
          or Deployer.reload_previous called)
    }
  }

  claim result is :trouble or is_settled(@record)
  claim if old @record.owes_reload and start.phase is not :probing {
    @record.owes_reload or commands.reload returned :passed
  }

  // Files are only rejected for a failure, and never for a lack of resources.
  claim if result is :rejected { has_failed(start) }
  claim has_failed(start) or @record.rejected is none or @record.rejected == (old @record).rejected
  claim if Deployer.take_step returned :starved(_) { not has_failed(start) }

  // There's only trouble for that, or if a write, a reload or a change of mode failed.
  claim if result is :trouble {
    start.phase is :undoing_unloaded
      or is_unprobed(start)
      or Deployer.take_step returned :starved(_)
      or Deployer.save failed _
      or files.usual_modes failed _
      or files.put failed _
      or @record.owes_reload
      or Deployer.mend_modes returned false
  }

  var last_step_ended = Clock.monotonic()
  loop {
    invariant is_trying(@record, start)
    invariant identical(@service, (old self).service)
    invariant @record.accepted == (old @record).accepted
    invariant @record.owes_reload == (old @record).owes_reload
    invariant health.await never returned :passed
    invariant has_failed(start) == (@record.trial?.phase == :undoing_rejected)
    invariant is_unprobed(start) == (@record.trial?.phase == :undoing_unprobed)
    invariant has_failed(start) or @record.rejected == (old @record).rejected
    invariant if Deployer.take_step returned :starved(_) { is_unprobed(start) }
    invariant if @record.trial?.phase == :installing {
      start.phase is :installing and Deployer.take_step never returned _
    }

    invariant if @record.trial?.phase == :probing {
      start.phase is :probing or commands.reload returned :passed
    }

    invariant if @record.trial?.phase == :undoing_unloaded {
      start.phase is :undoing_unloaded
        or Deployer.save failed _
        or files.usual_modes failed _
        or files.put failed _
    }

    invariant if start.phase is :installing
        and @record.trial is some(Trial {
          phase: :reloading | :probing | :undoing_rejected | :undoing_unprobed,
          ..,
        }) {
      was_written(start.rendering.files) and was_saved_at(:reloading)
    }

    trial = @record.trial else panic("a trial lasts until it has an outcome")
    verdict = @take_step(trial, last_step_ended)
    last_step_ended = Clock.monotonic()
    if verdict is :failed(reason) | :undecided(reason) | :starved(reason) {
      log.note(@name, "{failure_words(trial.phase, verdict)}: {reason}")
    }

    new_modes = modes.changed(trial.previous_modes, @service.file_modes())
    previous_modes = copy trial.previous_modes
    match @record.advance(verdict) {
      // A large record is slow to save, so a rollback doesn't wait for it. See `resume_trial`.
      :go_to(:undoing_rejected | :undoing_unprobed) => {}
      // If the saved record still said to install them, a restart would bring back rejected files.
      :go_to(:reloading) => if not @try_save() {
        log.note(@name, "taking the files out again, without a reload")
        @record.give_up_unloaded()
        _ = @try_save()
      }
      :go_to(_) => _ = @try_save()
      :accepted => {
        log.note(@name, "reloaded, and healthy")
        return @conclude_accepted()
      }
      :undone_rejected => {
        log.note(@name, "restored the previous files")
        @record.reject_modes(new_modes, previous_modes)
        @note_changes("rolled back", @record.rejected else panic("restored files were rejected"))
        _ = @try_save()
        @reload_previous()
        return @conclude(:rejected)
      }
      :undone_unprobed => {
        log.note(@name, "restored the previous files, until the change can be tried again")
        _ = @try_save()
        @reload_previous()
        return @conclude(:trouble)
      }
      :undone_unloaded | :stuck => return @conclude(:trouble)
    }
  }
}

fn Deployer.reload_previous(edit self) {
  // The reload is owed until one works.
  claim commands.reload called
  claim before commands.reload(words, _, _) { words == (old self).service.reload }
  claim @record.owes_reload == (old @record.owes_reload and commands.reload never returned :passed)

  match @reload() {
    :passed => {
      log.note(@name, "reloaded the previous files")
      @record.note_reload()
    }
    :failed(reason) | :undecided(reason) | :starved(reason) =>
      log.note(@name, "can't reload the previous files: {reason}")
  }
}

table failure_words(phase: Phase, verdict: Verdict) -> Str {
  :installing | _           => "can't install the files"
  :reloading  | :starved(_) => "can't reload the service yet"
  :reloading  | _           => "the reload failed"
  :probing    | :starved(_) => "can't check the service's health"
  :probing    | _           => "the health check failed"
  _           | _           => "can't restore the previous files"
}

fn Deployer.take_step(self, trial: Trial, last_step_ended: MonotonicTime) -> Verdict {
  // New files are only written once the record is saved, and otherwise it's the previous ones.
  claim before files.put(_, _, wanted, with_modes) {
    if trial.phase is :installing {
      wanted == trial.rendering.files
        and Deployer.save returned _
        and are_modes_of(trial, @service.file_modes(), with_modes)
    } else {
      wanted == trial.previous
        and with_modes == modes.to_restore(trial.previous_modes, trial.modes, @service.file_modes())
    }
  }

  claim before health.await(health, _, _) { identical(health, @service.health) }
  claim before commands.reload(words, _, _) { words == @service.reload }

  // A step passes only if its work was done.
  claim if result is :passed {
    match trial.phase {
      :installing | :undoing_unloaded | :undoing_rejected | :undoing_unprobed =>
        files.put returned _
      :reloading => commands.reload returned :passed
      :probing => health.await returned :passed
    }
  }

  claim (result is :starved(_))
    == (commands.reload returned :starved(_) or health.await returned :starved(_))

  names = trial.rendering.files.keys()
  given = @service.file_modes()
  {
    match trial.phase {
      :installing => {
        @save()  // No file is replaced until its previous contents are safe.
        usual =
          files.usual_modes(@service.folder, modes.added(trial.rendering.files, trial.modes, given))
        with_modes = modes.to_install(trial.modes, given, usual)
        files.put(@service.folder, names, trial.rendering.files, with_modes)
      }
      :undoing_unloaded | :undoing_rejected | :undoing_unprobed => {
        if trial.phase is :undoing_unprobed { @save_before_undoing() }
        with_modes = modes.to_restore(trial.previous_modes, trial.modes, given)
        files.put(@service.folder, names, trial.previous, with_modes)
      }
      :reloading => return @reload()
      :probing => return health.await(@service.health, last_step_ended, "{@workspace}/health.log")
    }
  } catch e {
    return :undecided(e.unquoted())
  }

  :passed
}

// If a restart found unprobed files gone, and no record of why, it would reject them. But the
// previous ones have to go back in time, even on a slow or full disk. With no open files to spare
// they can't.
fn Deployer.save_before_undoing(self) {
  tasks.limit_waits(500ms, () => @save()) catch e {
    if e.reason is :too_many { fail e }
  }
}

fn Deployer.reload(self) -> Verdict {
  commands.reload(@service.reload, @service.timeout.length, "{@workspace}/reload.log")
}

// The rest are terms for the claims. `start` is a trial as it was when the call began.

// The service was asked to load the files on trial, and failed or didn't become healthy.
spec fn has_failed(start: Trial) -> Bool {
  start.phase is :undoing_rejected
    or any Deployer.take_step(_, trial, _) returned verdict {
      trial.phase is :reloading | :probing and verdict is :failed(_) | :undecided(_)
    }
}

// Its probes couldn't start.
spec fn is_unprobed(start: Trial) -> Bool {
  start.phase is :undoing_unprobed or health.await returned :starved(_)
}

// These are the rendering's files, in the service's folder.
spec fn is_about(folder: Path, names: [Text], deployer: Deployer, rendering: Rendering) -> Bool {
  identical(folder, deployer.service.folder) and names == rendering.files.keys()
}

spec fn was_written(wanted: FileSet) -> Bool {
  any files.put(_, _, written, _) returned _ { identical(written, wanted) }
}

spec fn was_saved_at(phase: Phase) -> Bool {
  any Deployer.save(saved) returned _ { saved.record.trial?.phase == phase }
}

spec fn is_installed(rendering: Rendering) -> Bool {
  any files.read(_, _) returned found { found == rendering.files }
}

// These are the modes that the trial's files were rendered for, less any access that's gone since.
spec fn are_modes_of(trial: Trial, given: Modes, with_modes: Modes) -> Bool {
  any files.usual_modes(_, names) returned usual {
    names == modes.added(trial.rendering.files, trial.modes, given)
      and with_modes == modes.to_install(trial.modes, given, usual)
  }
}

// Nothing is left to do, and the record has been saved.
spec fn is_settled(record: Record) -> Bool {
  record.trial is none
    and not record.owes_reload
    and last Deployer.save(saved) returned _
    and identical(saved.record, record)
}

// The record has this trial, at some phase.
spec fn is_trying(record: Record, start: Trial) -> Bool {
  record.trial is some(trial) and identical(trial, Trial { ..start, phase: trial.phase })
}

// The files are rejected. The previous ones are back, the changes are logged and a reload was asked
// for, unless a write failed, which leaves the rollback to be resumed.
spec fn is_rolled_back(record: Record, start: Trial) -> Bool {
  record.rejected == start.rendering.inputs
    and if record.trial is some(left) {
      left.phase is :undoing_rejected and is_trying(record, start) and files.put failed _
    } else {
      was_written(start.previous)
        and Deployer.note_changes called
        and Deployer.reload_previous called
    }
}
