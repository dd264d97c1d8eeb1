// Runs a trial: installs the new files, reloads the service, checks its health, and goes back to
// the previous files if it has to. rollout.stet has the rules for which step comes next.
part of deploy

fn Deployer.resume_trial(edit self) -> Outcome {
  proved require @has_trial()
  spec start = (old @record).trial else never

  // It goes on from the recorded step, but files that may have been half rolled back aren't loaded
  // or probed. Their rollback is finished instead.
  claim before Deployer.run_trial(deployer) {
    is_trying(deployer.record, start)
      and if start.phase is :reloading | :probing {
        any files.read(folder, names) returned found {
          is_about(folder, names, old self, start.rendering)
            and deployer.record.trial?.phase
              == if found == start.rendering.files { start.phase } else { :undoing_rejected }
        }
      } else {
        deployer.record.trial?.phase == start.phase
      }
  }

  // Only files that can't be read put it off, and then the trial is kept.
  claim Deployer.run_trial called
    or (files.read failed _ and result is :trouble and identical(@record, old @record))

  trial = @record.trial else panic("there's a trial to resume")
  log.note(@name, "resuming an unfinished change")
  if trial.phase is :reloading | :probing {
    // A rollback may have begun that wasn't recorded, and left some files of each set.
    installed = @installed(trial.rendering) else return :trouble
    if installed != trial.rendering.files {
      log.note(@name, "the files on trial are no longer in place")
      _ = @record.advance(:failed("they were replaced"), @service.file_modes())
    }
  }

  @run_trial()
}

fn Deployer.run_trial(edit self) -> Outcome {
  proved require @has_trial()
  spec start = (old @record).trial else never

  // Its steps alone write files and probe the service.
  claim never uses files.put except [Deployer.take_steps]
  claim never uses health.await except [Deployer.take_steps]
  claim Deployer.take_steps.calls.size == 1
  claim before Deployer.take_steps(deployer) { identical(deployer, old self) }
  claim before commands.reload(_, _, _) { may_reload(start) }
  claim before Deployer.save(saved) { may_save(saved.record, start) }

  // A healthy service keeps the new files, and no other does.
  claim if result is :in_place { health.await returned :passed }
  claim if health.await returned :passed {
    @record.trial is none and @record.accepted == start.rendering.inputs
  }

  // They have their modes after the last command has run.
  claim after health.await(_, _, _) returned :passed {
    result is :trouble or are_modes_right((old self).service)
  }

  // A failure is followed by a rollback, and a health check that couldn't be made is undone too.
  claim not has_failed(start) or (result is not :in_place and is_rolled_back(@record, start))
  claim not is_unprobed(start) or (result is :trouble and is_undone_unprobed(@record))
  claim before Deployer.reload_previous(_) { was_written(start.previous) }
  claim before Deployer.note_changes(deployer, _, inputs) {
    inputs == start.rendering.inputs and deployer.record.accepted == (old @record).accepted
  }

  claim result is :trouble or is_settled(@record)
  claim if old @record.owes_reload and start.phase is not :probing {
    @record.owes_reload or commands.reload returned :passed
  }

  // Files are only rejected for a failure, and never for a lack of resources.
  claim if result is :rejected { has_failed(start) }
  claim if result is :rejected and start.phase is :installing {
    identical(@record.rejected, start.rendering.inputs)
  }

  claim has_failed(start) or @record.rejected is none or @record.rejected == (old @record).rejected
  claim if Deployer.take_step returned :starved(_) { not has_failed(start) }

  // There's only trouble if it's interrupted, or if a reload or a change of mode failed.
  claim if result is :trouble {
    is_interrupted(start) or @record.owes_reload or Deployer.mend_modes returned false
  }

  match @take_steps() {
    :accepted => {
      log.note(@name, "reloaded, and healthy")
      @conclude_accepted()
    }
    :undone_rejected => {
      log.note(@name, "restored the previous files")
      @note_changes("rolled back", @record.rejected else panic("restored files were rejected"))
      @conclude_with_reload(:rejected)
    }
    :undone_unprobed => {
      log.note(@name, "restored the previous files, until the change can be tried again")
      @conclude_with_reload(:trouble)
    }
    :undone_unloaded | :stuck => @conclude(:trouble)
  }
}

// The record is saved first, so that a restart knows that the reload is owed.
fn Deployer.conclude_with_reload(edit self, outcome: Outcome) -> Outcome {
  _ = @try_save()
  @reload_previous()
  @conclude(outcome)
}

// Takes steps until the trial ends, or can go no further for now.
fn Deployer.take_steps(edit self) -> Ending {
  proved require @has_trial()
  spec start = (old @record).trial else never

  // The new files are written only as the first step, and after that only the previous ones are.
  claim before files.put(folder, names, wanted, _) {
    is_about(folder, names, old self, start.rendering)
      and (identical(wanted, start.previous)
        or identical(wanted, start.rendering.files)
          and start.phase is :installing
          and Deployer.take_step never returned _)
  }

  claim before files.put(_, _, wanted, with_modes) {
    entries = (old self).service.file_modes()
    identical(wanted, start.previous)
        and with_modes == modes.to_restore(start.previous_modes, start.modes, entries)
      or identical(wanted, start.rendering.files) and are_modes_of(start, entries, with_modes)
  }

  // The service's health only counts after it has loaded the files, and then they stay.
  claim before health.await(_, _, _) { start.phase is :probing or commands.reload returned :passed }
  claim before files.put(_, _, _, _) { health.await never returned :passed }

  given = @service.file_modes()
  var last_step_ended = Clock.monotonic()
  loop {
    invariant is_trying(@record, start)
    invariant identical(@service, (old self).service)
    invariant @record.accepted == (old @record).accepted
    invariant @record.owes_reload == (old @record).owes_reload
    invariant health.await never returned :passed
    invariant has_failed(start) == (@record.trial?.phase == :undoing_rejected)
    invariant is_unprobed(start) == (@record.trial?.phase == :undoing_unprobed)
    invariant has_failed(start) or @record.rejected == (old @record).rejected
    invariant if has_failed(start) and start.phase is :installing {
      identical(@record.rejected, start.rendering.inputs)
    }

    invariant if Deployer.take_step returned :starved(_) { is_unprobed(start) }
    invariant if @record.trial?.phase == :installing {
      start.phase is :installing and Deployer.take_step never returned _
    }

    invariant if @record.trial?.phase == :probing {
      start.phase is :probing or commands.reload returned :passed
    }

    invariant if @record.trial?.phase == :undoing_unloaded { has_failed_to_write(start) }
    invariant @record.trial is some(Trial { phase: :installing | :undoing_unloaded, .. })
      or may_reload(start)

    trial = @record.trial else panic("a trial lasts until it has an outcome")
    verdict = @take_step(trial, last_step_ended)
    last_step_ended = Clock.monotonic()
    if verdict is :failed(reason) | :undecided(reason) | :starved(reason) {
      log.note(@name, "{failure_words(trial.phase, verdict)}: {reason}")
    }

    match @record.advance(verdict, given) {
      :go_to(phase) => @save_progress(phase)
      :ended(ending) => return ending
    }
  }
}

fn Deployer.save_progress(edit self, next: Phase) {
  proved require @record.trial?.phase == next

  match next {
    // A large record is slow to save, so a rollback doesn't wait for it. See `resume_trial`.
    :undoing_rejected | :undoing_unprobed => {}
    // If the saved record still said to install them, a restart would bring back rejected files.
    :reloading => if not @try_save() {
      log.note(@name, "taking the files out again, without a reload")
      @record.give_up_unloaded()
      _ = @try_save()
    }
    :installing | :probing | :undoing_unloaded => _ = @try_save()
  }
}

fn Deployer.reload_previous(edit self) {
  // The reload is owed until one works.
  claim commands.reload called
  claim before commands.reload(words, _, _) { words == (old self).service.reload }
  claim @record.owes_reload == (old @record.owes_reload and commands.reload never returned :passed)

  match @reload() {
    :passed => {
      log.note(@name, "reloaded the previous files")
      @record.note_reload()
    }
    :failed(reason) | :undecided(reason) | :starved(reason) =>
      log.note(@name, "can't reload the previous files: {reason}")
  }
}

table failure_words(phase: Phase, verdict: Verdict) -> Str {
  :installing | _           => "can't install the files"
  :reloading  | :starved(_) => "can't reload the service yet"
  :reloading  | _           => "the reload failed"
  :probing    | :starved(_) => "can't check the service's health"
  :probing    | _           => "the health check failed"
  _           | _           => "can't restore the previous files"
}

fn Deployer.take_step(self, trial: Trial, last_step_ended: MonotonicTime) -> Verdict {
  // New files are only written once the record is saved, and otherwise it's the previous ones.
  claim before files.put(_, _, wanted, with_modes) {
    if trial.phase is :installing {
      wanted == trial.rendering.files
        and Deployer.save returned _
        and are_modes_of(trial, @service.file_modes(), with_modes)
    } else {
      wanted == trial.previous
        and with_modes == modes.to_restore(trial.previous_modes, trial.modes, @service.file_modes())
    }
  }

  claim before health.await(health, _, _) { identical(health, @service.health) }
  claim before commands.reload(words, _, _) { words == @service.reload }

  // A step passes only if its work was done.
  claim if result is :passed {
    match trial.phase {
      :installing | :undoing_unloaded | :undoing_rejected | :undoing_unprobed =>
        files.put returned _
      :reloading => commands.reload returned :passed
      :probing => health.await returned :passed
    }
  }

  claim (result is :starved(_))
    == (commands.reload returned :starved(_) or health.await returned :starved(_))

  names = trial.rendering.files.keys()
  given = @service.file_modes()
  {
    match trial.phase {
      :installing => {
        @save()  // No file is replaced until its previous contents are safe.
        usual =
          files.usual_modes(@service.folder, modes.added(trial.rendering.files, trial.modes, given))
        with_modes = modes.to_install(trial.modes, given, usual)
        files.put(@service.folder, names, trial.rendering.files, with_modes)
      }
      :undoing_unloaded | :undoing_rejected | :undoing_unprobed => {
        if trial.phase is :undoing_unprobed { @save_before_undoing() }
        with_modes = modes.to_restore(trial.previous_modes, trial.modes, given)
        files.put(@service.folder, names, trial.previous, with_modes)
      }
      :reloading => return @reload()
      :probing => return health.await(@service.health, last_step_ended, "{@workspace}/health.log")
    }
  } catch e {
    return :undecided(e.unquoted())
  }

  :passed
}

// If a restart found unprobed files gone, and no record of why, it would reject them. But the
// previous ones have to go back in time, even on a slow or full disk. With no open files to spare
// they can't.
fn Deployer.save_before_undoing(self) {
  tasks.limit_waits(500ms, () => @save()) catch e {
    if e.reason is :too_many { fail e }
  }
}

fn Deployer.reload(self) -> Verdict {
  commands.reload(@service.reload, @service.timeout.length, "{@workspace}/reload.log")
}

// The rest are terms for the claims. `start` is a trial as it was when the call began.

// The service was asked to load the files on trial, and failed or didn't become healthy.
spec fn has_failed(start: Trial) -> Bool {
  start.phase is :undoing_rejected
    or any Deployer.take_step(_, trial, _) returned verdict {
      trial.phase is :reloading | :probing and verdict is :failed(_) | :undecided(_)
    }
}

// Its probes couldn't start.
spec fn is_unprobed(start: Trial) -> Bool {
  start.phase is :undoing_unprobed or health.await returned :starved(_)
}

// A write failed or resources ran short, either now or before the trial was resumed.
spec fn is_interrupted(start: Trial) -> Bool {
  has_failed_to_write(start) or is_unprobed(start) or Deployer.take_step returned :starved(_)
}

spec fn has_failed_to_write(start: Trial) -> Bool {
  start.phase is :undoing_unloaded
    or Deployer.save failed _
    or files.usual_modes failed _
    or files.put failed _
}

// The service isn't asked to load files until a restart would know that they had been installed.
spec fn may_reload(start: Trial) -> Bool {
  if start.phase is :installing {
    was_written(start.rendering.files) and was_saved_at(:reloading)
  } else {
    true
  }
}

// Wherever a kill comes, the saved record has the previous files for as long as they're needed. A
// rollback doesn't wait for a save, and each one after it has the rejection and any owed reload.
spec fn may_save(record: Record, start: Trial) -> Bool {
  (is_trying(record, start) or health.await returned :passed or was_written(start.previous))
    and if has_failed(start) {
      (any Deployer.take_step(_, trial, _) returned _ { trial.phase is :undoing_rejected })
        and record.rejected == start.rendering.inputs
        and (record.trial is not none or record.owes_reload or Deployer.reload_previous called)
    }
}

spec fn was_written(wanted: FileSet) -> Bool {
  any files.put(_, _, written, _) returned _ { identical(written, wanted) }
}

spec fn was_saved_at(phase: Phase) -> Bool {
  any Deployer.save(saved) returned _ { saved.record.trial?.phase == phase }
}

// These are the modes that the trial's files were rendered for, less any access that's gone since.
spec fn are_modes_of(trial: Trial, given: Modes, with_modes: Modes) -> Bool {
  any files.usual_modes(_, names) returned usual {
    names == modes.added(trial.rendering.files, trial.modes, given)
      and with_modes == modes.to_install(trial.modes, given, usual)
  }
}

// The record has this trial, at some phase.
spec fn is_trying(record: Record, start: Trial) -> Bool {
  record.trial is some(trial) and identical(trial, Trial { ..start, phase: trial.phase })
}

// The files are rejected. The previous ones are back, the changes are logged and a reload was asked
// for, unless a write failed, which leaves the rollback to be resumed.
spec fn is_rolled_back(record: Record, start: Trial) -> Bool {
  record.rejected == start.rendering.inputs
    and if record.trial is some(left) {
      left.phase is :undoing_rejected and is_trying(record, start) and files.put failed _
    } else {
      was_written(start.previous)
        and Deployer.note_changes called
        and Deployer.reload_previous called
    }
}

// A reload was asked for, unless a write failed, which leaves the undoing to be resumed.
spec fn is_undone_unprobed(record: Record) -> Bool {
  if record.trial is some(left) {
    left.phase is :undoing_unprobed and (Deployer.save failed _ or files.put failed _)
  } else {
    Deployer.reload_previous called
  }
}
