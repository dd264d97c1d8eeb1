// The rules for trying a rendering on a service, and what has to be remembered to keep them.
import bytes { Bytes }
import ./commands { Verdict }
import ./inputs { Inputs }
import ./modes { ModeHistory, Modes }
import ./render { FileSet, Rendering }

// The next step of a trial. The last three all put the previous files back. They differ in how far
// the new ones got, and so in what follows.
pub type Phase =
  | installing
  | reloading
  | probing
  | undoing_unloaded  // The install failed. No reload follows, and they're tried again.
  | undoing_rejected  // The reload or the health check failed. A reload follows, and no new try.
  | undoing_unprobed  // The probes couldn't start. A reload follows, and they're tried again.

// These are the names that records have always had.
pub Phase is Bytes {
  undoing_unloaded as "withdrawing"
  undoing_rejected as "restoring"
  undoing_unprobed as "retreating"
}

// A change that has begun and isn't settled. `previous` lacks the files that didn't exist.
pub data Trial {
  rendering: Rendering,
  previous: FileSet,
  phase: Phase = :installing,
  modes: Modes = Map(),  // as the config had them when it began
  previous_modes: Modes = Map(),
}

// After `:stuck`, the trial stays in the record, to be resumed.
pub type Ending = accepted | undone_unloaded | undone_rejected | undone_unprobed | stuck

pub type Progress = go_to(Phase) | ended(Ending)

table progress(phase: Phase, verdict: Verdict) -> Progress {
  :installing            | :passed     => :go_to(:reloading)
  :installing            | _           => :go_to(:undoing_unloaded)
  :reloading             | :passed     => :go_to(:probing)
  :reloading             | :starved(_) => :ended(:stuck)
  :probing               | :passed     => :ended(:accepted)
  :probing               | :starved(_) => :go_to(:undoing_unprobed)
  :reloading or :probing | _           => :go_to(:undoing_rejected)
  :undoing_unloaded      | :passed     => :ended(:undone_unloaded)
  :undoing_rejected      | :passed     => :ended(:undone_rejected)
  :undoing_unprobed      | :passed     => :ended(:undone_unprobed)
  _                      | _           => :ended(:stuck)
}

pub type Decision = unchanged | already_rejected | attempt

pub type Record {
  // What the installed files were last rendered from.
  pub readonly accepted: Inputs? = none,
  // What the last rendering was made from, if it was rejected.
  pub readonly rejected: Inputs? = none,
  pub readonly trial: Trial? = none,
  // The previous files are back, but the service may still be running on rejected ones. This isn't
  // a phase of the trial, since a reload that keeps failing mustn't keep out better files.
  pub readonly owes_reload: Bool = false,
  pub readonly modes: ModeHistory = ModeHistory {},
}
  // There's never a trial, and so never a reload, of the files that a service already had.
  claim if @trial is some(trial) { trial.rendering.files != trial.previous }
  // Files that are being rolled back are already known as rejected.
  claim if @trial is some(trial) and trial.phase is :undoing_rejected {
    @rejected == trial.rendering.inputs
  }

pub Record is Bytes

pub fn Record.new() -> Record { Record {} }

pub fn Record.decide(self, rendering: Rendering, installed: FileSet) -> Decision {
  claim (result is :unchanged) == (rendering.files == installed)
  claim (result is :attempt) == (rendering.files != installed and @rejected != rendering.inputs)

  if rendering.files == installed { return :unchanged }
  if @rejected == rendering.inputs { :already_rejected } else { :attempt }
}

// Notes that the installed files are what these inputs give. If they were rejected, then someone
// put them there by hand, which changes no input.
pub fn Record.accept(edit self, rendering: Rendering, given: Modes) {
  require @trial is none

  @accepted = rendering.inputs
  @modes = ModeHistory.of(rendering.files, given)
  if @rejected != rendering.inputs { @rejected = none }
}

pub fn Record.reject(edit self, inputs: Inputs) {
  require @trial is none

  @rejected = inputs
}

pub fn Record.begin(edit self, trial: Trial) {
  require @trial is none
  proved require trial.rendering.files != trial.previous and trial.phase is :installing
  claim identical(@trial, trial)

  @rejected = none
  @trial = trial
}

// Gives up on files that are installed, before the service has been asked to load them.
pub fn Record.give_up_unloaded(edit self) {
  proved require @trial is some(Trial { phase: :reloading, .. })

  edit trial = @trial else panic("there's a trial")
  trial.phase = :undoing_unloaded
}

pub fn Record.note_reload(edit self) { @owes_reload = false }

// Takes the trial on from a step that ended with this verdict. `given` has the config's modes.
pub fn Record.advance(edit self, verdict: Verdict, given: Modes) -> Progress {
  require @trial is not none

  // New files are only kept after a health check that passed.
  claim (result is :ended(:accepted))
    == (old @trial is some(Trial { phase: :probing, .. }) and verdict is :passed)

  // A failed reload or health check starts a rollback,
  claim if old @trial is some(Trial { phase: :reloading | :probing, .. })
      and verdict is :failed(_) | :undecided(_) {
    @trial is some(Trial { phase: :undoing_rejected, .. })
  }

  // which goes on until the previous files are back, and then owes the service a reload.
  claim if old @trial is some(Trial { phase: :undoing_rejected, .. }) {
    identical(@rejected, old @rejected)
      and if verdict is :passed {
        @trial is none and @owes_reload
      } else {
        identical(@trial, old @trial)
      }
  }

  // They're accepted with the modes that they were rendered for, whatever the config says by now.
  claim if result is :ended(:accepted) and old @trial is some(trial) {
    identical(@modes, ModeHistory.of(trial.rendering.files, trial.modes))
  }

  // A lack of resources rejects nothing.
  claim if verdict is :starved(_) { identical(@rejected, old @rejected) }

  // No step changes which files there are to go back to.
  claim if old @trial is some(before) and @trial is some(after) {
    identical(after, Trial { ..before, phase: after.phase })
  }

  edit trial = @trial else panic("there's a trial")
  next = progress(trial.phase, verdict)
  match next {
    :go_to(phase) => {
      trial.phase = phase
      if phase is :undoing_rejected { @rejected = trial.rendering.inputs }
    }
    :ended(:accepted) => self = Record {
      accepted: trial.rendering.inputs,
      modes: ModeHistory.of(trial.rendering.files, trial.modes),
    }
    :ended(:stuck) => {}
    :ended(undone) => {
      if undone is :undone_rejected { @modes.roll_back(trial.previous_modes, given) }
      if undone is not :undone_unloaded { @owes_reload = true }
      @trial = none
    }
  }

  next
}
