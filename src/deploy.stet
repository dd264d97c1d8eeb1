// Takes one service from a rendering to running on its files.
import io
import ./commands { Verdict }
import ./config { Config, Service }
import ./files
import ./health
import ./log
import ./render { FileSet, Rendering }
import ./rollout { Phase, Progress, Record, Trial }

// After `:trouble`, which is no fault of the files, the same rendering is worth trying again.
pub type Outcome = in_place | rejected | trouble

// `workspace` is the service's own part of the state folder.
pub type Deployer { name: Text, service: Service, workspace: Path, record: Record }

pub fn Deployer.open(config: Config, name: Str, service: Service) -> Deployer {
  workspace: Path = "{config.state_folder}/{name}"
  io.make_private_folders(workspace)
  Deployer { name, service, workspace, record: Record.new() }
}

pub fn Deployer.deploy(edit self, rendering: Rendering) -> Outcome {
  installed = files.read(@service.folder, rendering.files.keys()) catch e {
    log.note(@name, "can't read the installed files: {e.unquoted()}")
    return :trouble
  }

  match @record.decide(rendering, installed) {
    :unchanged => {
      log.note(@name, "the files are unchanged")
      @record.accept(rendering.inputs)
      return :in_place
    }
    :already_rejected => {
      log.note(@name, "these files were rejected, and no input has changed since")
      return :rejected
    }
    :attempt => {}
  }

  match @check(rendering.files) {
    :passed => {}
    :failed(reason) => {
      log.note(@name, "the checker rejected the files: {reason}")
      @record.reject(rendering.inputs)
      return :rejected
    }
    :not_run(reason) => {
      log.note(@name, "can't check the files: {reason}")
      return :trouble
    }
  }

  @record.begin(rendering, installed)
  @run_trial()
}

fn Deployer.run_trial(edit self) -> Outcome {
  loop {
    trial = @record.trial else panic("a trial lasts until it has an outcome")
    verdict = @take_step(trial)
    if verdict is :failed(reason) | :not_run(reason) {
      log.note(@name, "{failure_words(trial.phase)}: {reason}")
    }

    match @record.advance(verdict) {
      :go_to(_) => {}
      :accepted => {
        log.note(@name, "reloaded, and healthy")
        return :in_place
      }
      :rolled_back => {
        log.note(@name, "rolled back to the previous files")
        return :rejected
      }
      :withdrawn | :stuck => return :trouble
    }
  }
}

table failure_words(phase: Phase) -> Str {
  :installing                => "can't install the files"
  :reloading                 => "the reload failed"
  :probing                   => "the health check failed"
  :withdrawing or :restoring => "can't restore the previous files"
  :reloading_previous        => "the reload of the previous files failed"
}

fn Deployer.take_step(self, trial: Trial) -> Verdict {
  names = trial.rendering.files.keys()
  {
    match trial.phase {
      :installing => files.put(@service.folder, names, trial.rendering.files)
      :withdrawing | :restoring => files.put(@service.folder, names, trial.previous)
      :reloading | :reloading_previous => return @reload()
      :probing => return health.await(@service.health, "{@workspace}/health.log")
    }
  } catch e {
    return :not_run(e.unquoted())
  }

  :passed
}

fn Deployer.check(self, candidate: FileSet) -> Verdict {
  staged = files.stage("{@workspace}/staged", candidate) catch e { return :not_run(e.unquoted()) }
  words = @service.check.map(word => word.replace(`{staged}`, staged))
  commands.ask(words, @service.timeout.length, "{@workspace}/check.log")
}

fn Deployer.reload(self) -> Verdict {
  commands.reload(@service.reload, @service.timeout.length, "{@workspace}/reload.log")
}
