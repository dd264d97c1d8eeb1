// Takes one service from a rendering to running on its files.
import io
import ./commands { Verdict }
import ./config { Config, Service }
import ./files
import ./log
import ./render { FileSet, Rendering }

// After `:trouble`, which is no fault of the files, the same rendering is worth trying again.
pub type Outcome = in_place | rejected | trouble

// `workspace` is the service's own part of the state folder.
pub type Deployer { name: Text, service: Service, workspace: Path }

pub fn Deployer.open(config: Config, name: Str, service: Service) -> Deployer {
  workspace: Path = "{config.state_folder}/{name}"
  io.make_private_folders(workspace)
  Deployer { name, service, workspace }
}

pub fn Deployer.deploy(edit self, rendering: Rendering) -> Outcome {
  @try_deploy(rendering) catch e {
    log.note(@name, "can't use a file: {e.unquoted()}")
    :trouble
  }
}

fn Deployer.try_deploy(edit self, rendering: Rendering) -> Outcome {
  names = rendering.files.keys()
  if files.read(@service.folder, names) == rendering.files {
    log.note(@name, "the files are unchanged")
    return :in_place
  }

  match @check(rendering.files) {
    :passed => {}
    :failed(reason) => {
      log.note(@name, "the checker rejected the files: {reason}")
      return :rejected
    }
    :not_run(reason) => {
      log.note(@name, "can't check the files: {reason}")
      return :trouble
    }
  }

  files.put(@service.folder, names, rendering.files)
  if @reload() is :failed(reason) | :not_run(reason) {
    log.note(@name, "the reload failed: {reason}")
    return :rejected
  }

  log.note(@name, "reloaded")
  :in_place
}

fn Deployer.check(self, candidate: FileSet) -> Verdict {
  staged = files.stage("{@workspace}/staged", candidate)
  words = @service.check.map(word => word.replace(`{staged}`, staged))
  commands.ask(words, @service.timeout.length, "{@workspace}/check.log")
}

fn Deployer.reload(self) -> Verdict {
  commands.reload(@service.reload, @service.timeout.length, "{@workspace}/reload.log")
}
