// confrender [--config FILE] COMMAND
//
// Fills configuration templates from changing sources, and reloads the services that they're for.
import cli
import client
import error
import io
import settings
import sockets
import tasks
import ./background
import ./checker
import ./commands
import ./config { Config }
import ./deploy { Deployer }
import ./former
import ./log
import ./lookout { Lookout, Looks }
import ./render
import ./samples { Samples, Shelf }
import ./survey { Survey }
import ./targets
import ./values
import ./watch

// No code goes around the claims in deploy and watch. Only a trial writes a service's files,
claim never uses files except [
  files.read,
  Deployer.mend_modes,
  Deployer.run_trial,
  Deployer.save,
  checker.check,
  commands.run,
  commands.if_writable,
  io.make_folders,
  io.make_private_folders,
  io.lock,
]

// only a deploy or its resumption runs a trial or a command, and only a watch or `once` deploys.
claim never uses Deployer.run_trial except [Deployer.deploy, Deployer.catch_up]
claim never uses checker.check except [Deployer.deploy]
claim never uses programs except [Deployer.deploy, Deployer.catch_up]
claim never uses Deployer.deploy except [watch.Watcher.take_turn, update_once]

// No service is taken up until the startup checks have passed.
claim before Deployer.open(_, _, _) { targets.prepare returned _ and former.check returned _ }

// Every sample on the shelf comes from a fetch, and every shared snapshot from a look at the disk.
claim never uses Samples.publish except [samples.get]
claim never uses Looks.publish except [lookout.snapshot_for]

// Parsing a source or rendering may take seconds, so it's never on the core that times the checks.
claim before values.parse(_) inside background.compute { true }
claim before render.render(_, _, _) inside background.compute { true }

// Fills configuration templates from changing sources, and reloads the services that they're for.
data Options {
  config: cli.File?,  // the config file, if it isn't confrender.json
  command: Command,
}

type Command =
  | run                     // watch the sources, and keep every service up to date
  | once                    // bring every service up to date, and exit
  | preview(service: Text)  // print a service's files, and change nothing

Options is cli.Cli { config as "-c --config FILE", command as "COMMAND" }

fn Options.config_file(self) -> Path { @config?.path() else "confrender.json" }

fn preview(config: Config, name: Str) -> u8 {
  service = config.services.get(name) else return io.report(2, "there's no service named {name}")
  match Survey(config, service).outlook {
    :held(reason) => {
      log.note(name, reason)
      1
    }
    :rendered(rendering) => {
      for file, contents in rendering.files {
        heading = if rendering.files.size > 1 { "==> {file} <==\n" } else { "" }
        io.write_stdout(concat([heading, contents])) catch e { return io.report(1, "{e}") }
      }

      0
    }
  }
}

// Returns whether the service is up to date. As in a watch, a change that has begun is finished.
fn update_once(config: Config, take deployer: Deployer) -> Bool {
  // It deploys what a new survey rendered, and nothing if the service is held.
  claim before Deployer.deploy(_, rendering) {
    any Survey.new(_, _) returned survey { identical(survey.outlook, :rendered(rendering)) }
  }

  claim before Survey.new(_, service) { identical(service, deployer.service) }
  claim if succeeds and result { Deployer.deploy returned :in_place }

  _ = tasks.uncanceled(forever, () => deployer.catch_up())
  if deployer.has_trial() { return false }
  is_in_place = match Survey(config, deployer.service).outlook {
    :rendered(rendering) => tasks.uncanceled(forever, () => deployer.deploy(rendering)) is :in_place
    :held(reason) => {
      log.note(deployer.name, reason)
      false
    }
  }

  if not is_in_place { _ = tasks.uncanceled(forever, () => deployer.mend_modes()) }
  is_in_place
}

// Gives each service a task, and returns 0 if `work` returns true in all of them.
fn for_each_service(
  config: Config,
  config_file: Path,
  work: concurrent fn(take Deployer) -> Bool fails NoAnswer,
) -> u8 {
  io.make_private_folders(config.state_folder)
  _lock = io.lock("{config.state_folder}/", 0s) catch io.Error { reason: :busy, .. } {
    fail error.other("another confrender is using {config.state_folder}")
  }

  var uses = targets.prepare(config, config_file)
  former.check(config, uses)
  deployers = config.services.map((name, service) => Deployer.open(config, name, service))
  for deployer in deployers {
    writer = "an unfinished change of the service {deployer.name}"
    uses.add_files(writer, deployer.service.folder, deployer.dropped_files())
  }

  // There's no limit on the wait after a signal, because each command has its own.
  (results, received) = sockets.until_signal([:int, :term, :hup], forever, () => {
    tasks.map(deployers, deployer => work(deployer) catch NoAnswer(_) { false })
  })

  if received is some(signal) { Signals.exit_with_signal(signal) }
  if results.has(false) { 1 } else { 0 }
}

fn perform(options: Options, config: Config) -> u8 {
  file = options.config_file()
  match options.command {
    :run => for_each_service(config, file, deployer => watch.watch(config, deployer))
    :once => for_each_service(config, file, deployer => update_once(config, deployer))
    :preview(name) => preview(config, name)
  }
}

fn load_config() -> Config {
  settings.load(() => settings.read_json<Config>(cli.given<Options>().config_file()))
}

fn main() -> u8 {
  options = cli.read<Options>("confrender") catch e { return cli.report(e) }
  config = load_config() catch e { return io.report(2, "{e}") }

  // A source that's down is logged once, by the services that it holds up.
  with Http = client.new_pool(quiet: true), Samples = Shelf.new(), Looks = Lookout.new() {
    perform(options, config) catch e { io.report(2, "{e}") }
  }
}
