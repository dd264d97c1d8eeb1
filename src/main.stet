// confrender [--config FILE] COMMAND
//
// Fills configuration templates from changing sources, and reloads the services that they're for.
import cli
import client
import io
import settings
import tasks
import ./config { Config }
import ./deploy { Deployer }
import ./log
import ./survey

// Fills configuration templates from changing sources, and reloads the services that they're for.
data Options {
  config: cli.File?,  // the config file, if it isn't confrender.json
  command: Command,
}

type Command =
  | once                    // bring every service up to date, and exit
  | preview(service: Text)  // print a service's files, and change nothing

Options is cli.Cli { config as "-c --config FILE", command as "COMMAND" }

fn preview(config: Config, name: Str) -> u8 {
  service = config.services.get(name) else return io.report(2, "there's no service named {name}")
  match survey.survey(config, service) {
    :held(reason) => {
      log.note(name, reason)
      1
    }
    :rendered(rendering) => {
      for file, contents in rendering.files {
        heading = if rendering.files.size > 1 { "==> {file} <==\n" } else { "" }
        io.write_stdout(concat([heading, contents])) catch e { return io.report(1, "{e}") }
      }

      0
    }
  }
}

fn once(config: Config) -> u8 {
  services = config.services.entry_list()
  outcomes = tasks.map(services, entry => {
    var deployer = Deployer.open(config, entry.key, entry.value)
    match survey.survey(config, entry.value) {
      :rendered(rendering) => deployer.deploy(rendering)
      :held(reason) => {
        log.note(entry.key, reason)
        :trouble
      }
    }
  }) catch e {
    return io.report(2, "{e}")
  }

  if outcomes.all(outcome => outcome is :in_place) { 0 } else { 1 }
}

fn load_config() -> Config {
  settings.load(() => {
    file = cli.given<Options>().config?.path() else "confrender.json"
    settings.read_json<Config>(file)
  })
}

fn main() -> u8 {
  options = cli.read<Options>("confrender") catch e { return cli.report(e) }
  config = load_config() catch e { return io.report(2, "{e}") }

  // A source that's down is logged once, by the services that it holds up.
  with Http = client.new_pool(quiet: true) {
    match options.command {
      :once => once(config)
      :preview(name) => preview(config, name)
    }
  }
}
