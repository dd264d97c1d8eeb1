# confrender

Fills configuration templates from JSON files and HTTP endpoints, and watches the values that they
read. When those have changed and gone quiet, it runs the service's checker on the new files,
installs them and asks for a reload. If the service is then unhealthy, its previous files come back.

## Try it

    stet build
    cd example
    ../tmp/main preview proxy   # prints the files, and changes nothing
    ../tmp/main once            # brings every service up to date, and exits
    ../tmp/main run             # keeps them up to date, until Ctrl-C

While it runs, edit pool.json. A new `owner` does nothing, and a new port causes a reload. Make
alpha's port 13, which the example's health check fails, and the log on standard error says:

    proxy: changed: pool.hosts[0].port
    proxy: the health check failed: sh exited with 1: server alpha:13;
    proxy: restored the previous files
    proxy: rolled back: pool.hosts[0].port
    proxy: reloaded the previous files

It exits with 1 if `once` or `preview` couldn't do its job for a service, and with 2 if it couldn't
start. To install it, copy the program together with the TLS helper that's built beside it.

## The config

It's confrender.json, or the file after `--config`, and is read once. See example/confrender.json.
Paths and commands are relative to the working folder. Times are written as in `"500ms"` or `"2m"`.

| Setting | Default | Meaning |
|-|-|-|
| `state_folder` | | Where it keeps its records, staged files and each command's latest output |
| `poll` | 1s | How often templates and sources are read |
| `quiet` | 2s | How long a service's inputs have to stay the same |
| `retry` | 30s | The wait after trouble that's no fault of the files, such as a full disk |
| `sources.NAME.file` or `.url` | | Where to get a JSON object or list, which templates call NAME |
| `sources.NAME.poll`, `.timeout`, `.max_bytes` | `poll`, 10s, 64 MiB | How it's read |
| `services.NAME.folder` | | Where its files go. The config can't be inside it |
| `services.NAME.files` | | The template for each file, by its path in that folder |
| `services.NAME.check` | | The checker. `{staged}` is a folder that holds just the new files, laid out the same way |
| `services.NAME.reload` | | The command that reloads it |
| `services.NAME.timeout` | 1m | The time limit for each of those two |
| `services.NAME.health.command` or `.url` | | It's healthy if this exits with 0, or answers 2xx |
| `services.NAME.health.delay`, `.timeout` | 1s, 10s | The wait before the first probe, and how long to go on trying for one that passes |

A command is a list of a program and its arguments, and is run without a shell.

## Health checks

These limits are the same for a command and a URL.

- The `timeout` counts from the end of the `delay`, and the service gets all of it, however short it
  is. With a delay of 1s and a timeout of 2s, it has until 3 seconds after its reload.
- Probes run one at a time, half a second apart, and the first that passes ends the check. A slow
  one has the rest of the timeout to answer in.
- When the timeout ends there's one last probe, which has a second. So a service keeps its new files
  if it's healthy by then, stays so, and answers each probe within half a second.
- A check overruns its timeout by two seconds at most, even if its probes hang. If none has passed,
  the previous files have begun to come back by then.
- The log gives the service's latest answer as the reason, and says if the last probe got none.

The services share one core. So a check can run late if the disk stalls, or while another service is
rendering a source of tens of megabytes, which takes seconds.

## Templates

| Write | For |
|-|-|
| `{{ pool.hosts[0].name }}`, `{{ app["x-y"] }}`, `{{ ports[host.name] }}` | A text, a number or a boolean, exactly as it is |
| `{% if a %}`, `{% elif b %}`, `{% else %}`, `{% endif %}` | A condition. Missing, null, false, zero and empty values are false |
| `{% for item in list %}`, `{% for key, item in object %}`, `{% endfor %}` | A loop, with `loop.index` from 1, `loop.first` and `loop.last`. Keys come sorted |
| `==`, `!=`, `<`, `<=`, `>`, `>=`, `not`, `and`, `or`, `( )` | Tests, of values and of literals written as in JSON |
| `\| default(80)`, `\| join(", ")`, `\| length`, `\| json` | Filters. Use `json` to quote a value that you don't trust |
| `{# a comment #}`, `{{ "{{" }}` | Nothing, and two braces |

A `{% tag %}` or a comment that's alone on its line takes the line with it. Printing or looping over
a value that's missing or null is an error, and the service keeps the files that it has.

## What's proved

- **No needless reload.** Deploying a rendering runs no command unless its files differ from those
  that were just read from the service's folder. Reading and writing the files is only tested.
- **Unreachable isn't empty.** A source has contents only if its file was read or its endpoint
  answered 200, and a value only if those are a JSON list or object. No files are rendered if a
  template opened a source that has no value. The cache between the two is only tested.
- **Rejected files wait.** A checker's refusal or a rollback is noted with the rendering's inputs,
  and deploying with the noted inputs runs no command and installs nothing. That the inputs cover
  all that a template read, and that the note outlasts a restart, are only tested.
- **Checked first.** A trial only begins with the files that were given to a check that passed, and
  they're only written after the record has been saved. Staging them is only tested.
- **Rollback.** A trial keeps its files only after a health probe that passed. A failed reload or
  health check leads to restoring the previous files, which ends only when they've been written, and
  then a reload is owed. The loop that takes those steps, and resumes them, is only tested.
- **Health.** A probe that passes is the check's last, and the check then passes. When the probes
  are made, and how long the check takes, are only tested.
- **The changes.** The names worked out for the log are exactly those that both renderings read and
  found different. Printing them is only tested.
- **Quiet.** A change to the inputs starts the spell again, and the same inputs don't. `run` only
  deploys after finding the spell over. Polling, and timing each reading, are only tested.

Everything else is tested too, including the template language. The tests run the whole program on a
simulated machine, against a model of the rules, and through kills, power cuts, bad disks and
commands that hang, and they time health checks with generated delays. The scripts in test/ use real
processes, a real endpoint, 100,000 hosts in one file and 100 services at once. https isn't tested.
