# confrender

confrender keeps your services' configuration files up to date. It fills in templates from JSON
files and HTTP endpoints, and watches the values that the templates read. When those have changed
and then stayed the same for a while, it runs the service's checker on the new files, installs them
and reloads the service. If the service is then unhealthy, it puts the previous files back.

## An example

The folder example/ has three files. The config, confrender.json, names one source and one service.
Its three commands are stand-ins for real ones, such as `nginx -t` and `nginx -s reload`.

```json
{
  "state_folder": "state",
  "sources": {"pool": {"file": "pool.json"}},
  "services": {
    "proxy": {
      "folder": "etc",
      "files": {"upstream.conf": "upstream.tmpl"},
      "check": ["grep", "-q", "server", "{staged}/upstream.conf"],
      "reload": ["touch", "etc/reloaded"],
      "health": {"command": ["sh", "-c", "! grep ':13;' etc/upstream.conf"], "timeout": "2s"}
    }
  }
}
```

The template, upstream.tmpl, reads the source by its name:

```
upstream app {
  {% for host in pool.hosts %}
  {% if not host.is_draining %}
  server {{ host.name }}:{{ host.port | default(80) }};
  {% endif %}
  {% endfor %}
}
```

The source is pool.json:

```json
{
  "owner": "no template reads this",
  "hosts": [
    {"name": "alpha", "port": 8080},
    {"name": "beta", "port": 8080, "is_draining": true},
    {"name": "gamma"}
  ]
}
```

Build the program with `stet build`, and then `cd example`. The command `preview` prints a service's
files and changes nothing, and `once` brings every service up to date and exits.

```console
$ ../tmp/main preview proxy
upstream app {
  server alpha:8080;
  server gamma:80;
}
$ ../tmp/main once
proxy: changed: the first rendering
proxy: reloaded, and healthy
```

The example's health check fails on port 13, so this change is rolled back:

```console
$ sed -i.bak 's/"alpha", "port": 8080/"alpha", "port": 13/' pool.json
$ ../tmp/main once
proxy: changed: pool.hosts[0].port
proxy: the health check failed: sh exited with 1: server alpha:13;
proxy: restored the previous files
proxy: rolled back: pool.hosts[0].port
proxy: reloaded the previous files
$ mv pool.json.bak pool.json
```

The program's main job is `../tmp/main run`, which keeps every service up to date until you press
Ctrl-C. Edit pool.json while it runs. A new port causes a reload a few seconds later, and a new
`owner` does nothing, because no template reads it.

The log goes to standard error. The program exits with 1 if `once` or `preview` couldn't do its job
for a service, and with 2 if it couldn't start. To install it, copy it together with the TLS helper
that's built beside it.

## How a change reaches a service

1. A service's *inputs* are its templates, the values that they read, and its own part of the
   config. `run` waits until they have stayed the same for a *quiet spell*.
2. If the rendered files are the ones that are already installed, it stops there.
3. It writes the new files to a staging folder, and runs the service's checker on them.
4. It begins a *trial*, in which it installs the files, reloads the service and probes its health.
5. If a probe passes, the change is *accepted*. If the reload or the health check fails, the change
   is *rolled back*: the previous files return, and the service is reloaded again.

Steps 2 to 5 are called a *deploy*. Files that the checker refused or that were rolled back are
*rejected*, and aren't tried again until an input changes. To give them another try, edit a comment
in a template. The renderer saves a *record* for each service, so a restart remembers a rejection
and finishes an interrupted trial.

## The config

The config is confrender.json, or the file after `--config`, and it's read once at startup. Paths
and commands are relative to the working folder. Times are written as in `"500ms"` or `"2m"`.

| Setting | Default | Meaning |
|-|-|-|
| `state_folder` | | Where it keeps its records, staged files and each command's latest output |
| `poll` | 1s | How often templates and sources are read |
| `quiet` | 2s | How long a service's inputs have to stay the same |
| `retry` | 30s | The wait after trouble that's no fault of the files, such as a full disk or too few open files |
| `sources.NAME.file` or `.url` | | Where to get a JSON object or list, which templates call NAME |
| `sources.NAME.poll`, `.timeout`, `.max_bytes` | `poll`, 10s, 64 MiB | How it's read |
| `services.NAME.folder` | | Where its files go. The config can't be inside it |
| `services.NAME.files` | | The template for each file, by its path in that folder |
| `services.NAME.modes` | | A mode for any of those paths, as in `{"db.conf": "0600", "bin/start": "755"}` |
| `services.NAME.check` | | The checker. `{staged}` is a folder that holds just the new files, laid out the same way |
| `services.NAME.reload` | | The command that reloads it |
| `services.NAME.timeout` | 1m | The time limit for each of those two |
| `services.NAME.health.command` or `.url` | | It's healthy if this exits with 0, or answers 2xx |
| `services.NAME.health.delay`, `.timeout` | 1s, 10s | The wait before the first probe, and how long to go on trying for one that passes |

A command is a list of a program and its arguments, and is run without a shell. For an https URL
whose certificate comes from your own authority, put that authority's file in `SSL_CERT_FILE`.

## Templates

| Write | For |
|-|-|
| `{{ pool.hosts[0].name }}`, `{{ app["x-y"] }}`, `{{ ports[host.name] }}` | A text, a number or a boolean, exactly as it is |
| `{% if a %}`, `{% elif b %}`, `{% else %}`, `{% endif %}` | A condition. Missing, null, false, zero and empty values are false |
| `{% for item in list %}`, `{% for key, item in object %}`, `{% endfor %}` | A loop, with `loop.index` from 1, `loop.first` and `loop.last`. Keys come sorted |
| `==`, `!=`, `<`, `<=`, `>`, `>=`, `not`, `and`, `or`, `( )` | Tests, of values and of literals written as in JSON |
| `\| default(80)`, `\| join(", ")`, `\| length`, `\| json` | Filters. Use `json` to quote a value that you don't trust |
| `\| where(it.up) \| sort(it.name)` | List filters, as below |
| `{# a comment #}`, `{{ "{{" }}` | Nothing, and two braces |

A `{% tag %}` or a comment that's alone on its line takes the line with it. Printing or looping over
a value that's missing or null is an error, and the service keeps the files that it has.

The log names the values that changed, as in `pool.hosts[0].port`, and doesn't show them. **But it
may show keys,** since they're part of a value's name. That includes a key that came from another
value, so `users[app.token]` can put the token in the log. Don't use a secret as a key.

### List filters

Each of these takes a list, and works out its expressions for every item, which they call `it`. Only
there does `it` hide a source or a variable of that name. The results work wherever a list or an
object does, and may be empty.

| Write | For |
|-|-|
| `where(it.up and it.zone == local.zone)` | The items that pass. It also takes an object, whose passing members keep their keys |
| `sort(it.weight, it.name)` | The items, ascending as `<` does. Ties keep their order. Each expression must give only numbers or only texts |
| `reverse` | The items, last first |
| `pick(it.name)` | Each item's result |
| `unique(it.zone)` | The first of any items whose results are `==` |
| `group(it.zone)` | An object with a list of items, in order, for each result as it's printed |
| `by(it.name)` | The same as `sort`, and it says that those values together identify an item. Each is `it` or a fixed path in it. It takes a source's own list, at any depth, so it comes before these others. Two items with equal identities are an error |

    {% for zone, hosts in pool.hosts | by(it.name) | where(it.up) | group(it.zone) %}
    {{ zone }}: {{ hosts | pick(it.address) | join(" ") }}
    {% endfor %}

A filter reads only what it needs, so a change to the port of a host that `where` dropped does
nothing. In the log, an item keeps its position in the source. After `by` its identity replaces
that, as in `pool.hosts[name="beta"].port`, and a host that comes or goes is logged as `pool.hosts`.
**The log may show identities,** as it does keys.

If your registry answers in no fixed order, read its list only through `by`. A reordering then does
nothing. With `sort` alone the files stay the same, but it still counts as a change: it restarts the
quiet spell, and gives rejected files another try.

## Health checks

A health check is timed in the same way for a command and for a URL.

- The `timeout` counts from the end of the `delay`, and the service gets all of it, however short it
  is. With a delay of 1s and a timeout of 2s, it has until 3 seconds after its reload.
- Probes run one at a time, half a second apart, and the first that passes ends the check. A slow
  one has the rest of the timeout to answer in.
- When the timeout ends there's one last probe, which has a second. So a service keeps its new files
  if it's healthy by then, stays so, and answers each probe within half a second.
- A check overruns its timeout by two seconds at most, even if its probes hang. If none has passed,
  the previous files have begun to come back by then.
- The log gives the service's latest answer as the reason, and says if the last probe got none.

If a reload or a probe can't start for lack of open files, processes or memory, the files aren't
rejected (but see [Limits](#limits)). The change is tried again after `retry`, or by the next
`once`. Meanwhile the new files stay in place if it was the reload. If it was the probes, the
previous files come back, with a reload. A missing program does count as a failure.

Sources are parsed and templates are rendered on other threads, so a slow one doesn't delay a check.
The rest shares one core. So a check can run late if the disk stalls, or if nothing is reading the
log. Handling a rendering of a million hosts holds that core for about 0.3s at a time.

## Modes

A mode is a text of three octal digits that begins with 6 or 7, with or without a 0 before it. The
file is installed with exactly that mode, whatever the umask, and the checker's copy has it too. If
a file has no entry in `modes`, a new one follows the umask, and a replaced one keeps its nine
permission bits. A replaced file keeps its group and any ACL, which the mode's middle digit limits.
It keeps its owner too, if the renderer has the privileges for that.

If an installed file has another mode, `once` puts it right and logs that. So does `run`, at every
poll, unless a change is being checked or tried. Just after startup that may take up to `quiet` and
two polls. If only the mode differs, there's no check and no reload, so **make sure that the service
can still read the file.** It's put right even while a source is unreachable or the new files are
rejected, with two exceptions, which last until a change is accepted:

- A rollback brings back the mode that the file had when the trial began. The new mode that it took
  back stays so, and a later chmod is put back to the mode that it brought back.
- A mode gives no new readers or writers to contents that weren't rendered with it. So a wider mode
  waits for its own contents, even after a kill, and a file that was edited or put there by someone
  else can only lose them. The accepted contents do get their own mode back.

A record from an early release doesn't say which contents were accepted, so a file gains no access
until its service's files are next accepted or found unchanged. That release can't read a new
record.

## The state folder

Each service has its own part of the state folder, such as state/web, whose contents the renderer
replaces without warning. So `run` and `once` won't start if a source, a template or the config is
in there, or is a file that they'd render. That's so however its path is spelled, and whether or not
it exists yet. Sources and templates can be elsewhere in the state folder.

Nor will they start if a service that isn't in the config has a damaged record there, has an
unfinished change, or is still owed a rollback's reload. Put it back in the config until it's
settled, or stop the renderer and delete its part, which leaves its files as they are. A settled
service can be renamed or dropped, and a renamed one counts as new. If you change `state_folder`,
move the folder too, or an unfinished change is forgotten.

## Links

If a symbolic link is in a service's folder or the state folder, and leads out of that folder, then
a source or a template that's read by way of it is unreachable. That's checked at every read, so it
includes a link that's made while the renderer runs. Other links work, and the startup check may
look at any link.

## Limits

Three things are limited to 256 MiB each, and more is an error that leaves the service's files as
they are: a service's files together, the texts that one filter works out, and the names of the
values that were read, each counted once. A name has all the keys above its value, and a loop
doesn't read an item that its body doesn't use.

Large inputs can be slow, or take a lot of memory:

- Many sources render slowly: 100 sources of 1,000 hosts take 8s, and 300 take over a minute.
- A 57 MiB source through `json` can take 4.7 GB. Even from a small source, files or names that are
  just under their limit take about 1 GB to deploy.
- The lists that filters make have no limit of their own. On 20,000 items,
  `pool | pick(pool | reverse)` takes about 4 GB before the limit on texts stops it.
- With 1,000 services whose templates are behind links, an idle `run` takes 15% to 35% of a core.

These cases go wrong:

- A missing parent that the state folder shares with a service's folder is made 0700, so other users
  can't reach the service's files.
- Two hard-linked files can't have different modes, and `once` doesn't fail for that.
- A replaced file loses its set-ID bit. If the renderer has no privileges, the file can lose its
  owner, and a read-only folder that a checker leaves in `{staged}` blocks later changes.
- A daemon that a reload leaves running can garble the logged reason for a later failed reload.
- Deleting a service's part of the state folder under `run` can cause retries without end.
- Lowering a running renderer's hard limit on open files can make a reload fail with "access is
  denied", which rejects the files.

## What's proved, and what's only tested

The compiler proves the rules below for every input. Each proof is about one run of the program, and
takes the disk, the clock, the network and other programs at their word. So it's only tested what a
kill or a power cut leaves behind, that unfinished work is taken up again afterward, and that polls
and retries come on time.

| Subject | This is proved | This is only tested |
|-|-|-|
| Reloads | No command is run for files that are the same as the installed ones, except to finish an earlier trial or rollback. | |
| Unreachable sources | Nothing is deployed unless every source that its templates used was read, or answered 200, with a JSON list or object. A failed read replaces the last answer. | JSON and the config are parsed correctly. |
| Inputs | Every value that a template reads counts as an input, and it counts as changed exactly if a template could tell. | A template reads no more than it needs, `by` ignores a reordering, and the right settings count as the config. |
| The quiet spell | Each change starts the spell again. `run` deploys once it's over, every input has been read again and any earlier trial has ended, and not before. | `run` wakes in time. |
| The checker | New files are only installed after the checker exited with 0 on a folder of just those files. | Only the state folder gets the staged files. |
| Rejected files | Files that were refused or rolled back are recorded as rejected, and aren't checked or installed again with the same inputs. | A checker that couldn't run has rejected nothing. |
| Health checks | A trial's files are accepted exactly if a probe passes. A check only fails after its whole timeout and one more probe. | The delay, the pauses and the two-second limit are kept. |
| Rollbacks | After a failed reload or health check, the previous files are put back, and a reload is owed until one works. If a write fails, the rollback is kept to be resumed. It names exactly those values that both the new and the accepted rendering read, and found different. | A trial always ends, and the log is printed correctly. |
| Shortages | A trial doesn't reject its files if the system wouldn't start its reload or last probe for lack of resources. | The change is tried again. |
| Private contents | A file with an entry in `modes` gets that mode before it gets any contents, and wasn't open to more users until then. This one is checked on every write. | The file that was checked is the one that's installed. |
| Modes | A deploy only succeeds if each file with an entry was seen to have that mode, or to be missing. Outside a trial, a file only gains readers or writers if it was seen to hold the contents that were accepted with them. A rollback gives each file with an entry the mode that was read when the trial began. | A chmod is undone, and how soon. The previous modes are read correctly, and a file that its owner can't read is opened safely. |
| Startup | No service is taken up until the startup checks have passed, and they don't pass if a dropped service that they found has unfinished work. | They find every such service, and refuse every path that would overwrite an input. |
| Links | A source or a template is only used if it was read without following a link, or its links were found not to lead out. | Links are followed correctly, and are looked at afresh for each read. |
| Sizes | A service's files, and the names that are read, each come to 256 MiB at most. Neither is refused for size below that. | A filter's texts are counted correctly. Memory is measured for long keys. |

Everything else is only tested, including the template language and the list filters.

`stet prove` checks the proofs. `stet test` runs the whole program on a simulated machine, through
kills, power cuts, bad disks and commands that hang, and compares it with simple models of the rules
and the filters. `stet test --scripts` also runs the scripts in test/, which use real processes,
endpoints, links and modes, and large inputs. The one for https is skipped if there's no `openssl`
command. slow/linked.py times 1,000 services behind links. It takes a minute, so run it by hand, in
an empty folder, with `PROGRAM` set to the built program.

NOTES.md lists the rules that must always hold, with their exceptions, and the finer points that
this page leaves out.
