# confrender

Fills configuration templates from JSON files and HTTP endpoints, and watches the values that they
read. When those have changed and gone quiet, it runs the service's checker on the new files,
installs them and asks for a reload. If the service is then unhealthy, its previous files come back.

## Try it

    stet build
    cd example
    ../tmp/main preview proxy   # prints the files, and changes nothing
    ../tmp/main once            # brings every service up to date, and exits
    ../tmp/main run             # keeps them up to date, until Ctrl-C

While it runs, edit pool.json. A new `owner` does nothing, and a new port causes a reload. Make
alpha's port 13, which the example's health check fails, and the log on standard error says:

    proxy: changed: pool.hosts[0].port
    proxy: the health check failed: sh exited with 1: server alpha:13;
    proxy: restored the previous files
    proxy: rolled back: pool.hosts[0].port
    proxy: reloaded the previous files

It exits with 1 if `once` or `preview` couldn't do its job for a service, and with 2 if it couldn't
start. To install it, copy the program together with the TLS helper that's built beside it.

## The config

It's confrender.json, or the file after `--config`, and is read once. See example/confrender.json.
Paths and commands are relative to the working folder. Times are written as in `"500ms"` or `"2m"`.

| Setting | Default | Meaning |
|-|-|-|
| `state_folder` | | Where it keeps its records, staged files and each command's latest output |
| `poll` | 1s | How often templates and sources are read |
| `quiet` | 2s | How long a service's inputs have to stay the same |
| `retry` | 30s | The wait after trouble that's no fault of the files, such as a full disk or too few open files |
| `sources.NAME.file` or `.url` | | Where to get a JSON object or list, which templates call NAME |
| `sources.NAME.poll`, `.timeout`, `.max_bytes` | `poll`, 10s, 64 MiB | How it's read |
| `services.NAME.folder` | | Where its files go. The config can't be inside it |
| `services.NAME.files` | | The template for each file, by its path in that folder |
| `services.NAME.modes` | | A mode for any of those paths, as in `{"db.conf": "0600", "bin/start": "755"}` |
| `services.NAME.check` | | The checker. `{staged}` is a folder that holds just the new files, laid out the same way |
| `services.NAME.reload` | | The command that reloads it |
| `services.NAME.timeout` | 1m | The time limit for each of those two |
| `services.NAME.health.command` or `.url` | | It's healthy if this exits with 0, or answers 2xx |
| `services.NAME.health.delay`, `.timeout` | 1s, 10s | The wait before the first probe, and how long to go on trying for one that passes |

A command is a list of a program and its arguments, and is run without a shell. For an https URL
whose certificate comes from your own authority, put that authority's file in `SSL_CERT_FILE`.

## Modes

A mode is a text of three octal digits that begins with 6 or 7, with or without a 0 before it. The
file is installed with exactly that mode, whatever the umask, and the checker's copy has it too. A
replaced file keeps its owner, its group and any ACL, which the mode's middle digit limits. With no
entry, a new file follows the umask and a replaced one keeps its mode.

An installed file with another mode is put right by `once`, and by `run` at every poll, unless a
change is being checked or tried. Just after startup that may take up to `quiet` and two polls. The
log names it. If only the mode differs, there's no check and no reload, so **make sure that the
service can still read the file.** It's put right even while a source is unreachable or the new
files are rejected, with two exceptions, which last until a change is accepted:

- A rollback brings back the previous modes. A new mode that it took back stays so, and a chmod is
  put back to the one that it brought back.
- A mode gives no new readers or writers to contents that weren't rendered with it. So a wider mode
  waits for its own contents, even after a kill, and a file that was edited or put there by someone
  else can only lose them. The accepted contents do get their own mode back.

A record from an earlier release doesn't say which contents were accepted, so a file gains no access
until its service's files are next accepted or found unchanged. That release can't read a new
record.

## The state folder

Each service has its own part of it, such as state/web, whose contents are replaced without warning.
So `run` and `once` won't start if a source, a template or the config is in there, or is a file that
they'd render. That's so however its path is spelled, and whether or not it exists yet. Sources and
templates can be elsewhere in the state folder.

Nor will they start if a service that isn't in the config has an unfinished change, an owed reload
or a damaged record there. Put it back in the config until it's settled, or delete its part, which
leaves its files as they are. A settled service can be renamed or dropped, and a renamed one counts
as new. If you change `state_folder`, move the folder too, or an unfinished change is forgotten.

## Links

A source or a template is unreachable if a symbolic link on its way leads out of a service's folder,
or the state folder, that the link is in. That's checked at every read, so it includes a link that's
made while the renderer runs. Other links work, and the startup check may look at any link. With
1,000 services whose templates are behind links, an idle `run` takes 15% to 35% of a core.

## Health checks

These limits are the same for a command and a URL.

- The `timeout` counts from the end of the `delay`, and the service gets all of it, however short it
  is. With a delay of 1s and a timeout of 2s, it has until 3 seconds after its reload.
- Probes run one at a time, half a second apart, and the first that passes ends the check. A slow
  one has the rest of the timeout to answer in.
- When the timeout ends there's one last probe, which has a second. So a service keeps its new files
  if it's healthy by then, stays so, and answers each probe within half a second.
- A check overruns its timeout by two seconds at most, even if its probes hang. If none has passed,
  the previous files have begun to come back by then.
- The log gives the service's latest answer as the reason, and says if the last probe got none.

A reload or a probe that can't start for lack of open files, processes or memory rejects nothing.
The change is tried again after `retry`, or by the next `once`. If it was the probes, the previous
files come back meanwhile. A missing program does count as a failure.

Sources are parsed and templates are rendered on other threads, so a slow one doesn't delay a check.
The rest shares one core. So a check can run late if the disk stalls, or if nothing is reading the
log. Handling a rendering of a million hosts holds that core for about 0.3s at a time.

## Templates

| Write | For |
|-|-|
| `{{ pool.hosts[0].name }}`, `{{ app["x-y"] }}`, `{{ ports[host.name] }}` | A text, a number or a boolean, exactly as it is |
| `{% if a %}`, `{% elif b %}`, `{% else %}`, `{% endif %}` | A condition. Missing, null, false, zero and empty values are false |
| `{% for item in list %}`, `{% for key, item in object %}`, `{% endfor %}` | A loop, with `loop.index` from 1, `loop.first` and `loop.last`. Keys come sorted |
| `==`, `!=`, `<`, `<=`, `>`, `>=`, `not`, `and`, `or`, `( )` | Tests, of values and of literals written as in JSON |
| `\| default(80)`, `\| join(", ")`, `\| length`, `\| json` | Filters. Use `json` to quote a value that you don't trust |
| `\| where(it.up) \| sort(it.name)` | List filters, as below |
| `{# a comment #}`, `{{ "{{" }}` | Nothing, and two braces |

A `{% tag %}` or a comment that's alone on its line takes the line with it. Printing or looping over
a value that's missing or null is an error, and the service keeps the files that it has.

So is reading values whose names, each counted once, come to more than 256 MiB. A name has all the
keys above its value, as in `pool.hosts[0].port`. A loop doesn't read an item that its body doesn't
use. A service that's just under that limit takes about 1 GB to deploy.

A service's files are limited to 256 MiB together, and so are the texts that one filter works out.
More is an error. Files that are just under that limit take about 1 GB to deploy too.

**The log may show keys,** since they're part of a value's name. That includes a key that came from
another value, so `users[app.token]` can put the token in the log. Don't use a secret as a key.

## List filters

Each takes a list, and works out its expressions for every item, which they call `it`. Only there
does `it` hide a source or a variable of that name. The results work wherever a list or an object
does, and may be empty.

| Write | For |
|-|-|
| `where(it.up and it.zone == local.zone)` | The items that pass. It also takes an object, whose passing members keep their keys |
| `sort(it.weight, it.name)` | The items, ascending as `<` does. Ties keep their order. Each expression must give only numbers or only texts |
| `reverse` | The items, last first |
| `pick(it.name)` | Each item's result |
| `unique(it.zone)` | The first of any items whose results are `==` |
| `group(it.zone)` | An object with a list of items, in order, for each result as it's printed |
| `by(it.name)` | The same as `sort`, and it says that those values together identify an item. Each is `it` or a fixed path in it. It takes a source's own list, at any depth, so it comes before these others. Two items with equal identities are an error |

    {% for zone, hosts in pool.hosts | by(it.name) | where(it.up) | group(it.zone) %}
    {{ zone }}: {{ hosts | pick(it.address) | join(" ") }}
    {% endfor %}

**The lists that filters make have no limit of their own, and can take a lot of memory.** Take care
with a `pick` that makes a list for each item. On 20,000 items, `pool | pick(pool | reverse)` takes
about 4 GB before the limit on texts stops it. A text that `pick` gives counts toward that limit
even if nothing uses it.

A filter reads only what it needs, so a change to the port of a host that `where` dropped does
nothing. In the log, an item keeps its position in the source. After `by` its identity replaces
that, as in `pool.hosts[name="beta"].port`, and a host that comes or goes is logged as `pool.hosts`.
**The log may show identities,** as it does keys.

If your registry answers in no fixed order, read its list only through `by`. A reordering then does
nothing. With `sort` alone the files stay the same, but it still counts as a change: it restarts the
quiet spell, and gives rejected files another try.

## What's proved

The numbers are those of the rules in NOTES.md. Most rules are proved only in part, so each item
also says what's only tested. A *deploy* brings one service up to date. If its files have changed,
that includes a *trial*: the install, the reload, the health check and any rollback. A service's
*inputs* are its templates, the values that they read and its config, and its *record* is what's
saved about it in the state folder.

Each proof is about one run of the program, and takes the disk, the clock, the network and other
programs at their word. These are only tested, for every rule:

- what a real kill, restart or power cut leaves behind, and that unfinished work is taken up again
  at startup and after `retry`
- that sources are polled on time, that each fetch is labeled with the time when it began, and that
  `run` wakes in time to deploy
- reading JSON and the config, and printing the log
- following links to find where a path leads, and telling whether that's inside a folder

The rules:

- **No needless reload (1).** A deploy runs no command unless the new files differ from those that
  it just read from the service's folder. A file that can't be read isn't taken for a missing one.
  Outside a deploy, a command only runs to finish a trial, or for a reload that a rollback owes.
- **Unreachable isn't empty (2).** A source has a value only if its file was read or its URL
  answered 200, and that gave a JSON list or object. A failed fetch replaces the last answer. Files
  are only deployed if every source that their templates used has a value. Each poll renders again
  if any of those sources' latest fetches differs from before.
- **The right file (2 and 13).** A source's or a template's contents come from a read of its own
  path. Only if a link was found on that path may they come from where it was found to lead.
- **Inputs (3, 6 and 12).** The inputs include the service's config and every value that its
  templates read, even in a filter. No two values share a name. A value counts as changed exactly if
  reading it would tell a template something different. It's only tested that equal inputs give
  equal files, that a template reads no more than it needs, and which settings count as the config.
  So is rule 12 itself: that `by` gives each item its own identity, and ignores a reordering.
- **Rejected files wait (3).** When the checker refuses files or they're rolled back, their inputs
  are noted as rejected. A deploy with the same inputs runs no command, installs nothing and keeps
  that note. The note is saved before the deploy counts as done. A record reads back as it was
  saved, and only a missing one counts as empty. Telling a refusal from a checker that couldn't run,
  which is tried again, is only tested.
- **Checked first (4).** Only a trial installs files. They're the ones that were staged, in an
  emptied folder, for a run of the checker that exited with 0, and the record is saved before they
  are written. It's only tested that the staged files, the record and the commands' output go in the
  state folder, and that no rendered file does.
- **Rollback (5).** After a failed reload or health check, the files are put back as they were when
  the checker ended. The service is then owed a reload until one works. If a write fails, the
  rollback is kept to be resumed. Every saved record has the previous files until they're back or
  the service is healthy. A resumed trial goes on from its saved step, but rolls back if the files
  that it had installed are no longer all in place. That a trial always ends is only tested.
- **The changes (5).** The values that a rollback names are exactly those that both the new and the
  last accepted rendering read, and found different. That a list's identities go under the list's
  name is only tested.
- **Quiet (6).** A change to the inputs starts the quiet spell again, for as long as the config
  says, and the same inputs don't. `run` only deploys once the spell is over and every input has
  been read again. It then does deploy, after any unfinished trial, and the deploy stays due until
  it's done. Files that are neither installed nor rejected are checked, and tried if they pass,
  unless they can't be staged, or the installed files or their modes can't be read.
- **Health (7 and 8).** A probe passes exactly if its command exits with 0 or its URL answers 2xx.
  The first that passes ends the check and keeps the new files, and nothing else does. A check only
  fails after its whole timeout, and then one more probe that was given over half a second. A
  rollback doesn't wait for the record to be saved, and parsing and rendering are handed to other
  threads. The delay, the pauses and the two-second limit are only tested.
- **Startup (9 and 10).** No service is taken up until its paths and the former services have been
  checked. No former service that was found may have an unfinished change or an owed reload. Finding
  them is only tested. So is rule 9 itself, which is what the check of paths refuses, and so are the
  checks of an unfinished change's folder and files.
- **Long keys (11).** Reading a value fails exactly if its name is new, and would take the names
  that were read over 256 MiB. That only a template's own name is left out of that count is only
  tested. Nothing is proved about memory.
- **Size (11).** A service's files come to 256 MiB at most, together, and are only refused for size
  if they would go over. What counts toward a filter's limit is only tested.
- **Links (13).** A source or a template is only used if it's read without following any link, or
  its links were found not to lead out. That means that for each link in a service's folder or the
  state folder, both the link and the whole path end in that folder. Reads that come together share
  one look at the folders. It's only tested that this is never older than the read, and is cheap.
- **Private contents (14).** A file that has a mode is written to a temporary file, whether it's
  staged or installed. It's checked on every write that this gave its group and others no more than
  the mode while it was empty, and has exactly the mode before it gets any contents. That it's the
  same file which then takes the name is only tested. The record is always saved as a private file.
- **Which mode (14).** Previous files are put back with the modes that they had when the trial
  began. New ones get the mode that they were rendered for, less any access that the config has
  since taken away. It's only tested which mode that is for a file that had no entry then. Outside a
  trial, a file's mode is only changed if it has an entry, and to no more than that gives, or than a
  rollback of it brought back.
- **No new readers (16).** Outside a trial, a file only gains a reader or a writer if it was read,
  through the handle that's then changed, and had the size and SHA-256 of the contents that were
  accepted with that access. Those are recorded with the modes that they were rendered for. In a
  trial, a file that's already there only gains access if it has the very bytes that were to be
  written. Opening a file that even its owner can't read is only tested.
- **Shortages (17).** A command counts as starved exactly if the system wouldn't start it for lack
  of resources, or for a reason that it doesn't name. So does a URL's probe that had no socket or no
  TLS. A trial whose reload or last probe was starved doesn't reject its files, and after such a
  probe the previous ones are put back, unless a write fails. It's only tested that the change is
  tried again, and that a kill meanwhile rejects nothing.
- **Exact modes (15).** A deploy only succeeds if each file that has an entry was seen to have
  exactly that mode, or to be missing. In a trial that's after the health check. The files are
  looked at one by one, so this doesn't cover two that are hard links of each other. It's only
  tested that a mode is put right at any other time, and how soon, what's recorded of a rollback,
  and that the previous modes are read correctly.

Everything else is tested too, including the template language. The list filters are compared with a
model, and it's only proved that sorting loses and doubles no position. The tests run the whole
program on a simulated machine, through kills, power cuts, bad disks and commands that hang, and
they time health checks with generated delays. They compare it with a model of the rules, on drawn
stories that have hand edits, outages, restarts and changes during a trial. Other drawn stories have
modes, kills, strangers' files and commands that can't start. The scripts in test/ use real
processes, real http and https endpoints, 100,000 hosts in one file and through all seven list
filters, 600 services with too few open files, links that are swapped during a read, real modes and
umasks, a file that's swapped during a chmod, a rollback beside a slow rendering, and keys of 400
KB, whose memory they measure. The https one needs the `openssl` command, and is skipped without it.
slow/linked.py times 1,000 services behind links. It takes a minute, so run it by hand, in an empty
folder, with `PROGRAM` set.
