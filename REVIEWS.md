# Reviews

## 2027-01-07, of 9332297

I read the code, and ran the built program on odd templates, JSON, file names and settings; cut-off,
empty and hanging HTTP answers; commands that hang or leave a daemon; a change during a check; kills
in a trial, followed by edits to the config; links, pipes and swapped folders; 1,500 services; 300
sources; and a source of 57 MiB. It ran as root, so refusals by the disk weren't tried. There was no
panic, needless reload, or unreachable source taken for an empty one.

### Bugs, worst first

1. **After a kill, a password that was rendered for 0600 is opened to everyone.**
   - Input: a.conf has the template `password={{ s.pw }}`, the mode "600" and a health delay of 2s.
     Run `once`, and `kill -9` it after the reload. Take the password out of the template, change
     the mode to "644", and have the checker refuse the new file. Run `once` again.
   - Right: the file with the password stays 0600, as it does with no kill. Rule 14 holds "even if
     the renderer is killed", and README.md says that a new mode doesn't let more users read the
     older contents.
   - Seen: "resuming an unfinished change", "the mode of a.conf was 600, and is now 644", and then
     the checker's refusal. `password=hunter2` stays 0644 on later runs. The same happens under
     `run` with the source down. If the kill comes during the install, the password is written as
     0644, even when the new template is good. NOTES.md says that a change is resumed with the
     config's modes, but that can't outrank rule 14.

2. **A mode isn't put right while a value keeps changing.**
   - Input: `{{ s.n }}` is installed as 0644. Add the mode "600" and start `run`, with the default
     `poll` and `quiet`, while `n` changes once a second. Or run `chmod 644` on an accepted 0600
     file while `n` keeps changing.
   - Right: 0600 within a poll or a quiet spell. The ticket says "the next time that the service is
     looked at". README.md only excepts a change that's "about to be tried", and inputs that never
     go quiet are never tried.
   - Seen: 0644 for as long as the changes went on (30s), with nothing in the log.

3. **With many sources, rendering takes a minute where a second would do.**
   - Input: 300 file sources of 1,000 hosts each, and a template that loops over each in turn.
   - Right: about the 0.9s that `preview` takes with the same hosts in one source.
   - Seen: 69s, and 8.6s for 100 sources. A loop over 100,000 hosts and then one value from each of
     200 tiny sources takes 32s, against 0.4s with the loop last. `run` pays that at startup, and
     again (28s) after the first source was missing for a second.

4. **A source within the limits takes far more memory than README.md says.**
   - Input: a list `hosts` with 2,300,000 of `{"a":1,"b":2,"c":3,"d":4}`, which is 57 MiB, and the
     template `{{ s | json }}`.
   - Right: README.md gives "about 1 GB to deploy" just under the limit on names, and this is under.
   - Seen: `once` peaks at 4.7 GB. A `preview` of `{{ s.hosts[0].a }}` alone takes 2.4 GB.

5. **The service's folder can end up inside a private one.**
   - Input: `"state_folder": "var/state"` and `"folder": "var/etc"`, with no var yet and umask 022.
   - Right: only the state folder is private, so other users can read a file with the mode "644".
   - Seen: var is made 0700, so only the renderer's user can reach var/etc. Nothing is logged.

6. **A change is accepted with the wrong mode if two files are hard links.**
   - Input: etc/a and etc/b are one file, which has the rendered contents. The modes are "600" and
     "644".
   - Right: a is 0600, or else `once` fails (rule 15).
   - Seen: "the mode of a was 644, and is now 600", and exit 0, but a is 0644.

### For the owner to decide

Each was seen, and looks deliberate or follows from NOTES.md.

- **A stricter mode waits behind a bad value.** If a source's value is failing the health check when
  you add "600", the mode is rolled back with it. The password stays 0644 until a change is
  accepted. The log does say so.
- **An accepted mode opens up whatever file has that name.** With "644" accepted, a 0600 file from
  outside the folder that's hard-linked in as a.conf becomes 0644. So does a 0600 file that's
  already in a folder that the service is moved to. In both, the checker had refused the new files.
- **A deleted file can stay missing.** `run` neither restores nor logs it until an input changes.
  While the current inputs are rejected, `once` doesn't restore it either.
- **Good files can be rejected without failing.** If the renderer is killed during a health check
  and the folder is then lost, as /run is at a reboot, the next run restores the previous files and
  won't try the new ones until an input changes.
- **Deleting the state folder under `run` loses its lock,** so a second renderer can start.
- **A number never finds an object's member.** With `{"p": {"80": "http"}, "k": 80}`,
  `s.p[s.k] | default("none")` gives `none`, with no warning.
- **A shell script's `${#a[@]}` begins a comment.** If `#}` comes later, as in `${#}`, the lines
  between them are dropped, with no warning.

## 2027-01-07, of a4e8846

This looked where the review above didn't. The code is the same, so its bugs are still open. I tried
refusals by the disk; owners and set-ID bits; limits on open files and file size; a chmod after a
rollback; links among the commands' logs; a link swapped in during a chmod; odd URLs and HTTP
answers; secrets in bad JSON; 16,000 files in one service; 1,500 changes in a row; and health checks
beside large or linked services. There was no panic, leak of memory, or write through a link.
"Unprivileged" below means root without the capabilities that bypass permissions, not another user.

### Bugs, worst first

1. **After a new mode is rolled back, a chmod is never put right.**
   - Input: a password is accepted with the mode "600". Change that to "640", together with a value
     that fails the health check, and run `once`. Then `chmod 666` the file, and run `once` again.
   - Right: 0600, the mode that the rollback brought back. The ticket says that a file is put right
     when "someone ran chmod". README.md only excepts the new mode, and no setting ever gave 0666.
   - Seen: "the mode of a stays 666 until a change is accepted", and anyone can read and write the
     password. It's the same under `run`, going from "640" to "600".

2. **With many services, a link or `..` in the templates' paths makes everything late.**
   - Input: 1,000 services, each with its own template cur/tN, where cur is a link to a folder.
     Under `run`, change a value that two of them read. One fails its health check, which has a
     delay of 1s and a timeout of 2s.
   - Right: as with no link, where the files are installed in 3s, and are back 3s after the reload.
     Rule 8 allows 5s for that to begin, and README.md says that other links work.
   - Seen: they're installed after 29s. The check fails 26s after the reload, and the files are back
     after 31s. With 500 services it fails after 7.7s. With nothing changing, `run` takes a whole
     core, against 5% with no link. So it does with ../templates/tN. 200 linked services take 42%.

3. **Good files are rejected when the renderer uses up its own open files.**
   - Input: `run` under `ulimit -n 1024` (soft and hard), with `retry` at 2s and 600 services that
     all need a change. Each reload is `sleep 3`, and each checker and health command is `true`.
   - Right: all get their files in the end (rule 6). NOTES.md counts any failed reload against the
     files, but these were never run, and only because the renderer started too many at once.
   - Seen: "the reload failed: sleep couldn't be started: too many files are open", for 15 to 31
     services, in four of six runs (two of the four had 400 services and shorter commands). They're
     rolled back, and stay rejected after a restart with a higher limit.

4. **A checker that leaves a read-only folder in `{staged}` blocks every later change.**
   - Input: unprivileged, with a checker that copies in the files that the config includes, by
     `cp -r inc {staged}/`, where inc is 0555 and isn't empty. Run `once`, change a value, and run
     it again.
   - Right: the change is deployed. The folder is the renderer's user's own, in a part of the state
     folder whose contents README.md says are replaced without warning.
   - Seen: "can't check the files: state/web/staged: access is denied", at every later try.

5. **A replaced file can lose its owner or its set-ID bit, and a rollback doesn't bring them back.**
   - Input: unprivileged, replace a 0660 file of another user in the renderer's group, with or
     without an entry in `modes`. Or, as root, replace a 2755 or 4750 file that has no entry.
   - Right: README.md says that a replaced file keeps its owner, and with no entry its mode. If it
     can't, the install should fail, as it does when the group can't be kept.
   - Seen: the file becomes the renderer's, which locks out an owner who isn't in that group. The
     others become 0755 and 0750. Nothing is logged about either.

6. **The reason for a failed reload is replaced by the running service's output.**
   - Input: a reload command leaves a daemon that prints a line ten times a second. A few seconds
     later, the next reload prints "port in use", and exits with 1 after half a second.
   - Right: "the reload failed: sh exited with 1: port in use". NOTES.md says that the log has the
     end of the failed command's output.
   - Seen: about 300 of `\x00`, and then the daemon's lines, such as `GET /?token=abc 200`.

7. **If a service's part of the state folder is deleted under `run`, it can retry without end.**
   - Input: delete state/web, and then add a comment to the template.
   - Right: the folder is made again, as it is when the files change.
   - Seen: "the files are unchanged" and "can't save its record", at every `retry`.

### For the owner to decide

Each was seen, and looks deliberate or follows from NOTES.md.

- **A rollback can bring a private file back as 0644.** A file with no entry was 0600 and belonged
  to the service's user. It went missing during the trial, and its previous contents came back as
  0644 and the renderer's. With "600" it's private, but still the renderer's, so the service can't
  read it.
- **A repair by hand after a kill is lost.** If you edit a file that was on trial, the next run
  overwrites it with the previous file, and keeps no copy.
- **A health command that can't start rejects good files.** Installing the missing program gives
  them no new try. A checker that can't start is tried again.
- **Two harmless edits load rejected files again.** One is a new, unread member of `s.db`, under
  `{% if s.db %}`. The other is sorting the config's keys, which reorders `files`.
- **`{{ s.name or "x" }}` prints `true`,** where someone who knows Jinja expects the name. And
  `s.list[-1]` is missing, so `default` hides it. Neither gives a warning.
