# Reviews

## 2027-01-07, of 9332297

I read the code, and ran the built program on odd templates, JSON, file names and settings; cut-off,
empty and hanging HTTP answers; commands that hang or leave a daemon; a change during a check; kills
in a trial, followed by edits to the config; links, pipes and swapped folders; 1,500 services; 300
sources; and a source of 57 MiB. It ran as root, so refusals by the disk weren't tried. There was no
panic, needless reload, or unreachable source taken for an empty one.

### Bugs, worst first

1. **After a kill, a password that was rendered for 0600 is opened to everyone.**
   - Input: a.conf has the template `password={{ s.pw }}`, the mode "600" and a health delay of 2s.
     Run `once`, and `kill -9` it after the reload. Take the password out of the template, change
     the mode to "644", and have the checker refuse the new file. Run `once` again.
   - Right: the file with the password stays 0600, as it does with no kill. Rule 14 holds "even if
     the renderer is killed", and README.md says that a new mode doesn't let more users read the
     older contents.
   - Seen: "resuming an unfinished change", "the mode of a.conf was 600, and is now 644", and then
     the checker's refusal. `password=hunter2` stays 0644 on later runs. The same happens under
     `run` with the source down. If the kill comes during the install, the password is written as
     0644, even when the new template is good. NOTES.md says that a change is resumed with the
     config's modes, but that can't outrank rule 14.

2. **A mode isn't put right while a value keeps changing.**
   - Input: `{{ s.n }}` is installed as 0644. Add the mode "600" and start `run`, with the default
     `poll` and `quiet`, while `n` changes once a second. Or run `chmod 644` on an accepted 0600
     file while `n` keeps changing.
   - Right: 0600 within a poll or a quiet spell. The ticket says "the next time that the service is
     looked at". README.md only excepts a change that's "about to be tried", and inputs that never
     go quiet are never tried.
   - Seen: 0644 for as long as the changes went on (30s), with nothing in the log.

3. **With many sources, rendering takes a minute where a second would do.**
   - Input: 300 file sources of 1,000 hosts each, and a template that loops over each in turn.
   - Right: about the 0.9s that `preview` takes with the same hosts in one source.
   - Seen: 69s, and 8.6s for 100 sources. A loop over 100,000 hosts and then one value from each of
     200 tiny sources takes 32s, against 0.4s with the loop last. `run` pays that at startup, and
     again (28s) after the first source was missing for a second.

4. **A source within the limits takes far more memory than README.md says.**
   - Input: a list `hosts` with 2,300,000 of `{"a":1,"b":2,"c":3,"d":4}`, which is 57 MiB, and the
     template `{{ s | json }}`.
   - Right: README.md gives "about 1 GB to deploy" just under the limit on names, and this is under.
   - Seen: `once` peaks at 4.7 GB. A `preview` of `{{ s.hosts[0].a }}` alone takes 2.4 GB.

5. **The service's folder can end up inside a private one.**
   - Input: `"state_folder": "var/state"` and `"folder": "var/etc"`, with no var yet and umask 022.
   - Right: only the state folder is private, so other users can read a file with the mode "644".
   - Seen: var is made 0700, so only the renderer's user can reach var/etc. Nothing is logged.

6. **A change is accepted with the wrong mode if two files are hard links.**
   - Input: etc/a and etc/b are one file, which has the rendered contents. The modes are "600" and
     "644".
   - Right: a is 0600, or else `once` fails (rule 15).
   - Seen: "the mode of a was 644, and is now 600", and exit 0, but a is 0644.

### For the owner to decide

Each was seen, and looks deliberate or follows from NOTES.md.

- **A stricter mode waits behind a bad value.** If a source's value is failing the health check when
  you add "600", the mode is rolled back with it. The password stays 0644 until a change is
  accepted. The log does say so.
- **An accepted mode opens up whatever file has that name.** With "644" accepted, a 0600 file from
  outside the folder that's hard-linked in as a.conf becomes 0644. So does a 0600 file that's
  already in a folder that the service is moved to. In both, the checker had refused the new files.
- **A deleted file can stay missing.** `run` neither restores nor logs it until an input changes.
  While the current inputs are rejected, `once` doesn't restore it either.
- **Good files can be rejected without failing.** If the renderer is killed during a health check
  and the folder is then lost, as /run is at a reboot, the next run restores the previous files and
  won't try the new ones until an input changes.
- **Deleting the state folder under `run` loses its lock,** so a second renderer can start.
- **A number never finds an object's member.** With `{"p": {"80": "http"}, "k": 80}`,
  `s.p[s.k] | default("none")` gives `none`, with no warning.
- **A shell script's `${#a[@]}` begins a comment.** If `#}` comes later, as in `${#}`, the lines
  between them are dropped, with no warning.
