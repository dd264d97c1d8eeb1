# Notes

## Rules that must always hold
1. My service is never reloaded when its rendered files are byte for byte those that are installed,
   and files that were rejected aren't tried again until an input changes, even after a restart.
   - Except that an outcome that couldn't be saved may be repeated after a restart.
2. A source that can't be reached is never treated as an empty one, and its last answer isn't used.
3. No file is installed unless the service's checker passed all of that service's files together.
4. A change to a value that my templates read reaches the service after a quiet spell, and not
   before. A change to any other value does nothing, and nor does reordering a list that they read
   only through `by`: there's no reload, no new quiet spell and no new try for rejected files, even
   after a restart.
   - Except that a text that `pick` gives counts toward its limit even if nothing uses it. So a
     value that's otherwise unread can hold its service by growing past 256 MiB of results.
5. My service keeps its new files if it's healthy by the end of the health check's timeout, stays
   so, and answers each probe within half a second.
6. If the reload fails or no probe passes, my previous files come back, even if the renderer is
   killed partway. That begins no later than two seconds after the health check's timeout ends, and
   the log names the values that changed.
7. Files are never rejected because the renderer couldn't start a reload or a probe for lack of
   resources.
   - Except that rule 6 comes first, so an unprobed change is undone even if the disk refuses its
     record, or takes over half a second. If the renderer then ends before any later save, the
     restart rejects the files.
   - Except if the hard limit on open files is lowered under a running renderer, which the system
     may report as "access is denied".
8. The renderer never overwrites or deletes a source, a template or its config, going by the links
   that there are at startup.
9. No edit to my config silently abandons a change that's unfinished.
   - Except that changing `state_folder` itself may forget one.
10. Long keys in one source can't end the renderer for my other services.
11. No symbolic link in a service's folder or the state folder can bring a file from outside it into
    my rendered files.
12. New contents are never open to more users than their mode allows, and a mode never gives new
    readers or writers to contents that weren't rendered with it. Both hold at every moment, and
    even if the renderer is killed.
    - Except that a rollback brings back the mode that the file had when the trial began, even if
      that came from a chmod.
    - Except that a file that even its owner can't read is 0400 for a moment, to be opened.
13. Once a service's change is accepted, each of its files that I gave a mode has exactly that mode.
    - Except that rule 12 comes first, so a file gains no access if something has replaced or edited
      it by then, or if its mode was widened while its change was unfinished.
    - Except for two files that are hard links of each other, and were given different modes.

## Other rules

### Sources and inputs
- A source is unreachable if its file is missing, its endpoint answers anything but 200 (redirects
  included), or it isn't a whole JSON object or list. `{}` and `[]` are really empty. A service that
  reads it keeps its installed files until it answers again, even if its other sources change.
- Any changed input gives rejected files another try, even if it leaves their bytes the same. A new
  mode counts, and so do reordering `files` and a new key of an object that `if` tests. Writing
  "600" for "0600", or the modes in another order, doesn't.
- At the end of a quiet spell, the service's sources are all read again, whatever their `poll`.
  Inputs that never go quiet are never deployed. `once` doesn't wait for a quiet spell.

### Installing and rolling back
- Services don't wait for each other, and nothing makes a change all-or-nothing across them.
- Each file is replaced atomically, but a kill between two of a set leaves them mixed until the next
  run, which finishes the change first. A command that was running at the kill is run again, and a
  health check starts again with its whole delay and timeout.
- A file that was edited or deleted by hand counts as different, and is replaced, with a reload, by
  the next deploy. Under `run`, that waits for an input to change. It doesn't happen while the
  current inputs are rejected. Rejected files that are put in place by hand are left there, but are
  still rejected.
- A file that's dropped from the config stays where it is.
- A file that's a symbolic link is neither replaced nor given a mode, and the install fails.
- An install that fails is undone without a reload, and is tried again. It has failed if the record
  can't be saved both before and after it. A rollback goes on without the record.
- A rollback goes back to the files as they were when the checker ended, with any edits by hand, and
  removes those that didn't exist. Its own reload is tried until it works, unless newer files are
  accepted first, and no health check follows it.
- If the files on trial are edited or lost while the renderer is down, the next run puts the
  previous ones back over them, and counts the change as rejected.
- SIGINT, SIGTERM and SIGHUP end the program once the changes under way are settled. A second Ctrl-C
  ends it at once.

### Commands
- A checker that can't start, runs out of time, or gets SIGKILL or SIGTERM has rejected nothing, and
  is tried again.
- Lack of resources, in rule 7, includes any cause that the system doesn't name, and TLS being
  unavailable for any reason. It applies to a health check if the last probe can't start, or gets no
  answer and one since the latest answer couldn't start. A reload that fails in any other way counts
  as a failed health check, even if it starts and then runs short of resources itself.
- A health command that runs out of time gets SIGTERM, and SIGKILL 100 ms later.
- A command whose output can't be written to the state folder is run anyway, and its output is lost.

### The log
- It has the end of a failed command's output.
- Changes are named against the last accepted rendering. A list or object is named if its length or
  keys changed, and a value that's read for the first time isn't named.
- After `by`, a list is also named if an identity is spelled differently, as when 80 becomes 80.0.
  Those two are still equal identities. `by(it)` names an item as in `tags[="a"]`.
- A mistake in a list that `by` is given names no position, so a reordering doesn't log it again.

### Modes
- A mode is put right by chmod, so the file's other hard links get it too. A file that's about to be
  replaced first loses any access that its new mode doesn't give. Both need the right to chmod it,
  and a mode that can't be set, as on a disk that ignores modes, is trouble that's tried again.
- A file holds the accepted contents if it has the same bytes, wherever it came from. If it does, a
  chmod is undone even while a wider mode is waiting. Other contents don't even gain their owner as
  a reader or a writer, but do get the right to run that their entry gives.
- A new mode is put right even after trouble that kept its contents from being tried, or if they
  haven't gone quiet by `quiet` and a poll and a half after startup. A later rollback goes back to
  it.
- After a new mode is rolled back, a file only regains access that its contents were accepted with.
  An older record doesn't say which mode came back, so the accepted one counts, if there is one.
- A rollback only sets the modes of files that have an entry, and leaves out any set-ID or sticky
  bit. A file with no entry that has gone missing comes back by the umask, even if it was private.
- An unfinished change is resumed with its own modes, less any access that the config has taken
  away. A file that had no entry starts from the mode that it would get with none.

### Templates
- A number never finds an object's member, nor a negative one an item. `or` gives true or false, and
  `{#` always begins a comment, even in a shell's `${#a[@]}`.
- `pick` doesn't read a result until it's used, and a result may be missing or null. A filter's
  expressions aren't worked out for an empty list, but the form of `by`'s is always checked.
- `unique` refuses a list or an object, as `==` does. It, `sort` and `by` refuse a number whose
  exponent has over 15 digits. Both hold even for a single item.
- Tags and brackets can be nested 199 deep, and a source's JSON 100 deep.
- The limit on names is for each rendering, of all of a service's files. A name's size is its bytes
  as the log spells it. A missing value's name counts, and a template's own doesn't. Each way that
  `by` identifies a list's items counts as one more name: the list's, with the paths.
- The limit on a filter's texts is for what one `join` or `json` gives, or for the results of one
  use of a list filter, for all of its items, whether or not they're kept. A result counts for its
  text or its digits, or for what's in a list or an object that a filter made. An item of one, or a
  result of `pick`, counts for its name if that's longer, less the name of the list it came from.

### Startup and the state folder
- The state folder is made private to the renderer's user. So is each record, even in a folder that
  was there already. Deleting the state folder under `run` loses its lock.
- It won't start if another run has the state folder, if a record there is damaged, if the config is
  anywhere in it, or if a rendered file would overwrite the state or another rendered file. The
  files of an unfinished change count as rendered files, even if the config has dropped them.
- A link on the way to an input counts as that input, and so does a hard link to it that's directly
  in a service's part of the state folder.
- It won't start if the disk fails while it's following a path. One that it has no right to look at,
  or whose links go round in a circle, is no obstacle.
- A service's folder can't be changed during a trial. It can while a reload is owed, which is then
  made with the new settings, unless another service has the old folder.
- A former service is any folder in the state folder that has a service's kind of name, and has a
  `record` that isn't an input. One that can't be read counts as damaged.

### Links
- A link leads out of a folder if either that link or the whole path ends outside it. With one such
  folder inside another, both count. `preview` checks that too. Hard links aren't checked.
- A read of a path that has a link or `..` waits about 50 µs for each service, which counts toward
  its source's timeout.
