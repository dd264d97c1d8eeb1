# Notes

## Open questions about the spec
- **Should a rollback of a new mode undo a chmod from before the change?** Here it doesn't. If a
  file was 0666 when the new mode was first tried, that's the mode that comes back, and it's kept
  until a change is accepted. The log says so.

## Rules that must always hold
1. My service is never reloaded when its rendered files are byte for byte those that are installed.
2. A source that can't be reached is never treated as an empty one, and its last answer isn't used.
3. A set of files that was rejected isn't tried again until an input changes, even after a restart.
4. No file is installed unless the service's checker passed all of that service's files together.
5. If a reload makes my service unhealthy, its previous files come back, even if the renderer is
   killed partway, and the log names the values that changed.
6. A change to a value that my templates read reaches the service after a quiet spell, and not
   before. A change to any other value does nothing.
7. My service keeps its new files if it's healthy by the end of the health check's timeout, stays
   so, and answers each probe within half a second.
8. If no probe passes, my previous files come back, and that begins no later than two seconds after
   the timeout ends.
9. The renderer never overwrites or deletes a source, a template or its config, going by the links
   that there are at startup.
10. No edit to my config silently abandons a change that's unfinished.
11. Long keys in one source can't end the renderer for my other services.
12. Reordering a list that my templates read only through `by` does nothing. It causes no reload,
    doesn't restart a quiet spell, and gives rejected files no new try, even after a restart.
13. No symbolic link in a service's folder or the state folder can bring a file from outside it into
    my rendered files.
14. New contents are never open to more users than their mode allows, even for a moment, and even if
    the renderer is killed.
15. Once a service's change is accepted, each of its files that I gave a mode has exactly that mode.
16. A mode never gives new readers or writers to contents that weren't rendered with it, even after
    a kill. A rollback still brings back the previous modes.
17. Files are never rejected because the renderer couldn't start a reload or a probe for lack of
    resources.

There's one exception to 1 and 3: an outcome that couldn't be saved may be repeated after a restart.
There's one to 6: a text that `pick` gives counts toward its limit even if nothing uses it, so a
value that's otherwise unread can hold its service by growing until the results are over 256 MiB.
Rule 16 comes before 15, so a file gains no access if something has replaced or edited it by then,
or if its mode was widened while its change was unfinished.
There's one to 16: a file that even its owner can't read is 0400 for a moment, to be opened.
Rule 8 comes before 17, so an unprobed change is undone even if the disk refuses its record, or
takes over half a second. If the renderer then ends before any later save, the restart rejects the
files.
There's one to 10: changing `state_folder` itself may forget an unfinished change.

## Other rules
- A service's files are checked, installed and restored as a set. Services don't wait for each
  other, and nothing makes a change all-or-nothing across them.
- A service that reads an unreachable source keeps its installed files, even if its other sources
  change, until that source answers again.
- A file that was edited by hand counts as different, and is replaced, with a reload, the next time
  that the service is looked at.
- A source is unreachable if its file is missing, its endpoint answers anything but 200 (redirects
  included), or it isn't a whole JSON object or list. `{}` and `[]` are really empty.
- A service's inputs are the values that its templates read, the templates, and its own config. So
  to give rejected files another try, edit a comment in a template.
- A changed input gives rejected files another try even if it leaves their bytes the same.
- Rejected files that are put in place by hand are left there, but are still rejected, so they
  aren't put back if they're edited again.
- Inputs that never go quiet are never deployed. `once` doesn't wait for a quiet spell.
- At the end of a quiet spell, the service's sources are all read again, whatever their `poll`.
- A checker that can't start, runs out of time, or gets SIGKILL or SIGTERM has rejected nothing, and
  is tried again. So is an install that fails, which is undone without a reload.
- An install has failed if the record can't be saved both before and after it. A rollback goes on
  without the record. A check, or a reload of files that are still in place, is made again after a
  restart if its outcome couldn't be saved.
- A command whose output can't be written to the state folder is run anyway, and its output is lost.
- A reload command that fails in any other way than by rule 17 counts as a failed health check.
- If a reload can't start for lack of resources, the new files stay in place, and the change is
  resumed after `retry` or by the next run. Any cause that the system doesn't name counts as one.
- If the last probe can't start, or gets no answer and one since the latest answer couldn't, the
  change is undone, with a reload, and is tried again. So it is if TLS is unavailable for any
  reason.
- A command that does start, and then fails for lack of resources, has failed.
- A health command that runs out of time gets SIGTERM, and SIGKILL 100 ms later.
- A health check that's resumed after a kill starts again, with its whole delay and timeout.
- A rollback goes back to the files as they were when the checker ended, with any edits by hand.
- A rollback removes files that didn't exist before. Its own reload is tried until it works, unless
  newer files are accepted first, and no health check follows it.
- The log names values, and doesn't show them. It may show the keys in their names, even one that
  came from another value, and it has the end of a failed command's output.
- Changes are named against the last accepted rendering. A list or object is named if its length or
  keys changed, and a value that's read for the first time isn't named.
- After `by`, a list is named if an identity comes, goes or is spelled differently, as when 80
  becomes 80.0. Those two are still equal identities. `by(it)` names an item as in `tags[="a"]`.
- A mistake in a list that `by` is given names no position, so a reordering doesn't log it again.
- `pick` doesn't read a result until it's used, and a result may be missing or null. A filter's
  expressions aren't worked out for an empty list, but the form of `by`'s is always checked.
- `unique` refuses a list or an object, as `==` does. It, `sort` and `by` refuse a number whose
  exponent has over 15 digits. Both hold even for a single item.
- SIGINT, SIGTERM and SIGHUP end the program once the changes under way are settled. A second Ctrl-C
  ends it at once.
- Each file is replaced atomically, but a kill between two of a set leaves them mixed until the next
  run, which finishes the change first. A command that was running at the kill is run again.
- With no entry in `modes`, the umask decides a new file's mode, even if a private file of that name
  was removed, and a replaced file keeps its mode.
- A file that's a symbolic link isn't replaced, and the install fails. Nor is it given a mode.
- A mode is put right by chmod, so the file's other hard links get it too. A file that's about to be
  replaced first loses any access that its new mode doesn't give. Both need the right to chmod it.
- A file holds the accepted contents if it has the same bytes, wherever it came from. If it does, a
  chmod is undone even while a wider mode is waiting. Other contents don't even gain their owner as
  a reader or a writer, but do get the right to run that their entry gives.
- A mode that can't be set, as on a disk that ignores modes, is trouble that's tried again.
- A new mode is put right even after trouble that kept its contents from being tried, or if they
  haven't gone quiet by `quiet` and a poll and a half after startup. A later rollback goes back to
  it.
- `modes` is part of a service's config, so a new mode gives rejected files another try. Writing
  "600" for "0600", or the entries in another order, doesn't.
- A rollback gives each file that has an entry its previous mode, less any set-ID or sticky bit.
- After a new mode is rolled back, a file only regains access that its contents were accepted with.
  An older record doesn't say which mode came back, so the accepted one counts, if there is one.
- An unfinished change is resumed with its own modes, less any access that the config has taken
  away. A file that had no entry starts from the mode that it would get with none.
- A file with no entry that goes missing during a trial is rolled back as a new file, by the umask.
- If the files on trial are edited or lost while the renderer is down, the next run puts the
  previous ones back over them, and counts the change as rejected.
- `run` doesn't notice a deleted file until an input changes, and it stays missing while the current
  inputs are rejected.
- Deleting the state folder under `run` loses its lock.
- In a template, a number never finds an object's member, nor a negative one an item. `or` gives
  true or false, and `{#` always begins a comment, even in a shell's `${#a[@]}`.
- Reordering `files` counts as a change of the config, and a new key of an object that's tested by
  `if` counts as a change of that object.
- A file that's dropped from the config stays where it is.
- The state folder holds the values and the files, so it's made private to the renderer's user. So
  is each record, even in a folder that was there already.
- It won't start if another run has the state folder, if a record there is damaged, or if a rendered
  file would overwrite an input (even a missing one), the state or another rendered file. The files
  of an unfinished change count as rendered files, even if the config has dropped them.
- A service is known by its name. Its folder can't be changed during a trial. It can while a reload
  is owed, which is then made with the new settings, unless another service has the old folder.
- A former service is any folder in the state folder that has a service's kind of name, and has a
  `record` that isn't an input. One that can't be read counts as damaged.
- A link on the way to an input counts as that input, and so does a hard link to it that's directly
  in a service's part of the state folder.
- It won't start if the disk fails while it's following a path. One that it has no right to look at,
  or whose links go round in a circle, is no obstacle.
- The config can't be anywhere in the state folder.
- A name's size is its bytes as the log spells it. A missing value's name counts toward the 256 MiB,
  and a template's own doesn't. The limit is for each rendering, of all of a service's files.
  Each way that `by` identifies a list's items counts as one more name: the list's, with the paths.
- A service's files may come to 256 MiB together. So may the text that one `join` or `json` gives,
  and the results of one use of a list filter, for all of its items, whether or not they're kept.
- A result counts for its text or its digits, or for what's in a list or an object that a filter
  made. An item of one, or a result of `pick`, counts for its name if that's longer, leaving out the
  name of the list that it came from. The lists that filters make have no limit of their own.
- A source or a template is unreachable if a link on its way is in any service's folder or the state
  folder, and either that link or the whole path ends outside that folder. With one such folder
  inside another, both count. It's checked at every read, even by `preview`. A hard link isn't.
- A read of a path that has a link or `..` waits about 50 µs for each service, which counts
  toward its source's timeout.
- Tags and brackets can be nested 199 deep, and a source's JSON 100 deep.
