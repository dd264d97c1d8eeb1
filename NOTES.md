# Notes

## Open questions about the spec
- **What is validated "together"?** Here it's all the files of one service, which are checked,
  installed and restored as a set. Services don't wait for each other, so one that's broken doesn't
  hold up the rest. Nothing makes a change all-or-nothing across services.
- **May an unreachable source's last answer be used?** Here it isn't. A service that reads the source
  keeps its installed files, even if its other sources change, until the source answers again.
- **"The same" as what?** Here, as the files that are installed. So a file that was edited by hand
  counts as different, and is replaced, with a reload, the next time that the service is looked at.

## Rules that must always hold
1. My service is never reloaded when its rendered files are byte for byte those that it has.
2. A source that can't be reached is never treated as an empty one.
3. A set of files that was rejected isn't tried again until an input changes, even after a restart.
4. No file is installed unless the service's checker passed the whole set that it belongs to.
5. If a reload makes my service unhealthy, its previous files come back, even if the renderer is
   killed partway, and the log names the values that changed.
6. A change to a value that my templates read reaches the service after a quiet spell, and not
   before. A change to any other value does nothing.
