// The rule for which mode an installed file gets.
//
// A file gets the mode that its entry in the config gives, which is called `given` here, with two
// exceptions. Its contents get no reader or writer that they weren't rendered for, and a new mode
// that was rolled back waits until a change is accepted.
//
// In a trial that comes to `to_install` and `to_restore`. At any other time it comes to
// `ModeHistory.due_to_accepted` or `due_to_other`, by what the file holds. Nothing here touches the
// disk: a trial applies the first two, and mending.stet applies the others.
import sha256
import ./render { FileSet }

pub type Mode = Int where 0 <= it <= 0o777

// By the files' names in their folder.
pub type Modes = Map<Text, Mode>

// These are for the owner, the group and others. The right to run a file discloses nothing, so it
// never has to wait for the file's contents.
pub const read_write_bits = 0o666
const execute_bits = 0o111

const group_and_others_bits = 0o077

// Reads a mode as it's written in the config, such as "0600" or "755".
pub fn parse(text: Str) -> Mode? {
  digits = if text.size == 4 { try text.strip_prefix("0") } else { text }
  if digits.size != 3 or digits[0] is not '6' | '7' { return none }
  Mode.of(try digits.parse_digits(8))
}

pub fn spelled(mode: Int) -> Text { mode.to_radix(8, 3) }

// Whether `mode` lets a file's group, or others, do something that `limit` doesn't.
pub fn is_wider(mode: Int, limit: Int) -> Bool { (mode & ~limit & group_and_others_bits) != 0 }

// In a trial, `previous` has the modes that the files had when it began, and `rendered` has the
// config's entries at that time. A restart may have brought other entries since.

// The entries that an existing file didn't have already.
pub fn changed(previous: Modes, given: Modes) -> Modes {
  var entries = given
  entries.retain((name, mode) => previous.get(name) is some(earlier) and earlier != mode)
  entries
}

// Those of the trial's files that were given an entry after it began.
pub fn added(files: FileSet, rendered: Modes, given: Modes) -> List<Text> {
  given.keys().filter(name => files.has(name) and not rendered.has(name))
}

// The modes for the new files, from which a later edit to the config can only take access away.
// `usual` has the modes that the `added` files would get with no entry.
pub fn to_install(rendered: Modes, given: Modes, usual: Modes) -> Modes {
  claim every name: Text { result.has(name) == (rendered.has(name) or usual.has(name)) }
  claim every name, mode in result {
    (rendered.get(name) else usual.get(name)) is some(start)
      and mode == narrowed(start, given.get(name))
  }

  var both = usual
  for name, mode in rendered { both[name] = mode }
  prove every name: Text { both.get(name) == (rendered.get(name) else usual.get(name)) }
  var kept = Modes()
  for name, mode in both { kept[name] = narrowed(mode, given.get(name)) }
  kept
}

fn narrowed(mode: Mode, limit: Mode?) -> Mode {
  claim (result & ~mode) == 0 and result == if limit is some(bits) { mode & bits } else { mode }

  mode & (limit else 0o777)
}

// The modes for the previous files. One with no entry keeps whatever mode it has.
pub fn to_restore(previous: Modes, rendered: Modes, given: Modes) -> Modes {
  claim every name: Text {
    result.get(name)
      == if rendered.has(name) or given.has(name) { previous.get(name) } else { none }
  }

  var restored = previous
  restored.retain((name, _) => rendered.has(name) or given.has(name))
  restored
}

// Enough to know some contents again, without keeping them.
pub data Fingerprint { size: Size, digest: [u8; 32] }

pub fn fingerprint(contents: [u8]) -> Fingerprint {
  Fingerprint { size: contents.size, digest: sha256.sha256(contents) }
}

// What the record keeps about modes, for the time between trials.
pub data ModeHistory {
  accepted: Modes = Map(),
  // What was accepted with each of those modes. An older record has none.
  contents: Map<Text, Fingerprint> = Map(),
  // The entries that were rolled back since, and the modes that came back in their place.
  rolled_back: Modes = Map(),
  restored: Modes = Map(),
}

// The history that begins when these files are accepted with these modes.
pub fn ModeHistory.of(files: FileSet, take accepted: Modes) -> ModeHistory {
  claim identical(result.accepted, old accepted)
  claim every name, known in result.contents {
    files.get(name) is some(file) and known == fingerprint(file)
  }

  var contents = Map<Text, Fingerprint>()
  for name, file in files {
    if accepted.has(name) { contents[name] = fingerprint(file) }
  }

  ModeHistory { accepted, contents }
}

// Notes a rollback to the `previous` modes. If an entry is rolled back again, any chmod that came
// between the two is still undone.
pub fn ModeHistory.roll_back(edit self, previous: Modes, given: Modes) {
  tried = changed(previous, given)
  var restored = previous
  for name, mode in @restored {
    if @rolled_back.get(name) == tried.get(name) { restored[name] = mode }
  }

  restored.retain((name, _) => tried.has(name))
  @restored = restored
  @rolled_back = tried
}

// The mode for a file that holds the accepted contents, and has the mode `found`.
pub fn ModeHistory.due_to_accepted(self, name: Str, given: Mode, found: Int) -> Int {
  // They get no new readers or writers, except those that they were accepted with,
  claim (result & ~found & ~(@accepted.get(name) else 0) & read_write_bits) == 0

  // and if that's still their entry, they get exactly that.
  claim if @accepted.get(name) == given { result == given }
  claim @keeps_to_goal(name, given, result, found | (@accepted.get(name) else 0))

  // Only a rollback keeps them from a mode that adds no reader or writer.
  claim if not @is_rolled_back(name, given)
      and (given & ~(@accepted.get(name) else found) & read_write_bits) == 0 {
    result == given
  }

  accepted = @accepted.get(name) else return @due_to_other(name, given, found)

  // A rollback may have brought back more than was accepted, and the file can keep that.
  limit = if @is_rolled_back(name, given) { accepted | found } else { accepted }
  limited(@goal(name, given) else accepted, limit)
}

// The mode for a file that holds anything else.
pub fn ModeHistory.due_to_other(self, name: Str, given: Mode, found: Int) -> Int {
  // It gets no new readers or writers at all.
  claim (result & ~found & read_write_bits) == 0
  claim @keeps_to_goal(name, given, result, found)

  // Only a rollback keeps it from a mode that adds no reader or writer.
  claim if not @is_rolled_back(name, given) and (given & ~found & read_write_bits) == 0 {
    result == given
  }

  goal = @goal(name, given) else return found
  limited(goal, found)
}

// The mode that a file would get if its contents didn't matter. An older record doesn't say what a
// rollback brought back, so the accepted mode stands in for that, if there is one.
fn ModeHistory.goal(self, name: Str, given: Mode) -> Mode? {
  if @is_rolled_back(name, given) { @restored.get(name) else @accepted.get(name) } else { given }
}

fn ModeHistory.is_rolled_back(self, name: Str, given: Mode) -> Bool {
  @rolled_back.get(name) == given and @accepted.get(name) != given
}

// Takes from `goal` any right to read or write that `limit` doesn't give.
fn limited(goal: Mode, limit: Int) -> Int { goal & (limit | execute_bits) }

// `mode` has no more than is given, or than a rollback of that brought back. It's exactly what was
// brought back, if that's all in `permitted`.
spec fn ModeHistory.keeps_to_goal(self, name: Str, given: Mode, mode: Int, permitted: Int) -> Bool {
  if not @is_rolled_back(name, given) {
    (mode & ~given) == 0
  } else if @restored.get(name) is some(restored) {
    (mode & ~restored) == 0 and if (restored & ~permitted) == 0 { mode == restored }
  } else {
    true
  }
}
