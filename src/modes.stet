// The permissions that the operator gives to rendered files.
import sha256
import ./render { FileSet }

pub type Mode = Int where 0 <= it <= 0o777

// By the files' names in their folder.
pub type Modes = Map<Text, Mode>

// Reads a mode as it's written in the config, such as "0600" or "755".
pub fn parse(text: Str) -> Mode? {
  digits = if text.size == 4 { try text.strip_prefix("0") } else { text }
  if digits.size != 3 or digits[0] is not '6' | '7' { return none }
  Mode.of(try digits.parse_digits(8))
}

pub fn spelled(mode: Int) -> Text { mode.to_radix(8, 3) }

// Enough to know some contents again, without keeping them.
pub data Fingerprint { size: Size, digest: [u8; 32] }

pub fn fingerprint(contents: [u8]) -> Fingerprint {
  Fingerprint { size: contents.size, digest: sha256.sha256(contents) }
}

pub data ModeHistory {
  accepted: Modes = Map(),
  // What was accepted with each of those modes. An older record has none.
  contents: Map<Text, Fingerprint> = Map(),
  // The entries that were rolled back since, and the modes that came back in their place.
  rolled_back: Modes = Map(),
  restored: Modes = Map(),
}

// The history that begins when these files are accepted with these modes.
pub fn ModeHistory.of(files: FileSet, take accepted: Modes) -> ModeHistory {
  claim identical(result.accepted, old accepted)
  claim every name, known in result.contents {
    files.get(name) is some(file) and known == fingerprint(file)
  }

  var contents = Map<Text, Fingerprint>()
  for name, file in files {
    if accepted.has(name) { contents[name] = fingerprint(file) }
  }

  ModeHistory { accepted, contents }
}

// If an entry is rolled back again, any chmod that came between the two is still undone.
pub fn ModeHistory.roll_back(edit self, take tried: Modes, previous: Modes) {
  var restored = previous
  for name, mode in @restored {
    if @rolled_back.get(name) == tried.get(name) { restored[name] = mode }
  }

  restored.retain((name, _) => tried.has(name))
  @restored = restored
  @rolled_back = tried
}

// The mode for an installed file that has `found`, and is given `given`. `is_accepted` says whether
// it holds the accepted contents.
pub fn ModeHistory.due(self, name: Str, given: Mode, found: Int, is_accepted: Bool) -> Int {
  spec rendered = if is_accepted { @accepted.get(name) else 0 } else { 0 }

  // Contents get no new readers or writers, except those that they were accepted with.
  claim (result & ~found & ~rendered & 0o666) == 0

  // Accepted contents get exactly their mode,
  claim if is_accepted and @accepted.get(name) == given { result == given }

  // and no file is left with more than it's given, or than a rollback of that brought back.
  claim if not @is_rolled_back(name, given) { (result & ~given) == 0 }
  claim if @is_rolled_back(name, given) and @restored.get(name) is some(restored) {
    (result & ~restored) == 0 and if (restored & ~found & ~rendered) == 0 { result == restored }
  }

  // Short of that, only a rollback keeps a file from its mode.
  spec allowed = if is_accepted { @accepted.get(name) else found } else { found }
  claim if not @is_rolled_back(name, given) and (given & ~allowed & 0o666) == 0 { result == given }

  accepted = if is_accepted { @accepted.get(name) } else { none }
  if not @is_rolled_back(name, given) { return given & ((accepted else found) | 0o111) }

  // An older record doesn't say what came back.
  restored = (@restored.get(name) else @accepted.get(name)) else return found
  restored & (found | (accepted else 0) | 0o111)
}

fn ModeHistory.is_rolled_back(self, name: Str, given: Mode) -> Bool {
  @rolled_back.get(name) == given and @accepted.get(name) != given
}

pub fn narrowed(mode: Mode, limit: Mode?) -> Mode {
  claim (result & ~mode) == 0 and result == if limit is some(bits) { mode & bits } else { mode }

  mode & (limit else 0o777)
}

// Whether `mode` lets a file's group, or others, do something that `limit` doesn't.
pub fn is_wider(mode: Int, limit: Int) -> Bool { (mode & ~limit & 0o077) != 0 }
