// The permissions that the operator gives to rendered files.

pub type Mode = Int where 0 <= it <= 0o777

// By the files' names in their folder.
pub type Modes = Map<Text, Mode>

// Reads a mode as it's written in the config, such as "0600" or "755".
pub fn parse(text: Str) -> Mode? {
  digits = if text.size == 4 { try text.strip_prefix("0") } else { text }
  if digits.size != 3 or digits[0] is not '6' | '7' { return none }
  Mode.of(try digits.parse_digits(8))
}

pub fn spelled(mode: Int) -> Text { mode.to_radix(8, 3) }

// The entries that the installed contents were accepted with, and any that were rolled back since.
pub data ModeHistory { accepted: Modes = Map(), rolled_back: Modes = Map() }

// The mode for an installed file that has `found`, and is given `given`, or none to leave it alone.
pub fn ModeHistory.due(self, name: Str, given: Mode, found: Int) -> Mode? {
  claim if @accepted.get(name) == given { result == given }

  // No file gets more than it's given, and older contents get no new readers or writers.
  claim if result is some(mode) {
    (mode & ~given) == 0 and (@accepted.get(name) == given or (mode & ~found & 0o066) == 0)
  }

  // Short of that, only a rollback keeps a file from its mode.
  claim (result is none) == (@accepted.get(name) != given and @rolled_back.get(name) == given)
  claim if result is some(mode) and (given & ~found & 0o066) == 0 { mode == given }

  if @accepted.get(name) == given { return given }
  if @rolled_back.get(name) == given { return none }
  given & (found | 0o711)
}

// Whether `mode` lets a file's group, or others, do something that `limit` doesn't.
pub fn is_wider(mode: Int, limit: Int) -> Bool { (mode & ~limit & 0o077) != 0 }
