// The permissions that the operator gives to rendered files.

pub type Mode = Int where 0 <= it <= 0o777

// By the files' names in their folder.
pub type Modes = Map<Text, Mode>

// Reads a mode as it's written in the config, such as "0600" or "755".
pub fn parse(text: Str) -> Mode? {
  digits = if text.size == 4 { try text.strip_prefix("0") } else { text }
  if digits.size != 3 or digits[0] is not '6' | '7' { return none }
  Mode.of(try digits.parse_digits(8))
}

// Whether `mode` lets a file's group, or others, do something that `limit` doesn't.
pub fn is_wider(mode: Int, limit: Int) -> Bool { (mode & ~limit & 0o077) != 0 }
