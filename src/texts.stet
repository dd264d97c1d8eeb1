// The limit on a service's files, and on the texts that one filter works out.
import json

pub const max_text_mib = 256

pub data TooMuchText {}

// Returns a number of bytes, unless it's over the limit.
pub fn limited(size: Int) -> Int {
  claim fails == (size > 256 * 1024 * 1024)
  claim if succeeds { result == size }

  if size > (max_text_mib << 20) { fail TooMuchText {} }
  size
}

// Adds up the bytes that one use of a filter works out.
pub type Tally { pub readonly bytes: Int = 0 }

pub fn Tally.new() -> Tally { Tally {} }

pub fn Tally.add(edit self, bytes: Int) { @bytes = limited(@bytes + bytes) }

// Builds texts one after another. `finished` is the size of those before the current one.
pub type Writer { pub readonly text: Text = "", pub readonly finished: Size = 0 }
  claim @finished + @text.size <= 256 * 1024 * 1024

pub fn Writer.new() -> Writer { Writer {} }

pub fn Writer.add(edit self, part: Str) {
  claim fails == (@finished + old @text.size + part.size > 256 * 1024 * 1024)
  claim if succeeds { @text == old @text + part }

  _ = limited(@finished + @text.size + part.size)
  @text.add(part)
}

const piece_bytes = 1 << 16

// Adds a text as JSON. That can be six times as long, so it's quoted a piece at a time.
pub fn Writer.add_quoted(edit self, text: Str) {
  @add(`"`)
  var rest = text
  while not rest.is_empty() {
    piece = rest.first_bytes(piece_bytes)
    quoted = json.quote(piece)
    @add(quoted[1..quoted.size - 1])
    rest = rest[piece.size..]
  }

  @add(`"`)
}

pub fn Writer.finish(edit self) -> Text {
  claim result == old @text and @text.is_empty() and @finished == old @finished + result.size

  @finished += @text.size
  replace(edit @text, "")
}

test "a long text is quoted just as a short one is" (part: Text, offset: u8) {
  text = "x".repeat(piece_bytes - Int(offset) % 8) + part + "é\"😀\n"
  var writer = Writer.new()
  writer.add_quoted(text)
  expect writer.finish() == json.quote(text)
}
