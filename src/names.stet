// The names of values, and a proof that no two have the same one. If they did, the inputs would
// only hold the first that was read, and a change to the other would be missed.
import json
import ./expressions { name_bytes }
import ./values { Value }

// A filter holds all of a list's items at once. They share the list's name, which may be long, as
// the `stem` of their own.
pub data Name { stem: Frozen<Text>? = none, rest: Text }

pub fn Name.text(self) -> Text {
  if @stem is some(stem) { stem.value + @rest } else { @rest }
}

pub fn Name.then(self, step: Str) -> Name { Name { stem: @stem, rest: @rest + step } }

pub type Step = member(Text) | item(Int)

// The way from an item to a value in it, as in it.node.address.
pub type FixedPath = List<Step>

// One of the numbers or texts that together identify an item, and where it is in that item.
pub data Mark { path: FixedPath, value: Value }

pub fn member_text(key: Str) -> Text {
  if expressions.is_word(key) { ".{key}" } else { "[{json.quote(key)}]" }
}

pub fn path_text(path: FixedPath) -> Text {
  path
    .map(step => match step {
      :member(key) => member_text(key)
      :item(index) => "[{index}]"
    })
    .join("")
}

// What stands for an item's position after `by`, such as [node.address="10.0.0.1",port=80].
pub fn identity_text(marks: [Mark]) -> Text {
  parts = marks.map(mark => "{path_text(mark.path).trim_prefix(".")}={mark.value.outline()}")
  "[{parts.join(",")}]"
}

// What follows a source's name, in the name of the value that these steps lead to.
pub spec fn spelled(steps: [Step]) -> [u8] {
  claim result.size == 0 or result[0] is '.' | '['
  claim (result.size == 0) == (steps.size == 0)

  step = steps.first() else return []
  spelled_step(step) + spelled(steps[1..])
}

pub proof fn names_differ(source: Text, steps: [Step], other: Text, other_steps: [Step]) {
  require expressions.is_word(source), expressions.is_word(other)
  claim if source + spelled(steps) == other + spelled(other_steps) {
    source == other and steps == other_steps
  }

  // A source's name ends where the first step begins.
  words_end_together(source, spelled(steps), other, spelled(other_steps))
  spellings_differ(steps, other_steps)
}

// A template and the service's config are inputs too. Their names have a space after the first
// word.
pub proof fn no_value_is_named_like_a_phrase(source: Text, steps: [Step], word: Text, rest: Text) {
  require expressions.is_word(source), expressions.is_word(word)
  claim source + spelled(steps) != word + " " + rest
}

spec fn spelled_step(step: Step) -> [u8] {
  match step {
    :member(key) => if expressions.is_word(key) { "." + key } else { "[" + json.quoted(key) + "]" }
    :item(index) => "[" + signed_decimal(index) + "]"
  }
}

proof fn spellings_differ(first: [Step], second: [Step]) {
  claim if spelled(first) == spelled(second) { first == second }

  if first.size > 0 and second.size > 0 {
    steps_end_together(first[0], spelled(first[1..]), second[0], spelled(second[1..]))
    spellings_differ(first[1..], second[1..])
  }
}

proof fn steps_end_together(first: Step, rest: [u8], second: Step, other_rest: [u8]) {
  require ends_word(rest), ends_word(other_rest)
  claim if spelled_step(first) + rest == spelled_step(second) + other_rest {
    first == second and rest == other_rest
  }

  // A word ends at the next step, and a quoted key at its own closing quote.
  if first is :member(a) and second is :member(b) {
    if expressions.is_word(a) and expressions.is_word(b) {
      words_end_together(a, rest, b, other_rest)
    } else {
      json.quote_round_trip("[", a, "]" + rest)
      json.quote_round_trip("[", b, "]" + other_rest)
    }
  }

  if first is :item(a) and second is :item(b) {
    words_end_together(signed_decimal(a), "]" + rest, signed_decimal(b), "]" + other_rest)
    distinct_ints_print_differently(a, b)
  }
}

// A word or a number has only these.
spec fn is_in_word(byte: u8) -> Bool { byte == '-' or name_bytes.has(byte) }

spec fn ends_word(rest: [u8]) -> Bool { rest.size == 0 or not is_in_word(rest[0]) }

proof fn words_end_together(first: [u8], rest: [u8], second: [u8], other_rest: [u8]) {
  require every byte in first { is_in_word(byte) }
  require every byte in second { is_in_word(byte) }
  require ends_word(rest), ends_word(other_rest)
  claim if first + rest == second + other_rest { first == second and rest == other_rest }
}
