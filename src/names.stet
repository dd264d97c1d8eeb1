// The names of values, and a proof that no two have the same one. If they did, the inputs would
// only hold the first that was read, and a change to the other would be missed.
import json
import ./expressions { name_bytes, number_bytes }
import ./values { Value }

// A filter holds all of a list's items at once. They share the list's name, which may be long, as
// the `stem` of their own.
pub data Name { stem: Frozen<Text>? = none, rest: Text }

pub spec fn Name.spelled(self) -> [u8] {
  if @stem is some(stem) { stem.value + @rest } else { @rest }
}

pub fn Name.text(self) -> Text {
  claim result == @spelled()

  if @stem is some(stem) { stem.value + @rest } else { @rest }
}

pub fn Name.then(self, step: Str) -> Name {
  claim result.spelled() == @spelled() + step

  Name { stem: @stem, rest: @rest + step }
}

pub type Step = member(Text) | item(Int)

// The way from an item to a value in it, as in it.node.address.
pub type FixedPath = List<Step>

// One of the numbers or texts that together identify an item, and where it is in that item.
pub data Mark { path: FixedPath, value: Value } where can_identify(value)

fn can_identify(value: Value) -> Bool {
  match value {
    :number(number) => number.source.bytes.all(byte => number_bytes.has(byte))
    :text(_) => true
    else => false
  }
}

pub fn member_text(key: Str) -> Text {
  claim result == spelled([:member(key)])

  if expressions.is_word(key) { ".{key}" } else { "[{json.quote(key)}]" }
}

pub fn path_text(path: FixedPath) -> Text {
  claim result == spelled(path)

  var text = ""
  for at, step in path {
    invariant text + spelled(path[at..]) == spelled(path)

    match step {
      :member(key) => text.add(member_text(key))
      :item(index) => text.add("[{index}]")
    }
  }

  text
}

// What stands for an item's position after `by`, such as [node.address="10.0.0.1",port=80].
pub fn identity_text(marks: [Mark]) -> Text {
  require marks.size > 0
  claim result == "[" + spelled_marks(marks)

  var text = "["
  for at, mark in marks {
    invariant text + spelled_marks(marks[at..]) == "[" + spelled_marks(marks)

    text.add(path_text(mark.path).trim_prefix("."))
    text.add("=")
    text.add(mark.value.outline())
    text.add(if at + 1 < marks.size { "," } else { "]" })
  }

  text
}

// What follows a value's name, in the name of the one that these steps lead to.
pub spec fn spelled(steps: [Step]) -> [u8] {
  claim result.size == 0 or result[0] is '.' | '['
  claim (result.size == 0) == (steps.size == 0)

  step = steps.first() else return []
  spelled_step(step) + spelled(steps[1..])
}

// The way from a source to a value goes by steps, and after `by`, by identities.
pub type Hop = step(Step) | identity(List<Mark>)

pub proof fn names_differ(source: Text, hops: [Hop], other: Text, other_hops: [Hop]) {
  require expressions.is_word(source), expressions.is_word(other)
  require are_whole(hops), are_whole(other_hops)
  claim if source + spelled_hops(hops) == other + spelled_hops(other_hops) {
    source == other and identical(hops, other_hops)
  }

  // A source's name ends where the first hop begins.
  words_end_together(source, spelled_hops(hops), other, spelled_hops(other_hops))
  spellings_differ(hops, other_hops)
}

// A template, a list's roster and the service's config are inputs too. Their names have a space
// after the first word.
pub proof fn no_value_is_named_like_a_phrase(source: Text, hops: [Hop], word: Text, rest: Text) {
  require expressions.is_word(source), expressions.is_word(word)
  claim source + spelled_hops(hops) != word + " " + rest
}

spec fn are_whole(hops: [Hop]) -> Bool {
  every hop in hops {
    if hop is :identity(marks) { marks.size > 0 }
  }
}

spec fn spelled_hops(hops: [Hop]) -> [u8] {
  claim result.size == 0 or result[0] is '.' | '['
  claim (result.size == 0) == (hops.size == 0)

  hop = hops.first() else return []
  spelled_hop(hop) + spelled_hops(hops[1..])
}

spec fn spelled_hop(hop: Hop) -> [u8] {
  match hop {
    :step(step) => spelled_step(step)
    :identity(marks) => "[" + spelled_marks(marks)
  }
}

spec fn spelled_marks(marks: [Mark]) -> [u8] {
  mark = marks.first() else return []
  undotted(spelled(mark.path)) + "=" + spelled_value(mark.value) + after_first(marks)
}

spec fn after_first(marks: [Mark]) -> [u8] {
  if marks.size > 1 { "," + spelled_marks(marks[1..]) } else { "]" }
}

spec fn undotted(text: [u8]) -> [u8] {
  if text.first() == '.' { text[1..] } else { text }
}

spec fn spelled_value(value: Value) -> [u8] {
  match value {
    :number(number) => number.source
    :text(text) => json.quoted(text)
    else => []
  }
}

spec fn spelled_step(step: Step) -> [u8] {
  match step {
    :member(key) => if expressions.is_word(key) { "." + key } else { "[" + json.quoted(key) + "]" }
    :item(index) => "[" + signed_decimal(index) + "]"
  }
}

proof fn spellings_differ(first: [Hop], second: [Hop]) {
  require are_whole(first), are_whole(second)
  claim if spelled_hops(first) == spelled_hops(second) { identical(first, second) }

  if first.size > 0 and second.size > 0 {
    hops_end_together(first[0], spelled_hops(first[1..]), second[0], spelled_hops(second[1..]))
    spellings_differ(first[1..], second[1..])
  }
}

proof fn hops_end_together(first: Hop, rest: [u8], second: Hop, other_rest: [u8]) {
  require are_whole([first]), are_whole([second]), ends_word(rest), ends_word(other_rest)
  claim if spelled_hop(first) + rest == spelled_hop(second) + other_rest {
    identical(first, second) and rest == other_rest
  }

  match (first, second) {
    (:step(a), :step(b)) => steps_end_together(a, rest, b, other_rest)
    (:identity(a), :identity(b)) => marks_end_together(a, rest, b, other_rest)
    (:identity(marks), :step(_)) | (:step(_), :identity(marks)) => identity_begins(marks)
  }
}

// After its bracket, a step has a quote or a number.
proof fn identity_begins(marks: [Mark]) {
  require marks.size > 0
  claim spelled_marks(marks).size > 0 and spelled_marks(marks)[0] is not '"' | '-' | '0'..='9'
}

proof fn path_begins(path: [Step], rest: [u8]) {
  claim (undotted(spelled(path)) + "=" + rest)[0] is not '"' | '-' | '0'..='9'
  claim (spelled(path).first() == '.')
    == ((undotted(spelled(path)) + "=" + rest)[0] is not '[' | '=')
}

proof fn marks_end_together(first: [Mark], rest: [u8], second: [Mark], other_rest: [u8]) {
  require first.size > 0, second.size > 0
  claim if spelled_marks(first) + rest == spelled_marks(second) + other_rest {
    identical(first, second) and rest == other_rest
  }

  (a, b) = (first[0], second[0])
  (after_a, after_b) = (after_first(first) + rest, after_first(second) + other_rest)
  undotted_paths_end_together(
    a.path,
    spelled_value(a.value) + after_a,
    b.path,
    spelled_value(b.value) + after_b,
  )
  values_end_together(a.value, after_a, b.value, after_b)
  if first.size > 1 and second.size > 1 {
    marks_end_together(first[1..], rest, second[1..], other_rest)
  }
}

proof fn undotted_paths_end_together(first: [Step], rest: [u8], second: [Step], other_rest: [u8]) {
  claim if undotted(spelled(first)) + "=" + rest == undotted(spelled(second)) + "=" + other_rest {
    first == second and rest == other_rest
  }

  // The first byte of each tells whether its dot was left out.
  path_begins(first, rest)
  path_begins(second, other_rest)
  paths_end_together(first, rest, second, other_rest)
}

proof fn paths_end_together(first: [Step], rest: [u8], second: [Step], other_rest: [u8]) {
  claim if spelled(first) + "=" + rest == spelled(second) + "=" + other_rest {
    first == second and rest == other_rest
  }

  if first.size > 0 and second.size > 0 {
    steps_end_together(
      first[0],
      spelled(first[1..]) + "=" + rest,
      second[0],
      spelled(second[1..]) + "=" + other_rest,
    )
    paths_end_together(first[1..], rest, second[1..], other_rest)
  }
}

proof fn values_end_together(first: Value, rest: [u8], second: Value, other_rest: [u8]) {
  require can_identify(first), can_identify(second)
  require rest.size > 0 and rest[0] is ',' | ']', other_rest.size > 0 and other_rest[0] is ',' | ']'
  claim if spelled_value(first) + rest == spelled_value(second) + other_rest {
    identical(first, second) and rest == other_rest
  }

  if first is :text(a) { json.quote_round_trip([], a, rest) }
  if second is :text(b) { json.quote_round_trip([], b, other_rest) }
}

proof fn steps_end_together(first: Step, rest: [u8], second: Step, other_rest: [u8]) {
  require ends_word(rest), ends_word(other_rest)
  claim if spelled_step(first) + rest == spelled_step(second) + other_rest {
    first == second and rest == other_rest
  }

  // A word ends at the next step, and a quoted key at its own closing quote.
  if first is :member(a) and second is :member(b) {
    if expressions.is_word(a) and expressions.is_word(b) {
      words_end_together(a, rest, b, other_rest)
    } else {
      json.quote_round_trip("[", a, "]" + rest)
      json.quote_round_trip("[", b, "]" + other_rest)
    }
  }

  if first is :item(a) and second is :item(b) {
    words_end_together(signed_decimal(a), "]" + rest, signed_decimal(b), "]" + other_rest)
    distinct_ints_print_differently(a, b)
  }
}

// A word or a number has only these.
spec fn is_in_word(byte: u8) -> Bool { byte == '-' or name_bytes.has(byte) }

spec fn ends_word(rest: [u8]) -> Bool { rest.size == 0 or not is_in_word(rest[0]) }

proof fn words_end_together(first: [u8], rest: [u8], second: [u8], other_rest: [u8]) {
  require every byte in first { is_in_word(byte) }
  require every byte in second { is_in_word(byte) }
  require ends_word(rest), ends_word(other_rest)
  claim if first + rest == second + other_rest { first == second and rest == other_rest }
}
