// The values that sources hold and templates work with.
import json

// Lists and objects are frozen, so a template can pass them around without copying them.
pub type Value =
  | missing  // What a lookup gives if there's no such member. No source holds it.
  | null
  | bool(Bool)
  | number(json.Number)
  | text(Text)
  | list(Frozen<List<Value>>)
  | object(Frozen<Map<Text, Value>>)

pub data NotSettings { reason: Text }

// Reads a source's contents. Only a list or an object will do: those mark their own end, so no
// blank, null or cut-off answer can pass for one.
pub fn parse(contents: [u8]) -> Value {
  claim if succeeds { result is :list(_) | :object(_) }

  var tree = json.parse(contents).tree() catch e {
    fail NotSettings { reason: "it isn't valid JSON: {e}" }
  }

  // Many servers send members in no fixed order, which mustn't change what's rendered.
  tree.sort()
  value = from_tree(tree)
  if value is not :list(_) | :object(_) {
    fail NotSettings { reason: "it holds {value.kind()}, and not an object or a list" }
  }

  value
}

fn from_tree(tree: json.Tree) -> Value {
  match tree {
    :null => :null
    :bool(flag) => :bool(flag)
    :number(number) => :number(number)
    :text(text) => :text(text)
    :list(items) => :list(Frozen.of(items.map(item => from_tree(item))))
    :object(fields) => {
      var members = Map<Text, Value>()
      for index, name in fields.names { members[name] = from_tree(fields.values[index]) }
      :object(Frozen.of(members))
    }
  }
}

pub fn from_int(number: Int) -> Value { :number(json.Number.from_int(number)) }

pub fn Value.kind(self) -> Str {
  match self {
    :missing => "missing"
    :null => "null"
    :bool(_) => "a boolean"
    :number(_) => "a number"
    :text(_) => "a text"
    :list(_) => "a list"
    :object(_) => "an object"
  }
}

pub fn Value.member(self, name: Str) -> Value {
  :object(members) = self else return :missing
  members.get(name) else :missing
}

pub fn Value.item(self, index: Int) -> Value {
  :list(items) = self else return :missing
  items.get(index) else :missing
}

// The size of a text, or of a number as it's written.
pub fn Value.text_bytes(self) -> Size {
  match self {
    :text(text) => text.size
    :number(number) => number.source.size
    :missing | :null | :bool(_) | :list(_) | :object(_) => 0
  }
}

// Whether a condition takes this value as true.
pub fn Value.is_true(self) -> Bool {
  match self {
    :missing | :null => false
    :bool(flag) => flag
    :number(number) => not is_zero(number)
    :text(text) => not text.is_empty()
    :list(items) => not items.is_empty()
    :object(members) => not members.is_empty()
  }
}

// It goes by the digits, since a number with a very long exponent can't be compared.
fn is_zero(number: json.Number) -> Bool {
  (digits, _) = number.source.lower_ascii().cut('e')
  not digits.bytes.any(c => c is '1'..='9')
}

// All that a template can learn from this value without reading the values inside it.
pub fn Value.outline(self) -> Text {
  match self {
    :missing => "missing"
    :null => "null"
    :bool(flag) => "{flag}"
    :number(number) => number.json()
    :text(text) => json.quote(text)
    :list(items) => "[{items.size}]"
    :object(members) => "\{{members.map((name, _) => json.quote(name)).join(",")}\}"
  }
}

// A template can't tell these apart without reading a value that's inside them.
pub spec fn look_alike(first: Value, second: Value) -> Bool {
  match (first, second) {
    (:list(a), :list(b)) => a.size == b.size
    (:object(a), :object(b)) => a.keys() == b.keys()
    else => identical(first, second)
  }
}

// No change that a template could see leaves an outline the same, and no other change alters it.
pub proof fn outline_tells_all(first: Value, second: Value) {
  claim (first.outline() == second.outline()) == look_alike(first, second)

  // The first byte of each gives its kind.
  outline_tells_kind(first)
  outline_tells_kind(second)

  // An object's outline gives its keys.
  if first is :object(a) and second is :object(b) {
    prove first.outline() == "\{" + listed(a.keys()) + "\}"
    prove second.outline() == "\{" + listed(b.keys()) + "\}"
    listed_apart(a.keys(), b.keys())
  }
}

proof fn outline_tells_kind(value: Value) {
  claim value.outline().size > 0
  claim match value {
    :missing => value.outline()[0] == 'm'
    :null => value.outline()[0] == 'n'
    :bool(flag) => value.outline()[0] == if flag { 't' } else { 'f' }
    :number(_) => value.outline()[0] is '-' | '0'..='9'
    :text(_) => value.outline()[0] == '"'
    :list(_) => value.outline()[0] == '['
    :object(_) => value.outline()[0] == '{'
  }
}

spec fn listed(keys: [Text]) -> [u8] { keys.map(key => json.quoted(key)).join(",") }

proof fn listed_from_front(keys: [Text]) {
  require keys.size > 0
  claim listed(keys)
    == json.quoted(keys[0]) + if keys.size == 1 { "" } else { "," + listed(keys[1..]) }
}

proof fn listed_apart(first: [Text], second: [Text]) {
  claim if listed(first) == listed(second) { first == second }

  // Each list begins with a quoted key, which ends at its own closing quote.
  if first.size > 0 { listed_from_front(first) }
  if second.size > 0 { listed_from_front(second) }
  if first.size > 0 and second.size > 0 {
    json.quote_round_trip([], first[0], if first.size == 1 { "" } else { "," + listed(first[1..]) })
    json.quote_round_trip(
      [],
      second[0],
      if second.size == 1 { "" } else { "," + listed(second[1..]) },
    )
    listed_apart(first[1..], second[1..])
  }
}
