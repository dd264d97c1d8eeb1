// The values that sources hold and templates work with.
import json

// Lists and objects are frozen, so a template can pass them around without copying them.
pub type Value =
  | missing  // What a lookup gives if there's no such member. No source holds it.
  | null
  | bool(Bool)
  | number(json.Number)
  | text(Text)
  | list(Frozen<List<Value>>)
  | object(Frozen<Map<Text, Value>>)

pub data NotSettings { reason: Text }

// Reads a source's contents. Only a list or an object will do: those mark their own end, so no
// blank, null or cut-off answer can pass for one.
pub fn parse(contents: [u8]) -> Value {
  claim if succeeds { result is :list(_) | :object(_) }

  var tree = json.parse(contents).tree() catch e {
    fail NotSettings { reason: "it isn't valid JSON: {e}" }
  }

  // Many servers send members in no fixed order, which mustn't change what's rendered.
  tree.sort()
  value = from_tree(tree)
  if value is not :list(_) | :object(_) {
    fail NotSettings { reason: "it holds {value.kind()}, and not an object or a list" }
  }

  value
}

fn from_tree(tree: json.Tree) -> Value {
  match tree {
    :null => :null
    :bool(flag) => :bool(flag)
    :number(number) => :number(number)
    :text(text) => :text(text)
    :list(items) => :list(Frozen.of(items.map(item => from_tree(item))))
    :object(fields) => {
      var members = Map<Text, Value>()
      for index, name in fields.names { members[name] = from_tree(fields.values[index]) }
      :object(Frozen.of(members))
    }
  }
}

pub fn from_int(number: Int) -> Value { :number(json.Number.from_int(number)) }

pub fn Value.kind(self) -> Str {
  match self {
    :missing => "missing"
    :null => "null"
    :bool(_) => "a boolean"
    :number(_) => "a number"
    :text(_) => "a text"
    :list(_) => "a list"
    :object(_) => "an object"
  }
}

pub fn Value.member(self, name: Str) -> Value {
  :object(members) = self else return :missing
  members.get(name) else :missing
}

pub fn Value.item(self, index: Int) -> Value {
  :list(items) = self else return :missing
  items.get(index) else :missing
}

// Whether a condition takes this value as true.
pub fn Value.is_true(self) -> Bool {
  match self {
    :missing | :null => false
    :bool(flag) => flag
    :number(number) => number.compare(json.Number.from_int(0)) != 0
    :text(text) => not text.is_empty()
    :list(items) => not items.is_empty()
    :object(members) => not members.is_empty()
  }
}

// All that a template can learn from this value without reading the values inside it.
pub fn Value.outline(self) -> Text {
  match self {
    :missing => "missing"
    :null => "null"
    :bool(flag) => "{flag}"
    :number(number) => number.json()
    :text(text) => json.quote(text)
    :list(items) => "[{items.size}]"
    :object(members) => "\{{members.map((name, _) => json.quote(name)).join(",")}\}"
  }
}
