// What a rendering read.

// The outline of each value that was read, by a name such as pool.hosts[0].port. A rendering
// depends on nothing else, so two that have equal Inputs have equal files.
pub data Inputs { outlines: Map<Text, Text> = Map() }

// A roster has the identities of a list's items. The list may also be read in other ways, so that's
// an input of its own.
pub type Kind = value | template | roster | config

// Records have the inputs by name alone, so a name has to say its kind. Any but a value's is a
// phrase, and names.stet proves that no value's name is one. They're only spelled and read here.
const template_prefix = "template "
const roster_prefix = "by "
pub const config_name = "the service's config"

pub fn kind_of(name: Str) -> Kind {
  if name.starts_with(template_prefix) { return :template }
  if name.starts_with(roster_prefix) { return :roster }
  if name == config_name { :config } else { :value }
}

pub fn template_name(path: Str) -> Text {
  claim kind_of(result) is :template

  template_prefix + path
}

// `paths` are those that identify the items. None has a line break in it.
pub fn roster_name(list: Str, paths: [Text]) -> Text {
  claim kind_of(result) is :roster

  roster_prefix + "{paths.join(",")}\n{list}"
}

// A roster is logged as its list.
fn logged_name(name: Str) -> Str {
  if kind_of(name) is :roster and name.cut('\n') is (_, some(list)) { list } else { name }
}

// Names the values that both renderings read and found different. That's at least one if they
// differ at all, since two renderings read the same values until one of those differs.
pub fn Inputs.changed_since(self, earlier: Inputs) -> List<Text> {
  claim every name, _ in @outlines {
    if @differs_from(earlier, name) { result.has(logged_name(name)) }
  }

  claim every logged in result {
    any name, _ in @outlines { @differs_from(earlier, name) and logged == logged_name(name) }
  }

  var names = Set<Text>()
  for name, outline in @outlines {
    invariant every done, _ in @outlines {
      if not _rest.has(done) and @differs_from(earlier, done) { names.has(logged_name(done)) }
    }

    invariant every logged in names {
      any done, _ in @outlines { @differs_from(earlier, done) and logged == logged_name(done) }
    }

    if earlier.outlines.get(name) is some(before) and before != outline {
      _ = names.add(logged_name(name))
    }
  }

  names.keys()
}

spec fn Inputs.differs_from(self, earlier: Inputs, name: Text) -> Bool {
  @outlines.has(name)
    and earlier.outlines.has(name)
    and @outlines.get(name) != earlier.outlines.get(name)
}

test "only the values that differ are named" {
  earlier = Inputs { outlines: Map.of_pairs([("a", "1"), ("b", "2"), ("unread", "3")]) }
  later = Inputs { outlines: Map.of_pairs([("b", "5"), ("a", "1"), ("new", "4")]) }
  expect later.changed_since(earlier) == ["b"]
  expect later.changed_since(later).is_empty()
}

test "a source that's named like a kind of input is still a value" {
  expect kind_of(each("template", "template.by", `by["a b"]`, "the")) == :value
  expect kind_of(config_name) == :config
  expect logged_name(roster_name("by.hosts", [".name"])) == "by.hosts"
}
