// What a rendering read.

// The outline of each value that was read, by a name such as pool.hosts[0].port. A rendering
// depends on nothing else, so two that have equal Inputs have equal files.
pub data Inputs { outlines: Map<Text, Text> = Map() }

// A roster is the input that has the identities of a list's items, by these paths. The list may
// also be read in other ways, so it has a name of its own. No path has a line break in it.
pub fn roster_name(list: Str, paths: [Text]) -> Text { "by {paths.join(",")}\n{list}" }

// A roster is logged as its list.
fn logged_name(name: Str) -> Str {
  if name.starts_with("by ") and name.cut('\n') is (_, some(list)) { list } else { name }
}

// Names the values that both renderings read and found different. That's at least one if they
// differ at all, since two renderings read the same values until one of those differs.
pub fn Inputs.changed_since(self, earlier: Inputs) -> List<Text> {
  claim every name, _ in @outlines {
    if @differs_from(earlier, name) { result.has(logged_name(name)) }
  }

  claim every logged in result {
    any name, _ in @outlines { @differs_from(earlier, name) and logged == logged_name(name) }
  }

  var names = Set<Text>()
  for name, outline in @outlines {
    invariant every done, _ in @outlines {
      if not _rest.has(done) and @differs_from(earlier, done) { names.has(logged_name(done)) }
    }

    invariant every logged in names {
      any done, _ in @outlines { @differs_from(earlier, done) and logged == logged_name(done) }
    }

    if earlier.outlines.get(name) is some(before) and before != outline {
      _ = names.add(logged_name(name))
    }
  }

  names.keys()
}

spec fn Inputs.differs_from(self, earlier: Inputs, name: Text) -> Bool {
  @outlines.has(name)
    and earlier.outlines.has(name)
    and @outlines.get(name) != earlier.outlines.get(name)
}

test "only the values that differ are named" {
  earlier = Inputs { outlines: Map.of_pairs([("a", "1"), ("b", "2"), ("unread", "3")]) }
  later = Inputs { outlines: Map.of_pairs([("b", "5"), ("a", "1"), ("new", "4")]) }
  expect later.changed_since(earlier) == ["b"]
  expect later.changed_since(later).is_empty()
}
