// What a rendering read.

// The outline of each value that was read, by a name such as pool.hosts[0].port. A rendering
// depends on nothing else, so two that have equal Inputs have equal files.
pub data Inputs { outlines: Map<Text, Text> = Map() }

// Names the values that both renderings read and found different. That's at least one if they
// differ at all, since two renderings read the same values until one of those differs.
pub fn Inputs.changed_since(self, earlier: Inputs) -> List<Text> {
  claim every name: Text {
    result.has(name)
      == (@outlines.has(name)
        and earlier.outlines.has(name)
        and @outlines.get(name) != earlier.outlines.get(name))
  }

  var names = List<Text>()
  for name, outline in @outlines {
    if earlier.outlines.get(name) is some(before) and before != outline { names.push(name) }
  }

  names
}

test "only the values that differ are named" {
  earlier = Inputs { outlines: Map.of_pairs([("a", "1"), ("b", "2"), ("unread", "3")]) }
  later = Inputs { outlines: Map.of_pairs([("b", "5"), ("a", "1"), ("new", "4")]) }
  expect later.changed_since(earlier) == ["b"]
  expect later.changed_since(later).is_empty()
}
