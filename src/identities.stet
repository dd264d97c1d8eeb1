// Works out what identifies each item of a list, for the filter `by`.
//
// Nothing here depends on the order that the items came in, not even the words of a mistake.
import ./evaluate { Misuse }
import ./names { FixedPath, Mark }
import ./sorting { Row }
import ./texts { Tally }
import ./values { Value }

// `step` is what follows the list's name in the item's, such as [name="beta"].
pub data Identified { item: Value, step: Text }

// Returns the items in the order of their identities. `list` is the list's name.
pub fn identify(list: Str, items: [Value], paths: [FixedPath]) -> List<Identified> {
  rows = identities_of(items, paths)
  for column, path in paths {
    kinds = Set.of(rows.map(row => row[column].kind())).keys().sorted()
    if kinds is not [] | ["a number"] | ["a text"] {
      fail Misuse {
        message: "expected only numbers or only texts, but in {list}, it{names.path_text(path)} is "
          + kinds.join(" or "),
      }
    }
  }

  positions = sorting.ascending(rows)
  var identified = List<Identified>()
  for index, at in positions {
    step = names.identity_text(List.filled_by(paths.size, column => {
      Mark { path: paths[column], value: rows[at][column] }
    }))

    if index > 0 and sorting.compare_rows(rows[positions[index - 1]], rows[at]) == 0 {
      fail Misuse { message: "two items of {list} have the identity {step}" }
    }

    identified.push(Identified { item: items[at], step })
  }

  identified
}

// Returns the values at these paths, for each item.
fn identities_of(items: [Value], paths: [FixedPath]) -> List<Row> {
  var tally = Tally()
  items.map(item => paths.map(path => {
    value = value_at(item, path)
    tally.add(value.text_bytes())
    value
  }))
}

fn value_at(item: Value, path: FixedPath) -> Value {
  var value = item
  for step in path {
    value = match step {
      :member(key) => value.member(key)
      :item(index) => value.item(index)
    }
  }

  value
}
