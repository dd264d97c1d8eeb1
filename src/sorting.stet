// Puts a list's items in order, by a row of single values for each.
import ./evaluate
import ./values { Value }

pub type Row = List<Value>

// Returns the rows' positions, in order. Those of equal rows stay in theirs.
pub fn ascending(rows: [Row]) -> List<Int> {
  // No item is lost or doubled.
  claim if succeeds { is_permutation(result, range_list(0, rows.size)) }

  // A number that can't be compared is a mistake, whichever pairs the sort happens to try.
  for row in rows {
    for value in row { _ = compare(value, value) }
  }

  var positions = List.filled_by(rows.size, at => at)
  positions.sort_with((a, b) => compare_rows(rows[a], rows[b]) < 0)
  positions
}

// Returns the positions of the rows that equal no earlier one.
pub fn first_of_each(rows: [Row]) -> List<Int> {
  var firsts = List<Int>()
  for at in ascending(rows) {
    if firsts.last() is some(first) and compare_rows(rows[first], rows[at]) == 0 { continue }
    firsts.push(at)
  }

  firsts.sorted()
}

pub fn compare_rows(first: Row, second: Row) -> Int {
  for column, value in first {
    order = compare(value, second[column])
    if order != 0 { return order }
  }

  0
}

// This goes by `<` where that has an answer, and gives 0 exactly for values that are `==`.
fn compare(first: Value, second: Value) -> Int {
  match (first, second) {
    (:number(_), :number(_)) | (:text(_), :text(_)) => evaluate.order(first, second)
    else => rank(first) - rank(second)
  }
}

fn rank(value: Value) -> Int {
  match value {
    :missing | :null => 0
    :bool(flag) => if flag { 2 } else { 1 }
    :number(_) => 3
    :text(_) => 4
    :list(_) | :object(_) => panic("a row only has single values")
  }
}
