// The filters that select, order and group a list's items.
import ./evaluate { Misuse, Scope, misuse }
import ./expressions { Expression, ListFilter }
import ./reader { Found, Reader }
import ./sorting { Row }
import ./texts { Tally }
import ./values { Value }

pub fn apply(filter: ListFilter, input: Found, edit scope: Scope, edit reader: Reader) -> Found {
  claim if succeeds {
    Reader.open never failed and reader.has_noted_all(old reader)
  }

  match filter {
    :where(test) => match reader.read(input) {
      :list(_) => {
        items = items_of(input, edit reader)
        items.at(passing(items, test, edit scope, edit reader))
      }
      :object(size) => {
        (object, keys) = (reader.share_name(input), reader.keys(input))
        members = Items { list: Found.list(keys.map(key => object.member(key))), size }
        kept = passing(members, test, edit scope, edit reader)
        Found.object(Map.of(kept, at => (keys[at], members.list.item(at))))
      }
      :single(_) => fail misuse(input, "a list or an object", edit reader)
    }
    :sort(expressions) => {
      items = items_of(input, edit reader)
      columns = expressions.map<read Expression>(expression => expression)
      items.at(sorting.ascending(rows_of(items, columns, :ordering, edit scope, edit reader)))
    }
    :reverse => {
      items = items_of(input, edit reader)
      items.at(List.filled_by(items.size, at => items.size - 1 - at))
    }
    :pick(expression) => pick(items_of(input, edit reader), expression, edit scope, edit reader)
    :unique(expression) => {
      items = items_of(input, edit reader)
      rows = rows_of(items, [expression], :equality, edit scope, edit reader)
      items.at(sorting.first_of_each(rows))
    }
    :group(expression) => group(items_of(input, edit reader), expression, edit scope, edit reader)
    :by(paths) => {
      if reader.read(input) is not :list(_) { fail misuse(input, "a list", edit reader) }
      reader.identify(input, paths)
        else fail Misuse { message: "by takes a source's own list, and not one that a filter made" }
    }
  }
}

// A list whose length has been read.
type Items { list: Found, size: Size }

fn items_of(input: Found, edit reader: Reader) -> Items {
  :list(size) = reader.read(input) else fail misuse(input, "a list", edit reader)
  Items { list: reader.share_name(input), size }
}

// Makes a list of the items at these positions.
fn Items.at(self, positions: [Int]) -> Found { Found.list(positions.map(at => @list.item(at))) }

fn result_for(
  take item: Found,
  expression: Expression,
  edit scope: Scope,
  edit reader: Reader,
) -> Found {
  claim if succeeds {
    Reader.open never failed and reader.has_noted_all(old reader)
  }

  scope.variables.push(("it", item))
  found = evaluate.evaluate(expression, edit scope, edit reader)
  _ = scope.variables.pop()
  found
}

// Whether a filter only reads its results, or keeps them, with their names.
type Usage = reading | keeping

// Works out each expression for each item in turn, counts the result toward the filter's limit, and
// passes it to `use` with the item's position. So the first mistake ends the filter. It's inline so
// that the prover can tell which of the reader's fields `use` leaves alone.
inline fn Items.each_result<E>(
  self,
  expressions: [read Expression],
  usage: Usage,
  edit scope: Scope,
  edit reader: Reader,
  use: fn(Int, take Found, edit Reader) fails E,
) {
  var tally = Tally()
  for at in 0..@size {
    for expression in expressions {
      found = result_for(@list.item(at), expression, edit scope, edit reader)
      tally.add(if usage is :keeping { found.held_bytes() } else { found.text_bytes() })
      use(at, found, edit reader)
    }
  }
}

// Returns the positions of the items that pass.
fn passing(items: Items, test: Expression, edit scope: Scope, edit reader: Reader) -> List<Int> {
  claim if succeeds {
    Reader.open never failed and reader.has_noted_all(old reader)
  }

  var positions = List<Int>()
  items.each_result([test], :reading, edit scope, edit reader, (at, found, edit lent) => {
    if lent.is_true(found) { positions.push(at) }
  })

  positions
}

fn pick(items: Items, expression: Expression, edit scope: Scope, edit reader: Reader) -> Found {
  claim if succeeds {
    Reader.open never failed and reader.has_noted_all(old reader)
  }

  var results = List<Found>()
  items.each_result([expression], :keeping, edit scope, edit reader, (_, found, _) => {
    results.push(found)
  })

  Found.list(results)
}

type Purpose = ordering | equality

// Reads each item's results, which have to suit `<` or `==`.
fn rows_of(
  items: Items,
  expressions: [read Expression],
  purpose: Purpose,
  edit scope: Scope,
  edit reader: Reader,
) -> List<Row> {
  claim if succeeds {
    Reader.open never failed and reader.has_noted_all(old reader)
  }

  var rows = List.filled(items.size, Row())
  items.each_result(expressions, :reading, edit scope, edit reader, (at, found, edit lent) => {
    value = comparable(found, purpose, rows[0].get(rows[at].size), edit lent)
    rows[at].push(value)
  })

  rows
}

// Reads one of those results. `first` is the first item's in the same column, once that's been
// read.
fn comparable(found: Found, purpose: Purpose, first: read Value?, edit reader: Reader) -> Value {
  claim if succeeds { reader.has_noted_all(old reader) }

  :single(value) = reader.read(found) else fail misuse(found, "a single value", edit reader)
  if purpose is :equality { return value }
  if value is not :number(_) | :text(_) { fail misuse(found, "a number or a text", edit reader) }
  if first?.kind() is some(kind) and kind != value.kind() {
    fail misuse(found, "{kind}, as for the first item", edit reader)
  }

  value
}

fn group(items: Items, expression: Expression, edit scope: Scope, edit reader: Reader) -> Found {
  claim if succeeds {
    Reader.open never failed and reader.has_noted_all(old reader)
  }

  var groups = Map<Text, List<Int>>()
  items.each_result([expression], :reading, edit scope, edit reader, (at, found, edit lent) => {
    groups.get_or_insert(evaluate.printed(found, edit lent), []).push(at)
  })

  var entries = groups.into_list()
  entries.sort_with((a, b) => a.0 < b.0)
  var members = Map<Text, Found>()
  for (key, positions) in take entries { members[key] = items.at(positions) }
  Found.object(members)
}
