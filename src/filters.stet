// The filters that select, order and group a list's items.
import ./evaluate { Scope, misuse }
import ./expressions { Expression, ListFilter }
import ./reader { Found, Reader }
import ./texts

pub fn apply(filter: ListFilter, input: Found, edit scope: Scope, edit reader: Reader) -> Found {
  claim if succeeds {
    Reader.open never failed and reader.has_noted_all(old reader)
  }

  match filter {
    :where(test) => match reader.read(input) {
      :list(_) => {
        items = items_of(input, edit reader)
        items.at(passing(items, test, edit scope, edit reader))
      }
      :object(size) => {
        (object, keys) = (reader.share_name(input), reader.keys(input))
        members = Items { list: Found.list(keys.map(key => object.member(key))), size }
        kept = passing(members, test, edit scope, edit reader)
        Found.object(Map.of(kept, at => (keys[at], members.list.item(at))))
      }
      :single(_) => fail misuse(input, "a list or an object", edit reader)
    }
    :reverse => {
      items = items_of(input, edit reader)
      items.at(List.filled_by(items.size, at => items.size - 1 - at))
    }
    :pick(expression) => pick(items_of(input, edit reader), expression, edit scope, edit reader)
  }
}

// A list whose length has been read.
type Items { list: Found, size: Size }

fn items_of(input: Found, edit reader: Reader) -> Items {
  :list(size) = reader.read(input) else fail misuse(input, "a list", edit reader)
  Items { list: reader.share_name(input), size }
}

// Makes a list of the items at these positions.
fn Items.at(self, positions: [Int]) -> Found { Found.list(positions.map(at => @list.item(at))) }

fn result_for(
  take item: Found,
  expression: Expression,
  edit scope: Scope,
  edit reader: Reader,
) -> Found {
  claim if succeeds {
    Reader.open never failed and reader.has_noted_all(old reader)
  }

  scope.variables.push(("it", item))
  found = evaluate.evaluate(expression, edit scope, edit reader)
  _ = scope.variables.pop()
  found
}

// Returns the positions of the items that pass.
fn passing(items: Items, test: Expression, edit scope: Scope, edit reader: Reader) -> List<Int> {
  claim if succeeds {
    Reader.open never failed and reader.has_noted_all(old reader)
  }

  var positions = List<Int>(), total = 0
  for at in 0..items.size {
    found = result_for(items.list.item(at), test, edit scope, edit reader)
    total = texts.limited(total + found.text_bytes())
    if reader.is_true(found) { positions.push(at) }
  }

  positions
}

fn pick(items: Items, expression: Expression, edit scope: Scope, edit reader: Reader) -> Found {
  claim if succeeds {
    Reader.open never failed and reader.has_noted_all(old reader)
  }

  var results = List<Found>(), total = 0
  for at in 0..items.size {
    found = result_for(items.list.item(at), expression, edit scope, edit reader)
    total = texts.limited(total + found.held_bytes())
    results.push(found)
  }

  Found.list(results)
}
