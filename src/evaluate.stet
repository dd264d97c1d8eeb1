// Works out the value of an expression.
import ./expressions { Comparison, Expression, Step }
import ./filters
import ./reader { Found, Reader }
import ./texts { Tally, Writer }
import ./values { Value }

// The names that an expression can use. A later variable hides an earlier one, or a source.
pub data Scope { sources: Set<Text>, variables: List<(Text, Found)> = [] }

// A value isn't of the kind that the template needs.
pub data Misuse { message: Text }

pub fn evaluate(expression: Expression, edit scope: Scope, edit reader: Reader) -> Found {
  claim if succeeds {
    Reader.open never failed and reader.has_noted_all(old reader)
  }

  match expression {
    :literal(value) => Found.computed(value)
    :name(name) => {
      if scope.variables.last_where(variable => variable.0 == name) is some(variable) {
        return variable.1
      }

      if not scope.sources.has(name) { fail Misuse { message: "nothing is named {name}" } }
      reader.open(:source(name))
    }
    :chain(start, steps) => {
      var found = evaluate(start, edit scope, edit reader)
      for step in steps { found = apply(step, found, edit scope, edit reader) }
      found
    }
    :compare(left, comparison, right) => {
      first = evaluate(left, edit scope, edit reader)
      second = evaluate(right, edit scope, edit reader)
      Found.computed(:bool(compare(first, comparison, second, edit reader)))
    }
    :negation(inner) => Found.computed(:bool(not holds(inner, edit scope, edit reader)))
    // These stop at the part that settles the answer, so the later ones aren't read or watched.
    :all_of(parts) => {
      for part in parts {
        if not holds(part, edit scope, edit reader) { return Found.computed(:bool(false)) }
      }

      Found.computed(:bool(true))
    }
    :any_of(parts) => {
      for part in parts {
        if holds(part, edit scope, edit reader) { return Found.computed(:bool(true)) }
      }

      Found.computed(:bool(false))
    }
  }
}

pub fn holds(expression: Expression, edit scope: Scope, edit reader: Reader) -> Bool {
  claim if succeeds {
    Reader.open never failed and reader.has_noted_all(old reader)
  }

  found = evaluate(expression, edit scope, edit reader)
  reader.is_true(found)
}

fn apply(step: Step, found: Found, edit scope: Scope, edit reader: Reader) -> Found {
  claim if succeeds {
    Reader.open never failed and reader.has_noted_all(old reader)
  }

  match step {
    :lookup(expression) => {
      key = evaluate(expression, edit scope, edit reader)
      match reader.read(key) {
        :single(:text(name)) => found.member(name)
        :single(:number(number)) if number.int() is some(index) => found.item(index)
        else => fail misuse(key, "a name or a position", edit reader)
      }
    }
    :default(fallback) => {
      is_absent = reader.read(found) is :single(:missing | :null)
      if is_absent { evaluate(fallback, edit scope, edit reader) } else { found }
    }
    :join(expression) => {
      :list(size) = reader.read(found) else fail misuse(found, "a list", edit reader)
      separator = evaluate(expression, edit scope, edit reader)
      var parts = List<Text>(), tally = Tally()
      for index in 0..size {
        invariant reader.has_noted_all(old reader)

        part = printed(found.item(index), edit reader)
        tally.add(part.size)
        parts.push(part)
      }

      between = printed(separator, edit reader)
      tally.add(between.size * max(size - 1, 0))
      Found.computed(:text(parts.join(between)))
    }
    :length => match reader.read(found) {
      :list(size) | :object(size) => Found.computed(values.from_int(size))
      :single(_) => fail misuse(found, "a list or an object", edit reader)
    }
    :json => {
      var output = Writer.new()
      write_json(found, edit reader, edit output)
      Found.computed(:text(output.finish()))
    }
    :list_filter(filter) => filters.apply(filter, found, edit scope, edit reader)
  }
}

// A value that's missing or null is never printed as nothing, since that's likely to be a mistake.
pub fn printed(found: Found, edit reader: Reader) -> Text {
  claim if succeeds { reader.has_noted_all(old reader) }

  match reader.read(found) {
    :single(:text(text)) => text
    :single(:number(number)) => number.json()
    :single(:bool(flag)) => "{flag}"
    else => fail misuse(found, "a text, a number or a boolean", edit reader)
  }
}

fn write_json(found: Found, edit reader: Reader, edit output: Writer) {
  claim if succeeds { reader.has_noted_all(old reader) }

  match reader.read(found) {
    :single(:missing) => fail misuse(found, "a value", edit reader)
    :single(:null) => output.add("null")
    :single(:text(text)) => output.add_quoted(text)
    :single(_) => output.add(printed(found, edit reader))
    :list(size) => {
      output.add("[")
      for index in 0..size {
        if index > 0 { output.add(",") }
        write_json(found.item(index), edit reader, edit output)
      }

      output.add("]")
    }
    :object(_) => {
      output.add(`{`)
      for index, key in reader.keys(found) {
        if index > 0 { output.add(",") }
        output.add_quoted(key)
        output.add(":")
        write_json(found.member(key), edit reader, edit output)
      }

      output.add(`}`)
    }
  }
}

fn compare(left: Found, comparison: Comparison, right: Found, edit reader: Reader) -> Bool {
  :single(first) = reader.read(left) else fail misuse(left, "a single value", edit reader)
  :single(second) = reader.read(right) else fail misuse(right, "a single value", edit reader)
  match comparison {
    :equal => are_equal(first, second)
    :unequal => not are_equal(first, second)
    :less => order(first, second) < 0
    :at_most => order(first, second) <= 0
    :greater => order(first, second) > 0
    :at_least => order(first, second) >= 0
  }
}

fn are_equal(first: Value, second: Value) -> Bool {
  match (first, second) {
    (:missing | :null, :missing | :null) => true
    (:number(_), :number(_)) => order(first, second) == 0
    else => first == second
  }
}

pub fn order(first: Value, second: Value) -> Int {
  match (first, second) {
    (:number(a), :number(b)) => a.compare(b) else fail Misuse { message: "an exponent is too long" }
    (:text(a), :text(b)) => if a < b { -1 } else if a == b { 0 } else { 1 }
    else => fail Misuse {
      message: "can't order values that are {first.kind()} and {second.kind()}",
    }
  }
}

pub fn misuse(found: Found, wanted: Str, edit reader: Reader) -> Misuse {
  name = found.spelling() else "the value"
  Misuse { message: "expected {wanted}, but {name} is {reader.kind(found)}" }
}
