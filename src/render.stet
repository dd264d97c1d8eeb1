// Fills in a service's templates.
import ./evaluate { Misuse, Scope }
import ./inputs { Inputs }
import ./reader { Found, Lacking, Origin, Reader, TooMuchRead, max_name_mib }
import ./templates { Mistake, Node, Placed, Repetition }
import ./texts { TooMuchText, Writer, max_text_mib }
import ./values { Value }

// The contents of a service's files, by their names in its folder.
pub type FileSet = Map<Text, List<u8>>

pub data Rendering { files: FileSet, inputs: Inputs }
pub data BadTemplate { template: Text, mistake: Mistake }

// `layout` has the template for each file's name, and `sources` the names that they may use.
pub fn render(layout: Map<Text, Text>, sources: Set<Text>, edit reader: Reader) -> Rendering {
  // No files come out if any source that they needed was unreachable.
  claim if succeeds { Reader.open never failed }

  // Its inputs have every value that was read on the way, however deep in a template.
  claim if succeeds {
    reader.has_noted_all(old reader) and identical(result.inputs, reader.inputs)
  }

  claim if succeeds {
    result.files.values().sum(file => file.size) <= 256 * 1024 * 1024
  }

  var files = FileSet(), scope = Scope { sources }, output = Writer.new()
  for name, template in layout {
    invariant files.values().sum(file => file.size) <= output.finished

    found = reader.open(:template(template))
    seen = reader.read(found) catch TooMuchRead(_) { panic("a template's name isn't counted") }
    :single(:text(source)) = seen else panic("a template is read as a text")
    write(templates.parse(source), edit scope, edit reader, edit output) catch Mistake(mistake) {
      fail BadTemplate { template, mistake }
    }

    files[name] = output.finish().into_bytes()
  }

  Rendering { files, inputs: reader.inputs }
}

fn write(nodes: [Node], edit scope: Scope, edit reader: Reader, edit output: Writer) {
  claim output.finished == old output.finished
  claim if succeeds {
    Reader.open never failed and reader.has_noted_all(old reader)
  }

  for node in nodes {
    invariant Reader.open never failed and reader.has_noted_all(old reader)

    match node {
      :text(text, line) => add(text, line, edit output)
      :print(placed) => add(printed(placed, edit scope, edit reader), placed.line, edit output)
      :condition(condition) => {
        body = chosen_body(condition, edit scope, edit reader)
        write(body, edit scope, edit reader, edit output)
      }
      :repetition(repetition) => repeat(repetition, edit scope, edit reader, edit output)
    }
  }
}

fn printed(placed: Placed, edit scope: Scope, edit reader: Reader) -> Text {
  claim if succeeds {
    Reader.open never failed and reader.has_noted_all(old reader)
  }

  on_line(placed, () => {
    found = evaluate.evaluate(placed.expression, edit scope, edit reader)
    evaluate.printed(found, edit reader)
  })
}

fn add(text: Str, line: Int, edit output: Writer) {
  output.add(text) catch TooMuchText(_) {
    fail Mistake { line, message: "the service's files exceed {max_text_mib} MiB" }
  }
}

fn chosen_body(condition: templates.Condition, edit scope: Scope, edit reader: Reader) -> [Node] {
  from condition
  claim if succeeds {
    Reader.open never failed and reader.has_noted_all(old reader)
  }

  for branch in condition.branches {
    invariant Reader.open never failed and reader.has_noted_all(old reader)

    if on_line(branch.test, () => evaluate.holds(branch.test.expression, edit scope, edit reader)) {
      return branch.body
    }
  }

  condition.otherwise
}

fn repeat(repetition: Repetition, edit scope: Scope, edit reader: Reader, edit output: Writer) {
  claim output.finished == old output.finished
  claim if succeeds {
    Reader.open never failed and reader.has_noted_all(old reader)
  }

  header = repetition.header
  (collection, keys) = on_line(header.collection, () => {
    found = evaluate.evaluate(header.collection.expression, edit scope, edit reader)
    (found, keys_of(found, edit reader))
  })

  outer_count = scope.variables.size
  for index, key in keys {
    invariant Reader.open never failed and reader.has_noted_all(old reader)

    // Items are found one at a time, since each has a name, which may be long.
    item = if key is :text(member) { collection.member(member) } else { collection.item(index) }
    scope.variables.push(("loop", loop_position(index, keys.size)))
    scope.variables.push((header.item_name, item))
    if header.key_name is some(name) { scope.variables.push((name, Found.computed(key))) }
    write(repetition.body, edit scope, edit reader, edit output)
    scope.variables.truncate(outer_count)
  }
}

// A list's keys are its positions.
fn keys_of(collection: Found, edit reader: Reader) -> List<Value> {
  match reader.read(collection) {
    :list(size) => List.filled_by(size, index => values.from_int(index))
    :object(_) => reader.keys(collection).map(key => Value.text(key))
    :single(_) => fail evaluate.misuse(collection, "a list or an object", edit reader)
  }
}

fn loop_position(index: Size, count: Size) -> Found {
  var members = Map<Text, Value>()
  members["first"] = :bool(index == 0)
  members["index"] = values.from_int(index + 1)
  members["last"] = :bool(index + 1 == count)
  Found.computed(:object(Frozen.of(members)))
}

fn on_line<T: Owned>(
  placed: Placed,
  work: fn() -> T fails Misuse | Lacking | TooMuchRead | TooMuchText,
) -> T {
  work() catch e {
    message = match e {
      Misuse(misuse) => misuse.message
      TooMuchRead(_) => "the names of the values that were read exceed {max_name_mib} MiB"
      TooMuchText(_) => "the texts that a filter works out exceed {max_text_mib} MiB"
      Lacking(lacking) => fail lacking
    }

    fail Mistake { line: placed.line, message }
  }
}
