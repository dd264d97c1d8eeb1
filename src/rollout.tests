fn rendering(contents: Str, input: Str) -> Rendering {
  Rendering {
    files: Map.of_pairs([("f", copy contents.bytes)]),
    inputs: Inputs { outlines: Map.of_pairs([("app.x", input)]) },
  }
}

fn on_trial() -> Record {
  var record = Record.new()
  record.begin(Trial { rendering: rendering("new", "1"), previous: FileSet() })
  record
}

test "a missing file isn't the same as an empty one" {
  expect Record.new().decide(rendering("", "1"), FileSet()) == :attempt
}

test "files that were rolled back wait for an input to change" {
  var record = on_trial()
  verdicts: List<Verdict> = [:passed, :passed, :failed("sick")]
  for verdict in verdicts { _ = record.advance(verdict, Modes()) }
  expect record.advance(:passed, Modes()) == :ended(:undone_rejected)
    and record.owes_reload
    and record.accepted is none
  expect record.decide(rendering("new", "1"), FileSet()) == :already_rejected
  expect record.decide(rendering("new", "2"), FileSet()) == :attempt
}

test "files that couldn't be written aren't rejected" {
  var record = on_trial()
  expect record.advance(:undecided("full"), Modes()) == :go_to(:undoing_unloaded)
  expect record.advance(:undecided("full"), Modes()) == :ended(:stuck)
  expect record.advance(:passed, Modes()) == :ended(:undone_unloaded)
  expect record.decide(rendering("new", "1"), FileSet()) == :attempt
}

test "a rejection is forgotten once the inputs have been something else" {
  var record = Record.new()
  record.reject(rendering("new", "1").inputs)
  record.accept(rendering("old", "0"), Modes())
  expect record.decide(rendering("new", "1"), FileSet()) == :attempt
}
