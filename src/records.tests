// Tests that what an earlier release saved still opens. modes.tests has some older records.
import codec
import ./inputs { Inputs }
import ./modes { ModeHistory, Modes }
import ./render { FileSet, Rendering }
import ./rollout { Phase, Trial }

// The file f was accepted as "a", and "b" is on trial. PHASE stands for two bytes.
const record_in_trial = """
  82fc01b36c858028802aa444389e38ab008109b662476170702e776562416185731138ab2fbd78e85ff7624166416162
  416619800182777e2e9e62416641628109b662476170702e7765624162c0PHASE62416619a4018109b662476170702e77
  6562416284802ade57ed827fea62416619a00162416619840162416682f9acfcfa5820ca978112ca1bbdcafac231b39a
  23dc4da786eff8147c4e72b9807785afee48bb0162416619b00143657463
  """

table saved_bytes(phase: Phase) -> Str {
  :installing       => "1371"
  :reloading        => "4517"
  :probing          => "a541"
  :undoing_unloaded => "f946"
  :undoing_rejected => "ee4c"
  :undoing_unprobed => "02c3"
}

fn files_of(word: Str) -> FileSet { Map.of_pairs([("f", copy word.bytes)]) }
fn inputs_of(word: Str) -> Inputs { Inputs { outlines: Map.of_pairs([("app.web", word)]) } }
fn modes_of(mode: modes.Mode) -> Modes { Map.of_pairs([("f", mode)]) }

test "an unfinished change is read and written as it always was, in each phase" {
  phase = each(Phase.all)
  hex = record_in_trial.replace("\n", "").replace("PHASE", saved_bytes(phase))
  contents = codec.from_hex(hex) else panic("it's hex")
  saved = bytes.try_decode<Saved>(contents) else panic("it opens")
  expect bytes.encode(saved) == contents and saved.folder == "etc"

  record = saved.record
  expect record.accepted == inputs_of("a") and record.rejected == inputs_of("b")
  expect record.trial == Trial {
    rendering: Rendering { files: files_of("b"), inputs: inputs_of("b") },
    previous: files_of("a"),
    phase,
    modes: modes_of(0o600),
    previous_modes: modes_of(0o644),
  }

  expect record.modes == ModeHistory {
    ..ModeHistory.of(files_of("a"), modes_of(0o640)),
    rolled_back: modes_of(0o660),
    restored: modes_of(0o604),
  }
}
