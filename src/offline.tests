// Renders templates for the tests, from sources that are given as JSON.
import ./reader { Origin, Reader, Reading }
import ./render { Rendering }
import ./values

// The JSON of each source, by its name.
pub type Sources = List<(Text, Text)>

// Besides these sources, there's down, which is unreachable, and unread, which hasn't been fetched.
fn names_of(sources: Sources) -> Set<Text> {
  Set.of(sources.map(source => source.0) + ["down", "unread"])
}

pub fn reader_of(sources: Sources, templates: [(Str, Str)] = []) -> Reader {
  var readings = Map<Origin, Reading>()
  for (name, text) in templates { readings[:template(name)] = :value(:text(text)) }
  for (name, json) in sources { readings[:source(name)] = :value(values.parse(json)) }
  readings[:source("down")] = :unreachable("it's down")
  Reader.new(readings)
}

// The template is named t.
pub fn rendering(template: Str, sources: Sources) -> Rendering {
  var reader = reader_of(sources, [("t", template)])
  render.render(Map.of_pairs([("out", "t")]), names_of(sources), edit reader)
}

pub fn rendered(template: Str, sources: Sources) -> Text {
  rendering(template, sources).files["out"].utf8_lossy()
}
