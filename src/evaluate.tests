import scan
import ./offline { reader_of }
import ./reader { Lacking }

const app = `{"port": 80, "tls": false, "note": null, "hosts": ["a", "b"], "x-y": {"q": "\"é"}}`

fn new_reader() -> Reader { reader_of([("app", app)]) }

fn print_with(text: Str, edit reader: Reader) -> Text {
  var input = scan.new(text)
  expression = expressions.parse(edit input)
  input.expect_end()
  var scope = Scope { sources: Set.of(["app", "down"]) }
  found = evaluate(expression, edit scope, edit reader)
  printed(found, edit reader)
}

fn print(text: Str) -> Text {
  var reader = new_reader()
  print_with(text, edit reader)
}

fn names_read(text: Str) -> Text {
  var reader = new_reader()
  _ = print_with(text, edit reader)
  reader.inputs.outlines.keys().join(" ")
}

test "lookups and filters" {
  expect print("app.port") == "80" and print("app.hosts[1]") == "b"
  expect print(`app.hosts | join(", ")`) == "a, b" and print("app | length") == "5"
  expect print(each("app.note | default(1)", "app.no.such | default(1)")) == "1"
  expect print("app.tls | default(true)") == "false"
  expect print("app | json")
    == `{"hosts":["a","b"],"note":null,"port":80,"tls":false,"x-y":{"q":"\"é"}}`
}

test "comparisons" {
  expect print(
    each("app.port == 8e1", "9 < 10", `"10" < "9"`, "2 <= 2", "2 >= 2", "app.no == null")
  ) == "true"
  expect print(
    each(`app.port == "80"`, "2 > 2", "2 < 2", "1 != 1.0", "not app.hosts", "app.no == 0")
  ) == "false"
}

test "a value of the wrong kind is a mistake" {
  expect print("app.prot") fails Misuse {
    message: "expected a text, a number or a boolean, but app.prot is missing",
  }

  text = each(
    "app.note",
    "app.hosts",
    "app.no | length",
    "app.no | json",
    "app[0.5]",
    `1 < "2"`,
    "app == 1",
    "other",
  )
  expect print(text) fails Misuse { .. }
}

test "only what's needed for the answer is read" {
  expect names_read("app.port") == "app.port"
  expect names_read("app.hosts | length") == "app.hosts"
  expect names_read(`app["x-y"] | json`) == `app["x-y"] app["x-y"].q`
  expect names_read(each("app.tls and down.x", "not app.tls or down.x")) == "app.tls"
  expect names_read("app.port | default(down.x)") == "app.port"
}

test "no expression takes an unreachable source for an empty one" {
  text = each("down.x | default(1)", "not down", "down | length", "down.x == null", "down or true")
  expect print(text) fails Lacking { origin: :source("down") }
}
