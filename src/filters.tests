import ./reader { Lacking, Origin, Reading }
import ./render { BadTemplate, Rendering }
import ./values

const hosts = `
  {"hosts": [
    {"name": "delta", "zone": "west", "weight": 10, "port": 84, "up": true},
    {"name": "beta", "zone": "east", "weight": 9, "port": 82, "up": true},
    {"name": "gamma", "zone": "east", "weight": 10, "port": 83, "up": false},
    {"name": "alpha", "zone": "west", "weight": 10, "port": 81, "up": true},
    {"name": "eps", "zone": "east", "weight": 100, "port": 85, "up": true}
  ]}
  `

const other = `
  {
    "zone": "east", "empty": [], "mixed": [1, "1", 1.0, true, null, "1", null],
    "flags": {"b": 2, "a": true, "c": 0, "d": null}
  }
  `

// The sources local and it are both `other`, and down can't be read.
fn rendering(template: Str, pool: Str = hosts) -> Rendering {
  var readings = Map<Origin, Reading>()
  readings[:template("t")] = :value(:text(template))
  readings[:source("pool")] = :value(values.parse(pool))
  for name in ["local", "it"] { readings[:source(name)] = :value(values.parse(other)) }
  var reader = Reader.new(readings)
  render.render(Map.of_pairs([("out", "t")]), Set.of(["pool", "local", "it", "down"]), edit reader)
}

fn rendered(template: Str, pool: Str = hosts) -> Text {
  rendering(template, pool).files["out"].utf8_lossy()
}

fn tag(expression: Str) -> Text { `{{ ` + expression + ` | json }}` }
fn json_of(expression: Str, pool: Str = hosts) -> Text { rendered(tag(expression), pool) }

fn mistake_in(expression: Str, pool: Str = hosts) -> Text {
  _ = json_of(expression, pool) catch BadTemplate(bad) { return bad.mistake.message }
  "there's no mistake"
}

fn names_read(expression: Str, pool: Str = hosts) -> Text {
  rendering(tag(expression), pool).inputs.outlines.keys()[1..].join(" ")
}

test "where keeps the items or the members that pass" {
  expect json_of("pool.hosts | where(it.up and it.zone == local.zone) | pick(it.name)")
    == `["beta","eps"]`
  expect json_of("it.flags | where(it)") == `{"a":true,"b":2}`
  expect json_of("it.flags | where(it) | where(it == 2)") == `{"b":2}`
}

test "reverse turns a list round, and pick gives each item's result" {
  expect json_of("pool.hosts | reverse | pick(it.port)") == "[85,81,83,82,84]"
  expect json_of("pool | pick(it | reverse)", "[[1, 2], []]") == "[[2,1],[]]"
  expect json_of("pool | pick(it.a) | pick(it | default(0))", `[{"a": 1}, {}]`) == "[1,0]"
}

test "a result works wherever a list or an object does" {
  (list, object) = ("(pool.hosts | pick(it.port) | where(it > 83))", "(it.flags | where(it))")
  expect json_of("{list}[1]") == "85" and json_of("{object}.b") == "2"
  expect json_of(
    each("{list}[2]", "{list}[-1]", "{list}.a", "{object}.c", "{object}[0]") + " | default(0)"
  ) == "0"
  expect json_of(each(list, object) + " | default(0) | length") == "2"
  expect json_of("{list} | join(\",\")") == `"84,85"`
  expect json_of("(not {list} or not {object})") == "false"

  template = `{% for k, v in LIST %}{{ k }}={{ v }} {{ loop.last }};{% endfor %}`
  expect rendered(template.replace("LIST", list)) == "0=84 false;1=85 true;"
  expect rendered(template.replace("LIST", object)) == "a=true false;b=2 true;"
}

test "a result may be empty, and is then false" {
  (empty, json) = each(
    ("pool.hosts | where(false)", "[]"),
    ("it.flags | where(false)", `{}`),
    ("it.empty | reverse", "[]"),
    ("it.empty | pick(down.x)", "[]"),
  )
  expect json_of(empty) == json and json_of("(not {empty})") == "true"
}

test "it hides a source or a variable only in a filter's expressions" {
  expect json_of("it.mixed | where(it == 1) | join(it.zone)") == `"1east1.0"`
  template = `{% for it in pool %}{{ it | pick(it | where(it > 1) | join(it[0])) | json }}{{ it | length }}{% endfor %}`
  expect rendered(template, "[[[1, 2, 3], [4]]]") == `["213","4"]2`
  expect rendered(
    `{% for n in pool %}{{ pool | where(it > loop.index) | length }}{% endfor %}`,
    "[2, 3]",
  ) == "21"
}

test "a filter that's given the wrong kind of value is a mistake" {
  filter = each("reverse", "pick(it)")
  expect mistake_in("it.flags | {filter}") == "expected a list, but it.flags is an object"
  expect mistake_in("it.no | {filter}") == "expected a list, but it.no is missing"
  expect mistake_in("it.zone | where(it)") == "expected a list or an object, but it.zone is a text"
  expect mistake_in("(it.mixed | reverse == 1)")
    == "expected a single value, but the value is a list"
  expect mistake_in("pool.hosts | reverse | pick(it.no)")
    == "expected a value, but pool.hosts[4].no is missing"
}

test "a filter reads only what it needs, and items keep their names" {
  pool = `[{"up": false, "port": 1}, {"up": true, "port": 2}]`
  expect names_read("pool | where(it.up) | pick(it.port)", pool)
    == "pool pool[0].up pool[1].up pool[1].port"
  expect names_read("(pool | reverse | pick(it.port))[0]", pool) == "pool pool[1].port"
  expect names_read("pool[0] | where(it) | length", pool) == "pool[0] pool[0].port pool[0].up"
}

test "no filter takes an unreachable source for an empty one" {
  expression = each("down | reverse", "pool.hosts | where(down.x)", "pool.hosts | pick(down.x)")
  expect json_of(expression) fails Lacking { origin: :source("down") }
}

test "the texts that a filter works out may come to 256 MiB exactly" {
  (filter, excess) = (each("where", "pick"), each(0, 1))
  pool = "[[{"1,".repeat(255 + excess)}1], \"{"x".repeat(1024 * 1024)}\"]"
  expect mistake_in("pool[0] | {filter}(pool[1]) | length", pool)
    == if excess == 0 {
      "there's no mistake"
    } else {
      "the texts that a filter works out exceed 256 MiB"
    }
}
