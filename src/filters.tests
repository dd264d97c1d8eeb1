import random
import ./offline { Sources, rendered, rendering }
import ./reader { Lacking }
import ./render { BadTemplate }

const hosts = `
  {"hosts": [
    {"name": "delta", "zone": "west", "weight": 10, "port": 84, "up": true},
    {"name": "beta", "zone": "east", "weight": 9, "port": 82, "up": true},
    {"name": "gamma", "zone": "east", "weight": 10, "port": 83, "up": false},
    {"name": "alpha", "zone": "west", "weight": 10, "port": 81, "up": true},
    {"name": "eps", "zone": "east", "weight": 100, "port": 85, "up": true}
  ]}
  `

const local = `
  {
    "zone": "east", "empty": [], "mixed": [1, "1", 1.0, true, null, "1", null],
    "flags": {"b": 2, "a": true, "c": 0, "d": null}
  }
  `

fn as_pool(json: Str) -> Sources { [("pool", json), ("local", local), ("it", local)] }

fn tag(expression: Str) -> Text { `{{ ` + expression + ` | json }}` }
fn json_of(expression: Str, pool: Str = hosts) -> Text { rendered(tag(expression), as_pool(pool)) }

fn mistake_in(expression: Str, pool: Str = hosts) -> Text {
  _ = json_of(expression, pool) catch BadTemplate(bad) { return bad.mistake.message }
  "there's no mistake"
}

fn names_read(expression: Str, pool: Str = hosts) -> Text {
  rendering(tag(expression), as_pool(pool)).inputs.outlines.keys()[1..].join(" ")
}

test "where keeps the items or the members that pass" {
  expect json_of("pool.hosts | where(it.up and it.zone == local.zone) | pick(it.name)")
    == `["beta","eps"]`
  expect json_of("it.flags | where(it)") == `{"a":true,"b":2}`
  expect json_of("it.flags | where(it) | where(it == 2)") == `{"b":2}`
}

test "reverse turns a list round, and pick gives each item's result" {
  expect json_of("pool.hosts | reverse | pick(it.port)") == "[85,81,83,82,84]"
  expect json_of("pool | pick(it | reverse)", "[[1, 2], []]") == "[[2,1],[]]"
  expect json_of("pool | pick(it.a) | pick(it | default(0))", `[{"a": 1}, {}]`) == "[1,0]"
}

test "sort ascends by each expression in turn, and ties keep their order" {
  names = `| pick(it.name) | join(" ")`
  expect json_of("pool.hosts | sort(it.weight) {names}") == `"beta delta gamma alpha eps"`
  expect json_of("pool.hosts | sort(it.weight, it.name) {names}") == `"beta alpha delta gamma eps"`
  expect json_of("pool.hosts | sort(it.weight) | reverse {names}") == `"eps alpha gamma delta beta"`
  expect json_of("pool | sort(it)", "[1e1, 9, -0, 10, 0, -2.5]") == "[-2.5,-0,0,9,1e1,10]"
  expect json_of("pool | sort(it)", `["é", "a", "9", "B", "10", ""]`) == `["","10","9","B","a","é"]`
  expect json_of("pool | sort(it)", "[9007199254740993, 9007199254740992]")
    == "[9007199254740992,9007199254740993]"
}

test "each of sort's expressions gives only numbers or only texts, even for a single item" {
  (pool, kind) = each(("[true]", "a boolean"), ("[null]", "null"))
  expect mistake_in("pool | sort(it)", pool) == "expected a number or a text, but pool[0] is {kind}"
  expect mistake_in("pool | sort(1, it.a)", "[1]")
    == "expected a number or a text, but pool[0].a is missing"
  expect mistake_in("pool | sort(it[0], it[1])", `[[1, 1], [2, "1"]]`)
    == "expected a number, as for the first item, but pool[1][1] is a text"
}

test "unique keeps the first of any items whose results are equal" {
  expect json_of("pool.hosts | unique(it.zone) | pick(it.name)") == `["delta","beta"]`
  expect json_of("it.mixed | unique(it)") == `[1,"1",true,null]`
  expect json_of("pool | unique(it)", `[0, false, -0.0, "", true, 0e5]`) == `[0,false,"",true]`
  expect json_of("pool | unique(it.a)", `[{}, {"a": null}]`) == `[{}]`
}

test "what can't be compared is a mistake, even for a single item" {
  expression = each("pool | sort(it)", "pool | unique(it)")
  expect mistake_in(expression, "[[]]") == "expected a single value, but pool[0] is a list"
  expect mistake_in(expression, "[1e1234567890123456]") == "an exponent is too long"
}

test "group gives an object, by the results as they're printed" {
  template = `{% for zone, members in pool.hosts | group(it.zone) %}{{ zone }} ({{ members | length }}): {{ members | pick(it.port) | join(",") }};{% endfor %}`
  expect rendered(template, as_pool(hosts)) == "east (3): 82,83,85;west (2): 84,81;"
  expect json_of("pool.hosts | pick(it.weight) | group(it)")
    == `{"10":[10,10,10],"100":[100],"9":[9]}`
  expect json_of("pool | group(it)", `[1, true, "1", 1.0]`)
    == `{"1":[1,"1"],"1.0":[1.0],"true":[true]}`
  expect json_of("pool.hosts | group(it.zone) | where(it | length > 2) | length") == "1"
  expect mistake_in("pool | group(it)", "[null]")
    == "expected a text, a number or a boolean, but pool[0] is null"
}

test "by sorts as sort does" {
  template = `{% for h in pool.hosts | by(it.name) | where(it.up and it.zone == local.zone) %}{{ loop.index }} {{ h.name }}:{{ h.port }}{% if not loop.last %},{% endif %}{% endfor %}`
  expect rendered(template, as_pool(hosts)) == "1 beta:82,2 eps:85"
  expect json_of("(pool.hosts | by(it.zone, it.port))[1].name") == `"gamma"`
  expect json_of("pool | by(it)", "[10, 9]") == "[9,10]"
}

test "after by, an item is named by its identity, at any depth" {
  pool = `[{"node": {"address": "10.0.0.1"}, "port": 80, "weight": 1, "x-y": ["a\"b"]}]`
  (expression, name) = each(
    ("pool | by(it.node.address, it.port)", `pool[node.address="10.0.0.1",port=80].weight`),
    (`pool | by((it["node"]).address)`, `pool[node.address="10.0.0.1"].weight`),
    (`pool | by(it["x-y"][0]) | reverse`, `pool[["x-y"][0]="a\"b"].weight`),
  )
  expect names_read("{expression} | pick(it.weight)", pool).ends_with(" {name}")
  expect names_read(`pool | by(it.port) | pick(it["x-y"] | by(it))`, pool)
    .ends_with(` pool[port=80]["x-y"][="a\"b"]`)
}

test "by takes only a source's own list, and only fixed paths" {
  made = each("where(true)", "reverse", "pick(it)", "sort(1)", "unique(it.name)", "by(it.name)")
  expect mistake_in("pool.hosts | {made} | by(it.name)")
    == "by takes a source's own list, and not one that a filter made"
  expect mistake_in("(pool.hosts | group(it.zone)).east | by(it.name)").starts_with("by takes a")
  expect json_of("(pool | where(true)).no | default(pool.hosts) | by(it.name) | length") == "5"
  expect json_of("(pool | where(true)).hosts | by(it.name) | length") == "5"

  loose = each("1", "local.zone", "it[local.zone]", "it[0.5]", "it | length", "it.a == 1", "not it")
  expect mistake_in("it.empty | by(it, {loose})")
    == "by takes only it, or a fixed path such as it.name"
}

test "a mistake in the identities names the list, and is the same in any order" {
  (first, second, message) = each(
    (`{"a": 1, "b": 1}`, `{"a": 1, "b": 2}`, "two items of pool have the identity [a=1]"),
    (`{"a": 1}`, `{"a": "1"}`, "but in pool, it.a is a number or a text"),
    (`{"a": 1}`, `{}`, "but in pool, it.a is a number or missing"),
    (`{"a": true}`, `{"a": []}`, "but in pool, it.a is a boolean or a list"),
  )
  pool = each("[{first}, {second}]", "[{second}, {first}]")
  expect mistake_in("pool | by(it.a)", pool).ends_with(message)
  expect mistake_in("pool | by(it)", "[1, 2, 1.0]").starts_with("two items of pool ")
  expect mistake_in("pool.hosts | by(it.zone, it.weight)")
    == `two items of pool.hosts have the identity [zone="west",weight=10]`
  expect mistake_in("pool | by(it)", "[true]").ends_with("it is a boolean")
}

fn changes(template: Str, pool: Str) -> Text {
  rendering(template, as_pool(pool)).inputs
    .changed_since(rendering(template, as_pool(hosts)).inputs)
    .join(", ")
}

test "when a host comes or goes, the list is named once, and no host that's unchanged" {
  template = tag("pool.hosts | by(it.name)")
    + each("", tag("pool.hosts | length"), tag("pool.hosts | by(it.name, it.zone) | length"))
  (from, to) = each(
    (`[`, `[{"name": "aleph", "zone": "west"},`),
    (`{"name": "beta", "zone": "east", "weight": 9, "port": 82, "up": true},`, ""),
    ("beta", "zeta"),
  )
  pool = hosts.replace(from, to)
  expect changes(template, pool) == "pool.hosts"
  expect changes(template, pool.replace("85", "86")) == `pool.hosts, pool.hosts[name="eps"].port`
}

test "a result works wherever a list or an object does" {
  (list, object) = ("(pool.hosts | pick(it.port) | where(it > 83))", "(it.flags | where(it))")
  expect json_of("{list}[1]") == "85" and json_of("{object}.b") == "2"
  expect json_of(
    each("{list}[2]", "{list}[-1]", "{list}.a", "{object}.c", "{object}[0]") + " | default(0)"
  ) == "0"
  expect json_of(each(list, object) + " | default(0) | length") == "2"
  expect json_of("{list} | join(\",\")") == `"84,85"`
  expect json_of("(not {list} or not {object})") == "false"

  template = `{% for k, v in LIST %}{{ k }}={{ v }} {{ loop.last }};{% endfor %}`
  expect rendered(template.replace("LIST", list), as_pool(hosts)) == "0=84 false;1=85 true;"
  expect rendered(template.replace("LIST", object), as_pool(hosts)) == "a=true false;b=2 true;"
}

test "a result may be empty, and is then false" {
  (empty, json) = each(
    ("pool.hosts | where(false)", "[]"),
    ("it.flags | where(false)", `{}`),
    ("it.empty | reverse", "[]"),
    ("it.empty | sort(it)", "[]"),
    ("it.empty | unique(it)", "[]"),
    ("it.empty | by(it.name)", "[]"),
    ("it.empty | group(it)", `{}`),
    ("it.empty | pick(down.x)", "[]"),
  )
  expect json_of(empty) == json and json_of("(not {empty})") == "true"
}

test "it hides a source or a variable only in a filter's expressions" {
  expect json_of("it.mixed | where(it == 1) | join(it.zone)") == `"1east1.0"`
  template = `{% for it in pool %}{{ it | pick(it | where(it > 1) | join(it[0])) | json }}{{ it | length }}{% endfor %}`
  expect rendered(template, as_pool("[[[1, 2, 3], [4]]]")) == `["213","4"]2`
  expect rendered(
    `{% for n in pool %}{{ pool | where(it > loop.index) | length }}{% endfor %}`,
    as_pool("[2, 3]"),
  ) == "21"
}

test "a filter that's given the wrong kind of value is a mistake" {
  filter = each("reverse", "pick(it)", "sort(it)", "unique(it)", "group(it)", "by(it)")
  expect mistake_in("it.flags | {filter}") == "expected a list, but it.flags is an object"
  expect mistake_in("it.no | {filter}") == "expected a list, but it.no is missing"
  expect mistake_in("it.zone | where(it)") == "expected a list or an object, but it.zone is a text"
  expect mistake_in("(it.mixed | reverse == 1)")
    == "expected a single value, but the value is a list"
  expect mistake_in("pool.hosts | reverse | pick(it.no)")
    == "expected a value, but pool.hosts[4].no is missing"
}

test "a filter reads only what it needs, and items keep their names" {
  pool = `[{"up": false, "port": 1}, {"up": true, "port": 2}]`
  expect names_read("pool | where(it.up) | pick(it.port)", pool)
    == "pool pool[0].up pool[1].up pool[1].port"
  expect names_read("(pool | reverse | pick(it.port))[0]", pool) == "pool pool[1].port"
  expect names_read("(pool | sort(it.port) | unique(1) | group(1))[\"1\"][0].up", pool)
    == "pool pool[0].port pool[1].port pool[0].up"
  expect names_read("pool[0] | where(it) | length", pool) == "pool[0] pool[0].port pool[0].up"
}

test "no filter takes an unreachable source for an empty one" {
  source = each<Str>("down", "unread")
  expression = each<Str>("S | reverse", "pool.hosts | where(S.x)", "pool.hosts | pick(S.x)")
  expect json_of(expression.replace("S", source)) fails Lacking { origin: :source(lacking) }
    and lacking == source
}

test "the texts that a filter works out may come to 256 MiB exactly" {
  (filter, excess) = (each("where", "pick", "sort", "unique", "group"), each(0, 1))
  pool = "[[{"1,".repeat(255 + excess)}1], \"{"x".repeat(1024 * 1024)}\"]"
  expect mistake_in("pool[0] | {filter}(pool[1]) | length", pool)
    == if excess == 0 {
      "there's no mistake"
    } else {
      "the texts that a filter works out exceed 256 MiB"
    }
}

// A plain model of the filters, as README.md describes them, on hosts that often tie.
type Small = Int where 0 <= it <= 3

data Host { zone: Small, weight: Small, is_spelled_long: Bool }

// A host and its `id`, which is its position in the drawn list.
type Entry = (Int, Host)

type Stage = keep_heavy | sort_weight | sort_both | turn_round | unique_weight | zone_one | pick_it

fn Stage.written(self) -> Str {
  match self {
    :keep_heavy => "where(it.weight > 9)"
    :sort_weight => "sort(it.weight)"
    :sort_both => "sort(it.zone, it.weight)"
    :turn_round => "reverse"
    :unique_weight => "unique(it.weight)"
    :zone_one => `group(it.zone)["z1"] | default(local.empty)`
    :pick_it => "pick(it)"
  }
}

fn inserted_in_order(entries: [Entry], key: fn(Entry) -> Int) -> List<Entry> {
  var sorted = List<Entry>()
  for entry in entries {
    sorted.insert(sorted.count(other => key(other) <= key(entry)), entry)
  }

  sorted
}

fn Stage.applied(self, entries: [Entry]) -> List<Entry> {
  match self {
    :keep_heavy => entries.filter(entry => 8 + entry.1.weight > 9)
    :sort_weight => inserted_in_order(entries, entry => entry.1.weight)
    :sort_both => inserted_in_order(entries, entry => entry.1.zone * 4 + entry.1.weight)
    :turn_round => entries.reversed()
    :unique_weight => entries.filter(entry => {
      entries.first_where(other => other.1.weight == entry.1.weight)?.0 == entry.0
    })
    :zone_one => entries.filter(entry => entry.1.zone == 1)
    :pick_it => copy entries
  }
}

fn pool_of(entries: [Entry]) -> Text {
  items = entries.map(((id, host)) => {
    weight = "{8 + host.weight}{if host.is_spelled_long { ".0" } else { "" }}"
    "\{\"id\": {id}, \"zone\": \"z{host.zone}\", \"weight\": {weight}\}"
  })

  "[{items.join(",")}]"
}

fn numbered(drawn: [Host]) -> List<Entry> { List.filled_by(drawn.size, id => (id, drawn[id])) }

fn ids_through(stages: [Stage]) -> Text {
  stages.map(stage => " | {stage.written()}").join("") + " | pick(it.id)"
}

fn expected_ids(entries: [Entry], stages: [Stage]) -> Text {
  var left = copy entries
  for stage in stages { left = stage.applied(left) }
  "[{left.map(entry => "{entry.0}").join(",")}]"
}

test "a chain of filters agrees with the model" (drawn: List<Host>, stages: List<Stage>) {
  entries = numbered(drawn)
  expect json_of("pool" + ids_through(stages), pool_of(entries)) == expected_ids(entries, stages)
}

test "after by, no order changes the files or the inputs" (
  drawn: List<Host>,
  stages: List<Stage>,
  seed: u64,
) {
  entries = numbered(drawn)
  var shuffled = copy entries, rng = random.new(seed)
  rng.shuffle(edit shuffled)
  template = tag("pool | by(it.weight, it.id)" + ids_through(stages))
  expect rendering(template, as_pool(pool_of(shuffled)))
    == rendering(template, as_pool(pool_of(entries)))
  expect rendered(template, as_pool(pool_of(shuffled)))
    == expected_ids(Stage.sort_weight.applied(entries), stages)
}
