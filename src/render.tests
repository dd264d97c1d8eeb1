import ./offline { Sources, reader_of, rendered, rendering }

fn as_app(json: Str) -> Sources { [("app", json)] }

test "a loop goes through a list in order, and an object by its sorted keys" {
  template = `{% for k, v in app %}{{ loop.index }}:{{ k }}={{ v }}{% if not loop.last %} {% endif %}{% endfor %}`
  expect rendered(template, as_app(`["x", "y"]`)) == "1:0=x 2:1=y"
  expect rendered(template, as_app(`{"b": 1.50, "a": true}`)) == "1:a=true 2:b=1.50"
  expect rendered(template, as_app(each("[]", `{}`))) == ""
}

test "an inner variable hides an outer one until its loop ends" {
  template = `{% for x in app %}{% for x in x %}{{ x }}{% endfor %}{{ x | length }}{{ loop.first }} {% endfor %}`
  expect rendered(template, as_app(`[["a", "b"], ["c"]]`)) == "ab2true c1false "
}

test "the first branch that's true is taken" {
  template = `{% if app.a %}A{% elif app.b %}B{% else %}C{% endif %}`
  expect rendered(template, as_app(`{"a": 1, "b": 1}`)) == "A"
  expect rendered(template, as_app(`{"b": 1}`)) == "B"
  expect rendered(template, as_app(`{}`)) == "C"
}

test "a value is never read as a template" {
  expect rendered(`{{ app[0] }}`, as_app(`["{{ down }}"]`)) == `{{ down }}`
}

test "a loop over a missing list is a mistake, and not an empty loop" {
  expect rendered("\n" + `{% for x in app.hosts %}{% endfor %}`, as_app(`{}`)) fails BadTemplate {
    template: "t",
    mistake: Mistake { line: 2, message: "expected a list or an object, but app.hosts is missing" },
  }
}

test "an unreachable source stops the rendering, but only if it's read" {
  template = `{% if app.on %}{% for x in down.hosts %}{% endfor %}{% endif %}`
  expect rendered(template, as_app(`{"on": true}`)) fails Lacking { origin: :source("down") }
  expect rendered(template, as_app(`{"on": false}`)) == ""
}

test "a branch that isn't taken isn't read" {
  inputs = rendering(
    `{% if app.a %}{{ app.b }}{% else %}{{ app.c }}{% endif %}`,
    as_app(`{"c": 1}`),
  ).inputs
  expect inputs.outlines.keys() == ["template t", "app.a", "app.c"]
}

test "the names of the values that are read may come to 256 MiB exactly, each counted once" {
  // The names are app, app.KEY, and app.KEY[0] to app.KEY[999], and then app.PADDING.
  key = "k".repeat(268_000)
  so_far = 3 + 1001 * (4 + key.size) + 10 * 3 + 90 * 4 + 900 * 5
  excess = each(0, 1)
  padding = "p".repeat(256 * 1024 * 1024 - so_far - 4 + excess)
  app = "\{\"{key}\": [{List.filled(1000, "1").join(",")}], \"{padding}\": 2\}"
  template = `{{ app | json == "" }}` + "\n" + `{{ app | json == "" }}`
  if excess == 0 {
    expect rendered(template, as_app(app)) == "false\nfalse"
  } else {
    expect rendered(template, as_app(app)) fails BadTemplate {
      template: "t",
      mistake: Mistake {
        line: 1,
        message: "the names of the values that were read exceed 256 MiB",
      },
    }
  }
}

// The source has 256 numbers with 271 digits in all, and a text that's `size` bytes long.
fn with_long_text(size: Int) -> Text {
  "\{\"items\": [{"1,".repeat(255)}{"1".repeat(16)}], \"long\": \"{"x".repeat(size)}\"\}"
}

test "a service's files may come to 256 MiB exactly, all together" {
  (last, line) = each(("", 0), ("x", 1), (`{# a` + "\n" + `#}{{ 1 }}`, 2))
  first = `{% for n in app.items %}{{ app.long }}{% endfor %}`
  var reader = reader_of(as_app(with_long_text(512 * 1024)), [("t", first), ("u", last)])
  layout = Map<Text, Text>.of_pairs([("a", "t"), ("b", "t"), ("c", "u")])
  if last.is_empty() {
    expect render(layout, Set.of(["app"]), edit reader).files["b"].size == 128 * 1024 * 1024
  } else {
    expect render(layout, Set.of(["app"]), edit reader) fails BadTemplate {
      template: "u",
      mistake: Mistake { line: at, message: "the service's files exceed 256 MiB" },
    } and at == line
  }
}

fn expect_too_much_text(template: Str, app: Str) {
  expect rendered(template, as_app(app)) fails BadTemplate {
    mistake: Mistake { line: 1, message: "the texts that a filter works out exceed 256 MiB" },
    ..,
  }
}

test "the text that join or json gives has the same limit, even if it isn't printed" {
  size = 1_052_687
  expect 271 + 255 * size == 256 * 1024 * 1024
  template = `{% if app.items | join(app.long) %}yes{% endif %}`
  expect rendered(template, as_app(with_long_text(size))) == "yes"
  expect_too_much_text(template, with_long_text(size + 1))
  expect_too_much_text(template.replace(")", ") | json"), with_long_text(size))
}

// There are few enough of these that two sources often agree on what a template reads.
table Sample  | json: Str {
  zero        | "0"
  null        | "null"
  key         | `"a"`
  no_items    | "[]"
  one_item    | "[0]"
  other_item  | "[1]"
  two_items   | "[0, 1]"
  swapped     | "[1, 0]"
  one_member  | `{"a": 0}`
  two_members | `{"a": 0, "b": [1]}`
}

table Use | template: Str {
  test    | `{% if app.x %}{{ app.y | json }}{% endif %}`
  nested  | `{% for k, v in app.x %}{{ k }}{{ v | json }}{% endfor %}`
  lookup  | `{{ app.x[app.y] | default("-") }}`
  count   | `{{ app.x | default(app.y) | length }}`
  join    | `{{ app.x | join(app.y) }}`
  compare | `{{ app.x == app.y or app.x.a }}`
  select  | `{{ app.x | where(it and app.y) | json }}`
  reorder | `{{ app.x | sort(it) | reverse | unique(it) | pick(app.y) | group(it) | json }}`
  roster  | `{{ app.x | by(it) | length }}{{ app.y | by(it) | json }}`
}

// Renders the template from every pair of samples that suits it.
fn renderings_of(template: Str) -> List<Rendering> {
  Sample.all.flat_map(x => Sample.all.filter_map(y => {
    rendering(template, as_app("\{\"x\": {x.json}, \"y\": {y.json}\}")) catch BadTemplate(_) {
      none
    }
  }))
}

fn expect_changes_named(renderings: [Rendering]) {
  for first in renderings {
    for second in renderings {
      is_unchanged = second.inputs.changed_since(first.inputs).is_empty()
      expect is_unchanged == (first.inputs == second.inputs)
      if is_unchanged { expect first.files == second.files }
    }
  }
}

test "the files never differ without a changed value to name" {
  renderings = renderings_of(each(Use.all).template)
  expect renderings.any(other => other.files != renderings[0].files)
  expect_changes_named(renderings)
}

// In a drawn template, v is each member of app in turn, until an inner loop hides it.
table Operand | text: Str {
  x           | "app.x"
  y           | "app.y"
  variable    | "v"
  member      | "app.x.a"
  item        | "app.x[0]"
  key         | `"a"`
  zero        | "0"
}

table Operation | pattern: Str {
  lookup        | "LEFT[RIGHT]"
  default       | "LEFT | default(RIGHT)"
  join          | "LEFT | join(RIGHT)"
  length        | "LEFT | length"
  json          | "LEFT | json"
  equal         | "LEFT == RIGHT"
  less          | "LEFT < RIGHT"
  negation      | "not LEFT"
  both          | "LEFT and RIGHT"
  either        | "LEFT or RIGHT"
  selection     | "LEFT | where(it != RIGHT)"
  sort          | "LEFT | sort(RIGHT, it)"
  reversal      | "LEFT | reverse"
  pick          | "LEFT | pick(it | default(RIGHT))"
  unique        | "LEFT | unique(it)"
  group         | "LEFT | group(it)"
  identity      | "LEFT | by(it)"
}

data Formula { start: Operand, steps: List<(Operation, Operand)> where it.size <= 2 }

fn Formula.written(self) -> Text {
  var text = copy @start.text
  for (operation, operand) in @steps {
    text = "({operation.pattern.replace("RIGHT", operand.text).replace("LEFT", text)})"
  }

  text
}

table Block  | pattern: Str {
  print      | `{{ VALUE | default("-") }}BODY`
  condition  | `{% if VALUE %}1BODY{% else %}0{% endif %}`
  otherwise  | `{% if VALUE %}1{% else %}0BODY{% endif %}`
  repetition | `{% for k, v in VALUE %}{{ k }}{{ loop.last }}BODY{% endfor %}`
}

type Blocks = List<(Block, Formula)> where it.size <= 3

test "a drawn template's files never differ without a changed value to name" (blocks: Blocks) {
  var template = `{% for v in app %}BODY{% endfor %}`
  for (block, formula) in blocks {
    template = template.replace("BODY", block.pattern.replace("VALUE", formula.written()))
  }

  expect_changes_named(renderings_of(template.replace("BODY", "")))
}
