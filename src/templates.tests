// Writes out a template's structure, without its expressions.
fn shape(nodes: [Node]) -> Text {
  nodes
    .map(node => match node {
      :text(text, _) => text
      :print(_) => "$"
      :repetition(repetition) => "for({shape(repetition.body)})"
      :condition(condition) => {
        branches = condition.branches.map(branch => shape(branch.body))
        "if({branches.join("|")}/{shape(condition.otherwise)})"
      }
    })
    .join("")
}

test "tags nest" {
  nodes =
    parse(`a{% for k, v in x %}{% if v %}{{ k }}{% elif y %}b{% else %}c{% endif %}{% endfor %}`)
  expect shape(nodes) == "afor(if($|b/c))"
}

test "single braces are plain text" {
  text = each(`server { é } {`, `}} %} #}`, "")
  expect shape(parse(text)) == text
}

test "a tag that's alone on its line leaves no line behind" {
  end = each("\n", "\r\n")
  lines: [Str] = ["a", ` {# why #}`, `  {% if x %} `, `  {{ x }}`, `  {% endif %}`]
  expect shape(parse(lines.join(end))) == "a{end}if(  ${end}/)"
}

test "a tag that shares its line keeps the blanks around it" {
  expect shape(parse(` {% if x %} a {% endif %} ` + "\n")) == " if( a /) \n"
}

table BadTemplate | text: Str                         | message: Str {
  no_endif        | `{% if a %}`                      | "expected the endif for line 2"
  crossed         | `{% for a in b %}{% endif %}`     | "expected the endfor for line 2"
  two_elses       | `{% if a %}{% else %}{% else %}`  | "expected the endif for line 2"
  stray           | `{% endfor %}`                    | "this tag has no if or for to belong to"
  comment         | `{# a`                            | "this comment never ends"
  same_variables  | `{% for a, a in b %}{% endfor %}` | "the two variables have the same name"
  keyword         | `{% for loop in b %}{% endfor %}` | "expected a variable's name"
  empty           | `{{ }}`                           | "expected a value"
}

test "a mistake is reported with its line" {
  bad = each(BadTemplate.all)
  expect parse("first\n" + bad.text) fails e and e == Mistake { line: 2, message: bad.message }
}

test "deep nesting is refused" {
  expect parse(each(`{% if a %}`, `{{ (`, `{{ a[`).repeat(each(200, 201, 5000))) fails Mistake {
    ..,
  }
}

test "a damaged template is parsed or refused" (position: u16, new_char: Char?) {
  var chars = `é {# c #}{% for k, v in a.b[0] %} {{ v | default("\"") }}{% endfor %}`.char_list()
  index = Int(position) % chars.size
  if new_char is some(char) { chars[index] = char } else { chars.truncate(index) }
  _ = parse(chars.map(char => "{char}").join("")) catch Mistake(mistake) {
    expect mistake.line >= 1
    []
  }
}
