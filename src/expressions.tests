fn parsed(text: Str) -> Expression {
  var input = scan.new(text)
  expression = parse(edit input)
  input.expect_end()
  expression
}

test "a member can be named after a dot or in brackets" {
  expect parsed(each("app.port", `app [ "port" ]`))
    == :chain(:name("app"), [:lookup(:literal(:text("port")))])
}

test "filters bind tightest, and then comparisons, not, and, or" {
  expect parsed("a or not b | length <= 2 and c")
    == parsed("a or ((not ((b | length) <= 2)) and c)")
  expect parsed("a <= b") == :compare(:name("a"), :at_most, :name("b"))
}

test "a name may begin with a keyword" {
  expect parsed("notes or order") == :any_of([:name("notes"), :name("order")])
}

test "a text has JSON's escapes" {
  expect parsed(`"a\"}}\né\\"`) == :literal(:text("a\"\}\}\né\\"))
}

test "mistakes are refused" {
  text = each(
    "",
    "a.",
    "a.1",
    "a[0",
    "a |",
    "a | upper",
    "a | join",
    "a | where",
    "a | where(b, c)",
    "a | pick()",
    "a | reverse()",
    "a | sort()",
    "a | sort(b,)",
    "a | unique(b, c)",
    "a | group",
    `"a`,
    `"\q"`,
    "1.",
    "and",
    "a == b == c",
  )
  expect parsed(text) fails scan.ParseError { .. }
}

test "deep nesting is refused, but a long chain isn't" {
  expect parsed(each("(", "not ", "a[").repeat(10_000)) fails TooDeep {}
  expect parsed("a" + ".b or a".repeat(10_000)) is :any_of(_)
}
