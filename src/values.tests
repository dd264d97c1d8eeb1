test "members are found by name, and items by position" {
  value = parse(`{"hosts": ["a", "b"], "port": 80}`)
  expect value.member("hosts").item(1) == :text("b")
  expect value.member("port") == from_int(80)
  expect value.member("hosts").item(each(-1, 2)) == :missing
  expect value.member(each("port", "other")).member("x") == :missing
}

test "the order of an object's members makes no difference" {
  expect parse(each(`{"a": 1, "b": 2}`, `{"b": 2, "a": 1}`)).outline() == `{"a","b"}`
}

test "a blank, null or ambiguous source isn't an empty one" {
  expect parse(each("", " \n", "null", "12", `""`, `{"a": 1, "a": 2}`)) fails NotSettings { .. }
}

test "a source that's cut off anywhere is refused" {
  whole = `{"hosts": [{"name": "a"}, []], "port": 8080}`
  expect parse(whole[..each(0..whole.size)]) fails NotSettings { .. }
}

test "zero and empty values are false" {
  expect not parse(`[null, false, 0, -0.0, "", [], {}]`).item(each(0..8)).is_true()
  expect parse(`[true, 0.1, 1e999, "0", [0], {"a": null}]`).item(each(0..6)).is_true()
}

test "a number's exponent has no bearing on whether it's true" {
  (digits, is_true) = each(("0", false), ("-0.00", false), ("10", true), ("-0.01", true))
  exponent = each("e", "E+", "e-") + "9".repeat(each(1, 15, 16, 30))
  expect parse("[{digits}{exponent}]").item(0).is_true() == is_true
}

test "values that a template can tell apart have different outlines" {
  list =
    parse(`[null, "null", true, 1, 1.0, "1", [1], "[1]", [], {}, {"a,b": 1}, {"a": 1, "b": 1}]`)
  (first, second) = (each(0..13), each(0..13))
  expect (list.item(first).outline() == list.item(second).outline()) == (first == second)
}
