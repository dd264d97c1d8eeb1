// The expressions inside a template's tags.
import json
import scan { Scanner }
import ./names { FixedPath }
import ./values { Value }

// Runs of operators are lists, so an expression is only as deep as its brackets and `not`s.
pub type Expression =
  | literal(Value)
  | name(Text)
  | chain(Expression, List<Step>)
  | compare(Expression, Comparison, Expression)
  | negation(Expression)
  | all_of(List<Expression>)
  | any_of(List<Expression>)

// A lookup or a filter.
pub type Step =
  | lookup(Expression)
  | default(Expression)
  | join(Expression)
  | length
  | json
  | list_filter(ListFilter)

// These work out their expressions for each item of a list, which they call `it`.
pub type ListFilter =
  | where(Expression)
  | sort(List<Expression>)
  | reverse
  | pick(Expression)
  | unique(Expression)
  | group(Expression)
  | by(List<FixedPath>)

// A symbol comes before any that it begins with.
pub table Comparison | symbol: Str {
  equal              | "=="
  unequal            | "!="
  at_most            | "<="
  at_least           | ">="
  less               | "<"
  greater            | ">"
}

pub const name_bytes = ascii_set_where(c => c is 'a'..='z' | 'A'..='Z' | '0'..='9' | '_')
pub const number_bytes = ascii_set("0123456789+-.eE")
const keywords: List<Text> = ["and", "or", "not", "in", "true", "false", "null", "loop"]

// Deeper nesting is refused, so that a mistake in a template can't overflow the stack.
pub const max_nesting = 200

// Whether a template can write this after a dot.
pub fn is_word(text: Str) -> Bool {
  text.get(0) is some(first) and not first.is_digit() and text.bytes.all(c => name_bytes.has(c))
}

// Whether a source or a loop's variable can have this name.
pub fn is_name(text: Str) -> Bool { is_word(text) and not keywords.has(text) }

pub fn parse(edit input: Scanner) -> Expression {
  max_depth max_nesting

  var choices: List<Expression> = [parse_conjunction(edit input)]
  while input.eat_keyword("or", name_bytes) { choices.push(parse_conjunction(edit input)) }
  if choices.size == 1 { choices.remove(0) } else { :any_of(choices) }
}

fn parse_conjunction(edit input: Scanner) -> Expression {
  var parts: List<Expression> = [parse_negation(edit input)]
  while input.eat_keyword("and", name_bytes) { parts.push(parse_negation(edit input)) }
  if parts.size == 1 { parts.remove(0) } else { :all_of(parts) }
}

fn parse_negation(edit input: Scanner) -> Expression {
  max_depth max_nesting

  if input.eat_keyword("not", name_bytes) { return :negation(parse_negation(edit input)) }
  left = parse_chain(edit input)
  for comparison in Comparison.all {
    if input.eat_token(comparison.symbol) {
      return :compare(left, comparison, parse_chain(edit input))
    }
  }

  left
}

fn parse_chain(edit input: Scanner) -> Expression {
  start = parse_operand(edit input)
  var steps = List<Step>()
  while parse_step(edit input) is some(step) { steps.push(step) }
  if steps.is_empty() { start } else { :chain(start, steps) }
}

fn parse_step(edit input: Scanner) -> Step? {
  if input.eat_token(".") {
    word = input.eat_word(name_bytes)
    if not is_word(word) { fail input.error("expected a member's name") }
    return :lookup(:literal(:text(word)))
  }

  if input.eat_token("[") { return :lookup(parse_until(edit input, "]")) }
  if not input.eat_token("|") { return none }
  match input.eat_word(name_bytes) {
    "default" => :default(parse_argument(edit input))
    "join" => :join(parse_argument(edit input))
    "length" => :length
    "json" => :json
    "where" => :list_filter(:where(parse_argument(edit input)))
    "sort" => :list_filter(:sort(parse_arguments(edit input)))
    "reverse" => :list_filter(:reverse)
    "pick" => :list_filter(:pick(parse_argument(edit input)))
    "unique" => :list_filter(:unique(parse_argument(edit input)))
    "group" => :list_filter(:group(parse_argument(edit input)))
    "by" => :list_filter(:by(parse_arguments(edit input).map(argument => {
      fixed_path(argument)
        else fail input.error("by takes only it, or a fixed path such as it.name")
    })))
    else => fail input.error(
      "expected default, join, length, json, where, sort, reverse, pick, unique, group or by"
    )
  }
}

fn fixed_path(expression: Expression) -> FixedPath? {
  if expression is :name("it") { return [] }
  :chain(start, steps) = expression else return none
  var path = try fixed_path(start)
  for step in steps {
    path.push(match step {
      :lookup(:literal(:text(key))) => :member(key)
      :lookup(:literal(:number(number))) => :item(try number.int())
      else => return none
    })
  }

  path
}

fn parse_argument(edit input: Scanner) -> Expression {
  input.expect_token("(")
  parse_until(edit input, ")")
}

fn parse_arguments(edit input: Scanner) -> List<Expression> {
  input.expect_token("(")
  var arguments: List<Expression> = [parse(edit input)]
  while input.eat_token(",") { arguments.push(parse(edit input)) }
  input.expect_token(")")
  arguments
}

pub fn parse_until(edit input: Scanner, closer: Str) -> Expression {
  expression = parse(edit input)
  input.expect_token(closer)
  expression
}

fn parse_operand(edit input: Scanner) -> Expression {
  match input.skip_to_token() else fail input.error("expected a value") {
    '(' => parse_argument(edit input)
    '"' => :literal(parse_text(edit input))
    '0'..='9' | '-' => {
      digits = input.eat_word(number_bytes)
      :literal(:number(json.Number.of(digits) else fail input.error("{digits} isn't a number")))
    }
    else => match input.eat_word(name_bytes) {
      "true" => :literal(:bool(true))
      "false" => :literal(:bool(false))
      "null" => :literal(:null)
      word if word == "loop" or is_name(word) => :name(word)
      else => fail input.error("expected a value")
    }
  }
}

// A text is written as in JSON.
fn parse_text(edit input: Scanner) -> Value {
  start = input.offset()
  input.expect_token(`"`)
  while not input.eat(`"`) {
    _ = input.eat(`\`)
    if input.next() is none { fail input.error_at(start, "this text has no closing quote") }
  }

  text = json.unquote(input.text_since(start))
  :text(text else fail input.error_at(start, "this text isn't written as in JSON"))
}
