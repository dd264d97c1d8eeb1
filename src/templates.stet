// Parses a template: text with {{ values }}, {% tags %} and {# comments #} in it.
import scan { Scanner }
import ./expressions { Expression, name_bytes }

pub type Node =
  | text(Text, line: Int)
  | print(Placed)
  | condition(Condition)
  | repetition(Repetition)

// An expression, and the line that it's on.
pub data Placed { expression: Expression, line: Int }

pub data Condition { branches: List<Branch>, otherwise: List<Node> }
pub data Branch { test: Placed, body: List<Node> }
pub data Repetition { header: LoopHeader, body: List<Node> }
pub data LoopHeader { key_name: Text?, item_name: Text, collection: Placed }

pub data Mistake { line: Int, message: Text }

// The template is first cut into a flat series of these, which are then nested.
type Piece { tag: Tag, line: Int }

type Tag =
  | text(Text)
  | print(Placed)
  | comment
  | begin_if(Placed)
  | elif(Placed)
  | otherwise
  | end_if
  | begin_for(LoopHeader)
  | end_for
  | end_of_file

const blanks = ascii_set(" \t")

pub fn parse(source: Str) -> List<Node> {
  var pieces = cut_into_pieces(source)
  (nodes, closer) = parse_body(edit pieces) catch TooDeep(_) {
    fail Mistake { line: pieces[0].line, message: "the tags are nested too deeply" }
  }

  if closer.tag is not :end_of_file {
    fail Mistake { line: closer.line, message: "this tag has no if or for to belong to" }
  }

  nodes
}

fn cut_into_pieces(source: Str) -> Deque<Piece> {
  lines = scan.LineIndex.new(source)
  var input = scan.new(source), pieces = Deque<Piece>()
  loop {
    text_start = input.offset()
    skip_to_tag(edit input, source)
    var text = input.text_since(text_start)
    tag_start = input.offset()
    line = lines.line_at(tag_start)
    tag = parse_tag(edit input, line) catch e {
      fail match e {
        scan.ParseError(error) => Mistake { line: error.line, message: error.message }
        TooDeep(_) => Mistake { line, message: "the expression is nested too deeply" }
      }
    }

    // A tag that's alone on its line, and prints nothing, takes the whole line with it.
    if tag is not :print(_) | :end_of_file and indent_before(source, tag_start) is some(indent) {
      if eat_blank_line_end(edit input, source) { text = text.trim_suffix(indent) }
    }

    if not text.is_empty() {
      pieces.push_back(Piece { tag: :text(text), line: lines.line_at(text_start) })
    }

    is_last = tag is :end_of_file
    pieces.push_back(Piece { tag, line })
    if is_last { return pieces }
  }
}

fn skip_to_tag(edit input: Scanner, source: Str) {
  loop {
    _ = input.eat_until('{')
    if source.get(input.offset() + 1) is some('{' | '%' | '#') or not input.eat("\{") { return }
  }
}

// Returns the blanks between the start of a line and `offset`, or none if anything else is there.
fn indent_before(source: Str, offset: Size) -> Str? {
  var start = offset
  while start > 0 and blanks.has(source[start - 1]) { start -= 1 }
  if start == 0 or source[start - 1] == '\n' { source.slice(start, offset) } else { none }
}

// Consumes the rest of the line if it's blank, and otherwise nothing.
fn eat_blank_line_end(edit input: Scanner, source: Str) -> Bool {
  rest = source.bytes[source.bytes.skip(input.offset(), blanks)..]
  if not (rest.is_empty() or rest.starts_with("\n") or rest.starts_with("\r\n")) { return false }
  _ = input.eat_until('\n')
  _ = input.eat("\n")
  true
}

fn parse_tag(edit input: Scanner, line: Int) -> Tag {
  start = input.offset()
  if input.is_at_end() { return :end_of_file }
  if input.eat(`{{`) { return :print(parse_placed(edit input, `}}`, line)) }
  if input.eat(`{#`) {
    _ = input.eat_until_text(`#}`)
    if not input.eat(`#}`) { fail input.error_at(start, "this comment never ends") }
    return :comment
  }

  input.expect_token(`{%`)
  tag: Tag = match input.eat_word(name_bytes) {
    "if" => return :begin_if(parse_placed(edit input, `%}`, line))
    "elif" => return :elif(parse_placed(edit input, `%}`, line))
    "for" => return :begin_for(parse_loop_header(edit input, line))
    "else" => :otherwise
    "endif" => :end_if
    "endfor" => :end_for
    else => fail input.error("expected if, elif, else, endif, for or endfor")
  }

  input.expect_token(`%}`)
  tag
}

fn parse_placed(edit input: Scanner, closer: Str, line: Int) -> Placed {
  Placed { expression: expressions.parse_until(edit input, closer), line }
}

fn parse_loop_header(edit input: Scanner, line: Int) -> LoopHeader {
  var key_name: Text? = none, item_name = parse_variable(edit input)
  if input.eat_token(",") {
    key_name = replace(edit item_name, parse_variable(edit input))
  }

  if key_name == item_name { fail input.error("the two variables have the same name") }
  if not input.eat_keyword("in", name_bytes) { fail input.error("expected in") }
  LoopHeader { key_name, item_name, collection: parse_placed(edit input, `%}`, line) }
}

fn parse_variable(edit input: Scanner) -> Text {
  name = input.eat_word(name_bytes)
  if not expressions.is_name(name) { fail input.error("expected a variable's name") }
  name
}

// Returns the nodes up to the first piece that can't begin one, and that piece.
fn parse_body(edit pieces: Deque<Piece>) -> (List<Node>, Piece) {
  max_depth expressions.max_nesting

  var nodes = List<Node>()
  loop {
    piece = pieces.pop_front() else panic("nothing is read after the end of the file")
    match piece.tag {
      :text(text) => nodes.push(:text(text, piece.line))
      :print(placed) => nodes.push(:print(placed))
      :comment => {}
      :begin_if(test) => nodes.push(:condition(parse_condition(edit pieces, test)))
      :begin_for(header) => {
        (body, closer) = parse_body(edit pieces)
        if closer.tag is not :end_for { fail unclosed(closer, "endfor", piece.line) }
        nodes.push(:repetition(Repetition { header, body }))
      }
      :elif(_) | :otherwise | :end_if | :end_for | :end_of_file => return (nodes, piece)
    }
  }
}

fn parse_condition(edit pieces: Deque<Piece>, first_test: Placed) -> Condition {
  var branches = List<Branch>(), next_test: Placed? = first_test
  loop {
    (body, closer) = parse_body(edit pieces)
    test = next_test else {
      if closer.tag is not :end_if { fail unclosed(closer, "endif", first_test.line) }
      return Condition { branches, otherwise: body }
    }

    branches.push(Branch { test, body })
    next_test = match closer.tag {
      :elif(placed) => placed
      :otherwise => none
      :end_if => return Condition { branches, otherwise: [] }
      else => fail unclosed(closer, "endif", first_test.line)
    }
  }
}

fn unclosed(found: Piece, wanted: Str, opening_line: Int) -> Mistake {
  Mistake { line: found.line, message: "expected the {wanted} for line {opening_line}" }
}
