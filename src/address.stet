// Reads templates and patterns, which are addresses with blanks in them, as shapes.
import scan
import ./blanks { Types }
import ./mistake { Mistake }
import ./shapes { Piece, Run, Shape, Span, hex_digits, joined }

const link_chars =
  ascii_set_where(c => c.is_letter() or c.is_digit() or "-._~:/?#[]@!$&'()*+,;=%".bytes.has(c))

const literal_chars = link_chars.without("*")
const path_chars = link_chars.without("?#")
const segment_chars = path_chars.without("/")
const query_chars = link_chars.without("#")
const value_chars = query_chars.without("&")

// How other routers begin a blank or a wildcard.
const router_marks = ["/:", "/[", "/(", "/.*"]

// What is being read, which decides what a wildcard may stand for.
type Part = template | pattern_path | pattern_value

// The spans join into the shape of the links that the template can produce.
pub fn read_template(text: Str, types: Types) -> List<Span> {
  refuse_router_syntax(text, `a blank with a type, such as {id:int}`)
  read_part(text, :template, types)
}

// Returns the shapes that a link has to fit, all of them, for a pattern to match it. There's one
// for each query parameter that the pattern asks for, since those may come in any order.
pub fn read_pattern(text: Str, types: Types) -> List<Shape> {
  refuse_router_syntax(text, `{id}, {id:int}, * or **`)
  if text.has('#') {
    fail Mistake { message: "a pattern can't look at a link's #fragment" }
  }

  (before_query, after_mark) = text.cut('?')
  path = joined(read_part(before_query, :pattern_path, types))
  query = after_mark else return [path + [rest_after("?#")]]

  other_parameters: Piece = :optional([any_run(query_chars), :literal("&")])
  var shapes = List<Shape>()
  for written in query.split('&') {
    start = if shapes.is_empty() { path } else { rough_path(before_query, types) }
    parameter = read_parameter(written, types)
    shapes.push(start + [:literal("?"), other_parameters] + parameter + [rest_after("&#")])
  }

  shapes
}

// Returns the path with a wildcard for each segment that has several blanks. Only one of a
// pattern's shapes needs the exact path, and each copy of such a segment would multiply the ways to
// cut a link.
fn rough_path(text: Str, types: Types) -> Shape {
  segments = text.split('/').map(segment => {
    has_several = segment.count("\{") + segment.count("*") > 1
    if segment.contains("**") { "**" } else if has_several { "*" } else { segment }
  })

  joined(read_part(segments.join("/"), :pattern_path, types))
}

fn read_parameter(text: Str, types: Types) -> Shape {
  (name, value) = text.cut('=')
  if value is some(written) and not name.is_empty() and name.bytes.all(c => literal_chars.has(c)) {
    return [read_literal("{name}=")] + joined(read_part(written, :pattern_value, types))
  }

  fail Mistake { message: "expected a query parameter such as id=\{id}, but found `{text}`" }
}

// Fits the end of a link, or one of `separators` and whatever follows it.
fn rest_after(separators: [Ascii]) -> Piece {
  :optional([:run(Run { chars: ascii_set(separators), min: 1, max: 1 }), any_run(link_chars)])
}

fn any_run(chars: AsciiSet) -> Piece { :run(Run { chars, min: 0 }) }

fn read_part(text: Str, part: Part, types: Types) -> List<Span> {
  var scanner = scan.new(text), spans = List<Span>(), names = Set<Text>()
  while scanner.peek() is some(next) {
    if scanner.eat("\{") {
      blank = scanner.eat_until('}')
      if not scanner.eat("}") {
        fail Mistake { message: "the blank `\{{blank}` isn't closed" }
      }

      (name, type_name) = blank.cut(':')
      blanks.check_name(name)

      // Blanks are filled independently, so an example could give one name two values.
      if not names.add(name) { fail Mistake { message: "two blanks are named `{name}`" } }
      spans.push(Span { shape: blank_shape(name, type_name, part, types), type_name })
    } else if scanner.eat("**") {
      if part is not :pattern_path {
        fail Mistake { message: "only a pattern's path can have **" }
      }

      spans.push(Span { shape: [any_run(path_chars)] })
    } else if scanner.eat("*") {
      chars = wildcard_chars(part) else fail Mistake { message: "only a pattern can have *" }
      spans.push(Span { shape: [any_run(chars)] })
    } else {
      literal = scanner.eat_while(literal_chars)
      if literal.is_empty() {
        fail Mistake { message: "a link can't have `{next}` unless it's percent-encoded" }
      }

      spans.push(Span { shape: [read_literal(literal)] })
    }
  }

  spans
}

// As literal text, /p/:id would never be seen to steal the links that it takes in the real app.
fn refuse_router_syntax(text: Str, instead: Str) {
  path = text.cut('#').0.cut('?').0
  mark = router_marks.first_where(known => path.contains(known)) else return
  fail Mistake { message: "`{mark}` looks like a router's syntax; write {instead}" }
}

fn blank_shape(name: Str, type_name: Str?, part: Part, types: Types) -> Shape {
  if type_name is some(known) { return types.shape_of(known) }
  chars = wildcard_chars(part)
    else fail Mistake { message: "a template's blank needs a type, as in \{{name}:int}" }
  [:run(Run { chars, min: 1 })]
}

fn wildcard_chars(part: Part) -> AsciiSet? {
  match part {
    :template => none
    :pattern_path => segment_chars
    :pattern_value => value_chars
  }
}

fn read_literal(text: Str) -> Piece {
  for after_percent in text.split('%').list()[1..] {
    if after_percent.bytes.skip(0, hex_digits) < 2 {
      fail Mistake { message: "a % has to begin an escape, such as %20" }
    }
  }

  :literal(text)
}
