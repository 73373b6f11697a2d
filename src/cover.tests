import ./address
import ./blanks { Types }
import ./shapes { Shape, joined }

fn types() -> Types {
  var all = Types.built_in()
  all.declare("handle", ["[a-z]", "3..15", "except", "aaa", "help"])
  all.declare("region", ["one", "of", "asia", "us", "EU", "uk"])
  all.declare("rare", ["[ab]", "2", "except", "aa", "ab"])
  all
}

fn shape_of(template: Str) -> Shape { joined(address.read_template(template, types())) }

fn covers(pattern: Str) -> Bool {
  template = shape_of(`/{u:handle}/p/{id:int}?a=1`)
  surely_covers(address.read_pattern(pattern, types())[0], template, max_work: 10_000)
}

test "a pattern covers a template if it has the same blanks, or wider ones" {
  expect covers(each(`/{user:handle}/p/{n:int}`, `/{u:handle}/*/*?a=*`, `/{u}/p/*`, "/**"))
  expect not covers(each(`/{u:handle}/p/1`, `/{u:region}/p/*`, "/help/**", "/**?b=*"))
}

test "the plainest link has each blank's plainest value" {
  expect plainest_link(shape_of(`/{u:handle}/{r:region}/{q:text}/{n:int}`))
    == copy "/aab/uk/a/1".bytes
  expect plainest_link(shape_of(`/{x:rare}`)) is none
}
