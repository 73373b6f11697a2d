import ./helpers { matcher_of }
import ./shapes { Piece, Run }

fn first_bytes(template: Piece, patterns: [Piece]) -> Text {
  links = matcher_of([[template]])
  app = matcher_of(patterns.map(pattern => [pattern]))
  next_bytes(links, links.starts, app, app.starts).utf8_lossy()
}

test "of the bytes that nothing tells apart, only the plainest is tried" {
  digits: Piece = :run(Run { chars: ascii_set("0123456789"), min: 1 })
  expect first_bytes(:encoded_text, []) == "a%"
  expect first_bytes(:encoded_text, [digits, :literal("a"), :literal("7"), :literal("/")])
    == "ab17%"
  expect first_bytes(:literal(""), [digits]) == ""
}
