import ./shapes { Run }

fn digits_after(text: Str) -> Shape {
  [:literal(text), :run(Run { chars: ascii_set("0123456789"), min: 1 })]
}

test "a shape that's listed again keeps its goal" {
  var catalog = Catalog()
  expect ["/a/", "/b/", "/a/"].map(text => catalog.add(digits_after(text))) == [0, 1, 0]
}

test "a shape whose text rules out a template's links isn't a candidate" {
  var catalog = Catalog()
  for text in ["/a/", "/b/", "/a/7", "/a/x"] { _ = catalog.add(digits_after(text)) }
  expect catalog.candidates(digits_after("/a/")) == Set.of([0, 2])
}
