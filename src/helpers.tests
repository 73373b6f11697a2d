// What the tests of several modules share.
import ./compile
import ./matcher { Matcher }
import ./shapes { Shape, Words }

pub fn words_of(words: [Str]) -> Words { Frozen.of(words.map(word => Text(word))) }

pub fn matcher_of(shapes: [Shape]) -> Matcher {
  var matcher = Matcher {}
  for goal, shape in shapes { compile.add_shape(edit matcher, shape, goal) }
  matcher
}
