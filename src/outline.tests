import ./helpers { words_of }
import ./model

test "an outline keeps literal text and each blank's characters, but no words or lengths" {
  name: Piece = :run(Run { chars: ascii_set("ab"), min: 2, max: 3, except: words_of(["ab"]) })
  loose = outline_of([name, :literal("/"), :one_of(words_of(["x", "yz"]))])
  expect model.fits(loose, each("aa/x", "ab/yz", "a/zx", "aaaa/y"))
  expect not model.fits(loose, each("/x", "ac/x", "aa-x", "aa/a", "aa/x?"))
}
