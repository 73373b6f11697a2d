// Each assignment is written as `ios 5.0 1`, where the last word is an address or `-`.
fn narrowed(bounds: Str, assigned: [Str]) -> List<Text> {
  assignments = assigned.map(text => {
    [platform, name, address] = text.words().list() else panic("expected three words")
    Assignment {
      version: Version { platform, name, number: versions.read_number(name), users: 1 },
      address: Size.of(address.to_int() else -1),
    }
  })

  narrow(Condition("ios", versions.read_bounds(bounds.words().list())), assignments)
    .map(line => "{line.address}: {line.condition.send_line()}")
}

test "a line whose versions all get one address goes to it whole" {
  expect narrowed("", ["ios 5 1", "ios 4 1"]) == ["1: send to ios"]
  expect narrowed("= 5.0", ["ios 4 0", "ios 5 2", "ios 6 0"]) == ["2: send to ios = 5.0"]
  expect narrowed("> 1", ["ios 5 -", "ios 4 -"]) == []
}

test "a line that no version meets stays with the link's own template" {
  expect narrowed(">= 70", ["ios 5 1", "android 80 1"]) == ["0: send to ios >= 70"]
  expect narrowed("", []) == ["0: send to ios"]
}

test "runs go by number, and one where nothing works leaves a gap" {
  expect narrowed("", ["ios 5 0", "ios 4.9 0", "ios 6.0 1", "ios 4.11 -", "ios 4.10 -"])
    == ["0: send to ios < 4.10", "0: send to ios >= 5 and < 6.0", "1: send to ios >= 6.0"]
}

test "a version that the line leaves out doesn't break a run" {
  assigned = ["ios 1 1", "ios 2 0", "ios 3 1", "android 3.5 1", "ios 4 0", "ios 5 1", "ios 9 0"]
  expect narrowed("<= 8 and != 3 and > 1", assigned)
    == ["0: send to ios != 3 and > 1 and < 5", "1: send to ios >= 5 and <= 8 and != 3"]
}
