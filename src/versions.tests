fn version(platform: Str, name: Str) -> Version {
  Version { platform, name, number: read_number(name), users: 1 }
}

fn condition(platform: Str, bounds: Str) -> Condition {
  Condition(platform, read_bounds(bounds.words().list()))
}

fn let_through(bounds: Str) -> Text {
  names = ["0", "4.9", "4.10", "5", "5.0.0", "5.0.1", "10"]
  names.filter(name => is_sent_to(version("ios", name), [condition("ios", bounds)])).join(" ")
}

test "versions are compared as numbers, part by part" {
  expect let_through("< 5.0") == "0 4.9 4.10"
  expect let_through("<= 5.0") == "0 4.9 4.10 5 5.0.0"
  expect let_through("= 5.0") == "5 5.0.0"
  expect let_through("!= 5.0") == "0 4.9 4.10 5.0.1 10"
  expect let_through(">= 5.0") == "5 5.0.0 5.0.1 10"
  expect let_through("> 5.0") == "5.0.1 10"
  expect let_through("> 4.9 and < 10 and != 5") == "4.10 5.0.1"
  expect let_through("") == "0 4.9 4.10 5 5.0.0 5.0.1 10"
}

test "every short version is ordered as if it were padded with zeros" {
  parts = [0, 1, 2, 10]
  lists = parts.flat_map(
    a => parts.flat_map(b => parts.flat_map(c => [1, 2, 3].map(size => copy [a, b, c][..size])))
  )
  numbers = lists.map(list => read_number(list.map(part => "{part}").join(".")))
  values = lists.map(list => list + [0, 0]).map(v => v[0] * 10_000 + v[1] * 100 + v[2])
  for i, a in numbers {
    for j, b in numbers {
      expect (a < b, a == b) == (values[i] < values[j], values[i] == values[j])
    }
  }
}

test "any one condition is enough, but only for its own platform" {
  conditions = [condition("ios", "< 2"), condition("ios", "> 8"), condition("android", ">= 5")]
  expect is_sent_to(version("ios", each("1", "9")), conditions)
  expect is_sent_to(version("android", "5"), conditions)
  expect not is_sent_to(version("ios", "5"), conditions)
  expect not is_sent_to(version("web", "9"), conditions)
}

test "a link with no conditions goes to everyone" { expect is_sent_to(version("web", "1"), []) }

test "a condition is written back as it was spelled" {
  expect condition("ios", "").send_line() == "send to ios"
  bounds = "<= 07 and > 3.00 and != 5.1 and = 4 and >= 1 and < 9.0"
  expect condition("ios", bounds).send_line() == "send to ios {bounds}"
}

test "a narrowed condition loses the bounds on that side, and keeps the rest in order" {
  whole = condition("ios", "< 9 and > 3.00 and != 5.1 and >= 2 and <= 7")
  (first, next) = (version("ios", "5.0"), version("ios", "6.20"))
  expect whole.starting_at(first).send_line() == "send to ios >= 5.0 and < 9 and != 5.1 and <= 7"
  expect whole.ending_before(next).send_line()
    == "send to ios > 3.00 and != 5.1 and >= 2 and < 6.20"
  expect whole.starting_at(first).ending_before(next).send_line()
    == "send to ios >= 5.0 and != 5.1 and < 6.20"
}

test "a mistaken version or bound is refused" {
  expect read_number(each("", "5.", "v5", "5-beta", "-1", "9223372036854775808")) fails Mistake {
    ..,
  }

  expect condition("ios", each(">=5", "5", "== 5", "> 5 and", "> 5 < 7")) fails Mistake { .. }
}

test "commas in a count have to separate thousands" {
  expect read_users(each("1234567", "1,234,567")) == 1_234_567
  expect read_users(each("1,5", ",1", "-1", "1.5", "12k", "9223372036854775808")) fails Mistake {
    ..,
  }
}
