// App versions, and the conditions that decide which of them are sent a link.
import ./mistake { Mistake }

// The parts of a number such as 5.10.2, without zeros at the end. So 5 equals 5.0, and the
// ordinary order of lists is the order of versions.
pub type Number = List<Int> where it.last() != 0 and it.all(part => part >= 0)

pub type Users = Int where it >= 0

// `name` is the number as the file spells it.
pub data Version { platform: Text, name: Text, number: Number, users: Users }

pub table Relation | symbol: Str {
  below            | "<"
  at_most          | "<="
  exactly          | "="
  other_than       | "!="
  at_least         | ">="
  above            | ">"
}

// `name` is the number as the file spells it.
pub data Bound { relation: Relation, name: Text, number: Number }

// The versions of one platform that meet all of the bounds.
pub type Condition { pub readonly platform: Text, pub readonly bounds: List<Bound> }
  // One that never holds would keep the link from being checked, and so could hide a failure.
  claim can_be_met(@bounds)

pub fn Condition.new(platform: Str, bounds: [Bound]) -> Condition {
  claim fails == not can_be_met(bounds)
  claim if succeeds { result.platform == platform and result.bounds == bounds }

  if not have_a_version(bounds) { fail Impossible {} }
  Condition { platform, bounds }
}

pub fn Condition.whole_platform(platform: Str) -> Condition { Condition { platform, bounds: [] } }

// Leaves out the versions before `first`. The new bound replaces the lower bounds that it implies.
pub fn Condition.starting_at(self, first: Version) -> Condition {
  proved require meets(first.number, @bounds)
  claim result.platform == @platform
  claim every number: Number {
    meets(number, result.bounds) == (meets(number, @bounds) and first.number <= number)
  }

  added = Bound { relation: :at_least, name: first.name, number: first.number }
  kept = @bounds.filter(bound => bound.relation is not :above | :at_least)
  Condition { platform: @platform, bounds: [added] + kept }
}

// Leaves out `next` and the versions after it. The new bound replaces the upper bounds that it
// implies.
pub fn Condition.ending_before(self, next: Version) -> Condition {
  proved require meets(next.number, @bounds),
    any number: Number { meets(number, @bounds) and number < next.number }
  claim result.platform == @platform
  claim every number: Number {
    meets(number, result.bounds) == (meets(number, @bounds) and number < next.number)
  }

  added = Bound { relation: :below, name: next.name, number: next.number }
  kept = @bounds.filter(bound => bound.relation is not :below | :at_most)
  Condition { platform: @platform, bounds: kept + [added] }
}

// Returns the line that a release file would have for it.
pub fn Condition.send_line(self) -> Text {
  if @bounds.is_empty() { return "send to {@platform}" }
  bounds = @bounds.map(bound => "{bound.relation.symbol} {bound.name}")
  "send to {@platform} {bounds.join(" and ")}"
}

// No version could meet all of some bounds.
pub data Impossible {}

// No number below the highest lower bound will do. If any above it will, then so will one that's
// nearer to it than any bound is.
fn have_a_version(bounds: [Bound]) -> Bool {
  claim result == can_be_met(bounds)

  lowest: Number = bounds
      .filter(bound => bound.relation is :exactly | :at_least | :above)
      .map(bound => bound.number)
      .max()
    else []
  longest = bounds.map(bound => bound.number.size).max() else 0
  just_above: Number = lowest + List.filled(longest, 0) + [1]

  // No bound lies between the two.
  prove lowest < just_above
  prove every bound in bounds {
    if lowest < bound.number { just_above < bound.number }
  }

  prove every number: Number {
    if meets(number, bounds) { lowest <= number }
  }

  prove every number: Number {
    if meets(number, bounds) and lowest < number { meets(just_above, bounds) }
  }

  bounds.all(bound => bound.holds_for(lowest)) or bounds.all(bound => bound.holds_for(just_above))
}

spec fn can_be_met(bounds: [Bound]) -> Bool {
  any number: Number { meets(number, bounds) }
}

spec fn meets(number: Number, bounds: [Bound]) -> Bool {
  every bound in bounds { not breaks(number, bound) }
}

// A link with no conditions goes to every version. Otherwise, one of them has to hold.
pub fn is_sent_to(version: Version, conditions: [Condition]) -> Bool {
  claim result == not is_excluded(version, conditions)

  conditions.is_empty() or conditions.any(condition => condition.holds_for(version))
}

// The same rule from the other side, for claims: there are conditions, and it breaks each of them.
pub spec fn is_excluded(version: Version, conditions: [Condition]) -> Bool {
  conditions.size > 0 and every condition in conditions {
    condition.platform != version.platform
      or any bound in condition.bounds { breaks(version.number, bound) }
  }
}

pub spec fn admits(condition: Condition, version: Version) -> Bool {
  condition.platform == version.platform and meets(version.number, condition.bounds)
}

spec fn breaks(number: Number, bound: Bound) -> Bool {
  if number == bound.number { return bound.relation is :below | :other_than | :above }
  if number < bound.number { return bound.relation is :exactly | :at_least | :above }
  bound.relation is :below | :at_most | :exactly
}

pub fn Condition.holds_for(self, version: Version) -> Bool {
  claim result == admits(self, version)

  @platform == version.platform and @bounds.all(bound => bound.holds_for(version.number))
}

fn Bound.holds_for(self, number: Number) -> Bool {
  match @relation {
    :below => number < @number
    :at_most => number <= @number
    :exactly => number == @number
    :other_than => number != @number
    :at_least => number >= @number
    :above => number > @number
  }
}

pub fn read_number(text: Str) -> Number {
  var number = List<Int>()
  for part in text.split('.') {
    number.push(whole_number(part)
      else fail Mistake { message: "expected a version such as 5.10.2, but found `{text}`" })
  }

  while number.last() == 0 { _ = number.pop() }
  number
}

// Reads 12000 or 12,000.
pub fn read_users(text: Str) -> Users {
  if whole_number(text.replace(",", "")) is some(count) {
    if not text.has(',') or text == count.with_commas() { return count }
  }

  fail Mistake { message: "expected a count of users such as 12,000, but found `{text}`" }
}

fn whole_number(text: Str) -> Int? { Int.of(try text.to_u64()) }

// Reads words such as `>= 5.0 and < 7`, or none at all.
pub fn read_bounds(words: [Str]) -> List<Bound> {
  if words.is_empty() { return [] }
  words.split_where(word => word == "and").map(bound => read_bound(bound))
}

fn read_bound(words: [Str]) -> Bound {
  if words is [symbol, number]
      and Relation.all.first_where(r => r.symbol == symbol) is some(relation) {
    return Bound { relation, name: number, number: read_number(number) }
  }

  fail Mistake {
    message: "expected bounds such as `>= 5.0 and < 7`, with spaces around <, <=, =, !=, >= or >",
  }
}
