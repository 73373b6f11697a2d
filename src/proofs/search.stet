// Why the search misses no link: it starts with the empty link's pair, and it ends only when each
// pair that's one byte on from one that it has seen has been seen too.
part of search

spec fn is_pair_of(template: Matcher, patterns: Matcher, pair: Pair, link: [u8]) -> Bool {
  template.is_position_of(pair.template, link) and patterns.is_position_of(pair.patterns, link)
}

spec fn are_real(template: Matcher, patterns: Matcher, visits: [Visit]) -> Bool {
  every visit in visits { is_pair_of(template, patterns, visit.pair, visit.link) }
}

spec fn is_visited(template: Matcher, patterns: Matcher, visits: [Visit], link: [u8]) -> Bool {
  any visit in visits { is_pair_of(template, patterns, visit.pair, link) }
}

spec fn is_next(template: Matcher, patterns: Matcher, from: Pair, byte: u8, to: Pair) -> Bool {
  template.is_step(from.template, byte, to.template)
    and patterns.is_step(from.patterns, byte, to.patterns)
}

// Either the template can't go on with `byte`, or the pair that it leads to has been seen.
spec fn is_followed(
  template: Matcher,
  patterns: Matcher,
  seen: Set<Pair>,
  from: Pair,
  byte: u8,
) -> Bool {
  template.is_step(from.template, byte, [])
    or any to: Pair { seen.has(to) and is_next(template, patterns, from, byte, to) }
}

spec fn is_closed(template: Matcher, patterns: Matcher, seen: Set<Pair>) -> Bool {
  every pair: Pair {
    if seen.has(pair) {
      every byte: u8 { is_followed(template, patterns, seen, pair, byte) }
    }
  }
}

spec fn is_covered(template: Matcher, patterns: Matcher, seen: Set<Pair>, link: [u8]) -> Bool {
  template.is_position_of([], link) or any pair: Pair {
    seen.has(pair) and is_pair_of(template, patterns, pair, link)
  }
}

proof fn closed_set_has_every_link(
  template: Matcher,
  patterns: Matcher,
  seen: Set<Pair>,
  link: [u8],
) {
  require is_closed(template, patterns, seen), is_covered(template, patterns, seen, [])
  claim is_covered(template, patterns, seen, link)

  if link.last() is some(byte) {
    before = link[..link.size - 1]
    closed_set_has_every_link(template, patterns, seen, before)
    prove every pair: Pair {
      if seen.has(pair) and is_pair_of(template, patterns, pair, before) {
        is_covered(template, patterns, seen, link)
      }
    } by {
      // The last byte either leads to a pair that was seen, or takes the link out of the template.
      prove is_followed(template, patterns, seen, pair, byte)
      if template.is_step(pair.template, byte, []) {
        step_extends_link(template, before, pair.template, byte, [])
      }
    }
  }
}
