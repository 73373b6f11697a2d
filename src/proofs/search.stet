// Why the search misses no link: it starts with the empty link's pair, and it ends only when each
// pair that's one byte on from one that it has seen has been seen too. It goes in order of size,
// so it first meets each pair by a shortest link.
part of search

spec fn is_pair_of(links: Matcher, patterns: Matcher, pair: Pair, link: [u8]) -> Bool {
  links.is_position_of(pair.links, link) and patterns.is_position_of(pair.patterns, link)
}

spec fn are_real(links: Matcher, patterns: Matcher, visits: [Visit]) -> Bool {
  every visit in visits { is_pair_of(links, patterns, visit.pair, visit.link) }
}

spec fn is_visited(links: Matcher, patterns: Matcher, visits: [Visit], link: [u8]) -> Bool {
  any visit in visits {
    is_pair_of(links, patterns, visit.pair, link) and visit.link.size <= link.size
  }
}

spec fn are_shortest_first(visits: [Visit]) -> Bool {
  every j in 0..visits.size {
    every i in 0..j { visits[i].link.size <= visits[j].link.size }
  }
}

spec fn are_within(visits: [Visit], size: Int) -> Bool {
  every visit in visits { visit.link.size <= size }
}

spec fn is_next(links: Matcher, patterns: Matcher, from: Pair, byte: u8, to: Pair) -> Bool {
  links.is_step(from.links, byte, to.links) and patterns.is_step(from.patterns, byte, to.patterns)
}

// Either the template can't go on with `byte`, or the pair that it leads to has been visited, by a
// link that's no longer than that one.
spec fn is_followed(
  links: Matcher,
  patterns: Matcher,
  visits: [Visit],
  from: Visit,
  byte: u8,
) -> Bool {
  links.is_step(from.pair.links, byte, []) or any to in visits {
    is_next(links, patterns, from.pair, byte, to.pair) and to.link.size <= from.link.size + 1
  }
}

spec fn is_closed(links: Matcher, patterns: Matcher, visits: [Visit]) -> Bool {
  every visit in visits {
    every byte: u8 { is_followed(links, patterns, visits, visit, byte) }
  }
}

spec fn is_covered(links: Matcher, patterns: Matcher, visits: [Visit], link: [u8]) -> Bool {
  links.is_position_of([], link) or is_visited(links, patterns, visits, link)
}

// What's true of a search whose first `done` visits have left the queue.
spec fn is_on_course(links: Matcher, patterns: Matcher, visits: [Visit], done: Size) -> Bool {
  done <= visits.size
    and are_real(links, patterns, visits)
    and are_shortest_first(visits)
    and is_visited(links, patterns, visits, [])
    and (every i in done..visits.size { are_within(visits, visits[i].link.size + 1) })
    and every i in 0..done {
      every byte: u8 { is_followed(links, patterns, visits, visits[i], byte) }
    }
}

proof fn closed_set_has_every_link(links: Matcher, patterns: Matcher, visits: [Visit], link: [u8]) {
  require is_closed(links, patterns, visits), is_covered(links, patterns, visits, [])
  claim is_covered(links, patterns, visits, link)

  if link.last() is some(byte) {
    before = link[..link.size - 1]
    closed_set_has_every_link(links, patterns, visits, before)
    prove every visit in visits {
      if is_pair_of(links, patterns, visit.pair, before) and visit.link.size <= before.size {
        is_covered(links, patterns, visits, link)
      }
    } by {
      // The last byte either leads to a pair that was seen, or takes the link out of the template.
      prove is_followed(links, patterns, visits, visit, byte)
      if links.is_step(visit.pair.links, byte, []) {
        step_extends_link(links, before, visit.pair.links, byte, [])
      }
    }
  }
}
