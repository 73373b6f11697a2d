// Why dropping links loses no way to escape: wherever a link is in the links' matcher, a visit is
// there too, with a link that's no longer and is at no more of the patterns' nodes.
part of escape

spec fn is_real(links: Matcher, patterns: Matcher, visit: EscapeVisit) -> Bool {
  patterns.is_position_of(visit.position, visit.link)
    and every node in visit.nodes { links.leads_to(visit.link, node) }
}

spec fn are_real(links: Matcher, patterns: Matcher, visits: [EscapeVisit]) -> Bool {
  every visit in visits { is_real(links, patterns, visit) }
}

spec fn are_shortest_first(visits: [EscapeVisit]) -> Bool {
  every j in 0..visits.size {
    every i in 0..j { visits[i].link.size <= visits[j].link.size }
  }
}

spec fn are_within(visits: [EscapeVisit], size: Int) -> Bool {
  every visit in visits { visit.link.size <= size }
}

spec fn only_adds(before: [EscapeVisit], after: [EscapeVisit], size: Int) -> Bool {
  before.is_prefix_of(after) and every i in before.size..after.size { after[i].link.size == size }
}

spec fn stands_in(visit: EscapeVisit, node: NodeId, position: [NodeId]) -> Bool {
  visit.nodes.has(node) and every other in visit.position { position.has(other) }
}

spec fn covers(patterns: Matcher, visit: EscapeVisit, link: [u8], node: NodeId) -> Bool {
  visit.nodes.has(node)
    and visit.link.size <= link.size
    and every other in visit.position { patterns.leads_to(link, other) }
}

spec fn is_covered(links: Matcher, patterns: Matcher, visits: [EscapeVisit], link: [u8]) -> Bool {
  every node: NodeId {
    not links.leads_to(link, node) or any visit in visits { covers(patterns, visit, link, node) }
  }
}

spec fn is_next(matcher: Matcher, before: [NodeId], byte: u8, to: NodeId) -> Bool {
  any from in before { matcher.has_edge(from, byte, to) }
}

// Each node that's one byte on from `from` has a visit that stands in for that longer link.
spec fn is_followed(
  links: Matcher,
  patterns: Matcher,
  visits: [EscapeVisit],
  from: EscapeVisit,
  byte: u8,
) -> Bool {
  every node: NodeId {
    not is_next(links, from.nodes, byte, node) or any to in visits {
      to.nodes.has(node)
        and to.link.size <= from.link.size + 1
        and every other in to.position { is_next(patterns, from.position, byte, other) }
    }
  }
}

spec fn is_at_goal(matcher: Matcher, position: [NodeId], goal: Goal) -> Bool {
  any node in position { matcher.has_goal(node, goal) }
}

spec fn escapes_at(
  links: Matcher,
  patterns: Matcher,
  rivals: [List<Goal>],
  visit: EscapeVisit,
) -> Bool {
  (any goal: Goal { is_at_goal(links, visit.nodes, goal) }) and every goals in rivals {
    any goal in goals { not is_at_goal(patterns, visit.position, goal) }
  }
}

// The visit has left the queue: it doesn't escape, and every byte has been tried after it.
spec fn is_finished(
  links: Matcher,
  patterns: Matcher,
  rivals: [List<Goal>],
  visits: [EscapeVisit],
  visit: EscapeVisit,
) -> Bool {
  not escapes_at(links, patterns, rivals, visit)
    and every byte: u8 { is_followed(links, patterns, visits, visit, byte) }
}

spec fn is_finished_up_to(
  links: Matcher,
  patterns: Matcher,
  rivals: [List<Goal>],
  visits: [EscapeVisit],
  size: Int,
) -> Bool {
  is_covered(links, patterns, visits, []) and every visit in visits {
    visit.link.size > size or is_finished(links, patterns, rivals, visits, visit)
  }
}

proof fn finished_search_covers(
  links: Matcher,
  patterns: Matcher,
  rivals: [List<Goal>],
  visits: [EscapeVisit],
  link: [u8],
) {
  require is_finished_up_to(links, patterns, rivals, visits, link.size)
  decreases link.size
  claim is_covered(links, patterns, visits, link)

  byte = link.last() else return
  before = link[..link.size - 1]
  finished_search_covers(links, patterns, rivals, visits, before)
  prove every visit in visits {
    every from: NodeId {
      every node: NodeId {
        if covers(patterns, visit, before, from) and links.has_edge(from, byte, node) {
          any to in visits { covers(patterns, to, link, node) }
        }
      }
    }
  } by {
    prove is_followed(links, patterns, visits, visit, byte)
    prove is_next(links, visit.nodes, byte, node)
    prove every other: NodeId {
      if is_next(patterns, visit.position, byte, other) { patterns.leads_to(link, other) }
    }
  }
}

proof fn finished_search_misses_nothing(
  links: Matcher,
  patterns: Matcher,
  rivals: [List<Goal>],
  visits: [EscapeVisit],
  link: [u8],
) {
  require is_finished_up_to(links, patterns, rivals, visits, link.size)
  claim not escapes(links, patterns, rivals, link)

  finished_search_covers(links, patterns, rivals, visits, link)
}
