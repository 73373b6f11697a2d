// Finds a link that escapes some patterns. Unlike src/search.stet, it needn't visit every position
// of the patterns' matcher: a link that's at all of an earlier link's nodes, and more, can't go on
// to escape anything that the earlier one can't.
import ./alphabet
import ./matcher { Goal, Matcher, NodeId, Position, step_extends_link }

part proofs/escape

// `link` is one of `links`, and no rival matches it. A rival matches the links that reach all of
// its goals in `patterns`.
pub spec fn escapes(links: Matcher, patterns: Matcher, rivals: [List<Goal>], link: [u8]) -> Bool {
  links.accepts(link) and every goals in rivals { not patterns.reaches_all(link, goals) }
}

// Comparing two positions counts as looking at this many nodes. This only affects speed.
const work_per_comparison = 4

// Returns a shortest link that escapes, or none if no link does. As it goes, it tells `spend` about
// how many nodes it has looked at, and stops if that fails.
pub fn escaping_link<E>(
  links: Matcher,
  patterns: Matcher,
  rivals: [List<Goal>],
  spend: fn(Int) fails E,
) -> List<u8>? {
  claim if succeeds and result is some(found) { escapes(links, patterns, rivals, found) }
  claim every link: [u8] {
    if succeeds and escapes(links, patterns, rivals, link) {
      result is some(found) and found.size <= link.size
    }
  }

  var search = EscapeSearch(links, patterns), done = 0
  while done < search.visits.size {
    invariant are_real(links, patterns, search.visits) and are_shortest_first(search.visits)
    invariant is_covered(links, patterns, search.visits, [])
    invariant every i in done..search.visits.size {
      are_within(search.visits, search.visits[i].link.size + 1)
    }

    invariant every i in 0..done {
      is_finished(links, patterns, rivals, search.visits, search.visits[i])
    }

    visit = search.visits[done]
    if is_escape(links, patterns, rivals, visit) {
      prove every link: [u8] {
        if link.size < visit.link.size { not escapes(links, patterns, rivals, link) }
      } by {
        finished_search_misses_nothing(links, patterns, rivals, search.visits, link)
      }

      return visit.link
    }

    search.follow(links, patterns, visit)
    spend(work_per_comparison * replace(edit search.comparisons, 0))
    done += 1
  }

  prove every link: [u8] { not escapes(links, patterns, rivals, link) } by {
    finished_search_misses_nothing(links, patterns, rivals, search.visits, link)
  }

  none
}

fn is_escape(links: Matcher, patterns: Matcher, rivals: [List<Goal>], visit: EscapeVisit) -> Bool {
  proved require is_real(links, patterns, visit)
  claim result == escapes_at(links, patterns, rivals, visit)
  claim if result { escapes(links, patterns, rivals, visit.link) }

  if links.goals_at(visit.nodes).is_empty() { return false }
  reached = patterns.goals_at(visit.position)
  not rivals.any(goals => goals.all(goal => reached.has(goal)))
}

// `link` leads to `position` in the patterns, and to `nodes`, among others, in the links' matcher.
data EscapeVisit { link: List<u8>, nodes: List<NodeId>, position: Position }

// A breadth-first search. `visits_at` has the indexes of the visits that may stand in at each node.
type EscapeSearch {
  visits: List<EscapeVisit> = [],
  visits_at: Map<NodeId, List<Size>> = Map(),
  comparisons: Int = 0,  // since `spend` was last told
}
  claim every node, indexes in @visits_at {
    every index in indexes { index < @visits.size and @visits[index].nodes.has(node) }
  }

fn EscapeSearch.new(links: Matcher, patterns: Matcher) -> EscapeSearch {
  claim are_real(links, patterns, result.visits) and are_within(result.visits, 0)
  claim is_covered(links, patterns, result.visits, [])

  var search = EscapeSearch {}
  search.offer([], links.starts, patterns.starts)
  search
}

// Queues the links that are one byte on from `from`.
fn EscapeSearch.follow(edit self, links: Matcher, patterns: Matcher, from: EscapeVisit) {
  proved require is_real(links, patterns, from),
    are_real(links, patterns, @visits),
    are_within(@visits, from.link.size + 1)
  claim are_real(links, patterns, @visits) and only_adds(old @visits, @visits, from.link.size + 1)
  claim every byte: u8 { is_followed(links, patterns, @visits, from, byte) }

  bytes = alphabet.next_bytes(links, from.nodes, patterns, from.position)
  for tried, byte in bytes {
    invariant are_real(links, patterns, @visits)
      and only_adds(old @visits, @visits, from.link.size + 1)
    invariant every earlier in bytes[..tried] {
      is_followed(links, patterns, @visits, from, earlier)
    }

    nodes = links.step(from.nodes, byte)
    position = patterns.step(from.position, byte)
    proof step_extends_link(patterns, from.link, from.position, byte, position)
    prove every node in nodes { links.leads_to(from.link + [byte], node) }
    @offer(copy from.link + [byte], nodes, position)
  }
}

// Queues `link` with those of its nodes that no earlier visit stands in for.
fn EscapeSearch.offer(edit self, take link: List<u8>, nodes: [NodeId], take position: Position) {
  claim only_adds(old @visits, @visits, (old link).size)
  claim every i in old @visits.size..@visits.size {
    @visits[i].link == old link
      and @visits[i].position == old position
      and every node in @visits[i].nodes { nodes.has(node) }
  }

  claim every node in nodes {
    any visit in @visits { stands_in(visit, node, old position) }
  }

  earlier = @visits_near(nodes)
  var new_nodes = copy nodes
  for other in reverse earlier {
    invariant every node in new_nodes { nodes.has(node) }
    invariant every node in nodes {
      new_nodes.has(node) or any visit in @visits { stands_in(visit, node, position) }
    }

    if new_nodes.is_empty() { break }
    visit = @visits[other]
    if is_subset(visit.position, position) { new_nodes.retain(node => not visit.nodes.has(node)) }
  }

  if new_nodes.is_empty() { return }
  @comparisons += 1 + earlier.size

  // The new visit stands in for all that one with a larger position would.
  replaced = Set.of(earlier.filter(other => is_subset(position, @visits[other].position)))
  index = @visits.size
  @visits.push(EscapeVisit { link, nodes: new_nodes, position })
  for node in @visits[index].nodes {
    edit stand_ins = @visits_at.get_or_insert(node, [])
    if not replaced.is_empty() { stand_ins.retain(other => not replaced.has(other)) }
    stand_ins.push(index)
  }
}

// Returns the indexes of at least the visits that may stand in at any of `nodes`. The nodes mostly
// have the same ones, so it can be quicker to go through every visit once.
fn EscapeSearch.visits_near(self, nodes: [NodeId]) -> List<Size> {
  var near = List<Size>()
  for node in nodes {
    near.extend(@visits_at.get(node) else continue)
    if near.size > @visits.size { return List.filled_by(@visits.size, index => index) }
  }

  near
}

// It may miss a subset unless both are sorted, which would only cost time. Positions mostly differ
// in their first node, or in their last ones, which belong to the starts of patterns.
fn is_subset(part: [NodeId], whole: [NodeId]) -> Bool {
  claim if result {
    every node in part { whole.has(node) }
  }

  if part.size >= whole.size { return part == whole }
  if part.first() is some(first) and whole.first_where(node => node >= first) != first {
    return false
  }

  var left = part.size
  for node in reverse whole {
    if left == 0 or part[left - 1] > node { break }
    if part[left - 1] == node { left -= 1 }
  }

  left == 0
}
