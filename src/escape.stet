// Finds a link that escapes some patterns. Unlike src/search.stet, it needn't visit every position
// of the patterns' matcher: a link that's at all of an earlier link's nodes, and more, can't go on
// to escape anything that the earlier one can't.
import ./alphabet
import ./matcher { Goal, Matcher, NodeId, Position, step_extends_link }

part proofs/escape

// `link` is one of `links`, and no rival matches it. A rival matches the links that reach all of
// its goals in `patterns`.
pub spec fn escapes(links: Matcher, patterns: Matcher, rivals: [List<Goal>], link: [u8]) -> Bool {
  links.accepts(link) and every goals in rivals { not patterns.reaches_all(link, goals) }
}

// Comparing two positions counts as looking at this many nodes. This only affects speed.
const work_per_comparison = 4

// Returns a shortest link that escapes, or none if no link does. As it goes, it tells `spend` about
// how many nodes it has looked at, and stops if that fails.
pub fn escaping_link<E>(
  links: Matcher,
  patterns: Matcher,
  rivals: [List<Goal>],
  spend: fn(Int) fails E,
) -> List<u8>? {
  claim if succeeds and result is some(found) { escapes(links, patterns, rivals, found) }
  claim every link: [u8] {
    if succeeds and escapes(links, patterns, rivals, link) {
      result is some(found) and found.size <= link.size
    }
  }

  var search = Search {}, done = 0
  search.offer([], links.starts, patterns.starts)
  while done < search.visits.size {
    invariant are_real(links, patterns, search.visits) and are_shortest_first(search.visits)
    invariant is_covered(links, patterns, search.visits, [])
    invariant every i in done..search.visits.size {
      are_within(search.visits, search.visits[i].link.size + 1)
    }

    invariant every i in 0..done {
      is_finished(links, patterns, rivals, search.visits, search.visits[i])
    }

    visit = search.visits[done]
    if is_escape(links, patterns, rivals, visit) {
      prove every link: [u8] {
        if link.size < visit.link.size { not escapes(links, patterns, rivals, link) }
      } by {
        finished_search_misses_nothing(links, patterns, rivals, search.visits, link)
      }

      return visit.link
    }

    search.follow(links, patterns, visit)
    spend(work_per_comparison * replace(edit search.comparisons, 0))
    done += 1
  }

  prove every link: [u8] { not escapes(links, patterns, rivals, link) } by {
    finished_search_misses_nothing(links, patterns, rivals, search.visits, link)
  }

  none
}

fn is_escape(links: Matcher, patterns: Matcher, rivals: [List<Goal>], visit: Visit) -> Bool {
  proved require is_real(links, patterns, visit)
  claim result == escapes_at(links, patterns, rivals, visit)
  claim if result { escapes(links, patterns, rivals, visit.link) }

  if links.goals_at(visit.nodes).is_empty() { return false }
  reached = patterns.goals_at(visit.position)
  not rivals.any(goals => goals.all(goal => reached.has(goal)))
}

// `link` leads to `position` in the patterns, and to `nodes`, among others, in the links' matcher.
data Visit { link: List<u8>, nodes: List<NodeId>, position: Position }

// A breadth-first search. `visits_at` has the indexes of the visits that may stand in at each node.
type Search {
  visits: List<Visit> = [],
  visits_at: Map<NodeId, List<Size>> = Map(),
  comparisons: Int = 0,  // since `spend` was last told
}
  claim every node, indexes in @visits_at {
    every index in indexes { index < @visits.size and @visits[index].nodes.has(node) }
  }

// Queues the links that are one byte on from `from`.
fn Search.follow(edit self, links: Matcher, patterns: Matcher, from: Visit) {
  proved require is_real(links, patterns, from),
    are_real(links, patterns, @visits),
    are_within(@visits, from.link.size + 1)
  claim are_real(links, patterns, @visits) and only_adds(old @visits, @visits, from.link.size + 1)
  claim every byte: u8 { is_followed(links, patterns, @visits, from, byte) }

  bytes = alphabet.next_bytes(links, from.nodes, patterns, from.position)
  for tried, byte in bytes {
    invariant are_real(links, patterns, @visits)
      and only_adds(old @visits, @visits, from.link.size + 1)
    invariant every earlier in bytes[..tried] {
      is_followed(links, patterns, @visits, from, earlier)
    }

    nodes = links.step(from.nodes, byte)
    position = patterns.step(from.position, byte)
    proof step_extends_link(patterns, from.link, from.position, byte, position)
    prove every node in nodes { links.leads_to(from.link + [byte], node) }
    @offer(copy from.link + [byte], nodes, position)
  }
}

// Queues `link` with those of its nodes that no earlier visit stands in for.
fn Search.offer(edit self, take link: List<u8>, nodes: [NodeId], take position: Position) {
  claim only_adds(old @visits, @visits, (old link).size)
  claim every i in old @visits.size..@visits.size {
    @visits[i].link == old link
      and @visits[i].position == old position
      and every node in @visits[i].nodes { nodes.has(node) }
  }

  claim every node in nodes {
    any visit in @visits { stands_in(visit, node, old position) }
  }

  new_nodes = nodes.filter(node => not @has_stand_in(node, position))
  if new_nodes.is_empty() { return }

  // What multiplies is the stand-ins that a new visit is compared with. Its nodes mostly have the
  // same ones, so they count once.
  @comparisons += 1 + (new_nodes.map(node => @visits_at.get(node)?.size else 0).max() else 0)
  index = @visits.size
  @visits.push(Visit { link, nodes: new_nodes, position })
  for node in @visits[index].nodes {
    // The new visit stands in for all that one with a larger position would.
    edit stand_ins = @visits_at.get_or_insert(node, [])
    stand_ins.retain(other => not is_subset(@visits[index].position, @visits[other].position))
    stand_ins.push(index)
  }
}

fn Search.has_stand_in(self, node: NodeId, position: [NodeId]) -> Bool {
  claim if result {
    any visit in @visits { stands_in(visit, node, position) }
  }

  earlier = @visits_at.get(node) else return false
  earlier.any(index => is_subset(@visits[index].position, position))
}

// It may miss a subset unless both are sorted, which would only cost time. Positions mostly differ
// in their last nodes, which belong to the starts of patterns, so it looks at those first.
fn is_subset(part: [NodeId], whole: [NodeId]) -> Bool {
  claim if result {
    every node in part { whole.has(node) }
  }

  if part.size >= whole.size { return part == whole }
  var left = part.size
  for node in reverse whole {
    if left == 0 or part[left - 1] > node { break }
    if part[left - 1] == node { left -= 1 }
  }

  left == 0
}
