// Finds a link that escapes some patterns. Unlike src/search.stet, it needn't visit every position
// of the patterns' matcher: a link that's at all of an earlier link's nodes, and more, can't go on
// to escape anything that the earlier one can't.
import ./alphabet
import ./matcher { Goal, Matcher, NodeId, Position }

// Returns a shortest of `links` that none of `rivals` matches. A rival matches the links that reach
// all of its goals in `patterns`.
pub fn escaping_link(links: Matcher, patterns: Matcher, rivals: [List<Goal>]) -> List<u8>? {
  var search = Search {}, done = 0
  search.offer([], links.starts, patterns.starts)
  while done < search.visits.size {
    visit = search.visits[done]
    if not links.goals_at(visit.nodes).is_empty() {
      reached = patterns.goals_at(visit.position)
      if not rivals.any(goals => goals.all(goal => reached.has(goal))) { return visit.link }
    }

    search.follow(links, patterns, visit)
    done += 1
  }

  none
}

// `link` leads to `position` in the patterns, and to `nodes`, among others, in the links' matcher.
data Visit { link: List<u8>, nodes: List<NodeId>, position: Position }

// A breadth-first search. `visits_at` has the indexes of the visits that have each node.
type Search { visits: List<Visit> = [], visits_at: Map<NodeId, List<Size>> = Map() }

// Queues the links that are one byte on from `from`.
fn Search.follow(edit self, links: Matcher, patterns: Matcher, from: Visit) {
  for byte in alphabet.next_bytes(links, from.nodes, patterns, from.position) {
    @offer(
      copy from.link + [byte],
      links.step(from.nodes, byte),
      patterns.step(from.position, byte),
    )
  }
}

// Queues `link` with those of its nodes that no earlier visit stands in for.
fn Search.offer(edit self, take link: List<u8>, nodes: [NodeId], take position: Position) {
  new_nodes = nodes.filter(node => not @has_stand_in(node, position))
  if new_nodes.is_empty() { return }
  index = @visits.size
  for node in new_nodes { @visits_at.get_or_insert(node, []).push(index) }
  @visits.push(Visit { link, nodes: new_nodes, position })
}

fn Search.has_stand_in(self, node: NodeId, position: [NodeId]) -> Bool {
  earlier = @visits_at.get(node) else return false
  earlier.any(index => is_subset(@visits[index].position, position))
}

// Both are sorted.
fn is_subset(part: [NodeId], whole: [NodeId]) -> Bool {
  var found = 0
  for node in whole {
    if found == part.size or part[found] < node { break }
    if part[found] == node { found += 1 }
  }

  found == part.size
}
