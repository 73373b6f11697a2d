// Narrows a set of links to those that reach some of an app's goals. A set of links is a matcher
// that accepts just those.
import ./matcher { Edge, Goal, Matcher, Node, NodeId }

part proofs/overlap

// `paired` follows `links` and the patterns together. It's kept because it's costly to build, and
// each pattern that can capture the links needs it.
pub type Overlap { pub readonly links: Matcher, paired: Matcher }

pub spec fn Overlap.is_with(self, patterns: Matcher) -> Bool {
  follows_both(@paired, @links, patterns)
}

pub fn Overlap.new(take links: Matcher, patterns: Matcher) -> Overlap {
  claim result.links == old links and result.is_with(patterns)

  paired = pair_up(links, patterns)
  Overlap { links, paired }
}

// Returns the goals that any of the links reach.
pub fn Overlap.goals(self) -> Set<Goal> {
  claim every link: [u8] {
    every goal: Goal { not @paired.reaches(link, goal) or result.has(goal) }
  }

  Set.of(@paired.nodes.filter_map(node => node.goal))
}

// Returns the links that reach all of `goals`.
pub fn Overlap.narrowed(self, patterns: Matcher, goals: [Goal]) -> Matcher {
  proved require @is_with(patterns)
  claim every link: [u8] {
    result.accepts(link) == (@links.accepts(link) and patterns.reaches_all(link, goals))
  }

  first = goals.first() else return @links
  var links = reaching(@paired, [first])
  for goal in goals[1..] { links = reaching(pair_up(links, patterns), [goal]) }
  links
}

data Pair { links: NodeId, patterns: NodeId }

// Numbers pairs in the order that they're met.
type Numbering { pairs: List<Pair> = [], ids: Map<Pair, NodeId> = Map() }
  claim every pair, id in @ids { id < @pairs.size and @pairs[id] == pair }

fn Numbering.id_of(edit self, pair: Pair) -> NodeId {
  claim (old @pairs).is_prefix_of(@pairs) and result < @pairs.size and @pairs[result] == pair

  if @ids.get(pair) is some(id) { return id }
  @ids[pair] = @pairs.size
  @pairs.push(pair)
  @pairs.size - 1
}

// Returns a matcher with a node for each pair of nodes that one link leads to.
fn pair_up(links: Matcher, patterns: Matcher) -> Matcher {
  claim follows_both(result, links, patterns)

  var numbering = Numbering {}, common = CommonChars {}, nodes = List<Node>()
  starts = paired_starts(links.starts, patterns.starts, edit numbering)
  while numbering.pairs.get(nodes.size) is some(pair) {
    invariant every id, node in nodes { is_node_for(links, patterns, numbering.pairs, id, node) }

    in_links = links.nodes[pair.links]
    in_patterns = patterns.nodes[pair.patterns]
    nodes.push(paired_node(in_links, in_patterns, edit numbering, edit common))
  }

  paired = Matcher { nodes, starts }
  proof pairing_follows_both(paired, links, patterns, numbering.pairs)
  paired
}

fn paired_starts(
  in_links: [NodeId],
  in_patterns: [NodeId],
  edit numbering: Numbering,
) -> List<NodeId> {
  claim pairs_starts(numbering.pairs, result, in_links, in_patterns)

  var starts = List<NodeId>()
  for i, a in in_links {
    for j, b in in_patterns {
      invariant are_start_pairs(numbering.pairs, starts, in_links[..=i], in_patterns)
      invariant has_start_pairs(numbering.pairs, starts, in_links[..i], in_patterns)
      invariant has_start_pairs(numbering.pairs, starts, [a], in_patterns[..j])

      starts.push(numbering.id_of(Pair { links: a, patterns: b }))
    }
  }

  starts
}

fn paired_node(
  in_links: Node,
  in_patterns: Node,
  edit numbering: Numbering,
  edit common: CommonChars,
) -> Node {
  claim (old numbering.pairs).is_prefix_of(numbering.pairs)
  claim pairs_nodes(numbering.pairs, result, in_links, in_patterns)

  var edges = List<Edge>()
  for i, a in in_links.edges {
    invariant are_edge_pairs(numbering.pairs, edges, in_links.edges, in_patterns.edges)
    invariant has_edge_pairs(numbering.pairs, edges, in_links.edges[..i], in_patterns.edges)

    for j, b in in_patterns.edges {
      invariant has_edge_pairs(numbering.pairs, edges, in_links.edges[..i], in_patterns.edges)
      invariant has_edge_pairs(numbering.pairs, edges, [a], in_patterns.edges[..j])

      chars = common.between(a.chars, b.chars)
      if chars == no_chars { continue }
      edges.push(Edge { chars, to: numbering.id_of(Pair { links: a.to, patterns: b.to }) })
    }
  }

  Node { edges, goal: if in_links.goal is none { none } else { in_patterns.goal } }
}

const no_chars = ascii_set("")

// Finding what two sets have in common takes a step for each character, and few sets differ.
type CommonChars { known: Map<(AsciiSet, AsciiSet), AsciiSet> = Map() }
  claim every sets, common in @known {
    every byte: u8 { common.has(byte) == (sets.0.has(byte) and sets.1.has(byte)) }
  }

fn CommonChars.between(edit self, a: AsciiSet, b: AsciiSet) -> AsciiSet {
  claim every byte: u8 { result.has(byte) == (a.has(byte) and b.has(byte)) }

  @known.get_or_insert_by((a, b), () => ascii_set_where(c => a.has(c) and b.has(c)))
}

// Returns the links that reach any of `goals`. Dead ends are cut off, or else each further pairing
// would multiply them.
pub fn reaching(matcher: Matcher, goals: [Goal]) -> Matcher {
  claim every link: [u8] {
    every goal: Goal {
      result.reaches(link, goal) == (goals.has(goal) and matcher.reaches(link, goal))
    }
  }

  is_live = can_reach(matcher, goals)
  nodes = matcher.nodes.map(node => Node {
    edges: node.edges.filter(edge => is_live[edge.to]),
    goal: if has_any(node, goals) { node.goal } else { none },
  })

  starts = matcher.starts.filter(start => is_live[start])
  trimmed = Matcher { nodes, starts }
  prove every link: [u8] {
    every goal: Goal {
      trimmed.reaches(link, goal) == (goals.has(goal) and matcher.reaches(link, goal))
    }
  } by {
    trimming_keeps_live_paths(matcher, trimmed, is_live, link)
  }

  trimmed
}

fn has_any(node: Node, goals: [Goal]) -> Bool { node.goal is some(goal) and goals.has(goal) }

// Says for each node whether a path goes on from it to one of `goals`.
fn can_reach(matcher: Matcher, goals: [Goal]) -> List<Bool> {
  claim result.size == matcher.nodes.size and spreads_backwards(matcher, result)
  claim every id, node in matcher.nodes { not has_any(node, goals) or result[id] }

  var is_live = matcher.nodes.map(node => has_any(node, goals))
  loop {
    // Most edges lead to a later node, so going backwards takes few rounds.
    var has_grown = false
    for id, node in reverse matcher.nodes {
      if not is_live[id] and node.edges.any(edge => is_live[edge.to]) {
        is_live[id] = true
        has_grown = true
      }
    }

    if not has_grown { return is_live }
  }
}
