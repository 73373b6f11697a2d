// Narrows a set of links to those that reach some of an app's goals. A set of links is a matcher
// that accepts just those.
import ./matcher { Edge, Goal, Matcher, Node, NodeId }

// `paired` follows `links` and the patterns together. It's kept because it's costly to build, and
// each pattern that can capture the links needs it.
pub type Overlap { links: Matcher, paired: Matcher }

pub fn Overlap.new(take links: Matcher, patterns: Matcher) -> Overlap {
  paired = pair_up(links, patterns)
  Overlap { links, paired }
}

// Returns the goals that any of the links reach.
pub fn Overlap.goals(self) -> Set<Goal> { Set.of(@paired.nodes.filter_map(node => node.goal)) }

// Returns the links that reach all of `goals`.
pub fn Overlap.narrowed(self, patterns: Matcher, goals: [Goal]) -> Matcher {
  first = goals.first() else return @links
  var links = reaching(@paired, first)
  for goal in goals[1..] { links = reaching(pair_up(links, patterns), goal) }
  links
}

data Pair { links: NodeId, patterns: NodeId }

// Numbers pairs in the order that they're met.
type Numbering { pairs: List<Pair> = [], ids: Map<Pair, NodeId> = Map() }

fn Numbering.id_of(edit self, pair: Pair) -> NodeId {
  if @ids.get(pair) is some(id) { return id }
  @ids[pair] = @pairs.size
  @pairs.push(pair)
  @pairs.size - 1
}

// Returns a matcher with a node for each pair of nodes that one link leads to.
fn pair_up(links: Matcher, patterns: Matcher) -> Matcher {
  var numbering = Numbering {}, starts = List<NodeId>(), nodes = List<Node>()
  for a in links.starts {
    for b in patterns.starts { starts.push(numbering.id_of(Pair { links: a, patterns: b })) }
  }

  while numbering.pairs.get(nodes.size) is some(pair) {
    nodes.push(paired_node(links.nodes[pair.links], patterns.nodes[pair.patterns], edit numbering))
  }

  Matcher { nodes, starts, shape_count: patterns.shape_count }
}

fn paired_node(in_links: Node, in_patterns: Node, edit numbering: Numbering) -> Node {
  var edges = List<Edge>()
  for a in in_links.edges {
    for b in in_patterns.edges {
      chars = common_chars(a.chars, b.chars) else continue
      edges.push(Edge { chars, to: numbering.id_of(Pair { links: a.to, patterns: b.to }) })
    }
  }

  Node { edges, goal: if in_links.goal is none { none } else { in_patterns.goal } }
}

const no_chars = ascii_set("")

fn common_chars(a: AsciiSet, b: AsciiSet) -> AsciiSet? {
  common = ascii_set_where(c => a.has(c) and b.has(c))
  if common == no_chars { none } else { common }
}

// Returns the links that reach `goal`. Dead ends are cut off, or else each further pairing would
// multiply them.
fn reaching(matcher: Matcher, goal: Goal) -> Matcher {
  is_live = can_reach(matcher, goal)
  nodes = matcher.nodes.map(node => Node {
    edges: node.edges.filter(edge => is_live[edge.to]),
    goal: if node.goal == goal { goal } else { none },
  })

  Matcher { nodes, starts: matcher.starts.filter(start => is_live[start]), shape_count: goal + 1 }
}

// Says for each node whether a path goes on from it to `goal`.
fn can_reach(matcher: Matcher, goal: Goal) -> List<Bool> {
  var is_live = matcher.nodes.map(node => node.goal == goal)
  loop {
    // Most edges lead to a later node, so going backwards takes few rounds.
    var has_grown = false
    for id, node in reverse matcher.nodes {
      if not is_live[id] and node.edges.any(edge => is_live[edge.to]) {
        is_live[id] = true
        has_grown = true
      }
    }

    if not has_grown { return is_live }
  }
}
