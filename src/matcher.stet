// A matcher reads a link one byte at a time, and follows many shapes at once. It's a
// nondeterministic finite automaton, and src/compile.stet builds it.

pub type NodeId = Size

// Stands for one of the shapes in a matcher.
pub type Goal = Size

pub data Edge { chars: AsciiSet, to: NodeId }

pub data Node {
  edges: List<Edge> = [],
  goal: Goal? = none,       // a link that ends here fits that goal's shape
  is_shared: Bool = false,  // several shapes may pass through it
}

pub const root: NodeId = 0

pub data Matcher { nodes: List<Node> = [Node { is_shared: true }], starts: List<NodeId> = [root] }

// All the nodes that some link leads to.
pub type Position = List<NodeId>

// What a matcher means, in terms of the paths through it.

pub spec fn Matcher.has_edge(self, from: NodeId, byte: u8, to: NodeId) -> Bool {
  from < @nodes.size and any edge in @nodes[from].edges { edge.chars.has(byte) and edge.to == to }
}

// Some path from a start to `node` spells `link`.
pub spec fn Matcher.leads_to(self, link: [u8], node: NodeId) -> Bool {
  last = link.last() else return @starts.has(node)
  any from: NodeId {
    @leads_to(link[..link.size - 1], from) and @has_edge(from, last, node)
  }
}

pub spec fn Matcher.has_goal(self, node: NodeId, goal: Goal) -> Bool {
  node < @nodes.size and @nodes[node].goal == goal
}

// `link` fits the shape that `goal` stands for.
pub spec fn Matcher.reaches(self, link: [u8], goal: Goal) -> Bool {
  any node: NodeId { @leads_to(link, node) and @has_goal(node, goal) }
}

pub spec fn Matcher.reaches_all(self, link: [u8], goals: [Goal]) -> Bool {
  every goal in goals { @reaches(link, goal) }
}

pub spec fn Matcher.accepts(self, link: [u8]) -> Bool {
  any goal: Goal { @reaches(link, goal) }
}

pub spec fn Matcher.is_position_of(self, position: [NodeId], link: [u8]) -> Bool {
  every node: NodeId { position.has(node) == @leads_to(link, node) }
}

pub spec fn Matcher.are_goals_of(self, goals: [Goal], link: [u8]) -> Bool {
  every goal: Goal { goals.has(goal) == @reaches(link, goal) }
}

pub spec fn Matcher.is_step(self, before: [NodeId], byte: u8, after: [NodeId]) -> Bool {
  every to: NodeId {
    after.has(to) == any from in before { @has_edge(from, byte, to) }
  }
}

pub spec fn Matcher.treats_alike(self, position: [NodeId], a: u8, b: u8) -> Bool {
  every from in position {
    every to: NodeId { @has_edge(from, a, to) == @has_edge(from, b, to) }
  }
}

pub proof fn step_extends_link(
  matcher: Matcher,
  link: [u8],
  before: [NodeId],
  byte: u8,
  after: [NodeId],
) {
  require matcher.is_position_of(before, link), matcher.is_step(before, byte, after)
  claim matcher.is_position_of(after, link + [byte])
}

// The result is sorted and has no repeats, so that there are only finitely many positions.
pub fn Matcher.step(self, position: [NodeId], byte: u8) -> Position {
  claim @is_step(position, byte, result)

  var next = List<NodeId>()
  for done, node in position {
    invariant @is_step(position[..done], byte, next)

    spec earlier = next
    for at, edge in @nodes[node].edges {
      invariant every to: NodeId {
        next.has(to)
          == (earlier.has(to)
            or any e in @nodes[node].edges[..at] { e.chars.has(byte) and e.to == to })
      }

      if edge.chars.has(byte) { next.push(edge.to) }
    }
  }

  next.sort()
  next.dedup()
  next
}

// Returns the goals of the shapes that a link fits, if it ends at `position`.
pub fn Matcher.goals_at(self, position: [NodeId]) -> List<Goal> {
  claim every goal: Goal {
    result.has(goal) == any node in position { @has_goal(node, goal) }
  }

  var goals = position.filter_map(node => @nodes[node].goal)
  goals.sort()
  goals.dedup()  // A link may fit one shape in several ways.
  goals
}
