// A matcher reads a link one byte at a time, and follows many shapes at once. It's a
// nondeterministic finite automaton, and src/compile.stet builds it.

pub type NodeId = Size

// Stands for one of the shapes in a matcher.
pub type Goal = Size

pub data Edge { chars: AsciiSet, to: NodeId }

pub data Node {
  edges: List<Edge> = [],
  goal: Goal? = none,       // a link that ends here fits that goal's shape
  is_shared: Bool = false,  // several shapes may pass through it
}

pub const root: NodeId = 0

pub data Matcher {
  nodes: List<Node> = [Node { is_shared: true }],
  starts: List<NodeId> = [root],
  shape_count: Size = 0,
}

// All the nodes that some link leads to.
pub type Position = List<NodeId>

// The result is sorted and has no repeats, so that there are only finitely many positions.
pub fn Matcher.step(self, position: [NodeId], byte: u8) -> Position {
  var next = List<NodeId>()
  for node in position {
    for edge in @nodes[node].edges {
      if edge.chars.has(byte) { next.push(edge.to) }
    }
  }

  next.sort()
  next.dedup()
  next
}

// Returns the goals of the shapes that a link fits, if it ends at `position`.
pub fn Matcher.goals_at(self, position: [NodeId]) -> List<Goal> {
  var goals = position.filter_map(node => @nodes[node].goal)
  goals.sort()
  goals.dedup()  // A link may fit one shape in several ways.
  goals
}
