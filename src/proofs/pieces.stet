// Why the nodes that are built for a piece read just that piece.
//
// A node's meaning depends on the nodes that it leads to. So each function of compile.stet claims
// what its result means in every list of nodes that begins with those built so far.
part of compile

spec fn goes_to(node: Node, byte: u8, to: NodeId) -> Bool {
  any edge in node.edges { edge.chars.has(byte) and edge.to == to }
}

// Some path from `node` spells `link`, and ends at `goal`.
spec fn ends(nodes: [Node], node: Node, link: [u8], goal: Goal) -> Bool {
  decreases link.size

  if link.is_empty() { return node.goal == goal }
  any to: NodeId {
    to < nodes.size and goes_to(node, link[0], to) and ends(nodes, nodes[to], link[1..], goal)
  }
}

// The node belongs to one shape, and so does each node that it leads to.
spec fn is_private(nodes: [Node], node: Node) -> Bool {
  not node.is_shared
    and every edge in node.edges { edge.to < nodes.size and not nodes[edge.to].is_shared }
}

// Going from `next` back to `first` only added nodes to one shape, and brought in no other goal.
spec fn only_adds(before: [Node], after: [Node], first: Node, next: Node) -> Bool {
  before.is_prefix_of(after)
    and (first.goal is none or first.goal == next.goal)
    and (not is_private(before, next)
      or (is_private(after, first)
        and every id in before.size..after.size { is_private(after, after[id]) }))
}

// `node` reads whatever `a` or `b` does.
spec fn reads_either(nodes: [Node], node: Node, a: Node, b: Node) -> Bool {
  every link: [u8] {
    every goal: Goal {
      ends(nodes, node, link, goal) == (ends(nodes, a, link, goal) or ends(nodes, b, link, goal))
    }
  }
}

// `first` reads one of `chars`, and then whatever `next` does.
spec fn reads_char(nodes: [Node], first: Node, chars: AsciiSet, next: Node) -> Bool {
  every link: [u8] {
    every goal: Goal {
      ends(nodes, first, link, goal)
        == (link.size > 0 and chars.has(link[0]) and ends(nodes, next, link[1..], goal))
    }
  }
}

spec fn reads_text(nodes: [Node], first: Node, text: [u8], next: Node) -> Bool {
  every link: [u8] {
    every goal: Goal {
      ends(nodes, first, link, goal)
        == (text.is_prefix_of(link) and ends(nodes, next, link[text.size..], goal))
    }
  }
}

spec fn reads_choice(nodes: [Node], first: Node, words: [Text], next: Node) -> Bool {
  every link: [u8] {
    every goal: Goal {
      ends(nodes, first, link, goal) == any word in words {
        word.bytes.is_prefix_of(link) and ends(nodes, next, link[word.size..], goal)
      }
    }
  }
}
