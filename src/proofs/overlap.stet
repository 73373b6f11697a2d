// Why pairing two matchers, and cutting off dead ends, neither gains nor loses a link.
part of overlap

spec fn follows_both(paired: Matcher, links: Matcher, patterns: Matcher) -> Bool {
  every link: [u8] {
    every goal: Goal {
      paired.reaches(link, goal) == (links.accepts(link) and patterns.reaches(link, goal))
    }
  }
}

// `pairs` says which two nodes each node of the paired matcher stands for.
spec fn stands_for(pairs: [Pair], id: NodeId, a: NodeId, b: NodeId) -> Bool {
  id < pairs.size and pairs[id].links == a and pairs[id].patterns == b
}

spec fn are_start_pairs(pairs: [Pair], starts: [NodeId], left: [NodeId], right: [NodeId]) -> Bool {
  every id in starts {
    id < pairs.size and left.has(pairs[id].links) and right.has(pairs[id].patterns)
  }
}

spec fn has_start_pairs(pairs: [Pair], starts: [NodeId], left: [NodeId], right: [NodeId]) -> Bool {
  every a in left {
    every b in right {
      any id in starts { stands_for(pairs, id, a, b) }
    }
  }
}

spec fn pairs_starts(pairs: [Pair], starts: [NodeId], left: [NodeId], right: [NodeId]) -> Bool {
  are_start_pairs(pairs, starts, left, right) and has_start_pairs(pairs, starts, left, right)
}

spec fn goes_to(edges: [Edge], byte: u8, to: NodeId) -> Bool {
  any edge in edges { edge.chars.has(byte) and edge.to == to }
}

spec fn are_edge_pairs(pairs: [Pair], edges: [Edge], left: [Edge], right: [Edge]) -> Bool {
  every edge in edges {
    edge.to < pairs.size and every byte: u8 {
      not edge.chars.has(byte)
        or (goes_to(left, byte, pairs[edge.to].links)
          and goes_to(right, byte, pairs[edge.to].patterns))
    }
  }
}

spec fn has_edge_pair(pairs: [Pair], edges: [Edge], a: Edge, b: Edge) -> Bool {
  every byte: u8 {
    not (a.chars.has(byte) and b.chars.has(byte)) or any edge in edges {
      edge.chars.has(byte) and stands_for(pairs, edge.to, a.to, b.to)
    }
  }
}

spec fn has_edge_pairs(pairs: [Pair], edges: [Edge], left: [Edge], right: [Edge]) -> Bool {
  every a in left {
    every b in right { has_edge_pair(pairs, edges, a, b) }
  }
}

spec fn pairs_nodes(pairs: [Pair], node: Node, left: Node, right: Node) -> Bool {
  are_edge_pairs(pairs, node.edges, left.edges, right.edges)
    and has_edge_pairs(pairs, node.edges, left.edges, right.edges)
    and if left.goal is none { node.goal is none } else { node.goal == right.goal }
}

spec fn is_node_for(
  links: Matcher,
  patterns: Matcher,
  pairs: [Pair],
  id: NodeId,
  node: Node,
) -> Bool {
  id < pairs.size
    and pairs[id].links < links.nodes.size
    and pairs[id].patterns < patterns.nodes.size
    and pairs_nodes(pairs, node, links.nodes[pairs[id].links], patterns.nodes[pairs[id].patterns])
}

spec fn is_pairing(paired: Matcher, links: Matcher, patterns: Matcher, pairs: [Pair]) -> Bool {
  paired.nodes.size == pairs.size
    and pairs_starts(pairs, paired.starts, links.starts, patterns.starts)
    and every id, node in paired.nodes { is_node_for(links, patterns, pairs, id, node) }
}

proof fn paired_path_is_in_both(
  paired: Matcher,
  links: Matcher,
  patterns: Matcher,
  pairs: [Pair],
  link: [u8],
) {
  require is_pairing(paired, links, patterns, pairs)
  decreases link.size
  claim every id: NodeId {
    if paired.leads_to(link, id) {
      id < pairs.size
        and links.leads_to(link, pairs[id].links)
        and patterns.leads_to(link, pairs[id].patterns)
    }
  }

  if link.size > 0 {
    paired_path_is_in_both(paired, links, patterns, pairs, link[..link.size - 1])
  }
}

proof fn path_in_both_is_paired(
  paired: Matcher,
  links: Matcher,
  patterns: Matcher,
  pairs: [Pair],
  link: [u8],
) {
  require is_pairing(paired, links, patterns, pairs)
  decreases link.size
  claim every a: NodeId {
    every b: NodeId {
      if links.leads_to(link, a) and patterns.leads_to(link, b) {
        any id: NodeId { paired.leads_to(link, id) and stands_for(pairs, id, a, b) }
      }
    }
  }

  byte = link.last() else return
  before = link[..link.size - 1]
  path_in_both_is_paired(paired, links, patterns, pairs, before)
  prove every from: NodeId {
    every a: NodeId {
      every b: NodeId {
        if from < pairs.size
            and paired.leads_to(before, from)
            and links.has_edge(pairs[from].links, byte, a)
            and patterns.has_edge(pairs[from].patterns, byte, b) {
          any id: NodeId { paired.leads_to(link, id) and stands_for(pairs, id, a, b) }
        }
      }
    }
  } by {
    prove any id: NodeId {
      paired.has_edge(from, byte, id) and stands_for(pairs, id, a, b)
    }
  }
}

proof fn pairing_follows_both(paired: Matcher, links: Matcher, patterns: Matcher, pairs: [Pair]) {
  require is_pairing(paired, links, patterns, pairs)
  claim follows_both(paired, links, patterns)

  prove every link: [u8] {
    every goal: Goal {
      paired.reaches(link, goal) == (links.accepts(link) and patterns.reaches(link, goal))
    }
  } by {
    paired_path_is_in_both(paired, links, patterns, pairs, link)
    path_in_both_is_paired(paired, links, patterns, pairs, link)
    prove every a: NodeId {
      if links.leads_to(link, a) and a < links.nodes.size and links.nodes[a].goal is some(own) {
        links.reaches(link, own) and links.accepts(link)
      }
    }
  }
}

spec fn is_marked(marks: [Bool], node: NodeId) -> Bool { node < marks.size and marks[node] }

// Whatever leads to a live node is live.
spec fn spreads_backwards(matcher: Matcher, is_live: [Bool]) -> Bool {
  every id, node in matcher.nodes {
    is_marked(is_live, id) or every edge in node.edges { not is_marked(is_live, edge.to) }
  }
}

proof fn trimming_keeps_live_paths(
  matcher: Matcher,
  trimmed: Matcher,
  is_live: [Bool],
  link: [u8],
) {
  require spreads_backwards(matcher, is_live)
  require every id: NodeId {
    trimmed.starts.has(id) == (matcher.starts.has(id) and is_marked(is_live, id))
  }

  require every from: NodeId {
    every byte: u8 {
      every to: NodeId {
        trimmed.has_edge(from, byte, to)
          == (matcher.has_edge(from, byte, to) and is_marked(is_live, to))
      }
    }
  }

  decreases link.size
  claim every id: NodeId {
    trimmed.leads_to(link, id) == (matcher.leads_to(link, id) and is_marked(is_live, id))
  }

  if link.size > 0 {
    trimming_keeps_live_paths(matcher, trimmed, is_live, link[..link.size - 1])
  }
}
