// Why shapes can share a matcher. The shared nodes form a tree, so just one link leads to each, and
// a branch that's grafted on there gains only the links that begin with that one.
part of compile

spec fn is_shared(matcher: Matcher, node: NodeId) -> Bool {
  node < matcher.nodes.size and matcher.nodes[node].is_shared
}

// What adding a shape relies on. It's true of a new matcher, and each shape keeps it so.
pub spec fn is_well_formed(matcher: Matcher) -> Bool {
  is_closed(matcher) and is_tree(matcher) and is_shared(matcher, root) and matcher.starts.has(root)
}

spec fn is_closed(matcher: Matcher) -> Bool {
  (every start in matcher.starts { start < matcher.nodes.size }) and every from: NodeId {
    every byte: u8 {
      every to: NodeId {
        not matcher.has_edge(from, byte, to) or to < matcher.nodes.size
      }
    }
  }
}

// There's only one way into each shared node.
spec fn is_tree(matcher: Matcher) -> Bool {
  (every start in matcher.starts { start == root or not is_shared(matcher, start) })
    and every from: NodeId {
      every byte: u8 {
        every to: NodeId {
          not (matcher.has_edge(from, byte, to) and is_shared(matcher, to))
            or (to != root and is_shared(matcher, from) and is_only_way_in(matcher, from, byte, to))
        }
      }
    }
}

spec fn is_only_way_in(matcher: Matcher, from: NodeId, byte: u8, to: NodeId) -> Bool {
  every other: NodeId {
    every other_byte: u8 {
      not matcher.has_edge(other, other_byte, to) or (other == from and other_byte == byte)
    }
  }
}

proof fn shared_node_has_one_link(matcher: Matcher, node: NodeId, a: [u8], b: [u8]) {
  require is_tree(matcher),
    is_shared(matcher, node),
    matcher.leads_to(a, node),
    matcher.leads_to(b, node)
  decreases a.size
  claim a == b

  if a.is_empty() or b.is_empty() { return }
  prove every from: NodeId {
    if matcher.leads_to(a[..a.size - 1], from) and matcher.has_edge(from, a[a.size - 1], node) {
      a == b
    }
  } by {
    shared_node_has_one_link(matcher, from, a[..a.size - 1], b[..b.size - 1])
  }
}

// A path that spells the link is at some node after `at` bytes, and goes on from there to `goal`.
spec fn passes(matcher: Matcher, link: [u8], at: Size, goal: Goal) -> Bool {
  at <= link.size and any node: NodeId {
    node < matcher.nodes.size
      and matcher.leads_to(link[..at], node)
      and ends(matcher.nodes, matcher.nodes[node], link[at..], goal)
  }
}

// A search follows paths from the start, while shapes are built from the end. Those agree.
proof fn path_splits_anywhere(matcher: Matcher, link: [u8], at: Size, goal: Goal) {
  require at <= link.size
  decreases link.size - at
  claim matcher.reaches(link, goal) == passes(matcher, link, at, goal)

  if at == link.size { return }

  path_splits_anywhere(matcher, link, at + 1, goal)
}

spec fn keeps_edges(before: Matcher, after: Matcher) -> Bool {
  (every start in before.starts { after.starts.has(start) }) and every from: NodeId {
    every byte: u8 {
      every to: NodeId {
        not before.has_edge(from, byte, to) or after.has_edge(from, byte, to)
      }
    }
  }
}

proof fn more_edges_keep_paths(before: Matcher, after: Matcher, link: [u8]) {
  require keeps_edges(before, after)
  decreases link.size
  claim every node: NodeId {
    if before.leads_to(link, node) { after.leads_to(link, node) }
  }

  if link.size > 0 { more_edges_keep_paths(before, after, link[..link.size - 1]) }
}

spec fn reaches_the_same(before: Matcher, after: Matcher) -> Bool {
  every link: [u8] {
    every goal: Goal { after.reaches(link, goal) == before.reaches(link, goal) }
  }
}

spec fn has_more_nodes(before: Matcher, after: Matcher) -> Bool {
  before.nodes.is_prefix_of(after.nodes) and before.starts == after.starts
}

proof fn new_nodes_are_on_no_path(before: Matcher, after: Matcher, link: [u8]) {
  require is_closed(before), has_more_nodes(before, after)
  decreases link.size
  claim every node: NodeId {
    after.leads_to(link, node) == before.leads_to(link, node)
      and (not before.leads_to(link, node) or node < before.nodes.size)
  }

  if link.size > 0 {
    new_nodes_are_on_no_path(before, after, link[..link.size - 1])
  }
}

proof fn new_nodes_change_nothing(before: Matcher, after: Matcher) {
  require is_closed(before), has_more_nodes(before, after)
  claim reaches_the_same(before, after)
  claim every link: [u8] {
    every node: NodeId { after.leads_to(link, node) == before.leads_to(link, node) }
  }

  prove every link: [u8] {
    every node: NodeId {
      after.leads_to(link, node) == before.leads_to(link, node)
        and (not before.leads_to(link, node) or node < before.nodes.size)
    }
  } by {
    new_nodes_are_on_no_path(before, after, link)
  }
}

proof fn private_nodes_keep_form(before: Matcher, after: Matcher) {
  require is_well_formed(before), has_more_nodes(before, after)
  require every id in before.nodes.size..after.nodes.size {
    is_private(after.nodes, after.nodes[id])
  }

  claim is_well_formed(after)
}

proof fn reading_to_goal_is_fitting(nodes: [Node], first: Node, shape: [Piece], goal: Goal) {
  require reads_shape(nodes, first, shape, Node { goal })
  claim every link: [u8] {
    every reached: Goal {
      ends(nodes, first, link, reached) == (reached == goal and fits(shape, link))
    }
  }
}

proof fn new_start_adds_links(before: Matcher, after: Matcher, start: NodeId) {
  require after.nodes == before.nodes,
    after.starts == before.starts + [start],
    start < before.nodes.size
  claim every link: [u8] {
    every goal: Goal {
      after.reaches(link, goal)
        == (before.reaches(link, goal) or ends(before.nodes, before.nodes[start], link, goal))
    }
  }

  prove every link: [u8] {
    every goal: Goal {
      after.reaches(link, goal)
        == (before.reaches(link, goal) or ends(before.nodes, before.nodes[start], link, goal))
    }
  } by {
    path_splits_anywhere(before, link, 0, goal)
    path_splits_anywhere(after, link, 0, goal)
  }
}

// The only change is that `fork` has gained the edges of `branch`.
spec fn is_graft(before: Matcher, after: Matcher, fork: NodeId, branch: Node) -> Bool {
  after.starts == before.starts
    and after.nodes.size == before.nodes.size
    and fork < before.nodes.size
    and branch.goal is none
    and (every id, node in before.nodes {
      after.nodes[id].goal == node.goal and after.nodes[id].is_shared == node.is_shared
    })
    and every from: NodeId {
      every byte: u8 {
        every to: NodeId {
          after.has_edge(from, byte, to)
            == (before.has_edge(from, byte, to) or (from == fork and goes_to(branch, byte, to)))
        }
      }
    }
}

proof fn private_graft_keeps_form(before: Matcher, after: Matcher, fork: NodeId, branch: Node) {
  require is_well_formed(before),
    is_graft(before, after, fork, branch),
    is_private(before.nodes, branch)
  claim is_well_formed(after)
}

// The link gets to `fork`, and `branch` reads the rest.
spec fn takes_branch(
  before: Matcher,
  after: Matcher,
  fork: NodeId,
  branch: Node,
  link: [u8],
  goal: Goal,
) -> Bool {
  any at in 0..=link.size {
    after.leads_to(link[..at], fork) and ends(before.nodes, branch, link[at..], goal)
  }
}

proof fn graft_keeps_endings(
  before: Matcher,
  after: Matcher,
  fork: NodeId,
  branch: Node,
  link: [u8],
  goal: Goal,
) {
  require is_graft(before, after, fork, branch)
  decreases link.size
  claim every id: NodeId {
    if id < before.nodes.size and ends(before.nodes, before.nodes[id], link, goal) {
      ends(after.nodes, after.nodes[id], link, goal)
    }
  }

  claim if ends(before.nodes, branch, link, goal) {
    ends(after.nodes, after.nodes[fork], link, goal)
  }

  if link.is_empty() { return }
  graft_keeps_endings(before, after, fork, branch, link[1..], goal)
}

// A path that's new has a last place where it takes the branch.
proof fn new_ending_takes_branch(
  before: Matcher,
  after: Matcher,
  fork: NodeId,
  branch: Node,
  link: [u8],
  at: Size,
  node: NodeId,
  goal: Goal,
) {
  require is_graft(before, after, fork, branch), at <= link.size, node < before.nodes.size
  require after.leads_to(link[..at], node), ends(after.nodes, after.nodes[node], link[at..], goal)
  decreases link.size - at
  claim ends(before.nodes, before.nodes[node], link[at..], goal)
    or takes_branch(before, after, fork, branch, link, goal)

  if at == link.size { return }
  prove every to: NodeId {
    if to < after.nodes.size
        and goes_to(after.nodes[node], link[at], to)
        and ends(after.nodes, after.nodes[to], link[at + 1..], goal) {
      ends(before.nodes, before.nodes[node], link[at..], goal)
        or takes_branch(before, after, fork, branch, link, goal)
    }
  } by {
    new_ending_takes_branch(before, after, fork, branch, link, at + 1, to, goal)
  }
}

proof fn graft_adds_links(before: Matcher, after: Matcher, fork: NodeId, branch: Node) {
  require is_graft(before, after, fork, branch)
  claim every link: [u8] {
    every goal: Goal {
      after.reaches(link, goal)
        == (before.reaches(link, goal) or takes_branch(before, after, fork, branch, link, goal))
    }
  }

  prove every link: [u8] {
    every goal: Goal {
      if before.reaches(link, goal) { after.reaches(link, goal) }
    }
  } by {
    more_edges_keep_paths(before, after, link)
  }

  prove every link: [u8] {
    every goal: Goal {
      every at in 0..=link.size {
        if after.leads_to(link[..at], fork) and ends(before.nodes, branch, link[at..], goal) {
          after.reaches(link, goal)
        }
      }
    }
  } by {
    graft_keeps_endings(before, after, fork, branch, link[at..], goal)
    path_splits_anywhere(after, link, at, goal)
  }

  prove every link: [u8] {
    every goal: Goal {
      if after.reaches(link, goal) {
        before.reaches(link, goal) or takes_branch(before, after, fork, branch, link, goal)
      }
    }
  } by {
    path_splits_anywhere(after, link, 0, goal)
    prove every node: NodeId {
      if node < after.nodes.size
          and after.leads_to(link[..0], node)
          and ends(after.nodes, after.nodes[node], link[0..], goal) {
        passes(before, link, 0, goal) or takes_branch(before, after, fork, branch, link, goal)
      }
    } by {
      new_ending_takes_branch(before, after, fork, branch, link, 0, node, goal)
    }
  }
}

proof fn graft_follows_prefix(
  before: Matcher,
  after: Matcher,
  fork: NodeId,
  branch: Node,
  prefix: [u8],
) {
  require is_graft(before, after, fork, branch),
    is_tree(after),
    is_shared(before, fork),
    before.leads_to(prefix, fork)
  claim every link: [u8] {
    every goal: Goal {
      after.reaches(link, goal)
        == (before.reaches(link, goal)
          or (prefix.is_prefix_of(link) and ends(before.nodes, branch, link[prefix.size..], goal)))
    }
  }

  graft_adds_links(before, after, fork, branch)
  more_edges_keep_paths(before, after, prefix)
  prove every link: [u8] {
    every at in 0..=link.size {
      if after.leads_to(link[..at], fork) { link[..at] == prefix }
    }
  } by {
    shared_node_has_one_link(after, fork, link[..at], prefix)
  }
}
