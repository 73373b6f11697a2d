// Why a run's nodes read just the lengths that it allows, even if it's padded.
part of compile

// One more character after `count` of them leads to the node for `other`.
spec fn is_next_count(run: Run, is_padded: Bool, count: Int, other: Int) -> Bool {
  0 <= other <= top_count(run)
    and if is_padded {
      allows_size(run, count + 1 + top_count(run) - other)
    } else {
      other == min(count + 1, top_count(run)) and not is_too_long(run, count + 1)
    }
}

// From `at`, the link has just `left` more characters of the run, and then `next` reads the rest.
spec fn finishes_in(
  nodes: [Node],
  run: Run,
  left: Int,
  next: Node,
  link: [u8],
  at: Size,
  goal: Goal,
) -> Bool {
  0 <= left <= link.size - at
    and (every i in at..at + left { run.chars.has(link[i]) })
    and ends(nodes, next, link[at + left..], goal)
}

// With `count` characters read before `at`, the run can go on to a length that it allows, and then
// `next` reads the rest of the link.
spec fn can_finish(
  nodes: [Node],
  run: Run,
  count: Int,
  next: Node,
  link: [u8],
  at: Size,
  goal: Goal,
) -> Bool {
  any cut in at..=link.size {
    allows_size(run, count + cut - at)
      and (every i in at..cut { run.chars.has(link[i]) })
      and ends(nodes, next, link[cut..], goal)
  }
}

spec fn reads_counts(nodes: [Node], run: Run, is_padded: Bool, zero: NodeId, next: Node) -> Bool {
  zero + top_count(run) < nodes.size and every link: [u8] {
    every goal: Goal {
      every at in 0..=link.size {
        counts_agree(nodes, run, is_padded, zero, next, link, at, goal)
      }
    }
  }
}

spec fn counts_agree(
  nodes: [Node],
  run: Run,
  is_padded: Bool,
  zero: NodeId,
  next: Node,
  link: [u8],
  at: Size,
  goal: Goal,
) -> Bool {
  at <= link.size and zero + top_count(run) < nodes.size and every count in 0..=top_count(run) {
    ends(nodes, nodes[zero + count], link[at..], goal)
      == if is_padded and count > 0 {
        finishes_in(nodes, run, top_count(run) - count, next, link, at, goal)
      } else {
        can_finish(nodes, run, count, next, link, at, goal)
      }
  }
}

// The node has `next`'s goal and edges if the run can end there, and otherwise has no goal.
spec fn ends_run_if(node: Node, can_end: Bool, next: Node) -> Bool {
  if not can_end { return node.goal is none }
  node.goal == next.goal and every byte: u8 {
    every to: NodeId { not goes_to(next, byte, to) or goes_to(node, byte, to) }
  }
}

// Apart from those edges, `byte` leads to just the next counts.
spec fn counts_byte(
  node: Node,
  run: Run,
  is_padded: Bool,
  zero: NodeId,
  count: Size,
  byte: u8,
  can_end: Bool,
  next: Node,
) -> Bool {
  every to: NodeId {
    goes_to(node, byte, to)
      == ((can_end and goes_to(next, byte, to))
        or (run.chars.has(byte) and is_next_count(run, is_padded, count, to - zero)))
  }
}

spec fn is_count_node(
  node: Node,
  run: Run,
  is_padded: Bool,
  zero: NodeId,
  count: Size,
  next: Node,
) -> Bool {
  if is_padded and count > 0 {
    is_top = count == top_count(run)
    return ends_run_if(node, is_top, next) and every byte: u8 {
      every to: NodeId {
        goes_to(node, byte, to)
          == if is_top {
            goes_to(next, byte, to)
          } else {
            run.chars.has(byte) and to == zero + count + 1
          }
      }
    }
  }

  ends_run_if(node, count >= run.min, next) and every byte: u8 {
    counts_byte(node, run, is_padded, zero, count, byte, count >= run.min, next)
  }
}

// The node isn't shared, and apart from `next`'s edges it leads only to the nodes in `from..to`.
spec fn only_leads_to(node: Node, next: Node, from: Int, to: Int) -> Bool {
  not node.is_shared and every edge in node.edges { next.edges.has(edge) or from <= edge.to < to }
}

proof fn counted_byte_goes_on(
  nodes: [Node],
  node: Node,
  run: Run,
  is_padded: Bool,
  zero: NodeId,
  count: Size,
  can_end: Bool,
  next: Node,
  link: [u8],
  at: Size,
  goal: Goal,
) {
  require at < link.size, counts_agree(nodes, run, is_padded, zero, next, link, at + 1, goal)
  require ends_run_if(node, can_end, next),
    counts_byte(node, run, is_padded, zero, count, link[at], can_end, next)
  claim ends(nodes, node, link[at..], goal)
    == ((can_end and ends(nodes, next, link[at..], goal))
      or (run.chars.has(link[at]) and can_finish(nodes, run, count + 1, next, link, at + 1, goal)))

  // Between them, the next counts finish at just the lengths that the run allows.
  prove every to: NodeId {
    if is_next_count(run, is_padded, count, to - zero)
        and ends(nodes, nodes[to], link[at + 1..], goal) {
      can_finish(nodes, run, count + 1, next, link, at + 1, goal)
    }
  }

  prove every left in 0..link.size - at {
    if allows_size(run, count + 1 + left)
        and finishes_in(nodes, run, left, next, link, at + 1, goal) {
      other = if is_padded { max(top_count(run) - left, 0) } else { min(count + 1, top_count(run)) }
      is_next_count(run, is_padded, count, other)
        and ends(nodes, nodes[zero + other], link[at + 1..], goal)
    }
  }
}

spec fn are_count_nodes(
  nodes: [Node],
  run: Run,
  is_padded: Bool,
  zero: NodeId,
  next: Node,
) -> Bool {
  zero + top_count(run) < nodes.size and every count in 0..=top_count(run) {
    is_count_node(nodes[zero + count], run, is_padded, zero, count, next)
  }
}

proof fn count_nodes_agree(
  nodes: [Node],
  run: Run,
  is_padded: Bool,
  zero: NodeId,
  next: Node,
  link: [u8],
  at: Size,
  goal: Goal,
) {
  require are_count_nodes(nodes, run, is_padded, zero, next), at <= link.size
  decreases link.size - at
  claim counts_agree(nodes, run, is_padded, zero, next, link, at, goal)

  if at == link.size { return }
  count_nodes_agree(nodes, run, is_padded, zero, next, link, at + 1, goal)
  prove every count in 0..=top_count(run) {
    if not is_padded or count == 0 {
      ends(nodes, nodes[zero + count], link[at..], goal)
        == can_finish(nodes, run, count, next, link, at, goal)
    }
  } by {
    counted_byte_goes_on(
      nodes,
      nodes[zero + count],
      run,
      is_padded,
      zero,
      count,
      count >= run.min,
      next,
      link,
      at,
      goal,
    )
  }
}

proof fn count_nodes_read_counts(
  nodes: [Node],
  run: Run,
  is_padded: Bool,
  zero: NodeId,
  next: Node,
) {
  require are_count_nodes(nodes, run, is_padded, zero, next)
  claim reads_counts(nodes, run, is_padded, zero, next)

  prove every link: [u8] {
    every goal: Goal {
      every at in 0..=link.size {
        counts_agree(nodes, run, is_padded, zero, next, link, at, goal)
      }
    }
  } by {
    count_nodes_agree(nodes, run, is_padded, zero, next, link, at, goal)
  }
}

spec fn reads_run(nodes: [Node], first: Node, run: Run, next: Node) -> Bool {
  every link: [u8] {
    every goal: Goal {
      ends(nodes, first, link, goal) == ends_after_run(nodes, run, next, link, 0, goal)
    }
  }
}

// The link begins with a value of the run that has at least `least` bytes, and `next` reads the
// rest.
spec fn ends_after_run(
  nodes: [Node],
  run: Run,
  next: Node,
  link: [u8],
  least: Size,
  goal: Goal,
) -> Bool {
  any cut in least..=link.size {
    fits_run(run, link[..cut]) and ends(nodes, next, link[cut..], goal)
  }
}

proof fn counts_read_plain_run(nodes: [Node], run: Run, is_padded: Bool, zero: NodeId, next: Node) {
  require reads_counts(nodes, run, is_padded, zero, next), run.except.is_empty()
  claim reads_run(nodes, nodes[zero], run, next)

  prove every link: [u8] {
    every goal: Goal {
      ends(nodes, nodes[zero], link, goal) == ends_after_run(nodes, run, next, link, 0, goal)
    }
  } by {
    prove counts_agree(nodes, run, is_padded, zero, next, link, 0, goal)
  }
}
