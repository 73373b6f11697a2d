// Adds the nodes that count a run's characters.
part of compile

// A link can be at several counts of a run at once, as a-b-c is in {x}-{y} if both blanks can hold
// a dash. Such a run is *padded*: its first character skips as many counts as the value is short of
// the longest, and then it can end only at the top count. So a node says how many characters are
// left, wherever the value began. Links that can end in the same places then have one position, and
// two matchers that read one value are at the same count. This only affects speed.
fn needs_padding(run: Run, before: [Piece]) -> Bool {
  if top_count(run) <= 1 { return false }
  for piece in reverse before {
    :literal(text) = piece else return true
    if not text.bytes.all(byte => run.chars.has(byte)) { return false }
  }

  false
}

fn top_count(run: Run) -> Size { run.max else run.min }

fn add_run(edit matcher: Matcher, run: Run, is_padded: Bool, next: Node) -> Node {
  claim only_adds(old matcher.nodes, matcher.nodes, result, next)
  claim every nodes: [Node] {
    if matcher.nodes.is_prefix_of(nodes) { reads_run(nodes, result, run, next) }
  }

  zero = add_counts(edit matcher, run, is_padded, next)
  prove every nodes: [Node] {
    if matcher.nodes.is_prefix_of(nodes) and run.except.is_empty() {
      reads_run(nodes, nodes[zero], run, next)
    }
  } by {
    counts_read_plain_run(nodes, run, is_padded, zero, next)
  }

  if run.except.is_empty() { return matcher.nodes[zero] }
  add_exceptions(edit matcher, run, zero, is_padded, next)
}

// Adds a node for each count of characters read, in order, and returns the one for zero. A run with
// no `max` loops at its last one, or if it's padded, at its first.
fn add_counts(edit matcher: Matcher, run: Run, is_padded: Bool, next: Node) -> NodeId {
  claim result == old matcher.nodes.size and matcher.nodes.size == result + top_count(run) + 1
  claim only_adds(old matcher.nodes, matcher.nodes, matcher.nodes[result], next)
  claim every nodes: [Node] {
    if matcher.nodes.is_prefix_of(nodes) { reads_counts(nodes, run, is_padded, result, next) }
  }

  zero = matcher.nodes.size
  for count in 0..(run.max else run.min) + 1 {
    invariant matcher.nodes.size == zero + count and (old matcher.nodes).is_prefix_of(matcher.nodes)
    invariant every done in 0..count {
      is_count_node(matcher.nodes[zero + done], run, is_padded, zero, done, next)
    }

    invariant every done in 0..count {
      only_leads_to(matcher.nodes[zero + done], next, zero, zero + top_count(run) + 1)
    }

    matcher.nodes.push(count_node(run, is_padded, zero, count, next))
  }

  prove every nodes: [Node] {
    if matcher.nodes.is_prefix_of(nodes) { reads_counts(nodes, run, is_padded, zero, next) }
  } by {
    count_nodes_read_counts(nodes, run, is_padded, zero, next)
  }

  zero
}

fn count_node(run: Run, is_padded: Bool, zero: NodeId, count: Size, next: Node) -> Node {
  proved require count <= top_count(run)
  claim is_count_node(result, run, is_padded, zero, count, next)
  claim only_leads_to(result, next, zero, zero + top_count(run) + 1)

  if not is_padded or count == 0 {
    run_node(count_edges(run, is_padded, zero, count, run.chars), count >= run.min, next)
  } else if count < top_count(run) {
    run_node([Edge { chars: run.chars, to: zero + count + 1 }], false, next)
  } else {
    run_node([], true, next)
  }
}

// Returns where one more of `chars` leads, once a run has `count` characters and has skipped none.
fn count_edges(
  run: Run,
  is_padded: Bool,
  zero: NodeId,
  count: Size,
  chars: AsciiSet,
) -> List<Edge> {
  claim every edge in result {
    edge.chars == chars and is_next_count(run, is_padded, count, edge.to - zero)
  }

  claim every to: NodeId {
    not is_next_count(run, is_padded, count, to - zero) or any edge in result { edge.to == to }
  }

  top = top_count(run)
  lowest = if run.max is not none { count + 1 } else if is_padded { 0 } else { min(count + 1, top) }
  highest = min(count + 1 + if is_padded { top - run.min } else { 0 }, top)
  edges = List.filled_by(max(highest + 1 - lowest, 0), i => Edge { chars, to: zero + lowest + i })
  prove every to: NodeId {
    if is_next_count(run, is_padded, count, to - zero) {
      lowest <= to - zero <= highest and edges[to - zero - lowest].to == to
    }
  }

  edges
}

// A node that goes on with the run by `edges`. If the run can end there, it goes on as `next` too.
fn run_node(take edges: List<Edge>, can_end: Bool, next: Node) -> Node {
  claim ends_run_if(result, can_end, next)
  claim every byte: u8 {
    every to: NodeId {
      goes_to(result, byte, to)
        == ((can_end and goes_to(next, byte, to))
          or any edge in old edges { edge.chars.has(byte) and edge.to == to })
    }
  }

  if can_end { Node { edges: next.edges + edges, goal: next.goal } } else { Node { edges } }
}
