// Adds the nodes that count a run's characters.
part of compile

// A run has a row of nodes, with a *slot* for each number from 0 to its top. The row begins at the
// node `zero`. In this file, a *count* is always how many characters have been read.
type Counter { run: Run, layout: Layout, zero: NodeId }

// What a slot stands for. In both layouts, slot 0 has the whole run ahead of it.
type Layout =
  // Slot n has read n characters. A run with no `max` stays at the top once it has enough.
  | plain
  // Any other slot n has just `top - n` characters left, so the run only ends at the top. A value's
  // first character skips as many slots as the value is short. A run with no `max` stays at slot 0
  // until its end is near.
  | padded

fn top_slot(run: Run) -> Size { run.max else run.min }

// A link can be at several counts of a run at once, as a-b-c is in {x}-{y} if both blanks can hold
// a dash. Such a run is padded, so that a node says how many characters are left, wherever the
// value began. Links that can end in the same places then have one position, and two matchers that
// read one value are at the same slot. This only affects speed.
fn layout_for(run: Run, before: [Piece]) -> Layout {
  if top_slot(run) <= 1 { return :plain }
  for piece in reverse before {
    :literal(text) = piece else return :padded
    if not text.bytes.all(byte => run.chars.has(byte)) { return :plain }
  }

  :plain
}

// `before` has the pieces that come before the run in its shape.
fn add_run(edit matcher: Matcher, run: Run, before: [Piece], next: Node) -> Node {
  claim only_adds(old matcher.nodes, matcher.nodes, result, next)
  claim every nodes: [Node] {
    if matcher.nodes.is_prefix_of(nodes) { reads_run(nodes, result, run, next) }
  }

  counter = Counter { run, layout: layout_for(run, before), zero: matcher.nodes.size }
  add_slots(edit matcher, counter, next)
  prove every nodes: [Node] {
    if matcher.nodes.is_prefix_of(nodes) and run.except.is_empty() {
      reads_run(nodes, nodes[counter.zero], run, next)
    }
  } by {
    slots_read_whole_run(nodes, counter, next)
  }

  if run.except.is_empty() { return matcher.nodes[counter.zero] }
  add_exceptions(edit matcher, counter, next)
}

fn add_slots(edit matcher: Matcher, counter: Counter, next: Node) {
  proved require counter.zero == matcher.nodes.size
  claim matcher.nodes.size == counter.end()
  claim only_adds(old matcher.nodes, matcher.nodes, matcher.nodes[counter.zero], next)
  claim every nodes: [Node] {
    if matcher.nodes.is_prefix_of(nodes) { reads_slots(nodes, counter, next) }
  }

  for slot in 0..top_slot(counter.run) + 1 {
    invariant matcher.nodes.size == counter.zero + slot
      and (old matcher.nodes).is_prefix_of(matcher.nodes)
    invariant every done in 0..slot {
      only_leads_to(matcher.nodes[counter.zero + done], next, counter.zero, counter.end())
    }

    matcher.nodes.push(counter.node(slot, next))
  }

  prove every nodes: [Node] {
    if matcher.nodes.is_prefix_of(nodes) { reads_slots(nodes, counter, next) }
  } by {
    slot_nodes_read_slots(nodes, counter, next)
  }
}

fn Counter.node(self, slot: Size, next: Node) -> Node {
  proved require slot <= top_slot(@run)
  claim is_slot_node(result, self, slot, next) and only_leads_to(result, next, @zero, @end())

  if @layout is :plain or slot == 0 {
    run_node(@edges_after(count: slot, chars: @run.chars), slot >= @run.min, next)
  } else if slot < top_slot(@run) {
    run_node([Edge { chars: @run.chars, to: @zero + slot + 1 }], false, next)
  } else {
    run_node([], true, next)
  }
}

// Returns where one more of `chars` leads, after `count` characters.
fn Counter.edges_after(self, count: Size, chars: AsciiSet) -> List<Edge> {
  claim every edge in result {
    edge.chars == chars and is_next_slot(self, count, edge.to - @zero)
  }

  claim every to: NodeId {
    not is_next_slot(self, count, to - @zero) or any edge in result { edge.to == to }
  }

  (first, last) = @slots_for(count + 1)
  edges = List.filled_by(max(last + 1 - first, 0), i => Edge { chars, to: @zero + first + i })
  prove every to: NodeId {
    if is_next_slot(self, count, to - @zero) {
      first <= to - @zero <= last and edges[to - @zero - first].to == to
    }
  }

  edges
}

// Returns the first and last of the slots that a value can be at after `count` characters. If
// that's too many for the run, the last is before the first.
fn Counter.slots_for(self, count: Int) -> (Int, Int) {
  match @layout {
    :plain => {
      if @run.max is some(most) and count > most { return (1, 0) }
      slot = min(count, top_slot(@run))
      (slot, slot)
    }
    :padded => {
      // There's a slot for each number of characters that the run may have left.
      most_left = if @run.max is some(most) { most - count } else { top_slot(@run) }
      fewest_left = max(@run.min - count, 0)
      (top_slot(@run) - most_left, top_slot(@run) - fewest_left)
    }
  }
}

// A node that goes on with the run by `edges`. If the run can end there, it goes on as `next` too.
fn run_node(take edges: List<Edge>, can_end: Bool, next: Node) -> Node {
  claim ends_run_if(result, can_end, next)
  claim every byte: u8 {
    every to: NodeId {
      goes_to(result, byte, to)
        == ((can_end and goes_to(next, byte, to))
          or any edge in old edges { edge.chars.has(byte) and edge.to == to })
    }
  }

  if can_end { Node { edges: next.edges + edges, goal: next.goal } } else { Node { edges } }
}
