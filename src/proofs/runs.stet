// Why a run's nodes read just the lengths that it allows, in either layout.
part of compile

// The node after the last slot's.
spec fn Counter.end(self) -> Int { @zero + top_slot(@run) + 1 }

// One more character after `count` of them leads to `slot`.
spec fn is_next_slot(counter: Counter, count: Int, slot: Int) -> Bool {
  0 <= slot <= top_slot(counter.run)
    and if counter.layout is :padded {
      allows_size(counter.run, count + 1 + top_slot(counter.run) - slot)
    } else {
      slot == min(count + 1, top_slot(counter.run)) and not is_too_long(counter.run, count + 1)
    }
}

// From `at`, the link has just `left` more characters of the run, and then `next` reads the rest.
spec fn finishes_in(
  nodes: [Node],
  run: Run,
  left: Int,
  next: Node,
  link: [u8],
  at: Size,
  goal: Goal,
) -> Bool {
  0 <= left <= link.size - at
    and (every i in at..at + left { run.chars.has(link[i]) })
    and ends(nodes, next, link[at + left..], goal)
}

// With `count` characters read before `at`, the run can go on to a length that it allows, and then
// `next` reads the rest of the link.
spec fn can_finish(
  nodes: [Node],
  run: Run,
  count: Int,
  next: Node,
  link: [u8],
  at: Size,
  goal: Goal,
) -> Bool {
  any cut in at..=link.size {
    allows_size(run, count + cut - at)
      and (every i in at..cut { run.chars.has(link[i]) })
      and ends(nodes, next, link[cut..], goal)
  }
}

spec fn reads_slots(nodes: [Node], counter: Counter, next: Node) -> Bool {
  counter.end() <= nodes.size and every link: [u8] {
    every goal: Goal {
      every at in 0..=link.size { slots_agree(nodes, counter, next, link, at, goal) }
    }
  }
}

spec fn slots_agree(
  nodes: [Node],
  counter: Counter,
  next: Node,
  link: [u8],
  at: Size,
  goal: Goal,
) -> Bool {
  at <= link.size and counter.end() <= nodes.size and every slot in 0..=top_slot(counter.run) {
    ends(nodes, nodes[counter.zero + slot], link[at..], goal)
      == if counter.layout is :padded and slot > 0 {
        finishes_in(nodes, counter.run, top_slot(counter.run) - slot, next, link, at, goal)
      } else {
        can_finish(nodes, counter.run, slot, next, link, at, goal)
      }
  }
}

// The node has `next`'s goal and edges if the run can end there, and otherwise has no goal.
spec fn ends_run_if(node: Node, can_end: Bool, next: Node) -> Bool {
  if not can_end { return node.goal is none }
  node.goal == next.goal and every byte: u8 {
    every to: NodeId { not goes_to(next, byte, to) or goes_to(node, byte, to) }
  }
}

// Apart from those edges, `byte` leads to just the next slots.
spec fn counts_byte(
  node: Node,
  counter: Counter,
  count: Size,
  byte: u8,
  can_end: Bool,
  next: Node,
) -> Bool {
  every to: NodeId {
    goes_to(node, byte, to)
      == ((can_end and goes_to(next, byte, to))
        or (counter.run.chars.has(byte) and is_next_slot(counter, count, to - counter.zero)))
  }
}

spec fn is_slot_node(node: Node, counter: Counter, slot: Size, next: Node) -> Bool {
  if counter.layout is :padded and slot > 0 {
    is_top = slot == top_slot(counter.run)
    return ends_run_if(node, is_top, next) and every byte: u8 {
      every to: NodeId {
        goes_to(node, byte, to)
          == if is_top {
            goes_to(next, byte, to)
          } else {
            counter.run.chars.has(byte) and to == counter.zero + slot + 1
          }
      }
    }
  }

  ends_run_if(node, slot >= counter.run.min, next) and every byte: u8 {
    counts_byte(node, counter, slot, byte, slot >= counter.run.min, next)
  }
}

// The node isn't shared, and apart from `next`'s edges it leads only to the nodes in `from..to`.
spec fn only_leads_to(node: Node, next: Node, from: Int, to: Int) -> Bool {
  not node.is_shared and every edge in node.edges { next.edges.has(edge) or from <= edge.to < to }
}

proof fn counted_byte_goes_on(
  nodes: [Node],
  node: Node,
  counter: Counter,
  count: Size,
  can_end: Bool,
  next: Node,
  link: [u8],
  at: Size,
  goal: Goal,
) {
  require at < link.size, slots_agree(nodes, counter, next, link, at + 1, goal)
  require ends_run_if(node, can_end, next),
    counts_byte(node, counter, count, link[at], can_end, next)
  claim ends(nodes, node, link[at..], goal)
    == ((can_end and ends(nodes, next, link[at..], goal))
      or (counter.run.chars.has(link[at])
        and can_finish(nodes, counter.run, count + 1, next, link, at + 1, goal)))

  // Between them, the next slots finish at just the lengths that the run allows.
  prove every to: NodeId {
    if is_next_slot(counter, count, to - counter.zero)
        and ends(nodes, nodes[to], link[at + 1..], goal) {
      can_finish(nodes, counter.run, count + 1, next, link, at + 1, goal)
    }
  }

  prove every left in 0..link.size - at {
    if allows_size(counter.run, count + 1 + left)
        and finishes_in(nodes, counter.run, left, next, link, at + 1, goal) {
      slot = if counter.layout is :padded {
        max(top_slot(counter.run) - left, 0)
      } else {
        min(count + 1, top_slot(counter.run))
      }

      is_next_slot(counter, count, slot)
        and ends(nodes, nodes[counter.zero + slot], link[at + 1..], goal)
    }
  }
}

spec fn are_slot_nodes(nodes: [Node], counter: Counter, next: Node) -> Bool {
  counter.end() <= nodes.size and every slot in 0..=top_slot(counter.run) {
    is_slot_node(nodes[counter.zero + slot], counter, slot, next)
  }
}

proof fn slot_nodes_agree(
  nodes: [Node],
  counter: Counter,
  next: Node,
  link: [u8],
  at: Size,
  goal: Goal,
) {
  require are_slot_nodes(nodes, counter, next), at <= link.size
  decreases link.size - at
  claim slots_agree(nodes, counter, next, link, at, goal)

  if at == link.size { return }
  slot_nodes_agree(nodes, counter, next, link, at + 1, goal)
  prove every slot in 0..=top_slot(counter.run) {
    if counter.layout is :plain or slot == 0 {
      ends(nodes, nodes[counter.zero + slot], link[at..], goal)
        == can_finish(nodes, counter.run, slot, next, link, at, goal)
    }
  } by {
    counted_byte_goes_on(
      nodes,
      nodes[counter.zero + slot],
      counter,
      slot,
      slot >= counter.run.min,
      next,
      link,
      at,
      goal,
    )
  }
}

proof fn slot_nodes_read_slots(nodes: [Node], counter: Counter, next: Node) {
  require are_slot_nodes(nodes, counter, next)
  claim reads_slots(nodes, counter, next)

  prove every link: [u8] {
    every goal: Goal {
      every at in 0..=link.size { slots_agree(nodes, counter, next, link, at, goal) }
    }
  } by {
    slot_nodes_agree(nodes, counter, next, link, at, goal)
  }
}

spec fn reads_run(nodes: [Node], first: Node, run: Run, next: Node) -> Bool {
  every link: [u8] {
    every goal: Goal {
      ends(nodes, first, link, goal) == ends_after_run(nodes, run, next, link, 0, goal)
    }
  }
}

// The link begins with a value of the run that has at least `least` bytes, and `next` reads the
// rest.
spec fn ends_after_run(
  nodes: [Node],
  run: Run,
  next: Node,
  link: [u8],
  least: Size,
  goal: Goal,
) -> Bool {
  any cut in least..=link.size {
    fits_run(run, link[..cut]) and ends(nodes, next, link[cut..], goal)
  }
}

proof fn slots_read_whole_run(nodes: [Node], counter: Counter, next: Node) {
  require reads_slots(nodes, counter, next), counter.run.except.is_empty()
  claim reads_run(nodes, nodes[counter.zero], counter.run, next)

  prove every link: [u8] {
    every goal: Goal {
      ends(nodes, nodes[counter.zero], link, goal)
        == ends_after_run(nodes, counter.run, next, link, 0, goal)
    }
  } by {
    prove slots_agree(nodes, counter, next, link, 0, goal)
  }
}
