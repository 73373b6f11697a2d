// Why the nodes that are built for a piece read just that piece.
//
// A node's meaning depends on the nodes that it leads to. So each function of compile.stet claims
// what its result means in every list of nodes that begins with those built so far.
part of compile

spec fn goes_to(node: Node, byte: u8, to: NodeId) -> Bool {
  any edge in node.edges { edge.chars.has(byte) and edge.to == to }
}

// Some path from `node` spells `link`, and ends at `goal`.
spec fn ends(nodes: [Node], node: Node, link: [u8], goal: Goal) -> Bool {
  decreases link.size

  if link.is_empty() { return node.goal == goal }
  any to: NodeId {
    to < nodes.size and goes_to(node, link[0], to) and ends(nodes, nodes[to], link[1..], goal)
  }
}

// The node belongs to one shape, and so does each node that it leads to.
spec fn is_private(nodes: [Node], node: Node) -> Bool {
  not node.is_shared
    and every edge in node.edges { edge.to < nodes.size and not nodes[edge.to].is_shared }
}

// Going from `next` back to `first` only added nodes to one shape, and brought in no other goal.
spec fn only_adds(before: [Node], after: [Node], first: Node, next: Node) -> Bool {
  before.is_prefix_of(after)
    and (first.goal is none or first.goal == next.goal)
    and (not is_private(before, next)
      or (is_private(after, first)
        and every id in before.size..after.size { is_private(after, after[id]) }))
}

// `node` reads whatever `a` or `b` does.
spec fn reads_either(nodes: [Node], node: Node, a: Node, b: Node) -> Bool {
  every link: [u8] {
    every goal: Goal {
      ends(nodes, node, link, goal) == (ends(nodes, a, link, goal) or ends(nodes, b, link, goal))
    }
  }
}

// `first` reads one of `chars`, and then whatever `next` does.
spec fn reads_char(nodes: [Node], first: Node, chars: AsciiSet, next: Node) -> Bool {
  every link: [u8] {
    every goal: Goal {
      ends(nodes, first, link, goal)
        == (link.size > 0 and chars.has(link[0]) and ends(nodes, next, link[1..], goal))
    }
  }
}

spec fn reads_text(nodes: [Node], first: Node, text: [u8], next: Node) -> Bool {
  every link: [u8] {
    every goal: Goal {
      ends(nodes, first, link, goal)
        == (text.is_prefix_of(link) and ends(nodes, next, link[text.size..], goal))
    }
  }
}

spec fn reads_choice(nodes: [Node], first: Node, words: [Text], next: Node) -> Bool {
  every link: [u8] {
    every goal: Goal {
      ends(nodes, first, link, goal) == any word in words {
        word.bytes.is_prefix_of(link) and ends(nodes, next, link[word.size..], goal)
      }
    }
  }
}

spec fn reads_encoded_text(nodes: [Node], first: Node, next: Node) -> Bool {
  every link: [u8] {
    every goal: Goal {
      ends(nodes, first, link, goal) == ends_after_encoded(nodes, next, link, goal, 1)
    }
  }
}

// The link begins with at least `least` bytes of encoded text, and `next` reads the rest.
spec fn ends_after_encoded(nodes: [Node], next: Node, link: [u8], goal: Goal, least: Size) -> Bool {
  any cut in least..=link.size {
    is_encoded(link[..cut]) and ends(nodes, next, link[cut..], goal)
  }
}

// `first` reads one unreserved character or one escape, and then whatever `again` does.
spec fn reads_encoded_char(nodes: [Node], first: Node, again: Node) -> Bool {
  every link: [u8] {
    every goal: Goal {
      ends(nodes, first, link, goal)
        == ((link.size > 0 and unreserved.has(link[0]) and ends(nodes, again, link[1..], goal))
          or (starts_with_escape(link) and ends(nodes, again, link[3..], goal)))
    }
  }
}

proof fn edges_read_encoded_char(nodes: [Node], first: Node, again: NodeId) {
  require again + 2 < nodes.size, first.goal is none, first.edges.size == 2
  require first.edges[0] == Edge { chars: unreserved, to: again }, first.edges[1].to == again + 2
  require every byte: u8 { first.edges[1].chars.has(byte) == (byte == '%') }
  require nodes[again + 2].goal is none,
    nodes[again + 2].edges == [Edge { chars: hex_digits, to: again + 1 }]
  require nodes[again + 1].goal is none,
    nodes[again + 1].edges == [Edge { chars: hex_digits, to: again }]
  claim reads_encoded_char(nodes, first, nodes[again])

  prove reads_char(nodes, nodes[again + 1], hex_digits, nodes[again])
  prove reads_char(nodes, nodes[again + 2], hex_digits, nodes[again + 1])
  prove every byte: u8 {
    every to: NodeId {
      goes_to(first, byte, to)
        == ((unreserved.has(byte) and to == again) or (byte == '%' and to == again + 2))
    }
  }
}

proof fn joined_edges_read_either(nodes: [Node], node: Node, a: Node, b: Node) {
  require node.edges == a.edges + b.edges, node.goal == a.goal, b.goal is none
  claim reads_either(nodes, node, a, b)
}

proof fn loop_reads_encoded_text(nodes: [Node], first: Node, again: Node, next: Node) {
  require reads_encoded_char(nodes, first, again), reads_either(nodes, again, next, first)
  claim reads_encoded_text(nodes, first, next)

  prove every link: [u8] {
    every goal: Goal {
      ends(nodes, first, link, goal) == ends_after_encoded(nodes, next, link, goal, 1)
    }
  } by {
    loop_reads_link(nodes, first, again, next, link, goal)
  }
}

proof fn loop_reads_link(
  nodes: [Node],
  first: Node,
  again: Node,
  next: Node,
  link: [u8],
  goal: Goal,
) {
  require reads_encoded_char(nodes, first, again), reads_either(nodes, again, next, first)
  decreases link.size
  claim ends(nodes, first, link, goal) == ends_after_encoded(nodes, next, link, goal, 1)
  claim ends(nodes, again, link, goal) == ends_after_encoded(nodes, next, link, goal, 0)

  if link.is_empty() { return }
  size = if starts_with_escape(link) { 3 } else { 1 }
  rest = link[size..]
  loop_reads_link(nodes, first, again, next, rest, goal)
}

// The link begins with a part that fits `shape`, and `next` reads the rest.
spec fn ends_after_shape(
  nodes: [Node],
  shape: [Piece],
  next: Node,
  link: [u8],
  goal: Goal,
) -> Bool {
  any cut in 0..=link.size {
    fits(shape, link[..cut]) and ends(nodes, next, link[cut..], goal)
  }
}

spec fn ends_after_piece(nodes: [Node], piece: Piece, next: Node, link: [u8], goal: Goal) -> Bool {
  any cut in 0..=link.size {
    fits_piece(piece, link[..cut]) and ends(nodes, next, link[cut..], goal)
  }
}

spec fn reads_shape(nodes: [Node], first: Node, shape: [Piece], next: Node) -> Bool {
  every link: [u8] {
    every goal: Goal {
      ends(nodes, first, link, goal) == ends_after_shape(nodes, shape, next, link, goal)
    }
  }
}

spec fn reads_piece(nodes: [Node], first: Node, piece: Piece, next: Node) -> Bool {
  every link: [u8] {
    every goal: Goal {
      ends(nodes, first, link, goal) == ends_after_piece(nodes, piece, next, link, goal)
    }
  }
}

spec fn reads_optional(nodes: [Node], first: Node, inner: [Piece], next: Node) -> Bool {
  every link: [u8] {
    every goal: Goal {
      ends(nodes, first, link, goal)
        == (ends(nodes, next, link, goal) or ends_after_shape(nodes, inner, next, link, goal))
    }
  }
}

proof fn each_kind_reads_piece(nodes: [Node], first: Node, piece: Piece, next: Node) {
  require match piece {
    :literal(text) => reads_text(nodes, first, text.bytes, next)
    :one_of(words) => reads_choice(nodes, first, words, next)
    :run(run) => reads_run(nodes, first, run, next)
    :encoded_text => reads_encoded_text(nodes, first, next)
    :optional(inner) => reads_optional(nodes, first, inner, next)
  }

  claim reads_piece(nodes, first, piece, next)

  prove every link: [u8] {
    every goal: Goal {
      ends(nodes, first, link, goal) == ends_after_piece(nodes, piece, next, link, goal)
    }
  } by {
    match piece {
      :literal(text) => prove if text.bytes.is_prefix_of(link) {
        fits_piece(piece, link[..text.size])
      }
      :one_of(words) => prove every word in words {
        if word.bytes.is_prefix_of(link) { fits_piece(piece, link[..word.size]) }
      }
      :run(run) => prove every cut in 0..=link.size {
        fits_piece(piece, link[..cut]) == fits_run(run, link[..cut])
      }
      :encoded_text => prove every cut in 0..=link.size {
        fits_piece(piece, link[..cut]) == (cut > 0 and is_encoded(link[..cut]))
      }
      :optional(_) => prove fits_piece(piece, link[..0]) and link[0..] == link
    }
  }
}

proof fn piece_extends_shape(nodes: [Node], first: Node, shape: [Piece], middle: Node, next: Node) {
  require shape.size > 0,
    reads_piece(nodes, first, shape[0], middle),
    reads_shape(nodes, middle, shape[1..], next)
  claim reads_shape(nodes, first, shape, next)

  prove every link: [u8] {
    every goal: Goal {
      ends(nodes, first, link, goal) == ends_after_shape(nodes, shape, next, link, goal)
    }
  } by {
    cuts_regroup(nodes, shape, middle, next, link, goal)
  }
}

// It makes no difference which of a link's two cuts is chosen first.
proof fn cuts_regroup(
  nodes: [Node],
  shape: [Piece],
  middle: Node,
  next: Node,
  link: [u8],
  goal: Goal,
) {
  require shape.size > 0, reads_shape(nodes, middle, shape[1..], next)
  claim ends_after_piece(nodes, shape[0], middle, link, goal)
    == ends_after_shape(nodes, shape, next, link, goal)

  prove every cut in 0..=link.size {
    every more in 0..=link.size - cut {
      if fits_piece(shape[0], link[..cut])
          and fits(shape[1..], link[cut..][..more])
          and ends(nodes, next, link[cut..][more..], goal) {
        ends_after_shape(nodes, shape, next, link, goal)
      }
    }
  }
}
