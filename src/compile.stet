// Adds shapes to a matcher. It works from a shape's end to its start: each function is given
// `next`, the node that matches all that follows its piece, and returns a node that matches the
// piece and then that.
import ./matcher { Edge, Goal, Matcher, Node, NodeId, root }
import ./shapes {
  Piece, Run, allows_size, fits, fits_piece, fits_run, hex_digits, is_encoded, is_listed,
  is_too_long, starts_with_escape, unreserved,
}

part compile/runs, compile/exceptions
part proofs/pieces, proofs/runs, proofs/exceptions, proofs/sharing

pub fn matcher_for(shape: [Piece]) -> Matcher {
  claim every link: [u8] {
    result.reaches(link, 0) == fits(shape, link) and result.accepts(link) == fits(shape, link)
  }

  var matcher = empty_matcher()
  add_shape(edit matcher, shape, 0)
  matcher
}

pub fn empty_matcher() -> Matcher {
  claim is_well_formed(result)
  claim every link: [u8] {
    every goal: Goal { not result.reaches(link, goal) }
  }

  Matcher {}
}

pub fn add_shape(edit matcher: Matcher, shape: [Piece], goal: Goal) {
  proved require is_well_formed(matcher)
  claim is_well_formed(matcher)

  // The links that fit the shape now reach its goal, and no other goal gains or loses a link.
  claim every link: [u8] {
    every reached: Goal {
      matcher.reaches(link, reached)
        == ((old matcher).reaches(link, reached) or (reached == goal and fits(shape, link)))
    }
  }

  if shape is [:literal(prefix), ..] and not prefix.is_empty() {
    add_at_fork(edit matcher, prefix, shape[1..], goal)
  } else {
    add_at_start(edit matcher, shape, goal)
  }
}

// Adds the shape that's `prefix` and then `pieces`.
fn add_at_fork(edit matcher: Matcher, prefix: [u8], pieces: [Piece], goal: Goal) {
  proved require is_well_formed(matcher), prefix.size > 0
  claim is_well_formed(matcher)
  claim every link: [u8] {
    every reached: Goal {
      matcher.reaches(link, reached)
        == ((old matcher).reaches(link, reached)
          or (reached == goal and prefix.is_prefix_of(link) and fits(pieces, link[prefix.size..])))
    }
  }

  last = prefix.size - 1
  fork = shared_node(edit matcher, prefix[..last])
  spec forked = matcher
  rest = add_pieces(edit matcher, pieces, Node { goal })
  spec tail = rest
  branch = add_char(edit matcher, only(prefix[last]), rest)
  spec built = matcher
  proof new_nodes_change_nothing(forked, built)
  proof private_nodes_keep_form(forked, built)
  proof reading_to_goal_is_fitting(built.nodes, tail, pieces, goal)
  matcher.nodes[fork].edges.extend(branch.edges)
  proof private_graft_keeps_form(built, matcher, fork, branch)
  proof graft_follows_prefix(built, matcher, fork, branch, prefix[..last])
  prove every link: [u8] {
    every reached: Goal {
      (prefix[..last].is_prefix_of(link) and ends(built.nodes, branch, link[last..], reached))
        == (reached == goal and prefix.is_prefix_of(link) and fits(pieces, link[prefix.size..]))
    }
  } by {
    prove reads_char(built.nodes, branch, only(prefix[last]), tail)
  }
}

fn add_at_start(edit matcher: Matcher, shape: [Piece], goal: Goal) {
  proved require is_well_formed(matcher)
  claim is_well_formed(matcher)
  claim every link: [u8] {
    every reached: Goal {
      matcher.reaches(link, reached)
        == ((old matcher).reaches(link, reached) or (reached == goal and fits(shape, link)))
    }
  }

  first = add_pieces(edit matcher, shape, Node { goal })
  start = store(edit matcher, first)
  spec built = matcher
  proof new_nodes_change_nothing(old matcher, built)
  proof reading_to_goal_is_fitting(built.nodes, built.nodes[start], shape, goal)
  matcher.starts.push(start)
  proof new_start_adds_links(built, matcher, start)
}

// Returns the shared node that `prefix` leads to, adding it if it's new. Most of an app's patterns
// begin with the same scheme and host, and this way a search reads those once for all of them.
fn shared_node(edit matcher: Matcher, prefix: [u8]) -> NodeId {
  proved require is_well_formed(matcher)
  claim is_well_formed(matcher) and reaches_the_same(old matcher, matcher)
  claim is_shared(matcher, result) and matcher.leads_to(prefix, result)

  var node = root
  for done, byte in prefix {
    invariant is_well_formed(matcher) and reaches_the_same(old matcher, matcher)
    invariant is_shared(matcher, node) and matcher.leads_to(prefix[..done], node)

    spec before = matcher
    known = matcher.nodes[node].edges.first_where(edge => {
      edge.chars.has(byte) and matcher.nodes[edge.to].is_shared
    })

    node = known?.to else add_shared_node(edit matcher, node, byte)
    proof more_edges_keep_paths(before, matcher, prefix[..done])
  }

  node
}

fn add_shared_node(edit matcher: Matcher, from: NodeId, byte: u8) -> NodeId {
  proved require is_well_formed(matcher), is_shared(matcher, from)
  claim is_well_formed(matcher)
    and reaches_the_same(old matcher, matcher)
    and keeps_edges(old matcher, matcher)
  claim is_shared(matcher, result) and matcher.has_edge(from, byte, result)

  to = store(edit matcher, Node { is_shared: true })
  edge = Edge { chars: only(byte), to }
  spec stored = matcher
  proof new_nodes_change_nothing(old matcher, stored)
  matcher.nodes[from].edges.push(edge)
  proof graft_adds_links(stored, matcher, from, Node { edges: [edge] })
  prove every link: [u8] {
    every goal: Goal { not ends(stored.nodes, Node { edges: [edge] }, link, goal) }
  }

  prove every a: NodeId {
    every b: u8 {
      every c: NodeId {
        matcher.has_edge(a, b, c)
          == ((old matcher).has_edge(a, b, c) or (a == from and b == byte and c == to))
      }
    }
  }

  to
}

fn add_pieces(edit matcher: Matcher, pieces: [Piece], next: Node) -> Node {
  claim only_adds(old matcher.nodes, matcher.nodes, result, next)
  claim every nodes: [Node] {
    if matcher.nodes.is_prefix_of(nodes) { reads_shape(nodes, result, pieces, next) }
  }

  var rest = next
  for index, piece in reverse pieces {
    invariant every nodes: [Node] {
      if matcher.nodes.is_prefix_of(nodes) { reads_shape(nodes, rest, pieces[index..], next) }
    }

    spec middle = rest
    rest = match piece {
      :literal(text) => add_literal(edit matcher, text, rest)
      :one_of(words) => add_choice(edit matcher, words, rest)
      :run(run) => add_run(edit matcher, run, pieces[..index], rest)
      :encoded_text => add_encoded_text(edit matcher, rest)
      :optional(inner) => either(add_pieces(edit matcher, inner, rest), rest)
    }

    prove every nodes: [Node] {
      if matcher.nodes.is_prefix_of(nodes) { reads_shape(nodes, rest, pieces[index..], next) }
    } by {
      each_kind_reads_piece(nodes, rest, piece, middle)
      piece_extends_shape(nodes, rest, pieces[index..], middle, next)
    }
  }

  rest
}

fn add_literal(edit matcher: Matcher, text: [u8], next: Node) -> Node {
  claim only_adds(old matcher.nodes, matcher.nodes, result, next)
  claim every nodes: [Node] {
    if matcher.nodes.is_prefix_of(nodes) { reads_text(nodes, result, text, next) }
  }

  var rest = next
  for at, byte in reverse text {
    invariant every nodes: [Node] {
      if matcher.nodes.is_prefix_of(nodes) { reads_text(nodes, rest, text[at..], next) }
    }

    rest = add_char(edit matcher, only(byte), rest)
  }

  rest
}

fn add_choice(edit matcher: Matcher, words: [Text], next: Node) -> Node {
  claim only_adds(old matcher.nodes, matcher.nodes, result, next)
  claim every nodes: [Node] {
    if matcher.nodes.is_prefix_of(nodes) { reads_choice(nodes, result, words, next) }
  }

  var choice = Node {}
  for word in words {
    choice = either(choice, add_literal(edit matcher, word, next))
  }

  choice
}

fn add_encoded_text(edit matcher: Matcher, next: Node) -> Node {
  claim only_adds(old matcher.nodes, matcher.nodes, result, next)
  claim every nodes: [Node] {
    if matcher.nodes.is_prefix_of(nodes) { reads_encoded_text(nodes, result, next) }
  }

  again = store(edit matcher, next)
  last_digit = Node { edges: [Edge { chars: hex_digits, to: again }] }
  digits = add_char(edit matcher, hex_digits, last_digit)
  escape = add_char(edit matcher, only('%'), digits)
  first = either(Node { edges: [Edge { chars: unreserved, to: again }] }, escape)
  matcher.nodes[again].edges.extend(first.edges)
  prove every nodes: [Node] {
    if matcher.nodes.is_prefix_of(nodes) { reads_encoded_text(nodes, first, next) }
  } by {
    edges_read_encoded_char(nodes, first, again)
    joined_edges_read_either(nodes, nodes[again], next, first)
    loop_reads_encoded_text(nodes, first, nodes[again], next)
  }

  first
}

fn add_char(edit matcher: Matcher, chars: AsciiSet, take next: Node) -> Node {
  claim every nodes: [Node] {
    if matcher.nodes.is_prefix_of(nodes) { reads_char(nodes, result, chars, next) }
  }

  Node { edges: [Edge { chars, to: store(edit matcher, next) }] }
}

// Both nodes have to belong to one shape, since the result has only one goal.
fn either(take a: Node, take b: Node) -> Node {
  claim if a.goal is none or b.goal is none or a.goal == b.goal {
    every nodes: [Node] { reads_either(nodes, result, a, b) }
  }

  Node { edges: a.edges + b.edges, goal: a.goal else b.goal }
}

fn store(edit matcher: Matcher, take node: Node) -> NodeId {
  matcher.nodes.push(node)
  matcher.nodes.size - 1
}

fn only(byte: u8) -> AsciiSet { ascii_set([Ascii(byte)]) }
