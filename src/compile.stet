// Adds shapes to a matcher. It works from a shape's end to its start: each function is given
// `next`, the node that matches all that follows its piece, and returns a node that matches the
// piece and then that.
import ./matcher { Edge, Goal, Matcher, Node, NodeId, root }
import ./shapes {
  Piece, Run, allows_size, fits, fits_piece, fits_run, hex_digits, is_encoded, is_listed,
  is_too_long, starts_with_escape, unreserved,
}

part proofs/pieces, proofs/runs, proofs/exceptions, proofs/sharing

pub fn matcher_for(shape: [Piece]) -> Matcher {
  claim every link: [u8] {
    result.reaches(link, 0) == fits(shape, link) and result.accepts(link) == fits(shape, link)
  }

  var matcher = empty_matcher()
  add_shape(edit matcher, shape, 0)
  matcher
}

pub fn empty_matcher() -> Matcher {
  claim is_well_formed(result)
  claim every link: [u8] {
    every goal: Goal { not result.reaches(link, goal) }
  }

  Matcher {}
}

pub fn add_shape(edit matcher: Matcher, shape: [Piece], goal: Goal) {
  proved require is_well_formed(matcher)
  claim is_well_formed(matcher)

  // The links that fit the shape now reach its goal, and no other goal gains or loses a link.
  claim every link: [u8] {
    every reached: Goal {
      matcher.reaches(link, reached)
        == ((old matcher).reaches(link, reached) or (reached == goal and fits(shape, link)))
    }
  }

  if shape is [:literal(prefix), ..] and not prefix.is_empty() {
    add_at_fork(edit matcher, prefix, shape[1..], goal)
    prove every link: [u8] {
      fits(shape, link)
        == (prefix.bytes.is_prefix_of(link) and fits(shape[1..], link[prefix.size..]))
    }
  } else {
    add_at_start(edit matcher, shape, goal)
  }
}

// Adds the shape that's `prefix` and then `pieces`.
fn add_at_fork(edit matcher: Matcher, prefix: [u8], pieces: [Piece], goal: Goal) {
  proved require is_well_formed(matcher), prefix.size > 0
  claim is_well_formed(matcher)
  claim every link: [u8] {
    every reached: Goal {
      matcher.reaches(link, reached)
        == ((old matcher).reaches(link, reached)
          or (reached == goal and prefix.is_prefix_of(link) and fits(pieces, link[prefix.size..])))
    }
  }

  last = prefix.size - 1
  fork = shared_node(edit matcher, prefix[..last])
  spec forked = matcher
  rest = add_pieces(edit matcher, pieces, Node { goal })
  spec tail = rest
  branch = add_char(edit matcher, only(prefix[last]), rest)
  spec built = matcher
  proof new_nodes_change_nothing(forked, built)
  proof private_nodes_keep_form(forked, built)
  proof reading_to_goal_is_fitting(built.nodes, tail, pieces, goal)
  matcher.nodes[fork].edges.extend(branch.edges)
  proof joined_edges_are_graft(built, matcher, fork, branch)
  proof private_graft_keeps_form(built, matcher, fork, branch)
  proof graft_follows_prefix(built, matcher, fork, branch, prefix[..last])
  prove every link: [u8] {
    every reached: Goal {
      (prefix[..last].is_prefix_of(link) and ends(built.nodes, branch, link[last..], reached))
        == (reached == goal and prefix.is_prefix_of(link) and fits(pieces, link[prefix.size..]))
    }
  } by {
    prove reads_char(built.nodes, branch, only(prefix[last]), tail)
  }
}

fn add_at_start(edit matcher: Matcher, shape: [Piece], goal: Goal) {
  proved require is_well_formed(matcher)
  claim is_well_formed(matcher)
  claim every link: [u8] {
    every reached: Goal {
      matcher.reaches(link, reached)
        == ((old matcher).reaches(link, reached) or (reached == goal and fits(shape, link)))
    }
  }

  first = add_pieces(edit matcher, shape, Node { goal })
  start = store(edit matcher, first)
  spec built = matcher
  proof new_nodes_change_nothing(old matcher, built)
  proof reading_to_goal_is_fitting(built.nodes, built.nodes[start], shape, goal)
  matcher.starts.push(start)
  proof new_start_adds_links(built, matcher, start)
}

// Returns the shared node that `prefix` leads to, adding it if it's new. Most of an app's patterns
// begin with the same scheme and host, and this way a search reads those once for all of them.
fn shared_node(edit matcher: Matcher, prefix: [u8]) -> NodeId {
  proved require is_well_formed(matcher)
  claim is_well_formed(matcher) and reaches_the_same(old matcher, matcher)
  claim is_shared(matcher, result) and matcher.leads_to(prefix, result)

  var node = root
  for done, byte in prefix {
    invariant is_well_formed(matcher) and reaches_the_same(old matcher, matcher)
    invariant is_shared(matcher, node) and matcher.leads_to(prefix[..done], node)

    spec before = matcher
    known = matcher.nodes[node].edges.first_where(edge => {
      edge.chars.has(byte) and matcher.nodes[edge.to].is_shared
    })

    node = known?.to else add_shared_node(edit matcher, node, byte)
    proof more_edges_keep_paths(before, matcher, prefix[..done])
  }

  node
}

fn add_shared_node(edit matcher: Matcher, from: NodeId, byte: u8) -> NodeId {
  proved require is_well_formed(matcher), is_shared(matcher, from)
  claim is_well_formed(matcher)
    and reaches_the_same(old matcher, matcher)
    and keeps_edges(old matcher, matcher)
  claim is_shared(matcher, result) and matcher.has_edge(from, byte, result)

  to = store(edit matcher, Node { is_shared: true })
  edge = Edge { chars: only(byte), to }
  spec stored = matcher
  proof new_nodes_change_nothing(old matcher, stored)
  matcher.nodes[from].edges.push(edge)
  proof graft_adds_links(stored, matcher, from, Node { edges: [edge] })
  prove every link: [u8] {
    every goal: Goal { not ends(stored.nodes, Node { edges: [edge] }, link, goal) }
  }

  prove every a: NodeId {
    every b: u8 {
      every c: NodeId {
        matcher.has_edge(a, b, c)
          == ((old matcher).has_edge(a, b, c) or (a == from and b == byte and c == to))
      }
    }
  }

  to
}

fn add_pieces(edit matcher: Matcher, pieces: [Piece], next: Node) -> Node {
  claim only_adds(old matcher.nodes, matcher.nodes, result, next)
  claim every nodes: [Node] {
    if matcher.nodes.is_prefix_of(nodes) { reads_shape(nodes, result, pieces, next) }
  }

  var rest = next
  for index, piece in reverse pieces {
    invariant every nodes: [Node] {
      if matcher.nodes.is_prefix_of(nodes) { reads_shape(nodes, rest, pieces[index..], next) }
    }

    spec middle = rest
    rest = match piece {
      :literal(text) => add_literal(edit matcher, text, rest)
      :one_of(words) => add_choice(edit matcher, words, rest)
      :run(run) => add_run(edit matcher, run, needs_padding(run, pieces[..index]), rest)
      :encoded_text => add_encoded_text(edit matcher, rest)
      :optional(inner) => either(add_pieces(edit matcher, inner, rest), rest)
    }

    prove every nodes: [Node] {
      if matcher.nodes.is_prefix_of(nodes) { reads_shape(nodes, rest, pieces[index..], next) }
    } by {
      each_kind_reads_piece(nodes, rest, piece, middle)
      piece_extends_shape(nodes, rest, pieces[index..], middle, next)
    }
  }

  rest
}

fn add_literal(edit matcher: Matcher, text: [u8], next: Node) -> Node {
  claim only_adds(old matcher.nodes, matcher.nodes, result, next)
  claim every nodes: [Node] {
    if matcher.nodes.is_prefix_of(nodes) { reads_text(nodes, result, text, next) }
  }

  var rest = next
  for at, byte in reverse text {
    invariant every nodes: [Node] {
      if matcher.nodes.is_prefix_of(nodes) { reads_text(nodes, rest, text[at..], next) }
    }

    rest = add_char(edit matcher, only(byte), rest)
  }

  rest
}

fn add_choice(edit matcher: Matcher, words: [Text], next: Node) -> Node {
  claim only_adds(old matcher.nodes, matcher.nodes, result, next)
  claim every nodes: [Node] {
    if matcher.nodes.is_prefix_of(nodes) { reads_choice(nodes, result, words, next) }
  }

  var choice = Node {}
  for word in words {
    choice = either(choice, add_literal(edit matcher, word, next))
  }

  choice
}

fn add_encoded_text(edit matcher: Matcher, next: Node) -> Node {
  claim only_adds(old matcher.nodes, matcher.nodes, result, next)
  claim every nodes: [Node] {
    if matcher.nodes.is_prefix_of(nodes) { reads_encoded_text(nodes, result, next) }
  }

  again = store(edit matcher, next)
  last_digit = Node { edges: [Edge { chars: hex_digits, to: again }] }
  digits = add_char(edit matcher, hex_digits, last_digit)
  escape = add_char(edit matcher, only('%'), digits)
  first = either(Node { edges: [Edge { chars: unreserved, to: again }] }, escape)
  matcher.nodes[again].edges.extend(first.edges)
  prove every nodes: [Node] {
    if matcher.nodes.is_prefix_of(nodes) { reads_encoded_text(nodes, first, next) }
  } by {
    edges_read_encoded_char(nodes, first, again)
    joined_edges_read_either(nodes, nodes[again], next, first)
    loop_reads_encoded_text(nodes, first, nodes[again], next)
  }

  first
}

// A link can be at several counts of a run at once, as a-b-c is in {x}-{y} if both blanks can hold
// a dash. Such a run is *padded*: its first character skips as many counts as the value is short of
// the longest, and then it can end only at the top count. So a node says how many characters are
// left, wherever the value began. Links that can end in the same places then have one position, and
// two matchers that read one value are at the same count. This only affects speed.
fn needs_padding(run: Run, before: [Piece]) -> Bool {
  if top_count(run) <= 1 { return false }
  for piece in reverse before {
    :literal(text) = piece else return true
    if not text.bytes.all(byte => run.chars.has(byte)) { return false }
  }

  false
}

fn top_count(run: Run) -> Size { run.max else run.min }

fn add_run(edit matcher: Matcher, run: Run, is_padded: Bool, next: Node) -> Node {
  claim only_adds(old matcher.nodes, matcher.nodes, result, next)
  claim every nodes: [Node] {
    if matcher.nodes.is_prefix_of(nodes) { reads_run(nodes, result, run, next) }
  }

  zero = add_counts(edit matcher, run, is_padded, next)
  prove every nodes: [Node] {
    if matcher.nodes.is_prefix_of(nodes) and run.except.is_empty() {
      reads_run(nodes, nodes[zero], run, next)
    }
  } by {
    counts_read_plain_run(nodes, run, is_padded, zero, next)
  }

  if run.except.is_empty() { return matcher.nodes[zero] }
  add_exceptions(edit matcher, run, zero, is_padded, next)
}

// Adds a node for each count of characters read, in order, and returns the one for zero. A run with
// no `max` loops at its last one, or if it's padded, at its first.
fn add_counts(edit matcher: Matcher, run: Run, is_padded: Bool, next: Node) -> NodeId {
  claim result == old matcher.nodes.size and matcher.nodes.size == result + top_count(run) + 1
  claim only_adds(old matcher.nodes, matcher.nodes, matcher.nodes[result], next)
  claim every nodes: [Node] {
    if matcher.nodes.is_prefix_of(nodes) { reads_counts(nodes, run, is_padded, result, next) }
  }

  zero = matcher.nodes.size
  for count in 0..(run.max else run.min) + 1 {
    invariant matcher.nodes.size == zero + count and (old matcher.nodes).is_prefix_of(matcher.nodes)
    invariant every done in 0..count {
      is_count_node(matcher.nodes[zero + done], run, is_padded, zero, done, next)
    }

    invariant every done in 0..count {
      only_leads_to(matcher.nodes[zero + done], next, zero, zero + top_count(run) + 1)
    }

    matcher.nodes.push(count_node(run, is_padded, zero, count, next))
  }

  prove every nodes: [Node] {
    if matcher.nodes.is_prefix_of(nodes) { reads_counts(nodes, run, is_padded, zero, next) }
  } by {
    count_nodes_read_counts(nodes, run, is_padded, zero, next)
  }

  zero
}

fn count_node(run: Run, is_padded: Bool, zero: NodeId, count: Size, next: Node) -> Node {
  proved require count <= top_count(run)
  claim is_count_node(result, run, is_padded, zero, count, next)
  claim only_leads_to(result, next, zero, zero + top_count(run) + 1)

  if not is_padded or count == 0 {
    run_node(count_edges(run, is_padded, zero, count, run.chars), count >= run.min, next)
  } else if count < top_count(run) {
    run_node([Edge { chars: run.chars, to: zero + count + 1 }], false, next)
  } else {
    run_node([], true, next)
  }
}

// Returns where one more of `chars` leads, once a run has `count` characters and has skipped none.
fn count_edges(
  run: Run,
  is_padded: Bool,
  zero: NodeId,
  count: Size,
  chars: AsciiSet,
) -> List<Edge> {
  claim every edge in result {
    edge.chars == chars and is_next_count(run, is_padded, count, edge.to - zero)
  }

  claim every to: NodeId {
    not is_next_count(run, is_padded, count, to - zero) or any edge in result { edge.to == to }
  }

  top = top_count(run)
  lowest = if run.max is not none { count + 1 } else if is_padded { 0 } else { min(count + 1, top) }
  highest = min(count + 1 + if is_padded { top - run.min } else { 0 }, top)
  edges = List.filled_by(max(highest + 1 - lowest, 0), i => Edge { chars, to: zero + lowest + i })
  prove every to: NodeId {
    if is_next_count(run, is_padded, count, to - zero) {
      lowest <= to - zero <= highest and edges[to - zero - lowest].to == to
    }
  }

  edges
}

// A node that goes on with the run by `edges`. If the run can end there, it goes on as `next` too.
fn run_node(take edges: List<Edge>, can_end: Bool, next: Node) -> Node {
  claim ends_run_if(result, can_end, next)
  claim every byte: u8 {
    every to: NodeId {
      goes_to(result, byte, to)
        == ((can_end and goes_to(next, byte, to))
          or any edge in old edges { edge.chars.has(byte) and edge.to == to })
    }
  }

  if can_end { Node { edges: next.edges + edges, goal: next.goal } } else { Node { edges } }
}

// Adds a node for each prefix of an excepted word. A link leaves those for the plain counts at
// the first character that no such word goes on with.
fn add_exceptions(
  edit matcher: Matcher,
  run: Run,
  zero: NodeId,
  is_padded: Bool,
  next: Node,
) -> Node {
  claim (old matcher.nodes).is_prefix_of(matcher.nodes)
    and result == matcher.nodes[old matcher.nodes.size]
  claim result.goal is none or result.goal == next.goal
  claim if zero + top_count(run) < old matcher.nodes.size {
    every id in old matcher.nodes.size..matcher.nodes.size {
      only_leads_to(matcher.nodes[id], next, zero, matcher.nodes.size)
    }
  }

  claim every nodes: [Node] {
    if matcher.nodes.is_prefix_of(nodes) and reads_counts(nodes, run, is_padded, zero, next) {
      reads_run(nodes, result, run, next)
    }
  }

  trie = Trie { run, is_padded, zero, first: matcher.nodes.size, prefixes: prefixes_of(run) }
  for at in 0..trie.prefixes.size {
    invariant matcher.nodes.size == trie.first + at
      and (old matcher.nodes).is_prefix_of(matcher.nodes)
    invariant every done in 0..at {
      is_prefix_node(matcher.nodes[trie.first + done], trie, done, next)
    }

    invariant if zero + top_count(run) < trie.first {
      every id in trie.first..matcher.nodes.size {
        only_leads_to(matcher.nodes[id], next, zero, trie.first + trie.prefixes.size)
      }
    }

    matcher.nodes.push(trie.node(at, next))
  }

  prove every nodes: [Node] {
    if matcher.nodes.is_prefix_of(nodes) and reads_counts(nodes, run, is_padded, zero, next) {
      reads_run(nodes, nodes[trie.first], run, next)
    }
  } by {
    trie_reads_run(nodes, trie, next)
  }

  matcher.nodes[trie.first]
}

// The prefixes' nodes are in order from `first`, and the run's counts from `zero`.
type Trie { run: Run, is_padded: Bool, zero: NodeId, first: NodeId, prefixes: Prefixes }

type Prefixes = Map<List<u8>, Prefix>

type Prefix { next_bytes: List<u8> = [], is_word: Bool = false }

fn Trie.node(self, at: Size, next: Node) -> Node {
  proved require at < @prefixes.size, are_prefixes(@prefixes, @run)
  claim is_prefix_node(result, self, at, next)
  claim if @zero + top_count(@run) < @first {
    only_leads_to(result, next, @zero, @first + @prefixes.size)
  }

  text = @prefixes.key_at(at)
  prefix = @prefixes.value_at(at)
  inside = @edges_inside(text, prefix.next_bytes)
  outside = count_edges(@run, @is_padded, @zero, text.size, @run.chars.without(prefix.next_bytes))
  prove every byte: u8 {
    @run.chars.without(prefix.next_bytes).has(byte)
      == (@run.chars.has(byte) and not prefix.next_bytes.has(byte))
  }

  prove fits_run(@run, text) == (text.size >= @run.min and not prefix.is_word)
  prove every byte: u8 {
    goes_on_with(@prefixes, text, byte) == prefix.next_bytes.has(byte)
  }

  run_node(inside + outside, text.size >= @run.min and not prefix.is_word, next)
}

fn Trie.edges_inside(self, text: [u8], next_bytes: [u8]) -> List<Edge> {
  claim result.size == next_bytes.size
    and every i, edge in result { is_edge_inside(edge, self, text, next_bytes[i]) }

  var edges = List<Edge>()
  for done, byte in next_bytes {
    invariant edges.size == done
      and every i, edge in edges { is_edge_inside(edge, self, text, next_bytes[i]) }

    longer = @prefixes.position(text + [byte]) else panic("each next byte makes a prefix")
    edges.push(Edge { chars: only(byte), to: @first + longer })
  }

  edges
}

// The empty prefix comes first.
fn prefixes_of(run: Run) -> Prefixes {
  claim are_prefixes(result, run)

  var prefixes = Prefixes()
  prefixes[List<u8>()] = Prefix {}
  for done, word in run.except {
    invariant every earlier in run.except[..done] {
      not can_spell(run, earlier.bytes) or has_word(prefixes, earlier.bytes)
    }

    if word.bytes.all(byte => run.chars.has(byte)) and word.size <= (run.max else word.size) {
      add_word(edit prefixes, word, proof_only(run))
    }
  }

  prefixes
}

fn add_word(edit prefixes: Prefixes, word: [u8], run: ProofOnly<Run>) {
  proved require are_spelled(prefixes, run), can_spell(run, word), is_listed(run.except, word)
  claim are_spelled(prefixes, run) and has_word(prefixes, word)
  claim keeps_prefixes(old prefixes, prefixes)

  for size, byte in word {
    invariant are_spelled(prefixes, run) and keeps_prefixes(old prefixes, prefixes)
    invariant prefixes.has(word[..size])
      and every i in 0..size { goes_on_with(prefixes, word[..i], word[i]) }

    prove word[..size] + [byte] == word[..=size]
    _ = prefixes.get_or_insert(word[..=size], Prefix {})
    prefixes[word[..size]].next_bytes.push_unique(byte)
  }

  prefixes[word].is_word = true
}

fn add_char(edit matcher: Matcher, chars: AsciiSet, take next: Node) -> Node {
  claim every nodes: [Node] {
    if matcher.nodes.is_prefix_of(nodes) { reads_char(nodes, result, chars, next) }
  }

  Node { edges: [Edge { chars, to: store(edit matcher, next) }] }
}

// Both nodes have to belong to one shape, since the result has only one goal.
fn either(take a: Node, take b: Node) -> Node {
  claim if a.goal is none or b.goal is none or a.goal == b.goal {
    every nodes: [Node] { reads_either(nodes, result, a, b) }
  }

  Node { edges: a.edges + b.edges, goal: a.goal else b.goal }
}

fn store(edit matcher: Matcher, take node: Node) -> NodeId {
  matcher.nodes.push(node)
  matcher.nodes.size - 1
}

fn only(byte: u8) -> AsciiSet { ascii_set([Ascii(byte)]) }
