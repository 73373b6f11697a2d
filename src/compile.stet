// Adds shapes to a matcher. It works from a shape's end to its start: each function is given
// `next`, the node that matches all that follows its piece, and returns a node that matches the
// piece and then that.
import ./matcher { Edge, Goal, Matcher, Node, NodeId, root }
import ./shapes {
  Piece, Run, hex_digits, unreserved, is_encoded, fits, fits_piece, is_listed, fits_run,
  allows_size, is_too_long, starts_with_escape,
}

part proofs/pieces, proofs/runs, proofs/exceptions

// Returns the goal that a link reaches if it fits `shape`.
pub fn add_shape(edit matcher: Matcher, shape: [Piece]) -> Goal {
  goal = matcher.shape_count
  matcher.shape_count += 1
  if shape is [:literal(prefix), ..] and prefix.bytes.last() is some(last) {
    rest = add_pieces(edit matcher, shape[1..], Node { goal })
    branch = add_char(edit matcher, only(last), rest)
    fork = shared_node(edit matcher, prefix.bytes[..prefix.size - 1])
    matcher.nodes[fork].edges.extend(branch.edges)
  } else {
    first = add_pieces(edit matcher, shape, Node { goal })
    start = store(edit matcher, first)
    matcher.starts.push(start)
  }

  goal
}

// Returns the shared node that `prefix` leads to, adding it if it's new. Most of an app's patterns
// begin with the same scheme and host, and this way a search reads those once for all of them.
fn shared_node(edit matcher: Matcher, prefix: [u8]) -> NodeId {
  var node = root
  for byte in prefix {
    known = matcher.nodes[node].edges.first_where(edge => {
      edge.chars.has(byte) and matcher.nodes[edge.to].is_shared
    })

    if known is some(edge) {
      node = edge.to
    } else {
      to = store(edit matcher, Node { is_shared: true })
      matcher.nodes[node].edges.push(Edge { chars: only(byte), to })
      node = to
    }
  }

  node
}

fn add_pieces(edit matcher: Matcher, pieces: [Piece], next: Node) -> Node {
  claim only_adds(old matcher.nodes, matcher.nodes, result, next)
  claim every nodes: [Node] {
    if matcher.nodes.is_prefix_of(nodes) { reads_shape(nodes, result, pieces, next) }
  }

  var rest = next
  for index, piece in reverse pieces {
    invariant only_adds(old matcher.nodes, matcher.nodes, rest, next)
    invariant every nodes: [Node] {
      if matcher.nodes.is_prefix_of(nodes) { reads_shape(nodes, rest, pieces[index..], next) }
    }

    spec middle = rest
    rest = match piece {
      :literal(text) => add_literal(edit matcher, text, rest)
      :one_of(words) => add_choice(edit matcher, words, rest)
      :run(run) => add_run(edit matcher, run, has_loose_start(run, pieces[..index]), rest)
      :encoded_text => add_encoded_text(edit matcher, rest)
      :optional(inner) => either(add_pieces(edit matcher, inner, rest), rest)
    }

    prove every nodes: [Node] {
      if matcher.nodes.is_prefix_of(nodes) { reads_shape(nodes, rest, pieces[index..], next) }
    } by {
      each_kind_reads_piece(nodes, rest, piece, middle)
      piece_extends_shape(nodes, rest, pieces[index..], middle, next)
    }
  }

  rest
}

fn add_literal(edit matcher: Matcher, text: [u8], next: Node) -> Node {
  claim only_adds(old matcher.nodes, matcher.nodes, result, next)
  claim every nodes: [Node] {
    if matcher.nodes.is_prefix_of(nodes) { reads_text(nodes, result, text, next) }
  }

  var rest = next
  for at, byte in reverse text {
    invariant only_adds(old matcher.nodes, matcher.nodes, rest, next)
    invariant every nodes: [Node] {
      if matcher.nodes.is_prefix_of(nodes) { reads_text(nodes, rest, text[at..], next) }
    }

    rest = add_char(edit matcher, only(byte), rest)
  }

  rest
}

fn add_choice(edit matcher: Matcher, words: [Text], next: Node) -> Node {
  claim only_adds(old matcher.nodes, matcher.nodes, result, next)
  claim every nodes: [Node] {
    if matcher.nodes.is_prefix_of(nodes) { reads_choice(nodes, result, words, next) }
  }

  var choice = Node {}
  for done, word in words {
    invariant only_adds(old matcher.nodes, matcher.nodes, choice, next)
    invariant every nodes: [Node] {
      if matcher.nodes.is_prefix_of(nodes) { reads_choice(nodes, choice, words[..done], next) }
    }

    choice = either(choice, add_literal(edit matcher, word, next))
  }

  choice
}

fn add_encoded_text(edit matcher: Matcher, next: Node) -> Node {
  claim only_adds(old matcher.nodes, matcher.nodes, result, next)
  claim every nodes: [Node] {
    if matcher.nodes.is_prefix_of(nodes) { reads_encoded_text(nodes, result, next) }
  }

  again = store(edit matcher, next)
  last_digit = Node { edges: [Edge { chars: hex_digits, to: again }] }
  digits = add_char(edit matcher, hex_digits, last_digit)
  escape = add_char(edit matcher, only('%'), digits)
  first = either(Node { edges: [Edge { chars: unreserved, to: again }] }, escape)
  matcher.nodes[again].edges.extend(first.edges)
  prove every nodes: [Node] {
    if matcher.nodes.is_prefix_of(nodes) { reads_encoded_text(nodes, first, next) }
  } by {
    edges_read_encoded_char(nodes, first, again)
    joined_edges_read_either(nodes, nodes[again], next, first)
    loop_reads_encoded_text(nodes, first, nodes[again], next)
  }

  first
}

// Whether a link can be at several counts of the run at once, as a-b-c is in {x}-{y} if both blanks
// can hold a dash. This only affects speed.
fn has_loose_start(run: Run, before: [Piece]) -> Bool {
  for piece in reverse before {
    :literal(text) = piece else return true
    if not text.bytes.all(byte => run.chars.has(byte)) { return false }
  }

  false
}

fn add_run(edit matcher: Matcher, run: Run, is_loose: Bool, next: Node) -> Node {
  claim only_adds(old matcher.nodes, matcher.nodes, result, next)
  claim every nodes: [Node] {
    if matcher.nodes.is_prefix_of(nodes) { reads_run(nodes, result, run, next) }
  }

  zero = add_counts(edit matcher, run, is_loose, next)
  prove every nodes: [Node] {
    if matcher.nodes.is_prefix_of(nodes) and run.except.is_empty() {
      reads_run(nodes, nodes[zero], run, next)
    }
  } by {
    counts_read_plain_run(nodes, run, zero, next)
  }

  if run.except.is_empty() { return matcher.nodes[zero] }
  add_exceptions(edit matcher, run, zero, is_loose, next)
}

// Adds a node for each count of characters read, in order, and returns the one for zero. A run with
// no `max` loops at its last one.
fn add_counts(edit matcher: Matcher, run: Run, is_loose: Bool, next: Node) -> NodeId {
  claim result == old matcher.nodes.size and matcher.nodes.size == result + top_count(run) + 1
  claim only_adds(old matcher.nodes, matcher.nodes, matcher.nodes[result], next)
  claim every nodes: [Node] {
    if matcher.nodes.is_prefix_of(nodes) { reads_counts(nodes, run, result, next) }
  }

  zero = matcher.nodes.size
  for count in 0..(run.max else run.min) + 1 {
    invariant matcher.nodes.size == zero + count and (old matcher.nodes).is_prefix_of(matcher.nodes)
    invariant every done in 0..count {
      is_count_node(matcher.nodes[zero + done], run, zero, done, next)
    }

    invariant every done in 0..count {
      only_leads_to(matcher.nodes[zero + done], next, zero, zero + top_count(run) + 1)
    }

    // Skipping ahead once is enough, since the higher counts then go up together.
    edges = count_edges(run, zero, count, run.chars, is_loose and count < max(run.min, 1))
    matcher.nodes.push(run_node(edges, count >= run.min, next))
  }

  prove every nodes: [Node] {
    if matcher.nodes.is_prefix_of(nodes) { reads_counts(nodes, run, zero, next) }
  } by {
    count_nodes_read_counts(nodes, run, zero, next)
  }

  zero
}

// Returns where one more of `chars` leads, once a run has `count` characters.
//
// With `skips_ahead`, a run that's long enough also goes to every higher count, which lets no more
// links fit. A position then holds a range of the counts and not just any subset, so a search meets
// about `max` positions and not 2^max.
fn count_edges(
  run: Run,
  zero: NodeId,
  count: Size,
  chars: AsciiSet,
  skips_ahead: Bool,
) -> List<Edge> {
  claim every edge in result {
    edge.chars == chars and can_stand_for(run, edge.to - zero, count + 1)
  }

  claim is_too_long(run, count + 1)
    or any edge in result { edge.to == zero + min(count + 1, top_count(run)) }

  top = run.max else return [Edge { chars, to: zero + min(count + 1, run.min) }]
  highest = if skips_ahead and count + 1 >= run.min { top } else { min(count + 1, top) }
  List.filled_by(max(highest - count, 0), skipped => Edge { chars, to: zero + count + 1 + skipped })
}

// A node that goes on with the run by `edges`. If the run can end there, it goes on as `next` too.
fn run_node(take edges: List<Edge>, can_end: Bool, next: Node) -> Node {
  claim ends_run_if(result, can_end, next)
  claim every byte: u8 {
    every to: NodeId {
      goes_to(result, byte, to)
        == ((can_end and goes_to(next, byte, to))
          or any edge in old edges { edge.chars.has(byte) and edge.to == to })
    }
  }

  if can_end { Node { edges: next.edges + edges, goal: next.goal } } else { Node { edges } }
}

// Adds a node for each prefix of an excepted word. A link leaves those for the plain counts at
// the first character that no such word goes on with.
fn add_exceptions(
  edit matcher: Matcher,
  run: Run,
  zero: NodeId,
  is_loose: Bool,
  next: Node,
) -> Node {
  claim (old matcher.nodes).is_prefix_of(matcher.nodes)
    and result == matcher.nodes[old matcher.nodes.size]
  claim result.goal is none or result.goal == next.goal
  claim if zero + top_count(run) < old matcher.nodes.size {
    every id in old matcher.nodes.size..matcher.nodes.size {
      only_leads_to(matcher.nodes[id], next, zero, matcher.nodes.size)
    }
  }

  claim every nodes: [Node] {
    if matcher.nodes.is_prefix_of(nodes) and reads_counts(nodes, run, zero, next) {
      reads_run(nodes, result, run, next)
    }
  }

  trie = Trie { run, zero, first: matcher.nodes.size, prefixes: prefixes_of(run) }
  for at in 0..trie.prefixes.size {
    invariant matcher.nodes.size == trie.first + at
      and (old matcher.nodes).is_prefix_of(matcher.nodes)
    invariant every done in 0..at {
      is_prefix_node(matcher.nodes[trie.first + done], trie, done, next)
    }

    invariant if zero + top_count(run) < trie.first {
      every id in trie.first..matcher.nodes.size {
        only_leads_to(matcher.nodes[id], next, zero, trie.first + trie.prefixes.size)
      }
    }

    matcher.nodes.push(trie.node(at, is_loose, next))
  }

  prove every nodes: [Node] {
    if matcher.nodes.is_prefix_of(nodes) and reads_counts(nodes, run, zero, next) {
      reads_run(nodes, nodes[trie.first], run, next)
    }
  } by {
    trie_reads_run(nodes, trie, next)
  }

  matcher.nodes[trie.first]
}

// The prefixes' nodes are in order from `first`, and the run's counts from `zero`.
type Trie { run: Run, zero: NodeId, first: NodeId, prefixes: Prefixes }

type Prefixes = Map<List<u8>, Prefix>

type Prefix { next_bytes: List<u8> = [], is_word: Bool = false }

fn Trie.node(self, at: Size, is_loose: Bool, next: Node) -> Node {
  proved require at < @prefixes.size, are_prefixes(@prefixes, @run)
  claim is_prefix_node(result, self, at, next)
  claim if @zero + top_count(@run) < @first {
    only_leads_to(result, next, @zero, @first + @prefixes.size)
  }

  text = @prefixes.key_at(at)
  prefix = @prefixes.value_at(at)
  inside = @edges_inside(text, prefix.next_bytes)
  outside = count_edges(@run, @zero, text.size, @run.chars.without(prefix.next_bytes), is_loose)
  prove every byte: u8 {
    @run.chars.without(prefix.next_bytes).has(byte)
      == (@run.chars.has(byte) and not prefix.next_bytes.has(byte))
  }

  prove fits_run(@run, text) == (text.size >= @run.min and not prefix.is_word)
  prove every byte: u8 {
    goes_on_with(@prefixes, text, byte) == prefix.next_bytes.has(byte)
  }

  run_node(inside + outside, text.size >= @run.min and not prefix.is_word, next)
}

fn Trie.edges_inside(self, text: [u8], next_bytes: [u8]) -> List<Edge> {
  claim result.size == next_bytes.size
    and every i, edge in result { is_edge_inside(edge, self, text, next_bytes[i]) }

  var edges = List<Edge>()
  for done, byte in next_bytes {
    invariant edges.size == done
      and every i, edge in edges { is_edge_inside(edge, self, text, next_bytes[i]) }

    longer = @prefixes.position(text + [byte]) else panic("each next byte makes a prefix")
    edges.push(Edge { chars: only(byte), to: @first + longer })
  }

  edges
}

// The empty prefix comes first.
fn prefixes_of(run: Run) -> Prefixes {
  claim are_prefixes(result, run)

  var prefixes = Prefixes()
  prefixes[List<u8>()] = Prefix {}
  for done, word in run.except {
    invariant are_spelled(prefixes, run)
    invariant every earlier in run.except[..done] {
      not can_spell(run, earlier.bytes) or has_word(prefixes, earlier.bytes)
    }

    if word.bytes.all(byte => run.chars.has(byte)) and word.size <= (run.max else word.size) {
      add_word(edit prefixes, word, proof_only(run))
    }
  }

  prefixes
}

fn add_word(edit prefixes: Prefixes, word: [u8], run: ProofOnly<Run>) {
  proved require are_spelled(prefixes, run), can_spell(run, word), is_listed(run.except, word)
  claim are_spelled(prefixes, run) and has_word(prefixes, word)
  claim keeps_prefixes(old prefixes, prefixes)

  for size, byte in word {
    invariant are_spelled(prefixes, run) and keeps_prefixes(old prefixes, prefixes)
    invariant prefixes.has(word[..size])
      and every i in 0..size { goes_on_with(prefixes, word[..i], word[i]) }

    prove word[..size] + [byte] == word[..=size]
    _ = prefixes.get_or_insert(word[..=size], Prefix {})
    prefixes[word[..size]].next_bytes.push_unique(byte)
  }

  prefixes[word].is_word = true
}

fn add_char(edit matcher: Matcher, chars: AsciiSet, take next: Node) -> Node {
  claim every nodes: [Node] {
    if matcher.nodes.is_prefix_of(nodes) { reads_char(nodes, result, chars, next) }
  }

  Node { edges: [Edge { chars, to: store(edit matcher, next) }] }
}

// Both nodes have to belong to one shape, since the result has only one goal.
fn either(take a: Node, take b: Node) -> Node {
  claim if a.goal is none or b.goal is none or a.goal == b.goal {
    every nodes: [Node] { reads_either(nodes, result, a, b) }
  }

  Node { edges: a.edges + b.edges, goal: a.goal else b.goal }
}

fn store(edit matcher: Matcher, take node: Node) -> NodeId {
  matcher.nodes.push(node)
  matcher.nodes.size - 1
}

fn only(byte: u8) -> AsciiSet { ascii_set([Ascii(byte)]) }
