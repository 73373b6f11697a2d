// Adds the nodes that leave out a run's `except` words.
part of compile

// Adds a node for each prefix of an excepted word. A link leaves those for the counter's slots at
// the first character that no such word goes on with.
fn add_exceptions(edit matcher: Matcher, counter: Counter, next: Node) -> Node {
  claim (old matcher.nodes).is_prefix_of(matcher.nodes)
    and result == matcher.nodes[old matcher.nodes.size]
  claim result.goal is none or result.goal == next.goal
  claim if counter.end() <= old matcher.nodes.size {
    every id in old matcher.nodes.size..matcher.nodes.size {
      only_leads_to(matcher.nodes[id], next, counter.zero, matcher.nodes.size)
    }
  }

  claim every nodes: [Node] {
    if matcher.nodes.is_prefix_of(nodes) and reads_slots(nodes, counter, next) {
      reads_run(nodes, result, counter.run, next)
    }
  }

  trie = Trie { counter, first: matcher.nodes.size, prefixes: prefixes_of(counter.run) }
  for at in 0..trie.prefixes.size {
    invariant matcher.nodes.size == trie.first + at
      and (old matcher.nodes).is_prefix_of(matcher.nodes)
    invariant if counter.end() <= trie.first {
      every id in trie.first..matcher.nodes.size {
        only_leads_to(matcher.nodes[id], next, counter.zero, trie.first + trie.prefixes.size)
      }
    }

    matcher.nodes.push(trie.node(at, next))
  }

  prove every nodes: [Node] {
    if matcher.nodes.is_prefix_of(nodes) and reads_slots(nodes, counter, next) {
      reads_run(nodes, nodes[trie.first], counter.run, next)
    }
  } by {
    trie_reads_run(nodes, trie, next)
  }

  matcher.nodes[trie.first]
}

// The prefixes' nodes are in order from `first`.
type Trie { counter: Counter, first: NodeId, prefixes: Prefixes }

type Prefixes = Map<List<u8>, Prefix>

type Prefix { next_bytes: List<u8> = [], is_word: Bool = false }

fn Trie.node(self, at: Size, next: Node) -> Node {
  proved require at < @prefixes.size, are_prefixes(@prefixes, @counter.run)
  claim is_prefix_node(result, self, at, next)
  claim if @counter.end() <= @first {
    only_leads_to(result, next, @counter.zero, @first + @prefixes.size)
  }

  run = @counter.run
  text = @prefixes.key_at(at)
  prefix = @prefixes.value_at(at)
  inside = @edges_inside(text, prefix.next_bytes)
  outside = @counter.edges_after(text.size, run.chars.without(prefix.next_bytes))
  prove every byte: u8 {
    run.chars.without(prefix.next_bytes).has(byte)
      == (run.chars.has(byte) and not prefix.next_bytes.has(byte))
  }

  prove fits_run(run, text) == (text.size >= run.min and not prefix.is_word)
  prove every byte: u8 {
    goes_on_with(@prefixes, text, byte) == prefix.next_bytes.has(byte)
  }

  run_node(inside + outside, text.size >= run.min and not prefix.is_word, next)
}

fn Trie.edges_inside(self, text: [u8], next_bytes: [u8]) -> List<Edge> {
  claim result.size == next_bytes.size
    and every i, edge in result { is_edge_inside(edge, self, text, next_bytes[i]) }

  var edges = List<Edge>()
  for done, byte in next_bytes {
    invariant edges.size == done
      and every i, edge in edges { is_edge_inside(edge, self, text, next_bytes[i]) }

    longer = @prefixes.position(text + [byte]) else panic("each next byte makes a prefix")
    edges.push(Edge { chars: only(byte), to: @first + longer })
  }

  edges
}

// The empty prefix comes first.
fn prefixes_of(run: Run) -> Prefixes {
  claim are_prefixes(result, run)

  var prefixes = Prefixes()
  prefixes[List<u8>()] = Prefix {}
  for done, word in run.except {
    invariant every earlier in run.except[..done] {
      not can_spell(run, earlier.bytes) or has_word(prefixes, earlier.bytes)
    }

    if word.bytes.all(byte => run.chars.has(byte)) and word.size <= (run.max else word.size) {
      add_word(edit prefixes, word, proof_only(run))
    }
  }

  prefixes
}

fn add_word(edit prefixes: Prefixes, word: [u8], run: ProofOnly<Run>) {
  proved require are_spelled(prefixes, run), can_spell(run, word), is_listed(run.except, word)
  claim are_spelled(prefixes, run) and has_word(prefixes, word)
  claim keeps_prefixes(old prefixes, prefixes)

  for size, byte in word {
    invariant are_spelled(prefixes, run) and keeps_prefixes(old prefixes, prefixes)
    invariant prefixes.has(word[..size])
      and every i in 0..size { goes_on_with(prefixes, word[..i], word[i]) }

    prove word[..size] + [byte] == word[..=size]
    _ = prefixes.get_or_insert(word[..=size], Prefix {})
    prefixes[word[..size]].next_bytes.push_unique(byte)
  }

  prefixes[word].is_word = true
}
