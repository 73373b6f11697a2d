// Why a run's excepted words are left out, and nothing else is. While a link spells a prefix of
// such a word it's at that prefix's node, and once it has left them all it can't be one.
part of compile

spec fn can_spell(run: Run, text: [u8]) -> Bool {
  not is_too_long(run, text.size) and every byte in text { run.chars.has(byte) }
}

// All that the prefixes say is true.
spec fn are_spelled(prefixes: Prefixes, run: Run) -> Bool {
  prefixes.size > 0 and prefixes.key_at(0).is_empty() and every text, prefix in prefixes {
    can_spell(run, text)
      and (not prefix.is_word or is_listed(run.except, text))
      and every byte in prefix.next_bytes { prefixes.has(text + [byte]) }
  }
}

spec fn goes_on_with(prefixes: Prefixes, text: [u8], byte: u8) -> Bool {
  prefixes.get(text) is some(prefix) and prefix.next_bytes.has(byte)
}

spec fn is_marked(prefixes: Prefixes, text: [u8]) -> Bool {
  prefixes.get(text) is some(prefix) and prefix.is_word
}

spec fn has_word(prefixes: Prefixes, word: [u8]) -> Bool {
  is_marked(prefixes, word)
    and every i in 0..word.size { goes_on_with(prefixes, word[..i], word[i]) }
}

spec fn keeps_prefixes(before: Prefixes, after: Prefixes) -> Bool {
  every text, prefix in before {
    (not prefix.is_word or is_marked(after, text))
      and every byte in prefix.next_bytes { goes_on_with(after, text, byte) }
  }
}

spec fn are_prefixes(prefixes: Prefixes, run: Run) -> Bool {
  are_spelled(prefixes, run) and every word in run.except {
    not can_spell(run, word.bytes) or has_word(prefixes, word.bytes)
  }
}

spec fn is_edge_inside(edge: Edge, trie: Trie, text: [u8], byte: u8) -> Bool {
  trie.prefixes.position(text + [byte]) is some(longer)
    and edge.to == trie.first + longer
    and every other: u8 { edge.chars.has(other) == (other == byte) }
}

spec fn is_prefix_node(node: Node, trie: Trie, at: Size, next: Node) -> Bool {
  if at >= trie.prefixes.size { return false }
  text = trie.prefixes.key_at(at)
  can_end = fits_run(trie.counter.run, text)
  ends_run_if(node, can_end, next) and every byte: u8 {
    if goes_on_with(trie.prefixes, text, byte) {
      trie.prefixes.position(text + [byte]) is some(longer) and every to: NodeId {
        goes_to(node, byte, to)
          == (to == trie.first + longer or (can_end and goes_to(next, byte, to)))
      }
    } else {
      counts_byte(node, trie.counter, text.size, byte, can_end, next)
    }
  }
}

spec fn is_trie(nodes: [Node], trie: Trie, next: Node) -> Bool {
  are_prefixes(trie.prefixes, trie.counter.run)
    and reads_slots(nodes, trie.counter, next)
    and trie.first + trie.prefixes.size <= nodes.size
    and every at in 0..trie.prefixes.size { is_prefix_node(nodes[trie.first + at], trie, at, next) }
}

// No excepted word goes on as the link does at `size`, so from there only the count matters.
proof fn leaving_rules_out_words(
  nodes: [Node],
  prefixes: Prefixes,
  run: Run,
  next: Node,
  link: [u8],
  size: Size,
  goal: Goal,
) {
  require are_prefixes(prefixes, run), size < link.size, can_spell(run, link[..size])
  require not goes_on_with(prefixes, link[..size], link[size])
  claim ends_after_run(nodes, run, next, link, size + 1, goal)
    == (run.chars.has(link[size]) and can_finish(nodes, run, size + 1, next, link, size + 1, goal))
}

proof fn prefix_node_reads_rest(
  nodes: [Node],
  trie: Trie,
  next: Node,
  link: [u8],
  size: Size,
  at: Size,
  goal: Goal,
) {
  require is_trie(nodes, trie, next), size <= link.size
  require at < trie.prefixes.size, trie.prefixes.key_at(at) == link[..size]
  decreases link.size - size
  claim ends(nodes, nodes[trie.first + at], link[size..], goal)
    == ends_after_run(nodes, trie.counter.run, next, link, size, goal)

  node = nodes[trie.first + at]
  prove is_prefix_node(node, trie, at, next)
  if size == link.size { return }
  can_end = fits_run(trie.counter.run, link[..size])
  if goes_on_with(trie.prefixes, link[..size], link[size]) {
    if trie.prefixes.position(link[..size + 1]) is some(longer) {
      prefix_node_reads_rest(nodes, trie, next, link, size + 1, longer, goal)
    }
  } else {
    counted_byte_goes_on(nodes, node, trie.counter, size, can_end, next, link, size, goal)
    leaving_rules_out_words(nodes, trie.prefixes, trie.counter.run, next, link, size, goal)
  }
}

proof fn trie_reads_run(nodes: [Node], trie: Trie, next: Node) {
  require is_trie(nodes, trie, next)
  claim reads_run(nodes, nodes[trie.first], trie.counter.run, next)

  prove every link: [u8] {
    every goal: Goal {
      ends(nodes, nodes[trie.first], link, goal)
        == ends_after_run(nodes, trie.counter.run, next, link, 0, goal)
    }
  } by {
    prefix_node_reads_rest(nodes, trie, next, link, 0, 0, goal)
  }
}
