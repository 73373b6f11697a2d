// The bytes that a search tries next, and their order.
import ./matcher { Matcher, NodeId }

// Examples have the plainest characters that will do.
const plain_bytes = "abcdefghijklmnopqrstuvwxyz1234567890ABCDEFGHIJKLMNOPQRSTUVWXYZ_-~"
const byte_order: List<u8> = plain_bytes_then_others()

fn plain_bytes_then_others() -> List<u8> {
  var order = copy plain_bytes.bytes
  for byte in 0..128 { order.push_unique(u8(byte)) }
  order
}

pub fn plainest_first(chars: AsciiSet) -> List<u8> {
  claim every byte in result { chars.has(byte) }

  byte_order.filter(byte => chars.has(byte))
}

// Returns the bytes that `links` can go on with, plainest first. Of several that lead to the same
// nodes in both matchers, one is enough.
pub fn next_bytes(
  links: Matcher,
  in_links: [NodeId],
  patterns: Matcher,
  in_patterns: [NodeId],
) -> List<u8> {
  claim every byte: u8 {
    links.is_step(in_links, byte, []) or any other in result {
      links.treats_alike(in_links, byte, other) and patterns.treats_alike(in_patterns, byte, other)
    }
  }

  allowed = chars_from(links, in_links)
  tested = chars_from(patterns, in_patterns)
  var bytes = List<u8>()
  for done, byte in byte_order {
    invariant every earlier in byte_order[..done] { is_stood_for(allowed, tested, bytes, earlier) }

    if not allowed.any(chars => chars.has(byte)) { continue }
    if not bytes.any(other => are_alike(allowed, byte, other) and are_alike(tested, byte, other)) {
      bytes.push(byte)
    }
  }

  prove every byte: u8 { byte >= 128 or byte_order.has(byte) }
  prove every byte: u8 { is_stood_for(allowed, tested, bytes, byte) }
  bytes
}

spec fn is_stood_for(allowed: [AsciiSet], tested: [AsciiSet], bytes: [u8], byte: u8) -> Bool {
  (every chars in allowed { not chars.has(byte) }) or any other in bytes {
    (every chars in allowed { chars.has(byte) == chars.has(other) })
      and every chars in tested { chars.has(byte) == chars.has(other) }
  }
}

// Returns each different set of characters on the edges from `position`.
fn chars_from(matcher: Matcher, position: [NodeId]) -> List<AsciiSet> {
  claim every node in position {
    node < matcher.nodes.size and every edge in matcher.nodes[node].edges { result.has(edge.chars) }
  }

  var sets = List<AsciiSet>()
  for node in position {
    for edge in matcher.nodes[node].edges { sets.push_unique(edge.chars) }
  }

  sets
}

fn are_alike(sets: [AsciiSet], a: u8, b: u8) -> Bool {
  sets.all(chars => chars.has(a) == chars.has(b))
}

// A key that sorts links in the order that a search meets them.
pub fn rank(link: [u8]) -> (Size, List<Int>) {
  (link.size, link.map(byte => byte_order.find(byte) else panic("a matcher only reads ASCII")))
}
