// The bytes that a search tries next, and their order.
import ./matcher { Matcher, NodeId }

// Examples have the plainest characters that will do.
const plain_bytes = "abcdefghijklmnopqrstuvwxyz1234567890ABCDEFGHIJKLMNOPQRSTUVWXYZ_-~"
const byte_order: List<u8> = plain_bytes_then_others()

fn plain_bytes_then_others() -> List<u8> {
  var order = copy plain_bytes.bytes
  for byte in 0..128 { order.push_unique(u8(byte)) }
  order
}

// Returns the bytes that `links` can go on with, plainest first. Of several that lead to the same
// nodes in both matchers, one is enough.
pub fn next_bytes(
  links: Matcher,
  in_links: [NodeId],
  patterns: Matcher,
  in_patterns: [NodeId],
) -> List<u8> {
  allowed = chars_from(links, in_links)
  tested = chars_from(patterns, in_patterns)
  var bytes = List<u8>()
  for byte in byte_order {
    if not allowed.any(chars => chars.has(byte)) { continue }
    if not bytes.any(other => are_alike(allowed, byte, other) and are_alike(tested, byte, other)) {
      bytes.push(byte)
    }
  }

  bytes
}

// Returns each different set of characters on the edges from `position`.
fn chars_from(matcher: Matcher, position: [NodeId]) -> List<AsciiSet> {
  var sets = List<AsciiSet>()
  for node in position {
    for edge in matcher.nodes[node].edges { sets.push_unique(edge.chars) }
  }

  sets
}

fn are_alike(sets: [AsciiSet], a: u8, b: u8) -> Bool {
  sets.all(chars => chars.has(a) == chars.has(b))
}

// A key that sorts links in the order that a search meets them.
pub fn rank(link: [u8]) -> (Size, List<Int>) {
  (link.size, link.map(byte => byte_order.find(byte) else panic("a matcher only reads ASCII")))
}
