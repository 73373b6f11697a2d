// A template has endlessly many links, but they lead to only finitely many positions in two
// matchers. Visiting each pair of positions once covers every link.
import ./matcher { Goal, Matcher, Position }

// A link of the template, and the goals of all the patterns' shapes that it fits.
pub data Example { link: List<u8>, goals: List<Goal> }

data Pair { template: Position, patterns: Position }
data Visit { link: List<u8>, pair: Pair }

// The order in which bytes are tried, so that examples have the plainest characters that will do.
const plain_bytes = "abcdefghijklmnopqrstuvwxyz1234567890ABCDEFGHIJKLMNOPQRSTUVWXYZ_-~"
const byte_order: List<u8> = plain_bytes_then_others()

fn plain_bytes_then_others() -> List<u8> {
  var order = copy plain_bytes.bytes
  for byte in 0..128 { order.push_unique(u8(byte)) }
  order
}

// Returns a link for each way in which the template's links can fit the patterns, shortest first.
// Several may have the same goals.
pub fn examples(template: Matcher, patterns: Matcher) -> List<Example> {
  var found = List<Example>()
  for visit in visit_all(template, patterns) {
    if not template.goals_at(visit.pair.template).is_empty() {
      found.push(Example { link: visit.link, goals: patterns.goals_at(visit.pair.patterns) })
    }
  }

  found
}

// A breadth-first search, whose queue is `visits[done..]`.
fn visit_all(template: Matcher, patterns: Matcher) -> List<Visit> {
  start = Pair { template: template.starts, patterns: patterns.starts }
  var visits: List<Visit> = [Visit { link: [], pair: start }]
  var seen = Set<Pair>(), done = 0
  seen.add(start)
  while done < visits.size {
    from = visits[done]
    for byte in byte_order {
      in_template = template.step(from.pair.template, byte)
      if in_template.is_empty() { continue }
      pair = Pair { template: in_template, patterns: patterns.step(from.pair.patterns, byte) }
      if seen.add(pair) { visits.push(Visit { link: from.link + [byte], pair }) }
    }

    done += 1
  }

  visits
}
