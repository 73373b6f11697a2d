// A template has endlessly many links, but they lead to only finitely many positions in two
// matchers: `links`, which accepts just those, and `patterns`. Visiting each pair of positions once
// covers every link.
import ./alphabet
import ./example { Example }
import ./matcher { Goal, Matcher, Position, step_extends_link }

part proofs/search

data Pair { links: Position, patterns: Position }
data Visit { link: List<u8>, pair: Pair }

// Its nodes, and a few more for what any visit costs. Each is stored twice, in 8 bytes.
fn Visit.weight(self) -> Int { @pair.links.size + @pair.patterns.size + 16 }

// A breadth-first search that can be left and taken up again. Its queue is the visits from `done`
// on.
pub type Search {
  pub readonly links: read Matcher,
  pub readonly patterns: read Matcher,
  visited: Visited,
  done: Size = 0,
  pub readonly work: Int = 0,    // about how many nodes it has looked at
  pub readonly memory: Int = 0,  // about how many bytes its visits take
}
  claim is_on_course(@links, @patterns, @visited.visits, @done)

pub fn Search.new(links: Matcher, patterns: Matcher) -> Search {
  claim result.links == links and result.patterns == patterns

  start = Pair { links: links.starts, patterns: patterns.starts }
  visited = Visited { visits: [Visit { link: [], pair: start }], seen: Set.of([start]) }
  Search { links, patterns, visited }
}

pub fn Search.visit_count(self) -> Size { @visited.visits.size }

pub fn Search.is_finished(self) -> Bool { @done == @visited.visits.size }

// Follows the visit at the front of the queue.
pub fn Search.step(edit self) {
  require not @is_finished()
  claim @links == old @links and @patterns == old @patterns

  known = @visited.visits.size
  bytes_tried = @visited.follow(@links, @patterns, @visited.visits[@done])
  @work += (bytes_tried + 1) * @visited.visits[@done].weight()
  @memory += @visited.visits[known..].sum(visit => 16 * visit.weight() + visit.link.size)
  @done += 1
}

// Returns a link for each way in which the template's links can fit the patterns, shortest first.
// Several may have the same goals.
pub fn Search.examples(self) -> List<Example> {
  require @is_finished()

  // Every example is real.
  claim every example in result {
    @links.accepts(example.link) and @patterns.are_goals_of(example.goals, example.link)
  }

  // Every link of the template fits just the same shapes as an example that's no longer.
  claim every link: [u8] {
    if @links.accepts(link) {
      any example in result {
        @patterns.are_goals_of(example.goals, link) and example.link.size <= link.size
      }
    }
  }

  claim every j in 0..result.size {
    every i in 0..j { result[i].link.size <= result[j].link.size }
  }

  // The queue is empty, so no byte leads from a pair that was seen to one that wasn't.
  visits = @visited.visits
  prove is_closed(@links, @patterns, visits)
  prove every link: [u8] {
    if @links.accepts(link) { is_visited(@links, @patterns, visits, link) }
  } by {
    closed_set_has_every_link(@links, @patterns, visits, link)
  }

  var found = List<Example>()
  for done, visit in visits {
    invariant every example in found {
      @links.accepts(example.link) and @patterns.are_goals_of(example.goals, example.link)
    }

    invariant every link: [u8] {
      if @links.accepts(link) and is_visited(@links, @patterns, visits[..done], link) {
        any example in found {
          @patterns.are_goals_of(example.goals, link) and example.link.size <= link.size
        }
      }
    }

    invariant every example in found {
      every later in done..visits.size { example.link.size <= visits[later].link.size }
    }

    if not @links.goals_at(visit.pair.links).is_empty() {
      found.push(Example { link: visit.link, goals: @patterns.goals_at(visit.pair.patterns) })
    }
  }

  found
}

type Visited { visits: List<Visit>, seen: Set<Pair> }
  claim every pair: Pair {
    @seen.has(pair) == any visit in @visits { visit.pair == pair }
  }

// Queues each new pair that's one byte on from `from`. Returns how many bytes it tried.
fn Visited.follow(edit self, links: Matcher, patterns: Matcher, from: Visit) -> Size {
  proved require is_pair_of(links, patterns, from.pair, from.link),
    are_real(links, patterns, @visits),
    are_within(@visits, from.link.size + 1)
  claim are_real(links, patterns, @visits)
  claim (old @visits).is_prefix_of(@visits)
  claim every i in old @visits.size..@visits.size { @visits[i].link.size == from.link.size + 1 }
  claim every byte: u8 { is_followed(links, patterns, @visits, from, byte) }

  bytes = alphabet.next_bytes(links, from.pair.links, patterns, from.pair.patterns)
  for tried, byte in bytes {
    invariant are_real(links, patterns, @visits)
    invariant (old @visits).is_prefix_of(@visits)
    invariant every i in old @visits.size..@visits.size {
      @visits[i].link.size == from.link.size + 1
    }

    invariant every earlier in bytes[..tried] {
      is_followed(links, patterns, @visits, from, earlier)
    }

    pair = Pair {
      links: links.step(from.pair.links, byte),
      patterns: patterns.step(from.pair.patterns, byte),
    }

    proof step_extends_link(links, from.link, from.pair.links, byte, pair.links)
    proof step_extends_link(patterns, from.link, from.pair.patterns, byte, pair.patterns)
    if @seen.add(pair) { @visits.push(Visit { link: from.link + [byte], pair }) }
  }

  bytes.size
}
