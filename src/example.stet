// What a search finds: links that each stand for all those that fit the same shapes.
import ./matcher { Goal }

// A link of the template, and the goals of all the patterns' shapes that it fits.
pub data Example { link: List<u8>, goals: List<Goal> }

pub spec fn are_shortest_first(examples: [Example]) -> Bool {
  every j in 0..examples.size {
    every i in 0..j { examples[i].link.size <= examples[j].link.size }
  }
}

// Keeps the first example that has each set of goals.
pub fn without_repeats(examples: [Example]) -> List<Example> {
  proved require are_shortest_first(examples)
  claim are_shortest_first(result) and every kept in result { examples.has(kept) }
  claim every example in examples { has_one_like(result, example) }

  var found = List<Example>(), index_of = Map<List<Goal>, Size>()
  for example in examples {
    invariant every goals, index in index_of { index < found.size and found[index].goals == goals }

    if index_of.has(example.goals) { continue }
    index_of[example.goals] = found.size
    found.push(example)
  }

  found
}

spec fn has_one_like(examples: [Example], other: Example) -> Bool {
  any example in examples {
    example.goals == other.goals and example.link.size <= other.link.size
  }
}
