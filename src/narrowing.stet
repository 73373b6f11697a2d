// Splits a `send` line among a link's addresses, given which address each version should get.
import ./versions { Condition, Version, admits }

// An address is an index, where 0 is the link's own template. It's none if nothing works.
pub data Assignment { version: Version, address: Size? }

pub data PlannedLine { address: Size, condition: Condition }

// One version number isn't given two addresses.
pub spec fn are_consistent(assignments: [Assignment]) -> Bool {
  every a in assignments {
    every b in assignments {
      a.version.platform != b.version.platform
        or a.version.number != b.version.number
        or a.address == b.address
    }
  }
}

// It admits no version, listed or not, that `own` doesn't.
pub spec fn is_within(narrowed: Condition, own: Condition) -> Bool {
  every version: Version { not admits(narrowed, version) or admits(own, version) }
}

// Each version that meets the line should get its address.
pub spec fn is_sound(line: PlannedLine, assignments: [Assignment]) -> Bool {
  every given in assignments {
    not admits(line.condition, given.version) or given.address == line.address
  }
}

// If the version should get an address, then a line gives it that one.
pub spec fn is_served(given: Assignment, lines: [PlannedLine]) -> Bool {
  given.address is none or any line in lines {
    given.address == line.address and admits(line.condition, given.version)
  }
}

// Returns a line for each unbroken run of versions that get the same address, lowest first.
pub fn narrow(condition: Condition, assignments: [Assignment]) -> List<PlannedLine> {
  proved require are_consistent(assignments)
  claim every line in result {
    is_within(line.condition, condition) and is_sound(line, assignments)
  }

  claim every given in assignments {
    not admits(condition, given.version) or is_served(given, result)
  }

  met = by_number(assignments.filter(assignment => condition.holds_for(assignment.version)))

  // It may be for a coming version.
  if met.is_empty() { return [PlannedLine { address: 0, condition }] }

  var lines = List<PlannedLine>(), start = 0
  for last, assignment in met {
    invariant start == 0 or start == met.size or met[start - 1].address != met[start].address
    invariant start == last or last < met.size
    invariant last == met.size or every at in start..last { met[at].address == met[last].address }
    invariant every at in 0..start { is_served(met[at], lines) }

    end = last + 1
    if end < met.size and met[end].address == assignment.address { continue }
    if assignment.address is some(address) {
      lines.push(PlannedLine { address, condition: run_condition(condition, met, start, end) })
    }

    start = end
  }

  lines
}

fn by_number(assignments: [Assignment]) -> List<Assignment> {
  claim every given in result { assignments.has(given) }
  claim every given in assignments { result.has(given) }
  claim every j in 0..result.size {
    every i in 0..j { result[i].version.number <= result[j].version.number }
  }

  assignments.sorted_by(assignment => assignment.version.number)
}

// Narrows the condition to the run `met[start..end]`, and the numbers up to the next run.
fn run_condition(condition: Condition, met: [Assignment], start: Size, end: Size) -> Condition {
  proved require start < end <= met.size,
    every given in met { admits(condition, given.version) },
    every j in 0..met.size {
      every i in 0..j { met[i].version.number <= met[j].version.number }
    },
    start == 0 or met[start - 1].version.number != met[start].version.number,
    end == met.size or met[end - 1].version.number != met[end].version.number
  claim is_within(result, condition)
  claim every at, given in met { admits(result, given.version) == (start <= at < end) }

  from_start = if start > 0 { condition.starting_at(met[start].version) } else { condition }
  if end < met.size { from_start.ending_before(met[end].version) } else { from_start }
}
