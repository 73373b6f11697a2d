// Splits a `send` line among a link's addresses, given which address each version should get.
import ./versions { Condition, Version }

// An address is an index, where 0 is the link's own template. It's none if nothing works.
pub data Assignment { version: Version, address: Size? }

pub data PlannedLine { address: Size, condition: Condition }

// Returns a line for each unbroken run of versions that get the same address, lowest first.
pub fn narrow(condition: Condition, assignments: [Assignment]) -> List<PlannedLine> {
  met = assignments
    .filter(assignment => condition.holds_for(assignment.version))
    .sorted_by(assignment => assignment.version.number)

  // It may be for a coming version.
  if met.is_empty() { return [PlannedLine { address: 0, condition }] }

  var lines = List<PlannedLine>(), start = 0
  for last, assignment in met {
    end = last + 1
    if end < met.size and met[end].address == assignment.address { continue }
    if assignment.address is some(address) {
      lines.push(PlannedLine { address, condition: run_condition(condition, met, start, end) })
    }

    start = end
  }

  lines
}

// Narrows the condition to the run `met[start..end]`, and the numbers up to the next run.
fn run_condition(condition: Condition, met: [Assignment], start: Size, end: Size) -> Condition {
  from_start = if start > 0 { condition.starting_at(met[start].version) } else { condition }
  if end < met.size { from_start.ending_before(met[end].version) } else { from_start }
}
