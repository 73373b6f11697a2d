// Why two numbers are enough to try: adding enough zeros and then a 1 to a number gives one that's
// above it, but below every short number that's above it.
part of versions

proof fn just_above_is_nearest(low: List<Int>, zeros: Size, high: List<Int>) {
  require low < high, high.size <= zeros, high.last() != 0, every part in high { part >= 0 }
  decreases high.size
  claim low + List.filled(zeros, 0) + [1] < high

  near = low + List.filled(zeros, 0) + [1]
  if near[0] == high[0] {
    if low.is_empty() {
      just_above_is_nearest(low, zeros - 1, high[1..])
      prove near[1..] == low + List.filled(zeros - 1, 0) + [1]
    } else {
      just_above_is_nearest(low[1..], zeros, high[1..])
      prove near[1..] == low[1..] + List.filled(zeros, 0) + [1]
    }
  }
}
