// A stream whose times would get ever longer, if gaps were always filled on the fastest machine.
// This isn't a .tests file, since test/large_around.stet uses it too.

import jobslice { BusyPeriod, Fraction }

// Returns the sizes, speeds, arrivals and busy periods of `count` pairs of jobs on two nearly equal
// machines, and then some tiny jobs much later.
pub fn stream(
  count: Size,
  size: Int,
  late_count: Size,
) -> (List<Int>, List<Int>, List<Fraction>, List<BusyPeriod>) {
  sizes = List.filled(2 * count, size) + List.filled(late_count, 1)
  arrivals = List.filled_by(2 * count, job => Fraction(60 * (job / 2)))
    + List.filled(late_count, Fraction(1_000_000))
  busy = List.filled_by(count, pair => {
    BusyPeriod { machine: 1, start: Fraction(60 * pair), end: Fraction(60 * pair + 5) }
  })

  (sizes, [1_000_000, 999_999], arrivals, busy)
}
