// Long streams of jobs with only whole numbers, whose times have to stay short.

import jobslice { Bottleneck, Fraction, Schedule }
import ./around { checked_plan }
import ./model { Case, period, times }

fn most_digits(plan: Schedule) -> Int {
  moments = plan.slices.flat_map(slice => [slice.start, slice.end])
  moments.map(time => "{time.denominator}".size).max() else 0
}

// Pairs of jobs on two nearly equal machines, and then some tiny ones much later.
// test/large_around.stet runs 5,000 pairs.
fn pairs(size: Int, late_count: Size) -> Case {
  Case {
    sizes: List.filled(80, size) + List.filled(late_count, 1),
    speeds: [1_000_000, 999_999],
    arrivals: times(List.filled_by(80, job => 60 * (job / 2)) + List.filled(late_count, 1_000_000)),
    busy: List.filled_by(40, pair => period(1, 60 * pair, 60 * pair + 5)),
  }
}

test "a stream that one machine could just do keeps its times short" {
  plan = checked_plan(pairs(30_000_000, 1))
  expect plan.finish == Fraction(1_000_000_000_001, 1_000_000)
  expect plan.bottleneck == Bottleneck { jobs: [80], machines: [0] }
  expect most_digits(plan) <= 100
}

test "a stream that needs swaps keeps its times short" {
  plan = checked_plan(pairs(30_001_000, 2))
  expect plan.finish == Fraction(1_999_999_000_002, 1_999_999)
  expect plan.bottleneck == Bottleneck { jobs: [80, 81], machines: [0, 1] }
  expect most_digits(plan) <= 100
}
