// Worked cases in which jobs get machines of their own, and ones in which they just miss them.

import jobslice { Bottleneck, Fraction, Schedule }
import ./support/checks { checked_plan }
import ./support/model { Case }
import ./support/shorthand { listing, period, times }

// Returns the timetable with everything ready at 0, which is the same whichever way it's asked for.
fn ready_plan(sizes: [Int], speeds: [Int]) -> Schedule {
  plan = checked_plan(Case.all_ready(sizes, speeds))
  expect plan == jobslice.schedule(sizes, speeds)
  plan
}

test "with a charger for every battery, none is swapped" {
  plan = ready_plan([3, 2, 2], [1, 1, 1])
  expect listing(plan.slices) == ["0@0 0..3", "1@1 0..2", "2@2 0..2"]
  expect plan.finish == Fraction(3) and plan.interruptions == 0
  expect plan.bottleneck == Bottleneck { jobs: [0], machines: [0] }
}

test "the largest job gets the fastest machine, and equal ones go by index" {
  plan = ready_plan([20, 100, 20], [3, 3, 10])
  expect listing(plan.slices) == ["0@0 0..20/3", "2@1 0..20/3", "1@2 0..10"]
  expect plan.finish == Fraction(10) and plan.interruptions == 0
  expect plan.bottleneck == Bottleneck { jobs: [1], machines: [2] }
}

test "empty jobs and stopped machines don't count, and a spare machine stays unused" {
  plan = ready_plan([200, 0, 900, 400], [100, 0, 300, 50, 200])
  expect listing(plan.slices) == ["0@0 0..2", "2@2 0..3", "3@4 0..2"]
  expect plan.finish == Fraction(3) and plan.interruptions == 0
  expect plan.bottleneck == Bottleneck { jobs: [2], machines: [2] }
}

test "with too few machines that work, a job still wraps around" {
  plan = ready_plan([2, 2, 2], [1, 1, 0])
  expect listing(plan.slices) == ["1@0 0..1", "0@1 0..2", "2@0 1..3", "1@1 2..3"]
  expect plan.finish == Fraction(3) and plan.interruptions == 1
}

test "jobs still swap if machines of their own would delay the finish" {
  plan = ready_plan([5, 5], [2, 1, 1])
  expect plan.finish == Fraction(10, 3) and plan.interruptions == 2

  // The largest job is the bottleneck alone, but the smallest would take until 12.
  outlasted = ready_plan([100, 13, 12], [10, 5, 1])
  expect outlasted.finish == Fraction(10) and outlasted.bottleneck.jobs == [0]
}

test "the least delay is too much, and a tie is none" {
  most = Int.max_value()
  expect ready_plan([most, most - 1], [most, most - 1]).interruptions == 0
  expect ready_plan([most - 1, most - 2], [most, most - 1]).interruptions == 0
  expect ready_plan([most, most - 1], [most - 1, most - 2]).interruptions == 2
}

test "small jobs don't queue on one machine while others stand empty" {
  arrivals = times([0, 0, 0, 10])
  plan = checked_plan(Case { sizes: [1, 1, 1, 10], speeds: [1, 1, 1, 1], arrivals })
  expect listing(plan.slices) == ["0@1 0..1", "1@2 0..1", "2@3 0..1", "3@0 10..20"]
  expect plan.finish == Fraction(20) and plan.interruptions == 0
  expect plan.bottleneck == Bottleneck { jobs: [3], machines: [0] }
}

test "each job starts on its own machine as it arrives" {
  arrivals: List<Fraction> = [Fraction(1, 2), Fraction(1), Fraction(0)]
  plan = checked_plan(Case { sizes: [600, 300, 100], speeds: [300, 200, 100], arrivals })
  expect listing(plan.slices) == ["2@2 0..1", "0@0 1/2..5/2", "1@1 1..5/2"]
  expect plan.finish == Fraction(5, 2) and plan.interruptions == 0
  expect plan.bottleneck == Bottleneck { jobs: [0], machines: [0] }
}

test "a slice may touch a period at either end, or cross an empty one" {
  busy = [period(1, 2, 9), period(0, 1, 1)]
  case = Case { sizes: [3, 2, 2], speeds: [1, 1, 1], arrivals: times([0, 0, 0]), busy }
  expect checked_plan(case) == ready_plan([3, 2, 2], [1, 1, 1])

  later = checked_plan(Case { ..case, arrivals: times([0, 1, 0]), busy: [period(1, 0, 1)] })
  expect listing(later.slices) == ["0@0 0..3", "2@2 0..2", "1@1 1..3"]
}

test "a late empty job and a busy spare machine change nothing" {
  busy = [period(3, 0, 9), period(4, 0, 9)]
  case = Case { sizes: [3, 2, 2, 0], speeds: [1, 1, 1, 1, 0], arrivals: times([0, 0, 0, 9]), busy }
  expect checked_plan(case) == ready_plan([3, 2, 2], [1, 1, 1])
}

test "if one slice would overlap a period, no job gets its own machine" {
  (arrivals, busy) = (times([0, 0, 0, 10]), [period(3, 1, 2, parts: 3)])
  plan = checked_plan(Case { sizes: [1, 1, 1, 10], speeds: [1, 1, 1, 1, 1], arrivals, busy })
  expect listing(plan.slices) == ["0@0 0..1", "1@1 0..1", "2@2 0..1", "3@0 10..20"]
}

test "a small late job takes the fast machine if its own would delay the finish" {
  plan = checked_plan(Case { sizes: [10, 2], speeds: [2, 1], arrivals: times([0, 9]) })
  expect listing(plan.slices) == ["0@0 0..5", "1@0 9..10"]
}

test "a small late job that's the bottleneck is named with its own machine" {
  plan = checked_plan(Case { sizes: [10, 2], speeds: [2, 2], arrivals: times([0, 9]) })
  expect listing(plan.slices) == ["0@0 0..5", "1@1 9..10"]
  expect plan.bottleneck == Bottleneck { jobs: [1], machines: [1] }
}

test "a slow machine delays nothing if the fast one is busy by then" {
  busy = [period(0, 5, 11)]
  plan = checked_plan(Case { sizes: [10, 2], speeds: [2, 1], arrivals: times([0, 9]), busy })
  expect listing(plan.slices) == ["0@0 0..5", "1@1 9..11"]
}
