// Worked cases in which jobs get machines of their own, and ones in which they just miss them.

import jobslice { Bottleneck, Fraction, Schedule }
import ./around { checked_plan }
import ./cases { listing }
import ./model { Case }

// Returns the timetable with everything ready at 0, which is the same whichever way it's asked for.
fn ready_plan(sizes: [Int], speeds: [Int]) -> Schedule {
  plan = checked_plan(Case { sizes, speeds, arrivals: sizes.map(_ => Fraction(0)) })
  expect plan == jobslice.schedule(sizes, speeds)
  plan
}

test "with a charger for every battery, none is swapped" {
  plan = ready_plan([3, 2, 2], [1, 1, 1])
  expect listing(plan) == ["0@0 0..3", "1@1 0..2", "2@2 0..2"]
  expect plan.finish == Fraction(3) and plan.interruptions == 0
  expect plan.bottleneck == Bottleneck { jobs: [0], machines: [0] }
}

test "the largest job gets the fastest machine, and equal ones go by index" {
  plan = ready_plan([20, 100, 20], [3, 3, 10])
  expect listing(plan) == ["0@0 0..20/3", "2@1 0..20/3", "1@2 0..10"]
  expect plan.finish == Fraction(10) and plan.interruptions == 0
  expect plan.bottleneck == Bottleneck { jobs: [1], machines: [2] }
}

test "empty jobs and stopped machines don't count, and a spare machine stays unused" {
  plan = ready_plan([200, 0, 900, 400], [100, 0, 300, 50, 200])
  expect listing(plan) == ["0@0 0..2", "2@2 0..3", "3@4 0..2"]
  expect plan.finish == Fraction(3) and plan.interruptions == 0
  expect plan.bottleneck == Bottleneck { jobs: [2], machines: [2] }
}

test "with too few machines that work, a job still wraps around" {
  plan = ready_plan([2, 2, 2], [1, 1, 0])
  expect listing(plan) == ["1@0 0..1", "0@1 0..2", "2@0 1..3", "1@1 2..3"]
  expect plan.finish == Fraction(3) and plan.interruptions == 1
}

test "jobs still swap if machines of their own would delay the finish" {
  plan = ready_plan([5, 5], [2, 1, 1])
  expect plan.finish == Fraction(10, 3) and plan.interruptions == 2

  // The largest job is the bottleneck alone, but the smallest would take until 12.
  outlasted = ready_plan([100, 13, 12], [10, 5, 1])
  expect outlasted.finish == Fraction(10) and outlasted.bottleneck.jobs == [0]
}

test "the least delay is too much, and a tie is none" {
  most = Int.max_value()
  expect ready_plan([most, most - 1], [most, most - 1]).interruptions == 0
  expect ready_plan([most - 1, most - 2], [most, most - 1]).interruptions == 0
  expect ready_plan([most, most - 1], [most - 1, most - 2]).interruptions == 2
}
