// Worked cases in which jobs run whole from their arrivals, and ones in which they just don't.

import jobslice { Bottleneck, Fraction }
import ./support/checks { checked_plan, plan_of }
import ./support/model { Case }
import ./support/shorthand { listing, period, times }

test "a steady stream isn't swapped if a machine is free for each job" {
  arrivals = List.filled_by(2000, job => Fraction(job))
  plan = plan_of(Case { sizes: List.filled(2000, 20), speeds: List.filled(20, 1), arrivals })
  expect plan.interruptions == 0 and plan.finish == Fraction(2019)
  expect listing(plan.slices) == List.filled_by(2000, job => "{job}@{job % 20} {job}..{job + 20}")
  expect plan.bottleneck == Bottleneck { jobs: [1999], machines: [19] }
}

test "a lone job stays on the machine that's free throughout" {
  busy = List.filled_by(5, at => period(0, 2 * at, 2 * at + 1))
  plan = checked_plan(Case { sizes: [10], speeds: [1, 1], arrivals: times([0]), busy })
  expect plan.interruptions == 0 and plan.finish == Fraction(10)
  expect listing(plan.slices) == ["0@1 0..10"]
  expect plan.bottleneck == Bottleneck { jobs: [0], machines: [1] }
}

test "jobs don't queue beside empty machines for the sake of a late one" {
  arrivals = times([0, 0, 0, 0, 100])
  plan = checked_plan(Case { sizes: [10, 10, 10, 10, 1], speeds: [1, 1, 1, 1], arrivals })
  expect listing(plan.slices)
    == ["0@0 0..10", "1@1 0..10", "2@2 0..10", "3@3 0..10", "4@0 100..101"]
  expect plan.interruptions == 0 and plan.finish == Fraction(101)
  expect plan.bottleneck == Bottleneck { jobs: [4], machines: [0] }
}

test "the larger job chooses first, and a run may touch a period or cross an empty one" {
  plan = checked_plan(Case {
    sizes: [2, 4, 0, 6, 8],
    speeds: [1, 2, 0, 1],
    arrivals: times([0, 0, 50, 2]) + [Fraction(9, 2)],
    busy: [period(1, 8, 9, parts: 2), period(0, 1, 1)],
  })

  expect listing(plan.slices) == ["0@0 0..2", "1@1 0..2", "3@0 2..8", "4@1 9/2..17/2"]
  expect plan.interruptions == 0 and plan.finish == Fraction(17, 2)
  expect plan.bottleneck == Bottleneck { jobs: [4], machines: [1] }
}

test "a short period doesn't hide a long one that it's inside" {
  busy = [period(0, 2, 3), period(0, 1, 9), period(0, 1, 2)]
  plan = checked_plan(Case { sizes: [1, 1, 1], speeds: [1, 1], arrivals: times([0, 4, 9]), busy })
  expect listing(plan.slices) == ["0@0 0..1", "1@1 4..5", "2@0 9..10"]
}

test "a job passes over a fast machine whose period would cut it short, and a later one uses it" {
  busy = [period(0, 3, 4)]
  plan = checked_plan(Case { sizes: [8, 2, 4], speeds: [2, 1], arrivals: times([0, 1, 10]), busy })
  expect listing(plan.slices) == ["0@1 0..8", "1@0 1..2", "2@0 10..12"]
  expect plan.interruptions == 0 and plan.finish == Fraction(12)
  expect plan.bottleneck == Bottleneck { jobs: [2], machines: [0] }
}

test "a job takes the slowest machine if only that is free for long enough" {
  busy = [period(0, 1, 9), period(1, 5, 18, parts: 2), period(2, 6, 9)]
  plan = checked_plan(Case { sizes: [6, 3], speeds: [3, 2, 1], arrivals: times([0, 9]), busy })
  expect listing(plan.slices) == ["0@2 0..6", "1@0 9..10"]
  expect plan.interruptions == 0 and plan.finish == Fraction(10)
  expect plan.bottleneck == Bottleneck { jobs: [1], machines: [0] }
}

test "if one job gets no machine, none is placed by the rule" {
  plan = checked_plan(Case { sizes: [1, 1, 1, 1], speeds: [1, 1], arrivals: times([0, 0, 0, 9]) })
  expect listing(plan.slices) == ["0@1 0..1", "1@1 1..2", "2@1 2..3", "3@1 9..10"]
}

test "jobs still swap if running whole would delay the finish" {
  plan = checked_plan(Case { sizes: [2, 5, 5], speeds: [2, 1], arrivals: times([0, 2, 2]) })
  expect plan.finish == Fraction(16, 3) and plan.interruptions == 2
}
