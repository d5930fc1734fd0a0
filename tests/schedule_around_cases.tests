// Worked cases with arrivals and busy periods, and the calls that are refused.

import jobslice { Bottleneck, BusyPeriod, Fraction, Problem, TimeProblem }
import ./support/checks { checked_plan, finish_of, plan_of }
import ./support/model { Case }
import ./support/shorthand { listing, period, times }

test "a late job delays the finish by less than its lateness" {
  late = checked_plan(Case { sizes: [5, 5], speeds: [2, 1], arrivals: times([0, 1]) })
  expect late.finish == Fraction(11, 3)
  expect late.bottleneck == Bottleneck { jobs: [0, 1], machines: [0, 1] }

  ready = checked_plan(Case { sizes: [5, 5], speeds: [2, 1], arrivals: times([0, 0]) })
  expect ready.finish == Fraction(10, 3) and ready == jobslice.schedule([5, 5], [2, 1])
}

test "an early job doesn't wait for a late one, which is the bottleneck alone" {
  apart = checked_plan(Case { sizes: [2, 3], speeds: [1], arrivals: times([0, 10]) })
  expect apart.finish == Fraction(13) and apart.interruptions == 0
  expect listing(apart.slices) == ["0@0 0..2", "1@0 10..13"]
  expect apart.bottleneck == Bottleneck { jobs: [1], machines: [0] }

  touching = checked_plan(Case { sizes: [2, 3], speeds: [1], arrivals: times([0, 2]) })
  expect touching.finish == Fraction(5) and touching.bottleneck == apart.bottleneck
}

test "a job moves while its machine is busy, and then returns" {
  plan = checked_plan(Case {
    sizes: [10],
    speeds: [3, 1],
    arrivals: times([0]),
    busy: [period(0, 1, 3)],
  })

  expect plan.finish == Fraction(14, 3) and plan.interruptions == 2
  expect listing(plan.slices) == ["0@0 0..1", "0@1 1..3", "0@0 3..14/3"]
  expect plan.bottleneck == Bottleneck { jobs: [0], machines: [0, 1] }
}

test "the bottleneck's machines are listed fastest first, and not in the order that they're used" {
  busy = [period(0, 0, 3), period(1, 0, 2)]
  plan = checked_plan(Case { sizes: [3], speeds: [2, 1], arrivals: times([0]), busy })
  expect plan.finish == Fraction(4) and plan.interruptions == 1
  expect listing(plan.slices) == ["0@1 2..3", "0@0 3..4"]
  expect plan.bottleneck == Bottleneck { jobs: [0], machines: [0, 1] }
}

test "a period that starts just at the finish changes nothing" {
  busy = [period(0, 10, 27, parts: 3)]
  plan = checked_plan(Case { sizes: [5, 5], speeds: [2, 1], arrivals: times([0, 0]), busy })
  expect plan == jobslice.schedule([5, 5], [2, 1]) and plan.finish == Fraction(10, 3)
  expect listing(plan.slices) == ["0@0 0..5/3", "1@1 0..5/3", "1@0 5/3..10/3", "0@1 5/3..10/3"]
}

test "periods may be unsorted, overlapping or empty, and an empty job delays nothing" {
  busy = [period(0, 5, 9), period(0, 2, 4), period(0, 1, 3), period(0, 1, 1, parts: 2)]
  plan = checked_plan(Case { sizes: [4, 0], speeds: [2], arrivals: times([0, 100]), busy })
  expect plan.finish == Fraction(5) and plan.interruptions == 1
  expect listing(plan.slices) == ["0@0 0..1", "0@0 4..5"]
  expect plan.bottleneck == Bottleneck { jobs: [0], machines: [0] }
}

test "a group gets more machines as they become free and its jobs arrive" {
  plan = checked_plan(Case {
    sizes: [8, 4, 4],
    speeds: [3, 2, 1],
    arrivals: times([0, 2, 2]),
    busy: [period(0, 0, 1)],
  })

  expect plan.finish == Fraction(23, 6)
  expect plan.bottleneck == Bottleneck { jobs: [0, 1, 2], machines: [0, 1, 2] }
}

test "of groups that tie, the bottleneck has the largest job, and then the lower index" {
  plan = checked_plan(Case { sizes: [3, 4], speeds: [1, 1], arrivals: times([1, 0]) })
  expect plan.finish == Fraction(4) and plan.bottleneck.jobs == [1]
  expect checked_plan(Case {
    sizes: [2, 3, 3],
    speeds: [1, 1, 1],
    arrivals: times([2, 1, 1]),
  }).bottleneck.jobs == [1]
}

test "a hundred waiting jobs are hardly disturbed by one more" {
  arrivals = times(List.filled(100, 0) + [50])
  plan = checked_plan(Case { sizes: List.filled(101, 1), speeds: [1], arrivals })
  expect plan.finish == Fraction(101) and plan.interruptions <= 4
  expect plan.bottleneck.jobs == List.filled_by(101, job => Size(job))
}

// Job 0 can't run whole here, since the slow machine's period is in its way.
test "a job doesn't wait for a slow machine while a fast one is idle" {
  busy: List<BusyPeriod> = [period(1, 1, 6, parts: 2)]
  plan = checked_plan(Case { sizes: [1, 2, 30], speeds: [3, 1], arrivals: times([0, 0, 5]), busy })
  expect listing(plan.slices)
    == ["0@0 0..1/6", "1@1 0..1/2", "1@0 1/2..1", "0@0 1..7/6", "2@0 5..15"]
}

test "with no work, the timetable is empty however late or busy things are" {
  plan = checked_plan(Case {
    sizes: [0],
    speeds: [each(0, 4)],
    arrivals: times([7]),
    busy: [period(0, 0, 9)],
  })

  expect plan == jobslice.schedule([], [])
}

// Returns the message that the case is refused with, which is the same for both calls.
fn refusal_of(case: Case) -> Text {
  alone = ("{finish_of(case)}") catch e { "{e}" }
  expect alone == (("{plan_of(case).finish}") catch e { "{e}" })
  alone
}

fn refused(case: Case) {
  _ = if each(false, true) { finish_of(case) } else { plan_of(case).finish }
}

test "the sizes and speeds are refused first, then an arrival, and then a period" {
  arrivals: List<Fraction> = [Fraction(0), Fraction(-1, 2)]
  case = Case { sizes: [1, 0], speeds: [1], arrivals, busy: [period(0, 3, 2)] }
  expect refused(case) fails TimeProblem.negative_arrival(1)
  expect refused(Case {
    ..case,
    arrivals: times([0, 0]),
  }) fails TimeProblem.period_ends_before_start(0)

  expect refused(Case { ..case, speeds: [0] }) fails Problem.no_working_machine
  expect refused(Case { ..case, speeds: [0, -1] }) fails Problem.negative_speed(1)
  expect refused(Case { ..case, sizes: [1, -1], speeds: [-1] }) fails Problem.negative_size(1)
}

test "a refusal names the first arrival or period that's wrong" {
  case = Case { sizes: [0, 0, 0], speeds: [0, 1], arrivals: times([0, 0, 0]) }
  expect refusal_of(Case { ..case, arrivals: times([1, -1, -2]) }) == "job 1 arrives before 0"
  expect refusal_of(Case { ..case, busy: [period(1, 0, 0), period(0, -1, -2), period(1, 2, 1)] })
    == "busy period 1 starts before 0"
  expect refusal_of(Case { ..case, busy: [period(2, 0, 1), period(1, 2, 1), period(0, -1, 1)] })
    == "busy period 1 ends before it starts"
}

test "times that don't match the jobs and machines are refused" {
  case = Case { sizes: [1, 0], speeds: [1], arrivals: times([0, 0]) }
  expect refusal_of(Case { ..case, arrivals: times(each([], [0], [0, 0, 0], [0, 0, -1])) })
    == "there has to be exactly one arrival for each job"
  expect refusal_of(Case { ..case, busy: [period(0, 0, 1), period(1, 0, 0), period(2, 0, 1)] })
    == "busy period 1 is of an unknown machine"
}

test "with too few arrivals, one that's negative is still reported first" {
  case = Case { sizes: [1, 1], speeds: [1], arrivals: times([-1]) }
  expect refused(case) fails TimeProblem.negative_arrival(0)

  booked = Case { ..case, arrivals: times([0]), busy: [period(1, 0, 1)] }
  expect refused(booked) fails TimeProblem.wrong_arrival_count
}

test "a call with nothing in it gets an empty timetable, but can't have a period" {
  nothing = Case { sizes: [], speeds: [], arrivals: [] }
  plan = checked_plan(nothing)
  expect plan.finish == Fraction(0) and plan.slices.is_empty()
  expect plan.bottleneck == Bottleneck { jobs: [], machines: [] }

  booked = Case { ..nothing, busy: [period(0, 0, 0)] }
  expect refused(booked) fails TimeProblem.period_of_unknown_machine(0)
}
