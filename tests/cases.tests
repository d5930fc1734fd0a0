// Worked cases with arrivals and busy periods, and the calls that are refused.

import jobslice { Fraction, Problem, TimeProblem }
import ./model { Case, period, times }

fn finish_of(case: Case) -> Fraction {
  jobslice.earliest_finish_around(case.sizes, case.speeds, case.arrivals, case.busy)
}

test "a late job delays the finish by less than its lateness" {
  expect finish_of(Case { sizes: [5, 5], speeds: [2, 1], arrivals: times([0, 1]) })
    == Fraction(11, 3)
  expect finish_of(Case { sizes: [5, 5], speeds: [2, 1], arrivals: times([0, 0]) })
    == Fraction(10, 3)
}

// Returns the message that the case is refused with.
fn refusal_of(case: Case) -> Text {
  _ = finish_of(case) catch e { return "{e}" }
  "not refused"
}

test "the sizes and speeds are refused first, then an arrival, and then a period" {
  arrivals: List<Fraction> = [Fraction(0), Fraction(-1, 2)]
  case = Case { sizes: [1, 0], speeds: [1], arrivals, busy: [period(0, 3, 2)] }
  expect finish_of(case) fails TimeProblem.negative_arrival(1)
  expect finish_of(Case {
    ..case,
    arrivals: times([0, 0]),
  }) fails TimeProblem.period_ends_before_start(0)

  expect finish_of(Case { ..case, speeds: [0] }) fails Problem.no_working_machine
  expect finish_of(Case { ..case, speeds: [0, -1] }) fails Problem.negative_speed(1)
  expect finish_of(Case { ..case, sizes: [1, -1], speeds: [-1] }) fails Problem.negative_size(1)
}

test "a refusal names the first arrival or period that's wrong" {
  case = Case { sizes: [0, 0, 0], speeds: [0, 1], arrivals: times([0, 0, 0]) }
  expect refusal_of(Case { ..case, arrivals: times([1, -1, -2]) }) == "job 1 arrives before 0"
  expect refusal_of(Case { ..case, busy: [period(1, 0, 0), period(0, -1, -2), period(1, 2, 1)] })
    == "busy period 1 starts before 0"
  expect refusal_of(Case { ..case, busy: [period(2, 0, 1), period(1, 2, 1), period(0, -1, 1)] })
    == "busy period 1 ends before it starts"
}

test "times that don't match the jobs and machines are refused" {
  case = Case { sizes: [1, 0], speeds: [1], arrivals: times([0, 0]) }
  expect refusal_of(Case { ..case, arrivals: times(each([], [0], [0, 0, 0], [0, 0, -1])) })
    == "there has to be exactly one arrival for each job"
  expect refusal_of(Case { ..case, busy: [period(0, 0, 1), period(1, 0, 0), period(2, 0, 1)] })
    == "busy period 1 is of an unknown machine"
}
