import random
import /tests/support/inputs
import /tests/support/shorthand { period, times }

// Machine 0 is busy from 1 to 3, and machine 1 from 1 to 2.
fn passes(jobs: [Size], time: Int) -> Bool {
  busy = [period(0, 1, 3), period(1, 1, 2)]
  check(jobs, [3, 4, 0], [3, 1], times([0, 0, 0]), busy, Fraction(time))
}

test "a group's time is the first moment when it could be done, and no other" {
  expect passes([0], 1) and passes([1], 3) and passes([], 0)
  expect not passes([0], each(-1, 0, 2, 3)) and not passes([], 1)
}

test "a group can't repeat a job, have an empty one or be out of order" {
  arrivals = times([0, 0, 0])
  expect check([1, 0], [1, 3, 0], [1], arrivals, [], Fraction(4))
  expect not check(each([0, 1], [0, 0, 0, 0], [1, 0, 2]), [1, 3, 0], [1], arrivals, [], Fraction(4))
}

test "the check agrees with the model, on any group" (seed: u64) {
  var rng = random.new(seed)
  case = inputs.random_case(edit rng, 8, 4)
  jobs = bottleneck.ranked(case.sizes).filter(_ => rng.below(2) == 0)
  if jobs.is_empty() { return }

  error = Fraction(each(-1, 0, 1), 1000)
  time = case.time_of(jobs).add(error)
  expect check(jobs, case.sizes, case.speeds, case.arrivals, case.busy, time) == (error.sign() == 0)
}
