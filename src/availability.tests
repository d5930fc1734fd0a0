import random
import /tests/support/inputs
import /tests/support/shorthand { period, times }

fn slice(job: Size, machine: Size, start: Int, end: Int) -> Slice {
  Slice { job, machine, start: Fraction(start), end: Fraction(end) }
}

test "a job can start as it arrives, and no sooner" {
  expect check(1, times([2]), [], [slice(0, 0, 2, 3)])
  expect not check(1, times([2]), [], [slice(0, 0, 1, 3)])
}

test "the check refuses just the slices that the model does" (seed: u64) {
  var rng = random.new(seed)
  case = inputs.random_case(edit rng, 3, 3)
  var slices = List.filled_by(rng.below(4), _ => {
    start = rng.below(12)
    slice(
      Size(rng.below(case.sizes.size)),
      Size(rng.below(case.speeds.size)),
      start,
      start + 1 + rng.below(3),
    )
  })

  slices.sort_with(timetable.comes_before)
  expect check(case.speeds.size, case.arrivals, case.busy, slices)
    == slices.all(it => case.allows(it))
}

test "a slice may touch a period or cross an empty one, but not overlap one" {
  busy = [period(0, 6, 7), period(0, 4, 4), period(0, 1, 3), period(1, 0, 9), period(0, 1, 2)]
  expect check(2, times([0]), busy, [slice(0, 0, 0, 1), slice(0, 0, 3, 6), slice(0, 0, 7, 8)])
  (start, end) = each((0, 2), (1, 2), (2, 4), (5, 8))
  expect not check(2, times([0]), busy, [slice(0, 0, start, end)])
}
