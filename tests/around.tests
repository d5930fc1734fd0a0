// Holds the calls with arrivals and busy periods to the rules in NOTES.md and to the slow model.

import jobslice
import random
import ./model { Case }

fn expect_finish(case: Case) {
  finish = jobslice.earliest_finish_around(case.sizes, case.speeds, case.arrivals, case.busy)
  expect finish == case.slowest().1
}

test "the finish is the time of the slowest group" (seed: u64) {
  var rng = random.new(seed)
  for _ in 0..5 { expect_finish(model.random_case(edit rng, 6, 4)) }
}
