// Holds `schedule_around` and `earliest_finish_around` to the rules in NOTES.md and to the slow
// model.

import jobslice { BusyPeriod, Fraction }
import random
import ./support/checks { checked_plan, plan_of }
import ./support/inputs { all_lists, random_case }
import ./support/model { Case }
import ./support/shorthand { is_before, period, times }

test "the bottleneck is the slowest of all groups" (seed: u64) {
  var rng = random.new(seed)
  for _ in 0..5 { _ = checked_plan(random_case(edit rng, 6, 4)) }
}

test "many jobs keep the rules" (seed: u64) {
  var rng = random.new(seed)
  _ = checked_plan(random_case(edit rng, 40, 1 + rng.below(8)))
}

test "quiet days keep the rules" (seed: u64) {
  var rng = random.new(seed)
  case = random_case(edit rng, 5, 12)
  for count in [0, 1, 3] {
    _ = checked_plan(Case { ..case, busy: case.busy.first_items(count) })
  }
}

// Spread out like this, most jobs find a free machine, and some just miss one.
test "light loads keep the rules" (seed: u64) {
  var rng = random.new(seed)
  for _ in 0..5 {
    var case = random_case(edit rng, 12, 6)
    case.arrivals = case.arrivals.map(arrival => arrival.mul_int(1 + rng.below(4)))
    if rng.below(2) == 0 { case.arrivals[0] = Fraction(1000) }
    _ = checked_plan(case)
  }
}

test "enough equal machines that are never busy need no swaps" (seed: u64) {
  var rng = random.new(seed)
  Case { sizes, arrivals, .. } = random_case(edit rng, 12, 1)
  speeds = List.filled(sizes.count(size => size > 0) + rng.below(3), 1 + rng.below(5))
  expect checked_plan(Case { sizes, speeds, arrivals }).interruptions == 0
}

test "there are no swaps if the job that would end last is on a fastest machine" (seed: u64) {
  var rng = random.new(seed)
  for _ in 0..10 {
    var case = random_case(edit rng, 5, 12)
    case.busy.truncate(rng.below(3))
    far_off = Fraction(Int.max_value())
    var own = case.own_slices(far_off) else continue
    own.sort_with((a, b) => is_before(a.end, b.end))
    last = own.last() else continue
    if case.speeds[last.machine] == case.speeds.max() and own.all(slice => case.allows(slice)) {
      plan = plan_of(case)
      expect plan.finish == last.end and plan.interruptions == 0
    }
  }
}

// Similar jobs on unequal machines switch the most, and with so few changes the limit is tightest.
test "a single change keeps the interruptions within their limit" (seed: u64) {
  var rng = random.new(seed)
  speeds = List.filled_by(1 + rng.below(8), _ => 1 + rng.below(20))
  sizes = List.filled_by(speeds.size + rng.below(20), _ => 40 + rng.below(20))
  moment = 1 + rng.below(8)
  arrivals = times(sizes.map(_ => moment * rng.below(2)))
  busy = List.filled_by(rng.below(speeds.size + 1), _ => {
    machine = Size(rng.below(speeds.size))
    period(machine, 0, moment)
  })

  _ = checked_plan(Case { sizes, speeds, arrivals, busy })
}

test "every small case with arrivals and busy periods keeps the rules" {
  set_time_limit(120s)
  for speeds in [[1, 1], [1, 2]] {
    for sizes in all_lists(3, 2) {
      for arrivals in all_lists(3, 1) {
        for busy in [[period(0, 0, 1), period(1, 1, 2)], [period(0, 1, 2), period(1, 1, 3)]] {
          _ = checked_plan(Case { sizes, speeds, arrivals: times(arrivals), busy })
        }
      }
    }
  }
}

test "if all is ready at 0, the answer is the one that `schedule` gives" (seed: u64) {
  var rng = random.new(seed)
  Case { sizes, speeds, .. } = random_case(edit rng, 10, 5)
  ready = Case.all_ready(sizes, speeds)
  plan = jobslice.schedule(sizes, speeds)
  expect checked_plan(ready) == plan

  // An empty period changes nothing, but sends the call the long way round.
  other = checked_plan(Case { ..ready, busy: [period(0, 0, 0)] })
  expect other.finish == plan.finish and other.bottleneck.jobs == plan.bottleneck.jobs
}

test "an earlier plan's slices can be given as busy periods" (seed: u64) {
  var rng = random.new(seed)
  case = random_case(edit rng, 6, 4)
  taken = plan_of(case).slices
    .map(slice => BusyPeriod { machine: slice.machine, start: slice.start, end: slice.end })

  _ = checked_plan(Case { ..case, busy: case.busy + taken })
}

test "the largest numbers keep the rules, as arrivals and busy periods too" {
  most = Int.max_value()
  _ = checked_plan(Case {
    sizes: [most, most - 1, most, 1, most - 7],
    speeds: [most, each(1, most), most - 2, most / 3],
    arrivals: [
      Fraction(0),
      Fraction(1, most),
      Fraction(most - 1, most),
      Fraction(each(0, most)),
      Fraction(0),
    ],
    busy: [period(0, 1, most - 2, parts: most - 1), period(2, 1, most)],
  })
}
