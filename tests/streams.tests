// Long streams of jobs with only whole numbers, whose times have to stay short.

import jobslice { Bottleneck, Fraction, Schedule }
import random
import ./support/checks { checked_plan, plan_of }
import ./support/model { Case }
import ./support/pairs
import ./support/shorthand { is_before, period, times }

fn most_digits(plan: Schedule) -> Int {
  moments = plan.slices.flat_map(slice => [slice.start, slice.end])
  moments.map(time => "{time.denominator}".size).max() else 0
}

// test/large_around.stet runs 5,000 pairs.
fn pairs_case(count: Size, size: Int, late_count: Size) -> Case {
  (sizes, speeds, arrivals, busy) = pairs.stream(count, size, late_count)
  Case { sizes, speeds, arrivals, busy }
}

test "a stream that one machine could just do keeps its times short" {
  plan = checked_plan(pairs_case(40, 30_000_000, 1))
  expect plan.finish == Fraction(1_000_000_000_001, 1_000_000)
  expect plan.bottleneck == Bottleneck { jobs: [80], machines: [0] }
  expect most_digits(plan) <= 100
}

test "a stream that needs swaps keeps its times short" {
  plan = checked_plan(pairs_case(40, 30_001_000, 2))
  expect plan.finish == Fraction(1_999_999_000_002, 1_999_999)
  expect plan.bottleneck == Bottleneck { jobs: [80, 81], machines: [0, 1] }
  expect most_digits(plan) <= 100
}

test "a gap is filled on the fastest machine, until the times are long" {
  plan = checked_plan(pairs_case(5, 30_000_000, 1))
  expect plan.finish == Fraction(1_000_000_000_001, 1_000_000) and plan.interruptions == 9

  short = plan.slices.filter(slice => slice.job == 5)
  expect short[0].machine == 1 and short[1].machine == 0
  expect short[1].start == short[0].end and is_before(short[1].start, Fraction(180))

  long = plan.slices.filter(slice => slice.job == 7)
  expect long[0].machine == 1 and long[0].end == Fraction(240)
  expect long[1].machine == 0 and long[1].start == Fraction(240)
}

// Repeats a round of jobs and periods on two to four machines, and ends with a tiny job much later.
// A round is about one machine's worth of work, so there are always both gaps and jobs to fill
// them, and each round's times depend on the last one's.
fn random_stream(edit rng: random.Rng, rounds: Int) -> Case {
  spread = [5, 1000, 300_000][rng.below(3)]
  var speeds = List.filled_by(1 + rng.below(3), _ => 999_999 - rng.below(spread)) + [1_000_000]
  rng.shuffle(edit speeds)
  count = 2 + rng.below(3)
  sizes = List.filled_by(count, _ => 60_000_000 / count + rng.below(2) * rng.below(2000))
  delays = sizes.map(_ => if rng.below(4) == 0 { rng.below(60) } else { 0 })
  bookings = List.filled_by(1 + rng.below(speeds.size), _ => {
    (Size(rng.below(speeds.size)), rng.below(2) * rng.below(60), 1 + rng.below(10))
  })

  var case = Case { sizes: [1], speeds, arrivals: times([1_000_000]) }
  for now in 0..60 * rounds by 60 {
    case.sizes += sizes
    case.arrivals += times(delays.map(delay => now + delay))
    for (machine, delay, length) in bookings {
      case.busy.push(period(machine, now + delay, now + delay + length))
    }
  }

  case
}

// This limit holds for a stream of any length, on up to four machines with speeds up to a million.
test "no stream of whole numbers gets long times" (seed: u64) {
  var rng = random.new(seed)
  expect most_digits(plan_of(random_stream(edit rng, 60))) <= 100
}

test "streams keep the rules" (seed: u64) {
  var rng = random.new(seed)
  _ = checked_plan(random_stream(edit rng, 10))
}
