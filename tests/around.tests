// Holds the calls with arrivals and busy periods to the rules in NOTES.md and to the slow model.

import jobslice { BusyPeriod, Fraction, Schedule }
import random
import ./rules
import ./support/inputs { all_lists, random_case }
import ./support/model { Case, largest_first }
import ./support/shorthand { is_before, period, times }

pub fn plan_of(case: Case) -> Schedule {
  jobslice.schedule_around(case.sizes, case.speeds, case.arrivals, case.busy)
}

pub fn finish_of(case: Case) -> Fraction {
  jobslice.earliest_finish_around(case.sizes, case.speeds, case.arrivals, case.busy)
}

// Returns the case's timetable, once it's seen to keep every rule.
pub fn checked_plan(case: Case) -> Schedule {
  plan = plan_of(case)
  expect plan.finish == finish_of(case)
  rules.expect_no_clashes(plan)
  rules.expect_exact_sizes(plan, case.sizes, case.speeds)
  expect plan.slices.all(slice => case.allows(slice))
  expect_bottleneck(plan, case)
  expect_no_gaps(plan, case)
  expect_few_interruptions(plan, case)
  expect_no_needless_swaps(plan, case)
  plan
}

// Jobs get machines of their own if they can, and otherwise run whole if they can.
fn expect_no_needless_swaps(plan: Schedule, case: Case) {
  by_job = plan.slices.sorted_by(slice => slice.job)
  if case.own_slices(plan.finish) is some(own) and own.all(slice => case.allows(slice)) {
    expect plan.interruptions == 0 and by_job == own
  } else if case.whole_runs() is some(runs)
      and not runs.any(run => is_before(plan.finish, run.end)) {
    expect plan.interruptions == 0 and by_job == runs
  }
}

fn expect_bottleneck(plan: Schedule, case: Case) {
  jobs = plan.bottleneck.jobs
  expect jobs == largest_first(case.sizes).filter(job => jobs.has(job))
  expect jobs.is_empty() or case.time_of(jobs) == plan.finish
  if case.sizes.size <= 6 { expect (jobs, plan.finish) == case.slowest() }

  own = plan.slices.filter(slice => jobs.has(slice.job))
  expect plan.bottleneck.machines
    == largest_first(case.speeds).filter(it => own.any(slice => slice.machine == it))
}

// A gap could only begin when something changes or a slice ends.
fn expect_no_gaps(plan: Schedule, case: Case) {
  for now in case.moments() + plan.slices.map(slice => slice.end) {
    to_come = plan.slices.filter(slice => is_before(now, slice.end))
    is_waiting = to_come.any(slice => not is_before(now, case.arrivals[slice.job]))
    if is_waiting and not case.free_speeds(now).is_empty() {
      expect to_come.any(slice => not is_before(now, slice.start))
    }
  }
}

fn expect_few_interruptions(plan: Schedule, case: Case) {
  var interruptions = 0
  for index, slice in plan.slices {
    later = plan.slices[index + 1..].filter(other => other.job == slice.job)
    expect not later.any(other => other.machine == slice.machine and other.start == slice.end)
    if not later.is_empty() { interruptions += 1 }
  }

  changes = case.moments().count(moment => moment.sign() > 0 and is_before(moment, plan.finish))
  expect plan.interruptions == interruptions
  expect interruptions <= 2 * case.speeds.count(speed => speed > 0) * (changes + 1)
}

test "the bottleneck is the slowest of all groups" (seed: u64) {
  var rng = random.new(seed)
  for _ in 0..5 { _ = checked_plan(random_case(edit rng, 6, 4)) }
}

test "many jobs keep the rules" (seed: u64) {
  var rng = random.new(seed)
  _ = checked_plan(random_case(edit rng, 40, 1 + rng.below(8)))
}

test "quiet days keep the rules" (seed: u64) {
  var rng = random.new(seed)
  case = random_case(edit rng, 5, 12)
  for count in [0, 1, 3] {
    _ = checked_plan(Case { ..case, busy: case.busy.first_items(count) })
  }
}

// Spread out like this, most jobs find a free machine, and some just miss one.
test "light loads keep the rules" (seed: u64) {
  var rng = random.new(seed)
  for _ in 0..5 {
    var case = random_case(edit rng, 12, 6)
    case.arrivals = case.arrivals.map(arrival => arrival.mul_int(1 + rng.below(4)))
    if rng.below(2) == 0 { case.arrivals[0] = Fraction(1000) }
    _ = checked_plan(case)
  }
}

test "enough equal machines that are never busy need no swaps" (seed: u64) {
  var rng = random.new(seed)
  Case { sizes, arrivals, .. } = random_case(edit rng, 12, 1)
  speeds = List.filled(sizes.count(size => size > 0) + rng.below(3), 1 + rng.below(5))
  expect checked_plan(Case { sizes, speeds, arrivals }).interruptions == 0
}

test "there are no swaps if the job that would end last is on a fastest machine" (seed: u64) {
  var rng = random.new(seed)
  for _ in 0..10 {
    var case = random_case(edit rng, 5, 12)
    case.busy.truncate(rng.below(3))
    far_off = Fraction(Int.max_value())
    var own = case.own_slices(far_off) else continue
    own.sort_with((a, b) => is_before(a.end, b.end))
    last = own.last() else continue
    if case.speeds[last.machine] == case.speeds.max() and own.all(slice => case.allows(slice)) {
      plan = plan_of(case)
      expect plan.finish == last.end and plan.interruptions == 0
    }
  }
}

// Similar jobs on unequal machines switch the most, and with so few changes the limit is tightest.
test "a single change keeps the interruptions within their limit" (seed: u64) {
  var rng = random.new(seed)
  speeds = List.filled_by(1 + rng.below(8), _ => 1 + rng.below(20))
  sizes = List.filled_by(speeds.size + rng.below(20), _ => 40 + rng.below(20))
  moment = 1 + rng.below(8)
  arrivals = times(sizes.map(_ => moment * rng.below(2)))
  busy = List.filled_by(rng.below(speeds.size + 1), _ => {
    machine = Size(rng.below(speeds.size))
    period(machine, 0, moment)
  })

  _ = checked_plan(Case { sizes, speeds, arrivals, busy })
}

test "every small case keeps the rules" {
  set_time_limit(120s)
  for speeds in [[1, 1], [1, 2]] {
    for sizes in all_lists(3, 2) {
      for arrivals in all_lists(3, 1) {
        for busy in [[period(0, 0, 1), period(1, 1, 2)], [period(0, 1, 2), period(1, 1, 3)]] {
          _ = checked_plan(Case { sizes, speeds, arrivals: times(arrivals), busy })
        }
      }
    }
  }
}

test "if all is ready at 0, the answer is the one that `schedule` gives" (seed: u64) {
  var rng = random.new(seed)
  Case { sizes, speeds, .. } = random_case(edit rng, 10, 5)
  ready = Case.all_ready(sizes, speeds)
  plan = jobslice.schedule(sizes, speeds)
  expect checked_plan(ready) == plan

  // An empty period changes nothing, but sends the call the long way round.
  other = checked_plan(Case { ..ready, busy: [period(0, 0, 0)] })
  expect other.finish == plan.finish and other.bottleneck.jobs == plan.bottleneck.jobs
}

test "an earlier plan's slices can be given as busy periods" (seed: u64) {
  var rng = random.new(seed)
  case = random_case(edit rng, 6, 4)
  taken = plan_of(case).slices
    .map(slice => BusyPeriod { machine: slice.machine, start: slice.start, end: slice.end })

  _ = checked_plan(Case { ..case, busy: case.busy + taken })
}

test "the largest numbers keep the rules" {
  most = Int.max_value()
  _ = checked_plan(Case {
    sizes: [most, most - 1, most, 1, most - 7],
    speeds: [most, each(1, most), most - 2, most / 3],
    arrivals: [
      Fraction(0),
      Fraction(1, most),
      Fraction(most - 1, most),
      Fraction(each(0, most)),
      Fraction(0),
    ],
    busy: [period(0, 1, most - 2, parts: most - 1), period(2, 1, most)],
  })
}
