// Holds a timetable to the rules and to the slow model, in the plainest way, using only what a user
// can call.

import jobslice { Fraction, Schedule, Slice }
import ./model { Case, largest_first }
import ./shorthand { is_before }

pub fn plan_of(case: Case) -> Schedule {
  jobslice.schedule_around(case.sizes, case.speeds, case.arrivals, case.busy)
}

pub fn finish_of(case: Case) -> Fraction {
  jobslice.earliest_finish_around(case.sizes, case.speeds, case.arrivals, case.busy)
}

// Returns the case's timetable, once it's seen to keep every rule.
pub fn checked_plan(case: Case) -> Schedule {
  plan = plan_of(case)
  expect plan.finish == finish_of(case)
  expect_no_clashes(plan)
  expect_exact_sizes(plan, case.sizes, case.speeds)
  expect plan.slices.all(slice => case.allows(slice))
  expect_bottleneck(plan, case)
  expect_no_gaps(plan, case)
  expect_few_interruptions(plan, case)
  expect_no_needless_swaps(plan, case)
  plan
}

pub fn expect_no_clashes(plan: Schedule) {
  for index, slice in plan.slices {
    expect not is_before(slice.start, Fraction(0)) and is_before(slice.start, slice.end)
    expect not is_before(plan.finish, slice.end)
    for earlier in plan.slices[..index] {
      if earlier.job == slice.job or earlier.machine == slice.machine {
        expect not overlap(earlier, slice)
      }

      expect is_before(earlier.start, slice.start)
        or (earlier.start == slice.start and earlier.machine < slice.machine)
    }
  }
}

fn overlap(a: Slice, b: Slice) -> Bool { is_before(a.start, b.end) and is_before(b.start, a.end) }

pub fn expect_exact_sizes(plan: Schedule, sizes: [Int], speeds: [Int]) {
  var done = sizes.map(_ => Fraction(0))
  for slice in plan.slices {
    expect speeds[slice.machine] > 0
    done[slice.job] = done[slice.job].add(slice.end.sub(slice.start).mul_int(speeds[slice.machine]))
  }

  expect done == sizes.map(size => Fraction(size))
}

// Jobs get machines of their own if they can, and otherwise run whole if they can.
fn expect_no_needless_swaps(plan: Schedule, case: Case) {
  by_job = plan.slices.sorted_by(slice => slice.job)
  if case.own_slices(plan.finish) is some(own) and own.all(slice => case.allows(slice)) {
    expect plan.interruptions == 0 and by_job == own
  } else if case.whole_runs() is some(runs)
      and not runs.any(run => is_before(plan.finish, run.end)) {
    expect plan.interruptions == 0 and by_job == runs
  }
}

fn expect_bottleneck(plan: Schedule, case: Case) {
  jobs = plan.bottleneck.jobs
  expect jobs == largest_first(case.sizes).filter(job => jobs.has(job))
  expect jobs.is_empty() or case.time_of(jobs) == plan.finish
  if case.sizes.size <= 6 { expect (jobs, plan.finish) == case.slowest() }

  own = plan.slices.filter(slice => jobs.has(slice.job))
  expect plan.bottleneck.machines
    == largest_first(case.speeds).filter(it => own.any(slice => slice.machine == it))
}

// A gap could only begin when something changes or a slice ends.
fn expect_no_gaps(plan: Schedule, case: Case) {
  for now in case.moments() + plan.slices.map(slice => slice.end) {
    to_come = plan.slices.filter(slice => is_before(now, slice.end))
    is_waiting = to_come.any(slice => not is_before(now, case.arrivals[slice.job]))
    if is_waiting and not case.free_speeds(now).is_empty() {
      expect to_come.any(slice => not is_before(now, slice.start))
    }
  }
}

fn expect_few_interruptions(plan: Schedule, case: Case) {
  var interruptions = 0
  for index, slice in plan.slices {
    later = plan.slices[index + 1..].filter(other => other.job == slice.job)
    expect not later.any(other => other.machine == slice.machine and other.start == slice.end)
    if not later.is_empty() { interruptions += 1 }
  }

  changes = case.moments().count(moment => moment.sign() > 0 and is_before(moment, plan.finish))
  expect plan.interruptions == interruptions
  expect interruptions <= 2 * case.speeds.count(speed => speed > 0) * (changes + 1)
}
