import random
import ./bottleneck
import ./calendar { BusyPeriod }
import ./slowest
import /tests/support/inputs
import /tests/support/model { Case }
import /tests/support/shorthand { listing, period, times }

// Returns the case's draft, having checked that it does every job by the earliest finish.
fn draft_of(case: Case) -> List<Slice> {
  Case { sizes, speeds, arrivals, busy } = case
  (jobs, machines) = (bottleneck.ranked(sizes), bottleneck.ranked(speeds))
  finish = slowest.find(sizes, speeds, arrivals, busy).time
  spans = calendar.spans(jobs, machines, speeds.size, arrivals, busy, finish)
  slices = fit_around(sizes, speeds, calendar.by_arrival(jobs, sizes, arrivals), spans)
  expect timetable.check(sizes, speeds, slices, finish)
  slices
}

test "a job may wait for a slow machine, though a fast one is idle" {
  busy: List<BusyPeriod> = [period(1, 1, 3)]
  case = Case { sizes: [1, 2, 30], speeds: [3, 1], arrivals: times([0, 0, 5]), busy }
  expect listing(draft_of(case)) == ["1@1 0..1", "1@1 3..4", "0@1 4..5", "2@0 5..15"]
}

test "a draft fits around the arrivals and the busy periods" (seed: u64) {
  var rng = random.new(seed)
  case = inputs.random_case(edit rng, 12, 6)
  for slice in draft_of(case) { expect case.allows(slice) }
}
