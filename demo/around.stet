// Charges three batteries that come back at different times, around a booking of the fast charger.
// Then it fits in one more, without changing that plan. Doing that for hundreds of jobs gets slow,
// and README.md says what to do instead.

import jobslice { BusyPeriod, Fraction, Schedule }

fn show(plan: Schedule) {
  Console.print("done at {plan.finish}, because of jobs {plan.bottleneck.jobs}")
  for slice in plan.slices {
    Console.print("job {slice.job} on machine {slice.machine}: {slice.start} to {slice.end}")
  }
}

fn main() {
  speeds = [3, 1]
  arrivals = [Fraction(0), Fraction(1, 2), Fraction(2)]
  var busy: List<BusyPeriod> = [BusyPeriod { machine: 0, start: Fraction(1), end: Fraction(3) }]
  plan = jobslice.schedule_around([10, 1, 1], speeds, arrivals, busy)
  show(plan)

  for slice in plan.slices {
    busy.push(BusyPeriod { machine: slice.machine, start: slice.start, end: slice.end })
  }

  show(jobslice.schedule_around([2], speeds, [Fraction(4)], busy))
}
