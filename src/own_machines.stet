// Gives each job a machine of its own, so that nothing has to be swapped. In each function here,
// `jobs` and `machines` are ranked, and a job's own machine is the one of the same rank.
//
// Enough machines aren't all that it takes. Sizes 5, 5 on speeds 2, 1 would end at 5 this way, and
// end at 10/3 with a swap. The earliest finish matters more, so then no job gets its own.

import ./calendar { BusyPeriod }
import ./fraction { Fraction }
import ./timetable { Slice }

// Returns a slice for each job on its own machine, or none if there are too few machines or that
// would delay the finish.
pub fn slice_jobs(sizes: [Int], speeds: [Int], jobs: [Size], machines: [Size]) -> List<Slice>? {
  if machines.size < jobs.size { return none }

  // Nothing can speed up the largest job, but one that took longer could borrow its machine. This
  // makes no fractions, so it costs next to nothing in a call that needs swaps after all.
  for rank, job in jobs {
    if i128(sizes[job]) * speeds[machines[0]] > i128(sizes[jobs[0]]) * speeds[machines[rank]] {
      return none
    }
  }

  side_by_side(sizes, speeds, jobs, machines)
}

// Starts each job at 0 on its own machine. The slices are in order of their machines.
fn side_by_side(sizes: [Int], speeds: [Int], jobs: [Size], machines: [Size]) -> List<Slice> {
  var slices = List<Slice>()
  for rank, job in jobs {
    machine = machines[rank]
    end = Fraction(sizes[job], speeds[machine])
    slices.push(Slice { job, machine, start: Fraction(0), end })
  }

  slices.sort_by_int(slice => slice.machine)
  slices
}

// Like `slice_jobs`, but each slice starts when its job arrives, and the result is also none if one
// would overlap a busy period. They're in order of their starts and then of their machines.
pub fn slice_jobs_around(
  sizes: [Int],
  speeds: [Int],
  jobs: [Size],
  machines: [Size],
  arrivals: [Fraction],
  busy: [BusyPeriod],
  finish: Fraction,
) -> List<Slice>? {
  if machines.size < jobs.size { return none }
  var slices = List<Slice>()
  for rank, job in jobs {
    (machine, start) = (machines[rank], arrivals[job])
    end = start.add(Fraction(sizes[job], speeds[machine]))
    if end.compare(finish) > 0 { return none }
    slices.push(Slice { job, machine, start, end })
  }

  if not avoid_all(slices, busy, speeds.size) { return none }
  slices.sort_with(timetable.comes_before)
  slices
}

// Whether no slice overlaps a period. Each has to be on a different machine.
fn avoid_all(slices: [Slice], busy: [BusyPeriod], machine_count: Size) -> Bool {
  var slice_on: List<Size?> = List.filled(machine_count, none)
  for at, slice in slices { slice_on[slice.machine] = at }

  not busy.any(period => slice_on[period.machine] is some(at) and overlaps(slices[at], period))
}

fn overlaps(slice: Slice, period: BusyPeriod) -> Bool {
  period.start.compare(slice.end) < 0
    and slice.start.compare(period.end) < 0
    and period.start.compare(period.end) < 0
}
