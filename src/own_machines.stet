// Gives each job a machine of its own, so that nothing has to be swapped. In each function here,
// `jobs` and `machines` are ranked, and a job's own machine is the one of the same rank.
//
// Enough machines aren't all that it takes. Sizes 5, 5 on speeds 2, 1 would end at 5 this way, and
// end at 10/3 with a swap. The earliest finish matters more, so then no job gets its own.

part proofs/own_machines

import ./availability
import ./bottleneck { Bottleneck, is_ranking }
import ./calendar { BusyPeriod }
import ./fraction { Fraction }
import ./runs { Run }
import ./timetable { Slice }

// Whether each job has just one slice, which is on its own machine, and there are no others.
pub spec fn are_own(slices: [Slice], jobs: [Size], machines: [Size]) -> Bool {
  slices.size == jobs.size <= machines.size
    and share_nothing(slices)
    and (every rank in 0..jobs.size {
      any slice in slices { slice.job == jobs[rank] and slice.machine == machines[rank] }
    })
    and every slice in slices {
      any rank in 0..jobs.size { slice.job == jobs[rank] and slice.machine == machines[rank] }
    }
}

pub spec fn share_nothing(slices: [Slice]) -> Bool {
  every j in 0..slices.size {
    every i in 0..j {
      slices[i].job != slices[j].job and slices[i].machine != slices[j].machine
    }
  }
}

// Whether each job has an own machine, which could do it between 0 and `finish`.
pub spec fn would_fit(
  sizes: [Int],
  speeds: [Int],
  jobs: [Size],
  machines: [Size],
  finish: Fraction,
) -> Bool {
  require is_ranking(sizes, jobs), is_ranking(speeds, machines)

  jobs.size <= machines.size and every rank in 0..jobs.size {
    sizes[jobs[rank]] * finish.bottom() <= speeds[machines[rank]] * finish.top()
  }
}

// Whether each job has an own machine, and takes no longer there than the largest does on its own.
pub spec fn largest_takes_longest(
  sizes: [Int],
  speeds: [Int],
  jobs: [Size],
  machines: [Size],
) -> Bool {
  require is_ranking(sizes, jobs), is_ranking(speeds, machines)

  jobs.size <= machines.size and every rank in 0..jobs.size {
    sizes[jobs[rank]] * speeds[machines[0]] <= sizes[jobs[0]] * speeds[machines[rank]]
  }
}

// Whether each job has an own machine, which could do it from its arrival without passing `finish`
// or overlapping a busy period.
pub spec fn would_fit_around(
  sizes: [Int],
  speeds: [Int],
  jobs: [Size],
  machines: [Size],
  arrivals: [Fraction],
  busy: [BusyPeriod],
  finish: Fraction,
) -> Bool {
  require is_ranking(sizes, jobs), is_ranking(speeds, machines), arrivals.size == sizes.size

  jobs.size <= machines.size and every rank, job in jobs {
    run = Run { start: arrivals[job], size: sizes[job], speed: speeds[machines[rank]] }
    run.ends_by(finish) and run.avoids_periods(machines[rank], busy)
  }
}

// Returns a slice for each job on its own machine, or none if there are too few machines or that
// would delay the finish.
pub fn assign(sizes: [Int], speeds: [Int], jobs: [Size], machines: [Size]) -> List<Slice>? {
  proved require is_ranking(sizes, jobs), is_ranking(speeds, machines)
  claim (result is not none) == largest_takes_longest(sizes, speeds, jobs, machines)
  claim if result is some(slices) {
    are_own(slices, jobs, machines) and every slice in slices { is_whole_job(slice, sizes, speeds) }
  }

  claim if result is some(slices) and not jobs.is_empty() {
    timetable.ends_at(slices, Fraction(sizes[jobs[0]], speeds[machines[0]]))
  }

  if machines.size < jobs.size { return none }

  // Nothing can speed up the largest job, but one that took longer could borrow its machine. This
  // makes no fractions, so it costs next to nothing in a call that needs swaps after all.
  for rank, job in jobs {
    if i128(sizes[job]) * speeds[machines[0]] > i128(sizes[jobs[0]]) * speeds[machines[rank]] {
      return none
    }
  }

  side_by_side(sizes, speeds, jobs, machines)
}

// Starts each job at 0 on its own machine. The slices are in order of their machines.
fn side_by_side(sizes: [Int], speeds: [Int], jobs: [Size], machines: [Size]) -> List<Slice> {
  proved require is_ranking(sizes, jobs), is_ranking(speeds, machines), jobs.size <= machines.size
  claim are_own(result, jobs, machines)
  claim every slice in result { is_whole_job(slice, sizes, speeds) }
  claim jobs.is_empty() or timetable.ends_at(result, Fraction(sizes[jobs[0]], speeds[machines[0]]))

  var slices = List<Slice>()
  for rank, job in jobs {
    invariant slices.size == rank and are_paired(slices, jobs, machines)
    invariant rank == 0 or slices[0].end == Fraction(sizes[jobs[0]], speeds[machines[0]])

    machine = machines[rank]
    end = Fraction(sizes[job], speeds[machine])
    slices.push(Slice { job, machine, start: Fraction(0), end })
  }

  spec unsorted = slices
  slices.sort_by_int(slice => slice.machine)
  proof any_order_will_do(sizes, speeds, jobs, machines, unsorted, slices)
  slices
}

// Like `assign`, but each slice starts when its job arrives, and the result is also none if one
// would overlap a busy period. They're in order of their starts and then of their machines.
pub fn assign_around(
  sizes: [Int],
  speeds: [Int],
  jobs: [Size],
  machines: [Size],
  arrivals: [Fraction],
  busy: [BusyPeriod],
  finish: Fraction,
) -> List<Slice>? {
  proved require is_ranking(sizes, jobs), is_ranking(speeds, machines), arrivals.size == sizes.size
  claim (result is not none)
    == would_fit_around(sizes, speeds, jobs, machines, arrivals, busy, finish)
  claim if result is some(slices) {
    are_own(slices, jobs, machines) and runs.start_on_arrival(arrivals, slices)
  }

  if machines.size < jobs.size { return none }
  var slices = List<Slice>()
  for rank, job in jobs {
    invariant slices.size == rank and are_paired(slices, jobs, machines)
    invariant every slice in slices {
      runs.is_from_arrival(slice, sizes, speeds, arrivals) and slice.end.is_at_most(finish)
    }

    (machine, start) = (machines[rank], arrivals[job])
    end = runs.end_of(start, sizes[job], speeds[machine])
    if end.compare(finish) > 0 { return none }
    slices.push(Slice { job, machine, start, end })
  }

  if not avoid_all(slices, busy, speeds.size) { return none }
  spec unsorted = slices
  slices.sort_with(timetable.comes_before)
  proof any_order_will_do(sizes, speeds, jobs, machines, unsorted, slices)
  slices
}

// With one slice on each machine, this needn't sort the periods as `availability.check` does.
fn avoid_all(slices: [Slice], busy: [BusyPeriod], machine_count: Size) -> Bool {
  proved require share_nothing(slices)
  claim result == availability.no_busy_machine_runs(busy, slices)

  var slice_on: List<Size?> = List.filled(machine_count, none)
  for at, slice in slices {
    invariant every i in 0..at {
      slices[i].machine < machine_count and slice_on[slices[i].machine] == i
    }

    invariant every machine in 0..machine_count {
      if slice_on[machine] is some(i) { i < at and slices[i].machine == machine }
    }

    slice_on[slice.machine] = at
  }

  not busy.any(period => slice_on[period.machine] is some(at) and overlaps(slices[at], period))
}

fn overlaps(slice: Slice, period: BusyPeriod) -> Bool {
  period.start.compare(slice.end) < 0
    and slice.start.compare(period.end) < 0
    and period.start.compare(period.end) < 0
}
