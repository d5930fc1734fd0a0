// What it is for slices to respect arrivals and busy periods, and a check of that which is proved
// to let no bad slice through.

import ./calendar { BusyPeriod }
import ./fraction { Fraction }
import ./timetable { Slice }

pub spec fn no_job_runs_early(arrivals: [Fraction], slices: [Slice]) -> Bool {
  every slice in slices {
    slice.job < arrivals.size and arrivals[slice.job].is_at_most(slice.start)
  }
}

pub spec fn no_busy_machine_runs(busy: [BusyPeriod], slices: [Slice]) -> Bool {
  every slice in slices {
    every period in busy { avoids(slice, period) }
  }
}

// A slice can run straight through an empty period.
pub spec fn avoids(slice: Slice, period: BusyPeriod) -> Bool {
  slice.machine != period.machine
    or period.end.is_at_most(period.start)
    or slice.end.is_at_most(period.start)
    or period.end.is_at_most(slice.start)
}

// So that it needn't compare every pair, this also needs the slices to be in order of start.
pub fn check(
  machine_count: Size,
  arrivals: [Fraction],
  busy: [BusyPeriod],
  slices: [Slice],
) -> Bool {
  claim if result {
    no_job_runs_early(arrivals, slices) and no_busy_machine_runs(busy, slices)
  }

  var periods = copy busy
  periods.sort_with((a, b) => a.start.compare(b.start) < 0)
  slices.all(slice => arrivals[slice.job].compare(slice.start) <= 0)
    and take_turns(machine_count, periods, slices)
}

// Goes through both lists in order of start. Whatever starts has to wait for all that the other
// list has had on its machine.
fn take_turns(machine_count: Size, periods: [BusyPeriod], slices: [Slice]) -> Bool {
  claim if result { no_busy_machine_runs(periods, slices) }

  var runs_until = List.filled(machine_count, Fraction(0)), busy_until = copy runs_until
  var next_slice: Size = 0, next_period: Size = 0
  while next_slice < slices.size or next_period < periods.size {
    invariant next_slice <= slices.size and next_period <= periods.size
    invariant every i in 0..next_slice {
      slices[i].machine < machine_count and slices[i].end.is_at_most(runs_until[slices[i].machine])
    }

    invariant every j in 0..next_period {
      periods[j].end.is_at_most(periods[j].start)
        or (periods[j].machine < machine_count
          and periods[j].end.is_at_most(busy_until[periods[j].machine]))
    }

    invariant every i in 0..next_slice {
      every j in 0..next_period { avoids(slices[i], periods[j]) }
    }

    decreases slices.size - next_slice + periods.size - next_period

    is_slice_next = next_period == periods.size
      or (next_slice < slices.size
        and slices[next_slice].start.compare(periods[next_period].start) <= 0)
    if is_slice_next {
      Slice { machine, start, end, .. } = slices[next_slice]
      if busy_until[machine].compare(start) > 0 { return false }
      runs_until[machine] = runs_until[machine].max(end)
      next_slice += 1
    } else {
      BusyPeriod { machine, start, end } = periods[next_period]
      if start.compare(end) < 0 {
        if runs_until[machine].compare(start) > 0 { return false }
        busy_until[machine] = busy_until[machine].max(end)
      }

      next_period += 1
    }
  }

  true
}

pub proof fn none_is_early(
  sizes: [Int],
  speeds: [Int],
  arrivals: [Fraction],
  slices: [Slice],
  finish: Fraction,
) {
  require timetable.is_timetable(sizes, speeds, slices, finish)
  require arrivals.size == sizes.size, every arrival in arrivals { arrival.top() == 0 }
  claim no_job_runs_early(arrivals, slices)
}
