// A run is a job that's done whole, on one machine and without a stop. Both ways of avoiding swaps,
// in own_machines.stet and whole_runs.stet, give each job a run from its arrival.

part proofs/runs

import ./calendar { BusyPeriod }
import ./fraction { Fraction }
import ./timetable { Slice }

pub spec data Run { start: Fraction, size: Int, speed: Int }

// Whether start + size / speed is at most this time.
pub spec fn Run.ends_by(self, time: Fraction) -> Bool {
  opaque
  (@start.top() * @speed + @size * @start.bottom()) * time.bottom()
    <= time.top() * (@start.bottom() * @speed)
}

pub spec fn Run.ends_at(self, end: Fraction) -> Bool {
  every time: Fraction { end.is_at_most(time) == @ends_by(time) }
}

// Whether it would overlap none of this machine's busy periods.
pub spec fn Run.avoids_periods(self, machine: Int, busy: [BusyPeriod]) -> Bool {
  every period in busy {
    period.machine != machine
      or period.end.is_at_most(period.start)
      or period.end.is_at_most(@start)
      or @ends_by(period.start)
  }
}

pub spec fn start_on_arrival(arrivals: [Fraction], slices: [Slice]) -> Bool {
  every slice in slices {
    slice.job < arrivals.size
      and slice.start.is_ratio(arrivals[slice.job].top(), arrivals[slice.job].bottom())
  }
}

// Whether the slice is its job's run on its machine, from the job's arrival.
pub spec fn is_from_arrival(
  slice: Slice,
  sizes: [Int],
  speeds: [Int],
  arrivals: [Fraction],
) -> Bool {
  if slice.job >= sizes.size or slice.machine >= speeds.size { return false }
  run = Run { start: slice.start, size: sizes[slice.job], speed: speeds[slice.machine] }
  arrivals.size == sizes.size and slice.start == arrivals[slice.job] and run.ends_at(slice.end)
}

// Returns the time when a run ends.
pub fn end_of(start: Fraction, size: Int, speed: Int) -> Fraction {
  proved require speed > 0
  claim (Run { start, size, speed }).ends_at(result)

  length = Fraction(size, speed)
  end = start.add(length)
  proof end_is_exact(Run { start, size, speed }, length, end)
  end
}
