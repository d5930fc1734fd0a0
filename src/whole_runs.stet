// Runs each job whole from its arrival, on the fastest machine that's free until it's done. Unlike
// in own_machines.stet, a machine can take one job after another, so this suits a steady stream.
//
// The jobs choose in order of arrival, so each machine's periods are gone through only once.

import ./calendar { BusyPeriod }
import ./fraction { Fraction }
import ./timetable { Slice }

// The end of the slice or period that a machine was last seen in, and the periods that are still to
// be looked at. None of those is empty, and the one that starts first is listed last.
type Diary { taken_until: Fraction, periods: List<BusyPeriod> }

// Returns a slice for each job, in order of their starts and then of their machines, or none if a
// job gets no machine or would end after `finish`. `queue` has the jobs in order of arrival and
// then of rank, and `machines` are ranked.
pub fn slice_jobs(
  sizes: [Int],
  speeds: [Int],
  queue: [Size],
  machines: [Size],
  arrivals: [Fraction],
  busy: [BusyPeriod],
  finish: Fraction,
) -> List<Slice>? {
  var diaries = diaries_of(busy, speeds.size), slices = List<Slice>()
  for job in queue {
    slice = try place(job, sizes[job], arrivals[job], speeds, machines, edit diaries)
    if slice.end.compare(finish) > 0 { return none }
    slices.push(slice)
  }

  slices.sort_with(timetable.comes_before)
  slices
}

fn diaries_of(busy: [BusyPeriod], machine_count: Size) -> List<Diary> {
  var diaries = List.filled(machine_count, Diary { taken_until: Fraction(0), periods: [] })
  for period in busy {
    if period.start.compare(period.end) < 0 { diaries[period.machine].periods.push(period) }
  }

  for edit diary in diaries {
    diary.periods.sort_with((a, b) => a.start.compare(b.start) > 0)
  }

  diaries
}

// Books the first of the machines that can do the whole job from `start`, if any can.
fn place(
  job: Size,
  size: Int,
  start: Fraction,
  speeds: [Int],
  machines: [Size],
  edit diaries: List<Diary>,
) -> Slice? {
  // The job's end on the last machine that was tried. No later machine is faster, so this rules out
  // most of them without the cost of making a fraction.
  var end = start
  for machine in machines {
    edit diary = diaries[machine]
    if not diary.turn_to(start) or diary.has_period_before(end) { continue }
    end = start.add(Fraction(size, speeds[machine]))
    if diary.has_period_before(end) { continue }
    diary.taken_until = end
    return Slice { job, machine, start, end }
  }

  none
}

// Returns whether the machine is free at this time. If it is, only the periods that start later are
// left. No later call may give an earlier time.
fn Diary.turn_to(edit self, time: Fraction) -> Bool {
  while @taken_until.compare(time) <= 0 {
    first = @periods.last() else return true
    if first.start.compare(time) > 0 { return true }
    @taken_until = @periods.remove(@periods.size - 1).end
  }

  false
}

fn Diary.has_period_before(self, time: Fraction) -> Bool {
  @periods.last() is some(first) and first.start.compare(time) < 0
}
