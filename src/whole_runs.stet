// Runs each job whole from its arrival, on the fastest machine that's free until it's done. Unlike
// in own_machines.stet, a machine can take one job after another, so this suits a steady stream.
//
// The jobs choose in order of arrival, so each machine's periods are gone through only once.

part proofs/whole_runs

import ./bottleneck { is_ranking, outranks }
import ./calendar { BusyPeriod, chooses_before, is_queue }
import ./fraction { Fraction }
import ./runs { Run }
import ./sorting
import ./timetable { Slice }

// A call's arguments, and a machine for each job. Those of jobs of size 0 are ignored.
pub spec data Choice {
  sizes: List<Int>,
  speeds: List<Int>,
  arrivals: List<Fraction>,
  busy: List<BusyPeriod>,
  machine_of: List<Size>,
}

// Whether each job has the fastest machine that's free for it, and ends there by `finish`.
pub spec fn Choice.works(self, finish: Fraction) -> Bool {
  opaque

  @sizes.size == @arrivals.size == @machine_of.size and every job, machine in @machine_of {
    if @sizes[job] > 0 {
      machine < @speeds.size
        and @speeds[machine] > 0
        and @is_free(machine, job)
        and @run_of(job, machine).ends_by(finish)
        and every other in 0..@speeds.size {
          not (outranks(@speeds, other, machine) and @is_free(other, job))
        }
    }
  }
}

// Whether the job could run whole on this machine from its arrival. The jobs that chose before it
// started no later, so those that are there have to be done by then.
pub spec fn Choice.is_free(self, machine: Int, job: Int) -> Bool {
  require 0 <= machine < @speeds.size, 0 <= job < @sizes.size
  require @sizes.size == @arrivals.size == @machine_of.size

  @run_of(job, machine).avoids_periods(machine, @busy) and every other, size in @sizes {
    if size > 0
        and @machine_of[other] == machine
        and chooses_before(@sizes, @arrivals, other, job) {
      @run_of(other, machine).ends_by(@arrivals[job])
    }
  }
}

pub spec fn Choice.run_of(self, job: Int, machine: Int) -> Run {
  require 0 <= job < @sizes.size == @arrivals.size, 0 <= machine < @speeds.size

  Run { start: @arrivals[job], size: @sizes[job], speed: @speeds[machine] }
}

// Whether each slice starts when its job arrives, on the machine that was chosen for it.
pub spec fn Choice.is_followed_by(self, slices: [Slice]) -> Bool {
  runs.start_on_arrival(@arrivals, slices)
    and every slice in slices { @machine_of.get(slice.job) == slice.machine }
}

// The end of the slice or period that a machine was last seen in, and the periods that are still to
// be looked at. None of those is empty, and the one that starts first is listed last.
type Diary { taken_until: Fraction, periods: List<BusyPeriod> }
  claim every period in @periods { not period.end.is_at_most(period.start) }
  claim every j in 0..@periods.size {
    every i in 0..j { @periods[j].start.is_at_most(@periods[i].start) }
  }

// Returns a slice for each job, in order of their starts and then of their machines, or none if a
// job gets no machine or would end after `finish`.
pub fn book_all(
  sizes: [Int],
  speeds: [Int],
  queue: [Size],
  machines: [Size],
  arrivals: [Fraction],
  busy: [BusyPeriod],
  finish: Fraction,
) -> List<Slice>? {
  proved require is_queue(queue, sizes, arrivals), is_ranking(speeds, machines)
  proved require every arrival in arrivals { arrival.top() >= 0 }
  claim if result is some(slices) { slices.size == queue.size }
  claim every machine_of: List<Size> {
    choice = Choice { sizes, speeds, arrivals, busy, machine_of }
    if choice.works(finish) { result is some(slices) and choice.is_followed_by(slices) }
  }

  var diaries = diaries_of(busy, speeds.size), slices = List<Slice>()
  for at, job in queue {
    invariant slices.size == at and are_whole(slices, queue, sizes, speeds, arrivals)
    invariant at == queue.size or are_kept(diaries, speeds.size, busy, slices, arrivals[queue[at]])

    // If the rule works, every job so far has the machine that it gives.
    invariant every machine_of: List<Size> {
      choice = Choice { sizes, speeds, arrivals, busy, machine_of }
      if choice.works(finish) { choice.is_followed_by(slices) }
    }

    spec before = diaries
    placed = place(job, sizes[job], arrivals[job], speeds, machines, edit diaries)
    prove every machine_of: List<Size> {
      if (Choice { sizes, speeds, arrivals, busy, machine_of }).works(finish) {
        placed is some(run) and machine_of.get(job) == run.machine and run.end.is_at_most(finish)
      }
    } by {
      next_is_as_chosen(
        Choice { sizes, speeds, arrivals, busy, machine_of },
        finish,
        queue,
        before,
        slices,
        placed,
      )
    }

    slice = try placed
    if slice.end.compare(finish) > 0 { return none }
    proof if at + 1 < queue.size {
      still_kept(before, diaries, busy, slices, slice, arrivals[queue[at + 1]])
    }

    slices.push(slice)
  }

  slices.sort_with(timetable.comes_before)
  slices
}

fn diaries_of(busy: [BusyPeriod], machine_count: Size) -> List<Diary> {
  claim every now: Fraction {
    if now.top() >= 0 { are_kept(result, machine_count, busy, [], now) }
  }

  var periods = List.filled(machine_count, List<BusyPeriod>())
  for at, period in busy {
    invariant periods.size == machine_count
    invariant every machine in 0..machine_count {
      are_periods_of(periods[machine], machine, busy[..at])
    }

    if period.start.compare(period.end) < 0 { periods[period.machine].push(period) }
  }

  var diaries = List<Diary>()
  for machine, own in periods {
    invariant diaries.size == machine
    invariant every i in 0..machine { diaries[i].is_new(i, busy) }

    diaries.push(Diary(own))
  }

  diaries
}

fn Diary.new(take periods: List<BusyPeriod>) -> Diary {
  proved require every period in periods { not period.end.is_at_most(period.start) }
  claim result.taken_until.top() == 0 and is_permutation(result.periods, old periods)

  sorting.by_time(edit periods, period => period.start, (_, _) => false)
  periods.reverse()
  Diary { taken_until: Fraction(0), periods }
}

// Books the first of the machines that can do the whole job from `start`, if any can.
fn place(
  job: Size,
  size: Int,
  start: Fraction,
  speeds: [Int],
  machines: [Size],
  edit diaries: List<Diary>,
) -> Slice? {
  proved require size > 0, is_ranking(speeds, machines), diaries.size == speeds.size
  claim is_first_fit(result, job, size, start, speeds, old diaries)
  claim if result is some(slice) { have_booked(old diaries, diaries, slice) }

  // The job's end on the last machine that was tried. No later machine is faster, so this rules out
  // most of them without the cost of making a fraction.
  var least_end = start
  for rank, machine in machines {
    invariant every i in 0..speeds.size { diaries[i].is_like((old diaries)[i], start) }
    invariant every i in 0..rank {
      not (old diaries)[machines[i]].allows(Run { start, size, speed: speeds[machines[i]] })
    }

    invariant rank == machines.size
      or (Run { start, size, speed: speeds[machines[rank]] }).lasts_until(least_end)

    spec run = Run { start, size, speed: speeds[machine] }
    edit diary = diaries[machine]
    is_free = diary.turn_to(start)
    proof if is_free { first_period_decides(diary, run) }
    if is_free and not diary.has_period_before(least_end) {
      end = runs.end_of(start, size, speeds[machine])
      if diary.book(end) { return Slice { job, machine, start, end } }
      least_end = end
    }

    proof if rank + 1 < machines.size {
      runs.slower_lasts_as_long(run, speeds[machines[rank + 1]], least_end)
    }
  }

  none
}

// Takes the machine up to `end`, unless a period starts before then.
fn Diary.book(edit self, end: Fraction) -> Bool {
  claim every run: Run {
    if run.size > 0 and run.speed > 0 and (old self).is_turned_to(run.start) and run.ends_at(end) {
      result == (old self).allows(run) and if result { @has_booked(old self, run.start, end) }
    }
  }

  claim result or identical(self, old self)

  if @has_period_before(end) { return false }
  @taken_until = end
  true
}

// Returns whether the machine is free at this time. If it is, only the periods that start later are
// left. No later call may give an earlier time.
fn Diary.turn_to(edit self, time: Fraction) -> Bool {
  claim @is_like(old self, time) and result == @taken_until.is_at_most(time)
  claim if result { @is_turned_to(time) }

  while @taken_until.compare(time) <= 0 {
    invariant @is_like(old self, time)
    decreases @periods.size

    first = @periods.last() else return true
    if first.start.compare(time) > 0 { return true }
    @taken_until = @periods.remove(@periods.size - 1).end
  }

  false
}

fn Diary.has_period_before(self, time: Fraction) -> Bool {
  @periods.last() is some(first) and first.start.compare(time) < 0
}
