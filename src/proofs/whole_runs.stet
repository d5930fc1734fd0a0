// Why the diaries tell which machines are free, and so give each job the machine that the rule
// does.

part of whole_runs

// Whether the run takes some time, and starts no earlier than now.
spec fn is_ahead(run: Run, now: Fraction) -> Bool {
  run.size > 0 and run.speed > 0 and now.is_at_most(run.start)
}

spec fn Diary.allows(self, run: Run) -> Bool {
  @taken_until.is_at_most(run.start) and every period in @periods {
    period.end.is_at_most(run.start) or run.ends_by(period.start)
  }
}

// Whether the two allow the same runs from now on.
spec fn Diary.is_like(self, other: Diary, now: Fraction) -> Bool {
  every run: Run {
    if is_ahead(run, now) { @allows(run) == other.allows(run) }
  }
}

spec fn Diary.has_booked(self, before: Diary, start: Fraction, end: Fraction) -> Bool {
  every run: Run {
    if is_ahead(run, start) {
      @allows(run) == (before.allows(run) and end.is_at_most(run.start))
    }
  }
}

// Whether the machine is free at this time, and only the periods that start later are left.
spec fn Diary.is_turned_to(self, time: Fraction) -> Bool {
  @taken_until.is_at_most(time)
    and if @periods.last() is some(next) { not next.start.is_at_most(time) }
}

proof fn first_period_decides(diary: Diary, run: Run) {
  require run.size > 0, run.speed > 0, diary.is_turned_to(run.start)
  claim diary.allows(run)
    == if diary.periods.last() is some(next) { run.ends_by(next.start) } else { true }
}

spec fn are_periods_of(periods: [BusyPeriod], machine: Int, busy: [BusyPeriod]) -> Bool {
  identical(
    periods,
    busy.filter(period => period.machine == machine and not period.end.is_at_most(period.start)),
  )
}

spec fn Diary.is_new(self, machine: Int, busy: [BusyPeriod]) -> Bool {
  every now: Fraction {
    if now.top() >= 0 { @is_kept(machine, busy, [], now) }
  }
}

// Whether, from now on, it allows just the runs that overlap no period and follow every slice.
spec fn Diary.is_kept(
  self,
  machine: Int,
  busy: [BusyPeriod],
  slices: [Slice],
  now: Fraction,
) -> Bool {
  every run: Run {
    if is_ahead(run, now) {
      @allows(run)
        == (run.avoids_periods(machine, busy)
          and every slice in slices { slice.machine != machine or slice.end.is_at_most(run.start) })
    }
  }
}

spec fn are_kept(
  diaries: [Diary],
  count: Int,
  busy: [BusyPeriod],
  slices: [Slice],
  now: Fraction,
) -> Bool {
  diaries.size == count
    and every machine, diary in diaries { diary.is_kept(machine, busy, slices, now) }
}

spec fn have_booked(before: [Diary], diaries: [Diary], slice: Slice) -> Bool {
  diaries.size == before.size and every machine, diary in diaries {
    if machine == slice.machine {
      diary.has_booked(before[machine], slice.start, slice.end)
    } else {
      diary.is_like(before[machine], slice.start)
    }
  }
}

proof fn still_kept(
  before: [Diary],
  diaries: [Diary],
  busy: [BusyPeriod],
  slices: [Slice],
  slice: Slice,
  now: Fraction,
) {
  require are_kept(before, before.size, busy, slices, slice.start),
    have_booked(before, diaries, slice)
  require slice.start.is_at_most(now)
  claim are_kept(diaries, before.size, busy, slices + [slice], now)
}

// Whether this is the job's run on the first machine in rank that allows it, or none if none does.
spec fn is_first_fit(
  placed: Slice?,
  job: Size,
  size: Int,
  start: Fraction,
  speeds: [Int],
  diaries: [Diary],
) -> Bool {
  require diaries.size == speeds.size

  slice = placed else return every machine, speed in speeds {
    speed <= 0 or not diaries[machine].allows(Run { start, size, speed })
  }

  if slice.machine >= speeds.size { return false }
  run = Run { start, size, speed: speeds[slice.machine] }
  slice.job == job
    and identical(slice.start, start)
    and run.speed > 0
    and run.ends_at(slice.end)
    and diaries[slice.machine].allows(run)
    and every other, speed in speeds {
      not (outranks(speeds, other, slice.machine)
        and diaries[other].allows(Run { start, size, speed }))
    }
}

// Whether the slices are whole runs of the queue's first jobs, from their arrivals.
spec fn are_whole(
  slices: [Slice],
  queue: [Size],
  sizes: [Int],
  speeds: [Int],
  arrivals: [Fraction],
) -> Bool {
  slices.size <= queue.size and every at, slice in slices {
    slice.job == queue[at] and runs.is_from_arrival(slice, sizes, speeds, arrivals)
  }
}

// The slices so far are those of the jobs that choose before the next one. So the diaries allow it
// just the machines that are free for it.
proof fn next_is_as_chosen(
  choice: Choice,
  finish: Fraction,
  queue: [Size],
  diaries: [Diary],
  slices: [Slice],
  placed: Slice?,
) {
  (sizes, speeds, arrivals) = (choice.sizes, choice.speeds, choice.arrivals)
  (busy, machine_of) = (choice.busy, choice.machine_of)

  require is_queue(queue, sizes, arrivals), slices.size < queue.size

  job = queue[slices.size]

  require are_whole(slices, queue, sizes, speeds, arrivals)
  require are_kept(diaries, speeds.size, busy, slices, arrivals[job])
  require is_first_fit(placed, job, sizes[job], arrivals[job], speeds, diaries)
  require if choice.works(finish) { choice.is_followed_by(slices) }

  claim if choice.works(finish) {
    placed is some(run) and machine_of.get(job) == run.machine and run.end.is_at_most(finish)
  }

  if choice.works(finish) {
    prove every machine, speed in speeds {
      speed <= 0
        or diaries[machine].allows(choice.run_of(job, machine)) == choice.is_free(machine, job)
    } by {
      earlier_jobs_have_slices(choice, queue, slices, machine)
    }
  }
}

proof fn earlier_jobs_have_slices(choice: Choice, queue: [Size], slices: [Slice], machine: Int) {
  (sizes, speeds, arrivals) = (choice.sizes, choice.speeds, choice.arrivals)

  require is_queue(queue, sizes, arrivals), slices.size < queue.size, 0 <= machine < speeds.size

  job = queue[slices.size]

  require are_whole(slices, queue, sizes, speeds, arrivals)
  require choice.machine_of.size == sizes.size, choice.is_followed_by(slices)

  claim choice.is_free(machine, job)
    == (choice.run_of(job, machine).avoids_periods(machine, choice.busy) and every slice in slices {
      slice.machine != machine or slice.end.is_at_most(arrivals[job])
    })

  prove every slice in slices {
    sizes[slice.job] > 0 and chooses_before(sizes, arrivals, slice.job, job)
  }

  prove every other, size in sizes {
    if size > 0 and chooses_before(sizes, arrivals, other, job) {
      any slice in slices { slice.job == other }
    }
  }
}
