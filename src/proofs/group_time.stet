// Why no timetable ends before a group's time.
//
// Take any timetable, and a clock that ticks at every time in it and in the group's calendar. In
// one tick, the group's slices are of different jobs that have arrived, and on different machines
// that are free. So they do no more than the span's machines could. One tick before the group's
// time, those are still short of its total size.

part of group_time

// A timetable to be measured against a group's calendar.
spec data Trial {
  jobs: List<Size>,
  machines: List<Size>,
  sizes: List<Int>,
  speeds: List<Int>,
  arrivals: List<Fraction>,
  busy: List<BusyPeriod>,
  slices: List<Slice>,
  finish: Fraction,
  grid: Grid,
}

spec fn Trial.is_fair(self) -> Bool {
  opaque

  bottleneck.is_selection(@jobs, @sizes.size)
    and bottleneck.is_ranking(@speeds, @machines)
    and timetable.is_timetable(@sizes, @speeds, @slices, @finish)
    and availability.no_job_runs_early(@arrivals, @slices)
    and availability.no_busy_machine_runs(@busy, @slices)
    and slices_are_on(@slices, @grid)
    and @finish.is_on(@grid)
}

spec fn slices_are_on(slices: [Slice], grid: Grid) -> Bool {
  every slice in slices { slice.start.is_on(grid) and slice.end.is_on(grid) }
}

spec fn Trial.fits(self, span: Span) -> Bool {
  span.is_right(@jobs, @machines, @arrivals, @busy)
    and span.start.is_on(@grid)
    and span.end.is_on(@grid)
}

spec fn Trial.speed_of(self, slice: Slice) -> Int { @speeds.get(slice.machine) else 0 }

// Whether this is one of the group's slices, and runs from this tick to the next.
spec fn Trial.is_running(self, slice: Slice, tick: Int) -> Bool {
  @jobs.has(slice.job) and slice.start.at(@grid) <= tick < slice.end.at(@grid)
}

spec fn Trial.running(self, tick: Int) -> [Slice] {
  @slices.filter(slice => @is_running(slice, tick))
}

// The work that the group gets from one slice before this tick.
spec fn Trial.share(self, slice: Slice, tick: Int) -> Int {
  (start, end) = (slice.start.at(@grid), slice.end.at(@grid))
  if @jobs.has(slice.job) and start < tick and start < end {
    @speed_of(slice) * (min(tick, end) - start)
  } else {
    0
  }
}

spec fn Trial.done_by(self, tick: Int) -> Int {
  opaque
  @slices.sum(slice => @share(slice, tick))
}

proof fn none_ends_sooner(
  jobs: [Size],
  machines: [Size],
  spans: [Span],
  sizes: [Int],
  speeds: [Int],
  arrivals: [Fraction],
  busy: [BusyPeriod],
  time: Fraction,
) {
  require is_group(jobs, sizes), bottleneck.is_ranking(speeds, machines)
  require calendar.is_calendar(spans, jobs, machines, arrivals, busy, time)
  require just_suffice(spans, speeds, total_of(sizes, jobs))
  claim is_lower_bound(sizes, speeds, arrivals, busy, time)

  prove every slices: List<Slice> {
    every finish: Fraction {
      if timetable.is_timetable(sizes, speeds, slices, finish)
          and availability.no_job_runs_early(arrivals, slices)
          and availability.no_busy_machine_runs(busy, slices) {
        time.is_at_most(finish)
      }
    }
  } by {
    grid = grid_for(spans, slices, finish)
    trial = Trial { jobs, machines, sizes, speeds, arrivals, busy, slices, finish, grid }
    ends_no_sooner(trial, spans, time)
  }
}

spec fn grid_for(spans: [Span], slices: [Slice], finish: Fraction) -> Grid {
  opaque

  claim are_on(spans, result) and slices_are_on(slices, result) and finish.is_on(result)
  decreases spans.size + slices.size

  if spans.last() is some(span) {
    grid_for(spans[..spans.size - 1], slices, finish).including(span.start).including(span.end)
  } else if slices.last() is some(slice) {
    grid_for(spans, slices[..slices.size - 1], finish).including(slice.start).including(slice.end)
  } else {
    finish.grid()
  }
}

proof fn ends_no_sooner(trial: Trial, spans: [Span], time: Fraction) {
  require trial.is_fair(), are_on(spans, trial.grid)
  require calendar.is_calendar(spans, trial.jobs, trial.machines, trial.arrivals, trial.busy, time)
  require just_suffice(spans, trial.speeds, total_of(trial.sizes, trial.jobs))
  claim time.is_at_most(trial.finish)

  (grid, last) = (trial.grid, spans[spans.size - 1])
  tick = time.at(grid) - 1
  speed = total_of(trial.speeds, last.machines)
  span_facts(trial, last)
  before_span(trial, spans, time, spans.size - 1)
  within_span(trial, last, tick)
  prove capacity(spans, trial.speeds, grid)
    == capacity(spans[..spans.size - 1], trial.speeds, grid)
      + speed * (tick + 1 - last.start.at(grid))

  // The machines still have work to do in the last tick.
  prove trial.done_by(tick) < total_of(trial.sizes, trial.jobs) * grid.rate
  fraction.order_on_grid(time, trial.finish, grid)
  if trial.finish.at(grid) <= tick { all_is_done(trial, tick) }
}

proof fn span_facts(trial: Trial, span: Span) {
  require trial.is_fair(), trial.fits(span)
  claim span.start.at(trial.grid) < span.end.at(trial.grid)
  claim total_of(trial.speeds, span.machines) >= span.machines.size

  fraction.order_on_grid(span.end, span.start, trial.grid)
}

proof fn before_span(trial: Trial, spans: [Span], time: Fraction, at: Int) {
  require trial.is_fair(), are_on(spans, trial.grid), 0 <= at < spans.size
  require calendar.is_calendar(spans, trial.jobs, trial.machines, trial.arrivals, trial.busy, time)
  claim trial.done_by(spans[at].start.at(trial.grid))
    <= capacity(spans[..at], trial.speeds, trial.grid)
  decreases at

  if at == 0 {
    nothing_is_done(trial)
  } else {
    before_span(trial, spans, time, at - 1)
    span_facts(trial, spans[at - 1])
    within_span(trial, spans[at - 1], spans[at - 1].end.at(trial.grid))
  }
}

proof fn within_span(trial: Trial, span: Span, tick: Int) {
  require trial.is_fair(), trial.fits(span)
  require span.start.at(trial.grid) <= tick <= span.end.at(trial.grid)

  start = span.start.at(trial.grid)
  claim trial.done_by(tick)
    <= trial.done_by(start) + total_of(trial.speeds, span.machines) * (tick - start)

  decreases tick - span.start.at(trial.grid)

  if tick > start {
    within_span(trial, span, tick - 1)
    next_tick(trial, tick - 1)
    one_tick(trial, span, tick - 1)
  }
}

proof fn next_tick(trial: Trial, tick: Int) {
  claim trial.done_by(tick + 1)
    == trial.done_by(tick) + trial.running(tick).sum(slice => trial.speed_of(slice))

  prove every slice in trial.slices {
    trial.share(slice, tick + 1)
      == trial.share(slice, tick)
        + if trial.is_running(slice, tick) { trial.speed_of(slice) } else { 0 }
  }
}

proof fn one_tick(trial: Trial, span: Span, tick: Int) {
  require trial.is_fair(), trial.fits(span)
  require span.start.at(trial.grid) <= tick < span.end.at(trial.grid)
  claim trial.running(tick).sum(slice => trial.speed_of(slice))
    <= total_of(trial.speeds, span.machines)

  running = trial.running(tick)
  arrived = trial.jobs.filter(job => calendar.has_arrived(job, trial.arrivals, span.start))
  free = calendar.free_at(trial.machines, trial.busy, span.start)
  running_differ(trial, tick)
  prove every slice in running {
    arrived.has(slice.job) and (free.has(slice.machine) or trial.speed_of(slice) <= 0)
  } by {
    may_run(trial, span, tick, slice)
  }

  pigeonhole(running, slice => slice.job, arrived)
  prove are_fastest_first(trial.speeds, trial.machines)
  fastest_do_most(trial.speeds, free, running, span.arrived)
}

proof fn running_differ(trial: Trial, tick: Int) {
  require trial.is_fair()
  claim trial.running(tick).all_distinct(slice => slice.job)
  claim trial.running(tick).all_distinct(slice => slice.machine)

  slices = trial.slices
  prove every j in 0..slices.size {
    every i in 0..j {
      if trial.is_running(slices[i], tick) and trial.is_running(slices[j], tick) {
        slices[i].job != slices[j].job and slices[i].machine != slices[j].machine
      }
    }
  } by {
    fraction.order_on_grid(slices[i].end, slices[j].start, trial.grid)
    fraction.order_on_grid(slices[j].end, slices[i].start, trial.grid)
  }
}

// Nothing changes within a span, so what's allowed at some time in it is allowed at its start.
proof fn may_run(trial: Trial, span: Span, tick: Int, slice: Slice) {
  require trial.is_fair(), trial.fits(span), trial.slices.has(slice), trial.is_running(slice, tick)
  require span.start.at(trial.grid) <= tick < span.end.at(trial.grid)
  claim calendar.has_arrived(slice.job, trial.arrivals, span.start)
  claim not trial.busy.any(period => period.holds(slice.machine, span.start))
  claim trial.machines.has(slice.machine) or trial.speed_of(slice) <= 0

  fraction.order_on_grid(span.end, slice.start, trial.grid)
  fraction.order_on_grid(slice.end, span.start, trial.grid)
  prove every period in trial.busy { not period.holds(slice.machine, span.start) } by {
    prove availability.avoids(slice, period) and span.leaves_out(period.end)
  }
}

spec fn are_fastest_first(speeds: [Int], machines: [Size]) -> Bool {
  (every machine in machines { (speeds.get(machine) else 0) > 0 }) and every j in 0..machines.size {
    every i in 0..j {
      (speeds.get(machines[i]) else 0) >= (speeds.get(machines[j]) else 0)
    }
  }
}

proof fn fastest_do_most(speeds: [Int], free: [Size], slices: [Slice], count: Int) {
  require are_fastest_first(speeds, free), slices.size <= count
  require slices.all_distinct(slice => slice.machine)
  require every slice in slices {
    free.has(slice.machine) or (speeds.get(slice.machine) else 0) <= 0
  }

  claim slices.sum(slice => speeds.get(slice.machine) else 0)
    <= total_of(speeds, free[..min(count, free.size)])
  decreases free.size

  if not slices.is_empty() and not free.is_empty() {
    // The fastest machine answers for its own slice, or if it has none, for any other.
    at = slices.find_where(slice => slice.machine == free[0]) else 0
    rest = slices.without(at)
    fastest_do_most(speeds, free[1..], rest, count - 1)
  }
}

proof fn nothing_is_done(trial: Trial) {
  require trial.is_fair()
  claim trial.done_by(0) == 0

  prove every slice in trial.slices { trial.share(slice, 0) == 0 }
}

proof fn all_is_done(trial: Trial, tick: Int) {
  require trial.is_fair(), trial.finish.at(trial.grid) <= tick
  claim trial.done_by(tick) == total_of(trial.sizes, trial.jobs) * trial.grid.rate

  (speeds, slices, rate) = (trial.speeds, trial.slices, trial.grid.rate)
  prove every slice in slices {
    trial.share(slice, tick)
      == if trial.jobs.has(slice.job) { timetable.work_in(slice, speeds, rate) } else { 0 }
  } by {
    fraction.order_on_grid(slice.end, slice.start, trial.grid)
    fraction.order_on_grid(slice.end, trial.finish, trial.grid)
  }

  timetable.every_rate_agrees(trial.sizes, speeds, slices, rate)
  work_of_group(trial.jobs, trial.sizes, speeds, slices, rate)
}

proof fn work_of_group(jobs: [Size], sizes: [Int], speeds: [Int], slices: [Slice], rate: Int) {
  require bottleneck.is_selection(jobs, sizes.size)
  require every job in 0..sizes.size {
    timetable.work_done(job, speeds, slices, rate) == sizes[job] * rate
  }

  claim slices.sum(slice => if jobs.has(slice.job) {
    timetable.work_in(slice, speeds, rate)
  } else {
    0
  }) == total_of(sizes, jobs) * rate

  decreases jobs.size

  if jobs.last() is some(job) {
    rest = jobs[..jobs.size - 1]
    work_of_group(rest, sizes, speeds, slices, rate)
    prove not rest.has(job)
    prove every slice in slices {
      jobs.has(slice.job) == (rest.has(slice.job) or slice.job == job)
    }
  }
}
