// What a group's time is, when there are arrivals and busy periods, and a check of one. It's proved
// that no timetable ends before a time that passes. The check shares nothing with the search in
// slowest.stet but the calendar, which is proved.

part proofs/group_time

import ./availability
import ./bottleneck { total_of }
import ./calendar { BusyPeriod, Span }
import ./fraction { Fraction, Grid }
import ./timetable { Slice }

// Whether this is the first moment when the jobs' machines could have done their total size, or 0
// if there are no jobs. At each moment those are the fastest free machines, one for each of the
// jobs that has arrived.
pub spec fn is_time_of(
  jobs: [Size],
  sizes: [Int],
  speeds: [Int],
  arrivals: [Fraction],
  busy: [BusyPeriod],
  time: Fraction,
) -> Bool {
  if jobs.is_empty() { return time.top() == 0 }
  any machines: List<Size> {
    any spans: List<Span> {
      bottleneck.is_ranking(speeds, machines)
        and calendar.is_calendar(spans, jobs, machines, arrivals, busy, time)
        and just_suffice(spans, speeds, total_of(sizes, jobs))
    }
  }
}

// Whether the spans' machines can do exactly this much, and are working right up to the end.
pub spec fn just_suffice(spans: [Span], speeds: [Int], size: Int) -> Bool {
  not spans.is_empty() and not spans[spans.size - 1].machines.is_empty() and every grid: Grid {
    if are_on(spans, grid) { capacity(spans, speeds, grid) == size * grid.rate }
  }
}

spec fn are_on(spans: [Span], grid: Grid) -> Bool {
  every span in spans { span.start.is_on(grid) and span.end.is_on(grid) }
}

spec fn capacity(spans: [Span], speeds: [Int], grid: Grid) -> Int {
  spans.sum(span => total_of(speeds, span.machines) * (span.end.at(grid) - span.start.at(grid)))
}

// Whether these jobs have sizes above 0, and are listed largest first and equal ones by index.
pub spec fn is_group(jobs: [Size], sizes: [Int]) -> Bool {
  (every job in jobs { job < sizes.size and sizes[job] > 0 }) and every j in 0..jobs.size {
    every i in 0..j { bottleneck.outranks(sizes, jobs[i], jobs[j]) }
  }
}

// Whether no timetable that respects the arrivals and busy periods ends before this time.
pub spec fn is_lower_bound(
  sizes: [Int],
  speeds: [Int],
  arrivals: [Fraction],
  busy: [BusyPeriod],
  time: Fraction,
) -> Bool {
  every slices: List<Slice> {
    every finish: Fraction {
      if timetable.is_timetable(sizes, speeds, slices, finish)
          and availability.no_job_runs_early(arrivals, slices)
          and availability.no_busy_machine_runs(busy, slices) {
        time.is_at_most(finish)
      }
    }
  }
}

// Whether the jobs are a group, and this is their time.
pub fn check(
  jobs: [Size],
  sizes: [Int],
  speeds: [Int],
  arrivals: [Fraction],
  busy: [BusyPeriod],
  time: Fraction,
) -> Bool {
  proved require calendar.none_is_backward(busy)
  claim if result {
    is_group(jobs, sizes) and is_time_of(jobs, sizes, speeds, arrivals, busy, time)
  }

  claim if result { is_lower_bound(sizes, speeds, arrivals, busy, time) }

  if jobs.is_empty() { return time.sign() == 0 }
  if time.sign() <= 0 or not are_ranked(jobs, sizes) { return false }
  machines = bottleneck.ranked(speeds)
  spans = calendar.spans(jobs, machines, speeds.size, arrivals, busy, time)
  last = spans.last() else return false
  size = Fraction.from_integer(bottleneck.total(sizes, jobs))
  if last.machines.is_empty() or capacity_of(spans, speeds).compare(size) != 0 { return false }

  proof none_ends_sooner(jobs, machines, spans, sizes, speeds, arrivals, busy, time)
  true
}

fn are_ranked(jobs: [Size], sizes: [Int]) -> Bool {
  claim if result { is_group(jobs, sizes) }

  for at, job in jobs {
    if sizes[job] <= 0 { return false }
    if at > 0 and not bottleneck.ranks_before(sizes, jobs[at - 1], job) { return false }
  }

  true
}

fn capacity_of(spans: [Span], speeds: [Int]) -> Fraction {
  claim every grid: Grid {
    if are_on(spans, grid) { result.is_at(grid, capacity(spans, speeds, grid)) }
  }

  var work = Fraction(0)
  for at, span in spans {
    invariant every grid: Grid {
      if are_on(spans, grid) { work.is_at(grid, capacity(spans[..at], speeds, grid)) }
    }

    work = work.add(span.end.sub(span.start).mul_integer(bottleneck.total(speeds, span.machines)))
  }

  work
}
