// Divides time into spans in which nothing changes: no job arrives, and no machine becomes busy or
// free.

part proofs/calendar

import ./bottleneck { is_ranking, outranks }
import ./fraction { Fraction }
import ./sorting

// The machine can work up to `start`, and again from `end`.
pub data BusyPeriod { machine: Size, start: Fraction, end: Fraction }

pub data Span {
  start: Fraction,
  end: Fraction,
  // How many of the jobs have arrived by the start.
  arrived: Size,
  // The fastest free machines, one for each of those jobs or else all of them, fastest first.
  machines: List<Size>,
}

// Whether the spans run from 0 to `until`, and each says what the jobs are given all through it.
pub spec fn is_calendar(
  spans: [Span],
  jobs: [Size],
  machines: [Size],
  arrivals: [Fraction],
  busy: [BusyPeriod],
  until: Fraction,
) -> Bool {
  reach(spans, until) and every span in spans { span.is_right(jobs, machines, arrivals, busy) }
}

// Whether the first span starts at 0, each other where the one before ends, and the last ends then.
pub spec fn reach(spans: [Span], time: Fraction) -> Bool {
  if spans.is_empty() { return time.top() == 0 }
  spans[0].start.top() == 0
    and (every at in 1..spans.size { identical(spans[at].start, spans[at - 1].end) })
    and identical(spans[spans.size - 1].end, time)
}

pub spec fn Span.is_right(
  self,
  jobs: [Size],
  machines: [Size],
  arrivals: [Fraction],
  busy: [BusyPeriod],
) -> Bool {
  opaque

  not @end.is_at_most(@start)
    and (every job in jobs { job < arrivals.size and @leaves_out(arrivals[job]) })
    and (every period in busy { @leaves_out(period.start) and @leaves_out(period.end) })
    and @arrived == jobs.count(job => has_arrived(job, arrivals, @start))
    and @machines == free_at(machines, busy, @start).first_items(@arrived)
}

pub spec fn Span.leaves_out(self, time: Fraction) -> Bool {
  time.is_at_most(@start) or @end.is_at_most(time)
}

pub spec fn has_arrived(job: Size, arrivals: [Fraction], time: Fraction) -> Bool {
  job < arrivals.size and arrivals[job].is_at_most(time)
}

pub spec fn free_at(machines: [Size], busy: [BusyPeriod], time: Fraction) -> [Size] {
  machines.filter(machine => not busy.any(period => period.holds(machine, time)))
}

pub spec fn BusyPeriod.holds(self, machine: Int, time: Fraction) -> Bool {
  @machine == machine and @start.is_at_most(time) and not @end.is_at_most(time)
}

pub spec fn none_is_backward(busy: [BusyPeriod]) -> Bool {
  every period in busy { period.start.is_at_most(period.end) }
}

type Change = arrival | busy(Size) | free(Size)
type Event { time: Fraction, change: Change }
type Arrival { time: read Fraction, rank: Size }

// Returns the spans from 0 to `until`, in order. `machines` are the ranked ones, out of
// `machine_count`.
pub fn spans(
  jobs: [Size],
  machines: [Size],
  machine_count: Size,
  arrivals: [Fraction],
  busy: [BusyPeriod],
  until: Fraction,
) -> List<Span> {
  claim if none_is_backward(busy) and until.top() >= 0 {
    is_calendar(result, jobs, machines, arrivals, busy, until)
  }

  events = events_of(jobs, arrivals, busy)

  // Periods may overlap, so this counts the ones that each machine is in.
  var bookings = List.filled(machine_count, 0)
  var found = List<Span>(), now = Fraction(0), arrived: Size = 0, next: Size = 0
  while now.compare(until) < 0 {
    // The tallies are those of the events before `next`, and the spans are right up to now.
    invariant have_passed(events, next, now, arrived, bookings) and bookings.size == machine_count
    invariant if none_is_backward(busy) { is_calendar(found, jobs, machines, arrivals, busy, now) }
    invariant found.is_empty() or identical(now, until) or not until.is_at_most(now)

    while next < events.size and events[next].time.compare(now) <= 0 {
      invariant have_passed(events, next, now, arrived, bookings) and bookings.size == machine_count
      decreases events.size - next

      match events[next].change {
        :arrival => arrived += 1
        :busy(machine) => bookings[machine] += 1
        :free(machine) => bookings[machine] -= 1
      }

      next += 1
    }

    end = if next < events.size { until.min(events[next].time) } else { until }
    free = machines.filter(machine => bookings[machine] == 0)
    span = Span { start: now, end, arrived, machines: free.first_items(arrived) }
    proof span_is_right(span, jobs, machines, arrivals, busy, events, next, bookings)
    found.push(span)
    now = end
  }

  found
}

// Returns the events in order of time.
fn events_of(jobs: [Size], arrivals: [Fraction], busy: [BusyPeriod]) -> List<Event> {
  claim are_events_of(result, jobs, arrivals, busy) and are_in_order(result)

  var events = List<Event>()
  for job in jobs { events.push(Event { time: arrivals[job], change: :arrival }) }

  for at, period in busy {
    proof one_more_period(events, jobs, arrivals, busy[..at], period)
    events.push(Event { time: period.start, change: :busy(period.machine) })
    events.push(Event { time: period.end, change: :free(period.machine) })
  }

  spec unsorted = events
  sorting.by_time(edit events, event => event.time, (_, _) => false)
  proof any_order_will_do(unsorted, events, jobs, arrivals, busy)
  events
}

// The earlier arrival comes first, then the larger job, and then the lower index.
pub spec fn chooses_before(sizes: [Int], arrivals: [Fraction], a: Int, b: Int) -> Bool {
  require arrivals.size == sizes.size, 0 <= a < sizes.size, 0 <= b < sizes.size

  arrivals[a].is_at_most(arrivals[b])
    and (not arrivals[b].is_at_most(arrivals[a]) or outranks(sizes, a, b))
}

// Whether this has just the jobs whose sizes are above 0, each before those that it chooses before.
pub spec fn is_queue(queue: [Size], sizes: [Int], arrivals: [Fraction]) -> Bool {
  arrivals.size == sizes.size
    and (every job in queue { job < sizes.size and sizes[job] > 0 })
    and (every job, size in sizes { size <= 0 or queue.has(job) })
    and every j in 0..queue.size {
      every i in 0..j { chooses_before(sizes, arrivals, queue[i], queue[j]) }
    }
}

// Returns the jobs in order of arrival, so that those which have arrived by a span come first. Jobs
// that arrive together keep their rank, and whole_runs.stet gives out machines in that order.
pub fn by_arrival(jobs: [Size], sizes: [Int], arrivals: [Fraction]) -> List<Size> {
  proved require is_ranking(sizes, jobs), arrivals.size == sizes.size
  claim is_queue(result, sizes, arrivals) and result.size == jobs.size

  var waiting = List.filled_by(jobs.size, rank => Arrival { time: arrivals[jobs[rank]], rank })
  sorting.by_time(edit waiting, arrival => arrival.time, (a, b) => a.rank < b.rank)
  waiting.map(arrival => jobs[arrival.rank])
}
