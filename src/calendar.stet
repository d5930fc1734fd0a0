// Divides time into spans in which nothing changes: no job arrives, and no machine becomes busy or
// free.

import ./fraction { Fraction }

// The machine can work up to `start`, and again from `end`.
pub data BusyPeriod { machine: Size, start: Fraction, end: Fraction }

pub data Span {
  start: Fraction,
  end: Fraction,
  // How many of the jobs have arrived by the start.
  arrived: Size,
  // The fastest free machines, one for each of those jobs or else all of them, fastest first.
  machines: List<Size>,
}

type Change = arrival | busy(Size) | free(Size)
type Event { time: Fraction, change: Change }

// Returns the spans from 0 to `until`, in order. `machines` are the ranked ones, out of
// `machine_count`.
pub fn spans(
  jobs: [Size],
  machines: [Size],
  machine_count: Size,
  arrivals: [Fraction],
  busy: [BusyPeriod],
  until: Fraction,
) -> List<Span> {
  events = events_of(jobs, arrivals, busy)

  // Periods may overlap, so this counts the ones that each machine is in.
  var bookings = List.filled(machine_count, 0)
  var found = List<Span>(), now = Fraction(0), arrived: Size = 0, next: Size = 0
  while now.compare(until) < 0 {
    while next < events.size and events[next].time.compare(now) <= 0 {
      match events[next].change {
        :arrival => arrived += 1
        :busy(machine) => bookings[machine] += 1
        :free(machine) => bookings[machine] -= 1
      }

      next += 1
    }

    end = if next < events.size { events[next].time.min(until) } else { until }
    free = machines.filter(machine => bookings[machine] == 0)
    found.push(Span { start: now, end, arrived, machines: free.first_items(arrived) })
    now = end
  }

  found
}

// Returns the events in order of time.
fn events_of(jobs: [Size], arrivals: [Fraction], busy: [BusyPeriod]) -> List<Event> {
  var events = jobs.map(job => Event { time: arrivals[job], change: :arrival })
  for period in busy {
    events.push(Event { time: period.start, change: :busy(period.machine) })
    events.push(Event { time: period.end, change: :free(period.machine) })
  }

  events.sort_with((a, b) => a.time.compare(b.time) < 0)
  events
}

// Returns the jobs in order of arrival, so that those which have arrived by a span come first.
pub fn by_arrival(jobs: [Size], arrivals: [Fraction]) -> List<Size> {
  var queue = copy jobs
  queue.sort_with((a, b) => arrivals[a].compare(arrivals[b]) < 0)
  queue
}
