// Why counting the events that have passed tells which jobs have arrived and which machines are
// free.

part of calendar

spec fn Event.bookings(self, machine: Int) -> Int {
  match @change {
    :arrival => 0
    :busy(own) => if own == machine { 1 } else { 0 }
    :free(own) => if own == machine { -1 } else { 0 }
  }
}

spec fn arrivals_by(events: [Event], time: Fraction) -> Int {
  events.count(event => event.time.is_at_most(time) and event.change is :arrival)
}

spec fn bookings_by(events: [Event], machine: Int, time: Fraction) -> Int {
  events.sum(event => if event.time.is_at_most(time) { event.bookings(machine) } else { 0 })
}

spec fn has_event_at(events: [Event], time: Fraction) -> Bool {
  any event in events { identical(event.time, time) }
}

spec fn are_events_of(
  events: [Event],
  jobs: [Size],
  arrivals: [Fraction],
  busy: [BusyPeriod],
) -> Bool {
  opaque

  (every job in jobs { job < arrivals.size and has_event_at(events, arrivals[job]) })
    and (every period in busy {
      has_event_at(events, period.start) and has_event_at(events, period.end)
    })
    and (every time: Fraction {
      arrivals_by(events, time) == jobs.count(job => has_arrived(job, arrivals, time))
    })
    and if none_is_backward(busy) {
      every time: Fraction {
        every machine: Size {
          bookings_by(events, machine, time) == busy.count(period => period.holds(machine, time))
        }
      }
    }
}

spec fn are_in_order(events: [Event]) -> Bool {
  every j in 0..events.size {
    every i in 0..j { events[i].time.is_at_most(events[j].time) }
  }
}

// Whether the first `count` events are no later than now, and the tallies are theirs.
spec fn have_passed(
  events: [Event],
  count: Int,
  now: Fraction,
  arrived: Int,
  bookings: [Int],
) -> Bool {
  0 <= count <= events.size
    and (every at in 0..count { events[at].time.is_at_most(now) })
    and arrived == events[..count].count(event => event.change is :arrival)
    and every machine in 0..bookings.size {
      bookings[machine] == events[..count].sum(event => event.bookings(machine))
    }
}

proof fn one_more_period(
  events: [Event],
  jobs: [Size],
  arrivals: [Fraction],
  busy: [BusyPeriod],
  period: BusyPeriod,
) {
  require are_events_of(events, jobs, arrivals, busy)

  start = Event { time: period.start, change: :busy(period.machine) }
  end = Event { time: period.end, change: :free(period.machine) }
  claim are_events_of(events + [start] + [end], jobs, arrivals, busy + [period])
}

proof fn any_order_will_do(
  events: [Event],
  sorted: [Event],
  jobs: [Size],
  arrivals: [Fraction],
  busy: [BusyPeriod],
) {
  require are_events_of(events, jobs, arrivals, busy), is_permutation(sorted, events)
  claim are_events_of(sorted, jobs, arrivals, busy)
}

proof fn span_is_right(
  span: Span,
  jobs: [Size],
  machines: [Size],
  arrivals: [Fraction],
  busy: [BusyPeriod],
  events: [Event],
  next: Int,
  bookings: [Int],
) {
  require are_events_of(events, jobs, arrivals, busy), are_in_order(events)
  require have_passed(events, next, span.start, span.arrived, bookings)
  require not span.end.is_at_most(span.start)
  require next == events.size or span.end.is_at_most(events[next].time)
  require every machine in machines { machine < bookings.size }
  require span.machines
    == machines.filter(machine => bookings[machine] == 0).first_items(span.arrived)
  claim if none_is_backward(busy) { span.is_right(jobs, machines, arrivals, busy) }

  now = span.start
  prove every at in next..events.size {
    span.end.is_at_most(events[at].time) and not events[at].time.is_at_most(now)
  }

  prove every event in events { span.leaves_out(event.time) }
  passed_are_all(events, next, now, 0)
  prove span.arrived == arrivals_by(events, now)
  if none_is_backward(busy) {
    prove every machine in machines {
      (bookings[machine] == 0) == not busy.any(period => period.holds(machine, now))
    } by {
      passed_are_all(events, next, now, machine)
      prove bookings[machine] == busy.count(period => period.holds(machine, now))
    }

    filter_same(
      machines,
      machine => bookings[machine] == 0,
      machine => not busy.any(period => period.holds(machine, now)),
    )
  }
}

proof fn passed_are_all(events: [Event], next: Int, now: Fraction, machine: Int) {
  require 0 <= next <= events.size
  require every at in 0..events.size { events[at].time.is_at_most(now) == (at < next) }
  claim arrivals_by(events, now) == events[..next].count(event => event.change is :arrival)
  claim bookings_by(events, machine, now) == events[..next].sum(event => event.bookings(machine))
}
