// Why `schedule`'s answer will do for `schedule_around`, if everything is ready at 0.

part of around

// No slice is early. And `schedule` gives jobs their own machines if those fit from 0, which they
// do whenever either way of avoiding swaps would work.
pub proof fn ready_plan_will_do(
  sizes: [Int],
  speeds: [Int],
  jobs: [Size],
  machines: [Size],
  arrivals: [Fraction],
  busy: [BusyPeriod],
  slices: [Slice],
  finish: Fraction,
) {
  require is_ranking(sizes, jobs), is_ranking(speeds, machines), arrivals.size == sizes.size
  require busy.is_empty(), every arrival in arrivals { arrival.top() == 0 }
  require timetable.is_timetable(sizes, speeds, slices, finish)

  own_fit = own_machines.would_fit_around(sizes, speeds, jobs, machines, arrivals, busy, finish)
  claim availability.no_job_runs_early(arrivals, slices)
  claim if own_fit {
    own_machines.would_fit(sizes, speeds, jobs, machines, finish)
  }

  claim every machine_of: List<Size> {
    if (Choice { sizes, speeds, arrivals, busy, machine_of }).works(finish) { own_fit }
  } by {
    choice = Choice { sizes, speeds, arrivals, busy, machine_of }
    ready_ones_get_their_own(choice, finish, jobs, machines)
  }

  // No slice starts before 0, when every job has arrived.
  availability.none_is_early(sizes, speeds, arrivals, slices, finish)

  // Own machines that fit from arrivals at 0 also fit by `schedule`'s rule.
  own_machines.ready_ones_fit(sizes, speeds, jobs, machines, arrivals, busy, finish)
}

// If every job arrives at 0, none can follow another, so the first `count` choose their own
// machines.
proof fn ready_ones_choose_their_own(
  choice: Choice,
  finish: Fraction,
  jobs: [Size],
  machines: [Size],
  count: Int,
) {
  require choice.works(finish),
    choice.busy.is_empty(),
    every arrival in choice.arrivals { arrival.top() == 0 }
  require choice.sizes.size == choice.arrivals.size == choice.machine_of.size
  require is_ranking(choice.sizes, jobs),
    is_ranking(choice.speeds, machines),
    0 <= count <= jobs.size
  claim count <= machines.size
    and every rank in 0..count { choice.machine_of[jobs[rank]] == machines[rank] }
  decreases count

  if count > 0 {
    last = count - 1
    ready_ones_choose_their_own(choice, finish, jobs, machines, last)
    prove every rank in 0..last { not choice.is_free(machines[rank], jobs[last]) } by {
      prove calendar.chooses_before(choice.sizes, choice.arrivals, jobs[rank], jobs[last])
    }

    prove last < machines.size
    prove choice.is_free(machines[last], jobs[last])
  }
}

proof fn ready_ones_get_their_own(
  choice: Choice,
  finish: Fraction,
  jobs: [Size],
  machines: [Size],
) {
  require choice.busy.is_empty(), every arrival in choice.arrivals { arrival.top() == 0 }
  require is_ranking(choice.sizes, jobs),
    is_ranking(choice.speeds, machines),
    choice.sizes.size == choice.arrivals.size
  claim if choice.works(finish) {
    own_machines.would_fit_around(
      choice.sizes, choice.speeds, jobs, machines, choice.arrivals, choice.busy, finish,
    )
  }

  if choice.works(finish) {
    ready_ones_choose_their_own(choice, finish, jobs, machines, jobs.size)
  }
}
