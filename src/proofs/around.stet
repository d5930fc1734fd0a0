// Why `schedule`'s answer will do for `schedule_around`, if everything is ready at 0.

part of around

// No slice is early. And `schedule` gives jobs their own machines if those fit from 0, which they
// do whenever either way of avoiding swaps would work.
pub proof fn ready_plan_will_do(
  sizes: [Int],
  speeds: [Int],
  jobs: [Size],
  machines: [Size],
  arrivals: [Fraction],
  busy: [BusyPeriod],
  slices: [Slice],
  finish: Fraction,
) {
  require is_ranking(sizes, jobs), is_ranking(speeds, machines), arrivals.size == sizes.size
  require busy.is_empty(), every arrival in arrivals { arrival.top() == 0 }
  require timetable.is_timetable(sizes, speeds, slices, finish)

  own_fit = own_machines.would_fit_around(sizes, speeds, jobs, machines, arrivals, busy, finish)
  claim availability.no_job_runs_early(arrivals, slices)
  claim if own_fit {
    own_machines.would_fit(sizes, speeds, jobs, machines, finish)
  }

  claim every machine_of: List<Size> {
    if (Choice { sizes, speeds, arrivals, busy, machine_of }).works(finish) { own_fit }
  } by {
    choice = Choice { sizes, speeds, arrivals, busy, machine_of }
    whole_runs.ready_ones_get_their_own(choice, finish, jobs, machines)
  }

  availability.none_is_early(sizes, speeds, arrivals, slices, finish)
  own_machines.ready_ones_fit(sizes, speeds, jobs, machines, arrivals, busy, finish)
}
