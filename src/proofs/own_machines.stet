// Lemmas that jobs on machines of their own keep every rule of a timetable, and of when they can.

part of own_machines

// Whether the slice starts at 0, and lasts as long as its machine needs for the whole job.
spec fn is_whole_job(slice: Slice, sizes: [Int], speeds: [Int]) -> Bool {
  slice.job < sizes.size
    and slice.machine < speeds.size
    and slice.start.top() == 0
    and slice.end.is_ratio(sizes[slice.job], speeds[slice.machine])
}

// Whether the slices are those of the first jobs, in order of rank.
spec fn are_paired(slices: [Slice], jobs: [Size], machines: [Size]) -> Bool {
  slices.size <= jobs.size <= machines.size
    and every rank, slice in slices { slice.job == jobs[rank] and slice.machine == machines[rank] }
}

proof fn any_order_will_do(
  sizes: [Int],
  speeds: [Int],
  jobs: [Size],
  machines: [Size],
  unsorted: [Slice],
  slices: [Slice],
) {
  require is_ranking(sizes, jobs), is_ranking(speeds, machines), unsorted.size == jobs.size
  require are_paired(unsorted, jobs, machines), is_permutation(slices, unsorted)
  claim are_own(slices, jobs, machines)
}

// A group's time is a weighted mean of its jobs' own times, and the largest job is in it. So if no
// job ends after the bottleneck's time, the largest ends right then, and is the bottleneck alone.
pub proof fn largest_decides(
  sizes: [Int],
  speeds: [Int],
  jobs: [Size],
  machines: [Size],
  group: Bottleneck,
  finish: Fraction,
) {
  require is_ranking(sizes, jobs), is_ranking(speeds, machines)
  require bottleneck.is_bottleneck(group, sizes, speeds)
  require bottleneck.is_time_of(group, sizes, speeds, finish)
  require bottleneck.is_long_enough(sizes, speeds, finish)
  claim would_fit(sizes, speeds, jobs, machines, finish)
    == largest_takes_longest(sizes, speeds, jobs, machines)
  claim if would_fit(sizes, speeds, jobs, machines, finish) and not jobs.is_empty() {
    group.jobs == [jobs[0]] and group.machines == [machines[0]]
  }

  if 0 < jobs.size <= machines.size {
    (size, speed) = (sizes[jobs[0]], speeds[machines[0]])
    bottleneck.first_ones_fit(sizes, speeds, jobs, machines, 1, finish)
    bottleneck.next_total(sizes, jobs, 0)
    bottleneck.next_total(speeds, machines, 0)
    if would_fit(sizes, speeds, jobs, machines, finish) {
      bottleneck.leading_totals(group, sizes, speeds, jobs, machines)
      spare_time_adds_up(sizes, speeds, jobs, machines, finish, group.jobs.size)

      // The bottleneck has no time to spare, so nor has the largest job.
      prove finish.is_ratio(size, speed)
      bottleneck.largest_is_alone(group, sizes, speeds, jobs, machines, finish)
      prove every rank in 0..jobs.size {
        sizes[jobs[rank]] * speed <= size * speeds[machines[rank]]
      } by {
        fraction.compares_as_its_ratio(
          finish,
          size,
          speed,
          sizes[jobs[rank]],
          speeds[machines[rank]],
        )
      }
    }
  }
}

// The first `count` machines have at least as much to spare as the first one alone.
proof fn spare_time_adds_up(
  sizes: [Int],
  speeds: [Int],
  jobs: [Size],
  machines: [Size],
  finish: Fraction,
  count: Int,
) {
  require is_ranking(sizes, jobs), is_ranking(speeds, machines), 1 <= count <= jobs.size
  require would_fit(sizes, speeds, jobs, machines, finish)
  claim bottleneck.total_of_first(speeds, machines, count) * finish.top()
      - bottleneck.total_of_first(sizes, jobs, count) * finish.bottom()
    >= speeds[machines[0]] * finish.top() - sizes[jobs[0]] * finish.bottom()
  decreases count

  bottleneck.next_total(sizes, jobs, count - 1)
  bottleneck.next_total(speeds, machines, count - 1)
  if count > 1 {
    spare_time_adds_up(sizes, speeds, jobs, machines, finish, count - 1)
  }
}

pub proof fn make_a_timetable(
  sizes: [Int],
  speeds: [Int],
  jobs: [Size],
  machines: [Size],
  slices: [Slice],
  finish: Fraction,
) {
  require is_ranking(sizes, jobs), is_ranking(speeds, machines), every size in sizes { size >= 0 }
  require would_fit(sizes, speeds, jobs, machines, finish), finish.top() >= 0
  require are_own(slices, jobs, machines)
  require every slice in slices { is_whole_job(slice, sizes, speeds) }
  claim timetable.is_timetable(sizes, speeds, slices, finish)
  claim timetable.no_job_returns(slices) and timetable.all_get_work_done(sizes, speeds, slices)
  claim every slice in slices { machines.first_items(jobs.size).has(slice.machine) }

  prove every slice in slices {
    timetable.is_in_bounds(slice, sizes.size, speeds.size, finish)
  } by {
    whole_job_is_in_bounds(slice, sizes, speeds, finish)
  }

  rate = timetable.tick_rate(slices)
  timetable.tick_rate_is_exact(slices)
  prove every slice in slices {
    timetable.work_in(slice, speeds, rate) == sizes[slice.job] * rate
  }

  prove every job in 0..sizes.size {
    timetable.work_done(job, speeds, slices, rate) == sizes[job] * rate
  } by {
    if slices.find_where(slice => slice.job == job) is some(at) {
      only_slice_does_all(speeds, slices, at, rate)
    }
  }
}

proof fn whole_job_is_in_bounds(slice: Slice, sizes: [Int], speeds: [Int], finish: Fraction) {
  require is_whole_job(slice, sizes, speeds), sizes[slice.job] > 0, speeds[slice.machine] > 0
  require sizes[slice.job] * finish.bottom() <= speeds[slice.machine] * finish.top()
  claim timetable.is_in_bounds(slice, sizes.size, speeds.size, finish)
}

proof fn only_slice_does_all(speeds: [Int], slices: [Slice], at: Int, rate: Int) {
  require 0 <= at < slices.size, share_nothing(slices)
  claim timetable.work_done(slices[at].job, speeds, slices, rate)
    == timetable.work_in(slices[at], speeds, rate)
}

pub proof fn ready_ones_fit(
  sizes: [Int],
  speeds: [Int],
  jobs: [Size],
  machines: [Size],
  arrivals: [Fraction],
  busy: [BusyPeriod],
  finish: Fraction,
) {
  require is_ranking(sizes, jobs), is_ranking(speeds, machines)
  require arrivals.size == sizes.size, every arrival in arrivals { arrival.top() == 0 }
  claim if would_fit_around(sizes, speeds, jobs, machines, arrivals, busy, finish) {
    would_fit(sizes, speeds, jobs, machines, finish)
  }
}
