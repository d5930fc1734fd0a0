// Why no timetable ends before a group of jobs could be done on the fastest machines. This bound
// takes every job to be ready at 0. proofs/group_time.stet has the one for arrivals and busy
// periods.
//
// Take a cutoff speed that divides the group's machines from the rest, and split each slice's work
// into the part up to the cutoff and the part above it. A job is in one slice at a time, so the
// first part comes to at most cutoff * time for each job. A machine is in one slice at a time, so
// the second comes to at most (speed - cutoff) * time for each of the group's machines. If there
// are as many jobs as machines, or the cutoff is 0, those add up to their total speed * time.

part of bottleneck

// Whether the chosen amounts are at least the cutoff, and all the others are at most that.
spec fn is_cutoff(amounts: [Int], chosen: [Size], cutoff: Int) -> Bool {
  every index, amount in amounts {
    if chosen.has(index) { amount >= cutoff } else { amount <= cutoff }
  }
}

proof fn no_timetable_is_faster(
  sizes: [Int],
  speeds: [Int],
  jobs: [Size],
  machines: [Size],
  cutoff: Int,
  slices: [Slice],
  finish: Fraction,
) {
  require timetable.is_timetable(sizes, speeds, slices, finish)
  require is_selection(jobs, sizes.size), is_selection(machines, speeds.size)
  require cutoff >= 0,
    is_cutoff(speeds, machines, cutoff),
    cutoff == 0 or jobs.size == machines.size
  claim total_of(sizes, jobs) * finish.bottom() <= total_of(speeds, machines) * finish.top()

  rate = timetable.tick_rate(slices)
  time = finish.ticks(rate)
  ticked = slices.map(slice => in_ticks(slice, speeds, rate))
  ticked_keep_the_rules(sizes, speeds, slices, finish, rate, ticked)
  fraction.ticks_round_down(finish, rate)
  bound_on_work(speeds, jobs, machines, cutoff, ticked, time)
  sum_scaled(jobs, rate, job => sizes.get(job) else 0, job => work_of(job, ticked))
  sum_le(machines, _ => 0, machine => speeds.get(machine) else 0)
}

// A slice whose times are in ticks.
spec data TickedSlice { job: Int, machine: Int, speed: Int, start: Int, end: Int }

spec fn in_ticks(slice: Slice, speeds: [Int], rate: Int) -> TickedSlice {
  TickedSlice {
    job: slice.job,
    machine: slice.machine,
    speed: speeds.get(slice.machine) else 0,
    start: slice.start.ticks(rate),
    end: slice.end.ticks(rate),
  }
}

spec fn work_of(job: Int, ticked: [TickedSlice]) -> Int {
  ticked.sum(slice => if slice.job == job { slice.speed * (slice.end - slice.start) } else { 0 })
}

// A slice ties up both its job and its machine, and the same reasoning applies to each.
type Role = job | machine

spec fn TickedSlice.owner(self, role: Role) -> Int {
  if role is :job { @job } else { @machine }
}

spec fn take_turns(role: Role, ticked: [TickedSlice]) -> Bool {
  every j in 0..ticked.size {
    every i in 0..j {
      if ticked[i].owner(role) == ticked[j].owner(role) {
        ticked[i].end <= ticked[j].start or ticked[j].end <= ticked[i].start
      }
    }
  }
}

spec fn are_within(ticked: [TickedSlice], speeds: [Int], time: Int) -> Bool {
  every slice in ticked {
    0 <= slice.start < slice.end <= time and speeds.get(slice.machine) == slice.speed
  }
}

// The total length of one owner's slices that lie between two times.
spec fn busy_time(role: Role, owner: Int, ticked: [TickedSlice], from: Int, to: Int) -> Int {
  ticked.sum(slice => if slice.owner(role) == owner and from <= slice.start and slice.end <= to {
    slice.end - slice.start
  } else {
    0
  })
}

proof fn ticked_keep_the_rules(
  sizes: [Int],
  speeds: [Int],
  slices: [Slice],
  finish: Fraction,
  rate: Int,
  ticked: [TickedSlice],
) {
  require timetable.is_timetable(sizes, speeds, slices, finish), rate == timetable.tick_rate(slices)
  require ticked == slices.map(slice => in_ticks(slice, speeds, rate))
  claim are_within(ticked, speeds, finish.ticks(rate))
  claim take_turns(:job, ticked) and take_turns(:machine, ticked)
  claim every job in 0..sizes.size { work_of(job, ticked) == rate * sizes[job] }

  timetable.tick_rate_is_exact(slices)
  prove every i in 0..slices.size {
    0 <= ticked[i].start < ticked[i].end <= finish.ticks(rate)
  } by {
    fraction.ticks_keep_order(slices[i].end, slices[i].start, rate)
  }

  prove every j in 0..slices.size {
    every i in 0..slices.size {
      if slices[i].end.is_at_most(slices[j].start) { ticked[i].end <= ticked[j].start }
    }
  } by {
    fraction.ticks_keep_order(slices[i].end, slices[j].start, rate)
  }

  prove every job in 0..sizes.size { work_of(job, ticked) == rate * sizes[job] } by {
    same_work(job, speeds, slices, rate)
  }
}

proof fn same_work(job: Int, speeds: [Int], slices: [Slice], rate: Int) {
  claim work_of(job, slices.map(slice => in_ticks(slice, speeds, rate)))
    == timetable.work_done(job, speeds, slices, rate)
}

// Slices that don't overlap can't fill more time than there is.
proof fn busy_time_fits(role: Role, owner: Int, ticked: [TickedSlice], from: Int, to: Int) {
  require from <= to, take_turns(role, ticked), every slice in ticked { slice.start < slice.end }
  claim busy_time(role, owner, ticked, from, to) <= to - from
  decreases ticked.size

  if ticked.last() is some(last) {
    rest = ticked[..ticked.size - 1]
    if last.owner(role) == owner and from <= last.start and last.end <= to {
      busy_time_fits(role, owner, rest, from, last.start)
      busy_time_fits(role, owner, rest, last.end, to)
      busy_time_splits(role, owner, rest, from, last.start, last.end, to)
    } else {
      busy_time_fits(role, owner, rest, from, to)
    }
  }
}

proof fn busy_time_splits(
  role: Role,
  owner: Int,
  ticked: [TickedSlice],
  from: Int,
  start: Int,
  end: Int,
  to: Int,
) {
  require from <= start < end <= to
  require every slice in ticked {
    slice.start < slice.end
      and (slice.owner(role) != owner or slice.end <= start or end <= slice.start)
  }

  claim busy_time(role, owner, ticked, from, to)
    == busy_time(role, owner, ticked, from, start) + busy_time(role, owner, ticked, end, to)
}

proof fn bound_on_work(
  speeds: [Int],
  jobs: [Size],
  machines: [Size],
  cutoff: Int,
  ticked: [TickedSlice],
  time: Int,
) {
  require time >= 0,
    are_within(ticked, speeds, time),
    take_turns(:job, ticked),
    take_turns(:machine, ticked)
  require is_distinct(jobs), is_selection(machines, speeds.size)
  require cutoff >= 0,
    is_cutoff(speeds, machines, cutoff),
    cutoff == 0 or jobs.size == machines.size
  claim jobs.sum(job => work_of(job, ticked)) <= time * total_of(speeds, machines)

  work_splits(speeds, jobs, machines, cutoff, ticked, time)
  prove every job in jobs {
    cutoff * busy_time(:job, job, ticked, 0, time) <= cutoff * time
  } by {
    busy_time_fits(:job, job, ticked, 0, time)
  }

  // The work above it is limited because a machine is in one slice at a time.
  prove every machine in machines {
    excess(speeds, machine, cutoff) * busy_time(:machine, machine, ticked, 0, time)
      <= time * excess(speeds, machine, cutoff)
  } by {
    // This is the same argument as for the jobs.
    busy_time_fits(:machine, machine, ticked, 0, time)
  }

  sum_le(jobs, job => cutoff * busy_time(:job, job, ticked, 0, time), _ => cutoff * time)
  sum_le(
    machines,
    machine => excess(speeds, machine, cutoff) * busy_time(:machine, machine, ticked, 0, time),
    machine => time * excess(speeds, machine, cutoff),
  )
  sum_scaled(
    machines,
    time,
    machine => excess(speeds, machine, cutoff),
    machine => time * excess(speeds, machine, cutoff),
  )
  total_excess(speeds, machines, cutoff)
}

spec fn excess(speeds: [Int], machine: Int, cutoff: Int) -> Int {
  (speeds.get(machine) else 0) - cutoff
}

proof fn total_excess(speeds: [Int], machines: [Size], cutoff: Int) {
  claim machines.sum(machine => excess(speeds, machine, cutoff))
    == total_of(speeds, machines) - cutoff * machines.size
}

spec fn work_to_cutoff(jobs: [Size], cutoff: Int, ticked: [TickedSlice], time: Int) -> Int {
  jobs.sum(job => cutoff * busy_time(:job, job, ticked, 0, time))
}

spec fn work_above_cutoff(
  speeds: [Int],
  machines: [Size],
  cutoff: Int,
  ticked: [TickedSlice],
  time: Int,
) -> Int {
  machines.sum(
    machine => excess(speeds, machine, cutoff) * busy_time(:machine, machine, ticked, 0, time)
  )
}

proof fn work_splits(
  speeds: [Int],
  jobs: [Size],
  machines: [Size],
  cutoff: Int,
  ticked: [TickedSlice],
  time: Int,
) {
  require are_within(ticked, speeds, time),
    is_distinct(jobs),
    is_distinct(machines),
    is_cutoff(speeds, machines, cutoff)
  claim jobs.sum(job => work_of(job, ticked))
    <= work_to_cutoff(jobs, cutoff, ticked, time)
      + work_above_cutoff(speeds, machines, cutoff, ticked, time)
  decreases ticked.size

  if ticked.last() is some(last) {
    rest = ticked[..ticked.size - 1]
    length = last.end - last.start
    work_splits(speeds, jobs, machines, cutoff, rest, time)
    one_term_grows(
      jobs,
      last.job,
      last.speed * length,
      job => work_of(job, rest),
      job => work_of(job, ticked),
    )
    one_term_grows(
      jobs,
      last.job,
      cutoff * length,
      job => cutoff * busy_time(:job, job, rest, 0, time),
      job => cutoff * busy_time(:job, job, ticked, 0, time),
    )
    one_term_grows(
      machines,
      last.machine,
      (last.speed - cutoff) * length,
      machine => excess(speeds, machine, cutoff) * busy_time(:machine, machine, rest, 0, time),
      machine => excess(speeds, machine, cutoff) * busy_time(:machine, machine, ticked, 0, time),
    )
  }
}

proof fn one_term_grows(
  indexes: [Size],
  chosen: Int,
  growth: Int,
  before: fn(Size) -> Int,
  after: fn(Size) -> Int,
) {
  require is_distinct(indexes)
  require every index in indexes {
    after(index) == before(index) + if index == chosen { growth } else { 0 }
  }

  claim indexes.sum(after)
    == indexes.sum(before) + if indexes.any(index => index == chosen) { growth } else { 0 }
}

spec fn is_distinct(indexes: [Size]) -> Bool {
  every j in 0..indexes.size {
    every i in 0..j { indexes[i] != indexes[j] }
  }
}
