// Which calls are refused, which problem is reported if there are several, and in what words.
//
// This is a part of jobslice.stet and not a module, since a user's claims can name these terms.

part of jobslice

pub Problem is Shown {
  fn text(self) -> Text {
    match self {
      :negative_size(job) => "job {job} has a negative size"
      :negative_speed(machine) => "machine {machine} has a negative speed"
      :no_working_machine => "there's work to do, and no machine has a speed above 0"
    }
  }
}

pub TimeProblem is Shown {
  fn text(self) -> Text {
    match self {
      :negative_arrival(job) => "job {job} arrives before 0"
      :period_starts_before_0(period) => "busy period {period} starts before 0"
      :period_ends_before_start(period) => "busy period {period} ends before it starts"
      :wrong_arrival_count => "there has to be exactly one arrival for each job"
      :period_of_unknown_machine(period) => "busy period {period} is of an unknown machine"
    }
  }
}

pub spec fn is_refused(sizes: [Int], speeds: [Int]) -> Bool {
  (any size in sizes { size < 0 })
    or (any speed in speeds { speed < 0 })
    or ((any size in sizes { size > 0 }) and every speed in speeds { speed == 0 })
}

// Sizes are looked at first, then speeds, and then whether any machine works.
pub spec fn is_first_problem(problem: Problem, sizes: [Int], speeds: [Int]) -> Bool {
  match problem {
    :negative_size(job) => is_first_negative(sizes, job)
    :negative_speed(machine) => has_no_negative(sizes) and is_first_negative(speeds, machine)
    :no_working_machine => has_no_negative(sizes) and every speed in speeds { speed == 0 }
  }
}

pub spec fn is_first_negative(amounts: [Int], index: Size) -> Bool {
  index < amounts.size and amounts[index] < 0 and has_no_negative(amounts[..index])
}

pub spec fn has_no_negative(amounts: [Int]) -> Bool {
  every amount in amounts { amount >= 0 }
}

pub spec fn are_valid_times(
  sizes: [Int],
  speeds: [Int],
  arrivals: [Fraction],
  busy: [BusyPeriod],
) -> Bool {
  arrivals.size == sizes.size
    and has_no_negative_time(arrivals)
    and are_well_formed(busy)
    and every period in busy { period.machine < speeds.size }
}

// The jobs' arrivals are looked at first, then the periods' times, and then whether they all match
// the jobs and machines.
pub spec fn is_first_time_problem(
  problem: TimeProblem,
  sizes: [Int],
  speeds: [Int],
  arrivals: [Fraction],
  busy: [BusyPeriod],
) -> Bool {
  are_arrivals_fine = has_no_negative_time(arrivals.first_items(sizes.size))
  match problem {
    :negative_arrival(job) => job < min(sizes.size, arrivals.size)
      and arrivals[job].top() < 0
      and has_no_negative_time(arrivals[..job])
    :period_starts_before_0(at) => are_arrivals_fine
      and at < busy.size
      and are_well_formed(busy[..at])
      and busy[at].start.top() < 0
    :period_ends_before_start(at) => are_arrivals_fine
      and at < busy.size
      and are_well_formed(busy[..at])
      and busy[at].start.top() >= 0
      and not busy[at].start.is_at_most(busy[at].end)
    :wrong_arrival_count =>
      are_arrivals_fine and are_well_formed(busy) and arrivals.size != sizes.size
    :period_of_unknown_machine(at) => are_arrivals_fine
      and are_well_formed(busy)
      and arrivals.size == sizes.size
      and busy.find_where(period => period.machine >= speeds.size) == at
  }
}

pub spec fn has_no_negative_time(times: [Fraction]) -> Bool {
  every time in times { time.top() >= 0 }
}

pub spec fn are_well_formed(busy: [BusyPeriod]) -> Bool {
  every period in busy {
    period.start.top() >= 0 and period.start.is_at_most(period.end)
  }
}

fn problem_with(sizes: [Int], speeds: [Int]) -> Problem? {
  if sizes.find_where(size => size < 0) is some(job) { return :negative_size(job) }
  if speeds.find_where(speed => speed < 0) is some(machine) { return :negative_speed(machine) }
  has_work = sizes.any(size => size > 0)
  if has_work and not speeds.any(speed => speed > 0) { :no_working_machine } else { none }
}

fn time_problem_with(
  sizes: [Int],
  speeds: [Int],
  arrivals: [Fraction],
  busy: [BusyPeriod],
) -> TimeProblem? {
  claim (result is none) == are_valid_times(sizes, speeds, arrivals, busy)
  claim if result is some(problem) {
    is_first_time_problem(problem, sizes, speeds, arrivals, busy)
  }

  if arrivals.first_items(sizes.size).find_where(arrival => arrival.sign() < 0) is some(job) {
    return :negative_arrival(job)
  }

  for index, period in busy {
    if period.start.sign() < 0 { return :period_starts_before_0(index) }
    if period.end.compare(period.start) < 0 { return :period_ends_before_start(index) }
  }

  if arrivals.size != sizes.size { return :wrong_arrival_count }
  :period_of_unknown_machine(try busy.find_where(period => period.machine >= speeds.size))
}
