// What a timetable is, and a check of one that's proved to let no bad timetable through.
// `schedule_around` checks its answers with it, and so do the tests of large timetables.

part proofs/timetable

import ./fraction { Fraction }

// One job runs on one machine from `start` up to `end`.
pub data Slice { job: Size, machine: Size, start: Fraction, end: Fraction }

// Whether the slices, which may be in any order, do all the jobs between time 0 and `finish`.
pub spec fn is_timetable(sizes: [Int], speeds: [Int], slices: [Slice], finish: Fraction) -> Bool {
  finish.top() >= 0
    and (every slice in slices { is_in_bounds(slice, sizes.size, speeds.size, finish) })
    and no_job_runs_twice_at_once(slices)
    and no_machine_runs_two_at_once(slices)
    and delivers_every_size(sizes, speeds, slices)
}

pub spec fn is_in_bounds(
  slice: Slice,
  job_count: Int,
  machine_count: Int,
  finish: Fraction,
) -> Bool {
  slice.job < job_count
    and slice.machine < machine_count
    and slice.start.top() >= 0
    and not slice.end.is_at_most(slice.start)
    and slice.end.is_at_most(finish)
}

pub spec fn no_job_runs_twice_at_once(slices: [Slice]) -> Bool {
  every j in 0..slices.size {
    every i in 0..j {
      if slices[i].job == slices[j].job { are_apart(slices[i], slices[j]) }
    }
  }
}

pub spec fn no_machine_runs_two_at_once(slices: [Slice]) -> Bool {
  every j in 0..slices.size {
    every i in 0..j {
      if slices[i].machine == slices[j].machine { are_apart(slices[i], slices[j]) }
    }
  }
}

// Whether no job has two slices on one machine. So no run is cut in two for nothing.
pub spec fn no_job_returns(slices: [Slice]) -> Bool {
  every j in 0..slices.size {
    every i in 0..j {
      if slices[i].job == slices[j].job { slices[i].machine != slices[j].machine }
    }
  }
}

// Whether no slice is for a job of size 0, or on a machine of speed 0.
pub spec fn all_get_work_done(sizes: [Int], speeds: [Int], slices: [Slice]) -> Bool {
  every slice in slices {
    (sizes.get(slice.job) else 0) > 0 and (speeds.get(slice.machine) else 0) > 0
  }
}

pub spec fn are_apart(a: Slice, b: Slice) -> Bool {
  a.end.is_at_most(b.start) or b.end.is_at_most(a.start)
}

// Proofs have only whole numbers, so this counts time in ticks that are short enough to be exact.
pub spec fn delivers_every_size(sizes: [Int], speeds: [Int], slices: [Slice]) -> Bool {
  rate = tick_rate(slices)
  every job in 0..sizes.size { work_done(job, speeds, slices, rate) == sizes[job] * rate }
}

// A number of ticks per unit of time that puts every start and end on a tick.
pub spec fn tick_rate(slices: [Slice]) -> Int {
  claim result > 0

  last = slices.last() else return 1
  tick_rate(slices[..slices.size - 1]) * (last.start.bottom() * last.end.bottom())
}

pub spec fn work_done(job: Int, speeds: [Int], slices: [Slice], rate: Int) -> Int {
  slices.sum(slice => if slice.job == job { work_in(slice, speeds, rate) } else { 0 })
}

pub spec fn work_in(slice: Slice, speeds: [Int], rate: Int) -> Int {
  (speeds.get(slice.machine) else 0) * length(slice, rate)
}

pub spec fn length(slice: Slice, rate: Int) -> Int {
  slice.end.ticks(rate) - slice.start.ticks(rate)
}

pub spec fn ends_at(slices: [Slice], finish: Fraction) -> Bool {
  if slices.is_empty() { finish.top() == 0 } else { slices.any(slice => slice.end == finish) }
}

// A job is interrupted once for each of its slices after the first.
pub spec fn interruptions_in(slices: [Slice], job_count: Int) -> Int {
  range_list(0, job_count).sum(job => max(slice_count(job, slices) - 1, 0))
}

pub spec fn slice_count(job: Int, slices: [Slice]) -> Int {
  slices.count(slice => slice.job == job)
}

// On m machines that work, this is 2(m - 1), or m - 1 if their speeds are equal.
pub spec fn most_interruptions(speeds: [Int]) -> Int {
  all_but_one = max(speeds.count(speed => speed > 0) - 1, 0)
  if have_one_speed(speeds) { all_but_one } else { 2 * all_but_one }
}

pub spec fn have_one_speed(speeds: [Int]) -> Bool {
  every a in speeds {
    every b in speeds { a <= 0 or b <= 0 or a == b }
  }
}

// Whether the slices are a timetable that ends at `finish`. So that it needn't compare every pair,
// it also needs those that share a job or a machine to be listed in order of time.
pub fn check(sizes: [Int], speeds: [Int], slices: [Slice], finish: Fraction) -> Bool {
  claim if result {
    is_timetable(sizes, speeds, slices, finish) and ends_at(slices, finish)
  }

  is_reached = if slices.is_empty() {
    finish.sign() == 0
  } else {
    slices.any(slice => slice.end == finish)
  }

  is_reached
    and finish.sign() >= 0
    and slices.all(slice => fits(slice, sizes.size, speeds.size, finish))
    and take_turns(slices, sizes.size, slice => slice.job)
    and take_turns(slices, speeds.size, slice => slice.machine)
    and delivers(sizes, speeds, slices)
}

fn fits(slice: Slice, job_count: Size, machine_count: Size, finish: Fraction) -> Bool {
  claim result == is_in_bounds(slice, job_count, machine_count, finish)

  slice.job < job_count
    and slice.machine < machine_count
    and slice.start.sign() >= 0
    and slice.start.compare(slice.end) < 0
    and slice.end.compare(finish) <= 0
}

// Whether each slice ends before the next one with the same owner starts.
fn take_turns(slices: [Slice], owner_count: Size, owner: pure fn(Slice) -> Size) -> Bool {
  proved require every slice in slices { slice.start.is_at_most(slice.end) }
  claim if result {
    every j in 0..slices.size {
      every i in 0..j {
        if owner(slices[i]) == owner(slices[j]) { slices[i].end.is_at_most(slices[j].start) }
      }
    }
  }

  var free_at = List.filled(owner_count, Fraction(0))
  for at, slice in slices {
    invariant every i in 0..at {
      owner(slices[i]) < owner_count and slices[i].end.is_at_most(free_at[owner(slices[i])])
    }

    invariant every j in 0..at {
      every i in 0..j {
        if owner(slices[i]) == owner(slices[j]) { slices[i].end.is_at_most(slices[j].start) }
      }
    }

    if free_at[owner(slice)].compare(slice.start) > 0 { return false }
    free_at[owner(slice)] = slice.end
  }

  true
}

fn delivers(sizes: [Int], speeds: [Int], slices: [Slice]) -> Bool {
  claim if result { delivers_every_size(sizes, speeds, slices) }

  spec rate = tick_rate(slices)
  proof tick_rate_is_exact(slices)
  var done = List.filled(sizes.size, Fraction(0))
  for at, slice in slices {
    invariant every job in 0..sizes.size {
      done[job].is_ratio(work_done(job, speeds, slices[..at], rate), rate)
    }

    time = slice.end.sub(slice.start)
    work = time.mul_int(speeds[slice.machine])
    total = done[slice.job].add(work)
    spec before = work_done(slice.job, speeds, slices[..at], rate)
    proof work_in_ticks(slice, speeds, time, work, rate)
    proof fraction.ticks_add(
      done[slice.job],
      work,
      total,
      before,
      work_in(slice, speeds, rate),
      rate,
    )
    proof next_slice_adds_work(sizes.size, speeds, slices, at, rate)
    done[slice.job] = total
  }

  for job, size in sizes {
    whole = Fraction(size)
    if done[job] != whole { return false }
    proof fraction.whole_ticks(whole, size, work_done(job, speeds, slices, rate), rate)
  }

  true
}

pub fn comes_before(a: Slice, b: Slice) -> Bool {
  order = a.start.compare(b.start)
  order < 0 or (order == 0 and a.machine < b.machine)
}
