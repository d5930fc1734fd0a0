// Lemmas about timetables, and for the check of one.

part of timetable

pub spec fn is_on_ticks(slice: Slice, rate: Int) -> Bool {
  slice.start.is_on_tick(rate) and slice.end.is_on_tick(rate)
}

pub proof fn tick_rate_is_exact(slices: [Slice]) {
  claim every slice in slices { is_on_ticks(slice, tick_rate(slices)) }

  if slices.last() is some(last) {
    earlier = slices[..slices.size - 1]
    rate = tick_rate(earlier)
    (a, b) = (last.start.bottom(), last.end.bottom())
    tick_rate_is_exact(earlier)
    prove every slice in earlier { is_on_ticks(slice, rate * (a * b)) } by {
      fraction.shorter_ticks(slice.start, rate, a * b)
    }

    fraction.ticks_are_unique(last.start, last.start.top() * rate * b, rate * (a * b))
    fraction.ticks_are_unique(last.end, last.end.top() * rate * a, rate * (a * b))
  }
}

proof fn work_in_ticks(slice: Slice, speeds: [Int], time: Fraction, work: Fraction, rate: Int) {
  require is_on_ticks(slice, rate), slice.machine < speeds.size
  require time.is_ratio(
    slice.end.top() * slice.start.bottom() - slice.start.top() * slice.end.bottom(),
    slice.end.bottom() * slice.start.bottom(),
  )
  require work.is_ratio(time.top() * speeds[slice.machine], time.bottom())
  claim work.is_ratio(work_in(slice, speeds, rate), rate)

  (start, end) = (slice.start.ticks(rate), slice.end.ticks(rate))
  fraction.ticks_subtract(slice.end, slice.start, time, end, start, rate)
  fraction.ticks_multiply(time, speeds[slice.machine], work, end - start, rate)
}

proof fn next_slice_adds_work(job_count: Int, speeds: [Int], slices: [Slice], at: Int, rate: Int) {
  require 0 <= at < slices.size
  claim every job in 0..job_count {
    work_done(job, speeds, slices[..at + 1], rate)
      == work_done(job, speeds, slices[..at], rate)
        + if job == slices[at].job { work_in(slices[at], speeds, rate) } else { 0 }
  }
}

proof fn work_in_shorter_ticks(job: Int, speeds: [Int], slices: [Slice], rate: Int, factor: Int) {
  require every slice in slices { is_on_ticks(slice, rate) }
  claim work_done(job, speeds, slices, rate * factor)
    == factor * work_done(job, speeds, slices, rate)

  prove every slice in slices {
    work_in(slice, speeds, rate * factor) == factor * work_in(slice, speeds, rate)
  } by {
    fraction.shorter_ticks(slice.start, rate, factor)
  }

  sum_scaled(
    slices,
    factor,
    slice => if slice.job == job { work_in(slice, speeds, rate) } else { 0 },
    slice => if slice.job == job { work_in(slice, speeds, rate * factor) } else { 0 },
  )
}

// The sizes can be counted on any clock that's exact.
pub proof fn any_rate_will_do(sizes: [Int], speeds: [Int], slices: [Slice], rate: Int) {
  require rate > 0, every slice in slices { is_on_ticks(slice, rate) }
  require every job in 0..sizes.size { work_done(job, speeds, slices, rate) == sizes[job] * rate }
  claim delivers_every_size(sizes, speeds, slices)

  own = tick_rate(slices)
  tick_rate_is_exact(slices)
  prove every job in 0..sizes.size { work_done(job, speeds, slices, own) == sizes[job] * own } by {
    work_in_shorter_ticks(job, speeds, slices, rate, own)
    work_in_shorter_ticks(job, speeds, slices, own, rate)
  }
}

pub proof fn every_rate_agrees(sizes: [Int], speeds: [Int], slices: [Slice], rate: Int) {
  require rate > 0, every slice in slices { is_on_ticks(slice, rate) }
  require delivers_every_size(sizes, speeds, slices)
  claim every job in 0..sizes.size { work_done(job, speeds, slices, rate) == sizes[job] * rate }

  own = tick_rate(slices)
  tick_rate_is_exact(slices)
  prove every job in 0..sizes.size {
    work_done(job, speeds, slices, rate) == sizes[job] * rate
  } by {
    work_in_shorter_ticks(job, speeds, slices, rate, own)
    work_in_shorter_ticks(job, speeds, slices, own, rate)
  }
}

pub proof fn no_slices_no_work(job: Int, speeds: [Int], slices: [Slice], rate: Int) {
  require every slice in slices { slice.job != job }
  claim work_done(job, speeds, slices, rate) == 0
}

pub proof fn interruptions_by_counts(sizes: [Int], speeds: [Int], slices: [Slice]) {
  require delivers_every_size(sizes, speeds, slices), all_get_work_done(sizes, speeds, slices)
  claim interruptions_in(slices, sizes.size) == slices.size - sizes.count(size => size > 0)

  first_interruptions(sizes, slices, sizes.size)
}

proof fn first_interruptions(sizes: [Int], slices: [Slice], job_count: Int) {
  require 0 <= job_count <= sizes.size
  require every job in 0..sizes.size { (slice_count(job, slices) > 0) == (sizes[job] > 0) }
  claim interruptions_in(slices, job_count) + sizes[..job_count].count(size => size > 0)
    == slices.size - slices.count(slice => slice.job >= job_count)
  decreases job_count

  if job_count > 0 {
    first_interruptions(sizes, slices, job_count - 1)
    prove slices.count(slice => slice.job >= job_count - 1)
      == slices.count(slice => slice.job >= job_count) + slice_count(job_count - 1, slices)
  }
}
