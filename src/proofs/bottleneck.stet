// Lemmas that the group that's found takes longest, and that no timetable beats it.

part of bottleneck

// The total of the `count` largest amounts, or of them all if there are fewer.
pub spec fn total_of_first(amounts: [Int], order: [Size], count: Int) -> Int {
  opaque
  total_of(amounts, order[..min(max(count, 0), order.size)])
}

pub proof fn next_total(amounts: [Int], order: [Size], count: Int) {
  require is_ranking(amounts, order), count >= 0
  claim total_of_first(amounts, order, 0) == 0
  claim total_of_first(amounts, order, count + 1)
    == total_of_first(amounts, order, count)
      + if count < order.size { amounts[order[count]] } else { 0 }
  claim if not order.is_empty() { total_of_first(amounts, order, count + 1) > 0 }
}

proof fn totals_are_positive(amounts: [Int], indexes: [Size]) {
  require every index in indexes { index < amounts.size and amounts[index] > 0 }
  claim total_of(amounts, indexes) >= indexes.size
}

// Positive if the group of the `count` largest jobs would be done before this time, and 0 if at it.
spec fn time_to_spare(
  sizes: [Int],
  speeds: [Int],
  jobs: [Size],
  machines: [Size],
  count: Int,
  time: Fraction,
) -> Int {
  opaque
  total_of_first(speeds, machines, count) * time.top()
    - total_of_first(sizes, jobs, count) * time.bottom()
}

// What `find` knows once it has passed `done` jobs. The groups that it skips are dealt with when it
// comes to the last.
spec fn is_longest_so_far(
  sizes: [Int],
  speeds: [Int],
  jobs: [Size],
  machines: [Size],
  done: Int,
  longest: Fraction,
  longest_count: Int,
) -> Bool {
  (if longest_count == 0 {
    longest.top() == 0
  } else {
    time_to_spare(sizes, speeds, jobs, machines, longest_count, longest) == 0
  })
    and every count in 1..=done {
      if count < machines.size or done == jobs.size {
        spare = time_to_spare(sizes, speeds, jobs, machines, count, longest)
        if count < longest_count { spare > 0 } else { spare >= 0 }
      }
    }
}

proof fn next_group(
  sizes: [Int],
  speeds: [Int],
  jobs: [Size],
  machines: [Size],
  rank: Int,
  longest: Fraction,
  longest_count: Int,
  time: Fraction,
) {
  require is_ranking(sizes, jobs), is_ranking(speeds, machines), not machines.is_empty()
  require 0 <= longest_count <= rank < jobs.size, rank + 1 < machines.size or rank + 1 == jobs.size
  require is_longest_so_far(sizes, speeds, jobs, machines, rank, longest, longest_count)
  require time.is_ratio(
    total_of_first(sizes, jobs, rank + 1),
    total_of_first(speeds, machines, rank + 1),
  )
  claim if time.is_at_most(longest) {
    is_longest_so_far(sizes, speeds, jobs, machines, rank + 1, longest, longest_count)
  } else {
    is_longest_so_far(sizes, speeds, jobs, machines, rank + 1, time, rank + 1)
  }

  prove every count in machines.size..rank + 1 {
    time_to_spare(sizes, speeds, jobs, machines, count, time) > 0
  } by {
    totals_grow(sizes, jobs, count, rank + 1)
  }

  prove every count in 1..=rank + 1 {
    before = time_to_spare(sizes, speeds, jobs, machines, count, longest)
    after = time_to_spare(sizes, speeds, jobs, machines, count, time)
    if time.is_at_most(longest) {
      (after < 0 or before >= 0) and (after <= 0 or before > 0)
    } else {
      before < 0 or after > 0
    }
  } by {
    next_total(speeds, machines, count - 1)
    (size, speed) = (total_of_first(sizes, jobs, count), total_of_first(speeds, machines, count))
    later_has_more_to_spare(size, speed, time, longest)
  }
}

proof fn later_has_more_to_spare(size: Int, speed: Int, a: Fraction, b: Fraction) {
  require speed > 0
  claim if a.is_at_most(b) and size * a.bottom() <= speed * a.top() {
    size * b.bottom() <= speed * b.top()
  }

  claim if a.is_at_most(b) and size * a.bottom() < speed * a.top() {
    size * b.bottom() < speed * b.top()
  }

  claim if not b.is_at_most(a) and size * a.bottom() <= speed * a.top() {
    size * b.bottom() < speed * b.top()
  }
}

proof fn totals_grow(amounts: [Int], order: [Size], fewer: Int, more: Int) {
  require is_ranking(amounts, order), 0 <= fewer < more <= order.size
  claim total_of_first(amounts, order, fewer) < total_of_first(amounts, order, more)
  decreases more

  if fewer < more - 1 { totals_grow(amounts, order, fewer, more - 1) }
}

// There's only one way to list the largest amounts.
proof fn largest_come_first(amounts: [Int], order: [Size], chosen: [Size]) {
  require is_ranking(amounts, order), are_the_largest(amounts, chosen)
  claim chosen.size <= order.size and chosen == order[..chosen.size]
  decreases chosen.size

  if chosen.last() is some(last) {
    rest = chosen[..chosen.size - 1]
    largest_come_first(amounts, order, rest)
  }
}

pub proof fn leading_totals(
  group: Bottleneck,
  sizes: [Int],
  speeds: [Int],
  jobs: [Size],
  machines: [Size],
) {
  require is_ranking(sizes, jobs), is_ranking(speeds, machines)
  require is_leading_group(group, sizes, speeds)
  claim group.jobs.size <= jobs.size
  claim total_of(sizes, group.jobs) == total_of_first(sizes, jobs, group.jobs.size)
  claim total_of(speeds, group.machines) == total_of_first(speeds, machines, group.jobs.size)

  largest_come_first(sizes, jobs, group.jobs)
  largest_come_first(speeds, machines, group.machines)
}

proof fn first_ones_lead(
  group: Bottleneck,
  sizes: [Int],
  speeds: [Int],
  jobs: [Size],
  machines: [Size],
) {
  require is_ranking(sizes, jobs), is_ranking(speeds, machines), group.jobs.size <= jobs.size
  require group.jobs == jobs[..group.jobs.size]
  require group.machines == machines[..min(group.jobs.size, machines.size)]
  claim is_leading_group(group, sizes, speeds)
}

pub proof fn first_ones_fit(
  sizes: [Int],
  speeds: [Int],
  jobs: [Size],
  machines: [Size],
  count: Int,
  time: Fraction,
) {
  require is_ranking(sizes, jobs), is_ranking(speeds, machines), 0 <= count <= jobs.size
  require is_long_enough(sizes, speeds, time)
  claim total_of_first(sizes, jobs, count) * time.bottom()
    <= total_of_first(speeds, machines, count) * time.top()

  group = Bottleneck { jobs: jobs[..count], machines: machines[..min(count, machines.size)] }
  first_ones_lead(group, sizes, speeds, jobs, machines)
}

proof fn longest_is_bottleneck(
  group: Bottleneck,
  sizes: [Int],
  speeds: [Int],
  jobs: [Size],
  machines: [Size],
  longest: Fraction,
) {
  require is_ranking(sizes, jobs), is_ranking(speeds, machines), group.jobs.size <= jobs.size
  require group.jobs == jobs[..group.jobs.size]
  require group.machines == machines[..min(group.jobs.size, machines.size)]
  require is_longest_so_far(sizes, speeds, jobs, machines, jobs.size, longest, group.jobs.size)
  require jobs.is_empty() or not machines.is_empty()
  claim is_bottleneck(group, sizes, speeds)

  // The group is a start of each ranking.
  first_ones_lead(group, sizes, speeds, jobs, machines)
  leading_totals(group, sizes, speeds, jobs, machines)
  if not jobs.is_empty() {
    next_total(sizes, jobs, 0)
    prove time_to_spare(sizes, speeds, jobs, machines, 1, longest) >= 0
    next_total(speeds, machines, group.jobs.size - 1)
  }

  (size, speed) = (total_of(sizes, group.jobs), total_of(speeds, group.machines))
  prove every other: Bottleneck {
    if is_leading_group(other, sizes, speeds) and not other.jobs.is_empty() {
      own = size * total_of(speeds, other.machines)
      others = total_of(sizes, other.jobs) * speed
      if other.jobs.size < group.jobs.size { others < own } else { others <= own }
    }
  } by {
    leading_totals(other, sizes, speeds, jobs, machines)
    prove time_to_spare(sizes, speeds, jobs, machines, other.jobs.size, longest) >= 0
    fraction.compares_as_its_ratio(
      longest,
      size,
      speed,
      total_of(sizes, other.jobs),
      total_of(speeds, other.machines),
    )
  }
}

// Of the groups that tie, the bottleneck is the smallest.
pub proof fn largest_is_alone(
  group: Bottleneck,
  sizes: [Int],
  speeds: [Int],
  jobs: [Size],
  machines: [Size],
  time: Fraction,
) {
  require is_ranking(sizes, jobs), is_ranking(speeds, machines), 0 < jobs.size <= machines.size
  require is_bottleneck(group, sizes, speeds), is_time_of(group, sizes, speeds, time)
  require time.is_ratio(sizes[jobs[0]], speeds[machines[0]])
  claim group.jobs == [jobs[0]] and group.machines == [machines[0]]

  alone = Bottleneck { jobs: jobs[..1], machines: machines[..1] }
  first_ones_lead(alone, sizes, speeds, jobs, machines)
  prove total_of(sizes, alone.jobs) == sizes[jobs[0]]
  prove total_of(speeds, alone.machines) == speeds[machines[0]]
  (size, speed) = (total_of(sizes, group.jobs), total_of(speeds, group.machines))
  fraction.compares_as_its_ratio(time, size, speed, sizes[jobs[0]], speeds[machines[0]])
  largest_come_first(sizes, jobs, group.jobs)
  largest_come_first(speeds, machines, group.machines)
}

proof fn time_is_lower_bound(group: Bottleneck, sizes: [Int], speeds: [Int], time: Fraction) {
  require is_leading_group(group, sizes, speeds), is_time_of(group, sizes, speeds, time)
  claim is_lower_bound(sizes, speeds, time)

  if not group.jobs.is_empty() {
    cutoff = if group.machines.size == group.jobs.size {
      slowest(speeds, group.machines)
    } else {
      0
    }

    prove every slices: List<Slice> {
      every finish: Fraction {
        if timetable.is_timetable(sizes, speeds, slices, finish) { time.is_at_most(finish) }
      }
    } by {
      no_timetable_is_faster(sizes, speeds, group.jobs, group.machines, cutoff, slices, finish)
    }
  }
}

spec fn slowest(speeds: [Int], machines: [Size]) -> Int {
  require machines.size > 0, every machine in machines { machine < speeds.size }
  claim every machine in machines { speeds[machine] >= result }
  claim any machine in machines { speeds[machine] == result }

  speed = speeds[machines[machines.size - 1]]
  if machines.size == 1 {
    speed
  } else {
    min(speed, slowest(speeds, machines[..machines.size - 1]))
  }
}

// If every slice ended before the bound, the last of those ends would be an earlier finish.
pub proof fn bound_is_reached(
  group: Bottleneck,
  sizes: [Int],
  speeds: [Int],
  slices: List<Slice>,
  finish: Fraction,
) {
  require is_bottleneck(group, sizes, speeds), is_time_of(group, sizes, speeds, finish)
  require is_lower_bound(sizes, speeds, finish),
    timetable.is_timetable(sizes, speeds, slices, finish)
  require every slice in slices { slice.end == finish or not finish.is_at_most(slice.end) }
  require slices.size <= Size.max_items()
  claim timetable.ends_at(slices, finish)

  if not slices.is_empty() {
    last = slices[last_to_end(slices)]
    bound_applies(sizes, speeds, slices, finish, last.end)
  }
}

proof fn bound_applies(
  sizes: [Int],
  speeds: [Int],
  slices: List<Slice>,
  bound: Fraction,
  end: Fraction,
) {
  require is_lower_bound(sizes, speeds, bound), timetable.is_timetable(sizes, speeds, slices, end)
  require slices.size <= Size.max_items()
  claim bound.is_at_most(end)
}

spec fn last_to_end(slices: [Slice]) -> Int {
  require slices.size > 0
  claim 0 <= result < slices.size
  claim every slice in slices { slice.end.is_at_most(slices[result].end) }

  last = slices.size - 1
  if last == 0 { return 0 }
  other = last_to_end(slices[..last])
  if slices[other].end.is_at_most(slices[last].end) { last } else { other }
}
