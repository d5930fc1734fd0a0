// Finds the earliest possible finish, and the group of jobs that determines it.
//
// A job only uses one machine at a time, so k jobs can't be done sooner than the k fastest machines
// could do their total size. The finish is the latest such time for any group of the largest jobs.

part proofs/bottleneck, proofs/ready_bound

import big { Integer }
import ./fraction { Fraction }
import ./timetable { Slice }

// The jobs that determine the finish, largest first, and the machines that they run on, fastest
// first. Each is named by its index in the caller's list. In an answer from `schedule`, those jobs
// also keep those machines busy from 0 to the finish.
pub data Bottleneck { jobs: List<Size>, machines: List<Size> }

// Whether these are different indexes into a list of that size.
pub spec fn is_selection(indexes: [Size], size: Int) -> Bool {
  (every index in indexes { index < size }) and every j in 0..indexes.size {
    every i in 0..j { indexes[i] != indexes[j] }
  }
}

pub spec fn total_of(amounts: [Int], indexes: [Size]) -> Int {
  indexes.sum(index => amounts.get(index) else 0)
}

// Whether the group has the largest jobs and as many of the fastest machines, or else every machine
// that works.
pub spec fn is_leading_group(group: Bottleneck, sizes: [Int], speeds: [Int]) -> Bool {
  are_the_largest(sizes, group.jobs)
    and are_the_largest(speeds, group.machines)
    and group.machines.size <= group.jobs.size
    and (group.machines.size == group.jobs.size
      or every machine, speed in speeds { speed <= 0 or group.machines.has(machine) })
}

// Whether these are the indexes of the largest amounts, in order of rank.
pub spec fn are_the_largest(amounts: [Int], chosen: [Size]) -> Bool {
  is_selection(chosen, amounts.size)
    and (every index in chosen { amounts[index] > 0 })
    and (every j in 0..chosen.size {
      every i in 0..j { outranks(amounts, chosen[i], chosen[j]) }
    })
    and every index in chosen {
      every other in 0..amounts.size { chosen.has(other) or outranks(amounts, index, other) }
    }
}

// The larger amount comes first, and of equal ones, the one with the lower index.
pub spec fn outranks(amounts: [Int], a: Int, b: Int) -> Bool {
  require 0 <= a < amounts.size, 0 <= b < amounts.size

  amounts[a] > amounts[b] or (amounts[a] == amounts[b] and a < b)
}

// Whether this is the leading group that takes longest, and the smallest one if several tie.
pub spec fn is_bottleneck(group: Bottleneck, sizes: [Int], speeds: [Int]) -> Bool {
  is_leading_group(group, sizes, speeds)
    and group.jobs.is_empty() == (every size in sizes { size <= 0 })
    and group.machines.is_empty() == group.jobs.is_empty()
    and every other: Bottleneck {
      if is_leading_group(other, sizes, speeds) and not other.jobs.is_empty() {
        // These are the two times, with both multiplied by both speeds.
        own = total_of(sizes, group.jobs) * total_of(speeds, other.machines)
        others = total_of(sizes, other.jobs) * total_of(speeds, group.machines)
        if other.jobs.size < group.jobs.size { others < own } else { others <= own }
      }
    }
}

// Whether every leading group's machines could do its jobs in this time.
pub spec fn is_long_enough(sizes: [Int], speeds: [Int], time: Fraction) -> Bool {
  every group: Bottleneck {
    if is_leading_group(group, sizes, speeds) {
      total_of(sizes, group.jobs) * time.bottom() <= total_of(speeds, group.machines) * time.top()
    }
  }
}

// Whether this is the group's total size divided by its total speed, or 0 if it has no jobs.
pub spec fn is_time_of(group: Bottleneck, sizes: [Int], speeds: [Int], time: Fraction) -> Bool {
  if group.jobs.is_empty() { return time.top() == 0 }
  speed = total_of(speeds, group.machines)
  speed > 0 and time.is_ratio(total_of(sizes, group.jobs), speed)
}

// Whether no timetable at all ends before this time.
pub spec fn is_lower_bound(sizes: [Int], speeds: [Int], time: Fraction) -> Bool {
  every slices: List<Slice> {
    every finish: Fraction {
      if timetable.is_timetable(sizes, speeds, slices, finish) { time.is_at_most(finish) }
    }
  }
}

// Whether the slices keep to the fastest machines, and use no more of them than there are jobs.
pub spec fn uses_only_the_fastest(sizes: [Int], speeds: [Int], slices: [Slice]) -> Bool {
  any fastest: List<Size> {
    are_the_largest(speeds, fastest)
      and fastest.size <= sizes.count(size => size > 0)
      and every slice in slices { fastest.has(slice.machine) }
  }
}

// Any list in code is within the limit on sizes. Saying so here saves each lemma from showing it.
pub spec fn is_ranking(amounts: [Int], order: [Size]) -> Bool {
  order.size <= amounts.size <= Size.max_items()
    and is_selection(order, amounts.size)
    and (every index, amount in amounts { order.has(index) == (amount > 0) })
    and every j in 0..order.size {
      every i in 0..j { outranks(amounts, order[i], order[j]) }
    }
}

// Returns the indexes of the amounts that are above 0, from the largest amount to the smallest.
// Equal amounts stay in the caller's order.
pub fn ranked(amounts: [Int]) -> List<Size> {
  claim is_ranking(amounts, result)
  claim result.size == amounts.count(amount => amount > 0)

  var order = List<Size>()
  for index, amount in amounts {
    // So far it has just the amounts that are above 0, in the caller's order.
    invariant is_selection(order, index) and order.size <= index
    invariant every i in 0..index { order.has(i) == (amounts[i] > 0) }
    invariant every j in 0..order.size {
      every i in 0..j { order[i] < order[j] }
    }

    if amount > 0 { order.push(index) }
  }

  order.sort_by_int(index => -amounts[index])
  order
}

// `outranks`, for code that runs.
pub fn ranks_before(amounts: [Int], a: Size, b: Size) -> Bool {
  require a < amounts.size, b < amounts.size
  claim result == outranks(amounts, a, b)

  if amounts[a] == amounts[b] { a < b } else { amounts[a] > amounts[b] }
}

// Returns the group that takes longest, and the smallest one if several tie. `jobs` and `machines`
// are the ranked sizes and speeds. There has to be a machine if there is a job.
pub fn find(sizes: [Int], speeds: [Int], jobs: [Size], machines: [Size]) -> Bottleneck {
  proved require is_ranking(sizes, jobs), is_ranking(speeds, machines)
  proved require jobs.is_empty() or not machines.is_empty()
  claim is_bottleneck(result, sizes, speeds)

  var size = Integer.from_int(0), speed = Integer.from_int(0)
  var longest = Fraction(0), longest_count: Size = 0
  for rank, job in jobs {
    invariant size.value() == total_of_first(sizes, jobs, rank)
    invariant speed.value() == total_of_first(speeds, machines, rank)

    // No group so far takes longer than `longest`, and no smaller one takes as long.
    invariant longest_count <= rank
      and is_longest_so_far(sizes, speeds, jobs, machines, rank, longest, longest_count)

    proof next_total(sizes, jobs, rank)
    proof next_total(speeds, machines, rank)
    size = size.add_int(sizes[job])
    if rank < machines.size { speed = speed.add_int(speeds[machines[rank]]) }

    // Once a group has every machine, each further job only makes it take longer.
    count = rank + 1
    if machines.size <= count < jobs.size { continue }
    time = Fraction.of(size, speed)
    proof next_group(sizes, speeds, jobs, machines, rank, longest, longest_count, time)
    if time.compare(longest) > 0 { (longest, longest_count) = (time, count) }
  }

  group = Bottleneck { jobs: jobs[..longest_count], machines: machines.first_items(longest_count) }
  proof longest_is_bottleneck(group, sizes, speeds, jobs, machines, longest)
  group
}

// Returns the time that the group's machines need for its jobs, which is 0 if it has none.
pub fn time_needed(group: Bottleneck, sizes: [Int], speeds: [Int]) -> Fraction {
  proved require is_bottleneck(group, sizes, speeds)
  claim is_time_of(group, sizes, speeds, result) and result.top() >= 0
  claim is_lower_bound(sizes, speeds, result)
  claim is_long_enough(sizes, speeds, result)

  // Lowest terms aren't proved, so it takes more than an equal value for `==` to hold in a proof.
  claim if group.jobs.size == 1 {
    result == Fraction(sizes[group.jobs[0]], speeds[group.machines[0]])
  } by {
    total(sizes, group.jobs).equals_by_value(Integer.from_int(sizes[group.jobs[0]]))
    total(speeds, group.machines).equals_by_value(Integer.from_int(speeds[group.machines[0]]))
  }

  proof totals_are_positive(sizes, group.jobs)
  proof totals_are_positive(speeds, group.machines)
  time = if group.jobs.is_empty() {
    Fraction(0)
  } else {
    speed = total(speeds, group.machines)
    prove speed.value() > 0
    Fraction.of(total(sizes, group.jobs), speed)
  }

  proof time_is_lower_bound(group, sizes, speeds, time)
  time
}

pub fn total(amounts: [Int], indexes: [Size]) -> Integer {
  claim result.value() == total_of(amounts, indexes)

  var sum = Integer.from_int(0)
  for index in indexes { sum = sum.add_int(amounts[index]) }

  sum
}
