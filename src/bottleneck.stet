// Finds the earliest possible finish, and the group of jobs that determines it.
//
// A job only uses one machine at a time, so k jobs can't be done sooner than the k fastest machines
// could do their total size. The finish is the latest such time for any group of the largest jobs.

import big { Integer }
import ./fraction { Fraction }

// The jobs that determine the finish, largest first, and the machines that they keep busy until
// then, fastest first. Each is named by its index in the caller's list.
pub data Bottleneck { jobs: List<Size>, machines: List<Size> }

// Returns the indexes of the amounts that are above 0, from the largest amount to the smallest.
// Equal amounts stay in the caller's order.
pub fn ranked(amounts: [Int]) -> List<Size> {
  var order = List<Size>()
  for index, amount in amounts {
    if amount > 0 { order.push(index) }
  }

  order.sort_by_int(index => -amounts[index])
  order
}

// Returns the group that takes longest, and the smallest one if several tie. `jobs` and `machines`
// are the ranked sizes and speeds. There has to be a machine if there is a job.
pub fn find(sizes: [Int], speeds: [Int], jobs: [Size], machines: [Size]) -> Bottleneck {
  var size = Integer.from_int(0), speed = Integer.from_int(0)
  var longest = Fraction(0), longest_count: Size = 0
  for rank, job in jobs {
    size = size.add_int(sizes[job])
    if rank < machines.size { speed = speed.add_int(speeds[machines[rank]]) }

    // Once a group has every machine, each further job only makes it take longer.
    count = rank + 1
    if machines.size <= count < jobs.size { continue }
    time = Fraction.of(size, speed)
    if time.compare(longest) > 0 { (longest, longest_count) = (time, count) }
  }

  Bottleneck { jobs: jobs[..longest_count], machines: machines.first_items(longest_count) }
}

// Returns the time that the group's machines need for its jobs, which is 0 if it has none.
pub fn time_needed(group: Bottleneck, sizes: [Int], speeds: [Int]) -> Fraction {
  if group.jobs.is_empty() { return Fraction(0) }
  Fraction.of(total(sizes, group.jobs), total(speeds, group.machines))
}

fn total(amounts: [Int], indexes: [Size]) -> Integer {
  var sum = Integer.from_int(0)
  for index in indexes { sum = sum.add_int(amounts[index]) }
  sum
}
