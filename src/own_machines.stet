// Gives each job a machine of its own, so that nothing has to be swapped. In each function here,
// `jobs` and `machines` are ranked, and a job's own machine is the one of the same rank.
//
// Enough machines aren't all that it takes. Sizes 5, 5 on speeds 2, 1 would end at 5 this way, and
// end at 10/3 with a swap. The earliest finish matters more, so then no job gets its own.

import ./fraction { Fraction }
import ./timetable { Slice }

// Returns a slice for each job on its own machine, or none if there are too few machines or that
// would delay the finish.
pub fn slice_jobs(sizes: [Int], speeds: [Int], jobs: [Size], machines: [Size]) -> List<Slice>? {
  if machines.size < jobs.size { return none }

  // Nothing can speed up the largest job, but one that took longer could borrow its machine. This
  // makes no fractions, so it costs next to nothing in a call that needs swaps after all.
  for rank, job in jobs {
    if i128(sizes[job]) * speeds[machines[0]] > i128(sizes[jobs[0]]) * speeds[machines[rank]] {
      return none
    }
  }

  side_by_side(sizes, speeds, jobs, machines)
}

// Starts each job at 0 on its own machine. The slices are in order of their machines.
fn side_by_side(sizes: [Int], speeds: [Int], jobs: [Size], machines: [Size]) -> List<Slice> {
  var slices = List<Slice>()
  for rank, job in jobs {
    machine = machines[rank]
    end = Fraction(sizes[job], speeds[machine])
    slices.push(Slice { job, machine, start: Fraction(0), end })
  }

  slices.sort_by_int(slice => slice.machine)
  slices
}
