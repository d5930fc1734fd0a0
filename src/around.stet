// The steps by which `schedule_around` gets from the earliest finish to its answer. In each
// function here, `jobs` and `machines` are ranked.

part proofs/around

import ./availability
import ./bottleneck { is_ranking }
import ./calendar { BusyPeriod }
import ./draft
import ./fraction { Fraction }
import ./gaps
import ./own_machines
import ./timetable { Slice }
import ./whole_runs { Choice }

// Returns the slices of the first of three timetables that ends by `finish`. The first two swap
// nothing, and the last can always be made.
pub fn make_slices(
  sizes: [Int],
  speeds: [Int],
  jobs: [Size],
  machines: [Size],
  arrivals: [Fraction],
  busy: [BusyPeriod],
  finish: Fraction,
) -> List<Slice> {
  proved require is_ranking(sizes, jobs), is_ranking(speeds, machines), arrivals.size == sizes.size
  proved require every arrival in arrivals { arrival.top() >= 0 }

  own = own_machines.assign_around(sizes, speeds, jobs, machines, arrivals, busy, finish)
  if own is some(slices) { return slices }

  queue = calendar.by_arrival(jobs, sizes, arrivals)
  whole = whole_runs.book_all(sizes, speeds, queue, machines, arrivals, busy, finish)
  if whole is some(slices) { return slices }

  spans = calendar.spans(jobs, machines, speeds.size, arrivals, busy, finish)
  gaps.close(sizes, speeds, queue, spans, draft.fit_around(sizes, speeds, queue, spans))
}

// Whether the slices are a timetable that ends at `finish`, respects the arrivals and busy periods,
// and gets work done in every slice.
pub fn check(
  sizes: [Int],
  speeds: [Int],
  arrivals: [Fraction],
  busy: [BusyPeriod],
  slices: [Slice],
  finish: Fraction,
) -> Bool {
  timetable.check(sizes, speeds, slices, finish)
    and availability.check(speeds.size, arrivals, busy, slices)
    and slices.all(slice => sizes[slice.job] > 0 and speeds[slice.machine] > 0)
}

// Returns those of the machines that the group's slices run on, in the same order.
pub fn machines_used_by(group: [Size], machines: [Size], slices: [Slice]) -> List<Size> {
  members = Set.of(group)
  var used = Set<Size>()
  for slice in slices {
    if members.has(slice.job) { _ = used.add(slice.machine) }
  }

  machines.filter(machine => used.has(machine))
}
