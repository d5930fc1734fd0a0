// Closes a draft's gaps, which are the times when a job waits and a machine is free, but nothing
// runs.
//
// Nothing changes within a span, so its slices can be moved earlier until the only gap is at its
// end. There the waiting jobs run on the fastest free machine, oldest first. Each then stops as
// soon as it has its size, so it loses the end of what the draft gave it.
//
// A job that's finished in a gap loses a later slice for the one that it gains. So this adds at
// most one interruption for each span to the draft's 2m - 1.
//
// A job that stops early does so at a time that's divided by its machine's speed. If a gap starts
// then, and is filled on another machine, that divisor gets into the work that the next job has
// left. That job stops early in turn, so in a steady stream the times could get ever longer. But on
// the same machine, the speed cancels. So once a time is long, the gap is filled there.
//
// Only the oldest waiting job is ever ahead of the draft, so at most one slice of a span is cut
// short. With whole numbers, every denominator therefore divides the product of one Int, one speed,
// the finish's denominator, and the speeds and their differences, which the draft divides by.

import ./calendar { Span }
import ./fraction { Fraction }
import ./timetable { Slice }

// The timetable so far, the work that each job has left, and where each machine's last slice is.
type Progress { slices: List<Slice>, left: List<Fraction>, latest: List<Size?> }

// Returns the slices in order of their starts and then of their machines. `queue` has the jobs in
// order of arrival, and `draft` is in order of start.
pub fn close(
  sizes: [Int],
  speeds: [Int],
  queue: [Size],
  spans: [Span],
  draft: [Slice],
) -> List<Slice> {
  var progress = Progress {
    slices: [],
    left: sizes.map(size => Fraction(size)),
    latest: List<Size?>.filled(speeds.size, none),
  }

  var current = List<Slice>(), next: Size = 0, oldest: Size = 0
  for span in spans {
    while next < draft.size and draft[next].start.compare(span.end) < 0 {
      current.push(draft[next])
      next += 1
    }

    // Up to `covered` something is always running, since the draft is moved earlier by `shift`.
    var covered = span.start, shift = Fraction(0), freed_early: Size? = none
    for slice in current {
      if progress.is_done(slice.job) { continue }
      (start, end) = (slice.start.max(span.start), slice.end.min(span.end))
      if start.compare(covered) > 0 { shift = shift.max(start.sub(covered)) }
      moved = Slice { ..slice, start: earlier_by(shift, start), end: earlier_by(shift, end) }
      stop = progress.run(moved, speeds)
      if stop != moved.end { freed_early = slice.machine }
      covered = covered.max(stop)
    }

    current.retain(slice => slice.end.compare(span.end) > 0)
    fastest = span.machines.first() else continue
    machine = if freed_early is some(freed) and is_long(covered) { freed } else { fastest }
    while oldest < span.arrived and covered.compare(span.end) < 0 {
      job = queue[oldest]
      if progress.is_done(job) {
        oldest += 1
      } else {
        covered = progress.run(Slice { job, machine, start: covered, end: copy span.end }, speeds)
      }
    }
  }

  progress.slices.sort_with(timetable.comes_before)
  progress.slices
}

// Shorter times cost little to work with, so they're no reason to pass over a faster machine.
fn is_long(time: Fraction) -> Bool { time.denominator.to_int() is none }

// Most slices don't move, and a subtraction would reduce their fractions again, which can be slow.
fn earlier_by(shift: Fraction, time: Fraction) -> Fraction {
  if shift.sign() == 0 { time } else { time.sub(shift) }
}

fn Progress.is_done(self, job: Size) -> Bool { @left[job].sign() == 0 }

// Runs the slice until it ends or its job is done, and returns that time. If it carries on from its
// machine's last slice, the two become one.
fn Progress.run(edit self, slice: Slice, speeds: [Int]) -> Fraction {
  Slice { job, machine, start, .. } = slice
  left = @left[job].sub(slice.end.sub(start).mul_int(speeds[machine]))
  end = if left.sign() < 0 { slice.end.add(left.div_int(speeds[machine])) } else { slice.end }
  @left[job] = left.max(Fraction(0))
  if @latest[machine] is some(at) and @slices[at].job == job and @slices[at].end == start {
    @slices[at].end = end
  } else {
    @latest[machine] = @slices.size
    @slices.push(Slice { ..slice, end })
  }

  end
}
