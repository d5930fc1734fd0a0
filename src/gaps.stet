// Closes a draft's gaps, which are the times when a job waits and a machine is free, but nothing
// runs.
//
// Nothing changes within a span, so its slices can be moved earlier until the only gap is at its
// end. There the waiting jobs run on one free machine, oldest first. Each then stops as soon as it
// has its size, so it loses the end of what the draft gave it.
//
// A job that's finished in a gap loses a later slice for the one that it gains. So this adds at
// most one interruption for each span to the draft's 2m - 1.

import ./calendar { Span }
import ./fraction { Fraction }
import ./timetable { Slice }

// The timetable so far, the work that each job has left, and where each machine's last slice is.
// The jobs before `oldest` in the queue are done.
type Progress { slices: List<Slice>, left: List<Fraction>, latest: List<Size?>, oldest: Size = 0 }

// The rest of a span, from when its slices are over. If any of them stopped early because its job
// was done, `freed_early` is the machine of the last that did.
type Gap { start: Fraction, freed_early: Size? }

// Returns the slices in order of their starts and then of their machines. `queue` has the jobs in
// order of arrival, and `draft` is in order of start.
pub fn close(
  sizes: [Int],
  speeds: [Int],
  queue: [Size],
  spans: [Span],
  draft: [Slice],
) -> List<Slice> {
  var progress = Progress {
    slices: [],
    left: sizes.map(size => Fraction(size)),
    latest: List<Size?>.filled(speeds.size, none),
  }

  var current = List<Slice>(), next: Size = 0
  for span in spans {
    while next < draft.size and draft[next].start.compare(span.end) < 0 {
      current.push(draft[next])
      next += 1
    }

    gap = progress.move_earlier(current, span, speeds)
    current.retain(slice => slice.end.compare(span.end) > 0)
    machine = gap.machine_to_use(span) else continue
    progress.fill(gap.start, machine, span, queue, speeds)
  }

  progress.slices.sort_with(timetable.comes_before)
  progress.slices
}

// Runs the parts of the slices that are in the span, moved earlier so as to leave no gap but the
// one that it returns.
fn Progress.move_earlier(edit self, slices: [Slice], span: Span, speeds: [Int]) -> Gap {
  var gap = Gap { start: span.start, freed_early: none }, shift = Fraction(0)
  for slice in slices {
    if @is_done(slice.job) { continue }
    (start, end) = (slice.start.max(span.start), slice.end.min(span.end))
    if start.compare(gap.start) > 0 { shift = shift.max(start.sub(gap.start)) }
    moved = Slice { ..slice, start: earlier_by(shift, start), end: earlier_by(shift, end) }
    stop = @run(moved, speeds)
    if stop != moved.end { gap.freed_early = slice.machine }
    if stop.compare(gap.start) > 0 { gap.start = stop }
  }

  gap
}

// Chooses the machine that was freed early if the gap starts at a long time, and otherwise the
// span's fastest, if it has any.
//
// A job that stops early does so at a time that's divided by its machine's speed. If a gap starts
// then, and is filled on another machine, that divisor gets into the work that the next job has
// left. That job stops early in turn, so in a steady stream the times could get ever longer. But on
// the same machine, the speed cancels.
//
// Only the oldest waiting job is ever ahead of the draft, so at most one slice of a span is cut
// short. With whole numbers, every denominator therefore divides the product of one Int, one speed,
// the finish's denominator, and the speeds and their differences, which the draft divides by.
fn Gap.machine_to_use(self, span: Span) -> Size? {
  fastest = try span.machines.first()
  if @freed_early is some(freed) and is_long(@start) { freed } else { fastest }
}

// Shorter times cost little to work with, so they're no reason to pass over a faster machine.
fn is_long(time: Fraction) -> Bool { time.denominator.to_int() is none }

// Runs the waiting jobs on the machine, oldest first, from `start` to the end of the span.
fn Progress.fill(
  edit self,
  take start: Fraction,
  machine: Size,
  span: Span,
  queue: [Size],
  speeds: [Int],
) {
  while @oldest < span.arrived and start.compare(span.end) < 0 {
    job = queue[@oldest]
    if @is_done(job) {
      @oldest += 1
    } else {
      start = @run(Slice { job, machine, start, end: copy span.end }, speeds)
    }
  }
}

// Most slices don't move, and a subtraction would reduce their fractions again, which can be slow.
fn earlier_by(shift: Fraction, time: Fraction) -> Fraction {
  if shift.sign() == 0 { time } else { time.sub(shift) }
}

fn Progress.is_done(self, job: Size) -> Bool { @left[job].sign() == 0 }

// Runs the slice until it ends or its job is done, and returns that time. If it carries on from its
// machine's last slice, the two become one.
fn Progress.run(edit self, slice: Slice, speeds: [Int]) -> Fraction {
  Slice { job, machine, start, .. } = slice
  left = @left[job].sub(slice.end.sub(start).mul_int(speeds[machine]))
  end = if left.sign() < 0 { slice.end.add(left.div_int(speeds[machine])) } else { slice.end }
  @left[job] = left.max(Fraction(0))
  if @latest[machine] is some(at) and @slices[at].job == job and @slices[at].end == start {
    @slices[at].end = end
  } else {
    @latest[machine] = @slices.size
    @slices.push(Slice { ..slice, end })
  }

  end
}
