// Fits the jobs around arrivals and busy periods, by a finish that's known to leave room for them.
// This is the method of timeline.stet, run from the last arrival back to the first, as Sahni and
// Cho (1980) did for deadlines. The result may leave every machine idle while a job waits.
//
// Going back over a span lengthens the first timeline by its fastest machine, the second by the
// next, and so on. So at each moment, every timeline is at least as fast as the one after it. A job
// that arrives at the span's start can use any of that time, and so can all that are yet to be
// placed. It takes the start of the last timeline that could do its size, and the end of the next
// one. What the two have left becomes one timeline.
//
// With m machines, each span adds at most m stretches and m timelines. Each slice uses up a
// stretch, apart from the two that are cut at its job's switch, and if both of those are on
// machines then a timeline is used up. The last timeline never is. So even counting a slice once
// for each span that it's in, there are at most 2m - 1 interruptions for each span.

import ./calendar { Span }
import ./fraction { Fraction }
import ./timetable { Slice }

// Unlike a stretch in timeline.stet, this has no start of its own, so that it can grow backward. It
// starts where the one before it ends. An idle one has no machine, and a speed of 0.
type DraftStretch { machine: Size?, speed: Int, end: Fraction }

// The stretches run from the current span's start to the finish, and the earliest is listed last.
// The capacity is the work that they can do in all.
type DraftTimeline { stretches: List<DraftStretch>, capacity: Fraction }

// Returns every job's slices, in order of their starts. `queue` has the jobs in order of arrival,
// and `spans` end at the finish.
pub fn fit_around(sizes: [Int], speeds: [Int], queue: [Size], spans: [Span]) -> List<Slice> {
  finish = (spans.last() else return []).end
  var timelines = List<DraftTimeline>(), slices = List<Slice>()
  for at, span in reverse spans {
    while timelines.size < span.machines.size { timelines.push(DraftTimeline.idle(finish)) }

    length = span.end.sub(span.start)
    for rank, edit timeline in timelines {
      machine = span.machines.get(rank)
      speed = machine.map(index => speeds[index]) else 0
      timeline.begin_with(DraftStretch { machine, speed, end: span.end })
      timeline.capacity = timeline.capacity.add(length.mul_int(speed))
    }

    earlier = if at == 0 { 0 } else { spans[at - 1].arrived }
    for job in queue[earlier..span.arrived] {
      size = Fraction(sizes[job])
      roomy = timelines.partition_point(timeline => timeline.capacity.compare(size) >= 0)
      if roomy == 0 { panic("the finish leaves room for every job") }
      slower = if roomy < timelines.size {
        timelines.remove(roomy)
      } else {
        DraftTimeline.idle(finish)
      }

      place(job, size, span.start, edit timelines[roomy - 1], slower, edit slices)
    }
  }

  slices.sort_with(timetable.comes_before)
  slices
}

fn DraftTimeline.idle(finish: Fraction) -> DraftTimeline {
  DraftTimeline {
    stretches: [DraftStretch { machine: none, speed: 0, end: finish }],
    capacity: Fraction(0),
  }
}

// If the timeline already begins on this machine, that stretch just starts earlier.
fn DraftTimeline.begin_with(edit self, take stretch: DraftStretch) {
  if @stretches.last() is some(first) and first.machine == stretch.machine { return }
  @stretches.push(stretch)
}

// Drops the earliest stretch, if it's over at this time.
fn DraftTimeline.pass(edit self, time: Fraction) {
  if @stretches.last() is some(first) and first.end == time { _ = @stretches.pop() }
}

// Gives the job the start of `faster` and the end of `slower`, and leaves in `faster` what the two
// have left. Its size is between their capacities, and both begin at `start`.
fn place(
  job: Size,
  size: Fraction,
  start: Fraction,
  edit faster: DraftTimeline,
  take slower: DraftTimeline,
  edit slices: List<Slice>,
) {
  // The job is this much short if it switches now. It switches as late as it can, so that an exact
  // fit never leaves the faster timeline.
  var shortfall = size.sub(slower.capacity), now = start
  var passed = List<DraftStretch>()
  faster.capacity = faster.capacity.sub(shortfall)
  while faster.stretches.last() is some(early) and slower.stretches.last() is some(late) {
    gain = early.speed - late.speed
    both_until = early.end.min(late.end)
    gained = both_until.sub(now).mul_int(gain)
    is_switch = gained.compare(shortfall) > 0
    end = if is_switch { now.add(shortfall.div_int(gain)) } else { both_until }
    if now.compare(end) < 0 {
      early.lend(job, now, end, edit slices)
      passed.push(DraftStretch { ..late, end })
    }

    now = end
    if is_switch { break }
    shortfall = shortfall.sub(gained)
    faster.pass(now)
    slower.pass(now)
  }

  for late in reverse slower.stretches {
    late.lend(job, now, late.end, edit slices)
    now = late.end
  }

  while passed.pop() is some(stretch) { faster.begin_with(stretch) }
}

// Adds a slice of this stretch for the job, unless the stretch is idle.
fn DraftStretch.lend(self, job: Size, start: Fraction, end: Fraction, edit slices: List<Slice>) {
  if @machine is some(machine) { slices.push(Slice { job, machine, start, end }) }
}
