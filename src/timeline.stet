// Cuts the jobs into slices, by the method of Gonzalez and Sahni (1978).
//
// A timeline is free time that one job could use all of: stretches on different machines, laid end
// to end from time 0 to the finish. At first each machine is a timeline. Unless a job fills one
// exactly, it goes between two neighbors, one that can do more than its size and one that does
// less. It starts on the faster, and switches to the slower at the moment that gives it exactly its
// size. What they have left, the start of the slower and the end of the faster, is a new timeline.
//
// Below the slowest timeline is an idle one, so a small job just takes the next free time there. On
// equal machines, all of this comes down to McNaughton's rule: fill one machine, and wrap the job
// that doesn't fit around to the start of another.
//
// proofs/steps.stet says what's true at each step, and where to find the reasons.

part proofs/timeline, proofs/room, proofs/shares, proofs/clashes, proofs/interruptions, proofs/steps

import ./bottleneck { is_selection }
import ./fraction { Fraction, Grid }
import ./timetable { Slice }

// The time that one machine still has free. An idle stretch has no machine, and a speed of 0.
type Stretch { machine: Size?, speed: Int, start: Fraction, end: Fraction }

// Each stretch is faster than the one before it. The capacity is the work that they can do in all.
type Timeline { stretches: Deque<Stretch>, capacity: Fraction }

// Returns every job's slices, in order of their starts and then of their machines. `jobs` and
// `machines` are ranked, and `finish` is no earlier than their bottleneck allows.
pub fn share_out(
  sizes: [Int],
  speeds: [Int],
  jobs: [Size],
  machines: [Size],
  finish: Fraction,
) -> List<Slice> {
  proved require bottleneck.is_ranking(sizes, jobs), bottleneck.is_ranking(speeds, machines)
  proved require bottleneck.is_long_enough(sizes, speeds, finish), every size in sizes { size >= 0 }
  proved require finish.top() >= 0, machines.size == speeds.count(speed => speed > 0)
  claim timetable.is_timetable(sizes, speeds, result, finish)
  claim timetable.no_job_returns(result) and timetable.all_get_work_done(sizes, speeds, result)
  claim every slice in result { machines.first_items(jobs.size).has(slice.machine) }
  claim result.size - jobs.size <= timetable.most_interruptions(speeds)
  claim every slice in result { slice.end == finish or not finish.is_at_most(slice.end) }
  claim never panics except [fraction.exact_quotient, "deep recursion"]
  claim terminates

  spec request = Request { sizes, jobs, first: first_scene(sizes, speeds, jobs, machines, finish) }
  spec var scene = request.first

  // The timelines that can do more than the current job, and the rest. Both lists end with the one
  // that's nearest to its size.
  var roomy = List<Timeline>()
  var tight = timelines_of(machines.first_items(jobs.size), speeds, finish)
  proof before_all_jobs(sizes, speeds, jobs, machines, finish, tight)

  var slices = List<Slice>()
  for rank, job in jobs {
    invariant scene.follows(request.first, rank)
      and request.is_at(rank, scene, tight, roomy, slices)

    size = Fraction(sizes[job])
    prove scene.is_due(size)
    while tight.last() is some(next) and next.capacity.compare(size) > 0 {
      invariant request.is_at(rank, scene, tight, roomy, slices)
      decreases tight.size

      proof after_move(request, rank, scene, tight, roomy, slices, size)
      roomy.push(tight.remove(tight.size - 1))
    }

    // Of several exact fits, this is the first, so a bottleneck's jobs get the machines it names.
    spec was_tight = tight
    slower = tight.pop() else Timeline(none, 0, finish)
    spec turn = Turn {
      request,
      rank,
      scene,
      tight: was_tight,
      roomy,
      earlier: slices,
      size,
      slower,
    }

    proof before_job(turn)
    if slower.capacity.compare(size) == 0 {
      fill(job, slower, edit slices, proof_only(scene.between(tight, roomy)))
      proof after_fill(turn, slices)
    } else {
      faster = roomy.pop() else panic("the finish leaves room for every job")
      left = place(job, size, faster, slower, edit slices, proof_only(scene.between(tight, roomy)))
      proof after_place(turn, left, slices)
      tight.push(left)
    }

    spec scene = scene.next()
  }

  spec unsorted = slices
  slices.sort_with(timetable.comes_before)
  proof after_all_jobs(
    request, sizes, speeds, jobs, machines, scene, tight, roomy, unsorted, slices,
  )
  slices
}

// Returns a timeline for each of the ranked machines, with the slowest first.
fn timelines_of(machines: [Size], speeds: [Int], finish: Fraction) -> List<Timeline> {
  proved require is_selection(machines, speeds.size)
  claim result.size == machines.size and are_whole(result, machines, speeds, finish)

  var timelines = List<Timeline>()
  for machine in reverse machines { timelines.push(Timeline(machine, speeds[machine], finish)) }

  timelines
}

fn Timeline.new(machine: Size?, speed: Int, finish: Fraction) -> Timeline {
  claim result.is_whole(machine, speed, finish)

  whole = Stretch { machine, speed, start: Fraction(0), end: finish }
  Timeline { stretches: Deque.of([whole]), capacity: finish.mul_int(speed) }
}

// Gives the job all of a timeline.
fn fill(job: Size, timeline: Timeline, edit slices: List<Slice>, scene: ProofOnly<Scene>) {
  proved require scene.can_fill(timeline, slices)
  claim scene.has_filled(job, timeline, old slices, slices)

  for at, stretch in timeline.stretches {
    invariant scene.is_filling(job, timeline.items(), at, old slices, slices)

    proof next_is_given(scene, job, old slices, slices, timeline.items(), at)
    stretch.lend(job, stretch.start, stretch.end, edit slices)
  }
}

// Gives the job the start of `faster` and the end of `slower`, and returns what's left of the two.
// Its size is strictly between their capacities.
//
// Each pass supposes that the job switches from the first stretch of `faster` to the last of
// `slower`. If that would be after the first has ended, or before the last has begun, the job needs
// all of that stretch. This is safe to conclude because each timeline only speeds up, and `faster`
// is never the slower of the two. So no pass looks at a stretch that the job doesn't reach.
fn place(
  job: Size,
  size: Fraction,
  take faster: Timeline,
  take slower: Timeline,
  edit slices: List<Slice>,
  scene: ProofOnly<Scene>,
) -> Timeline {
  spec task = Task { scene, job, size, slower: old slower, faster: old faster, earlier: old slices }
  proved require task.can_start()
  claim task.is_done(result, slices)
  claim never panics except [fraction.exact_quotient, "deep recursion"]

  spec grid = scene.grid
  var needed = size
  loop {
    invariant needed.is_on(scene.coarse)
    invariant task.is_underway(slower.items(), faster.items(), needed.at(grid), slices)
    decreases faster.stretches.size + slower.stretches.size

    spec (lates, earlies, need) = (slower.items(), faster.items(), needed.at(grid))
    proof before_pass(task, lates, earlies, need, slices)
    edit early = faster.stretches.first() else panic("the job is smaller than the faster timeline")
    edit late = slower.stretches.last() else panic("the job is larger than the slower timeline")
    prove early == earlies[0] and late == lates[lates.size - 1]

    // A switch at time t delivers what's needed if t * gain == shortfall.
    gain = early.speed - late.speed
    shortfall = needed.add(early.start.mul_int(early.speed)).sub(late.end.mul_int(late.speed))
    prove shortfall.is_on(scene.coarse)
      and shortfall.is_at(grid, shortfall_of(late, early, need, grid))
    if early.end.mul_int(gain).compare(shortfall) <= 0 {
      proof after_early(task, lates, earlies, need, slices)
      needed = needed.sub(early.work())
      early.lend(job, early.start, early.end, edit slices)
      faster.stretches.pop_front()
    } else if late.start.mul_int(gain).compare(shortfall) >= 0 {
      proof after_late(task, lates, earlies, need, slices)
      needed = needed.sub(late.work())
      late.lend(job, late.start, late.end, edit slices)
      slower.stretches.pop_back()
    } else {
      prove gain > 0
      switch = shortfall.div_int(gain)
      proof after_last_pass(task, lates, earlies, need, slices, switch)
      early.lend(job, early.start, switch, edit slices)
      late.lend(job, switch, late.end, edit slices)
      early.start = switch
      late.end = switch
      prove slower.items() + faster.items() == after_switch(lates, earlies, late.end)
      break
    }
  }

  Timeline {
    capacity: faster.capacity.add(slower.capacity).sub(size),
    stretches: joined(slower.stretches, faster.stretches),
  }
}

fn Stretch.work(self) -> Fraction {
  claim every grid: Grid {
    if @start.is_on(grid) and @end.is_on(grid) { result.is_at(grid, @work_on(grid)) }
  }

  @end.sub(@start).mul_int(@speed)
}

// Adds a slice of this stretch for the job, unless the job would get nothing done in it.
fn Stretch.lend(self, job: Size, start: Fraction, end: Fraction, edit slices: List<Slice>) {
  claim slices == old slices + @lent(job, start, end)

  if @machine is some(machine) and start.compare(end) < 0 {
    slices.push(Slice { job, machine, start, end })
  }
}

// Moving the shorter to the longer keeps a long run of joins from taking quadratic time.
fn joined(take front: Deque<Stretch>, take back: Deque<Stretch>) -> Deque<Stretch> {
  claim result.items() == (old front).items() + (old back).items()

  if front.size < back.size {
    while front.pop_back() is some(stretch) { back.push_front(stretch) }
    return back
  }

  while back.pop_front() is some(stretch) { front.push_back(stretch) }
  front
}
