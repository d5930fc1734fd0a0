// Why each job's slices deliver exactly its size, one after another.
//
// A job's share grows inward from both ends of the time, so each new slice falls in the gap that
// the others leave. It's on a new machine, because a stretch that's used up is dropped.

part of timeline

// The slice that `lend` adds, if any.
spec fn Stretch.lent(self, job: Size, start: Fraction, end: Fraction) -> [Slice] {
  opaque

  claim result.size <= if @machine is none { 0 } else { 1 }

  machine = @machine else return []
  if end.is_at_most(start) { [] } else { [Slice { job, machine, start, end }] }
}

spec fn is_in_time(slice: Slice, finish: Fraction, grid: Grid) -> Bool {
  slice.start.is_on(grid)
    and slice.end.is_on(grid)
    and 0 <= slice.start.at(grid) < slice.end.at(grid)
    and (slice.end.at(grid) < finish.at(grid) or slice.end == finish)
}

spec fn stays_out(slice: Slice, from: Int, to: Int, grid: Grid) -> Bool {
  slice.end.at(grid) <= from or to <= slice.start.at(grid)
}

spec fn are_apart(a: Slice, b: Slice, grid: Grid) -> Bool {
  stays_out(a, b.start.at(grid), b.end.at(grid), grid)
}

spec fn is_share(
  own: [Slice],
  job: Size,
  work: Int,
  speeds: [Int],
  finish: Fraction,
  grid: Grid,
) -> Bool {
  opaque
  (every slice in own {
    slice.job == job and is_in_time(slice, finish, grid) and (speeds.get(slice.machine) else 0) > 0
  })
    and (every j in 0..own.size {
      every i in 0..j {
        own[i].machine != own[j].machine and are_apart(own[i], own[j], grid)
      }
    })
    and timetable.work_done(job, speeds, own, grid.rate) == work
}

// Whether the slices are the earlier ones, and then a share that gives the job this much work.
spec fn Scene.has_given(self, job: Size, earlier: [Slice], slices: [Slice], work: Int) -> Bool {
  earlier.is_prefix_of(slices)
    and is_share(slices[earlier.size..], job, work, @speeds, @finish, @grid)
    and every slice in slices[earlier.size..] { @fastest.has(slice.machine) }
}

// Whether the share leaves this gap in time, and has none of these stretches' machines.
spec fn leaves_open(own: [Slice], from: Int, to: Int, stretches: [Stretch], grid: Grid) -> Bool {
  every slice in own {
    stays_out(slice, from, to, grid)
      and every stretch in stretches { stretch.machine != slice.machine }
  }
}

spec fn Scene.gap_start(self, faster: [Stretch]) -> Int {
  if faster.first() is some(early) { early.start.at(@grid) } else { @finish.at(@grid) }
}

spec fn Scene.gap_end(self, slower: [Stretch]) -> Int {
  if slower.last() is some(late) { late.end.at(@grid) } else { @finish.at(@grid) }
}

// What's true while a job is being given its share, when these stretches are left.
spec fn Scene.is_giving(
  self,
  job: Size,
  earlier: [Slice],
  slices: [Slice],
  slower: [Stretch],
  faster: [Stretch],
  work: Int,
) -> Bool {
  @has_given(job, earlier, slices, work)
    and leaves_open(
      slices[earlier.size..],
      @gap_start(faster),
      @gap_end(slower),
      slower + faster,
      @grid,
    )
    and @has_clear(slices, slower + faster)
}

// Whether the stretch has all of this time free. The time may be empty.
spec fn Scene.can_lend(self, stretch: Stretch, start: Fraction, end: Fraction) -> Bool {
  @is_free(stretch)
    and start.is_on(@grid)
    and end.is_on(@grid)
    and stretch.start.at(@grid) <= start.at(@grid) <= end.at(@grid)
    and (end.at(@grid) < stretch.end.at(@grid) or end == stretch.end)
}

proof fn lent_on_grid(scene: Scene, job: Size, stretch: Stretch, start: Fraction, end: Fraction) {
  require scene.can_lend(stretch, start, end)

  (lent, grid) = (stretch.lent(job, start, end), scene.grid)
  claim lent.size
    == if stretch.machine is not none and start.at(grid) < end.at(grid) { 1 } else { 0 }
  claim every slice in lent {
    slice.job == job
      and stretch.machine == slice.machine
      and slice.start == start
      and slice.end == end
  }

  claim timetable.work_done(job, scene.speeds, lent, grid.rate)
    == stretch.speed * (end.at(grid) - start.at(grid))

  fraction.order_on_grid(end, start, grid)
  prove start.at(grid) == start.ticks(grid.rate) and end.at(grid) == end.ticks(grid.rate)
}

proof fn share_grows(
  scene: Scene,
  job: Size,
  earlier: [Slice],
  slices: [Slice],
  work: Int,
  stretch: Stretch,
  start: Fraction,
  end: Fraction,
) {
  (lent, grid) = (stretch.lent(job, start, end), scene.grid)

  require scene.has_given(job, earlier, slices, work), scene.can_lend(stretch, start, end)

  own = slices[earlier.size..]

  require every slice in own {
    stays_out(slice, start.at(grid), end.at(grid), grid) and stretch.machine != slice.machine
  }

  more = work + stretch.speed * (end.at(grid) - start.at(grid))
  claim scene.has_given(job, earlier, slices + lent, more)
  claim (slices + lent)[earlier.size..] == own + lent

  lent_on_grid(scene, job, stretch, start, end)
  prove (slices + lent)[earlier.size..] == own + lent
  prove timetable.work_done(job, scene.speeds, own + lent, grid.rate) == more
  prove is_share(own + lent, job, more, scene.speeds, scene.finish, grid)
}

proof fn early_is_given(
  scene: Scene,
  job: Size,
  earlier: [Slice],
  slices: [Slice],
  slower: [Stretch],
  faster: [Stretch],
  work: Int,
) {
  require scene.is_sound(), scene.has_free(slower + faster), not faster.is_empty()

  (early, rest) = (faster[0], faster[1..])

  require scene.is_giving(job, earlier, slices, slower, faster, work)
  require early.end.at(scene.grid) == scene.gap_start(rest) <= scene.gap_end(slower)

  lent = early.lent(job, early.start, early.end)
  claim scene.is_giving(job, earlier, slices + lent, slower, rest, work + early.work_on(scene.grid))

  both = slower + faster
  part_is_free(scene, both)
  share_grows(scene, job, earlier, slices, work, early, early.start, early.end)
  clear_after_whole(scene, job, slices, both, slower.size)
}

proof fn late_is_given(
  scene: Scene,
  job: Size,
  earlier: [Slice],
  slices: [Slice],
  slower: [Stretch],
  faster: [Stretch],
  work: Int,
) {
  require scene.is_sound(), scene.has_free(slower + faster), not slower.is_empty()

  (late, rest) = (slower[slower.size - 1], slower[..slower.size - 1])

  require scene.is_giving(job, earlier, slices, slower, faster, work)
  require scene.gap_start(faster) <= scene.gap_end(rest) == late.start.at(scene.grid)

  lent = late.lent(job, late.start, late.end)
  claim scene.is_giving(job, earlier, slices + lent, rest, faster, work + late.work_on(scene.grid))

  both = slower + faster
  part_is_free(scene, both)
  share_grows(scene, job, earlier, slices, work, late, late.start, late.end)
  clear_after_whole(scene, job, slices, both, rest.size)
}

// One pass of `fill`.
proof fn next_is_given(
  scene: Scene,
  job: Size,
  earlier: [Slice],
  slices: [Slice],
  stretches: [Stretch],
  at: Int,
) {
  require 0 <= at < stretches.size

  (stretch, grid) = (stretches[at], scene.grid)
  (left, rest, whole) = (stretches[at..], stretches[at + 1..], work_of(stretches, grid))

  require scene.is_sound(), is_span(stretches, 0, scene.finish.at(grid), grid), scene.has_free(left)
  require scene.is_giving(job, earlier, slices, [], left, whole - work_of(left, grid))

  lent = stretch.lent(job, stretch.start, stretch.end)
  claim scene.has_free(rest)
  claim scene.is_giving(job, earlier, slices + lent, [], rest, whole - work_of(rest, grid))

  part_is_free(scene, rest)
  work_splits(left, grid)
  early_is_given(scene, job, earlier, slices, [], left, whole - work_of(left, grid))
}

// The last pass of `place`.
proof fn rest_is_given(
  scene: Scene,
  job: Size,
  earlier: [Slice],
  slices: [Slice],
  slower: [Stretch],
  faster: [Stretch],
  work: Int,
  needed: Int,
  switch: Fraction,
) {
  require scene.is_sound(),
    scene.has_free(slower + faster),
    not slower.is_empty(),
    not faster.is_empty()

  (early, late, grid) = (faster[0], slower[slower.size - 1], scene.grid)

  require scene.is_giving(job, earlier, slices, slower, faster, work)
  require switch.is_on(grid), surplus(slower, faster, needed, switch, grid) == 0
  require early.start.at(grid) <= switch.at(grid) < early.end.at(grid)
  require late.start.at(grid) < switch.at(grid) <= late.end.at(grid)

  (first, second) = (early.lent(job, early.start, switch), late.lent(job, switch, late.end))
  claim scene.has_given(job, earlier, slices + first + second, work + needed)
  claim scene.has_clear(slices + first + second, after_switch(slower, faster, switch))

  share_grows(scene, job, earlier, slices, work, early, early.start, switch)
  more = work + early.speed * (switch.at(grid) - early.start.at(grid))
  share_grows(scene, job, earlier, slices + first, more, late, switch, late.end)
  clear_after_switch(scene, job, slices, slower, faster, switch)
}

// Whether the slices are the whole shares of these jobs.
spec fn Scene.has_served(self, sizes: [Int], served: [Size], slices: [Slice]) -> Bool {
  (every slice in slices {
    served.has(slice.job)
      and @fastest.has(slice.machine)
      and is_in_time(slice, @finish, @grid)
      and (@speeds.get(slice.machine) else 0) > 0
  })
    and (every j in 0..slices.size {
      every i in 0..j {
        if slices[i].job == slices[j].job {
          slices[i].machine != slices[j].machine and are_apart(slices[i], slices[j], @grid)
        }
      }
    })
    and every job in served {
      timetable.work_done(job, @speeds, slices, @grid.rate) == (sizes.get(job) else 0) * @grid.rate
    }
}

proof fn job_is_served(
  scene: Scene,
  sizes: [Int],
  jobs: [Size],
  rank: Int,
  earlier: [Slice],
  slices: [Slice],
) {
  require is_selection(jobs, sizes.size), 0 <= rank < jobs.size

  (job, speeds, rate) = (jobs[rank], scene.speeds, scene.grid.rate)

  require scene.has_served(sizes, jobs[..rank], earlier)
  require scene.has_given(job, earlier, slices, sizes[job] * rate)

  claim scene.has_served(sizes, jobs[..rank + 1], slices)

  own = slices[earlier.size..]
  prove slices == earlier + own and jobs[..rank + 1] == jobs[..rank] + [job]
  prove every served in jobs[..rank + 1] {
    timetable.work_done(served, speeds, slices, rate) == (sizes.get(served) else 0) * rate
  } by {
    timetable.no_slices_no_work(served, speeds, if served == job { earlier } else { own }, rate)
  }
}

proof fn order_is_ignored(
  scene: Scene,
  sizes: [Int],
  jobs: [Size],
  unsorted: [Slice],
  slices: [Slice],
) {
  require scene.has_served(sizes, jobs, unsorted), is_permutation(slices, unsorted)
  claim scene.has_served(sizes, jobs, slices)

  permutation_all_pairs(
    slices,
    unsorted,
    (a, b) => a.job != b.job or (a.machine != b.machine and are_apart(a, b, scene.grid)),
  )
}

proof fn apart_on_grid(a: Slice, b: Slice, finish: Fraction, grid: Grid) {
  require is_in_time(a, finish, grid), is_in_time(b, finish, grid)
  claim timetable.are_apart(a, b) == are_apart(a, b, grid)

  fraction.order_on_grid(a.end, b.start, grid)
  fraction.order_on_grid(b.end, a.start, grid)
}

proof fn all_are_served(
  scene: Scene,
  sizes: [Int],
  speeds: [Int],
  jobs: [Size],
  unsorted: [Slice],
  slices: [Slice],
) {
  require bottleneck.is_ranking(sizes, jobs), every size in sizes { size >= 0 }
  require scene.speeds == speeds,
    scene.has_served(sizes, jobs, unsorted),
    is_permutation(slices, unsorted)
  claim timetable.no_job_runs_twice_at_once(slices) and timetable.no_job_returns(slices)
  claim timetable.delivers_every_size(sizes, speeds, slices)
  claim timetable.all_get_work_done(sizes, speeds, slices)
  claim every slice in slices { is_in_time(slice, scene.finish, scene.grid) }
  claim every slice in slices { scene.fastest.has(slice.machine) }

  rate = scene.grid.rate
  order_is_ignored(scene, sizes, jobs, unsorted, slices)
  prove every j in 0..slices.size {
    every i in 0..j {
      if slices[i].job == slices[j].job { timetable.are_apart(slices[i], slices[j]) }
    }
  } by {
    apart_on_grid(slices[i], slices[j], scene.finish, scene.grid)
  }

  timetable.any_rate_will_do(sizes, speeds, slices, rate)
}
