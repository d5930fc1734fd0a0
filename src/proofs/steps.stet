// What's true at each step of `share_out`, `fill` and `place`. The reasons are in the other parts:
//
// - timeline.stet: the search for a switch finds one.
// - room.stet: there's always a timeline that can take the next job.
// - shares.stet: each job gets exactly its size, in slices that follow one another.
// - clashes.stet: no machine is lent twice.
// - interruptions.stet: there aren't many slices.

part of timeline

// What a call of `share_out` has to do.
spec data Request { sizes: List<Int>, jobs: List<Size>, first: Scene }

// What's true once `rank` jobs have their slices.
spec fn Request.is_at(
  self,
  rank: Int,
  scene: Scene,
  tight: [Timeline],
  roomy: [Timeline],
  slices: [Slice],
) -> Bool {
  opaque
  stretches = all_stretches(tight, roomy)
  0 <= rank <= @jobs.size
    and scene.is_ready(tight, roomy)
    and @first.has_served(@sizes, @jobs[..rank], slices)
    and are_clear(slices, stretches, @first.grid)
    and is_in_budget(@first.speeds, slices.size - rank, stretches, tight.size + roomy.size)
}

proof fn before_all_jobs(
  sizes: [Int],
  speeds: [Int],
  jobs: [Size],
  machines: [Size],
  finish: Fraction,
  tight: [Timeline],
) {
  require bottleneck.is_ranking(sizes, jobs), bottleneck.is_ranking(speeds, machines)
  require bottleneck.is_long_enough(sizes, speeds, finish),
    machines.size == speeds.count(speed => speed > 0)
  require are_whole(tight, machines, speeds, finish), tight.size == min(jobs.size, machines.size)

  first = first_scene(sizes, speeds, jobs, machines, finish)
  claim (Request { sizes, jobs, first }).is_at(0, first, tight, [], [])

  ready_at_first(sizes, speeds, jobs, machines, finish, tight)
  one_stretch_each(tight)
}

proof fn after_move(
  request: Request,
  rank: Int,
  scene: Scene,
  tight: [Timeline],
  roomy: [Timeline],
  slices: [Slice],
  size: Fraction,
) {
  require request.is_at(rank, scene, tight, roomy, slices), scene.is_due(size), not tight.is_empty()

  (rest, moved) = (tight[..tight.size - 1], tight[tight.size - 1])

  require not moved.capacity.is_at_most(size)

  claim request.is_at(rank, scene, rest, roomy + [moved], slices)

  ready_after_move(scene, tight, roomy, size)
}

// How things stand when a job's turn comes. `tight` still has the slower timeline, unless it's
// idle.
spec data Turn {
  request: Request,
  rank: Int,
  scene: Scene,
  tight: List<Timeline>,
  roomy: List<Timeline>,
  earlier: List<Slice>,
  size: Fraction,
  slower: Timeline,
}

spec fn Turn.is_sound(self) -> Bool {
  is_selection(@request.jobs, @request.sizes.size)
    and 0 <= @rank < @request.jobs.size
    and @scene.follows(@request.first, @rank)
    and @request.is_at(@rank, @scene, @tight, @roomy, @earlier)
    and @scene.is_due(@size)
    and @scene.dues[0] == @request.sizes[@job()]
    and @scene.is_slower(@slower, @tight)
    and (@tight.is_empty() or @slower.capacity.is_at_most(@size))
}

spec fn Turn.job(self) -> Size { @request.jobs.get(@rank) else 0 }
spec fn Turn.below(self) -> [Timeline] { @tight[..max(@tight.size - 1, 0)] }
spec fn Turn.above(self) -> [Timeline] { @roomy[..max(@roomy.size - 1, 0)] }
spec fn Turn.is_exact_fit(self) -> Bool { @size.is_at_most(@slower.capacity) }

spec fn Turn.task(self) -> Task {
  require not @roomy.is_empty()

  Task {
    scene: @scene.between(@below(), @above()),
    job: @job(),
    size: @size,
    slower: @slower,
    faster: @roomy[@roomy.size - 1],
    earlier: @earlier,
  }
}

proof fn before_job(turn: Turn) {
  require turn.is_sound()
  claim turn.slower.capacity.is_at_most(turn.size)
  claim if turn.is_exact_fit() {
    turn.scene.between(turn.below(), turn.roomy).can_fill(turn.slower, turn.earlier)
  } else {
    not turn.roomy.is_empty() and turn.task().can_start()
  }

  idle_is_clear(
    turn.earlier,
    turn.slower.items(),
    all_stretches(turn.tight, turn.roomy),
    turn.scene.grid,
  )
  job_has_room(turn.scene, turn.tight, turn.roomy, turn.slower, turn.size)
  fraction.order_on_grid(turn.size, turn.slower.capacity, turn.scene.grid)
}

proof fn after_fill(turn: Turn, slices: [Slice]) {
  (request, scene, here) = (turn.request, turn.scene, turn.scene.between(turn.below(), turn.roomy))

  require turn.is_sound(),
    turn.is_exact_fit(),
    here.has_filled(turn.job(), turn.slower, turn.earlier, slices)

  claim request.is_at(turn.rank + 1, scene.next(), turn.below(), turn.roomy, slices)

  job_has_room(scene, turn.tight, turn.roomy, turn.slower, turn.size)
  fraction.order_on_grid(turn.size, turn.slower.capacity, scene.grid)
  ready_after_fill(scene, turn.tight, turn.roomy)
  job_is_served(request.first, request.sizes, request.jobs, turn.rank, turn.earlier, slices)
  working_around(here, turn.slower.items(), [])
  prove all_stretches(turn.below(), turn.roomy) == here.around([])
}

proof fn after_place(turn: Turn, left: Timeline, slices: [Slice]) {
  require turn.is_sound(), not turn.roomy.is_empty(), turn.task().is_done(left, slices)

  (request, scene, task) = (turn.request, turn.scene, turn.task())
  claim request.is_at(turn.rank + 1, scene.next(), turn.below() + [left], turn.above(), slices)

  job_has_room(scene, turn.tight, turn.roomy, turn.slower, turn.size)
  ready_after_place(scene, turn.tight, turn.roomy, left)
  job_is_served(request.first, request.sizes, request.jobs, turn.rank, turn.earlier, slices)
  working_around(task.scene, task.stretches(), left.items())
}

proof fn after_all_jobs(
  request: Request,
  sizes: [Int],
  speeds: [Int],
  jobs: [Size],
  machines: [Size],
  scene: Scene,
  tight: [Timeline],
  roomy: [Timeline],
  unsorted: [Slice],
  slices: [Slice],
) {
  finish = request.first.finish

  require bottleneck.is_ranking(sizes, jobs), every size in sizes { size >= 0 }, finish.top() >= 0
  require request
    == Request { sizes, jobs, first: first_scene(sizes, speeds, jobs, machines, finish) }
  require request.is_at(jobs.size, scene, tight, roomy, unsorted), is_permutation(slices, unsorted)

  claim timetable.is_timetable(sizes, speeds, slices, finish)
  claim timetable.no_job_returns(slices) and timetable.all_get_work_done(sizes, speeds, slices)
  claim every slice in slices { machines.first_items(jobs.size).has(slice.machine) }
  claim slices.size - jobs.size <= timetable.most_interruptions(speeds)
  claim every slice in slices { slice.end == finish or not finish.is_at_most(slice.end) }

  all_are_served(request.first, sizes, speeds, jobs, unsorted, slices)
  all_are_clear(request.first, sizes, speeds, all_stretches(tight, roomy), unsorted, slices)
}

spec fn Scene.can_fill(self, timeline: Timeline, slices: [Slice]) -> Bool {
  @is_sound()
    and timeline.is_sound(@finish, @grid)
    and @has_free(timeline.items())
    and @has_clear(slices, timeline.items())
}

// What's true once the job has the stretches before `at`.
spec fn Scene.is_filling(
  self,
  job: Size,
  stretches: [Stretch],
  at: Int,
  earlier: [Slice],
  slices: [Slice],
) -> Bool {
  require 0 <= at <= stretches.size

  left = stretches[at..]
  @has_free(left)
    and @is_giving(job, earlier, slices, [], left, work_of(stretches, @grid) - work_of(left, @grid))
    and slices.size <= earlier.size + working(stretches[..at])
}

spec fn Scene.has_filled(
  self,
  job: Size,
  timeline: Timeline,
  earlier: [Slice],
  slices: [Slice],
) -> Bool {
  @has_free([])
    and @has_clear(slices, [])
    and @has_given(job, earlier, slices, timeline.capacity.at(@grid))
    and slices.size <= earlier.size + working(timeline.items())
}

// What a call of `place` is given.
spec data Task {
  scene: Scene,
  job: Size,
  size: Fraction,
  slower: Timeline,
  faster: Timeline,
  earlier: List<Slice>,
}

spec fn Task.stretches(self) -> [Stretch] { @slower.items() + @faster.items() }

// The capacity that the two timelines will have left.
spec fn Task.spare(self) -> Int {
  @faster.capacity.at(@scene.grid) + @slower.capacity.at(@scene.grid) - @size.at(@scene.grid)
}

spec fn Task.can_start(self) -> Bool {
  grid = @scene.grid
  @scene.is_sound()
    and @slower.is_sound(@scene.finish, grid)
    and @faster.is_sound(@scene.finish, grid)
    and @scene.has_free(@stretches())
    and @scene.has_clear(@earlier, @stretches())
    and @size.is_on(@scene.coarse)
    and @slower.capacity.at(grid) < @size.at(grid) < @faster.capacity.at(grid)
}

// What's true before each pass, when these stretches are left.
spec fn Task.is_underway(
  self,
  slower: [Stretch],
  faster: [Stretch],
  needed: Int,
  slices: [Slice],
) -> Bool {
  opaque
  grid = @scene.grid
  @scene.is_sound()
    and slower.is_prefix_of(@slower.items())
    and @scene.has_free(slower + faster)
    and @scene.has_switch(slower, faster, needed)
    and work_of(slower, grid) + work_of(faster, grid) - needed == @spare()
    and @scene.is_giving(@job, @earlier, slices, slower, faster, @size.at(grid) - needed)
    and slices.size + working(slower + faster) <= @earlier.size + working(@stretches())
}

spec fn Task.leaves(self, left: [Stretch], slices: [Slice]) -> Bool {
  opaque
  @scene.next().has_free(left)
    and @scene.has_clear(slices, left)
    and @scene.has_given(@job, @earlier, slices, @size.at(@scene.grid))
    and working(left) > 0
    and slices.size + working(left)
      <= @earlier.size + working(@stretches()) + most_cuts(@scene.speeds, @slower.items())
}

spec fn Task.is_done(self, left: Timeline, slices: [Slice]) -> Bool {
  left.is_sound(@scene.finish, @scene.grid)
    and left.capacity.at(@scene.grid) == @spare()
    and @leaves(left.items(), slices)
}

proof fn before_pass(
  task: Task,
  slower: [Stretch],
  faster: [Stretch],
  needed: Int,
  slices: [Slice],
) {
  require task.is_underway(slower, faster, needed, slices)
  claim not slower.is_empty() and not faster.is_empty()
  claim task.scene.is_free(faster[0]) and task.scene.is_free(slower[slower.size - 1])
  claim slower[slower.size - 1].speed <= faster[0].speed

  ends_are_free(task.scene, slower, faster)
}

proof fn after_early(
  task: Task,
  slower: [Stretch],
  faster: [Stretch],
  needed: Int,
  slices: [Slice],
) {
  require task.is_underway(slower, faster, needed, slices), not faster.is_empty()

  (early, grid) = (faster[0], task.scene.grid)

  require surplus(slower, faster, needed, early.end, grid) <= 0

  lent = early.lent(task.job, early.start, early.end)
  claim task.is_underway(slower, faster[1..], needed - early.work_on(grid), slices + lent)

  early_is_used_up(task.scene, slower, faster, needed)
  early_is_given(
    task.scene,
    task.job,
    task.earlier,
    slices,
    slower,
    faster,
    task.size.at(grid) - needed,
  )
  working_without_ends(slower, faster)
}

proof fn after_late(
  task: Task,
  slower: [Stretch],
  faster: [Stretch],
  needed: Int,
  slices: [Slice],
) {
  require task.is_underway(slower, faster, needed, slices),
    not slower.is_empty(),
    not faster.is_empty()

  (late, rest, grid) = (slower[slower.size - 1], slower[..slower.size - 1], task.scene.grid)

  require surplus(slower, faster, needed, faster[0].end, grid) > 0
  require surplus(slower, faster, needed, late.start, grid) >= 0

  lent = late.lent(task.job, late.start, late.end)
  claim task.is_underway(rest, faster, needed - late.work_on(grid), slices + lent)

  late_is_used_up(task.scene, slower, faster, needed)
  late_is_given(
    task.scene,
    task.job,
    task.earlier,
    slices,
    slower,
    faster,
    task.size.at(grid) - needed,
  )
  working_without_ends(slower, faster)
}

proof fn after_last_pass(
  task: Task,
  slower: [Stretch],
  faster: [Stretch],
  needed: Int,
  slices: [Slice],
  switch: Fraction,
) {
  require task.is_underway(slower, faster, needed, slices),
    not slower.is_empty(),
    not faster.is_empty()

  (scene, job, grid) = (task.scene, task.job, task.scene.grid)
  (early, late, left) = (faster[0], slower[slower.size - 1], after_switch(slower, faster, switch))

  require surplus(slower, faster, needed, early.end, grid) > 0
  require surplus(slower, faster, needed, late.start, grid) < 0
  require surplus(slower, faster, needed, switch, grid) == 0, switch.is_on(scene.coarse.finer())

  claim is_span(left, 0, scene.finish.at(grid), grid) and work_of(left, grid) == task.spare()
  claim task.leaves(
    left,
    slices + early.lent(job, early.start, switch) + late.lent(job, switch, late.end),
  )

  ends_are_free(scene, slower, faster)
  switch_is_found(scene, slower, faster, needed, switch)
  rest_is_given(
    scene,
    job,
    task.earlier,
    slices,
    slower,
    faster,
    task.size.at(grid) - needed,
    needed,
    switch,
  )
  cuts_at_switch(scene, task.slower.items(), slower, faster, switch)
}
