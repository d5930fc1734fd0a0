// Why there's always room for the next job, and why the two timelines that it's given are sound
// neighbors.

part of timeline

// Each job divides at most once, so the grid has room for that many divisions.
spec fn first_scene(
  sizes: [Int],
  speeds: [Int],
  jobs: [Size],
  machines: [Size],
  finish: Fraction,
) -> Scene {
  (dues, coarse) = (jobs.map(job => sizes.get(job) else 0), finish.grid())
  Scene {
    speeds,
    fastest: machines.first_items(jobs.size),
    finish,
    dues,
    grid: coarse.refined(jobs.size),
    coarse,
    below: [],
    above: [],
  }
}

// Whether this is the scene that many jobs after the first.
spec fn Scene.follows(self, first: Scene, done: Int) -> Bool {
  @speeds == first.speeds
    and @fastest == first.fastest
    and @finish == first.finish
    and @grid == first.grid
    and 0 <= done <= first.dues.size
    and @dues == first.dues[done..]
}

// What's true of the timelines between one job and the next.
spec fn Scene.is_ready(self, tight: [Timeline], roomy: [Timeline]) -> Bool {
  opaque
  @finish.is_on(@coarse)
    and @coarse.refined(@dues.size) == @grid
    and (@dues.is_empty() or @finish.at(@grid) > 0)
    and @has_timelines(tight, roomy)
    and has_room(@dues, tight, roomy, @grid)
}

proof fn ready_at_first(
  sizes: [Int],
  speeds: [Int],
  jobs: [Size],
  machines: [Size],
  finish: Fraction,
  tight: [Timeline],
) {
  require bottleneck.is_ranking(sizes, jobs), bottleneck.is_ranking(speeds, machines)
  require bottleneck.is_long_enough(sizes, speeds, finish)
  require are_whole(tight, machines, speeds, finish), tight.size == min(jobs.size, machines.size)

  scene = first_scene(sizes, speeds, jobs, machines, finish)
  claim scene.is_ready(tight, [])

  fraction.refining_keeps_ticks(scene.coarse, jobs.size)
  if not jobs.is_empty() {
    fraction.order_on_grid(finish, finish, scene.grid)
    bottleneck.first_ones_fit(sizes, speeds, jobs, machines, 1, finish)
    bottleneck.next_total(sizes, jobs, 0)
    bottleneck.next_total(speeds, machines, 0)
  }

  timelines_at_first(scene, speeds, machines, tight)
  room_at_first(sizes, speeds, jobs, machines, finish, tight, scene.dues, scene.grid)
}

proof fn ready_after_move(scene: Scene, tight: [Timeline], roomy: [Timeline], size: Fraction) {
  require scene.is_ready(tight, roomy), not tight.is_empty(), scene.is_due(size)

  (rest, moved) = (tight[..tight.size - 1], tight[tight.size - 1])

  require not moved.capacity.is_at_most(size)

  claim scene.is_ready(rest, roomy + [moved])
  claim all_stretches(rest, roomy + [moved]) == all_stretches(tight, roomy)

  prove moved.is_sound(scene.finish, scene.grid)
  fraction.order_on_grid(moved.capacity, size, scene.grid)
  move_keeps_room(scene.dues, tight, roomy, scene.grid)
}

// The job either fills the slower timeline, or goes between it and a faster one.
proof fn job_has_room(
  scene: Scene,
  tight: [Timeline],
  roomy: [Timeline],
  slower: Timeline,
  size: Fraction,
) {
  require scene.is_ready(tight, roomy), scene.is_due(size), scene.is_slower(slower, tight)
  require tight.is_empty() or slower.capacity.is_at_most(size)

  (rest, grid) = (tight[..max(tight.size - 1, 0)], scene.grid)
  stretches = (if tight.is_empty() { slower.items() } else { [] }) + all_stretches(tight, roomy)
  claim scene.is_sound(), slower.is_sound(scene.finish, grid)
  claim slower.capacity.at(grid) == capacity_of_last(tight, 1, grid) <= size.at(grid)
  claim scene.between(rest, roomy).has_free(slower.items())
  claim scene.between(rest, roomy).around(slower.items()) == stretches
  claim if tight.is_empty() {
    slower.items().size == 1 and slower.items()[0].machine is none
  }

  claim if roomy.last() is some(faster) {
    faster.is_sound(scene.finish, grid)
      and size.at(grid) < faster.capacity.at(grid)
      and scene.between(rest, roomy[..roomy.size - 1]).has_free(slower.items() + faster.items())
      and scene.between(rest, roomy[..roomy.size - 1]).around(slower.items() + faster.items())
        == stretches
  } else {
    slower.capacity.at(grid) == size.at(grid)
  }

  scene_is_sound(scene, tight, roomy)
  room_for_next(scene.dues, tight, roomy, grid)
  slower_is_taken(scene, tight, roomy, slower)
  fraction.order_on_grid(slower.capacity, size, grid)
  if not roomy.is_empty() { faster_is_taken(scene, rest, roomy, slower) }
}

proof fn ready_after_fill(scene: Scene, tight: [Timeline], roomy: [Timeline]) {
  require scene.is_ready(tight, roomy), not scene.dues.is_empty(), not tight.is_empty()
  require capacity_of_last(tight, 1, scene.grid) == scene.dues[0] * scene.grid.rate

  rest = tight[..tight.size - 1]

  require scene.between(rest, roomy).has_free([])

  claim scene.next().is_ready(rest, roomy)

  scene_is_sound(scene, tight, roomy)
  fill_keeps_room(scene.dues, tight, roomy, scene.grid)
}

proof fn ready_after_place(scene: Scene, tight: [Timeline], roomy: [Timeline], left: Timeline) {
  require scene.is_ready(tight, roomy), not scene.dues.is_empty(), not roomy.is_empty()

  (below, above, grid) = (tight[..max(tight.size - 1, 0)], roomy[..roomy.size - 1], scene.grid)

  require left.is_sound(scene.finish, grid),
    scene.between(below, above).next().has_free(left.items())
  require left.capacity.at(grid) + scene.dues[0] * grid.rate
    == roomy[roomy.size - 1].capacity.at(grid) + capacity_of_last(tight, 1, grid)

  claim scene.next().is_ready(below + [left], above)
  claim all_stretches(below + [left], above) == scene.between(below, above).around(left.items())

  scene_is_sound(scene, tight, roomy)
  place_keeps_room(scene.dues, tight, roomy, left, grid)
}

// Whether this is the size of the job that's next.
spec fn Scene.is_due(self, size: Fraction) -> Bool {
  due = @dues.first() else return false
  size.is_on(@coarse) and size.is_at(@grid, due * @grid.rate) and size.at(@grid) > 0
}

// If there's no tight timeline, the slower one is idle.
spec fn Scene.is_slower(self, slower: Timeline, tight: [Timeline]) -> Bool {
  if tight.last() is some(last) { slower == last } else { slower.is_whole(none, 0, @finish) }
}

proof fn scene_is_sound(scene: Scene, tight: [Timeline], roomy: [Timeline]) {
  require scene.is_ready(tight, roomy), not scene.dues.is_empty()
  claim scene.is_sound(), scene.coarse.finer().refined(scene.dues.size - 1) == scene.grid

  fraction.finer_keeps_ticks(scene.coarse)
  fraction.refining_keeps_ticks(scene.coarse.finer(), scene.dues.size - 1)
}

spec fn Timeline.is_whole(self, machine: Size?, speed: Int, finish: Fraction) -> Bool {
  [stretch] = @items() else return false
  stretch.machine == machine
    and stretch.speed == speed
    and stretch.end == finish
    and every grid: Grid {
      stretch.start.is_at(grid, 0)
        and if finish.is_on(grid) { @capacity.is_at(grid, speed * finish.at(grid)) }
    }
}

// The stretches of the tight timelines, and of the roomy ones, each from the slowest up.
spec fn stretches_below(tight: [Timeline]) -> [Stretch] {
  last = tight.last() else return []
  stretches_below(tight[..tight.size - 1]) + last.items()
}

spec fn stretches_above(roomy: [Timeline]) -> [Stretch] {
  last = roomy.last() else return []
  last.items() + stretches_above(roomy[..roomy.size - 1])
}

spec fn all_stretches(tight: [Timeline], roomy: [Timeline]) -> [Stretch] {
  stretches_below(tight) + stretches_above(roomy)
}

spec fn Scene.between(self, tight: [Timeline], roomy: [Timeline]) -> Scene {
  Scene { ..self, below: stretches_below(tight), above: stretches_above(roomy) }
}

spec fn are_sound(timelines: [Timeline], finish: Fraction, grid: Grid) -> Bool {
  opaque
  every timeline in timelines { timeline.is_sound(finish, grid) }
}

spec fn Scene.has_timelines(self, tight: [Timeline], roomy: [Timeline]) -> Bool {
  are_sound(tight, @finish, @grid)
    and are_sound(roomy, @finish, @grid)
    and @are_free(all_stretches(tight, roomy))
}

proof fn slower_is_taken(scene: Scene, tight: [Timeline], roomy: [Timeline], slower: Timeline) {
  require scene.is_sound(), scene.finish.at(scene.grid) > 0, scene.has_timelines(tight, roomy)
  require scene.is_slower(slower, tight)

  rest = tight[..max(tight.size - 1, 0)]
  here = scene.between(rest, roomy)
  claim slower.is_sound(scene.finish, scene.grid) and are_sound(rest, scene.finish, scene.grid)
  claim slower.capacity.at(scene.grid) == capacity_of_last(tight, 1, scene.grid)
  claim here.has_free(slower.items())

  if tight.is_empty() { whole_is_sound(scene, slower, none, 0) }
}

proof fn whole_is_sound(scene: Scene, timeline: Timeline, machine: Size?, speed: Int) {
  require scene.finish.is_on(scene.grid),
    scene.finish.is_on(scene.coarse),
    scene.finish.at(scene.grid) > 0
  require timeline.is_whole(machine, speed, scene.finish)
  require if machine is some(index) {
    speed > 0 and scene.speeds.get(index) == speed and scene.fastest.has(index)
  } else {
    speed == 0
  }

  claim timeline.is_sound(scene.finish, scene.grid) and scene.is_free(timeline.items()[0])
  claim timeline.capacity.at(scene.grid) == speed * scene.finish.at(scene.grid)
}

proof fn faster_is_taken(scene: Scene, tight: [Timeline], roomy: [Timeline], slower: Timeline) {
  (before, here) = (scene.between(tight, roomy), scene.between(tight, roomy[..roomy.size - 1]))

  require not roomy.is_empty(), are_sound(roomy, scene.finish, scene.grid)
  require before.has_free(slower.items())

  faster = roomy[roomy.size - 1]
  claim faster.is_sound(scene.finish, scene.grid)
  claim are_sound(roomy[..roomy.size - 1], scene.finish, scene.grid)
  claim here.around(slower.items() + faster.items()) == before.around(slower.items())
  claim here.has_free(slower.items() + faster.items())
}

// The total capacity of the last `count` timelines, or of them all if there are fewer.
spec fn capacity_of_last(timelines: [Timeline], count: Int, grid: Grid) -> Int {
  if count <= 0 or timelines.is_empty() { return 0 }
  last = timelines.size - 1
  timelines[last].capacity.at(grid) + capacity_of_last(timelines[..last], count - 1, grid)
}

spec fn capacity_of(timelines: [Timeline], grid: Grid) -> Int {
  timelines.sum(timeline => timeline.capacity.at(grid))
}

// `dues` has the sizes of the remaining jobs, largest first. Each roomy timeline could do any
// of them, and any larger number of the first jobs fit in as many of the fastest timelines.
spec fn has_room(dues: [Int], tight: [Timeline], roomy: [Timeline], grid: Grid) -> Bool {
  opaque
  (every i in 1..dues.size { dues[i - 1] >= dues[i] })
    and (dues.is_empty()
      or every timeline in roomy { timeline.capacity.at(grid) > dues[0] * grid.rate })
    and every count in roomy.size + 1..=dues.size { fits(dues, count, tight, roomy, grid) }
}

spec fn fits(dues: [Int], count: Int, tight: [Timeline], roomy: [Timeline], grid: Grid) -> Bool {
  require 0 <= count <= dues.size

  dues[..count].sum() * grid.rate
    <= capacity_of(roomy, grid) + capacity_of_last(tight, count - roomy.size, grid)
}

proof fn room_for_next(dues: [Int], tight: [Timeline], roomy: [Timeline], grid: Grid) {
  require has_room(dues, tight, roomy, grid), not dues.is_empty()
  claim if roomy.last() is some(last) {
    dues[0] * grid.rate < last.capacity.at(grid)
  } else {
    dues[0] * grid.rate <= capacity_of_last(tight, 1, grid)
  }
}

proof fn move_keeps_room(dues: [Int], tight: [Timeline], roomy: [Timeline], grid: Grid) {
  require has_room(dues, tight, roomy, grid), not dues.is_empty(), not tight.is_empty()
  require tight[tight.size - 1].capacity.at(grid) > dues[0] * grid.rate

  (rest, more) = (tight[..tight.size - 1], roomy + [tight[tight.size - 1]])
  claim has_room(dues, rest, more, grid)

  prove every count in more.size + 1..=dues.size { fits(dues, count, rest, more, grid) }
}

proof fn fill_keeps_room(dues: [Int], tight: [Timeline], roomy: [Timeline], grid: Grid) {
  require has_room(dues, tight, roomy, grid), not dues.is_empty(), not tight.is_empty()
  require capacity_of_last(tight, 1, grid) == dues[0] * grid.rate

  rest = tight[..tight.size - 1]
  claim has_room(dues[1..], rest, roomy, grid)

  prove every count in roomy.size + 1..=dues.size - 1 {
    fits(dues[1..], count, rest, roomy, grid)
  } by {
    prove fits(dues, count + 1, tight, roomy, grid)
  }
}

proof fn place_keeps_room(
  dues: [Int],
  tight: [Timeline],
  roomy: [Timeline],
  left: Timeline,
  grid: Grid,
) {
  require has_room(dues, tight, roomy, grid), not dues.is_empty(), not roomy.is_empty()
  require left.capacity.at(grid)
    == roomy[roomy.size - 1].capacity.at(grid)
      + capacity_of_last(tight, 1, grid)
      - dues[0] * grid.rate

  (more, rest) = (tight[..max(tight.size - 1, 0)] + [left], roomy[..roomy.size - 1])
  claim has_room(dues[1..], more, rest, grid)

  prove capacity_of(roomy, grid)
    == capacity_of(rest, grid) + roomy[roomy.size - 1].capacity.at(grid)
  prove every count in rest.size + 1..=dues.size - 1 {
    fits(dues[1..], count, more, rest, grid)
  } by {
    prove fits(dues, count + 1, tight, roomy, grid)
  }
}

// Whether there's one whole timeline for each of the fastest machines, with the slowest first.
spec fn are_whole(
  timelines: [Timeline],
  machines: [Size],
  speeds: [Int],
  finish: Fraction,
) -> Bool {
  timelines.size <= machines.size and every i in 0..timelines.size {
    machine = machines[timelines.size - 1 - i]
    timelines[i].is_whole(machine, speeds.get(machine) else 0, finish)
  }
}

proof fn one_stretch_each(timelines: [Timeline]) {
  require every timeline in timelines { timeline.items().size == 1 }
  claim stretches_below(timelines).size == timelines.size
  claim every i in 0..timelines.size { stretches_below(timelines)[i] == timelines[i].items()[0] }
}

proof fn timelines_at_first(scene: Scene, speeds: [Int], machines: [Size], tight: [Timeline]) {
  finish = scene.finish

  require scene.speeds == speeds, scene.fastest == machines.first_items(tight.size)
  require bottleneck.is_ranking(speeds, machines), are_whole(tight, machines, speeds, finish)
  require finish.is_on(scene.grid),
    finish.is_on(scene.coarse),
    tight.is_empty() or finish.at(scene.grid) > 0

  claim scene.has_timelines(tight, [])

  one_stretch_each(tight)
  stretches = stretches_below(tight)
  prove every i in 0..tight.size {
    tight[i].is_sound(finish, scene.grid) and scene.is_free(stretches[i])
  } by {
    machine = machines[tight.size - 1 - i]
    whole_is_sound(scene, tight[i], machine, speeds[machine])
  }
}

proof fn capacity_at_first(
  speeds: [Int],
  machines: [Size],
  finish: Fraction,
  tight: [Timeline],
  count: Int,
  grid: Grid,
) {
  require bottleneck.is_ranking(speeds, machines), are_whole(tight, machines, speeds, finish)
  require finish.is_on(grid), count >= 0, count <= tight.size or tight.size == machines.size
  claim capacity_of_last(tight, count, grid)
    == bottleneck.total_of_first(speeds, machines, count) * finish.at(grid)
  decreases count

  bottleneck.next_total(speeds, machines, max(count - 1, 0))
  if count > 0 {
    capacity_at_first(speeds, machines, finish, tight, count - 1, grid)
    one_more_capacity(tight, count - 1, grid)
  }
}

proof fn one_more_capacity(timelines: [Timeline], count: Int, grid: Grid) {
  require count >= 0
  claim capacity_of_last(timelines, count + 1, grid)
    == capacity_of_last(timelines, count, grid)
      + if count < timelines.size {
        timelines[timelines.size - 1 - count].capacity.at(grid)
      } else {
        0
      }
}

proof fn room_at_first(
  sizes: [Int],
  speeds: [Int],
  jobs: [Size],
  machines: [Size],
  finish: Fraction,
  tight: [Timeline],
  dues: [Int],
  grid: Grid,
) {
  require bottleneck.is_ranking(sizes, jobs), bottleneck.is_ranking(speeds, machines)
  require bottleneck.is_long_enough(sizes, speeds, finish), finish.is_on(grid)
  require are_whole(tight, machines, speeds, finish), tight.size == min(jobs.size, machines.size)
  require dues.size == jobs.size, every i in 0..jobs.size { dues[i] == sizes[jobs[i]] }
  claim has_room(dues, tight, [], grid)

  prove every count in 1..=dues.size { fits(dues, count, tight, [], grid) } by {
    bottleneck.first_ones_fit(sizes, speeds, jobs, machines, count, finish)
    capacity_at_first(speeds, machines, finish, tight, count, grid)
    fits_in_ticks(
      bottleneck.total_of_first(sizes, jobs, count),
      bottleneck.total_of_first(speeds, machines, count),
      finish,
      grid,
    )
  }
}

proof fn fits_in_ticks(size: Int, speed: Int, time: Fraction, grid: Grid) {
  require time.is_on(grid), size * time.bottom() <= speed * time.top()
  claim size * grid.rate <= speed * time.at(grid)
}
