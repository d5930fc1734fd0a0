// What's always true of the timelines, and why the search for a job's switch finds one.

part of timeline

// What the proofs know while one job is placed.
spec data Scene {
  speeds: List<Int>,
  // The only machines that may be used.
  fastest: List<Size>,
  finish: Fraction,
  // The sizes of this job and the later ones.
  dues: List<Int>,
  // Every time is counted in this grid's ticks, and the times so far are on the coarse one too.
  grid: Grid,
  coarse: Grid,
  // The stretches of the slower and the faster timelines that the job doesn't touch.
  below: List<Stretch>,
  above: List<Stretch>,
}

spec fn Scene.is_sound(self) -> Bool {
  @coarse.is_part_of(@coarse.finer())
    and @coarse.finer().is_part_of(@grid)
    and @finish.is_on(@coarse)
}

spec fn Scene.next(self) -> Scene {
  Scene { ..self, dues: @dues[min(1, @dues.size)..], coarse: @coarse.finer() }
}

spec fn Scene.around(self, stretches: [Stretch]) -> [Stretch] { @below + stretches + @above }

spec fn Timeline.items(self) -> [Stretch] { @stretches.items() }

spec fn Stretch.work_on(self, grid: Grid) -> Int { @speed * (@end.at(grid) - @start.at(grid)) }

spec fn work_of(stretches: [Stretch], grid: Grid) -> Int {
  stretches.sum(stretch => stretch.work_on(grid))
}

// Whether the stretches are laid end to end from one time to the other.
spec fn is_span(stretches: [Stretch], from: Int, to: Int, grid: Grid) -> Bool {
  not stretches.is_empty()
    and stretches[0].start.at(grid) == from
    and stretches[stretches.size - 1].end.at(grid) == to
    and every i in 1..stretches.size {
      stretches[i - 1].end.at(grid) == stretches[i].start.at(grid)
    }
}

spec fn Timeline.is_sound(self, finish: Fraction, grid: Grid) -> Bool {
  is_span(@items(), 0, finish.at(grid), grid) and @capacity.is_at(grid, work_of(@items(), grid))
}

spec fn Scene.is_free(self, stretch: Stretch) -> Bool {
  (start, end) = (stretch.start.at(@grid), stretch.end.at(@grid))
  stretch.start.is_on(@coarse)
    and stretch.end.is_on(@coarse)
    and 0 <= start < end
    and (end < @finish.at(@grid) or stretch.end == @finish)
    and if stretch.machine is some(machine) {
      stretch.speed > 0 and @speeds.get(machine) == stretch.speed and @fastest.has(machine)
    } else {
      stretch.speed == 0
    }
}

// Only neighbors are ever joined, so the stretches of all the timelines are in order of speed, and
// no machine has two.
spec fn are_in_order(stretches: [Stretch]) -> Bool {
  every j in 0..stretches.size {
    every i in 0..j {
      stretches[i].speed <= stretches[j].speed
        and (stretches[i].machine is none or stretches[i].machine != stretches[j].machine)
    }
  }
}

spec fn Scene.are_free(self, stretches: [Stretch]) -> Bool {
  opaque
  are_in_order(stretches) and every stretch in stretches { @is_free(stretch) }
}

spec fn Scene.has_free(self, stretches: [Stretch]) -> Bool { @are_free(@around(stretches)) }

// Whether a switch somewhere in what's left of the two timelines delivers what's needed. Until the
// job has used up a stretch of one, that follows from the other's capacity. After that, it follows
// from the test that used it up.
spec fn Scene.has_switch(self, slower: [Stretch], faster: [Stretch], needed: Int) -> Bool {
  early = faster.first() else return false
  late = slower.last() else return false
  (from, to, finish) = (early.start.at(@grid), late.end.at(@grid), @finish.at(@grid))
  is_not_too_little = if from == 0 {
    needed > work_of(slower, @grid)
  } else {
    needed >= late.speed * (to - from)
  }

  is_not_too_much = if to == finish {
    needed < work_of(faster, @grid)
  } else {
    most = early.speed * (to - from)
    needed < most or (needed == most and early.speed > late.speed)
  }

  is_span(slower, 0, to, @grid)
    and is_span(faster, from, finish, @grid)
    and from <= to
    and is_not_too_little
    and is_not_too_much
}

spec fn shortfall_of(late: Stretch, early: Stretch, needed: Int, grid: Grid) -> Int {
  needed + early.speed * early.start.at(grid) - late.speed * late.end.at(grid)
}

// How much more than it needs the job would get, if it switched at this time and each timeline kept
// its present speed.
spec fn surplus(
  slower: [Stretch],
  faster: [Stretch],
  needed: Int,
  time: Fraction,
  grid: Grid,
) -> Int {
  early = faster.first() else return 0
  late = slower.last() else return 0
  (early.speed - late.speed) * time.at(grid) - shortfall_of(late, early, needed, grid)
}

spec fn after_switch(slower: [Stretch], faster: [Stretch], switch: Fraction) -> [Stretch] {
  early = faster.first() else return []
  late = slower.last() else return []
  slower[..slower.size - 1]
    + [Stretch { ..late, end: switch }, Stretch { ..early, start: switch }]
    + faster[1..]
}

proof fn part_is_free(scene: Scene, stretches: [Stretch]) {
  require scene.has_free(stretches)
  claim are_in_order(stretches) and every stretch in stretches { scene.is_free(stretch) }
}

proof fn ends_are_free(scene: Scene, slower: [Stretch], faster: [Stretch]) {
  require scene.has_free(slower + faster), not slower.is_empty(), not faster.is_empty()
  claim scene.is_free(faster[0]) and scene.is_free(slower[slower.size - 1])
  claim slower[slower.size - 1].speed <= faster[0].speed
  claim if faster.size > 1 { faster[0].speed <= faster[1].speed }
  claim if slower.size > 1 {
    slower[slower.size - 2].speed <= slower[slower.size - 1].speed
  }
}

proof fn rest_is_free(scene: Scene, front: [Stretch], stretch: Stretch, back: [Stretch]) {
  require scene.has_free(front + [stretch] + back)
  claim scene.has_free(front + back)
}

// The job stops short of what it has from the slower timeline, and some of the faster is left.
proof fn early_is_used_up(scene: Scene, slower: [Stretch], faster: [Stretch], needed: Int) {
  require scene.has_free(slower + faster), scene.has_switch(slower, faster, needed)
  require surplus(slower, faster, needed, faster[0].end, scene.grid) <= 0
  claim scene.has_switch(slower, faster[1..], needed - faster[0].work_on(scene.grid))
  claim work_of(faster, scene.grid)
    == faster[0].work_on(scene.grid) + work_of(faster[1..], scene.grid)
  claim scene.has_free(slower + faster[1..])

  ends_are_free(scene, slower, faster)
  rest_is_free(scene, slower, faster[0], faster[1..])
  work_splits(faster, scene.grid)
}

proof fn late_is_used_up(scene: Scene, slower: [Stretch], faster: [Stretch], needed: Int) {
  require scene.has_free(slower + faster), scene.has_switch(slower, faster, needed)

  (early, late, grid) = (faster[0], slower[slower.size - 1], scene.grid)
  others = slower[..slower.size - 1]

  require surplus(slower, faster, needed, early.end, grid) > 0
  require surplus(slower, faster, needed, late.start, grid) >= 0

  claim scene.has_switch(others, faster, needed - late.work_on(grid))
  claim work_of(slower, grid) == late.work_on(grid) + work_of(others, grid)
  claim scene.has_free(others + faster)

  ends_are_free(scene, slower, faster)
  rest_is_free(scene, others, late, faster)
  work_splits(slower, grid)
}

proof fn switch_is_found(
  scene: Scene,
  slower: [Stretch],
  faster: [Stretch],
  needed: Int,
  switch: Fraction,
) {
  require scene.has_free(slower + faster), scene.has_switch(slower, faster, needed)

  (early, late, grid) = (faster[0], slower[slower.size - 1], scene.grid)
  rest = after_switch(slower, faster, switch)

  require scene.is_sound(), switch.is_on(scene.coarse.finer())
  require surplus(slower, faster, needed, early.end, grid) > 0
  require surplus(slower, faster, needed, late.start, grid) < 0
  require surplus(slower, faster, needed, switch, grid) == 0

  claim early.start.at(grid) <= switch.at(grid) < early.end.at(grid)
  claim late.start.at(grid) < switch.at(grid) <= late.end.at(grid)
  claim is_span(rest, 0, scene.finish.at(grid), grid)
  claim work_of(rest, grid) == work_of(slower, grid) + work_of(faster, grid) - needed
  claim scene.next().has_free(rest)

  ends_are_free(scene, slower, faster)
  prove late.start.at(grid) < switch.at(grid) < early.end.at(grid)
  prove early.start.at(grid) <= switch.at(grid) <= late.end.at(grid)
  span_after_switch(slower, faster, switch, scene.finish.at(grid), grid)
  work_after_switch(slower, faster, switch, needed, grid)
  free_on_next_grid(scene, scene.around(slower + faster))
  free_after_switch(scene.next(), slower, faster, switch)
}

proof fn span_after_switch(
  slower: [Stretch],
  faster: [Stretch],
  switch: Fraction,
  finish: Int,
  grid: Grid,
) {
  require not slower.is_empty(), is_span(slower, 0, slower[slower.size - 1].end.at(grid), grid)
  require not faster.is_empty(), is_span(faster, faster[0].start.at(grid), finish, grid)
  claim is_span(after_switch(slower, faster, switch), 0, finish, grid)
}

proof fn work_after_switch(
  slower: [Stretch],
  faster: [Stretch],
  switch: Fraction,
  needed: Int,
  grid: Grid,
) {
  require not slower.is_empty(), not faster.is_empty()
  require surplus(slower, faster, needed, switch, grid) == 0
  claim work_of(after_switch(slower, faster, switch), grid)
    == work_of(slower, grid) + work_of(faster, grid) - needed

  (early, late) = (faster[0], slower[slower.size - 1])
  (new_late, new_early) = (Stretch { ..late, end: switch }, Stretch { ..early, start: switch })
  work_splits(slower, grid)
  work_splits(faster, grid)
  prove work_of(after_switch(slower, faster, switch), grid)
    == work_of(slower[..slower.size - 1], grid)
      + new_late.work_on(grid)
      + new_early.work_on(grid)
      + work_of(faster[1..], grid)
}

proof fn work_splits(stretches: [Stretch], grid: Grid) {
  require not stretches.is_empty()

  last = stretches.size - 1
  claim work_of(stretches, grid) == stretches[0].work_on(grid) + work_of(stretches[1..], grid)
  claim work_of(stretches, grid) == work_of(stretches[..last], grid) + stretches[last].work_on(grid)
}

proof fn free_on_next_grid(scene: Scene, stretches: [Stretch]) {
  require scene.is_sound(), scene.are_free(stretches)
  claim scene.next().are_free(stretches)
}

proof fn free_after_switch(scene: Scene, slower: [Stretch], faster: [Stretch], switch: Fraction) {
  require not slower.is_empty(), not faster.is_empty(), scene.has_free(slower + faster)

  (early, late, grid) = (faster[0], slower[slower.size - 1], scene.grid)

  require switch.is_on(scene.coarse), late.start.at(grid) < switch.at(grid) < early.end.at(grid)

  claim scene.has_free(after_switch(slower, faster, switch))

  ends_are_free(scene, slower, faster)
}
