// Why there are at most 2(m - 1) interruptions, or m - 1 on equal machines.
//
// Each slice of a job uses up a stretch, apart from the two that it cuts at its switch. If both of
// those are on machines, two timelines become one. So a stretch or a timeline pays for each
// interruption. There are m of each to begin with, and the last of each is never spent that way. On
// equal machines a switch only gains if one side is idle, so the stretches pay for them all.

part of timeline

// How many of the stretches aren't idle.
spec fn working(stretches: [Stretch]) -> Int {
  stretches.count(stretch => stretch.machine is not none)
}

spec fn is_in_budget(
  speeds: [Int],
  interruptions: Int,
  stretches: [Stretch],
  timeline_count: Int,
) -> Bool {
  machine_count = max(speeds.count(speed => speed > 0), 1)
  if timetable.have_one_speed(speeds) {
    interruptions + max(working(stretches), 1) <= machine_count
  } else {
    interruptions + max(working(stretches) + timeline_count, 2) <= 2 * machine_count
  }
}

// How many of a job's slices may leave part of their stretches free.
spec fn most_cuts(speeds: [Int], slower: [Stretch]) -> Int {
  if timetable.have_one_speed(speeds) or working(slower) == 0 { 1 } else { 2 }
}

proof fn working_around(scene: Scene, before: [Stretch], after: [Stretch]) {
  claim working(scene.around(before)) - working(before)
    == working(scene.around(after)) - working(after)
    >= 0
}

proof fn working_without_ends(slower: [Stretch], faster: [Stretch]) {
  require not slower.is_empty(), not faster.is_empty()

  last = slower.size - 1
  claim working(slower + faster) == working(slower + faster[1..]) + working([faster[0]])
  claim working(slower + faster) == working(slower[..last] + faster) + working([slower[last]])
}

proof fn cuts_at_switch(
  scene: Scene,
  whole: [Stretch],
  slower: [Stretch],
  faster: [Stretch],
  switch: Fraction,
) {
  require not slower.is_empty(), not faster.is_empty(), slower.is_prefix_of(whole)

  (early, late) = (faster[0], slower[slower.size - 1])

  require scene.is_free(early), scene.is_free(late), early.speed > late.speed

  claim working(after_switch(slower, faster, switch)) == working(slower + faster) > 0
  claim late.machine is none or most_cuts(scene.speeds, whole) == 2
}
