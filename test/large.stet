// Schedules large inputs in a built program. It checks each timetable, its order and its
// interruptions, and that each run ends in reasonable time.

import jobslice
import random
import /src/timetable

fn are_in_order(slices: [jobslice.Slice]) -> Bool {
  for at in 1..slices.size {
    (earlier, later) = (slices[at - 1], slices[at])
    if (earlier.start.compare(later.start), earlier.machine) >= (0, later.machine) { return false }
  }

  true
}

fn run(name: Str, sizes: [Int], speeds: [Int], most_interruptions: Int) -> jobslice.Schedule {
  started = Clock.monotonic()
  plan = jobslice.schedule(sizes, speeds)
  elapsed = Clock.monotonic() - started
  Console.print("{name}: {plan.interruptions} interruptions, in {elapsed}")
  if not timetable.check(sizes, speeds, plan.slices, plan.finish) {
    panic("the timetable breaks a rule")
  }

  if not are_in_order(plan.slices) { panic("the slices are out of order") }
  if plan.interruptions > most_interruptions { panic("too many interruptions") }
  if elapsed > 20s { panic("this should take a second or two") }
  plan
}

fn main() {
  var rng = random.new(1)
  small = List.filled_by(200_000, _ => 1 + rng.below(1000))
  _ = run("many jobs", small, List.filled_by(1000, _ => 1 + rng.below(1000)), 2 * 999)
  _ = run("equal machines", small, List.filled(50_000, 7), 49_999)

  count = 50_000
  huge = List.filled_by(count, _ => Int.max_value() - rng.below(1 << 61))
  speeds = List.filled_by(count, _ => 1 + rng.below(Int.max_value()))
  _ = run("the largest numbers", huge, speeds, 2 * (count - 1))

  // Each job leaves a longer sliver of one more machine, and the last job takes them all. So one
  // timeline comes to hold every machine, and walking it for each job would take quadratic time.
  steps = List.filled_by(count, i => (count - i) * count * count)
  nearly = List.filled_by(count, i => steps[i] - (i + 1)) + [count * (count + 1) / 2]
  plan = run("one long timeline", nearly, steps, 2 * (count - 1))
  if plan.slices.count(slice => slice.job == count) != count {
    panic("the last job skips a sliver")
  }

  _ = run("a machine for each job", small, List.filled(small.size, 7), 0)

  // Only the very last job would be late on a machine of its own.
  full = List.filled(200_000, 30)
  _ = run("nearly a machine for each job", full + [3, 3], full + [4, 2], 2)
}
