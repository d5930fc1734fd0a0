// Holds `schedule` and `earliest_finish` to the rules in NOTES.md and to the slow model.

import jobslice { Fraction, Schedule }
import random
import ./support/checks { expect_exact_sizes, expect_no_clashes }
import ./support/inputs { all_lists, descending_lists }
import ./support/model { Case, largest_first }

fn expect_rules(sizes: [Int], speeds: [Int]) {
  plan = jobslice.schedule(sizes, speeds)
  expect plan.finish == jobslice.earliest_finish(sizes, speeds)
  expect (plan.bottleneck, plan.finish) == model.ready_bottleneck(sizes, speeds)
  expect_no_clashes(plan)
  expect_exact_sizes(plan, sizes, speeds)
  expect_busy_bottleneck(plan, sizes, speeds)
  expect_few_interruptions(plan, speeds)
  if Case.all_ready(sizes, speeds).own_slices(plan.finish) is some(own) {
    expect plan.interruptions == 0 and plan.slices.sorted_by(slice => slice.job) == own
  }

  // There's no use for more machines than jobs, so the slowest are left out.
  ranked = largest_first(speeds)
  fastest = ranked.first_items(sizes.count(size => size > 0))
  expect plan.slices.all(slice => fastest.has(slice.machine))
}

// The largest jobs have the fastest machines to themselves, from the start to the finish.
fn expect_busy_bottleneck(plan: Schedule, sizes: [Int], speeds: [Int]) {
  (jobs, machines) = (plan.bottleneck.jobs, plan.bottleneck.machines)
  expect jobs.is_empty() == plan.slices.is_empty()
  expect jobs.map(job => sizes[job]) == sizes.sorted().reversed()[..jobs.size]
  expect machines.map(machine => speeds[machine]) == speeds.sorted().reversed()[..machines.size]
  expect machines.size == min(jobs.size, speeds.count(speed => speed > 0))
  expect plan.slices.all(slice => jobs.has(slice.job) == machines.has(slice.machine))
  for machine in machines {
    var free_at = Fraction(0)
    for slice in plan.slices.filter(slice => slice.machine == machine) {
      expect slice.start == free_at
      free_at = slice.end
    }

    expect free_at == plan.finish
  }
}

fn expect_few_interruptions(plan: Schedule, speeds: [Int]) {
  var interruptions = 0
  for index, slice in plan.slices {
    later = plan.slices[index + 1..].filter(other => other.job == slice.job)
    expect later.all(other => other.machine != slice.machine)
    if not later.is_empty() { interruptions += 1 }
  }

  working = speeds.filter(speed => speed > 0)
  per_machine = if working.min() == working.max() { 1 } else { 2 }
  expect plan.interruptions == interruptions
  expect interruptions <= per_machine * max(working.size - 1, 0)
}

// Small numbers give the most ties and exact fits.
test "every small case keeps the rules" {
  set_time_limit(120s)
  for speeds in descending_lists(4, 4) {
    for sizes in descending_lists(5, 5) { expect_rules(sizes, speeds) }
  }
}

// In a list that never rises, an index is also a rank, which would hide a mix-up of the two.
test "every small case keeps the rules, in any order and with zeros" {
  set_time_limit(120s)
  for speeds in all_lists(3, 2).filter(speeds => speeds.sum() > 0) {
    for sizes in all_lists(4, 3) { expect_rules(sizes, speeds) }
  }
}

// Each large job fills a machine exactly, so many groups tie. The small ones may tip the balance.
test "long lists of equal jobs and machines keep the rules" (seed: u64) {
  var rng = random.new(seed)
  speeds = List.filled_by(1 + rng.below(60), _ => 1 + rng.below(3))
  var sizes = speeds.filter(_ => rng.below(20) > 0).map(speed => 4 * speed)
  for _ in 0..rng.below(8) { sizes.push(rng.below(3)) }
  rng.shuffle(edit sizes)
  expect_rules(sizes, speeds)
}

type Amount = Int where it >= 0
type Speed = Int where it > 0

// The plain rules above compare every pair of slices.
type Amounts = List<Amount> where it.size <= 200
type SmallSizes = List<u8> where it.size <= 200

test "any sizes and speeds keep the rules" (sizes: Amounts, speeds: Amounts, last: Speed) {
  expect_rules(sizes.map(size => Int(size)), speeds.map(speed => Int(speed)) + [Int(last)])
}

test "equal machines keep the rules" (sizes: SmallSizes, speed: Speed, more: u8) {
  expect_rules(sizes.map(size => Int(size)), List.filled(1 + Int(more) % 8, Int(speed)))
}

// No job stands out here, so the timelines are combined many times over.
test "many similar jobs keep the rules" (seed: u64) {
  var rng = random.new(seed)
  machine_count = 1 + rng.below(16)
  spread = [3, 10, 1000, 1 << 61][rng.below(4)]
  least = spread * rng.below(3)
  speeds = List.filled_by(machine_count, _ => 1 + rng.below(spread))
  sizes = List.filled_by(machine_count + rng.below(8), _ => least + rng.below(spread))
  expect_rules(sizes, speeds)
}

test "the largest numbers keep the rules" {
  most = Int.max_value()
  expect_rules([most, most - 1, most, 1, most - 7], [most, 1, most - 2, most / 3])
  expect_rules([most, most, most], [1, 2])
  expect_rules([1, 1, 1], [most, most - 1])
}
