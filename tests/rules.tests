// Holds schedules to the rules in NOTES.md, in the plainest way, using only what a user can call.

import big { Integer }
import jobslice { Bottleneck, Fraction, Schedule, Slice }
import random
import ./support/shorthand { is_before }

fn overlap(a: Slice, b: Slice) -> Bool { is_before(a.start, b.end) and is_before(b.start, a.end) }

fn expect_rules(sizes: [Int], speeds: [Int]) {
  plan = jobslice.schedule(sizes, speeds)
  expect plan.finish == jobslice.earliest_finish(sizes, speeds)
  expect (plan.bottleneck, plan.finish) == plain_bottleneck(sizes, speeds)
  expect_no_clashes(plan)
  expect_exact_sizes(plan, sizes, speeds)
  expect_busy_bottleneck(plan, sizes, speeds)
  expect_few_interruptions(plan, speeds)
  if own_slices(sizes, speeds, sizes.map(_ => Fraction(0)), plan.finish) is some(own) {
    expect plan.interruptions == 0 and plan.slices.sorted_by(slice => slice.job) == own
  }

  // There's no use for more machines than jobs, so the slowest are left out.
  ranked = largest_first(speeds)
  fastest = ranked.first_items(sizes.count(size => size > 0))
  expect plan.slices.all(slice => fastest.has(slice.machine))
}

// Keeps picking the first of the largest amounts that are left, until only zeros remain.
pub fn largest_first(amounts: [Int]) -> List<Size> {
  var left = copy amounts, order = List<Size>()
  while left.max() is some(most) and most > 0 {
    index = left.find(most) else panic("the largest amount is in the list")
    order.push(index)
    left[index] = 0
  }

  order
}

// Puts the largest job on the fastest machine from its arrival, and so on. Returns the slices in
// order of job, or none if the machines run out or a job would end after `finish`.
pub fn own_slices(
  sizes: [Int],
  speeds: [Int],
  arrivals: [Fraction],
  finish: Fraction,
) -> List<Slice>? {
  machines = largest_first(speeds)
  var slices = List<Slice>()
  for rank, job in largest_first(sizes) {
    machine = try machines.get(rank)
    end = arrivals[job].add(Fraction(sizes[job]).div_int(speeds[machine]))
    if is_before(finish, end) { return none }
    slices.push(Slice { job, machine, start: arrivals[job], end })
  }

  slices.sorted_by(slice => slice.job)
}

// Times the largest job, the two largest, and so on, and takes the first group that's slowest.
fn plain_bottleneck(sizes: [Int], speeds: [Int]) -> (Bottleneck, Fraction) {
  (jobs, machines) = (largest_first(sizes), largest_first(speeds))
  var slowest = Bottleneck { jobs: [], machines: [] }, longest = Fraction(0)
  for count in 1..=jobs.size {
    group = Bottleneck { jobs: jobs[..count], machines: machines.first_items(count) }
    time = Fraction.of(total(sizes, group.jobs), total(speeds, group.machines))
    if is_before(longest, time) { (slowest, longest) = (group, time) }
  }

  (slowest, longest)
}

fn total(amounts: [Int], indexes: [Size]) -> Integer {
  var sum = Integer.from_int(0)
  for index in indexes { sum = sum.add_int(amounts[index]) }

  sum
}

pub fn expect_no_clashes(plan: Schedule) {
  for index, slice in plan.slices {
    expect not is_before(slice.start, Fraction(0)) and is_before(slice.start, slice.end)
    expect not is_before(plan.finish, slice.end)
    for earlier in plan.slices[..index] {
      if earlier.job == slice.job or earlier.machine == slice.machine {
        expect not overlap(earlier, slice)
      }

      expect is_before(earlier.start, slice.start)
        or (earlier.start == slice.start and earlier.machine < slice.machine)
    }
  }
}

pub fn expect_exact_sizes(plan: Schedule, sizes: [Int], speeds: [Int]) {
  var done = sizes.map(_ => Fraction(0))
  for slice in plan.slices {
    expect speeds[slice.machine] > 0
    done[slice.job] = done[slice.job].add(slice.end.sub(slice.start).mul_int(speeds[slice.machine]))
  }

  expect done == sizes.map(size => Fraction(size))
}

// The largest jobs have the fastest machines to themselves, from the start to the finish.
fn expect_busy_bottleneck(plan: Schedule, sizes: [Int], speeds: [Int]) {
  (jobs, machines) = (plan.bottleneck.jobs, plan.bottleneck.machines)
  expect jobs.is_empty() == plan.slices.is_empty()
  expect jobs.map(job => sizes[job]) == sizes.sorted().reversed()[..jobs.size]
  expect machines.map(machine => speeds[machine]) == speeds.sorted().reversed()[..machines.size]
  expect machines.size == min(jobs.size, speeds.count(speed => speed > 0))
  expect plan.slices.all(slice => jobs.has(slice.job) == machines.has(slice.machine))
  for machine in machines {
    var free_at = Fraction(0)
    for slice in plan.slices.filter(slice => slice.machine == machine) {
      expect slice.start == free_at
      free_at = slice.end
    }

    expect free_at == plan.finish
  }
}

fn expect_few_interruptions(plan: Schedule, speeds: [Int]) {
  var interruptions = 0
  for index, slice in plan.slices {
    later = plan.slices[index + 1..].filter(other => other.job == slice.job)
    expect later.all(other => other.machine != slice.machine)
    if not later.is_empty() { interruptions += 1 }
  }

  working = speeds.filter(speed => speed > 0)
  per_machine = if working.min() == working.max() { 1 } else { 2 }
  expect plan.interruptions == interruptions
  expect interruptions <= per_machine * max(working.size - 1, 0)
}

// Every list of up to `count` numbers from 1 to `most` that never rises, apart from the empty one.
fn descending_lists(count: Int, most: Int) -> List<List<Int>> {
  var lists = List.filled_by(most, i => List.filled(1, i + 1)), at = 0
  while at < lists.size and lists[at].size < count {
    for next in 1..=lists[at][lists[at].size - 1] { lists.push(lists[at] + [next]) }
    at += 1
  }

  lists
}

// Small numbers give the most ties and exact fits.
test "every small case keeps the rules" {
  set_time_limit(120s)
  for speeds in descending_lists(4, 4) {
    for sizes in descending_lists(5, 5) { expect_rules(sizes, speeds) }
  }
}

// Every list of `count` numbers from 0 to `most`.
pub fn all_lists(count: Int, most: Int) -> List<List<Int>> {
  base = most + 1
  List.filled_by(base.pow(count), code => List.filled_by(count, i => code / base.pow(i) % base))
}

// In a list that never rises, an index is also a rank, which would hide a mix-up of the two.
test "every small case keeps the rules, in any order and with zeros" {
  set_time_limit(120s)
  for speeds in all_lists(3, 2).filter(speeds => speeds.sum() > 0) {
    for sizes in all_lists(4, 3) { expect_rules(sizes, speeds) }
  }
}

// Each large job fills a machine exactly, so many groups tie. The small ones may tip the balance.
test "long lists of equal jobs and machines keep the rules" (seed: u64) {
  var rng = random.new(seed)
  speeds = List.filled_by(1 + rng.below(60), _ => 1 + rng.below(3))
  var sizes = speeds.filter(_ => rng.below(20) > 0).map(speed => 4 * speed)
  for _ in 0..rng.below(8) { sizes.push(rng.below(3)) }
  rng.shuffle(edit sizes)
  expect_rules(sizes, speeds)
}

type Amount = Int where it >= 0
type Speed = Int where it > 0

// The plain rules above compare every pair of slices.
type Amounts = List<Amount> where it.size <= 200
type SmallSizes = List<u8> where it.size <= 200

test "any sizes and speeds keep the rules" (sizes: Amounts, speeds: Amounts, last: Speed) {
  expect_rules(sizes.map(size => Int(size)), speeds.map(speed => Int(speed)) + [Int(last)])
}

test "equal machines keep the rules" (sizes: SmallSizes, speed: Speed, more: u8) {
  expect_rules(sizes.map(size => Int(size)), List.filled(1 + Int(more) % 8, Int(speed)))
}

// No job stands out here, so the timelines are combined many times over.
test "many similar jobs keep the rules" (seed: u64) {
  var rng = random.new(seed)
  machine_count = 1 + rng.below(16)
  spread = [3, 10, 1000, 1 << 61][rng.below(4)]
  least = spread * rng.below(3)
  speeds = List.filled_by(machine_count, _ => 1 + rng.below(spread))
  sizes = List.filled_by(machine_count + rng.below(8), _ => least + rng.below(spread))
  expect_rules(sizes, speeds)
}

test "the largest numbers keep the rules" {
  most = Int.max_value()
  expect_rules([most, most - 1, most, 1, most - 7], [most, 1, most - 2, most / 3])
  expect_rules([most, most, most], [1, 2])
  expect_rules([1, 1, 1], [most, most - 1])
}
