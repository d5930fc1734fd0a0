import /tests/support/shorthand { listing }

expect earliest_finish([5, 4, 3], [1, 1]) == Fraction(6)
expect earliest_finish([1, 10, 1, 11], [1, 3, 2]) == Fraction(21, 5)
expect earliest_finish([7], [2, 3, 1]) == Fraction(7, 3)
expect earliest_finish([], []) == Fraction(0)
expect earliest_finish([0, 0], [0]) == Fraction(0)

expect earliest_finish([1, -1, -2], [-1]) fails :negative_size(1)
expect earliest_finish([], [1, 2, Int.min_value()]) fails :negative_speed(2)
expect earliest_finish([1], []) fails :no_working_machine
expect earliest_finish([0, 1], [0, 0]) fails :no_working_machine

test "a problem says what to mend" {
  expect "{Problem.negative_size(3)}" == "job 3 has a negative size"
  expect "{Problem.negative_speed(0)}" == "machine 0 has a negative speed"
  expect "{Problem.no_working_machine}" == "there's work to do, and no machine has a speed above 0"
}

test "totals may be larger than an Int" {
  most = Int.max_value()
  expect "{earliest_finish([most, most, most], [1])}" == "27670116110564327421"
  expect earliest_finish([most, most, most], [most, most]) == Fraction(3, 2)
}

// Tries every set of jobs on as many of the fastest machines, and not only the largest jobs.
fn slowest_set(sizes: [Int], speeds: [Int]) -> Fraction {
  fastest_first = speeds.sorted().reversed()
  var size = 0, speed = 1
  for set in 1..(1 << sizes.size) {
    var members = List<Int>()
    for job in 0..sizes.size {
      if (set >> job) & 1 == 1 { members.push(sizes[job]) }
    }

    set_speed = fastest_first.first_items(members.size).sum()
    if members.sum() * speed > size * set_speed { (size, speed) = (members.sum(), set_speed) }
  }

  Fraction(size, speed)
}

type FewSizes = List<u8> where it.size <= 8
type Speed = Int where 1 <= it <= 255

test "the finish is the time of the slowest set of jobs" (few: FewSizes, a: Speed, rest: List<u8>) {
  sizes = few.map(size => Int(size))
  speeds = rest.map(speed => Int(speed)) + [Int(a)]
  expect earliest_finish(sizes, speeds) == slowest_set(sizes, speeds)
}

test "on equal machines, the job that doesn't fit wraps around" {
  plan = schedule([5, 4, 3], [1, 1])
  expect listing(plan.slices) == ["1@0 0..3", "0@1 0..5", "2@0 3..6", "1@1 5..6"]
  expect plan.finish == Fraction(6) and plan.interruptions == 1
  expect plan.bottleneck == Bottleneck { jobs: [0, 1, 2], machines: [0, 1] }
}

test "equal jobs on unequal machines swap halfway" {
  plan = schedule([5, 5], [2, 1])
  expect listing(plan.slices) == ["0@0 0..5/3", "1@1 0..5/3", "1@0 5/3..10/3", "0@1 5/3..10/3"]
  expect plan.finish == Fraction(10, 3) and plan.interruptions == 2
}

test "one large job keeps the fastest machine to itself" {
  plan = schedule([1, 30, 2], [1, 3])
  expect listing(plan.slices) == ["2@0 0..2", "1@1 0..10", "0@0 2..3"]
  expect plan.interruptions == 0 and plan.bottleneck == Bottleneck { jobs: [1], machines: [1] }
}

test "a bottleneck's job runs on the machine that it names, and not on an equal one" {
  plan = schedule([2, 1], [1, 1])
  expect listing(plan.slices) == ["0@0 0..2", "1@1 0..1"] and plan.bottleneck.machines == [0]
}

test "empty jobs and stopped machines get no slices, and the rest keep their indexes" {
  plan = schedule([0, 7, 0], [0, 0, 2])
  expect listing(plan.slices) == ["1@2 0..7/2"] and plan.interruptions == 0
}

test "with no work, the timetable is empty" {
  plan = schedule(each([], [0, 0]), each([], [0], [4]))
  expect plan.finish == Fraction(0) and plan.slices.is_empty() and plan.interruptions == 0
  expect plan.bottleneck == Bottleneck { jobs: [], machines: [] }
}

expect schedule([1, -1], [1]) fails :negative_size(1)
expect schedule([1], [-1, 1]) fails :negative_speed(0)
expect schedule([1], [0]) fails :no_working_machine
