fn group_of(sizes: [Int], speeds: [Int]) -> Bottleneck {
  find(sizes, speeds, ranked(sizes), ranked(speeds))
}

expect ranked([3, 0, 9, 3, 5]) == [2, 4, 0, 3]

test "two large jobs hold up the finish, while the slowest machine has time to spare" {
  expect group_of([1, 10, 1, 11], [1, 3, 2]) == Bottleneck { jobs: [3, 1], machines: [1, 2] }
}

test "many small jobs are all in the group, with every machine that works" {
  expect group_of([2, 0, 2, 2], [1, 0, 2]) == Bottleneck { jobs: [0, 2, 3], machines: [2, 0] }
}

test "a group can't use more machines than it has jobs" {
  expect group_of([6, 6], [1, 3, 2, 1]) == Bottleneck { jobs: [0, 1], machines: [1, 2] }
}

test "of groups that tie, the smallest is chosen" {
  expect group_of([2, 4, 2], [1, 1]) == Bottleneck { jobs: [1], machines: [0] }
}

expect group_of([0], []) == Bottleneck { jobs: [], machines: [] }
