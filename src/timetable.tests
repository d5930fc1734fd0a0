// Times are in halves.
fn slice(job: Size, machine: Size, start: Int, end: Int) -> Slice {
  Slice { job, machine, start: Fraction(start, 2), end: Fraction(end, 2) }
}

// Two jobs of size 3, on machines of speeds 2 and 1. Each timetable that's refused has one fault.
fn passes(slices: [Slice], finish: Int) -> Bool {
  check([3, 3], [2, 1], slices, Fraction(finish, 2))
}

test "a timetable passes, whether or not it's the shortest" {
  expect passes([slice(0, 0, 0, 2), slice(1, 1, 0, 2), slice(1, 0, 2, 4), slice(0, 1, 2, 4)], 4)
  expect passes([slice(0, 0, 0, 3), slice(1, 0, 4, 7)], 7)
  expect check([0], [], [], Fraction(0))
}

test "a job on two machines at once is refused" {
  expect not passes([slice(0, 0, 0, 2), slice(0, 1, 1, 3), slice(1, 0, 2, 5)], 5)
}

test "two jobs on one machine at once are refused" {
  expect not passes([slice(0, 0, 0, 3), slice(1, 0, 2, 5)], 5)
}

test "too little or too much work is refused" {
  end = each(5, 7)
  expect not passes([slice(0, 0, 0, 3), slice(1, 0, 3, end)], end)
  expect not passes([slice(0, 0, 0, 3)], 3)
}

test "a finish that isn't the last end is refused" {
  expect not passes([slice(0, 0, 0, 3), slice(1, 0, 3, 6)], each(3, 7))
  expect not check([0], [], [], Fraction(1))
}

test "a slice that's early, empty, backward or of an unknown job or machine is refused" {
  expect not passes([slice(0, 0, -1, 2), slice(1, 0, 3, 6)], 6)
  expect not passes([slice(0, 0, 0, 3), slice(1, 1, 3, 3), slice(1, 0, 3, 6)], 6)
  expect not passes([slice(0, 0, 0, 4), slice(0, 0, 4, 3), slice(1, 0, 3, 6)], 6)
  expect not passes([slice(0, 0, 0, 3), slice(1, 0, 3, 6), slice(2, 1, 0, 1)], 6)
  expect not passes([slice(0, 0, 0, 3), slice(1, 2, 3, 6)], 6)
}
