import /tests/support/shorthand { period, times }

// Writes each span as start..end arrived machines. Machine 1 is the fastest, then 0, and machine 2
// doesn't work.
fn spans_of(arrivals: [Int], busy: [BusyPeriod], until: Int) -> List<Text> {
  jobs = List.filled_by(arrivals.size, job => Size(job))
  found = spans(jobs, [1, 0], 3, times(arrivals), busy, Fraction(until))
  found.map(span => "{span.start}..{span.end} {span.arrived} {span.machines}")
}

test "each job that has arrived gets a machine, while there are any" {
  expect spans_of([4, 1, 4], [], 9) == ["0..1 0 []", "1..4 1 [1]", "4..9 3 [1, 0]"]
}

test "a machine is busy until the last of the periods that overlap or touch has ended" {
  busy = [period(1, 4, 5), period(1, 2, 4), period(1, 1, 3)]
  expect spans_of([0], busy, 6)
    == ["0..1 1 [1]", "1..2 1 [0]", "2..3 1 [0]", "3..4 1 [0]", "4..5 1 [0]", "5..6 1 [1]"]
}

test "an empty period, or one of a machine that doesn't work, takes no machine away" {
  expect spans_of([0], [period(1, 1, 1), period(2, 0, 9)], 2) == ["0..1 1 [1]", "1..2 1 [1]"]
}

test "the spans stop where they're asked to" {
  expect spans_of([0, 7], [period(0, 0, 3), period(1, 0, 5)], 4) == ["0..3 1 []", "3..4 1 [0]"]
  expect spans_of([0], [], 0).is_empty()
}

test "jobs that arrive together queue largest first, and equal ones by index" {
  sizes = [1, 5, 0, 5, 9, 2]
  expect by_arrival(bottleneck.ranked(sizes), sizes, times([3, 3, 0, 3, 4, 1])) == [5, 1, 3, 0, 4]
}
