// Lemmas about grids, and a way to choose one that every time in a timetable will be on.
//
// Only a division can take a time off its grid. But the divisor is an Int, so the quotient is on a
// grid that's finer by a multiple of every Int. That number is vast, but it's never worked out.

part of fraction

spec fn factorial(n: Int) -> Int {
  opaque

  claim result > 0

  if n <= 1 { 1 } else { n * factorial(n - 1) }
}

// The factorial of n without one of its factors.
spec fn cofactor(n: Int, factor: Int) -> Int {
  require 1 <= factor <= n
  claim factor * result == factorial(n)

  if n == factor { factorial(n - 1) } else { n * cofactor(n - 1, factor) }
}

internal spec fn Grid.finer(self) -> Grid {
  opaque
  Grid { rate: @rate * factorial(Int.max_value()) }
}

// The grid that has room for this many divisions.
internal spec fn Grid.refined(self, divisions: Int) -> Grid {
  if divisions <= 0 { self } else { @finer().refined(divisions - 1) }
}

// Whether each of this grid's ticks is one of the other's too.
internal spec fn Grid.is_part_of(self, other: Grid) -> Bool {
  every time: Fraction {
    if time.is_on(self) { time.is_on(other) }
  }
}

internal proof fn finer_keeps_ticks(grid: Grid) {
  claim grid.is_part_of(grid.finer())

  prove every time: Fraction {
    if time.is_on(grid) { time.is_on(grid.finer()) }
  } by {
    shorter_ticks(time, grid.rate, factorial(Int.max_value()))
  }
}

internal proof fn refining_keeps_ticks(grid: Grid, divisions: Int) {
  claim grid.is_part_of(grid.refined(divisions))
  decreases max(divisions, 0)

  if divisions > 0 {
    finer_keeps_ticks(grid)
    refining_keeps_ticks(grid.finer(), divisions - 1)
  }
}

// The coarsest grid that this is on.
internal spec fn Fraction.grid(self) -> Grid {
  claim @is_on(result) by { ticks_are_unique(self, @top(), @bottom()) }

  Grid { rate: @bottom() }
}

// A grid that has all of this one's ticks, and one at this time too.
internal spec fn Grid.including(self, time: Fraction) -> Grid {
  opaque

  claim time.is_on(result) by { ticks_are_unique(time, time.top() * @rate, result.rate) }
  claim @is_part_of(result) by { multiple_keeps_ticks(self, time.bottom(), result) }

  Grid { rate: @rate * time.bottom() }
}

proof fn multiple_keeps_ticks(grid: Grid, factor: Int, finer: Grid) {
  require finer.rate == grid.rate * factor
  claim grid.is_part_of(finer)

  prove every time: Fraction {
    if time.is_on(grid) { time.is_on(finer) }
  } by {
    shorter_ticks(time, grid.rate, factor)
  }
}

internal proof fn ratio_on_grid(time: Fraction, ticks: Int, grid: Grid) {
  claim time.is_at(grid, ticks) == time.is_ratio(ticks, grid.rate)
}

proof fn whole_on_grid(a: Fraction, number: Int, grid: Grid) {
  require a.is_ratio(number, 1)
  claim a.is_at(grid, number * grid.rate)
}

proof fn sum_on_grid(a: Fraction, b: Fraction, sum: Fraction, grid: Grid) {
  require a.is_on(grid), b.is_on(grid)
  require sum.is_ratio(a.top() * b.bottom() + b.top() * a.bottom(), a.bottom() * b.bottom())
  claim sum.is_at(grid, a.at(grid) + b.at(grid))

  ticks_add(a, b, sum, a.at(grid), b.at(grid), grid.rate)
}

proof fn difference_on_grid(a: Fraction, b: Fraction, difference: Fraction, grid: Grid) {
  require a.is_on(grid), b.is_on(grid)
  require difference.is_ratio(a.top() * b.bottom() - b.top() * a.bottom(), a.bottom() * b.bottom())
  claim difference.is_at(grid, a.at(grid) - b.at(grid))

  ticks_subtract(a, b, difference, a.at(grid), b.at(grid), grid.rate)
}

proof fn product_on_grid(a: Fraction, factor: Int, product: Fraction, grid: Grid) {
  require a.is_on(grid), product.is_ratio(a.top() * factor, a.bottom())
  claim product.is_at(grid, factor * a.at(grid))

  ratio_on_grid(product, factor * a.at(grid), grid)
}

proof fn quotient_on_finer_grid(a: Fraction, divisor: Int, quotient: Fraction, grid: Grid) {
  require a.is_on(grid), 1 <= divisor <= Int.max_value()
  require quotient.is_ratio(a.top(), a.bottom() * divisor)
  claim quotient.is_on(grid.finer())

  rest = cofactor(Int.max_value(), divisor)
  same_ratio(quotient, a.top(), a.bottom() * divisor, a.at(grid), grid.rate * divisor)
  shorter_ticks(quotient, grid.rate * divisor, rest)
}

internal proof fn order_on_grid(a: Fraction, b: Fraction, grid: Grid) {
  require a.is_on(grid), b.is_on(grid)
  claim a.is_at_most(b) == (a.at(grid) <= b.at(grid))
  claim (a.top() >= 0) == (a.at(grid) >= 0) and (a.top() > 0) == (a.at(grid) > 0)

  ratio_on_grid(a, a.at(grid), grid)
  ratio_on_grid(b, b.at(grid), grid)
}
