// Exact fractions of any size, for times and amounts of work.

part proofs/fraction, proofs/grid

import big { Integer }

// A fraction is always in its lowest terms, so `==` compares values.
pub type Fraction { pub readonly numerator: Integer, pub readonly denominator: Integer }
  claim @denominator.value() > 0

pub Fraction is Equal

// Prints as "7/3", or as "7" if it's a whole number.
pub Fraction is Shown {
  fn text(self) -> Text {
    if @denominator.to_int() == 1 { "{@numerator}" } else { "{@numerator}/{@denominator}" }
  }
}

pub spec fn Fraction.top(self) -> Int { @numerator.value() }
pub spec fn Fraction.bottom(self) -> Int { @denominator.value() }

// Whether this is the same number as top / bottom.
pub spec fn Fraction.is_ratio(self, top: Int, bottom: Int) -> Bool {
  @top() * bottom == top * @bottom()
}

pub spec fn Fraction.is_at_most(self, other: Fraction) -> Bool {
  @top() * other.bottom() <= other.top() * @bottom()
}

// The time on a clock that ticks `rate` times in each unit. It's exact if it's on a tick.
pub spec fn Fraction.ticks(self, rate: Int) -> Int { @top() * rate / @bottom() }
pub spec fn Fraction.is_on_tick(self, rate: Int) -> Bool { @is_ratio(@ticks(rate), rate) }

// The ticks of such a clock. Fractions that are on one add up and compare as whole numbers do,
// which is far easier to reason about.
internal spec data Grid { rate: Int } where rate > 0

internal spec fn Fraction.is_on(self, grid: Grid) -> Bool {
  opaque
  @is_on_tick(grid.rate)
}

internal spec fn Fraction.at(self, grid: Grid) -> Int {
  opaque
  @ticks(grid.rate)
}

internal spec fn Fraction.is_at(self, grid: Grid, ticks: Int) -> Bool {
  @is_on(grid) and @at(grid) == ticks
}

pub fn Fraction.new(numerator: Int, denominator: Int = 1) -> Fraction {
  require denominator > 0
  claim result.is_ratio(numerator, denominator)
  claim every grid: Grid {
    if denominator == 1 { result.is_at(grid, numerator * grid.rate) }
  } by {
    if denominator == 1 { whole_on_grid(result, numerator, grid) }
  }

  Fraction.of(Integer.from_int(numerator), Integer.from_int(denominator))
}

// For a total of sizes, which may be too large for an Int.
internal fn Fraction.from_integer(whole: Integer) -> Fraction {
  claim every grid: Grid { result.is_at(grid, whole.value() * grid.rate) }

  Fraction { numerator: whole, denominator: Integer.from_int(1) }
}

pub fn Fraction.of(take numerator: Integer, take denominator: Integer) -> Fraction {
  require denominator.compare(Integer.from_int(0)) > 0
  claim result.is_ratio((old numerator).value(), (old denominator).value())

  common = numerator.magnitude.gcd(denominator.magnitude).to_integer()
  if common.to_int() == 1 { return Fraction { numerator, denominator } }
  Fraction {
    numerator: exact_quotient(numerator, common),
    denominator: exact_quotient(denominator, common),
  }
}

// The library's gcd isn't proved, so this makes sure that nothing is left over.
fn exact_quotient(number: Integer, factor: Integer) -> Integer {
  claim result.value() * factor.value() == number.value() and factor.value() != 0

  division = number.div_rem_floor(factor) else panic("a common factor is never 0")
  if not division.remainder.is_zero() { panic("a common factor leaves no remainder") }
  division.quotient
}

pub fn Fraction.add(self, other: Fraction) -> Fraction {
  claim result.is_ratio(
    @top() * other.bottom() + other.top() * @bottom(),
    @bottom() * other.bottom(),
  )

  claim every grid: Grid {
    if @is_on(grid) and other.is_on(grid) { result.is_at(grid, @at(grid) + other.at(grid)) }
  } by {
    sum_on_grid(self, other, result, grid)
  }

  Fraction.of(
    @numerator.mul(other.denominator).add(other.numerator.mul(@denominator)),
    @denominator.mul(other.denominator),
  )
}

pub fn Fraction.sub(self, other: Fraction) -> Fraction {
  claim result.is_ratio(
    @top() * other.bottom() - other.top() * @bottom(),
    @bottom() * other.bottom(),
  )

  claim every grid: Grid {
    if @is_on(grid) and other.is_on(grid) { result.is_at(grid, @at(grid) - other.at(grid)) }
  } by {
    difference_on_grid(self, other, result, grid)
  }

  Fraction.of(
    @numerator.mul(other.denominator).sub(other.numerator.mul(@denominator)),
    @denominator.mul(other.denominator),
  )
}

pub fn Fraction.mul_int(self, factor: Int) -> Fraction {
  claim result.is_ratio(@top() * factor, @bottom())
  claim every grid: Grid {
    if @is_on(grid) { result.is_at(grid, factor * @at(grid)) }
  } by {
    product_on_grid(self, factor, result, grid)
  }

  Fraction.of(@numerator.mul_int(factor), @denominator)
}

pub fn Fraction.div_int(self, divisor: Int) -> Fraction {
  require divisor > 0
  claim result.is_ratio(@top(), @bottom() * divisor)
  claim every grid: Grid {
    if @is_on(grid) { result.is_on(grid.finer()) }
  } by {
    quotient_on_finer_grid(self, divisor, result, grid)
  }

  claim every grid: Grid {
    if result.is_on(grid) { @is_at(grid, divisor * result.at(grid)) }
  } by {
    product_on_grid(result, divisor, self, grid)
  }

  Fraction.of(@numerator, @denominator.mul_int(divisor))
}

// These two are for totals of speeds, which may be too large for an Int.
internal fn Fraction.mul_integer(self, factor: Integer) -> Fraction {
  claim every grid: Grid {
    if @is_on(grid) { result.is_at(grid, factor.value() * @at(grid)) }
  } by {
    product_on_grid(self, factor.value(), result, grid)
  }

  Fraction.of(@numerator.mul(factor), @denominator)
}

internal fn Fraction.div_integer(self, divisor: Integer) -> Fraction {
  Fraction.of(@numerator, @denominator.mul(divisor))
}

// Returns -1, 0 or 1, as this number is less than, equal to or greater than the other.
pub fn Fraction.compare(self, other: Fraction) -> Int {
  claim (result <= 0) == @is_at_most(other)
  claim (result >= 0) == other.is_at_most(self)
  claim -1 <= result <= 1
  claim every grid: Grid {
    if @is_on(grid) and other.is_on(grid) {
      (result <= 0) == (@at(grid) <= other.at(grid))
        and (result >= 0) == (@at(grid) >= other.at(grid))
    }
  } by {
    order_on_grid(self, other, grid)
  }

  // Most times are short, and then nothing has to be allocated.
  if @numerator.to_int() is some(top)
      and @denominator.to_int() is some(bottom)
      and other.numerator.to_int() is some(other_top)
      and other.denominator.to_int() is some(other_bottom) {
    (own, others) = (i128(top) * other_bottom, i128(other_top) * bottom)
    return if own < others { -1 } else if own > others { 1 } else { 0 }
  }

  @numerator.mul(other.denominator).compare(other.numerator.mul(@denominator))
}

internal fn Fraction.min(self, other: Fraction) -> Fraction {
  if @compare(other) <= 0 { self } else { other }
}

internal fn Fraction.max(self, other: Fraction) -> Fraction {
  if @compare(other) >= 0 { self } else { other }
}

// Returns -1, 0 or 1, as this number is negative, 0 or positive.
pub fn Fraction.sign(self) -> Int {
  claim (result < 0) == (@top() < 0) and (result > 0) == (@top() > 0)
  claim -1 <= result <= 1

  @numerator.compare(Integer.from_int(0))
}

// Returns the nearest F64, or none if that would be infinite, which a timetable's times never are.
pub fn Fraction.to_float(self) -> F64? { @numerator.divide_to_float(@denominator) }
