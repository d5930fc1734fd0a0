test "a fraction prints in its lowest terms" {
  expect "{Fraction(14, 6)} {Fraction(-14, 6)} {Fraction(12, 4)} {Fraction(0, 9)}" == "7/3 -7/3 3 0"
}

expect Fraction(1, 6).add(Fraction(1, 3)) == Fraction(1, 2)
expect Fraction(1, 6).sub(Fraction(1, 2)) == Fraction(-1, 3)
expect Fraction(5, 6).mul_int(4) == Fraction(10, 3)
expect Fraction(4, 5).div_int(6) == Fraction(2, 15)
expect Fraction(3, 8).to_float() == 0.375
expect [-1, 0, 1] == [Fraction(-1, 9).sign(), Fraction(0).sign(), Fraction(1, 9).sign()]

test "fractions that no float can tell apart are in the right order" {
  most = Int.max_value()
  (smaller, larger) = (Fraction(most - 2, most - 1), Fraction(most - 1, most))
  expect smaller.compare(larger) == -1 and larger.compare(smaller) == 1
  expect larger.compare(larger) == 0
  expect "{larger.sub(smaller)}" == "1/85070591730234615838173535747377725442"
}

test "fractions are in the right order on both sides of an Int's limits" {
  (most, least) = (Fraction(Int.max_value()), Fraction(Int.min_value()))
  (above, below) = (most.add(Fraction(1)), least.sub(Fraction(1)))
  expect above.compare(most) == 1 and most.compare(above) == -1
  expect below.compare(least) == -1 and least.compare(most) == -1

  tiny = Fraction(1, Int.max_value())
  expect tiny.div_int(2).compare(tiny) == -1
}

type Positive = Int where it > 0

test "equal numbers are ==, however they were reached" (a: Int, b: Positive, c: Int, d: Positive) {
  (x, y) = (Fraction(a, b), Fraction(c, d))
  expect x.add(y).sub(y) == x
  expect x.mul_int(d).div_int(d) == x
  expect (x.compare(y) == 0) == (x == y)
}

// Euclid's method, which doesn't use the library's gcd as the code does.
fn is_in_lowest_terms(number: Fraction) -> Bool {
  var a = number.numerator.abs(), b = number.denominator
  while a.div_rem_floor(b) is some(division) { (a, b) = (b, division.remainder) }
  a.to_int() == 1
}

type Terms = List<(Int, Positive)> where it.size <= 12

// No proof covers the gcd, and a sum of many terms gives it numbers of many words.
test "long sums stay in their lowest terms" (terms: Terms, factor: Positive) {
  var sum = Fraction(0)
  for term in terms {
    sum = sum.add(Fraction(term.0, term.1))
    expect is_in_lowest_terms(sum) and is_in_lowest_terms(sum.mul_int(factor))
    large = sum.denominator.mul_int(factor)
    expect Fraction.of(sum.numerator.mul(large), sum.denominator.mul(large)) == sum
  }
}

test "a float is the nearest one, even if both parts are too large for floats" {
  huge = Integer.from_int(10).pow(400)
  expect Fraction.of(huge.add_int(1), huge.mul_int(3)).to_float() == 1.0 / 3.0
  expect Fraction(-2, 3).to_float() == -2.0 / 3.0
  expect Fraction.of(huge, Integer.from_int(3)).to_float() is none
}
