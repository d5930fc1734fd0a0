test "a fraction prints in its lowest terms" {
  expect "{Fraction(14, 6)} {Fraction(-14, 6)} {Fraction(12, 4)} {Fraction(0, 9)}" == "7/3 -7/3 3 0"
}

expect Fraction(1, 6).add(Fraction(1, 3)) == Fraction(1, 2)
expect Fraction(1, 6).sub(Fraction(1, 2)) == Fraction(-1, 3)
expect Fraction(5, 6).mul_int(4) == Fraction(10, 3)
expect Fraction(4, 5).div_int(6) == Fraction(2, 15)
expect Fraction(3, 8).to_float() == 0.375
expect [-1, 0, 1] == [Fraction(-1, 9).sign(), Fraction(0).sign(), Fraction(1, 9).sign()]

test "fractions that no float can tell apart are in the right order" {
  most = Int.max_value()
  (smaller, larger) = (Fraction(most - 2, most - 1), Fraction(most - 1, most))
  expect smaller.compare(larger) == -1 and larger.compare(smaller) == 1
  expect larger.compare(larger) == 0
  expect "{larger.sub(smaller)}" == "1/85070591730234615838173535747377725442"
}

type Positive = Int where it > 0

test "equal numbers are ==, however they were reached" (a: Int, b: Positive, c: Int, d: Positive) {
  (x, y) = (Fraction(a, b), Fraction(c, d))
  expect x.add(y).sub(y) == x
  expect x.mul_int(d).div_int(d) == x
  expect (x.compare(y) == 0) == (x == y)
}
