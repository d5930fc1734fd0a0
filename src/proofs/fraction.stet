// Lemmas about the order of fractions, and ones that turn facts about fractions into facts about
// whole numbers of ticks.

part of fraction

pub proof fn order_is_transitive(a: Fraction, b: Fraction, c: Fraction) {
  about a.is_at_most(b), b.is_at_most(c)

  require a.is_at_most(b), b.is_at_most(c)

  claim a.is_at_most(c)
}

// If `a` is top / bottom, any other ratio compares with both in the same way.
pub proof fn compares_as_its_ratio(
  a: Fraction,
  top: Int,
  bottom: Int,
  other_top: Int,
  other_bottom: Int,
) {
  require bottom > 0, a.is_ratio(top, bottom)
  claim (other_top * bottom <= top * other_bottom)
    == (other_top * a.bottom() <= other_bottom * a.top())
  claim (other_top * bottom < top * other_bottom)
    == (other_top * a.bottom() < other_bottom * a.top())
}

pub proof fn ticks_are_unique(time: Fraction, count: Int, rate: Int) {
  require time.is_ratio(count, rate)
  claim time.ticks(rate) == count and time.is_on_tick(rate)
}

pub proof fn shorter_ticks(time: Fraction, rate: Int, factor: Int) {
  require time.is_on_tick(rate)
  claim time.is_on_tick(rate * factor) and time.ticks(rate * factor) == time.ticks(rate) * factor

  ticks_are_unique(time, time.ticks(rate) * factor, rate * factor)
}

pub proof fn whole_ticks(a: Fraction, number: Int, count: Int, rate: Int) {
  require a.is_ratio(number, 1), a.is_ratio(count, rate)
  claim count == number * rate
}

pub proof fn ticks_add(a: Fraction, b: Fraction, sum: Fraction, x: Int, y: Int, rate: Int) {
  require a.is_ratio(x, rate), b.is_ratio(y, rate)
  require sum.is_ratio(a.top() * b.bottom() + b.top() * a.bottom(), a.bottom() * b.bottom())
  claim sum.is_ratio(x + y, rate)

  top = a.top() * b.bottom() + b.top() * a.bottom()
  bottom = a.bottom() * b.bottom()
  same_ratio(sum, top, bottom, x + y, rate)
}

pub proof fn ticks_subtract(
  a: Fraction,
  b: Fraction,
  difference: Fraction,
  x: Int,
  y: Int,
  rate: Int,
) {
  require a.is_ratio(x, rate), b.is_ratio(y, rate)
  require difference.is_ratio(a.top() * b.bottom() - b.top() * a.bottom(), a.bottom() * b.bottom())
  claim difference.is_ratio(x - y, rate)

  top = a.top() * b.bottom() - b.top() * a.bottom()
  bottom = a.bottom() * b.bottom()
  same_ratio(difference, top, bottom, x - y, rate)
}

pub proof fn ticks_multiply(a: Fraction, factor: Int, product: Fraction, x: Int, rate: Int) {
  require a.is_ratio(x, rate), product.is_ratio(a.top() * factor, a.bottom())
  claim product.is_ratio(factor * x, rate)
}

proof fn same_ratio(a: Fraction, top: Int, bottom: Int, new_top: Int, new_bottom: Int) {
  require a.is_ratio(top, bottom), bottom > 0, top * new_bottom == new_top * bottom
  claim a.is_ratio(new_top, new_bottom)
}

pub proof fn ticks_round_down(time: Fraction, rate: Int) {
  require time.top() >= 0, rate > 0
  claim time.ticks(rate) >= 0 and time.ticks(rate) * time.bottom() <= time.top() * rate
  claim time.top() * rate < (time.ticks(rate) + 1) * time.bottom()
}

pub proof fn ticks_keep_order(a: Fraction, b: Fraction, rate: Int) {
  require a.is_on_tick(rate), b.top() >= 0, rate > 0
  claim a.is_at_most(b) == (a.ticks(rate) <= b.ticks(rate))
}
