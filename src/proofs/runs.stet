// Lemmas about when a run ends.

part of runs

proof fn end_is_exact(run: Run, length: Fraction, end: Fraction) {
  (start, size, speed) = (run.start, run.size, run.speed)
  top = start.top() * length.bottom() + length.top() * start.bottom()
  bottom = start.bottom() * length.bottom()

  require speed > 0, length.is_ratio(size, speed), end.is_ratio(top, bottom)

  claim run.ends_at(end)

  (exact_top, exact_bottom) = (start.top() * speed + size * start.bottom(), start.bottom() * speed)
  prove every time: Fraction { end.is_at_most(time) == run.ends_by(time) } by {
    fraction.compares_as_its_ratio(end, exact_top, exact_bottom, time.top(), time.bottom())
  }
}

pub proof fn a_run_takes_time(run: Run, time: Fraction) {
  about run.ends_by(time)

  require run.size > 0, run.speed > 0, run.ends_by(time)

  claim not time.is_at_most(run.start)
}

pub proof fn later_will_do(run: Run, time: Fraction, later: Fraction) {
  about run.ends_by(time), time.is_at_most(later)

  require run.speed > 0, run.ends_by(time), time.is_at_most(later)

  claim run.ends_by(later)
}

// Whether it can't end before this time.
pub spec fn Run.lasts_until(self, end: Fraction) -> Bool {
  every time: Fraction {
    if @ends_by(time) { end.is_at_most(time) }
  }
}

pub proof fn slower_lasts_as_long(run: Run, speed: Int, end: Fraction) {
  require run.size > 0, 0 < speed <= run.speed, run.lasts_until(end)
  claim (Run { ..run, speed }).lasts_until(end)
}
