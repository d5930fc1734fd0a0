// Short ways to write times, periods and timetables in a test.

import jobslice { BusyPeriod, Fraction, Slice }

pub fn times(wholes: [Int]) -> List<Fraction> { wholes.map(whole => Fraction(whole)) }

pub fn period(machine: Size, start: Int, end: Int, parts: Int = 1) -> BusyPeriod {
  BusyPeriod { machine, start: Fraction(start, parts), end: Fraction(end, parts) }
}

pub fn is_before(a: Fraction, b: Fraction) -> Bool { a.compare(b) < 0 }

// Writes each slice as job@machine start..end.
pub fn listing(slices: [Slice]) -> List<Text> {
  slices.map(slice => "{slice.job}@{slice.machine} {slice.start}..{slice.end}")
}
