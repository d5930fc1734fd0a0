// What a timetable is made of.

import ./fraction { Fraction }

// One job runs on one machine from `start` up to `end`.
pub data Slice { job: Size, machine: Size, start: Fraction, end: Fraction }
