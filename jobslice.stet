// Shares interruptible jobs among machines of different speeds, so that they all finish as early as
// they can.

pub module

import ./src/fraction

pub type Fraction = fraction.Fraction
