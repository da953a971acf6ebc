// Timed arrangements of any events, with entry and exit marks that are separate from their
// contents.

pub module

import ./fraction

pub type Fraction = fraction.Fraction
