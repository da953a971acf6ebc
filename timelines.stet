// Timed arrangements of any events, with entry and exit marks that are separate from their
// contents.

pub module

import ./fraction
import ./rational

// Only claims use this.
pub type Rational = rational.Rational

pub type Fraction = fraction.Fraction
