// Exact fractions of any size, which serve as times, lengths and stretch factors.

import big { Integer, Nat }

// A fraction is always in lowest terms, and is `small` whenever it can be. So each number has one
// form, and `==` compares values. It isn't Ordered, since `<` would compare the fields.
pub type Fraction { form: Form }

Fraction is Equal

// Nearly all times are small, and arithmetic on those allocates nothing.
type Form = small(Word, PositiveWord) | large(Frozen<Terms>)
data Terms { numerator: Integer, denominator: Integer }

// The lowest Int is left out, so that a Word can be negated.
type Word = Int where it > Int.min_value()
type PositiveWord = Int where it > 0

// Returns numerator / denominator, as in Fraction(3, 4) or Fraction(2).
pub fn Fraction.new(numerator: Int, denominator: Int = 1) -> Fraction {
  require denominator != 0

  if denominator > 0 {
    reduce_wide(numerator, denominator)
  } else {
    reduce_wide(-i128(numerator), -i128(denominator))
  }
}

// The numerator in lowest terms, which carries the sign.
pub fn Fraction.numerator(self) -> Integer {
  match @form {
    :small(numerator, _) => Integer.from_int(numerator)
    :large(terms) => terms.numerator
  }
}

// The denominator in lowest terms, which is positive.
pub fn Fraction.denominator(self) -> Integer {
  match @form {
    :small(_, denominator) => Integer.from_int(denominator)
    :large(terms) => terms.denominator
  }
}

pub fn Fraction.add(self, other: Fraction) -> Fraction {
  if @form is :small(a, b) and other.form is :small(c, d) {
    return reduce_wide(i128(a) * d + i128(c) * b, i128(b) * d)
  }

  left = @numerator().mul(other.denominator())
  right = other.numerator().mul(@denominator())
  reduce(left.add(right), @denominator().mul(other.denominator()))
}

pub fn Fraction.neg(self) -> Fraction {
  match @form {
    :small(numerator, denominator) => Fraction { form: :small(-numerator, denominator) }
    :large(terms) => from_lowest_terms(terms.numerator.neg(), terms.denominator)
  }
}

pub fn Fraction.sub(self, other: Fraction) -> Fraction { @add(other.neg()) }

pub fn Fraction.mul(self, other: Fraction) -> Fraction {
  if @form is :small(a, b) and other.form is :small(c, d) {
    return reduce_wide(i128(a) * c, i128(b) * d)
  }

  reduce(@numerator().mul(other.numerator()), @denominator().mul(other.denominator()))
}

// Returns none if the divisor is zero.
pub fn Fraction.div(self, divisor: Fraction) -> Fraction? {
  (numerator, denominator) = (divisor.numerator(), divisor.denominator())
  if numerator.is_zero() { return none }

  signed = if numerator.negative { denominator.neg() } else { denominator }
  @mul(from_lowest_terms(signed, numerator.abs()))
}

pub fn Fraction.is_less_than(self, other: Fraction) -> Bool {
  if @form is :small(a, b) and other.form is :small(c, d) { return i128(a) * d < i128(c) * b }

  @numerator().mul(other.denominator()).compare(other.numerator().mul(@denominator())) < 0
}

pub fn Fraction.min(self, other: Fraction) -> Fraction {
  if other.is_less_than(self) { other } else { self }
}

pub fn Fraction.max(self, other: Fraction) -> Fraction {
  if @is_less_than(other) { other } else { self }
}

// Returns the nearest float, or none if the number is too large for one.
pub fn Fraction.to_float(self) -> F64? { @numerator().divide_to_float(@denominator()) }

// A fraction prints as "-3/4", or as "2" if it's whole.
Fraction is Shown {
  fn text(self) -> Text {
    if @denominator().to_int() == 1 { "{@numerator()}" } else { "{@numerator()}/{@denominator()}" }
  }
}

fn reduce_wide(numerator: i128, denominator: i128) -> Fraction {
  require denominator > 0

  if Word.of(numerator) is some(top) and PositiveWord.of(denominator) is some(bottom) {
    common = top.gcd(bottom)
    return Fraction { form: :small(top / common, bottom / common) }
  }

  reduce(Integer.from_i128(numerator), Integer.from_i128(denominator))
}

// The denominator has to be positive.
fn reduce(numerator: Integer, denominator: Integer) -> Fraction {
  common = greatest_common_divisor(numerator.magnitude, denominator.magnitude).to_integer()
  from_lowest_terms(quotient(numerator, common), quotient(denominator, common))
}

fn from_lowest_terms(take numerator: Integer, take denominator: Integer) -> Fraction {
  if to_word(numerator) is some(top) and to_word(denominator) is some(bottom) {
    return Fraction { form: :small(top, bottom) }
  }

  Fraction { form: :large(Frozen.of(Terms { numerator, denominator })) }
}

fn to_word(number: Integer) -> Word? { Word.of(try number.to_int()) }

fn quotient(number: Integer, divisor: Integer) -> Integer {
  number.div_rem_floor(divisor)?.quotient else panic("a common divisor is never zero")
}

// This is Euclid's algorithm. Nat.gcd does the same job, but claims nothing that a proof could use.
fn greatest_common_divisor(first: Nat, second: Nat) -> Nat {
  var a = first, b = second
  loop {
    division = a.div_rem(b) else return a
    a = b
    b = division.remainder
  }
}
