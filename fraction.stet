// Exact fractions of any size, which serve as times, lengths and stretch factors.

import big { Integer, Nat }
import ./rational { Rational, gcd, ratio }

// A fraction is always in lowest terms, and is `small` whenever it can be. So each number has one
// form, and `==` compares values. It isn't Ordered, since `<` would compare the fields.
pub type Fraction { form: Form }
  claim rational.is_in_lowest_terms(@form.top(), @form.bottom())
  claim (@form is :small(_, _)) == (is_word(@form.top()) and is_word(@form.bottom()))

Fraction is Equal

// Nearly all times are small. Arithmetic on those only allocates if a product outgrows a Word.
//
// A user's constant can't hold a Frozen, and so can't hold a large time. A Box would allow that,
// but each copy of a time would then copy its digits.
type Form = small(Word, PositiveWord) | large(Frozen<Terms>)
data Terms { numerator: Integer, denominator: Integer }

// The lowest Int is left out, so that a Word can be negated.
type Word = Int where it > Int.min_value()
type PositiveWord = Int where it > 0

// Returns numerator / denominator, as in Fraction(3, 4) or Fraction(2).
pub fn Fraction.new(numerator: Int, denominator: Int = 1) -> Fraction {
  require denominator != 0
  claim result.value().top * denominator == numerator * result.value().bottom
  claim if denominator == 1 { result.value() == rational.whole(numerator) }

  if denominator > 0 {
    reduce_wide(numerator, denominator)
  } else {
    reduce_wide(-i128(numerator), -i128(denominator))
  }
}

// The numerator in lowest terms, which carries the sign.
pub fn Fraction.numerator(self) -> Integer {
  claim result.value() == @value().top

  match @form {
    :small(numerator, _) => Integer.from_int(numerator)
    :large(terms) => terms.numerator
  }
}

// The denominator in lowest terms, which is positive.
pub fn Fraction.denominator(self) -> Integer {
  claim result.value() == @value().bottom

  match @form {
    :small(_, denominator) => Integer.from_int(denominator)
    :large(terms) => terms.denominator
  }
}

pub fn Fraction.add(self, other: Fraction) -> Fraction {
  claim result.value() == @value().plus(other.value())
  claim terminates
  claim never panics except ["deep recursion"]

  if @form is :small(a, b) and other.form is :small(c, d) {
    return reduce_wide(i128(a) * d + i128(c) * b, i128(b) * d)
  }

  // Only what the denominators share can cancel. Reducing the whole sum instead would take time in
  // proportion to the square of its digits, even if one of the two fractions is short.
  (first, second) = (@denominator(), other.denominator())
  shared = greatest_common_divisor(first.magnitude, second.magnitude).to_integer()
  proof rational.dividing_by_gcd_reduces(first.value(), second.value())
  (own, others) = (exact_quotient(first, shared), exact_quotient(second, shared))
  part = reduce(@numerator().mul(others).add(other.numerator().mul(own)), shared)
  proof rational.sum_is_reduced(
    @value(),
    other.value(),
    shared.value(),
    own.value(),
    others.value(),
    part.value(),
  )

  from_lowest_terms(part.numerator(), part.denominator().mul(own).mul(others))
}

pub fn Fraction.neg(self) -> Fraction {
  claim result.value() == @value().negated()

  match @form {
    :small(numerator, denominator) => Fraction { form: :small(-numerator, denominator) }
    :large(terms) => from_lowest_terms(terms.numerator.neg(), copy terms.denominator)
  }
}

pub fn Fraction.sub(self, other: Fraction) -> Fraction {
  claim result.value() == @value().minus(other.value())

  @add(other.neg())
}

pub fn Fraction.mul(self, other: Fraction) -> Fraction {
  claim result.value() == @value().times(other.value())
  claim terminates
  claim never panics except ["deep recursion"]

  if @form is :small(a, b) and other.form is :small(c, d) {
    return reduce_wide(i128(a) * c, i128(b) * d)
  }

  // As in `add`, the terms are canceled before they're combined.
  left = reduce(@numerator(), other.denominator())
  right = reduce(other.numerator(), @denominator())
  proof rational.product_is_reduced(@value(), other.value(), left.value(), right.value())
  from_lowest_terms(
    left.numerator().mul(right.numerator()),
    left.denominator().mul(right.denominator()),
  )
}

// Returns none if the divisor is zero.
pub fn Fraction.div(self, divisor: Fraction) -> Fraction? {
  claim (result is none) == (divisor.value().top == 0)
  claim if result is some(found) { found.value() == @value().over(divisor.value()) }

  (numerator, denominator) = (divisor.numerator(), divisor.denominator())
  if numerator.is_zero() { return none }

  signed = if numerator.negative { denominator.neg() } else { denominator }
  @mul(from_lowest_terms(signed, numerator.abs()))
}

pub fn Fraction.is_less_than(self, other: Fraction) -> Bool {
  claim result == @value().is_below(other.value())
  claim terminates
  claim never panics except ["deep recursion"]

  if @form is :small(a, b) and other.form is :small(c, d) { return i128(a) * d < i128(c) * b }

  @numerator().mul(other.denominator()).compare(other.numerator().mul(@denominator())) < 0
}

pub fn Fraction.min(self, other: Fraction) -> Fraction {
  claim result.value() == @value().min(other.value())

  if other.is_less_than(self) { other } else { self }
}

pub fn Fraction.max(self, other: Fraction) -> Fraction {
  claim result.value() == @value().max(other.value())

  if @is_less_than(other) { other } else { self }
}

// Rounds up to a whole number, or returns none if that doesn't fit in an Int.
internal fn Fraction.ceiling(self) -> Int? {
  claim (result is not none) == (Int.min_value() <= @value().ceiling() <= Int.max_value())
  claim if result is some(whole) { whole == @value().ceiling() }

  (@numerator().div_rounded(@denominator(), :ceiling) else never).to_int()
}

// Returns the nearest float, or none if the number is too large for one.
pub fn Fraction.to_float(self) -> F64? { @numerator().divide_to_float(@denominator()) }

// A fraction prints as "-3/4", or as "2" if it's whole.
Fraction is Shown {
  fn text(self) -> Text {
    if @denominator().to_int() == 1 { "{@numerator()}" } else { "{@numerator()}/{@denominator()}" }
  }
}

fn reduce_wide(numerator: i128, denominator: i128) -> Fraction {
  require denominator > 0
  claim result.value() == ratio(numerator, denominator)

  if Word.of(numerator) is some(top) and PositiveWord.of(denominator) is some(bottom) {
    common = top.gcd(bottom)
    proof {
      rational.is_the_gcd(top, bottom, common)
      rational.dividing_by_gcd_reduces(top, bottom)
    }

    return Fraction { form: :small(top / common, bottom / common) }
  }

  reduce(Integer.from_i128(numerator), Integer.from_i128(denominator))
}

fn reduce(numerator: Integer, denominator: Integer) -> Fraction {
  proved require denominator.value() > 0
  claim result.value() == ratio(numerator.value(), denominator.value())

  common = greatest_common_divisor(numerator.magnitude, denominator.magnitude).to_integer()
  proof rational.dividing_by_gcd_reduces(numerator.value(), denominator.value())
  from_lowest_terms(exact_quotient(numerator, common), exact_quotient(denominator, common))
}

fn from_lowest_terms(take numerator: Integer, take denominator: Integer) -> Fraction {
  proved require rational.is_in_lowest_terms(numerator.value(), denominator.value())
  claim result.value().top == numerator.value(), result.value().bottom == denominator.value()

  if to_word(numerator) is some(top) and to_word(denominator) is some(bottom) {
    return Fraction { form: :small(top, bottom) }
  }

  Fraction { form: :large(Frozen.of(Terms { numerator, denominator })) }
}

fn to_word(number: Integer) -> Word? { Word.of(try number.to_int()) }

fn exact_quotient(number: Integer, divisor: Integer) -> Integer {
  proved require divisor.value() > 0,
    number.value() / divisor.value() * divisor.value() == number.value()
  claim result.value() == number.value() / divisor.value()

  division = number.div_rem_floor(divisor) else never
  division.quotient
}

// This is Euclid's algorithm. Nat.gcd does the same job, but claims nothing that a proof could use.
fn greatest_common_divisor(first: Nat, second: Nat) -> Nat {
  claim result.value() == gcd(first.value(), second.value())

  var a = first, b = second
  loop {
    invariant gcd(a.value(), b.value()) == gcd(first.value(), second.value())
    decreases b.value()

    division = a.div_rem(b) else return a
    a = b
    b = division.remainder
  }
}

// The number that a fraction stands for.
pub spec fn Fraction.value(self) -> Rational {
  opaque
  rational.of_lowest_terms(@form.top(), @form.bottom())
}

pub proof fn equal_by_value(a: Fraction, b: Fraction) {
  claim (a == b) == (a.value() == b.value())

  if a.form is :large(x) and b.form is :large(y) {
    x.numerator.equals_by_value(y.numerator)
    x.denominator.equals_by_value(y.denominator)
  }
}

// Whether the numerator and the denominator are each less than 2^63 away from 0.
pub spec fn Fraction.is_small(self) -> Bool { is_word(@value().top) and is_word(@value().bottom) }

spec fn Form.top(self) -> Int {
  match self {
    :small(numerator, _) => numerator
    :large(terms) => terms.numerator.value()
  }
}

spec fn Form.bottom(self) -> Int {
  match self {
    :small(_, denominator) => denominator
    :large(terms) => terms.denominator.value()
  }
}

spec fn is_word(number: Int) -> Bool { Int.min_value() < number <= Int.max_value() }
