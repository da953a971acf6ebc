test "a fraction is kept in lowest terms, with its sign on top" {
  expect "{Fraction(6, -8)}" == "-3/4"
  expect "{Fraction(-6, -3)}" == "2"
  expect "{Fraction(0, -5)}" == "0"
  expect Fraction(2, 4) == Fraction(1, 2)
}

test "arithmetic is exact" {
  (third, quarter) = (Fraction(1, 3), Fraction(1, 4))
  expect third.add(quarter) == Fraction(7, 12)
  expect quarter.sub(third) == Fraction(-1, 12)
  expect third.mul(quarter) == Fraction(1, 12)
  expect third.div(quarter.neg()) == Fraction(-4, 3)
  expect third.div(Fraction(0)) is none
  expect third.min(quarter) == quarter and third.max(quarter) == third
}

test "a number can outgrow an Int and come back" {
  (highest, lowest) = (Fraction(Int.max_value()), Fraction(Int.min_value()))
  expect "{highest.add(Fraction(1))}" == "9223372036854775808"
  expect Fraction(Int.min_value(), -1) == lowest.neg()
  expect "{Fraction(1, Int.min_value())}" == "-1/9223372036854775808"
  expect lowest.add(highest) == Fraction(-1)
  expect highest.mul(highest).div(highest) == highest
  expect lowest.is_less_than(highest.neg())
}

test "a fraction becomes the nearest float, if there is one" {
  expect Fraction(-1, 3).to_float() == -1.0 / 3.0

  var huge = Fraction(1)
  for _ in 0..400 { huge = huge.mul(Fraction(10)) }
  expect huge.to_float() is none
  expect huge.add(Fraction(1)).div(huge)?.to_float() == 1.0
}

type NonZero = Int where it != 0

// A product of two, so that generated fractions come in both forms.
type Sample { top: (Int, Int), bottom: (NonZero, NonZero) }

fn Sample.fraction(self) -> Fraction {
  Fraction(@top.0, @bottom.0).mul(Fraction(@top.1, @bottom.1))
}

test "the laws of arithmetic hold at any size" (x: Sample, y: Sample, z: Sample) {
  (a, b, c) = (x.fraction(), y.fraction(), z.fraction())
  expect a.add(b).add(c) == a.add(b.add(c))
  expect a.add(b).mul(c) == a.mul(c).add(b.mul(c))
  expect a.add(b).sub(b) == a
  expect a.mul(b).div(b) == if b == Fraction(0) { none } else { some(a) }
  expect a.is_less_than(b) == a.sub(b).numerator().negative
}

test "the terms have no common divisor" (x: Sample, y: Sample) {
  sum = x.fraction().add(y.fraction())
  expect sum.denominator().sign() == 1
  expect sum.numerator().magnitude.gcd(sum.denominator().magnitude) == Nat.from_u64(1)
}
