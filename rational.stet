// The rational numbers of mathematics, in which the package's claims are written. Nothing here is
// compiled, and its integers have no limit.

// A number in lowest terms.
pub spec type Rational { pub readonly top: Int, pub readonly bottom: Int }
  claim is_in_lowest_terms(@top, @bottom)

pub spec fn is_in_lowest_terms(top: Int, bottom: Int) -> Bool {
  bottom > 0 and are_coprime(max(top, -top), bottom)
}

spec fn are_coprime(a: Int, b: Int) -> Bool {
  opaque
  a >= 0 and b >= 0 and gcd(a, b) == 1
}

pub spec fn of_lowest_terms(top: Int, bottom: Int) -> Rational {
  require is_in_lowest_terms(top, bottom)

  Rational { top, bottom }
}

// The number top / bottom.
pub spec fn ratio(top: Int, bottom: Int) -> Rational {
  opaque

  require bottom > 0
  claim result.top * bottom == top * result.bottom

  common = gcd(max(top, -top), bottom)
  proof dividing_by_gcd_reduces(top, bottom)
  Rational { top: top / common, bottom: bottom / common }
}

pub spec fn whole(number: Int) -> Rational { Rational { top: number, bottom: 1 } }

pub spec fn Rational.plus(self, other: Rational) -> Rational {
  opaque
  ratio(@top * other.bottom + other.top * @bottom, @bottom * other.bottom)
}

pub spec fn Rational.times(self, other: Rational) -> Rational {
  opaque
  ratio(@top * other.top, @bottom * other.bottom)
}

pub spec fn Rational.negated(self) -> Rational { Rational { top: -@top, bottom: @bottom } }

pub spec fn Rational.minus(self, other: Rational) -> Rational { @plus(other.negated()) }

pub spec fn Rational.over(self, divisor: Rational) -> Rational {
  require divisor.top != 0

  @times(divisor.inverse())
}

pub spec fn Rational.inverse(self) -> Rational {
  require @top != 0

  proof lowest_terms_invert(self)

  Rational { top: if @top < 0 { -@bottom } else { @bottom }, bottom: max(@top, -@top) }
}

pub spec fn Rational.is_below(self, other: Rational) -> Bool {
  opaque
  @top * other.bottom < other.top * @bottom
}

pub spec fn Rational.min(self, other: Rational) -> Rational {
  if other.is_below(self) { other } else { self }
}

pub spec fn Rational.max(self, other: Rational) -> Rational {
  if @is_below(other) { other } else { self }
}

// The least whole number that isn't below this one.
pub spec fn Rational.ceiling(self) -> Int {
  opaque

  claim (result - 1) * @bottom < @top <= result * @bottom

  if @top > 0 { (@top - 1) / @bottom + 1 } else { -(-@top / @bottom) }
}

pub spec fn gcd(a: Int, b: Int) -> Int {
  require a >= 0, b >= 0
  decreases b
  claim result >= 0, if a > 0 or b > 0 { result > 0 }

  if b == 0 { a } else { gcd(b, a % b) }
}

// The gcd is a sum of multiples of the two numbers, which is Bézout's identity.
spec fn gcd_weights(a: Int, b: Int) -> (Int, Int) {
  require a >= 0, b >= 0
  decreases b
  claim result.0 * a + result.1 * b == gcd(a, b)

  if b == 0 { return (1, 0) }
  (x, y) = gcd_weights(b, a % b)
  (y, x - a / b * y)
}

// What's left of each number when the gcd is divided out.
spec fn cofactors(a: Int, b: Int) -> (Int, Int) {
  require a >= 0, b >= 0
  decreases b
  claim result.0 * gcd(a, b) == a, result.1 * gcd(a, b) == b

  if b == 0 { return (1, 0) }
  (x, y) = cofactors(b, a % b)
  (a / b * x + y, x)
}

proof fn gcd_divides(a: Int, b: Int) {
  require a >= 0, b > 0
  claim a % gcd(a, b) == 0, b % gcd(a, b) == 0
}

proof fn gcd_is_greatest(a: Int, b: Int, divisor: Int) {
  require a >= 0, b > 0, divisor > 0, a % divisor == 0, b % divisor == 0
  claim divisor <= gcd(a, b)

  (x, y) = gcd_weights(a, b)
  prove gcd(a, b) == (x * (a / divisor) + y * (b / divisor)) * divisor
}

// What Int.gcd claims of its result is true only of the gcd.
pub proof fn is_the_gcd(top: Int, bottom: Int, common: Int) {
  spec divisor = gcd(max(top, -top), bottom)

  require bottom > 0, common > 0, top % common == 0, bottom % common == 0
  require if top % divisor == 0 and bottom % divisor == 0 and divisor <= bottom {
    common % divisor == 0
  }

  claim common == divisor

  gcd_divides(max(top, -top), bottom)
  prove top % divisor == 0 and divisor <= bottom
  gcd_is_greatest(max(top, -top), bottom, common)
}

proof fn lowest_terms_invert(a: Rational) {
  require a.top != 0
  claim gcd(a.bottom, max(a.top, -a.top)) == 1
}

pub proof fn dividing_by_gcd_reduces(top: Int, bottom: Int) {
  require bottom > 0

  spec common = gcd(max(top, -top), bottom)
  claim top / common * common == top, bottom / common * common == bottom
  claim is_in_lowest_terms(top / common, bottom / common)
  claim top / common * bottom == top * (bottom / common)

  size = max(top, -top)
  gcd_divides(size, bottom)
  (a, b) = (size / common, bottom / common)
  (x, y) = gcd_weights(size, bottom)

  // So anything that divides both a and b divides 1.
  prove x * a + y * b == 1
  (p, q) = cofactors(a, b)
  scaling_keeps_order(0, x * p + y * q, gcd(a, b))
}

// A number has only one form in lowest terms.
pub proof fn equal_by_cross_product(a: Rational, b: Rational) {
  require a.top * b.bottom == b.top * a.bottom
  claim a == b

  bottom_is_least(a, b)
  bottom_is_least(b, a)
}

proof fn bottom_is_least(a: Rational, b: Rational) {
  require a.top * b.bottom == b.top * a.bottom
  claim a.bottom <= b.bottom

  (weight, y) = gcd_weights(max(a.top, -a.top), a.bottom)
  x = if a.top < 0 { -weight } else { weight }
  multiply_both_sides(x * a.top + y * a.bottom, 1, b.bottom)
}

// Two numbers have no common factor exactly when 1 is a sum of multiples of them.

spec fn unit_weights(top: Int, bottom: Int) -> (Int, Int) {
  opaque

  require is_in_lowest_terms(top, bottom)
  claim result.0 * top + result.1 * bottom == 1

  (x, y) = gcd_weights(max(top, -top), bottom)
  (if top < 0 { -x } else { x }, y)
}

proof fn lowest_by_weights(top: Int, bottom: Int, x: Int, y: Int) {
  require bottom > 0, x * top + y * bottom == 1
  claim is_in_lowest_terms(top, bottom)

  size = max(top, -top)
  (p, q) = cofactors(size, bottom)
  weight = if top < 0 { -x } else { x }
  prove (weight * p + y * q) * gcd(size, bottom) == 1
}

proof fn bottoms_multiply(top: Int, first: Int, second: Int) {
  require is_in_lowest_terms(top, first), is_in_lowest_terms(top, second)
  claim is_in_lowest_terms(top, first * second)

  (x, y) = unit_weights(top, first)
  (z, w) = unit_weights(top, second)
  lowest_by_weights(top, first * second, x + y * first * z, y * w)
}

proof fn tops_multiply(first: Int, second: Int, bottom: Int) {
  require is_in_lowest_terms(first, bottom), is_in_lowest_terms(second, bottom)
  claim is_in_lowest_terms(first * second, bottom)

  (x, y) = unit_weights(first, bottom)
  (z, w) = unit_weights(second, bottom)
  lowest_by_weights(first * second, bottom, x * z, y + x * first * w)
}

// What `ratio` divides out of both terms.
spec fn canceled(top: Int, bottom: Int) -> Int {
  opaque

  require bottom > 0
  claim result > 0,
    ratio(top, bottom).top * result == top,
    ratio(top, bottom).bottom * result == bottom

  proof dividing_by_gcd_reduces(top, bottom)

  gcd(max(top, -top), bottom)
}

proof fn is_the_ratio(top: Int, bottom: Int, wide_top: Int, wide_bottom: Int) {
  require is_in_lowest_terms(top, bottom), wide_bottom > 0, top * wide_bottom == wide_top * bottom
  claim ratio(wide_top, wide_bottom) == of_lowest_terms(top, bottom)

  order_of_ratios(top, bottom, wide_top, wide_bottom)
}

// Once each top has been canceled with the other's bottom, nothing is left to cancel.
pub proof fn product_is_reduced(a: Rational, b: Rational, left: Rational, right: Rational) {
  require left == ratio(a.top, b.bottom), right == ratio(b.top, a.bottom)
  claim is_in_lowest_terms(left.top * right.top, left.bottom * right.bottom)
  claim a.times(b).top == left.top * right.top, a.times(b).bottom == left.bottom * right.bottom

  (g, h) = (canceled(a.top, b.bottom), canceled(b.top, a.bottom))
  (x, y) = unit_weights(a.top, a.bottom)
  (z, w) = unit_weights(b.top, b.bottom)
  lowest_by_weights(left.top, right.bottom, x * g, y * h)
  lowest_by_weights(right.top, left.bottom, z * h, w * g)

  // So neither top shares a factor with either bottom.
  bottoms_multiply(left.top, left.bottom, right.bottom)
  bottoms_multiply(right.top, left.bottom, right.bottom)
  tops_multiply(left.top, right.top, left.bottom * right.bottom)
  is_the_ratio(left.top * right.top, left.bottom * right.bottom, a.top * b.top, a.bottom * b.bottom)
}

// A sum over the least common bottom can only be canceled with what the two bottoms share. `own`
// and `others` are what's left of each bottom.
pub proof fn sum_is_reduced(
  a: Rational,
  b: Rational,
  shared: Int,
  own: Int,
  others: Int,
  part: Rational,
) {
  require shared > 0, own * shared == a.bottom, others * shared == b.bottom
  require is_in_lowest_terms(own, others), part == ratio(a.top * others + b.top * own, shared)
  claim a.plus(b).top == part.top, a.plus(b).bottom == part.bottom * own * others

  sum_shares_nothing_with(own, a, b.top, shared, others)
  sum_shares_nothing_with(others, b, a.top, shared, own)

  // So the top shares no factor with any of the bottom's three parts.
  bottoms_multiply(part.top, part.bottom, own)
  bottoms_multiply(part.top, part.bottom * own, others)
  is_the_ratio(
    part.top,
    part.bottom * own * others,
    a.top * b.bottom + b.top * a.bottom,
    a.bottom * b.bottom,
  )
}

proof fn sum_shares_nothing_with(own: Int, a: Rational, added: Int, shared: Int, others: Int) {
  require shared > 0, own * shared == a.bottom, is_in_lowest_terms(others, own)

  spec sum = a.top * others + added * own
  claim is_in_lowest_terms(ratio(sum, shared).top, own)

  (x, y) = unit_weights(a.top, a.bottom)
  lowest_by_weights(a.top, own, x, y * shared)
  tops_multiply(a.top, others, own)
  (z, w) = unit_weights(a.top * others, own)
  lowest_by_weights(ratio(sum, shared).top, own, z * canceled(sum, shared), w - z * added)
}

// The laws of order and arithmetic that the other modules' proofs use.

pub proof fn order_is_total(a: Rational, b: Rational) {
  about a.is_below(b)
  claim a.is_below(b) == not (a == b or b.is_below(a))

  if a.top * b.bottom == b.top * a.bottom { equal_by_cross_product(a, b) }
}

pub proof fn order_is_transitive(a: Rational, b: Rational, c: Rational) {
  about a.is_below(c), a.is_below(b)
  claim if a.is_below(c) { a.is_below(b) or b.is_below(c) }
}

pub proof fn plus_commutes(a: Rational, b: Rational) { claim a.plus(b) == b.plus(a) }

pub proof fn plus_associates(a: Rational, b: Rational, c: Rational) {
  claim a.plus(b).plus(c) == a.plus(b.plus(c))

  own_ratio(a)
  own_ratio(c)
  sum_of_ratios(a.top * b.bottom + b.top * a.bottom, a.bottom * b.bottom, c.top, c.bottom)
  sum_of_ratios(a.top, a.bottom, b.top * c.bottom + c.top * b.bottom, b.bottom * c.bottom)
}

pub proof fn plus_then_minus(a: Rational, b: Rational, c: Rational) {
  claim a.plus(b).minus(c) == a.minus(c).plus(b)

  plus_associates(a, b, c.negated())
  plus_associates(a, c.negated(), b)
}

pub proof fn plus_zero(a: Rational) { claim a.plus(whole(0)) == a, a.minus(a) == whole(0) }

pub proof fn minus_undoes_plus(a: Rational, b: Rational) {
  claim a.plus(b).minus(a) == b, a.plus(b.minus(a)) == b

  plus_then_minus(a, b, a)
  plus_zero(a)
  plus_commutes(whole(0), b)
  plus_associates(a, b, a.negated())
}

pub proof fn difference_is_zero(a: Rational, b: Rational) {
  claim (a.minus(b).top == 0) == (a == b)
  claim if a == b { a.minus(b) == whole(0) }

  minus_undoes_plus(b, a)
  if a.minus(b).top == 0 { equal_by_cross_product(a.minus(b), whole(0)) }
}

pub proof fn difference_is_positive(a: Rational, b: Rational) {
  claim (a.minus(b).top > 0) == b.is_below(a)
}

pub proof fn quotient_is_positive(a: Rational, divisor: Rational) {
  require a.top > 0, divisor.top > 0
  claim a.over(divisor).top > 0
}

pub proof fn times_one(a: Rational) { claim a.times(whole(1)) == a }

pub proof fn times_undoes_over(a: Rational, b: Rational) {
  require b.top != 0
  claim b.times(a.over(b)) == a

  inverse = b.inverse()
  own_ratio(a)
  own_ratio(b)
  product_of_ratios(b.top, b.bottom, a.top * inverse.top, a.bottom * inverse.bottom)
  order_of_ratios(
    b.top * (a.top * inverse.top),
    b.bottom * (a.bottom * inverse.bottom),
    a.top,
    a.bottom,
  )
}

pub proof fn plus_keeps_order(a: Rational, b: Rational, c: Rational) {
  claim a.plus(c).is_below(b.plus(c)) == a.is_below(b)

  order_of_ratios(
    a.top * c.bottom + c.top * a.bottom,
    a.bottom * c.bottom,
    b.top * c.bottom + c.top * b.bottom,
    b.bottom * c.bottom,
  )
}

proof fn times_keeps_order(a: Rational, b: Rational, factor: Rational) {
  require not b.is_below(a)
  claim if factor.is_below(whole(0)) {
    not a.times(factor).is_below(b.times(factor))
  } else {
    not b.times(factor).is_below(a.times(factor))
  }

  (a_top, a_bottom) = (a.top * factor.top, a.bottom * factor.bottom)
  (b_top, b_bottom) = (b.top * factor.top, b.bottom * factor.bottom)
  order_of_ratios(a_top, a_bottom, b_top, b_bottom)
  order_of_ratios(b_top, b_bottom, a_top, a_bottom)
}

// Moving `from` to `to` and multiplying distances keeps two times in order, unless the factor is
// negative, which turns them around.
pub proof fn scaling_keeps_or_turns_order(
  a: Rational,
  b: Rational,
  from: Rational,
  to: Rational,
  factor: Rational,
) {
  require not b.is_below(a)

  spec first = to.plus(a.minus(from).times(factor))
  spec second = to.plus(b.minus(from).times(factor))
  claim not if factor.is_below(whole(0)) { first.is_below(second) } else { second.is_below(first) }

  times_keeps_order(a.minus(from), b.minus(from), factor)
  (x, y) = (a.minus(from).times(factor), b.minus(from).times(factor))

  // Adding `to` then changes neither order.
  plus_keeps_order(x, y, to)
  plus_keeps_order(y, x, to)
}

pub proof fn multiples_never_go_back(a: Rational, step: Rational, count: Int) {
  require step.top > 0, count >= 0
  claim not a.plus(step.times(whole(count))).is_below(a)

  plus_keeps_order(step.times(whole(count)), whole(0), a)
}

// Rounding a quotient up counts the multiples of the divisor, from 0, that are below the number.
pub proof fn ceiling_counts_multiples(a: Rational, divisor: Rational, count: Int) {
  require divisor.top > 0
  claim (count < a.over(divisor).ceiling()) == divisor.times(whole(count)).is_below(a)

  // These are the quotient's terms.
  (top, bottom) = (a.top * divisor.bottom, a.bottom * divisor.top)
  own_ratio(whole(count))
  order_of_ratios(count, 1, top, bottom)
  order_of_ratios(divisor.top * count, divisor.bottom, a.top, a.bottom)
  prove (count < a.over(divisor).ceiling()) == whole(count).is_below(a.over(divisor))
}

// The school rules hold for ratios that aren't in lowest terms, which turns each law above into one
// about integers.

proof fn own_ratio(a: Rational) { claim ratio(a.top, a.bottom) == a }

proof fn order_of_ratios(a: Int, b: Int, c: Int, d: Int) {
  require b > 0, d > 0
  claim ratio(a, b).is_below(ratio(c, d)) == (a * d < c * b)
  claim (ratio(a, b) == ratio(c, d)) == (a * d == c * b)
}

proof fn sum_of_ratios(a: Int, b: Int, c: Int, d: Int) {
  require b > 0, d > 0
  claim ratio(a, b).plus(ratio(c, d)) == ratio(a * d + c * b, b * d)

  (x, y) = (ratio(a, b), ratio(c, d))
  order_of_ratios(x.top * y.bottom + y.top * x.bottom, x.bottom * y.bottom, a * d + c * b, b * d)
}

proof fn product_of_ratios(a: Int, b: Int, c: Int, d: Int) {
  require b > 0, d > 0
  claim ratio(a, b).times(ratio(c, d)) == ratio(a * c, b * d)

  (x, y) = (ratio(a, b), ratio(c, d))
  order_of_ratios(x.top * y.top, x.bottom * y.bottom, a * c, b * d)
}
