// Fractions of 0 or more, for chances and average quantities.
//
// Each level of nested rolls multiplies the length of an exact chance, so a few levels could take
// billions of digits. A fraction is therefore exact only until its denominator passes
// `max_exact_bits`. It's then rounded, in a way that never makes it 0 or 1, and that keeps
// `rounded_bits` significant bits however small it is, since many rolls can make a tiny chance
// large.
import big { Nat }

const max_exact_bits = 1024
const rounded_bits = 512

// Two ways to the same value may be rounded differently, by less than one part in this.
pub const trusted_scale = Nat.from_u64(10).pow(140)

// It isn't kept in lowest terms, so use `compare` and not `==`.
pub type Fraction { pub readonly numerator: Nat, pub readonly denominator: Nat }
  claim @denominator.value() > 0

fn nat(number: Int) -> Nat { Nat.from_u64(u64(number)) }

pub fn Fraction.new(numerator: Int, denominator: Int = 1) -> Fraction {
  require numerator >= 0, denominator > 0

  Fraction { numerator: nat(numerator), denominator: nat(denominator) }
}

pub fn Fraction.is_zero(self) -> Bool {
  claim result == (@numerator.value() == 0)

  @numerator.is_zero()
}

pub fn Fraction.is_one(self) -> Bool {
  claim result == (@numerator.value() == @denominator.value())

  @numerator.compare(@denominator) == 0
}

pub fn Fraction.is_at_most_one(self) -> Bool { @numerator.compare(@denominator) <= 0 }

// This fraction minus `other`, times both of their denominators.
pub spec fn Fraction.lead_over(self, other: Fraction) -> Int {
  @numerator.value() * other.denominator.value() - other.numerator.value() * @denominator.value()
}

// It differs from `numerator` / `denominator` by at most one part in 2^512 of that value.
pub spec fn Fraction.approximates(self, numerator: Int, denominator: Int) -> Bool {
  (@numerator.value() * denominator - numerator * @denominator.value()).abs() * big.power(2, 512)
    <= numerator * @denominator.value()
}

// Returns -1, 0 or 1, as this is less than, equal to or greater than `other`.
pub fn Fraction.compare(self, other: Fraction) -> Int {
  claim result == @lead_over(other).sign()

  @numerator.mul(other.denominator).compare(other.numerator.mul(@denominator))
}

// Whether the two are less than 1/`scale` apart. Only 0 is near to 0.
pub fn Fraction.is_near(self, other: Fraction, scale: Nat) -> Bool {
  claim result
    == (@is_zero() == other.is_zero()
      and @lead_over(other).abs() * scale.value()
        < @denominator.value() * other.denominator.value())

  if @is_zero() != other.is_zero() { return false }
  @gap(other).mul(scale).compare(@denominator.mul(other.denominator)) < 0
}

// Whether `other` differs from this fraction by less than one part in `scale`.
pub fn Fraction.is_relatively_near(self, other: Fraction, scale: Nat) -> Bool {
  claim result
    == (@lead_over(other).abs() * scale.value() < @numerator.value() * other.denominator.value())

  @gap(other).mul(scale).compare(@numerator.mul(other.denominator)) < 0
}

// How far apart the two are, times both of their denominators.
fn Fraction.gap(self, other: Fraction) -> Nat {
  mine = @numerator.mul(other.denominator).to_integer()
  mine.sub(other.numerator.mul(@denominator).to_integer()).magnitude
}

pub fn Fraction.times(self, other: Fraction) -> Fraction {
  claim result.approximates(
    @numerator.value() * other.numerator.value(),
    @denominator.value() * other.denominator.value(),
  )
  claim result.is_zero() == (@is_zero() or other.is_zero())
  claim if @is_at_most_one() and other.is_at_most_one() {
    result.is_at_most_one() and result.is_one() == (@is_one() and other.is_one())
  }

  shortened(@numerator.mul(other.numerator), @denominator.mul(other.denominator))
}

// The chance that at least one of two independent events happens, given the chance of each.
pub fn Fraction.either(self, other: Fraction) -> Fraction {
  require @is_at_most_one(), other.is_at_most_one()
  claim result.approximates(
    @numerator.value() * other.denominator.value()
      + other.numerator.value() * @denominator.value()
      - @numerator.value() * other.numerator.value(),
    @denominator.value() * other.denominator.value(),
  )
  claim result.is_at_most_one()
  claim result.is_zero() == (@is_zero() and other.is_zero())
  claim result.is_one() == (@is_one() or other.is_one())

  neither = Fraction {
    numerator: @complement().numerator.mul(other.complement().numerator),
    denominator: @denominator.mul(other.denominator),
  }

  shortened(neither.complement().numerator, neither.denominator)
}

// The weighted average of two fractions.
pub fn blend(a: Fraction, a_weight: Int, b: Fraction, b_weight: Int) -> Fraction {
  require a_weight >= 0, b_weight >= 0, a_weight > 0 or b_weight > 0
  claim result.approximates(
    a.numerator.value() * b.denominator.value() * a_weight
      + b.numerator.value() * a.denominator.value() * b_weight,
    a.denominator.value() * b.denominator.value() * (a_weight + b_weight),
  )
  claim result.is_zero() == ((a_weight == 0 or a.is_zero()) and (b_weight == 0 or b.is_zero()))
  claim if a.is_at_most_one() and b.is_at_most_one() {
    result.is_at_most_one()
      and result.is_one() == ((a_weight == 0 or a.is_one()) and (b_weight == 0 or b.is_one()))
  }

  if a_weight == 0 { return b }
  if b_weight == 0 { return a }
  a_part = a.numerator.mul(b.denominator).mul(nat(a_weight))
  b_part = b.numerator.mul(a.denominator).mul(nat(b_weight))
  proof scaling_keeps_order(
    a.numerator.value(),
    a.denominator.value(),
    b.denominator.value() * a_weight,
  )
  proof scaling_keeps_order(
    b.numerator.value(),
    b.denominator.value(),
    a.denominator.value() * b_weight,
  )
  shortened(a_part.add(b_part), a.denominator.mul(b.denominator).mul(nat(a_weight + b_weight)))
}

// One minus this fraction.
pub fn Fraction.complement(self) -> Fraction {
  require @is_at_most_one()
  claim result.is_at_most_one() and result.is_zero() == @is_one() and result.is_one() == @is_zero()

  numerator = @denominator.checked_sub(@numerator) else panic("the fraction is at most one")
  Fraction { numerator, denominator: @denominator }
}

// The whole number that's nearest to this fraction times `scale`. A half rounds up.
pub fn Fraction.round_scaled(self, scale: Nat) -> Nat {
  claim (result.value() * @denominator.value() - @numerator.value() * scale.value()).abs() * 2
    <= @denominator.value()
  claim if @numerator.value() * scale.value() >= @denominator.value() { result.value() > 0 }

  doubled = @numerator.mul(scale).shl(1).add(@denominator)
  (doubled.div_rem(@denominator.shl(1)) else panic("a denominator isn't zero")).quotient
}

fn shortened(take numerator: Nat, take denominator: Nat) -> Fraction {
  proved require denominator.value() > 0
  claim result.approximates(numerator.value(), denominator.value())
  claim result.is_zero() == (numerator.value() == 0)
  claim result.is_one() == (numerator.value() == denominator.value())
  claim result.is_at_most_one() == (numerator.value() <= denominator.value())

  if denominator.bit_length() <= max_exact_bits { return Fraction { numerator, denominator } }
  if numerator.is_zero() { return Fraction(0) }

  // A value that lies between two steps goes halfway between them, and so stays off 0 and 1.
  leading_zeros = max(denominator.bit_length() - numerator.bit_length(), 0)
  steps_in_one = nat(1).shl(leading_zeros + rounded_bits)
  steps = numerator.mul(steps_in_one).div_rem(denominator) else panic("a denominator isn't zero")
  proof quotient_keeps_order(
    numerator.value(),
    denominator.value(),
    steps_in_one.value(),
    steps.quotient.value(),
    steps.remainder.value(),
  )
  proof leading_zeros_suffice(numerator, denominator, leading_zeros)
  proof big.exponents_add(2, leading_zeros, rounded_bits)
  proof half_step_is_small(
    numerator.value(),
    denominator.value(),
    big.power(2, leading_zeros),
    steps.quotient.value(),
    steps.remainder.value(),
  )
  half_step = nat(if steps.remainder.is_zero() { 0 } else { 1 })
  Fraction {
    numerator: steps.quotient.add(steps.quotient).add(half_step),
    denominator: steps_in_one.add(steps_in_one),
  }
}

proof fn scaling_keeps_order(a: Int, b: Int, factor: Int) {
  require factor > 0
  claim (a * factor < b * factor) == (a < b) and (a * factor == b * factor) == (a == b)
}

proof fn quotient_keeps_order(a: Int, b: Int, scale: Int, quotient: Int, remainder: Int) {
  require scale > 0, 0 <= remainder < b, a * scale == quotient * b + remainder
  claim (quotient < scale) == (a < b) and (quotient == scale and remainder == 0) == (a == b)
}

proof fn leading_zeros_suffice(a: Nat, b: Nat, zeros: Int) {
  require a.value() > 0, zeros >= 0, zeros >= b.bit_length() - a.bit_length()
  claim b.value() <= 2 * a.value() * big.power(2, zeros)

  big.exponents_add(2, a.bit_length(), zeros)
  big.power_of_two_is_monotonic(b.bit_length(), a.bit_length() + zeros)
}

// If a/b times `lift` is at least a half, then half a step is at most one part in 2^512 of a/b.
proof fn half_step_is_small(a: Int, b: Int, lift: Int, quotient: Int, remainder: Int) {
  require 0 <= remainder < b, b <= 2 * a * lift
  require a * (lift * big.power(2, 512)) == quotient * b + remainder
  claim ((2 * quotient + min(remainder, 1)) * b - a * (2 * lift * big.power(2, 512))).abs()
      * big.power(2, 512)
    <= a * (2 * lift * big.power(2, 512))
}

pub proof fn order_is_transitive(a: Fraction, b: Fraction, c: Fraction) {
  claim if a.lead_over(b) <= 0 and b.lead_over(c) <= 0 { a.lead_over(c) <= 0 }

  prove a.lead_over(c) * b.denominator.value()
    == a.lead_over(b) * c.denominator.value() + b.lead_over(c) * a.denominator.value()
}
