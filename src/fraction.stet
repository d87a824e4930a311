// Exact fractions. Their numbers have no size limit, since sales and medleys multiply denominators.

import big { Nat }

// It needn't be in lowest terms.
pub data Fraction { numerator: Nat, denominator: Nat } where not denominator.is_zero()

// A fraction that a claim works out for itself, by the schoolbook rules.
pub spec data Ratio { numerator: Int, denominator: Int }

pub spec fn ratio(numerator: Int, denominator: Int) -> Ratio { Ratio { numerator, denominator } }

pub spec fn Ratio.equals(self, other: Ratio) -> Bool {
  opaque
  @denominator > 0
    and other.denominator > 0
    and @numerator * other.denominator == other.numerator * @denominator
}

pub spec fn Ratio.plus(self, other: Ratio) -> Ratio {
  opaque
  ratio(
    @numerator * other.denominator + other.numerator * @denominator,
    @denominator * other.denominator,
  )
}

pub fn Fraction.new(numerator: u64, denominator: u64) -> Fraction {
  require denominator > 0

  Fraction { numerator: Nat.from_u64(numerator), denominator: Nat.from_u64(denominator) }
}

pub fn Fraction.equals(self, other: Fraction) -> Bool {
  claim result
    == (@numerator.value() * other.denominator.value()
      == other.numerator.value() * @denominator.value())

  @numerator.mul(other.denominator).compare(other.numerator.mul(@denominator)) == 0
}

pub fn Fraction.in_lowest_terms(self) -> Fraction {
  (denominator, numerator) = cofactors(@numerator, @denominator)
  Fraction { numerator, denominator }
}

// Prints it in lowest terms, as 2/3, or as 1 if it's whole.
Fraction is Shown {
  fn text(self) -> Text {
    Fraction { numerator, denominator } = @in_lowest_terms()
    if is_one(denominator) { "{numerator}" } else { "{numerator}/{denominator}" }
  }
}

pub fn is_one(n: Nat) -> Bool {
  claim result == (n.value() == 1)

  n.to_u64() == 1
}

pub fn subtract(n: Nat, taken: Nat) -> Nat {
  proved require n.value() >= taken.value()
  claim result.value() == n.value() - taken.value()

  n.checked_sub(taken) else panic("no more is taken than there is")
}

// Divides by a number that's known to go evenly. The divisors come from `Nat.gcd`, which isn't
// proved, so this checks each one.
pub fn divide_exactly(n: Nat, divisor: Nat) -> Nat {
  claim divisor.value() > 0 and result.value() * divisor.value() == n.value()

  division = n.div_rem(divisor) else panic("a common divisor is never zero")
  if not division.remainder.is_zero() { panic("a common divisor leaves no remainder") }
  division.quotient
}

// Returns the smallest factors that make `x` and `y` equal, the one for `x` first.
pub fn cofactors(x: Nat, y: Nat) -> (Nat, Nat) {
  proved require y.value() > 0
  claim result.0.value() > 0 and x.value() * result.0.value() == y.value() * result.1.value()

  common = x.gcd(y)
  (divide_exactly(y, common), divide_exactly(x, common))
}
