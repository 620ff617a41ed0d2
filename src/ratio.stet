// Exact fractions of any size, none of them negative. Every weight and amount is one of these, so
// an amount that belongs exactly on the edge of a band can't drift across it.
part proofs/ratio

import big { Nat }

// A Ratio is kept in lowest terms, which stops nested recipes from growing needlessly long numbers.
pub type Ratio { pub readonly top: Nat, pub readonly bottom: Nat } where not bottom.is_zero()

pub type Positive = Ratio where not it.top.is_zero()

// A fraction in a claim. It's never reduced, so its arithmetic is the schoolbook's.
pub spec data Fraction { top: Int, bottom: Int }

pub spec fn nothing() -> Fraction { Fraction { top: 0, bottom: 1 } }

pub spec fn Ratio.value(self) -> Fraction {
  Fraction { top: @top.value(), bottom: @bottom.value() }
}

pub spec fn Fraction.plus(self, other: Fraction) -> Fraction {
  Fraction { top: @top * other.bottom + other.top * @bottom, bottom: @bottom * other.bottom }
}

pub spec fn Fraction.times(self, other: Fraction) -> Fraction {
  Fraction { top: @top * other.top, bottom: @bottom * other.bottom }
}

pub spec fn Fraction.over(self, other: Fraction) -> Fraction {
  Fraction { top: @top * other.bottom, bottom: @bottom * other.top }
}

pub spec fn Fraction.equals(self, other: Fraction) -> Bool {
  @top * other.bottom == other.top * @bottom
}

pub spec fn Fraction.is_below(self, other: Fraction) -> Bool {
  @top * other.bottom < other.top * @bottom
}

pub fn Ratio.whole(n: u64) -> Ratio {
  claim result.top.value() == n and result.bottom.value() == 1

  Ratio { top: Nat.from_u64(n), bottom: Nat.from_u64(1) }
}

pub fn Ratio.new(top: Nat, bottom: Nat) -> Ratio {
  require not bottom.is_zero()
  claim result.value().equals(Fraction { top: top.value(), bottom: bottom.value() })

  common = top.gcd(bottom)
  Ratio { top: divide_exactly(top, common), bottom: divide_exactly(bottom, common) }
}

fn divide_exactly(n: Nat, factor: Nat) -> Nat {
  claim factor.value() > 0 and result.value() * factor.value() == n.value()

  division = n.div_rem(factor) else panic("a greatest common divisor isn't zero")
  if not division.remainder.is_zero() { panic("a common divisor leaves no remainder") }
  division.quotient
}

// Finding a common divisor is slow if both numbers are long. So `plus` and `times` don't reduce
// their whole result, but only the factors that can cancel, given that both sides are in lowest
// terms.
pub fn Ratio.plus(self, other: Ratio) -> Ratio {
  claim result.value().equals(@value().plus(other.value()))

  common = @bottom.gcd(other.bottom)
  (mine, theirs) = (divide_exactly(@bottom, common), divide_exactly(other.bottom, common))

  // The sum's top can't share a factor with `mine` or `theirs`.
  sum = Ratio(@top.mul(theirs).add(other.top.mul(mine)), common)
  Ratio { top: sum.top, bottom: sum.bottom.mul(mine).mul(theirs) }
}

pub fn Ratio.times(self, other: Ratio) -> Ratio {
  claim result.value().equals(@value().times(other.value()))

  (a, b) = (Ratio(@top, other.bottom), Ratio(other.top, @bottom))
  Ratio { top: a.top.mul(b.top), bottom: a.bottom.mul(b.bottom) }
}

pub fn Ratio.over(self, divisor: Positive) -> Ratio {
  claim result.value().equals(@value().over(divisor.value()))

  @times(Ratio { top: divisor.bottom, bottom: divisor.top })
}

pub fn Ratio.is_below(self, other: Ratio) -> Bool {
  claim result == @value().is_below(other.value())

  @top.mul(other.bottom).compare(other.top.mul(@bottom)) < 0
}
