// The code reduces its fractions and the claims don't. These lemmas say that it makes no
// difference.
part of ratio

pub proof fn times_is_exact(product: Fraction, a: Fraction, exact: Fraction, factor: Fraction) {
  about product.equals(a.times(factor)), a.equals(exact)

  require a.bottom > 0, factor.bottom > 0, a.equals(exact), product.equals(a.times(factor))

  claim product.equals(exact.times(factor))
}

pub proof fn over_is_exact(quotient: Fraction, a: Fraction, exact: Fraction, divisor: Fraction) {
  about quotient.equals(a.over(divisor)), a.equals(exact)

  require a.bottom > 0, divisor.top > 0, a.equals(exact), quotient.equals(a.over(divisor))

  claim quotient.equals(exact.over(divisor))
}

pub proof fn plus_is_exact(
  sum: Fraction,
  a: Fraction,
  exact_a: Fraction,
  b: Fraction,
  exact_b: Fraction,
) {
  about sum.equals(a.plus(b)), a.equals(exact_a), b.equals(exact_b)

  require a.bottom > 0, b.bottom > 0, a.equals(exact_a), b.equals(exact_b), sum.equals(a.plus(b))

  claim sum.equals(exact_a.plus(exact_b))
}

pub proof fn equals_is_transitive(a: Fraction, b: Fraction, c: Fraction) {
  require b.bottom > 0, a.equals(b), b.equals(c)
  claim a.equals(c)
}

pub proof fn equal_terms_give_equal_sums(first: Fraction, a: Fraction, b: Fraction) {
  require a.equals(b)
  claim first.plus(a).equals(first.plus(b))
}

pub proof fn plus_is_associative(a: Fraction, b: Fraction, c: Fraction) {
  claim a.plus(b.plus(c)) == a.plus(b).plus(c)
}

// Dividing a share of a whole by something, and multiplying back, gives that share of the whole.
pub proof fn share_is_conserved(
  portion: Fraction,
  whole: Fraction,
  share: Fraction,
  divisor: Fraction,
) {
  require portion.bottom > 0, whole.top >= 0, whole.bottom > 0, divisor.top > 0, divisor.bottom > 0
  require share.bottom > 0,
    share.top <= share.bottom,
    portion.equals(whole.times(share).over(divisor))
  claim not whole.is_below(portion.times(divisor))
  claim if share.top == share.bottom { portion.times(divisor).equals(whole) }

  spec back = portion.top * divisor.top * whole.bottom
  spec full = whole.top * portion.bottom * divisor.bottom
  prove back * share.bottom == full * share.top
}

pub proof fn share_is_no_more(portion: Fraction, share: Fraction, whole: Fraction) {
  require portion.bottom > 0, share.bottom > 0, whole.top > 0, whole.bottom > 0
  require share.top <= share.bottom, portion.equals(share.times(whole))
  claim not whole.is_below(portion)
}

// If a is below c, then any b is above a or below c. Sorting needs this.
pub proof fn order_is_consistent(a: Fraction, b: Fraction, c: Fraction) {
  about a.is_below(c), a.is_below(b)

  require a.bottom > 0, b.bottom > 0, c.bottom > 0, a.is_below(c)

  claim a.is_below(b) or b.is_below(c)
}

pub proof fn order_is_exact(a: Fraction, exact_a: Fraction, b: Fraction, exact_b: Fraction) {
  require a.bottom > 0, exact_a.bottom > 0, b.bottom > 0, exact_b.bottom > 0
  require a.equals(exact_a), b.equals(exact_b)
  claim a.is_below(b) == exact_a.is_below(exact_b)
}

pub proof fn order_scales(
  a: Fraction,
  per_a: Fraction,
  b: Fraction,
  per_b: Fraction,
  factor: Fraction,
) {
  require a.bottom > 0, per_a.bottom > 0, b.bottom > 0, per_b.bottom > 0
  require factor.top > 0,
    factor.bottom > 0,
    a.equals(per_a.times(factor)),
    b.equals(per_b.times(factor))
  claim a.is_below(b) == per_a.is_below(per_b)

  order_is_exact(a, per_a.times(factor), b, per_b.times(factor))
}
