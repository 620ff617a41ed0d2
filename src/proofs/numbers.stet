part of numbers

proof fn leading_zeros_add_nothing(count: Int, digits: [u8]) {
  decreases (digits.size, max(count, 0))
  claim value_of_digits(repeated_byte('0', count) + digits, 10) == value_of_digits(digits, 10)

  if digits.size > 0 {
    leading_zeros_add_nothing(count, digits[..digits.size - 1])
  } else if count > 0 {
    leading_zeros_add_nothing(count - 1, digits)
  }
}

pub proof fn fit_is_exact(amount: Fraction, exact: Fraction, unit: Str) {
  require amount.bottom > 0, exact.bottom > 0, amount.equals(exact)
  claim fits_in_a_gram(amount, unit) == fits_in_a_gram(exact, unit)
}

pub proof fn fit_scales(amount: Fraction, per_gram: Fraction, unit: Str, grams: Fraction) {
  require amount.bottom > 0, per_gram.bottom > 0, grams.top > 0, grams.bottom > 0
  require amount.equals(per_gram.times(grams)), fits_in_a_gram(per_gram, unit)
  claim fits_in(amount, unit, grams)

  if grams_in_one(unit) is some(unit_grams) {
    weight = amount.times(unit_grams)
    share = per_gram.times(unit_grams)
    ratio.share_is_no_more(weight, share, grams)
  }
}
