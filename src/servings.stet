// How many servings a pack is said to hold.
import big { Nat }
import ./numbers { Numeral, Step, round_to, spells }
import ./ratio { Fraction, Positive }

fn half() -> Step { Numeral { digits: Nat.from_u64(5), places: 1 } }

// So many tenths are a multiple of a half, and the exact figure lies between a quarter below that
// (included) and a quarter above it (left out).
spec fn is_nearest_half(tenths: Int, exact: Fraction) -> Bool {
  tenths % 5 == 0
    and not exact.is_below(Fraction { top: 2 * tenths - 5, bottom: 20 })
    and exact.is_below(Fraction { top: 2 * tenths + 5, bottom: 20 })
}

// The text is these digits with no ".0", after "about" unless they're exact.
spec fn is_worded(text: [u8], digits: Str, is_exact: Bool) -> Bool {
  text == (if is_exact { "" } else { "about " }).bytes + digits.trim_suffix(".0").bytes
}

spec fn is_count_in(text: [u8], exact: Fraction, count: Numeral, digits: Str) -> Bool {
  tenths = count.digits.value()
  count.places == 1
    and spells(digits, count)
    and is_nearest_half(tenths, exact)
    and is_worded(text, digits, exact.equals(Fraction { top: tenths, bottom: 10 }))
}

pub spec fn is_count(text: [u8], exact: Fraction) -> Bool {
  any count: Numeral {
    any digits: Text { is_count_in(text, exact, count, digits) }
  }
}

// Returns the count to the nearest half, as in "3", "2.5" or "about 3".
pub fn per_pack(pack_grams: Positive, serving_grams: Positive) -> Text {
  spec exact = pack_grams.value().over(serving_grams.value())
  claim is_count(result, exact)

  unrounded = pack_grams.over(serving_grams)
  count = round_to(unrounded, half())
  rounded = count.ratio()
  is_exact = not rounded.is_below(unrounded) and not unrounded.is_below(rounded)
  digits = count.text()
  proof count_is_exact(count.digits.value(), rounded.value(), unrounded.value(), exact)
  worded(digits, is_exact)
}

fn worded(digits: Str, is_exact: Bool) -> Text {
  claim is_worded(result, digits, is_exact)

  short = digits.trim_suffix(".0")
  if is_exact { short } else { "about {short}" }
}

proof fn count_is_exact(tenths: Int, rounded: Fraction, unrounded: Fraction, exact: Fraction) {
  spec count = Fraction { top: tenths, bottom: 10 }

  require rounded.bottom > 0, unrounded.bottom > 0, exact.bottom > 0
  require rounded.equals(count), unrounded.equals(exact)

  claim is_nearest_half(tenths, unrounded) == is_nearest_half(tenths, exact)
  claim rounded.equals(unrounded) == exact.equals(count)
}
