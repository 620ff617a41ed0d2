// Numbers and weights as people write them, and rounding back to such a number.
part proofs/numbers

import big { Nat }
import system
import ./problems { Place }
import ./ratio { Fraction, Positive, Ratio }

// A number with a decimal point, such as 2.50, whose digits are 250 and which has 2 places.
pub data Numeral { digits: Nat, places: Size }

// The text is this number's digits, with a point before the last `places` of them if there are any,
// and at least one digit before that.
pub spec fn spells(text: [u8], number: Numeral) -> Bool {
  if number.places == 0 { return is_digits_of(text, number.digits) }
  point = text.size - number.places - 1
  point > 0
    and text[point] == '.'
    and is_digits_of(text[..point] + text[point + 1..], number.digits)
}

spec fn is_digits_of(text: [u8], n: Nat) -> Bool {
  text.size > 0 and (every c in text { '0' <= c <= '9' }) and value_of_digits(text, 10) == n.value()
}

// Accepts digits, with at most one point between them. There's no sign, and no comma, since "1,500"
// means different things in different countries.
pub fn Numeral.parse(text: Str) -> Numeral? {
  claim if result is some(number) { spells(text, number) }

  (whole, after_point) = text.cut('.')
  if whole.is_empty() or after_point == "" { return none }
  decimals = after_point else ""
  digits = try Nat.parse_decimal("{whole}{decimals}", system.no_limit)
  Numeral { digits, places: decimals.size }
}

pub spec fn Numeral.value(self) -> Fraction {
  Fraction { top: @digits.value(), bottom: big.power(10, @places) }
}

pub fn Numeral.ratio(self) -> Ratio {
  claim result.value().equals(@value())

  Ratio(@digits, Nat.from_u64(10).pow(@places))
}

pub fn Numeral.text(self) -> Text {
  claim spells(result, self)

  digits = @digits.decimal().pad_start(@places + 1, '0')
  point = digits.size - @places
  spec unpadded = decimal(@digits.value())
  proof leading_zeros_add_nothing(@places + 1 - unpadded.char_count(), unpadded)
  if @places == 0 { digits } else { "{digits[..point]}.{digits[point..]}" }
}

pub type Step = Numeral where not it.digits.is_zero()

// The number is a multiple of the step, and the amount lies between half a step below it
// (included) and half a step above it (left out).
pub spec fn is_nearest_multiple(number: Numeral, amount: Fraction, step: Step) -> Bool {
  halves = 2 * big.power(10, step.places)
  low = Fraction { top: 2 * number.digits.value() - step.digits.value(), bottom: halves }
  high = Fraction { top: 2 * number.digits.value() + step.digits.value(), bottom: halves }
  number.places == step.places
    and number.digits.value() % step.digits.value() == 0
    and not amount.is_below(low)
    and amount.is_below(high)
}

// Returns the multiple of the step that's nearest to the amount, with as many places as the step.
pub fn round_to(amount: Ratio, step: Step) -> Numeral {
  claim is_nearest_multiple(result, amount.value(), step)

  steps =
    nearest_whole(amount.top.mul(Nat.from_u64(10).pow(step.places)), amount.bottom.mul(step.digits))
  Numeral { digits: steps.mul(step.digits), places: step.places }
}

// Divides, and rounds a half upward.
fn nearest_whole(top: Nat, bottom: Nat) -> Nat {
  require not bottom.is_zero()
  claim (2 * result.value() - 1) * bottom.value() <= 2 * top.value()
  claim 2 * top.value() < (2 * result.value() + 1) * bottom.value()

  division = top.add(top).add(bottom).div_rem(bottom.add(bottom)) else panic("bottom isn't zero")
  division.quotient
}

// Splits text such as "2.5 kg flour" or "80%" into its number and the rest.
pub fn leading_number(text: Str) -> (Numeral, Str)? {
  end = text.bytes.find_where(byte => not byte.is_digit() and byte != '.' and byte != ',')
    else text.size
  (try Numeral.parse(text[..end]), text[end..].trim())
}

// The ounce and the pound are exactly these weights, by definition.
table WeightUnit | nanograms: u64 {
  mg             | 1_000_000
  g              | 1_000_000_000
  kg             | 1_000_000_000_000
  oz             | 28_349_523_125
  lb             | 453_592_370_000
}

spec fn grams_in_one(unit: Str) -> Fraction? {
  match unit {
    "mg" => Fraction { top: 1, bottom: 1000 }
    "g" => Fraction { top: 1, bottom: 1 }
    "kg" => Fraction { top: 1000, bottom: 1 }
    "oz" => Fraction { top: 45_359_237, bottom: 16 * 100_000 }
    "lb" => Fraction { top: 45_359_237, bottom: 100_000 }
    else => none
  }
}

// So much of a nutrient weighs no more than so many grams of food, or else it's in a unit that this
// rule doesn't cover.
pub spec fn fits_in(amount: Fraction, unit: Str, grams: Fraction) -> Bool {
  unit_grams = grams_in_one(unit) else return true
  not grams.is_below(amount.times(unit_grams))
}

pub spec fn fits_in_a_gram(amount: Fraction, unit: Str) -> Bool {
  fits_in(amount, unit, Fraction { top: 1, bottom: 1 })
}

// Returns whether so much of a nutrient, in this unit, weighs more than a gram.
pub fn outweighs_a_gram(amount: Ratio, unit: Str) -> Bool {
  claim result == not fits_in_a_gram(amount.value(), unit)

  weight_unit = WeightUnit.from_name(unit) else return false

  // This runs for each nutrient of each food, so it multiplies out and reduces no fraction.
  nanograms = amount.top.mul(Nat.from_u64(weight_unit.nanograms))
  nanograms.compare(amount.bottom.mul(Nat.from_u64(WeightUnit.g.nanograms))) > 0
}

pub data Weight { grams: Positive, text: Text }

// Splits text such as "2.5 kg flour" into a weight, which is above zero, and the rest. Fails with a
// Problem for a weight such as "1.200 g", which is 1200 g where a point separates thousands.
pub fn leading_weight(text: Str, place: Place) -> (Weight, Str)? {
  (number, after_number) = try leading_number(text)
  (unit_name, rest) = after_number.cut(' ')
  unit = try WeightUnit.from_name(unit_name)
  if unit is :g | :mg and may_be_thousands(text, number) {
    fail place.problem(either_meaning(number, unit))
  }

  unit_grams = Ratio.whole(unit.nanograms).over(Ratio.whole(WeightUnit.g.nanograms))
  grams = try Positive.of(number.ratio().times(unit_grams))
  (Weight { grams, text: "{number.text()} {unit.name}" }, rest else "")
}

// The text starts with the number as it was typed, which may be with zeros that the number has
// lost.
fn may_be_thousands(text: Str, number: Numeral) -> Bool {
  number.places == 3 and text.find_or_end('.') <= 2 and not text.starts_with("0")
}

fn either_meaning(number: Numeral, unit: WeightUnit) -> Text {
  typed = number.text()
  "the point in '{typed} {unit.name}' may separate thousands; "
    + "write {number.digits} if it does, or {typed}0 if it doesn't"
}

pub fn Weight.parse(text: Str, place: Place) -> Weight? {
  (weight, rest) = try leading_weight(text, place)
  if rest.is_empty() { weight } else { none }
}

// Writes out a sum of weights in full. Its decimals end, since each weight's do, and there are no
// more of them than its bottom has bits.
pub fn grams_text(grams: Ratio) -> Text {
  step = Numeral { digits: Nat.from_u64(1), places: grams.bottom.bit_length() }
  "{round_to(grams, step).text().without_trailing_zeros()} g"
}

pub type Share = Ratio where not Ratio.whole(1).is_below(it)

// Reads a share of a whole, written either as "70%" or as "0.7".
pub fn parse_share(text: Str) -> Share? {
  (number, rest) = try leading_number(text)
  match rest {
    "" => Share.of(number.ratio())
    "%" => Share.of(number.ratio().over(Ratio.whole(100)))
    else => none
  }
}
