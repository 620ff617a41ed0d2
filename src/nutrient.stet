// A nutrient's section, which has its unit, its rounding bands, its daily value and what it's a
// part of.
import ./bands { Band, Bands, Limit, Style }
import ./fields { Field }
import ./names { Mention, unit_key }
import ./numbers { Numeral, Step, leading_number }
import ./problems { Place, wrong_unit }
import ./ratio { Positive }
import ./sections { Section }

pub data Nutrient { unit: Text, bands: Bands, daily_value: Positive?, whole: Mention? }

// A `daily value` line, which may come before the unit that it has to match.
data DailyValue { amount: Positive, unit: Text, place: Place }

// Fails with the section's first Problem.
pub fn Nutrient.parse(section: Section) -> Nutrient {
  var unit: Text? = none, limited = List<Band>(), otherwise: Style? = none
  var daily: DailyValue? = none, whole: Mention? = none
  for line in section.body {
    field = Field.parse(line, _ => true) else fail line.place.problem(expected_line)
    match field.label {
      "unit" if unit is not none => fail field.place.problem("the unit is given twice")
      "unit" => unit = unit_in(field)
      "daily value" => field.set_once(edit daily, daily_value_in(field))
      "part of" => field.set_once(edit whole, whole_in(field))
      _ if otherwise is not none => fail field.place.problem("no band can come after 'otherwise'")
      "otherwise" => otherwise = style_in(field)
      else => limited.push(band_in(field, earlier: limited))
    }
  }

  place = section.heading.place
  found_unit = unit else fail place.problem("this nutrient needs a unit, as in 'unit: mg'")
  last_style = otherwise
    else fail place.problem("this nutrient needs a last band, as in 'otherwise: round to 1'")

  if daily is some(value) and unit_key(value.unit) != unit_key(found_unit) {
    fail value.place.problem(wrong_unit(none, found_unit, given: value.unit))
  }

  Nutrient {
    unit: found_unit,
    bands: Bands { limited, otherwise: last_style },
    daily_value: daily?.amount,
    whole,
  }
}

const expected_line =
  "expected 'unit:', 'daily value:', 'part of:', 'under NUMBER:', 'up to NUMBER:' or 'otherwise:'"

fn unit_in(field: Field) -> Text {
  if field.value.is_empty() {
    fail field.place.problem("expected a unit, as in 'unit: mg'")
  }

  field.value
}

fn daily_value_in(field: Field) -> DailyValue {
  if leading_number(field.value) is some((number, unit))
      and not unit.is_empty()
      and Positive.of(number.ratio()) is some(amount) {
    return DailyValue { amount, unit, place: field.place }
  }

  fail field.place.problem("expected an amount above zero and a unit, as in 'daily value: 78 g'")
}

fn whole_in(field: Field) -> Mention {
  if field.value.is_empty() {
    fail field.place.problem("expected a nutrient, as in 'part of: Fat'")
  }

  Mention(field.value, field.place)
}

fn band_in(field: Field, earlier: [Band]) -> Band {
  limit = parse_limit(field.label) else fail field.place.problem(expected_line)
  if not limit.can_follow(earlier) {
    fail field.place.problem("no amount can fall in this band; list bands from lowest to highest")
  }

  Band { limit, style: style_in(field) }
}

fn parse_limit(label: Str) -> Limit? {
  number = try (label.strip_prefix("under ") else label.strip_prefix("up to "))
  Limit { amount: (try Numeral.parse(number)).ratio(), is_included: label.starts_with("up to ") }
}

fn style_in(field: Field) -> Style {
  if field.value.strip_prefix("round to ") is some(number) {
    if Numeral.parse(number) is some(numeral) and Step.of(numeral) is some(step) {
      return :round_to(step)
    }

    fail field.place.problem("expected a step above zero, with no unit, as in 'round to 0.5'")
  }

  if field.value.strip_prefix("print \"")?.strip_suffix("\"") is some(wording)
      and not wording.is_blank() {
    return :wording(wording)
  }

  fail field.place.problem("expected 'round to STEP' or 'print \"WORDING\"'")
}
