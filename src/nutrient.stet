// A nutrient's section, which has its unit, its rounding bands, its daily value and what it's a
// part of.
import ./bands { Band, Bands, Limit, Style }
import ./foods { Mention, mention, set_once }
import ./names { unit_key }
import ./numbers { Numeral, Step, leading_number }
import ./problems { Place }
import ./ratio { Positive }
import ./sections { Line, Section }

pub data Nutrient { unit: Text, bands: Bands, daily_value: Positive?, whole: Mention? }

// A `daily value` line, which may come before the unit that it has to match.
data DailyValue { amount: Positive, unit: Text, place: Place }

// Fails with the section's first Problem.
pub fn Nutrient.parse(section: Section) -> Nutrient {
  var unit: Text? = none, limited = List<Band>(), otherwise: Style? = none
  var daily: DailyValue? = none, whole: Mention? = none
  for line in section.body {
    (label, some(rest)) = line.text.cut(':') else fail line.place.problem(expected_line)
    value = rest.trim()
    if label.trim() == "unit" {
      if unit is not none { fail line.place.problem("the unit is given twice") }
      if value.is_empty() { fail line.place.problem("expected a unit, as in 'unit: mg'") }
      unit = value
    } else if label.trim() == "daily value" {
      set_once(edit daily, parse_daily_value(value, line.place), "daily value", line)
    } else if label.trim() == "part of" {
      if value.is_empty() {
        fail line.place.problem("expected a nutrient, as in 'part of: Fat'")
      }

      set_once(edit whole, mention(value, line), "part of", line)
    } else if otherwise is not none {
      fail line.place.problem("no band can come after 'otherwise'")
    } else if label.trim() == "otherwise" {
      otherwise = parse_style(value, line.place)
    } else {
      limit = parse_limit(label.trim()) else fail line.place.problem(expected_line)
      if not limit.can_follow(limited) {
        fail line.place.problem(
          "no amount can fall in this band; list bands from lowest to highest"
        )
      }

      limited.push(Band { limit, style: parse_style(value, line.place) })
    }
  }

  place = section.heading.place
  found_unit = unit else fail place.problem("this nutrient needs a unit, as in 'unit: mg'")
  last_style = otherwise
    else fail place.problem("this nutrient needs a last band, as in 'otherwise: round to 1'")

  if daily is some(given) and unit_key(given.unit) != unit_key(found_unit) {
    fail given.place.problem("this nutrient is measured in {found_unit}, not {given.unit}")
  }

  Nutrient {
    unit: found_unit,
    bands: Bands { limited, otherwise: last_style },
    daily_value: daily?.amount,
    whole,
  }
}

const expected_line =
  "expected 'unit:', 'daily value:', 'part of:', 'under NUMBER:', 'up to NUMBER:' or 'otherwise:'"

fn parse_daily_value(text: Str, place: Place) -> DailyValue {
  if leading_number(text) is some((number, unit))
      and not unit.is_empty()
      and Positive.of(number.ratio()) is some(amount) {
    return DailyValue { amount, unit, place }
  }

  fail place.problem("expected an amount above zero and a unit, as in 'daily value: 78 g'")
}

fn parse_limit(label: Str) -> Limit? {
  number = try (label.strip_prefix("under ") else label.strip_prefix("up to "))
  Limit { amount: (try Numeral.parse(number)).ratio(), is_included: label.starts_with("up to ") }
}

fn parse_style(text: Str, place: Place) -> Style {
  if text.strip_prefix("round to ") is some(number) {
    if Numeral.parse(number) is some(numeral) and Step.of(numeral) is some(step) {
      return :round_to(step)
    }

    fail place.problem("expected a step above zero, with no unit, as in 'round to 0.5'")
  }

  if text.strip_prefix("print \"")?.strip_suffix("\"") is some(wording) and not wording.is_blank() {
    return :wording(wording)
  }

  fail place.problem("expected 'round to STEP' or 'print \"WORDING\"'")
}
