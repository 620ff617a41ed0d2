// The columns that a panel can have, and what each one says of a nutrient.
import big { Nat }
import ./numbers { Numeral, Step, round_to, spells }
import ./nutrient { Nutrient }
import ./ratio { Fraction, Positive, Ratio }

pub table Column | word: Str | heading: Str {
  serving        | "serving" | "Per serving"
  hundred_grams  | "100g"    | "Per 100 g"
  pack           | "pack"    | "Per pack"
  daily          | "daily"   | "% Daily Value"
}

// The plain panel has each nutrient's amount in a serving. `--columns` asks for a table instead.
pub type Layout = plain | table(List<Column>)

// Reads a list such as "100g,serving". Returns none if a name is empty, unknown or repeated.
pub fn parse_list(list: Str) -> List<Column>? {
  var chosen = List<Column>()
  for word in list.split(',') {
    column = try Column.all.first_where(one => one.word == word)
    if chosen.has(column) { return none }
    chosen.push(column)
  }

  chosen
}

// The grams in a recipe's serving and in its pack.
pub data Portions { serving: Positive, pack: Positive? }

// The text is what the nutrient's bands make of this exact amount.
spec fn is_amount(text: [u8], nutrient: Nutrient, exact: Fraction) -> Bool {
  any amount: Ratio {
    amount.value().equals(exact) and nutrient.bands.is_printed_as(amount, nutrient.unit, text)
  }
}

// The share lies between half a percent below this one (included) and half above it (left out).
spec fn is_nearest_percent(percent: Int, share: Fraction) -> Bool {
  not share.is_below(Fraction { top: 2 * percent - 1, bottom: 200 })
    and share.is_below(Fraction { top: 2 * percent + 1, bottom: 200 })
}

spec fn is_percentage(text: [u8], share: Fraction) -> Bool {
  end = text.size - 1
  end > 0 and text[end] == '%' and any number: Numeral {
    number.places == 0
      and spells(text[..end], number)
      and is_nearest_percent(number.digits.value(), share)
  }
}

// What a column says of a food that has so much of the nutrient in each gram.
pub spec fn is_cell(
  text: [u8],
  column: Column,
  nutrient: Nutrient,
  per_gram: Fraction,
  portions: Portions,
) -> Bool {
  in_serving = per_gram.times(portions.serving.value())
  match column {
    :serving => is_amount(text, nutrient, in_serving)
    :hundred_grams => is_amount(text, nutrient, per_gram.times(Fraction { top: 100, bottom: 1 }))
    :pack =>
      portions.pack is some(grams) and is_amount(text, nutrient, per_gram.times(grams.value()))
    :daily => match nutrient.daily_value {
      some(daily_value) => is_percentage(text, in_serving.over(daily_value.value()))
      none => text.size == 0
    }
  }
}

// Each cell starts from the exact amount in a gram of the food, and sees no other cell.
pub fn Column.cell(self, nutrient: Nutrient, per_gram: Ratio, portions: Portions) -> Text {
  claim is_cell(result, self, nutrient, per_gram.value(), portions)

  match self {
    :serving => amount_cell(nutrient, per_gram, portions.serving)
    :hundred_grams => amount_cell(nutrient, per_gram, Ratio.whole(100))
    :pack => {
      grams = portions.pack else panic("a recipe with no pack was refused")
      amount_cell(nutrient, per_gram, grams)
    }
    :daily => {
      daily_value = nutrient.daily_value else return ""
      percent_cell(per_gram, portions.serving, daily_value)
    }
  }
}

fn amount_cell(nutrient: Nutrient, per_gram: Ratio, grams: Positive) -> Text {
  claim is_amount(result, nutrient, per_gram.value().times(grams.value()))

  nutrient.bands.describe(per_gram.times(grams), nutrient.unit)
}

fn percent_cell(per_gram: Ratio, grams: Positive, daily_value: Positive) -> Text {
  spec exact = per_gram.value().times(grams.value()).over(daily_value.value())
  claim is_percentage(result, exact)

  share = per_gram.times(grams).over(daily_value)
  percent = round_to(share.times(Ratio.whole(100)), one_percent())
  prove share.value().equals(exact)
  prove is_nearest_percent(percent.digits.value(), share.value())
  proof nearest_percent_is_exact(percent.digits.value(), share.value(), exact)
  "{percent.text()}%"
}

fn one_percent() -> Step { Numeral { digits: Nat.from_u64(1), places: 0 } }

proof fn nearest_percent_is_exact(percent: Int, share: Fraction, exact: Fraction) {
  require share.bottom > 0, exact.bottom > 0, share.equals(exact)
  claim is_nearest_percent(percent, share) == is_nearest_percent(percent, exact)
}
