// The columns that a panel can have, and what each one says of a nutrient.
import big { Nat }
import ./numbers { Numeral, Step, round_to }
import ./nutrient { Nutrient }
import ./ratio { Positive, Ratio }

pub table Column | word: Str | heading: Str {
  serving        | "serving" | "Per serving"
  hundred_grams  | "100g"    | "Per 100 g"
  pack           | "pack"    | "Per pack"
  daily          | "daily"   | "% Daily Value"
}

// Reads a list such as "100g,serving". Returns none if a name is empty, unknown or repeated.
pub fn parse_list(list: Str) -> List<Column>? {
  var chosen = List<Column>()
  for word in list.split(',') {
    column = try Column.all.first_where(one => one.word == word)
    if chosen.has(column) { return none }
    chosen.push(column)
  }

  chosen
}

// The grams in a recipe's serving and in its pack.
pub data Portions { serving: Positive, pack: Positive? }

// Each cell starts from the exact amount in a gram of the food, and sees no other cell.
pub fn Column.cell(self, nutrient: Nutrient, per_gram: Ratio, portions: Portions) -> Text {
  match self {
    :serving => amount_cell(nutrient, per_gram, portions.serving)
    :hundred_grams => amount_cell(nutrient, per_gram, Ratio.whole(100))
    :pack => {
      grams = portions.pack else panic("a recipe with no pack was refused")
      amount_cell(nutrient, per_gram, grams)
    }
    :daily => {
      daily_value = nutrient.daily_value else return ""
      percent_cell(per_gram.times(portions.serving), daily_value)
    }
  }
}

fn amount_cell(nutrient: Nutrient, per_gram: Ratio, grams: Positive) -> Text {
  nutrient.bands.describe(per_gram.times(grams), nutrient.unit)
}

fn percent_cell(amount: Ratio, daily_value: Positive) -> Text {
  "{round_to(amount.over(daily_value).times(Ratio.whole(100)), one_percent()).text()}%"
}

fn one_percent() -> Step { Numeral { digits: Nat.from_u64(1), places: 0 } }
