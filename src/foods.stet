// The sections for raw ingredients and recipes, as they're written. The names in them aren't looked
// up until a label needs them. Each `parse` fails with its section's first Problem.
import ./fields { Field }
import ./names { Mention, has_semicolon }
import ./numbers { Numeral, Share, Weight, leading_number, leading_weight, parse_share }
import ./problems { Place }
import ./ratio { Positive, Ratio }
import ./sections { Section }

pub data Value { nutrient: Mention, amount: Ratio, unit: Text }

// `values` are for `per_grams` of the ingredient, and are found by their nutrient's key.
pub data Ingredient { per_grams: Positive, values: Map<Text, Value>, listed_as: Text? }

pub fn Ingredient.parse(section: Section) -> Ingredient {
  var per: Weight? = none, values = Map<Text, Value>(), listed_as: Text? = none
  for line in section.body {
    field =
      Field.parse(line, label => label == "listed as") else fail line.place.problem(expected_value)
    match field.label {
      "listed as" => field.set_once(edit listed_as, listed_name_in(field))
      "per" => field.set_once(edit per, weight_in(field))
      else => add_value(edit values, field)
    }
  }

  Ingredient { per_grams: per?.grams else Ratio.whole(100), values, listed_as }
}

fn add_value(edit values: Map<Text, Value>, field: Field) {
  nutrient = Mention(field.label, field.place)
  if values.has(nutrient.key) { fail field.given_twice() }
  (number, unit) = leading_number(field.value) else fail field.place.problem(expected_value)
  if unit.is_empty() { fail field.place.problem(expected_value) }
  values[nutrient.key] = Value { nutrient, amount: number.ratio(), unit }
}

fn listed_name_in(field: Field) -> Text {
  name = field.words(example: "wheat flour")
  check_listable(name, field.place)
  name
}

// Fails if the ingredient list couldn't show this name as one ingredient.
pub fn check_listable(name: Str, place: Place) {
  if has_semicolon(name) {
    fail place.problem("an ingredient's name can't have a semicolon, which would split the list")
  }
}

const expected_value = "expected a nutrient, an amount and a unit, as in 'Fat: 0.2 g'"

pub data Use { food: Mention, grams: Positive }
pub data Retention { nutrient: Mention, kept: Share }
pub type CookedWeight = weighed(Weight) | unchanged
pub data Cooked { weight: CookedWeight, place: Place }
pub data Pack { grams: Positive, place: Place }

// `retentions` are found by their nutrient's key.
pub data Recipe {
  uses: List<Use>,
  cooked: Cooked?,
  retentions: Map<Text, Retention>,
  serving: Weight?,
  measure: Text? = none,
  pack: Pack? = none,
}

pub fn Recipe.parse(section: Section) -> Recipe {
  var recipe = Recipe { uses: [], cooked: none, retentions: Map(), serving: none }
  for line in section.body {
    if leading_weight(line.text, line.place) is some((weight, name)) and not name.is_empty() {
      recipe.uses.push(Use { food: Mention(name, line.place), grams: weight.grams })
    } else {
      field =
        Field.parse(line, label => label == "measure") else fail line.place.problem(expected_use)
      recipe.add_field(field)
    }
  }

  if recipe.pack is some(pack)
      and recipe.serving is some(serving)
      and pack.grams.is_below(serving.grams) {
    fail pack.place.problem("a pack has to hold at least one serving of {serving.text}")
  }

  recipe
}

fn Recipe.add_field(edit self, field: Field) {
  match field.label {
    "cooked weight" => field.set_once(edit @cooked, cooked_in(field))
    "serving" => field.set_once(edit @serving, weight_in(field))
    "measure" => field.set_once(edit @measure, field.words(example: "1 slice"))
    "pack" => field.set_once(edit @pack, Pack { grams: weight_in(field).grams, place: field.place })
    else => @add_retention(field)
  }
}

fn Recipe.add_retention(edit self, field: Field) {
  name = field.label.strip_prefix("keeps ") else fail field.place.problem(expected_label)
  nutrient = Mention(name, field.place)
  if @retentions.has(nutrient.key) { fail field.given_twice() }
  kept = parse_share(field.value) else fail field.place.problem(expected_share)
  @retentions[nutrient.key] = Retention { nutrient, kept }
}

fn cooked_in(field: Field) -> Cooked {
  weight: CookedWeight = if field.value == "unchanged" {
    :unchanged
  } else {
    :weighed(weight_in(field))
  }

  Cooked { weight, place: field.place }
}

const expected_weight = "expected a weight above zero in mg, g, kg, oz or lb"
const expected_use = "{expected_weight} and then a food, as in '250 g flour'"

const expected_label =
  "expected 'cooked weight:', 'keeps NUTRIENT:', 'serving:', 'measure:' or 'pack:'"

const expected_share = "expected a share from 0% to 100%, or from 0 to 1"

fn weight_in(field: Field) -> Weight {
  Weight.parse(field.value, field.place) else fail field.place.problem(expected_weight)
}
