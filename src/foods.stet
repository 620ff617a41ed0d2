// The sections for raw ingredients and recipes, as they're written. The names in them aren't looked
// up until a label needs them. Each `parse` fails with its section's first Problem.
import ./names { has_semicolon, key_of }
import ./numbers {
  AmbiguousWeight, Numeral, Share, Weight, leading_number, leading_weight, parse_share,
}
import ./problems { Place }
import ./ratio { Positive, Ratio }
import ./sections { Line, Section }

// A use of the name of a nutrient or a food. Names are compared by `key`.
pub data Mention { name: Text, key: Text, place: Place }

pub fn mention(name: Str, line: Line) -> Mention {
  Mention { name, key: key_of(name), place: line.place }
}

pub data Value { nutrient: Mention, amount: Ratio, unit: Text }

// `values` are for `per_grams` of the ingredient, and are found by their nutrient's key.
pub data Ingredient { per_grams: Positive, values: Map<Text, Value>, listed_as: Text? }

pub fn Ingredient.parse(section: Section) -> Ingredient {
  var per: Weight? = none, values = Map<Text, Value>(), listed_as: Text? = none
  for line in section.body {
    if words_after("listed as", line) is some(words) {
      if key_of(words).is_empty() { fail line.place.problem(expected_listed_name) }
      check_listable(words, line.place)
      set_once(edit listed_as, words, "listed as", line)
      continue
    }

    (label, value) = labeled(line) else fail line.place.problem(expected_value)
    nutrient = mention(label, line)
    if label == "per" {
      set_once(edit per, weight_in(value, line), "per", line)
    } else if values.has(nutrient.key) {
      fail line.place.problem("'{label}' is given twice")
    } else if leading_number(value) is some((number, unit)) and not unit.is_empty() {
      values[nutrient.key] = Value { nutrient, amount: number.ratio(), unit }
    } else {
      fail line.place.problem(expected_value)
    }
  }

  Ingredient { per_grams: per?.grams else Ratio.whole(100), values, listed_as }
}

// Fails if the ingredient list couldn't show this name as one ingredient.
pub fn check_listable(name: Str, place: Place) {
  if has_semicolon(name) {
    fail place.problem("an ingredient's name can't have a semicolon, which would split the list")
  }
}

const expected_value = "expected a nutrient, an amount and a unit, as in 'Fat: 0.2 g'"
const expected_listed_name = "expected some words, as in 'listed as: wheat flour'"

pub data Use { food: Mention, grams: Positive }
pub data Retention { nutrient: Mention, kept: Share }
pub type CookedWeight = weighed(Weight) | unchanged
pub data Cooked { weight: CookedWeight, place: Place }
pub data Pack { grams: Positive, place: Place }

// `retentions` are found by their nutrient's key.
pub data Recipe {
  uses: List<Use>,
  cooked: Cooked?,
  retentions: Map<Text, Retention>,
  serving: Weight?,
  measure: Text? = none,
  pack: Pack? = none,
}

pub fn Recipe.parse(section: Section) -> Recipe {
  var recipe = Recipe { uses: [], cooked: none, retentions: Map(), serving: none }
  for line in section.body {
    weighed = leading_weight(line.text) catch e { fail line.place.problem(either_meaning(e)) }
    if weighed is some((weight, name)) and not name.is_empty() {
      recipe.uses.push(Use { food: mention(name, line), grams: weight.grams })
      continue
    }

    if words_after("measure", line) is some(words) {
      if key_of(words).is_empty() { fail line.place.problem(expected_measure) }
      set_once(edit recipe.measure, words, "measure", line)
      continue
    }

    (label, value) = labeled(line) else fail line.place.problem(expected_use)
    if label == "cooked weight" {
      weight: CookedWeight = if value == "unchanged" {
        :unchanged
      } else {
        :weighed(weight_in(value, line))
      }

      set_once(edit recipe.cooked, Cooked { weight, place: line.place }, label, line)
    } else if label == "serving" {
      set_once(edit recipe.serving, weight_in(value, line), label, line)
    } else if label == "pack" {
      pack = Pack { grams: weight_in(value, line).grams, place: line.place }
      set_once(edit recipe.pack, pack, label, line)
    } else if label.strip_prefix("keeps ") is some(name) {
      nutrient = mention(name, line)
      if recipe.retentions.has(nutrient.key) { fail line.place.problem("'{label}' is given twice") }
      kept = parse_share(value) else fail line.place.problem(expected_share)
      recipe.retentions[nutrient.key] = Retention { nutrient, kept }
    } else {
      fail line.place.problem(expected_label)
    }
  }

  if recipe.pack is some(pack)
      and recipe.serving is some(serving)
      and pack.grams.is_below(serving.grams) {
    fail pack.place.problem("a pack has to hold at least one serving of {serving.text}")
  }

  recipe
}

const expected_weight = "expected a weight above zero in mg, g, kg, oz or lb"
const expected_use = "{expected_weight} and then a food, as in '250 g flour'"

const expected_label =
  "expected 'cooked weight:', 'keeps NUTRIENT:', 'serving:', 'measure:' or 'pack:'"

const expected_measure = "expected some words, as in 'measure: 1 slice'"
const expected_share = "expected a share from 0% to 100%, or from 0 to 1"

// Splits at the last colon, since a nutrient such as "18:3 fatty acids" has one in its name.
fn labeled(line: Line) -> (Str, Str)? {
  (label, value) = line.text.cut_last(':')
  (label.trim(), (try value).trim())
}

// Returns none unless the line has this label. The words may have colons of their own.
fn words_after(label: Str, line: Line) -> Str? {
  (start, words) = line.text.cut(':')
  if start.trim() == label { (try words).trim() } else { none }
}

fn weight_in(text: Str, line: Line) -> Weight {
  weight = Weight.parse(text) catch e { fail line.place.problem(either_meaning(e)) }
  weight else fail line.place.problem(expected_weight)
}

fn either_meaning(weight: AmbiguousWeight) -> Text {
  typed = weight.number.text()
  "the point in '{typed} {weight.unit}' may separate thousands; "
    + "write {weight.number.digits} if it does, or {typed}0 if it doesn't"
}

pub fn set_once<T>(edit slot: T?, take value: T, label: Str, line: Line) {
  if slot is not none { fail line.place.problem("'{label}' is given twice") }
  slot = value
}
