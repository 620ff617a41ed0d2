import ./helpers { exactly, problems_in, section_of }
import ./names { key_of }

test "an ingredient's values are for 100 g unless it says otherwise" {
  oil = ingredient_of(["FAT: 100g", "18:3 acids: 0.7 g"])
  expect oil.per_grams == exactly("100")
  expect oil.values["fat"].amount == exactly("100") and oil.values["fat"].unit == "g"
  expect oil.values["18:3 acids"].amount == exactly("0.7")
  expect ingredient_of(["per: 30 g"]).per_grams == exactly("30")
}

fn ingredient_of(lines: [Str]) -> Ingredient { Ingredient.parse(section_of(lines)) }

test "a value needs an amount that isn't negative, and a unit" {
  line = each("Fat 1 g", "Fat:", "Fat: 1", "Fat: -1 g", "Fat: 1,5 g", "Fat: trace")
  expect problems_in(() => ingredient_of([line])) == ["f:2: {expected_value}"]
}

expect problems_in(() => ingredient_of(["Fat: 1 g", "fat: 2 g"])) == ["f:3: 'fat' is given twice"]
expect problems_in(() => ingredient_of(["per: 1 g", "per: 2 g"])) == ["f:3: 'per' is given twice"]
expect problems_in(() => ingredient_of(["per: 0 g"])) == ["f:2: {expected_weight}"]

test "a listed name is any words, anywhere in its section, and is no nutrient's value" {
  words =
    each("wheat flour", "milk, whole", "acid: citric acid", "5 g", "Fat: 5 g", "per: 5 g", ":")
  var lines: List<Str> = ["per: 30 g", "Fat: 1 g"]
  plain = ingredient_of(lines)
  expect plain.listed_as is none

  line = "listed as{each(": ", ":", " : ")}{words}"
  lines.insert(each(0..=2), line)
  listed = ingredient_of(lines)
  expect listed.listed_as == words and listed.per_grams == plain.per_grams
  expect listed.values.keys() == ["fat"] and listed.values["fat"].amount == exactly("1")
}

test "a listed name needs something that can be seen, and can't have a semicolon" {
  expect problems_in(() => ingredient_of([each("listed as:", "listed as: \u{200b} \u{ad}")]))
    == ["f:2: expected some words, as in 'listed as: wheat flour'"]
  expect problems_in(() => ingredient_of(["listed as: salt{each(";", "\u{37e}")} pepper"]))
    == ["f:2: an ingredient's name can't have a semicolon, which would split the list"]
}

expect problems_in(() => ingredient_of(["listed as: a", "listed as: a"]))
  == ["f:3: 'listed as' is given twice"]

expect problems_in(() => ingredient_of(["listed as flour"])) == ["f:2: {expected_value}"]

test "a nutrient whose name is only like 'listed as' still gets its value" {
  name = each("Listed as", "listed ash", "listed as fat")
  ingredient = ingredient_of(["{name}: 1 g"])
  expect ingredient.listed_as is none and ingredient.values.keys() == [key_of(name)]
}

test "a recipe has components, a cooked weight, losses and a serving" {
  sauce = recipe_of([
    "1.2 kg Plum Tomatoes",
    "5 g mix: herbs",
    "cooked weight: 900 g",
    "keeps Vitamin C: 70%",
    "serving: 4 oz",
  ])
  expect sauce.uses.map(use => use.food.key) == ["plum tomatoes", "mix: herbs"]
  expect sauce.uses[0].grams == exactly("1200")
  expect sauce.cooked?.weight == :weighed(Weight { grams: exactly("900"), text: "900 g" })
  expect sauce.retentions["vitamin c"].kept == exactly("0.7")
  expect sauce.serving?.text == "4 oz"
  expect recipe_of(["cooked weight: unchanged"]).cooked?.weight == :unchanged
}

fn recipe_of(lines: [Str]) -> Recipe { Recipe.parse(section_of(lines)) }

test "a component needs a weight and a name" {
  expect problems_in(() => recipe_of([each("2 eggs", "0 g salt", "250 g", "flour")]))
    == ["f:2: {expected_use}"]
}

test "nothing but a component can be given twice" {
  (label, value) = each(
    ("cooked weight", "1 g"),
    ("serving", "1 g"),
    ("keeps Fat", "1"),
    ("measure", "1 cup"),
    ("pack", "1 g"),
  )
  line = "{label}: {value}"
  expect problems_in(() => recipe_of([line, line])) == ["f:3: '{label}' is given twice"]
}

expect problems_in(() => recipe_of(["cooked weight: 0 g"])) == ["f:2: {expected_weight}"]
expect problems_in(() => recipe_of(["keeps Fat: 70"])) == ["f:2: {expected_share}"]

expect problems_in(() => recipe_of(["serves: 4"]))
  == ["f:2: expected 'cooked weight:', 'keeps NUTRIENT:', 'serving:', 'measure:' or 'pack:'"]

test "a measure is any words, but not none" {
  words = each("1 slice", "250 g", "2 scoops: level", "½ cup (heaped):")
  expect recipe_of(["measure{each("", " ")}: {words}"]).measure == words
  expect problems_in(() => recipe_of([each("measure:", "measure: \u{200b}")]))
    == ["f:2: expected some words, as in 'measure: 1 slice'"]
}

test "a pack holds at least one serving, whichever line comes first" {
  (just_enough, too_little) = ("pack: 453.59237 g", "pack: 453.59236999999999999999 g")
  expect problems_in(() => recipe_of([just_enough, "serving: 1 lb"])) == []
  message = "a pack has to hold at least one serving of 1 lb"
  expect problems_in(() => recipe_of([too_little, "serving: 1 lb"])) == ["f:2: {message}"]
  expect problems_in(() => recipe_of(["serving: 1 lb", too_little])) == ["f:3: {message}"]
}

expect problems_in(() => recipe_of(["pack: 1 g"])) == []

test "a pack is a weight above zero" {
  expect problems_in(() => recipe_of([
    each("pack:", "pack: 0 g", "pack: 6", "pack: 6 buns", "pack: 1 kg net"),
  ])) == ["f:2: {expected_weight}"]
}
