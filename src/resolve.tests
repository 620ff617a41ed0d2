import ./book { SourceFile }
import ./helpers { exactly, fat_section, problems_in }

const pantry = """
  {fat_section()}
  ingredient oil
    per: 10 g
    fat: 9 g
  """

fn pie(recipes: Str) -> Dish {
  files = [
    SourceFile { name: "pantry", contents: pantry },
    SourceFile { name: "f", contents: recipes },
  ]
  dish_for(Book.parse(files), "pie")
}

fn recipe(name: Str, components: [Str]) -> Text {
  "recipe {name}\n{components.map(component => "  5 g {component}\n").join("")}  cooked weight: unchanged\n"
}

test "each food comes once, after its components, wherever it was defined" {
  dish = pie(recipe("pie", ["OIL", "crust", "crust"]) + recipe("crust", ["oil"]))
  expect dish.foods.map(food => food.name) == ["oil", "crust", "pie"]
  expect dish.foods[0].source == :raw([exactly("0.9")])
  expect dish.foods[2].source is :made(batch)
    and batch.components.map(component => component.food) == [0, 1, 1]
    and batch.cooked_grams == exactly("15")
    and batch.kept == [exactly("1")]
}

test "missing data is reported all at once, and never taken for zero" {
  recipes = """
    recipe pie
      5 g lard
      5 g suet
      5 g ghee
      5 g air
      keeps Fta: 50%
    recipe air
    ingredient lard
      Fta: 99 g
    ingredient ghee
      Fat: 99 mg
    """
  expect problems_in(() => pie(recipes)).sorted() == [
    "f:11: 'Fat' is measured in g, not mg",
    "f:1: 'pie' needs 'cooked weight:', with a weight or 'unchanged'",
    "f:3: there's no ingredient or recipe named 'suet'",
    "f:6: there's no nutrient named 'Fta'",
    "f:7: 'air' has nothing in it",
    "f:8: 'lard' has no value for 'Fat'",
    "f:9: there's no nutrient named 'Fta'",
  ]
}

test "a circle is spelled out" {
  expect problems_in(() => pie(recipe("pie", ["oil", "pie"])))
    == ["f:1: circular recipe: pie -> pie"]
  recipes = recipe("pie", ["stock"])
    + recipe("stock", ["soup"])
    + recipe("soup", ["gravy"])
    + recipe("gravy", ["stock"])
  expect problems_in(() => pie(recipes))
    == ["f:10: circular recipe: gravy -> stock -> soup -> gravy"]
}

test "gaps and circles in foods that aren't used don't matter" {
  expect problems_in(
    () => pie(recipe("pie", ["oil"]) + recipe("loop", ["loop", "x"]) + "ingredient lard")
  ) == []
}

test "a cooked weight may be just 50 times what went in, or a fiftieth of it, in any unit" {
  (components, at_limit, past_limit) = each(
    (("4 g", "6 g"), "500 g", "500.000000000000000000001 g"),
    (("4 kg", "1000 g"), "0.1 kg", "99999.999999999999999999 mg"),
    (("1 oz", "1 lb"), "850 oz", "53.126 lb"),
    (("3 lb", "2 oz"), "1 oz", "28.349523124 g"),
    (("0.001 mg", "0.001 mg"), "0.1 mg", "0.11 mg"),
  )
  start = """
    ingredient water
      Fat: 0 g
    recipe pie
      {components.0} water
      {components.1} water
      cooked weight:
    """
  expect problems_in(() => pie("{start} {at_limit}")) == []
  expect problems_in(() => pie("{start} {past_limit}")) is [problem]
    and problem.starts_with("f:6: a cooked weight of {past_limit} is ")
}

test "a greater change can be written as two recipes" {
  recipes = """
    recipe pie
      500 g gruel
      cooked weight: 25 kg
    recipe gruel
      10 g oil
      cooked weight: 500 g
    """
  expect problems_in(() => pie(recipes)) == []
}

test "a slip is reported along with missing data" {
  recipes = """
    recipe pie
      1 lb lard
      1 mg suet
      cooked weight: 1 mg
    ingredient lard
      Fat: 810 g
    """
  expect problems_in(() => pie(recipes)).sorted() == [
    "f:3: there's no ingredient or recipe named 'suet'",
    "f:4: a cooked weight of 1 mg is less than 1/50 of the 453.59337 g that went in",
    "f:6: 'lard' would hold more 'Fat' than it weighs",
  ]
}
