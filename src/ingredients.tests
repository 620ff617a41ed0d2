import ./dish { Food }
import ./helpers { exactly, made, raw }

fn ranking(foods: List<Food>, grams: Str) -> Text {
  ingredient_list(Dish { foods }, exactly(grams))
    .map(item => "{item.name} {item.grams.top}/{item.grams.bottom}")
    .join(", ")
}

test "an ingredient of several subrecipes is listed once, by its combined weight" {
  foods: List<Food> = [
    raw("butter"),
    raw("flour"),
    raw("milk"),
    made([(0, 30), (1, 50)], 80),
    made([(0, 30), (2, 40)], 70),
    made([(3, 80), (4, 70)], 150),
  ]
  expect ranking(foods, "150") == "butter 60/1, flour 50/1, milk 40/1"
}

test "a fraction of a batch counts for that fraction of its raw weights" {
  sauce = made([(0, 1000)], 500)
  foods: List<Food> = [raw("tomatoes"), raw("pasta"), sauce, made([(2, 250), (1, 400)], 600)]
  expect ranking(foods, "600") == "tomatoes 500/1, pasta 400/1"
  expect ranking(foods, "100") == "tomatoes 250/3, pasta 200/3"
}

test "a tie goes by name, whatever its case" {
  foods: List<Food> = [raw("Salt"), raw("basil"), raw("oil"), made([(0, 5), (1, 5), (2, 5)], 15)]
  expect ranking(foods, "15") == "basil 5/1, oil 5/1, Salt 5/1"
}

fn sack(listed_name: Str) -> Food { Food { ..raw("a sack"), listed_name } }

test "foods that are listed by one name are ranked together, even if it's another's heading" {
  second = each(sack("flour"), raw("flour"))
  foods: List<Food> = [sack("flour"), raw("sugar"), second, made([(0, 30), (1, 40), (2, 20)], 90)]
  expect ranking(foods, "90") == "flour 50/1, sugar 40/1"
}

test "a name's spellings count as one, and their order doesn't decide which is printed" {
  other = each("sea salt", "Sea s\u{ad}alt")
  (a, b) = each(("Sea salt", other), (other, "Sea salt"))
  foods: List<Food> = [sack(a), sack(b), raw("oil"), made([(0, 1), (1, 2), (2, 3)], 6)]
  expect ranking(foods, "6") == "oil 3/1, Sea salt 3/1"
}

test "the spelling with the most capitals in a row is printed, whatever comes first or weighs most" {
  best_first: [Str] = [
    "free RANGE egg", "Free range EGG", "free range EGG", "Free Range Egg", "free range egg",
  ]
  (a, b, c) = (each(0..5), each(0..5), each(0..5))
  foods = [a, b, c].map(at => sack(best_first[at])) + [made([(0, 1), (1, 2), (2, 3)], 6)]
  expect ranking(foods, "6") == "{best_first[min(a, min(b, c))]} 6/1"
}
