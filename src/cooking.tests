import ./helpers { exactly, fraction, made, raw }

fn in_100_grams(foods: List<Food>) -> Ratio {
  amounts_per_gram(Dish { foods }, 0)[foods.size - 1].times(exactly("100"))
}

test "losing water concentrates a nutrient, and taking it up dilutes it" {
  expect in_100_grams([raw("tomatoes", "0.1"), made([(0, 1000)], 500)]) == exactly("20")
  expect in_100_grams([raw("rice", "0.8"), made([(0, 100)], 300)]) == fraction(80, 3)
}

test "a subrecipe's loss counts once, and only against what's in the subrecipe" {
  tomatoes = raw("tomatoes", "0.1")
  spinach = raw("spinach", "0.3")
  sauce = made([(0, 1000)], 500, kept: "0.5")

  // The sauce brings 10 and the spinach 30.
  expect in_100_grams([tomatoes, spinach, sauce, made([(2, 100), (1, 100)], 200)]) == exactly("20")

  // Baking then takes its share of both.
  baked = made([(2, 100), (1, 100)], 160, kept: "0.8")
  expect in_100_grams([tomatoes, spinach, sauce, baked]) == exactly("20")
}

test "a third of a batch, tripled again, comes back exactly" {
  foods: List<Food> = [raw("salt", "0.05"), made([(0, 100)], 300), made([(1, 300)], 100)]
  expect in_100_grams(foods) == exactly("5")
}
