import ./helpers { exactly }
import ./ingredients { Listed }
import ./label { Row }

test "the panel widens for a long row, lines up wide characters and wraps the ingredients" {
  amount = exactly("1")
  label = Label {
    title: "Miso soup",
    serving: "8 oz",
    rows: [
      Row { name: "食塩", unit: "g", amount, printed: "1.0 g" },
      Row { name: "Fiber", unit: "g", amount, printed: "not a significant source of any fiber" },
    ],
    ingredients: ["water", "white miso", "silken tofu", "spring onions"].map(name => Listed {
      name,
      grams: amount,
    }),
  }

  expect draw(label) == """
    Miso soup
    ============================================
    Nutrition Facts
    Serving size                            8 oz
    --------------------------------------------
    Amount per serving
    食塩                                   1.0 g
    Fiber  not a significant source of any fiber
    ============================================
    Ingredients: water, white miso, silken tofu,
    spring onions

    """
}

test "semicolons separate the ingredients if a name has a comma" {
  ingredients = ["flour, wheat", "salt"].map(name => Listed { name, grams: exactly("1") })
  label = Label { title: "Dough", serving: "2 g", rows: [], ingredients }
  expect draw(label).ends_with("\nIngredients: flour, wheat; salt\n")
}
