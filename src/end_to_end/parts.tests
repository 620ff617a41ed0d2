// Nutrients that are a part of another.
import server/scenarios { CommandResult }
import /src/helpers { fat_section }
import /src/main { run_on }
import ./outcomes { refused }

test "a part that's apart from its whole is refused" with scenarios {
  book = """
    {fat_section(step: "0.1")}
    nutrient Protein
      unit: g
      otherwise: round to 0.1
    nutrient Saturated fat
      unit: g
      part of: Fat
      otherwise: round to 0.1
    recipe Mince
      1 kg beef
      cooked weight: 800 g
      serving: 100 g
    ingredient beef
      Fat: 20 g
      Protein: 17 g
      Saturated fat: 8 g
    """
  expect run_on(book)
    == refused("book.txt:9: only the parts of 'Fat' can come between it and this nutrient")
}

test "a part keeps its whole's share, unless it has a line of its own" with scenarios {
  book = """
    nutrient Carbohydrate
      unit: g
      otherwise: round to 0.1
    nutrient Sugars
      unit: g
      part of: Carbohydrate
      otherwise: round to 0.1
    nutrient Added sugars
      unit: g
      part of: Sugars
      otherwise: round to 0.1
    nutrient Fiber
      unit: g
      part of: Carbohydrate
      otherwise: round to 0.1
    recipe Bun
      900 g flour
      100 g sugar
      cooked weight: unchanged
      keeps Carbohydrate: 90%
      keeps Sugars: 50%
      serving: 100 g
      measure: 1 bun
      pack: 225 g
    ingredient flour
      Carbohydrate: 70 g
      Sugars: 2 g
      Added sugars: 0 g
      Fiber: 4 g
    ingredient sugar
      Carbohydrate: 100 g
      Sugars: 100 g
      Added sugars: 100 g
      Fiber: 0 g
    """
  printed = """
    Bun
    ========================================
    Nutrition Facts
    Serving size               1 bun (100 g)
    Servings per pack              about 2.5
    ----------------------------------------
    Amount per serving
    Carbohydrate                      65.7 g
      Sugars                           5.9 g
        Added sugars                   5.0 g
      Fiber                            3.2 g
    ========================================
    Ingredients: flour, sugar

    """
  expect run_on(book) == CommandResult { stdout: printed }
}

test "a batch with more of a part than of its whole is refused, even if it's diluted later"
    with scenarios {
  book = """
    {fat_section(step: "0.1")}
    nutrient Saturated fat
      unit: g
      part of: Fat
      otherwise: round to 0.1
    recipe browned beef
      1 kg beef
      cooked weight: 800 g
      keeps Fat: 30%
      keeps Saturated fat: 80%
    recipe Pie
      400 g browned beef
      100 g oil
      cooked weight: unchanged
      serving: 100 g
    ingredient beef
      Fat: 20 g
      Saturated fat: 8 g
    ingredient oil
      Fat: 100 g
      Saturated fat: 10 g
    """
  message = "'browned beef' would hold more 'Saturated fat' than 'Fat', which it's a part of"
  expect run_on(book) == refused("book.txt:10: {message}")
}
