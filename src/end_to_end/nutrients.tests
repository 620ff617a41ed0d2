// A nutrient's unit and bands, and what cooking does to it.
import server/scenarios { CommandResult }
import /src/main { run_on }
import ./outcomes { label_text }

test "a value with a Greek mu suits a nutrient with a micro sign" with scenarios {
  book = """
    nutrient Vitamin D
      unit: \u{b5}g
      otherwise: round to 0.1
    ingredient milk
      Vitamin D: 1.2 \u{3bc}g
    ingredient oats
      Vitamin D: 0 \u{b5}g
    recipe Porridge
      # recipe from the old card
      150 g milk
    #  10 g oil
      50 g oats
      cooked weight: unchanged
      serving: 100 g
    # recipe Topping
    #   50 g peanuts
      # cooked weight: unchanged
    """
  expect run_on(book) == CommandResult {
    stdout: label_text("Porridge", "100 g", ("Vitamin D", "0.9 \u{b5}g"), "milk, oats"),
  }
}
