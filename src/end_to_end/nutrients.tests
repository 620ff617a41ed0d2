// A nutrient's unit and bands, and what cooking does to it.
import server/scenarios { CommandResult }
import /src/helpers { fat_section }
import /src/main { run_on }
import ./outcomes { label_text, refused }

test "a value with a Greek mu suits a nutrient with a micro sign" with scenarios {
  book = """
    nutrient Vitamin D
      unit: \u{b5}g
      otherwise: round to 0.1
    ingredient milk
      Vitamin D: 1.2 \u{3bc}g
    ingredient oats
      Vitamin D: 0 \u{b5}g
    recipe Porridge
      # recipe from the old card
      150 g milk
    #  10 g oil
      50 g oats
      cooked weight: unchanged
      serving: 100 g
    # recipe Topping
    #   50 g peanuts
      # cooked weight: unchanged
    """
  expect run_on(book) == CommandResult {
    stdout: label_text("Porridge", "100 g", ("Vitamin D", "0.9 \u{b5}g"), "milk, oats"),
  }
}

test "a value in another unit than its nutrient's is refused, and not converted" with scenarios {
  book = """
    {fat_section(step: "0.1")}
    ingredient oats
      Fat: 7000 mg
    recipe Porridge
      100 g oats
      cooked weight: unchanged
      serving: 50 g
    """
  expect run_on(book) == refused("book.txt:5: 'Fat' is measured in g, not mg")
}

test "each loss counts at its own stage, even with the nutrient written last" with scenarios {
  book = """
    recipe Soup
      250 g sauce
      250 g tomatoes
      cooked weight: 400 g
      keeps Vitamin C: 50%
      serving: 100 g
    recipe sauce
      1 kg tomatoes
      5000 mg salt
      cooked weight: 0.5 kg
      keeps Vitamin C: 0.7
    ingredient tomatoes
      Vitamin C: 14 mg
    ingredient salt
      Vitamin C: 0 mg
    nutrient Vitamin C
      unit: mg
      otherwise: round to 0.5
    """
  working = """

    In a serving, before rounding:
      Vitamin C  10.5000  mg

    Weight going into a serving:
      tomatoes  187.5000  g
      salt        0.6250  g

    """
  printed = label_text("Soup", "100 g", ("Vitamin C", "10.5 mg"), "tomatoes, salt") + working
  expect run_on(book, "--working") == CommandResult { stdout: printed }
}

test "a loss of a nutrient that isn't defined is refused" with scenarios {
  book = """
    {fat_section(step: "0.1")}
    ingredient oats
      Fat: 7 g
    recipe Porridge
      100 g oats
      cooked weight: unchanged
      serving: 50 g
      keeps Fta: 50%
    """
  expect run_on(book) == refused("book.txt:10: there's no nutrient named 'Fta'")
}
