// Comments, and notes at the end of a line.
import server/scenarios { CommandResult }
import /src/helpers { fat_section, small_pantry }
import /src/main { run_on }
import ./outcomes { label_text, refused }

test "the lines under a commented-out heading don't join the recipe above" with scenarios {
  recipes = """
    recipe Porridge
      50 g oats
      cooked weight: unchanged
      serving: 50 g

    # recipe Topping
      50 g peanuts
    """
  expect run_on("{recipes}\n{small_pantry}")
    == refused("book.txt:7: this line is indented, but there's no heading above it")
}

test "a recipe whose serving is commented out may keep its measure and its pack" with scenarios {
  book = """
    {fat_section(step: "0.5")}
    ingredient runner grade 2
      listed as: peanuts
      Fat: 50 g
    recipe roasted
      1 kg runner grade 2
      cooked weight: 800 g
    #  serving: 30 g
      measure: 1 handful
      pack: 200 g
    recipe Peanut butter
      400 g roasted
      cooked weight: unchanged
      serving: 32 g
    """
  printed = label_text("Peanut butter", "32 g", ("Fat", "20.0 g"), "peanuts")
  expect run_on(book) == CommandResult { stdout: printed }
}

test "a note after a listed name is refused" with scenarios {
  book = """
    {fat_section()}
    recipe Bread
      500 g T55
      cooked weight: unchanged
      serving: 100 g
    ingredient T55
      listed as: wheat flour # ask the mill
      Fat: 1 g
    """
  message = "a comment needs its own line; if the # is part of the text, join it to a word"
  expect run_on(book) == refused("book.txt:9: {message}")
}
