// How a weight is read, and the limits on a cooked weight and on what a food can hold.
import server/scenarios { CommandResult }
import /src/helpers { fat_section, small_pantry }
import /src/main { run_on }
import ./outcomes { label_text, refused }

test "a weight whose point may separate thousands is refused" with scenarios {
  book = """
    {fat_section()}
    recipe Chili
      400 g beef
      1.200 g tomatoes
      5 g salt
      cooked weight: unchanged
      serving: 100 g
    ingredient beef
      Fat: 20 g
    ingredient tomatoes
      Fat: 0 g
    ingredient salt
      Fat: 0 g
    """
  message =
    "the point in '1.200 g' may separate thousands; write 1200 if it does, or 1.2000 if it doesn't"
  expect run_on(book) == refused("book.txt:6: {message}")
}

test "three places that can't mean thousands are read, and a # that's joined to text is text"
    with scenarios {
  book = """
    {fat_section()}
    recipe Sausage #2
      1.250 kg pork
      333.333 g water
      1.2000 g cure #1
      0.125 g dye
      # was 1.200 g # too salty
      cooked weight: unchanged
      serving: 100 g
    ingredient pork
      Fat: 12.345 g
    ingredient water
      Fat: 0 g
    ingredient cure #1
      Fat: 0 g
    ingredient dye
      listed as: Red #40
      Fat: 0 g
    """
  printed = label_text("Sausage #2", "100 g", ("Fat", "10 g"), "pork, water, cure #1, Red\n#40")
  expect run_on(book) == CommandResult { stdout: printed }
}

test "a cooked weight in the wrong unit is refused" with scenarios {
  peanuts = """
    recipe Roast peanuts
      500 g peanuts
      cooked weight: 450 kg
      serving: 50 g
    """
  broth = """
    recipe Broth
      1490 g water
      10 g oats
      cooked weight: 1.4 g
      serving: 50 g
    """
  expect run_on("{peanuts}\n{small_pantry}")
    == refused("book.txt:3: a cooked weight of 450 kg is more than 50 times the 500 g that went in")
  expect run_on("{broth}\n{small_pantry}")
    == refused("book.txt:4: a cooked weight of 1.4 g is less than 1/50 of the 1500 g that went in")
}

test "a batch with more fat than it weighs is refused, even if it's diluted later" with scenarios {
  recipes = """
    recipe Porridge
      900 g oats
      10 g hot oil
      cooked weight: unchanged
      serving: 50 g
    recipe hot oil
      1000 g oil
      cooked weight: 100 g
    """
  expect run_on("{recipes}\n{small_pantry}")
    == refused("book.txt:8: 'hot oil' would hold more 'Fat' than it weighs")
}

test "an ingredient with more sodium than it weighs is refused" with scenarios {
  book = """
    nutrient Sodium
      unit: mg
      otherwise: round to 10
    ingredient oats
      Sodium: 2 mg
    ingredient salt
      per: 1 oz
      Sodium: 38758 mg
    recipe Porridge
      99 g oats
      1 g salt
      cooked weight: unchanged
      serving: 50 g
    """
  expect run_on(book) == refused("book.txt:8: 'salt' would hold more 'Sodium' than it weighs")
}

test "a batch that's just at a limit has a label, and one that's unused isn't judged"
    with scenarios {
  recipes = """
    recipe Essence
      4990 g water
      10 g oats
      cooked weight: 100 g
      serving: 1 kg
    recipe Gruel
      10 g oats
      cooked weight: 500 g
      serving: 1 kg
    recipe Fried oil
      1 kg oil
      cooked weight: 900 g
      keeps Fat: 90%
      serving: 14 g
    recipe unfinished
      1 kg oil
      cooked weight: 1 g
    """
  labels = [
    label_text("Essence", "1 kg", ("Fat", "7 g"), "water, oats"),
    label_text("Gruel", "1 kg", ("Fat", "1 g"), "oats"),
    label_text("Fried oil", "14 g", ("Fat", "14 g"), "oil"),
  ]
  expect run_on("{recipes}\n{small_pantry}") == CommandResult { stdout: labels.join("\n") }
}
