// Commas, semicolons and colons, in names and other text.
import server/scenarios { CommandResult }
import /src/helpers { fat_section, small_pantry }
import /src/main { run_on }
import ./outcomes { label_text, refused }

test "a listed name may have a colon, and its comma brings semicolons" with scenarios {
  book = """
    {fat_section(step: "0.5")}
    ingredient blue top
      listed as: milk, whole
      Fat: 4 g
    ingredient E330
      listed as: acid: citric acid
      Fat: 0 g
    recipe Paneer
      10 g E330
      990 g blue top
      cooked weight: 250 g
      serving: 50 g
    """
  printed = label_text("Paneer", "50 g", ("Fat", "8.0 g"), "milk, whole; acid: citric\nacid")
  expect run_on(book) == CommandResult { stdout: printed }
}

test "a full-width comma in a name brings semicolons" with scenarios {
  book = """
    {fat_section()}
    recipe Noodles
      98 g a
      2 g 盐
      cooked weight: unchanged
      serving: 100 g
    ingredient a
      listed as: 小麦粉，强力
      Fat: 2 g
    ingredient 盐
      Fat: 0 g
    """
  printed = label_text("Noodles", "100 g", ("Fat", "2 g"), "小麦粉，强力; 盐")
  expect run_on(book) == CommandResult { stdout: printed }
}

test "an ingredient's name can't have a semicolon" with scenarios {
  recipes = """
    ingredient milk, whole
      Fat: 3 g
    ingredient salt; iodized
      Fat: 0 g
    recipe Salted milk
      99 g milk, whole
      1 g salt; iodized
      cooked weight: unchanged
      serving: 100 g
    """
  expect run_on("{recipes}\n{small_pantry}") == refused(
    "book.txt:3: an ingredient's name can't have a semicolon, which would split the list"
  )
}

test "a semicolon in a listed name stops even a label that doesn't use it" with scenarios {
  book = """
    {fat_section(step: "0.5")}
    ingredient mix 4
      listed as: salt; pepper
      Fat: 0 g
    ingredient oats
      Fat: 6 g
    recipe Porridge
      100 g oats
      cooked weight: unchanged
      serving: 40 g
    """
  expect run_on(book) == refused(
    "book.txt:5: an ingredient's name can't have a semicolon, which would split the list"
  )
}

test "a full-width semicolon in a name is refused" with scenarios {
  book = """
    {fat_section()}
    recipe Noodles
      98 g flour
      2 g b
      cooked weight: unchanged
      serving: 100 g
    ingredient flour
      Fat: 2 g
    ingredient b
      listed as: 盐；海
      Fat: 0 g
    """
  message = "an ingredient's name can't have a semicolon, which would split the list"
  expect run_on(book) == refused("book.txt:12: {message}")
}

test "names, wordings and measures may have colons, in a file with tabs and CR LF" with scenarios {
  book = """
    \u{feff}nutrient 18:3 acids
    \tunit : g
    \tunder 0.1: print "none: really"
    \totherwise : round to 0.01
    nutrient listed as
    \tunit: mg
    \tunder 5: print "low: under 5"
    \totherwise: round to 1
    ingredient mix: seeds
    \t18:3 acids: 9 g
    \tListed as: 4 mg
    recipe Sprinkle
    \t200g   mix: seeds
    \tcooked weight : 160 g
    \tkeeps 18:3 acids: 0.5
    \tmeasure: 2 scoops: level
    \tserving: 20 g
    """
  printed = """
    Sprinkle
    ========================================
    Nutrition Facts
    Serving size      2 scoops: level (20 g)
    ----------------------------------------
    Amount per serving
    18:3 acids                        1.13 g
    listed as                   low: under 5
    ========================================
    Ingredients: mix: seeds

    """
  expect run_on("{book}\n".replace("\n", "\r\n")) == CommandResult { stdout: printed }
}
