// The `listed as` line.
import server/scenarios { CommandResult }
import /src/helpers { fat_section }
import /src/main { run_on }
import ./outcomes { label_text, refused }

test "the list and the working have the listed names, however deep they're used" with scenarios {
  book = """
    {fat_section(step: "0.5")}
    ingredient flour T55 25 kg sack
      listed as: wheat flour
      Fat: 1 g
    ingredient butter block 80
      Fat: 80 g
      listed as: butter
    ingredient apples
      Fat: 0 g
    recipe pastry
      300 g flour T55 25 kg sack
      200 g butter block 80
      cooked weight: unchanged
    recipe Pie
      250 g pastry
      400 g apples
      cooked weight: 500 g
      serving: 100 g
    """
  working = """

    In a serving, before rounding:
      Fat  16.3000  g

    Weight going into a serving:
      apples       80.0000  g
      wheat flour  30.0000  g
      butter       20.0000  g

    """
  printed = label_text("Pie", "100 g", ("Fat", "16.5 g"), "apples, wheat flour, butter") + working
  expect run_on(book, "--working") == CommandResult { stdout: printed }
}

test "two sacks of wheat flour are listed once, ahead of the sugar that outweighs each"
    with scenarios {
  book = """
    {fat_section(step: "0.5")}
    ingredient T55
      listed as: wheat flour
      Fat: 1 g
    ingredient T150
      listed as: wheat flour
      Fat: 3 g
    ingredient sugar
      Fat: 0 g
    recipe crumb
      600 g T150
      cooked weight: 500 g
    recipe Biscuit
      400 g sugar
      300 g T55
      250 g crumb
      cooked weight: 900 g
      serving: 90 g
    """
  working = """

    In a serving, before rounding:
      Fat  1.2000  g

    Weight going into a serving:
      wheat flour  60.0000  g
      sugar        40.0000  g

    """
  expect run_on(book, "--working") == CommandResult {
    stdout: label_text("Biscuit", "90 g", ("Fat", "1.0 g"), "wheat flour, sugar") + working,
  }
}

test "the printed names break a tie, and a heading's comma brings no semicolons" with scenarios {
  book = """
    {fat_section(step: "0.5")}
    ingredient bin 1, halves
      listed as: Walnuts
      Fat: 60 g
    ingredient bin 2
      listed as: dates
      Fat: 0 g
    ingredient oats
      Fat: 6 g
    recipe Bar
      100 g bin 1, halves
      100 g bin 2
      100 g oats
      cooked weight: unchanged
      serving: 30 g
    """
  printed = label_text("Bar", "30 g", ("Fat", "6.5 g"), "dates, oats, Walnuts")
  expect run_on(book) == CommandResult { stdout: printed }
}

test "a recipe can't use a listed name" with scenarios {
  book = """
    {fat_section(step: "0.5")}
    ingredient T55
      listed as: wheat flour
      Fat: 1 g
    recipe Bread
      500 g wheat flour
      cooked weight: unchanged
      serving: 50 g
    """
  expect run_on(book) == refused("book.txt:8: there's no ingredient or recipe named 'wheat flour'")
}

test "a message calls an ingredient by its heading's name" with scenarios {
  book = """
    {fat_section(step: "0.5")}
    ingredient T55
      listed as: wheat flour
    recipe Bread
      500 g T55
      cooked weight: unchanged
      serving: 50 g
    """
  expect run_on(book) == refused("book.txt:4: 'T55' has no value for 'Fat'")
}

test "a second listed name stops even a label that doesn't use it" with scenarios {
  book = """
    {fat_section(step: "0.5")}
    ingredient T55
      listed as: wheat flour
      Fat: 1 g
      listed as: flour
    ingredient oats
      Fat: 6 g
    recipe Porridge
      100 g oats
      cooked weight: unchanged
      serving: 40 g
    """
  expect run_on(book) == refused("book.txt:7: 'listed as' is given twice")
}
