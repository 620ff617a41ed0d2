// These tests run the real main on a simulated machine.
import tasks
import server/scenarios { CommandResult, run_command, start_command, write_file }
import ./columns { Column }
import ./helpers { fat_section }

const nutrients: Str = embed "../examples/nutrients.txt"
const pantry: Str = embed "../examples/pantry.txt"
const lasagna: Str = embed "../examples/lasagna.txt"
const chili: Str = embed "../examples/pack/chili.txt"

fn with_examples(scene: fn()) {
  files = [("nutrients", nutrients), ("pantry", pantry), ("lasagna", lasagna)]
  scenarios.run(main, autostart: false, files: files.map(x => (x.0, x.1.bytes)), scene)
}

// Worked out apart from the program. Butter only outweighs parmesan when both sauces are counted.
const lasagna_label = """
  Lasagna
  ========================================
  Nutrition Facts
  Serving size                       250 g
  ----------------------------------------
  Amount per serving
  Energy                          520 kcal
  Fat                                 27 g
  Protein                             24 g
  Sodium                            740 mg
  Vitamin C                        11.8 mg
  ========================================
  Ingredients: tomatoes, milk, ground
  beef, pasta sheets, butter, parmesan,
  flour, salt

  """

test "the lasagna's label, whatever the order of the files" with scenarios {
  with_examples(() => {
    expect run_command("nutrients pantry lasagna") == CommandResult { stdout: lasagna_label }
    expect run_command("lasagna pantry nutrients -r lasagna")
      == CommandResult { stdout: lasagna_label }
  })
}

test "--working shows the figures behind the label" with scenarios {
  working = """

    In a serving, before rounding:
      Energy     ~522.7254  kcal
      Fat         ~26.5817  g
      Protein     ~24.3574  g
      Sodium     ~742.8418  mg
      Vitamin C    11.7600  mg

    Weight going into a serving:
      tomatoes      150.0000  g
      milk          ~83.3333  g
      ground beef    62.5000  g
      pasta sheets  ~41.6667  g
      butter        ~11.6667  g
      parmesan       10.0000  g
      flour          ~6.6667  g
      salt           ~1.3333  g

    """
  with_examples(() => {
    expect run_command("nutrients pantry lasagna --working")
      == CommandResult { stdout: lasagna_label + working }
  })
}

test "one faulty recipe stops every label, unless it's left out" with scenarios {
  with_examples(() => {
    write_file("pie", "recipe pie\n  5 g lard\n  serving: 5 g\n")
    expect run_command("nutrients pantry lasagna pie") == CommandResult {
      exit_code: 1,
      stderr: "pie:1: 'pie' needs 'cooked weight:', with a weight or 'unchanged'\n"
        + "pie:2: there's no ingredient or recipe named 'lard'\n",
    }

    expect run_command("nutrients pantry lasagna pie --recipe Lasagna")
      == CommandResult { stdout: lasagna_label }
  })
}

test "a line that can't be read stops even a label that doesn't use it" with scenarios {
  with_examples(() => {
    write_file("pie", "recipe pie\n  serves: 4\n")
    expect run_command("nutrients pantry lasagna pie --recipe Lasagna") == CommandResult {
      exit_code: 1,
      stderr: "pie:2: expected 'cooked weight:', 'keeps NUTRIENT:', 'serving:', 'measure:' or 'pack:'\n",
    }
  })
}

test "a comment that ends in a bare CR doesn't hide the ingredient below it" with scenarios {
  with_examples(() => {
    rest = "  cooked weight: unchanged\n  serving: 5 g\n"
    write_file("roux", "recipe roux\n  5 g butter\n  # sifted\r  5 g flour\n{rest}")
    expect run_command("nutrients pantry roux")
      == CommandResult { exit_code: 1, stderr: "roux:3: this line has a control character\n" }
  })
}

test "several labels are printed whole and in order, with a blank line between them"
    with scenarios {
  with_examples(() => {
    write_file("pinch", "recipe pinch\n  1 g salt\n  cooked weight: unchanged\n  serving: 1 g\n")
    pinch_label = run_command("nutrients pantry pinch").stdout
    expect pinch_label.starts_with("pinch\n") and pinch_label.ends_with("\nIngredients: salt\n")
    expect run_command("nutrients pantry lasagna pinch")
      == CommandResult { stdout: "{lasagna_label}\n{pinch_label}" }
    expect run_command("nutrients pantry lasagna pinch -r pinch -r lasagna")
      == CommandResult { stdout: "{pinch_label}\n{lasagna_label}" }
  })
}

test "each other exit code" with scenarios {
  with_examples(() => {
    expect run_command("pantry lasagna")
      == CommandResult { exit_code: 1, stderr: "nutrition-panel: the files define no nutrient\n" }
    expect run_command("x")
      == CommandResult { exit_code: 2, stderr: "nutrition-panel: x: no such file or folder\n" }
    expect run_command("").exit_code == 2
    expect run_command("--help").stdout.contains("usage")
  })
}

test "a reader that goes away ends the tool with 141" with scenarios {
  with_examples(() => {
    process = start_command("nutrients pantry lasagna")
    process.close_output()
    expect process.wait_for_exit(1m) == 141
  })
}

const small_pantry = """
  {fat_section()}
  ingredient oil
    Fat: 100 g
  ingredient oats
    Fat: 7 g
  ingredient peanuts
    Fat: 50 g
  ingredient water
    Fat: 0 g
  """

// Runs the tool on one file, named book.txt.
fn run_on(book: Str, options: Str = "") -> CommandResult {
  var outcome: CommandResult? = none
  scenarios.run(main, autostart: false, files: [("book.txt", book.bytes)], () => {
    outcome = run_command("{options} book.txt".trim())
  })

  outcome else panic("the command has run")
}

fn refused(message: Str) -> CommandResult { CommandResult { exit_code: 1, stderr: "{message}\n" } }

test "a cooked weight in the wrong unit is refused" with scenarios {
  peanuts = """
    recipe Roast peanuts
      500 g peanuts
      cooked weight: 450 kg
      serving: 50 g
    """
  broth = """
    recipe Broth
      1490 g water
      10 g oats
      cooked weight: 1.4 g
      serving: 50 g
    """
  expect run_on("{peanuts}\n{small_pantry}")
    == refused("book.txt:3: a cooked weight of 450 kg is more than 50 times the 500 g that went in")
  expect run_on("{broth}\n{small_pantry}")
    == refused("book.txt:4: a cooked weight of 1.4 g is less than 1/50 of the 1500 g that went in")
}

test "a batch with more fat than it weighs is refused, even if it's diluted later" with scenarios {
  recipes = """
    recipe Porridge
      900 g oats
      10 g hot oil
      cooked weight: unchanged
      serving: 50 g
    recipe hot oil
      1000 g oil
      cooked weight: 100 g
    """
  expect run_on("{recipes}\n{small_pantry}")
    == refused("book.txt:8: 'hot oil' would hold more 'Fat' than it weighs")
}

test "so is an ingredient with more sodium than it weighs" with scenarios {
  book = """
    nutrient Sodium
      unit: mg
      otherwise: round to 10
    ingredient oats
      Sodium: 2 mg
    ingredient salt
      per: 1 oz
      Sodium: 38758 mg
    recipe Porridge
      99 g oats
      1 g salt
      cooked weight: unchanged
      serving: 50 g
    """
  expect run_on(book) == refused("book.txt:8: 'salt' would hold more 'Sodium' than it weighs")
}

// A label with one row, on a panel of the least width.
fn label_text(title: Str, serving: Str, row: (Str, Str), ingredients: Str) -> Text {
  (nutrient, amount) = row
  """
    {title}
    ========================================
    Nutrition Facts
    Serving size{serving.pad_start(28)}
    ----------------------------------------
    Amount per serving
    {nutrient.pad_end(20)}{amount.pad_start(20)}
    ========================================
    Ingredients: {ingredients}

    """
}

test "a batch that's just at a limit has a label, and one that's unused isn't judged"
    with scenarios {
  recipes = """
    recipe Essence
      4990 g water
      10 g oats
      cooked weight: 100 g
      serving: 1 kg
    recipe Gruel
      10 g oats
      cooked weight: 500 g
      serving: 1 kg
    recipe Fried oil
      1 kg oil
      cooked weight: 900 g
      keeps Fat: 90%
      serving: 14 g
    recipe unfinished
      1 kg oil
      cooked weight: 1 g
    """
  labels = [
    label_text("Essence", "1 kg", ("Fat", "7 g"), "water, oats"),
    label_text("Gruel", "1 kg", ("Fat", "1 g"), "oats"),
    label_text("Fried oil", "14 g", ("Fat", "14 g"), "oil"),
  ]
  expect run_on("{recipes}\n{small_pantry}") == CommandResult { stdout: labels.join("\n") }
}

test "the lines under a commented-out heading don't join the recipe above" with scenarios {
  recipes = """
    recipe Porridge
      50 g oats
      cooked weight: unchanged
      serving: 50 g

    # recipe Topping
      50 g peanuts
    """
  expect run_on("{recipes}\n{small_pantry}")
    == refused("book.txt:7: this line is indented, but there's no heading above it")
}

test "an ingredient's name can't have a semicolon" with scenarios {
  recipes = """
    ingredient milk, whole
      Fat: 3 g
    ingredient salt; iodized
      Fat: 0 g
    recipe Salted milk
      99 g milk, whole
      1 g salt; iodized
      cooked weight: unchanged
      serving: 100 g
    """
  expect run_on("{recipes}\n{small_pantry}") == refused(
    "book.txt:3: an ingredient's name can't have a semicolon, which would split the list"
  )
}

test "a value with a Greek mu suits a nutrient with a micro sign" with scenarios {
  book = """
    nutrient Vitamin D
      unit: \u{b5}g
      otherwise: round to 0.1
    ingredient milk
      Vitamin D: 1.2 \u{3bc}g
    ingredient oats
      Vitamin D: 0 \u{b5}g
    recipe Porridge
      # recipe from the old card
      150 g milk
    #  10 g oil
      50 g oats
      cooked weight: unchanged
      serving: 100 g
    # recipe Topping
    #   50 g peanuts
      # cooked weight: unchanged
    """
  expect run_on(book) == CommandResult {
    stdout: label_text("Porridge", "100 g", ("Vitamin D", "0.9 \u{b5}g"), "milk, oats"),
  }
}

// Changes one byte of the examples, or truncates them there.
test "damaged input gives labels or problems, and never a panic or a hang" (
  position: u16,
  new_byte: u8?,
) {
  is_full = each(false, true)
  var input = if is_full { copy chili.bytes } else { concat([nutrients, pantry, lasagna]) }
  layout: Layout = if is_full { :table(Column.all) } else { :plain }
  index = Int(position) % input.size
  if new_byte is some(byte) { input[index] = byte } else { input.truncate(index) }
  files = [SourceFile { name: "f", contents: input.utf8_lossy() }]
  answers = tasks.isolated(limits: tasks.Limits { cpu: :total(1s), memory: 1 << 28 }, () => {
    label.labels_for(Book.parse(files), [], layout).map(one => panel.draw(one)).size catch failure {
      match failure {
        Problems(found) => found.all.size
        Missing(_) => 1
      }
    }
  })

  expect answers > 0
}

test "a part that's apart from its whole is refused" with scenarios {
  book = """
    {fat_section(step: "0.1")}
    nutrient Protein
      unit: g
      otherwise: round to 0.1
    nutrient Saturated fat
      unit: g
      part of: Fat
      otherwise: round to 0.1
    recipe Mince
      1 kg beef
      cooked weight: 800 g
      serving: 100 g
    ingredient beef
      Fat: 20 g
      Protein: 17 g
      Saturated fat: 8 g
    """
  expect run_on(book)
    == refused("book.txt:9: only the parts of 'Fat' can come between it and this nutrient")
}

test "a part keeps its whole's share, unless it has a line of its own" with scenarios {
  book = """
    nutrient Carbohydrate
      unit: g
      otherwise: round to 0.1
    nutrient Sugars
      unit: g
      part of: Carbohydrate
      otherwise: round to 0.1
    nutrient Added sugars
      unit: g
      part of: Sugars
      otherwise: round to 0.1
    nutrient Fiber
      unit: g
      part of: Carbohydrate
      otherwise: round to 0.1
    recipe Bun
      900 g flour
      100 g sugar
      cooked weight: unchanged
      keeps Carbohydrate: 90%
      keeps Sugars: 50%
      serving: 100 g
      measure: 1 bun
      pack: 225 g
    ingredient flour
      Carbohydrate: 70 g
      Sugars: 2 g
      Added sugars: 0 g
      Fiber: 4 g
    ingredient sugar
      Carbohydrate: 100 g
      Sugars: 100 g
      Added sugars: 100 g
      Fiber: 0 g
    """
  printed = """
    Bun
    ========================================
    Nutrition Facts
    Serving size               1 bun (100 g)
    Servings per pack              about 2.5
    ----------------------------------------
    Amount per serving
    Carbohydrate                      65.7 g
      Sugars                           5.9 g
        Added sugars                   5.0 g
      Fiber                            3.2 g
    ========================================
    Ingredients: flour, sugar

    """
  expect run_on(book) == CommandResult { stdout: printed }
}

test "a batch with more of a part than of its whole is refused, even if it's diluted later"
    with scenarios {
  book = """
    {fat_section(step: "0.1")}
    nutrient Saturated fat
      unit: g
      part of: Fat
      otherwise: round to 0.1
    recipe browned beef
      1 kg beef
      cooked weight: 800 g
      keeps Fat: 30%
      keeps Saturated fat: 80%
    recipe Pie
      400 g browned beef
      100 g oil
      cooked weight: unchanged
      serving: 100 g
    ingredient beef
      Fat: 20 g
      Saturated fat: 8 g
    ingredient oil
      Fat: 100 g
      Saturated fat: 10 g
    """
  message = "'browned beef' would hold more 'Saturated fat' than 'Fat', which it's a part of"
  expect run_on(book) == refused("book.txt:10: {message}")
}

test "a wrong list of columns exits with 2, before any file is read" with scenarios {
  scenarios.run(main, autostart: false, () => {
    for list in ["", "servings", "serving,", "pack,pack"] {
      outcome = run_command("--columns={list} x")
      expect outcome.exit_code == 2 and outcome.stdout == ""
      expect outcome.stderr.contains("--columns takes")
    }
  })
}

test "columns leave the ingredients and the working as they are" with scenarios {
  with_examples(() => {
    plain = run_command("nutrients pantry lasagna --working").stdout
    full = run_command("nutrients pantry lasagna --working --columns 100g").stdout
    expect full.contains("Per 100 g\nEnergy                          210 kcal\n")
    expect full.cut_text("Ingredients:").1 == plain.cut_text("Ingredients:").1
  })
}

test "each column's amount picks its own band" with scenarios {
  book = """
    nutrient Fat
      unit: g
      daily value: 78 g
      under 0.5: print "0 g"
      under 5: round to 0.5
      otherwise: round to 1
    nutrient Protein
      unit: g
      daily value: 20 g
      under 0.5: print "0 g"
      under 1: print "less than 1 g"
      otherwise: round to 1
    nutrient Salt
      unit: g
      otherwise: round to 0.01
    recipe Crispbread
      1 kg rye flour
      cooked weight: 500 g
      serving: 10 g
      pack: 125 g
    ingredient rye flour
      Fat: 2 g
      Protein: 3 g
      Salt: 1.2 g
    """
  printed = """
    Crispbread
    ==========================================================
    Nutrition Facts
    Serving size                                          10 g
    Servings per pack                                     12.5
    ----------------------------------------------------------
             Per 100 g    Per serving  Per pack  % Daily Value
    Fat          4.0 g            0 g       5 g             1%
    Protein        6 g  less than 1 g       8 g             3%
    Salt        2.40 g         0.24 g    3.00 g
    ==========================================================
    Ingredients: rye flour

    """
  expect run_on(book, "--columns 100g,serving,pack,daily") == CommandResult { stdout: printed }
}

const fats = """
  nutrient Fat
    unit: g
    daily value: 80 g
    otherwise: round to 0.1
  nutrient Saturated fat
    unit: g
    part of: Fat
    daily value: 20 g
    otherwise: round to 0.1
  """

test "a part may end up equal to its whole, and a subrecipe's pack is for its own label"
    with scenarios {
  book = """
    {fats}
    recipe Mince
      1 kg beef
      cooked weight: 800 g
      keeps Fat: 30%
      keeps Saturated fat: 75%
      serving: 4 oz
      pack: 1 lb
    recipe Patty
      200 g Mince
      cooked weight: unchanged
      serving: 100 g
    ingredient beef
      Fat: 20 g
      Saturated fat: 8 g
    """
  printed = """
    Mince
    ========================================
    Nutrition Facts
    Serving size                        4 oz
    Servings per pack                      4
    ----------------------------------------
                               % Daily Value
    Fat                                  11%
      Saturated fat                      43%
    ========================================
    Ingredients: beef

    Patty
    ========================================
    Nutrition Facts
    Serving size                       100 g
    ----------------------------------------
                               % Daily Value
    Fat                                   9%
      Saturated fat                      38%
    ========================================
    Ingredients: beef

    """
  expect run_on(book, "--columns daily") == CommandResult { stdout: printed }
}

test "the pack column needs a pack on every label" with scenarios {
  book = """
    {fats}
    recipe Mince
      1 kg beef
      cooked weight: 800 g
      serving: 100 g
      pack: 500 g
    recipe Patty
      200 g Mince
      cooked weight: unchanged
      serving: 100 g
    ingredient beef
      Fat: 20 g
      Saturated fat: 8 g
    """
  expect run_on(book, "--columns serving,pack")
    == refused("book.txt:15: 'Patty' needs a 'pack:' line for the pack column")
}

test "no column can be named twice" with scenarios {
  book = """
    {fats}
    recipe Mince
      1 kg beef
      cooked weight: 800 g
      serving: 100 g
    ingredient beef
      Fat: 20 g
      Saturated fat: 8 g
    """
  repeated = run_on(book, "--columns serving,100g,serving")
  expect repeated.exit_code == 2 and repeated.stdout == ""
}

test "the full panel for a pack of chili" with scenarios {
  printed = """
    Chili
    ================================================================
    Nutrition Facts
    Serving size                                       1 cup (250 g)
    Servings per pack                                        about 3
    ----------------------------------------------------------------
                     Per serving  % Daily Value  Per 100 g  Per pack
    Energy              260 kcal                  100 kcal  770 kcal
    Fat                     15 g            19%        6 g      44 g
      Saturated fat          6 g            30%      2.5 g      18 g
    Sodium                590 mg            25%     230 mg   1730 mg
    ================================================================
    Ingredients: tomatoes, beef, salt

    """
  expect run_on(chili, "--columns serving,daily,100g,pack") == CommandResult { stdout: printed }
}

test "a semicolon in a listed name stops even a label that doesn't use it" with scenarios {
  book = """
    {fat_section(step: "0.5")}
    ingredient mix 4
      listed as: salt; pepper
      Fat: 0 g
    ingredient oats
      Fat: 6 g
    recipe Porridge
      100 g oats
      cooked weight: unchanged
      serving: 40 g
    """
  expect run_on(book) == refused(
    "book.txt:5: an ingredient's name can't have a semicolon, which would split the list"
  )
}

test "so does a second listed name" with scenarios {
  book = """
    {fat_section(step: "0.5")}
    ingredient T55
      listed as: wheat flour
      Fat: 1 g
      listed as: flour
    ingredient oats
      Fat: 6 g
    recipe Porridge
      100 g oats
      cooked weight: unchanged
      serving: 40 g
    """
  expect run_on(book) == refused("book.txt:7: 'listed as' is given twice")
}

test "a recipe can't use a listed name" with scenarios {
  book = """
    {fat_section(step: "0.5")}
    ingredient T55
      listed as: wheat flour
      Fat: 1 g
    recipe Bread
      500 g wheat flour
      cooked weight: unchanged
      serving: 50 g
    """
  expect run_on(book) == refused("book.txt:8: there's no ingredient or recipe named 'wheat flour'")
}

test "a message calls an ingredient by its heading's name" with scenarios {
  book = """
    {fat_section(step: "0.5")}
    ingredient T55
      listed as: wheat flour
    recipe Bread
      500 g T55
      cooked weight: unchanged
      serving: 50 g
    """
  expect run_on(book) == refused("book.txt:4: 'T55' has no value for 'Fat'")
}

test "the list and the working have the listed names, however deep they're used" with scenarios {
  book = """
    {fat_section(step: "0.5")}
    ingredient flour T55 25 kg sack
      listed as: wheat flour
      Fat: 1 g
    ingredient butter block 80
      Fat: 80 g
      listed as: butter
    ingredient apples
      Fat: 0 g
    recipe pastry
      300 g flour T55 25 kg sack
      200 g butter block 80
      cooked weight: unchanged
    recipe Pie
      250 g pastry
      400 g apples
      cooked weight: 500 g
      serving: 100 g
    """
  working = """

    In a serving, before rounding:
      Fat  16.3000  g

    Weight going into a serving:
      apples       80.0000  g
      wheat flour  30.0000  g
      butter       20.0000  g

    """
  printed = label_text("Pie", "100 g", ("Fat", "16.5 g"), "apples, wheat flour, butter") + working
  expect run_on(book, "--working") == CommandResult { stdout: printed }
}

test "the printed names break a tie, and a heading's comma brings no semicolons" with scenarios {
  book = """
    {fat_section(step: "0.5")}
    ingredient bin 1, halves
      listed as: Walnuts
      Fat: 60 g
    ingredient bin 2
      listed as: dates
      Fat: 0 g
    ingredient oats
      Fat: 6 g
    recipe Bar
      100 g bin 1, halves
      100 g bin 2
      100 g oats
      cooked weight: unchanged
      serving: 30 g
    """
  printed = label_text("Bar", "30 g", ("Fat", "6.5 g"), "dates, oats, Walnuts")
  expect run_on(book) == CommandResult { stdout: printed }
}

test "a listed name may have a colon, and its comma brings semicolons" with scenarios {
  book = """
    {fat_section(step: "0.5")}
    ingredient blue top
      listed as: milk, whole
      Fat: 4 g
    ingredient E330
      listed as: acid: citric acid
      Fat: 0 g
    recipe Paneer
      10 g E330
      990 g blue top
      cooked weight: 250 g
      serving: 50 g
    """
  printed = label_text("Paneer", "50 g", ("Fat", "8.0 g"), "milk, whole; acid: citric\nacid")
  expect run_on(book) == CommandResult { stdout: printed }
}

test "a recipe whose serving is commented out may keep its measure and its pack" with scenarios {
  book = """
    {fat_section(step: "0.5")}
    ingredient runner grade 2
      listed as: peanuts
      Fat: 50 g
    recipe roasted
      1 kg runner grade 2
      cooked weight: 800 g
    #  serving: 30 g
      measure: 1 handful
      pack: 200 g
    recipe Peanut butter
      400 g roasted
      cooked weight: unchanged
      serving: 32 g
    """
  printed = label_text("Peanut butter", "32 g", ("Fat", "20.0 g"), "peanuts")
  expect run_on(book) == CommandResult { stdout: printed }
}

test "two sacks of wheat flour are listed once, ahead of the sugar that outweighs each"
    with scenarios {
  book = """
    {fat_section(step: "0.5")}
    ingredient T55
      listed as: wheat flour
      Fat: 1 g
    ingredient T150
      listed as: wheat flour
      Fat: 3 g
    ingredient sugar
      Fat: 0 g
    recipe crumb
      600 g T150
      cooked weight: 500 g
    recipe Biscuit
      400 g sugar
      300 g T55
      250 g crumb
      cooked weight: 900 g
      serving: 90 g
    """
  working = """

    In a serving, before rounding:
      Fat  1.2000  g

    Weight going into a serving:
      wheat flour  60.0000  g
      sugar        40.0000  g

    """
  expect run_on(book, "--working") == CommandResult {
    stdout: label_text("Biscuit", "90 g", ("Fat", "1.0 g"), "wheat flour, sugar") + working,
  }
}

test "a Turkish or a Greek name is listed once, in capitals or not" with scenarios {
  book = """
    {fat_section()}
    recipe Kek
      30 g a
      30 g b
      40 g un
      cooked weight: unchanged
      serving: 100 g
    recipe Pudding
      30 g c
      30 g d
      40 g ρύζι
      cooked weight: unchanged
      serving: 100 g
    recipe Kurabiye
      30 g f
      30 g e
      40 g un
      cooked weight: unchanged
      serving: 100 g
    ingredient a
      listed as: İncir
      Fat: 1 g
    ingredient b
      listed as: incir
      Fat: 1 g
    ingredient un
      Fat: 1 g
    ingredient c
      listed as: γάλα
      Fat: 4 g
    ingredient d
      listed as: ΓΑΛΑ
      Fat: 4 g
    ingredient ρύζι
      Fat: 0 g
    ingredient e
      listed as: FINDIK
      Fat: 50 g
    ingredient f
      listed as: Fındık
      Fat: 50 g
    """
  labels = [
    label_text("Kek", "100 g", ("Fat", "1 g"), "incir, un"),
    label_text("Pudding", "100 g", ("Fat", "2 g"), "ΓΑΛΑ, ρύζι"),
    label_text("Kurabiye", "100 g", ("Fat", "30 g"), "FINDIK, un"),
  ]
  expect run_on(book) == CommandResult { stdout: labels.join("\n") }
}

test "the kind of apostrophe or hyphen doesn't tell names apart, but a Latin accent does"
    with scenarios {
  book = """
    {fat_section()}
    recipe Pie
      30 g cow\u{2019}s milk
      30 g b
      28 g c
      28 g d
      44 g pâte
      40 g pâté
      cooked weight: unchanged
      serving: 100 g
    ingredient cow's milk
      Fat: 4 g
    ingredient b
      listed as: cow\u{2019}s milk
      Fat: 4 g
    ingredient c
      listed as: all\u{2011}purpose flour
      Fat: 0 g
    ingredient d
      listed as: all-purpose flour
      Fat: 0 g
    ingredient pâte
      Fat: 20 g
    ingredient pâté
      Fat: 30 g
    """
  printed =
    label_text("Pie", "100 g", ("Fat", "12 g"), "cow's milk, all-purpose\nflour, pâte, pâté")
  expect run_on(book) == CommandResult { stdout: printed }
}

test "a second supplier's spelling doesn't take the capitals off an allergen" with scenarios {
  book = """
    {fat_section()}
    recipe Custard
      50 g a
      10 g b
      8 g c
      30 g d
      1 g salt
      1 g e
      cooked weight: unchanged
      serving: 100 g
    recipe Drink
      100 g a
      cooked weight: unchanged
      serving: 100 g
    ingredient a
      listed as: Skimmed milk
      Fat: 0 g
    ingredient b
      listed as: skimmed MILK
      Fat: 0 g
    ingredient c
      listed as: free range EGG
      Fat: 10 g
    ingredient d
      listed as: Free Range Egg
      Fat: 10 g
    ingredient salt
      Fat: 0 g
    ingredient e
      listed as: Salt
      Fat: 0 g
    """
  labels = [
    label_text("Custard", "100 g", ("Fat", "4 g"), "skimmed MILK, free range\nEGG, Salt"),
    label_text("Drink", "100 g", ("Fat", "0 g"), "Skimmed milk"),
  ]
  expect run_on(book) == CommandResult { stdout: labels.join("\n") }
}

test "a weight whose point may separate thousands is refused" with scenarios {
  book = """
    {fat_section()}
    recipe Chili
      400 g beef
      1.200 g tomatoes
      5 g salt
      cooked weight: unchanged
      serving: 100 g
    ingredient beef
      Fat: 20 g
    ingredient tomatoes
      Fat: 0 g
    ingredient salt
      Fat: 0 g
    """
  message =
    "the point in '1.200 g' may separate thousands; write 1200 if it does, or 1.2000 if it doesn't"
  expect run_on(book) == refused("book.txt:6: {message}")
}

test "other numbers with three places are read, and a # that's joined to text is text"
    with scenarios {
  book = """
    {fat_section()}
    recipe Sausage #2
      1.250 kg pork
      333.333 g water
      1.2000 g cure #1
      0.125 g dye
      # was 1.200 g # too salty
      cooked weight: unchanged
      serving: 100 g
    ingredient pork
      Fat: 12.345 g
    ingredient water
      Fat: 0 g
    ingredient cure #1
      Fat: 0 g
    ingredient dye
      listed as: Red #40
      Fat: 0 g
    """
  printed = label_text("Sausage #2", "100 g", ("Fat", "10 g"), "pork, water, cure #1, Red\n#40")
  expect run_on(book) == CommandResult { stdout: printed }
}

test "a note after a listed name is refused" with scenarios {
  book = """
    {fat_section()}
    recipe Bread
      500 g T55
      cooked weight: unchanged
      serving: 100 g
    ingredient T55
      listed as: wheat flour # ask the mill
      Fat: 1 g
    """
  message = "a comment needs its own line; if the # is part of the text, join it to a word"
  expect run_on(book) == refused("book.txt:9: {message}")
}

test "a full-width comma in a name brings semicolons" with scenarios {
  book = """
    {fat_section()}
    recipe Noodles
      98 g a
      2 g 盐
      cooked weight: unchanged
      serving: 100 g
    ingredient a
      listed as: 小麦粉，强力
      Fat: 2 g
    ingredient 盐
      Fat: 0 g
    """
  printed = label_text("Noodles", "100 g", ("Fat", "2 g"), "小麦粉，强力; 盐")
  expect run_on(book) == CommandResult { stdout: printed }
}

test "a full-width semicolon in a name is refused" with scenarios {
  book = """
    {fat_section()}
    recipe Noodles
      98 g flour
      2 g b
      cooked weight: unchanged
      serving: 100 g
    ingredient flour
      Fat: 2 g
    ingredient b
      listed as: 盐；海
      Fat: 0 g
    """
  message = "an ingredient's name can't have a semicolon, which would split the list"
  expect run_on(book) == refused("book.txt:12: {message}")
}
