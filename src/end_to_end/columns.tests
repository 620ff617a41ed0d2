// The full panel, which `--columns` asks for.
import server/scenarios { CommandResult }
import /src/main { chili, run_on }
import ./outcomes { refused }

test "the full panel for a pack of chili" with scenarios {
  printed = """
    Chili
    ================================================================
    Nutrition Facts
    Serving size                                       1 cup (250 g)
    Servings per pack                                        about 3
    ----------------------------------------------------------------
                     Per serving  % Daily Value  Per 100 g  Per pack
    Energy              260 kcal                  100 kcal  770 kcal
    Fat                     15 g            19%        6 g      44 g
      Saturated fat          6 g            30%      2.5 g      18 g
    Sodium                590 mg            25%     230 mg   1730 mg
    ================================================================
    Ingredients: tomatoes, beef, salt

    """
  expect run_on(chili, "--columns serving,daily,100g,pack") == CommandResult { stdout: printed }
}

test "each column's amount picks its own band" with scenarios {
  book = """
    nutrient Fat
      unit: g
      daily value: 78 g
      under 0.5: print "0 g"
      under 5: round to 0.5
      otherwise: round to 1
    nutrient Protein
      unit: g
      daily value: 20 g
      under 0.5: print "0 g"
      under 1: print "less than 1 g"
      otherwise: round to 1
    nutrient Salt
      unit: g
      otherwise: round to 0.01
    recipe Crispbread
      1 kg rye flour
      cooked weight: 500 g
      serving: 10 g
      pack: 125 g
    ingredient rye flour
      Fat: 2 g
      Protein: 3 g
      Salt: 1.2 g
    """
  printed = """
    Crispbread
    ==========================================================
    Nutrition Facts
    Serving size                                          10 g
    Servings per pack                                     12.5
    ----------------------------------------------------------
             Per 100 g    Per serving  Per pack  % Daily Value
    Fat          4.0 g            0 g       5 g             1%
    Protein        6 g  less than 1 g       8 g             3%
    Salt        2.40 g         0.24 g    3.00 g
    ==========================================================
    Ingredients: rye flour

    """
  expect run_on(book, "--columns 100g,serving,pack,daily") == CommandResult { stdout: printed }
}

const fats = """
  nutrient Fat
    unit: g
    daily value: 80 g
    otherwise: round to 0.1
  nutrient Saturated fat
    unit: g
    part of: Fat
    daily value: 20 g
    otherwise: round to 0.1
  """

test "a part may end up equal to its whole, and a subrecipe's pack is for its own label"
    with scenarios {
  book = """
    {fats}
    recipe Mince
      1 kg beef
      cooked weight: 800 g
      keeps Fat: 30%
      keeps Saturated fat: 75%
      serving: 4 oz
      pack: 1 lb
    recipe Patty
      200 g Mince
      cooked weight: unchanged
      serving: 100 g
    ingredient beef
      Fat: 20 g
      Saturated fat: 8 g
    """
  printed = """
    Mince
    ========================================
    Nutrition Facts
    Serving size                        4 oz
    Servings per pack                      4
    ----------------------------------------
                               % Daily Value
    Fat                                  11%
      Saturated fat                      43%
    ========================================
    Ingredients: beef

    Patty
    ========================================
    Nutrition Facts
    Serving size                       100 g
    ----------------------------------------
                               % Daily Value
    Fat                                   9%
      Saturated fat                      38%
    ========================================
    Ingredients: beef

    """
  expect run_on(book, "--columns daily") == CommandResult { stdout: printed }
}

test "the pack column needs a pack on every label" with scenarios {
  book = """
    {fats}
    recipe Mince
      1 kg beef
      cooked weight: 800 g
      serving: 100 g
      pack: 500 g
    recipe Patty
      200 g Mince
      cooked weight: unchanged
      serving: 100 g
    ingredient beef
      Fat: 20 g
      Saturated fat: 8 g
    """
  expect run_on(book, "--columns serving,pack")
    == refused("book.txt:15: 'Patty' needs a 'pack:' line for the pack column")
}

test "a wrong list of columns exits with 2, before any file is read" with scenarios {
  for list in ["", "servings", "serving,", "pack,pack"] {
    outcome = run_on("", "--columns={list} missing.txt")
    expect outcome.exit_code == 2 and outcome.stdout == ""
    expect outcome.stderr.contains("--columns takes")
  }
}

test "no column can be named twice" with scenarios {
  book = """
    {fats}
    recipe Mince
      1 kg beef
      cooked weight: 800 g
      serving: 100 g
    ingredient beef
      Fat: 20 g
      Saturated fat: 8 g
    """
  repeated = run_on(book, "--columns serving,100g,serving")
  expect repeated.exit_code == 2 and repeated.stdout == ""
}

const roll = """
  nutrient Fiber
    unit: g
    under 1: print "none"
    up to 2: print "a little "
    otherwise: round to 1
  nutrient Sodium
    unit: mg
    under 139: round to 5
    otherwise: round to 100
  ingredient bread
    Fiber: 2 g
    Sodium: 276 mg
  recipe Roll
    500 g bread
    cooked weight: unchanged
    serving: 50 g
  """

test "without columns, a wording keeps its last space, and an amount may round past its band"
    with scenarios {
  printed = """
    Roll
    ========================================
    Nutrition Facts
    Serving size                        50 g
    ----------------------------------------
    Amount per serving
    Fiber                          a little\u{20}
    Sodium                            140 mg
    ========================================
    Ingredients: bread

    """
  expect run_on(roll) == CommandResult { stdout: printed }
}

test "the last --columns counts, and no line of its table ends in a space" with scenarios {
  printed = """
    Roll
    ========================================
    Nutrition Facts
    Serving size                        50 g
    ----------------------------------------
                                   Per 100 g
    Fiber                          a little
    Sodium                            300 mg
    ========================================
    Ingredients: bread

    In a serving, before rounding:
      Fiber     1.0000  g
      Sodium  138.0000  mg

    Weight going into a serving:
      bread  50.0000  g

    """
  expect run_on(roll, "--columns pack --columns 100g --working")
    == CommandResult { stdout: printed }
}
