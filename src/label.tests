import ./helpers { book_of, exactly, fat_section, problems_in }

const pantry = """
  nutrient Salt
    unit: g
    under 0.3: print "trace"
    otherwise: round to 0.1
  ingredient stock
    Salt: 0.1 g
  """

fn labels(recipes: Str, names: List<Text> = []) -> List<Label> {
  labels_for(book_of("{recipes}\n{pantry}"), names, :plain)
}

const soups = """
  recipe soup
    100 g stock
    200 g stock
    cooked weight: 100 g
    serving: 100 g
  recipe base
    1 g stock
    cooked weight: unchanged
  recipe thin broth
    300 g base
    cooked weight: unchanged
    serving: 299 g
  """

test "0.1 and 0.2 make exactly 0.3, and an amount just below stays in the band below" {
  [soup, broth] = labels(soups) else panic("two recipes have a serving")
  expect soup.rows[0].amount == exactly("0.3") and soup.rows[0].cells == ["0.3 g"]
  expect broth.rows[0].amount == exactly("0.299") and broth.rows[0].cells == ["trace"]
}

test "recipes can be chosen by name" {
  expect labels(soups, [" Thin  Broth", "soup"]).map(label => label.title) == ["thin broth", "soup"]
  expect labels(soups, ["stew"]) fails Missing { message: "there's no recipe named 'stew'" }
}

expect labels("") fails Missing { message: "no recipe has a 'serving:' line" }

expect labels_for(Book.parse([]), [], :plain) fails Missing {
  message: "the files define no nutrient",
}

test "only a recipe with a serving size has a label" {
  expect problems_in(() => labels(soups, ["stock", "base"])) == [
    "f:6: 'base' needs a 'serving:' line for a label",
    "f:17: 'stock' is an ingredient, not a recipe",
  ]
}

test "a problem that holds up several labels is reported once" {
  rest = "  cooked weight: 1 g\n  serving: 1 g\n"
  expect problems_in(() => labels("recipe a\n  1 g b\n{rest}recipe b\n  1 g a\n{rest}"))
    == ["f:1: circular recipe: a -> b -> a"]
}

// A label for 2 lb of a stock that has so much ash in each pound.
fn ashy_soup(amount: Str, unit: Str, cooked: Str) -> Label {
  text = """
    nutrient Ash
      unit: {unit}
      otherwise: round to 1
    ingredient stock
      per: 1 lb
      Ash: {amount} {unit}
    recipe soup
      2 lb stock
      cooked weight: {cooked}
      keeps Ash: 50%
      serving: 1 g
    """
  labels_for(book_of(text), [], :plain)[0]
}

test "a food may be all one nutrient and no more, in each unit of weight" {
  (pound, unit) = each(
    ("453592.37", "mg"),
    ("453.59237", "g"),
    ("0.45359237", "kg"),
    ("16.0", "oz"),
    ("1.0", "lb"),
  )
  expect problems_in(() => ashy_soup(pound, unit, "1 lb")) == []
  expect problems_in(() => ashy_soup("{pound}00000000000000000001", unit, "2 lb"))
    == ["f:6: 'stock' would hold more 'Ash' than it weighs"]
  expect problems_in(() => ashy_soup(pound, unit, "0.99999999999999999999 lb"))
    == ["f:9: 'soup' would hold more 'Ash' than it weighs"]
}

test "a nutrient that isn't in mg, g, kg, oz or lb isn't limited by its food's weight" {
  unit = each("kcal", "IU", "\u{b5}g", "mcg", "G", "grams", "mg NE")
  expect problems_in(() => ashy_soup("999999999999", unit, "1 oz")) == []
}

const fats = """
  {fat_section()}
  nutrient Saturated
    unit: g
    part of: Fat
    otherwise: round to 1
  nutrient Stearic
    unit: g
    part of: Saturated
    otherwise: round to 1
  nutrient Trans
    unit: g
    part of: Fat
    otherwise: round to 1
  """

// A pie of mince, which is made of beef. Each recipe ends with the line that's given for it.
fn pie(in_mince: Str, in_pie: Str, beef: [Str] = ["40", "20", "8", "4"]) -> Label {
  text = """
    ingredient beef
      Fat: {beef[0]} g
      Saturated: {beef[1]} g
      Stearic: {beef[2]} g
      Trans: {beef[3]} g
    recipe mince
      100 g beef
      cooked weight: unchanged
      {in_mince}
    recipe pie
      100 g mince
      cooked weight: unchanged
      serving: 100 g
      {in_pie}
    {fats}
    """
  labels_for(book_of(text), [], :plain)[0]
}

test "a part's loss counts once at each stage, and never reaches its whole or the other parts" {
  (in_mince, in_pie, amounts) = each(
    ("keeps Fat: 50%", "", "20 g, 10 g, 4 g, 2 g"),
    ("keeps Fat: 50%", "keeps Fat: 50%", "10 g, 5 g, 2 g, 1 g"),
    ("keeps Saturated: 50%", "", "40 g, 10 g, 4 g, 4 g"),
    ("keeps Stearic: 50%", "keeps Fat: 50%", "20 g, 10 g, 2 g, 2 g"),
    ("keeps Fat: 50%\n  keeps Saturated: 75%", "", "20 g, 15 g, 6 g, 2 g"),
    ("keeps Trans: 100%\n  keeps Fat: 50%", "", "20 g, 10 g, 4 g, 4 g"),
  )
  expect pie(in_mince, in_pie).rows.flat_map(row => row.cells).join(", ") == amounts
}

test "a part may equal its whole, and parts aren't added together" {
  expect problems_in(() => pie("", "", ["40", "40", "40", "40"])) == []
  expect problems_in(() => pie("keeps Fat: 50%\n  keeps Saturated: 100%", "", [
    "40", "20", "8", "40",
  ])) == []
}

test "an ingredient's part can't be the least bit over its whole, even if it's cooked away" {
  expect problems_in(() => pie("keeps Stearic: 0%", "", [
    "40", "20", "20.00000000000000000001", "4",
  ])) == ["f:4: 'beef' would hold more 'Stearic' than 'Saturated', which it's a part of"]
}

test "a batch can't have the least bit more of a part than of its whole" {
  in_mince = "keeps Fat: 49.99999999999999999999%\n  keeps Saturated: 100%"
  expect problems_in(() => pie(in_mince, "keeps Saturated: 50%", ["40", "20", "8", "4"]))
    == ["f:8: 'mince' would hold more 'Saturated' than 'Fat', which it's a part of"]
}

test "only a label's own recipe needs a pack, and a gap there is reported with the others" {
  recipes = """
    recipe base
      1 g stock
      cooked weight: unchanged
      serving: 1 g
    recipe soup
      1 g base
      cooked weight: unchanged
      serving: 100 g
      pack: 1 kg
    recipe stew
      1 g soup
      1 g lard
      cooked weight: unchanged
      serving: 1 g
    """
  book = book_of("{recipes}\n{pantry}")
  expect labels_for(book, ["soup"], :table([:pack, :serving]))[0].rows[0].cells
    == ["1.0 g", "trace"]
  expect labels_for(book, ["stew"], :table([:pack])) fails Problems { all: [no_pack, no_lard] }
    and no_pack.text() == "f:10: 'stew' needs a 'pack:' line for the pack column"
    and no_lard.place.line == 12
}
