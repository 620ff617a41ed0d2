import ./columns { Column }
import ./helpers { book_of, exactly, fat_section }
import ./ingredients { Listed }
import ./label { labels_for }
import ./problems { Problems }

fn empty_label(title: Str, serving: Str) -> Label {
  Label {
    title,
    serving,
    measure: none,
    servings_per_pack: none,
    layout: :plain,
    rows: [],
    ingredients: [],
  }
}

fn row_of(name: Str, cells: List<Text>, depth: Size = 0) -> Row {
  Row { name, depth, unit: "g", amount: exactly("1"), cells }
}

test "the panel widens for a long row, lines up wide characters and wraps the ingredients" {
  label = Label {
    ..empty_label("Miso soup", "8 oz"),
    rows: [row_of("食塩", ["1.0 g"]), row_of("Fiber", ["not a significant source of any fiber"])],
    ingredients: ["water", "white miso", "silken tofu", "spring onions"].map(name => Listed {
      name,
      grams: exactly("1"),
    }),
  }

  expect draw(label) == """
    Miso soup
    ============================================
    Nutrition Facts
    Serving size                            8 oz
    --------------------------------------------
    Amount per serving
    食塩                                   1.0 g
    Fiber  not a significant source of any fiber
    ============================================
    Ingredients: water, white miso, silken tofu,
    spring onions

    """
}

test "semicolons separate the ingredients if a name has a comma" {
  ingredients = ["flour, wheat", "salt"].map(name => Listed { name, grams: exactly("1") })
  label = Label { ..empty_label("Dough", "2 g"), ingredients }
  expect draw(label).ends_with("\nIngredients: flour, wheat; salt\n")
}

// What a shopper takes for each separator. The Greek question mark is Unicode's other spelling of a
// semicolon.
const semicolons: [Str] = [";", "\u{37e}", "\u{ff1b}", "\u{61b}"]
const commas: [Str] = [",", "\u{ff0c}", "\u{3001}", "\u{60c}"]

test "a list reads as just the ingredients that went in, or else a name is refused" {
  // ASCII, and then the Greek, Arabic, East Asian and full-width marks.
  var marks = List<Text>()
  for (first, last) in [
    (0x21, 0x7e),
    (0x37e, 0x37e),
    (0x609, 0x61b),
    (0x3001, 0x301f),
    (0xff01, 0xff65),
  ] {
    for code in first..=last { marks.push("{Char(u32(code))}") }
  }

  mark = each(marks)
  names: List<Text> = [each("milk", "milk, whole"), "salt{mark} iodized"]
  is_listed = each(false, true)
  headings: List<Text> = if is_listed { ["blue top", "tub 2"] } else { names }
  lines = names.map(name => if is_listed { "listed as: {name}" } else { "" })
  text = """
    ingredient {headings[1]}
      {lines[1]}
      Fat: 0 g
    ingredient {headings[0]}
      {lines[0]}
      Fat: 3 g
    {fat_section()}
    recipe salted
      2 g {headings[0]}
      1 g {headings[1]}
      cooked weight: unchanged
      serving: 1 g
    """
  book = book_of(text) catch Problems(found) {
    line = if is_listed { 2 } else { 1 }
    expect semicolons.has(mark) and found.all.map(problem => problem.place.line) == [line]
    return
  }

  (_, some(list)) =
    draw(labels_for(book, [], :plain)[0]).cut_text("Ingredients: ") else panic("no list")
  expect list.contains(";") == (names[0] == "milk, whole" or commas.has(mark))
  var seen = list.replace("\n", " "), meant = names.join("\n")
  for semicolon in semicolons { seen = seen.replace(semicolon, ";") }
  for comma in commas {
    seen = seen.replace(comma, ",")
    meant = meant.replace(comma, ",")
  }

  separator: u8 = if seen.contains(";") { ';' } else { ',' }
  expect seen.split(separator).map(name => name.trim()).join("\n") == meant
}

test "a measure comes before the serving's weight, and widens the panel" {
  measure = "2 level scoops, with syrup"
  label = Label { ..empty_label("Sundae", "4 oz"), measure }
  expect draw(label).lines()[3..5].join("\n") == """
    Serving size  2 level scoops, with syrup (4 oz)
    -----------------------------------------------
    """
}

test "the servings per pack are laid out like the serving size, and widen the panel too" {
  servings_per_pack = "about 1000000000000000000.5"
  label = Label { ..empty_label("Salt", "1 mg"), servings_per_pack }
  expect draw(label).lines()[3..6].join("\n") == """
    Serving size                              1 mg
    Servings per pack  about 1000000000000000000.5
    ----------------------------------------------
    """
}

test "a part is indented, which can widen the panel, but not in the working" {
  rows: List<Row> = [
    row_of("Fat", ["1 g"]),
    row_of("Unsaturated", ["1 g"], depth: 1),
    row_of("Omega-3", ["too little to be worth a mention"], depth: 2),
  ]
  label = Label { ..empty_label("Oil", "1 g"), rows }
  expect draw(label).lines()[6..9].join("\n") == """
    Fat                                       1 g
      Unsaturated                             1 g
        Omega-3  too little to be worth a mention
    """
  expect draw_working(label).contains("\n  Omega-3      1.0000  g\n")
}

test "a column is as wide as its widest cell, and the first is two spaces from the longest name" {
  rows: List<Row> = [
    row_of("Fat", ["ごくわずかです", "1 g"]),
    row_of("Monounsaturates", ["2 g", "trace "], depth: 1),
  ]
  columns: List<Column> = [:pack, :hundred_grams]
  expect draw(Label { ..empty_label("Oil", "1 g"), layout: :table(columns), rows })
      .lines()[4..8]
      .join("\n")
    == """
      --------------------------------------------
                               Per pack  Per 100 g
      Fat                ごくわずかです        1 g
        Monounsaturates             2 g     trace
      """
}
