import ./helpers { problems_in }

fn parsed(a: Str, b: Str = "") -> Book {
  Book.parse([SourceFile { name: "a", contents: a }, SourceFile { name: "b", contents: b }])
}

test "sections are gathered from every file, and a nutrient may share a food's name" {
  book = parsed("recipe Brine\ningredient salt", "nutrient Salt\n unit: g\n otherwise: round to 1")
  expect book.foods.keys() == ["brine", "salt"] and book.nutrients.keys() == ["salt"]
  expect book.foods["brine"].name == "Brine"
}

test "a name can't be defined twice, even in another case or another file" {
  expect problems_in(() => parsed("ingredient crème", "\nrecipe CRE\u{300}ME"))
    == ["b:2: 'CRE\u{300}ME' is already defined at a:1"]
}

test "a nutrient can't be defined twice, or its second set of bands would replace the first" {
  bands = "\n unit: g\n otherwise: round to 1"
  expect problems_in(() => parsed("nutrient Trans fat{bands}", "nutrient  trans \t FAT{bands}"))
    == ["b:1: 'trans FAT' is already defined at a:1"]
}

test "a name that can't be seen is no name" {
  expect problems_in(() => parsed("ingredient \u{200b} \u{ad}")) == ["a:1: {expected_heading}"]
}

test "only an ingredient's name can't have a semicolon, whether or not it's used" {
  expect problems_in(() => parsed("recipe a; b\nnutrient c; d\n unit: g\n otherwise: round to 1"))
    == []
  expect problems_in(() => parsed("ingredient a; b")).size == 1
}

test "only an ingredient can have a listed name" {
  heading = each("recipe pie", "nutrient Fat\n unit: g")
  expect problems_in(() => parsed("{heading}\n listed as: lard")) is [problem]
    and problem.starts_with("a:{heading.lines().size + 1}: expected '")
}

test "each faulty section is reported" {
  expect problems_in(
    () => parsed("recipe\n  1 g salt\nrecipe a\n  serving: 1 g\n1 g salt", "nutrient Fat")
  )
    == [
      "a:1: {expected_heading}",
      "a:5: {expected_heading}",
      "b:1: this nutrient needs a unit, as in 'unit: mg'",
    ]
}

// A section of four lines, whose last says what it's a part of.
fn nutrient(name: Str, whole: Text? = none, unit: Str = "g") -> Text {
  last = whole.map(one => "part of: {one}") else ""
  "nutrient {name}\n unit: {unit}\n otherwise: round to 1\n {last}\n"
}

test "a whole is written before its part, in the same file or an earlier one" {
  (fat, trans) = (nutrient("Fat"), nutrient("Trans", "FAT"))
  expect problems_in(() => parsed("{fat}recipe pie\n{trans}")) == []
    and problems_in(() => parsed(fat, trans)) == []
  missing: List<Text> = ["a:4: there's no nutrient named 'FAT' before this one"]
  expect problems_in(() => parsed(trans + fat)) == missing
    and problems_in(() => parsed(trans, fat)) == missing
  expect problems_in(() => parsed(trans)) == missing
  expect problems_in(() => parsed(nutrient("Fat", "fat")))
    == ["a:4: a nutrient can't be a part of itself"]
}

test "a part has its whole's unit, however mu is spelled" {
  expect problems_in(() => parsed(nutrient("D", unit: "\u{b5}g") + nutrient("D3", "D", "\u{3bc}g")))
    == []
  expect problems_in(() => parsed(nutrient("Fat") + nutrient("Trans", "Fat", "mg")))
    == ["a:8: 'Fat' is measured in g, not mg"]
}

test "a mistake in a whole isn't blamed on its parts" {
  sugars =
    nutrient("Sugars", "Carbs", "mg") + nutrient("Added", "Sugars") + nutrient("Honey", "Added")
  expect problems_in(() => parsed(nutrient("Carbs") + sugars + nutrient("Fiber", "Carbs")))
    == ["a:8: 'Carbs' is measured in g, not mg"]
}

fn is_inside(wholes: [Int?], part: Int, whole: Int) -> Bool {
  wholes[part] is some(above) and (above == whole or is_inside(wholes, above, whole))
}

test "a part is refused just when something that's outside its whole comes between them" {
  // Each nutrient is a part of any earlier one, or of none.
  var wholes = List<Int?>(), text = ""
  for at in 0..6 {
    pick = each(0..=at)
    wholes.push(if pick < at { pick } else { none })
    text += nutrient("N{at}", wholes[at].map(whole => "N{whole}"))
  }

  for at, whole in wholes {
    if whole is some(above)
        and any between in above + 1..at { not is_inside(wholes, between, above) } {
      expect problems_in(() => parsed(text))[0]
        == "a:{4 * at + 4}: only the parts of 'N{above}' can come between it and this nutrient"
      return
    }
  }

  expect problems_in(() => parsed(text)) == []
}
