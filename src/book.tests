fn parsed(a: Str, b: Str) -> Book {
  Book.parse([SourceFile { name: "a", contents: a }, SourceFile { name: "b", contents: b }])
}

fn problems_in(a: Str, b: Str = "") -> List<Text> {
  _ = parsed(a, b) catch found { return found.all.map(problem => problem.text()) }
  []
}

test "sections are gathered from every file, and a nutrient may share a food's name" {
  book = parsed("recipe Brine\ningredient salt", "nutrient Salt\n unit: g\n otherwise: round to 1")
  expect book.foods.keys() == ["brine", "salt"] and book.nutrients.keys() == ["salt"]
  expect book.foods["brine"].name == "Brine"
}

test "a name can't be defined twice, even in another case or another file" {
  expect problems_in("ingredient crème", "\nrecipe CRE\u{300}ME")
    == ["b:2: 'CRE\u{300}ME' is already defined at a:1"]
}

test "nor can a nutrient, or its second set of bands would replace the first" {
  bands = "\n unit: g\n otherwise: round to 1"
  expect problems_in("nutrient Trans fat{bands}", "nutrient  trans \t FAT{bands}")
    == ["b:1: 'trans FAT' is already defined at a:1"]
}

test "a name that can't be seen is no name" {
  expect problems_in("ingredient \u{200b} \u{ad}") == ["a:1: {expected_heading}"]
}

test "only an ingredient's name can't have a semicolon, whether or not it's used" {
  expect problems_in("recipe a; b\nnutrient c; d\n unit: g\n otherwise: round to 1") == []
  expect problems_in("ingredient a; b").size == 1
}

test "each faulty section is reported" {
  expect problems_in("recipe\n  1 g salt\nrecipe a\n  serving: 1 g\n1 g salt", "nutrient Fat") == [
    "a:1: {expected_heading}",
    "a:5: {expected_heading}",
    "b:1: this nutrient needs a unit, as in 'unit: mg'",
  ]
}
