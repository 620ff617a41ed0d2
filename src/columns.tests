import ./helpers { exactly, section_of }

expect parse_list("pack,serving,100g") is some([:pack, :serving, :hundred_grams])
expect parse_list("100g") is some([:hundred_grams])

test "a list has one name or more, each known and given once" {
  list = each("", ",", "pack,", ",pack", "pack,100g,pack", "Pack", "pack, 100g", "hundred_grams")
  expect parse_list(list) is none
}

test "a percentage comes from the serving's unrounded amount, with halves going up and no band" {
  fat = Nutrient.parse(section_of(["unit: g", "daily value: 80 g", `otherwise: print "some"`]))
  (per_gram, cell) = each(
    ("0", "0%"),
    ("0.03999999999999999999", "0%"),
    ("0.04", "1%"),
    ("0.2", "3%"),
    ("96", "1200%"),
  )
  portions = Portions { serving: exactly("10"), pack: exactly("500") }
  expect Column.daily.cell(fat, exactly(per_gram), portions) == cell
}
