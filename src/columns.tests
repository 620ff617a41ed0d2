expect parse_list("pack,serving,100g") is some([:pack, :serving, :hundred_grams])
expect parse_list("100g") is some([:hundred_grams])

test "a list has one name or more, each known and given once" {
  list = each("", ",", "pack,", ",pack", "pack,100g,pack", "Pack", "pack, 100g", "hundred_grams")
  expect parse_list(list) is none
}
