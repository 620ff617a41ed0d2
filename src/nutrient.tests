import ./helpers { exactly, problems_in, section_of }

test "a nutrient has a unit, and bands that round or print a wording" {
  lines: [Str] = [
    "unit: g",
    `under 0.5: print "none: really"`,
    "up to 5 : round to 0.5",
    "otherwise: round to 1",
  ]
  fat = nutrient_of(lines)
  expect fat.bands.describe(exactly("0.49"), fat.unit) == "none: really"
  expect fat.bands.describe(exactly("0.5"), fat.unit) == "0.5 g"
  expect fat.bands.describe(exactly("5"), fat.unit) == "5.0 g"
  expect fat.bands.describe(exactly("5.4"), fat.unit) == "5 g"
}

fn nutrient_of(lines: [Str]) -> Nutrient { Nutrient.parse(section_of(lines)) }

expect problems_in(() => nutrient_of(["otherwise: round to 1"]))
  == ["f:1: this nutrient needs a unit, as in 'unit: mg'"]

expect problems_in(() => nutrient_of(["unit: g"]))
  == ["f:1: this nutrient needs a last band, as in 'otherwise: round to 1'"]

expect problems_in(() => nutrient_of(["unit:"])) == ["f:2: expected a unit, as in 'unit: mg'"]
expect problems_in(() => nutrient_of(["unit: g", "unit: mg"])) == ["f:3: the unit is given twice"]
expect problems_in(() => nutrient_of(["over 5: round to 1"])) == ["f:2: {expected_line}"]
expect problems_in(() => nutrient_of(["under 5 round to 1"])) == ["f:2: {expected_line}"]

expect problems_in(() => nutrient_of(["under 5: print 0"]))
  == [`f:2: expected 'round to STEP' or 'print "WORDING"'`]

expect problems_in(() => nutrient_of(["under 5: round to 0"]))
  == ["f:2: expected a step above zero, with no unit, as in 'round to 0.5'"]

expect problems_in(() => nutrient_of(["under 5: round to 1", "under 2: round to 1"]))
  == ["f:3: no amount can fall in this band; list bands from lowest to highest"]

expect problems_in(() => nutrient_of(["otherwise: round to 1", "under 2: round to 1"]))
  == ["f:3: no band can come after 'otherwise'"]

test "what a nutrient is a part of can be anywhere in its section, but only once" {
  var lines: List<Str> = ["unit: g", "under 1: round to 0.1", "otherwise: round to 1"]
  lines.insert(each(0..=3), "part of: 18:3 Acids")
  expect nutrient_of(lines).whole?.key == "18:3 acids"
  expect problems_in(() => nutrient_of(lines + ["part of: 18:3 Acids"]))
    == ["f:6: 'part of' is given twice"]
}

expect problems_in(() => nutrient_of(["part of:"]))
  == ["f:2: expected a nutrient, as in 'part of: Fat'"]

test "a daily value can be anywhere in its section, but only once, however mu is spelled" {
  var lines: List<Str> = ["unit: \u{b5}g", "under 1: round to 0.1", "otherwise: round to 1"]
  lines.insert(each(0..=3), each("daily value: 2.5 \u{b5}g", "daily value : 2.50\u{3bc}g"))
  expect nutrient_of(lines).daily_value == exactly("2.5")
  expect problems_in(() => nutrient_of(lines + ["daily value: 1 \u{b5}g"]))
    == ["f:6: 'daily value' is given twice"]
}

test "a daily value is above zero, and has a unit" {
  expect problems_in(() => nutrient_of([
    "daily value:{each("", " 78", " 0.0 g", " -1 g", " 2,300 mg", " g")}",
  ])) == ["f:2: expected an amount above zero and a unit, as in 'daily value: 78 g'"]
}

expect problems_in(() => nutrient_of(["daily value: 2.3 g", "unit: mg", "otherwise: round to 1"]))
  == ["f:2: this nutrient is measured in mg, not g"]
