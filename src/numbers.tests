import ./helpers { exactly, fraction, numeral }

expect exactly("2.50") == fraction(5, 2)

test "a number prints with the places that it was written with" {
  text = each("0", "7", "0.05", "2.50", "123456789012345678901234567890.000000000000000000001")
  expect numeral(text).text() == text
}

test "anything but a plain decimal is refused" {
  expect Numeral.parse(each("", ".", ".5", "5.", "-1", "+1", "1,500", "1.2.3", "1e3", " 1")) is none
}

fn rounded(amount: Str, step: Str) -> Text { round_to(exactly(amount), numeral(step)).text() }

expect rounded("2.24", "0.5") == "2.0"
expect rounded("2.25", "0.5") == "2.5"
expect rounded("1.005", "0.01") == "1.01"
expect rounded("144.99999999999999999999", "10") == "140"
expect rounded("145", "10") == "150"
expect rounded("0", "0.1") == "0.0"

fn grams(text: Str) -> Ratio? { Weight.parse(text, Place { file: "f", line: 1 })?.grams }

expect grams("250 g") == exactly("250") and grams("250g") == exactly("250")
expect grams("1.5 kg") == exactly("1500") and grams("20 mg") == exactly("0.02")
expect grams("1 lb") == exactly("453.59237") and grams("16 oz") == grams("1 lb")

test "a weight needs a known unit, and has to be above zero" {
  expect grams(each("250", "g", "0 g", "0.0 kg", "-1 g", "1 cup", "1,5 g", "1 g more")) is none
}

expect parse_share("70%") == fraction(7, 10) and parse_share("0.7") == fraction(7, 10)
expect parse_share("0 %") == exactly("0") and parse_share("100%") == exactly("1")

test "a share can't be more than the whole" {
  expect parse_share(each("70", "1.001", "100.1%", "-5%", "5 g", "")) is none
}
