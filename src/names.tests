test "every letter matches itself in capitals and in lower case" {
  for code in unicode.case_pairs() + [0x131, 0x130] {
    letter = "{Char(u32(code))}"
    expect key_of(unicode.upper(letter)) == key_of(letter)
    expect key_of(unicode.lower(letter)) == key_of(letter)
  }
}

test "an accent is ignored only on the Greek letter that it follows" {
  expect key_of("β-carotène ά") == "β-carotène α"
  expect key_of("α \u{301}") == "α \u{301}"
}

test "an iota below a letter is no accent, since capitals write it out" {
  expect key_of("ᾠόν") == key_of("ΩΙΟΝ") and key_of("ᾠόν") != key_of("ωον")
}
