test "every letter matches itself in capitals and in lower case" {
  for code in unicode.case_pairs() + [0x131, 0x130] {
    letter = "{Char(u32(code))}"
    expect key_of(unicode.upper(letter)) == key_of(letter)
    expect key_of(unicode.lower(letter)) == key_of(letter)
  }
}

test "an accent is ignored only on the Greek letter that it follows" {
  expect key_of("β-carotène ά") == "β-carotène α"
  expect key_of("α \u{301}") == "α \u{301}"
}

test "an iota below a letter is no accent, since capitals write it out" {
  expect key_of("ᾠόν") == key_of("ΩΙΟΝ") and key_of("ᾠόν") != key_of("ωον")
}

test emphasis_of {
  ""               => 0
  "Free Range Egg" => 0
  "free range EGG" => 2
  "skimmed MILK"   => 3
  "COW'S MILK"     => 5
  "E330 B-B A.B"   => 0
  "ΓΑΛΑ"           => 3
  "İNCİR"          => 4
  "CRÈME"          => 4
  "CRE\u{300}ME"   => 4
  "MI\u{ad}LK"     => 3
  "小麦粉"         => 0
}
