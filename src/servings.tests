import ./helpers { exactly }

test "a count is to the nearest half, with ties going up, and says if it isn't exact" {
  (pack, count) = each(
    ("100", "1"),
    ("250", "2.5"),
    ("1000", "10"),
    ("10050", "100.5"),
    ("100.00000000000000000001", "about 1"),
    ("224.99999999999999999999", "about 2"),
    ("225", "about 2.5"),
    ("274.99999999999999999999", "about 2.5"),
    ("275", "about 3"),
    ("999", "about 10"),
  )
  expect per_pack(exactly(pack), exactly("100")) == count
}
