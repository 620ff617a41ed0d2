import ./helpers { fraction }

expect fraction(1, 10).plus(fraction(2, 10)) == fraction(3, 10)
expect fraction(1, 3).times(Ratio.whole(3)) == Ratio.whole(1)
expect fraction(1, 2).over(fraction(3, 4)) == fraction(2, 3)
expect fraction(0, 7) == Ratio.whole(0)
expect fraction(1, 3).is_below(fraction(1, 2)) and not fraction(2, 4).is_below(fraction(1, 2))

test "dividing and multiplying back loses nothing, however large the numbers" (a: u64, b: u64) {
  divisor = Ratio.whole(b).plus(fraction(1, 7))
  expect Ratio.whole(a).over(divisor).over(divisor).times(divisor).times(divisor) == Ratio.whole(a)
}
