import tasks
import ./helpers { fraction }

expect fraction(1, 10).plus(fraction(2, 10)) == fraction(3, 10)
expect fraction(1, 3).times(Ratio.whole(3)) == Ratio.whole(1)
expect fraction(1, 2).over(fraction(3, 4)) == fraction(2, 3)
expect fraction(0, 7) == Ratio.whole(0)
expect fraction(1, 3).is_below(fraction(1, 2)) and not fraction(2, 4).is_below(fraction(1, 2))

test "dividing and multiplying back loses nothing, however large the numbers" (a: u64, b: u64) {
  divisor = Ratio.whole(b).plus(fraction(1, 7))
  expect Ratio.whole(a).over(divisor).over(divisor).times(divisor).times(divisor) == Ratio.whole(a)
}

// `==` relies on this, and --working relies on `==` to say whether a figure is exact.
test "every result is in lowest terms" (tops: [u8; 2], bottoms: [u8; 2]) {
  a = fraction(tops[0], u64(bottoms[0]) + 1)
  b = fraction(tops[1], u64(bottoms[1]) + 1)
  var results: List<Ratio> = [a.plus(b), a.times(b)]
  if Positive.of(b) is some(divisor) { results.push(a.over(divisor)) }
  for one in results { expect one.top.gcd(one.bottom) == Nat.from_u64(1) }
}

// Each stage of a deep recipe combines a long fraction with a short weight. These hundred steps
// take a few hundredths of a second, unless they look for the common divisor of two long numbers.
test "combining a long fraction with a short one is quick, in either order" {
  long = Ratio { top: Nat.from_u64(3).pow(300_000), bottom: Nat.from_u64(7).pow(170_000) }
  short = fraction(4013, 210)
  (a, b) = each((long, short), (short, long))
  operation = each("plus", "times", "over")
  tasks.isolated(limits: tasks.Limits { cpu: :total(2s) }, () => {
    for _ in 0..100 {
      answer = match operation {
        "plus" => a.plus(b)
        "times" => a.times(b)
        else => a.over(b)
      }

      expect answer.top.bit_length() > 400_000
    }
  })
}
