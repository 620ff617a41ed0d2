import ./helpers { exactly, fraction, numeral }

fn under(amount: Str) -> Limit { Limit { amount: exactly(amount), is_included: false } }

fn up_to(amount: Str) -> Limit { Limit { amount: exactly(amount), is_included: true } }

fn cholesterol(amount: Ratio) -> Text {
  bands = Bands {
    limited: [
      Band { limit: under("2"), style: :wording("0 mg") },
      Band { limit: up_to("5"), style: :wording("less than 5 mg") },
      Band { limit: under("19"), style: :round_to(numeral("5")) },
    ],
    otherwise: :round_to(numeral("0.1")),
  }

  bands.describe(amount, "mg")
}

test "under leaves its limit out, and up to includes it" {
  expect cholesterol(exactly("0")) == "0 mg"
  expect cholesterol(exactly("1.99999999999999999999")) == "0 mg"
  expect cholesterol(exactly("2")) == "less than 5 mg"
  expect cholesterol(exactly("5")) == "less than 5 mg"
  expect cholesterol(exactly("5.00000000000000000001")) == "5 mg"
  expect cholesterol(exactly("19")) == "19.0 mg"
  expect cholesterol(fraction(100, 3)) == "33.3 mg"
}

test "an amount that rounds into the next band keeps its own band's style" {
  expect cholesterol(exactly("18.9")) == "20 mg"
}

fn follows(earlier: Limit, later: Limit) -> Bool {
  later.can_follow([Band { limit: earlier, style: :wording("some") }])
}

test "a band has to cover at least one amount" {
  expect up_to("0").can_follow([]) and not under("0").can_follow([])
  expect follows(under("5"), up_to("5")) and follows(up_to("5"), under("5.1"))
  expect not follows(under("5"), under("5")) and not follows(under("5"), up_to("4"))
  expect not follows(up_to("5"), up_to("5")) and not follows(up_to("5"), under("5"))
}
