// How many servings a pack is said to hold.
import big { Nat }
import ./numbers { Numeral, Step, round_to }
import ./ratio { Positive }

fn half() -> Step { Numeral { digits: Nat.from_u64(5), places: 1 } }

// Returns the count to the nearest half, as in "3", "2.5" or "about 3".
pub fn per_pack(pack_grams: Positive, serving_grams: Positive) -> Text {
  exact = pack_grams.over(serving_grams)
  count = round_to(exact, half())
  digits = count.text()
  is_exact = not count.ratio().is_below(exact) and not exact.is_below(count.ratio())
  "{if is_exact { "" } else { "about " }}{digits.trim_suffix(".0")}"
}
