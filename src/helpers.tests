import big { Nat }
import ./numbers { Numeral }
import ./ratio { Ratio }

pub fn fraction(top: u64, bottom: u64) -> Ratio { Ratio(Nat.from_u64(top), Nat.from_u64(bottom)) }

pub fn numeral(text: Str) -> Numeral { Numeral.parse(text) else panic("{text} isn't a number") }

pub fn exactly(text: Str) -> Ratio { numeral(text).ratio() }
