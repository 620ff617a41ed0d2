// Rounding bands, which say how to print each range of a nutrient's amounts.
import ./numbers { Numeral, Step, is_nearest_multiple, round_to, spells }
import ./ratio { Ratio }

// The upper end of a band. "under 5" leaves 5 out, and "up to 5" includes it.
pub data Limit { amount: Ratio, is_included: Bool }

pub type Style = round_to(Step) | wording(Text)

pub data Band { limit: Limit, style: Style }

// Each band starts where the one before it ends, and `otherwise` takes all that's above the last.
// So there can't be a gap or an overlap.
pub data Bands { limited: List<Band>, otherwise: Style }

spec fn is_within(amount: Ratio, limit: Limit) -> Bool {
  amount.value().is_below(limit.amount.value())
    or (limit.is_included and amount.value().equals(limit.amount.value()))
}

fn Limit.admits(self, amount: Ratio) -> Bool {
  claim result == is_within(amount, self)

  if @is_included { not @amount.is_below(amount) } else { amount.is_below(@amount) }
}

// Returns whether a band with this limit would get any amount that `earlier` bands have left.
pub fn Limit.can_follow(self, earlier: [Band]) -> Bool {
  last = earlier.last() else return @admits(Ratio.whole(0))
  if last.limit.is_included {
    last.limit.amount.is_below(@amount)
  } else {
    @admits(last.limit.amount)
  }
}

fn Bands.style_for(self, amount: Ratio) -> Style {
  // An amount gets the style of the first band whose limit it's within.
  claim every i, band in @limited {
    if is_within(amount, band.limit)
        and every j in 0..i { not is_within(amount, @limited[j].limit) } {
      result == band.style
    }
  }

  claim if every band in @limited { not is_within(amount, band.limit) } { result == @otherwise }

  @limited.first_where(band => band.limit.admits(amount))?.style else @otherwise
}

// The text is the style's wording, or the nearest multiple of its step, a space and the unit.
spec fn is_in_style(text: [u8], style: Style, amount: Ratio, unit: [u8]) -> Bool {
  match style {
    :wording(wording) => text == wording.bytes
    :round_to(step) => {
      end = text.size - unit.size - 1
      end > 0 and text[end..] == [' '] + unit and any number: Numeral {
        is_nearest_multiple(number, amount.value(), step) and spells(text[..end], number)
      }
    }
  }
}

// The text gives the amount in the style of the first band whose limit that amount is within.
pub spec fn Bands.is_printed_as(self, amount: Ratio, unit: [u8], text: [u8]) -> Bool {
  style = match @limited.find_where(band => is_within(amount, band.limit)) {
    some(at) => @limited[at].style
    none => @otherwise
  }

  is_in_style(text, style, amount, unit)
}

// Returns what the panel says for an unrounded amount. The band isn't chosen again after rounding.
pub fn Bands.describe(self, amount: Ratio, unit: Str) -> Text {
  claim @is_printed_as(amount, unit, result)

  match @style_for(amount) {
    :round_to(step) => "{round_to(amount, step).text()} {unit}"
    :wording(text) => text
  }
}
