import big { Nat }
import ./book { Book, SourceFile }
import ./dish { Batch, Component, Food }
import ./numbers { Numeral }
import ./problems { Missing, Place, Problem, Problems }
import ./ratio { Ratio }
import ./sections { Line, Section }

pub fn fraction(top: u64, bottom: u64) -> Ratio { Ratio(Nat.from_u64(top), Nat.from_u64(bottom)) }

pub fn numeral(text: Str) -> Numeral { Numeral.parse(text) else panic("{text} isn't a number") }

pub fn exactly(text: Str) -> Ratio { numeral(text).ratio() }

// A raw ingredient with one nutrient.
pub fn raw(name: Str, per_gram: Str = "0") -> Food {
  Food { key: name, name, listed_name: name, source: :raw([exactly(per_gram)]) }
}

// A recipe whose components are each a food's position and its grams.
pub fn made(components: [(Size, u64)], cooked_grams: u64, kept: Str = "1") -> Food {
  batch = Batch {
    components: components.map(((food, grams)) => Component { food, grams: Ratio.whole(grams) }),
    cooked_grams: Ratio.whole(cooked_grams),
    cooked_at: Place { file: "f", line: 1 },
    kept: [exactly(kept)],
  }

  Food { key: "a recipe", name: "a recipe", listed_name: "a recipe", source: :made(batch) }
}

// A section of a file named f, with its heading on line 1 and these lines below it.
pub fn section_of(lines: [Str]) -> Section {
  var body = List<Line>()
  for index, text in lines {
    body.push(Line { place: Place { file: "f", line: index + 2 }, text })
  }

  Section { heading: Line { place: Place { file: "f", line: 1 }, text: "heading" }, body }
}

// The three lines of a nutrient named Fat, with no line break after the last.
pub fn fat_section(step: Str = "1") -> Text {
  "nutrient Fat\n  unit: g\n  otherwise: round to {step}"
}

pub const small_pantry = """
  {fat_section()}
  ingredient oil
    Fat: 100 g
  ingredient oats
    Fat: 7 g
  ingredient peanuts
    Fat: 50 g
  ingredient water
    Fat: 0 g
  """

// What a file named f defines, if it has this text.
pub fn book_of(text: Str) -> Book { Book.parse([SourceFile { name: "f", contents: text }]) }

// Returns the problems that the attempt fails with, as they're printed. It's empty on success.
pub fn problems_in<T>(attempt: fn() -> T fails Problem | Problems | Missing) -> List<Text> {
  _ = attempt() catch failure {
    return match failure {
      Problem(problem) => [problem.text()]
      Problems(found) => found.all.map(problem => problem.text())
      Missing(missing) => fail missing
    }
  }

  []
}
