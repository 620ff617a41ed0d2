// Mistakes and gaps in the user's files.

pub data Place { file: Text, line: Int }

pub fn Place.text(self) -> Text { "{@file}:{@line}" }

pub data Problem { place: Place, message: Text }

pub fn Problem.text(self) -> Text { "{@place.text()}: {@message}" }

pub fn Place.problem(self, message: Str) -> Problem { Problem { place: self, message } }

// A failure that has all the problems that were found, so that they can be mended in one go.
pub data Problems { all: List<Problem> }

// A gap in the data that doesn't belong to any line.
pub data Missing { message: Text }

// This mistake can be in a daily value, in a part's unit or in an ingredient's value. The nutrient
// needs no name inside its own section.
pub fn wrong_unit(nutrient: Str?, unit: Str, given: Str) -> Text {
  subject = nutrient.map(name => "'{name}'") else "this nutrient"
  "{subject} is measured in {unit}, not {given}"
}

// The same mistake can be in an ingredient's value or in a recipe's cooked weight.
pub fn overfull(food: Str, nutrient: Str) -> Text {
  "'{food}' would hold more '{nutrient}' than it weighs"
}

// So can this one.
pub fn part_over_whole(food: Str, part: Str, whole: Str) -> Text {
  "'{food}' would hold more '{part}' than '{whole}', which it's a part of"
}
