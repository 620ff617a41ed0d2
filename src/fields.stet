// Lines of the form `label: value`, which every kind of section has.
import ./names { key_of }
import ./problems { Place, Problem }
import ./sections { Line }

pub data Field { label: Str, value: Str, place: read Place }

// Returns none if the line has no colon. If it has several, the label runs to the last, since a
// nutrient such as "18:3 fatty acids" has one in its name. But a label that `takes_any_text` ends
// at the first, and leaves the others to its value.
pub fn Field.parse(line: Line, takes_any_text: fn(Str) -> Bool) -> Field? {
  at_first = line.text.cut(':')
  (label, value) = if takes_any_text(at_first.0.trim()) {
    at_first
  } else {
    line.text.cut_last(':')
  }

  Field { label: label.trim(), value: (try value).trim(), place: line.place }
}

// Returns the value, which needs something that can be seen.
pub fn Field.words(self, example: Str) -> Text {
  if key_of(@value).is_empty() {
    fail @place.problem("expected some words, as in '{@label}: {example}'")
  }

  @value
}

pub fn Field.set_once<T>(self, edit slot: T?, take value: T) {
  if slot is not none { fail @given_twice() }
  slot = value
}

pub fn Field.given_twice(self) -> Problem { @place.problem("'{@label}' is given twice") }
