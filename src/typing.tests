// Tries the many ways that people type one thing, from a file's text to its label.
import ./helpers { book_of, exactly, fat_section, problems_in }
import ./ingredients { Listed }
import ./label { Label, labels_for }
import ./problems { Problems }
import ./row { Row }

// The label for a serving that has a gram of an ingredient with each of these listed names.
fn mix_of(names: [Text]) -> Label {
  var text = "{fat_section()}\nrecipe mix\n cooked weight: unchanged\n serving: {names.size} g\n"
  for at in 0..names.size { text += " 1 g sack {at}\n" }
  for at, name in names {
    text += "ingredient sack {at}\n listed as: {name}\n Fat: 0 g\n"
  }

  labels_for(book_of(text), [], :plain)[0]
}

// In a name, each of these counts as the first in its group, and as nothing in another group.
const alike: [Str] = [
  "i I ı İ I\u{307} i\u{307}",
  "í Í ı\u{301} İ\u{301}",
  "ị Ị İ\u{323}",
  "j J",
  "z Z",
  "ż Ż z\u{307}",
  "e E",
  "é É e\u{301}",
  "α Α ά Ά α\u{301} α\u{ad}\u{301} \u{1f71} ὰ ᾶ ἀ Ἇ",
  "ι Ι ί ϊ ΐ Ϊ",
  "ρ Ρ ῥ",
  "σ Σ ς",
  "и И",
  "й Й и\u{306}",
  "\u{456} \u{406}",  // the Cyrillic letter that looks like i
  "' \u{2018} \u{2019} \u{2bc}",
  "`",
  "\u{2032}",
  "- \u{2010} \u{2011} \u{2013}",
  "\u{2012}",
  "\u{2014}",
  "\u{2212}",
]

// Picks a group of `alike`, and two ways to type it.
data Letter { group: u8, ways: [u8; 2] }
type Word = List<Letter> where 1 <= it.size <= 6

fn Letter.choices(self) -> List<Str> { alike[Int(@group) % alike.size].words().list() }

fn plain(word: Word) -> Text { word.map(letter => "{letter.choices()[0]}").join("") }

fn typed(word: Word, way: Int) -> Text {
  word.map(letter => "{letter.choices()[Int(letter.ways[way]) % letter.choices().size]}").join("")
}

test "two characters are listed as one just when they're alike, or else in their groups' order" {
  groups = [each(alike).words().list(), each(alike).words().list()]
  names: List<Text> = [each(groups[0]), each(groups[1])]
  listed = mix_of(names).ingredients.map(item => item.name)
  if groups[0] == groups[1] {
    expect listed is [name] and names.has(name)
  } else {
    expect listed == if groups[0][0] < groups[1][0] { names } else { names.reversed() }
  }
}

test "however a name is spelled, it's listed once, as typed, by its combined weight" (
  a: Word,
  b: Word,
) {
  if plain(a) == plain(b) { return }
  listed = mix_of([typed(a, 0), typed(b, 0), typed(a, 1), typed(b, 1)]).ingredients
  expect listed.size == 2
  for at, word in [a, b].sorted_by(word => plain(word)) {
    expect [typed(word, 0), typed(word, 1)].has(listed[at].name)
    expect listed[at].grams == exactly("2")
  }
}

test "any spelling of a name finds its heading, and can't define it again" (word: Word) {
  (defined, used) = (typed(word, 0), typed(word, 1))
  text = """
    ingredient {defined}
      {used}: 8 g
      Part: 4 g
    nutrient {defined}
      unit: g
      otherwise: round to 1
    nutrient Part
      unit: g
      part of: {used}
      otherwise: round to 1
    recipe {defined} pie
      100 g {used}
      cooked weight: unchanged
      keeps {used}: 50%
      serving: 100 g
    """
  label = labels_for(book_of(text), ["{used} pie"], :plain)[0]
  expect label.title == "{defined} pie" and label.ingredients[0].name == defined
  expect label.rows.map(row => "{row.name} {row.cells[0]}") == ["{defined} 4 g", "Part 2 g"]
  expect problems_in(() => book_of("{text}\nrecipe {used}"))
    == ["f:16: '{used}' is already defined at f:1"]
}

// Soft hyphen, zero-width space, joiners, byte-order mark, variation selector and tag.
const invisibles: [Str] = [
  "\u{ad}",
  "\u{200b}",
  "\u{200c}",
  "\u{200d}",
  "\u{2060}",
  "\u{feff}",
  "\u{fe0f}",
  "\u{e0020}",
]

// The name as it is, with an invisible character anywhere in it.
fn each_disguise(name: Str) -> Text {
  at = each(0..=name.size)
  "{name[..at]}{each(invisibles)}{name[at..]}"
}

test "names that look the same are the same, wherever they're written" {
  var names = ["A b", "A b", "A b", "A b", "A b", "A b", "C d", "C d"].map(name => "{name}")
  changed = each(0..names.size)
  names[changed] = each_disguise(names[changed])
  text = """
    nutrient {names[0]}
      unit: g
      otherwise: round to 1
    ingredient {names[1]}
      {names[2]}: 8 g
    recipe {names[6]}
      30 g {names[3]}
      70 g {names[4]}
      keeps {names[5]}: 50%
      cooked weight: unchanged
      serving: 100 g
    """
  [label] = labels_for(book_of(text), [names[7]], :plain) else panic("one was asked for")
  expect label.rows.flat_map(row => row.cells) == ["4 g"]
  expect label.ingredients == [Listed { name: names[1], grams: exactly("100") }]
}

test "an invisible character doesn't let a name be defined again" {
  name = each_disguise("stock")
  expect problems_in(() => book_of("ingredient {name}\ningredient stock"))
    == ["f:2: 'stock' is already defined at f:1"]
}

test "an ingredient isn't listed twice because one copy of its name has a soft hyphen" {
  text = """
    ingredient sto\u{ad}ck
      Salt: 0.1 g
    recipe soup
      30 g stock
      30 g sto\u{ad}ck
      cooked weight: unchanged
      serving: 60 g
    ingredient stock
      Salt: 0.1 g
    """
  expect problems_in(() => book_of(text)) == ["f:8: 'stock' is already defined at f:1"]
}

test "two units match just when they differ only in how mu is spelled" {
  // Each has the same number as the units that it matches. The last is a capital mu.
  units: [(Str, Int)] = [
    ("\u{b5}g", 0),
    ("\u{3bc}g", 0),
    ("\u{b5}g/\u{b5}l", 1),
    ("\u{3bc}g/\u{b5}l", 1),
    ("\u{3bc}g/\u{3bc}l", 1),
    ("ug", 2),
    ("mg", 3),
    ("Mg", 4),
    ("\u{b5}G", 5),
    ("\u{39c}g", 6),
  ]
  ((own, own_kind), (typed, typed_kind)) = (each(units), each(units))
  text = """
    nutrient D
      unit: {own}
      otherwise: round to 1
    ingredient milk
      D: 2 {typed}
    recipe cup
      1 g milk
      cooked weight: unchanged
      serving: 100 g
    """
  book = book_of(text)
  if own_kind == typed_kind {
    expect labels_for(book, [], :plain)[0].rows
      == [Row { name: "D", depth: 0, unit: own, amount: exactly("2"), cells: ["2 {own}"] }]
  } else {
    expect labels_for(book, [], :plain) fails Problems { all: [problem] }
      and problem.text() == "f:5: 'D' is measured in {own}, not {typed}"
  }
}

// Numbers above zero, with each count of digits on either side of the point.
fn typed_numbers() -> List<Text> {
  wholes: [Str] = ["0", "1", "9", "00", "01", "10", "99", "012", "100", "1200"]
  ends: [Str] = ["", ".2", ".25", ".000", ".001", ".250", ".999", ".2500", ".250000"]
  wholes
    .flat_map(whole => ends.map(end => "{whole}{end}"))
    .filter(number => exactly(number) != exactly("0"))
}

// Whether this is how a number from 1,000 to 99,999 is written where a point separates thousands.
fn reads_as_thousands(number: Str) -> Bool {
  whole = number.replace(".", "").to_int() else panic("{number} isn't a number")
  1000 <= whole <= 99_999 and number == whole.with_commas().replace(",", ".")
}

test "a weight is refused just when it could mean thousands of g or mg, wherever it is" {
  (number, unit) = (each(typed_numbers()), each("mg", "g", "kg", "oz", "lb"))
  weight = "{number}{each("", " ")}{unit}"
  problems = problems_in(
    () => book_of(
      each(
        "recipe stew\n {weight} beef",
        "recipe stew\n cooked weight: {weight}",
        "recipe stew\n serving: {weight}",
        "recipe stew\n pack: {weight}",
        "ingredient beef\n per: {weight}",
      )
    )
  )
  if reads_as_thousands(number) and unit is "mg" | "g" {
    advice = "write {number.replace(".", "")} if it does, or {number}0 if it doesn't"
    expect problems is [problem] and problem.starts_with("f:2: ") and problem.ends_with(advice)
  } else {
    expect problems == []
  }
}

test "only a weight is refused for its three places" {
  (number, unit) = (each(typed_numbers()), each("mg", "g"))
  text = """
    nutrient Salt
      unit: {unit}
      daily value: {number} {unit}
      under {number}: print "{number} {unit}"
      otherwise: round to {number}
    ingredient {number} {unit} cube
      listed as: {number} {unit}
      Salt: {number} {unit}
    recipe stock
      1 g {number} {unit} cube
      measure: {number} {unit}
      keeps Salt: 1.000
    """
  expect problems_in(() => book_of(text)) == []
}

const every_kind_of_line = """
  nutrient Fat
    unit: g
    daily value: 78 g
    under 0.5: print "0 g"
    up to 5: round to 0.5
    otherwise: round to 1
  nutrient Trans fat
    unit: g
    part of: Fat
    otherwise: round to 1
  ingredient T55
    listed as: wheat flour
    per: 100 g
    Fat: 1 g
    Trans fat: 0 g
  recipe Flat bread
    500 g T55
    cooked weight: unchanged
    keeps Fat: 90%
    serving: 50 g
    measure: 1 slice
    pack: 500 g
  """

// The first line is number 1.
fn with_line(number: Int, change: fn(Str) -> Text) -> Text {
  var lines = every_kind_of_line.lines().map(line => "{line}")
  lines[number - 1] = change(lines[number - 1])
  lines.join("\n")
}

const needs_its_own_line =
  "a comment needs its own line; if the # is part of the text, join it to a word"

test "a note is the one mistake at the end of any line, and changes nothing on its own line" {
  number = each(1..=every_kind_of_line.lines().size)
  (space, signs) = (each(" ", "\t", "\u{a0}", "\u{3000}"), each("#", "###", "#\u{200b}"))
  note = "{space}{signs}{space}{each("", "ask the mill", `was "trace"`, "was: 2 g # or 3")}"
  expect problems_in(() => book_of(with_line(number, line => "{line}{note}")))
    == ["f:{number}: {needs_its_own_line}"]

  moved = with_line(number, line => "{line}\n{note}")
  expect labels_for(book_of(moved), [], :plain)
    == labels_for(book_of(every_kind_of_line), [], :plain)
}

test "a word is refused just when all that can be seen of it is # signs" {
  pieces: [Str] = ["", "#", "4", "\"", "\u{ad}"]
  word = "{each(pieces)}{each(pieces)}{each(pieces)}"
  name = "Red {word}{each("", " lake")}"
  text = with_line(12, _ => "  listed as: {name}")
  if word.replace("\u{ad}", "") is "#" | "##" | "###" {
    expect problems_in(() => book_of(text)) == ["f:12: {needs_its_own_line}"]
  } else {
    expect labels_for(book_of(text), [], :plain)[0].ingredients[0].name
      == name.words().list().join(" ")
  }
}
