// Everything that the user's files define. The files are read in order, as if they were one.
import ./foods { Ingredient, Recipe, check_listable }
import ./names { Mention, key_of, unit_key }
import ./nutrient { Nutrient }
import ./problems { Place, Problem, Problems, wrong_unit }
import ./sections { Section }
import ./written

pub type Definition = ingredient(Ingredient) | recipe(Recipe)

pub data Entry<T> { name: Text, place: Place, definition: T }

// Entries are in the order that they were written, and are found by their name's key. Ingredients
// and recipes share one Map, so that a name in a recipe can only mean one thing.
pub type Book {
  pub readonly nutrients: Map<Text, Entry<Nutrient>>,
  pub readonly foods: Map<Text, Entry<Definition>>,
}
  claim every key, entry in @foods { key == key_of(entry.name) }

pub data SourceFile { name: Text, contents: Text }

pub fn Book.parse(files: [SourceFile]) -> Book {
  var book = Book { nutrients: Map(), foods: Map() }, found = List<Problem>()
  var headings = Set<Text>()
  for file in files {
    for section in sections.split(file.name, file.contents, edit found) {
      book.add(section, edit headings) catch problem { found.push(problem) }
    }
  }

  if not found.is_empty() { fail Problems { all: found } }
  book
}

// `headings` has the key of each nutrient so far, including those left out for a mistake.
fn Book.add(edit self, section: Section, edit headings: Set<Text>) {
  place = section.heading.place
  match section.heading.text.cut(' ') {
    ("nutrient", some(name)) => @add_nutrient(name, section, edit headings)
    ("ingredient", some(name)) => {
      check_listable(name, place)
      define(edit @foods, name, place, :ingredient(Ingredient.parse(section)))
    }
    ("recipe", some(name)) => define(edit @foods, name, place, :recipe(Recipe.parse(section)))
    else => fail place.problem(expected_heading)
  }
}

fn Book.add_nutrient(edit self, name: Str, section: Section, edit headings: Set<Text>) {
  key = key_of(name)
  headings.add(key)
  nutrient = Nutrient.parse(section)
  if nutrient.whole is some(whole) {
    if whole.key == key {
      fail whole.place.problem("a nutrient can't be a part of itself")
    }

    // A mistake in the whole has been reported already, and mustn't be blamed on its parts.
    if headings.has(whole.key) and not @nutrients.has(whole.key) { return }
    @check_whole(whole, nutrient.unit)
  }

  define(edit @nutrients, name, section.heading.place, nutrient)
}

// Fails unless the next nutrient, which has this unit, can be a part of this whole.
fn Book.check_whole(self, whole: Mention, unit: Str) {
  entry = @nutrients.get(whole.key)
    else fail whole.place.problem("there's no nutrient named '{whole.name}' before this one")
  if unit_key(entry.definition.unit) != unit_key(unit) {
    fail whole.place.problem(wrong_unit(entry.name, entry.definition.unit, given: unit))
  }

  // Every part so far is in its place. So if the last nutrient is inside the whole, so are all that
  // come between them.
  var at = @nutrients.size - 1
  while @nutrients.key_at(at) != whole.key {
    at = @whole_of(at) else fail whole.place.problem(
      "only the parts of '{entry.name}' can come between it and this nutrient"
    )
  }
}

// Returns the position of the whole, if the nutrient at this position is a part.
pub fn Book.whole_of(self, at: Size) -> Size? {
  claim (result is none) == (@nutrients.entry_list()[at].value.definition.whole is none)
  claim if result is some(whole) { written.is_part_of(self, at, whole) }

  whole = try @nutrients.value_at(at).definition.whole
  @nutrients.position(whole.key) else panic("a part is only added after its whole")
}

const expected_heading =
  "expected 'nutrient NAME', 'ingredient NAME', 'recipe NAME' or an indented line"

fn define<T>(edit entries: Map<Text, Entry<T>>, name: Str, place: Place, take definition: T) {
  key = key_of(name)
  if key.is_empty() { fail place.problem(expected_heading) }
  if entries.get(key) is some(earlier) {
    fail place.problem("'{name}' is already defined at {earlier.place.text()}")
  }

  entries[key] = Entry { name, place, definition }
}
