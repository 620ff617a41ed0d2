// Everything that the user's files define. It makes no difference which file a section is in.
import ./foods { Ingredient, Recipe }
import ./names { key_of }
import ./nutrient { Nutrient }
import ./problems { Place, Problem, Problems }
import ./sections { Section }

pub type Definition = ingredient(Ingredient) | recipe(Recipe)

pub data Entry<T> { name: Text, place: Place, definition: T }

// Entries are in the order that they were written, and are found by their name's key. Ingredients
// and recipes share one Map, so that a name in a recipe can only mean one thing.
pub type Book {
  pub readonly nutrients: Map<Text, Entry<Nutrient>>,
  pub readonly foods: Map<Text, Entry<Definition>>,
}
  claim every key, entry in @foods { key == key_of(entry.name) }

pub data SourceFile { name: Text, contents: Text }

pub fn Book.parse(files: [SourceFile]) -> Book {
  var book = Book { nutrients: Map(), foods: Map() }, found = List<Problem>()
  for file in files {
    for section in sections.split(file.name, file.contents, edit found) {
      book.add(section) catch problem { found.push(problem) }
    }
  }

  if not found.is_empty() { fail Problems { all: found } }
  book
}

fn Book.add(edit self, section: Section) {
  place = section.heading.place
  match section.heading.text.cut(' ') {
    ("nutrient", some(name)) => define(edit @nutrients, name, place, Nutrient.parse(section))
    ("ingredient", some(name)) if key_of(name).contains(";") =>
      fail place.problem("an ingredient's name can't have a semicolon, which would split the list")
    ("ingredient", some(name)) =>
      define(edit @foods, name, place, :ingredient(Ingredient.parse(section)))
    ("recipe", some(name)) => define(edit @foods, name, place, :recipe(Recipe.parse(section)))
    else => fail place.problem(expected_heading)
  }
}

const expected_heading =
  "expected 'nutrient NAME', 'ingredient NAME', 'recipe NAME' or an indented line"

fn define<T>(edit entries: Map<Text, Entry<T>>, name: Str, place: Place, take definition: T) {
  key = key_of(name)
  if key.is_empty() { fail place.problem(expected_heading) }
  if entries.get(key) is some(earlier) {
    fail place.problem("'{name}' is already defined at {earlier.place.text()}")
  }

  entries[key] = Entry { name, place, definition }
}
