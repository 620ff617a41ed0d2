// Chooses the recipes that get a label.
import ./book { Book }
import ./names { key_of }
import ./problems { Missing }

// Returns the key for each name, or if there are no names, for each recipe that has a serving size.
pub fn chosen_keys(book: Book, names: [Text]) -> List<Text> {
  claim if succeeds and not names.is_empty() {
    result.size == names.size and every at, name in names { result[at] == key_of(name) }
  }

  claim if succeeds and names.is_empty() {
    result.all_distinct(key => key) and every key: Text {
      result.has(key)
        == (book.foods.get(key) is some(entry)
          and entry.definition is :recipe(recipe)
          and recipe.serving is not none)
    }
  }

  for name in names {
    if not book.foods.has(key_of(name)) {
      fail Missing { message: "there's no recipe named '{name}'" }
    }
  }

  if not names.is_empty() { return names.map(name => key_of(name)) }

  served = book.foods.keys().filter(key => {
    book.foods[key].definition is :recipe(recipe) and recipe.serving is not none
  })

  if served.is_empty() { fail Missing { message: "no recipe has a 'serving:' line" } }
  served
}
