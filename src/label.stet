// Works out what each label says.
import unicode
import ./book { Book }
import ./cooking
import ./ingredients { Listed }
import ./problems { Problem, Problems }
import ./ratio { Ratio }
import ./resolve

// One nutrient on the panel. `amount` is unrounded, and `printed` is what its band makes of it.
pub data Row { name: Text, unit: Text, amount: Ratio, printed: Text }

pub data Label { title: Text, serving: Text, rows: List<Row>, ingredients: List<Listed> }

// A gap in the data that doesn't belong to any line.
pub data Missing { message: Text }

// Returns a label for each name, or if there are no names, for each recipe that has a serving size.
// It returns all of them or fails, so that a missing label can't go unnoticed among the others.
pub fn labels_for(book: Book, names: [Text]) -> List<Label> {
  if book.nutrients.is_empty() { fail Missing { message: "the files define no nutrient" } }

  var labels = List<Label>(), found = Set<Problem>()
  for key in chosen_keys(book, names) {
    labels.push(label_for(book, key)) catch problems { found.extend(problems.all) }
  }

  if not found.is_empty() {
    fail Problems {
      all: found.keys().sorted_by(problem => (problem.place.file[..], problem.place.line)),
    }
  }

  labels
}

fn chosen_keys(book: Book, names: [Text]) -> List<Text> {
  for name in names {
    if not book.foods.has(key_of(name)) {
      fail Missing { message: "there's no recipe named '{name}'" }
    }
  }

  if not names.is_empty() { return names.map(name => key_of(name)) }

  served = book.foods.keys().filter(key => {
    book.foods[key].definition is :recipe(recipe) and recipe.serving is not none
  })

  if served.is_empty() { fail Missing { message: "no recipe has a 'serving:' line" } }
  served
}

// A file's names have had their whitespace evened out, so one from the command line needs it too.
fn key_of(name: Str) -> Text { unicode.name_key(unicode.words(name).join(" ")) }

fn label_for(book: Book, key: Text) -> Label {
  entry = book.foods[key]
  :recipe(recipe) = entry.definition else fail Problems {
    all: [entry.place.problem("'{entry.name}' is an ingredient, not a recipe")],
  }

  serving = recipe.serving else fail Problems {
    all: [entry.place.problem("'{entry.name}' needs a 'serving:' line for a label")],
  }

  dish = resolve.dish_for(book, key)
  var rows = List<Row>()
  for _, nutrient in book.nutrients {
    unit = nutrient.definition.unit
    amount = cooking.amount_in_serving(dish, rows.size, serving.grams)
    printed = nutrient.definition.bands.describe(amount, unit)
    rows.push(Row { name: nutrient.name, unit, amount, printed })
  }

  Label {
    title: entry.name,
    serving: serving.text,
    rows,
    ingredients: ingredients.ingredient_list(dish, serving.grams),
  }
}
