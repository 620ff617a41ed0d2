// Works out what each label says.
import ./batches
import ./book { Book }
import ./columns { Layout, Portions }
import ./ingredients { Listed }
import ./problems { Missing, Problem, Problems }
import ./promises { hides_nothing, is_label_for }
import ./resolve
import ./row { Row, rows_for }
import ./selection { chosen_keys }
import ./servings

pub data Label {
  title: Text,
  serving: Text,
  measure: Text?,
  servings_per_pack: Text?,
  layout: Layout,
  rows: List<Row>,
  ingredients: List<Listed>,
}

// Returns a label for each name, or if there are no names, for each recipe that has a serving size.
// It returns all of them or fails, so that a missing label can't go unnoticed among the others.
pub fn labels_for(book: Book, names: [Text], layout: Layout) -> List<Label> {
  claim if succeeds {
    keys = chosen_keys(book, names)
    result.size == keys.size and every at, label in result {
      label.layout == layout
        and is_label_for(label, book, keys[at])
        and hides_nothing(label, book, keys[at])
    }
  }

  if book.nutrients.is_empty() { fail Missing { message: "the files define no nutrient" } }

  var labels = List<Label>(), found = Set<Problem>()
  keys = chosen_keys(book, names)
  for done, key in keys {
    invariant if found.is_empty() {
      labels.size == done and every at, label in labels {
        label.layout == layout
          and is_label_for(label, book, keys[at])
          and hides_nothing(label, book, keys[at])
      }
    }

    labels.push(label_for(book, key, layout)) catch problems { found.extend(problems.all) }
  }

  if not found.is_empty() {
    fail Problems {
      all: found.keys().sorted_by(problem => (problem.place.file[..], problem.place.line)),
    }
  }

  labels
}

fn label_for(book: Book, key: Text, layout: Layout) -> Label {
  claim if succeeds {
    result.layout == layout and is_label_for(result, book, key) and hides_nothing(result, book, key)
  }

  claim if fails problems { not problems.all.is_empty() }

  entry = book.foods[key]
  :recipe(recipe) = entry.definition else fail Problems {
    all: [entry.place.problem("'{entry.name}' is an ingredient, not a recipe")],
  }

  serving = recipe.serving else fail Problems {
    all: [entry.place.problem("'{entry.name}' needs a 'serving:' line for a label")],
  }

  var found = List<Problem>()
  if layout is :table(columns) and columns.has(:pack) and recipe.pack is none {
    found.push(entry.place.problem("'{entry.name}' needs a 'pack:' line for the pack column"))
  }

  dish = resolve.dish_for(book, key) catch problems { fail Problems { all: found + problems.all } }
  if not found.is_empty() { fail Problems { all: found } }

  per_gram = batches.checked_amounts(book, dish)
  portions = Portions { serving: serving.grams, pack: recipe.pack?.grams }
  label = Label {
    title: entry.name,
    serving: serving.text,
    measure: recipe.measure,
    servings_per_pack: recipe.pack.map(pack => servings.per_pack(pack.grams, serving.grams)),
    layout,
    rows: rows_for(book, per_gram, portions, layout),
    ingredients: ingredients.ingredient_list(dish, serving.grams),
  }

  proof promises.rows_match_the_dish(label.rows, book, dish, per_gram, portions, layout)
  proof promises.rows_fit_in_the_serving(label.rows, dish, serving.grams, book, key)
  proof promises.rows_are_within_their_wholes(label.rows, dish, serving.grams, book, key)
  proof promises.label_hides_nothing(label, dish, serving.grams, book, key)
  label
}
