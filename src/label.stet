// Works out what each label says.
part proofs/label

import ./batches
import ./book { Book, Entry }
import ./columns { Layout, Portions, is_cell }
import ./cooking
import ./dish { Dish }
import ./foods { Pack }
import ./ingredients { Listed }
import ./names { key_of }
import ./numbers { fits_in }
import ./nutrient { Nutrient }
import ./problems { Problem, Problems }
import ./ratio { Fraction, Positive, Ratio }
import ./resolve
import ./servings
import ./written

// One nutrient on the panel. `depth` is how many wholes it's inside, and `amount` is what's in a
// serving, unrounded. `cells` are what's printed: one on a plain panel, or else one for each
// column.
pub data Row { name: Text, depth: Size, unit: Text, amount: Ratio, cells: List<Text> }

pub data Label {
  title: Text,
  serving: Text,
  measure: Text?,
  servings_per_pack: Text?,
  layout: Layout,
  rows: List<Row>,
  ingredients: List<Listed>,
}

// A gap in the data that doesn't belong to any line.
pub data Missing { message: Text }

// The row has this nutrient's name and unit, and this exact amount.
spec fn is_row(row: Row, nutrient: Entry<Nutrient>, exact: Fraction) -> Bool {
  row.name == nutrient.name
    and row.unit == nutrient.definition.unit
    and row.amount.value().equals(exact)
}

// There's a row for each nutrient, in order, with the unrounded amount in so many grams of the
// dish.
spec fn have_amounts(rows: [Row], book: Book, dish: Dish, grams: Positive) -> Bool {
  rows.size == book.nutrients.size and every at, nutrient in book.nutrients.entry_list() {
    is_row(rows[at], nutrient.value, cooking.serving_content(dish, at, grams))
  }
}

// A plain row prints its unrounded amount by its nutrient's own bands and unit. In a table, each
// cell comes straight from the amount in a gram of the food.
spec fn has_cells(
  row: Row,
  nutrient: Nutrient,
  per_gram: Ratio,
  portions: Portions,
  layout: Layout,
) -> Bool {
  match layout {
    :plain =>
      row.cells.size == 1 and nutrient.bands.is_printed_as(row.amount, nutrient.unit, row.cells[0])
    :table(columns) => row.cells.size == columns.size and every at, column in columns {
      is_cell(row.cells[at], column, nutrient, per_gram.value(), portions)
    }
  }
}

// There's a row for each nutrient, in order, which comes from that nutrient's amount in a gram.
spec fn are_rows(
  rows: [Row],
  book: Book,
  per_gram: [Ratio],
  portions: Portions,
  layout: Layout,
) -> Bool {
  rows.size == book.nutrients.size
    and per_gram.size == rows.size
    and every at, nutrient in book.nutrients.entry_list() {
      is_row(rows[at], nutrient.value, per_gram[at].value().times(portions.serving.value()))
        and has_cells(rows[at], nutrient.value.definition, per_gram[at], portions, layout)
    }
}

spec fn have_cells(
  rows: [Row],
  book: Book,
  dish: Dish,
  portions: Portions,
  layout: Layout,
) -> Bool {
  rows.size <= book.nutrients.size and every at, row in rows {
    nutrient = book.nutrients.entry_list()[at].value.definition
    any per_gram: Ratio {
      per_gram.value().equals(cooking.content(dish.foods, dish.foods.size - 1, at))
        and has_cells(row, nutrient, per_gram, portions, layout)
    }
  }
}

spec fn shows_no_part_over_its_whole(rows: [Row], book: Book) -> Bool {
  every part, inner in rows {
    every whole, outer in rows {
      if written.is_part_of(book, part, whole) {
        not outer.amount.value().is_below(inner.amount.value())
      }
    }
  }
}

spec fn counts_servings(label: Label, pack: Pack?, serving_grams: Positive) -> Bool {
  given = pack else return label.servings_per_pack is none
  label.servings_per_pack is some(count)
    and servings.is_count(count, given.grams.value().over(serving_grams.value()))
}

// All that the label says is about the recipe with this key, as it's written.
spec fn is_label_for(label: Label, book: Book, key: Text) -> Bool {
  entry = book.foods.get(key) else return false
  :recipe(recipe) = entry.definition else return false
  serving = recipe.serving else return false
  label.title == entry.name
    and label.serving == serving.text
    and label.measure == recipe.measure
    and counts_servings(label, recipe.pack, serving.grams)
    and (every row in label.rows { fits_in(row.amount.value(), row.unit, serving.grams.value()) })
    and shows_no_part_over_its_whole(label.rows, book)
    and ingredients.has_no_repeat(label.ingredients)
    and ingredients.is_heaviest_first(label.ingredients)
    and any dish: Dish {
      written.is_dish(dish, book, key)
        and have_amounts(label.rows, book, dish, serving.grams)
        and have_cells(
          label.rows,
          book,
          dish,
          Portions { serving: serving.grams, pack: recipe.pack?.grams },
          label.layout,
        )
        and batches.are_possible(book, dish)
        and ingredients.lists_ingredients(label.ingredients, dish, serving.grams)
    }
}

// The harm that a label mustn't do. However far one follows a recipe's lines, they never come back
// to a food, and never reach one that's short of data or an ingredient that the label leaves out.
spec fn hides_nothing(label: Label, book: Book, key: Text) -> Bool {
  every chain: List<Text> {
    if written.is_chain(chain, book, key) {
      last = chain.size - 1
      not chain[..last].has(chain[last]) and is_accounted_for(label, book, chain[last])
    }
  }
}

spec fn is_accounted_for(label: Label, book: Book, key: Text) -> Bool {
  entry = book.foods.get(key) else return false
  match entry.definition {
    :ingredient(ingredient) => (any item in label.ingredients {
      key_of(item.name) == key_of(ingredient.listed_as else entry.name)
    }) and every nutrient, _ in book.nutrients { ingredient.values.has(nutrient) }
    :recipe(recipe) => recipe.uses.size > 0 and recipe.cooked is not none
  }
}

// Returns a label for each name, or if there are no names, for each recipe that has a serving size.
// It returns all of them or fails, so that a missing label can't go unnoticed among the others.
pub fn labels_for(book: Book, names: [Text], layout: Layout) -> List<Label> {
  claim if succeeds {
    keys = chosen_keys(book, names)
    result.size == keys.size and every at, label in result {
      label.layout == layout
        and is_label_for(label, book, keys[at])
        and hides_nothing(label, book, keys[at])
    }
  }

  if book.nutrients.is_empty() { fail Missing { message: "the files define no nutrient" } }

  var labels = List<Label>(), found = Set<Problem>()
  keys = chosen_keys(book, names)
  for done, key in keys {
    invariant if found.is_empty() {
      labels.size == done and every at, label in labels {
        label.layout == layout
          and is_label_for(label, book, keys[at])
          and hides_nothing(label, book, keys[at])
      }
    }

    labels.push(label_for(book, key, layout)) catch problems { found.extend(problems.all) }
  }

  if not found.is_empty() {
    fail Problems {
      all: found.keys().sorted_by(problem => (problem.place.file[..], problem.place.line)),
    }
  }

  labels
}

fn chosen_keys(book: Book, names: [Text]) -> List<Text> {
  claim if succeeds and not names.is_empty() {
    result.size == names.size and every at, name in names { result[at] == key_of(name) }
  }

  claim if succeeds and names.is_empty() {
    result.all_distinct(key => key) and every key: Text {
      result.has(key)
        == (book.foods.get(key) is some(entry)
          and entry.definition is :recipe(recipe)
          and recipe.serving is not none)
    }
  }

  for name in names {
    if not book.foods.has(key_of(name)) {
      fail Missing { message: "there's no recipe named '{name}'" }
    }
  }

  if not names.is_empty() { return names.map(name => key_of(name)) }

  served = book.foods.keys().filter(key => {
    book.foods[key].definition is :recipe(recipe) and recipe.serving is not none
  })

  if served.is_empty() { fail Missing { message: "no recipe has a 'serving:' line" } }
  served
}

fn label_for(book: Book, key: Text, layout: Layout) -> Label {
  claim if succeeds {
    result.layout == layout and is_label_for(result, book, key) and hides_nothing(result, book, key)
  }

  claim if fails problems { not problems.all.is_empty() }

  entry = book.foods[key]
  :recipe(recipe) = entry.definition else fail Problems {
    all: [entry.place.problem("'{entry.name}' is an ingredient, not a recipe")],
  }

  serving = recipe.serving else fail Problems {
    all: [entry.place.problem("'{entry.name}' needs a 'serving:' line for a label")],
  }

  var found = List<Problem>()
  if layout is :table(columns) and columns.has(:pack) and recipe.pack is none {
    found.push(entry.place.problem("'{entry.name}' needs a 'pack:' line for the pack column"))
  }

  dish = resolve.dish_for(book, key) catch problems { fail Problems { all: found + problems.all } }
  if not found.is_empty() { fail Problems { all: found } }

  per_gram = batches.checked_amounts(book, dish)
  portions = Portions { serving: serving.grams, pack: recipe.pack?.grams }
  label = Label {
    title: entry.name,
    serving: serving.text,
    measure: recipe.measure,
    servings_per_pack: recipe.pack.map(pack => servings.per_pack(pack.grams, serving.grams)),
    layout,
    rows: rows_for(book, per_gram, portions, layout),
    ingredients: ingredients.ingredient_list(dish, serving.grams),
  }

  proof rows_match_the_dish(label.rows, book, dish, per_gram, portions, layout)
  proof rows_fit_in_the_serving(label.rows, dish, serving.grams, book, key)
  proof rows_are_within_their_wholes(label.rows, dish, serving.grams, book, key)
  proof label_hides_nothing(label, dish, serving.grams, book, key)
  label
}

// Makes the rows from the amount of each nutrient in a gram of the finished dish.
fn rows_for(book: Book, per_gram: [Ratio], portions: Portions, layout: Layout) -> List<Row> {
  require per_gram.size == book.nutrients.size
  claim are_rows(result, book, per_gram, portions, layout)

  var rows = List<Row>()
  for position, amount in per_gram {
    depth: Size = if book.whole_of(position) is some(whole) { rows[whole].depth + 1 } else { 0 }
    rows.push(row_for(book.nutrients.value_at(position), depth, amount, portions, layout))
  }

  rows
}

fn row_for(
  nutrient: Entry<Nutrient>,
  depth: Size,
  per_gram: Ratio,
  portions: Portions,
  layout: Layout,
) -> Row {
  claim is_row(result, nutrient, per_gram.value().times(portions.serving.value()))
  claim has_cells(result, nutrient.definition, per_gram, portions, layout)

  unit = nutrient.definition.unit
  amount = per_gram.times(portions.serving)
  cells: List<Text> = match layout {
    :plain => [nutrient.definition.bands.describe(amount, unit)]
    :table(columns) => columns.map(column => column.cell(nutrient.definition, per_gram, portions))
  }

  Row { name: nutrient.name, depth, unit, amount, cells }
}
