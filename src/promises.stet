// What it means for a label to be right. Only claims use this.
part proofs/promises

import ./batches
import ./book { Book }
import ./columns { Layout, Portions }
import ./cooking
import ./dish { Dish }
import ./foods { Pack }
import ./ingredients
import ./label { Label }
import ./names { key_of }
import ./numbers { fits_in }
import ./ratio { Positive, Ratio }
import ./resolve
import ./row { Row, are_rows, has_cells, is_row }
import ./servings
import ./written

// All that the label says is about the recipe with this key, as it's written.
pub spec fn is_label_for(label: Label, book: Book, key: Text) -> Bool {
  opaque  // `labels_for` only passes this on, and its proof gets lost if it looks inside.

  entry = book.foods.get(key) else return false
  :recipe(recipe) = entry.definition else return false
  serving = recipe.serving else return false
  label.title == entry.name
    and label.serving == serving.text
    and label.measure == recipe.measure
    and counts_servings(label, recipe.pack, serving.grams)
    and (every row in label.rows { fits_in(row.amount.value(), row.unit, serving.grams.value()) })
    and shows_no_part_over_its_whole(label.rows, book)
    and ingredients.has_no_repeat(label.ingredients)
    and ingredients.is_heaviest_first(label.ingredients)
    and any dish: Dish {
      written.is_dish(dish, book, key)
        and have_amounts(label.rows, book, dish, serving.grams)
        and have_cells(
          label.rows,
          book,
          dish,
          Portions { serving: serving.grams, pack: recipe.pack?.grams },
          label.layout,
        )
        and batches.are_possible(book, dish)
        and ingredients.lists_ingredients(label.ingredients, dish, serving.grams)
    }
}

spec fn counts_servings(label: Label, pack: Pack?, serving_grams: Positive) -> Bool {
  given = pack else return label.servings_per_pack is none
  label.servings_per_pack is some(count)
    and servings.is_count(count, given.grams.value().over(serving_grams.value()))
}

spec fn shows_no_part_over_its_whole(rows: [Row], book: Book) -> Bool {
  every part, inner in rows {
    every whole, outer in rows {
      if written.is_part_of(book, part, whole) {
        not outer.amount.value().is_below(inner.amount.value())
      }
    }
  }
}

// There's a row for each nutrient, in order, with the unrounded amount in so many grams of the
// dish.
spec fn have_amounts(rows: [Row], book: Book, dish: Dish, grams: Positive) -> Bool {
  rows.size == book.nutrients.size and every at, nutrient in book.nutrients.entry_list() {
    is_row(rows[at], nutrient.value, cooking.serving_content(dish, at, grams))
  }
}

spec fn have_cells(
  rows: [Row],
  book: Book,
  dish: Dish,
  portions: Portions,
  layout: Layout,
) -> Bool {
  rows.size <= book.nutrients.size and every at, row in rows {
    nutrient = book.nutrients.entry_list()[at].value.definition
    any per_gram: Ratio {
      per_gram.value().equals(cooking.content(dish.foods, dish.foods.size - 1, at))
        and has_cells(row, nutrient, per_gram, portions, layout)
    }
  }
}

// The harm that a label mustn't do. However far one follows a recipe's lines, they never come back
// to a food, and never reach one that's short of data or an ingredient that the label leaves out.
pub spec fn hides_nothing(label: Label, book: Book, key: Text) -> Bool {
  every chain: List<Text> {
    if written.is_chain(chain, book, key) {
      last = chain.size - 1
      not chain[..last].has(chain[last]) and is_accounted_for(label, book, chain[last])
    }
  }
}

spec fn is_accounted_for(label: Label, book: Book, key: Text) -> Bool {
  entry = book.foods.get(key) else return false
  match entry.definition {
    :ingredient(ingredient) => (any item in label.ingredients {
      key_of(item.name) == key_of(ingredient.listed_as else entry.name)
    }) and every nutrient, _ in book.nutrients { ingredient.values.has(nutrient) }
    :recipe(recipe) => recipe.uses.size > 0 and recipe.cooked is not none
  }
}
