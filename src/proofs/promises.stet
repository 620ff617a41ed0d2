part of promises

// Each step along a chain leads to an earlier food of the dish, so it can't come back.
proof fn chain_goes_down(dish: Dish, book: Book, key: Text, chain: [Text]) {
  require written.is_dish(dish, book, key), written.is_chain(chain, book, key)
  decreases chain.size
  claim any at in 0..dish.foods.size {
    dish.foods[at].key == chain[chain.size - 1] and every i in 0..chain.size - 1 {
      any later in at + 1..dish.foods.size { dish.foods[later].key == chain[i] }
    }
  }

  last = chain.size - 1
  if last > 0 {
    chain_goes_down(dish, book, key, chain[..last])
    prove every user in 0..dish.foods.size {
      if dish.foods[user].key == chain[last - 1] {
        any at in 0..user { dish.foods[at].key == chain[last] }
      }
    } by {
      resolve.components_come_earlier(
        dish,
        book,
        dish.foods.map(food => food.key),
        user,
        chain[last],
      )
    }
  }
}

proof fn chain_is_harmless(
  label: Label,
  dish: Dish,
  grams: Positive,
  book: Book,
  key: Text,
  chain: [Text],
) {
  require written.is_dish(dish, book, key), written.is_chain(chain, book, key)
  require ingredients.lists_ingredients(label.ingredients, dish, grams)
  claim not chain[..chain.size - 1].has(chain[chain.size - 1])
  claim is_accounted_for(label, book, chain[chain.size - 1])

  chain_goes_down(dish, book, key, chain)
}

pub proof fn label_hides_nothing(label: Label, dish: Dish, grams: Positive, book: Book, key: Text) {
  require written.is_dish(dish, book, key),
    ingredients.lists_ingredients(label.ingredients, dish, grams)
  claim hides_nothing(label, book, key)

  prove every chain: List<Text> {
    if written.is_chain(chain, book, key) {
      not chain[..chain.size - 1].has(chain[chain.size - 1])
        and is_accounted_for(label, book, chain[chain.size - 1])
    }
  } by {
    chain_is_harmless(label, dish, grams, book, key, chain)
  }
}

// The code's amounts are reduced, and the claim's aren't.
pub proof fn rows_match_the_dish(
  rows: [Row],
  book: Book,
  dish: Dish,
  per_gram: [Ratio],
  portions: Portions,
  layout: Layout,
) {
  require are_rows(rows, book, per_gram, portions, layout),
    cooking.are_finished_contents(per_gram, dish)
  claim have_amounts(rows, book, dish, portions.serving)
  claim have_cells(rows, book, dish, portions, layout)
}

// What's served is the dish's last batch.
pub proof fn rows_fit_in_the_serving(
  rows: [Row],
  dish: Dish,
  grams: Positive,
  book: Book,
  key: Text,
) {
  require written.is_dish(dish, book, key), have_amounts(rows, book, dish, grams)
  require book.foods.get(key) is some(entry) and entry.definition is :recipe(_)
  require batches.are_possible(book, dish)
  claim every row in rows { fits_in(row.amount.value(), row.unit, grams.value()) }

  last = dish.foods.size - 1
  prove dish.foods[last].source is :made(_)
  prove every at, row in rows { fits_in(row.amount.value(), row.unit, grams.value()) } by {
    per_gram = cooking.content(dish.foods, last, at)
    numbers.fit_scales(row.amount.value(), per_gram, row.unit, grams.value())
  }
}

pub proof fn rows_are_within_their_wholes(
  rows: [Row],
  dish: Dish,
  grams: Positive,
  book: Book,
  key: Text,
) {
  require written.is_dish(dish, book, key), have_amounts(rows, book, dish, grams)
  require book.foods.get(key) is some(entry) and entry.definition is :recipe(_)
  require batches.are_possible(book, dish)
  claim shows_no_part_over_its_whole(rows, book)

  last = dish.foods.size - 1
  prove every part, inner in rows {
    every whole, outer in rows {
      if written.is_part_of(book, part, whole) {
        not outer.amount.value().is_below(inner.amount.value())
      }
    }
  } by {
    ratio.order_scales(
      outer.amount.value(),
      cooking.content(dish.foods, last, whole),
      inner.amount.value(),
      cooking.content(dish.foods, last, part),
      grams.value(),
    )
  }
}
