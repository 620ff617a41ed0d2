part of resolve

proof fn foods_make_the_dish(dish: Dish, book: Book, key: Text, keys: [Text]) {
  require keys.size == dish.foods.size, keys.all_distinct(one => one)
  require every at, food in dish.foods {
    food.key == keys[at] and written.is_food(food, book, keys)
  }

  require every used in keys {
    used == key or any user in keys { written.has_line_for(book, user, used) }
  }

  claim written.is_dish(dish, book, key)

  prove dish.foods.map(food => food.key) == keys

  last = keys.size - 1

  // Nothing can use the last food, since components come first.
  prove every user in 0..keys.size { not written.has_line_for(book, keys[user], keys[last]) } by {
    if written.has_line_for(book, keys[user], keys[last]) {
      components_come_earlier(dish, book, keys, user, keys[last])
    }
  }

  // So it's the one that was asked for.
  prove keys[last] == key

  // Two foods with one name would have one key.
  prove every at, food in dish.foods { keys[at] == key_of(food.name) }
}

pub proof fn components_come_earlier(dish: Dish, book: Book, keys: [Text], user: Int, used: Text) {
  require 0 <= user < dish.foods.size, written.is_food(dish.foods[user], book, keys)
  require written.has_line_for(book, dish.foods[user].key, used)
  claim any at in 0..user { keys.get(at) == used }
}

proof fn limit_is_exact(cooked: Fraction, sum: Fraction, exact_sum: Fraction) {
  require cooked.bottom > 0, sum.bottom > 0, exact_sum.bottom > 0, sum.equals(exact_sum)
  claim written.is_within_limit(cooked, sum) == written.is_within_limit(cooked, exact_sum)
}
