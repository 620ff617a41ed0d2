// The ingredient list: each raw ingredient once, by its combined weight going in.
part proofs/ingredients

import ./dish { Batch, Component, Dish, Food }
import ./names { emphasis_of, key_of }
import ./ratio { Fraction, Positive, Ratio, nothing }

pub data Listed { name: Text, grams: Ratio }

// The rule for how many grams of the food at `used` go into a gram of the food at `at`: for a
// recipe, it's what goes into all of its components, over the cooked weight. This works up from the
// ingredients, where the code works down from the dish.
spec fn weight_in(foods: [Food], at: Int, used: Int) -> Fraction {
  decreases (at, 1, 0)
  claim result.bottom > 0

  if at == used { return Fraction { top: 1, bottom: 1 } }
  if at < used { return nothing() }  // A food comes after all of its components.
  food = foods.get(at) else return nothing()
  :made(batch) = food.source else return nothing()
  weight_in_components(foods, at, batch.components, used).over(batch.cooked_grams.value())
}

// How many grams of the food at `used` go into these components of the food at `at`, all together.
spec fn weight_in_components(
  foods: [Food],
  at: Int,
  components: [Component],
  used: Int,
) -> Fraction {
  decreases (at, 0, components.size)
  claim result.bottom > 0

  last = components.last() else return nothing()
  if last.food >= at { return nothing() }  // A Dish has no such component.
  weight_in_components(foods, at, components[..components.size - 1], used)
    .plus(weight_in(foods, last.food, used).times(last.grams.value()))
}

spec fn combined_weight(dish: Dish, dish_grams: Positive, used: Int) -> Fraction {
  weight_in(dish.foods, dish.foods.size - 1, used).times(dish_grams.value())
}

spec fn is_listed_under(food: Food, key: Text) -> Bool {
  food.source is :raw(_) and key_of(food.listed_name) == key
}

// The combined weights of the foods before `end` that are listed under this key, all together.
spec fn listed_weight(dish: Dish, dish_grams: Positive, key: Text, end: Int) -> Fraction {
  decreases max(end, 0)
  claim result.bottom > 0

  if not (0 < end <= dish.foods.size) { return nothing() }
  earlier = listed_weight(dish, dish_grams, key, end - 1)
  if not is_listed_under(dish.foods[end - 1], key) { return earlier }
  earlier.plus(combined_weight(dish, dish_grams, end - 1))
}

// No food before `end` spells this name with more emphasis, or with as much and earlier in
// Unicode's order.
spec fn is_best_spelling(name: Text, dish: Dish, end: Int) -> Bool {
  every at, food in dish.foods {
    if at < end and is_listed_under(food, key_of(name)) {
      emphasis_of(food.listed_name) < emphasis_of(name)
        or (emphasis_of(food.listed_name) == emphasis_of(name) and name <= food.listed_name)
    }
  }
}

// The item has a raw food's listed name, and the best spelling and the weight of all the foods
// before `end` that share it.
spec fn is_item(item: Listed, dish: Dish, dish_grams: Positive, end: Int) -> Bool {
  (any food in dish.foods { food.source is :raw(_) and item.name == food.listed_name })
    and is_best_spelling(item.name, dish, end)
    and item.grams.value().equals(listed_weight(dish, dish_grams, key_of(item.name), end))
}

// The list has every raw ingredient of the dish with its combined weight, and nothing else.
pub spec fn lists_ingredients(list: [Listed], dish: Dish, dish_grams: Positive) -> Bool {
  (every food in dish.foods {
    if food.source is :raw(_) {
      any item in list { key_of(item.name) == key_of(food.listed_name) }
    }
  }) and every item in list { is_item(item, dish, dish_grams, dish.foods.size) }
}

// No name is there twice, however it's spelled.
pub spec fn has_no_repeat(list: [Listed]) -> Bool { list.all_distinct(item => key_of(item.name)) }

// The condition only rules out weights that are too long to multiply in memory.
pub spec fn is_heaviest_first(list: [Listed]) -> Bool {
  if every a in list {
    every b in list { a.grams.is_below(b.grams) returns _ }
  } {
    every i in 0..list.size {
      every j in 0..i { not list[j].grams.value().is_below(list[i].grams.value()) }
    }
  }
}

// Returns the raw ingredients that went into so many grams of the dish, heaviest first. Those that
// weigh the same are in order of name, so that rearranging a file can't change a label.
pub fn ingredient_list(dish: Dish, dish_grams: Positive) -> List<Listed> {
  claim lists_ingredients(result, dish, dish_grams)
  claim has_no_repeat(result)
  claim is_heaviest_first(result)

  var listed = items_by_key(dish, dish_grams).values()
  listed.sort_by(item => key_of(item.name))
  heaviest_first(listed)
}

// Foods that are listed by the same name are one ingredient to a shopper, so they share an item.
// Its spelling doesn't depend on which of them comes first.
fn items_by_key(dish: Dish, dish_grams: Positive) -> Map<Text, Listed> {
  claim every food in dish.foods {
    if food.source is :raw(_) { result.has(key_of(food.listed_name)) }
  }

  claim every key, item in result {
    key == key_of(item.name) and is_item(item, dish, dish_grams, dish.foods.size)
  }

  grams = grams_going_in(dish, dish_grams)
  var items = Map<Text, Listed>()
  for at, food in dish.foods {
    invariant every key, item in items {
      key == key_of(item.name) and is_item(item, dish, dish_grams, at)
    }

    invariant every key: Text {
      items.has(key) or listed_weight(dish, dish_grams, key, at).top == 0
    }

    invariant every earlier in 0..at {
      if dish.foods[earlier].source is :raw(_) {
        items.has(key_of(dish.foods[earlier].listed_name))
      }
    }

    if food.source is not :raw(_) { continue }
    key = key_of(food.listed_name)
    spec before = items.get(key)
    items[key] = match items.get(key) {
      none => Listed { name: food.listed_name, grams: grams[at] }
      some(item) => Listed {
        name: better_spelling(item.name, food.listed_name),
        grams: item.grams.plus(grams[at]),
      }
    }

    proof adding_to_an_item(dish, dish_grams, at, before, items[key], grams[at].value())
  }

  items
}

// Capitals in a row may mark an allergen, so they outrank Unicode's order.
fn better_spelling(a: Text, b: Text) -> Text {
  (in_a, in_b) = (emphasis_of(a), emphasis_of(b))
  if in_a > in_b { a } else if in_b > in_a { b } else { min(a, b) }
}

// Returns how much of each food is needed. Using a fraction of a cooked batch uses the same
// fraction of all that went into it.
fn grams_going_in(dish: Dish, dish_grams: Positive) -> List<Ratio> {
  claim result.size == dish.foods.size
  claim every used, weight in result {
    weight.value().equals(combined_weight(dish, dish_grams, used))
  }

  var grams = List.filled(dish.foods.size, Ratio.whole(0))
  grams[grams.size - 1] = dish_grams
  proof only_the_dish_is_needed(dish.foods, grams, dish_grams.value())

  // Going backward reaches a subrecipe only after every recipe that uses it.
  for at, food in reverse dish.foods {
    invariant accounts_for(dish.foods, grams, at, dish_grams.value())

    spec before = grams
    :made(batch) = food.source else {
      proof passing_an_ingredient(dish.foods, grams, at, dish_grams.value())
      continue
    }

    batches = grams[at].over(batch.cooked_grams)
    for done, component in batch.components {
      invariant has_added(dish.foods, before, grams, at, batch.components[..done], batches.value())

      spec so_far = grams
      more = batches.times(component.grams)
      grams[component.food] = grams[component.food].plus(more)
      proof adding_a_component(
        dish.foods,
        before,
        so_far,
        grams,
        at,
        batch.components[..done + 1],
        batches.value(),
        more.value(),
      )
    }

    proof passing_a_recipe(
      dish.foods,
      before,
      grams,
      at,
      batch,
      batches.value(),
      dish_grams.value(),
    )
  }

  grams
}

fn heaviest_first(take listed: List<Listed>) -> List<Listed> {
  claim is_permutation(result, old listed)
  claim is_heaviest_first(result)

  prove is_strict_weak_order(listed, (a, b) => b.grams.value().is_below(a.grams.value()))
  listed.sort_with((a, b) => b.grams.is_below(a.grams))
  listed
}
