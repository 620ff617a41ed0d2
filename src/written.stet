// What it means for a Dish to be just what the user's recipes say. Only claims use this, and the
// only code that it shares with what it's about is `unit_key`.
import ./book { Book }
import ./dish { Batch, Component, Dish, Food }
import ./foods { Cooked, Ingredient, Recipe, Use }
import ./names { unit_key }
import ./numbers { Share, fits_in_a_gram }
import ./ratio { Fraction, Ratio, nothing }

// Every nutrient has a value in its own unit, which is divided by the weight that it's for. None
// weighs more than the ingredient.
pub spec fn are_values(per_gram: [Ratio], ingredient: Ingredient, book: Book) -> Bool {
  per_gram.size == book.nutrients.size and every at, nutrient in book.nutrients.entry_list() {
    ingredient.values.get(nutrient.key) is some(value)
      and unit_key(value.unit) == unit_key(nutrient.value.definition.unit)
      and per_gram[at].value().equals(value.amount.value().over(ingredient.per_grams.value()))
      and fits_in_a_gram(per_gram[at].value(), nutrient.value.definition.unit)
  }
}

pub spec fn has_every_value(ingredient: Ingredient, book: Book) -> Bool {
  every nutrient in book.nutrients.entry_list() {
    ingredient.values.get(nutrient.key) is some(value)
      and unit_key(value.unit) == unit_key(nutrient.value.definition.unit)
  }
}

// No value is more than its whole's.
pub spec fn has_parts_within_wholes(ingredient: Ingredient, book: Book) -> Bool {
  nutrients = book.nutrients.entry_list()
  every part in 0..nutrients.size {
    every whole in 0..nutrients.size {
      if is_part_of(book, part, whole)
          and ingredient.values.get(nutrients[part].key) is some(inner)
          and ingredient.values.get(nutrients[whole].key) is some(outer) {
        not outer.amount.value().is_below(inner.amount.value())
      }
    }
  }
}

pub spec fn is_ingredient(per_gram: [Ratio], ingredient: Ingredient, book: Book) -> Bool {
  are_values(per_gram, ingredient, book)
    and has_parts_within_wholes(ingredient, book)
    and every _, value in ingredient.values { book.nutrients.has(value.nutrient.key) }
}

pub spec fn total_weight(uses: [Use]) -> Fraction {
  claim result.bottom > 0

  last = uses.last() else return nothing()
  total_weight(uses[..uses.size - 1]).plus(last.grams.value())
}

// There's a component for each line, with that line's weight and food. `keys` has the key of the
// food at each position.
pub spec fn are_components(components: [Component], uses: [Use], keys: [Text]) -> Bool {
  components.size == uses.size and every at, component in components {
    component.grams == uses[at].grams
      and component.food < keys.size
      and keys[component.food] == uses[at].food.key
  }
}

// The nutrient at `part` says that it's a part of the one at `whole`.
pub spec fn is_part_of(book: Book, part: Int, whole: Int) -> Bool {
  nutrients = book.nutrients.entry_list()
  0 <= part < nutrients.size
    and 0 <= whole < nutrients.size
    and nutrients[part].value.definition.whole is some(named)
    and named.key == nutrients[whole].key
}

// The nutrient at this position keeps the share on its own line of the recipe. With no such line, a
// part keeps what its whole does, and any other nutrient keeps all of it.
pub spec fn is_share_kept(kept: [Share], at: Int, recipe: Recipe, book: Book) -> Bool {
  share = kept.get(at) else return false
  nutrient = book.nutrients.entry_list().get(at) else return false
  if recipe.retentions.get(nutrient.key) is some(retention) { return share == retention.kept }
  if nutrient.value.definition.whole is none {
    return share.value() == Fraction { top: 1, bottom: 1 }
  }

  any whole in 0..at { is_part_of(book, at, whole) and share == kept[whole] }
}

// Each nutrient keeps its share, and no line is for anything else.
pub spec fn are_shares_kept(kept: [Share], recipe: Recipe, book: Book) -> Bool {
  kept.size == book.nutrients.size
    and (every at in 0..kept.size { is_share_kept(kept, at, recipe, book) })
    and every _, retention in recipe.retentions { book.nutrients.has(retention.nutrient.key) }
}

// Neither weight is more than 50 times the other.
pub spec fn is_within_limit(cooked: Fraction, going_in: Fraction) -> Bool {
  fifty = Fraction { top: 50, bottom: 1 }
  not going_in.times(fifty).is_below(cooked) and not cooked.times(fifty).is_below(going_in)
}

pub spec fn is_cooked_weight(grams: Fraction, cooked: Cooked, uses: [Use]) -> Bool {
  is_within_limit(grams, total_weight(uses)) and match cooked.weight {
    :weighed(weight) => grams == weight.grams.value()
    :unchanged => grams.equals(total_weight(uses))
  }
}

pub spec fn is_recipe(batch: Batch, recipe: Recipe, book: Book, keys: [Text]) -> Bool {
  recipe.uses.size > 0
    and are_components(batch.components, recipe.uses, keys)
    and are_shares_kept(batch.kept, recipe, book)
    and recipe.cooked is some(cooked)
    and is_cooked_weight(batch.cooked_grams.value(), cooked, recipe.uses)
}

pub spec fn is_food(food: Food, book: Book, keys: [Text]) -> Bool {
  entry = book.foods.get(food.key) else return false
  food.name == entry.name and match entry.definition {
    :ingredient(ingredient) => food.listed_name == (ingredient.listed_as else entry.name)
      and food.source is :raw(per_gram)
      and is_ingredient(per_gram, ingredient, book)
    :recipe(recipe) => food.source is :made(batch) and is_recipe(batch, recipe, book, keys)
  }
}

// A line of the recipe with the key `user` names the food with the key `used`.
pub spec fn has_line_for(book: Book, user: Text, used: Text) -> Bool {
  book.foods.get(user) is some(entry)
    and entry.definition is :recipe(recipe)
    and any use in recipe.uses { use.food.key == used }
}

// The dish serves the food with this key, and has only that and what goes into it. Each of those is
// there once, as it's written.
pub spec fn is_dish(dish: Dish, book: Book, key: Text) -> Bool {
  keys = dish.foods.map(food => food.key)
  keys.last() == key
    and (every used in keys {
      used == key or any user in keys { has_line_for(book, user, used) }
    })
    and dish.foods.all_distinct(food => food.name)
    and every food in dish.foods { is_food(food, book, keys) }
}

// The chain starts at this key, and each recipe in it has a line for the next food.
pub spec fn is_chain(chain: [Text], book: Book, key: Text) -> Bool {
  chain.size > 0
    and chain[0] == key
    and every at in 1..chain.size { has_line_for(book, chain[at - 1], chain[at]) }
}
