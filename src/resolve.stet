// Looks up all that a recipe needs, and reports whatever is missing, circular or out of bounds.
// Foods that the recipe doesn't use are left alone, so an unfinished one doesn't hold up others.
part proofs/resolve

import graph
import ./book { Book, Definition, Entry }
import ./dish { Batch, Component, Dish, Food, Source }
import ./foods { Cooked, Ingredient, Recipe, Value }
import ./names { Mention, key_of, unit_key }
import ./numbers { Share, grams_text, outweighs_a_gram }
import ./problems { Problem, Problems, overfull, part_over_whole, wrong_unit }
import ./ratio { Fraction, Positive, Ratio }
import ./written

// Returns the dish for the food with this key.
pub fn dish_for(book: Book, key: Text) -> Dish {
  require book.foods.has(key)
  claim if succeeds { written.is_dish(result, book, key) }

  var found = List<Problem>()
  order = components_first(book, key, edit found)
  var foods = List<Food>()
  for at, food in order.keys() {
    invariant if found.is_empty() {
      foods.size == at and every i, one in foods {
        one.key == order.keys()[i] and written.is_food(one, book, order.keys())
      }
    }

    entry = book.foods[food]
    source = match entry.definition {
      :ingredient(ingredient) => raw_source(book, entry, ingredient, edit found)
      :recipe(recipe) => made_source(book, entry, recipe, order, edit found)
    }

    if source is some(complete) {
      foods.push(Food {
        key: food,
        name: entry.name,
        listed_name: listed_name(entry),
        source: complete,
      })
    }
  }

  if not found.is_empty() { fail Problems { all: found } }
  dish = Dish { foods }
  proof foods_make_the_dish(dish, book, key, order.keys())
  dish
}

fn listed_name(entry: Entry<Definition>) -> Text {
  :ingredient(ingredient) = entry.definition else return entry.name
  ingredient.listed_as else entry.name
}

// Returns the keys of this food and of all that it needs, each after its own components. If they're
// circular it reports that, and returns them in any order so that they can still be checked.
fn components_first(book: Book, key: Text, edit found: List<Problem>) -> Set<Text> {
  require book.foods.has(key)
  claim every food in result { book.foods.has(food) }
  claim every food in result {
    food == key or any user in result { written.has_line_for(book, user, food) }
  }

  needed = graph.reachable([key], food => known_components(book, food))
  keys = needed.keys()
  order = links(book, needed).reverse_toposort() catch circle {
    found.push(circular(book, circle.nodes.map(at => keys[at])))
    return needed
  }

  sorted = order.map(at => keys[at])
  prove every at in 0..keys.size {
    any i in 0..order.size { order[i] == u32(at) }
  }

  prove every at in 0..keys.size { sorted.has(keys[at]) }
  Set.of(sorted)
}

// Links each of these foods to its components, by their positions in the Set.
fn links(book: Book, foods: Set<Text>) -> graph.Graph {
  claim result.node_count == foods.size

  var edges = List<(Int, Int)>()
  for at, food in foods.keys() {
    for component in known_components(book, food) {
      edges.push((at, foods.position(component) else panic("every component was reached")))
    }
  }

  graph.Graph.from_edges(foods.size, edges) else panic("a book has fewer than 2^30 lines")
}

fn known_components(book: Book, key: Text) -> List<Text> {
  claim every component in result {
    book.foods.has(component) and written.has_line_for(book, key, component)
  }

  :recipe(recipe) = book.foods[key].definition else return []
  recipe.uses.map(use => use.food.key).filter(component => book.foods.has(component))
}

// A circle is always told from the same recipe, whichever label led to it.
fn circular(book: Book, circle: [Text]) -> Problem {
  start = circle.find_min_by(key => key[..]) else panic("a circle has at least one recipe")
  names = List.filled_by(circle.size + 1, i => book.foods[circle[(start + i) % circle.size]].name)
  book.foods[circle[start]].place.problem("circular recipe: {names.join(" -> ")}")
}

fn raw_source(
  book: Book,
  entry: Entry<Definition>,
  ingredient: Ingredient,
  edit found: List<Problem>,
) -> Source? {
  claim found.size >= old found.size
  claim if found.size == old found.size {
    result is some(:raw(per_gram)) and written.is_ingredient(per_gram, ingredient, book)
  }

  for _, value in ingredient.values { check_nutrient(book, value.nutrient, edit found) }
  per_gram = values_per_gram(book, entry, ingredient, edit found)
  check_part_values(book, entry, ingredient, edit found)
  if per_gram.size == book.nutrients.size { :raw(per_gram) } else { none }
}

fn values_per_gram(
  book: Book,
  entry: Entry<Definition>,
  ingredient: Ingredient,
  edit found: List<Problem>,
) -> List<Ratio> {
  claim found.size >= old found.size
  claim if found.size == old found.size { written.are_values(result, ingredient, book) }

  var per_gram = List<Ratio>()
  for key, nutrient in book.nutrients {
    unit = nutrient.definition.unit
    match ingredient.values.get(key) {
      none => found.push(entry.place.problem("'{entry.name}' has no value for '{nutrient.name}'"))
      some(value) if unit_key(value.unit) != unit_key(unit) => {
        found.push(value.nutrient.place.problem(wrong_unit(nutrient.name, unit, given: value.unit)))
      }
      some(value) => {
        amount = value.amount.over(ingredient.per_grams)
        if outweighs_a_gram(amount, unit) {
          found.push(value.nutrient.place.problem(overfull(entry.name, nutrient.name)))
        }

        per_gram.push(amount)
      }
    }
  }

  per_gram
}

// Reports each value that's more than its whole's.
fn check_part_values(
  book: Book,
  entry: Entry<Definition>,
  ingredient: Ingredient,
  edit found: List<Problem>,
) {
  claim found.size >= old found.size
  claim if found.size == old found.size and written.has_every_value(ingredient, book) {
    written.has_parts_within_wholes(ingredient, book)
  }

  for part in 0..book.nutrients.size {
    whole = book.whole_of(part) else continue
    value = usable_value(book, ingredient, part) else continue
    if usable_value(book, ingredient, whole) is some(limit)
        and limit.amount.is_below(value.amount) {
      names = (book.nutrients.value_at(part).name[..], book.nutrients.value_at(whole).name[..])
      found.push(value.nutrient.place.problem(part_over_whole(entry.name, names.0, names.1)))
    }
  }
}

// Returns none if the value is missing or in the wrong unit, which is reported by itself.
fn usable_value(book: Book, ingredient: Ingredient, nutrient: Size) -> read Value? {
  value = try ingredient.values.get(book.nutrients.key_at(nutrient))
  unit = book.nutrients.value_at(nutrient).definition.unit
  if unit_key(value.unit) == unit_key(unit) { value } else { none }
}

fn made_source(
  book: Book,
  entry: Entry<Definition>,
  recipe: Recipe,
  order: Set<Text>,
  edit found: List<Problem>,
) -> Source? {
  claim found.size >= old found.size
  claim if found.size == old found.size {
    result is some(:made(batch)) and written.is_recipe(batch, recipe, book, order.keys())
  }

  components = components_of(recipe, order, edit found)
  kept = shares_kept(book, recipe, edit found)
  if recipe.uses.is_empty() {
    found.push(entry.place.problem("'{entry.name}' has nothing in it"))
    return none
  }

  cooked = recipe.cooked else {
    found.push(
      entry.place.problem("'{entry.name}' needs 'cooked weight:', with a weight or 'unchanged'")
    )
    return none
  }

  cooked_grams = grams_out(recipe, cooked, edit found)
  :made(Batch { components, cooked_grams, cooked_at: cooked.place, kept })
}

// A cooked weight that's further than this factor from what went in is taken for a typo.
const max_change = 50

fn grams_out(recipe: Recipe, cooked: Cooked, edit found: List<Problem>) -> Positive {
  claim found.size >= old found.size
  claim if found.size == old found.size {
    written.is_cooked_weight(result.value(), cooked, recipe.uses)
  }

  going_in = grams_in(recipe)
  :weighed(weight) = cooked.weight else return going_in
  factor = Ratio.whole(max_change)
  how = if going_in.times(factor).is_below(weight.grams) {
    "more than {max_change} times"
  } else if weight.grams.times(factor).is_below(going_in) {
    "less than 1/{max_change} of"
  } else {
    proof limit_is_exact(weight.grams.value(), going_in.value(), written.total_weight(recipe.uses))
    return weight.grams
  }

  found.push(
    cooked.place.problem(
      "a cooked weight of {weight.text} is {how} the {grams_text(going_in)} that went in"
    )
  )
  weight.grams
}

fn components_of(recipe: Recipe, order: Set<Text>, edit found: List<Problem>) -> List<Component> {
  claim found.size >= old found.size
  claim if found.size == old found.size {
    written.are_components(result, recipe.uses, order.keys())
  }

  var components = List<Component>()
  for use in recipe.uses {
    if order.position(use.food.key) is some(food) {
      components.push(Component { food, grams: use.grams })
    } else {
      found.push(use.food.place.problem("there's no ingredient or recipe named '{use.food.name}'"))
    }
  }

  components
}

fn grams_in(recipe: Recipe) -> Ratio {
  claim result.value().equals(written.total_weight(recipe.uses))

  var grams = Ratio.whole(0)
  for done, use in recipe.uses {
    // The code's sum is reduced, and the claim's isn't.
    invariant grams.value().equals(written.total_weight(recipe.uses[..done]))

    spec so_far = grams.value()
    grams = grams.plus(use.grams)
    proof ratio.plus_is_exact(
      grams.value(),
      so_far,
      written.total_weight(recipe.uses[..done]),
      use.grams.value(),
      use.grams.value(),
    )
  }

  grams
}

const all_of_it: Share = Ratio.whole(1)

fn shares_kept(book: Book, recipe: Recipe, edit found: List<Problem>) -> List<Share> {
  claim found.size >= old found.size
  claim if found.size == old found.size { written.are_shares_kept(result, recipe, book) }

  for _, retention in recipe.retentions { check_nutrient(book, retention.nutrient, edit found) }
  var kept = List<Share>()
  for at in 0..book.nutrients.size {
    invariant kept.size == at and every i in 0..at { written.is_share_kept(kept, i, recipe, book) }

    if recipe.retentions.get(book.nutrients.key_at(at)) is some(retention) {
      kept.push(retention.kept)
    } else if book.whole_of(at) is some(whole) {
      kept.push(kept[whole])
    } else {
      kept.push(all_of_it)
    }
  }

  kept
}

// If an unknown name were ignored, a misspelled loss would silently be left out.
fn check_nutrient(book: Book, nutrient: Mention, edit found: List<Problem>) {
  if not book.nutrients.has(nutrient.key) {
    found.push(nutrient.place.problem("there's no nutrient named '{nutrient.name}'"))
  }
}
