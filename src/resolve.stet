// Looks up all that a recipe needs, and reports whatever is missing or circular. Foods that the
// recipe doesn't use are left alone, so an unfinished one doesn't hold up other labels.
import graph
import ./book { Book, Definition, Entry }
import ./dish { Batch, Dish, Food, Part, Source }
import ./foods { Ingredient, Mention, Recipe }
import ./numbers { Share }
import ./problems { Problem, Problems }
import ./ratio { Ratio }

// Returns the dish for the food with this key.
pub fn dish_for(book: Book, key: Text) -> Dish {
  require book.foods.has(key)

  var found = List<Problem>()
  order = parts_first(book, key, edit found)
  var positions = Map<Text, Size>()
  for at, food in order { positions[food] = at }

  var foods = List<Food>()
  for food in order {
    entry = book.foods[food]
    source = match entry.definition {
      :ingredient(ingredient) => raw_source(book, entry, ingredient, edit found)
      :recipe(recipe) => made_source(book, entry, recipe, positions, edit found)
    }

    if source is some(complete) { foods.push(Food { name: entry.name, source: complete }) }
  }

  if not found.is_empty() { fail Problems { all: found } }
  Dish { foods }
}

// Returns the keys of this food and of all that it needs, each after its own parts. If they're
// circular it reports that, and returns them in any order so that they can still be checked.
fn parts_first(book: Book, key: Text, edit found: List<Problem>) -> List<Text> {
  needed = graph.reachable([key], food => known_parts(book, food)).keys()
  edges = needed.flat_map(food => known_parts(book, food).map(part => (food, part)))
  match graph.dependency_order(needed, edges) {
    :sorted(order) => order
    :cycle(circle) => {
      found.push(circular(book, circle))
      needed
    }
  }
}

fn known_parts(book: Book, key: Text) -> List<Text> {
  :recipe(recipe) = book.foods[key].definition else return []
  recipe.uses.map(use => use.food.key).filter(part => book.foods.has(part))
}

// A circle is always told from the same recipe, whichever label led to it.
fn circular(book: Book, circle: [Text]) -> Problem {
  start = circle.find_min_by(key => key[..]) else panic("a circle has at least one recipe")
  names = List.filled_by(circle.size + 1, i => book.foods[circle[(start + i) % circle.size]].name)
  book.foods[circle[start]].place.problem("circular recipe: {names.join(" -> ")}")
}

// This and `made_source` only return none after they've reported why.
fn raw_source(
  book: Book,
  entry: Entry<Definition>,
  ingredient: Ingredient,
  edit found: List<Problem>,
) -> Source? {
  for _, value in ingredient.values { check_nutrient(book, value.nutrient, edit found) }

  var per_gram = List<Ratio>()
  for key, nutrient in book.nutrients {
    unit = nutrient.definition.unit
    match ingredient.values.get(key) {
      none => found.push(entry.place.problem("'{entry.name}' has no value for '{nutrient.name}'"))
      some(value) if value.unit != unit => {
        found.push(
          value.nutrient.place.problem("'{nutrient.name}' is measured in {unit}, not {value.unit}")
        )
      }
      some(value) => per_gram.push(value.amount.over(ingredient.per_grams))
    }
  }

  if per_gram.size == book.nutrients.size { :raw(per_gram) } else { none }
}

fn made_source(
  book: Book,
  entry: Entry<Definition>,
  recipe: Recipe,
  positions: Map<Text, Size>,
  edit found: List<Problem>,
) -> Source? {
  var parts = List<Part>(), grams_in = Ratio.whole(0)
  for use in recipe.uses {
    grams_in = grams_in.plus(use.grams)
    if positions.get(use.food.key) is some(food) {
      parts.push(Part { food, grams: use.grams })
    } else {
      found.push(use.food.place.problem("there's no ingredient or recipe named '{use.food.name}'"))
    }
  }

  for _, retention in recipe.retentions { check_nutrient(book, retention.nutrient, edit found) }

  if recipe.uses.is_empty() {
    found.push(entry.place.problem("'{entry.name}' has nothing in it"))
    return none
  }

  cooked_grams = match recipe.cooked {
    some(:weighed(grams)) => grams
    some(:unchanged) => grams_in
    none => {
      found.push(
        entry.place.problem("'{entry.name}' needs 'cooked weight:', with a weight or 'unchanged'")
      )
      return none
    }
  }

  kept: List<Share> =
    book.nutrients.map((key, _) => recipe.retentions.get(key)?.kept else Ratio.whole(1))
  :made(Batch { parts, cooked_grams, kept })
}

// If an unknown name were ignored, a misspelled loss would silently be left out.
fn check_nutrient(book: Book, nutrient: Mention, edit found: List<Problem>) {
  if not book.nutrients.has(nutrient.key) {
    found.push(nutrient.place.problem("there's no nutrient named '{nutrient.name}'"))
  }
}
