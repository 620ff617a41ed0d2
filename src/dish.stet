// A dish with everything that goes into it, once names have been looked up and no data is missing.
// Nutrients are numbered in the panel's order.
import ./numbers { Share }
import ./problems { Place }
import ./ratio { Positive, Ratio }

// One of the things that go into a recipe: so many grams of another food, given by its position in
// the dish's list.
pub data Component { food: Size, grams: Positive }

// One batch of a recipe. `kept` has the share of each nutrient that survives this stage.
pub data Batch {
  components: List<Component>,
  cooked_grams: Positive,
  cooked_at: Place,
  kept: List<Share>,
}

pub type Source = raw(per_gram: List<Ratio>) | made(Batch)

// `key` is what the book has it under. `name` is its heading's, and is for messages. `listed_name`
// is for the ingredient list.
pub data Food { key: Text, name: Text, listed_name: Text, source: Source }

// Each food is listed once, after all of its components, so a Dish can't be circular. The last food
// is the one that's served.
pub data Dish { foods: List<Food> } where not foods.is_empty() and components_come_first(foods)

fn components_come_first(foods: [Food]) -> Bool {
  every at, food in foods {
    match food.source {
      :raw(_) => true
      :made(batch) => batch.components.all(component => component.food < at)
    }
  }
}
