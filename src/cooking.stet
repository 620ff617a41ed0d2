// Follows a nutrient through each stage of cooking, to one serving.
import ./dish { Component, Dish, Food }
import ./numbers { Share, fits_in_a_gram }
import ./ratio { Fraction, Positive, Ratio, nothing, share_is_conserved }

// The rule for how much of a nutrient is in a gram of a food: for a recipe, it's what its
// components bring, times the share that survives this stage, over the cooked weight.
pub spec fn content(foods: [Food], at: Int, nutrient: Size) -> Fraction {
  decreases (at, 1, 0)
  claim result.bottom > 0

  food = foods.get(at) else return nothing()
  match food.source {
    :raw(amounts) => if nutrient < amounts.size { amounts[nutrient].value() } else { nothing() }
    :made(batch) => {
      kept = batch.kept.get(nutrient) else return nothing()
      brought(foods, at, batch.components, nutrient)
        .times(kept.value())
        .over(batch.cooked_grams.value())
    }
  }
}

// What these components of the food at `at` bring to it, all together.
spec fn brought(foods: [Food], at: Int, components: [Component], nutrient: Size) -> Fraction {
  decreases (at, 0, components.size)
  claim result.bottom > 0

  last = components.last() else return nothing()
  if last.food >= at { return nothing() }  // A Dish has no such component.
  brought(foods, at, components[..components.size - 1], nutrient)
    .plus(content(foods, last.food, nutrient).times(last.grams.value()))
}

pub spec fn serving_content(dish: Dish, nutrient: Size, serving_grams: Positive) -> Fraction {
  content(dish.foods, dish.foods.size - 1, nutrient).times(serving_grams.value())
}

// No batch in the dish holds more of this nutrient than it weighs, once it's cooked.
pub spec fn fits_every_batch(dish: Dish, nutrient: Size, unit: Str) -> Bool {
  every at, food in dish.foods {
    if food.source is :made(_) { fits_in_a_gram(content(dish.foods, at, nutrient), unit) }
  }
}

// The food at this position holds no more of the part than of the whole.
pub spec fn is_within_whole(dish: Dish, at: Int, part: Size, whole: Size) -> Bool {
  not content(dish.foods, at, whole).is_below(content(dish.foods, at, part))
}

pub spec fn is_within_whole_in_batches(dish: Dish, part: Size, whole: Size) -> Bool {
  every at, food in dish.foods {
    if food.source is :made(_) { is_within_whole(dish, at, part, whole) }
  }
}

pub spec fn are_contents(per_gram: [Ratio], dish: Dish, nutrient: Size) -> Bool {
  per_gram.size == dish.foods.size
    and every at, amount in per_gram { amount.value().equals(content(dish.foods, at, nutrient)) }
}

// Each of these is its nutrient's exact amount in a gram of the food that's served.
pub spec fn are_finished_contents(per_gram: [Ratio], dish: Dish) -> Bool {
  every nutrient: Size {
    if nutrient < per_gram.size {
      per_gram[nutrient].value().equals(content(dish.foods, dish.foods.size - 1, nutrient))
    }
  }
}

// Returns the exact amount of a nutrient in a gram of each of the dish's foods.
pub fn amounts_per_gram(dish: Dish, nutrient: Size) -> List<Ratio> {
  claim are_contents(result, dish, nutrient)

  var per_gram = List<Ratio>()
  for at, food in dish.foods {
    invariant per_gram.size == at
    invariant every i in 0..at { per_gram[i].value().equals(content(dish.foods, i, nutrient)) }

    match food.source {
      :raw(amounts) => per_gram.push(amounts[nutrient])
      :made(batch) => {
        var going_in = Ratio.whole(0)
        for done, component in batch.components {
          invariant going_in.value()
            .equals(brought(dish.foods, at, batch.components[..done], nutrient))

          going_in = going_in.plus(per_gram[component.food].times(component.grams))
        }

        per_gram.push(cook(going_in, batch.kept[nutrient], batch.cooked_grams))
      }
    }
  }

  per_gram
}

// Returns the amount in each gram of a cooked batch. A recipe that uses the batch starts from this
// figure, so it never applies this stage's losses again.
fn cook(going_in: Ratio, kept: Share, cooked_grams: Positive) -> Ratio {
  claim result.value().equals(going_in.value().times(kept.value()).over(cooked_grams.value()))

  // Whatever the batch weighs afterward, it never holds more than went in, and it holds all of that
  // unless the recipe declares a loss.
  spec in_batch = result.value().times(cooked_grams.value())
  claim not going_in.value().is_below(in_batch)
  claim if kept.top == kept.bottom { in_batch.equals(going_in.value()) }

  per_gram = going_in.times(kept).over(cooked_grams)
  proof share_is_conserved(per_gram.value(), going_in.value(), kept.value(), cooked_grams.value())
  per_gram
}
