// Refuses a dish if one of its batches holds more of a nutrient than it could.
import ./book { Book, Entry }
import ./cooking
import ./dish { Dish }
import ./numbers { outweighs_a_gram }
import ./nutrient { Nutrient }
import ./problems { Problem, Problems, overfull, part_over_whole }
import ./ratio { Ratio }
import ./written

// No batch holds more of this nutrient than it weighs, or more of it than of its whole.
spec fn is_in_bounds(book: Book, dish: Dish, nutrient: Size) -> Bool {
  entry = book.nutrients.entry_list().get(nutrient) else return false
  cooking.fits_every_batch(dish, nutrient, entry.value.definition.unit)
    and every whole in 0..book.nutrients.size {
      if written.is_part_of(book, nutrient, whole) {
        cooking.is_within_whole_in_batches(dish, nutrient, whole)
      }
    }
}

pub spec fn are_possible(book: Book, dish: Dish) -> Bool {
  every nutrient in 0..book.nutrients.size { is_in_bounds(book, dish, nutrient) }
}

// Returns the amount of each nutrient in a gram of the finished dish, unless a batch is impossible.
pub fn checked_amounts(book: Book, dish: Dish) -> List<Ratio> {
  claim if succeeds {
    result.size == book.nutrients.size and cooking.are_finished_contents(result, dish)
  }

  claim if succeeds { are_possible(book, dish) }
  claim if fails problems { not problems.all.is_empty() }

  var finished = List<Ratio>(), found = List<Problem>()
  for position in 0..book.nutrients.size {
    invariant finished.size == position and cooking.are_finished_contents(finished, dish)
    invariant if found.is_empty() {
      every at in 0..position { is_in_bounds(book, dish, at) }
    }

    per_gram = cooking.amounts_per_gram(dish, position)
    check_weights(dish, position, book.nutrients.value_at(position), per_gram, edit found)
    if book.whole_of(position) is some(whole) {
      check_part(book, dish, position, whole, per_gram, edit found)
    }

    finished.push(per_gram[per_gram.size - 1])
  }

  if not found.is_empty() { fail Problems { all: found } }
  finished
}

// Reports each batch that holds more of the nutrient at this position than it weighs.
fn check_weights(
  dish: Dish,
  position: Size,
  nutrient: Entry<Nutrient>,
  per_gram: [Ratio],
  edit found: List<Problem>,
) {
  proved require cooking.are_contents(per_gram, dish, position)
  claim found.size >= old found.size
  claim if found.size == old found.size {
    cooking.fits_every_batch(dish, position, nutrient.definition.unit)
  }

  unit = nutrient.definition.unit
  for at, food in dish.foods {
    proof numbers.fit_is_exact(
      per_gram[at].value(),
      cooking.content(dish.foods, at, position),
      unit,
    )
    if food.source is :made(batch) and outweighs_a_gram(per_gram[at], unit) {
      found.push(batch.cooked_at.problem(overfull(food.name, nutrient.name)))
    }
  }
}

// Reports each batch that holds more of this part than of its whole.
fn check_part(
  book: Book,
  dish: Dish,
  part: Size,
  whole: Size,
  per_gram: [Ratio],
  edit found: List<Problem>,
) {
  proved require cooking.are_contents(per_gram, dish, part)
  claim found.size >= old found.size
  claim if found.size == old found.size { cooking.is_within_whole_in_batches(dish, part, whole) }

  // The whole is worked out again, since keeping every nutrient's long fractions takes much memory.
  limits = cooking.amounts_per_gram(dish, whole)
  names = (book.nutrients.value_at(part).name[..], book.nutrients.value_at(whole).name[..])
  for at, food in dish.foods {
    proof ratio.order_is_exact(
      limits[at].value(),
      cooking.content(dish.foods, at, whole),
      per_gram[at].value(),
      cooking.content(dish.foods, at, part),
    )
    if food.source is :made(batch) and limits[at].is_below(per_gram[at]) {
      found.push(batch.cooked_at.problem(part_over_whole(food.name, names.0, names.1)))
    }
  }
}
