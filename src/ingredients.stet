// The ingredient list: each raw ingredient once, by its combined weight going in.
import unicode
import ./dish { Dish }
import ./ratio { Positive, Ratio }

pub data Listed { name: Text, grams: Ratio }

// Returns the raw ingredients that went into so many grams of the dish, heaviest first. Those that
// weigh the same are in order of name, so that rearranging a file can't change a label.
pub fn ingredient_list(dish: Dish, dish_grams: Positive) -> List<Listed> {
  grams = grams_going_in(dish, dish_grams)
  var listed = List<Listed>()
  for at, food in dish.foods {
    if food.source is :raw(_) { listed.push(Listed { name: food.name, grams: grams[at] }) }
  }

  listed.sort_by(item => unicode.name_key(item.name))
  heaviest_first(listed)
}

// Returns how much of each food is needed. Using part of a cooked batch uses the same part of all
// that went into it.
fn grams_going_in(dish: Dish, dish_grams: Positive) -> List<Ratio> {
  var grams = List.filled(dish.foods.size, Ratio.whole(0))
  grams[grams.size - 1] = dish_grams

  // Going backward reaches a subrecipe only after every recipe that uses it.
  for at, food in reverse dish.foods {
    :made(batch) = food.source else continue
    batches = grams[at].over(batch.cooked_grams)
    for part in batch.parts {
      grams[part.food] = grams[part.food].plus(batches.times(part.grams))
    }
  }

  grams
}

fn heaviest_first(take listed: List<Listed>) -> List<Listed> {
  claim is_permutation(result, old listed)

  // The condition only rules out weights that are too long to multiply in memory.
  claim if every a in old listed {
    every b in old listed { a.grams.is_below(b.grams) returns _ }
  } {
    every i in 0..result.size {
      every j in 0..i {
        not result[j].grams.value().is_below(result[i].grams.value())
      }
    }
  }

  prove is_strict_weak_order(listed, (a, b) => b.grams.value().is_below(a.grams.value()))
  listed.sort_with((a, b) => b.grams.is_below(a.grams))
  listed
}
