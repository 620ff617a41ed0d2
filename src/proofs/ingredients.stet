// Why working down from the dish gives the weights that `weight_in` defines from the bottom up.
// Replacing a recipe with its components doesn't change how much of any food is called for in the
// end.
part of ingredients

// How much of the food at `used` these weights call for, once the foods from `end` on have been
// replaced with their components: its own entry, and what goes into each food that's still to be
// done.
spec fn called_for(foods: [Food], grams: [Ratio], end: Int, used: Int) -> Fraction {
  require 0 <= used < grams.size, end <= grams.size
  decreases max(end, 0)
  claim result.bottom > 0

  if end <= used + 1 { return grams[used].value() }
  called_for(foods, grams, end - 1, used)
    .plus(weight_in(foods, end - 1, used).times(grams[end - 1].value()))
}

spec fn accounts_for(foods: [Food], grams: [Ratio], end: Int, dish_grams: Fraction) -> Bool {
  grams.size == foods.size and end <= grams.size and every used in 0..grams.size {
    called_for(foods, grams, end, used)
      .equals(weight_in(foods, foods.size - 1, used).times(dish_grams))
  }
}

// `after` is `before` with so many batches of these components of the recipe at `at`.
spec fn has_added(
  foods: [Food],
  before: [Ratio],
  after: [Ratio],
  at: Int,
  components: [Component],
  batches: Fraction,
) -> Bool {
  after.size == before.size
    and 0 <= at < after.size
    and (every used in at..after.size { after[used] == before[used] })
    and every used in 0..at {
      called_for(foods, after, at, used).equals(
        called_for(foods, before, at, used)
          .plus(weight_in_components(foods, at, components, used).times(batches))
      )
    }
}

proof fn zeros_call_for_nothing(foods: [Food], grams: [Ratio], end: Int, used: Int) {
  require 0 <= used < end <= grams.size, every i in 0..end { grams[i].value().top == 0 }
  decreases end
  claim called_for(foods, grams, end, used).top == 0

  if end > used + 1 { zeros_call_for_nothing(foods, grams, end - 1, used) }
}

proof fn only_the_dish_is_needed(foods: [Food], grams: [Ratio], dish_grams: Fraction) {
  require grams.size == foods.size > 0, grams[grams.size - 1].value() == dish_grams
  require every i in 0..grams.size - 1 { grams[i].value().top == 0 }
  claim accounts_for(foods, grams, grams.size, dish_grams)

  last = grams.size - 1
  prove every used in 0..grams.size {
    called_for(foods, grams, grams.size, used)
      .equals(weight_in(foods, last, used).times(dish_grams))
  } by {
    if used < last { zeros_call_for_nothing(foods, grams, last, used) }
  }
}

proof fn passing_an_ingredient(foods: [Food], grams: [Ratio], at: Int, dish_grams: Fraction) {
  require 0 <= at < foods.size,
    foods[at].source is :raw(_),
    accounts_for(foods, grams, at + 1, dish_grams)
  claim accounts_for(foods, grams, at, dish_grams)

  prove every used in 0..grams.size {
    called_for(foods, grams, at, used)
      .equals(weight_in(foods, foods.size - 1, used).times(dish_grams))
  } by {
    prove called_for(foods, grams, at, used).equals(called_for(foods, grams, at + 1, used))
    ratio.equals_is_transitive(
      called_for(foods, grams, at, used),
      called_for(foods, grams, at + 1, used),
      weight_in(foods, foods.size - 1, used).times(dish_grams),
    )
  }
}

proof fn later_entries_are_ignored(foods: [Food], a: [Ratio], b: [Ratio], end: Int, used: Int) {
  require 0 <= used < end <= a.size, a.size == b.size, every i in used..end { a[i] == b[i] }
  decreases end
  claim called_for(foods, a, end, used) == called_for(foods, b, end, used)

  if end > used + 1 { later_entries_are_ignored(foods, a, b, end - 1, used) }
}

// Adding `more` to one entry adds just what goes into that much of its food.
proof fn raising_an_entry(
  foods: [Food],
  before: [Ratio],
  after: [Ratio],
  raised: Int,
  more: Fraction,
  end: Int,
  used: Int,
) {
  require 0 <= used < end <= before.size,
    0 <= raised < end,
    after.size == before.size,
    more.bottom > 0
  require every i in 0..before.size { i == raised or after[i] == before[i] }
  require after[raised].value().equals(before[raised].value().plus(more))
  decreases end
  claim called_for(foods, after, end, used)
    .equals(called_for(foods, before, end, used).plus(weight_in(foods, raised, used).times(more)))

  added = weight_in(foods, raised, used).times(more)
  if raised < used or end == used + 1 { return }
  if raised == end - 1 {
    later_entries_are_ignored(foods, before, after, end - 1, used)
    raising_the_last_term(
      called_for(foods, before, end - 1, used),
      weight_in(foods, raised, used),
      before[raised].value(),
      after[raised].value(),
      more,
    )
  } else {
    raising_an_entry(foods, before, after, raised, more, end - 1, used)
    raising_an_earlier_term(
      called_for(foods, before, end - 1, used),
      called_for(foods, after, end - 1, used),
      added,
      weight_in(foods, end - 1, used).times(before[end - 1].value()),
    )
  }
}

proof fn adding_a_component(
  foods: [Food],
  before: [Ratio],
  so_far: [Ratio],
  after: [Ratio],
  at: Int,
  components: [Component],
  batches: Fraction,
  more: Fraction,
) {
  require components.size > 0,
    has_added(foods, before, so_far, at, components[..components.size - 1], batches)

  spec component = components[components.size - 1]

  require component.food < at, after.size == so_far.size, more.bottom > 0, batches.bottom > 0
  require more.equals(batches.times(component.grams.value()))
  require every i in 0..after.size { i == component.food or after[i] == so_far[i] }
  require after[component.food].value().equals(so_far[component.food].value().plus(more))

  claim has_added(foods, before, after, at, components, batches)

  prove every used in 0..at {
    called_for(foods, after, at, used).equals(
      called_for(foods, before, at, used)
        .plus(weight_in_components(foods, at, components, used).times(batches))
    )
  } by {
    raising_an_entry(foods, so_far, after, component.food, more, at, used)
    one_more_component(
      called_for(foods, before, at, used),
      called_for(foods, so_far, at, used),
      called_for(foods, after, at, used),
      weight_in_components(foods, at, components[..components.size - 1], used),
      weight_in(foods, component.food, used),
      component.grams.value(),
      batches,
      more,
    )
  }
}

proof fn passing_a_recipe(
  foods: [Food],
  before: [Ratio],
  after: [Ratio],
  at: Int,
  batch: Batch,
  batches: Fraction,
  dish_grams: Fraction,
) {
  require 0 <= at < foods.size, foods[at].source == :made(batch)
  require accounts_for(foods, before, at + 1, dish_grams),
    has_added(foods, before, after, at, batch.components, batches)
  require batches.bottom > 0, batches.equals(before[at].value().over(batch.cooked_grams.value()))
  claim accounts_for(foods, after, at, dish_grams)

  prove every used in 0..after.size {
    called_for(foods, after, at, used)
      .equals(weight_in(foods, foods.size - 1, used).times(dish_grams))
  } by {
    if used < at {
      whole_batches(
        called_for(foods, before, at, used),
        called_for(foods, after, at, used),
        weight_in_components(foods, at, batch.components, used),
        batches,
        before[at].value(),
        batch.cooked_grams.value(),
      )
    }

    prove called_for(foods, after, at, used).equals(called_for(foods, before, at + 1, used))
  }
}

// Adding the food at `at` to its item, or starting one, gives the weight that's listed so far.
proof fn adding_to_an_item(
  dish: Dish,
  dish_grams: Positive,
  at: Int,
  before: Listed?,
  after: Listed,
  more: Fraction,
) {
  require 0 <= at < dish.foods.size, dish.foods[at].source is :raw(_)

  spec key = key_of(dish.foods[at].listed_name)
  spec earlier = listed_weight(dish, dish_grams, key, at)

  require more.bottom > 0, more.equals(combined_weight(dish, dish_grams, at))
  require match before {
    none => earlier.top == 0 and after.grams.value() == more
    some(item) => item.grams.value().equals(earlier)
      and after.grams.value().equals(item.grams.value().plus(more))
  }

  claim after.grams.value().equals(listed_weight(dish, dish_grams, key, at + 1))

  so_far = if before is some(item) { item.grams.value() } else { nothing() }
  ratio.plus_is_exact(
    after.grams.value(),
    so_far,
    earlier,
    more,
    combined_weight(dish, dish_grams, at),
  )
}

// The rest is arithmetic.

proof fn raising_the_last_term(
  rest: Fraction,
  factor: Fraction,
  before: Fraction,
  after: Fraction,
  more: Fraction,
) {
  require factor.bottom > 0, before.bottom > 0, more.bottom > 0, after.equals(before.plus(more))
  claim rest.plus(factor.times(after))
    .equals(rest.plus(factor.times(before)).plus(factor.times(more)))

  spread = factor.times(before).plus(factor.times(more))
  ratio.equal_terms_give_equal_sums(rest, factor.times(after), spread)
  ratio.plus_is_associative(rest, factor.times(before), factor.times(more))
}

proof fn raising_an_earlier_term(
  before: Fraction,
  after: Fraction,
  more: Fraction,
  last: Fraction,
) {
  require after.equals(before.plus(more))
  claim after.plus(last).equals(before.plus(last).plus(more))
}

proof fn one_more_component(
  before: Fraction,
  so_far: Fraction,
  after: Fraction,
  in_earlier: Fraction,
  in_component: Fraction,
  component_grams: Fraction,
  batches: Fraction,
  more: Fraction,
) {
  require before.bottom > 0, so_far.bottom > 0, in_earlier.bottom > 0, in_component.bottom > 0
  require component_grams.bottom > 0, batches.bottom > 0, more.bottom > 0
  require so_far.equals(before.plus(in_earlier.times(batches))),
    more.equals(batches.times(component_grams))
  require after.equals(so_far.plus(in_component.times(more)))
  claim after.equals(
    before.plus(in_earlier.plus(in_component.times(component_grams)).times(batches))
  )

  in_last = in_component.times(component_grams)
  earlier = before.plus(batches.times(in_earlier))
  prove in_component.times(more).equals(batches.times(in_last))
  raising_the_last_term(before, batches, in_earlier, in_earlier.plus(in_last), in_last)
  ratio.equals_is_transitive(
    after,
    earlier.plus(batches.times(in_last)),
    before.plus(batches.times(in_earlier.plus(in_last))),
  )
}

proof fn whole_batches(
  before: Fraction,
  after: Fraction,
  in_components: Fraction,
  batches: Fraction,
  grams: Fraction,
  cooked: Fraction,
) {
  require batches.bottom > 0,
    batches.equals(grams.over(cooked)),
    after.equals(before.plus(in_components.times(batches)))
  claim after.equals(before.plus(in_components.over(cooked).times(grams)))
}
