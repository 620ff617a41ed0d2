// Plants missing data, unknown names, circles and slips in generated recipes. Each one that a label
// depends on has to be reported at its own line, and the others mustn't change any label.
import ./book { Book, SourceFile }
import ./kitchen { Kitchen, Weight, WeightUnit, is_raw, name, nutrient_count, nutrient_names }
import ./label
import ./model { expect_label, is_over_its_whole, is_overfull }
import ./problems { Missing, Problem, Problems }

// The foods that these lead to in one step or more.
fn used_by(kitchen: Kitchen, foods: [Int]) -> Set<Int> {
  var used = Set<Int>()
  for _ in 0..kitchen.food_count() {
    for food in used.keys() + foods {
      used.extend(kitchen.components(food).map(((component, _)) => component))
    }
  }

  used
}

// What's wrong with a food's own section. Each is the line at fault, and then the message.
fn gaps_in(kitchen: Kitchen, food: Int) -> List<(Text, Text)> {
  var gaps = List<(Text, Text)>()
  if kitchen.has(food, :undefined) { return gaps }
  heading = "{if is_raw(food) { "ingredient" } else { "recipe" }} {name(food)}"
  if kitchen.has(food, :unknown_nutrient) {
    line = if is_raw(food) { "zinc: 1 mg" } else { "keeps zinc: 1" }
    gaps.push((line, "there's no nutrient named 'zinc'"))
  }

  for (component, weight) in kitchen.components(food) {
    if not kitchen.has(component, :undefined) { continue }
    used = name(component).upper_ascii()
    line = "{kitchen.weight_text(weight)} {used}"
    gaps.push((line, "there's no ingredient or recipe named '{used}'"))
  }

  if is_raw(food) {
    for at, nutrient in nutrient_names {
      if kitchen.has(food, :no_value(at)) {
        gaps.push((heading, "'{name(food)}' has no value for '{nutrient}'"))
      } else if kitchen.has(food, :wrong_unit(at)) {
        message =
          "'{nutrient}' is measured in {kitchen.nutrient_unit(at)}, not {kitchen.wrong_unit(at)}"
        gaps.push((kitchen.value_line(food, at), message))
      } else if is_overfull(kitchen, food, at) {
        gaps.push((kitchen.value_line(food, at), overfull_message(food, at)))
      }

      whole = kitchen.whole(at) else continue
      can_compare = [at, whole].all(
        one => not kitchen.has(food, :no_value(one)) and not kitchen.has(food, :wrong_unit(one))
      )
      if can_compare and is_over_its_whole(kitchen, food, at) {
        gaps.push((kitchen.value_line(food, at), part_message(food, at, whole)))
      }
    }
  } else if kitchen.has(food, :no_components) {
    gaps.push((heading, "'{name(food)}' has nothing in it"))
  } else if kitchen.has(food, :no_cooked_weight) {
    gaps.push((heading, "'{name(food)}' needs 'cooked weight:', with a weight or 'unchanged'"))
  } else if kitchen.unlikely_weight(food) is some(weight) {
    (before, cooked) = (kitchen.nanograms_in(food), kitchen.weight_text(weight))
    grams = "{before / 1_000_000_000}.{(before % 1_000_000_000).zero_pad(9)} g"
    how = if kitchen.nanograms(weight) > before {
      "more than 50 times"
    } else {
      "less than 1/50 of"
    }

    gaps.push(
      (
        kitchen.cooked_line(food),
        "a cooked weight of {cooked} is {how} the {grams.without_trailing_zeros()} that went in",
      )
    )
  }

  gaps
}

fn overfull_message(food: Int, nutrient: Int) -> Text {
  "'{name(food)}' would hold more '{nutrient_names[nutrient]}' than it weighs"
}

fn part_message(food: Int, part: Int, whole: Int) -> Text {
  "'{name(food)}' would hold more '{nutrient_names[part]}' than '{nutrient_names[whole]}', "
    + "which it's a part of"
}

fn needed_for(kitchen: Kitchen, foods: [Int]) -> Set<Int> {
  used_by(kitchen, foods).union(Set.of(foods))
}

fn is_in_circle(kitchen: Kitchen, food: Int) -> Bool { used_by(kitchen, [food]).has(food) }

// Finds each batch that has more of a nutrient than it weighs, or more of a part than of its whole.
// A label's batches are only worked out if nothing else is wrong with it.
fn impossible_batches(kitchen: Kitchen, asked: [Int]) -> List<(Text, Text)> {
  sound = asked.filter(label => {
    needed_for(kitchen, [label])
      .all(food => gaps_in(kitchen, food).is_empty() and not is_in_circle(kitchen, food))
  })

  var slips = List<(Text, Text)>()
  for food in needed_for(kitchen, sound) {
    if is_raw(food) { continue }
    for nutrient in 0..nutrient_count {
      if is_overfull(kitchen, food, nutrient) {
        slips.push((kitchen.cooked_line(food), overfull_message(food, nutrient)))
      }

      if kitchen.whole(nutrient) is some(whole) and is_over_its_whole(kitchen, food, nutrient) {
        slips.push((kitchen.cooked_line(food), part_message(food, nutrient, whole)))
      }
    }
  }

  slips
}

fn line_at_fault(files: [SourceFile], problem: Problem) -> Text {
  file = files.first_where(one => one.name == problem.place.file) else panic("it names a file")
  file.contents.lines()[problem.place.line - 1].trim()
}

// Several circles may be tangled together, and any of them will do, if it's really there.
fn expect_circle(kitchen: Kitchen, needed: Set<Int>, line: Str, names: Str) {
  circle =
    names.split_text(" -> ").filter_map(one => needed.keys().first_where(food => name(food) == one))
  expect circle.map(food => name(food)).join(" -> ") == names
  expect circle.size >= 2 and circle[0] == circle[circle.size - 1]
  expect line == "recipe {name(circle[0])}"
  for at in 1..circle.size {
    expect kitchen.components(circle[at - 1]).any(((component, _)) => component == circle[at])
  }
}

// Asks for these foods' labels by these names, and expects all of them, or else just what's wrong.
fn expect_outcome(kitchen: Kitchen, asked: [Int], names: [Text]) {
  needed = needed_for(kitchen, asked)
  gaps = needed.keys().flat_map(food => gaps_in(kitchen, food)) + impossible_batches(kitchen, asked)
  is_circular = needed.any(food => is_in_circle(kitchen, food))

  files = kitchen.files()
  labels = label.labels_for(Book.parse(files), names, :plain) catch Problems(found) {
    var reported = List<(Text, Text)>(), circles = 0
    for problem in found.all {
      line = line_at_fault(files, problem)
      if problem.message.strip_prefix("circular recipe: ") is some(circle) {
        expect_circle(kitchen, needed, line, circle)
        circles += 1
      } else {
        reported.push((line, problem.message))
      }
    }

    expect gaps.size > 0 or is_circular
    expect reported.sorted() == gaps.sorted()
    expect (circles > 0) == is_circular
    expect found.all.map(problem => (problem.place.file[..], problem.place.line)).is_sorted()
    return
  }

  expect gaps == [] and not is_circular
  expect labels.size == asked.size
  for at, food in asked { expect_label(kitchen, food, labels[at]) }
}

fn served(kitchen: Kitchen) -> List<Int> {
  kitchen.written_order().filter(food => kitchen.serving(food) is not none)
}

test "every label is printed, or else every gap that they depend on is reported" (
  generated: Kitchen,
) {
  kitchen = each(generated, generated.without_slips())
  if served(kitchen).is_empty() {
    expect label.labels_for(Book.parse(kitchen.files()), [], :plain) fails Missing {
      message: "no recipe has a 'serving:' line",
    }
  } else {
    expect_outcome(kitchen, served(kitchen), [])
  }
}

test "a label that's asked for by name only depends on its own components" (generated: Kitchen) {
  kitchen = each(generated, generated.without_slips())
  for food in served(kitchen) { expect_outcome(kitchen, [food], [name(food).upper_ascii()]) }
}

// Each ingredient is none, half or all nutrient, so batches fall on both sides of the limit and
// exactly on it.
test "a batch is refused just when it holds more of a nutrient than it weighs" (
  generated: Kitchen,
  unit: WeightUnit,
) {
  var kitchen = Kitchen { ..generated, flaws: [] }.without_slips()
  per = Weight { count: 2, unit }
  written_unit = kitchen.weight_unit(per)
  for edit scale in kitchen.scales { scale.unit = written_unit }
  for edit raw in kitchen.raws {
    raw.per = per
    for edit value in raw.values { value %= 3 }
  }

  expect_outcome(kitchen.with_parts_in_bounds(), served(kitchen), [])
}

// The ingredients are sound, and each `keeps` line is for a half or all. So a part's own line puts
// batches on both sides of the limit and exactly on it.
test "a batch is refused just when it holds more of a part than of its whole" (generated: Kitchen) {
  var drawn = Kitchen { ..generated, flaws: [] }
  for edit scale in drawn.scales { scale.is_part = true }
  for edit raw in drawn.raws {
    for edit value in raw.values { value %= 3 }
  }

  var kitchen = drawn.without_slips()
  for at, edit stage in kitchen.stages {
    for nutrient, percent in drawn.stages[at].kept {
      stage.kept[nutrient] = percent.map(one => if one % 2 == 0 { 50 } else { 100 })
    }
  }

  expect_outcome(kitchen, served(kitchen), [])
}
