// Compares the labels for generated recipes with a slow model, which shares no code with the
// program. The model follows every path from the dish down to a raw ingredient on its own, where
// the program works a stage at a time.
import big { Nat }
import ./book { Book }
import ./columns { Column }
import ./kitchen {
  Band, Kitchen, Listing, Step, Weight, is_raw, name, nutrient_count, nutrient_names, raw_count,
  wording,
}
import ./label { Label }
import ./panel
import ./problems { Problems }
import ./ratio { Ratio }

data Exact { top: Nat, bottom: Nat }

fn nat(n: Int) -> Nat { Nat.from_u64(u64(n)) }

fn exact(top: Int, bottom: Int = 1) -> Exact { Exact { top: nat(top), bottom: nat(bottom) } }

fn Exact.scaled(self, by: Exact, over: Exact = exact(1)) -> Exact {
  Exact { top: @top.mul(by.top).mul(over.bottom), bottom: @bottom.mul(by.bottom).mul(over.top) }
}

fn Exact.add(edit self, other: Exact) {
  @top = @top.mul(other.bottom).add(other.top.mul(@bottom))
  @bottom = @bottom.mul(other.bottom)
}

fn Exact.compare(self, other: Exact) -> Int {
  @top.mul(other.bottom).compare(other.top.mul(@bottom))
}

fn Exact.is_same_as(self, ratio: Ratio) -> Bool { @top.mul(ratio.bottom) == ratio.top.mul(@bottom) }

fn grams_of(kitchen: Kitchen, weight: Weight) -> Exact {
  unit = kitchen.weight_unit(weight)
  exact(weight.count * unit.top, unit.bottom)
}

// A serving's weight of each raw ingredient, and its amount of each nutrient.
data Totals { grams: List<Exact>, amounts: List<Exact> }

// `grams` of this food are in the serving. `kept` is the share of each nutrient that survives the
// stages above it.
fn follow(kitchen: Kitchen, food: Int, grams: Exact, kept: [Exact], edit totals: Totals) {
  if is_raw(food) {
    raw = kitchen.raws[food]
    per = raw.per.map(weight => grams_of(kitchen, weight)) else exact(100)
    totals.grams[food].add(grams)
    for nutrient, value in raw.values {
      totals.amounts[nutrient].add(exact(value).scaled(grams, over: per).scaled(kept[nutrient]))
    }

    return
  }

  stage = kitchen.stage(food)
  var going_in = exact(0)
  for (_, weight) in kitchen.components(food) { going_in.add(grams_of(kitchen, weight)) }
  cooked = stage.cooked.map(weight => grams_of(kitchen, weight)) else going_in
  still_kept = List.filled_by(
    nutrient_count,
    at => kept[at].scaled(exact(kitchen.percent_kept(food, at), 100)),
  )
  for (component, weight) in kitchen.components(food) {
    used = grams.scaled(grams_of(kitchen, weight), over: cooked)
    follow(kitchen, component, used, still_kept, edit totals)
  }
}

fn totals_in(kitchen: Kitchen, food: Int, grams: Exact) -> Totals {
  var totals = Totals {
    grams: List.filled(raw_count, exact(0)),
    amounts: List.filled(nutrient_count, exact(0)),
  }

  follow(kitchen, food, grams, List.filled(nutrient_count, exact(1)), edit totals)
  totals
}

// Whether a gram of this food holds more than a gram of the nutrient.
pub fn is_overfull(kitchen: Kitchen, food: Int, nutrient: Int) -> Bool {
  unit = kitchen.scales[kitchen.outermost(nutrient)].unit else return false
  if unit is :tenths { return false }  // The rule names five units, and dg isn't one.
  amount = totals_in(kitchen, food, exact(1)).amounts[nutrient]
  amount.scaled(exact(unit.top, unit.bottom)).compare(exact(1)) > 0
}

pub fn is_over_its_whole(kitchen: Kitchen, food: Int, nutrient: Int) -> Bool {
  whole = kitchen.whole(nutrient) else return false
  amounts = totals_in(kitchen, food, exact(1)).amounts
  amounts[nutrient].compare(amounts[whole]) > 0
}

fn printed(kitchen: Kitchen, nutrient: Int, amount: Exact) -> Text {
  scale = kitchen.scales[nutrient]
  var band = 0, halves = 0
  for one in scale.bands {
    halves += one.rise
    if amount.compare(exact(halves, 2)) >= if one.is_included { 1 } else { 0 } { band += 1 }
  }

  step = if band < scale.bands.size { scale.bands[band].step } else { scale.otherwise }
  step.map(one => "{rounded(amount, one)} {kitchen.nutrient_unit(nutrient)}")
    else wording(nutrient, band)
}

fn divide(top: Nat, bottom: Nat) -> big.NatDivision {
  top.div_rem(bottom) else panic("no weight or step is zero")
}

fn rounded(amount: Exact, step: Step) -> Text {
  in_steps = amount.scaled(exact(100, step.hundredths))
  steps = divide(in_steps.top, in_steps.bottom)
  is_nearer_below = steps.remainder.mul(nat(2)).compare(in_steps.bottom) < 0
  hundredths =
    steps.quotient.add(nat(if is_nearer_below { 0 } else { 1 })).mul(nat(step.hundredths))
  units = divide(hundredths, nat(100))
  decimals = "{units.remainder.add(nat(100))}"[1..1 + step.places]
  if decimals.is_empty() { "{units.quotient}" } else { "{units.quotient}.{decimals}" }
}

fn count_of(pack: Int, serving: Int) -> Text {
  left_over = 2 * pack % serving
  halves = 2 * pack / serving + if 2 * left_over >= serving { 1 } else { 0 }
  count = if halves % 2 == 0 { "{halves / 2}" } else { "{halves / 2}.5" }
  if left_over == 0 { count } else { "about {count}" }
}

fn printed_name(kitchen: Kitchen, raw: Int) -> Text {
  kitchen.raws[raw].listing.map(listing => "{listing.words}") else name(raw)
}

// This knows only the spellings that a Kitchen has. typing.tests tries the rest.
fn plain_name(kitchen: Kitchen, raw: Int) -> Text {
  printed_name(kitchen, raw).lower_ascii().replace("\u{131}", "i")
}

fn capital_pairs(text: Str) -> Int {
  var pairs = 0
  for at in 1..text.size {
    if text[at - 1] is 'A'..='Z' and text[at] is 'A'..='Z' { pairs += 1 }
  }

  pairs
}

// Each name that a shopper reads, with the weight of all that goes by it, heaviest first.
fn ranking(kitchen: Kitchen, grams: [Exact]) -> List<(Text, Exact)> {
  used = List.filled_by(raw_count, raw => raw).filter(raw => not grams[raw].top.is_zero())
  var ranked = List<(Text, Exact)>()
  for plain in Set.of(used.map(raw => plain_name(kitchen, raw))).keys().sorted() {
    alike = used.filter(raw => plain_name(kitchen, raw) == plain)
    var total = exact(0)
    for raw in alike { total.add(grams[raw]) }
    spellings = alike.map(raw => printed_name(kitchen, raw)).sorted()
    ranked.push((spellings.sorted_by(spelling => -capital_pairs(spelling))[0], total))
  }

  ranked.sort_with((a, b) => a.1.compare(b.1) > 0)
  ranked
}

pub fn expect_label(kitchen: Kitchen, food: Int, actual: Label) {
  serving = kitchen.serving(food) else panic("only a recipe with a serving has a label")
  totals = totals_in(kitchen, food, grams_of(kitchen, serving))

  ranked = ranking(kitchen, totals.grams)
  names = ranked.map(item => item.0)
  expect actual.ingredients.map(item => item.name) == names
  for rank, item in ranked { expect item.1.is_same_as(actual.ingredients[rank].grams) }

  var size = kitchen.weight_text(serving)
  if kitchen.stage(food).has_measure { size = "{food} cups ({size})" }
  var lines: List<Text> = [name(food), "Nutrition Facts", "Serving size {size}"]
  if kitchen.pack(food) is some(pack) {
    lines.push("Servings per pack {count_of(kitchen.nanograms(pack), kitchen.nanograms(serving))}")
  }

  lines.push("Amount per serving")
  for nutrient, amount in totals.amounts {
    expect amount.is_same_as(actual.rows[nutrient].amount)
    expect actual.rows[nutrient].cells == [printed(kitchen, nutrient, amount)]
    indent = "  ".repeat(kitchen.lineage(nutrient).size - 1)
    lines.push("{indent}{nutrient_names[nutrient]} {printed(kitchen, nutrient, amount)}")
  }

  has_comma = names.has(Listing.with_comma.words) or names.has(Listing.with_arabic_comma.words)
  separator = if has_comma { "; " } else { ", " }
  lines.push("Ingredients: {names.join(separator)}")
  expect without_layout(panel.draw(actual)) == lines
}

// Keeps each line's indent, and makes one space of each other gap.
fn without_layout(drawn: Str) -> List<Text> {
  drawn.lines()
    .filter(line => not line.starts_with("====") and not line.starts_with("----"))
    .map(line => line[..line.skip(0, " ")] + line.words().list().join(" "))
}

// A column's heading, and then its cell for each nutrient.
fn column_of(kitchen: Kitchen, food: Int, column: Column) -> List<Text> {
  (heading, weight) = match column {
    :serving => ("Per serving", kitchen.serving(food).map(one => grams_of(kitchen, one)))
    :daily => ("% Daily Value", kitchen.serving(food).map(one => grams_of(kitchen, one)))
    :hundred_grams => ("Per 100 g", some(exact(100)))
    :pack => ("Per pack", kitchen.pack(food).map(one => grams_of(kitchen, one)))
  }

  totals = totals_in(kitchen, food, weight else panic("the label was refused"))
  var cells: List<Text> = [heading]
  for nutrient, amount in totals.amounts {
    if column is not :daily {
      cells.push(printed(kitchen, nutrient, amount))
    } else if kitchen.scales[nutrient].daily_value is some(daily_value) {
      cells.push("{rounded(amount.scaled(exact(100, daily_value)), :one)}%")
    } else {
      cells.push("")
    }
  }

  cells
}

// Builds the table from the left, a column at a time, and expects it to the very space.
fn expect_columns(kitchen: Kitchen, food: Int, columns: [Column], drawn: Str, plain: Str) {
  var names: List<Text> = [""], cells = List<Text>.filled(1 + nutrient_count, "")
  for at, nutrient in nutrient_names {
    names.push("  ".repeat(kitchen.lineage(at).size - 1) + nutrient)
  }

  for column in columns {
    texts = column_of(kitchen, food, column)
    for at, text in texts { cells[at] += text.pad_start(longest(texts) + 2) }
  }

  width = max(40, longest(names) + longest(cells))
  table = List.filled_by(names.size, at => {
    "{(names[at] + cells[at].pad_start(width - names[at].char_count())).trim_end()}"
  })

  (above, some(below)) =
    drawn.cut_text("\n{"-".repeat(width)}\n") else panic("no rule is that wide")
  expect below.starts_with("{table.join("\n")}\n{"=".repeat(width)}\nIngredients: ")
  expect without_layout(above) == without_layout(plain.cut_text("Amount per serving").0)
}

fn longest(texts: [Text]) -> Int { texts.map(text => text.char_count()).max() else 0 }

fn expect_every_label(generated: Kitchen, picked: [Column]) {
  // gaps.tests tries the flaws and the slips.
  kitchen = Kitchen { ..generated, flaws: [] }.without_slips()
  served = kitchen.written_order().filter(food => kitchen.serving(food) is not none)
  book = Book.parse(kitchen.files())
  labels = label.labels_for(book, [], :plain)
  expect labels.size == served.size
  for at, food in served { expect_label(kitchen, food, labels[at]) }

  columns = Set.of(picked).keys()
  if columns.is_empty() { return }
  for at, food in served {
    if columns.has(:pack) and kitchen.pack(food) is none {
      expect label.labels_for(book, [name(food)], :table(columns)) fails Problems { all: [problem] }
        and problem.message == "'{name(food)}' needs a 'pack:' line for the pack column"
    } else {
      drawn = panel.draw(label.labels_for(book, [name(food)], :table(columns))[0])
      expect_columns(kitchen, food, columns, drawn, panel.draw(labels[at]))
    }
  }
}

test "every label agrees with the model" (kitchen: Kitchen, columns: List<Column>) {
  expect_every_label(kitchen, columns)
}

// With only these few numbers, weights often tie, and amounts often land exactly on the edge of a
// band or halfway between two steps.
test "a label whose weights are all 1 g or 2 g agrees with the model" (
  generated: Kitchen,
  columns: List<Column>,
) {
  var kitchen = Kitchen {
    ..generated,
    mixes_units: false,
    last_serving: coarse(generated.last_serving),
  }

  for edit raw in kitchen.raws {
    raw.per = Weight { count: 2, unit: :g }
    for edit value in raw.values { value %= 6 }
  }

  for edit stage in kitchen.stages {
    stage.components = stage.components.map(((pick, weight)) => (pick, coarse(weight)))
    stage.cooked = stage.cooked.map(weight => coarse(weight))
    stage.serving = stage.serving.map(weight => coarse(weight))
    for edit kept in stage.kept {
      if kept is not none { kept = 50 }
    }
  }

  for edit scale in kitchen.scales {
    scale.bands = scale.bands.map(band => Band { ..band, rise: band.rise % 2 + 1 })
  }

  expect_every_label(kitchen, columns)
}

fn coarse(weight: Weight) -> Weight { Weight { ..weight, count: weight.count % 2 + 1 } }

// Each label as it's drawn, as far as its list of ingredients.
fn panels(kitchen: Kitchen) -> List<Text> {
  label.labels_for(Book.parse(kitchen.files()), [], :table([:serving, :hundred_grams, :daily]))
    .map(one => "{panel.draw(one).cut_text("Ingredients:").0}")
}

test "taking out the 'listed as' lines changes nothing on a panel" (generated: Kitchen) {
  kitchen = Kitchen { ..generated, flaws: [] }.without_slips()
  var unlisted = copy kitchen
  for edit raw in unlisted.raws { raw.listing = none }
  expect panels(kitchen) == panels(unlisted)
}
