// A small set of nutrients, ingredients and recipes that a test can generate, and write as files.
import ./book { SourceFile }

pub const nutrient_count = 3
pub const nutrient_names: [Str; nutrient_count] = ["fat", "Iron", "trace oils"]

pub const raw_count = 3
const raw_names: [Str; raw_count] = ["Oil", "beans", "rice"]

pub type Count = Int where 1 <= it <= 12
pub type NutrientNumber = Int where 0 <= it < nutrient_count
pub type Percent = Int where 0 <= it <= 100

// One of these weighs `top` / `bottom` grams.
pub table WeightUnit | top: Int   | bottom: Int {
  g                  | 1          | 1
  tenths             | 1          | 10
  mg                 | 1          | 1000
  kg                 | 1000       | 1
  oz                 | 45_359_237 | 1_600_000
  lb                 | 45_359_237 | 100_000
}

pub data Weight { count: Count, unit: WeightUnit }

// A band ends `rise` halves above the one before it. With no step, it prints a wording.
pub data Band { rise: Count, is_included: Bool, step: Step? }

pub table Step | text: Str | hundredths: Int | places: Size {
  fine         | "0.05"    | 5               | 2
  odd          | "0.4"     | 40              | 1
  padded       | "0.50"    | 50              | 2
  one          | "1"       | 100             | 0
  five         | "5"       | 500             | 0
}

pub type Bands = List<Band> where it.size <= 3

// A nutrient's unit is a WeightUnit, or else one that the program doesn't take for a weight. A
// part has its whole's unit instead. The last nutrient is a part of the first if it `is_outer`.
pub data Scale {
  unit: WeightUnit?,
  bands: Bands,
  otherwise: Step?,
  is_part: Bool,
  is_outer: Bool,
  daily_value: Count?,
}

// The words of a `listed as` line. No three are long enough to wrap a list.
pub table Listing    | words: Str {
  plain              | "meal"
  capital            | "Meal"
  allergen           | "meAL"
  scattered          | "MeAl"
  like_an_ingredient | "RICE"
  dotless            | "r\u{131}ce"
  like_a_recipe      | "stage 3"
  with_comma         | "oat, cut"
  with_arabic_comma  | "a\u{60c} b"
  like_a_value       | "fat: 1 g"
}

// A raw ingredient, with a value for each nutrient.
pub data Raw { per: Weight?, values: [u8; nutrient_count], listing: Listing? }

// A component picks any raw ingredient or earlier stage. With no cooked weight, it's unchanged.
pub data Stage {
  components: Components,
  cooked: Weight?,
  kept: [Percent?; nutrient_count],
  serving: Weight?,
  has_measure: Bool,  // whether it has a `measure:` line
  pack: Weight?,
}

pub type Components = List<(u8, Weight)> where 1 <= it.size <= 3
pub type Stages = List<Stage> where 1 <= it.size <= 5

// Something that's left out of a food's section, or is wrong in it. Most only suit a raw
// ingredient, or only a recipe, and do nothing to the other.
pub type Flaw =
  | undefined
  | unknown_nutrient
  | no_value(NutrientNumber)
  | wrong_unit(NutrientNumber)
  | no_components
  | no_cooked_weight
  | extra_component(u8)  // This picks any food at all, so it may close a circle.

// Each flaw picks the food that has it.
pub type Flaws = List<(u8, Flaw)> where it.size <= 4

// Foods are numbered with the raw ingredients first.
pub data Kitchen {
  scales: [Scale; nutrient_count],
  raws: [Raw; raw_count],
  stages: Stages,
  last_serving: Weight,  // for the last stage, if it has none of its own
  mixes_units: Bool,     // If not, every weight is in whole grams.
  first_file: u16,       // a bit for each food that's defined in the first of two files
  flaws: Flaws,
}

pub fn is_raw(food: Int) -> Bool { food < raw_count }

pub fn name(food: Int) -> Text {
  if is_raw(food) { raw_names[food] } else { "stage {food}" }
}

pub fn Kitchen.food_count(self) -> Int { raw_count + @stages.size }

pub fn Kitchen.stage(self, food: Int) -> read Stage { @stages[food - raw_count] }

pub fn Kitchen.weight_unit(self, weight: Weight) -> WeightUnit {
  if @mixes_units { weight.unit } else { :g }
}

pub fn Kitchen.whole(self, nutrient: Int) -> Int? {
  scale = @scales[nutrient]
  if nutrient == 0 or not scale.is_part { return none }
  if scale.is_outer and @scales[1].is_part { 0 } else { nutrient - 1 }
}

// The nutrient, then its whole, and then that one's whole.
pub fn Kitchen.lineage(self, nutrient: Int) -> List<Int> {
  [nutrient] + (@whole(nutrient).map(whole => @lineage(whole)) else [])
}

pub fn Kitchen.outermost(self, nutrient: Int) -> Int {
  @whole(nutrient).map(whole => @outermost(whole)) else nutrient
}

// The nearest `keeps` line counts, going outward from the nutrient.
pub fn Kitchen.percent_kept(self, food: Int, nutrient: Int) -> Percent {
  @lineage(nutrient).filter_map(one => @stage(food).kept[one]).first() else 100
}

pub fn Kitchen.nutrient_unit(self, nutrient: Int) -> Text {
  match @scales[@outermost(nutrient)].unit {
    some(:tenths) => "dg"
    some(unit) => unit.name
    none => ["kcal", "\u{b5}g", "IU"][@outermost(nutrient)]
  }
}

pub fn Kitchen.wrong_unit(self, nutrient: Int) -> Text {
  if @nutrient_unit(nutrient) == "g" { "mg" } else { "g" }
}

pub fn Kitchen.nanograms(self, weight: Weight) -> Int {
  unit = @weight_unit(weight)
  weight.count * (unit.top * 1_000_000_000 / unit.bottom)
}

fn Kitchen.flaws_of(self, food: Int) -> List<Flaw> {
  @flaws.filter(((pick, _)) => Int(pick) % @food_count() == food).map(((_, flaw)) => flaw)
}

pub fn Kitchen.has(self, food: Int, flaw: Flaw) -> Bool { @flaws_of(food).has(flaw) }

pub fn Kitchen.components(self, food: Int) -> List<(Int, Weight)> {
  if is_raw(food) or @has(food, :undefined) or @has(food, :no_components) { return [] }
  var components = @stage(food).components.map(((pick, weight)) => (Int(pick) % food, weight))
  for flaw in @flaws_of(food) {
    :extra_component(pick) = flaw else continue
    components.push((Int(pick) % @food_count(), Weight { count: 1, unit: :g }))
  }

  components
}

pub fn Kitchen.nanograms_in(self, food: Int) -> Int {
  @components(food).sum(((_, weight)) => @nanograms(weight))
}

// A recipe's cooked weight, if it's more than 50 times its components, or less than a fiftieth of
// them.
pub fn Kitchen.unlikely_weight(self, food: Int) -> Weight? {
  if @components(food).is_empty() or @has(food, :no_cooked_weight) { return none }
  cooked = try @stage(food).cooked
  (before, after) = (@nanograms_in(food), @nanograms(cooked))
  if after > 50 * before or 50 * after < before { cooked } else { none }
}

// Lowers each part's values and shares to its whole's.
pub fn Kitchen.with_parts_in_bounds(self) -> Kitchen {
  var mended = self
  for part in 0..nutrient_count {
    whole = @whole(part) else continue
    for edit raw in mended.raws { raw.values[part] = min(raw.values[part], raw.values[whole]) }
    for at, stage in @stages {
      most = mended.percent_kept(raw_count + at, whole)
      mended.stages[at].kept[part] = stage.kept[part].map(own => min(own, most))
    }
  }

  mended
}

// Units that are drawn at random are often slips, which would leave few labels to compare. This
// puts each unlikely cooked weight in the unit of its recipe's heaviest component, and measures the
// nutrients in units that have no limit. It also keeps parts within their wholes.
pub fn Kitchen.without_slips(self) -> Kitchen {
  var mended = @with_parts_in_bounds()
  for edit scale in mended.scales { scale.unit = none }
  for food in raw_count..@food_count() {
    cooked = @unlikely_weight(food) else continue
    (_, heaviest) = @components(food).max_by(((_, weight)) => @nanograms(weight)) else continue
    mended.stages[food - raw_count].cooked = Weight { ..cooked, unit: heaviest.unit }
  }

  mended
}

pub fn Kitchen.serving(self, food: Int) -> Weight? {
  if is_raw(food) or @has(food, :undefined) { return none }
  @stage(food).serving else if food == @food_count() - 1 { @last_serving } else { none }
}

// A pack that's drawn lighter than its serving is just one serving, as the program refuses less.
pub fn Kitchen.pack(self, food: Int) -> Weight? {
  drawn = try @stage(food).pack
  if @serving(food) is some(serving) and @nanograms(drawn) < @nanograms(serving) {
    serving
  } else {
    drawn
  }
}

// The foods in the order that they're written. A recipe comes before its components in each file.
pub fn Kitchen.written_order(self) -> List<Int> {
  List
    .filled_by(@food_count(), food => food)
    .sorted_by(food => (not @is_in_first_file(food), -food))
}

fn Kitchen.is_in_first_file(self, food: Int) -> Bool { (@first_file >> food) % 2 == 1 }

pub fn Kitchen.weight_text(self, weight: Weight) -> Text {
  unit = @weight_unit(weight)
  if unit is :tenths { return "{weight.count / 10}.{weight.count % 10} g" }
  "{weight.count} {unit.name}"
}

pub fn Kitchen.value_line(self, food: Int, nutrient: Int) -> Text {
  is_wrong = @has(food, :wrong_unit(nutrient))
  unit = if is_wrong { @wrong_unit(nutrient) } else { @nutrient_unit(nutrient) }
  "{nutrient_names[nutrient].upper_ascii()}: {@raws[food].values[nutrient]} {unit}"
}

// Names are used in another case than their headings', and nutrients in another order.
fn Kitchen.raw_section(self, food: Int) -> Text {
  raw = @raws[food]
  var text = "ingredient {name(food)}\n"
  for nutrient in reverse 0..nutrient_count {
    if nutrient == food and raw.listing is some(listing) { text += " listed as: {listing.words}\n" }
    if not @has(food, :no_value(nutrient)) { text += " {@value_line(food, nutrient)}\n" }
  }

  if @has(food, :unknown_nutrient) { text += " zinc: 1 mg\n" }
  if raw.per is some(weight) { text += " per: {@weight_text(weight)}\n" }
  text
}

pub fn Kitchen.cooked_line(self, food: Int) -> Text {
  "cooked weight: {@stage(food).cooked.map(weight => @weight_text(weight)) else "unchanged"}"
}

fn Kitchen.recipe_section(self, food: Int) -> Text {
  stage = @stage(food)
  var text = "recipe {name(food)}\n"
  if stage.has_measure { text += " measure: {food} cups\n" }
  if @pack(food) is some(weight) { text += " pack: {@weight_text(weight)}\n" }
  for (component, weight) in @components(food) {
    text += " {@weight_text(weight)} {name(component).upper_ascii()}\n"
  }

  if not @has(food, :no_cooked_weight) { text += " {@cooked_line(food)}\n" }
  if @has(food, :unknown_nutrient) { text += " keeps zinc: 1\n" }
  for nutrient in reverse 0..nutrient_count {
    percent = stage.kept[nutrient] else continue
    share = if food % 2 == 0 {
      "{percent}%"
    } else {
      "{percent / 100}.{(percent % 100).zero_pad(2)}"
    }

    text += " keeps {nutrient_names[nutrient].upper_ascii()}: {share}\n"
  }

  if @serving(food) is some(weight) { text += " serving: {@weight_text(weight)}\n" }
  text
}

fn Kitchen.nutrient_section(self, nutrient: Int) -> Text {
  scale = @scales[nutrient]
  var text = "nutrient {nutrient_names[nutrient]}\n unit: {@nutrient_unit(nutrient)}\n", halves = 0
  for at, band in scale.bands {
    halves += band.rise
    text += " {if band.is_included { "up to" } else { "under" }} {halves / 2}.{halves % 2 * 5}: "
    text += style_text(band.step, nutrient, at)
  }

  text += " otherwise: " + style_text(scale.otherwise, nutrient, scale.bands.size)
  if scale.daily_value is some(amount) {
    text += " daily value: {amount} {@nutrient_unit(nutrient)}\n"
  }

  if @whole(nutrient) is some(whole) { text += " part of: {nutrient_names[whole].upper_ascii()}\n" }
  text
}

pub fn wording(nutrient: Int, band: Int) -> Text { "band {band} of {nutrient_names[nutrient]}" }

fn style_text(step: Step?, nutrient: Int, band: Int) -> Text {
  step.map(one => "round to {one.text}\n") else "print \"{wording(nutrient, band)}\"\n"
}

pub fn Kitchen.files(self) -> List<SourceFile> {
  var files: List<SourceFile> = ["a", "b"].map(file => SourceFile { name: file, contents: "" })
  for food in @written_order() {
    if @has(food, :undefined) { continue }
    section = if is_raw(food) { @raw_section(food) } else { @recipe_section(food) }
    files[if @is_in_first_file(food) { 0 } else { 1 }].contents += section
  }

  for nutrient in 0..nutrient_count {
    files[min(nutrient, 1)].contents += @nutrient_section(nutrient)
  }

  files
}
