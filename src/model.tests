// Compares the labels for generated recipes with a slow model, which shares no code with the
// program. The model follows every path from the dish down to a raw ingredient on its own, where
// the program works a stage at a time.
import big { Nat }
import ./book { Book, SourceFile }
import ./label
import ./ratio { Ratio }

type Grams = Int where 1 <= it <= 12  // Small numbers often tie, or land on the edge of a band.
type Percent = Int where 0 <= it <= 100
type Parts = List<(u8, Grams)> where 1 <= it.size <= 3
type Stages = List<Stage> where 1 <= it.size <= 5

// A part picks any raw ingredient or earlier stage. With no cooked weight, it's unchanged.
data Stage { parts: Parts, cooked: Grams?, fat_kept: Percent?, iron_kept: Percent? }

// Foods are numbered with the three raw ingredients first. Their values are for 10 g.
data Kitchen { fat: [u8; 3], iron: [u8; 3], stages: Stages, serving: Grams }

fn name(food: Int) -> Text {
  if food < 3 { ["oil", "beans", "rice"][food] } else { "stage {food}" }
}

fn Kitchen.text(self) -> Text {
  var text = ""
  for index, stage in reverse @stages {
    food = index + 3
    text += "recipe {name(food)}\n"
    for (pick, grams) in stage.parts { text += " {grams} g {name(Int(pick) % food)}\n" }
    text += " cooked weight: {stage.cooked.map(grams => "{grams} g") else "unchanged"}\n"
    if stage.iron_kept is some(percent) { text += " keeps iron: {percent}%\n" }
    if stage.fat_kept is some(percent) { text += " keeps fat: {percent}%\n" }
    if index == @stages.size - 1 { text += " serving: {@serving} g\n" }
  }

  for food in 0..3 {
    text += "ingredient {name(food)}\n iron: {@iron[food]} u\n fat: {@fat[food]} u\n per: 10 g\n"
  }

  for nutrient in ["fat", "iron"] {
    text += "nutrient {nutrient}\n unit: u\n under 1: print \"trace\"\n up to 6: round to 0.4\n"
    text += " otherwise: round to 5\n"
  }

  text
}

data Exact { top: Nat, bottom: Nat }

fn nat(n: Int) -> Nat { Nat.from_u64(u64(n)) }

fn exact(top: Int, bottom: Int = 1) -> Exact { Exact { top: nat(top), bottom: nat(bottom) } }

fn Exact.scaled(self, top: Int, bottom: Int) -> Exact {
  Exact { top: @top.mul(nat(top)), bottom: @bottom.mul(nat(bottom)) }
}

fn Exact.add(edit self, other: Exact) {
  @top = @top.mul(other.bottom).add(other.top.mul(@bottom))
  @bottom = @bottom.mul(other.bottom)
}

fn Exact.compare(self, other: Exact) -> Int {
  @top.mul(other.bottom).compare(other.top.mul(@bottom))
}

fn Exact.is_same_as(self, ratio: Ratio) -> Bool { @top.mul(ratio.bottom) == ratio.top.mul(@bottom) }

data Totals { grams: List<Exact>, fat: Exact, iron: Exact }

// `grams` of this food are in the serving. `for_fat` and `for_iron` are those grams after the
// losses of the stages above it.
fn Kitchen.follow(
  self,
  food: Int,
  grams: Exact,
  for_fat: Exact,
  for_iron: Exact,
  edit totals: Totals,
) {
  if food < 3 {
    totals.grams[food].add(grams)
    totals.fat.add(for_fat.scaled(@fat[food], 10))
    totals.iron.add(for_iron.scaled(@iron[food], 10))
    return
  }

  stage = @stages[food - 3]
  cooked = stage.cooked else stage.parts.sum(part => Int(part.1))
  for (pick, used) in stage.parts {
    fat = for_fat.scaled(used, cooked).scaled(stage.fat_kept else 100, 100)
    iron = for_iron.scaled(used, cooked).scaled(stage.iron_kept else 100, 100)
    @follow(Int(pick) % food, grams.scaled(used, cooked), fat, iron, edit totals)
  }
}

fn printed(amount: Exact) -> Text {
  if amount.compare(exact(1)) < 0 { return "trace" }
  if amount.compare(exact(6)) <= 0 {
    var tenths = 0
    while amount.compare(exact(tenths + 2, 10)) >= 0 { tenths += 4 }
    return "{tenths / 10}.{tenths % 10} u"
  }

  fives = amount.top.div_rem(amount.bottom.mul(nat(5))) else panic("no weight is zero")
  is_nearer_below = fives.remainder.mul(nat(2)).compare(amount.bottom.mul(nat(5))) < 0
  "{fives.quotient.add(nat(if is_nearer_below { 0 } else { 1 })).mul(nat(5))} u"
}

test "a label agrees with the model" (kitchen: Kitchen) {
  var totals = Totals { grams: List.filled(3, exact(0)), fat: exact(0), iron: exact(0) }
  serving = exact(kitchen.serving)
  kitchen.follow(kitchen.stages.size + 2, serving, serving, serving, edit totals)

  var ranked = [1, 0, 2].filter(food => not totals.grams[food].top.is_zero())  // in order of name
  ranked.sort_with((a, b) => totals.grams[a].compare(totals.grams[b]) > 0)

  labels = label.labels_for(Book.parse([SourceFile { name: "f", contents: kitchen.text() }]), [])
  [actual] = labels else panic("one recipe has a serving")
  expect totals.fat.is_same_as(actual.rows[0].amount)
    and totals.iron.is_same_as(actual.rows[1].amount)
  expect actual.rows.map(row => row.printed) == [printed(totals.fat), printed(totals.iron)]
  expect actual.ingredients.map(item => item.name) == ranked.map(food => name(food))
  for rank, food in ranked {
    expect totals.grams[food].is_same_as(actual.ingredients[rank].grams)
  }
}
