# Nutrition Panel Builder

This terminal command is for a small food maker who needs a label. It reads your recipes, which may
use other recipes, and prints a nutrition panel with a list of ingredients, heaviest first. You
supply the nutrient values, the cooking losses and the rules for rounding. It works in exact
fractions, and rounds only what it prints.

## A first label

This is the whole of examples/first/porridge.txt:

    nutrient Fat
      unit: g
      otherwise: round to 0.5

    ingredient oats
      Fat: 7 g

    ingredient milk
      Fat: 3.5 g

    recipe Porridge
      100 g oats
      500 g milk
      cooked weight: 500 g
      serving: 200 g

From the top of this project, build the program and run it on that file:

    stet build -o tmp/nutrition-panel
    tmp/nutrition-panel examples/first/porridge.txt

It prints this label:

    Porridge
    ========================================
    Nutrition Facts
    Serving size                       200 g
    ----------------------------------------
    Amount per serving
    Fat                               10.0 g
    ========================================
    Ingredients: milk, oats

Each ingredient's value is for 100 g, so the pot holds 24.5 g of fat. A serving is two fifths of the
pot, so it has 9.8 g, which rounds to 10.0 g.

For a lasagna whose two sauces have their own recipes, run `tmp/nutrition-panel examples/*.txt`.

## Running the command

Name one file or several. The program prints a label for each recipe that has a serving size.

- `--recipe NAME` prints just that label, and can be repeated.
- `--working` adds the unrounded amounts and each ingredient's weight, to four places, with a `~`
  where there are more.
- `--columns LIST` prints a full panel, with the columns that you choose.

Mistakes, missing data and circular recipes are reported by file and line. No label is printed then,
and the exit code is 1. It's 2 for a wrong option or an unreadable file, and 3 if output was lost.

### The full panel

    tmp/nutrition-panel --columns serving,daily,100g,pack examples/pack/chili.txt

That prints what goes on a pack:

    Chili
    ================================================================
    Nutrition Facts
    Serving size                                       1 cup (250 g)
    Servings per pack                                        about 3
    ----------------------------------------------------------------
                     Per serving  % Daily Value  Per 100 g  Per pack
    Energy              260 kcal                  100 kcal  770 kcal
    Fat                     15 g            19%        6 g      44 g
      Saturated fat          6 g            30%      2.5 g      18 g
    Sodium                590 mg            25%     230 mg   1730 mg
    ================================================================
    Ingredients: tomatoes, beef, salt

`--columns` takes one or more of these, separated by commas, and prints them in that order:

| Name | What it shows |
|-|-|
| `serving` | the amount in a serving |
| `100g` | the amount in 100 g of the finished food |
| `pack` | the amount in the pack's exact weight. Each label's recipe then needs a `pack` |
| `daily` | a serving's unrounded amount as a whole percentage of the daily value, with halves going up. It's blank for a nutrient that has none |

Each amount's own unrounded figure picks its band, and no figure is worked out from another.

## Writing the files

Files are UTF-8 text, with a section for each nutrient, ingredient and recipe. A recipe or an
ingredient may use a name that's defined later, or in another file. A section's heading starts at
the margin, and its lines are indented. Any run of spaces, tabs or no-break spaces is read and
printed as one plain space.

A section's lines may come in any order, apart from a nutrient's bands. A recipe may name a food on
several lines, but no other line can be given twice.

### Nutrients

    nutrient Saturated fat
      unit: g
      under 0.5: print "less than 0.5 g"
      up to 5: round to 0.5
      otherwise: round to 1
      daily value: 20 g
      part of: Fat

Each nutrient is a row of the panel, in the order written. It needs a `unit`, which has to be typed
the same way wherever it's used, except that the micro sign and the Greek mu are the same letter.

The bands say how to print an amount. List them from lowest to highest, ending with `otherwise`.
`under 0.5` leaves 0.5 out, and `up to 5` includes 5. A band either prints its wording, with no unit
added, or rounds to its step. Halves round up, and the number gets as many decimal places as the
step has.

A `daily value` is optional. It has to be above zero, and in the nutrient's own unit.

`part of` is optional too. It makes this nutrient a part of another, its whole, and indents it under
that one. The whole has the same unit and is written earlier, with only its own parts, at any depth,
between them. An ingredient or a cooked batch is refused if it holds more of a part than of its
whole. Equal amounts are fine, and parts aren't added together.

### Ingredients

    ingredient flour T55 25 kg sack
      listed as: wheat flour
      per: 30 g
      Fat: 0.4 g

An ingredient needs a value for every nutrient, in that nutrient's unit, even if it's 0. The values
are for 100 g, unless `per` says otherwise.

### Recipes

    recipe sauce
      1 kg tomatoes
      cooked weight: 500 g
      keeps Vitamin C: 70%

    recipe soup
      250 g sauce
      250 g tomatoes
      cooked weight: unchanged
      serving: 250 g
      measure: 1 cup
      pack: 750 g

A recipe lists weights of ingredients and of other recipes. A subrecipe is weighed as it is after
its own cooking.

- `cooked weight` is what the whole batch weighs afterward, or `unchanged`.
- `keeps` is the share of a nutrient that survives this recipe's own cooking, as `70%` or `0.7`.
  Without that line, a part keeps the share that its whole keeps in this recipe, and all of any
  other nutrient survives. A part's own line replaces that share, and never changes the whole.
- `serving` is needed only in a recipe that gets a label.
- `measure` is optional, and is any words. The serving size then reads `1 cup (250 g)`.
- `pack` is optional, and is at least one serving. It adds the servings per pack, to the nearest
  half with ties going up, and after `about` unless that's exact.

A recipe's `measure` and `pack` only affect its own label. In a recipe with no `serving`, both are
accepted and have no effect, so commenting out that one line shelves a label.

### Weights

Weights are in mg, g, kg, oz or lb, and have to be above zero. Write numbers with a decimal point
and no commas.

Some countries use a point to separate thousands. So a weight in g or mg is refused if its number is
one or two digits, not starting with 0, then a point and exactly three digits. In place of
`1.200 g`, write `1200 g` or `1.2000 g`. This covers a recipe's foods, `cooked weight`, `serving`,
`pack` and `per`. Every other point is a decimal point, as in `1.250 kg`, `0.125 g` and `333.333 g`,
and in nutrient values, daily values and bands. So `Sodium: 39.000 mg` is 39 mg, even if 39000 was
meant.

Two limits help to catch a weight in the wrong unit:

- A cooked weight is refused if it's more than 50 times the sum of its recipe's listed weights, or
  less than a fiftieth of it. A greater change can be written as two recipes, one of which uses the
  other.
- An ingredient or a cooked batch is refused if it holds more of one nutrient than it weighs, going
  by the unrounded amount after `keeps`. An equal weight is fine, as with oil. This covers only
  nutrients whose unit is mg, g, kg, oz or lb.

### Comments

A line that starts with `#` is a comment, and a comment needs its own line. Any other line is
refused if it has a word made only of `#` signs, as in `recipe Chili # try less salt`. A `#` that's
joined to other text is text, as in `Red #40`. So the note in `listed as: flour #ask the mill` is
printed, as is one after `//`.

A comment at the margin ends the section above if its first word, after the `#` signs and any
spaces, is `nutrient`, `ingredient` or `recipe`. An indented line after it is refused as having no
heading, unless it's blank or a comment, so to set a section aside, comment out all of it. Other
comments end nothing, so `#  10 g oil` takes one line out of a recipe.

### Names

Wherever names are matched or put in order, case and invisible characters such as a soft hyphen are
ignored, and each of these counts as the first in its line:

- `i`, `I`, `ı` and `İ`
- a Greek letter without its accents, and with them
- the apostrophes `'`, U+2018, U+2019 and U+02BC
- the hyphens `-`, U+2010, U+2011 and U+2013

So two headings can't differ in only those ways. Names still print as they were typed. Other accents
and lookalikes tell names apart, with no warning: `pâte` and `pâté` are two ingredients, and so are
`creme` and `crème`, or `E330` and `Ｅ３３０`.

## The ingredient list

The list names raw ingredients only, by their raw weights. The soup above uses half of the sauce, so
it has 500 g of tomatoes from there and 250 g of its own, which are ranked together as 750 g.

An ingredient may have a `listed as` line, with the name that shoppers know. The list and
`--working` print those words in place of the heading's name, while recipes and error messages still
use the heading's. Ingredients that would be printed by the same name, however it's spelled, are
listed once, by their combined weight, in `--working` too. The printed names decide the order among
equal weights.

If a label's ingredients have several spellings for one name, it prints the one with the most
capital letters that directly follow another capital. So `skimmed MILK` beats `Skimmed milk`, and
`free range EGG` beats `Free Range Egg`. A tie goes to the first in Unicode's order, so `Salt` beats
`salt`. The program doesn't know what an allergen is, and never combines spellings or takes one from
another label. Of `MILK and egg` and `milk and EGG`, it prints the first.

A printed name may have colons and commas. If one has a comma, the list is separated by plain
semicolons. U+FF0C, U+3001 and U+060C count as commas, as in `小麦粉，强力; 盐`. A semicolon is refused
in an ingredient's heading and in its listed name, and so are U+FF1B, U+061B and the Greek question
mark. Other lookalikes, such as U+FF64 and U+FE54, are only text.

## What's proved, and what's tested

The proofs cover working out what a label says. Reading the files and laying the label out are only
tested, and so is deciding which spellings are the same name or the same unit. Given what was read,
for any recipes and numbers that fit in memory, it's proved that:

- A run that succeeds has a label for each recipe that was asked for, or if none was, one for each
  recipe with a serving size.
- A label is worked out from its own recipe and just the foods that go into it. Each ingredient's
  values are divided by its own `per`, and `unchanged` is the sum of the recipe's weights.
- Each `keeps` share applies once, to its own nutrient, in its own recipe. A part with no `keeps`
  line keeps the share that its whole keeps in that recipe.
- Each nutrient has a row, whose unrounded amount is exactly what's in one serving, however deep the
  nesting. A gram of a cooked batch has what went into the batch, times the share that's kept,
  divided by the cooked weight.
- A cooked batch never holds more of a nutrient than went in. However much water it loses, it holds
  all of it, unless the recipe declares a loss of that nutrient or of one that it's a part of.
- An amount is printed by the first of its nutrient's bands that it falls in, before rounding. It
  gets that band's wording, or else the nearest multiple of its step, with halves going up, and the
  unit.
- Each row has the columns that were asked for, in order. Each amount comes from the exact one in a
  serving, in 100 g or in the pack, and picks its own band, whichever other columns are shown.
- A percentage is a serving's exact amount over the daily value, to the nearest whole percent, with
  halves going up. It's blank if there's no daily value.
- A label has its own recipe's measure, and has servings per pack just when that recipe has a pack.
  That's the pack divided by the serving, to the nearest half, with ties going up, and it has
  `about` just when it isn't exact.
- The list has every raw ingredient that goes into the recipe, at any depth, and nothing else. Each
  goes by its listed name, or else its heading's.
- No name is in the list twice, and the heaviest is first, by the exact combined weight of all the
  ingredients with that name.
- A name in the list is spelled as one of that label's ingredients has it. None of them has it with
  more capitals that follow a capital, or with as many and earlier in Unicode's order. Counting those
  capitals is only tested.
- No recipe gets a label if it, or anything that goes into it, has an unknown name, a missing value,
  a wrong unit, nothing in it or no cooked weight. The same goes for a cooked weight that's more
  than 50 times the sum of its recipe's listed weights, or less than a fiftieth of it.
- No ingredient, batch or serving behind a label holds more of any one nutrient than it weighs, if
  that nutrient is in mg, g, kg, oz or lb. In any unit, none holds more of a part than of its whole.
  These limits are on unrounded amounts, so a part can still be printed as more than its whole, if
  their bands differ.

Every run checks that each recipe is worked out after all that goes into it. That's why a circular
recipe never gets a label: if the search for circles missed one, the program would crash and print
no label. It's also checked that reducing a fraction leaves no remainder.

The program can only read the files that its command line names, and writes to none.

The rest is only tested:

- Tests cover reading the files, including units of weight, percentages, the 100 g default, where a
  section ends, refusing a semicolon, a `#` note or a weight such as `1.200 g`, and that the printed
  serving size is the weight that's used. Only the step from a number's digits to its value is proved.
- They cover reading `--columns`, and refusing a mistake in a `daily value`, `part of`, `measure`,
  `pack` or `listed as` line, such as a part that's out of place or a pack that's less than a serving.
- They check that adding a `listed as` line leaves the panel as it was. The proved amounts above
  don't depend on a listed name, but reading the line is only tested.
- They check that complete recipes with no circle do get their labels, even when they're exactly at
  a limit, and what's reported for the others.
- They check the order of the labels when none is named, and of ingredients that weigh the same.
- They cover laying a label out, including its indents, its columns and the list's commas or
  semicolons, and also `--working`, printing and the exit codes.
- They run large files. Speed falls steeply once recipes nest hundreds deep, as when each day's batch
  starts from the last. One label on 3,650 such batches takes seconds, as does a label for each of
  365. A label for each of 1,460 takes minutes.

Generated recipes are compared with a separate, slow model, from the files' text to the drawn
panels. They have their own bands, parts, packs, columns, listed names, mixed units and several
labels. Missing data, unknown names, circles, cooked weights outside the limit and foods with too
much of a nutrient or of a part are planted in them too. If a label depends on those, each mistake
and at least one real circle have to be reported at the right line, and otherwise the label mustn't
change. A batch with too much of a nutrient or of a part is only reported once nothing else is wrong
with its label.

The proofs take as given the claims of Stet's own libraries, and that `key_of`, `emphasis_of` and
`unit_key` in src/names.stet return.

## Finding your way in the code

The modules are in src/, and a run goes through them in this order:

1. `book` reads the files, with `sections`, `fields`, `nutrient` and `foods`.
2. `label` works out each label. `selection` chooses the recipes, and `resolve` looks up all that
   goes into each. `cooking` finds the amounts, and `batches` refuses those that are impossible.
   `row` and `ingredients` then make the rows and the list.
3. `panel` lays each label out, and `main` prints it.

In the code, a *component* is a food in a recipe, and a *part* is a nutrient within another.

The main claim is on `labels_for` in src/label.stet. src/promises.stet says what it means for a label
to be right, and src/written.stet says what it means to follow the recipes as they're written. The
spec functions and the slow model in src/model.tests repeat the program's logic on purpose.

A module's tests are beside it. src/end_to_end/ runs the whole command, with a file for each
subject. To check a change, run `stet prove --thorough` and `stet test --thorough --scripts`.
