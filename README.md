# Nutrition Panel Builder

A terminal command that turns nested recipes into nutrition panels and ingredient lists, heaviest
first. It allows for cooking losses, works in exact fractions, and rounds only what it prints.

    stet build -o tmp/nutrition-panel
    tmp/nutrition-panel examples/*.txt

That prints a label for each recipe that has a serving size:

    Lasagna
    ========================================
    Nutrition Facts
    Serving size                       250 g
    ----------------------------------------
    Amount per serving
    Energy                          520 kcal
    Fat                                 27 g
    Protein                             24 g
    Sodium                            740 mg
    Vitamin C                        11.8 mg
    ========================================
    Ingredients: tomatoes, milk, ground
    beef, pasta sheets, butter, parmesan,
    flour, salt

`--recipe NAME` prints just that label, and can be repeated. `--working` adds the unrounded amounts
and each ingredient's weight, to four places, with a `~` where there are more.

## The full panel

    tmp/nutrition-panel --columns serving,daily,100g,pack examples/pack/chili.txt

That prints what goes on a pack:

    Chili
    ================================================================
    Nutrition Facts
    Serving size                                       1 cup (250 g)
    Servings per pack                                        about 3
    ----------------------------------------------------------------
                     Per serving  % Daily Value  Per 100 g  Per pack
    Energy              260 kcal                  100 kcal  770 kcal
    Fat                     15 g            19%        6 g      44 g
      Saturated fat          6 g            30%      2.5 g      18 g
    Sodium                590 mg            25%     230 mg   1730 mg
    ================================================================
    Ingredients: tomatoes, beef, salt

`--columns` takes one or more of these, separated by commas, and prints them in that order:

| Name | What it shows |
|-|-|
| `serving` | the amount in a serving |
| `100g` | the amount in 100 g of the finished food |
| `pack` | the amount in the pack's exact weight. Each label's recipe then needs a `pack` |
| `daily` | a serving's unrounded amount as a whole percentage of the daily value, with halves going up. It's blank for a nutrient that has none |

Each amount's own unrounded figure picks its band, and no figure is worked out from another.

## The files

Files are UTF-8 text, with three kinds of section. Put them in any order, in one file or several,
except that a part follows its whole (see below). A heading starts at the margin, and its lines are
indented. A line that starts with `#` is a comment, and a comment needs its own line. Any run of
spaces, tabs or no-break spaces is read and printed as one plain space.

A comment at the margin ends the section above if its first word, after the `#` signs and any
spaces, is `nutrient`, `ingredient` or `recipe`. An indented line after it is refused as having no
heading, unless it's blank or a comment, so to set a section aside, comment out all of it. Other
comments end nothing, so `#  10 g oil` takes one line out of a recipe.

    nutrient Vitamin C
      unit: mg
      under 2: print "less than 2 mg"
      up to 20: round to 0.5
      otherwise: round to 1

    ingredient tomatoes
      per: 100 g
      Vitamin C: 14 mg

    recipe sauce
      1 kg tomatoes
      cooked weight: 500 g
      keeps Vitamin C: 70%

    recipe soup
      250 g sauce
      250 g tomatoes
      cooked weight: unchanged
      serving: 100 g

- **A nutrient** is a row of the panel, in the order written. List its bands from lowest to highest,
  ending with `otherwise`. `under 2` leaves 2 out, and `up to 20` includes 20. A band either prints
  its wording, with no unit added, or rounds to its step. Halves round up, and the number gets as
  many decimal places as the step has.
- **An ingredient** needs a value for every nutrient, in that nutrient's unit, even if it's 0. The
  values are for 100 g, unless `per` says otherwise. Its name can't have a semicolon. In a unit, the
  micro sign and the Greek mu are the same letter.
- **A recipe** lists weights of ingredients and of other recipes. A subrecipe is weighed as it is
  after its own cooking. `cooked weight` is what the whole batch weighs afterward, or `unchanged`.
  `keeps` is the share of a nutrient that survives this recipe's own cooking, as `70%` or `0.7`. If
  it's left out, all of it survives, except in a part (see below). Only a recipe that gets a label
  needs a `serving`.
- **Weights** are in mg, g, kg, oz or lb. Write numbers with a decimal point and no commas. One
  such as `1.200 g` is refused (see "Spellings and slips").

Four more lines are for a full panel. Each is optional, and goes anywhere in its section, once.

    nutrient Saturated fat
      unit: g
      part of: Fat
      daily value: 20 g
      otherwise: round to 0.5

    recipe Loaf
      ...
      serving: 250 g
      measure: 1 slice
      pack: 750 g

- **`daily value`** is above zero, and in the nutrient's own unit.
- **`part of`** indents a nutrient under its whole. The whole has the same unit and is written
  earlier, with only its own parts, at any depth, between them. A part with no `keeps` line in a
  recipe keeps the share that its whole keeps there. Its own line replaces that share, and never
  changes the whole.
- **`measure`** is any words. The serving size then reads `1 slice (250 g)`.
- **`pack`** is at least one serving. It adds the servings per pack, to the nearest half with ties
  going up, and after `about` unless that's exact. A subrecipe's `measure` and `pack` only affect its
  own label. In a recipe with no `serving`, both are accepted and have no effect, so commenting out
  that one line shelves a label.

An ingredient may have a `listed as` line, anywhere in its section, once, with the name that shoppers
know:

    ingredient flour T55 25 kg sack
      listed as: wheat flour
      ...

The ingredient list and `--working` print those words in place of the heading's name. They may have
colons and commas, but no semicolon. The printed names decide the order among equal weights, and if
one has a comma, the list is separated by semicolons. Recipes and error messages still use the
heading's name. Ingredients that would be printed by the same name, however it's spelled (see below),
are listed once, by their combined weight, in `--working` too.

To catch a weight in the wrong unit, a cooked weight is refused if it's more than 50 times the sum
of its recipe's listed weights, or less than a fiftieth of it. A greater change can be written as
two recipes, one of which uses the other.

An ingredient or a cooked batch is also refused if it holds more of one nutrient than it weighs,
going by the unrounded amount after `keeps`. An equal weight is fine, as with oil. This covers only
nutrients whose unit is mg, g, kg, oz or lb. In any unit, it's refused if it holds more of a part
than of its whole. Equal amounts are fine, and parts aren't added together.

The list names raw ingredients only, by their raw weights. The soup uses half of the sauce, so it
has 500 g of tomatoes from there and 250 g of its own, which are ranked together as 750 g.

Mistakes, missing data and circular recipes are reported by file and line. No label is printed then,
and the exit code is 1. It's 2 for a wrong option or an unreadable file, and 3 if output was lost.

## Spellings and slips

**One name, typed in several ways.** Wherever names are matched or put in order, case and invisible
characters such as a soft hyphen are ignored, and each of these counts as the first in its line:

- `i`, `I`, `ı` and `İ`
- a Greek letter without its accents, and with them
- the apostrophes `'`, U+2018, U+2019 and U+02BC
- the hyphens `-`, U+2010, U+2011 and U+2013

So two headings can't differ in only those ways. Names still print as they were typed. Other accents
and lookalikes tell names apart, with no warning: `pâte` and `pâté` are two ingredients, and so are
`creme` and `crème`, or `E330` and `Ｅ３３０`.

**Which spelling is printed.** Of the spellings that a label's ingredients have for one name, it's
the one with the most capital letters that directly follow another capital. So `skimmed MILK` beats
`Skimmed milk`, and `free range EGG` beats `Free Range Egg`. A tie goes to the first in Unicode's
order, so `Salt` beats `salt`. The program doesn't know what an allergen is, and never combines
spellings or takes one from another label. Of `MILK and egg` and `milk and EGG`, it prints the first.

**A point that may separate thousands.** A weight in g or mg is refused if its number is one or two
digits, not starting with 0, then a point and exactly three digits. In place of `1.200 g`, write
`1200 g` or `1.2000 g`. This covers a recipe's foods, `cooked weight`, `serving`, `pack` and `per`.
Every other point is a decimal point, as in `1.250 kg`, `0.125 g` and `333.333 g`, and in nutrient
values, daily values and bands. So `Sodium: 39.000 mg` is 39 mg, even if 39000 was meant.

**A note at the end of a line.** Any line but a comment is refused if it has a word made only of `#`
signs, as in `recipe Chili # try less salt`. A `#` that's joined to other text is text, as in
`Red #40`. So the note in `listed as: flour #ask the mill` is printed, as is one after `//`.

**Other scripts' commas and semicolons.** U+FF0C, U+3001 and U+060C count as commas in a printed name,
so its list is separated by plain semicolons, as in `小麦粉，强力; 盐`. U+FF1B, U+061B and the Greek
question mark are refused wherever a semicolon is, which is in an ingredient's heading and in its
listed name. Other lookalikes, such as U+FF64 and U+FE54, are only text.

A refused weight, note or semicolon is reported by file and line, and stops every label, even one
that doesn't use that line. The exit code is 1.

## What's proved, and what's tested

The proofs cover working out what a label says. Reading the files and laying the label out are only
tested, and so is deciding which spellings are the same name or the same unit. Given what was read,
for any recipes and numbers that fit in memory, it's proved that:

- A run that succeeds has a label for each recipe that was asked for, or if none was, one for each
  recipe with a serving size.
- A label is worked out from its own recipe and just the foods that go into it. Each ingredient's
  values are divided by its own `per`, and `unchanged` is the sum of the recipe's weights.
- Each `keeps` share applies once, to its own nutrient, in its own recipe. A part with no `keeps`
  line keeps the share that its whole keeps in that recipe.
- Each nutrient has a row, whose unrounded amount is exactly what's in one serving, however deep the
  nesting. A gram of a cooked batch has what went into the batch, times the share that's kept,
  divided by the cooked weight.
- A cooked batch never holds more of a nutrient than went in. However much water it loses, it holds
  all of it, unless the recipe declares a loss of that nutrient or of one that it's a part of.
- An amount is printed by the first of its nutrient's bands that it falls in, before rounding. It
  gets that band's wording, or else the nearest multiple of its step, with halves going up, and the
  unit.
- Each row has the columns that were asked for, in order. Each amount comes from the exact one in a
  serving, in 100 g or in the pack, and picks its own band, whichever other columns are shown.
- A percentage is a serving's exact amount over the daily value, to the nearest whole percent, with
  halves going up. It's blank if there's no daily value.
- A label has its own recipe's measure, and has servings per pack just when that recipe has a pack.
  That's the pack divided by the serving, to the nearest half, with ties going up, and it has
  `about` just when it isn't exact.
- The list has every raw ingredient that goes into the recipe, at any depth, and nothing else. Each
  goes by its listed name, or else its heading's.
- No name is in the list twice, and the heaviest is first, by the exact combined weight of all the
  ingredients with that name.
- A name in the list is spelled as one of that label's ingredients has it. None of them has it with
  more capitals that follow a capital, or with as many and earlier in Unicode's order. Counting those
  capitals is only tested.
- No recipe gets a label if it, or anything that goes into it, has an unknown name, a missing value,
  a wrong unit, nothing in it or no cooked weight. The same goes for a cooked weight that's more
  than 50 times the sum of its recipe's listed weights, or less than a fiftieth of it.
- No ingredient, batch or serving behind a label holds more of any one nutrient than it weighs, if
  that nutrient is in mg, g, kg, oz or lb. In any unit, none holds more of a part than of its whole.
  These limits are on unrounded amounts, so a part can still be printed as more than its whole, if
  their bands differ.

Checked on every run: each recipe is worked out after all that goes into it. That's why a circular
recipe never gets a label: if the search for circles missed one, the program would crash and print
no label. It's also checked that reducing a fraction leaves no remainder.

The program can only read the files that its command line names, and writes to none.

The rest is only tested:

- Reading the files, including units of weight, percentages, the 100 g default, where a section
  ends, refusing a semicolon, a `#` note or a weight such as `1.200 g`, and that the printed serving
  size is the weight that's used. Only the step from a number's digits to its value is proved.
- Reading `--columns`, and refusing a mistake in a `daily value`, `part of`, `measure`, `pack` or
  `listed as` line, such as a part that's out of place or a pack that's less than a serving.
- That adding a `listed as` line leaves the panel as it was. The proved amounts above don't depend on
  a listed name, but reading the line is only tested.
- That complete recipes with no circle do get their labels, even when they're exactly at a limit,
  and what's reported for the others.
- The order of the labels when none is named, and of ingredients that weigh the same.
- Laying a label out, including its indents, its columns and the list's commas or semicolons, and
  also `--working`, printing and the exit codes.
- Speed. It falls steeply once recipes nest hundreds deep, as when each day's batch starts from the
  last. One label on 3,650 such batches takes seconds, as does a label for each of 365. A label for
  each of 1,460 takes minutes.

Generated recipes are compared with a separate, slow model, from the files' text to the drawn
panels. They have their own bands, parts, packs, columns, listed names, mixed units and several
labels. Missing data, unknown names, circles, cooked weights outside the limit and foods with too
much of a nutrient or of a part are planted in them too. If a label depends on those, each mistake
and at least one real circle have to be reported at the right line, and otherwise the label mustn't
change. A batch with too much of a nutrient or of a part is only reported once nothing else is wrong
with its label.

The main claim is on `labels_for` in src/label.stet, and src/written.stet says what it means to
follow the recipes as they're written. The proofs take as given the claims of Stet's own libraries,
and that `key_of`, `emphasis_of` and `unit_key` in src/names.stet return.
