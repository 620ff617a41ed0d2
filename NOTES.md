# Notes

## Rules that must always hold
1. Nothing is rounded until it's printed. Every figure comes from the exact amount in the food, never
   from another printed figure, so it's the same whichever other columns are shown.
2. Each amount's own unrounded figure decides its band, and a printed amount is the nearest multiple
   of that band's step, even if that takes it across the band's limit.
3. Losing water concentrates a nutrient, but never makes or destroys any of it.
4. Each cooking loss counts once, at the stage where it happens, for a part as for its whole.
5. Every raw ingredient is listed once, by its combined weight going in, heaviest first. Ingredients
   that are printed by the same name, however it's spelled, count as one, in `--working` too, in a
   spelling that one of that label's ingredients has.
6. Missing data is never taken for zero, and a circular recipe never gets a label.
7. No label comes from a cooked weight that's more than 50 times the sum of its recipe's listed
   weights, or less than a fiftieth of it.
8. No label comes from an ingredient or a batch that holds more of a part than of its whole, in any
   unit, or more of a nutrient than it weighs, if that nutrient is in mg, g, kg, oz or lb.
9. A `#` typed at the start of a heading never hands its lines to another section.
10. A `listed as` line never changes a figure on the nutrition panel.
11. No label comes from files that have any of these, even on a line that it doesn't use:
    - a weight in g or mg whose number is one or two digits, not starting with 0, then a point and
      exactly three digits
    - a word made only of `#` signs, with or without invisible characters, outside a comment
    - a semicolon in an ingredient's heading or listed name, including U+FF1B, U+061B and the Greek
      question mark

## Other rules
### What stops a run
- A line that can't be read stops every label, and so does any mistake in a `daily value`, `part of`,
  `measure`, `pack` or `listed as` line. Missing data, a circle or a breach of rule 7 or 8 only stops
  the run if a label that was asked for depends on it. So a recipe that has no serving size, and that
  nothing uses, isn't reported.
- A value or a `keeps` line for a nutrient that isn't defined is a mistake, since it may be a typo.
- A batch that breaks rule 8 is reported once nothing else is wrong with its label. So is each recipe
  that uses it and still has too much.

### Lines
- A line with a control character other than a tab, or with a text direction mark, is refused,
  unless it's blank or a comment. A comment is refused too if it has one that could end a line, such
  as a bare CR. So lines have to end in LF or CR LF.
- A heading that's commented out twice, as in `# # recipe`, ends a section too. `# Recipe` and
  `# recipe:` don't, since no heading starts that way.
- A line that's refused for a `#` note is read as far as the note, and a mistake there is reported too.
- A `measure` or a listed name needs something that can be seen. A `measure` may have colons in it.
- `listed as` is in lower case. In an ingredient, a line that starts with `listed as:` is never a
  nutrient's value, so the value of a nutrient with that name needs a capital, as in `Listed as:`.

### Names
- A name can be defined only once in all the files, and an ingredient can't share one with a recipe.
  A listed name defines no food, so it may be the same as any other name.
- Every mark on a Greek letter is an accent, including the diaeresis and the breathings, except the
  iota subscript. So `τσάι` matches `ΤΣΑΪ`, and `ᾳ` matches `ΑΙ` but not `α`.

### Nutrients and recipes
- Every band has to cover at least one amount.
- A whole may be in an earlier file than its part, going by their order on the command line. If the
  whole's own section has a mistake, its parts aren't checked against it until that's mended.
- A cooked weight may be more than went in, as when pasta takes up water. A recipe or a serving may
  use more than one batch.

### The panel
- The panel spells a recipe's or a nutrient's name as its heading does, and a unit as its nutrient
  does.
- Column names are in lower case, with no spaces around the commas. If `--columns` is given twice,
  the last one counts.
- With `--columns`, no line ends in a space, even if a band's wording does. Without it, a wording is
  printed whole.

### The ingredient list
- Water that later boils off is ranked by what went in.
- Among equal weights, an accented Latin letter such as é comes after z.
- When spellings are compared, a capital directly follows another even if a separately typed accent
  or an invisible character comes between them.
- A lone ingredient whose name has a comma is printed as it is.
