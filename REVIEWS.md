# Reviews

## 2027-01-06, at a08e314

One small bug was found, in the ingredient list. No wrong figure, panic or lost label was found.

### What was tried
- 3,000 random sets of files against a new model in exact fractions, with nesting, all five weight
  units, `per`, `keeps`, parts, band edges, packs, columns, shared listed names, ties and
  `--working`. All agreed: 2,833 labels and 167 refusals.
- Both edges of the 50-times limit, odd numbers (`1,500`, `1 500`, `1/2`, `.5`, 100,000 digits), names
  that look like other lines, invisible and wide characters, and commented-out headings.
- A byte order mark, CR LF and bare CR, the same file twice, a link, a pipe, a folder, the program's
  own output, and examples/pack/chili.txt cut short at every byte.
- Daily batches up to 3,650 deep, also with a new sack each day under one listed name (3 s).

### Bugs
**1. A Turkish name is listed twice if its capitals differ, which can put the wrong ingredient
first.** It's minor: it needs a dotted or dotless i, spelled in both cases.

    nutrient Fat
      unit: g
      otherwise: round to 1
    ingredient a
      listed as: İncir
      Fat: 1 g
    ingredient b
      listed as: incir
      Fat: 1 g
    ingredient un
      Fat: 1 g
    recipe Kek
      30 g a
      30 g b
      40 g un
      cooked weight: unchanged
      serving: 100 g

- **Right answer:** the figs once, at 60 g, ahead of `un` at 40 g. `İncir` is `incir` with a capital,
  and README.md says that ingredients with the same name, "in capitals or not, are listed once, by
  their combined weight". `Éclair` and `éclair` in their places do give `Éclair, un`.
- **The program** exits with 0 and prints `Ingredients: un, incir, İncir`. `IŞIK` and `Işık` are
  listed apart too.

### For the owner to decide
Each of these was seen. Each follows README.md and NOTES.md, or isn't covered by them, but could hurt
a maker. None gives a warning.

1. **Should names that differ only in their apostrophe be one ingredient?** In the file above,
   `cow's milk` and `cow’s milk` give `un, cow's milk, cow’s milk`, so the main ingredient isn't first.
2. **Should a `#` after a listed name be refused?** `listed as: wheat flour # ask the mill` puts the
   note on the label. After a food's name in a recipe, such a note is reported as a mistake.
3. **Should an indented `# recipe` end a section?** After a soup of 100 g of water, ` # recipe Dressing`
   (with a space first) and then `  100 g oil` give the soup 50 g of fat in 100 g, and list the oil.
   `# Recipe Dressing` at the margin does the same.
4. **Should a printed part be allowed to exceed its printed whole?** Fat of 2.4 g rounded to 1, with
   a part of 2.3 g rounded to 0.5, prints `2 g` with `2.5 g` under it.
5. **Should more impossible values be refused?** These get labels, per 100 g: 80 g of fat with 80 g
   of protein, two parts of 8 g in a whole of 10 g, and 900,000,000 µg (900 g) of one nutrient.
6. **Should a forgotten `serving` be mentioned?** That recipe has no label, while the others print
   and the exit code is 0. For a recipe with a `pack`, the last ticket settled that this is wanted.
7. **Should other scripts' commas and semicolons count?** `，`, `،` and `；` don't, so two names print
   as `小麦粉，强力, 盐；海`, which reads as four.
8. **Is it fast enough to label every batch of a long chain?** With 15 nutrients and daily batches
   that each start from the last, a label for each takes 5 s for one year, 28 s for two and 200 s
   for four. The last label of the four years takes 0.4 s alone, with `--recipe`. If each batch
   draws on the last two, one label on ten years takes 25 s.
