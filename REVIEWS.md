# Reviews

## 2027-01-06, at a08e314

One small bug was found, in the ingredient list. No wrong figure, panic or lost label was found.

### What was tried
- 3,000 random sets of files against a new model in exact fractions, with nesting, all five weight
  units, `per`, `keeps`, parts, band edges, packs, columns, shared listed names, ties and
  `--working`. All agreed: 2,833 labels and 167 refusals.
- Both edges of the 50-times limit, odd numbers (`1,500`, `1 500`, `1/2`, `.5`, 100,000 digits), names
  that look like other lines, invisible and wide characters, and commented-out headings.
- A byte order mark, CR LF and bare CR, the same file twice, a link, a pipe, a folder, the program's
  own output, and examples/pack/chili.txt cut short at every byte.
- Daily batches up to 3,650 deep, also with a new sack each day under one listed name (3 s).

### Bugs
**1. A Turkish name is listed twice if its capitals differ, which can put the wrong ingredient
first.** It's minor: it needs a dotted or dotless i, spelled in both cases.

    nutrient Fat
      unit: g
      otherwise: round to 1
    ingredient a
      listed as: İncir
      Fat: 1 g
    ingredient b
      listed as: incir
      Fat: 1 g
    ingredient un
      Fat: 1 g
    recipe Kek
      30 g a
      30 g b
      40 g un
      cooked weight: unchanged
      serving: 100 g

- **Right answer:** the figs once, at 60 g, ahead of `un` at 40 g. `İncir` is `incir` with a capital,
  and README.md says that ingredients with the same name, "in capitals or not, are listed once, by
  their combined weight". `Éclair` and `éclair` in their places do give `Éclair, un`.
- **The program** exits with 0 and prints `Ingredients: un, incir, İncir`. `IŞIK` and `Işık` are
  listed apart too.

### For the owner to decide
Each of these was seen. Each follows README.md and NOTES.md, or isn't covered by them, but could hurt
a maker. None gives a warning.

1. **Should names that differ only in their apostrophe be one ingredient?** In the file above,
   `cow's milk` and `cow’s milk` give `un, cow's milk, cow’s milk`, so the main ingredient isn't first.
2. **Should a `#` after a listed name be refused?** `listed as: wheat flour # ask the mill` puts the
   note on the label. After a food's name in a recipe, such a note is reported as a mistake.
3. **Should an indented `# recipe` end a section?** After a soup of 100 g of water, ` # recipe Dressing`
   (with a space first) and then `  100 g oil` give the soup 50 g of fat in 100 g, and list the oil.
   `# Recipe Dressing` at the margin does the same.
4. **Should a printed part be allowed to exceed its printed whole?** Fat of 2.4 g rounded to 1, with
   a part of 2.3 g rounded to 0.5, prints `2 g` with `2.5 g` under it.
5. **Should more impossible values be refused?** These get labels, per 100 g: 80 g of fat with 80 g
   of protein, two parts of 8 g in a whole of 10 g, and 900,000,000 µg (900 g) of one nutrient.
6. **Should a forgotten `serving` be mentioned?** That recipe has no label, while the others print
   and the exit code is 0. For a recipe with a `pack`, the last ticket settled that this is wanted.
7. **Should other scripts' commas and semicolons count?** `，`, `،` and `；` don't, so two names print
   as `小麦粉，强力, 盐；海`, which reads as four.
8. **Is it fast enough to label every batch of a long chain?** With 15 nutrients and daily batches
   that each start from the last, a label for each takes 5 s for one year, 28 s for two and 200 s
   for four. The last label of the four years takes 0.4 s alone, with `--recipe`. If each batch
   draws on the last two, one label on ten years takes 25 s.

## 2027-01-06, second review, at 62efb08

No new bug was found. The code is as it was for the review above, so its bug and its questions stand.

### What was tried
- 60,000 copies of the examples with typos, or with lines moved, doubled, dropped or commented out,
  against a new reader and model written from README.md and NOTES.md. All agreed: 12,687 runs gave
  the same figures and lists, and 47,313 were refused. The 38,911 with no `listed as` line gave the
  same labels and exit codes as a build from before the last ticket (e2865bb).
- Every Unicode character inside a listed name, in the list and in `--working`. Also 15,367
  characters in each of their cases and composed forms, of which only the Turkish `ı` was listed
  apart. The order of 5,000 ingredients with only four weights among them was right.
- Very long fractions against exact ones: 730 chained batches, a blend of 365, and one recipe of
  5,000 ingredients with assorted `per` weights. Every figure in `--working` agreed.
- A pantry of 8,000 foods with 150 nutrients (1.4 s, 650 MB), 2,000 labels five levels deep (13 s),
  and 3,650 chained batches that each add an ingredient with a new name (2.5 s).
- One book as 3,501 shuffled files, odd file names and options, UTF-16, a file replaced during a run,
  closed or unwritable output, and a reader that stalls for 30 s.

### For the owner to decide
Each of these was seen, and gives a label with no warning. None breaks README.md or NOTES.md
outright. Those that change a line start from examples/pack/chili.txt, whose serving has 15 g of fat,
260 kcal and 590 mg of sodium. They're numbered on from the questions above.

9. **Should a point that may separate thousands be refused?** `1,200 g` is refused, but
   `1.200 g tomatoes` is read as 1.2 g, and the list becomes `beef, salt, tomatoes`. Salt with
   `Sodium: 39.000 mg` gives a serving 100 mg.
10. **Should a slip that makes a figure far too low be caught?** The limits mostly catch those that
    make it too high. `per: 100 kg` in the beef, or `keeps Fat: 0.6%` for `0.6`, prints 0 g of fat.
    `5 mg salt` prints 100 mg of sodium, though `5 kg salt` is refused.
11. **Should capitals that mark an allergen survive when names are merged?** Ingredients listed as
    `skimmed MILK` and `Skimmed milk` print as `Skimmed milk`, by NOTES.md's rule on spellings. So
    adding a second supplier can take the emphasis off a label.
12. **Should a Greek name match itself in capitals?** Greek drops its accents in capitals, so `γάλα`
    (milk) is written `ΓΑΛΑ`. With 30 g of each and 40 g of `x`, the list is `x, γάλα, ΓΑΛΑ`. Whoever
    mends bug 1 should decide this too. Question 1 also goes for hyphens (`all-purpose` with U+2011),
    Romanian `ş` and `ș`, Persian `ی` and Arabic `ي`, and `E330` and `Ｅ３３０`.
13. **Should a `#` note be refused on other lines too,** as in question 2? `recipe Chili # try less
    salt` puts the note in the title. The band `under 0.5: print "0 g" # was "trace"` prints
    `0 g" # was "trace` as its amount.
14. **Should a loss be mentioned if it leaves a related figure as it was?** Without its
    `keeps Energy` line, the chili loses 10 g of fat a serving but keeps all 350 kcal. With
    `keeps Saturated fat: 0%` in place of `keeps Fat`, it loses 10 g of that, but still has all 25 g
    of its fat.
15. **Should an amount that's printed as zero have a percentage above zero?** Beef with
    `Saturated fat: 0.6 g` gives `0 g` beside `2%`, with `--columns serving,daily`.
16. **Should the limit on a nutrient's weight cover a unit that's spelled out?** With `unit: grams`,
    oil with `per: 1 g` and `Fat: 100 grams` prints `1000 grams` in a 10 g serving.
