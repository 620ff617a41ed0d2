# Notes

## Open questions about the spec
- **How should a list show its only ingredient, if that name has a comma?** We print it as it is.
  With no semicolon in sight, `milk, whole` can read as two ingredients.

## Rules that must always hold
1. Nothing is rounded until the amounts are scaled to one serving.
2. The unrounded amount decides the band, and a printed number is the nearest multiple of that
   band's step.
3. Losing water concentrates a nutrient, but never makes or destroys any of it.
4. Each cooking loss counts once, at the stage where it happens.
5. Every raw ingredient is listed once, by its combined weight going in, heaviest first.
6. Missing data is never taken for zero, and a circular recipe never gets a label.
7. No label comes from a cooked weight that's more than 50 times the sum of its recipe's listed
   weights, or less than a fiftieth of it.
8. No label comes from an ingredient or a batch that holds more of a nutrient than it weighs. This
   covers nutrients in mg, g, kg, oz or lb, and no others.
9. A `#` typed at the start of a heading never hands its lines to another section.

## Other rules
- Weight going in is raw weight, in proportion to the part of each batch that's used. Water that
  later boils off is ranked by what went in too.
- An amount that's exactly halfway between two steps rounds up.
- With no `keeps` line, all of a nutrient survives. Every other gap in the data stops the label.
- A recipe that has no serving size, and that nothing uses, gets no label and isn't reported.
- Names match whatever their case, the width of their spaces, and any invisible characters such as
  a soft hyphen. A label spells a name as its heading does.
- A heading that's commented out twice, as in `# # recipe`, ends a section too. `# Recipe` and
  `# recipe:` don't, since no heading starts that way.
- A unit has to be typed exactly as its nutrient has it, except that the micro sign and the Greek mu
  are the same letter. The panel spells a unit as its nutrient does.
- A name can be defined only once in all the files, and an ingredient can't share one with a recipe.
- A line that can't be read stops every label. Missing data, a circle or a breach of rule 7 or 8
  only stops the run if a label that was asked for depends on it.
- A batch with too much of a nutrient is reported once nothing else is wrong with its label. So is
  each recipe that uses it and still has too much.
- A value or a `keeps` line for a nutrient that isn't defined is a mistake, since it may be a typo.
- Every weight has to be above zero, and every band has to cover at least one amount.
- A cooked weight may be more than went in, as when pasta takes up water. A recipe or a serving may
  use more than one batch.
- An amount that rounds across its band's limit keeps that band's step.
- Ingredients of equal weight are in order of name, ignoring case. An accented letter such as é
  comes after z.
- If any ingredient's name has a comma, the list is separated by semicolons. So an ingredient's
  name can't have a semicolon, or the Greek question mark, which is the same character in a name.
- A line with a control character other than a tab, or with a text direction mark, is refused,
  unless it's blank or a comment. A comment is refused too if it has one that could end a line, such
  as a bare CR. So lines have to end in LF or CR LF.
