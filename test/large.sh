#!/bin/sh
# Runs the built program, $PROGRAM, on far more recipes than a food maker would have.
set -eu

cat > pantry.txt <<'END'
nutrient Salt
  unit: g
  otherwise: round to 0.001
ingredient brine
  Salt: 3 g
recipe r0
  1 g brine
  cooked weight: unchanged
END

# 50,000 levels that each use the one below twice. Recursion would overflow the stack here, and
# following each path on its own would never end.
awk 'BEGIN {
  for (i = 1; i <= 50000; i++)
    printf "recipe r%d\n  1 g r%d\n  2 g r%d\n  cooked weight: 3 g\n", i, i - 1, i - 1
  print "  serving: 100 g"
}' > deep.txt
"$PROGRAM" pantry.txt deep.txt > out
grep -q '^Salt  *3\.000 g$' out
grep -q '^Ingredients: brine$' out

# The same recipes, closed into a circle.
echo '  1 g r50000' | cat pantry.txt - > circle.txt
code=0
"$PROGRAM" circle.txt deep.txt > out 2> err || code=$?
test "$code" = 1
grep -q 'circular recipe: r0 -> r50000 -> r49999 -> ' err

# 10,000 labels in one run.
awk 'BEGIN {
  for (i = 1; i <= 10000; i++)
    printf "recipe d%d\n  2 kg r0\n  cooked weight: 1 kg\n  serving: %d g\n", i, i
}' > many.txt
"$PROGRAM" pantry.txt many.txt > out
test "$(grep -c '^Nutrition Facts$' out)" = 10000
tail -n 3 out | grep -q '^Salt  *600\.000 g$'
