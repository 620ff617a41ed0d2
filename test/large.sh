#!/bin/sh
# Runs the built program, $PROGRAM, on far more recipes than a food maker would have.
set -eu

cat > pantry.txt <<'END'
nutrient Salt
  unit: g
  otherwise: round to 0.001
ingredient brine
  Salt: 3 g
recipe r0
  1 g brine
  cooked weight: unchanged
END

# 50,000 levels that each use the one below twice. Recursion would overflow the stack here, and
# following each path on its own would never end.
awk 'BEGIN {
  for (i = 1; i <= 50000; i++)
    printf "recipe r%d\n  1 g r%d\n  2 g r%d\n  cooked weight: 3 g\n", i, i - 1, i - 1
  print "  serving: 100 g"
}' > deep.txt
"$PROGRAM" pantry.txt deep.txt > out
grep -q '^Salt  *3\.000 g$' out
grep -q '^Ingredients: brine$' out

# The same recipes, closed into a circle.
echo '  1 g r50000' | cat pantry.txt - > circle.txt
code=0
"$PROGRAM" circle.txt deep.txt > out 2> err || code=$?
test "$code" = 1
grep -q 'circular recipe: r0 -> r50000 -> r49999 -> ' err

# The same recipes, on a first batch that's 120% salt.
sed 's/unchanged/0.025 g/' pantry.txt > salty.txt
code=0
"$PROGRAM" salty.txt deep.txt > out 2> err || code=$?
test "$code" = 1
test ! -s out
grep -q "^salty.txt:8: 'r0' would hold more 'Salt' than it weighs$" err

# The same recipes with a part, in every column, and then with a first batch that has too much of it.
cat > parts.txt <<'END'
nutrient Salt
  unit: g
  otherwise: round to 0.001
nutrient Sea salt
  unit: g
  part of: Salt
  daily value: 4 g
  otherwise: round to 0.001
ingredient brine
  Salt: 3 g
  Sea salt: 2 g
recipe r0
  1 g brine
  cooked weight: unchanged
  keeps Salt: 50%
END
echo '  pack: 1 kg' | cat deep.txt - > packed.txt
"$PROGRAM" --columns serving,100g,pack,daily parts.txt packed.txt > out
grep -q '^  Sea salt  *1\.000 g  *1\.000 g  *10\.000 g  *25%$' out
echo '  keeps Sea salt: 76%' >> parts.txt
code=0
"$PROGRAM" parts.txt packed.txt > out 2> err || code=$?
test "$code" = 1
test ! -s out
grep -q "^parts.txt:14: 'r0' would hold more 'Sea salt' than 'Salt', " err

# 2,000 nutrients that are each a part of the one before.
awk 'BEGIN {
  for (n = 0; n <= 2000; n++) {
    printf "nutrient N%d\n  unit: g\n  otherwise: round to 1\n", n
    if (n > 0) printf "  part of: N%d\n", n - 1
  }
  print "ingredient all"
  for (n = 0; n <= 2000; n++) printf "  N%d: 8 g\n", n
  print "recipe nest\n  1 g all\n  cooked weight: 1 g\n  keeps N0: 50%\n  serving: 1 g"
}' > nest.txt
"$PROGRAM" --columns 100g nest.txt > out
test "$(awk '/N2000  *4 g$/ { print index($0, "N") }' out)" = 4001

# 100,000 ingredients in one recipe, with two for each listed name.
awk 'BEGIN {
  for (i = 0; i < 100000; i++)
    printf "ingredient sack %d\n  listed as: n%d\n  Salt: 1 g\n", i, i % 50000
  print "recipe mix\n  cooked weight: unchanged\n  serving: 5000050000 g"
  for (i = 0; i < 100000; i++) printf "  %d g sack %d\n", i + 1, i
}' > sacks.txt
"$PROGRAM" --working pantry.txt sacks.txt > out
grep -q '^Ingredients: n49999, n49998, ' out
test "$(grep -c '^  n[0-9]' out)" = 50000
tail -n 1 out | grep -q '^  n0  *50002\.0000  g$'

# 10,000 labels in one run.
awk 'BEGIN {
  for (i = 1; i <= 10000; i++)
    printf "recipe d%d\n  2 kg r0\n  cooked weight: 1 kg\n  serving: %d g\n", i, i
}' > many.txt
"$PROGRAM" pantry.txt many.txt > out
test "$(grep -c '^Nutrition Facts$' out)" = 10000
tail -n 3 out | grep -q '^Salt  *600\.000 g$'

# Ten years of daily batches that each start from some of the last, as a master stock does, with a
# full panel. Their weights don't cancel, so the exact fractions grow to thousands of digits. It
# takes a few seconds.
awk 'BEGIN {
  for (n = 1; n <= 15; n++) printf "nutrient N%d\n  unit: g\n  otherwise: round to 0.001\n", n
  print "ingredient b0"
  for (n = 1; n <= 15; n++) printf "  N%d: %d g\n", n, n
  amount = 15
  for (i = 1; i <= 3650; i++) {
    cooked = 1000 + i % 97 + 0.1
    printf "recipe b%d\n  401.3 g b%d\n  700 g b0\n  cooked weight: %.1f g\n", i, i - 1, cooked
    amount = (401.3 * amount + 700 * 15) / cooked
  }
  print "  serving: 100 g"
  printf "^N15  *%.3f g$\n", amount > "expected"
}' > batches.txt
(ulimit -t 40; "$PROGRAM" batches.txt > out)
grep -q -f expected out
