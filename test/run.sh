#!/bin/sh
# Tests the output and exit codes of the built program, $PROGRAM. It runs in an empty folder.
set -eu

# Runs a command, saves what it prints in the files out and err, and checks its exit code.
expect_exit() {
  expected_code=$1
  shift
  code=0
  "$@" > out 2> err || code=$?
  if [ "$code" != "$expected_code" ]; then
    echo "$*: expected exit code $expected_code, but got $code: $(cat err)"
    exit 1
  fi
}

expect_text() {
  grep -qF -- "$2" "$1" || { echo "expected '$2' in $1, but got: $(cat "$1")"; exit 1; }
}

cat > toast.txt <<'END'
nutrient Energy
  unit: kcal
  otherwise: round to 10
ingredient bread
  Energy: 260 kcal
recipe Toast
  100 g bread
  cooked weight: 80 g
  serving: 40 g
END
expect_exit 0 "$PROGRAM" toast.txt
expect_text out 'Energy                          130 kcal'
expect_text out 'Ingredients: bread'

# A label that can't be written mustn't look like a success.
if [ -w /dev/full ]; then
  expect_exit 3 sh -c '"$PROGRAM" toast.txt > /dev/full'
  expect_text err 'the output is incomplete'
fi

printf 'recipe loop\n  1 g loop\n  cooked weight: 1 g\n  serving: 1 g\n' > loop.txt
expect_exit 1 "$PROGRAM" toast.txt loop.txt
expect_text err 'loop.txt:1: circular recipe: loop -> loop'
test ! -s out

printf 'recipe cr\350me\n' > latin1.txt
expect_exit 2 "$PROGRAM" latin1.txt
expect_text err 'UTF-8'

expect_exit 2 "$PROGRAM" missing
expect_text err 'no such file or folder'

expect_exit 0 "$PROGRAM" --help
expect_text out usage
