#!/bin/sh
# Runs the built program as README.md shows it.
set -e

"$PROGRAM" --grade 5 > first.svg
"$PROGRAM" --grade 5 --out second.svg
if cmp -s first.svg second.svg; then echo "two runs gave the same page"; exit 1; fi

# The case number and the grade in a page's caption bring that page back.
options=$(sed -n 's/.*(Case \([0-9]*\), grade \([0-9]\)\.).*/--seed \1 --grade \2/p' first.svg)
"$PROGRAM" $options --out again.svg
cmp first.svg again.svg

for grade in 4 5 6; do
  for seed in 0 4294967295; do
    timeout 10 "$PROGRAM" --seed $seed --grade $grade > first.svg
    timeout 10 "$PROGRAM" --seed $seed --grade $grade > again.svg
    grep -q "(Case $seed, grade $grade.)" first.svg
    cmp first.svg again.svg
  done
done

"$PROGRAM" --help | grep -q -- --seed
