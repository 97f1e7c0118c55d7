#!/bin/sh
# Runs the built program as README.md shows it.
set -e

"$PROGRAM" > first.svg
"$PROGRAM" --out second.svg
if cmp -s first.svg second.svg; then echo "two runs gave the same page"; exit 1; fi

# The case number in a page's caption brings that page back.
case_number=$(sed -n 's/.*(Case \([0-9]*\)\.).*/\1/p' first.svg)
"$PROGRAM" --seed "$case_number" --out again.svg
cmp first.svg again.svg

"$PROGRAM" --help | grep -q -- --seed
