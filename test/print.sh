#!/bin/sh
# Prints a page from a real browser, which has to fit it on one sheet of any paper.
set -e

if ! command -v chromium > /dev/null; then echo "there's no chromium" > "$SKIP_FILE"; exit 0; fi

check() {
  paper=$1
  shift

  # The command line can't choose the paper, so a style does what the print dialog would.
  "$PROGRAM" --seed 9 "$@" | sed "s|<defs>|<style>@page { size: $paper }</style>&|" > page.svg
  rm -f page.pdf
  timeout 120 chromium --headless --no-sandbox --user-data-dir=profile \
    --print-to-pdf=page.pdf page.svg 2> log
  sheets=$(grep -ac '/Type /Page$' page.pdf)
  if [ "$sheets" != 1 ]; then echo "the page ($*) takes $sheets sheets of $paper"; exit 1; fi
}

for size in letter A4 A5 "A4 landscape"; do
  check "$size" --grade 4
  check "$size" --grade 6
done

check letter --grade 5
check A4 --grade 6 --no-answers
