#!/bin/sh
# Prints a page from a real browser, and counts the sheets.
set -e

if ! command -v chromium > /dev/null; then echo "there's no chromium" > "$SKIP_FILE"; exit 0; fi

"$PROGRAM" --seed 9 --out page.svg
timeout 120 chromium --headless --no-sandbox --user-data-dir=profile --print-to-pdf=page.pdf page.svg 2> log
sheets=$(grep -ac '/Type /Page$' page.pdf)
if [ "$sheets" != 1 ]; then echo "the page takes $sheets sheets"; exit 1; fi
