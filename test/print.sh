#!/bin/sh
# A browser prints each page on one sheet of A4, though its own default is US Letter.
set -eu

if ! command -v chromium > /dev/null; then
  echo "it needs Chromium" > "$SKIP_FILE"
  exit 0
fi

"$PROGRAM" set --seed 7 --working > listed
for page in $(cat listed); do
  # Chromium's sandbox can't start in a container, and it only opens the page that we just made.
  chromium --headless --no-sandbox --user-data-dir="$PWD/profile" --print-to-pdf="$page.pdf" \
    "file://$PWD/set/$page" > chromium.log 2>&1 || { cat chromium.log; exit 1; }

  # A4 is 595 by 842 points, which Chromium rounds a little.
  grep -a '^/MediaBox' "$page.pdf" | tee sheets
  test "$(wc -l < sheets)" -eq 1
  grep -Eq '\[0 0 59[45][.0-9]* 84[12][.0-9]*\]' sheets
done
