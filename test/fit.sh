#!/bin/sh
# At every size, the working's words stay on the page and clear of each other. That takes a browser,
# since the other tests don't know how wide words are.
set -eu

if ! command -v chromium > /dev/null; then
  echo "it needs Chromium" > "$SKIP_FILE"
  exit 0
fi

sizes="2 3 4 5 6 7 8 9"
for width in $sizes; do
  for depth in $sizes; do
    for height in $sizes; do
      # A hard puzzle has the most lines, but not every size with a 2 in it has any.
      case "$width$depth$height" in
        *2*) level= ;;
        *) level="--level mixed" ;;
      esac

      "$PROGRAM" set --width "$width" --depth "$depth" --height "$height" --seed 1 --working $level
    done
  done
done > listed

cat set/*-working-1.svg - > all.html << 'END'
<script>
  const box = shape => shape.getBoundingClientRect();
  const meet = (a, b) => a.left < b.right && b.left < a.right && a.top < b.bottom && b.top < a.bottom;
  const pages = document.querySelectorAll("svg"), faults = [];
  for (const page of pages) {
    const paper = box(page), margin = paper.width / 21;
    const footer = page.lastElementChild.textContent;

    // A plan counts as one shape, with its digits. The lines are those between the puzzles.
    const shapes = [...page.querySelectorAll(":not(.plan) > text, .plan, .puzzle > line")];
    const boxes = shapes.map(box);
    boxes.forEach((a, at) => {
      const isInside = a.left >= paper.left + margin && a.right <= paper.right - margin
        && a.top >= paper.top + margin && a.bottom <= paper.bottom - margin;
      if (!isInside || a.width == 0 || boxes.slice(0, at).some(b => meet(a, b))) {
        faults.push(`${footer}: ${shapes[at].textContent}`);
      }
    });
  }

  document.body.textContent = [`${pages.length} pages, ${faults.length} faults`, ...faults].join("\n");
</script>
END

# Chromium's sandbox can't start in a container, and it only opens the pages that we just made.
chromium --headless --no-sandbox --user-data-dir="$PWD/profile" --dump-dom "file://$PWD/all.html" \
  > report 2> chromium.log || { cat chromium.log; exit 1; }
head -n 20 report
grep -q '>512 pages, 0 faults' report
