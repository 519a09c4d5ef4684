# Partner Points Chord Wheel

Draws how loyalty points move among partners, as an SVG. Partners stand around a wheel by category,
and pointed ribbons join them. Categories and partners are reordered to untangle the heavy ribbons,
minor partners are folded together, and crowded names spread outward on leader lines.

    stet build
    tmp/main example/partners.csv example/flows.csv -o tmp/wheel.svg

That saves the picture, and prints a summary on standard error:

    Points:   674,117,000 in 71 ribbons
    Partners: 29 on 24 arcs
    Score:    71440388085000000 as supplied, 38207708277000000 as drawn, down 46.5%

In a browser, hover over a ribbon or an arc for its exact points, and for who was folded into it.

| Option | Meaning |
|-|-|
| `-o FILE`, `--out FILE` | Save the SVG there. Without this, it's printed. |
| `--title TEXT` | The heading of the picture. |
| `--fold-below PERCENT` | Fold partners whose points in and out are less than this share of the wheel. The default is 1, and 0 folds nobody. |
| `--keep-order` | Draw the supplied order, for comparison. |

It exits with 1 for a mistake in the data, 2 for a bad option or a file that can't be read, and 3 if
the picture can't be written.

## Input
Two CSV files in UTF-8, each with a header. Other columns are ignored.

- **Partners** has `partner` and `category`. Its rows are the supplied order, clockwise from the top.
  If they mix categories, each category is first gathered behind its first partner.
- **Flows** has `from`, `to` and `points`. Points are whole numbers, in digits only, and add up to at
  most 10^18. Rows with the same `from` and `to` are added together.

## The score
Each pair of ribbons that cross adds the product of their points, so lower is better, and heavy
ribbons count most. Both scores in the summary are of the folded wheel. The search may miss the best
order, and on a wheel with hundreds of arcs it stops after a few seconds' work. The same input always
gives the same picture.

## What's proved, and what's tested
Proved, for every run that finishes:
- Every partner is in exactly one arc, of its own category. Only partners below the limit are folded.
- Folding loses no points. The points from one arc to another are all that their partners sent that
  way.
- Counted in whole points, each arc is divided among its ribbons' ends with no gap or overlap. They
  add up to its outgoing and its incoming points, and each is as wide as its ribbon.
- The order has every arc once, and every category is unbroken, whatever the search proposes.

Checked on every run: the search's order is scored against the supplied one, and only used if it's
better. It's proved that a worse one can't get past that check.

Only tested:
- Reading the files, and gathering a mixed list into the supplied order.
- That the score counts the right crossings, against a plain count of every pair.
- How well the search does, against every possible order of some small wheels.
- Turning points into angles and SVG. test/picture.py measures the finished picture, and on the
  example it checks that the ribbons cross just where the score says.
- That names and leaders keep clear of each other and of the wheel. The page's width comes from an
  estimate of the names' widths, since the viewer picks the font.
