# Partner Points Chord Wheel

Draws how loyalty points move among partners, as an SVG. Partners stand around a wheel by category,
and pointed ribbons join them. Categories and partners are reordered to untangle the heavy ribbons,
minor partners are folded together, and crowded names spread outward on leader lines.

    stet build
    tmp/main example/partners.csv example/flows.csv -o tmp/wheel.svg

That saves the picture, and prints a summary on standard error:

    Points:   674,117,000 in 71 ribbons
    Partners: 29 on 24 arcs
    Score:    71440388085000000 as supplied, 38207708277000000 as drawn, down 46.5%

In a browser, hover over a ribbon or an arc for its exact points, and for who was folded into it.

| Option | Meaning |
|-|-|
| `-o FILE`, `--out FILE` | Save the SVG there. Without this, it's printed. |
| `--title TEXT` | The heading of the picture. |
| `--fold-below PERCENT` | Fold partners whose points in and out are less than this share of the wheel. The default is 1, and 0 folds nobody. |
| `--keep-order` | Draw the supplied order, for comparison. |

It exits with 1 for a mistake in the data, 2 for a bad option or a file that can't be read, and 3 if
the picture can't be written. A closed pipe ends it quietly, with 141.

## Input
Two CSV files in UTF-8, each with a header. Other columns are ignored.

- **Partners** has `partner` and `category`. Its rows are the supplied order, clockwise from the top.
  A list may end in the category that it starts with, and is then turned so that this category starts
  at the top. If it mixes categories in any other way, each is first gathered behind its first partner.
- **Flows** has `from`, `to` and `points`. Points are whole numbers, in digits only, and add up to at
  most 10^18. Rows with the same `from` and `to` are added together.

In both files, a partner's or a category's name matches whatever its case, and whatever white space is
at its ends. Inside it, any run of white space matches one space, including tabs, line breaks and
no-break spaces. An accented letter matches whether it's typed as one character or two. A name is
shown as it was first listed.

Nothing else that only looks alike is matched. "SkyAir" isn't "Sky Air", "Cafe" isn't "Café", and a
zero-width space isn't white space. Case follows Unicode's default rules, which don't pair the Turkish
ı with I, or İ with i.

## The score
Each pair of ribbons that cross adds the product of their points, so lower is better, and heavy
ribbons count most. Both scores in the summary are of the folded wheel, and its percentage is the fall
as a share of the supplied score. The search may miss the best order, and on a wheel with hundreds of
arcs it stops after a few seconds' work. The same input always gives the same picture.

## What's proved, and what's tested
The proofs about the wheel start from the partners and flows that were read, and stop at whole points,
before anything becomes an angle or SVG. They cover every run that finishes, and don't rule out a crash.

Proved:
- **Folding.** Every partner is in exactly one arc, of its own category. Only partners below the limit
  are folded, and all of a category's partners that are below it share one arc.
- **Ribbons.** No points are lost. The points from one arc to another are all that their partners sent
  that way, on at most one ribbon, and no ribbon is empty.
- **Dividing an arc.** Each ribbon has exactly one tail, on the arc that it leaves, and one head, on
  the arc that it reaches. Both are as wide as the ribbon, and an arc's ends follow each other with no
  gap or overlap, adding up to its outgoing and its incoming points. Those are the ends that the
  drawing code turns into angles.
- **The score** is the sum, over each pair of ribbons whose four arcs alternate around the wheel, of
  the product of their points.
- **The supplied order** has each arc where its first partner is listed. If that keeps the categories
  unbroken around the wheel, it's at most turned, and keeps its score. Otherwise it takes the categories
  as they first appear, and each one's arcs as they're listed.
- **The order** that's handed to the drawing code, with that folded wheel, has every arc once and
  every category unbroken, whatever the search proposes. With `--keep-order` it's the supplied one.
- **Saving.** The only file that the program saves is `--out`, and only after the system has said that
  it's neither input. That a link to an input counts as that input is only tested. Where the shell
  sends what's printed, as with `>> partners.csv`, isn't checked.

Checked on every run: the search's order is scored against the supplied one, and only used if it's
better. It's proved that a worse one can't get past that check to the drawing code. Both are orders
of the folded wheel with unbroken categories. The list itself may score better if it mixes its
categories, or before it's folded.

Only tested:
- Reading the files and the options, matching names, printing the summary, and what's saved in `--out`.
- How well the search does. It's compared with every possible order of some small wheels. Of 50
  shuffled wheels of 50 arcs that each have an order with no crossings, it may miss that on at most 5.
- That the ends on one arc are in an order that adds no crossing.
- The picture. The scripts in test/ measure the built program's SVG, on the example and on some 50
  other wheels. Those have very wide ribbons, large loops, crowds of tiny arcs, long names or random
  flows.

| Script | What it checks in the picture |
|-|-|
| picture.py | The arcs and the ribbons' ends match the input, at one scale. |
| crossings.py | Two ribbons' outlines overlap just where the score counts a crossing, to a tenth of a pixel. Heads are pointed. |
| names.py | No text touches another, a leader, the wheel or the page's edge. Each leader runs from the middle of its arc to that arc's name and totals, and crosses no other. |
| colors.py | A ribbon has the color of the arc that it leaves. A ring covers just its category's arcs, and the key shows the rings' colors. |
| browser.py | In Chromium, a right-to-left name doesn't reorder its label or a tooltip, and names of any Latin, Greek or Cyrillic letter in use stay on the page and clear of each other. It's skipped where there's no Chromium. |

names.py sizes text as Helvetica or Arial would. The viewer picks the font, and the picture only
estimates widths. So in a much wider font, or if it's full of signs that are wider than Ю, a name
could run off the page, or into the next in the key.
