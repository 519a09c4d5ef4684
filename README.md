# Partner Points Chord Wheel

This command shows how loyalty points move among a program's partners, such as airlines, hotels and
shops. You give it a list of the partners and a list of the points that went between them, and it
draws a wheel, as an SVG picture.

- An **arc** is a piece of the wheel's rim that stands for a partner. Its length shows the points that
  the partner sent and received. The arcs of one category, such as the hotels, stand together.
- A **ribbon** is a band across the wheel, from the arc that sent some points to the arc that received
  them. Its width shows how many there were. It has a square tail and a pointed head.
- **Folding** puts a category's minor partners together on one arc, with a name like "Other Hotels (2)".
  By default, a partner is minor if its arc would take up less than 1% of the wheel.

The command reorders the categories and their partners so that heavy ribbons seldom cross. Where names
are crowded, it spreads them outward, and a thin line called a leader joins each to its arc.

## Drawing a wheel
Run these commands in the project's folder. They build the program, write the two input files, and
draw the wheel.

```sh
stet build

cat > tmp/partners.csv <<END
partner,category
Sky Air,Airlines
Jet Two,Airlines
Grand Hotel,Hotels
Little Inn,Hotels
Pine Motel,Hotels
Mega Mart,Shops
END

cat > tmp/flows.csv <<END
from,to,points
Sky Air,Grand Hotel,5000
Grand Hotel,Sky Air,2000
Mega Mart,Jet Two,2900
Little Inn,Sky Air,60
Pine Motel,Sky Air,40
END

tmp/main tmp/partners.csv tmp/flows.csv -o tmp/wheel.svg
```

Open tmp/wheel.svg in a browser. You can hover over a ribbon or an arc to see its exact points, and who
was folded into it. The command also prints a summary on standard error:

    Points:   10,000 in 4 ribbons
    Partners: 6 on 5 arcs
    Score:    20590000 as supplied, 0 as drawn, down 100.0%

There are five arcs because Little Inn and Pine Motel were folded together.

The **score** says how tangled the wheel is. Each pair of ribbons that cross adds the product of their
points, so lower is better, and heavy ribbons count most. The first score is for the **supplied order**,
which comes from your list of partners, and the second is for the order that was drawn. Both are of the
folded wheel, and the percentage is the fall as a share of the first. The same input always gives the
same picture.

### The input files
Both are CSV files in UTF-8, each with a header. Any other columns are ignored.

- **The list of partners** has the columns `partner` and `category`. Its rows are the supplied order,
  clockwise from the top. A list may end in the category that it starts with, and is then turned so
  that this category starts at the top. If it mixes categories in any other way, each is gathered
  behind its first partner, and that becomes the supplied order.
- **The flows** have the columns `from`, `to` and `points`. Points are whole numbers, in digits only,
  and add up to at most 10^18. Rows with the same `from` and `to` are added together.

In every file, a partner's or a category's name matches whatever its case, and whatever white space is
at its ends. Inside it, any run of white space matches one space, including tabs, line breaks and
no-break spaces. An accented letter matches whether it's typed as one character or two. A name is
shown as it was first listed.

## What's proved, and what's tested
A rule that's proved holds for every input, while one that's tested has only been tried on some. The
proofs start from the partners and flows that were read, and stop before anything becomes an angle or
SVG. So reading the files, drawing the picture and printing the figures are only tested. The proofs
don't rule out a crash. Some rules are about the [other options](#other-options), which come next.

These rules are proved. If two periods are compared, they share the arcs and the order, and each rule
holds for each period.
- **Every partner is in exactly one arc,** of its own category. A partner is minor if it's below
  `--fold-below` in every period, and isn't named by `--first`. A category's minor partners share one
  arc, and every other partner has its own.
- **No points are lost.** The points from one arc to another are all that their partners sent that way,
  on at most one ribbon, and no ribbon is empty.
- **An arc is exactly divided.** Each ribbon has exactly one tail, on the arc that it leaves, and one
  head, on the arc that it reaches. Both are as wide as the ribbon, and an arc's tails and heads follow
  each other with no gap or overlap, adding up to its outgoing and its incoming points.
- **The score** is the sum, over each pair of ribbons whose four arcs alternate around the wheel, of
  the product of their points.
- **The supplied order** is settled after folding, with each arc where its first partner is listed. If
  every category is then in one piece around the wheel, that order is at most turned, and keeps its
  score. Otherwise the categories come as they first appear, each with its arcs as they're listed.
- **The final order** has every arc once, and every category in one piece. With `--keep-order` it's the
  supplied one. With `--first` it may be turned, so that a category stretches across the top.
- **The partner that `--first` names** is alone on the first arc of the final order, and
  turning the wheel to it changes no score. If the name matches nobody, no picture or table is made.
  Matching the name, and drawing the first arc at the top, are only tested.
- **The table** is made from the same flows and arcs as the picture. A partner's figures are just the
  points that it sent and received, and those of an arc's partners add up to the arc's. With `--out`,
  the table isn't printed until the picture is saved. Putting the figures in their cells is only tested.
- **A change between periods** is rounded to the nearest whole percentage, with halves away from zero.
  Only a rise gets a plus, and only a fall a minus. Picking the two figures to compare, and the rest of
  the wording, are only tested.
- **The only file that the program saves** is `--out`, and only after the system has said that
  it's none of the inputs. That a link to an input counts as that input is only tested. Where the
  shell sends what's printed, as with `>> partners.csv`, isn't checked.

One rule is checked on every run: **the final order never scores worse than the supplied one**, in any
period. The program searches for a better order, scores the one that it finds, and only draws it if it
beats the supplied one. It's proved that a worse order can't get past that check. Both orders are
scored after partners are folded and categories are gathered. Either step can add crossings, so the
list as you wrote it may be less tangled than the wheel that's drawn, and no score is printed for it.

The rest is only tested.
- Tests cover reading the files and the options, matching names, printing the summary, and what's saved
  in `--out`. That includes spotting ditto marks, a repeated header and a repeated option.
- They check that a picture is the same with a space for each line break, and that the tails and heads
  on one arc are in an order that adds no crossing.
- The search is compared with every possible order of some small wheels. Of 50 shuffled wheels of 50
  arcs that each have an order with no crossings, it may miss that on at most 5. Comparisons are tried
  in both ways too, and it may miss at most 2 of 20.
- The scripts in test/ measure the built program's SVG, on the files in example/ and on some 70 other
  wheels. Those have very wide ribbons, large loops, crowds of tiny arcs, long names or random flows, or
  a category across the top. They do the same for both wheels of some 50 comparisons, and check that
  those are drawn at one scale, with their arcs in the same places.

| Script | What it checks in the picture |
|-|-|
| picture.py | The arcs and the ribbons' ends match the input, at one scale. The partner that `--first` names has the first arc from the top. |
| crossings.py | Two ribbons' outlines overlap just where the score counts a crossing, to a tenth of a pixel. Heads are pointed. |
| names.py | No text touches another, a leader, a wheel or the page's edge. Each leader runs from the middle of its arc to that arc's name and totals, and crosses no other. |
| colors.py | A ribbon has the color of the arc that it leaves. A ring covers just its category's arcs, and the key shows the rings' colors. |
| comparison.py | Compared wheels have the same size, scale, names, shades and middles. Their headings, totals and changes, and the table, match the input. |
| browser.py | In Chromium, a right-to-left name doesn't reorder its label or a tooltip, even with a line break in it, and names of any Latin, Greek or Cyrillic letter in use stay on the page and clear of each other. It's skipped where there's no Chromium. |

To check all of this yourself, run `stet prove --thorough` and then `stet test --thorough --scripts`.

## Other options

| Option | Meaning |
|-|-|
| `-o FILE`, `--out FILE` | Save the SVG there. Without this or `--table`, it's printed. |
| `--title TEXT` | Put this title above the picture. |
| `--fold-below PERCENT` | Fold partners whose points in and out are less than this share of the wheel. The default is 1, and 0 folds nobody. |
| `--keep-order` | Draw the supplied order, and don't search for a better one. |
| `--first PARTNER` | Give that partner an arc of its own, and make it the first clockwise from the top. |
| `--compare EARLIER` | Also draw the period before. EARLIER is a second file of flows, with a limit of its own on its points. |
| `--table` | Print each partner's figures as CSV, in place of the picture. |

An option that takes a value is refused if it's given twice, even with the same value, before any file
is read. `--table` and `--keep-order` may be repeated.

The command exits with 1 for a mistake in the data, 2 for a bad option or a file that can't be read, and
3 if the picture or the table can't be written. A closed pipe ends it quietly, with 141.

The commands below use the files in example/, which have 29 partners and two periods.

### Starting with one partner

    tmp/main example/partners.csv example/flows.csv --first "Casa Brisa" -o tmp/wheel.svg

Casa Brisa would be in "Other Hotels (3)". Now it has the first arc, and that one is "Other Hotels (2)".
Nothing else marks it out. A partner with no points gets a named hairline.

- The arcs are arranged as usual, or kept by `--keep-order`, and then the whole wheel is turned. That
  adds no tangle, and the partner's category may stretch across the top.
- With `--compare`, the partner is first on both wheels. The table's rows stay in the list's order.
- PARTNER is matched as names in the files are. One that's no listed partner's, such as a category's
  or a folded arc's, is refused with exit 2. A mistake in a file is reported ahead of that.

### Comparing two periods

    tmp/main example/partners.csv example/flows.csv --compare example/earlier.csv -o tmp/wheels.svg

That draws two wheels under one title, the earlier on the left, and prints a summary of each:

    example/earlier.csv
    Points:   584,179,000 in 71 ribbons
    Partners: 29 on 24 arcs
    Score:    51622917885000000 as supplied, 27986199182000000 as drawn, down 45.8%
    example/flows.csv
    Points:   674,117,000 in 71 ribbons
    Partners: 29 on 24 arcs
    Score:    71440388085000000 as supplied, 38366189551000000 as drawn, down 46.3%

The wheels have the same arcs, in the same places and shades, and a point is equally wide on both. So
Harbor Inns' arc is nearly twice as long on the right, where its totals read "49.5M out · 42.2M in
(+95%)". Scoot's has shrunk, and leaves its room mostly empty. Zipline Rentals is a hairline on the
left, and "(new)" on the right.

- A partner is folded only if it's below the limit in both periods, each measured against its own total.
- The order is never worse than the supplied one on either wheel. Among such orders, the search looks
  for the lowest sum of the two scores.
- A change is in the points out plus in, as a whole percentage of the earlier figure. Halves round away
  from zero. No change is "0%", and a rise from nothing is "new".

### The table
`--table` prints a row for every listed partner, with its own points even if it's folded. The picture
is then only made if there's an `--out` to save it in.

    tmp/main example/partners.csv example/flows.csv --compare example/earlier.csv --table

Here are the header and three of the rows:

    partner,category,arc,out_before,in_before,out,in,change
    Polar Link,Airlines,Other Airlines (2),3247000,2807000,4471000,5425000,+63%
    Zipline Rentals,Car hire,Zipline Rentals,0,0,17977000,0,new
    Scoot,Car hire,Scoot,18143000,0,4004000,0,-78%

Without `--compare`, the columns are `partner,category,arc,out,in`. Points from a partner to itself
count as both out and in.

## Limits

### Reading the files
- A file whose lines end in a carriage return alone is refused. So is a space before an opening quote,
  as in `Inn, "Hotels"`.
- In the list of partners, a row whose two cells are the words "partner" and "category", in either
  order, is refused as a repeated header, whatever their case or surrounding spaces, and even after a
  byte-order mark. But a second header isn't caught if it has as many cells as the first, and its two
  words stand in other columns. So `note,partner,category` under `partner,category,note` is read as a
  partner called "note".
- A file of flows that was cut off inside its last number is read with that shorter number.

A ditto mark (`"`) would open a quoted cell, and swallow the rows down to the next one. So in any file
and column, a quoted cell is refused, with the line on which its row starts, if both of these are so:

- Only spaces, or nothing, stand between its opening quote mark and the next separator or the line's end.
- It holds both a line break and the file's separator.

Other quoted cells are read, including notes of several lines. The rule can't tell what was meant. A
real note is refused if it starts with a line break and holds a separator, so start it with a word. And
a mark that has other text in its cell, as in `" again`, can still swallow rows with no warning.

### Names
- Apart from case, white space and how an accent is typed, names that only look alike aren't matched.
  "SkyAir" isn't "Sky Air", "Cafe" isn't "Café", and a zero-width space isn't white space.
- Case follows Unicode's default rules. They don't pair the Turkish ı with I, or İ with i, and they do
  pair "Groß" with "Gross".
- The picture has one space for each line break in a name, the title or a heading. There, a line break
  is any of U+000A to U+000D, U+0085, U+2028 and U+2029, and a carriage return with its line feed is one.
- The table has names as they were first listed, with nothing added, so a spreadsheet may run one that
  starts with = as a formula.

### The picture
- The search may miss the best order, and on a wheel with hundreds of arcs it stops after a few seconds'
  work. The summary's percentage is rounded, so it can say "down 100.0%" while some ribbons still cross.
- The viewer picks the font, and the picture only estimates widths. The tests size text as Helvetica or
  Arial would. So in a much wider font, or if it's full of signs that are wider than Ю, a name could run
  off the page, into the next in the key, or into the other wheel's names.
