# Notes

## Open questions
None.

## Rules that must always hold
1. Each partner's arc is exactly divided among its incoming and outgoing points, with no gap and no
   overlap, and a point is equally wide everywhere on the wheel.
2. Only small partners are folded together, and only with others of their own category. In a
   comparison, they have to be small in both periods, each measured against its own total.
3. No points are lost, invented or sent the wrong way between the input and the ribbons.
4. Every partner is on the wheel once, and every category is one unbroken stretch of it.
5. The final order never scores worse than the supplied one, with both scored on the folded wheel.
   In a comparison, that holds for each period by itself.
6. Ribbons cross in the picture only where the score counts a crossing.
7. No name is printed over another name or over the wheel.
8. Names that differ only in their case or in how their words are spaced apart are one partner, or
   one category, with no points lost.
9. A run never changes any input file. An `--out` that's an input is refused, even through a link.
10. Compared wheels have the same arcs, with the same names and shades, their middles at the same
    angles, and one scale. Every rule for one wheel holds for each, with just that period's points,
    and no text runs into the other wheel or its names.
11. In each period, the table's rows for an arc add up to exactly the points out and in that are
    drawn on it.
12. A run that's refused draws nothing and saves nothing. Neither it, nor one that can't save its
    picture, prints a table.
13. The partner that `--first` names is never folded, and its arc is the first clockwise from the top
    on every wheel that's drawn. Nothing else marks it out. The whole wheel is turned to it once the
    order is settled, even with `--keep-order`. That changes no score, and may leave the partner's
    category stretching across the top.
14. A picture is the same whether a name, the title or a heading has a line break or a space between
    its words.

## Other rules that a user would notice
### Reading the files
- Headers match whatever their case or surrounding spaces. One that has a needed column twice is refused.
- Cells may be separated by commas, semicolons, tabs or bars. Blank rows are skipped, even before the
  header. Any other row has to have as many cells as the header.
- In the rule for ditto marks, a space is only U+0020, and a line break is a line feed or a carriage
  return. The rule covers the header and blank rows too, and comes ahead of a row's other mistakes.
- A second header in the list of partners is reported as that, even if it has more or fewer columns.
- A partner that's listed twice, even in another case or spacing, is refused. So is a flow with an
  unlisted partner, and either period's file if it has no points at all.

### Messages and the table
- A message quotes a name as it was typed in its cell or after `--first`, and not as it was first listed.
- If both periods' files have mistakes, the one in FLOWS is reported.
- A `--first` that names nobody, even an empty one, is refused ahead of an `--out` that's an input.
- A byte in a file's name that isn't UTF-8 is shown as an escape, in its heading and in the summary.
- In the table, a line break is a line feed or a carriage return. No other kind gets a cell quoted.

### Folding and order
- A category's only minor partner keeps its own name.
- A partner may be called "Other Hotels (2)". That doesn't join it to a folded arc of the same name.
- Unless the wheel is turned to a partner, the first category that's listed starts at the top.

### The picture
- Points that go both ways make two ribbons, and are never netted.
- Points from a partner to itself, or between partners that were folded together, are a loop. They
  count as both outgoing and incoming.
- A partner with no points that isn't folded keeps its name, on a hairline arc.
- A ribbon has the color of the arc that it leaves. Arcs are shades of their category's hue.
- A thin ring joins each category's arcs, and the key shows the rings' colors, in the listed order.
  No two of the first fifty categories share a color, though beyond ten they start to look alike.
- A category that stretches across the top has one ring, and only the usual gap between its arcs there.
- No text is stretched or squeezed to fit its estimated width.
- A name or title in a right-to-left script reads that way, and the text around it from left to right.

### Comparisons
- An arc's change is shown in brackets after its totals, both beside its name and in its tooltip. A
  folded arc's is the change in all of its partners' points together.
- A change is only rounded, so a fall of 99.5% or more is "-100%" even if some points are left.
- A category's ring runs from its first arc to its last as they're drawn in that period, and all
  ribbons' tips are equally long.
- A wheel may start with room that its first arc only needs in the other period.
