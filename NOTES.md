# Notes

## Open questions
None.

## Rules that must always hold
1. Each partner's arc is exactly divided among its incoming and outgoing points, with no gap and no
   overlap, and a point is equally wide everywhere on the wheel.
2. Only small partners are folded together, and only with others of their own category. In a
   comparison, they have to be small in both periods, each measured against its own total. The
   partner that `--first` names is never folded.
3. No points are lost, invented or sent the wrong way between the input and the ribbons.
4. Every partner is on the wheel once, and every category is one unbroken stretch of it. With
   `--first`, that partner's category may stretch across the top.
5. The final order never scores worse than the supplied one, with both scored on the folded wheel.
   In a comparison, that holds for each period by itself.
6. Ribbons cross in the picture only where the score counts a crossing.
7. No name is printed over another name or over the wheel.
8. Names that differ only in their case or in how their words are spaced apart are one partner, or
   one category, with no points lost.
9. A run never changes any input file.
10. Compared wheels have the same arcs, with the same names and shades, their middles at the same
    angles, and one scale. Every rule for one wheel holds for each, with just that period's points,
    and no text runs into the other wheel or its names.
11. In each period, the table's rows for an arc add up to exactly the points out and in that are
    drawn on it.
12. A run that's refused draws nothing and saves nothing. Neither it, nor one that can't save its
    picture, prints a table.
13. The partner that `--first` names has an arc of its own, which is the first clockwise from the top
    on every wheel that's drawn. Nothing else marks it out.
14. A picture is the same whether a name, the title or a heading has a line break or a space between
    its words.

## Other rules that a user would notice
- Headers match whatever their case or surrounding spaces.
- A message quotes the cell that it's about, and not the name as it was first listed.
- Cells may be separated by commas, semicolons, tabs or bars. Blank rows are skipped, even before the
  header. Any other row has to have as many cells as the header.
- In the rule for ditto marks, a space is only U+0020, and a line break is a line feed or a carriage
  return. The rule covers the header and blank rows too, and comes ahead of a row's other mistakes.
- A header that has one of the needed columns twice is refused.
- A second header in the list of partners is reported as that, even if it has more or fewer columns.
- A partner that's listed twice, even in another case or spacing, a flow with an unlisted partner, and
  flows with no points at all are refused. Nothing is drawn or saved then.
- Points that go both ways make two ribbons, and are never netted.
- Points from a partner to itself, or between partners that were folded together, are a loop. They
  count as both outgoing and incoming.
- A list that mixes its categories is accepted, and gathered. The gathered order is the supplied one,
  and no score is printed for the list as written, even where that would be lower.
- Minor partners are folded even where that forces a crossing. In the supplied order, a folded arc
  stands where the first of its partners was listed.
- A folded arc is named like "Other Hotels (3)". A category's only minor partner keeps its own name.
- A partner may be called "Other Hotels (2)". That doesn't join it to a folded arc of the same name.
- The widths of names are estimated, and no text is stretched or squeezed to fit its estimate.
- A name or title in a right-to-left script reads that way, and the text around it from left to right.
- A partner with no points that isn't folded keeps its name, on a hairline arc.
- The search may miss the best order. If it only ties with the supplied order, that one is drawn.
- Without `--first`, the first category that's listed starts at the top.
- `--first` turns the whole wheel once its order is settled, even with `--keep-order`, and turning
  changes no score. Any arcs of the partner's category that came before it end up just left of the
  top, under the same ring, and with only the usual gap between a category's arcs.
- In a comparison, the wheel may start with room that its first arc only needs in the other period.
- The refusal of a `--first` quotes the name as it was typed. An empty one is refused like any other.
  That comes ahead of refusing an `--out` that's an input.
- A ribbon has the color of the arc that it leaves. Arcs are shades of their category's hue.
- A thin ring joins each category's arcs, and the key shows the rings' colors, in the listed order.
  No two of the first fifty categories share a color, though beyond ten they start to look alike.
- `--out` refuses to overwrite any input, even through a link.
- An earlier period with no points at all is refused, as any flows file is. If both periods' files
  have mistakes, the one in FLOWS is reported.
- An arc's change is shown in brackets after its totals, both beside its name and in its tooltip. A
  folded arc's is the change in all of its partners' points together.
- A change is only rounded, so a fall of 99.5% or more is "-100%" even if some points are left.
- On compared wheels, a category's ring runs from its first arc to its last as they're drawn in that
  period, and all ribbons' tips are equally long.
- A byte in a file's name that isn't UTF-8 is shown as an escape, in its heading and in the summary.
- In the table, a line break is a line feed or a carriage return. No other character gets a cell quoted.
