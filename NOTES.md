# Notes

## Open questions
None.

## Rules that must always hold
1. Each partner's arc is exactly divided among its incoming and outgoing points, with no gap and no
   overlap, and a point is equally wide everywhere on the wheel.
2. Only small partners are folded together, and only with others of their own category.
3. No points are lost, invented or sent the wrong way between the input and the ribbons.
4. Every partner is on the wheel once, and every category is one unbroken stretch of it.
5. The final order never scores worse than the supplied one, with both scored on the folded wheel.
6. Ribbons cross in the picture only where the score counts a crossing.
7. No name is printed over another name or over the wheel.
8. Names that differ only in their case or in how their words are spaced apart are one partner, or
   one category, with no points lost.
9. A run never changes either input file.

## Other rules that a user would notice
- Headers match whatever their case or surrounding spaces.
- A message quotes the cell that it's about, and not the name as it was first listed.
- Cells may be separated by commas, semicolons, tabs or bars. Blank rows are skipped, even before the
  header. Any other row has to have as many cells as the header.
- A header that has one of the needed columns twice is refused.
- A partner that's listed twice, even in another case or spacing, a flow with an unlisted partner, and
  flows with no points at all are refused. Nothing is drawn or saved then.
- Points that go both ways make two ribbons, and are never netted.
- Points from a partner to itself, or between partners that were folded together, are a loop. They
  count as both outgoing and incoming.
- A list that mixes its categories is accepted, and gathered. The gathered order is the supplied one,
  and no score is printed for the list as written, even where that would be lower.
- Minor partners are folded even where that forces a crossing. In the supplied order, a folded arc
  stands where the first of its partners was listed.
- A folded arc is named like "Other Hotels (3)". A category's only minor partner keeps its own name.
- A partner may be called "Other Hotels (2)". That doesn't join it to a folded arc of the same name.
- The widths of names are estimated, and no text is stretched or squeezed to fit its estimate.
- A name or title in a right-to-left script reads that way, and the text around it from left to right.
- A partner with no points that isn't folded keeps its name, on a hairline arc.
- The search may miss the best order. If it only ties with the supplied order, that one is drawn.
- The first category that's listed always starts at the top.
- A ribbon has the color of the arc that it leaves. Arcs are shades of their category's hue.
- A thin ring joins each category's arcs, and the key shows the rings' colors, in the listed order.
  No two of the first fifty categories share a color, though beyond ten they start to look alike.
- `--out` refuses to overwrite either input, even through a link.
