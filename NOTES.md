# Notes

## Open questions
- **What is "the supplied order" if the partner list mixes its categories?** No wheel with unbroken
  categories can follow such a list, and the list as written may score better than all of them, so
  the spec's two promises can't both hold. Unbroken categories win: the supplied order takes the
  categories as they first appear, and each one's partners as they're listed. A list that only ends in
  the category that it starts with isn't mixed, since its ends meet on the wheel.
  - So six partners in the categories X Y Z X Y Z, each sending a point to the next, score 0 as
    written, but the summary says "5 as supplied, 3 as drawn, down 40.0%". The alternatives are to
    refuse such a list, or to print its score as written too.
- **Is the supplied order scored before or after folding?** After, so that both scores are of the
  same ribbons. A folded arc stands where the first of its partners was listed.
  - Folding can force a crossing, as when three major partners all trade with each other and each has
    a minor partner of its own beside it. That list scores 0 unfolded, and more in every folded order.
    The alternative is not to fold where that raises the score.
- **Should names that only look alike be one name?** "Car hire" with one space and with two are
  different categories, though the key shows them alike. A partner may also be called "Other Hotels
  (2)", like a folded arc. The alternatives are to match the first pair, and to refuse the second.

## Rules that must always hold
1. Each partner's arc is exactly divided among its incoming and outgoing points, with no gap and no
   overlap, and a point is equally wide everywhere on the wheel.
2. Only small partners are folded together, and only with others of their own category.
3. No points are lost, invented or sent the wrong way between the input and the ribbons.
4. Every partner is on the wheel once, and every category is one unbroken stretch of it.
5. The final order never scores worse than the supplied one.
6. Ribbons cross in the picture only where the score counts a crossing.
7. No name is printed over another name or over the wheel.

## Other rules that a user would notice
- Headers and names match whatever their case or surrounding spaces, and are shown as first listed.
- Cells may be separated by commas, semicolons, tabs or bars. Blank rows are skipped, even before the
  header. Any other row has to have as many cells as the header.
- A header that has one of the needed columns twice is refused.
- A partner that's listed twice, a flow with an unlisted partner, and flows with no points at all are
  refused. Nothing is drawn or saved then.
- Points that go both ways make two ribbons, and are never netted.
- Points from a partner to itself, or between partners that were folded together, are a loop. They
  count as both outgoing and incoming.
- A folded arc is named like "Other Hotels (3)". A category's only minor partner keeps its own name.
- A name or title in a right-to-left script reads that way, and the text around it from left to right.
- A partner with no points that isn't folded keeps its name, on a hairline arc.
- If the search only ties with the supplied order, the supplied order is drawn.
- The first category that's listed always starts at the top.
- A ribbon has the color of the arc that it leaves. Arcs are shades of their category's hue.
- A thin ring joins each category's arcs, and the key shows the rings' colors, in the listed order.
  No two of the first fifty categories share a color, though beyond ten they start to look alike.
- `--out` refuses to overwrite either input.
