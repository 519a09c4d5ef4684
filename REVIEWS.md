# Reviews

## 2027-01-07, at be7269d
No bug found.

### Tried, on the built program
- About 6,800 random wheels of 1 to 150 partners, mixing `--first`, `--compare`, `--keep-order` and
  `--fold-below`. Each was held to the picture checks in test/, and to a separate model of folding.
  Seven tripped comparison.py's check of the scale, which adds up the rounding of every arc. Measured
  against their longest arc, all seven are right to about a hundredth of a pixel.
- 200 wheels of seven partners with `--first`, against every allowed order. Each got the best score.
- Markup, control characters, case, accents and odd spaces in names. Byte-order marks, other
  encodings, stray quotes, empty files, and the limits of points and of `--fold-below`.
- `--out` as an input under other spellings, a link, a pipe, a folder and standard output. Piped inputs.
- A comparison with `--first` by eye in Chromium, and the room left for Chinese, Tamil and emoji names.
- Up to 100,000 partners or categories, and two periods of a million flows. The worst took 11 s and 1.8 GB.

### For the owner to decide
README.md or NOTES.md names each of these gaps. Each was seen, and could hurt a user.

1. **The wheel can be more tangled than the list as written, and the summary doesn't show it.**
   SPEC.md's "never scores worse than the supplied one" holds only after folding and gathering.
   - List a, B, C, d, E and F in one category. Send 1 point on each of a→B, C→d, d→E and F→a, and 1000
     on each of B→C, E→F, B→F and C→E. That scores 0 with `--fold-below 0`. By default a and d are
     folded, and the summary says "2000 as supplied, 2000 as drawn".
   - List A, B, C and D in the categories X, Y, X and Y, and send 10 points on each of A→B, B→C, C→D
     and D→A. Nothing crosses as listed, but it's "100 as supplied, 100 as drawn".
2. **Names that look like one category can make two**, with no warning. "Alışveriş" and "ALIŞVERİŞ"
   each get an entry in the key. So do "Hotels" with and without a zero-width space.
3. **The table passes formulas on.** A partner named `=1+1` is printed just so, and a spreadsheet may run it.
4. **`--table >> partners.csv`** adds the table to that input, and exits with 0.
5. **A fall from 1000 points to 5 is "-100%"**, which reads as if none were left.
6. **Two arcs can have one name.** A partner called "Other Hotels (2)" and two folded hotels get the
   same `arc` cell, so adding up the table by that column merges them.
7. **Very wide signs run off the page** in Chromium, as with a name of thirty ‱ or thirty Ǆ.

Neither page names these. The files in 8 to 10 are valid CSV, and are drawn with no warning.

8. **Ditto marks in an ignored column swallow a row.** Under `from,to,points,note`, the rows
   `A,B,5,promo`, `B,A,7,"` and `A,A,9,"` give 12 points and not 21, as the two marks quote one cell.
9. **A flows file that's cut inside its last number is accepted.** Without its last four bytes, the
   example has 664,079,048 points in place of 674,117,000.
10. **Two partner lists that are joined with both their headers** gain a partner named "partner", in
    the category "category". Two flows files that are joined that way are refused.
11. **One refusal isn't as before**, though the ticket for `--first` asks that all are. The mistyped
    option `--f` no longer adds "Did you mean --fold-below?".

## 2027-01-07, at 7cea1e0
A second review, of what the first didn't try. It found one bug, in how text is shown.

### Bug: a line break in a right-to-left name jumbles the figures and the arrow beside it
**Input.** The first partner is El Al in Hebrew, with a paragraph separator (U+2029) between its words.

    el='אל'
    al='על'
    hotel='ישרוטל'
    printf 'partner,category\n"%s\342\200\251%s",Airlines\n%s,Hotels\n' $el $al $hotel > tmp/p.csv
    printf 'from,to,points\n%s %s,%s,1200\n' $el $al $hotel > tmp/f.csv
    tmp/main tmp/p.csv tmp/f.csv -o tmp/wheel.svg

Try it also with `\302\205` (U+0085) in place of `\342\200\251`, and with `\n`, which a spreadsheet
writes for a cell of two lines.

**The right answer** is as with a space there. The label is the whole name and then "1.20k out · 0 in",
and the ribbon's tooltip has the airline, "→", the hotel and ": 1,200", from left to right. README.md
allows line breaks in names, and NOTES.md says that a right-to-left name "reads that way, and the text
around it from left to right".

**What it did**, from left to right in Chromium, with EL, AL and HOTEL for the Hebrew words:
- With U+2029 or U+0085, the label is `EL 1.20 ALk out · 0 in`. The figure is inside the name, and is
  cut off from its "k". With `\n`, the label is right.
- With any of the three, the tooltip's text is `EL` and then `1,200 :HOTEL → AL`, so the arrow runs from
  the partner that received the points to the one that sent them. Headless Chromium shows no tooltips,
  so this was seen by laying out that text on a page, with its line breaks kept.

### Also tried, on the built program
- 752 wheels with several crowds of hairlines, against names.py. 512 had over 150 arcs, up to 1,105.
- 300 wheels, half of them full of ties, with their flows shuffled, reversed, given twice, multiplied
  by 10^13, and compared with themselves. The order never changed.
- 300 comparisons of seven partners, with one period 10^15 times the other, against every allowed
  order. Each got the lowest sum.
- 27 shuffled rings, trees and pairings of 30 to 5,000 arcs that can score 0. The search reached that
  on 14, and cut the rest by at least 94%.
- Every Unicode character in names: the SVG parses, and the table gives the names back exactly.
- A CSV file inside a cell, one file as both inputs, the table as the list of partners, 200,000
  columns, three million blank rows, and odd titles and file names.
- A save that fails part way, thirty saves to one file at once, and closed or full output streams.
- In Chromium, the pointer can reach every ribbon, arc and ring of the example, with `--keep-order`.

### For the owner to decide
Each was seen. The numbers go on from the first review's.

12. **"down 100.0%" is printed though ribbons still cross.** With A to D in one category, 100 points on
    A→C and B→D, and 1 on A→B, B→C, C→D and A→D, it's "10000 as supplied, 1 as drawn, down 100.0%".
13. **An option that's given twice loses its first value**, with no warning. `--compare q1.csv --compare
    q2.csv` never opens q1.csv, and `--first Nobody --first B` isn't refused.
14. **Some white space in a name is drawn as a broken character.** A vertical tab or a form feed matches
    a space, but is drawn as "�". Chromium draws U+0085 as a box.
15. **"Groß" and "Gross" are one partner**, by the Unicode rules that README.md names. A flow from an
    unlisted Gross is counted as Groß's, with no warning.
16. **A file whose lines end in a carriage return alone is refused**, with "a CR isn't followed by an
    LF". So is one with a space before an opening quote, as in `D, "Hotels"`. Neither page says so.
