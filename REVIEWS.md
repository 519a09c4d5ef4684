# Reviews

## 2027-01-07, at be7269d
No bug found.

### Tried, on the built program
- About 6,800 random wheels of 1 to 150 partners, mixing `--first`, `--compare`, `--keep-order` and
  `--fold-below`. Each was held to the picture checks in test/, and to a separate model of folding.
  Seven tripped comparison.py's check of the scale, which adds up the rounding of every arc. Measured
  against their longest arc, all seven are right to about a hundredth of a pixel.
- 200 wheels of seven partners with `--first`, against every allowed order. Each got the best score.
- Markup, control characters, case, accents and odd spaces in names. Byte-order marks, other
  encodings, stray quotes, empty files, and the limits of points and of `--fold-below`.
- `--out` as an input under other spellings, a link, a pipe, a folder and standard output. Piped inputs.
- A comparison with `--first` by eye in Chromium, and the room left for Chinese, Tamil and emoji names.
- Up to 100,000 partners or categories, and two periods of a million flows. The worst took 11 s and 1.8 GB.

### For the owner to decide
README.md or NOTES.md names each of these gaps. Each was seen, and could hurt a user.

1. **The wheel can be more tangled than the list as written, and the summary doesn't show it.**
   SPEC.md's "never scores worse than the supplied one" holds only after folding and gathering.
   - List a, B, C, d, E and F in one category. Send 1 point on each of a→B, C→d, d→E and F→a, and 1000
     on each of B→C, E→F, B→F and C→E. That scores 0 with `--fold-below 0`. By default a and d are
     folded, and the summary says "2000 as supplied, 2000 as drawn".
   - List A, B, C and D in the categories X, Y, X and Y, and send 10 points on each of A→B, B→C, C→D
     and D→A. Nothing crosses as listed, but it's "100 as supplied, 100 as drawn".
2. **Names that look like one category can make two**, with no warning. "Alışveriş" and "ALIŞVERİŞ"
   each get an entry in the key. So do "Hotels" with and without a zero-width space.
3. **The table passes formulas on.** A partner named `=1+1` is printed just so, and a spreadsheet may run it.
4. **`--table >> partners.csv`** adds the table to that input, and exits with 0.
5. **A fall from 1000 points to 5 is "-100%"**, which reads as if none were left.
6. **Two arcs can have one name.** A partner called "Other Hotels (2)" and two folded hotels get the
   same `arc` cell, so adding up the table by that column merges them.
7. **Very wide signs run off the page** in Chromium, as with a name of thirty ‱ or thirty Ǆ.

Neither page names these. The files in 8 to 10 are valid CSV, and are drawn with no warning.

8. **Ditto marks in an ignored column swallow a row.** Under `from,to,points,note`, the rows
   `A,B,5,promo`, `B,A,7,"` and `A,A,9,"` give 12 points and not 21, as the two marks quote one cell.
9. **A flows file that's cut inside its last number is accepted.** Without its last four bytes, the
   example has 664,079,048 points in place of 674,117,000.
10. **Two partner lists that are joined with both their headers** gain a partner named "partner", in
    the category "category". Two flows files that are joined that way are refused.
11. **One refusal isn't as before**, though the ticket for `--first` asks that all are. The mistyped
    option `--f` no longer adds "Did you mean --fold-below?".
