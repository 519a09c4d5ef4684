#!/bin/sh
# Runs the built program, $PROGRAM, on real files in an empty folder.
set -eu

printf 'partner,category\nSky,Airlines\nInn,Hotels\n' > partners.csv
printf 'from,to,points\nSky,Inn,1200\n' > flows.csv
"$PROGRAM" partners.csv flows.csv 2> summary
grep -qx 'Points:   1,200 in 1 ribbon' summary

# A table that can't be written is reported, as a picture is.
if test -w /dev/full; then
  code=0
  "$PROGRAM" partners.csv flows.csv --table > /dev/full 2> refusal || code=$?
  test "$code" = 3
fi

# No input is overwritten, by any name that leads to it.
cp flows.csv earlier.csv
for input in partners.csv flows.csv earlier.csv; do
  cp "$input" before
  ln -sf "$input" symbolic
  ln -f "$input" hard
  for out in "$input" "$PWD/$input" symbolic hard; do
    for compare in "" --compare=earlier.csv; do
      if test "$input$compare" = earlier.csv; then continue; fi  # It's no input to this run.
      code=0
      "$PROGRAM" partners.csv flows.csv $compare -o "$out" 2> refusal || code=$?
      test "$code" = 2
      grep -qxF "chordwheel: --out would overwrite $input" refusal
      cmp before "$input"
    done
  done
done
