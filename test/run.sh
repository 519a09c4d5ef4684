#!/bin/sh
# Runs the built program, $PROGRAM, on real files in an empty folder.
set -eu

printf 'partner,category\nSky,Airlines\nInn,Hotels\n' > partners.csv
printf 'from,to,points\nSky,Inn,1200\n' > flows.csv
"$PROGRAM" partners.csv flows.csv 2> summary
grep -qx 'Points:   1,200 in 1 ribbon' summary
