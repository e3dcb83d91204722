#!/bin/sh
# Runs the built program on long exports with many readings missing.
set -eu
examples=$(dirname "$0")/../examples

# Ten years of minutes, in which only the first night has solar readings from 00:00 to 04:00.
# Every night is the same then, so filling them gives back the whole file's figures.
python3 "$examples/make_year.py" 60 3650 | awk -F :00, '
  NR == 1
  NR > 1 { for (minute = 0; minute < 60; minute++) printf "%s:%02d,%s\n", $1, minute, $2 }
' > whole.csv
sed '1442,$ s/\( 0[0-3]:..\),[^,]*/\1,/' whole.csv > patchy.csv
"$PROGRAM" "$examples/house.json" whole.csv > whole.txt
"$PROGRAM" "$examples/house.json" patchy.csv > patchy.txt
rm whole.csv patchy.csv

{
  head -n 1 whole.txt
  echo 'Note: filled in 875,760 of 5,256,000 readings.'
  sed '1d; /^Upgrade/,$d' whole.txt
  echo 'A payback needs at least 90% of the readings.'
} | diff - patchy.txt
