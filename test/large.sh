#!/bin/sh
# Runs the built program on a run far longer than a lab's: 10 calibrants and 20,001 other vials,
# with 5 compounds. Every tenth vial is a control, and one control fails for the first compound.
set -eu

# Quantifies the file $1 into the file out. Expects exit code 1, and the count of each status that
# the other arguments give.
expect_counts() {
  code=0
  "$PROGRAM" "$1" --tolerance 15 --csv > out || code=$?
  test "$code" = 1

  shift
  awk -F, 'NR > 1 { count[$7]++ } END { for (status in count) print status, count[status] }' out |
    sort > counts
  printf '%s\n' "$@" | diff - counts
}

awk 'function row(name, type, known, level,   standard, c, area) {
  standard = 50000 + (rows++ * 37) % 1000
  printf "%s,%s,%d", name, type, standard
  for (c = 1; c <= 5; c++) {
    area = standard * level * c / 50
    if (name == "V10000" && c == 1) area *= 2
    printf ",%.3f,%s", area, known
  }
  print ""
}
BEGIN {
  printf "vial,type,internal standard"
  for (c = 1; c <= 5; c++) printf ",c%d area,c%d known", c, c
  print ""
  for (i = 1; i <= 10; i++) row("C" i, "calibrant", i * 10, i * 10)
  for (i = 0; i <= 20000; i++) {
    if (i % 10 == 0) row("V" i, "control", 50, 50); else row("V" i, "sample", "", 11 + i % 80)
  }
}' > run.csv

expect_counts run.csv 'fail 1' 'invalid 18' 'pass 10004' 'used 50' 'valid 89982'

# Each sample reads as the concentration that its areas were made from.
awk -F, '$7 == "valid" && $6 != 11 + substr($3, 2) % 80 { print "wrong:", $0; exit 1 }' out

# Now the failed control is excluded, along with the highest calibrant and every tenth vial from V5.
# That leaves 8 samples on each side of the control, which are invalid for every compound.
awk -F, 'NR == 1 { print $0 ",exclusion reason"; next }
  { print $0 "," ($1 ~ /^(V10000|C10|V.*5)$/ ? "leak in " $1 : "") }' run.csv > excluded.csv

expect_counts excluded.csv 'excluded 10010' 'invalid 80' 'pass 10000' 'used 45' 'valid 79920'

awk -F, '$7 == "excluded" && ($6 != "" || $8 != "excluded by the analyst (leak in " $3 ")") {
  print "wrong:", $0; exit 1
}' out
