#!/bin/sh
# Runs the built program with each weight and a calibrant tolerance, on 200 compounds by 425 vials.
# There are 16 calibrants from 1 to 1000 with up to 4% of scatter, and C5 and C12 are bad.
set -eu

awk 'function row(name, type, known, level,   standard, c, scatter) {
  standard = 50000 + (++rows * 3701) % 100000 / 100
  printf "%s,%s,%.2f", name, type, standard
  for (c = 1; c <= 200; c++) {
    scatter = ((rows * rows * 31 + c * rows * 17) % 81 - 40) / 1000
    printf ",%.3f,%s", standard * level * (1 + scatter) * c / 50, known
  }
  print ""
}
BEGIN {
  printf "vial,type,internal standard"
  for (c = 1; c <= 200; c++) printf ",c%d area,c%d known", c, c
  print ""
  split("1.000 2.500 7.812 31.250 62.500 250.000 500.000 1000.000", levels)
  for (i = 1; i <= 16; i++) {
    known = levels[(i - 1) % 8 + 1]
    row("C" i, "calibrant", known, known * (i == 5 ? 9 : i == 12 ? 0.5 : 1))
  }
  for (i = 0; i <= 408; i++) {
    if (i % 12 == 0) row("V" i, "control", 20, 20); else row("V" i, "sample", "", 5 + i * 2)
  }
}' > run.csv

for weight in '1/x' '1/x^2'; do
  timeout 60 "$PROGRAM" run.csv -t 15 --calibrant-tolerance 30 --weight "$weight" --csv > out
  awk -F, 'NR > 1 { count[$8 == "rejected" ? $8 " " $3 : $8]++ }
    END { for (status in count) print status, count[status] }' out | LC_ALL=C sort > counts
  printf 'pass 7000\nrejected C12 200\nrejected C5 200\nused 2800\nvalid 74800\n' | diff - counts
done
