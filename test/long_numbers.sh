#!/bin/sh
# Runs the built program on numbers of 20,000 digits. Each run takes about a second at most.
set -eu

# Prints 1.DDD…, for a digit D.
long_number() {
  awk -v digit="$1" 'BEGIN { printf "1."; for (i = 0; i < 20000; i++) printf "%s", digit }'
}

# Expects that a sample with the areas of a calibrant reads as exactly its concentration. That's an
# end of the range, and the other is at $2.
expect_every_digit() {
  cat > run.csv <<END
vial,type,internal standard,a area,a known
C1,calibrant,1,$1,$1
C2,calibrant,1,$2,$2
Q,control,1,$2,$2
S,sample,1,$1,
Q,control,1,$2,$2
END
  timeout 30 "$PROGRAM" run.csv --tolerance 0 --csv > out || { echo "exit code $?"; exit 1; }
  printf 'a,5,S,sample,,%s,valid,\n' "$1" > expected
  grep ',sample,' out | cmp - expected
}

expect_every_digit "$(long_number 9)" 1
