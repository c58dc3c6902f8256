#!/bin/sh
# Runs the built program on numbers of 20,000 digits. Each run takes a few seconds.
set -eu

# Prints 1.DDD…, for a digit D.
long_number() {
  awk -v digit="$1" 'BEGIN { printf "1."; for (i = 0; i < 20000; i++) printf "%s", digit }'
}

# Expects that a sample with the areas of a calibrant reads as exactly its concentration. That's an
# end of the range, and the other is at $2.
expect_every_digit() {
  cat > run.csv <<END
vial,type,internal standard,a area,a known
C1,calibrant,1,$1,$1
C2,calibrant,1,$2,$2
Q,control,1,$2,$2
S,sample,1,$1,
Q,control,1,$2,$2
END
  timeout 30 "$PROGRAM" run.csv --tolerance 0 --csv > out || { echo "exit code $?"; exit 1; }
  printf 'a,5,S,sample,,%s,valid,\n' "$1" > expected
  grep ',sample,' out | cmp - expected
}

# Wherever these are cut, they round away from the other end, and so out of the range.
for digit in 1 4; do expect_every_digit "$(long_number $digit)" 2; done
for digit in 5 9; do expect_every_digit "$(long_number $digit)" 1; done

# Here every number is long, including the tolerance.
low=$(long_number 1) middle=$(long_number 2) high=$(long_number 3) standard=$(long_number 7)
cat > run.csv <<END
vial,type,internal standard,a area,a known
C1,calibrant,$standard,$low,$low
C2,calibrant,$standard,$high,$high
Q,control,$standard,$middle,$middle
S,sample,$standard,$middle,
Q,control,$standard,$middle,$middle
END
timeout 30 "$PROGRAM" run.csv --tolerance "$low" --csv > out
grep -qx 'a,5,S,sample,,1.22222,valid,' out

# The tables state every digit of the tolerance.
timeout 30 "$PROGRAM" run.csv --tolerance "$low" > out
test "$(head -n 1 out)" = "control tolerance: $low%"
