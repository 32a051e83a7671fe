#!/bin/sh
# Tests the built program, $PROGRAM, against the real clock.
set -eu

cat > log <<'END'
stage call after 30m "Call on every channel"
2020-01-08
06:00 arrive Ana
06:00 depart Ana as Summit every 6h
END

code=0
"$PROGRAM" log > out || code=$?
test "$code" = 1
grep -q 'OVERDUE .* stage 1 (call)' out

echo '11:00 return Summit' >> log
"$PROGRAM" < log > out
grep -q '0 overdue, 1 accounted for' out

code=0
"$PROGRAM" log > /dev/full 2> err || code=$?
test "$code" = 3
grep -q 'the board is incomplete' err
