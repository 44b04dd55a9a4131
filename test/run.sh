#!/bin/sh
# Runs the built program, $PROGRAM, on a real disk, with a lifetime of diving: 1,000 power-ons,
# 5 million readings, 50,000 dives and 25,000 fixes. It starts in an empty folder.
set -eu

expect_equal() {
  [ "$1" = "$2" ] || { echo "expected '$2', but got '$1'"; exit 1; }
}

# Each power-on has a day to itself, and 50 dives. Only the odd ones get fixes.
awk 'BEGIN {
  for (p = 1; p <= 1000; p++)
    for (t = 0; t < 5000; t++) printf "%d,%d,%.3f\n", p, t, (t % 100 < 40 ? 0 : t % 100 / 8)
}' > readings.csv
awk 'BEGIN {
  for (p = 1; p <= 1000; p += 2)
    for (t = 0; t < 5000; t += 100)
      printf "%d,%d,%d-01-%02dT%02d:%02d:%02dZ\n",
        p, t, 2000 + p / 25, p % 25 + 1, t / 3600, t / 60 % 60, t % 60
}' > fixes.csv

"$PROGRAM" log init
expect_equal "$("$PROGRAM" log seal readings.csv)" "sealed 5,000,000 readings, 0 already stored"
expect_equal "$("$PROGRAM" log seal < readings.csv)" "sealed 0 readings, 5,000,000 already stored"
segments=$(cksum log/segments/*)

expect_equal "$("$PROGRAM" log dives --on 2000-01-02 | grep -c unplaced)" 50000
expect_equal "$("$PROGRAM" log add-fixes fixes.csv)" "added 25,000 fixes, 0 already stored"
expect_equal "$("$PROGRAM" log fixes | grep -c 'in use')" 25000
expect_equal "$("$PROGRAM" log clock | grep -c bounded)" 499
"$PROGRAM" log dives --on 2000-01-04 > found
expect_equal "$(grep -c timed found) $(grep -c unplaced found)" "50 0"

# Each power-on's first dive follows a power loss with no fix on one side. The rest are 41 s apart.
"$PROGRAM" log dives --surface > intervals
expect_equal "$(grep -c ' 0:00:41 ' intervals) $(grep -c ' m  unknown ' intervals)" "49000 999"

# Every dive is in the account. Power-on 3 was on the 4th, and power-on 4 on that day or the next.
"$PROGRAM" log days --zone Australia/Hobart > account
expect_equal "$(tail -n 1 account)" "total: 50,000 dives, 819:26:40"
"$PROGRAM" log days --on 2000-01-04 --min-depth 12.375 --join 41 > account
expect_equal "$(tail -n 2 account)" "total: 1 dive, 1:22:39
perhaps also: 1 dive, 1:22:39"
expect_equal "$("$PROGRAM" log readings --dive 3:100 --join 41 | tail -n +2 | grep -c '')" 4960

# Several runs at once each get their turn.
for number in 1 2 3 4 5 6 7 8; do "$PROGRAM" log withdraw $number > /dev/null & done
wait
expect_equal "$("$PROGRAM" log fixes | grep -c withdrawn)" 8

# The fixes changed no byte of the segments, and the readings come back as they went in.
expect_equal "$(cksum log/segments/*)" "$segments"
"$PROGRAM" log readings | tail -n +2 | cut -d, -f1-3 | cmp - readings.csv
expect_equal "$("$PROGRAM" log verify)" "5,000,000 readings and 25,000 fixes are intact"

# A download with a hole in every power-on, and then the complete one, gives the same store.
# Until then, each hole is under water at both ends.
"$PROGRAM" holes init
awk 'NR % 5000 < 70 || NR % 5000 > 2150' readings.csv | "$PROGRAM" holes seal > /dev/null
expect_equal "$("$PROGRAM" holes dives --surface | grep -c ' at most 0:34:42 ')" 1000
expect_equal "$("$PROGRAM" holes seal readings.csv)" "sealed 2,081,000 readings, 2,919,000 already stored"
cp log/fixes/* holes/fixes/
for query in dives days clock verify; do
  expect_equal "$("$PROGRAM" holes $query | cksum)" "$("$PROGRAM" log $query | cksum)"
done

# With a fix and the first download lost, the readings still come back, and start a new store.
rm holes/fixes/00000001 holes/segments/00000001
code=0
"$PROGRAM" holes readings --raw > rescued.csv 2> faults || code=$?
expect_equal "$code $(grep -c '00000001 is missing' faults)" "3 2"
tail -n +2 rescued.csv | cmp - readings.csv
"$PROGRAM" new init
expect_equal "$("$PROGRAM" new seal rescued.csv)" "sealed 5,000,000 readings, 0 already stored"

# A full disk under the output is a file that can't be written, whichever command it is.
for command in verify fixes dives days clock readings "readings --raw" "withdraw 1"; do
  code=0
  "$PROGRAM" log $command > /dev/full 2> /dev/null || code=$?
  expect_equal "$command $code" "$command 3"
done
