#!/bin/sh
# Imports of two million rows from 300 schools, against a history of the same size.
set -eu
. "$(dirname "$0")/helpers.sh"

# rows SEED CONDITION: 2% are rejected at random, and so are those that meet the awk condition.
rows() {
  awk -v seed="$1" 'BEGIN {
    srand(seed)
    for (row = 1; row <= 2000000; row++) {
      school = int(rand() * 300)
      if ('"$2"') print "rejected\t" row "\tSchool " school "\tbad_date"
      else if (rand() < 0.02) print "rejected\t" row "\tSchool " school "\tno_email"
      else print "ok\t" row "\tSchool " school
    }
  }'
}

# expect_began EARLIEST FIRST: an ordinary mistake may put the beginning before the first bad row.
expect_began() {
  began=$(sed -n 's/^The trouble began at about row \([0-9]*\).*/\1/p' report)
  [ "$began" -ge "$1" ] && [ "$began" -le "$2" ] || fail "it began at row $2"
}

rows 1 0 > good

echo "Scattered mistakes raise no alarm."
rows 2 0 > import
guard 0 --good good cat import
expect_total import

echo "One school's trouble is found among the rest."
rows 3 'school == 7' > import
guard 3 --good good cat import
[ "$(grep -c '^School [0-9]*: from' report)" = 1 ] || fail "expected one school in trouble"
expect_report 'School 7: from'

echo "So is a burst that's too short to stop the import."
rows 5 'row > 1000000 && row <= 1000030' > import
guard 3 --good good cat import
expect_report 'a burst of its rows was rejected'
expect_began 999950 1000001

echo "Ten rows for a named reason are found, however far apart, unless they're all one school's."
rows 6 'row % 190000 == 0' > import
guard 1 --good good --stop-on bad_date cat import
expect_report 'The trouble began at about row 190000. Look for: bad_date.'
expect_report 'At row 1900000, 10 rows had been rejected as bad_date, which --stop-on names.'
rows 7 'school == 7 && row % 100 == 0' > import
guard 3 --good good --stop-on bad_date cat import
expect_report 'School 7: from row'
expect_total import

echo "A shift near the end is found, with the largest window too."
rows 4 'row > 1900000' > import
for window in 500 10000; do
  guard 1 --good good --min-rows $window cat import
  expect_began 1899950 1900001
  grep -E "^(ok|rejected)$(printf '\t')" results > reported
  expect_total reported
done

echo "It's told apart from one school's long trouble, which ends shortly before it."
rows 8 'row > 500000 && row <= 1899900 || row > 1900000' |
  awk 'BEGIN { FS = OFS = "\t" } NR > 500000 && NR <= 1899900 { $3 = "School 7" } 1' > import
for window in 500 10000; do
  guard 1 --good good --min-rows $window cat import
  expect_began 1899950 1900001
  expect_report 'School 7: from row'
done

echo "Rows that are too few to judge are judged quickly, even if each has a school of its own."
# 9,900 such rows are mixed with a large school's good ones, or come before or after them.
for is_small in 'row % 3 && row <= 14850' 'row % 10 == 0' 'row <= 9900' 'row > 89100'; do
  for reasons in 1 40; do
    awk -v reasons=$reasons 'BEGIN {
      for (row = 1; row <= 99000; row++) {
        if ('"$is_small"') print "rejected\t" row "\tApplicant " row "\treason " ++bad % reasons
        else print "ok\t" row "\tSchool 1"
      }
    }' > import
    echo "  $is_small, $reasons reasons"
    (wrapper='timeout -s KILL 30'; guard 3 --min-rows 10000 --margin 1 cat import)
    expect_total import
  done
done
