#!/bin/sh
# Imports of a million rows, against a list of 100,000 schools. The rows are from the first 300.
set -eu
. "$(dirname "$0")/helpers.sh"

seq 100000 | awk '{ print "School " $1 "\tSch. " $1 }' > schools

# rows STATEMENT: the awk statement may change a row's school or its status.
rows() {
  awk 'BEGIN {
    for (row = 1; row <= 1000000; row++) {
      school = (row % 7 ? "School " : "SCH. ") row % 300 + 1
      status = "ok"
      '"$1"'
      print status "\t" row "\t" school "\tbad_date"
    }
  }'
}

rows '' > good

echo "One school's bad rows don't stop the import, under any of its spellings."
rows 'if (row > 500000 && row <= 530000) {
  school = row % 3 == 0 ? "School 7" : row % 3 == 1 ? "school 7" : "Sch. 7"
  status = "rejected"
}' > import
guard 3 --schools schools --good good cat import
expect_report 'School 7: from row 500001 to row 530000, 30,000 of its 30,000 rows'
expect_report '(281 more)'
cmp import results

echo "One word in every school field does, and the rows printed during the shutdown are included."
rows 'if (row > 500000) { school = 2027; status = "rejected" }' > import
guard 1 --schools schools --good good --grace 1m sh -c 'trap "" TERM; cat import'
expect_report 'The trouble began at about row 500001.'
expect_report '2027               0   500,000  row 500001'
expect_total import

echo "Every row may have an unlisted name of its own."
rows 'school = "Applicant " row' > import
guard 3 --schools schools --good good cat import
expect_report "but with schools that aren't listed"
expect_report '(999,981 more)   999,981         0  row 20'
[ "$(grep -c 'not listed' errors)" = 1 ] || fail "expected one announcement"
