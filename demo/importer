#!/bin/sh
# A stand-in for an importer, to try import-guard with. It imports nothing.
#
# usage: importer good|one-school|shifted
exec awk -v file="${1:?good, one-school or shifted}" 'BEGIN {
  split("Ashby High,Brook Academy,Castle School,Dale College", schools, ",")
  for (row = 1; row <= 20000; row++) {
    school = schools[row % 4 + 1]
    reason = row % 53 == 0 ? "no_email" : ""
    if (file == "one-school" && school == "Castle School" && row > 5000) reason = "unknown_course"
    if (file == "shifted" && row > 5000) reason = "bad_date"
    print (reason ? "rejected" : "ok") "\t" row "\t" school "\t" reason
    if (row % 100 == 0) system("sleep 0.01")
  }
}'
