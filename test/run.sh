#!/bin/sh
# Imports that run to their end.
set -eu
. "$(dirname "$0")/helpers.sh"

echo "The importer gets its input and its arguments, and keeps its errors."
printf 'ok\t1\tNorth\nrejected\t2\tSouth\tbad_date\n' > rows
guard 0 sh -c 'cat; echo "$1" >&2' sh '--an argument' < rows
cmp rows results
expect_total rows
grep -qx -- '--an argument' errors

echo "It gets the other files that are open, too."
guard 0 sh -c 'cat <&4' 4< rows
expect_total rows

echo "A report that can't be written isn't taken for a good import."
(report_to=/dev/full; guard 4 cat rows)
grep -q 'the report was lost' errors

echo "A worker that outlives the importer's script is waited for."
guard 0 sh -c '(sleep 1; cat rows) &'
expect_total rows

echo "An importer that closes its output is waited for."
guard 4 sh -c 'cat rows; exec >&-; sleep 0.3; exit 9'
expect_report 'failed with exit code 9'

echo "An importer that crashes is reported, with its rows."
guard 4 sh -c 'cat rows; kill -KILL $$'
expect_report 'killed by signal 9'
expect_total rows

echo "Through a terminal, the output arrives whole and unchanged."
awk 'BEGIN { for (row = 1; row <= 100000; row++) print "ok\t" row "\tNorth" }' > rows
guard 0 --line-buffered cat rows
cmp rows results

echo "An importer that colors its rejections for a terminal doesn't pass as good."
cat > colorful <<'END'
if [ -t 1 ]; then rejected='\033[31mrejected\033[0m'; else rejected=rejected; fi
printf "ok\t1\tNorth\n$rejected\t2\tSouth\tbad_date\n"
END
guard 4 --line-buffered sh colorful
expect_report 'Lines with an unknown status: 1, from line 2 of the results.'
grep -q 'unknown status' errors

echo "An unrelated process that holds the output open is reported, and not waited for."
start_guard sh -c 'echo $$ > pid; until [ -e held ]; do sleep 0.05; done; cat rows'
wait_for test -s pid
exec 3> "/proc/$(cat pid)/fd/1"
touch held
finish_guard 4
exec 3>&-
expect_report "Its output didn't end."
expect_total rows
