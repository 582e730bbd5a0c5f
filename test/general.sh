#!/bin/sh
# A real importer on a file that goes wrong.
set -eu
. "$(dirname "$0")/helpers.sh"

# It would run for minutes. It keeps its own record of what it reported, and it reports 20,000 more
# rows while it shuts down.
cat > importer <<'END'
#!/bin/sh
row=0
import_row() {
  row=$((row + 1))
  if [ $row -gt 2000 ]; then status=rejected; else status=ok; fi
  printf '%s\t%s\tSchool %s\tbad_date\n' $status $row $((row % 7))
  echo $row >&3
}

exec 3> reported
last=10000000
trap 'last=$((row + 20000))' TERM
while [ $row -lt $last ]; do import_row; done
END
chmod +x importer

echo "A general failure stops the importer, and the totals match its own record."
guard 1 --grace 1m ./importer
expect_report 'The trouble began at about row 2001.'
expect_report 'The importer was told to stop'
expect_total reported
expect_total results
[ "$(wc -l < reported)" -lt 100000 ] || fail "it was stopped too late"

echo "With --line-buffered, an importer that never flushes is stopped, and loses no results."
cat > unflushed <<'END'
#!/bin/sh
# Its rows would fit in the buffer that sed uses for a pipe.
{ seq 60; sleep 100; } | sed 's/.*/rejected\t&\tSchool &\tbad_date/'
END
chmod +x unflushed
guard 1 --line-buffered --min-rows 59 ./unflushed
seq 60 > reported
expect_total reported

echo "If the report can't be written, the exit code still tells of the general failure."
seq 600 | sed 's/.*/rejected\t&\tSchool &\tbad_date/' > rows
(report_to=/dev/full; guard 1 cat rows)
grep -q 'the report was lost' errors

echo "A filter that's run as README.md says passes on the results printed during shutdown."
filter="(trap '' TERM; exec sed -u 's/School/College/')"
guard 1 --grace 1m bash -o pipefail -c "./importer | $filter"
expect_report 'College 1'
expect_total reported

echo "It doesn't hide the importer's failure, either."
guard 4 bash -o pipefail -c "(head -1 rows; exit 9) | $filter"
expect_report 'failed with exit code 9'
