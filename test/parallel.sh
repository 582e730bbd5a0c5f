#!/bin/sh
# Workers that print at full speed, while signals interrupt their writes.
set -eu
. "$(dirname "$0")/helpers.sh"

cat > worker <<'END'
trap : USR1
echo $$ >> pids
row=0
while [ $row -lt 20000 ]; do
  row=$((row + 1))
  printf 'ok\t%s\tSchool %s\n' $row $1
done
END

cat > importer <<'END'
: > pids
for school in 1 2 3 4; do sh worker $school & done
until [ "$(wc -l < pids)" = 4 ]; do :; done
while kill -USR1 $(cat pids) 2> /dev/null; do :; done
wait
END

echo "Through a pipe, every row is counted."
guard 0 sh importer
expect_report 'Rows reported: 80,000 '

echo "Through a terminal, lines may run together, and then the report says where."
for _ in $(seq 10); do
  run become_guard --line-buffered sh importer
  line=$(awk '
    !/^ok\t/ && first { print first; exit }
    /^ok\t.*ok\t[0-9]+\t/ && !first { first = NR }
  ' results)
  [ "$(sed -n 's/^Results ran together at line \([0-9]*\) .*/\1/p' report)" = "$line" ] ||
    fail "the first line to run together was '$line'"
  [ -z "$line" ] || expect_code 4
done
