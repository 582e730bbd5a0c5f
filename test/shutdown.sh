#!/bin/sh
# Stopping real importers, some of which don't cooperate.
set -eu
. "$(dirname "$0")/helpers.sh"

# interrupt SIGNAL CODE GRACE SCRIPT: runs the script as the importer, signals the program once the
# script has written the file pid, and checks how the program ends.
interrupt() {
  rm -f pid
  start_guard --grace "$3" sh -c "$4"
  wait_for test -s pid
  kill "-$1" $guard_pid
  finish_guard "$2"
}

awk 'BEGIN { for (row = 1; row <= 50000; row++) print "ok\t" row "\tNorth" }' > rows
idle='while :; do sleep 0.05; done'

echo "Results printed during shutdown are counted, even if they fill the pipe many times."
ulimit -c 0  # Ending by SIGQUIT would dump core.
for ending in 'HUP 129' 'INT 130' 'QUIT 131' 'TERM 143'; do
  interrupt $ending 1m "trap 'cat rows; exit' TERM; echo \$\$ > pid; $idle"
  expect_report "interrupted by SIG${ending% *}."
  expect_total rows
  cmp rows results
done

echo "So are those of a worker whose script has already exited."
interrupt TERM 143 1m "sh -c \"trap 'sleep 0.5; cat rows; exit' TERM; echo \\\$\\\$ > pid; $idle\" & wait"
expect_total rows

echo "A suspended importer is woken, so that it can shut down."
interrupt TERM 143 1m "trap 'cat rows; exit' TERM; (sleep 0.3; echo \$\$ > pid) & kill -STOP \$\$; $idle"
expect_total rows

echo "So is a suspended worker, wherever it is among the importer's processes."
# `timeout` passes on the SIGTERM that it gets, so its worker may get a second while shutting down.
# The worker ignores that one, which would make it print its rows again, or kill its `cat`.
cat > worker <<'END'
#!/bin/sh
trap 'trap "" TERM; cat rows; exit' TERM
(sleep 0.3; echo $$ > pid) &
kill -STOP $$
while :; do sleep 0.05; done
END
chmod +x worker
for launcher in '' setsid 'timeout 100' 'setsid timeout 100 setsid'; do
  for script_end in wait exit; do
    interrupt TERM 143 20s "$launcher ./worker & $script_end"
    expect_total rows
    is_gone pid || fail "the worker is still there"
  done
done

echo "An importer that ignores SIGTERM and prints without a pause is killed."
interrupt TERM 143 300ms "trap '' TERM; echo \$\$ > pid; exec yes \"\$(head -1 rows)\""
expect_report "didn't shut down in time"
is_gone pid || fail "the importer is still running"

echo "A worker that left the process group is killed too, whether or not its script is still there."
for script_end in wait exit; do
  interrupt TERM 143 300ms "setsid sh -c 'trap \"\" TERM; echo \$\$ > pid; exec sleep 100' & $script_end"
  is_gone pid || fail "the worker is still running"
done

echo "If the program itself is killed, the importer is told to stop."
interrupt KILL 137 1m "trap 'touch stopped; exit' TERM; echo \$\$ > pid; exec 2> /dev/null; $idle"
wait_for is_gone pid
test -e stopped

echo "It's killed then too, if it doesn't stop."
interrupt KILL 137 300ms "trap '' TERM; echo \$\$ > pid; exec sleep 100"
wait_for is_gone pid

# A shell can't tell that from an exit code of 143, so another copy of the program watches it.
echo "An interrupted program ends by the signal itself."
guard 4 sh -c 'exec "$PROGRAM" --results inner sh -c "kill -TERM $$; exec sleep 100"'
expect_report 'The importer was killed by signal 15.'

echo "It does so even if the report can't be written, as when its terminal has been closed."
guard 4 sh -c 'exec "$PROGRAM" --results unreported sh -c "kill -HUP $$; exec sleep 100" > /dev/full'
expect_report 'The importer was killed by signal 1.'
grep -q 'the report was lost' errors
