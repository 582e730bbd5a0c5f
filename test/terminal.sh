#!/bin/sh
# Imports that are started from a terminal, which the importer can't use.
set -eu
. "$(dirname "$0")/helpers.sh"

# on_terminal CODE SCRIPT: runs the script as the importer, with the program in the foreground of a
# new terminal, and checks the exit code. An importer that's left suspended runs into the timeout.
on_terminal() {
  rm -f pid
  run env SHELL=/bin/sh HELPERS="$(dirname "$0")/helpers.sh" IMPORTER="$2" \
    timeout -s KILL 30 script -qec '. "$HELPERS"; become_guard --grace 1m sh -c "$IMPORTER"' \
    /dev/null < /dev/null
  expect_code "$1"
}

# expect_stopped: the importer was stopped for using the terminal, and then printed its rows.
expect_stopped() {
  expect_report 'The importer tried to use the terminal, so it was told to stop.'
  expect_total rows
  is_gone pid || fail "the importer is still there"
}

printf 'ok\t1\tNorth\nrejected\t2\tSouth\tbad_date\n' > rows

# It runs the command in its arguments, and prints its rows only if it's told to stop. It prints
# them once, though `timeout` may pass on a second SIGTERM.
cat > importer <<'END'
#!/bin/sh
trap 'trap "" TERM; cat rows; exit' TERM
echo $$ > pid
eval "$@" < /dev/tty
END
chmod +x importer

echo "The importer's input is empty, and isn't the terminal."
on_terminal 0 'cat; cat rows'
expect_total rows

echo "An importer that reads the terminal is stopped."
on_terminal 4 'exec ./importer read password'
expect_stopped

echo "So is one that turns off the echo first, as a password prompt does."
on_terminal 4 'exec ./importer stty -echo'
expect_stopped

echo "So is a worker that has outlived its script."
on_terminal 4 '(sleep 0.3; exec ./importer read password) &'
expect_stopped

echo "So is a worker in a process group of its own, as under timeout."
on_terminal 4 'timeout 100 ./importer read password; exit'
expect_stopped

echo "A worker that was paused for another reason is waited for."
on_terminal 0 'setsid sh -c "echo \$\$ > pid; kill -STOP \$\$; cat rows" & sleep 2.5; kill -CONT $(cat pid)'
expect_total rows
