# Shared by the scripts in this folder, which run the built program, $PROGRAM, in an empty folder.

fail() { echo "$*"; cat report errors 2> /dev/null; exit 1; }

# become_guard ARGUMENT...: replaces this shell with the program, so call it in a subshell. It leaves
# the files results, report and errors. Set $report_to to send the report elsewhere, or $wrapper to
# run the program under another command.
become_guard() {
  rm -f results
  exec ${wrapper-} "$PROGRAM" --results results "$@" > "${report_to-report}" 2> errors
}

# run COMMAND...: runs the command in a subshell, and leaves its exit code in $code.
run() { code=0; ("$@") || code=$?; }

expect_code() { [ "$code" = "$1" ] || fail "expected exit code $1, but got $code"; }

# guard CODE ARGUMENT...: runs the program, and checks its exit code.
guard() {
  expected=$1
  shift
  run become_guard "$@"
  expect_code "$expected"
}

# start_guard ARGUMENT...: starts the program in the background, and leaves its id in $guard_pid.
start_guard() {
  become_guard "$@" &
  guard_pid=$!
}

# finish_guard CODE: waits for the program that was started, and checks its exit code.
finish_guard() {
  code=0
  wait $guard_pid || code=$?
  expect_code "$1"
}

expect_report() { grep -qF -- "$1" report || fail "the report lacks '$1'"; }

# expect_total FILE: the report counts just as many rows as FILE has lines.
expect_total() {
  reported=$(sed -n 's/^Rows reported: \([0-9,]*\).*/\1/p' report | tr -d ,)
  [ "$reported" = "$(wc -l < "$1")" ] || fail "$1 has $(wc -l < "$1") lines"
}

# wait_for TEST...: waits up to twenty seconds for the test to pass.
wait_for() {
  for _ in $(seq 400); do
    if "$@"; then return; fi
    sleep 0.05
  done
  fail "still not true: $*"
}

# is_gone FILE: the process whose id is in FILE has ended.
is_gone() { [ -s "$1" ] && ! grep -qs '^State:.[^Z]' "/proc/$(cat "$1")/status"; }
