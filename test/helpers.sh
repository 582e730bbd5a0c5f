# Shared by the scripts in this folder, which run the built program, $PROGRAM, in an empty folder.

fail() { echo "$*"; cat report errors 2> /dev/null; exit 1; }

# guard CODE ARGUMENT...: runs the program and checks its exit code. It leaves the files results,
# report and errors.
guard() {
  expected=$1
  shift
  rm -f results
  code=0
  "$PROGRAM" --results results "$@" > report 2> errors || code=$?
  [ "$code" = "$expected" ] || fail "expected exit code $expected, but got $code"
}

expect_report() { grep -qF -- "$1" report || fail "the report lacks '$1'"; }

# expect_total FILE: the report counts just as many rows as FILE has lines.
expect_total() {
  reported=$(sed -n 's/^Rows reported: \([0-9,]*\).*/\1/p' report | tr -d ,)
  [ "$reported" = "$(wc -l < "$1")" ] || fail "$1 has $(wc -l < "$1") lines"
}

# wait_for TEST...: waits up to twenty seconds for the test to pass.
wait_for() {
  for _ in $(seq 400); do
    if "$@"; then return; fi
    sleep 0.05
  done
  fail "still not true: $*"
}

# is_gone FILE: the process whose id is in FILE has ended.
is_gone() { [ -s "$1" ] && ! grep -qs '^State:.[^Z]' "/proc/$(cat "$1")/status"; }
