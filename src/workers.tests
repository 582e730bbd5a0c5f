fn stat(name: Str, state: Str, signal: Int) -> Text {
  "7 ({name}) {state} {"0 ".repeat(48)}{signal}\n"
}

test "only a process that was suspended by SIGTTIN or SIGTTOU needs the terminal" {
  name = each("psql", "a) T (b")
  expect needs_terminal(stat(name, "T", each(21, 22)))
  expect not needs_terminal(stat(name, "T", each(0, 19, 20)))
  expect not needs_terminal(stat(name, each("R", "S", "Z", "t"), 21))
}

test "a process that's gone doesn't need the terminal" {
  expect not needs_terminal(each("", "7 (psql", "7 (psql) T 1 7"))
}
