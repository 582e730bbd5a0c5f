import ./samples { row }

// Each run is some rows, with their school and their reason. The reasons x and y are named.
fn counted_after(runs: [(Int, Str, Str)]) -> NamedReasons {
  var named = NamedReasons.new(["y", "x", "y"]), number = 0
  for (length, school, reason) in runs {
    for _ in 0..length {
      number += 1
      named.add(row(number, school, reason))
    }
  }

  named
}

test "a named reason fails at its tenth row, however far apart its rows are" {
  later = each(8, 9, 10)
  found = counted_after([(3, "a", ""), (1, "a", "x"), (5000, "a", ""), (later, "b", "x")])
    .general_failure()
  expect found.map(counted => (counted.reason, counted.first.line, counted.rows))
    == if later == 8 { none } else { ("x", 4, later + 1) }
}

test "reasons are matched exactly, and counted separately" {
  other = each("y", "X", "xx", "")
  expect counted_after([(9, "", "x"), (9, "", other)]).general_failure() is none
  expect counted_after([(50, "", "z")]).general_failure() is none
}

test "of several reasons, the one whose first row came earliest is found" {
  runs = [(1, "", "x"), (30, "", "y"), (9, "", "x")]
  expect counted_after(runs).general_failure()?.reason == "x"
  expect counted_after(runs[..2]).general_failure()?.reason == "y"
}

test "one school's rows alone aren't a general failure, whatever the others lost to other reasons" {
  runs = [(5, "b", "y"), (500, "a", "x"), (50, "b", "z"), (1, "", "y")]
  expect counted_after(runs).general_failure() is none
  expect counted_after([(10, "a", "x"), (10, "b", "y")]).general_failure() is none
}

test "one row from another school or from none makes a named reason general, wherever it comes" {
  before = each(0, 4, 9)
  runs = [(before, "a", "x"), (1, each("b", ""), "x"), (9 - before, "a", "x")]
  expect counted_after(runs).general_failure()?.rows == 10
}
