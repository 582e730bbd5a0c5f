import ./samples { limits_after, row }

// Runs of North's rows, each a length and a reason. North usually loses 20% to no_email, so its
// limit is 50% for that or for any reason, and 10% for another reason.
fn trouble_after(runs: [(Int, Str)]) -> SchoolTrouble? {
  rates = limits_after([("North", 100, 20)])
  var troubles = SchoolTroubles.new(), counted = totals.Totals.new()
  for (length, reason) in runs {
    for _ in 0..length {
      next = row(counted.all.rows + 1, "North", reason)
      counted.add(next)
      troubles.add("North", next, counted.all, rates)
    }
  }

  troubles.by_school.get("North")
}

fn span(trouble: SchoolTrouble?) -> (Int, Int)? {
  trouble.map(it => (it.first().line, it.last.line))
}

fn repeated(times: Int, runs: List<(Int, Str)>) -> List<(Int, Str)> {
  List.filled(times, runs).join([])
}

test "a school is in trouble at ten rejections more than the limit allows" {
  expect trouble_after([(19, "no_email")]) is none
  expect span(trouble_after([(20, "no_email")])) == (1, 20)
  expect trouble_after([(11, "bad_date")]) is none
  expect span(trouble_after([(12, "bad_date")])) == (1, 12)
}

test "mistakes at the limit are never trouble" {
  expect trouble_after(repeated(500, [(5, "no_email"), (5, "")])) is none
}

test "a new reason is trouble while the school's overall rate is within its limit" {
  expect trouble_after(repeated(30, [(3, ""), (1, "bad_date")])) is some(trouble)
    and trouble.reasons == ["bad_date"]
    and trouble.first().line == 4
}

test "ordinary mistakes before and after are left out of the trouble" {
  runs = [(1, "no_email"), (99, ""), (300, "bad_date"), (15, ""), (1, "no_email"), (50, "")]
  expect span(trouble_after(runs)) == (101, 400)
  expect trouble_after(runs) is some(trouble) and trouble.rows == 300 and trouble.rejected == 300
}

test "trouble that returns is reported from its first row to its last" {
  runs = [(50, "bad_date"), (1000, ""), (50, "no_email")]
  expect span(trouble_after(runs)) == (1, 1100)
  expect trouble_after(runs) is some(trouble) and trouble.rows == 1100 and trouble.rejected == 100
}

// Some good rows, and then some rejected ones.
data Bout { good: GoodRows, bad: BadRows, is_new_reason: Bool }
type GoodRows = Int where 0 <= it <= 220
type BadRows = Int where 1 <= it <= 25

// The last row to end some rows that have ten rejections too many, where those don't end in rows
// that are under the limit. `excesses` has each row's, in hundredths.
fn model_last_row(excesses: [Int]) -> Int? {
  for last in reverse 1..=excesses.size {
    var sum = 0
    for excess in reverse excesses[..last] {
      sum += excess
      if sum < 0 { break }
      if sum >= 1000 { return last }
    }
  }

  none
}

fn expect_as_in_model(runs: [(Int, Str)]) {
  rows = runs.flat_map(((length, reason)) => List.filled(length, reason))
  last_rows = [
    model_last_row(rows.map(reason => if reason.is_empty() { -50 } else { 50 })),
    model_last_row(rows.map(reason => if reason == "bad_date" { 90 } else { -10 })),
  ]

  trouble = trouble_after(runs)
  expect trouble?.last.line == last_rows.filter_map(last => last).max()
  if trouble is some(found) {
    included = rows[found.first().line - 1..found.last.line]
    expect found.rows == included.size
    expect found.rejected == included.count(reason => not reason.is_empty())
  }
}

test "trouble ends with the last rows that are trouble by themselves, whatever came before" (
  bouts: [Bout; 8],
) {
  var runs: List<(Int, Str)> = [(30, "bad_date")]
  for bout in bouts {
    runs.push((bout.good, ""))
    runs.push((bout.bad, if bout.is_new_reason { "bad_date" } else { "no_email" }))
    expect_as_in_model(runs)
  }
}
