import ./samples { limits_after, row }

table School | text: Str {
  north      | "North"
  south      | "South"
  poor       | "Poor"
  blank      | ""
}

table Reason | text: Str {
  accepted   | ""
  no_email   | "no_email"
  bad_date   | "bad_date"
}

// Rows come in runs, so that one school often fills the window.
data Run { school: School, reason: Reason, length: RunLength }
type RunLength = Int where 1 <= it <= 25
type SmallWindow = Int where 1 <= it <= 12

// Poor usually loses 30% of its rows to no_email, North and South none, and all of them 10%.
fn sample_limits() -> Limits {
  limits_after([("North", 100, 0), ("South", 100, 0), ("Poor", 100, 30)])
}

// The limits for that history, worked out by hand.
fn limit_in_percent(school: Text?, reason: Str) -> Int {
  if reason == "bad_date" { return 10 }
  if school is none { 30 } else if school == "Poor" { 65 } else { 10 }
}

// The rule as README.md gives it, on every row so far. An empty reason stands for any.
fn model_is_general(rows: [Row], size: Int, reason: Str) -> Bool {
  ["North", "South", "Poor", "Absent"].all(left_out => {
    window = copy rows.filter(each => each.school != left_out).last_items(size)
    rejected =
      window.count(each => each.rejection is some(given) and (reason == "" or given == reason))
    window.size == size
      and rejected * 100 > window.sum(each => limit_in_percent(each.school, reason))
  })
}

test "matches a model that forgets nothing" (runs: List<Run>, size: SmallWindow) {
  rates = sample_limits()
  var recent = Recent.new(size), rows = List<Row>()
  for run in runs.first_items(12) {
    for _ in 0..run.length {
      next = row(rows.size + 1, run.school.text, run.reason.text)
      recent.add(next)
      rows.push(next)
      expect match recent.general_failure(rates) {
        some(:any_reason) => model_is_general(rows, size, "")
        some(:reason(reason)) => model_is_general(rows, size, reason)
        none => not ["", "no_email", "bad_date"].any(reason => model_is_general(rows, size, reason))
      }

      expect recent.rows.size <= 4 * size
    }
  }
}

// Returns the first row at which a window of 100 shows a general failure, and its measure.
fn first_failure(runs: [(Int, Str, Str)]) -> (Int, Measure)? {
  rates = sample_limits()
  var recent = Recent.new(100), number = 0
  for (length, school, reason) in runs {
    for _ in 0..length {
      number += 1
      recent.add(row(number, school, reason))
      if recent.general_failure(rates) is some(measure) { return (number, measure) }
    }
  }

  none
}

test "nothing fails before the window is full, whichever school is left out" {
  expect first_failure([(200, "", "bad_date")]) == (100, :any_reason)
  expect first_failure([(200, "North", "bad_date"), (200, "South", "bad_date")])
    == (300, :any_reason)
}

test "one school's rows never fail, and the next school's do as soon as they pass the limit" {
  expect first_failure([(500, "South", ""), (2000, "North", "bad_date"), (500, "South", "")])
    is none
  expect first_failure([
    (500, "South", ""),
    (2000, "North", "bad_date"),
    (500, "South", "bad_date"),
  ]) == (2511, :any_reason)
}

test "two schools that fail far apart aren't a general failure" {
  expect first_failure([(500, "North", "bad_date"), (500, "Poor", ""), (500, "South", "bad_date")])
    is none
}

test "a new reason fails while the overall rate is still within its limit" {
  expect first_failure([(500, "", ""), (50, "", "bad_date")]) == (511, :reason("bad_date"))
  expect first_failure([(500, "", ""), (50, "", "no_email")]) == (531, :any_reason)
}
