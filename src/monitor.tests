import random
import ./onset { where_it_began }
import ./samples { limits_after, row }

// Adds `count` rows, numbered on from the monitor's last. An empty reason means they were accepted.
pub fn feed(edit monitor: Monitor, school: Str, reason: Str = "", count: Int = 1) {
  for _ in 0..count {
    monitor.add(row(monitor.totals.all.rows + 1, school, reason))
  }
}

// Five schools usually lose 2% of their rows, and five more lose 30%.
const school_count = 10

fn usual_percent(school: Int) -> Int {
  if school < 5 { 2 } else { 30 }
}

fn new_monitor() -> Monitor {
  names = List.filled_by(school_count, school => "{school}")
  var history = List<(Str, Int, Int)>()
  for school, name in names { history.push((name, 100, usual_percent(school))) }
  Monitor.new(limits_after(history), 500)
}

// A file has each school's rows together, or mixes them.
pub type Order = sorted | mixed

// Imports 10,000 rows with the usual mistakes. `is_broken` takes a row's number and its school.
pub fn import_file(order: Order, seed: Int, is_broken: fn(Int, Int) -> Bool) -> Monitor {
  var monitor = new_monitor(), rng = random.new(seed)
  for number in 1..=10_000 {
    school = match order {
      :sorted => (number - 1) / 1000
      :mixed => rng.below(school_count)
    }

    is_mistake = rng.below(100) < usual_percent(school)
    reason = if is_broken(number, school) {
      "bad_date"
    } else if is_mistake {
      "no_email"
    } else {
      ""
    }

    feed(edit monitor, "{school}", reason)
  }

  monitor.judge()
  monitor
}

test "the usual mistakes aren't a failure, even where several poor schools come together" {
  monitor = import_file(each(Order.all), each(0..5), (_, _) => false)
  expect monitor.general_failure is none and monitor.troubles.by_school.is_empty()
}

test "one school's bad rows aren't a general failure" {
  broken = each(0..school_count)
  monitor = import_file(each(Order.all), 1, (_, school) => school == broken)
  expect monitor.general_failure is none and monitor.troubles.by_school.keys() == ["{broken}"]
}

test "a column that shifts late in the file is soon found, and later rows are still counted" {
  monitor = import_file(each(Order.all), each(0..3), (number, _) => number > 7925)
  expect monitor.general_failure is some(failure) and 7925 < failure.found_at.line <= 8100
  expect monitor.totals.all.rows == 10_000
  expect monitor.totals.all.count(:reason("bad_date")) == 2075
}

// Without school 8, just 50 rows in 500 are bad, which is the limit and not over it.
test "a shift near the end of a school's rows isn't general until it reaches a third school" {
  monitor = import_file(:sorted, 0, (number, _) => number > 7950)
  expect monitor.general_failure is some(failure) and failure.found_at.line == 9050
}

test "a shift that makes up a school for every row is general" {
  var monitor = new_monitor()
  for number in 1..=600 { feed(edit monitor, "applicant {number}", "bad_date") }
  expect monitor.general_failure is some(failure) and failure.found_at.line == 550
}

test "two bad schools are a general failure if they're mixed or neighbors" {
  expect where_it_began([(600, "a b c"), (900, "A B c")]) == 601
  expect where_it_began([(600, "a"), (600, "B"), (3000, "c"), (600, "C")]) is not none
}

test "bad schools with large good ones between them are only each in trouble" {
  monitor = import_file(:sorted, 0, (_, school) => school % 2 == 1)
  expect monitor.general_failure is none
  expect monitor.troubles.by_school.keys() == ["1", "3", "5", "7", "9"]
}

test "a shift that blanks the school is general, and one that puts one word there is not" {
  school = each("", "yes")
  var monitor = new_monitor()
  for number in 1..=1000 { feed(edit monitor, "{number % school_count}") }
  feed(edit monitor, school, "bad_date", count: 4000)
  expect (monitor.general_failure is not none) == school.is_empty()
  expect monitor.troubles.by_school.keys() == if school.is_empty() { [] } else { ["yes"] }
}

test "the last rows are judged too" {
  var monitor = new_monitor()
  for number in 1..=501 { feed(edit monitor, "applicant {number}", "bad_date") }
  expect monitor.general_failure is none
  monitor.judge()
  expect monitor.general_failure is some(failure) and failure.found_at.line == 501
}

// Some like rows that come together.
pub data Run { school: SchoolNumber, reason: ReasonNumber, length: RunLength }
pub type SchoolNumber = Int where 0 <= it <= 3  // 0 is a blank school.
pub type ReasonNumber = Int where 0 <= it <= 2  // 0 is an accepted row.
pub type RunLength = Int where 1 <= it <= 60
pub const school_names: List<Text> = ["", "a", "b", "c"]
const reason_names: List<Text> = ["", "no_email", "bad_date"]

// One entry for each row.
pub fn single_rows(runs: [Run]) -> List<Run> {
  runs.flat_map(run => List.filled(run.length, Run { ..run, length: 1 }))
}

// In hundredths of a row, with the limits worked out by hand. A `measured` of 0 is any reason.
fn Run.excess(self, measured: ReasonNumber) -> Int {
  limit = if measured == 2 { 10 } else { [40, 65, 10, 40][@school] }
  is_counted = @reason != 0 and (measured == 0 or @reason == measured)
  @length * ((if is_counted { 100 } else { 0 }) - limit)
}

// School a usually loses 30% of its rows to no_email, and b none.
pub fn monitor_after(runs: [Run], min_rows: WindowSize, stop_on: [Text] = []) -> Monitor {
  var monitor = Monitor.new(limits_after([("a", 100, 30), ("b", 100, 0)]), min_rows, none, stop_on)
  for run in runs {
    feed(edit monitor, school_names[run.school], reason_names[run.reason], run.length)
  }

  monitor
}

test "an import that's too short to judge is in doubt just if it's clearly or mostly bad" (
  drawn: List<Run>,
) {
  runs = drawn.first_items(20)
  monitor = monitor_after(runs, 10_000)
  var worst = 0
  for measured in 0..=2 {
    for first in 0..runs.size {
      for last in first..runs.size {
        worst = max(worst, runs[first..last + 1].sum(run => run.excess(measured)))
      }
    }
  }

  expect monitor.is_undecided()
    == (worst >= 1000 or not monitor.troubles.by_school.is_empty() or is_mostly_lost(runs))
}

fn is_mostly_lost(runs: [Run]) -> Bool {
  lead = runs.sum(run => if run.reason == 0 { -run.length } else { run.length })
  lead > 0 and runs.sum(run => run.excess(0)) > 0
}

test "a tiny file is in doubt just if it lost over half of its rows, and more than its limits allow" {
  // There are too few rejections for a burst. School a's limit is 65%, so 13 of 20 is just at it.
  runs = [
    Run { school: each(0..=2), reason: 0, length: each(1..=8) },
    Run { school: each(0..=2), reason: 1, length: each(1..=8) },
    Run { school: 1, reason: 1, length: each(1, 5) },
  ]

  monitor = monitor_after(runs, 500)
  expect not monitor.has_had_burst() and monitor.is_undecided() == is_mostly_lost(runs)
}

test "losing most rows is no cause for doubt by itself, if there were enough to judge" {
  runs = [Run { school: 2, reason: 1, length: 5 }, Run { school: 3, reason: 0, length: 4 }]

  min_rows = each(4, 5)
  monitor = monitor_after(runs, min_rows)
  expect monitor.general_failure is none and monitor.is_undecided() == (min_rows == 5)
}

// The line at which a stretch first has ten rejections too many, and the line where it began.
fn model_burst(runs: [Run], measured: ReasonNumber) -> (Int, Int)? {
  var start = 1, excess = 0
  for at, single in single_rows(runs) {
    excess += single.excess(measured)
    if excess >= 1000 { return (at + 1, start) }
    if excess <= 0 {
      start = at + 2
      excess = 0
    }
  }

  none
}

test "a doubt dates from the first burst by any rate, or else from the first rejection" (
  drawn: List<Run>,
) {
  runs = drawn.first_items(20)
  first_burst = [0, 1, 2].filter_map(measured => model_burst(runs, measured)).min()
  monitor = monitor_after(runs, 10_000)
  expect monitor.has_had_burst() == (first_burst is not none)
  first_rejected =
    runs.find_where(run => run.reason != 0).map(at => runs[..at].sum(run => run.length) + 1)
  expect monitor.burst_or_first_rejection()?.line
    == (first_burst.map(((_, start)) => start) else first_rejected)
}

// The first check at which a named reason fails: its line, the reason, its first line and its
// count.
fn model_named_failure(runs: [Run], min_rows: Int, stop_on: [Text]) -> (Int, Text, Int, Int)? {
  rows = single_rows(runs)
  for line in 1..=rows.size {
    is_check = line == rows.size or (line >= min_rows and line % min_rows.ceil_div(10) == 0)
    if not is_check { continue }
    failing = stop_on.filter_map(reason => {
      first = try rows[..line].find_where(run => reason_names[run.reason] == reason)
      schools =
        rows[..line].filter(run => reason_names[run.reason] == reason).map(run => run.school)
      is_one_school = schools[0] != 0 and schools.all(school => school == schools[0])
      if schools.size < 10 or is_one_school {
        none
      } else {
        (line, reason, first + 1, schools.size)
      }
    })

    if failing.min_by(((_, _, first, _)) => first) is some(earliest) { return earliest }
  }

  none
}

type MediumWindow = Int where 1 <= it <= 300

test "a named reason changes a failure only by being found at an earlier check than any rate" (
  drawn: List<Run>,
  min_rows: MediumWindow,
) {
  // Short runs of rejections keep most of the rates under their limits.
  runs = drawn.first_items(30)
    .map(run => if run.reason == 0 { run } else { Run { ..run, length: run.length % 6 + 1 } })
  stop_on = reason_names[each(1, 2)..]
  var plain = monitor_after(runs, min_rows), monitor = monitor_after(runs, min_rows, stop_on)
  plain.judge()
  monitor.judge()
  if model_named_failure(runs, min_rows, stop_on) is some((line, reason, first, count))
      and (plain.general_failure is none or line < (plain.general_failure?.found_at.line else 0)) {
    expect monitor.general_failure is some(failure)
      and failure.evidence is :named_reason(counted)
      and (failure.found_at.line, counted.reason, failure.began.line, counted.rows)
        == (line, reason, first, count)
  } else {
    expect monitor.general_failure == plain.general_failure
  }
}
