import random
import ./samples { limits_after, row }

// Five schools usually lose 2% of their rows, and five more lose 30%.
const school_count = 10

fn usual_percent(school: Int) -> Int {
  if school < 5 { 2 } else { 30 }
}

fn new_monitor() -> Monitor {
  names = List.filled_by(school_count, school => "{school}")
  var history = List<(Str, Int, Int)>()
  for school, name in names { history.push((name, 100, usual_percent(school))) }
  Monitor.new(limits_after(history), 500)
}

// A file has each school's rows together, or mixes them.
type Order = sorted | mixed

// Imports 10,000 rows with the usual mistakes. `is_broken` takes a row's number and its school.
fn import_file(order: Order, seed: Int, is_broken: fn(Int, Int) -> Bool) -> Monitor {
  var monitor = new_monitor(), rng = random.new(seed)
  for number in 1..=10_000 {
    school = match order {
      :sorted => (number - 1) / 1000
      :mixed => rng.below(school_count)
    }

    is_mistake = rng.below(100) < usual_percent(school)
    reason = if is_broken(number, school) {
      "bad_date"
    } else if is_mistake {
      "no_email"
    } else {
      ""
    }

    monitor.add(row(number, "{school}", reason))
  }

  monitor.judge()
  monitor
}

test "the usual mistakes aren't a failure, even where several poor schools come together" {
  monitor = import_file(each(Order.all), each(0..5), (_, _) => false)
  expect monitor.general_failure is none and monitor.schools.troubles.is_empty()
}

test "one school's bad rows aren't a general failure" {
  broken = each(0..school_count)
  monitor = import_file(each(Order.all), 1, (_, school) => school == broken)
  expect monitor.general_failure is none and monitor.schools.troubles.keys() == ["{broken}"]
}

test "a column that shifts late in the file is soon found, and later rows are still counted" {
  monitor = import_file(each(Order.all), each(0..3), (number, _) => number > 7925)
  expect monitor.general_failure is some(failure) and 7925 < failure.found_at.line <= 8100
  expect monitor.totals.all.rows == 10_000
  expect monitor.totals.all.count(:reason("bad_date")) == 2075
}

// Without school 8, just 50 rows in 500 are bad, which is the limit and not over it.
test "a shift near the end of a school's rows isn't general until it reaches a third school" {
  monitor = import_file(:sorted, 0, (number, _) => number > 7950)
  expect monitor.general_failure is some(failure) and failure.found_at.line == 9050
}

test "a shift that makes up a school for every row is general" {
  var monitor = new_monitor()
  for number in 1..=600 { monitor.add(row(number, "applicant {number}", "bad_date")) }
  expect monitor.general_failure is some(failure) and failure.found_at.line == 550
}

test "the last rows are judged too" {
  var monitor = new_monitor()
  for number in 1..=501 { monitor.add(row(number, "applicant {number}", "bad_date")) }
  expect monitor.general_failure is none
  monitor.judge()
  expect monitor.general_failure is some(failure) and failure.found_at.line == 501
}
