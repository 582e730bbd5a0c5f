import ./recent
import ./results { Place }
import ./samples { limits_after }

// The claims cover the numbers of rows. These tests cover their places and their fields.
const output = "starting\n\nok\t7\tNorth\r\nrejected\t8\tSouth\tbad_date\r\nok\t\tWest"

test "the rows are the same wherever the output is split" {
  first = each(0..=output.size)
  second = min(first + each(0, 1, 20), output.size)
  var progress = Progress.new(Monitor.new(limits_after([]), 500))
  for piece in [output[..first], output[first..second], output[second..]] { progress.add(piece) }

  expect progress.is_in_mid_line() and progress.lines.last_row == Place { line: 4, row_number: 8 }
  progress.finish(was_cut_short: false)
  expect progress.lines.others == 2
    and progress.lines.last_row == Place { line: 5, row_number: none }
  expect progress.monitor.totals.by_school.keys() == ["North", "South", "West"]
  expect progress.monitor.totals.by_school["South"].by_reason.keys() == ["bad_date"]
}

test "a last line that was cut short in its status isn't a result" {
  var progress = Progress.new(Monitor.new(limits_after([]), 500))
  progress.add("ok\t1\tNorth\n{each("reje", "rejected")}")
  progress.finish(was_cut_short: true)
  expect progress.monitor.totals.all.rows == 1 and progress.lines.others == 1
}

fn broken_off(printed: Str, min_rows: recent.WindowSize) -> Monitor {
  var progress = Progress.new(Monitor.new(limits_after([]), min_rows, none, ["(no reason given)"]))
  progress.add(printed)
  progress.finish(was_cut_short: true)
  progress.monitor
}

// Only Dale's rows are ever rejected.
table Line   | text: Str {
  other_good | "ok\t1\tAshby\n"
  dale_good  | "ok\t2\tDale\n"
  no_reason  | "rejected\t3\tDale\n"
  bad_date   | "rejected\t4\tDale\tbad_date\t31/31/2009\r\n"
}

type SmallWindow = Int where 1 <= it <= 20

test "one school's bad rows alone are never a general failure, wherever the output breaks off" (
  lines: [Line; 12],
  min_rows: SmallWindow,
) {
  earlier = Line.no_reason.text.repeat(each(0, 9))
  later = lines.map(line => line.text).join("")
  for end in 0..=later.size {
    expect broken_off(earlier + later[..end], min_rows).general_failure is none
  }
}

test "a last row that broke off is always counted, and is judged if its school's field had ended" {
  (last_line, is_judged) = each(
    ("rejected\t", false),
    ("rejected\t10\t", false),
    ("rejected\t10\tAshby", false),
    ("rejected\t10\tAshby\t", true),
    ("rejected\t10\t\t", true),
  )

  monitor = broken_off(Line.no_reason.text.repeat(9) + last_line, 500)
  expect monitor.totals.all.rejected == 10 and (monitor.general_failure is not none) == is_judged
}
