import ./samples { limits_after }

// The claims cover the numbers of rows. These tests cover their places and their fields.
const output = "starting\n\nok\t7\tNorth\r\nrejected\t8\tSouth\tbad_date\r\nok\t\tWest"

test "the rows are the same wherever the output is split" {
  first = each(0..=output.size)
  second = min(first + each(0, 1, 20), output.size)
  var progress = Progress.new(Monitor.new(limits_after([]), 500))
  for piece in [output[..first], output[first..second], output[second..]] { progress.add(piece) }

  expect progress.is_in_mid_line() and progress.last_row == Place { line: 4, row_number: 8 }
  progress.finish(was_cut_short: false)
  expect progress.other_lines == 2 and progress.last_row == Place { line: 5, row_number: none }
  expect progress.monitor.totals.by_school.keys() == ["North", "South", "West"]
  expect progress.monitor.totals.by_school["South"].by_reason.keys() == ["bad_date"]
}

test "a last line that was cut short in its status isn't a result" {
  var progress = Progress.new(Monitor.new(limits_after([]), 500))
  progress.add("ok\t1\tNorth\n{each("reje", "rejected")}")
  progress.finish(was_cut_short: true)
  expect progress.monitor.totals.all.rows == 1 and progress.other_lines == 1
}
