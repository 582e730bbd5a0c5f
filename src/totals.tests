import ./samples { row }

test "rows are counted by school and by reason" {
  var totals = Totals.new()
  totals.add(row(1, "North"))
  totals.add(row(2, "North", "bad_date"))
  totals.add(row(3, "South", "bad_date"))
  totals.add(row(4, "", "no_email"))

  expect totals.all.rows == 4 and totals.all.count(:any_reason) == 3
  expect totals.all.count(:reason("bad_date")) == 2 and totals.all.count(:reason("other")) == 0
  expect totals.by_school["North"].rows == 2 and totals.by_school["North"].rejected == 1
  expect totals.without_school.by_reason == Map.of_pairs([("no_email", 1)])
}
