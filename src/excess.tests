// Each change is in whole rows.
fn after(changes: [Int]) -> Excess {
  var total = Excess.new()
  for change in changes { total.add(change * limits.one) }
  total
}

test "an excess is clear from ten rejections on, however many good rows came first" {
  good_rows = each(0, 1000)
  expect not after([-good_rows, 9]).is_clear() and after([-good_rows, 9, 1]).is_clear()
}

test "twenty rejections' worth of good rows use up any excess" {
  rejections = each(20, 1000)
  expect not after([rejections, -19]).is_used_up() and after([rejections, -19, -1]).is_used_up()
}
