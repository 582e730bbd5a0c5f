import ./samples { limits_after }

test "a school with enough history has its own usual rate, and others have the overall one" {
  limits = limits_after([("Big", 100, 20), ("Small", 99, 0), ("Clean", 801, 0)])
  expect limits.usual("Big", :any_reason) == 20 * one_percent
  expect limits.usual("Clean", :any_reason) == 0
  expect limits.usual(each("Small", "New"), :any_reason) == 2 * one_percent
  expect limits.usual(none, :any_reason) == 2 * one_percent
}

test "each reason has its own usual rate" {
  limits = limits_after([("Big", 100, 20)])
  expect limits.usual("Big", :reason("no_email")) == 20 * one_percent
  expect limits.usual("Big", :reason("bad_date")) == 0
}

test "with no history, no rejections are usual" {
  expect limits_after([]).usual("New", :any_reason) == 0
}

test "the limit is the factor times the usual rate plus the margin, up to halfway to 100%" {
  (usual, limit) = each((0, 10), (2, 14), (20, 50), (40, 70), (100, 100))
  expect limits_after([]).above(usual * one_percent) == limit * one_percent
}
