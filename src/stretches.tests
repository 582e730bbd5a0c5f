import ./samples { limits_after, row }

// Runs of rows, each a length and a reason. Every limit is 10%.
fn after(window_size: WindowSize, runs: [(Int, Str)]) -> Stretches {
  rates = limits_after([])
  var found = Stretches.new(window_size)
  for (length, reason) in runs {
    for _ in 0..length { found.add(row(found.rows + 1, "", reason), rates) }
  }

  found
}

test "the latest stretch is chosen if it's clearly trouble, and otherwise the worst" {
  (length, start) = each((12, 331), (11, 1))
  found = after(400, [(30, "bad_date"), (300, ""), (length, "bad_date")])
  expect found.trouble_since(:any_reason).line == start
}

test "a stretch that the window has passed isn't chosen, whichever ended first" {
  found = after(100, [(30, "bad_date"), (170, ""), (1, "no_email"), (49, ""), (11, "bad_date")])
  expect found.trouble_since(:reason("bad_date")).line == 251
}

test "scattered mistakes don't pile up" {
  found = after(100, List.filled(500, [(1, "no_email"), (19, "")]).flat_map(runs => copy runs[..]))
  expect found.open.is_empty() and found.ended.size == 10
}
