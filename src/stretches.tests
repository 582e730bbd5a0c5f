import ./samples { limits_after, row }

// Runs of rows, each a length and a reason. By default, every limit is 10%.
fn after(window_size: WindowSize, runs: [(Int, Str)], usual_percent: Int = 0) -> Stretches {
  rates = limits_after([("North", 100, usual_percent)])
  var found = Stretches.new(window_size)
  for (length, reason) in runs {
    for _ in 0..length { found.add(row(found.rows + 1, "", reason), rates) }
  }

  found
}

test "the latest stretch is chosen if it's clearly trouble, and otherwise the worst" {
  (length, start) = each((12, 331), (11, 1))
  found = after(400, [(30, "bad_date"), (300, ""), (length, "bad_date")])
  expect found.trouble_since(:any_reason).line == start
}

test "a stretch that the window has passed isn't chosen, whichever ended first" {
  found = after(100, [(30, "bad_date"), (170, ""), (1, "no_email"), (49, ""), (11, "bad_date")])
  expect found.trouble_since(:reason("bad_date")).line == 251
}

test "scattered mistakes don't pile up" {
  found = after(100, List.filled(500, [(1, "no_email"), (19, "")]).flat_map(runs => copy runs[..]))
  expect found.open.is_empty() and found.ended.size == 10 and found.first_burst is none
}

test "of two stretches that become bursts at the same row, the one that began earlier is first" {
  // The limit is 50% for no_email or for any reason, and 10% for another reason.
  (runs, start) = each<(List<(Int, Str)>, Int)>(
    ([(2, "bad_date"), (2, ""), (9, "no_email"), (11, "bad_date")], 1),
    ([(2, "no_name"), (2, ""), (8, "no_email"), (12, "bad_date")], 5),
  )

  expect after(100, runs, usual_percent: 20).first_burst?.line == start
}

test "a stretch whose excess was used up isn't part of the next" {
  (gap, start) = each((8, 1), (9, 11))
  expect after(100, [(1, "no_email"), (gap, ""), (12, "bad_date")]).first_burst?.line == start
}
