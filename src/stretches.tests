import ./samples { limits_after, row }

// Runs of rows, each a length and a reason. Every limit is 10%.
pub fn stretches_after(window_size: WindowSize, runs: [(Int, Str)]) -> Stretches {
  rates = limits_after([])
  var found = Stretches.new(window_size), latest = Recent.new(window_size)
  for (length, reason) in runs {
    for _ in 0..length {
      latest.add(row(found.rows + 1, "", reason))
      found.add(latest, SchoolTroubles.new(), rates)
    }
  }

  found
}

test "scattered mistakes don't pile up" {
  found = stretches_after(
    100,
    List.filled(500, [(1, "no_email"), (19, "")]).flat_map(runs => copy runs[..]),
  )
  expect found.open.is_empty() and found.ended.size == 10
}
