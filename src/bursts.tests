import ./monitor { Monitor, feed }
import ./samples { limits_after }

// The line where the first burst began, in runs of rows that each have a length and a reason. By
// default, every limit is 10%.
fn first_burst(runs: [(Int, Str)], usual_percent: Int = 0) -> Int? {
  var monitor = Monitor.new(limits_after([("North", 100, usual_percent)]), 100)
  for (length, reason) in runs { feed(edit monitor, "", reason, length) }
  if monitor.has_had_burst() { monitor.burst_or_first_rejection()?.line } else { none }
}

test "scattered mistakes are no burst" {
  expect first_burst(List.filled(500, [(1, "no_email"), (19, "")]).flat_map(runs => copy runs[..]))
    is none
}

test "of two stretches that become bursts at the same row, the one that began earlier is first" {
  // The limit is 50% for no_email or for any reason, and 10% for another reason.
  (runs, start) = each<(List<(Int, Str)>, Int)>(
    ([(2, "bad_date"), (2, ""), (9, "no_email"), (11, "bad_date")], 1),
    ([(2, "no_name"), (2, ""), (8, "no_email"), (12, "bad_date")], 5),
  )

  expect first_burst(runs, usual_percent: 20) == start
}

test "a stretch whose excess was used up isn't part of the next" {
  (gap, start) = each((8, 1), (9, 11))
  expect first_burst([(1, "no_email"), (gap, ""), (12, "bad_date")]) == start
}
