// Finds where a general failure began.
import ./limits { Limits, clear_excess, max_excess }
import ./results { Row }
import ./totals { Measure }

// Rows that stay over the limit from the index `start` on, as in the schools module.
data Stretch { start: Size, excess: Int = 0, peak: Int = 0 }

// `rows` show a general failure. Returns the index of its first row.
//
// Either estimate can be too early. With the worst school, that school's own earlier trouble may
// run into the general one. Without it, so may another's, if only its good rows came between.
pub fn find(rows: [Row], worst_school: Str?, measure: Measure, rates: Limits) -> Size {
  with_all = latest_start(stretches(rows, none, measure, rates))
  school = worst_school else return with_all
  max(with_all, find_without(school, rows, measure, rates))
}

// The school's rows count only if they lead straight up to the others' trouble, as they do in a
// sorted file.
fn find_without(school: Str, rows: [Row], measure: Measure, rates: Limits) -> Size {
  start = latest_start(stretches(rows, school, measure, rates))
  var run_start = start
  while run_start > 0 and rows[run_start - 1].is_from(school) { run_start -= 1 }

  lead_in = stretches(rows[run_start..start], none, measure, rates)
  if lead_in.last() is some(last) and last.excess > 0 { run_start + last.start } else { start }
}

// The start of the latest stretch that's clearly trouble, or else of the worst.
fn latest_start(found: [Stretch]) -> Size {
  chosen = found.max_by(stretch => (min(stretch.peak, clear_excess), stretch.start))
    else panic("a general failure is over the limit with or without any school")
  chosen.start
}

fn stretches(rows: [Row], left_out: Str?, measure: Measure, rates: Limits) -> List<Stretch> {
  var found = List<Stretch>()
  for at, row in rows {
    if left_out is some(school) and row.is_from(school) { continue }
    excess = rates.excess(row, measure)
    is_in_stretch = found.last() is some(last) and last.excess > 0
    if not is_in_stretch {
      if excess <= 0 { continue }
      found.push(Stretch { start: at })
    }

    edit stretch = found[found.size - 1]
    stretch.excess = min(stretch.excess + excess, max_excess)
    stretch.peak = max(stretch.peak, stretch.excess)
  }

  found
}
