// Where a general failure began, if a rate showed it.
//
// A failure may be found thousands of rows after it began, when those rows have been forgotten, and
// it may come on the heels of one school's trouble. So the first two steps are taken as the rows
// arrive, and the last two once the failure is found.
//
// 1. stretches.stet follows each stretch of rows that's over a limit, and keeps its first row.
// 2. Within a stretch, suspects.stet follows how the others fare without each school that's in
//    trouble. Once they're fine without one, that school is the culprit for the trouble so far, and
//    any later stretch of theirs is noted as a possible beginning.
// 3. Of the stretches that reach into the failing window, one is blamed. If it has no possible
//    beginnings, the failure began with it, or with its latest culprit's trouble.
// 4. Otherwise step 3 is repeated on the window that leaves the culprit out, to choose among those
//    beginnings. That window says only which it was, since the stretch may have begun before it.
import ./excess
import ./limits { Limits }
import ./recent { Recent }
import ./results { Place, Row }
import ./stretches { Stretch, Stretches }
import ./totals { Measure }

// `latest` has to show a general failure by this measure.
pub fn find(latest: Recent, followed: Stretches, measure: Measure, rates: Limits) -> Place {
  suspects = to_blame(followed.in_window(measure)).suspects
  culprit = suspects.told_apart() else return suspects.began
  others = latest.rows.filter(row => not row.is_from(culprit))
  blamed = to_blame(stretches_of(others.last_items(latest.window_size), measure, rates))
  suspects.began_by(blamed.start)
}

// The latest stretch that was clearly trouble, or else the worst.
fn to_blame(candidates: [Stretch]) -> Stretch {
  candidates.max_by(stretch => (min(stretch.peak, excess.clear), stretch.start.line))
    else panic("a window that's over the limit has a row that's over it")
}

fn stretches_of(rows: [Row], measure: Measure, rates: Limits) -> List<Stretch> {
  var found = List<Stretch>()
  for row in rows {
    if edit found.last() is some(latest) and not latest.excess.is_used_up() {
      latest.add(rates.excess(row, measure))
    } else if measure.counts(row) {
      var stretch = Stretch.new(measure, row.place)
      stretch.add(rates.excess(row, measure))
      found.push(stretch)
    }
  }

  found
}
