// Finds where a general failure began.
import ./limits { Limits }
import ./recent { Recent }
import ./results { Place }
import ./stretches { Stretches }
import ./totals { Measure }

// `latest` shows a general failure. It began with the stretch of rows that's over the limit, unless
// one school's earlier trouble ran into it. `latest` then says which of the other schools'
// stretches is to blame. The start of any stretch has to come from `overall`, since `latest` has
// gaps.
pub fn find(latest: Recent, overall: Stretches, measure: Measure, rates: Limits) -> Place {
  suspects = overall.suspects_in_trouble(measure)
  school = suspects.told_apart() else return suspects.began
  suspects.began_by(start_without(school, latest, measure, rates))
}

fn start_without(school: Str, latest: Recent, measure: Measure, rates: Limits) -> Place {
  var others = Stretches.new(latest.window_size)
  rows = latest.rows.filter(row => not row.is_from(school))
  for row in rows.last_items(latest.window_size) { others.add_for(measure, row, rates) }
  others.trouble_since(measure)
}
