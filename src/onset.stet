// Finds where a general failure began.
import ./limits { Limits }
import ./recent { Recent }
import ./results { Place, Row }
import ./schools { Schools }
import ./stretches { Stretches }
import ./totals { Measure, Totals }

// `latest` shows a general failure. It began with the stretch of rows that's over the limit, unless
// one school's earlier trouble ran into it. The start of that stretch has to come from `overall`,
// since `latest` has gaps.
pub fn find(
  latest: Recent,
  overall: Stretches,
  by_school: Schools,
  measure: Measure,
  rates: Limits,
) -> Place {
  start = overall.trouble_since(measure)
  suspects = Totals.of(latest.window().filter(row => measure.counts(row))).by_school.keys()
  later_starts = suspects.filter_map(school => {
    trouble = try by_school.troubles.get(school)
    others_start = start_without(school, latest, measure, rates)
    if trouble.noticed_at.line >= others_start.line { return none }
    if not were_others_fine(school, latest, start, others_start) { return none }
    lead_in(school, latest, others_start, by_school, measure, rates) else others_start
  })

  later_starts.max_by(place => place.line) else start
}

fn start_without(school: Str, latest: Recent, measure: Measure, rates: Limits) -> Place {
  var others = Stretches.new(latest.window_size)
  for row in latest.rows {
    if not row.is_from(school) { others.add_for(measure, row, rates) }
  }

  others.trouble_since(measure)
}

// A shift may not spoil every row, so a few good ones don't show that it hadn't begun.
const min_fine_rows = 20

// Whether the other schools had enough rows between `start` and the start of their own trouble.
fn were_others_fine(school: Str, latest: Recent, start: Place, others_start: Place) -> Bool {
  fine_rows = latest.rows.count(row => {
    start.line < row.place.line < others_start.line and not row.is_from(school)
  })

  fine_rows >= min(min_fine_rows, latest.window_size.ceil_div(2))
}

// The school's rows count if they lead straight up to the others' trouble, as they do in a sorted
// file.
fn lead_in(
  school: Str,
  latest: Recent,
  others_start: Place,
  by_school: Schools,
  measure: Measure,
  rates: Limits,
) -> Place? {
  before = latest.rows[..latest.rows.partition_point(row => row.place.line < others_start.line)]
  run_start = before.find_last_where(row => not row.is_from(school)).map(at => at + 1) else 0
  var run = Stretches.new(latest.window_size)
  for row in before[run_start..] { run.add_for(measure, row, rates) }
  first_known = try run.open_since(measure)

  // The first rows of a long run may have been forgotten.
  since = by_school.failing_since(school, measure) else return first_known
  if since.line < first_known.line { since } else { first_known }
}
