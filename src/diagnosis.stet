// What the report says about a general failure, worked out when it's found.
import ./limits { Limits, Rate }
import ./onset
import ./recent { Recent }
import ./results { Place, Row }
import ./schools { Schools }
import ./totals { Measure, Totals }

// `rows`, `rejected` and the rates are those of the window that ends at `found_at`.
pub data Diagnosis {
  began: Place,
  reasons: List<Text>,  // Since it began, commonest first.
  measure: Measure,
  found_at: Place,
  rows: Size,
  rejected: Size,
  usual: Rate,
  limit: Rate,
}

pub fn diagnose(latest: Recent, by_school: Schools, measure: Measure, rates: Limits) -> Diagnosis {
  window = latest.window()
  last = window.last() else panic("a general failure has a full window")
  worst_school = Totals.of(window.filter(row => measure.counts(row))).schools_worst_first().first()
  start = onset.find(latest.rows, worst_school, measure, rates)
  Diagnosis {
    began: trace_back(latest.rows[start], by_school, measure),
    reasons: Totals.of(latest.rows[start..]).all.reasons_commonest_first(),
    measure,
    found_at: last.place,
    rows: window.size,
    rejected: window.count(row => measure.counts(row)),
    usual: window.sum(row => Int(rates.usual(row.school, measure))) / window.size,
    limit: window.sum(row => Int(rates.limit(row.school, measure))) / window.size,
  }
}

// In a sorted file, the first bad rows of a large school may have been forgotten by the time that
// the next school's show the failure to be general.
fn trace_back(first_known: Row, by_school: Schools, measure: Measure) -> Place {
  school = first_known.school else return first_known.place
  since = by_school.failing_since(school, measure) else return first_known.place
  if since.line < first_known.place.line { since } else { first_known.place }
}
