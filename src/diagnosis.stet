// What the report says about a general failure, worked out when it's found.
import ./limits { Limits, Rate }
import ./onset
import ./recent { Recent }
import ./results { Place }
import ./schools { Schools }
import ./stretches { Stretches }
import ./totals { Measure, Totals }

// `rows`, `rejected` and the rates are those of the window that ends at `found_at`.
pub data Diagnosis {
  began: Place,
  reasons: List<Text>,  // Since it began, commonest first.
  measure: Measure,
  found_at: Place,
  rows: Size,
  rejected: Size,
  usual: Rate,
  limit: Rate,
}

pub fn diagnose(
  latest: Recent,
  overall: Stretches,
  by_school: Schools,
  measure: Measure,
  rates: Limits,
) -> Diagnosis {
  window = latest.window()
  last = window.last() else panic("a general failure has a full window")
  began = onset.find(latest, overall, by_school, measure, rates)
  since_began = Totals.of(latest.rows.filter(row => row.place.line >= began.line))
  Diagnosis {
    began,
    reasons: since_began.all.reasons_commonest_first(),
    measure,
    found_at: last.place,
    rows: window.size,
    rejected: window.count(row => measure.counts(row)),
    usual: window.sum(row => Int(rates.usual(row.school, measure))) / window.size,
    limit: window.sum(row => Int(rates.limit(row.school, measure))) / window.size,
  }
}
