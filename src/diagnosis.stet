// What the report says about a general failure, worked out when it's found.
import ./limits { Limits, Rate }
import ./recent { Recent }
import ./results { Place }
import ./totals { Measure }

// `rows`, `rejected` and the rates are those of the window that ends at `found_at`.
pub data Diagnosis {
  measure: Measure,
  found_at: Place,
  rows: Size,
  rejected: Size,
  usual: Rate,
  limit: Rate,
}

pub fn diagnose(latest: Recent, measure: Measure, rates: Limits) -> Diagnosis {
  window = latest.window()
  last = window.last() else panic("a general failure has a full window")
  Diagnosis {
    measure,
    found_at: last.place,
    rows: window.size,
    rejected: window.count(row => measure.counts(row)),
    usual: window.sum(row => Int(rates.usual(row.school, measure))) / window.size,
    limit: window.sum(row => Int(rates.limit(row.school, measure))) / window.size,
  }
}
