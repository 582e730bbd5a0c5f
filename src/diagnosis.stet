// What the report says about a general failure, worked out when it's found.
import ./limits { Limits, Rate }
import ./named_reasons { Rejections }
import ./onset
import ./recent { Recent }
import ./results { Place }
import ./stretches { Stretches }
import ./totals { Measure, Totals }

pub data Diagnosis {
  began: Place,
  reasons: List<Text>,  // Since it began, commonest first.
  found_at: Place,
  evidence: Evidence,
}

// What showed the failure, as it stood at `found_at`.
pub type Evidence = rate(Window) | named_reason(Rejections)

// The latest rows, whose rate is over its limit.
pub data Window { measure: Measure, rows: Size, rejected: Size, usual: Rate, limit: Rate }

pub fn of_rate(latest: Recent, followed: Stretches, measure: Measure, rates: Limits) -> Diagnosis {
  window = latest.window()
  began = onset.find(latest, followed, measure, rates)
  since_began = Totals.of(latest.rows.filter(row => row.place.line >= began.line))
  Diagnosis {
    began,
    reasons: since_began.all.reasons_commonest_first(),
    found_at: latest.newest().place,
    evidence: :rate(Window {
      measure,
      rows: window.size,
      rejected: window.count(row => measure.counts(row)),
      usual: window.sum(row => Int(rates.usual(row.school, measure))) / window.size,
      limit: window.sum(row => Int(rates.limit(row.school, measure))) / window.size,
    }),
  }
}

pub fn of_named_reason(latest: Recent, counted: Rejections) -> Diagnosis {
  Diagnosis {
    began: counted.first,
    reasons: [counted.reason],
    found_at: latest.newest().place,
    evidence: :named_reason(counted),
  }
}
