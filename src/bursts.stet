// A burst is a stretch of the whole import that has too many rejections to be chance, whichever
// schools its rows are from.
import ./excess
import ./limits { Limits }
import ./recent
import ./results { Place, Row }
import ./stretches { Stretches }
import ./totals { Measure }

// Where the burst began, if the latest row is in one. Of several, it's the one that began first.
pub fn current(followed: Stretches) -> Place? {
  claim if result is none {
    every measure: Measure { not followed.covers(measure, excess.clear) }
  }

  bursts = followed.open.filter(stretch => stretch.excess.is_clear())
  bursts.min_by(stretch => stretch.start.line)?.start
}

// No consecutive rows have ten more rejections than a limit allows.
pub spec fn has_no_burst(rows: [Row], rates: Limits) -> Bool {
  every measure: Measure {
    every end in 0..=rows.size {
      every start in 0..=end {
        recent.excess_of(rows[start..end], measure, rates) < 10_000_000
      }
    }
  }
}

// These rows have no burst, and all that could still become one is among the open stretches.
pub spec fn has_missed_none(followed: Stretches, rows: [Row], rates: Limits) -> Bool {
  has_no_burst(rows, rates) and every measure: Measure {
    every start in 0..=rows.size {
      followed.covers(measure, recent.excess_of(rows[start..], measure, rates))
    }
  }
}

pub proof fn one_more_row(
  before: Stretches,
  after: Stretches,
  rows: [Row],
  row: Row,
  rates: Limits,
) {
  require has_missed_none(before, rows, rates), after.follows(before, row, rates)
  require every measure: Measure { not after.covers(measure, excess.clear) }
  claim has_missed_none(after, rows + [row], rates)
}
