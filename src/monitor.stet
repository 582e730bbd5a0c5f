// Counts an import's rows, and judges them as they arrive.
import ./diagnosis { Diagnosis }
import ./limits { Limits, clear_excess }
import ./recent { Recent, WindowSize }
import ./results { Row }
import ./schools { Schools }
import ./totals { Totals }

pub type Monitor {
  pub readonly rates: Limits,
  pub readonly totals: Totals = Totals.new(),
  pub readonly general_failure: Diagnosis? = none,
  pub readonly schools: Schools = Schools.new(),
  recent: Recent,
  excess: Int = 0,  // Over all of the rows that were judged.
}

pub fn Monitor.new(take rates: Limits, min_rows: WindowSize) -> Monitor {
  Monitor { rates, recent: Recent.new(min_rows) }
}

// Judging takes a pass over the window, so doing it after every row would be slow.
const judgments_per_window = 10

// After a general failure, rows are still counted, but no longer judged.
pub fn Monitor.add(edit self, take row: Row) {
  claim @totals.all.rows == old @totals.all.rows + 1
  claim @totals.all.rejected == old @totals.all.rejected + if row.rejection is none { 0 } else { 1 }

  @totals.add(row)
  if @general_failure is not none { return }
  if row.school is some(school) { @schools.add(school, row, @totals.by_school[school], @rates) }
  @excess += @rates.excess(row, :any_reason)
  @recent.add(row)
  if @totals.all.rows % @recent.window_size.ceil_div(judgments_per_window) == 0 { @judge() }
}

// Call this after the last row too.
pub fn Monitor.judge(edit self) {
  if @general_failure is not none { return }
  measure = @recent.general_failure(@rates) else return
  @general_failure = diagnosis.diagnose(@recent, @schools, measure, @rates)
}

// There were too many rejections, but too few rows to tell whether the cause is general. Such an
// import can't be stopped, and mustn't pass as good either.
pub fn Monitor.is_undecided(self) -> Bool {
  largest_school = @totals.by_school.map((_, tally) => tally.rows).max() else 0
  has_too_few_rows = @totals.all.rows - largest_school < @recent.window_size
  has_too_few_rows and (@excess >= clear_excess or not @schools.troubles.is_empty())
}
