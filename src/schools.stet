// Trouble in single schools. It's reported, but never stops an import.
//
// Each school keeps a running count of its rejections beyond the limit, for each measure. A stretch
// begins at a rejection, and ends when accepted rows have brought that count back to nothing.
import ./limits { Limits, clear_excess, max_excess }
import ./results { Place, Row }
import ./totals { Measure, Tally }

// A rejected row, and how many of its school's rows came before it.
data Start { place: Place, rows_before: Size, rejected_before: Size }

// From the first of a school's bad stretches to the end of its last.
pub type Trouble {
  start: Start,
  pub readonly noticed_at: Place,
  pub readonly last: Place,
  pub readonly rows: Int,
  pub readonly rejected: Int,
  pub readonly reasons: List<Text>,  // Those that were over their own limits.
}

pub fn Trouble.first(self) -> Place { @start.place }

// `excess` was worked out at the latest rejection, when the school had `rows` rows. `trough` is the
// lowest that it has been since its latest `peak`.
data Stretch { start: Start, rows: Size, excess: Int = 0, peak: Int = 0, trough: Int = 0 }

// What's left of the excess once the school has `rows` rows, if no more were rejected.
fn Stretch.excess_at(self, rows: Size, limit: limits.Rate) -> Int {
  @excess - (rows - @rows) * limit
}

// Returns whether this rejection is part of a school's trouble. An ordinary mistake during the
// recovery doesn't bring the excess back to its peak, so it isn't. Rows that are trouble by
// themselves make a new peak, even if it's lower than the last.
fn Stretch.reject(edit self, here: Start, limit: limits.Rate) -> Bool {
  var left = @excess_at(here.rows_before, limit)
  if left <= 0 {
    self = Stretch { start: here, rows: here.rows_before }
    left = 0
  }

  @rows = here.rows_before + 1
  @excess = min(left + limits.one - limit, max_excess)
  @trough = min(@trough, left)
  if @excess < @peak and @excess - @trough < clear_excess { return false }

  @peak = @excess
  @trough = @excess
  @excess >= clear_excess
}

pub type Schools {
  stretches: Map<(Text, Measure), Stretch> = Map(),
  pub readonly troubles: Map<Text, Trouble> = Map(),  // In the order that they were found.
}

pub fn Schools.new() -> Schools { Schools {} }

// `tally` is the school's, and already includes the row.
pub fn Schools.add(edit self, school: Str, row: Row, tally: Tally, rates: Limits) {
  reason = row.rejection else return
  here = Start {
    place: row.place,
    rows_before: tally.rows - 1,
    rejected_before: tally.rejected - 1,
  }

  measures: [Measure; 2] = [:any_reason, :reason(reason)]
  for measure in measures {
    edit stretch =
      @stretches.get_or_insert((school, measure), Stretch { start: here, rows: here.rows_before })
    if not stretch.reject(here, rates.limit(school, measure)) { continue }

    edit trouble = @troubles.get_or_insert_by(school, () => {
      Trouble {
        start: stretch.start,
        noticed_at: row.place,
        last: row.place,
        rows: 0,
        rejected: 0,
        reasons: [],
      }
    })

    trouble.extend(stretch.start, row.place, tally)
    if measure is :reason(_) { trouble.reasons.push_unique(reason) }
  }
}

fn Trouble.extend(edit self, start: Start, last: Place, tally: Tally) {
  if start.rows_before < @start.rows_before { @start = start }
  @last = last
  @rows = tally.rows - @start.rows_before
  @rejected = tally.rejected - @start.rejected_before
}
