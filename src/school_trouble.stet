// Trouble in single schools. It's reported, but never stops an import.
import ./excess { Excess }
import ./limits { Limits }
import ./results { Place, Row }
import ./totals { Measure, Tally }

// A rejected row, and how many of its school's rows came before it.
data Start { place: Place, rows_before: Size, rejected_before: Size }

// From the first of a school's bad stretches to the end of its last.
pub type SchoolTrouble {
  start: Start,
  pub readonly noticed_at: Place,
  pub readonly last: Place,
  pub readonly rows: Int,
  pub readonly rejected: Int,
  pub readonly reasons: List<Text>,  // Those that were over their own limits.
}

pub fn SchoolTrouble.first(self) -> Place { @start.place }

// The latest stretch of one school's rows, by one measure. There's one for each pair of a school
// and a reason, which is too many to visit for every row as the stretches module does. So the
// accepted rows are taken off all at once, at the next rejection. They're one school's, so they
// share a limit.
data SchoolStretch {
  start: Start,
  rows: Size,  // How many the school had at its latest rejection, when `excess` was worked out.
  excess: Excess = Excess.new(),
  peak: excess.Amount = 0,
  trough: excess.Amount = 0,  // The lowest that the excess has been since `peak`.
}

// Returns whether this rejection is part of a school's trouble. An ordinary mistake during the
// recovery doesn't bring the excess back to its peak, so it isn't. Rows that are trouble by
// themselves make a new peak, even if it's lower than the last.
fn SchoolStretch.reject(edit self, here: Start, limit: limits.Rate) -> Bool {
  @excess.add(-(here.rows_before - @rows) * limit)
  if @excess.is_used_up() { self = SchoolStretch { start: here, rows: here.rows_before } }
  @trough = min(@trough, @excess.amount)

  @rows = here.rows_before + 1
  @excess.add(limits.one - limit)
  raised = @excess.amount
  if raised < @peak and raised - @trough < excess.clear { return false }

  @peak = raised
  @trough = raised
  @excess.is_clear()
}

pub type SchoolTroubles {
  stretches: Map<(Text, Measure), SchoolStretch> = Map(),
  pub readonly by_school: Map<Text, SchoolTrouble> = Map(),  // In the order that they were found.
}

pub fn SchoolTroubles.new() -> SchoolTroubles { SchoolTroubles {} }

// `tally` is the school's, and already includes the row.
pub fn SchoolTroubles.add(edit self, school: Str, row: Row, tally: Tally, rates: Limits) {
  reason = row.rejection else return
  here = Start {
    place: row.place,
    rows_before: tally.rows - 1,
    rejected_before: tally.rejected - 1,
  }

  measures: [Measure; 2] = [:any_reason, :reason(reason)]
  for measure in measures {
    edit stretch = @stretches.get_or_insert((school, measure), SchoolStretch {
      start: here,
      rows: here.rows_before,
    })

    if not stretch.reject(here, rates.limit(school, measure)) { continue }

    edit trouble = @by_school.get_or_insert_by(school, () => {
      SchoolTrouble {
        start: stretch.start,
        noticed_at: row.place,
        last: row.place,
        rows: 0,
        rejected: 0,
        reasons: [],
      }
    })

    trouble.extend(stretch.start, row.place, tally)
    if measure is :reason(_) { trouble.reasons.push_unique(reason) }
  }
}

fn SchoolTrouble.extend(edit self, start: Start, last: Place, tally: Tally) {
  if start.rows_before < @start.rows_before { @start = start }
  @last = last
  @rows = tally.rows - @start.rows_before
  @rejected = tally.rejected - @start.rejected_before
}
