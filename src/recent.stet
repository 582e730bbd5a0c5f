// The latest rows of an import, and whether they show a general failure.
//
// A rate is taken over a window of the latest rows, so a long good start can't hide a failure. The
// failure is general if the rate is over its limit whichever school is left out. Leaving one out
// makes the window reach further back, so this works on a file that's sorted by school too.
import ./limits { Limits }
import ./results { Row }
import ./totals { Measure, Totals }

// Confirming a failure takes a pass over the window for each school in it, which limits its size.
pub type WindowSize = Int where 1 <= it <= 10_000

pub type Recent {
  pub readonly window_size: WindowSize,
  // Oldest first. This has every row that a window can still reach, but there may be gaps.
  pub readonly rows: List<Row> = [],
}

pub fn Recent.new(window_size: WindowSize) -> Recent { Recent { window_size } }

pub fn Recent.add(edit self, take row: Row) {
  if @rows.size >= 4 * @window_size { @rows = still_needed(@rows, @window_size) }
  @rows.push(row)
}

// No window reaches past a school's latest `window_size` rows, so the older ones can go. Of what's
// left, twice that many rows have a full window in them whichever school is left out.
fn still_needed(rows: [Row], window_size: WindowSize) -> List<Row> {
  var kept = List<Row>(), counts = Map<Text?, Size>()
  for row in reverse rows {
    edit count = counts.get_or_insert(row.school, 0)
    if count < window_size and kept.size < 2 * window_size {
      count += 1
      kept.push(row)
    }
  }

  kept.reverse()
  kept
}

// The window that leaves no school out.
pub fn Recent.window(self) -> [Row] { @rows.last_items(@window_size) }

// Returns a measure whose rate is over its limit whichever school is left out, if there is one.
pub fn Recent.general_failure(self, rates: Limits) -> Measure? {
  window = @window()
  if not @exceeds_margin(window.count(row => row.is_rejected()), rates) { return none }

  counted = Totals.of(window)
  schools = counted.schools_worst_first()  // If one school is to blame, it's soon found.
  if @is_general(:any_reason, schools, rates) { return :any_reason }
  for reason, count in counted.all.by_reason {
    measure: Measure = :reason(reason)
    if @exceeds_margin(count, rates) and @is_general(measure, schools, rates) { return measure }
  }

  none
}

// No limit is below the margin, so this quickly rules out most windows and most reasons.
fn Recent.exceeds_margin(self, rejected: Size, rates: Limits) -> Bool {
  rejected * 100 > rates.margin * @window_size
}

// `schools` are those in the window. Leaving out any other is the same as leaving out none.
fn Recent.is_general(self, measure: Measure, schools: [Text], rates: Limits) -> Bool {
  excesses = @rows.map(row => rates.excess(row, measure))
  @is_over_limit(excesses, left_out: none)
    and schools.all(school => @is_over_limit(excesses, left_out: school))
}

fn Recent.is_over_limit(self, excesses: [Int], left_out: Str?) -> Bool {
  var rows = 0, excess = 0
  for at, row in reverse @rows {
    if left_out is some(school) and row.is_from(school) { continue }
    rows += 1
    excess += excesses[at]
    if rows == @window_size { return excess > 0 }
  }

  false
}
