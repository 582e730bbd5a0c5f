// The latest rows of an import, and whether they show a general failure.
//
// A rate is taken over a window of the latest rows, so a long good start can't hide a failure. The
// failure is general if the rate is over its limit whichever school is left out. Leaving one out
// makes the window reach further back, so this works on a file that's sorted by school too.
import ./limits { Limits }
import ./results { Row }
import ./totals { Measure, Totals }

// Confirming a failure takes a pass over the window for each school in it, which limits its size.
pub type WindowSize = Int where 1 <= it <= 10_000

pub type Recent {
  pub readonly window_size: WindowSize,
  // Oldest first. This has every row that a window can still reach, but there may be gaps.
  pub readonly rows: List<Row> = [],
  pub readonly seen: ProofOnly<List<Row>> = proof_only([]),
}
  // Forgetting rows never changes a window.
  claim every left_out: Text? {
    window_of(@rows, left_out, @window_size) == window_of(@seen, left_out, @window_size)
  }

pub spec fn remains(row: Row, left_out: Text?) -> Bool {
  left_out is none or row.school != left_out
}

// The latest `size` rows that aren't from the school that's left out, or as many as there are.
pub spec fn window_of(rows: [Row], left_out: Text?, size: Int) -> [Row] {
  others = rows.filter(row => remains(row, left_out))
  others[max(others.size - max(size, 0), 0)..]
}

pub fn Recent.new(window_size: WindowSize) -> Recent { Recent { window_size } }

pub fn Recent.add(edit self, take row: Row) {
  claim @seen == old @seen + [row] and @window_size == old @window_size

  if @rows.size >= 4 * @window_size { @rows = still_needed(@rows, @window_size) }
  prove every left_out: Text? {
    window_of(@rows + [row], left_out, @window_size)
      == window_of(@seen + [row], left_out, @window_size)
  } by {
    same_window_after(@rows, @seen, row, left_out, @window_size)
  }

  @seen = proof_only(@seen + [row])
  @rows.push(row)
}

proof fn same_window_after(a: [Row], b: [Row], row: Row, left_out: Text?, size: Int) {
  require size > 0, window_of(a, left_out, size) == window_of(b, left_out, size)
  claim window_of(a + [row], left_out, size) == window_of(b + [row], left_out, size)
}

proof fn out_of_reach(before: [Row], row: Row, after: [Row], left_out: Text?, size: Int) {
  require not remains(row, left_out) or after.count(each => remains(each, left_out)) >= size
  claim window_of(before + [row] + after, left_out, size)
    == window_of(before + after, left_out, size)
}

proof fn enough_remain(rows: [Row], school: Text?, left_out: Text?) {
  claim if left_out is none or school != left_out {
    rows.count(row => remains(row, left_out)) >= rows.count(row => row.school == school)
  }

  claim rows.count(row => remains(row, left_out))
    >= rows.size - rows.count(row => row.school == left_out)
}

// No window reaches past a school's latest `window_size` rows, so the older ones can go. Of what's
// left, twice that many rows have a full window in them whichever school is left out.
fn still_needed(rows: [Row], window_size: WindowSize) -> List<Row> {
  claim every left_out: Text? {
    window_of(result, left_out, window_size) == window_of(rows, left_out, window_size)
  }

  var kept = List<Row>(), counts = Map<Text?, Size>()
  spec var later: [Row] = []
  for at, row in reverse rows {
    invariant later == kept.reversed()
    invariant every school: Text? {
      (counts.get(school) else 0) == later.count(each => each.school == school) <= window_size
    }

    invariant every left_out: Text? {
      window_of(rows[..at] + later, left_out, window_size) == window_of(rows, left_out, window_size)
    }

    edit count = counts.get_or_insert(row.school, 0)
    if count < window_size and kept.size < 2 * window_size {
      count += 1
      kept.push(row)
      prove rows[..at] + ([row] + later) == rows[..at + 1] + later
      spec later = [row] + later
    } else {
      prove rows[..at] + [row] + later == rows[..at + 1] + later
      prove every left_out: Text? {
        window_of(rows[..at] + [row] + later, left_out, window_size)
          == window_of(rows[..at] + later, left_out, window_size)
      } by {
        enough_remain(later, row.school, left_out)
        out_of_reach(rows[..at], row, later, left_out, window_size)
      }
    }
  }

  kept.reverse()
  kept
}

// The window that leaves no school out.
pub fn Recent.window(self) -> [Row] { @rows.last_items(@window_size) }

// Returns a measure whose rate is over its limit whichever school is left out, if there is one.
pub fn Recent.general_failure(self, rates: Limits) -> Measure? {
  window = @window()
  if not @exceeds_margin(window.count(row => row.is_rejected()), rates) { return none }

  counted = Totals.of(window)
  schools = counted.schools_worst_first()  // If one school is to blame, it's soon found.
  if @is_general(:any_reason, schools, rates) { return :any_reason }
  for reason, count in counted.all.by_reason {
    measure: Measure = :reason(reason)
    if @exceeds_margin(count, rates) and @is_general(measure, schools, rates) { return measure }
  }

  none
}

// No limit is below the margin, so this quickly rules out most windows and most reasons.
fn Recent.exceeds_margin(self, rejected: Size, rates: Limits) -> Bool {
  rejected * 100 > rates.margin * @window_size
}

// `schools` are those in the window. Leaving out any other is the same as leaving out none.
fn Recent.is_general(self, measure: Measure, schools: [Text], rates: Limits) -> Bool {
  excesses = @rows.map(row => rates.excess(row, measure))
  @is_over_limit(excesses, left_out: none)
    and schools.all(school => @is_over_limit(excesses, left_out: school))
}

fn Recent.is_over_limit(self, excesses: [Int], left_out: Str?) -> Bool {
  var rows = 0, excess = 0
  for at, row in reverse @rows {
    if left_out is some(school) and row.is_from(school) { continue }
    rows += 1
    excess += excesses[at]
    if rows == @window_size { return excess > 0 }
  }

  false
}
