// The latest rows of an import, and whether they show a general failure.
//
// A rate is taken over a window of the latest rows, so a long good start can't hide a failure. The
// failure is general if the rate is over its limit whichever school is left out. Leaving one out
// makes the window reach further back, so this works on a file that's sorted by school too.
import ./limits { Limits }
import ./results { Row }
import ./totals { Measure, Totals }

// Confirming a failure takes a pass over the window for each school in it, which limits its size.
pub type WindowSize = Int where 1 <= it <= 10_000

pub type Recent {
  pub readonly window_size: WindowSize,
  // Oldest first. This has every row that a window can still reach, but there may be gaps.
  pub readonly rows: List<Row> = [],
  pub readonly seen: ProofOnly<List<Row>> = proof_only([]),
}
  // Forgetting rows never changes a window.
  claim every left_out: Text? {
    window_of(@rows, left_out, @window_size) == window_of(@seen, left_out, @window_size)
  }

pub spec fn remaining(rows: [Row], left_out: Text?) -> [Row] {
  rows.filter(row => left_out is none or row.school != left_out)
}

// The latest `size` rows that aren't from the school that's left out, or as many as there are.
pub spec fn window_of(rows: [Row], left_out: Text?, size: Int) -> [Row] {
  others = remaining(rows, left_out)
  others[max(others.size - max(size, 0), 0)..]
}

// How many more rejections there are than the limits of these rows add up to, in millionths.
pub spec fn excess_of(rows: [Row], measure: Measure, rates: Limits) -> Int {
  rows.count(row => measure.counts(row)) * limits.one
    - rows.sum(row => rates.limit(row.school, measure))
}

pub spec fn fails_without(
  rows: [Row],
  left_out: Text?,
  size: Int,
  measure: Measure,
  rates: Limits,
) -> Bool {
  window = window_of(rows, left_out, size)
  window.size == size and excess_of(window, measure, rates) > 0
}

pub spec fn fails_generally(rows: [Row], size: Int, measure: Measure, rates: Limits) -> Bool {
  every left_out: Text? { fails_without(rows, left_out, size, measure, rates) }
}

pub fn Recent.new(window_size: WindowSize) -> Recent { Recent { window_size } }

pub fn Recent.add(edit self, take row: Row) {
  claim @seen == old @seen + [row] and @window_size == old @window_size

  if @rows.size >= 4 * @window_size { @rows = still_needed(@rows, @window_size) }

  @seen = proof_only(@seen + [row])
  @rows.push(row)
}

proof fn out_of_reach(before: [Row], row: Row, after: [Row], left_out: Text?, size: Int) {
  require remaining([row], left_out).size == 0 or remaining(after, left_out).size >= size
  claim window_of(before + [row] + after, left_out, size)
    == window_of(before + after, left_out, size)
}

proof fn enough_remain(rows: [Row], school: Text?, left_out: Text?) {
  claim if left_out is none or school != left_out {
    remaining(rows, left_out).size >= rows.count(row => row.school == school)
  }

  claim remaining(rows, left_out).size >= rows.size - rows.count(row => row.school == left_out)
}

// No window reaches past a school's latest `window_size` rows, so the older ones can go. Of what's
// left, twice that many rows have a full window in them whichever school is left out.
fn still_needed(rows: [Row], window_size: WindowSize) -> List<Row> {
  claim every left_out: Text? {
    window_of(result, left_out, window_size) == window_of(rows, left_out, window_size)
  }

  var kept = List<Row>(), counts = Map<Text?, Size>()
  spec var later: [Row] = []
  for at, row in reverse rows {
    invariant later == kept.reversed()
    invariant every school: Text? {
      (counts.get(school) else 0) == later.count(each => each.school == school) <= window_size
    }

    invariant every left_out: Text? {
      window_of(rows[..at] + later, left_out, window_size) == window_of(rows, left_out, window_size)
    }

    edit count = counts.get_or_insert(row.school, 0)
    if count < window_size and kept.size < 2 * window_size {
      count += 1
      kept.push(row)
      prove rows[..at] + ([row] + later) == rows[..at + 1] + later
      spec later = [row] + later
    } else {
      prove rows[..at] + [row] + later == rows[..at + 1] + later
      prove every left_out: Text? {
        window_of(rows[..at] + [row] + later, left_out, window_size)
          == window_of(rows[..at] + later, left_out, window_size)
      } by {
        enough_remain(later, row.school, left_out)
        out_of_reach(rows[..at], row, later, left_out, window_size)
      }
    }
  }

  kept.reverse()
  kept
}

pub fn Recent.newest(self) -> read Row {
  claim @seen.last() == result

  prove window_of(@rows, none, @window_size) == window_of(@seen, none, @window_size)
  @rows.last() else panic("a row has been added")
}

// The window that leaves no school out.
pub fn Recent.window(self) -> [Row] { @rows.last_items(@window_size) }

// Returns a measure whose rate is over its limit whichever school is left out, if there is one.
pub fn Recent.general_failure(self, rates: Limits) -> Measure? {
  claim if result is some(measure) { fails_generally(@seen, @window_size, measure, rates) }
  claim if result is none {
    every measure: Measure { not fails_generally(@seen, @window_size, measure, rates) }
  }

  window = @window()
  prove window == window_of(@seen, none, @window_size)
  prove every measure: Measure {
    if fails_generally(@seen, @window_size, measure, rates) {
      window.count(row => measure.counts(row)) * 100 > rates.margin * @window_size
        and window.count(row => measure.counts(row)) <= window.count(row => row.is_rejected())
    }
  } by {
    limits_cover_margin(window, measure, rates)
  }

  if not @exceeds_margin(window.count(row => row.is_rejected()), rates) { return none }

  counted = Totals.of(window)

  // Each school takes a pass. If one is to blame, or leaves too few other rows, it's soon found.
  schools = counted.schools_largest_then_worst()
  prove window == window_of(@rows, none, @window_size)
  prove every row in window {
    if row.school is some(school) { schools.has(school) }
  }

  if @is_general(:any_reason, schools, rates) { return :any_reason }
  for reason, count in counted.all.by_reason {
    invariant every done, _ in counted.all.by_reason {
      _rest.has(done) or not fails_generally(@seen, @window_size, :reason(done), rates)
    }

    measure: Measure = :reason(reason)
    prove count == window.count(row => row.rejection == reason)
    prove count == window.count(row => measure.counts(row))
    prove @exceeds_margin(count, rates) or not fails_generally(@seen, @window_size, measure, rates)
    if @exceeds_margin(count, rates) and @is_general(measure, schools, rates) { return measure }
  }

  prove every reason: Text {
    not fails_generally(@seen, @window_size, :reason(reason), rates)
  } by {
    prove window.count(row => Measure.reason(reason).counts(row))
      == window.count(row => row.rejection == reason)
    cases counted.all.by_reason.has(reason)
  }

  none
}

// No limit is below the margin, so this quickly rules out most windows and most reasons.
fn Recent.exceeds_margin(self, rejected: Size, rates: Limits) -> Bool {
  rejected * 100 > rates.margin * @window_size
}

// `schools` are those in the window. Leaving out any other is the same as leaving out none.
fn Recent.is_general(self, measure: Measure, schools: [Text], rates: Limits) -> Bool {
  proved require every row in window_of(@rows, none, @window_size) {
    if row.school is some(school) { schools.has(school) }
  }

  claim result == fails_generally(@seen, @window_size, measure, rates)

  if not @is_over_limit(none, measure, rates) { return false }
  for at, school in schools {
    // Leaving out any of the schools so far didn't clear the rest.
    invariant every earlier in schools[..at] {
      fails_without(@seen, earlier, @window_size, measure, rates)
    }

    if not @is_over_limit(school, measure, rates) { return false }
  }

  prove every left_out: Text? { fails_without(@seen, left_out, @window_size, measure, rates) } by {
    if left_out is some(school) and not schools.has(school) {
      absent_school(@rows, school, @window_size)
    }
  }

  true
}

fn Recent.is_over_limit(self, left_out: Str?, measure: Measure, rates: Limits) -> Bool {
  claim result == fails_without(@seen, left_out, @window_size, measure, rates)

  var rows = 0, excess = 0
  for at, row in reverse @rows {
    invariant rows == remaining(@rows[at..], left_out).size < @window_size
    invariant excess == excess_of(remaining(@rows[at..], left_out), measure, rates)

    if left_out is some(school) and row.is_from(school) { continue }
    rows += 1
    excess += rates.excess(row, measure)
    if rows == @window_size {
      proof window_at(@rows, at, left_out, @window_size)
      return excess > 0
    }
  }

  false
}

proof fn window_at(rows: [Row], at: Int, left_out: Text?, size: Int) {
  require 0 <= at <= rows.size, remaining(rows[at..], left_out).size == size
  claim window_of(rows, left_out, size) == remaining(rows[at..], left_out)
}

proof fn absent_school(rows: [Row], school: Text, size: Int) {
  require 0 <= size <= rows.size, every row in rows[rows.size - size..] { row.school != school }
  claim window_of(rows, school, size) == window_of(rows, none, size)

  window_at(rows, rows.size - size, school, size)
}

pub proof fn limits_cover_margin(rows: [Row], measure: Measure, rates: Limits) {
  claim rows.sum(row => rates.limit(row.school, measure))
    >= rows.size * rates.margin * limits.one_percent

  if rows.size > 0 { limits_cover_margin(rows[..rows.size - 1], measure, rates) }
}
