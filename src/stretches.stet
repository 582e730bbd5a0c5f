// Stretches of rows that stay over the limit, followed as the rows arrive. So a stretch's start is
// known even after its rows have been forgotten.
import ./excess { Excess }
import ./limits { Limits }
import ./recent { Recent, WindowSize }
import ./results { Place, Row }
import ./suspects { Suspects }
import ./totals { Measure }

pub data Stretch {
  measure: Measure,
  start: Place,
  last_rise: Size,  // How many rows there had been when its excess last rose.
  excess: Excess = Excess.new(),
  peak: excess.Amount = 0,
  suspects: Suspects,
}

pub type Stretches {
  window_size: WindowSize,
  rows: Size = 0,
  pub readonly open: List<Stretch> = [],  // At most one for each measure.
  ended: Deque<Stretch> = Deque(),        // They're dropped once the window has passed them.
}

pub fn Stretches.new(window_size: WindowSize) -> Stretches { Stretches { window_size } }

pub fn Stretches.add(edit self, row: Row, rates: Limits) {
  claim @follows(old self, row, rates)

  if row.rejection is some(reason) {
    @begin(:any_reason, row.place)
    @begin(:reason(reason), row.place)
  }

  @advance(row, rates)
}

// The row that was just added, here and to `latest`, is from a school that's in trouble.
pub fn Stretches.suspect_last_row(edit self, latest: Recent, rates: Limits) {
  claim every measure: Measure {
    every amount: Int {
      @covers(measure, amount) == (old self).covers(measure, amount)
    }
  }

  row = latest.rows.last() else panic("a row was just added")
  school = row.school else panic("the row is a school's")
  for edit stretch in @open {
    if stretch.measure.counts(row) {
      stretch.suspects.include(school, latest, stretch.measure, rates)
    }
  }
}

// Like `add`, but follows only one measure.
pub fn Stretches.add_for(edit self, measure: Measure, row: Row, rates: Limits) {
  if measure.counts(row) { @begin(measure, row.place) }
  @advance(row, rates)
}

fn Stretches.begin(edit self, take measure: Measure, start: Place) {
  if not @open.any(stretch => stretch.measure == measure) {
    @open.push(Stretch { measure, start, last_rise: @rows, suspects: Suspects.new(start) })
  }
}

fn Stretches.advance(edit self, row: Row, rates: Limits) {
  claim every stretch in old @open {
    raised = stretch.excess.amount + rates.excess(row, stretch.measure)
    @covers(stretch.measure, min(raised, excess.clear))
  }

  @rows += 1
  for edit stretch in @open {
    change = rates.excess(row, stretch.measure)
    if change > 0 { stretch.last_rise = @rows }
    stretch.excess.add(change)
    stretch.peak = max(stretch.peak, stretch.excess.amount)
    stretch.suspects.add(row, change, @window_size)
  }

  while @open.find_where(stretch => stretch.excess.is_used_up()) is some(at) {
    @ended.push_back(@open.swap_remove(at))
  }

  while @ended.first() is some(oldest) and not @is_in_window(oldest) { _ = @ended.pop_front() }
}

fn Stretches.is_in_window(self, stretch: Stretch) -> Bool {
  @rows - stretch.last_rise < @window_size
}

pub fn Stretches.trouble_since(self, measure: Measure) -> Place { @trouble(measure).start }

pub fn Stretches.suspects_in_trouble(self, measure: Measure) -> Suspects {
  @trouble(measure).suspects
}

// The window has to be over the limit. Of the stretches that reach into it, this gives the latest
// that's clearly trouble, or else the worst.
fn Stretches.trouble(self, measure: Measure) -> Stretch {
  kept = @ended.map(stretch => stretch) + @open
  in_window = kept.filter(stretch => stretch.measure == measure and @is_in_window(stretch))
  in_window.max_by(stretch => (min(stretch.peak, excess.clear), stretch.start.line))
    else panic("a window that's over the limit has a row that's over it")
}

// Some open stretch has at least this much excess, if it's any at all.
pub spec fn Stretches.covers(self, measure: Measure, amount: Int) -> Bool {
  amount <= 0 or any stretch in @open {
    stretch.measure == measure and stretch.excess.amount >= amount
  }
}

// This is `before` with the row added.
pub spec fn Stretches.follows(self, before: Stretches, row: Row, rates: Limits) -> Bool {
  every measure: Measure {
    every amount: Int {
      if before.covers(measure, amount) {
        @covers(measure, min(amount + rates.excess(row, measure), excess.clear))
      }
    }
  }
}
