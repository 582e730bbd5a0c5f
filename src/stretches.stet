// The stretches of the whole import, followed as the rows arrive. So a stretch's start is known
// even after its rows have been forgotten. bursts.stet and onset.stet draw the conclusions, and
// share this one pass because looking up a row's limits is the costly part.
import ./excess { Excess }
import ./limits { Limits }
import ./recent { Recent, WindowSize }
import ./results { Place, Row }
import ./school_trouble { SchoolTroubles }
import ./suspects { Suspects }
import ./totals { Measure }

pub type Stretch {
  pub readonly measure: Measure,
  pub readonly start: Place,
  pub readonly excess: Excess = Excess.new(),
  pub readonly peak: excess.Amount = 0,
  pub readonly suspects: Suspects,
  last_rise: Size = 0,  // How many rows there had been when its excess last rose.
}

pub fn Stretch.new(take measure: Measure, start: Place) -> Stretch {
  Stretch { measure, start, suspects: Suspects.new(start) }
}

// `change` is how far the next row is over its limit.
pub fn Stretch.add(edit self, change: Int) {
  @excess.add(change)
  @peak = max(@peak, @excess.amount)
}

pub type Stretches {
  window_size: WindowSize,
  rows: Size = 0,
  pub readonly open: List<Stretch> = [],  // At most one for each measure.
  ended: Deque<Stretch> = Deque(),        // They're dropped once the window has passed them.
}

pub fn Stretches.new(window_size: WindowSize) -> Stretches { Stretches { window_size } }

// Adds the newest of the `latest` rows. `troubles` has to have had that row too.
pub fn Stretches.add(edit self, latest: Recent, troubles: SchoolTroubles, rates: Limits) {
  claim latest.seen.last() is some(added) and @follows(old self, added, rates)

  row = latest.newest()
  if row.rejection is some(reason) {
    @begin(:any_reason, row.place)
    @begin(:reason(reason), row.place)
  }

  @advance(row, rates)

  // This comes last, because a new suspect catches up on `latest`, and would count the row twice.
  if row.is_rejected() and row.school is some(school) and troubles.by_school.has(school) {
    @suspect(school, latest, rates)
  }
}

fn Stretches.begin(edit self, take measure: Measure, start: Place) {
  if not @open.any(stretch => stretch.measure == measure) {
    @open.push(Stretch.new(measure, start))
  }
}

fn Stretches.advance(edit self, row: Row, rates: Limits) {
  claim every stretch in old @open {
    raised = stretch.excess.amount + rates.excess(row, stretch.measure)
    @covers(stretch.measure, min(raised, excess.clear))
  }

  @rows += 1
  for edit stretch in @open {
    change = rates.excess(row, stretch.measure)
    if change > 0 { stretch.last_rise = @rows }
    stretch.add(change)
    stretch.suspects.add(row, change, @window_size)
  }

  while @open.find_where(stretch => stretch.excess.is_used_up()) is some(at) {
    @ended.push_back(@open.swap_remove(at))
  }

  while @ended.first() is some(oldest) and not @is_in_window(oldest) { _ = @ended.pop_front() }
}

fn Stretches.suspect(edit self, school: Str, latest: Recent, rates: Limits) {
  claim every measure: Measure {
    every amount: Int {
      @covers(measure, amount) == (old self).covers(measure, amount)
    }
  }

  row = latest.newest()
  for edit stretch in @open {
    if stretch.measure.counts(row) {
      stretch.suspects.include(school, latest, stretch.measure, rates)
    }
  }
}

// The stretches by this measure whose excess rose within the window, whether or not they've ended.
pub fn Stretches.in_window(self, measure: Measure) -> List<Stretch> {
  kept = @ended.map(stretch => stretch) + @open
  kept.filter(stretch => stretch.measure == measure and @is_in_window(stretch))
}

fn Stretches.is_in_window(self, stretch: Stretch) -> Bool {
  @rows - stretch.last_rise < @window_size
}

// Some open stretch has at least this much excess, if it's any at all.
pub spec fn Stretches.covers(self, measure: Measure, amount: Int) -> Bool {
  amount <= 0 or any stretch in @open {
    stretch.measure == measure and stretch.excess.amount >= amount
  }
}

// This is `before` with the row added.
pub spec fn Stretches.follows(self, before: Stretches, row: Row, rates: Limits) -> Bool {
  every measure: Measure {
    every amount: Int {
      if before.covers(measure, amount) {
        @covers(measure, min(amount + rates.excess(row, measure), excess.clear))
      }
    }
  }
}
