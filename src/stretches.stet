// Stretches of rows that stay over the limit, followed as the rows arrive. So a stretch's start is
// known even after its rows have been forgotten.
//
// As in the schools module, a stretch begins at a rejection, and ends when accepted rows have used
// up its excess.
import ./limits { Limits, clear_excess, max_excess }
import ./recent { WindowSize }
import ./results { Place, Row }
import ./totals { Measure }

data Stretch {
  measure: Measure,
  start: Place,
  last_rise: Size,  // How many rows there had been when its excess last rose.
  excess: Int = 0,
  peak: Int = 0,
}

pub type Stretches {
  window_size: WindowSize,
  rows: Size = 0,
  open: List<Stretch> = [],                    // At most one for each measure.
  ended: Deque<Stretch> = Deque(),             // They're dropped once the window has passed them.
  pub readonly has_had_trouble: Bool = false,  // Some stretch was too bad to be chance.
}

pub fn Stretches.new(window_size: WindowSize) -> Stretches { Stretches { window_size } }

pub fn Stretches.add(edit self, row: Row, rates: Limits) {
  if row.rejection is some(reason) {
    @begin(:any_reason, row.place)
    @begin(:reason(reason), row.place)
  }

  @advance(row, rates)
}

// Like `add`, but follows only one measure.
pub fn Stretches.add_for(edit self, measure: Measure, row: Row, rates: Limits) {
  if measure.counts(row) { @begin(measure, row.place) }
  @advance(row, rates)
}

fn Stretches.begin(edit self, take measure: Measure, start: Place) {
  if @open_since(measure) is none { @open.push(Stretch { measure, start, last_rise: @rows }) }
}

fn Stretches.advance(edit self, row: Row, rates: Limits) {
  @rows += 1
  for edit stretch in @open {
    excess = rates.excess(row, stretch.measure)
    if excess > 0 { stretch.last_rise = @rows }
    stretch.excess = min(stretch.excess + excess, max_excess)
    stretch.peak = max(stretch.peak, stretch.excess)
    if stretch.peak >= clear_excess { @has_had_trouble = true }
  }

  while @open.find_where(stretch => stretch.excess <= 0) is some(at) {
    @ended.push_back(@open.swap_remove(at))
  }

  while @ended.first() is some(oldest) and not @is_in_window(oldest) { _ = @ended.pop_front() }
}

fn Stretches.is_in_window(self, stretch: Stretch) -> Bool {
  @rows - stretch.last_rise < @window_size
}

// Where the stretch began that's still going on, if there is one.
pub fn Stretches.open_since(self, measure: Measure) -> Place? {
  @open.first_where(stretch => stretch.measure == measure)?.start
}

// The window has to be over the limit. Of the stretches that reach into it, this gives the start of
// the latest that's clearly trouble, or else of the worst.
pub fn Stretches.trouble_since(self, measure: Measure) -> Place {
  kept = @ended.map(stretch => stretch) + @open
  in_window = kept.filter(stretch => stretch.measure == measure and @is_in_window(stretch))
  chosen = in_window.max_by(stretch => (min(stretch.peak, clear_excess), stretch.start.line))
    else panic("a window that's over the limit has a row that's over it")
  chosen.start
}
