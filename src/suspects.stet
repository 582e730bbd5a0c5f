// The schools in trouble within one stretch, which may begin with one school's trouble and run on
// into a general failure. This is step 2 of the method in onset.stet.
import ./excess { Excess }
import ./limits { Limits }
import ./recent { Recent, WindowSize }
import ./results { Place, Row }
import ./totals { Measure }

// A school's latest rows, with no other school's between them, while they're over the limit.
data Run { start: Place, excess: Excess = Excess.new() }

// A school in trouble, and how the other schools have fared from `since` on.
data Suspect {
  school: Text,
  since: Place,  // The rejection that began the trouble that it's suspected of.
  run: Run? = none,
  other_rows: Size = 0,
  other_excess: Excess = Excess.new(),
}

// A shift may not spoil every row, so a few good ones don't show that it hadn't begun.
const min_fine_rows = 20

fn Suspect.are_others_fine(self, window_size: WindowSize) -> Bool {
  has_enough_rows = @other_rows >= min_fine_rows or 2 * @other_rows >= window_size
  has_enough_rows and @other_excess.is_used_up()
}

// `change` is how far the row is over its limit.
fn Suspect.add(edit self, row: Row, change: Int) {
  if row.is_from(@school) {
    var run = @run else Run { start: row.place }
    run.excess.add(change)
    @run = if run.excess.is_used_up() { none } else { run }
  } else {
    @run = none
    @other_excess.add(change)

    // The row at `since` may be another school's ordinary mistake. It's where the trouble seems to
    // begin, so it isn't one of the rows that have to lie between that trouble and a later one.
    if row.place.line > @since.line { @other_rows += 1 }
  }
}

// A suspect whose trouble was its own, because the other schools were fine at some point in it.
data Culprit {
  suspect: Suspect,
  // Where each of the others' stretches has begun since then. They're all kept, because it isn't
  // known until the failure is found which of them is to blame.
  later_starts: Deque<Place> = Deque(),
}

fn Culprit.add(edit self, row: Row, change: Int, window_size: WindowSize) {
  if change > 0 and not row.is_from(@suspect.school) and @suspect.are_others_fine(window_size) {
    // The school's rows count if they lead straight up to the others' trouble, as they do in a
    // sorted file.
    @later_starts.push_back(@suspect.run?.start else row.place)

    // No window reaches more stretches than it has rows.
    if @later_starts.size > window_size { _ = @later_starts.pop_front() }
  }

  @suspect.add(row, change)
}

pub type Suspects {
  // Where the latest clear trouble began. What the stretch has before that was single schools'.
  pub readonly began: Place,
  // The latest one. Most stretches have none, and the box keeps those small and quick to move.
  culprit: Box<Culprit>? = none,
  unproven: List<Suspect> = [],  // The others haven't yet been fine without any of these.
}

pub fn Suspects.new(start: Place) -> Suspects { Suspects { began: start } }

// The last of the `latest` rows is a rejection from this school, which is in trouble. That's
// noticed some rows after it began, so this catches up on those.
pub fn Suspects.include(edit self, school: Str, latest: Recent, measure: Measure, rates: Limits) {
  if @culprit is some(culprit) and culprit.suspect.school == school { return }
  if @unproven.any(suspect => suspect.school == school) { return }
  since = @culprit?.later_starts.last() else @began
  var suspect = Suspect { school, since }
  for row in rows_since(since, school, latest) { suspect.add(row, rates.excess(row, measure)) }
  @unproven.push(suspect)
}

// This goes no further back than the window that leaves the school out, since older rows have gaps.
fn rows_since(since: Place, school: Str, latest: Recent) -> [Row] {
  var other_rows = 0
  for at, row in reverse latest.rows {
    if row.place.line < since.line or other_rows == latest.window_size {
      return latest.rows[at + 1..]
    }

    if not row.is_from(school) { other_rows += 1 }
  }

  latest.rows
}

// `change` is how far the row is over its limit.
pub fn Suspects.add(edit self, row: Row, change: Int, window_size: WindowSize) {
  if @culprit is none and @unproven.is_empty() { return }  // This is usual, and has to be quick.
  @settle(window_size)
  for edit suspect in @unproven { suspect.add(row, change) }
  edit culprit = @culprit else return
  culprit.add(row, change, window_size)

  // The others now have clear trouble of their own, which is later than the culprit's.
  if culprit.suspect.other_excess.is_clear() and culprit.later_starts.last() is some(start) {
    @began = start
  }
}

// If the others are fine without some school, the trouble is that one's, and the rest are no longer
// suspected. If that's so for several, the one that was suspected first is the culprit.
fn Suspects.settle(edit self, window_size: WindowSize) {
  if @culprit is some(culprit) and culprit.suspect.are_others_fine(window_size) {
    @unproven.clear()
  } else if @unproven.find_where(suspect => suspect.are_others_fine(window_size)) is some(at) {
    suspect = @unproven.swap_remove(at)
    @unproven.clear()

    // Whatever came before this school's trouble was an earlier culprit's.
    @began = later_of(@began, suspect.since)
    @culprit = Box.of(Culprit { suspect })
  }
}

// The culprit's school, if the others had rejections after they had been fine.
pub fn Suspects.told_apart(self) -> Text? {
  culprit = try @culprit
  if culprit.later_starts.is_empty() { none } else { culprit.suspect.school }
}

// Where the trouble began, given a row of the other schools' stretch that shows it.
pub fn Suspects.began_by(self, row: Place) -> Place {
  culprit = @culprit else return @began
  starts = culprit.later_starts.filter(start => start.line <= row.line)
  later_of(@began, starts.last() else @began)
}

fn later_of(a: Place, b: Place) -> Place {
  if a.line < b.line { b } else { a }
}
