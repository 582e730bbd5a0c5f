// The schools in trouble within one stretch of bad rows. The stretch may begin with one school's
// trouble and run on into a general failure. The two are told apart as the rows arrive, since the
// good rows between them may be forgotten before the failure is found.
import ./excess { Excess }
import ./limits { Limits }
import ./recent { Recent, WindowSize }
import ./results { Place, Row }
import ./totals { Measure }

// A school's latest rows, with no other school's between them, while they're over the limit.
data Run { start: Place, excess: Excess = Excess.new() }

// A school in trouble, and how the other schools have fared after `since`.
data Suspect {
  school: Text,
  since: Place,
  run: Run? = none,
  other_rows: Size = 0,
  other_excess: Excess = Excess.new(),
  // Where each of the others' stretches began, once they had been fine.
  later_starts: Deque<Place> = Deque(),
}

// A shift may not spoil every row, so a few good ones don't show that it hadn't begun.
const min_fine_rows = 20

fn Suspect.are_others_fine(self, window_size: WindowSize) -> Bool {
  @other_excess.is_used_up() and @other_rows >= min(min_fine_rows, window_size.ceil_div(2))
}

fn Suspect.count(edit self, row: Row, change: Int) {
  if row.is_from(@school) {
    var run = @run else Run { start: row.place }
    run.excess.add(change)
    @run = if run.excess.is_used_up() { none } else { run }
  } else {
    @run = none
    @other_excess.add(change)
    if row.place.line > @since.line { @other_rows += 1 }
  }
}

fn Suspect.add(edit self, row: Row, change: Int, window_size: WindowSize) {
  if change > 0 and not row.is_from(@school) and @are_others_fine(window_size) {
    // The school's rows count if they lead straight up to the others' trouble, as they do in a
    // sorted file.
    @later_starts.push_back(@run?.start else row.place)

    // No window reaches more stretches than it has rows.
    if @later_starts.size > window_size { _ = @later_starts.pop_front() }
  }

  @count(row, change)
}

pub type Suspects {
  // Where the latest clear trouble began. What the stretch has before that was single schools'.
  pub readonly began: Place,
  schools: List<Suspect> = [],  // Only the first can have later starts.
}

pub fn Suspects.new(start: Place) -> Suspects { Suspects { began: start } }

// The last of the `latest` rows is a rejection from this school, which is in trouble.
pub fn Suspects.include(edit self, school: Str, latest: Recent, measure: Measure, rates: Limits) {
  if @schools.any(suspect => suspect.school == school) { return }
  since = @schools.first()?.later_starts.last() else @began
  var suspect = Suspect { school, since }
  for row in rows_since(since, school, latest) { suspect.count(row, rates.excess(row, measure)) }
  @schools.push(suspect)
}

// This goes no further back than the window that leaves the school out, since older rows have gaps.
fn rows_since(since: Place, school: Str, latest: Recent) -> [Row] {
  var other_rows = 0
  for at, row in reverse latest.rows {
    if row.place.line < since.line or other_rows == latest.window_size {
      return latest.rows[at + 1..]
    }

    if not row.is_from(school) { other_rows += 1 }
  }

  latest.rows
}

pub fn Suspects.add(edit self, row: Row, change: Int, window_size: WindowSize) {
  // If the other schools are fine, the trouble is this one's, and the rest are no longer suspected.
  if @schools.find_where(suspect => suspect.are_others_fine(window_size)) is some(at) {
    @schools.swap(0, at)
    @schools.truncate(1)
    @began = later_of(@began, @schools[0].since)
  }

  for edit suspect in @schools {
    suspect.add(row, change, window_size)
    if suspect.other_excess.is_clear() and suspect.later_starts.last() is some(start) {
      @began = start
    }
  }
}

// The school whose trouble the others' came after, if there is one.
pub fn Suspects.told_apart(self) -> Text? {
  first = try @schools.first()
  if first.later_starts.is_empty() { none } else { first.school }
}

// Where the trouble began, given a row of the other schools' stretch that shows it.
pub fn Suspects.began_by(self, row: Place) -> Place {
  starts = @schools[0].later_starts.filter(start => start.line <= row.line)
  later_of(@began, starts.last() else @began)
}

fn later_of(a: Place, b: Place) -> Place {
  if a.line < b.line { b } else { a }
}
