// Counts of rows, by school and by reason.
import ./limits { Limits }
import ./results { Row }

// What a rate counts: all rejections, or those with one reason.
pub type Measure = any_reason | reason(Text)

pub fn Measure.counts(self, row: Row) -> Bool {
  match self {
    :any_reason => row.is_rejected()
    :reason(reason) => row.rejection == reason
  }
}

pub type Tally {
  pub readonly rows: Size = 0,
  pub readonly rejected: Size = 0,
  pub readonly by_reason: Map<Text, Size> = Map(),
}
  claim @rejected <= @rows
  claim @rejected == @by_reason.values().sum()

pub fn Tally.new() -> Tally { Tally {} }

// This is `before` with the row added, under its own reason and no other.
spec fn Tally.follows(self, before: Tally, row: Row) -> Bool {
  @rows == before.rows + 1
    and @rejected == before.rejected + (if row.rejection is none { 0 } else { 1 })
    and every measure: Measure {
      @count(measure) == before.count(measure) + if measure.counts(row) { 1 } else { 0 }
    }
}

fn Tally.add(edit self, row: Row) {
  claim @follows(old self, row)

  @rows += 1
  if row.rejection is some(reason) {
    @rejected += 1
    @by_reason.get_or_insert(reason, 0) += 1
  }
}

pub fn Tally.count(self, measure: Measure) -> Size {
  claim result <= @rows

  match measure {
    :any_reason => @rejected
    :reason(reason) => @by_reason.get(reason) else 0
  }
}

pub fn Tally.reasons_commonest_first(self) -> List<Text> {
  @by_reason.keys().sorted_by(reason => -@by_reason[reason])
}

pub type Totals {
  pub readonly all: Tally = Tally {},
  pub readonly by_school: Map<Text, Tally> = Map(),
  pub readonly without_school: Tally = Tally {},
}
  claim @all.rows == @by_school.values().sum(tally => tally.rows) + @without_school.rows
  claim @all.rejected == @by_school.values().sum(tally => tally.rejected) + @without_school.rejected

pub fn Totals.new() -> Totals { Totals {} }

pub fn Totals.of(rows: [Row]) -> Totals {
  claim every row in rows {
    if row.school is some(school) { result.by_school.has(school) }
  }

  claim every reason: Text {
    (result.all.by_reason.get(reason) else 0) == rows.count(row => row.rejection == reason)
  }

  var counted = Totals {}
  for row in rows { counted.add(row) }
  counted
}

pub spec fn Totals.of_school(self, school: Text) -> Tally { @by_school.get(school) else Tally {} }

// These are `earlier` with the row added, under its own school and no other.
pub spec fn Totals.follows(self, earlier: Totals, row: Row) -> Bool {
  @all.follows(earlier.all, row) and every school: Text {
    before = earlier.of_school(school)
    if row.school == school {
      @of_school(school).follows(before, row)
    } else {
      identical(@of_school(school), before)
    }
  }
}

pub fn Totals.add(edit self, row: Row) {
  claim @follows(old self, row)
  claim every rates: Limits {
    rates.stated_allowance(self)
      == rates.stated_allowance(old self) + rates.limit(row.school, :any_reason)
  }

  @all.add(row)
  match row.school {
    some(school) => @by_school.get_or_insert_by(school, Tally.new).add(row)
    none => @without_school.add(row)
  }
}

pub fn Totals.most_rows_in_a_school(self) -> Size {
  @by_school.map((_, tally) => tally.rows).max() else 0
}

// The largest school, and then the rest from the worst on.
pub fn Totals.schools_largest_then_worst(self) -> List<Text> {
  claim every school: Text {
    if @by_school.has(school) { result.has(school) }
  }

  most_rows = @most_rows_in_a_school()
  @by_school.keys().sorted_by(school => {
    (@by_school[school].rows < most_rows, -@by_school[school].rejected)
  })
}
