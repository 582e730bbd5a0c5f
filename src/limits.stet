// How many rejections are usual, and how many are too many.
import ./results { Row }
import ./totals { Measure, Tally, Totals }

// A share of rows, in millionths. Rates are whole numbers so that their sums are exact.
pub type Rate = Int where 0 <= it <= one
pub const one = 1_000_000
pub const one_percent = 10_000

pub type Factor = Int where 1 <= it <= 100
pub type Margin = Int where 1 <= it <= 50

// With fewer earlier rows than this, a school's own rate says too little.
const min_school_history = 100

pub data Limits {
  history: Totals,  // Of the earlier good imports.
  factor: Factor,
  margin: Margin,  // In percentage points.
}

// The earlier rows that say what's usual for a school.
spec fn Limits.history_for(self, school: Text?) -> Tally {
  if school is some(name) and @history.of_school(name).rows >= 100 {
    @history.of_school(name)
  } else {
    @history.all
  }
}

// It's rounded up, so that exactly the usual mistakes are never over it.
pub spec fn Limits.stated_usual(self, school: Text?, measure: Measure) -> Int {
  earlier = @history_for(school)
  if earlier.rows == 0 { 0 } else { (earlier.count(measure) * 1_000_000).ceil_div(earlier.rows) }
}

// The limit as README.md states it, in numbers that the code doesn't share.
spec fn Limits.stated_limit(self, school: Text?, measure: Measure) -> Int {
  usual = @stated_usual(school, measure)
  min(@factor * usual + @margin * 10_000, usual + (1_000_000 - usual) / 2)
}

// With no school, this is the rate over all schools. With no history, it's 0.
pub fn Limits.usual(self, school: Str?, measure: Measure) -> Rate {
  claim result == @stated_usual(school, measure)

  if school is some(name) and @history.by_school.get(name) is some(own) {
    if own.rows >= min_school_history { return share(own.count(measure), own.rows) }
  }

  share(@history.all.count(measure), @history.all.rows)
}

fn share(part: Size, whole: Size) -> Rate {
  if whole == 0 { 0 } else { Int((i128(part) * one + whole - 1) / whole) }
}

// The highest rate that's tolerated where `usual` is the usual one.
pub fn Limits.above(self, usual: Rate) -> Rate {
  // The usual rate is always tolerated, and so is the margin.
  claim result >= usual and result >= @margin * one_percent

  // However poor the history is, losing every row is over the limit, unless that's usual too.
  claim result < one or usual == one

  halfway_to_all = (usual + one) / 2
  min(usual * @factor + @margin * one_percent, halfway_to_all)
}

pub fn Limits.limit(self, school: Str?, measure: Measure) -> Rate {
  claim result == @stated_limit(school, measure)

  @above(@usual(school, measure))
}

// This can't overflow, so a type's claim can use it in place of `allowance`.
pub spec fn Limits.stated_allowance(self, counted: Totals) -> Int {
  counted.by_school.entry_list()
      .sum(entry => entry.value.rows * @stated_limit(entry.key, :any_reason))
    + counted.without_school.rows * @stated_limit(none, :any_reason)
}

// How many rejections the limits allow in all of these rows, in millionths of a row.
pub fn Limits.allowance(self, counted: Totals) -> Int {
  claim result == @stated_allowance(counted)

  by_school =
    counted.by_school.entry_list().sum(entry => entry.value.rows * @limit(entry.key, :any_reason))
  by_school + counted.without_school.rows * @limit(none, :any_reason)
}

// How far one row puts a rate over its limit, in millionths of a row. Some rows are over the limit
// if these add up to more than 0, so each is judged by what's usual for its own school.
pub fn Limits.excess(self, row: Row, measure: Measure) -> Int {
  claim result
    == (if measure.counts(row) { 1_000_000 } else { 0 }) - @stated_limit(row.school, measure)

  limit = @limit(row.school, measure)
  if measure.counts(row) { one - limit } else { -limit }
}

// Once a school has a history of its own, no other school's can change its limit.
pub proof fn other_schools_dont_matter(a: Limits, b: Limits, school: Text, measure: Measure) {
  require a.factor == b.factor, a.margin == b.margin, a.history.of_school(school).rows >= 100
  require identical(a.history.of_school(school), b.history.of_school(school))
  claim a.limit(school, measure) == b.limit(school, measure)
}
