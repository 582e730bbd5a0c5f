// Counts an import's rows, and judges them as they arrive.
part guarantees

import ./bursts
import ./diagnosis { Diagnosis }
import ./limits { Limits }
import ./named_reasons { NamedReasons }
import ./recent { Recent, WindowSize }
import ./results { Place, Row }
import ./school_list { SchoolList }
import ./school_trouble { SchoolTroubles }
import ./stretches { Stretches }
import ./totals { Measure, Totals }
import ./unlisted { Unlisted }

pub type Monitor {
  pub readonly rates: Limits,
  pub readonly list: SchoolList?,
  pub readonly totals: Totals = Totals.new(),
  pub readonly unlisted: Unlisted = Unlisted.new(),  // The totals have these rows under no school.
  pub readonly general_failure: Diagnosis? = none,
  pub readonly troubles: SchoolTroubles = SchoolTroubles.new(),
  pub readonly named: NamedReasons,
  // Every reported row is in one of these two, with the importer's own spelling. Only a last row
  // whose school was cut off is unjudged.
  judgeable: ProofOnly<List<Row>> = proof_only([]),
  pub readonly unjudged: ProofOnly<List<Row>> = proof_only([]),
  recent: Recent,
  stretches: Stretches,
  first_rejection: Place? = none,
  first_burst: Place? = none,
}
  // Every row is counted and judged as the list says.
  claim @totals.all.rows == @reported().size
  claim @totals.all.rejected == @reported().count(row => row.is_rejected())
  claim every school: Text {
    @totals.of_school(school).rejected == @judgeable.count(
      row => row.is_rejected() and school_list.school_of(@list, row.school) == school
    )
  }

  claim if @general_failure is none {
    @recent.seen == @judgeable.map(row => school_list.identified(@list, row))
  }

  claim @recent.seen.is_prefix_of(@judgeable.map(row => school_list.identified(@list, row)))

  claim has_counted(@unlisted, @judgeable, @list)

  // The rows with no school are the unlisted ones, the blank ones and the unjudged ones.
  claim @totals.without_school.rows
    == @unlisted.rows + @judgeable.count(row => row.school is none) + @unjudged.size
  claim 0
    <= @totals.without_school.rejected - @unlisted.rejected
    <= @totals.without_school.rows - @unlisted.rows

  // Apart from the unjudged rows, those that are counted are judged, up to a general failure.
  claim if @general_failure is none { @recent.seen.size == @judgeable.size }
  claim @recent.seen.size <= @judgeable.size
  claim every school: Text {
    others = recent.remaining(@recent.seen, school)
    others.size + @unjudged.size <= @totals.all.rows - @totals.of_school(school).rows
      and others.count(row => row.is_rejected()) + @unjudged.count(row => row.is_rejected())
        <= @totals.all.rejected - @totals.of_school(school).rejected
  }

  claim if @general_failure is none and @unjudged.size == 0 {
    @rates.stated_allowance(@totals)
        == @recent.seen.sum(row => @rates.limit(row.school, :any_reason))
      and @totals.all.rejected == @recent.seen.count(row => row.is_rejected())
  }

  claim @first_burst is not none or bursts.has_missed_none(@stretches, @recent.seen, @rates)
  claim if @general_failure?.evidence is some(:rate(window)) {
    recent.fails_generally(@recent.seen, @recent.window_size, window.measure, @rates)
  }

  claim @named.seen == @recent.seen
  claim if @general_failure?.evidence is some(:named_reason(counted)) {
    @named.names.has(counted.reason)
      and counted.describes(@recent.seen)
      and named_reasons.fails_generally(@recent.seen, counted.reason)
  }

pub fn Monitor.new(
  take rates: Limits,
  min_rows: WindowSize,
  take list: SchoolList? = none,
  stop_on: [Text] = [],
) -> Monitor {
  claim result.min_rows() == min_rows and identical(result.rates, rates)
  claim identical(result.list, list)
  claim every reason: Text { result.named.names.has(reason) == stop_on.has(reason) }
  claim result.totals.all.rows == 0 and result.general_failure is none

  Monitor {
    rates,
    list,
    named: NamedReasons.new(stop_on),
    recent: Recent.new(min_rows),
    stretches: Stretches.new(min_rows),
  }
}

spec fn Monitor.reported(self) -> [Row] { @judgeable + @unjudged }

pub spec fn Monitor.min_rows(self) -> Int { @recent.window_size }

// It judges by the same rules as `earlier`, and hasn't forgotten a failure.
pub spec fn Monitor.continues(self, earlier: Monitor) -> Bool {
  @min_rows() == earlier.min_rows()
    and identical(@rates, earlier.rates)
    and identical(@list, earlier.list)
    and identical(@named.names, earlier.named.names)
    and (earlier.general_failure is none or @general_failure is not none)
}

// Judging takes a pass over the window, so doing it after every row would be slow.
const judgments_per_window = 10

// After a general failure, rows are still counted, but no longer judged.
pub fn Monitor.add(edit self, take row: Row) {
  spec identified = school_list.identified(old @list, old row)
  claim @continues(old self) and @totals.follows(old @totals, identified)
  claim @judgeable == old @judgeable + [old row] and @unjudged == old @unjudged
  claim @totals.all.rows == old @totals.all.rows + 1
  claim @totals.all.rejected == old @totals.all.rejected + if row.rejection is none { 0 } else { 1 }
  claim if old @general_failure is none {
    @recent.seen == old @recent.seen + [identified]
  } else {
    @general_failure is not none
  }

  claim if @totals.all.rows % @recent.window_size.ceil_div(10) == 0 {
    if @totals.all.rows < @min_rows() { @has_missed_no_rate() } else { @has_missed_nothing() }
  }

  claim if (old self).has_not_failed_early() { @has_not_failed_early() }

  @judgeable = proof_only(@judgeable + [row])

  // This comes first, so that all the rest have the row under its school's name in the list.
  if school_list.identify(@list, edit row) is some(name) { @unlisted.add(name, row) }
  proof one_more_name(old @unlisted, @unlisted, old @judgeable, old row, @list)
  @totals.add(row)
  if @general_failure is not none { return }

  if @first_rejection is none and row.is_rejected() { @first_rejection = row.place }
  @named.add(row)

  // This needs the school's totals to include the row.
  if row.school is some(school) {
    @troubles.add(school, row, @totals.by_school[school], @rates)
  }

  // This takes the row, so what follows reads it from there, which saves a copy.
  @recent.add(row)

  // This needs to know if the row has just put its school in trouble.
  spec stretches_before = @stretches
  @stretches.add(@recent, @troubles, @rates)
  if @first_burst is none { @first_burst = bursts.current(@stretches) }
  prove @first_burst is not none or bursts.has_missed_none(@stretches, @recent.seen, @rates) by {
    if @first_burst is none {
      bursts.one_more_row(stretches_before, @stretches, old @recent.seen, identified, @rates)
    }
  }

  is_due = @totals.all.rows % @recent.window_size.ceil_div(judgments_per_window) == 0
  if is_due and @totals.all.rows >= @recent.window_size { @judge() }
}

// For a row whose school was cut off. It could be any school's, so it's no evidence of a second.
pub fn Monitor.add_unjudged(edit self, row: Row) {
  require row.school is none
  claim identical(self, Monitor { ..old self, totals: @totals, unjudged: @unjudged })
  claim @totals.follows(old @totals, row)

  @unjudged = proof_only(@unjudged + [row])
  @totals.add(row)
}

pub spec fn Monitor.has_missed_nothing(self) -> Bool {
  @has_missed_no_rate() and @has_missed_no_named_reason()
}

pub spec fn Monitor.has_missed_no_rate(self) -> Bool {
  @general_failure is not none or every measure: Measure {
    not recent.fails_generally(@recent.seen, @recent.window_size, measure, @rates)
  }
}

pub spec fn Monitor.has_missed_no_named_reason(self) -> Bool {
  @general_failure is not none or every reason: Text {
    not (@named.names.has(reason) and named_reasons.fails_generally(@recent.seen, reason))
  }
}

pub spec fn Monitor.has_not_failed_early(self) -> Bool {
  @general_failure is none or @totals.all.rows >= @min_rows()
}

// Call this after the last row too, however few there were.
pub fn Monitor.judge(edit self) {
  claim @has_missed_nothing() and @continues(old self)
  claim identical(self, Monitor { ..old self, general_failure: @general_failure })

  // A named reason is blamed only if no rate can be.
  claim if old @general_failure is none and @general_failure?.evidence is some(:named_reason(_)) {
    (old self).has_missed_no_rate()
  }

  if @general_failure is not none { return }
  if @recent.general_failure(@rates) is some(measure) {
    @general_failure = diagnosis.of_rate(@recent, @stretches, measure, @rates)
  } else if @named.general_failure() is some(counted) {
    @general_failure = diagnosis.of_named_reason(@recent, counted)
  }
}

// There were too many rejections, but too few rows to tell whether the cause is general. Such an
// import can't be stopped, and mustn't pass as good either.
pub fn Monitor.is_undecided(self) -> Bool {
  has_too_few_rows = @totals.all.rows - @totals.most_rows_in_a_school() < @recent.window_size
  has_too_few_rows
    and (@has_had_burst() or not @troubles.by_school.is_empty() or @has_lost_most_rows())
}

// A tiny file can lose every row without having enough for a burst.
fn Monitor.has_lost_most_rows(self) -> Bool {
  rejected = @totals.all.rejected
  2 * rejected > @totals.all.rows and rejected * limits.one > @rates.allowance(@totals)
}

// Some stretch of rows had too many rejections to be chance, whichever schools they were from.
pub fn Monitor.has_had_burst(self) -> Bool { @first_burst is not none }

// Where the trouble began, if it's neither a general failure nor any one school's.
pub fn Monitor.burst_or_first_rejection(self) -> Place? { @first_burst else @first_rejection }

pub spec fn Monitor.has_seen_no_burst(self) -> Bool { bursts.has_no_burst(@recent.seen, @rates) }

// Without some school there are too few rows to judge, and more than half of all the rows were
// rejected, which is more than their own limits allow.
pub spec fn Monitor.is_short_and_mostly_lost(self) -> Bool {
  (any school: Text {
    @totals.all.rows - @totals.of_school(school).rows < @min_rows()
  })
    and @totals.all.rejected > @totals.all.rows - @totals.all.rejected
    and recent.excess_of(@recent.seen, :any_reason, @rates) > 0
}

// A row was accepted under a name that isn't on the list, or one such name had ten rows.
pub spec fn Monitor.has_unlisted_doubt(self) -> Bool {
  any name: Text {
    school_list.is_unlisted(@list, name)
      and ((any row in @judgeable { row.school == name and row.rejection is none })
        or @judgeable.count(row => row.school == name) >= 10)
  }
}

pub spec fn Monitor.has_ten_for_a_named_reason(self) -> Bool {
  any reason: Text {
    @named.names.has(reason) and @reported().count(row => row.rejection == reason) >= 10
  }
}

spec fn has_counted(counted: Unlisted, rows: [Row], list: SchoolList?) -> Bool {
  every name: Text {
    if school_list.is_unlisted(list, name) {
      counted.accepted_as(name) == rows.count(row => row.school == name and row.rejection is none)
        and counted.rejected_as(name)
          == rows.count(row => row.school == name and row.rejection is not none)
    } else {
      counted.accepted_as(name) == 0 and counted.rejected_as(name) == 0
    }
  }
}

proof fn one_more_name(
  before: Unlisted,
  after: Unlisted,
  rows: [Row],
  row: Row,
  list: SchoolList?,
) {
  require has_counted(before, rows, list)
  require if row.school is some(name) and school_list.is_unlisted(list, name) {
    after.follows(before, name, row)
  } else {
    identical(after, before)
  }

  claim has_counted(after, rows + [row], list)
}

pub proof fn unlisted_doubt_is_exact(monitor: Monitor) {
  claim (monitor.unlisted.first_in_doubt is not none) == monitor.has_unlisted_doubt()
}
