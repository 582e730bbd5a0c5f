// What the rule for a general failure means to the admissions office. These claims don't mention
// the limits, so they'd catch a rule that was itself wrong.
part of monitor

// Whichever school is blamed for a rate, the others have had the minimum number of rows, and more
// rejections than the margin allows in that many. An unjudged row doesn't count toward either.
pub proof fn no_failure_too_soon_or_for_one_school(monitor: Monitor, school: Text) {
  require monitor.general_failure?.evidence is some(:rate(_))
  claim monitor.judgeable.size - monitor.totals.of_school(school).rows >= monitor.recent.window_size
  claim (
    monitor.judgeable.count(row => row.is_rejected()) - monitor.totals.of_school(school).rejected
  ) * 100 > monitor.rates.margin * monitor.recent.window_size

  window = monitor.window_without(school)
  if monitor.general_failure?.evidence is some(:rate(failure)) {
    over_limit_is_over_margin(window, failure.measure, monitor.rates)
  }
}

// An import in which only one school's rows were rejected isn't stopped, however it was spelled.
pub proof fn no_failure_for_one_school_under_any_spellings(monitor: Monitor, school: Text) {
  require every row in monitor.judgeable {
    if row.is_rejected() { school_list.school_of(monitor.list, row.school) == school }
  }

  claim monitor.general_failure is none

  if monitor.general_failure?.evidence is some(:rate(_)) {
    prove monitor.judgeable.count(row => row.is_rejected())
      == monitor.totals.of_school(school).rejected
    no_failure_too_soon_or_for_one_school(monitor, school)
  }

  no_named_failure_for_few_rows_or_one_school(monitor, school)
}

// A named reason is blamed only if it had ten rows, and one that wasn't this school's.
pub proof fn no_named_failure_for_few_rows_or_one_school(monitor: Monitor, school: Text) {
  claim if monitor.general_failure?.evidence is some(:named_reason(counted)) {
    monitor.named.names.has(counted.reason)
      and monitor.judgeable.count(row => row.rejection == counted.reason) >= 10
      and monitor.judgeable.count(
        row => row.rejection == counted.reason
          and school_list.school_of(monitor.list, row.school) != school
      ) > 0
  }

  if monitor.general_failure?.evidence is some(:named_reason(counted)) {
    all = monitor.judgeable.map(row => school_list.identified(monitor.list, row))
    judged = monitor.recent.seen
    prove all == judged + all[judged.size..]
    prove named_reasons.count_of(all, counted.reason) >= 10
    prove named_reasons.count_outside(judged, counted.reason, school) > 0
    prove named_reasons.count_outside(all, counted.reason, school) > 0
  }
}

// Whichever school is blamed for a rate, the others' latest rows are worse than is usual for them.
pub proof fn no_failure_for_usual_mistakes(monitor: Monitor, school: Text) {
  claim if monitor.general_failure?.evidence is some(:rate(failure)) {
    window = monitor.window_without(school)
    window.count(row => failure.measure.counts(row)) * limits.one
      > window.sum(row => monitor.rates.stated_usual(row.school, failure.measure))
  }

  if monitor.general_failure?.evidence is some(:rate(failure)) {
    window_is_over_limit(monitor, school, failure.measure)
  }
}

// No history and no options let an import lose every row and pass a check, unless that's usual.
pub proof fn total_loss_is_a_failure(monitor: Monitor) {
  require monitor.has_missed_no_rate()
  require every left_out: Text? {
    window = monitor.window_without(left_out)
    window.size == monitor.recent.window_size and is_unusual_total_loss(window, monitor.rates)
  }

  claim monitor.general_failure is not none

  latest = monitor.recent
  prove every left_out: Text? {
    recent.fails_without(latest.seen, left_out, latest.window_size, :any_reason, monitor.rates)
  }
}

// An unlisted name is never excused. Losing the minimum number of such rows in a row is a failure,
// even if they all have one name, and whatever came before them.
pub proof fn unlisted_loss_is_a_failure(monitor: Monitor, before: [Row], lost: [Row]) {
  require monitor.has_missed_no_rate(), monitor.rates.stated_usual(none, :any_reason) < limits.one
  require monitor.judgeable == before + lost, lost.size == monitor.min_rows()
  require every row in lost {
    row.is_rejected() and school_list.is_unlisted(monitor.list, row.school)
  }

  claim monitor.general_failure is not none

  if monitor.general_failure is none {
    judged = lost.map(row => school_list.identified(monitor.list, row))
    earlier = before.map(row => school_list.identified(monitor.list, row))
    prove every left_out: Text? { monitor.window_without(left_out) == judged } by {
      never_left_out(earlier, judged, left_out)
    }

    total_loss_is_a_failure(monitor)
  }
}

spec fn Monitor.window_without(self, left_out: Text?) -> [Row] {
  recent.window_of(@recent.seen, left_out, @recent.window_size)
}

spec fn is_unusual_total_loss(rows: [Row], rates: Limits) -> Bool {
  every row in rows {
    row.rejection is not none and rates.stated_usual(row.school, :any_reason) < limits.one
  }
}

proof fn never_left_out(earlier: [Row], latest: [Row], left_out: Text?) {
  require every row in latest { row.school is none }
  claim recent.window_of(earlier + latest, left_out, latest.size) == latest
}

proof fn window_is_over_limit(monitor: Monitor, left_out: Text?, measure: Measure) {
  require monitor.general_failure?.evidence is some(:rate(failure)) and failure.measure == measure
  claim monitor.window_without(left_out).size == monitor.recent.window_size
  claim recent.excess_of(monitor.window_without(left_out), measure, monitor.rates) > 0
}

proof fn over_limit_is_over_margin(rows: [Row], measure: Measure, rates: Limits) {
  require recent.excess_of(rows, measure, rates) > 0
  claim rows.count(row => row.is_rejected()) * 100 > rates.margin * rows.size

  recent.limits_cover_margin(rows, measure, rates)
}
