// Words the report on an import. Nothing here affects the exit code, which verdict.stet decides.
import printf
import ./diagnosis { Diagnosis, Window }
import ./monitor { Monitor }
import ./results { Place }
import ./supervisor { Outcome, Stop }
import ./tables { percent, rate_text }
import ./totals { Measure }
import ./verdict { Fault, Verdict }

pub fn write(outcome: Outcome) -> Text {
  monitor = outcome.monitor
  found = verdict.of(outcome)
  var summary: List<Text> = [headline(found)]
  if monitor.general_failure is some(failure) { summary += explain(failure) }
  if found is :undecided | :burst and monitor.troubles.by_school.is_empty() {
    began =
      monitor.burst_or_first_rejection() else panic("an import that's in doubt has a rejected row")
    summary.push("The trouble began at about {began}.")
  }

  sections: List<Text> = [
    paragraph(summary + verdict.faults(outcome).map(fault_text)),
    paragraph(school_troubles(monitor) + named_in_single_schools(monitor)),
    paragraph(overall(outcome)),
    tables.by_reason(monitor.totals.all, monitor.rates),
    tables.by_school(monitor),
    tables.by_unlisted_name(monitor.unlisted),
  ]

  sections.filter(section => not section.is_empty()).join("\n")
}

table headline(found: Verdict) -> Str {
  :fine            => "OK: the import finished."
  :general_failure => "GENERAL FAILURE: the rejections aren't confined to one school."
  :school_trouble  => "SCHOOL TROUBLE: the import finished, with trouble only in the schools below."
  :undecided       => "TROUBLE: the import finished, with too few rows from different schools to tell if the trouble is general."
  :burst           => "TROUBLE: the import finished, but a burst of its rows was rejected."
  :not_listed      => "TROUBLE: the import finished, but with schools that aren't listed."
  :incomplete      => "CHECK: the import didn't go as it should."
}

fn explain(failure: Diagnosis) -> List<Text> {
  var lines: List<Text> = [
    "The trouble began at about {failure.began}. Look for: {list_reasons(failure.reasons)}.",
  ]

  match failure.evidence {
    :rate(window) => lines += explain_rate(failure.found_at, window)
    :named_reason(counted) => lines.push(
      "At {failure.found_at}, {counted.rows.with_commas()} rows had been rejected as {counted.reason}, which --stop-on names."
    )
  }

  lines
}

fn explain_rate(found_at: Place, window: Window) -> List<Text> {
  rejected = "{window.rejected.with_commas()} of the last {window.rows.with_commas()} rows"
  rate = percent(window.rejected, window.rows)
  [
    "At {found_at}, {rejected} had been {rejected_as(window.measure)}.",
    "That's {rate}, where {rate_text(window.usual)} is usual and {rate_text(window.limit)} is the limit.",
  ]
}

fn rejected_as(measure: Measure) -> Text {
  match measure {
    :any_reason => "rejected"
    :reason(reason) => "rejected as {reason}"
  }
}

const max_reasons_named = 3

fn list_reasons(reasons: [Text]) -> Text {
  named = reasons.first_items(max_reasons_named).join(", ")
  if reasons.size > max_reasons_named { "{named} and others" } else { named }
}

fn school_troubles(monitor: Monitor) -> List<Text> {
  monitor.troubles.by_school.filter_map((school, trouble) => {
    // Once a general failure has begun, every school has trouble.
    if monitor.general_failure is some(failure) and trouble.noticed_at.line >= failure.began.line {
      return none
    }

    share = "{trouble.rejected.with_commas()} of its {trouble.rows.with_commas()} rows"
    usual = rate_text(monitor.rates.usual(school, :any_reason))
    reasons = if trouble.reasons.is_empty() {
      ""
    } else {
      " Look for: {list_reasons(trouble.reasons)}."
    }

    "{school}: from {trouble.first()} to {trouble.last}, {share} were rejected, where {usual} is usual.{reasons}"
  })
}

fn named_in_single_schools(monitor: Monitor) -> List<Text> {
  // After a general failure, the named reasons are no longer counted.
  if monitor.general_failure is not none { return [] }
  monitor.named.in_single_schools().map(counted => {
    school = counted.only_school else panic("these rows are one school's")
    "{school}: from {counted.first} on, {counted.rows.with_commas()} of its rows were rejected as {counted.reason}, which --stop-on names. No other school's were."
  })
}

// Names come from the import file, so they mustn't be able to control a terminal.
fn paragraph(lines: [Text]) -> Text {
  lines.map(line => "{printf.replace_control_chars(line)}\n").join("")
}

fn fault_text(fault: Fault) -> Text {
  match fault {
    :stopped(stop) => stop_text(stop)
    :outlasted_grace => "The importer didn't shut down in time and was killed, so it may not have reported its last rows."
    :failed(code) => "The importer failed with exit code {code}."
    :killed(signal) => "The importer was killed by signal {signal}."
    :not_seen_to_end => "The importer wasn't seen to end, and may still be running."
    :cut_short => "Its output broke off in mid-line, so it may not have reported its last rows."
    :not_read_to_end =>
      "Its output didn't end. Part of it may still be running, with rows not counted here."
    :no_results => "It printed no result lines."
    :not_saved(e) => "Its results weren't all saved: {e}"
    :unknown_statuses(unknown) => "Lines with an unknown status: {unknown.count.with_commas()}, from line {unknown.first_line} of the results."
    :ran_together(line) =>
      "Results ran together at line {line} of the results, so the totals may be short."
  }
}

fn stop_text(stop: Stop) -> Text {
  if stop.had_already_ended {
    return "The importer had already ended, so it couldn't be stopped."
  }

  match stop.cause {
    :general_failure => "The importer was told to stop."
    :interrupted(signal) => "The import was interrupted by SIG{signal.name.upper_ascii()}."
    :needs_terminal => "The importer tried to use the terminal, so it was told to stop."
  }
}

fn overall(outcome: Outcome) -> List<Text> {
  all = outcome.monitor.totals.all
  accepted = all.rows - all.rejected
  var lines: List<Text> = [
    "Rows reported: {all.rows.with_commas()} ({accepted.with_commas()} accepted, {all.rejected.with_commas()} rejected)",
  ]

  if outcome.stop is some(stop) and not stop.had_already_ended {
    lines.push(
      "Of those, read after it was told to stop: {(all.rows - stop.rows_before).with_commas()}"
    )
  }

  if outcome.last_row is some(place) { lines.push("Last reported: {place}") }
  if outcome.other_lines > 0 {
    lines.push("Lines that weren't results: {outcome.other_lines.with_commas()}")
  }

  earlier = outcome.monitor.rates.history.all
  lines.push(
    if earlier.rows == 0 {
      "No earlier good imports were given, so no rejections count as usual."
    } else {
      "Rows in earlier good imports: {earlier.rows.with_commas()} ({percent(earlier.rejected, earlier.rows)} rejected)"
    }
  )

  lines
}
