// What an import came to, and so its exit code. report.stet puts that into words.
import io
import ./lines { UnknownStatuses }
import ./monitor
import ./supervisor { Outcome, Stop }

pub table Verdict | exit_code: u8 {
  fine            | 0
  general_failure | 1
  school_trouble  | 3
  undecided       | 3
  burst           | 3
  not_listed      | 3
  incomplete      | 4
}

pub fn of(outcome: Outcome) -> Verdict {
  claim (result.exit_code == 1) == (outcome.monitor.general_failure is not none)

  // Nothing that went wrong passes as a good import.
  claim if result.exit_code == 0 {
    outcome.stop is none
      and outcome.ending.exit == :exited(0)
      and outcome.ending.was_read_to_end
      and outcome.save_failure is none
      and outcome.unknown_statuses is none
      and outcome.ran_together_at is none
      and outcome.monitor.totals.all.rows > 0
      and outcome.monitor.troubles.by_school.is_empty()
      and not outcome.monitor.is_undecided()
  }

  // Nor do rows that were lost, whatever was noticed about them.
  claim if result.exit_code == 0 { outcome.monitor.has_seen_no_burst() }
  claim if result.exit_code == 0 { not outcome.monitor.is_short_and_mostly_lost() }

  // Nor do schools that aren't listed, and the report never says so without cause.
  claim if result.exit_code == 0 { not outcome.monitor.has_unlisted_doubt() }
  claim if result is :not_listed { outcome.monitor.has_unlisted_doubt() }

  // Nor do ten rows for a named reason, once the last row has been judged.
  claim if result.exit_code == 0 and outcome.monitor.has_missed_nothing() {
    not outcome.monitor.has_ten_for_a_named_reason()
  }

  proof monitor.unlisted_doubt_is_exact(outcome.monitor)
  if outcome.monitor.general_failure is not none { return :general_failure }
  if not faults(outcome).is_empty() { return :incomplete }
  if outcome.monitor.is_undecided() { return :undecided }
  if not outcome.monitor.troubles.by_school.is_empty() { return :school_trouble }
  if outcome.monitor.has_had_burst() { return :burst }
  if not outcome.monitor.named.in_single_schools().is_empty() { return :school_trouble }
  if outcome.monitor.unlisted.first_in_doubt is not none { :not_listed } else { :fine }
}

// Something that went wrong with the importer, or with watching it, whatever its rows were like.
// Any of these gives exit code 4, unless there's a general failure.
pub type Fault =
  | stopped(Stop)
  | outlasted_grace
  | failed(exit_code: Int)
  | killed(signal: Int)
  | not_seen_to_end
  | cut_short
  | not_read_to_end
  | no_results
  | not_saved(io.Error)
  | unknown_statuses(UnknownStatuses)
  | ran_together(line: Size)

// In the order that the report gives them.
pub fn faults(outcome: Outcome) -> List<Fault> {
  var found = List<Fault>()
  if outcome.stop is some(stop) { found.push(:stopped(stop)) }
  if outcome.ending.outlasted_grace { found.push(:outlasted_grace) }
  match outcome.ending.exit {
    :exited(0) => {}
    // An importer that's told to stop isn't expected to end well.
    :exited(_) | :killed(_) if outcome.stop?.had_already_ended == false => {}
    :exited(code) => found.push(:failed(code))
    :killed(signal) => found.push(:killed(signal))
    :unknown => found.push(:not_seen_to_end)
  }

  if outcome.was_cut_short { found.push(:cut_short) }
  if not outcome.ending.was_read_to_end { found.push(:not_read_to_end) }
  if outcome.monitor.totals.all.rows == 0 { found.push(:no_results) }
  if outcome.save_failure is some(e) { found.push(:not_saved(e)) }
  if outcome.unknown_statuses is some(unknown) { found.push(:unknown_statuses(unknown)) }
  if outcome.ran_together_at is some(line) { found.push(:ran_together(line)) }
  found
}
